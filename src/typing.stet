// Takes the keys that make up a typed length.
import unicode
import extra/term_ui as ui
import extra/tui { Event }

// Returns the start of a length. That's a paste, or any digit or sign, so that .75 or -120 isn't
// read as 75 or 120. Letters are kept for commands.
pub fn start_in(event: Event) -> Text? {
  match event {
    :key(:char(glyph), :plain) if glyph != ' ' and not unicode.is_letter(glyph) => "{glyph}"
    :paste(pasted) => pasted
    else => none
  }
}

// Either kind erases a character, since every key has to do something in an entry. Only a plain one
// erases pipe, since no command in the sketch takes a modifier.
pub type Backspace = plain | modified

pub fn backspace_in(event: Event) -> Backspace? {
  match event {
    :key(:backspace, :plain) | :key(:char('h'), :ctrl) => :plain  // Some terminals send Ctrl-H.
    :key(:backspace, _) => :modified
    else => none
  }
}

// Takes each key that no earlier handler has, and returns the new text if one changed it. Every key
// leaves its mark, so that a slip such as 1,5 or an arrow between two numbers is refused.
pub fn edited(typed: Str) -> Text? {
  var changed: Text? = none
  ui.on_event(event => {
    var text: Text = copy typed
    match event {
      :key(:char(glyph), :plain) => text.push_char(glyph)
      :paste(pasted) => text.add(pasted)
      :key(_, _) if backspace_in(event) is not none => _ = text.pop()
      :key(:char('c' | 'z' | 'l'), :ctrl) => return false  // These quit, suspend and redraw.
      :key(_, _) | :unknown(_) if not typed.is_empty() => text.push('?')
      else => return false
    }

    changed = text
    true
  })

  changed
}
