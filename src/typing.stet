// Takes the keys that make up a typed length.
import unicode
import extra/term_ui as ui
import extra/tui { Event }

// Returns the start of a length. That's a paste, or any digit or sign that no earlier handler has
// taken, so that .75 or -120 isn't read as 75 or 120. Letters are kept for commands.
pub fn started() -> Text? {
  var start: Text? = none
  ui.on_event(event => {
    match event {
      :key(:char(glyph), :plain) if glyph != ' ' and not unicode.is_letter(glyph) =>
        start = "{glyph}"
      :paste(pasted) => start = pasted
      else => return false
    }

    true
  })

  start
}

// Some terminals send Ctrl-H for Backspace.
pub fn is_backspace(event: Event) -> Bool { event is :key(:backspace, _) | :key(:char('h'), :ctrl) }

// Takes each key that no earlier handler has, and returns the new text if one changed it. Every key
// leaves its mark, so that a slip such as 1,5 or an arrow between two numbers is refused.
pub fn edited(typed: Str) -> Text? {
  var changed: Text? = none
  ui.on_event(event => {
    var text: Text = copy typed
    match event {
      :key(:char(glyph), :plain) => text.push_char(glyph)
      :paste(pasted) => text.add(pasted)
      :key(_, _) if is_backspace(event) => _ = text.pop()
      :key(:char('c' | 'z' | 'l'), :ctrl) => return false  // These quit, suspend and redraw.
      :key(_, _) | :unknown(_) if not typed.is_empty() => text.push('?')
      else => return false
    }

    changed = text
    true
  })

  changed
}
