// Takes the keys that make up a typed length.
import unicode
import extra/term_ui as ui

// Returns the start of a length. That's a paste, or any digit or sign that no earlier handler has
// taken, so that .75 or -120 isn't read as 75 or 120. Letters are kept for commands.
pub fn started() -> Text? {
  var start: Text? = none
  ui.on_event(event => {
    match event {
      :key(:char(glyph), :plain) if glyph != ' ' and not unicode.is_letter(glyph) =>
        start = "{glyph}"
      :paste(pasted) => start = pasted
      else => return false
    }

    true
  })

  start
}

// Every character is kept, so that a slip such as 1,5 is refused and isn't read as 15. This returns
// the new text if a key changed it.
pub fn edited(typed: Str) -> Text? {
  var changed: Text? = none
  ui.intercept_keys(event => {
    var text: Text = copy typed
    match event {
      :key(:char(glyph), :plain) => text.push_char(glyph)
      :paste(pasted) => text.add(pasted)
      :key(:backspace, _) => _ = text.pop()
      else => return false
    }

    changed = text
    true
  })

  changed
}
