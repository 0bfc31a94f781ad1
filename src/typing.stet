// Takes the keys that make up a typed length.
import extra/term_ui as ui

// Every character is kept, so that a slip such as 1,5 is refused and isn't read as 15. This returns
// the new text if a key changed it.
pub fn edited(typed: Str) -> Text? {
  var changed: Text? = none
  ui.intercept_keys(event => {
    var text: Text = copy typed
    match event {
      :key(:char(glyph), :plain) => text.push_char(glyph)
      :key(:backspace, _) => _ = text.pop()
      else => return false
    }

    changed = text
    true
  })

  changed
}
