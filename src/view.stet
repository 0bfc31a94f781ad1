// What the screen shows, and what each key does.
import extra/term_ui as ui
import ./app { App }
import ./compass { Direction }
import ./grid

pub fn show(edit app: App) {
  positions = grid.positions(app.sketch) else panic("the pen draws one connected run")
  at = positions[app.pen]
  ui.label("The pen is {at.east} east, {at.north} north and {at.up} up.")
  for direction in Direction.all {
    if ui.is_pressed(:char(direction.key)) { app.steer(direction) }
  }

  if ui.is_pressed(:char('q')) { ui.quit() }
}
