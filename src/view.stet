// What the screen shows, and what each key does.
import extra/term_ui as ui
import extra/tui { Key, Style }
import ./app { App }
import ./compass { Direction }
import ./paper

// This runs again after every key, so it changes the state only inside a handler.
pub fn show(edit state: App) {
  ui.intercept_keys(_ => {
    state.notice = none
    false
  })

  ui.canvas((edit frame) => paper.paint(edit frame, state))
  notice_line(state)
  drawing_keys(edit state)
}

fn notice_line(state: App) {
  match state.notice {
    none => ui.label("")
    some(:news(text)) => ui.text(text, style: Style { color: :yellow })
    some(:refusal(text)) => ui.text(text, style: Style { color: :red, bold: true })
  }
}

table arrow_key(direction: Direction) -> Key {
  :north => :page_up
  :south => :page_down
  :east  => :right
  :west  => :left
  :up    => :up
  :down  => :down
}

fn drawing_keys(edit state: App) {
  for direction in Direction.all {
    if ui.is_pressed(:char(direction.key)) or ui.is_pressed(arrow_key(direction)) {
      state.steer(direction)
    }
  }

  if ui.is_pressed(:char('v')) { state.toggle_valve() }
  if ui.is_pressed(:char('q')) { ui.quit() }
}
