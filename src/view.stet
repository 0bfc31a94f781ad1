// What the screen shows, and what each key does.
import extra/term_ui as ui
import extra/tui { Key, Style }
import ./app { App }
import ./compass { Direction }
import ./paper
import ./sidebar

// This runs again after every key, so it changes the state only inside a handler.
pub fn show(edit state: App) {
  ui.intercept_keys(_ => {
    state.notice = none
    false
  })

  ui.row(height: :fill, () => {
    ui.canvas((edit frame) => paper.paint(edit frame, state))
    sidebar.show(state)
  })

  notice_line(state)
  match copy state.mode {
    :drawing => {
      ui.label(invitation(state), style: Style { bold: true })
      ui.label("n s e w u d draw · v valve · Tab next ? · q quit", style: Style { dim: true })
      drawing_keys(edit state)
    }
    :typing(typed) => distance_entry(edit state, typed)
  }
}

// Says what the program needs next.
fn invitation(state: App) -> Text {
  dimension = state.selected() else return "Steer the pen with n, s, e, w, u and d."
  name = state.plan.name_of(dimension.span)
  if dimension.reading == :missing { return "How far is {name}, center to center? Type it." }
  if state.plan.questions().first() is some(question) {
    return "How far is {state.plan.name_of(question.span)}? Tab goes there."
  }

  "Every distance is known."
}

fn distance_entry(edit state: App, typed: Str) {
  dimension = state.selected() else panic("typing starts on a pipe")
  symbol = state.plan.unit().symbol
  ui.label(
    "{state.plan.name_of(dimension.span)}, center to center: {typed}▏{symbol}",
    style: Style { bold: true },
  )
  if ui.is_pressed(:enter, help: "set") { state.enter_distance(typed) }
  if ui.is_pressed(:escape, help: "cancel") { state.mode = :drawing }
  ui.key_help()

  // Every character is kept, so that a slip such as 1,5 is refused and isn't read as 15.
  ui.intercept_keys(event => {
    match event {
      :key(:char(glyph), :plain) => state.mode = :typing("{typed}{glyph}")
      :key(:backspace, _) => {
        var shorter = copy typed
        _ = shorter.pop()
        state.mode = if shorter.is_empty() { :drawing } else { :typing(shorter) }
      }
      else => return false
    }

    true
  })
}

fn notice_line(state: App) {
  match state.notice {
    none => ui.label("")
    some(:news(text)) => ui.text(text, style: Style { color: :yellow })
    some(:refusal(text)) => ui.text(text, style: Style { color: :red, bold: true })
  }
}

table arrow_key(direction: Direction) -> Key {
  :north => :page_up
  :south => :page_down
  :east  => :right
  :west  => :left
  :up    => :up
  :down  => :down
}

fn drawing_keys(edit state: App) {
  for direction in Direction.all {
    if ui.is_pressed(:char(direction.key)) or ui.is_pressed(arrow_key(direction)) {
      state.steer(direction)
    }
  }

  for digit in "0123456789".chars {
    if ui.is_pressed(:char(digit)) { state.start_typing(digit) }
  }

  if ui.is_pressed(:tab) { state.next_question() }
  if ui.is_pressed(:char('v')) { state.toggle_valve() }
  if ui.is_pressed(:char('q')) { ui.quit() }
}
