// The questions that come before something of hers is lost.
import extra/term_ui as ui
import extra/tui { Event, Style }
import ./app { App, Replacement }
import ./notice

// Enter confirms, and anything else goes back, apart from Ctrl-C, which is passed on to quit.
// Returns whether the event was taken.
fn take_answer(event: Event, answer: fn(Bool)) -> Bool {
  if event is :key(:char('c'), :ctrl) { return false }
  answer(event is :key(:enter, :plain))
  true
}

pub fn before_quitting(edit state: App) {
  ui.dialog("quit", "Print and quit?", () => {
    notice.warning("This job isn't saved, since no file is named.")
    ui.text("Enter prints the sheet and quits.\nAny other key goes back.")
  })

  // The screen behind the dialog mustn't get the key that answers.
  ui.intercept_keys(event => take_answer(event, is_confirmed => {
    if is_confirmed { ui.quit() } else { state.is_asking_to_quit = false }
  }))
}

pub fn before_replacing(edit state: App, asked: Replacement) {
  (from, to) = state.end_names()
  unit = state.plan.unit()
  var was = unit.with_symbol(asked.earlier.length), instead = unit.with_symbol(asked.new.length)
  if asked.new.is_opposite_to(asked.earlier) {
    was.add(" {asked.direction.opposite.name}")
    instead.add(" {asked.direction.name}")
  }

  ui.text("{from} to {to} is {was}. Replace it with {instead}?", style: Style {
    color: :yellow,
    bold: true,
  })

  ui.label("Enter replaces it. Any other key keeps it.", style: Style { dim: true })
  ui.on_event(event => take_answer(event, is_confirmed => {
    if is_confirmed { state.replace_distance(asked.new) } else { state.mode = :drawing }
  }))
}
