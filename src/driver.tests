// Presses keys in the view, with no terminal, and reads back what she would see.
//
// A test starts from `typical_job`, as the program does, or from `odd_job`.
import extra/term_ui as ui
import extra/tui { Event, Frame }
import ./app { App }
import ./cuts { Cut }
import ./plan { Plan }
import ./printed { cells, section }
import ./redrawn
import ./samples { draw, plan_of }
import ./sheet
import ./sketch { Sketch }
import ./van
import ./view

pub const left = "\x1b[D"
pub const right = "\x1b[C"
pub const up = "\x1b[A"
pub const down = "\x1b[B"
pub const ctrl_h = "\x08"

pub fn pasted(text: Str) -> Text { "\x1b[200~{text}\x1b[201~" }

// Returns the keys that set the stock length, starting and ending at the sketch.
pub fn with_stock_length(length: Str) -> Text { "f{up}{length}\r\x1b" }

// These keys draw a 22 mm main, with a 15 mm branch that turns.
pub const reduced_branch = "e600\re400\rwd300\r<s200\r"

pub fn render(edit session: ui.Session, edit app: App) -> Frame {
  session.render((edit provider) => with ui.View = edit provider { view.show(edit app) })
}

pub type Driver { pub readonly app: App, pub readonly frame: Frame, session: ui.Session }

// Opens a job on a screen of this many columns and rows, and presses the keys.
pub fn Driver.new(take plan: Plan, keys: Str = "", size: (Int, Int) = (80, 24)) -> Driver {
  var app = App.new(plan), session = ui.Session.new(size)
  session.send_keys(keys, uses_alt: false)
  frame = render(edit session, edit app)
  Driver { app, frame, session }
}

// Starts from 22 mm copper with the typical figures, where an elbow and a tee both take 12.
pub fn typical_job(keys: Str, size: (Int, Int) = (80, 24)) -> Driver {
  Driver.new(Plan.blank(), keys, size)
}

// Starts from 22 mm copper with the odd figures, where an elbow takes 11 and no two are alike.
pub fn odd_job(keys: Str, size: (Int, Int) = (80, 24)) -> Driver {
  Driver.new(plan_of(draw("")), keys, size)
}

// Returns the screen after these keys.
pub fn Driver.press(edit self, keys: Str) -> Text {
  @session.send_keys(keys, uses_alt: false)
  @frame = render(edit @session, edit @app)
  @screen()
}

pub fn Driver.after_event(take self, event: Event) -> Driver {
  @session.send_event(event)
  @frame = render(edit @session, edit @app)
  self
}

pub fn Driver.resize(edit self, size: (Int, Int)) { @session.resize(size) }
pub fn Driver.has_quit(self) -> Bool { @session.has_quit() }

// Returns the reason that these keys are refused, which has to be shown and to change nothing.
pub fn Driver.refusal_of(take self, keys: Str) -> Text {
  (job, pen) = (copy @app.plan.job, copy @app.pen)
  screen = @press(keys)
  some(:refusal(reason)) = @app.notice else panic("it wasn't refused")
  expect @app.plan.job == job and @app.pen == pen and screen.contains(reason)
  reason
}

pub fn Driver.screen(self) -> Text { @frame.text() }

// Returns the screen as one line, with single spaces.
pub fn Driver.words(self) -> Text { @screen().words().list().join(" ") }

pub fn Driver.sketch(self) -> Sketch { @app.plan.job.sketch }
pub fn Driver.fittings(self) -> List<Text> { van.fittings_needed(@app.plan) }
pub fn Driver.cuts(self) -> List<Cut> { @app.plan.pieces.map(piece => piece.cut) }

// Returns each piece's cut, or none for one that isn't a single length that's ready to cut.
pub fn Driver.millimeters_to_cut(self) -> List<Int?> {
  @cuts().map(cut => {
    :ready(_, ticks) = cut else return none
    expect ticks % 10 == 0
    ticks / 10
  })
}

pub fn Driver.sizes(self) -> List<Text> {
  @app.plan.pieces.map(piece => "{@app.plan.kind().size_name(piece.bore)}")
}

pub fn Driver.sheet(self) -> Text { sheet.text(@app.plan) }
pub fn Driver.van_list(self) -> List<Text> { section(@sheet(), "FROM THE VAN") }

// Returns the CUT column of the sheet.
pub fn Driver.printed_cuts(self) -> List<Text> {
  section(@sheet(), "CUT LIST")[1..].map(row => cells(row).last() else panic("a row has cells"))
}

pub fn Driver.printed_sketch(self) -> Text {
  parts = @sheet().cut_text("\n\nNorth is").0.split_text("\n\n")
  parts[parts.size - 1]
}

// Returns how often each of these is in the sketch, on a sheet that has no note of anything lost.
pub fn Driver.counts_in_sketch(self, glyphs: [Str]) -> List<Int> {
  expect not redrawn.has_notes(@sheet())
  shown = @printed_sketch()
  glyphs.map(glyph => shown.count(glyph))
}
