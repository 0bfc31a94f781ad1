// What the screen shows, and what each key does.
import extra/term_ui as ui
import extra/tui { Key, Style }
import ./app { App }
import ./compass { Direction }
import ./length { Length }
import ./notice
import ./paper
import ./questions
import ./sheet
import ./sidebar
import ./stock_dialog
import ./typing

const sideways_step = 16

const key_summary =
  "nsewud draw · 0-9 distance · v valve · Tab next · z undo · q print · ? all keys"

const help = """
  DRAW
    n s e w u d  steer north, south, east, west, up or down (also PgUp, PgDn and
                 the arrows). The pen follows pipe, or draws it if there's none
    v            add or remove a valve
    c            add or remove a coupling, which is a reducer between two sizes
    <, >         make the highlighted piece's section one size smaller or larger
    j            join the pipe that the pen has come back to
    +            stretch the pipe on the paper, to make room
    Backspace    erase the step that the pen came along
    z, y         undo, redo

  MEASURE
    0-9, Enter   type the highlighted distance, between centers
    m            mark this point, steer to any other, and type the distance
    Tab          go to the next distance that's missing
    t            go to the next distance that you typed
    x            erase the distance that you typed here

  FINISH
    f            choose the pipe, millimeters or inches, and the allowances
    p            look at the sheet
    q            print the sheet and quit. It asks first if the job has no file
  """

// This runs again after every key, so it changes the state only inside a handler.
pub fn show(edit state: App) {
  ui.intercept_keys(_ => {
    state.clear_notice()
    false
  })

  if state.is_asking_to_quit { questions.before_quitting(edit state) }
  match copy state.mode {
    :drawing | :just_emptied => {
      workspace(state)
      ui.label(invitation(state), style: Style { bold: true })
      ui.label(key_summary, style: Style { dim: true })
      catch_held_backspace(edit state)
      drawing_keys(edit state)
    }
    :typing(typed) => {
      workspace(state)
      distance_entry(edit state, typed)
    }
    :asking_which_way(length) => {
      workspace(state)
      direction_entry(edit state, length)
    }
    :asking_to_replace(asked) => {
      workspace(state)
      questions.before_replacing(edit state, asked)
    }
    :editing_stock(row, typed) => {
      workspace(state)
      stock_dialog.show(edit state, row, typed)
    }
    :reading(page, first_column) => page_reader(edit state, page, first_column)
  }
}

fn quit_or_ask(edit state: App) {
  if state.would_lose_job() { state.is_asking_to_quit = true } else { ui.quit() }
}

fn workspace(state: App) {
  ui.row(height: :fill, () => {
    ui.canvas((edit frame) => paper.paint(edit frame, state))
    sidebar.show(state)
  })

  notice.show(state)
}

fn page_reader(edit state: App, page: Str, first_column: Size) {
  lines = page.lines()
  ui.scroll_list("page", lines.size, at => ui.label(scrolled(lines[at], first_column)))
  if ui.is_pressed(:left) {
    state.mode = :reading(page, max(first_column - sideways_step, 0))
  }

  if ui.is_pressed(:right, help: "scroll") {
    state.mode = :reading(page, first_column + sideways_step)
  }

  if ui.is_pressed(:escape, help: "back to the sketch") { state.mode = :drawing }
  if ui.is_pressed(:char('q'), help: "print and quit") { quit_or_ask(edit state) }
  ui.key_help()
}

// Marks a line that's cut off, so that the end of a number isn't taken for all of it.
fn scrolled(line: Str, first_column: Size) -> Text {
  indent = line.size - line.trim_start().size
  var shown = ""
  for column, glyph in line.char_list() {
    if column < first_column { continue }
    shown.push_char(if column == first_column and column > indent { '…' } else { glyph })
  }

  shown
}

// Says what the program needs next.
fn invitation(state: App) -> Text {
  if state.pen.mark == state.pen.point { return "Steer to the other end of the measurement." }
  if state.distant_mark() is not none {
    (from, to) = state.end_names()
    return "From {from} to {to}: type the distance, or x to erase it. Esc lifts the mark."
  }

  dimension = state.selected()
    else return "Choose the pipe with f, or steer the pen with n, s, e, w, u and d."
  name = state.plan.name_of(dimension.span)
  if dimension.reading == :missing { return "How far is {name}, center to center? Type it." }
  if state.plan.questions().first() is some(question) {
    return "How far is {state.plan.name_of(question.span)}? Tab goes there."
  }

  for piece in state.plan.pieces {
    if state.plan.shortfall(piece) is some(reason) { return reason }
  }

  if state.plan.meetings.first() is some(meeting) { return state.plan.warning_of(meeting) }
  "Every distance is known. p shows the sheet, and q prints it."
}

fn distance_entry(edit state: App, typed: Str) {
  (from, to) = state.end_names()
  entry = "{typed}▏{state.plan.unit().symbol}"
  ui.label("From {from} to {to}, center to center: {entry}", style: Style { bold: true })
  if ui.is_pressed(:enter, help: "set") { state.enter_distance(typed) }
  if ui.is_pressed(:escape, help: "cancel") { state.mode = :drawing }
  ui.key_help()

  if typing.edited(typed) is some(text) {
    state.mode = if text.is_empty() { :just_emptied } else { :typing(text) }
  }
}

// This has to come before the drawing's keys, which get any other key as usual. It's there in both
// modes, since a handler that went away as it passed a key on would keep that from the next one.
fn catch_held_backspace(edit state: App) {
  ui.on_event(event => {
    if state.mode != :just_emptied { return false }
    is_held = typing.is_backspace(event)
    if is_held { state.refuse_held_backspace() } else { state.mode = :drawing }
    is_held
  })
}

fn direction_entry(edit state: App, length: Length) {
  (from, to) = state.end_names()
  distance = state.plan.unit().with_symbol(length)
  ui.label("From {from} to {to} is {distance} which way?", style: Style { bold: true })
  for direction in Direction.all {
    if is_steered(direction) { state.measure(direction, length) }
  }

  if ui.is_pressed(:escape, help: "cancel") { state.mode = :drawing }
  ui.key_help()
}

fn is_steered(direction: Direction) -> Bool {
  ui.is_pressed(:char(direction.key), help: direction.name) or ui.is_pressed(arrow_key(direction))
}

table arrow_key(direction: Direction) -> Key {
  :north => :page_up
  :south => :page_down
  :east  => :right
  :west  => :left
  :up    => :up
  :down  => :down
}

fn drawing_keys(edit state: App) {
  for direction in Direction.all {
    if is_steered(direction) { state.steer(direction) }
  }

  if ui.is_pressed(:char('m')) { state.toggle_mark() }
  if ui.is_pressed(:escape) { state.clear_mark() }
  if ui.is_pressed(:char('x')) { state.erase_measurements() }
  if ui.is_pressed(:char('t')) { state.next_measurement() }
  if ui.is_pressed(:tab) { state.next_question() }
  if ui.is_pressed(:char('j')) { state.join() }
  if ui.is_pressed(:backspace) or ui.is_pressed(:char('h'), mods: :ctrl) { state.erase_step() }
  if ui.is_pressed(:char('+')) { state.stretch() }
  if ui.is_pressed(:char('z')) { state.undo() }
  if ui.is_pressed(:char('y')) { state.redo() }
  if ui.is_pressed(:char('v')) { state.toggle_valve() }
  if ui.is_pressed(:char('c')) { state.toggle_coupling() }
  if ui.is_pressed(:char('<')) { state.resize(-1) }
  if ui.is_pressed(:char('>')) { state.resize(1) }
  if ui.is_pressed(:char('f')) { state.mode = :editing_stock(0, "") }
  if ui.is_pressed(:char('p')) { state.mode = :reading(sheet.text(state.plan), 0) }
  if ui.is_pressed(:char('?')) { state.mode = :reading(help, 0) }
  if ui.is_pressed(:char('q')) { quit_or_ask(edit state) }
  if typing.started() is some(text) { state.start_typing(text) }
}
