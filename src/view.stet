// What the screen shows, and what each key does.
import extra/term_ui as ui
import extra/tui { Event, Key, Style }
import ./app { App }
import ./compass { Direction }
import ./figures_dialog
import ./length { Length }
import ./notice
import ./paper
import ./problems
import ./questions
import ./sheet
import ./sidebar
import ./typing
import ./wording

const sideways_step = 16

const key_summary =
  "nsewud draw · 0-9 distance · v valve · Tab next · z undo · q print · ? all keys"

const help = """
  DRAW
    n s e w u d  steer north, south, east, west, up or down (also PgUp, PgDn and
                 the arrows). The pen follows pipe, or draws it if there's none
    v            add or remove a valve
    c            add or remove a coupling, which is a reducer between two sizes
    <, >         make the highlighted piece's section one size smaller or larger
    j            join the pipe that the pen has come back to
    +            stretch the pipe on the paper, to make room
    Backspace    erase the step that the pen came along
    z, y         undo, redo

  MEASURE
    0-9, Enter   type the highlighted distance, between centers
    m            mark this point, steer to any other, and type the distance
    Tab          go to the next distance that's missing
    t            go to the next distance that you typed
    x            erase the distance that you typed here

  FINISH
    f            choose the pipe, millimeters or inches, and the allowances
    p            look at the sheet
    q            print the sheet and quit. It asks first if the job has no file
  """

// This runs again after every key, so it changes the state only inside a handler.
pub fn show(edit state: App) {
  ui.intercept_keys(_ => {
    state.clear_notice()
    false
  })

  if state.is_asking_to_quit { questions.before_quitting(edit state) }
  match copy state.mode {
    :drawing => {
      workspace(state)
      ui.label(invitation(state), style: Style { bold: true })
      ui.label(key_summary, style: Style { dim: true })
      ui.on_event(event => take_drawing_event(edit state, event))
    }
    :typing(typed) => {
      workspace(state)
      distance_entry(edit state, typed)
    }
    :asking_which_way(length) => {
      workspace(state)
      direction_entry(edit state, length)
    }
    :asking_to_replace(asked) => {
      workspace(state)
      questions.before_replacing(edit state, asked)
    }
    :editing_figures(row, typed) => {
      workspace(state)
      figures_dialog.show(edit state, row, typed)
    }
    :reading(page, first_column) => page_reader(edit state, page, first_column)
  }
}

fn quit_or_ask(edit state: App) {
  if state.would_lose_job() { state.is_asking_to_quit = true } else { ui.quit() }
}

fn workspace(state: App) {
  ui.row(height: :fill, () => {
    ui.canvas((edit frame) => paper.paint(edit frame, state))
    sidebar.show(state)
  })

  notice.show(state)
}

fn page_reader(edit state: App, page: Str, first_column: Size) {
  lines = page.lines()
  ui.scroll_list("page", lines.size, at => ui.label(scrolled(lines[at], first_column)))
  if ui.is_pressed(:left) {
    state.mode = :reading(page, max(first_column - sideways_step, 0))
  }

  if ui.is_pressed(:right, help: "scroll") {
    state.mode = :reading(page, first_column + sideways_step)
  }

  if ui.is_pressed(:escape, help: "back to the sketch") { state.mode = :drawing }
  if ui.is_pressed(:char('q'), help: "print and quit") { quit_or_ask(edit state) }
  ui.key_help()
}

// Marks a line that's cut off, so that the end of a number isn't taken for all of it.
fn scrolled(line: Str, first_column: Size) -> Text {
  indent = line.size - line.trim_start().size
  var shown = ""
  for column, glyph in line.char_list() {
    if column < first_column { continue }
    shown.push_char(if column == first_column and column > indent { '…' } else { glyph })
  }

  shown
}

// Says what the program needs next.
fn invitation(state: App) -> Text {
  if state.pen.mark == state.pen.point { return "Steer to the other end of the measurement." }
  if state.distant_mark() is not none {
    (from, to) = state.end_names()
    return "From {from} to {to}: type the distance, or x to erase it. Esc lifts the mark."
  }

  dimension = state.dimension_at_pen()
    else return "Choose the pipe with f, or steer the pen with n, s, e, w, u and d."
  name = state.plan.name_of(dimension.span)
  if dimension.reading == :missing { return "How far is {name}, center to center? Type it." }
  match problems.first(state.plan) {
    some(:unmeasured(span)) => "How far is {state.plan.name_of(span)}? Tab goes there."
    some(problem) => wording.problem(problem, state.plan)
    none => "Every distance is known. p shows the sheet, and q prints it."
  }
}

fn distance_entry(edit state: App, typed: Str) {
  (from, to) = state.end_names()
  entry = "{typed}▏{state.plan.unit().symbol}"
  ui.label("From {from} to {to}, center to center: {entry}", style: Style { bold: true })
  if ui.is_pressed(:enter, help: "set") { state.enter_distance(typed) }
  if ui.is_pressed(:escape, help: "cancel") { state.mode = :drawing }
  ui.key_help()

  if typing.edited(typed) is some(text) {
    state.has_just_emptied_distance = text.is_empty()
    state.mode = if text.is_empty() { :drawing } else { :typing(text) }
  }
}

fn direction_entry(edit state: App, length: Length) {
  (from, to) = state.end_names()
  distance = state.plan.unit().with_symbol(length)
  ui.label("From {from} to {to} is {distance} which way?", style: Style { bold: true })
  for direction in Direction.all {
    for key in steering_keys(direction) {
      help_text = if key is :char(_) { direction.name } else { "" }
      if ui.is_pressed(key, help: help_text) { state.measure(direction, length) }
    }
  }

  if ui.is_pressed(:escape, help: "cancel") { state.mode = :drawing }
  ui.key_help()
}

fn steering_keys(direction: Direction) -> [Key; 2] { [:char(direction.key), arrow_key(direction)] }

table arrow_key(direction: Direction) -> Key {
  :north => :page_up
  :south => :page_down
  :east  => :right
  :west  => :left
  :up    => :up
  :down  => :down
}

// Returns whether the event was taken.
fn take_drawing_event(edit state: App, event: Event) -> Bool {
  if typing.backspace_in(event) is some(backspace) {
    if state.has_just_emptied_distance {
      state.refuse_held_backspace()
    } else if backspace == :plain {
      state.erase_step()
    }

    return true
  }

  state.has_just_emptied_distance = false
  if event is :key(key, :plain) and run_command(edit state, key) { return true }
  start = typing.start_in(event) else return false
  state.start_typing(start)
  true
}

// Returns false if the key isn't a command.
fn run_command(edit state: App, key: Key) -> Bool {
  match key {
    :char('m') => state.toggle_mark()
    :escape => state.clear_mark()
    :char('x') => state.erase_measurements()
    :char('t') => state.next_measurement()
    :tab => state.next_question()
    :char('j') => state.join()
    :char('+') => state.stretch()
    :char('z') => state.undo()
    :char('y') => state.redo()
    :char('v') => state.toggle_valve()
    :char('c') => state.toggle_coupling()
    :char('<') => state.resize(-1)
    :char('>') => state.resize(1)
    :char('f') => state.mode = :editing_figures(0, "")
    :char('p') => state.mode = :reading(sheet.text(state.plan), 0)
    :char('?') => state.mode = :reading(help, 0)
    :char('q') => quit_or_ask(edit state)
    else => {
      direction = Direction.all.first_where(way => steering_keys(way).has(key)) else return false
      state.steer(direction)
    }
  }

  true
}
