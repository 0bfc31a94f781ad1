// Types random keys into the program and into the model, and compares the two after each.
import json
import random
import extra/term_ui as ui
import ./app { App }
import ./compass { Axis, Direction }
import ./cuts { Cut }
import ./driver { render }
import ./figures { Figures }
import ./job { Job }
import ./model { Drawing, Line, Model }
import ./pipes { Pipe }
import ./plan { Plan }
import ./printed { Expected }
import ./redrawn
import ./samples { unlike_figures }
import ./sheet
import ./sketch { Sketch }

// There are few enough distances that they often agree, and some are too short for a fitting.
table Distance | ticks: Int | millimeters: Str | inches: Str {
  level        | 0          | "0"              | "0"
  sliver       | 1          | "0.1"            | "1/16"
  short        | 300        | "30"             | "18 3/4"
  between      | 523        | "52.3"           | "32 11/16"
  small        | 1000       | "100"            | "62 1/2"
  medium       | 2000       | "200"            | "125"
  large        | 3000       | "300"            | "15' 7 1/2"
  odd          | 8005       | "800.5"          | "500 5/16"
  long         | 12_000     | "1200"           | "750"
}

// Some of these leave a last length that's too short, and some are too short themselves.
const stock_lengths = [0, 160, 290, 330, 500, 950, 1900, 2900]

type Action =
  | steer(Direction)
  | steer_and_measure(Direction, Distance)
  | measure_over(Direction, Direction, Distance, Direction)
  | measure(Distance, Direction)
  | box(Direction, Direction)
  | measured_box(Direction, Direction, Distance)
  | reduce(Direction, Command)
  | answer(Distance)
  | key(Command)
  | set_stock_length(choice: u8)

table Command       | keys: Str {
  valve             | "v"
  coupling          | "c"
  smaller           | "<"
  larger            | ">"
  join              | "j"
  mark              | "m"
  lift_mark         | "\x1b"
  erase_step        | "\x7f"
  erase_measurement | "x"
  stretch           | "+"
  next_question     | "\t"
  next_measurement  | "t"
  undo              | "z"
  redo              | "y"
}

type Pair { state: App, session: ui.Session, model: Model, figures: Figures }

fn Pair.new(is_metric: Bool) -> Pair {
  pipe: Pipe = if is_metric { :copper_22 } else { :steel_inch }
  figures = unlike_figures(pipe.kind)
  Pair {
    state: App.new(Plan.of(Job { sketch: Sketch.new(pipe.bore), figures: figures })),
    session: ui.Session.new((40, 12)),
    model: Model { drawing: Drawing { first_size: pipe.bore } },
    figures,
  }
}

fn Pair.act(edit self, action: Action) {
  match action {
    :steer(way) => {
      @model.steer(way)
      @send("{way.key}")
    }
    :measure(distance, way) => {
      typed = if @state.plan.unit() == :inches { distance.inches } else { distance.millimeters }
      var keys = if @model.asks_which_way() { "{typed}\r{way.key}" } else { "{typed}\r" }

      // She first keeps the old distance, which changes nothing, and then replaces it.
      if @model.asks_to_replace(distance.ticks, way) {
        @send(keys + "\x1b")
        keys.add("\r")
      }

      @model.measure(distance.ticks, way)
      @send(keys)
    }
    :set_stock_length(choice) => {
      length = stock_lengths[choice % stock_lengths.size]
      @model.set_stock_length(length)
      @send("f\x1b[A{@state.plan.unit().format(length)}\r\r")
    }
    :key(command) => @command(command)
    :steer_and_measure(way, distance) => @act_all([:steer(way), :measure(distance, way)])
    :measure_over(a, b, distance, way) =>
      @act_all([:key(:mark), :steer(a), :steer(b), :measure(distance, way)])
    :box(a, b) =>
      @act_all([:steer(a), :steer(b), :steer(a.opposite), :steer(b.opposite), :key(:join)])
    :measured_box(a, b, distance) => @act_all([
      :steer(a),
      :steer(b),
      :steer(a.opposite),
      :steer_and_measure(b.opposite, distance),
      :key(:join),
    ])
    :reduce(way, command) => @act_all([:steer(way), :key(:coupling), :steer(way), :key(command)])
    :answer(distance) => @act_all([:key(:next_question), :measure(distance, :up)])
  }
}

fn Pair.act_all(edit self, actions: [Action]) {
  for action in actions { @act(action) }
}

fn Pair.command(edit self, command: Command) {
  (mark, before) = (copy @model.hand.mark, copy @state.plan)
  match command {
    :valve => @model.toggle_valve()
    :coupling => @model.toggle_coupling()
    :smaller => @model.resize(-1)
    :larger => @model.resize(1)
    :join => @model.join()
    :mark => @model.toggle_mark()
    :lift_mark => @model.hand.mark = none
    :erase_step => @model.erase_step()
    :erase_measurement => @model.erase_measurements()
    :stretch => @model.stretch()
    :next_question => @model.next_question()
    :next_measurement => @model.next_measurement()
    :undo => @model.undo()
    :redo => @model.redo()
  }

  @send(command.keys)

  if command is :smaller | :larger { expect @state.plan.dimensions == before.dimensions }

  // Changing the drawing never unhooks her tape from a point that's still there.
  is_edit = command is :valve | :coupling | :smaller | :larger | :join | :erase_step | :stretch
  if is_edit and mark is some(point) and @model.drawing.places.has(point) {
    expect @state.pen.mark.map(held => Int(held)) == @model.drawing.number(point)
  }
}

fn loop_count(sketch: Sketch) -> Int { sketch.steps.size + 1 - sketch.point_count }

fn Pair.send(edit self, keys: Str) {
  loops = loop_count(@state.plan.job.sketch)
  @session.send_keys(keys, uses_alt: false)
  _ = render(edit @session, edit @state)

  (drawing, hand) = (@model.drawing, @model.hand)
  expect @state.mode == :drawing and not @state.has_just_emptied_distance
  expect @state.pen.point == drawing.number(hand.point)
  expect @state.pen.mark.map(mark => Int(mark)) == hand.mark.map(mark => drawing.number(mark))
  expect @state.dimension_highlighted_in_list()?.points
    == @model.highlighted().map(line => line.points.map(point => Size(drawing.number(point))))
  expect keys is "j" | "z" | "y" or loop_count(@state.plan.job.sketch) <= loops
  check_sketch(@state.plan, drawing)
  check_plan(@state.plan, drawing, @figures)
}

// The program has just the model's pipes, valves, couplings and measurements, at the same points.
fn check_sketch(drawn: Plan, drawing: Drawing) {
  sketch = drawn.job.sketch
  ids = drawing.places.keys()
  expect sketch.point_count == ids.size
  expect sketch.steps.map(step => (ids[step.low], ids[step.high], step.axis, step.bore))
    == drawing.links.map(link => (link.low, link.high, link.axis, link.size))
  expect Set.of(sketch.valves.map(valve => ids[valve])) == drawing.valves
  expect Set.of(sketch.couplings.map(coupling => ids[coupling])) == drawing.couplings
  expect sketch.measurements.map(
    taken => (ids[taken.low], ids[taken.high], taken.axis, Int(taken.length))
  ) == drawing.tapes.map(tape => (tape.low, tape.high, tape.axis, tape.length))

  origin = drawing.places[ids[0]]
  expect drawn.positions.map(at => [origin[0] + at.east, origin[1] + at.north, origin[2] + at.up])
    == drawing.places.values()
}

fn check_cut(cut: Cut, piece: Line, drawing: Drawing, figures: Figures) {
  centers = drawing.length_of(piece) else {
    expect cut == :unmeasured
    return
  }

  expect centers > 0
  least = drawing.least_centers(piece, figures)
  match drawing.lengths(piece, figures) {
    none => {
      expect cut == if centers < least { :too_short(centers, least) } else { :cant_make(centers) }
    }
    some([length]) => { expect cut == :ready(centers, length) }
    some(lengths) => {
      :made_up(distance, found) = cut else panic("it's made up")
      expect distance == centers
      expect found.batches().flat_map(batch => List.filled(batch.count, batch.length)) == lengths
    }
  }
}

fn check_plan(drawn: Plan, drawing: Drawing, figures: Figures) {
  ids = drawing.places.keys()
  for point, id in ids { expect drawn.run.fitting_at(point) == drawing.fitting_at(id) }

  // Each step is in exactly one piece.
  lines = drawn.pieces.map(piece => piece.span.points(drawn.job.sketch).map(point => ids[point]))
  for link in drawing.links {
    expect lines.count(line => line.has(link.low) and line.has(link.high)) == 1
  }

  pieces = drawing.pieces()
  expect lines == pieces.map(piece => piece.points)
  for at, piece in pieces { check_cut(drawn.pieces[at].cut, piece, drawing, figures) }
  expect drawn.dimensions.map(shown => shown.points.map(point => ids[point]))
    == drawing.dimensions().map(line => line.points)

  questions = drawn.questions()
  for at, piece in drawn.pieces {
    expect questions.any(question => question.piece == at) == (piece.cut == :unmeasured)
  }
}

fn Pair.check_output(edit self, is_metric: Bool) {
  expected = Expected { drawing: @model.drawing, figures: @figures, is_metric }
  page = sheet.text(@state.plan)
  expected.check_sheet(page)

  redrawn.check_sheet(page, @state.plan, expected)

  // Few sketches are printed with anything hidden, so this tries the notes on hers as it's drawn.
  redrawn.check_drawing(sheet.drawing(@state.plan), @state.plan, expected)

  var tall = ui.Session.new((40, @state.plan.pieces.size + 30))
  screen = render(edit tall, edit @state)
  expected.check_sidebar(screen.text())

  var wide = ui.Session.new((100, 12))
  footer = render(edit wide, edit @state)
  if @model.hand.mark is none { expected.check_verdict(footer.text()) }
}

fn play(actions: [Action], is_metric: Bool) {
  var pair = Pair.new(is_metric)
  pair.act_all(actions)
  pair.check_output(is_metric)
  expect json.decode<Job>(json.encode(pair.state.plan.job)) == pair.state.plan.job

  // Few random jobs are finished, so this answers what's still asked.
  for _ in 0..pair.state.plan.questions().size { pair.act(:answer(:odd)) }
  pair.check_output(is_metric)
}

test "whatever is typed, the sketch, cuts and sheet are the model's" (
  actions: List<Action>,
  is_metric: Bool,
) {
  set_time_limit(600s)
  play(actions.first_items(40), is_metric)
}

fn pick<T: Copy>(edit rng: random.Rng, items: [T]) -> T { items[rng.below(items.size)] }

// Keeps to a few directions, so that the pen often comes back to pipe that's been drawn.
fn random_action(edit rng: random.Rng, ways: [Direction]) -> Action {
  (a, b, distance) = (pick(edit rng, ways), pick(edit rng, ways), pick(edit rng, Distance.all))
  match rng.below(25) {
    0..=4 => :steer(a)
    5 | 6 => :steer_and_measure(a, distance)
    7 => :measure_over(a, b, distance, pick(edit rng, ways))
    8 => :measure(distance, a)
    9 => :measured_box(a, b, distance)
    10 => :answer(distance)
    11 => :key(:erase_step)
    12 => :key(:valve)
    13 => :key(:coupling)
    14 => :key(:smaller)
    15 => :key(:larger)
    16 => :reduce(a, pick(edit rng, [Command.smaller, :larger]))
    else => :key(pick(edit rng, Command.all))
  }
}

// A plain `stet test` generates only a few sessions for the test above, so these always run.
test "two hundred fixed sessions agree with the model" {
  set_time_limit(120s)
  seed = each(0..200)
  var rng = random.new(seed)
  ways = Direction.all.filter(way => Axis.all.get(seed % 5) != way.axis)
  play(List.filled_by(30, _ => random_action(edit rng, ways)), is_metric: seed % 2 == 0)
}

test "a hundred fixed sessions with stock lengths agree with the model" {
  set_time_limit(120s)
  seed = each(200..300)
  var rng = random.new(seed), actions = List<Action>()
  for at in 0..20 {
    if at % 5 == 0 {
      actions.push(:set_stock_length(u8(rng.below(stock_lengths.size))))
    }

    actions.push(random_action(edit rng, Direction.all))
  }

  play(actions, is_metric: seed % 2 == 0)
}
