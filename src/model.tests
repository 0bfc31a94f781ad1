// Types random keys, and compares each plan with a slow model that's written from the spec's words.
import json
import extra/term_ui as ui
import ./app { App }
import ./compass { Axis, Direction }
import ./fittings { Fitting }
import ./plan { Job, Plan }
import ./samples { draw, plan_of }
import ./sheet
import ./sketch { Sketch }
import ./view

type Hundreds = Int where 0 <= it <= 12

type Action =
  | steer(Direction)
  | steer_and_measure(Direction, Hundreds)
  | measure_over(Direction, Direction, Hundreds, Direction)
  | box(Direction, Direction)
  | key(Command)

table Command       | keys: Str {
  valve             | "v"
  join              | "j"
  mark              | "m"
  erase_step        | "\x7f"
  erase_measurement | "x"
  stretch           | "+"
  next_question     | "\t"
  answer            | "\t350\r"
  next_measurement  | "t"
  undo              | "z"
  redo              | "y"
}

// The Esc leaves any question that the keys before it didn't answer.
fn keys_for(action: Action) -> Text {
  match action {
    :steer(way) => "{way.key}"
    :steer_and_measure(way, length) => "{way.key}{length}00\r\x1b"
    :measure_over(a, b, length, way) => "m{a.key}{b.key}{length}00\r{way.key}\x1b"
    :box(a, b) => "{a.key}{b.key}{a.opposite.key}{b.opposite.key}j"
    :key(command) => "{command.keys}"
  }
}

// Returns how far each point is beyond `origin`, by following what's known until nothing is new.
fn offsets_from(origin: Size, sketch: Sketch, axis: Axis) -> Map<Size, Int> {
  var facts = List<(Size, Size, Int)>(), known = Map<Size, Int>()
  for step in sketch.steps {
    if step.axis != axis { facts.push((step.low, step.high, 0)) }
  }

  for taken in sketch.measurements {
    if taken.axis == axis { facts.push((taken.low, taken.high, taken.length)) }
  }

  known[origin] = 0
  loop {
    before = known.size
    for (low, high, length) in facts {
      if known.get(low) is some(at) { expect known.get_or_insert(high, at + length) == at + length }
      if known.get(high) is some(at) { known[low] = at - length }
    }

    if known.size == before { return known }
  }
}

fn axes_at(point: Size, sketch: Sketch) -> List<Axis> {
  sketch.steps.filter(step => step.low == point or step.high == point).map(step => step.axis)
}

fn fitting_at(point: Size, sketch: Sketch) -> Fitting? {
  axes = axes_at(point, sketch)
  if sketch.valves.has(point) { return :valve }
  if axes.size == 3 { return :tee }
  if axes is [one, other] and one != other { :elbow } else { none }
}

fn room_taken(point: Size, axis: Axis, job: Job) -> Int {
  figures = job.stock.allowances
  match fitting_at(point, job.sketch) {
    none => 0
    some(:valve) => figures.valve
    some(:elbow) => figures.elbow
    some(:tee) if axes_at(point, job.sketch).count(other => other == axis) == 2 => figures.tee_run
    some(:tee) => figures.tee_branch
  }
}

fn check(drawn: Plan) {
  sketch = drawn.job.sketch
  points = List<Size>.filled_by(sketch.point_count, point => point)
  for fitting in Fitting.all {
    expect drawn.run.count(fitting) == points.count(point => fitting_at(point, sketch) == fitting)
  }

  // Each step is in exactly one piece, and pieces end just at fittings and open ends.
  lines = drawn.pieces.map(piece => piece.span.points(sketch))
  for step in sketch.steps {
    expect lines.count(line => line.has(step.low) and line.has(step.high)) == 1
  }

  for line in lines {
    for at, point in line {
      is_stop = fitting_at(point, sketch) is not none or axes_at(point, sketch).size == 1
      expect is_stop == (at == 0 or at == line.size - 1)
    }
  }

  for at, piece in drawn.pieces {
    span = piece.span
    centers = offsets_from(span.low, sketch, span.axis).get(span.high)
    room = room_taken(span.low, span.axis, drawn.job) + room_taken(span.high, span.axis, drawn.job)
    expect drawn.questions().any(question => question.piece == at) == (centers is none)
    match piece.cut {
      :unmeasured => expect centers is none
      :too_short(distance, _) => expect centers == distance and 0 < distance < room + 300
      :ready(_, length) => expect centers == length + room
    }
  }
}

fn loop_count(sketch: Sketch) -> Int { sketch.steps.size + 1 - sketch.point_count }

test "whatever is typed, the cuts and fittings are the model's" (actions: List<Action>) {
  set_time_limit(120s)
  var state = App.new(plan_of(draw(""))), session = ui.Session.new((40, 12))
  for action in actions.first_items(40) {
    loops = loop_count(state.plan.job.sketch)
    session.send_keys(keys_for(action), uses_alt: false)
    _ = session.render((edit provider) => with ui.View = edit provider { view.show(edit state) })
    check(state.plan)

    may_join = action is :box(_, _) | :key(:join | :undo | :redo)
    expect may_join or loop_count(state.plan.job.sketch) <= loops
  }

  expect json.decode<Job>(json.encode(state.plan.job)) == state.plan.job
  printed = sheet.text(state.plan)
  expect state.plan.pieces.all(piece => printed.contains("  {state.plan.name_of(piece.span)}  "))
}
