// Reads a sketch as a run of pipe, with fittings and the straight pieces between them.
import ./compass { Axis }
import ./fittings { Fitting, Joint }
import ./pipes { Bore, Reduction }
import ./sizing { Bores }
import ./sketch { Measurement, Sketch, Step }

// A straight stretch of pipe. `high` is the end that's further east, north or up.
pub data Span { low: Size, high: Size, axis: Axis }

pub fn Span.is_measured_by(self, taken: Measurement) -> Bool {
  self == Span { low: taken.low, high: taken.high, axis: taken.axis }
}

pub data Run {
  joints: List<Joint>,  // There's one for each point of the sketch.
  bores: List<Bores>,   // These are the sizes of those joints.
  pieces: List<Span>,
}

pub type NoSuchFitting = for_valve | for_coupling | for_both | for_branches | for_sizes(Reduction)

table reason_for(has_valve: Bool, has_coupling: Bool) -> NoSuchFitting {
  true  | true  => :for_both
  true  | false => :for_valve
  false | true  => :for_coupling
  false | false => :for_branches
}

// Says that every point has the joint that its pipes and any valve or coupling call for.
pub spec fn are_joints_of(joints: [Joint], sketch: Sketch) -> Bool {
  joints.size == sketch.point_count and every point, joint in joints {
    joint.suits(sketch.ways_from(point), sketch.added_at(point))
  }
}

// Says that every pipe goes into a socket of its own size, and changes size nowhere else.
pub spec fn are_bores_of(bores: [Bores], joints: [Joint], sketch: Sketch) -> Bool {
  bores.size == joints.size
    and every point in 0..bores.size { bores[point].fit(joints[point], sketch.steps_at(point)) }
}

// Says that no one fitting has the shape of what's drawn at some point.
pub spec fn has_odd_shape(sketch: Sketch) -> Bool {
  any point in 0..sketch.point_count {
    every joint: Joint {
      not joint.suits(sketch.ways_from(point), sketch.added_at(point))
    }
  }
}

// Says that the fitting that some point needs doesn't come in the sizes of its pipes.
pub spec fn has_odd_sizes(sketch: Sketch) -> Bool {
  any point in 0..sketch.point_count, joint: Joint {
    joint.suits(sketch.ways_from(point), sketch.added_at(point))
      and every bores: Bores { not bores.fit(joint, sketch.steps_at(point)) }
  }
}

spec fn has_step(sketch: Sketch, low: Size, high: Size, axis: Axis) -> Bool {
  any step in sketch.steps { step.low == low and step.high == high and step.axis == axis }
}

spec data Route { points: List<Size> }

// Says that pipe runs straight through these points, from one end of the span to the other, and
// that only the first and the last are fittings or open ends.
spec fn is_route(points: [Size], span: Span, joints: [Joint], sketch: Sketch) -> Bool {
  points.size >= 2
    and points[0] == span.low
    and points[points.size - 1] == span.high
    and every at in 1..points.size { has_step(sketch, points[at - 1], points[at], span.axis) }
    and every at, point in points {
      (joints.get(point) == :straight) == (0 < at < points.size - 1)
    }
}

spec fn is_piece(span: Span, joints: [Joint], sketch: Sketch) -> Bool {
  any route: Route { is_route(route.points, span, joints, sketch) }
}

// Says that the list has every piece of the run, once each, and nothing else.
spec fn are_pieces_of(pieces: [Span], joints: [Joint], sketch: Sketch) -> Bool {
  every span: Span { pieces.has(span) == is_piece(span, joints, sketch) }
    and every span in pieces { pieces.count_of(span) == 1 }
}

pub spec fn Run.is_of(self, sketch: Sketch) -> Bool {
  are_joints_of(@joints, sketch)
    and are_bores_of(@bores, @joints, sketch)
    and are_pieces_of(@pieces, @joints, sketch)
}

pub fn Run.of(sketch: Sketch) -> Run {
  claim if succeeds { result.is_of(sketch) }
  claim (fails :for_valve | :for_coupling | :for_both | :for_branches) == has_odd_shape(sketch)
  claim if fails :for_sizes(_) { has_odd_sizes(sketch) }

  var joints = List<Joint>()
  for point in 0..sketch.point_count {
    added = sketch.added_at(point)
    joint =
      fittings.choose(sketch.exits(point), added) else fail reason_for(added.valve, added.coupling)

    joints.push(joint)
  }

  Run { bores: bores_of(sketch, joints), pieces: pieces_between(sketch, joints), joints }
}

fn bores_of(sketch: Sketch, joints: [Joint]) -> List<Bores> {
  proved require are_joints_of(joints, sketch)

  claim if succeeds {
    are_bores_of(result, joints, sketch)
  } else {
    (fails :for_sizes(_)) and has_odd_sizes(sketch)
  }

  var bores = List<Bores>()
  for point, joint in joints {
    proof each_step_has_a_socket(joint, sketch, point)
    found = sizing.choose(joint, sketch.steps_at(point), sketch.blank_bore) catch mismatch {
      fail NoSuchFitting.for_sizes(mismatch.sizes)
    }

    bores.push(found)
  }

  bores
}

pub proof fn each_step_has_a_socket(joint: Joint, sketch: Sketch, point: Size) {
  require joint.suits(sketch.ways_from(point), sketch.added_at(point))

  claim sizing.has_socket_for_each(joint, sketch.steps_at(point))
}

fn pieces_between(sketch: Sketch, joints: [Joint]) -> List<Span> {
  proved require are_joints_of(joints, sketch)

  claim are_pieces_of(result, joints, sketch)

  var pieces = List<Span>()
  for at, step in sketch.steps {
    invariant every span: Span {
      pieces.count_of(span)
        == if is_piece(span, joints, sketch)
            and sketch.steps[..at].any(done => starts(done, span)) {
              1
            } else {
              0
            }
    }

    proof never_forks(joints, sketch, step.low, step.axis)
    if joints[step.low] == :straight { continue }
    pieces.push(piece_from(step, sketch, joints))
  }

  pieces
}

spec fn starts(step: Step, span: Span) -> Bool { step.low == span.low and step.axis == span.axis }

fn piece_from(step: Step, sketch: Sketch, joints: [Joint]) -> Span {
  proved require are_joints_of(joints, sketch),
    sketch.steps.has(step),
    joints[step.low] != :straight

  claim every span: Span {
    (result == span) == (starts(step, span) and is_piece(span, joints, sketch))
  }

  var high = step.high
  spec var points: [Size] = [step.low, high]
  while joints[high] == :straight {
    // The points so far are a route, except that the last may be plain pipe.
    invariant points.size >= 2 and points[0] == step.low and points[points.size - 1] == high
    invariant every at in 1..points.size { has_step(sketch, points[at - 1], points[at], step.axis) }

    invariant every at in 1..points.size - 1 { joints.get(points[at]) == :straight }

    high = next_along(sketch, high, step.axis)
    spec points = points + [high]
  }

  piece = Span { low: step.low, high, axis: step.axis }
  spec route = Route { points }
  prove is_route(route.points, piece, joints, sketch)
  prove every span: Span, other: Route {
    if starts(step, span) and is_route(other.points, span, joints, sketch) { span == piece }
  } by {
    routes_agree(
      points,
      piece,
      other.points,
      span,
      min(points.size, other.points.size) - 1,
      joints,
      sketch,
    )
  }

  piece
}

// No fitting has two sockets that face the same way.
proof fn never_forks(joints: [Joint], sketch: Sketch, point: Size, axis: Axis) {
  require are_joints_of(joints, sketch), point < sketch.point_count

  claim sketch.steps.count(step => step.low == point and step.axis == axis) <= 1

  prove joints[point].suits(sketch.ways_from(point), sketch.added_at(point))
  prove sketch.ways_from(point).count_of(axis.forward) <= 1
}

// Two routes that start the same way pass through the same points.
proof fn routes_agree(
  one: [Size],
  span: Span,
  other: [Size],
  other_span: Span,
  at: Int,
  joints: [Joint],
  sketch: Sketch,
) {
  require are_joints_of(joints, sketch),
    is_route(one, span, joints, sketch),
    is_route(other, other_span, joints, sketch)
  require span.low == other_span.low,
    span.axis == other_span.axis,
    0 <= at < min(one.size, other.size)

  claim one[at] == other[at]

  if at > 0 {
    routes_agree(one, span, other, other_span, at - 1, joints, sketch)
    never_forks(joints, sketch, one[at - 1], span.axis)
  }
}

fn next_along(sketch: Sketch, point: Size, axis: Axis) -> Size {
  claim has_step(sketch, point, result, axis)

  sketch.neighbor(point, axis.forward) else panic("pipe runs through this point")
}

// Returns every point that the span passes through, from its low end to its high end.
pub fn Span.points(self, sketch: Sketch) -> List<Size> {
  claim result.first() == @low and result.last() == @high

  var points: List<Size> = [@low], point = @low
  while point != @high {
    point = next_along(sketch, point, @axis)
    points.push(point)
  }

  points
}

// Says that the span's pipe has this size where it goes into the fitting at each end.
pub spec fn Span.ends_in(self, bore: Bore, sketch: Sketch) -> Bool {
  any step in sketch.steps {
    step.low == @low and step.axis == @axis and step.bore == bore
  }
    and any step in sketch.steps {
      step.high == @high and step.axis == @axis and step.bore == bore
    }
}

// Pipe has one size all along a route.
proof fn keeps_its_bore(points: [Size], span: Span, bore: Bore, at: Int, run: Run, sketch: Sketch) {
  require are_bores_of(run.bores, run.joints, sketch),
    is_route(points, span, run.joints, sketch),
    1 <= at < points.size
  require every step in sketch.steps {
    if starts(step, span) { step.bore == bore }
  }

  claim every step in sketch.steps {
    if step.low == points[at - 1] and step.axis == span.axis { step.bore == bore }
  }

  if at > 1 { keeps_its_bore(points, span, bore, at - 1, run, sketch) }
}

// Returns the size of one of the run's pieces.
pub fn Run.bore_of(self, span: Span, sketch: Sketch) -> Bore {
  proved require @is_of(sketch), @pieces.has(span)

  claim span.ends_in(result, sketch)

  first = sketch.steps.first_where(step => step.low == span.low and step.axis == span.axis)
    else panic("a piece starts with a step")
  proof never_forks(@joints, sketch, span.low, span.axis)
  prove every route: Route {
    if is_route(route.points, span, @joints, sketch) { span.ends_in(first.bore, sketch) }
  } by {
    keeps_its_bore(route.points, span, first.bore, route.points.size - 1, self, sketch)
  }

  first.bore
}

pub fn Run.fitting_at(self, point: Size) -> Fitting? {
  @joints[point].fitting(has_two_sizes: @bores[point].main != @bores[point].other)
}
