// Reads a sketch as a run of pipe, with fittings and the straight pieces between them.
import ./compass { Axis }
import ./fittings { Fitting, Joint }
import ./sketch { Measurement, Sketch }

// A straight stretch of pipe. `high` is the end that's further east, north or up.
pub data Span { low: Size, high: Size, axis: Axis }

pub fn Span.is_measured_by(self, taken: Measurement) -> Bool {
  self == Span { low: taken.low, high: taken.high, axis: taken.axis }
}

pub data Run {
  joints: List<Joint>,  // There's one for each point of the sketch.
  pieces: List<Span>,
}

pub type NoSuchFitting = for_valve | for_branches

// Says that every point has the joint that its pipes and its valve call for.
pub spec fn are_joints_of(joints: [Joint], sketch: Sketch) -> Bool {
  joints.size == sketch.point_count and every point, joint in joints {
    joint.suits(sketch.ways_from(point), sketch.valves.has(point))
  }
}

pub fn Run.of(sketch: Sketch) -> Run {
  claim if succeeds { are_joints_of(result.joints, sketch) }
  claim fails == any point in 0..sketch.point_count {
    every joint: Joint {
      not joint.suits(sketch.ways_from(point), sketch.valves.has(point))
    }
  }

  var joints = List<Joint>()
  for point in 0..sketch.point_count {
    has_valve = sketch.valves.has(point)
    joint = fittings.choose(sketch.exits(point), has_valve) else {
      fail if has_valve { NoSuchFitting.for_valve } else { NoSuchFitting.for_branches }
    }

    joints.push(joint)
  }

  Run { pieces: pieces_between(sketch, joints), joints }
}

fn pieces_between(sketch: Sketch, joints: [Joint]) -> List<Span> {
  var pieces = List<Span>()
  for step in sketch.steps {
    if joints[step.low] == :straight { continue }
    var high = step.high
    while joints[high] == :straight { high = next_along(sketch, high, step.axis) }
    pieces.push(Span { low: step.low, high, axis: step.axis })
  }

  pieces
}

fn next_along(sketch: Sketch, point: Size, axis: Axis) -> Size {
  sketch.neighbor(point, axis.forward) else panic("pipe runs through this point")
}

// Returns every point that the span passes through, from its low end to its high end.
pub fn Span.points(self, sketch: Sketch) -> List<Size> {
  var points: List<Size> = [@low], point = @low
  while point != @high {
    point = next_along(sketch, point, @axis)
    points.push(point)
  }

  points
}

pub fn Run.count(self, fitting: Fitting) -> Size {
  @joints.count(joint => joint.fitting() == fitting)
}

// Returns a phrase such as "2 elbows" for each kind of fitting that the run needs.
pub fn Run.fittings_needed(self) -> List<Text> {
  Fitting.all
    .filter(fitting => @count(fitting) > 0)
    .map(fitting => @count(fitting).with_noun(fitting.singular, fitting.plural))
}
