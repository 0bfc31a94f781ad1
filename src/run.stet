// Reads a sketch as a run of pipe, with fittings and the straight pieces between them.
import ./compass { Axis }
import ./fittings { Fitting, Joint }
import ./sketch { Sketch }

// A straight stretch of pipe. `high` is the end that's further east, north or up.
pub data Span { low: Size, high: Size, axis: Axis }

pub data Run {
  joints: List<Joint>,  // There's one for each point of the sketch.
  pieces: List<Span>,
}

pub type NoSuchFitting = for_valve | for_branches

pub fn Run.of(sketch: Sketch) -> Run {
  var joints = List<Joint>()
  for point in 0..sketch.point_count {
    has_valve = sketch.valves.has(point)
    joint = fittings.choose(sketch.exits(point), has_valve) else {
      fail if has_valve { NoSuchFitting.for_valve } else { NoSuchFitting.for_branches }
    }

    joints.push(joint)
  }

  Run { pieces: spans_between(sketch, joints.map(joint => joint != :straight)), joints }
}

// Divides the pipe at the points that are stops. Pipe has to run straight through every other one.
fn spans_between(sketch: Sketch, is_stop: [Bool]) -> List<Span> {
  var spans = List<Span>()
  for step in sketch.steps {
    if not is_stop[step.low] { continue }
    var high = step.high
    while not is_stop[high] {
      high = sketch.neighbor(high, step.axis.forward) else panic("pipe runs through this point")
    }

    spans.push(Span { low: step.low, high, axis: step.axis })
  }

  spans
}

pub fn Run.count(self, fitting: Fitting) -> Size {
  @joints.count(joint => joint.fitting() == fitting)
}
