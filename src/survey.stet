// Works out real distances from a sketch's measurements.
import ./compass { Axis }
import ./levels { Gap, Levels }
import ./room
import ./run { Span }
import ./sketch { Sketch }

// Says that the points could really be at these places along an axis. A pipe on another axis has
// level ends, and each measurement is true. A step on this axis may have any length.
pub spec fn admits(sketch: Sketch, axis: Axis, places: [Int]) -> Bool {
  places.size == sketch.point_count
    and every step in sketch.steps { step.axis == axis or places[step.high] == places[step.low] }
    and every taken in sketch.measurements {
      taken.axis != axis or places[taken.high] - places[taken.low] == taken.length
    }
}

// Says that the span has this length wherever the points really are.
pub spec fn determines(sketch: Sketch, span: Span, length: Int) -> Bool {
  span.low < sketch.point_count and span.high < sketch.point_count and every places: [Int] {
    if admits(sketch, span.axis, places) { places[span.high] - places[span.low] == length }
  }
}

pub type Survey { pub readonly sketch: Sketch, east: Levels, north: Levels, up: Levels }
  claim describes(@east, @sketch, :east_west)
  claim describes(@north, @sketch, :north_south)
  claim describes(@up, @sketch, :vertical)

spec fn describes(known: Levels, sketch: Sketch, axis: Axis) -> Bool {
  known.anchors.size == sketch.point_count
    and every places: [Int] { known.allows(places) == admits(sketch, axis, places) }
}

// Fails with a `levels.Conflict` if the measurements contradict each other.
pub fn Survey.of(sketch: Sketch) -> Survey {
  claim if succeeds { result.sketch == sketch }
  claim fails == any axis: Axis {
    every places: [Int] { not admits(sketch, axis, places) }
  }

  Survey {
    sketch,
    east: levels_along(sketch, :east_west),
    north: levels_along(sketch, :north_south),
    up: levels_along(sketch, :vertical),
  }
}

fn levels_along(sketch: Sketch, axis: Axis) -> Levels {
  claim if succeeds {
    describes(result, sketch, axis) and admits(sketch, axis, result.offsets)
  }

  claim if fails {
    every places: [Int] { not admits(sketch, axis, places) }
  }

  level = sketch.steps
    .filter(step => step.axis != axis)
    .map(step => Gap { low: step.low, high: step.high, length: 0 })
  apart = sketch.measurements
    .filter(taken => taken.axis == axis)
    .map(taken => Gap { low: taken.low, high: taken.high, length: taken.length })

  // The newest measurement comes last, so it's the one that a conflict describes.
  Levels.of(sketch.point_count, level + apart)
}

fn Survey.along(self, axis: Axis) -> read Levels {
  match axis {
    :east_west => @east
    :north_south => @north
    :vertical => @up
  }
}

// Says that the measurements tie the span's ends together. Unlike `determines`, it's plain that
// this carries on from one span to the next.
pub spec fn Survey.ties(self, span: Span) -> Bool {
  @along(span.axis).anchors.get(span.low) == @along(span.axis).anchors.get(span.high)
}

pub fn Survey.length_of(self, span: Span) -> Int? {
  claim (result is not none) == @ties(span)

  // There's an answer exactly when the measurements determine one.
  claim every length: Int {
    (result is some(answer) and answer == length) == determines(@sketch, span, length)
  }

  known = @along(span.axis)
  found = known.distance(span.low, span.high)

  // The offsets are one way that the points could lie, which rules out every length but theirs.
  prove admits(@sketch, span.axis, known.offsets)

  // With no answer, there's a second way, which rules that length out too.
  prove if found is none { admits(@sketch, span.axis, known.nudged(span.high)) }
  found
}

// Says that the points could really lie so that each of these spans on the axis runs the way that
// it was drawn, with a length above zero.
pub spec fn leaves_room(sketch: Sketch, spans: [Span], axis: Axis) -> Bool {
  any places: [Int] {
    admits(sketch, axis, places)
      and every span in spans { span.axis != axis or room.has_length(span, places) }
  }
}

// This is false if a part measures more than the whole, even while other parts are unknown.
pub fn Survey.has_room_for(self, spans: [Span]) -> Bool {
  claim result == every axis: Axis { leaves_room(@sketch, spans, axis) }

  Axis.all.all(axis => @has_room_along(axis, spans))
}

fn Survey.has_room_along(self, axis: Axis, spans: [Span]) -> Bool {
  claim result == leaves_room(@sketch, spans, axis)

  room.lay_out(@along(axis), spans.filter(span => span.axis == axis)) is not none
}
