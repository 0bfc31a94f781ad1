// Finds the pieces that the measurements put through a common point, though they aren't joined.
import ./compass { Axis }
import ./run { Span }
import ./sketch { Sketch }
import ./survey { admits }

spec fn covers(piece: Span, at: Int, places: [Int]) -> Bool {
  piece.low < places.size
    and piece.high < places.size
    and places[piece.low] <= at <= places[piece.high]
}

spec fn overlap(one: Span, other: Span, places: [Int]) -> Bool {
  any at: Int { covers(one, at, places) and covers(other, at, places) }
}

spec fn are_joined(one: Span, other: Span) -> Bool {
  one.low == other.low or one.low == other.high or one.high == other.low or one.high == other.high
}

// Says that the points could really lie so that two center lines have a point in common. Pieces
// that share a fitting leave it in different directions, so that's the only one that they have.
pub spec fn could_meet(one: Span, other: Span, sketch: Sketch) -> Bool {
  not are_joined(one, other) and every axis: Axis {
    any places: [Int] { admits(sketch, axis, places) and overlap(one, other, places) }
  }
}
