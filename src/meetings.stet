// Finds the pieces that the measurements put through a common point, though they aren't joined.
import ./compass { Axis }
import ./run { Span }
import ./sketch { Sketch }
import ./survey { Survey, admits }

// Says that some place along the axis is on both pieces, ends included.
spec fn overlap(one: Span, other: Span, places: [Int]) -> Bool {
  max(max(one.low, one.high), max(other.low, other.high)) < places.size
    and max(places[one.low], places[other.low]) <= min(places[one.high], places[other.high])
}

spec fn are_joined(one: Span, other: Span) -> Bool {
  one.low == other.low or one.low == other.high or one.high == other.low or one.high == other.high
}

// Says that the points could really lie so that two center lines have a point in common. Pieces
// that share a fitting leave it in different directions, so that's the only one that they have.
pub spec fn could_meet(one: Span, other: Span, sketch: Sketch) -> Bool {
  not are_joined(one, other) and every axis: Axis {
    any places: [Int] { admits(sketch, axis, places) and overlap(one, other, places) }
  }
}

// Says that they have one wherever the points really are.
pub spec fn must_meet(one: Span, other: Span, sketch: Sketch) -> Bool {
  not are_joined(one, other) and every axis: Axis, places: [Int] {
    if admits(sketch, axis, places) { overlap(one, other, places) }
  }
}

pub data Meeting { one: Span, other: Span }

// Says that the list has each pair of pieces that could meet, and only pairs that must.
pub spec fn are_meetings_of(found: [Meeting], pieces: [Span], sketch: Sketch) -> Bool {
  every pair in found { must_meet(pair.one, pair.other, sketch) } and every at, one in pieces {
    every other in pieces[at + 1..] {
      if could_meet(one, other, sketch) { found.has(Meeting { one, other }) }
    }
  }
}

// Returns the pairs that meet, in the order of the pieces. Each piece has to have its distance.
pub fn among(pieces: [Span], known: Survey) -> List<Meeting> {
  claim are_meetings_of(result, pieces, known.sketch)

  var found = List<Meeting>()
  for at, one in pieces {
    for other in pieces[at + 1..] {
      if meet(one, other, known) { found.push(Meeting { one, other }) }
    }
  }

  found
}

fn meet(one: Span, other: Span, known: Survey) -> Bool {
  claim if result {
    must_meet(one, other, known.sketch)
  } else {
    not could_meet(one, other, known.sketch)
  }

  if [one.low, one.high].any(end => end == other.low or end == other.high) { return false }
  Axis.all.all(axis => overlap_along(axis, one, other, known))
}

fn overlap_along(axis: Axis, one: Span, other: Span, known: Survey) -> Bool {
  claim every places: [Int] {
    if admits(known.sketch, axis, places) { result == overlap(one, other, places) }
  }

  start = max(0, distance(one.low, other.low, axis, known))
  end = min(distance(one.low, one.high, axis, known), distance(one.low, other.high, axis, known))
  start <= end
}

fn distance(low: Size, high: Size, axis: Axis, known: Survey) -> Int {
  known.length_of(Span { low, high, axis }) else panic("measured pieces connect all of their ends")
}
