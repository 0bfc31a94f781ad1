// Finds out whether the known distances along an axis leave some length for every pipe.
part proofs/room

import ./levels { Levels }
import ./run { Span }

pub spec fn has_length(span: Span, places: [Int]) -> Bool {
  span.low < places.size and span.high < places.size and places[span.low] < places[span.high]
}

pub spec fn is_layout(places: [Int], known: Levels, spans: [Span]) -> Bool {
  known.allows(places) and every span in spans { has_length(span, places) }
}

// Returns one way that the points could lie, or none if there isn't any.
//
// This is the Bellman-Ford algorithm. Each group of points is pushed forward until it's clear of
// the groups behind it, which takes at most one round for each span if it can be done at all.
pub fn lay_out(known: Levels, spans: [Span]) -> List<Int>? {
  claim match result {
    some(places) => is_layout(places, known, spans)
    none => every places: [Int] { not is_layout(places, known, spans) }
  }

  var pushed = List.filled(known.anchors.size, 0)
  for round in 0..spans.size + 1 {
    invariant every places: [Int] {
      if is_layout(places, known, spans) {
        unsettled(places, pushed, known, spans) <= spans.size - round
      }
    }

    spec before = pushed
    var is_settled = true
    for at, span in spans {
      invariant pushed == after_round(before, known, spans[..at])
      invariant is_settled == every done in spans[..at] { not is_cramped(done, before, known) }
      invariant if is_settled { pushed == before }
      invariant every done in spans[..at] { done.low < pushed.size and done.high < pushed.size }

      (behind, ahead) = (known.anchors[span.low], known.anchors[span.high])
      least = pushed[behind] + known.offsets[span.low] + 1 - known.offsets[span.high]
      if pushed[ahead] < least { (pushed[ahead], is_settled) = (least, false) }
    }

    if is_settled {
      return List.filled_by(
        pushed.size,
        point => pushed[known.anchors[point]] + known.offsets[point],
      )
    }

    prove every places: [Int] {
      if is_layout(places, known, spans) {
        unsettled(places, pushed, known, spans) < unsettled(places, before, known, spans)
      }
    } by {
      a_round_settles_a_span(places, before, known, spans)
    }
  }

  none
}
