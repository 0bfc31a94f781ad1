// Shows that `lay_out` has enough rounds. Take any layout, and call how far a point is short
// of its place there its slack. Clearing a span gives its high end at least the slack of its low
// end. So of the cramped spans, the one that would be left with the least slack is never pushed
// again once it's cleared, and every round settles one more.
part of room

spec fn place_of(point: Int, pushed: [Int], known: Levels) -> Int {
  (pushed.get(known.anchors.get(point) else 0) else 0) + (known.offsets.get(point) else 0)
}

spec fn is_cramped(span: Span, pushed: [Int], known: Levels) -> Bool {
  place_of(span.high, pushed, known) <= place_of(span.low, pushed, known)
}

spec fn after_round(pushed: [Int], known: Levels, spans: [Span]) -> [Int] {
  claim result.size == pushed.size

  span = spans.last() else return pushed
  before = after_round(pushed, known, spans[..spans.size - 1])
  ahead = known.anchors.get(span.high) else return before
  if ahead >= before.size or not is_cramped(span, before, known) { return before }
  before.with_item_at(ahead, place_of(span.low, before, known) + 1 - known.offsets[span.high])
}

spec fn slack(span: Span, places: [Int], pushed: [Int], known: Levels) -> Int {
  (places.get(span.high) else 0) - place_of(span.high, pushed, known)
}

spec fn slack_once_cleared(span: Span, places: [Int], pushed: [Int], known: Levels) -> Int {
  (places.get(span.high) else 0) - place_of(span.low, pushed, known) - 1
}

spec fn may_move(span: Span, places: [Int], pushed: [Int], known: Levels, spans: [Span]) -> Bool {
  any other in spans {
    is_cramped(other, pushed, known)
      and slack_once_cleared(other, places, pushed, known) < slack(span, places, pushed, known)
  }
}

spec fn unsettled(places: [Int], pushed: [Int], known: Levels, spans: [Span]) -> Int {
  spans.count(span => may_move(span, places, pushed, known, spans))
}

// Says that clearing a cramped span can't leave it with less slack than `floor`.
spec fn is_floor(floor: Int, places: [Int], pushed: [Int], known: Levels, spans: [Span]) -> Bool {
  every span in spans {
    if is_cramped(span, pushed, known) { slack_once_cleared(span, places, pushed, known) >= floor }
  }
}

proof fn a_round_keeps_the_floor(
  floor: Int,
  done: Int,
  places: [Int],
  pushed: [Int],
  known: Levels,
  spans: [Span],
) {
  require is_layout(places, known, spans), pushed.size == known.anchors.size
  require is_floor(floor, places, pushed, known, spans), 0 <= done <= spans.size

  spec later = after_round(pushed, known, spans[..done])
  claim is_floor(floor, places, later, known, spans)
  claim every anchor in 0..pushed.size { later[anchor] >= pushed[anchor] }
  claim every span in spans[..done] {
    slack(span, places, later, known) <= slack_once_cleared(span, places, pushed, known)
  }

  if done > 0 {
    a_round_keeps_the_floor(floor, done - 1, places, pushed, known, spans)
  }
}

// Returns the cramped span that would be left with the least slack.
spec fn tightest_of(spans: [Span], places: [Int], pushed: [Int], known: Levels) -> Span? {
  claim match result {
    some(span) => spans.has(span)
      and is_cramped(span, pushed, known)
      and is_floor(slack_once_cleared(span, places, pushed, known), places, pushed, known, spans)
    none => every span in spans { not is_cramped(span, pushed, known) }
  }

  last = spans.last() else return none
  others = tightest_of(spans[..spans.size - 1], places, pushed, known)
  if not is_cramped(last, pushed, known) { return others }
  other = others else return last
  is_tighter = slack_once_cleared(last, places, pushed, known)
    < slack_once_cleared(other, places, pushed, known)
  if is_tighter { last } else { other }
}

proof fn a_round_settles_a_span(places: [Int], pushed: [Int], known: Levels, spans: [Span]) {
  require is_layout(places, known, spans), pushed.size == known.anchors.size
  require any span in spans { is_cramped(span, pushed, known) }

  spec later = after_round(pushed, known, spans)
  claim unsettled(places, later, known, spans) < unsettled(places, pushed, known, spans)

  if tightest_of(spans, places, pushed, known) is some(tightest) {
    spec floor = slack_once_cleared(tightest, places, pushed, known)
    a_round_keeps_the_floor(floor, spans.size, places, pushed, known, spans)
    prove every span in spans {
      if may_move(span, places, later, known, spans) {
        may_move(span, places, pushed, known, spans)
      }
    }

    // The tightest span is the one that this round settles.
    prove may_move(tightest, places, pushed, known, spans)
    prove not may_move(tightest, places, later, known, spans)
  }
}
