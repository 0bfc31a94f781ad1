// Deduces distances along one axis from the ones that are known.
//
// The claims speak of `places`, which stands for where the points could really be along the axis.

// Says that `high` is `length` beyond `low`. A length of 0 says that they're level.
pub data Gap { low: Size, high: Size, length: u32 }

pub data Conflict { stated: Int, implied: Int }

pub spec fn holds(gap: Gap, places: [Int]) -> Bool {
  gap.low < places.size
    and gap.high < places.size
    and places[gap.high] - places[gap.low] == gap.length
}

pub spec fn all_hold(count: Int, gaps: [Gap], places: [Int]) -> Bool {
  places.size == count and every gap in gaps { holds(gap, places) }
}

// An offset is a sum of lengths, so it's far from an Int's limits. Saying so leaves room to nudge
// it.
pub type Offset = Int where Int.min_value() < it < Int.max_value()

// Points whose distances from each other are known share one of them as an anchor, and each has its
// offset from that anchor.
pub type Levels { pub readonly anchors: List<Size>, pub readonly offsets: List<Offset> }
  claim @anchors.size == @offsets.size
  claim every anchor in @anchors {
    anchor < @anchors.size and @anchors[anchor] == anchor and @offsets[anchor] == 0
  }

pub spec fn Levels.allows(self, places: [Int]) -> Bool {
  places.size == @anchors.size
    and every point in 0..places.size { places[point] - places[@anchors[point]] == @offsets[point] }
}

pub fn Levels.of(count: Size, gaps: [Gap]) -> Levels {
  // The result says all that the gaps say, and nothing more.
  claim if succeeds {
    every places: [Int] { result.allows(places) == all_hold(count, gaps, places) }
  }

  // Only gaps that can't all be true are refused.
  claim if fails {
    every places: [Int] { not all_hold(count, gaps, places) }
  }

  var levels = Levels {
    anchors: List.filled_by(count, point => point),
    offsets: List.filled(count, 0),
  }

  for at, gap in gaps {
    invariant every places: [Int] { levels.allows(places) == all_hold(count, gaps[..at], places) }

    levels.add(gap)
  }

  levels
}

fn Levels.add(edit self, gap: Gap) {
  claim every places: [Int] {
    ((old self).allows(places) and holds(gap, places)) == (succeeds and @allows(places))
  }

  if @distance(gap.low, gap.high) is some(implied) {
    if implied != gap.length { fail Conflict { stated: gap.length, implied } }
    return
  }

  (kept, moved) = (@anchors[gap.low], @anchors[gap.high])
  shift = @offsets[gap.low] + gap.length - @offsets[gap.high]
  self = Levels {
    anchors: @anchors.map(anchor => if anchor == moved { kept } else { anchor }),
    offsets: List.filled_by(
      @offsets.size,
      point => @offsets[point] + if @anchors[point] == moved { shift } else { 0 },
    ),
  }
}

// Returns how far `high` is beyond `low`, or none if that isn't determined.
pub fn Levels.distance(self, low: Size, high: Size) -> Int? {
  require low < @anchors.size, high < @anchors.size

  claim if result is some(known) {
    every places: [Int] {
      if @allows(places) { places[high] - places[low] == known }
    }
  }

  // With no answer, there are two sets of places that disagree about it.
  claim if result is none {
    @allows(@offsets)
      and @allows(@nudged(high))
      and @nudged(high)[high] - @nudged(high)[low] != @offsets[high] - @offsets[low]
  }

  if @anchors[low] == @anchors[high] { @offsets[high] - @offsets[low] } else { none }
}

// The places after a point, and all that's tied to it, have been moved by one tick.
pub spec fn Levels.nudged(self, moved: Int) -> [Int] {
  range_list(0, @anchors.size)
    .map(point => @offsets[point] + if @anchors.get(moved) == @anchors[point] { 1 } else { 0 })
}
