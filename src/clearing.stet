// Draws some of a plan's pipes longer, so that its printed sketch hides nothing.
//
// A search makes the stretch that helps most, again and again, and then takes back any length that
// isn't needed. It counts its effort and never reads a clock, so a job always prints the same.
//
// One search is usually enough. If it fails on a sketch with named distances, such as A-D 2000, a
// second one leaves the names out, and its layout is doubled until they fit too.
import ./compass { Axis }
import ./grid { Position, Spot }
import ./job { Job }
import ./picture { Picture }
import ./plan { Plan }
import ./sketch { Sketch }

// A run with no loop and at most this many pieces is cleared, whatever effort that takes.
const max_sure_pieces = 20

// Any other run gets this much, which takes a tenth of a second or two. Placing a point costs 1.
const quick_effort = 2_000_000

// The most steps that one stretch adds.
const max_stretch = 6

// Returns the plan as the sheet draws it. One that's already clear is left as it is.
pub fn cleared(plan: Plan) -> Plan {
  claim says_the_same(result, plan)

  var redrawn = searched(plan, :every_label)
  if picture.has_named_distances(plan) and not is_clear(redrawn) {
    if doubled_for_names(plan) is some(larger) { redrawn = larger }
  }

  if not says_the_same(redrawn, plan) { panic("stretching changes only the picture") }
  redrawn
}

// This is what a search has to make room for.
type Goal = every_label | all_but_names

fn Goal.lost_labels(self, plan: Plan, zoom: Int) -> Size {
  match self {
    :every_label => Picture.of(plan, zoom: zoom).lost_labels
    :all_but_names => picture.lost_labels_without_names(plan, zoom)
  }
}

fn Goal.is_met_by(self, plan: Plan) -> Bool {
  if not picture.hidden_points(plan).is_empty() or not picture.overlaps(plan).is_empty() {
    return false
  }

  for zoom in 1..=picture.max_zoom {
    if @lost_labels(plan, zoom) == 0 { return true }
  }

  false
}

fn is_clear(plan: Plan) -> Bool { Goal.every_label.is_met_by(plan) }

fn searched(plan: Plan, goal: Goal) -> Plan {
  if goal.is_met_by(plan) { return plan }
  var search = Search.new(plan, goal)
  layout = search.spread_out()
  search.redrawn(search.tightened(layout).positions)
}

// The names of its distances never cost a run its clear sketch. If it's clear without them, each
// point has a place for its own letter at any size, and doubling makes room for all the rest.
fn doubled_for_names(plan: Plan) -> Plan? {
  var longer = searched(plan, :all_but_names)
  if not Goal.all_but_names.is_met_by(longer) { return none }
  while not is_clear(longer) { longer = doubled(longer) }
  longer
}

// Draws every pipe twice as long. The new points come after the old ones.
fn doubled(plan: Plan) -> Plan {
  var sketch = copy plan.job.sketch
  sketch.split_steps(_ => true)
  on_sketch(plan, sketch)
}

fn on_sketch(plan: Plan, take sketch: Sketch) -> Plan {
  Plan.of(Job { sketch, figures: plan.job.figures }) catch _ {
    panic("stretching keeps a job valid")
  }
}

// A piece has its ends, its axis and its numbers. Any point that isn't plain pipe has a letter.
fn says_the_same(redrawn: Plan, plan: Plan) -> Bool {
  redrawn.pieces == plan.pieces
    and redrawn.letters == plan.letters
    and redrawn.run.joints.first_items(plan.run.joints.size) == plan.run.joints
    and redrawn.dimensions.map(shown => (shown.span, shown.reading))
      == plan.dimensions.map(shown => (shown.span, shown.reading))
}

// The pipe from one point with a letter to the next, and the number of steps that she drew it.
data Leg { low: Size, high: Size, axis: Axis, steps: Int }

fn Leg.added_steps(self, positions: [Position]) -> Int {
  positions[@high].along(@axis) - positions[@low].along(@axis) - @steps
}

fn legs_of(plan: Plan) -> List<Leg> {
  var legs = List<Leg>()
  for dimension in plan.dimensions {
    (points, axis) = (dimension.points, dimension.span.axis)
    var start = 0
    for at in 1..points.size {
      if not plan.letters.has(points[at]) { continue }
      legs.push(Leg { low: points[start], high: points[at], axis, steps: at - start })
      start = at
    }
  }

  legs
}

// A clash is a pair of lettered points on one spot, or a pair of pieces that lie over each other.
// Labels take much longer to try, so they're only counted once there's no clash.
data Flaws { clashes: Int = 0, lost_labels: Int = 0 }

Flaws is Ordered

// Only the positions of points with letters matter.
type Layout {
  positions: List<Position>,
  flaws: Flaws,
  // This counts the lettered points that a line runs through, which is clear but harder to read.
  clutter: Int,
}

type Search {
  plan: read Plan,
  goal: Goal,
  legs: List<Leg>,
  legs_at: List<List<Leg>>,  // There's a list for each point.
  must_clear: Bool,
  effort: Int = 0,
}

fn Search.new(plan: Plan, goal: Goal) -> Search {
  (sketch, legs) = (plan.job.sketch, legs_of(plan))
  var legs_at = List<List<Leg>>.filled(sketch.point_count, [])
  for leg in legs {
    legs_at[leg.low].push(leg)
    legs_at[leg.high].push(leg)
  }

  has_loop = sketch.steps.size >= sketch.point_count
  Search {
    plan,
    goal,
    legs,
    legs_at,
    must_clear: plan.pieces.size <= max_sure_pieces and not has_loop,
  }
}

fn Search.is_out_of_effort(self) -> Bool { not @must_clear and @effort > quick_effort }

// If no one stretch helps, doubling every pipe makes room for one. With no loop, one more step in a
// pipe between two things that clash then parts them, and moves them into space that's still empty.
// With no clash, doubling sooner or later makes room for every label. So this ends, and is clear.
fn Search.spread_out(edit self) -> Layout {
  var layout = @judge(copy @plan.positions)
  while layout.flaws != (Flaws {}) {
    if @improved(layout) is some(better) {
      layout = better
    } else if @must_clear {
      longer = doubled(@redrawn(layout.positions))
      layout = @judge(copy longer.positions[..layout.positions.size])
    } else {
      break
    }
  }

  layout
}

// Returns the best of the shortest stretches that leave fewer flaws.
fn Search.improved(edit self, layout: Layout) -> Layout? {
  for steps in 1..=max_stretch {
    var options = List<Layout>()
    for leg in copy @legs {
      if @is_out_of_effort() { break }
      option = @judge(@stretched(layout.positions, leg, steps))
      if option.flaws < layout.flaws { options.push(option) }
    }

    options.sort_by(option => (option.flaws, option.clutter, @extent(option.positions)))
    if options.first() is some(best) { return best }
  }

  none
}

// Shortens each leg as far as it can be without adding a flaw, but never to less than she drew.
fn Search.tightened(edit self, take layout: Layout) -> Layout {
  var is_tight = false
  while not is_tight {
    is_tight = true
    for leg in copy @legs {
      if @shortened(layout, leg) is some(shorter) { (layout, is_tight) = (shorter, false) }
    }
  }

  layout
}

fn Search.shortened(edit self, layout: Layout, leg: Leg) -> Layout? {
  for steps in reverse 1..leg.added_steps(layout.positions) + 1 {
    if @is_out_of_effort() { break }
    positions = @stretched(layout.positions, leg, -steps)
    if @legs.any(other => other.added_steps(positions) < 0) { continue }
    option = @judge(positions)
    if option.flaws <= layout.flaws { return option }
  }

  none
}

// Lengthens a leg. If it's part of a loop, so are the legs alongside that keep the loop closed.
fn Search.stretched(self, positions: [Position], leg: Leg, steps: Int) -> List<Position> {
  drawn = @plan.positions
  level = drawn[leg.low].along(leg.axis)
  ahead = @reached_from(leg.high, point => drawn[point].along(leg.axis) > level)
  behind = @reached_from(leg.low, point => not ahead[point])
  List.filled_by(
    positions.size,
    point => positions[point].shifted(leg.axis, if behind[point] { 0 } else { steps }),
  )
}

// Says of each point whether legs lead there from `start`, through points that can be entered.
fn Search.reached_from(self, start: Size, can_enter: fn(Size) -> Bool) -> List<Bool> {
  var reached = List.filled(@legs_at.size, false), waiting: List<Size> = [start]
  while waiting.pop() is some(point) {
    if reached[point] or not can_enter(point) { continue }
    reached[point] = true
    for leg in @legs_at[point] {
      waiting.push(if leg.low == point { leg.high } else { leg.low })
    }
  }

  reached
}

fn Search.judge(edit self, take positions: List<Position>) -> Layout {
  var clashes = 0, spots = Map<Spot, Int>(), lines = Map<(Axis, Int), List<(Int, Int)>>()
  for point, _ in @plan.letters {
    edit earlier = spots.get_or_insert(positions[point].spot(), 0)
    clashes += earlier
    earlier += 1
  }

  for piece in @plan.run.pieces {
    (line, from) = positions[piece.low].spot().on_line(piece.axis)
    (_, to) = positions[piece.high].spot().on_line(piece.axis)
    edit earlier = lines.get_or_insert((piece.axis, line), [])
    clashes += earlier.count(((start, end)) => start < to and from < end)
    earlier.push((from, to))
  }

  clutter = spots.count((spot, _) => Axis.all.any(axis => {
    (line, at) = spot.on_line(axis)
    lines.get((axis, line)) is some(pieces) and pieces.any(((from, to)) => from < at < to)
  }))

  @effort += positions.size
  lost_labels = if clashes == 0 { @count_lost_labels(positions) } else { 0 }
  Layout { positions, flaws: Flaws { clashes, lost_labels }, clutter }
}

fn Search.count_lost_labels(edit self, positions: [Position]) -> Int {
  redrawn = @redrawn(positions)

  // Drawing takes a while for each point, and planning takes a little for each pair of them.
  points = redrawn.positions.size
  @effort += points * (30 + points / 10)
  @goal.lost_labels(redrawn, zoom: 1)
}

// Returns the sketch's width plus its height. A step across takes twice the paper of a step down.
fn Search.extent(self, positions: [Position]) -> Int {
  spots = @plan.letters.map((point, _) => positions[point].spot())
  2 * spread(spots.map(spot => spot.right)) + spread(spots.map(spot => spot.down))
}

fn spread(numbers: [Int]) -> Int { (numbers.max() else 0) - (numbers.min() else 0) }

// New points come after the old ones and are plain pipe, so no letter changes.
fn Search.redrawn(self, positions: [Position]) -> Plan {
  var sketch = @plan.job.sketch
  for leg in @legs {
    for _ in 0..leg.added_steps(positions) {
      sketch.split_steps(step => step.low == leg.low and step.axis == leg.axis)
    }
  }

  on_sketch(@plan, sketch)
}
