// What the technician has drawn and measured.
//
// A sketch is a set of points, numbered in the order they were drawn, and the steps of pipe between
// them. It holds no positions, so nothing here can tell that two lines cross, let alone join them.
import json { Json }
import ./compass { Axis, Direction }
import ./fittings { Added }
import ./length { Length }
import ./pipes { Bore }
import ./survey { admits }

// One square's worth of pipe on the paper. `high` is the point that's further east, north or up.
pub data Step { low: Size, high: Size, axis: Axis, bore: Bore }

pub Step is Json { bore as "size" }

pub fn Step.new(from: Size, to: Size, direction: Direction, bore: Bore) -> Step {
  (low, high) = low_and_high(from, to, direction)
  Step { low, high, axis: direction.axis, bore }
}

fn low_and_high(from: Size, to: Size, direction: Direction) -> (Size, Size) {
  if direction.is_forward() { (from, to) } else { (to, from) }
}

// Returns the way that this step leaves `point`, or none if it doesn't touch it.
fn Step.exit_from(self, point: Size) -> Direction? {
  if point == @low { return @axis.forward }
  if point == @high { @axis.forward.opposite } else { none }
}

fn Step.other_end(self, point: Size) -> Size {
  if point == @low { @high } else { @low }
}

// Says that `high` is `length` further east, north or up than `low`. The two points needn't be in
// line.
pub data Measurement { low: Size, high: Size, axis: Axis, length: Length }

pub fn Measurement.new(from: Size, to: Size, direction: Direction, length: Length) -> Measurement {
  (low, high) = low_and_high(from, to, direction)
  Measurement { low, high, axis: direction.axis, length }
}

pub fn Measurement.touches(self, point: Size) -> Bool { @low == point or @high == point }

pub fn Measurement.is_between(self, one: Size, other: Size) -> Bool {
  @touches(one) and @touches(other)
}

// Returns whether the two are of the same distance, and give it another length or direction.
pub fn Measurement.disputes(self, other: Measurement) -> Bool {
  @axis == other.axis
    and other.is_between(@low, @high)
    and (@length != other.length or @is_opposite_to(other))
}

// Of two measurements of one distance, returns whether they run opposite ways. A 0 runs neither.
pub fn Measurement.is_opposite_to(self, other: Measurement) -> Bool {
  @low != other.low and @length > 0 and other.length > 0
}

// No field has a default, which would stand in for one that a file had lost.
pub type Sketch {
  pub readonly point_count: Size,
  pub readonly steps: List<Step>,
  pub readonly valves: List<Size>,
  pub readonly couplings: List<Size>,
  pub readonly measurements: List<Measurement>,
  // While there's no pipe, this is the size that the first will have.
  pub readonly blank_bore: Bore,
}
  claim @point_count > 0
  claim every step in @steps { step.low < @point_count and step.high < @point_count }
  claim every taken in @measurements { taken.low < @point_count and taken.high < @point_count }
  claim every valve in @valves { valve < @point_count }
  claim every coupling in @couplings { coupling < @point_count }

pub Sketch is Json { blank_bore as "blank_size" }

pub fn Sketch.new(bore: Bore = :medium) -> Sketch {
  Sketch {
    point_count: 1,
    steps: [],
    valves: [],
    couplings: [],
    measurements: [],
    blank_bore: bore,
  }
}

// Builds a sketch from parts that name only its own points.
pub fn Sketch.of(
  point_count: Size,
  take steps: List<Step>,
  take valves: List<Size>,
  take couplings: List<Size>,
  take measurements: List<Measurement>,
  blank_bore: Bore,
) -> Sketch {
  proved require point_count > 0
  proved require every step in steps { step.low < point_count and step.high < point_count }
  proved require every taken in measurements {
    taken.low < point_count and taken.high < point_count
  }

  proved require every valve in valves { valve < point_count }
  proved require every coupling in couplings { coupling < point_count }

  Sketch { point_count, steps, valves, couplings, measurements, blank_bore }
}

spec fn connects(step: Step, one: Size, other: Size) -> Bool {
  (step.low == one and step.high == other) or (step.low == other and step.high == one)
}

spec fn links(taken: Measurement, one: Size, other: Size) -> Bool {
  (taken.low == one and taken.high == other) or (taken.low == other and taken.high == one)
}

spec fn is_bare(point: Size, steps: [Step]) -> Bool {
  every step in steps { step.low != point and step.high != point }
}

// A point's number once `gone` has been merged into `heir`.
spec fn number_after(point: Int, gone: Int, heir: Int) -> Int {
  if point < gone { return point }
  if point > gone { return point - 1 }
  if heir < gone { heir } else { heir - 1 }
}

// Says that this has just the steps, valves, couplings and measurements of `earlier`, each at the
// same points under their new numbers.
spec fn Sketch.is_renumbered(self, earlier: Sketch, gone: Int, heir: Int) -> Bool {
  @point_count == earlier.point_count - 1
    and @steps.size == earlier.steps.size
    and @valves.size == earlier.valves.size
    and @couplings.size == earlier.couplings.size
    and @measurements.size == earlier.measurements.size
    and every at, step in earlier.steps {
      @steps[at].low == number_after(step.low, gone, heir)
        and @steps[at].high == number_after(step.high, gone, heir)
        and @steps[at].axis == step.axis
        and @steps[at].bore == step.bore
    }
    and every at, valve in earlier.valves { @valves[at] == number_after(valve, gone, heir) }
    and every at, point in earlier.couplings { @couplings[at] == number_after(point, gone, heir) }
    and every at, taken in earlier.measurements {
      @measurements[at].low == number_after(taken.low, gone, heir)
        and @measurements[at].high == number_after(taken.high, gone, heir)
        and @measurements[at].axis == taken.axis
        and @measurements[at].length == taken.length
    }
}

// The way that each step at a point leaves it.
pub spec fn Sketch.ways_from(self, point: Int) -> [Direction] {
  @steps
    .filter(step => step.low == point or step.high == point)
    .map(step => if step.low == point { step.axis.forward } else { step.axis.forward.opposite })
}

pub fn Sketch.added_at(self, point: Size) -> Added {
  Added { valve: @valves.has(point), coupling: @couplings.has(point) }
}

// Returns the directions in which pipe leaves a point.
pub fn Sketch.exits(self, point: Size) -> List<Direction> {
  claim result == @ways_from(point)

  @steps.filter_map(step => step.exit_from(point))
}

pub fn Sketch.steps_at(self, point: Size) -> List<Step> {
  @steps.filter(step => step.low == point or step.high == point)
}

// Returns the size that pipe would have if it were drawn from this point.
fn Sketch.bore_at(self, point: Size) -> Bore {
  claim if is_bare(point, @steps) {
    result == @blank_bore
  } else {
    @steps_at(point).any(step => step.bore == result)
  }

  @steps.first_where(step => step.exit_from(point) is not none)?.bore else @blank_bore
}

// Returns the sizes that are in use, largest first. Even blank paper has one.
pub fn Sketch.bores(self) -> List<Bore> {
  if @steps.is_empty() { return [@blank_bore] }
  pipes.largest_first.filter(bore => @steps.any(step => step.bore == bore))
}

pub fn Sketch.neighbor(self, point: Size, direction: Direction) -> Size? {
  step = try @steps.first_where(step => step.exit_from(point) == direction)
  step.other_end(point)
}

// Moves a pen one step, and returns where it ends up. It follows the pipe if there's one that way,
// and otherwise draws one.
pub fn Sketch.steer(edit self, pen: Size, direction: Direction) -> Size {
  require pen < @point_count

  // Whatever else is on the paper, new pipe ends at a new point, which no other pipe touches.
  claim match (old self).neighbor(pen, direction) {
    some(next) => result == next and self == old self
    none => @steps == old @steps + [Step.new(pen, result, direction, (old self).bore_at(pen))]
      and every step in old @steps { step.low != result and step.high != result }
  }

  claim @valves == old @valves
    and @couplings == old @couplings
    and @measurements == old @measurements

  if @neighbor(pen, direction) is some(next) { return next }
  (added, bore) = (@point_count, @bore_at(pen))
  @point_count += 1
  @steps.push(Step.new(pen, added, direction, bore))
  added
}

// Makes two points into one, and returns its number. This is the only way to close a loop.
pub fn Sketch.join(edit self, point: Size, other: Size) -> Size {
  require point < @point_count, other < @point_count, point != other

  // All that was at either point is at the one that's returned, and all else stays where it was.
  // Only a measurement that said that the two were level is dropped.
  spec kept_measurements =
    (old @measurements).filter(taken => not (taken.length == 0 and links(taken, point, other)))
  claim result == min(point, other)
  claim @is_renumbered(
    Sketch { ..old self, measurements: kept_measurements },
    max(point, other),
    result,
  )

  // A distance of zero between them is now trivially true. Any other is kept, and is a conflict.
  @measurements.retain(taken => taken.length > 0 or not taken.is_between(point, other))
  (kept, gone) = (min(point, other), max(point, other))
  @remove_point(gone, heir: kept)
  kept
}

// Removes the step between two neighbors. An end that's left without pipe goes too, with its
// fitting and its measurements. Returns the number that it had.
pub fn Sketch.erase_step(edit self, from: Size, to: Size) -> Size? {
  require from < @point_count, to < @point_count, from != to

  // No other step is lost or moved. Nor is any fitting or measurement, except at an end that goes.
  spec left = (old @steps).filter(step => not connects(step, from, to))
  spec end = if is_bare(from, left) { from } else { to }
  spec rest = if end == from { to } else { from }
  claim if is_bare(end, left) {
    result == end
      and @is_renumbered(
        Sketch {
          ..old self,
          steps: left,
          valves: (old @valves).filter(valve => valve != end),
          couplings: (old @couplings).filter(coupling => coupling != end),
          measurements: (old @measurements).filter(taken => taken.low != end and taken.high != end),
        },
        end,
        rest,
      )
  } else {
    result is none and self == Sketch { ..old self, steps: left }
  }

  bore = @bore_at(from)
  @steps.retain(step => step.exit_from(from) is none or step.other_end(from) != to)
  (gone, kept) = if @exits(from).is_empty() {
    (from, to)
  } else if @exits(to).is_empty() {
    (to, from)
  } else {
    return none
  }

  @valves.retain(valve => valve != gone)
  @couplings.retain(coupling => coupling != gone)
  @measurements.retain(taken => not taken.touches(gone))
  @remove_point(gone, heir: kept)
  if @steps.is_empty() { @blank_bore = bore }
  gone
}

// Draws each of the chosen steps as two. No real distance changes.
pub fn Sketch.split_steps(edit self, is_chosen: fn(Step) -> Bool) {
  claim @valves == old @valves
    and @couplings == old @couplings
    and @measurements == old @measurements
  claim @is_split(old self, (old @steps).size, is_chosen)

  for at in 0..@steps.size {
    invariant @is_split(old self, at, is_chosen)

    step = @steps[at]
    if not is_chosen(step) { continue }
    middle = @point_count
    @point_count += 1
    @steps[at].high = middle
    @steps.push(Step { ..step, low: middle })
  }
}

// Says that each chosen step among the first `done` of `earlier` now runs through a new point of
// its own, and that no other pipe has been added or moved.
spec fn Sketch.is_split(self, earlier: Sketch, done: Int, is_chosen: fn(Step) -> Bool) -> Bool {
  0 <= done <= earlier.steps.size
    and @point_count == earlier.point_count + earlier.steps[..done].count(is_chosen)
    and @steps.size == earlier.steps.size + earlier.steps[..done].count(is_chosen)
    and every at, step in earlier.steps {
      if at < done and is_chosen(step) {
        middle = @steps[at].high
        second_half = earlier.steps.size + middle - earlier.point_count
        middle == earlier.point_count + earlier.steps[..at].count(is_chosen)
          and @steps[at] == Step { ..step, high: middle }
          and @steps.get(second_half) == Step { ..step, low: middle }
      } else {
        @steps[at] == step
      }
    }
}

// Gives whatever is at a point to `heir`, and closes the gap in the numbers.
fn Sketch.remove_point(edit self, gone: Size, heir: Size) {
  require gone < @point_count, heir < @point_count, gone != heir

  self = Sketch {
    ..self,
    point_count: @point_count - 1,
    steps: @steps.map(step => Step {
      ..step,
      low: renumber(step.low, gone, heir),
      high: renumber(step.high, gone, heir),
    }),
    valves: @valves.map(valve => renumber(valve, gone, heir)),
    couplings: @couplings.map(coupling => renumber(coupling, gone, heir)),
    measurements: @measurements.map(taken => Measurement {
      ..taken,
      low: renumber(taken.low, gone, heir),
      high: renumber(taken.high, gone, heir),
    }),
  }
}

// Returns a point's number once `gone` has been erased or joined, leaving its place to `heir`.
pub fn renumber(point: Size, gone: Size, heir: Size) -> Size {
  require gone != heir

  claim result == number_after(point, gone, heir)

  kept = if point == gone { heir } else { point }
  if kept > gone { kept - 1 } else { kept }
}

pub fn Sketch.toggle_valve(edit self, point: Size) {
  require point < @point_count

  claim every other: Size {
    @valves.has(other) == ((old @valves).has(other) != (other == point))
  }

  claim self == Sketch { ..old self, valves: @valves }

  toggle(edit @valves, point)
}

pub fn Sketch.toggle_coupling(edit self, point: Size) {
  require point < @point_count

  claim every other: Size {
    @couplings.has(other) == ((old @couplings).has(other) != (other == point))
  }

  claim self == Sketch { ..old self, couplings: @couplings }

  toggle(edit @couplings, point)
}

fn toggle(edit points: List<Size>, point: Size) {
  if points.has(point) { points.retain(other => other != point) } else { points.push(point) }
}

pub fn Sketch.resize(edit self, bore: Bore, is_chosen: fn(Step) -> Bool) {
  claim self == Sketch { ..old self, steps: @steps } and @steps.size == (old @steps).size
  claim every at, step in old @steps {
    @steps[at] == Step { ..step, bore: if is_chosen(step) { bore } else { step.bore } }
  }

  // No distance changes, whether it was measured or deduced.
  claim every axis: Axis, places: [Int] {
    admits(self, axis, places) == admits(old self, axis, places)
  }

  @steps = @steps.map(step => if is_chosen(step) { Step { ..step, bore } } else { step })
}

// Gives the whole sketch one size, even if it's blank.
pub fn Sketch.resize_all(edit self, bore: Bore) {
  @resize(bore, _ => true)
  @blank_bore = bore
}

// Records a measurement, in place of any earlier one of the same distance.
pub fn Sketch.measure(edit self, new: Measurement) {
  require new.low < @point_count, new.high < @point_count, new.low != new.high

  claim self == Sketch { ..old self, measurements: @measurements }
  claim @measurements
    == (old @measurements).filter(
      earlier => not (earlier.axis == new.axis and links(earlier, new.low, new.high))
    ) + [new]

  @measurements.retain(
    earlier => earlier.axis != new.axis or not earlier.is_between(new.low, new.high)
  )
  @measurements.push(new)
}

pub fn Sketch.erase_measurements(edit self, one: Size, other: Size) {
  claim self == Sketch { ..old self, measurements: @measurements }
  claim if one != other {
    @measurements == (old @measurements).filter(taken => not links(taken, one, other))
  }

  @measurements.retain(taken => not taken.is_between(one, other))
}

// Returns the way to `to` and the points on the way, if pipe runs straight there from `from`.
pub fn Sketch.straight_line(self, from: Size, to: Size) -> (Direction, List<Size>)? {
  for direction in @exits(from) {
    var points: List<Size> = [from], point = from
    while @neighbor(point, direction) is some(next) {
      point = next
      points.push(point)
      if point == to { return (direction, points) }
    }
  }

  none
}
