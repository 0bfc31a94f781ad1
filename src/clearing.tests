import random
import ./compass { Axis, Direction }
import ./model { Hand, Line, Model }
import ./pipes { Bore }
import ./printed { Expected }
import ./redrawn
import ./samples { draw, plan_of, sized, unlike_figures }
import ./sheet
import ./sketch { Measurement, Sketch }

// Builds the same run in a sketch and in the model.
type Both { sketch: Sketch = Sketch.new(), model: Model = Model {}, pen: Size = 0 }

fn Both.add_pipe(edit self, way: Direction, steps: Int, ticks: u32) {
  start = @pen
  @model.hand.mark = @model.hand.point
  for _ in 0..steps {
    @pen = @sketch.steer(@pen, way)
    @model.steer(way)
  }

  @sketch.measure(Measurement.new(start, @pen, way, ticks))
  @model.measure(ticks, way)
}

fn Both.check(self, is_metric: Bool) {
  figures = unlike_figures(if is_metric { :copper } else { :inch_steel })
  drawn = Plan.of(Job { sketch: @sketch, figures: figures })
  expected = Expected { drawing: @model.drawing, figures, is_metric }
  page = sheet.text(drawn)
  expect not redrawn.has_notes(page)
  expected.check_sheet(page)
  redrawn.check_sheet(page, drawn, expected)
}

// Returns a run with elbows, tees, valves and pieces that are measured in parts, but no loop.
fn random_run(seed: Int, pieces: Int, ways: [Direction], max_ticks: Int) -> Both {
  var rng = random.new(seed), both = Both {}
  while both.model.drawing.pieces().size < pieces {
    var next = copy both
    if rng.below(4) == 0 {
      next.pen = rng.below(next.sketch.point_count)
      next.model.hand.point = next.pen
    }

    way = ways[rng.below(ways.size)]
    exits = next.sketch.exits(next.pen)
    if exits.has(way) { continue }
    if exits == [way.opposite] and rng.below(2) == 0 {
      next.sketch.toggle_valve(next.pen)
      next.model.toggle_valve()
    }

    _ = plan_of(with_step(next.sketch, next.pen, way)) catch _ { continue }
    next.add_pipe(way, steps: 1 + rng.below(5) / 4, ticks: u32(1 + rng.below(max_ticks)))
    if next.model.drawing.pieces().size <= pieces { both = next }
  }

  both
}

// Makes some of the valves couplings, and gives each section a size at random.
fn Both.with_sizes(take self, seed: Int) -> Both {
  var rng = random.new(seed)
  for point in copy @sketch.valves {
    if rng.below(4) == 0 { continue }
    @model.hand.point = point
    @sketch.toggle_valve(point)
    @sketch.toggle_coupling(point)
    @model.toggle_valve()
    @model.toggle_coupling()
  }

  for piece in @model.drawing.pieces() {
    (size, section) = (Bore.all[rng.below(3)], @model.drawing.section_of(piece))
    @sketch.resize(
      size,
      step => section.any(link => link.low == step.low and link.high == step.high),
    )
    for edit link in @model.drawing.links {
      if section.has(link) { link.size = size }
    }
  }

  self
}

// Measures sideways from the plain points along each pipe, so that its distance spans a +.
fn Both.with_offsets(take self, seed: Int) -> Both {
  var rng = random.new(seed)
  for link in copy @model.drawing.links {
    if @model.drawing.is_stop(link.high) { continue }
    (from, to) = (Size(link.high), rng.below(@sketch.point_count))
    axis = Axis.all[(Int(link.axis) + 1 + rng.below(2)) % 3]
    @model.hand = Hand { point: to, mark: from }
    if from == to or not @model.asks_which_way() { continue }
    offset = @model.drawing.length_of(Line { points: [from, to], axis }) else continue
    ticks = u32.of(offset.abs()) else continue
    way = if offset < 0 { axis.forward.opposite } else { axis.forward }
    @sketch.measure(Measurement.new(from, to, way, ticks))
    @model.measure(ticks, way)
  }

  self
}

fn with_step(take sketch: Sketch, from: Size, way: Direction) -> Sketch {
  _ = sketch.steer(from, way)
  sketch
}

// Fewer directions keep a run tighter. East, up and south go round one triangle of the paper.
fn ways_for(seed: Int) -> List<Direction> {
  keys = ["nsewud", "nsew", "eus", "ewud"][seed.floor_mod(4)]
  Direction.all.filter(way => keys.contains("{way.key}"))
}

test "runs of 20 pieces come out clear, however wide their numbers" {
  set_time_limit(120s)
  seed = each(0..60)
  max_ticks = [30_000, 3000, Int(u32.max_value())][seed % 3]
  run = random_run(seed, 20, ways_for(seed), max_ticks)
  run.check(is_metric: seed % 3 == 0)
  run.with_sizes(seed).check(is_metric: seed % 3 == 0)
  run.with_offsets(seed).with_sizes(seed).check(is_metric: seed % 3 == 0)
}

test "any run of up to 20 pieces comes out clear" (
  seed: u32,
  size: u8,
  max_ticks: u32,
  is_metric: Bool,
) {
  set_time_limit(120s)
  run = random_run(seed, 1 + size % 20, ways_for(seed), max(Int(max_ticks), 1))
  run.check(is_metric)
  run.with_sizes(seed).check(is_metric)
  run.with_offsets(seed).check(is_metric)
}

// Each of these is clear with no distance named, and is too tight for the quick try with the names.
test "a long run isn't left unclear for the letters on its numbers" {
  set_time_limit(120s)
  seed = each(158, 222, 237, 254, 280, 321, 365, 380, 604, 789, 970, 1053, 1100, 1429)
  max_ticks = [30_000, 100_000_000][seed / 4 % 2]
  run = random_run(seed, 45, ways_for(seed), max_ticks)
  run.with_offsets(seed).with_sizes(seed).check(is_metric: true)
}

test "a number that's too wide with its letters at any size gets its pipes doubled" {
  // A riser stands at each of the points 31, 33 and 34, and 31 to 34 is deduced from four others.
  var sketch = draw("wv".repeat(26) + "wdddddueeuusdd")
  for (from, to) in [(27, 26), (26, 25), (25, 24)] {
    sketch.measure(Measurement.new(from, to, :east, u32.max_value()))
  }

  sketch.measure(Measurement.new(24, 34, :east, u32.max_value() - 13))
  sketch.measure(Measurement.new(32, 33, :up, 160))
  caged = Plan.of(Job { sketch, figures: unlike_figures(:inch_steel) })
  expect Goal.all_but_names.is_met_by(caged) and not is_clear(caged)

  longer = doubled_for_names(caged) else panic("it's clear without names")
  expect is_clear(longer) and says_the_same(longer, caged)
  expect sheet.drawing(longer).contains("AC-AF (1073741822 15/16)")
}

test "a run that goes round and round the same lines comes out clear" {
  set_time_limit(120s)
  (keys, ticks) = (each("enws", "eus", "euwd", "euswdn"), each(5000, 4_000_000_001))
  var both = Both {}
  for key in keys.repeat(7).first_bytes(20).chars {
    way = Direction.all.first_where(way => way.key == key) else panic("it's a direction")
    both.add_pipe(way, steps: 1, ticks: u32(ticks))
  }

  both.check(is_metric: false)
}

test "a spiral of 20 pieces with a reducer in each side has every section's size" {
  keys = each("enws", "eus", "euwd").repeat(4).first_bytes(10)
  sides = keys.chars.map(way => "{way}c{way}").join("")
  sketch = sized(draw(sides), "smmlls".repeat(4).first_bytes(20))
  page = sheet.text(Plan.of(Job { sketch, figures: unlike_figures(:metric_steel) }))
  expect not redrawn.has_notes(page) and page.count("ØDN") == 11
}

// Returns each run of this many steps that never turns back, starting east or up.
fn every_run(steps: Int) -> List<Text> {
  if steps == 1 { return ["e", "u"] }
  every_run(steps - 1).flat_map(keys => {
    Direction.all
      .filter(way => not keys.ends_with("{way.opposite.key}"))
      .map(way => "{keys}{way.key}")
  })
}

test "each run of five steps comes out clear, and only a step or two longer" {
  set_time_limit(120s)
  for keys in every_run(5) {
    longer = cleared(plan_of(draw(keys)))
    expect is_clear(longer) and longer.job.sketch.steps.size <= 5 + 2
  }
}

test "a run that no one stretch can help comes out clear, and far less than doubled" {
  keys = each("desuwsednwu", "suenwndesuw", "sdwunwdnden", "eneuswdndnd")
  longer = cleared(plan_of(draw(keys)))
  expect is_clear(longer) and longer.job.sketch.steps.size <= keys.size + 6
}

test "an end is moved clear of other lines where one step can do that" {
  expect not cleared(plan_of(draw(each("enws", "eveus")))).has_crossings()
}

fn closed(keys: Str, end: Size) -> Plan {
  var sketch = draw(keys)
  _ = sketch.join(0, end)
  plan_of(sketch)
}

test "a loop is stretched on both sides" {
  ring = closed("euswdn", end: 6)
  expect not is_clear(ring) and is_clear(cleared(ring))
}

test "a run that's too long to clear quickly keeps its notes, and always prints the same way" {
  spiral = plan_of(draw("enws".repeat(50)))
  page = sheet.text(spiral)
  expect page.contains("is hidden behind") and page.contains("is drawn along the same line as")
  expect page.contains("Some labels didn't fit") and page == sheet.text(spiral)
}
