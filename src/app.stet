// The state of the interface, and what the user can do to it.
import ./compass { Axis, Direction }
import ./figures { Figures }
import ./job { Job }
import ./length { Length }
import ./pipes { Bore, Pipe }
import ./plan { Dimension, Plan }
import ./sections
import ./sketch { Measurement, Sketch, renumber }
import ./van
import ./wording

pub data Pen {
  point: Size = 0,
  heading: Direction? = none,  // This is the way it was going when it got here.
  mark: Size? = none,          // This is where the end of the tape is hooked.
  was_put_by_t: Bool = false,  // This lasts until it's steered.
}

// Keeps the pen and the mark at their points when one is taken out of the sketch.
fn Pen.renumbered(self, gone: Size, heir: Size) -> Pen {
  mark = @mark.map(point => renumber(point, gone, heir))
  Pen { ..self, point: renumber(@point, gone, heir), mark }
}

pub type Notice = news(Text) | refusal(Text)

// `direction` is the way that the new distance runs, from the first of `App.ends` to the second.
pub data Replacement { earlier: Measurement, new: Measurement, direction: Direction }

pub type Mode =
  | drawing
  | typing(Text)
  | asking_which_way(Length)
  | asking_to_replace(Replacement)
  | editing_figures(row: Size, typed: Text)
  | reading(page: Text, first_column: Size)

type Snapshot { job: Frozen<Job>, pen: Pen }

pub type App {
  pub readonly plan: Frozen<Plan>,
  pub readonly pen: Pen = Pen {},
  pub mode: Mode = :drawing,
  pub readonly has_file: Bool,
  // This isn't a mode, since the screen behind the question has to keep its place.
  pub is_asking_to_quit: Bool = false,
  // The Backspace that emptied a distance may be held down. This lasts until any other key.
  pub has_just_emptied_distance: Bool = false,
  pub readonly notice: Notice? = none,  // This answers her last key.
  past: List<Snapshot> = [],
  future: List<Snapshot> = [],
}

// The pen starts at the newest point.
pub fn App.new(take plan: Plan, has_file: Bool = false) -> App {
  App { pen: Pen { point: plan.job.sketch.point_count - 1 }, plan: Frozen.of(plan), has_file }
}

pub fn App.would_lose_job(self) -> Bool { not @has_file and not @plan.pieces.is_empty() }

// A change counts even if it's been undone.
pub fn App.has_changed_job(self) -> Bool { not @past.is_empty() or not @future.is_empty() }

// Returns the neighbor that the pen came from. At an end, there's only one that it could be.
fn App.point_behind(self) -> Size? {
  sketch = @plan.job.sketch
  back = if sketch.exits(@pen.point) is [only] { only } else { (try @pen.heading).opposite }
  sketch.neighbor(@pen.point, back)
}

// Returns the dimension that the pen is on. At a fitting, it's the one that the pen came along.
pub fn App.dimension_at_pen(self) -> read Dimension? {
  @dimension_toward(@point_behind() else @pen.point)
}

fn App.dimension_toward(self, point: Size) -> read Dimension? {
  @plan.dimensions.first_where(shown => shown.points.has(@pen.point) and shown.points.has(point))
}

// After t, returns the dimension at the pen's end of the typed distance, if that's along one piece.
pub fn App.dimension_reached_by_t(self) -> read Dimension? {
  if not @pen.was_put_by_t { return none }
  (_, points) = try @plan.job.sketch.straight_line(@pen.point, try @distant_mark())
  if points[1..points.size - 1].any(point => @plan.run.joints[point] != :straight) { return none }
  @dimension_toward(points[1])
}

// Returns the dimension that <, > and + go by, whose piece is highlighted in the list.
pub fn App.dimension_highlighted_in_list(self) -> read Dimension? {
  @dimension_reached_by_t() else @dimension_at_pen()
}

pub fn App.steer(edit self, direction: Direction) {
  var sketch = @plan.job.sketch
  pen = Pen { point: sketch.steer(@pen.point, direction), heading: direction, mark: @pen.mark }
  if sketch == @plan.job.sketch { @pen = pen } else { _ = @redraw(sketch, pen) }

  if @pen != pen or @plan.crossings_at(pen.point).is_empty() { return }
  @tell(
    if @joinable_points().is_empty() {
      "This only crosses another line in the picture. They aren't joined."
    } else {
      "This meets another line, but they aren't joined unless you press j."
    }
  )
}

// Returns the points that the pen has been steered back to in all three directions.
fn App.joinable_points(self) -> List<Size> {
  positions = @plan.positions
  @plan.crossings_at(@pen.point).filter(other => positions[other] == positions[@pen.point])
}

pub fn App.join(edit self) {
  // Points that only fall on the same dot of the paper are never joined.
  claim before Sketch.join(_, one, other) {
    (old self).plan.positions[one] == (old self).plan.positions[other]
  }

  match @joinable_points() {
    [] => @refuse("To join a pipe, steer to it in all three directions. Crossing it isn't enough.")
    [other] => {
      var sketch = @plan.job.sketch
      kept = sketch.join(@pen.point, other)
      pen = @pen.renumbered(gone: max(@pen.point, other), heir: kept)
      if @redraw(sketch, pen) { @tell("Joined.") }
    }
    else => @refuse("Several pipes pass here. Steer to a point where there's only one.")
  }
}

pub fn App.erase_step(edit self) {
  behind = @point_behind() else return @refuse("Steer along the pipe that you want to erase.")
  var sketch = @plan.job.sketch, pen = Pen { point: behind, mark: @pen.mark }
  if sketch.erase_step(@pen.point, behind) is some(gone) {
    if pen.mark == gone { pen.mark = none }
    pen = pen.renumbered(gone, heir: if gone == behind { @pen.point } else { behind })
  }

  lost = @plan.job.sketch.measurements.size - sketch.measurements.size
  if @redraw(sketch, pen) and lost > 0 {
    @tell("That also erased {lost.with_noun("measurement", "measurements")}. z undoes it.")
  }
}

// Makes room on the paper. Every pipe alongside this one is stretched too, so loops stay closed.
pub fn App.stretch(edit self) {
  span = @dimension_highlighted_in_list()?.span else return @refuse("Draw a pipe first.")
  positions = @plan.positions
  level = positions[span.low].along(span.axis)
  var sketch = @plan.job.sketch
  sketch.split_steps(
    step => step.axis == span.axis and positions[step.low].along(span.axis) == level
  )
  _ = @redraw(sketch, copy @pen)
}

pub fn App.toggle_valve(edit self) {
  var sketch = @plan.job.sketch
  sketch.toggle_valve(@pen.point)
  _ = @redraw(sketch, copy @pen)
}

pub fn App.toggle_coupling(edit self) {
  var sketch = @plan.job.sketch
  sketch.toggle_coupling(@pen.point)
  _ = @redraw(sketch, copy @pen)
}

// Makes the highlighted piece's section one size smaller (-1) or larger (1).
pub fn App.resize(edit self, by: Int) {
  piece_at = @dimension_highlighted_in_list()?.piece else return @refuse("Draw a pipe first.")
  (piece, kind) = (copy @plan.pieces[piece_at], @plan.kind())
  bore = Bore.all.get(Int(piece.bore) + by) else {
    side = if by < 0 { "smaller" } else { "larger" }
    return @refuse("There's no {side} size than {kind.pipe(piece.bore).title()}.")
  }

  var sketch = @plan.job.sketch, chosen = Set<(Size, Axis)>()
  section_of = sections.of(@plan.run)
  for at, span in @plan.run.pieces {
    if section_of[at] != section_of[piece_at] { continue }
    for high in span.points(sketch)[1..] { chosen.add((high, span.axis)) }
  }

  sketch.resize(bore, step => chosen.has((step.high, step.axis)))
  if @redraw(sketch, copy @pen) {
    @tell("The section with {@plan.name_of(piece.span)} is now {kind.pipe(bore).title()}.")
  }
}

pub fn App.clear_notice(edit self) { @notice = none }
fn App.tell(edit self, take news: Text) { @notice = :news(news) }
fn App.refuse(edit self, take reason: Text) { @notice = :refusal(reason) }

pub fn App.toggle_mark(edit self) {
  @pen.mark = if @pen.mark == @pen.point { none } else { @pen.point }
}

pub fn App.clear_mark(edit self) { @pen.mark = none }

// Returns the mark, once the pen has left it.
pub fn App.distant_mark(self) -> Size? {
  if @pen.mark == @pen.point { none } else { @pen.mark }
}

// Returns the two points that a typed distance would lie between.
pub fn App.ends(self) -> (Size, Size)? {
  if @distant_mark() is some(mark) { return (mark, @pen.point) }
  span = (try @dimension_at_pen()).span
  (min(span.low, span.high), max(span.low, span.high))
}

pub fn App.end_names(self) -> (Text, Text) {
  (from, to) = @ends() else panic("there's something to measure")
  (@plan.letters.get(from) else "the mark", @plan.letters.get(to) else "the pen")
}

pub fn App.start_typing(edit self, take start: Text) {
  if @ends() is none {
    return @refuse("Draw a pipe first, and then type its distance.")
  }

  @mode = :typing(start)
}

pub fn App.refuse_held_backspace(edit self) {
  @refuse("Backspace has cleared the distance. To erase pipe, press Esc first.")
}

fn App.read_length(edit self, typed: Str) -> Length? {
  unit = @plan.unit()
  length = unit.parse(typed)
  if length is none { @refuse("Type a distance such as {unit.examples}.") }
  length
}

pub fn App.enter_distance(edit self, typed: Str) {
  length = @read_length(typed) else return
  (from, to) = @ends() else panic("typing starts with something to measure")

  // Between points that aren't in line, the picture can't even say which of them is the higher.
  match @plan.job.sketch.straight_line(from, to) {
    some((direction, _)) => @measure(direction, length)
    none => @mode = :asking_which_way(length)
  }
}

// Says that the sketch has this distance typed. Two points are level whichever is named first.
spec fn has_typed(sketch: Sketch, taken: Measurement) -> Bool {
  sketch.measurements.has(taken)
    or (taken.length == 0
      and sketch.measurements.has(Measurement { ..taken, low: taken.high, high: taken.low }))
}

pub fn App.measure(edit self, direction: Direction, length: Length) {
  // Whatever she types, she still has every distance that she typed before.
  claim every earlier in old @plan.job.sketch.measurements { has_typed(@plan.job.sketch, earlier) }

  (from, to) = @ends() else panic("typing starts with something to measure")
  new = Measurement.new(from, to, direction, length)
  job = @plan.job.with_measurement(new)
  @mode = :drawing
  if @plan.job.sketch.measurements.first_where(taken => new.disputes(taken)) is some(earlier) {
    question = Mode.asking_to_replace(Replacement { earlier, new, direction })
    if @plan_or_refuse(job) is not none { @mode = question }
  } else {
    _ = @change(job, Pen { ..@pen, mark: none })
  }
}

// This is for when she has confirmed it.
pub fn App.replace_distance(edit self, new: Measurement) {
  _ = @change(@plan.job.with_measurement(new), Pen { ..@pen, mark: none })
  @mode = :drawing
}

pub fn App.erase_measurements(edit self) {
  var sketch = @plan.job.sketch
  if @ends() is some((from, to)) { sketch.erase_measurements(from, to) }
  erased = @plan.job.sketch.measurements.size - sketch.measurements.size
  if erased == 0 {
    return @refuse("Nothing was typed for this distance. Press t to go to one that was.")
  }

  if @redraw(sketch, Pen { ..@pen, mark: none }) {
    @tell("Erased {erased.with_noun("measurement", "measurements")}.")
  }
}

// Puts the mark and the pen at the ends of the next measurement, to retype or erase it.
pub fn App.next_measurement(edit self) {
  var pairs = List<(Size, Size)>()
  for taken in @plan.job.sketch.measurements { pairs.push_unique((taken.low, taken.high)) }
  current = @pen.mark.map(mark => (mark, @pen.point))
  (mark, point) = item_after(pairs, current) else return @tell("Nothing has been measured yet.")
  @pen = Pen { point, mark, was_put_by_t: true }
}

// Moves the pen to the next distance that has to be asked for.
pub fn App.next_question(edit self) {
  questions = @plan.questions().map(question => question.span)
  span =
    item_after(questions, @dimension_at_pen()?.span) else return @tell("No distance is missing.")
  @pen = Pen { point: span.high, heading: span.axis.forward }
}

// Changes to the next or the previous kind of pipe. Converting measurements would round them, so
// once there are any, pipes in the other unit are skipped.
pub fn App.cycle_pipe(edit self, by: Int) {
  [current] = @plan.job.pipes()
    else return @refuse("The pipe can't be changed while the job has several sizes.")
  is_measured = not @plan.job.sketch.measurements.is_empty()
  offered = Pipe.all.filter(pipe => not is_measured or pipe.kind.unit == @plan.unit())
  at = offered.find(current) else panic("the current pipe is in the current unit")
  chosen = offered[(at + by).floor_mod(offered.size)]
  were_changed = @plan.job.figures != Figures.typical(@plan.job.figures.kind)
  var sketch = @plan.job.sketch
  sketch.resize_all(chosen.bore)
  _ = @change(Job { sketch, figures: Figures.typical(chosen.kind) }, copy @pen)

  // With the stock length back at 0, the last row may have moved up into a coupling's place.
  if edit @mode is :editing_figures(row, _) { row = min(row, van.named_figures(@plan).size - 1) }
  if were_changed {
    @tell("That replaced your allowances with this pipe's. Esc, then z, undoes it.")
  } else if is_measured {
    @tell("This job is measured in {@plan.unit().name}, so it keeps to those pipes.")
  }
}

// Sets a row's figure, if anything was typed for it, and moves by some rows. What can't be read
// stays put.
pub fn App.enter_figure(edit self, row: Size, typed: Str, move_by: Int) {
  figure = van.named_figures(@plan)[row].figure
  if not typed.is_empty() {
    length = @read_length(typed) else return
    var figures = copy @plan.job.figures
    figures.set(figure, length)
    _ = @change(Job { sketch: @plan.job.sketch, figures }, copy @pen)
  }

  // The change may have added or removed a coupling's row above this one.
  rows = van.named_figures(@plan)
  at = rows.find_where(shown => shown.figure == figure)
    else panic("setting a figure keeps it in use")
  @mode = :editing_figures((at + move_by).floor_mod(rows.size), "")
}

fn App.redraw(edit self, take sketch: Sketch, pen: Pen) -> Bool {
  @change(Job { sketch, figures: @plan.job.figures }, pen)
}

// Every change to the job comes through here. One that can't be built is refused, with the reason.
fn App.change(edit self, job: Job, pen: Pen) -> Bool {
  claim if result { @plan.job == job } else { @plan.job == old @plan.job and @pen == old @pen }

  next = @plan_or_refuse(job) else return false
  if job != @plan.job {
    @past.push(@snapshot())
    @future.clear()
  }

  (@plan, @pen) = (Frozen.of(next), pen)
  true
}

fn App.plan_or_refuse(edit self, job: Job) -> Plan? {
  Plan.of(job) catch refusal {
    @refuse(wording.refusal(refusal, job.figures.kind))
    return none
  }
}

pub fn App.undo(edit self) {
  earlier = @past.pop() else return @tell("There's nothing to undo.")
  @future.push(@snapshot())
  @restore(earlier)
}

pub fn App.redo(edit self) {
  later = @future.pop() else return @tell("There's nothing to redo.")
  @past.push(@snapshot())
  @restore(later)
}

fn App.snapshot(self) -> Snapshot { Snapshot { job: Frozen.of(@plan.job), pen: @pen } }

fn App.restore(edit self, snapshot: Snapshot) {
  @plan = Frozen.of(Plan.of(snapshot.job) catch _ { panic("this job was accepted before") })
  @pen = snapshot.pen
}

// Goes round to the first item after the last, or if `current` isn't one of them.
fn item_after<T: Equal + Copy>(items: [T], current: T?) -> T? {
  if items.is_empty() { return none }
  if current is some(item) and items.find(item) is some(at) { return items[(at + 1) % items.size] }
  items[0]
}
