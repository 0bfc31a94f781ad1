// The state of the interface, and what the user can do to it.
import ./compass { Direction }
import ./plan { Dimension, Job, Plan }
import ./sketch { Measurement, Sketch }

// `heading` is the way that the pen was going when it got here.
pub data Pen { point: Size = 0, heading: Direction? = none }

pub type Notice = news(Text) | refusal(Text)

pub type Mode = drawing | typing(Text)

pub type App {
  pub readonly plan: Frozen<Plan>,
  pub readonly pen: Pen = Pen {},
  pub mode: Mode = :drawing,
  pub notice: Notice? = none,
}

pub fn App.new(take plan: Plan) -> App { App { plan: Frozen.of(plan) } }

// Returns the dimension that the pen is on. At a fitting, it's the one that the pen came along.
pub fn App.selected(self) -> read Dimension? {
  sketch = @plan.job.sketch
  if @pen.heading is some(heading)
      and sketch.neighbor(@pen.point, heading.opposite) is some(behind) {
    return @plan.dimensions.first_where(
      shown => shown.points.has(@pen.point) and shown.points.has(behind)
    )
  }

  @plan.dimensions.first_where(shown => shown.points.has(@pen.point))
}

pub fn App.steer(edit self, direction: Direction) {
  var sketch = @plan.job.sketch
  pen = Pen { point: sketch.steer(@pen.point, direction), heading: direction }
  if sketch == @plan.job.sketch { @pen = pen } else { _ = @redraw(sketch, pen) }
}

pub fn App.toggle_valve(edit self) {
  var sketch = @plan.job.sketch
  sketch.toggle_valve(@pen.point)
  _ = @redraw(sketch, copy @pen)
}

fn App.tell(edit self, take news: Text) { @notice = :news(news) }
fn App.refuse(edit self, take reason: Text) { @notice = :refusal(reason) }

// Returns the two points that a typed distance would lie between.
pub fn App.ends(self) -> (Size, Size)? {
  span = (try @selected()).span
  (span.low, span.high)
}

pub fn App.start_typing(edit self, digit: Char) {
  if @ends() is none {
    return @refuse("Draw a pipe first, and then type its distance.")
  }

  @mode = :typing("{digit}")
}

pub fn App.enter_distance(edit self, typed: Str) {
  unit = @plan.unit()
  length = unit.parse(typed) else return @refuse("Type a distance such as {unit.examples}.")
  span = (@selected() else panic("typing starts on a pipe")).span
  @measure(Measurement { low: span.low, high: span.high, axis: span.axis, length })
}

fn App.measure(edit self, taken: Measurement) {
  var sketch = @plan.job.sketch
  sketch.measure(taken)
  _ = @redraw(sketch, copy @pen)
  @mode = :drawing
}

// Moves the pen to the next distance that has to be asked for.
pub fn App.next_question(edit self) {
  current = @selected()?.span
  questions = @plan.questions()
  if questions.is_empty() { return @tell("No distance is missing.") }

  next = if questions.find_where(question => question.span == current) is some(at) {
    at + 1
  } else {
    0
  }

  span = questions[next % questions.size].span
  @pen = Pen { point: span.high, heading: span.axis.forward }
}

fn App.redraw(edit self, take sketch: Sketch, pen: Pen) -> Bool {
  @change(Job { sketch, stock: @plan.job.stock }, pen)
}

// Every change to the job comes through here. One that can't be built is refused, with the reason.
fn App.change(edit self, job: Job, pen: Pen) -> Bool {
  next = Plan.of(job) catch refusal {
    @refuse(refusal.message(job.stock.pipe.unit))
    return false
  }

  (@plan, @pen) = (Frozen.of(next), pen)
  true
}
