// All that follows from a job: its fittings, its dimensions and its cuts.
//
// Every job that's shown or printed comes through `Plan.of`, which refuses one that can't be built.
import ./compass { Axis }
import ./cuts { Piece }
import ./grid { Position }
import ./job { Job }
import ./length { Unit }
import ./levels
import ./meetings { Meeting }
import ./pipes { Kind, Reduction }
import ./run { NoSuchFitting, Run, Span, each_step_has_a_socket, has_odd_shape, has_odd_sizes }
import ./sketch { Measurement, Sketch }
import ./survey { Survey, admits, determines }

pub type Reading = measured(Int) | deduced(Int) | missing

// A distance that's written on the sketch. It's a whole piece, unless a measurement ends partway
// along that piece. `piece` is a position in the plan's pieces.
pub data Dimension { span: Span, points: List<Size>, reading: Reading, piece: Size }

pub type Plan {
  pub readonly job: Job,
  pub readonly positions: List<Position>,
  pub readonly run: Run,
  pub readonly pieces: List<Piece>,
  pub readonly dimensions: List<Dimension>,
  pub readonly meetings: List<Meeting>,
  // Ends, fittings and the points that were measured from have letters.
  pub readonly letters: Map<Size, Text>,
}
  // Every step moves one square along its own axis, so no pipe is joined to one that it only
  // crosses.
  claim @positions.size == @job.sketch.point_count
  claim every step in @job.sketch.steps {
    grid.is_one_step(@positions[step.low], @positions[step.high], step.axis)
  }

  // The fittings and the pieces are those of the job's sketch, and no piece is left off the cut
  // list.
  claim @run.is_of(@job.sketch)
  claim @pieces.map(piece => piece.span) == @run.pieces
  claim every piece in @pieces { piece.span.ends_in(piece.bore, @job.sketch) }

  claim every piece in @pieces {
    piece.low_allowance == room_taken(piece.span.low, piece.span.axis, @job)
      and piece.high_allowance == room_taken(piece.span.high, piece.span.axis, @job)
  }

  claim every piece in @pieces { piece.adds_up(@job.sketch, @job.figures) }
  claim every piece in @pieces { piece.respects_sockets(@run.joints, @job.figures) }
  claim every piece in @pieces { piece.respects_stock(@job.figures) }
  claim every piece in @pieces { piece.is_made_up_well(@run.joints, @job.figures) }

  // The measurements can all be true at once.
  claim every axis: Axis {
    any places: [Int] { admits(@job.sketch, axis, places) }
  }

  claim every dimension in @dimensions {
    is_true_to(dimension.reading, dimension.span, @job.sketch)
  }

  // A piece is asked about exactly when it has no distance.
  claim every at, piece in @pieces { (piece.cut == :unmeasured) == asks_about(at, @dimensions) }

  // Pieces that meet are found once every piece has its distance, and by the measurements alone.
  claim if @pieces.any(piece => piece.cut == :unmeasured) {
    @meetings.is_empty()
  } else {
    meetings.are_meetings_of(@meetings, @run.pieces, @job.sketch)
  }

// The job's allowance for a piece that ends at this point, going only by what's drawn there.
spec fn room_taken(point: Size, axis: Axis, job: Job) -> Int {
  (steps, figures) = (job.sketch.steps_at(point), job.figures)
  along = steps.filter(step => step.axis == axis)
  piece = along.first() else return 0
  own = Int(piece.bore)
  if job.sketch.valves.has(point) { return figures.valves[own] }
  if job.sketch.couplings.has(point) {
    for_reducer = Reduction.all.first_where(
      sizes => along.any(step => step.bore == sizes.larger)
        and along.any(step => step.bore == sizes.smaller)
    )
    return if for_reducer is some(sizes) {
      figures.reducers[Int(sizes)]
    } else {
      figures.couplings[own]
    }
  }

  across = steps.filter(step => step.axis != axis).first() else return 0
  other = Int(across.bore)
  if steps.size == 2 { return figures.elbows[own] }
  if along.size == 1 { figures.tee_branches[other][own] } else { figures.tee_runs[own][other] }
}

proof fn allowance_is_room_taken(point: Size, axis: Axis, run: Run, job: Job) {
  require run.is_of(job.sketch), point < job.sketch.point_count
  require job.sketch.steps_at(point).any(step => step.axis == axis)

  claim job.figures.allowance(run.joints[point], run.bores[point], axis)
    == room_taken(point, axis, job)

  (joint, steps) = (run.joints[point], job.sketch.steps_at(point))
  prove joint.suits(job.sketch.ways_from(point), job.sketch.added_at(point))
  prove run.bores[point].fit(joint, steps)
  each_step_has_a_socket(joint, job.sketch, point)
  prove every at, step in steps { job.sketch.ways_from(point)[at].axis == step.axis }
  prove job.figures.allowance(joint, run.bores[point], axis) == room_taken(point, axis, job) by {
    cases joint
  }
}

spec fn asks_about(piece: Int, dimensions: [Dimension]) -> Bool {
  any shown in dimensions { shown.piece == piece and shown.reading == :missing }
}

// A number is shown only if the measurements determine it, and is asked for only if they don't.
spec fn is_true_to(reading: Reading, span: Span, sketch: Sketch) -> Bool {
  match reading {
    :measured(length) | :deduced(length) => determines(sketch, span, length)
    :missing => every length: Int { not determines(sketch, span, length) }
  }
}

pub type Refusal = not_one_run | no_fitting(NoSuchFitting) | conflict(levels.Conflict) | no_room

pub fn Plan.of(job: Job) -> Plan fails Refusal {
  claim if succeeds { result.job == job }

  // Each of these reasons is given only when it's true.
  claim if fails :no_fitting(:for_valve | :for_coupling | :for_both | :for_branches) {
    has_odd_shape(job.sketch)
  }

  claim if fails :no_fitting(:for_sizes(_)) { has_odd_sizes(job.sketch) }

  claim if fails :conflict(_) {
    any axis: Axis {
      every places: [Int] { not admits(job.sketch, axis, places) }
    }
  }

  sketch = job.sketch
  positions = grid.positions(sketch) else fail Refusal.not_one_run
  run = Run.of(sketch) catch reason { fail Refusal.no_fitting(reason) }
  known = Survey.of(sketch) catch conflict { fail Refusal.conflict(conflict) }
  parts = run.pieces.map(piece => parts_of(piece, sketch))
  if not known.has_room_for(parts.flat_map(spans => spans)) { fail Refusal.no_room }

  dimensions = dimensions_of(run.pieces, parts, known)
  pieces = cuts.cut_list(run, known, job.figures)
  prove every piece in pieces {
    piece.low_allowance == room_taken(piece.span.low, piece.span.axis, job)
      and piece.high_allowance == room_taken(piece.span.high, piece.span.axis, job)
  } by {
    allowance_is_room_taken(piece.span.low, piece.span.axis, run, job)
    allowance_is_room_taken(piece.span.high, piece.span.axis, run, job)
  }

  is_measured = pieces.all(piece => piece.cut != :unmeasured)
  Plan {
    job,
    positions,
    pieces,
    dimensions,
    meetings: if is_measured { meetings.among(run.pieces, known) } else { [] },
    letters: letters_for(sketch, run),
    run,
  }
}

pub fn Plan.blank() -> Plan {
  Plan.of(Job.new()) catch _ { panic("a new job is valid") }
}

// Says that the parts follow each other from `low` to `high`.
spec fn make_up(parts: [Span], low: Size, high: Size, axis: Axis) -> Bool {
  last = parts.last() else return low == high
  last.high == high and last.axis == axis and make_up(parts[..parts.size - 1], low, last.low, axis)
}

// Divides a piece wherever a measurement along its axis ends.
fn parts_of(piece: Span, sketch: Sketch) -> List<Span> {
  claim make_up(result, piece.low, piece.high, piece.axis)

  var parts = List<Span>(), low = piece.low
  for point in piece.points(sketch)[1..] {
    invariant make_up(parts, piece.low, low, piece.axis)

    is_measured =
      sketch.measurements.any(taken => taken.axis == piece.axis and taken.touches(point))
    if is_measured or point == piece.high {
      parts.push(Span { low, high: point, axis: piece.axis })
      low = point
    }
  }

  parts
}

fn dimensions_of(pieces: [Span], parts: [List<Span>], known: Survey) -> List<Dimension> {
  proved require parts.size == pieces.size
  proved require every at, piece in pieces { make_up(parts[at], piece.low, piece.high, piece.axis) }

  claim every shown in result { is_true_to(shown.reading, shown.span, known.sketch) }
  claim every at, piece in pieces { asks_about(at, result) != known.ties(piece) }

  var dimensions = List<Dimension>()
  for at, piece in pieces {
    invariant every shown in dimensions { shown.piece < at }

    // So the pieces that are done keep just the questions that they have.
    invariant every done in 0..at { asks_about(done, dimensions) != known.ties(pieces[done]) }

    dimensions.append(spans_to_show(piece, parts[at], known).map(span => Dimension {
      span,
      points: span.points(known.sketch),
      reading: reading_of(span, known),
      piece: at,
    }))
  }

  dimensions
}

proof fn parts_tie_the_whole(parts: [Span], low: Size, high: Size, axis: Axis, known: Survey) {
  require make_up(parts, low, high, axis)

  claim if parts.all(part => known.ties(part)) { known.ties(Span { low, high, axis }) }

  if parts.last() is some(last) {
    parts_tie_the_whole(parts[..parts.size - 1], low, last.low, axis, known)
  }
}

// A piece whose length is known needs no questions about its parts.
fn spans_to_show(piece: Span, parts: [Span], known: Survey) -> List<Span> {
  proved require make_up(parts, piece.low, piece.high, piece.axis)

  claim result.all(span => known.ties(span)) == known.ties(piece)

  proof parts_tie_the_whole(parts, piece.low, piece.high, piece.axis, known)
  has_unknown_part = parts.any(part => known.length_of(part) is none)
  if has_unknown_part and known.length_of(piece) is not none { [piece] } else { parts }
}

fn reading_of(span: Span, known: Survey) -> Reading {
  claim is_true_to(result, span, known.sketch)
  claim (result != :missing) == known.ties(span)

  length = known.length_of(span) else return :missing
  was_typed = known.sketch.measurements.any(taken => span.is_measured_by(taken))
  if was_typed { :measured(length) } else { :deduced(length) }
}

fn letters_for(sketch: Sketch, run: Run) -> Map<Size, Text> {
  var letters = Map<Size, Text>()
  for point, joint in run.joints {
    if joint != :straight or sketch.measurements.any(taken => taken.touches(point)) {
      letters[point] = letter(letters.size)
    }
  }

  letters
}

// After Z come AA, AB and so on.
fn letter(number: Size) -> Text {
  last = "{Char(u8('A' + number % 26))}"
  if number < 26 { last } else { letter(number / 26 - 1) + last }
}

pub fn Plan.kind(self) -> Kind { @job.figures.kind }
pub fn Plan.unit(self) -> Unit { @kind().unit }

pub fn Plan.has_several_sizes(self) -> Bool { @job.sketch.bores().size > 1 }

// Returns the dimensions that have to be asked for.
pub fn Plan.questions(self) -> List<Dimension> {
  @dimensions.filter(dimension => dimension.reading == :missing)
}

// Returns the measurements that aren't written beside a pipe, such as those that span several.
pub fn Plan.other_measurements(self) -> List<Measurement> {
  @job.sketch.measurements.filter(
    taken => not @dimensions.any(shown => shown.span.is_measured_by(taken))
  )
}

// Names a piece or a dimension by its ends, as in A-B.
pub fn Plan.name_of(self, span: Span) -> Text {
  "{@letters[min(span.low, span.high)]}-{@letters[max(span.low, span.high)]}"
}

// Returns the other points that are drawn on the same dot of the paper.
pub fn Plan.crossings_at(self, point: Size) -> List<Size> {
  var others = List<Size>()
  for other, position in @positions {
    if other != point and position.spot() == @positions[point].spot() { others.push(other) }
  }

  others
}

pub fn Plan.has_crossings(self) -> Bool {
  Set.of(@positions.map(position => position.spot())).size < @positions.size
}
