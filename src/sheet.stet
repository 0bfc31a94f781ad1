// The printed sheet: a dimensioned sketch, a cut list and the fittings to fetch.
import unicode
import ./clearing
import ./cuts { Piece }
import ./length { Unit }
import ./making_up { Lengths }
import ./meetings { could_meet }
import ./picture { Picture }
import ./plan { Plan }
import ./problems
import ./van
import ./wording

pub fn text(plan: Plan) -> Text {
  if plan.pieces.is_empty() { return "Nothing has been drawn.\n" }

  sections = [
    "PIPE SKETCH: {wording.title(plan)}. Lengths in {plan.unit().name}. Not to scale.",
    section("NOT READY", not_ready(plan)),
    drawing(clearing.cleared(plan)),
    section(
      "ALSO MEASURED",
      plan.other_measurements().map(taken => wording.measurement(taken, plan)),
    ),
    section("CUT LIST", cut_list(plan)),
    section("FROM THE VAN", van.supplies(plan)),
    section("ALLOWANCES USED (check them against your fittings)", allowances(plan)),
  ]

  sections.filter(part => not part.is_empty()).join("\n\n") + "\n"
}

fn section(title: Str, lines: [Text]) -> Text {
  if lines.is_empty() { "" } else { "{title}\n  {lines.join("\n  ")}" }
}

fn not_ready(plan: Plan) -> List<Text> {
  // A sheet is never ready to cut if two of its pieces could meet.
  claim if result.is_empty() {
    every at, one in plan.run.pieces {
      every other in plan.run.pieces[at + 1..] { not could_meet(one, other, plan.job.sketch) }
    }
  }

  problems.all(plan).map(problem => wording.problem(problem, plan))
}

// Draws the plan as it is, with a note of whatever that hides.
pub fn drawing(plan: Plan) -> Text {
  drawn = Picture.enlarged_to_fit(plan)
  var lines: List<Text> = [
    drawn.text(),
    "",
    "North is up and to the right, and east is down and to the right.",
    "● elbow or tee   ⋈ valve   ○ open end   + measured to here   ( ) deduced",
  ]

  if plan.run.joints.has(:coupling) { lines.push("■ coupling or reducer") }
  if plan.has_several_sizes() { lines.push("Ø size of the pipe beside it") }
  if plan.has_crossings() {
    lines.push("A line that's broken passes behind the other, and isn't joined to it.")
  }

  lines.append(covered_parts(plan))
  if drawn.is_crowded() {
    lines.push("Some labels didn't fit. The cut list has every piece.")
  }

  lines.join("\n")
}

// Says what the picture can't show, because something else falls on the same part of the paper.
fn covered_parts(plan: Plan) -> List<Text> {
  var lines = List<Text>()
  for (point, front) in picture.hidden_points(plan) {
    joint = plan.run.joints[point]
    kind = plan.run.fitting_at(point)?.singular
      else if joint == :open_end { "open end" } else { "point" }
    lines.push("The {kind} {plan.letters[point]} is hidden behind {plan.letters[front]}.")
  }

  for (piece, other) in picture.overlaps(plan) {
    (name, other_name) = (plan.name_of(piece), plan.name_of(other))
    lines.push("{name} is drawn along the same line as {other_name}, but isn't joined to it.")
  }

  if not lines.is_empty() {
    lines.push("To pull them apart, draw a pipe longer or stretch it.")
  }

  lines
}

fn cut_list(plan: Plan) -> List<Text> {
  var rows: List<List<Text>> = [["Piece", "Runs", "Centers", "Less", "Less", "CUT"]]
  var sides: List<unicode.Align> = [:left, :left, :right, :left, :left, :right]
  for piece in plan.pieces { rows.push(cut_row(plan, piece)) }
  if plan.has_several_sizes() {
    sides.insert(1, :left)
    rows[0].insert(1, "Size")
    for at, piece in plan.pieces { rows[at + 1].insert(1, plan.kind().size_name(piece.bore)) }
  }

  unicode.format_table(rows, sides).lines().map(line => "{line}")
}

// The row reads from the piece's first letter to its second.
fn cut_row(plan: Plan, piece: Piece) -> List<Text> {
  (unit, span) = (plan.unit(), piece.span)
  (centers, cut): (Text, Text) = match piece.cut {
    :unmeasured => ("?", "?")
    :too_short(distance, _) => (unit.format(distance), "too short")
    :ready(distance, length) => (unit.format(distance), unit.format(length))
    :made_up(distance, lengths) => (unit.format(distance), sum_of(lengths, unit))
    :cant_make(distance) => (unit.format(distance), "can't make")
  }

  low = deduction(plan, span.low, piece.low_allowance)
  high = deduction(plan, span.high, piece.high_allowance)
  if span.low < span.high {
    [plan.name_of(span), span.axis.forward.name, centers, low, high, cut]
  } else {
    [plan.name_of(span), span.axis.forward.opposite.name, centers, high, low, cut]
  }
}

// Writes the lengths as in "2 × 3000 + 1372".
fn sum_of(lengths: Lengths, unit: Unit) -> Text {
  terms = lengths.batches().map(batch => {
    length = unit.format(batch.length)
    if batch.count == 1 { length } else { "{batch.count} × {length}" }
  })

  terms.join(" + ")
}

fn deduction(plan: Plan, point: Size, allowance: Int) -> Text {
  "{plan.unit().format(allowance)} {plan.run.fitting_at(point)?.singular else "open"}"
}

fn allowances(plan: Plan) -> List<Text> {
  (unit, figures) = (plan.unit(), plan.job.figures)
  var lines = van.figure_groups(plan).map(group => {
    line =
      group.figures.map(figure => "{figure.title()} {unit.format(figures.get(figure))}").join(", ")
    if plan.has_several_sizes() { "{group.sizes}: {line}" } else { line }
  })

  if figures.stock_length > 0 {
    lines.push("stock length {unit.format(figures.stock_length)}")
  }

  lines
}
