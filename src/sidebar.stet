// The cut list and the fittings, which stay beside the sketch as it's drawn.
import extra/term_ui as ui
import extra/tui { Style }
import ./app { App }
import ./cuts { Piece }
import ./paper { style_of }
import ./plan { Plan }
import ./van
import ./wording

const width = 30
const size_width = 5  // The sidebar grows by this much to show each piece's size.
const measurement_rows = 4

pub fn show(state: App) {
  plan = state.plan
  extra_width = if plan.has_several_sizes() { size_width } else { 0 }
  ui.panel(wording.title(plan), width: :fixed(width + extra_width), height: :fill, () => {
    heading = columns(name_and_size(plan, "", "size"), "centers", "cut {plan.unit().symbol}")
    ui.label(heading, style: Style { dim: true })
    highlighted = state.dimension_highlighted_in_list()?.piece
    ui.with_size((_, rows) => {
      // The list scrolls just enough to show the piece that the pen is on.
      first = max((highlighted else 0) + 1 - rows, 0)
      for at in first..min(first + rows, plan.pieces.size) {
        piece_line(plan, plan.pieces[at], is_highlighted: highlighted == at)
      }
    })

    other_measurements(state)
    ui.text(van.fittings_needed(plan).join(", "))
    ui.separator()
    compass()
  })
}

fn piece_line(plan: Plan, piece: Piece, is_highlighted: Bool) {
  name = name_and_size(plan, plan.name_of(piece.span), plan.kind().size_name(piece.bore))
  unit = plan.unit()
  (line, style) = match piece.cut {
    :unmeasured => (columns(name, "?", "?"), style_of(:missing))
    :too_short(centers, _) =>
      (columns(name, unit.format(centers), "too short"), style_of(:too_short))
    :ready(centers, length) => (columns(name, unit.format(centers), unit.format(length)), Style {})
    :made_up(centers, lengths) =>
      (columns(name, unit.format(centers), "{lengths.count()} lengths"), Style {})
    :cant_make(centers) => (columns(name, unit.format(centers), "can't make"), style_of(:too_short))
  }

  ui.label(line, style: Style { ..style, reverse: is_highlighted })
}

fn name_and_size(plan: Plan, name: Str, size: Str) -> Text {
  if not plan.has_several_sizes() { return name.pad_end(5) }
  "{name.pad_end(5)} {size.pad_end(size_width - 1)}"
}

fn columns(name: Str, centers: Str, cut: Str) -> Text {
  "{name} {centers.pad_start(10)} {cut.pad_start(11)}"
}

// Shows the newest few, or scrolls back to the one that the mark and the pen are on.
fn other_measurements(state: App) {
  others = state.plan.other_measurements()
  ends = state.ends()
  highlighted = others.find_where(taken => ends is some((from, to)) and taken.is_between(from, to))
  first = min(highlighted else others.size, max(others.size - measurement_rows, 0))
  for at in first..min(first + measurement_rows, others.size) {
    ui.label(wording.measurement(others[at], state.plan), style: Style {
      ..style_of(:measured),
      reverse: highlighted == at,
    })
  }
}

fn compass() {
  for line in ["w ⠢⣀  u  ⣀⠔ n", "    ⣉⠶⣿⠶⣉    ", "s ⠔⠉  d  ⠉⠢ e"] {
    ui.label(line, style: Style { dim: true }, align: :center)
  }
}
