// The cut list and the fittings, which stay beside the sketch as it's drawn.
import extra/term_ui as ui
import extra/tui { Style }
import ./app { App }
import ./cuts { Piece }
import ./paper { style_of }
import ./plan { Plan }

const width = 30
const measurement_rows = 4

pub fn show(state: App) {
  plan = state.plan
  ui.panel(plan.job.pipes()[0].title(), width: :fixed(width), height: :fill, () => {
    ui.label(columns("", "centers", "cut {plan.unit().symbol}"), style: Style { dim: true })
    selected = state.selected()?.piece
    ui.with_size((_, rows) => {
      // The list scrolls just enough to show the piece that the pen is on.
      first = max((selected else 0) + 1 - rows, 0)
      for at in first..min(first + rows, plan.pieces.size) {
        piece_line(plan, plan.pieces[at], is_selected: selected == at)
      }
    })

    other_measurements(state)
    ui.text(plan.run.fittings_needed().join(", "))
    ui.separator()
    compass()
  })
}

fn piece_line(plan: Plan, piece: Piece, is_selected: Bool) {
  (name, unit) = (plan.name_of(piece.span), plan.unit())
  (line, style) = match piece.cut {
    :unmeasured => (columns(name, "?", "?"), style_of(:missing))
    :too_short(centers, _) =>
      (columns(name, unit.format(centers), "too short"), style_of(:too_short))
    :ready(centers, length) => (columns(name, unit.format(centers), unit.format(length)), Style {})
  }

  ui.label(line, style: Style { ..style, reverse: is_selected })
}

fn columns(name: Str, centers: Str, cut: Str) -> Text {
  "{name.pad_end(5)} {centers.pad_start(10)} {cut.pad_start(11)}"
}

// Shows the newest few, or scrolls back to the one that the mark and the pen are on.
fn other_measurements(state: App) {
  others = state.plan.other_measurements()
  ends = state.ends()
  selected = others.find_where(taken => ends is some((from, to)) and taken.is_between(from, to))
  first = min(selected else others.size, max(others.size - measurement_rows, 0))
  for at in first..min(first + measurement_rows, others.size) {
    ui.label(state.plan.describe(others[at]), style: Style {
      ..style_of(:measured),
      reverse: selected == at,
    })
  }
}

fn compass() {
  for line in ["w ⠢⣀  u  ⣀⠔ n", "    ⣉⠶⣿⠶⣉    ", "s ⠔⠉  d  ⠉⠢ e"] {
    ui.label(line, style: Style { dim: true }, align: :center)
  }
}
