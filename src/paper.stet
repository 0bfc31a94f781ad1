// Paints the sketch on the screen, over slanted grid paper.
import extra/tui { Frame, Style }
import ./app { App }
import ./picture { Ink, Picture, Place, step_columns, step_rows }
import ./plan { Plan }

pub table style_of(ink: Ink) -> Style {
  :pipe              => Style {}
  :highlighted       => Style { color: :cyan, bold: true }
  :symbol or :letter => Style { bold: true }
  :size              => Style { color: :magenta }
  :measured          => Style { color: :green, bold: true }
  :deduced           => Style { color: :green }
  :missing           => Style { color: :yellow, bold: true }
  :too_short         => Style { color: :red, bold: true }
}

const pen_style = Style { color: :cyan, bold: true, reverse: true }
const mark_style = Style { color: :magenta, bold: true, reverse: true }

pub fn paint(edit frame: Frame, state: App) {
  drawn = Picture.of(state.plan, highlighted: highlighted_points(state))
  pen = drawn.place_of(state.plan, state.pen.point)
  (first, last) = drawn.corners()
  corner = Place {
    column: scroll(first.column, last.column, pen.column, frame.columns),
    row: scroll(first.row, last.row, pen.row, frame.rows),
  }

  for row in 0..frame.rows {
    for column in 0..frame.columns {
      place = Place { column: corner.column + column, row: corner.row + row }
      if drawn.cells.get(place) is some(cell) {
        // A number that the edge cuts short mustn't look like a smaller one.
        is_cut = (column == 0 and drawn.continues_label(place, -1))
          or (column == frame.columns - 1 and drawn.continues_label(place, 1))
        frame.put(column, row, if is_cut { "…" } else { "{cell.glyph}" }, style_of(cell.ink))
      } else if is_grid_dot(place) {
        frame.put(column, row, "·", Style { dim: true })
      }
    }
  }

  if state.pen.mark is some(mark) {
    paint_point(edit frame, state.plan, mark, drawn, corner, mark_style)
  }

  if state.pen.mark != state.pen.point {
    paint_point(edit frame, state.plan, state.pen.point, drawn, corner, pen_style)
  }
}

fn paint_point(
  edit frame: Frame,
  plan: Plan,
  point: Size,
  drawn: Picture,
  corner: Place,
  style: Style,
) {
  place = drawn.place_of(plan, point)
  glyph = picture.symbol(plan.run.joints[point])
  frame.put(place.column - corner.column, place.row - corner.row, "{glyph}", style)
}

// Returns the pipe that a typed distance would go to, or after t, the piece that it lies along.
fn highlighted_points(state: App) -> List<Size> {
  if state.dimension_reached_by_t() is some(dimension) {
    return state.plan.pieces[dimension.piece].span.points(state.plan.job.sketch)
  }

  (from, to) = state.ends() else return []
  (_, points) = state.plan.job.sketch.straight_line(from, to) else return []
  points
}

// Returns the first cell to show. A drawing that fits is centered, and a larger one follows the
// pen.
fn scroll(first: Int, last: Int, pen: Int, room: Int) -> Int {
  spare = room - (last - first + 1)
  if spare >= 0 { first - spare / 2 } else { (pen - room / 2).clamp(first, first - spare) }
}

fn is_grid_dot(place: Place) -> Bool {
  place.column % step_columns == 0
    and place.row % step_rows == 0
    and (place.column / step_columns + place.row / step_rows) % 2 == 0
}
