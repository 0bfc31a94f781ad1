// Paints the sketch on the screen, over slanted grid paper.
import extra/tui { Frame, Style }
import ./app { App }
import ./picture { Ink, Picture, Place, step_columns, step_rows }

pub table style_of(ink: Ink) -> Style {
  :pipe              => Style {}
  :selected          => Style { color: :cyan, bold: true }
  :symbol or :letter => Style { bold: true }
  :measured          => Style { color: :green, bold: true }
  :deduced           => Style { color: :green }
  :missing           => Style { color: :yellow, bold: true }
  :too_short         => Style { color: :red, bold: true }
}

const pen_style = Style { color: :cyan, bold: true, reverse: true }

pub fn paint(edit frame: Frame, state: App) {
  drawn = Picture.of(state.plan, selected: state.selected()?.points else [])
  pen = drawn.place_of(state.plan, state.pen.point)
  (first, last) = drawn.corners()
  corner = Place {
    column: scroll(first.column, last.column, pen.column, frame.columns),
    row: scroll(first.row, last.row, pen.row, frame.rows),
  }

  for row in 0..frame.rows {
    for column in 0..frame.columns {
      place = Place { column: corner.column + column, row: corner.row + row }
      if drawn.cells.get(place) is some(cell) {
        frame.put(column, row, "{cell.glyph}", style_of(cell.ink))
      } else if is_grid_dot(place) {
        frame.put(column, row, "·", Style { dim: true })
      }
    }
  }

  glyph = picture.symbol(state.plan.run.joints[state.pen.point])
  frame.put(pen.column - corner.column, pen.row - corner.row, "{glyph}", pen_style)
}

// Returns the first cell to show. A drawing that fits is centered, and a larger one follows the
// pen.
fn scroll(first: Int, last: Int, pen: Int, room: Int) -> Int {
  spare = room - (last - first + 1)
  if spare >= 0 { first - spare / 2 } else { (pen - room / 2).clamp(first, first - spare) }
}

fn is_grid_dot(place: Place) -> Bool {
  place.column % step_columns == 0
    and place.row % step_rows == 0
    and (place.column / step_columns + place.row / step_rows) % 2 == 0
}
