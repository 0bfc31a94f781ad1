// Compares the sketch on the sheet with the model's drawing, whose pipes it may only lengthen.
import ./clearing
import ./inked
import ./model { Drawing, Line, Link }
import ./picture { Picture }
import ./plan { Plan }
import ./printed { Expected }
import ./sheet

// `text` shows the picture at one of three sizes, and owns up to just what that hides.
pub fn check_drawing(text: Str, drawn: Plan, expected: Expected) {
  pictures = [1, 2, 3].map(zoom => Picture.of(drawn, zoom: zoom))
  shown = pictures.find_where(picture => "\n\n{text}".contains("\n\n{picture.text()}\n\n"))
    else panic("the picture is there")
  for at in [shown, drawn.pieces.size % 3] {
    inked.check_lines(pictures[at], expected.drawing, zoom: at + 1)
    inked.check_labels(pictures[at], expected, zoom: at + 1)
  }

  inked.check_hidden_points(pictures[0], text, expected)
  inked.check_overlaps(text, expected)
  expect text.contains("broken passes behind") == inked.has_crossings(expected.drawing)
  expect text.contains("■ coupling") == not expected.drawing.couplings.is_empty()
  expect text.contains("didn't fit") == pictures[shown].is_crowded()
}

pub fn has_notes(text: Str) -> Bool {
  ["is hidden", "along the same line", "didn't fit"].any(note => text.contains(note))
}

// Returns the model's valves and measurements, on the pipes of a plan that has more points.
fn on_pipes_of(longer: Plan, drawing: Drawing) -> Drawing {
  added = List.filled_by(longer.positions.size - drawing.places.size, at => -1 - at)
  ids = drawing.places.keys() + added
  var places = Map<Int, [Int; 3]>()
  for point, at in longer.positions { places[ids[point]] = [at.east, at.north, at.up] }
  links = longer.job.sketch.steps.map(step => Link {
    low: ids[step.low],
    high: ids[step.high],
    axis: step.axis,
    size: step.bore,
  })

  Drawing { ..drawing, places, links }
}

// Each line goes the same way through the same points of hers, so it's no shorter.
fn check_lengthened(lines: [Line], hers: [Line]) {
  expect lines.map(line => Line { ..line, points: line.points.filter(point => point >= 0) }) == hers
}

pub fn check_sheet(page: Str, drawn: Plan, expected: Expected) {
  hers = expected.drawing
  if hers.links.is_empty() { return }
  longer = clearing.cleared(drawn)
  shown = on_pipes_of(longer, hers)
  check_lengthened(shown.pieces(), hers.pieces())
  check_lengthened(shown.dimensions(), hers.dimensions())
  expect shown.dimensions().map(line => shown.length_of(line))
    == hers.dimensions().map(line => hers.length_of(line))
  expect shown.pieces().map(line => shown.size_of(line))
    == hers.pieces().map(line => hers.size_of(line))
  check_drawing(page, longer, Expected { ..expected, drawing: shown })

  as_drawn = sheet.drawing(drawn)
  expect has_notes(as_drawn) or page.contains("\n\n{as_drawn}\n\n")
  has_loop = hers.links.size >= hers.places.size
  expect has_loop or hers.pieces().size > 20 or not has_notes(page)
}
