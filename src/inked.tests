// Looks at a picture as she would, to see which lines touch and what's written on them.
import ./compass { Direction }
import ./model { Drawing, Id, Line, Link }
import ./picture { Picture, Place }
import ./printed { Expected }

// The first point is at the origin.
fn place_of(point: Id, drawing: Drawing, zoom: Int) -> Place {
  (at, origin) = (drawing.places[point], drawing.places.values()[0])
  (east, north, up) = (at[0] - origin[0], at[1] - origin[1], at[2] - origin[2])
  Place { column: (east + north) * 8 * zoom, row: (east - north - 2 * up) * 2 * zoom }
}

pub fn has_crossings(drawing: Drawing) -> Bool {
  Set.of(drawing.places.map((point, _) => place_of(point, drawing, 1))).size < drawing.places.size
}

// A dot that's on a line leaving a point this way, just outside the point's own cell.
table dot_beside(way: Direction) -> (Int, Int) {
  :north => (3, 0)
  :south => (-3, 3)
  :east  => (3, 3)
  :west  => (-3, 0)
  :up    => (0, -2)
  :down  => (0, 4)
}

// The same, halfway along the first step.
table dot_halfway(way: Direction, zoom: Int) -> (Int, Int) {
  :north | _ => (8 * zoom, 1 - 4 * zoom)
  :south | _ => (-8 * zoom, 1 + 4 * zoom)
  :east  | _ => (8 * zoom, 1 + 4 * zoom)
  :west  | _ => (-8 * zoom, 1 - 4 * zoom)
  :up    | _ => (0, 1 - 8 * zoom)
  :down  | _ => (0, 1 + 8 * zoom)
}

// Returns whether a dot is inked, or none if there's writing over it.
fn has_dot(drawn: Picture, from: Place, dot: (Int, Int)) -> Bool? {
  (x, y) = dot
  place = Place { column: from.column + x.floor_div(2), row: from.row + y.floor_div(4) }
  cell = drawn.cells.get(place) else return false
  if cell.glyph is not '\u{2800}'..='⣿' { return none }
  bit = [[0, 1, 2, 6], [3, 4, 5, 7]][x.floor_mod(2)][y.floor_mod(4)]
  ((Int(cell.glyph) >> bit) & 1) == 1
}

fn symbol_at(point: Id, drawing: Drawing) -> Char? {
  if drawing.fitting_at(point) is some(fitting) {
    return match fitting {
      :valve => '⋈'
      :coupling | :reducer => '■'
      :elbow | :tee => '●'
    }
  }

  if drawing.is_stop(point) { return '○' }
  if drawing.tapes.any(tape => tape.has(point)) { '+' } else { none }
}

// Wherever lines meet on the paper, the ones that touch are those of a single point, with that
// point's symbol. All the others are drawn too, but stop short.
pub fn check_lines(drawn: Picture, drawing: Drawing, zoom: Int) {
  var spots = Map<Place, List<Id>>()
  for point, _ in drawing.places {
    spots.get_or_insert(place_of(point, drawing, zoom), []).push(point)
  }

  for place, points in spots {
    for way in Direction.all {
      has_pipe = points.any(point => drawing.next(point, way) is not none)
      expect has_dot(drawn, place, dot_halfway(way, zoom)) != (not has_pipe)
    }

    glyph = drawn.cells[place].glyph
    symbol: Char? = if glyph is '\u{2800}'..='⣿' { none } else { glyph }
    expect symbol is not none or points.all(point => symbol_at(point, drawing) is none)
    expect points.any(
      point => symbol_at(point, drawing) == symbol
        and Direction.all.all(
          way => has_dot(drawn, place, dot_beside(way)) != (drawing.next(point, way) is none)
        )
    )
  }
}

data Label { start: Place, text: Text }

// Writing that touches reads as one label.
fn labels_in(drawn: Picture) -> List<Label> {
  var labels = List<Label>()
  for place in drawn.cells.keys().sorted_by(place => (place.row, place.column)) {
    glyph = drawn.cells[place].glyph
    if glyph is not (' '..='~' | 'Ø') or glyph == '+' { continue }
    if labels.last() is not some(last)
        or last.start.row != place.row
        or last.end() != place.column {
      labels.push(Label { start: place, text: "" })
    }

    labels[labels.size - 1].text.push_char(glyph)
  }

  labels
}

fn Label.end(self) -> Int { @start.column + @text.char_count() }

fn Label.is_across(self, from: Place, to: Place) -> Bool {
  if not min(from.row, to.row) < @start.row < max(from.row, to.row) { return false }
  column = from.column + (to.column - from.column) * (@start.row - from.row) / (to.row - from.row)
  @start.column <= column < @end()
}

fn Label.is_beside(self, place: Place) -> Bool {
  (@start.row - place.row).abs() <= 1 and @start.column - 2 <= place.column <= @end() + 1
}

fn number_for(line: Line, expected: Expected) -> Text {
  length = expected.drawing.length_of(line) else return "?"
  is_typed = expected.drawing.tapes.any(
    tape => tape.axis == line.axis and tape.has(line.low()) and tape.has(line.high())
  )
  if is_typed { expected.written(length) } else { "({expected.written(length)})" }
}

// Returns the part of the line between the symbols on either side of the label.
fn Label.part_of(self, line: Line, drawing: Drawing, zoom: Int) -> Line {
  places = line.points.map(point => place_of(point, drawing, zoom))
  var from = 0
  for to in 1..places.size {
    if symbol_at(line.points[to], drawing) is none { continue }
    if @is_across(places[from], places[to]) {
      return Line { ..line, points: line.points[from..to + 1] }
    }

    from = to
  }

  panic("the label is between two points")
}

// She reads a number alone as the distance between the points on either side of it, so one that's
// of anything else has to name its ends.
fn Label.is_true_of(self, line: Line, expected: Expected, zoom: Int) -> Bool {
  number = number_for(line, expected)
  if number == "?" or @part_of(line, expected.drawing, zoom) == line { return @text == number }
  @text == "{expected.name(line)} {number}"
}

// Each number is written across its own pipe and no other, and each letter is beside its point.
// None is left out, unless the picture says so.
pub fn check_labels(drawn: Picture, expected: Expected, zoom: Int) {
  drawing = expected.drawing
  (lines, labels) = (drawing.dimensions(), labels_in(drawn).filter(label => not label.is_size()))
  lettered = drawing.places.keys().filter(point => symbol_at(point, drawing) is not none)
  for label in labels {
    under = lines.filter(
      line => label.is_across(
        place_of(line.low(), drawing, zoom),
        place_of(line.high(), drawing, zoom),
      )
    )
    is_number = under is [line] and label.is_true_of(line, expected, zoom)
    is_letter = lettered.any(
      point => label.text == expected.letter(point)
        and label.is_beside(place_of(point, drawing, zoom))
    )
    expect is_number or is_letter
  }

  lost_sizes = count_lost_sizes(drawn, expected, zoom)
  expect drawn.is_crowded() == (labels.size < lines.size + lettered.size or lost_sizes > 0)
}

fn Label.is_size(self) -> Bool { @text.starts_with("Ø") }

// Returns the square of the distance from the label to the line, in dots. A cell has 2 by 4.
fn Label.gap_to(self, line: Line, drawing: Drawing, zoom: Int) -> Int {
  (from, to) = (place_of(line.low(), drawing, zoom), place_of(line.high(), drawing, zoom))
  dots = 4 * (to.row - from.row).abs()
  var least = Int.max_value()
  for along in 0..=dots {
    x = 2 * from.column + 2 * (to.column - from.column) * along / dots
    y = 4 * from.row + 4 * (to.row - from.row) * along / dots
    (across, down) = (x - x.clamp(2 * @start.column, 2 * (@end() - 1)), y - 4 * @start.row)
    least = min(least, across * across + down * down)
  }

  least
}

// Each size is right beside one section, and further from all the others. It's that section's size,
// and is written once. A job with one size has none.
fn count_lost_sizes(drawn: Picture, expected: Expected, zoom: Int) -> Int {
  (drawing, labels) = (expected.drawing, labels_in(drawn))
  if expected.sizes().size < 2 {
    expect not labels.any(label => label.is_size())
    return 0
  }

  pieces = drawing.pieces()
  sections = pieces.map(piece => drawing.section_of(piece))
  var unlabeled = List<Set<Link>>()
  for section in sections { unlabeled.push_unique(section) }
  for label in labels.filter(label => label.is_size()) {
    gaps = pieces.map(piece => label.gap_to(piece, drawing, zoom))
    nearest = gaps.find_min_by(gap => gap) else panic("there's pipe")
    expect gaps[nearest] <= 4 * 4
    for at, gap in gaps {
      expect gap > gaps[nearest] or sections[at] == sections[nearest]
    }

    expect label.text == "Ø{expected.size_name(drawing.size_of(pieces[nearest]))}"
    expect not labels.any(other => other.start == Place { ..label.start, column: label.end() + 1 })
    _ = unlabeled.remove(unlabeled.find(sections[nearest]) else panic("it's labeled twice"))
  }

  unlabeled.size
}

// Each fitting, end or measured point can be seen, or else the sheet says what it is and where.
pub fn check_hidden_points(drawn: Picture, sheet: Str, expected: Expected) {
  drawing = expected.drawing
  lettered = drawing.places.keys().filter(point => symbol_at(point, drawing) is not none)
  notes = sheet.lines().filter(line => line.contains(" is hidden behind "))
  (seen, hidden) = (
    lettered.filter(point => not sheet.contains(" {expected.letter(point)} is hidden")),
    lettered.filter(point => sheet.contains(" {expected.letter(point)} is hidden")),
  )

  fronts = Map.of(seen, point => (place_of(point, drawing, 1), point))
  expect fronts.size == seen.size and notes.size == hidden.size
  for place, point in fronts { expect symbol_at(point, drawing) == drawn.cells[place].glyph }
  for point in hidden {
    kind = drawing.fitting_at(point)?.name
      else if drawing.is_stop(point) { "open end" } else { "point" }
    front = expected.letter(fronts[place_of(point, drawing, 1)])
    expect notes.has("The {kind} {expected.letter(point)} is hidden behind {front}.")
  }
}

fn do_overlap(one: Line, other: Line, drawing: Drawing) -> Bool {
  places = one.points.map(point => place_of(point, drawing, 1))
  one != other
    and one.axis == other.axis
    and other.points.count(point => places.has(place_of(point, drawing, 1))) > 1
}

// The sheet names each piece that shares a line with another, along with one that it does.
pub fn check_overlaps(sheet: Str, expected: Expected) {
  pieces = expected.drawing.pieces()
  pairs = sheet.lines()
    .filter(line => line.contains("along the same line"))
    .map(line => pieces.filter(piece => line.split_in(ascii_set(" ,")).has(expected.name(piece))))
  expect pairs.all(pair => pair is [one, other] and do_overlap(one, other, expected.drawing))
  for piece in pieces {
    expect pairs.any(pair => pair.has(piece))
      == pieces.any(other => do_overlap(piece, other, expected.drawing))
  }
}
