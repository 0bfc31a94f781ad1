// Draws a plan as characters, for the screen and for the printed sheet.
//
// Pipes are made of braille patterns, which divide a character's cell into 2 by 4 square dots.
//
// Points have letters. A distance is *named* if it has those of its ends, as in A-D 2000.
import ./compass { Axis }
import ./fittings { Joint }
import ./grid { Spot }
import ./plan { Dimension, Plan }
import ./run { Span }
import ./sections

// A step east or north covers this many cells, and a step up covers twice the rows.
pub const step_columns = 8
pub const step_rows = 2

pub const max_zoom = 3

// Pipe stops this many dots short of another that it passes behind.
const crossing_gap = 5

// A size is written at most this many cells to the side of its pipe, or on the next row.
const size_reach = 2

const braille_blank = 0x2800
const braille_bits: [[u8; 2]; 4] = [[0x01, 0x08], [0x02, 0x10], [0x04, 0x20], [0x40, 0x80]]

pub type Ink =
  | pipe
  | highlighted
  | symbol
  | letter
  | size
  | measured
  | deduced
  | missing
  | too_short

pub data Place { column: Int, row: Int }

fn Place.right(self, cells: Int) -> Place { Place { ..self, column: @column + cells } }

fn Place.of_dot(x: Int, y: Int) -> Place { Place { column: x.floor_div(2), row: y.floor_div(4) } }

pub data Cell { glyph: Char, ink: Ink }

// This is the pipe in one cell. `dimension` and `section` say whose it is, and each is none if the
// cell has pipe of several.
data PipeCell { pattern: u8 = 0, is_highlighted: Bool = false, dimension: Size?, section: Size? }

type Labels = letters | distances | distances_without_names | sizes

pub type Picture {
  pub readonly cells: Map<Place, Cell> = Map(),
  // This counts the labels that were left out, because they would have covered something.
  pub readonly lost_labels: Size = 0,
  zoom: Int,
  pipes: Map<Place, PipeCell> = Map(),  // This keeps the cells that have since been covered.
}

// Pipe between the `highlighted` points stands out.
pub fn Picture.of(plan: Plan, highlighted: [Size] = [], zoom: Int = 1) -> Picture {
  Picture.with_labels(plan, highlighted, zoom, label_order(plan, zoom))
}

// Distances usually get first choice. But a named one can take every place beside a point, however
// long the pipes are, so at the largest size it gives way.
fn label_order(plan: Plan, zoom: Int) -> [Labels; 3] {
  if zoom == max_zoom and has_named_distances(plan) {
    [:letters, :distances, :sizes]
  } else {
    [:distances, :letters, :sizes]
  }
}

// Counts the labels that would be left out if no distance were named. That picture would be
// misread, so it never leaves this function.
pub fn lost_labels_without_names(plan: Plan, zoom: Int) -> Size {
  Picture.with_labels(plan, [], zoom, [:distances_without_names, :letters, :sizes]).lost_labels
}

// Each kind of label gets the places that those before it have left.
fn Picture.with_labels(plan: Plan, highlighted: [Size], zoom: Int, order: [Labels]) -> Picture {
  var picture = Picture { zoom }
  (section_of, in_front) = (sections.of(plan.run), points_in_front(plan))
  picture.draw_pipes(plan, section_of, in_front, Set.of(highlighted))
  picture.draw_symbols(plan, in_front)
  for labels in order {
    match labels {
      :letters => picture.label_points(plan)
      :distances => picture.label_dimensions(plan, dimension => needs_name(dimension, plan))
      :distances_without_names => picture.label_dimensions(plan, _ => false)
      :sizes => if plan.has_several_sizes() { picture.label_sections(plan, section_of) }
    }
  }

  picture
}

// No zoom separates pipes that are drawn on top of each other, so then the smallest will do.
pub fn Picture.enlarged_to_fit(plan: Plan) -> Picture {
  for zoom in 1..=max_zoom {
    drawn = Picture.of(plan, zoom: zoom)
    if not drawn.is_crowded() { return drawn }
  }

  Picture.of(plan)
}

pub fn Picture.is_crowded(self) -> Bool { @lost_labels > 0 }

pub table symbol(joint: Joint) -> Char {
  :open_end         => '○'
  :straight         => '+'
  :valve            => '⋈'
  :coupling         => '■'
  :elbow or :tee(_) => '●'
}

pub fn Picture.place_of(self, plan: Plan, point: Size) -> Place {
  spot = plan.positions[point].spot()
  Place { column: spot.right * step_columns * @zoom, row: spot.down * step_rows * @zoom }
}

// Picks one point for each spot: one with a letter if there is one, or else the nearest to the eye.
fn points_in_front(plan: Plan) -> Set<Size> {
  var front = Map<Spot, Size>()
  for point, position in plan.positions {
    edit best = front.get_or_insert(position.spot(), point)
    if prominence(plan, point) > prominence(plan, best) { best = point }
  }

  Set.of(front.values())
}

fn prominence(plan: Plan, point: Size) -> (Bool, Int) {
  (plan.letters.has(point), plan.positions[point].up)
}

// Returns each point that has a letter but can't be seen, with the one that's in front of it.
pub fn hidden_points(plan: Plan) -> List<(Size, Size)> {
  fronts = Map.of(points_in_front(plan).keys(), point => (plan.positions[point].spot(), point))
  plan.letters.keys()
    .map(point => (point, fronts[plan.positions[point].spot()]))
    .filter(((point, front)) => point != front)
}

// Returns each piece that's drawn along the same line as an earlier one, with that one.
pub fn overlaps(plan: Plan) -> List<(Span, Span)> {
  var first_drawn = Map<(Spot, Axis), Span>(), found = List<(Span, Span)>()
  for piece in plan.run.pieces {
    for point in piece.points(plan.job.sketch)[1..] {
      first = first_drawn.get_or_insert((plan.positions[point].spot(), piece.axis), piece)
      if first != piece { found.push_unique((piece, first)) }
    }
  }

  found
}

fn Picture.draw_pipes(
  edit self,
  plan: Plan,
  section_of: [Size],
  in_front: Set<Size>,
  highlighted: Set<Size>,
) {
  for at, dimension in plan.dimensions {
    section = section_of[dimension.piece]
    for step in 1..dimension.points.size {
      (low, high) = (dimension.points[step - 1], dimension.points[step])
      is_highlighted = highlighted.has(low) and highlighted.has(high)
      for (x, y) in @dots_between(plan, low, high, in_front) {
        edit pipe = @pipes.get_or_insert(Place.of_dot(x, y), PipeCell { dimension: at, section })
        pipe.pattern |= braille_bits[y.floor_mod(4)][x.floor_mod(2)]
        if is_highlighted { pipe.is_highlighted = true }
        if pipe.dimension != at { pipe.dimension = none }
        if pipe.section != section { pipe.section = none }
      }
    }
  }

  for place, pipe in @pipes {
    glyph = Char.of(braille_blank + u32(pipe.pattern)) else panic("every braille pattern is a Char")
    @cells[place] = Cell { glyph, ink: if pipe.is_highlighted { :highlighted } else { :pipe } }
  }
}

// Returns the dots of a line that's two dots thick.
fn Picture.dots_between(
  self,
  plan: Plan,
  low: Size,
  high: Size,
  in_front: Set<Size>,
) -> List<(Int, Int)> {
  (from, to) = (@place_of(plan, low), @place_of(plan, high))
  (across, down) = ((to.column - from.column) * 2, (to.row - from.row) * 4)
  length = max(across.abs(), down.abs())
  first = if in_front.has(low) { 0 } else { crossing_gap }
  last = if in_front.has(high) { length } else { length - crossing_gap }

  var dots = List<(Int, Int)>()
  for along in first..=last {
    x = from.column * 2 + across * along / length
    y = from.row * 4 + 1 + (down * along + length / 2).floor_div(length)
    dots.extend([(x, y), if across == 0 { (x + 1, y) } else { (x, y + 1) }])
  }

  dots
}

fn Picture.draw_symbols(edit self, plan: Plan, in_front: Set<Size>) {
  for point, _ in plan.letters {
    if not in_front.has(point) { continue }
    place = @place_of(plan, point)
    @cells[place] = Cell { glyph: symbol(plan.run.joints[point]), ink: :symbol }
  }
}

fn Picture.label_points(edit self, plan: Plan) {
  for point, letter in plan.letters { @label_point(@place_of(plan, point), letter) }
}

fn Picture.label_point(edit self, at: Place, letter: Str) {
  (left, right) = (-1 - letter.size, 2)
  offsets = [(0, -1), (0, 1), (left, 0), (right, 0), (right, 1), (left, 1), (right, -1), (left, -1)]
  starts = offsets.map(((across, down)) => Place { column: at.column + across, row: at.row + down })
  @label(letter, :letter, starts, owner: none)
}

// A number alone would be read as the distance to a + that its pipe runs through.
fn needs_name(dimension: Dimension, plan: Plan) -> Bool {
  between = dimension.points[1..dimension.points.size - 1]
  dimension.reading != :missing and between.any(point => plan.letters.has(point))
}

pub fn has_named_distances(plan: Plan) -> Bool {
  plan.dimensions.any(dimension => needs_name(dimension, plan))
}

fn Picture.label_dimensions(edit self, plan: Plan, is_named: fn(Dimension) -> Bool) {
  for at, dimension in plan.dimensions { @label_dimension(plan, at, is_named(dimension)) }
}

// The number is written across its own pipe, so it can't be taken for another's. It goes as near to
// the middle as there's room, and never on a row where the pen could hide a digit.
fn Picture.label_dimension(edit self, plan: Plan, at: Size, is_named: Bool) {
  dimension = plan.dimensions[at]
  (number, ink): (Text, Ink) = match dimension.reading {
    :measured(length) => (plan.unit().format(length), :measured)
    :deduced(length) => ("({plan.unit().format(length)})", :deduced)
    :missing => ("?", :missing)
  }

  text = if is_named { "{plan.name_of(dimension.span)} {number}" } else { number }
  var starts = List<Place>()
  for place in @middle_first(plan, dimension) {
    for before in List.filled_by(text.size, i => i).sorted_by(i => (2 * i + 1 - text.size).abs()) {
      starts.push(place.right(-before))
    }
  }

  is_too_short = plan.pieces[dimension.piece].cut is :too_short(_, _) | :cant_make(_)
  @label(text, if is_too_short { :too_short } else { ink }, starts, owner: at)
}

// Returns where the pipe crosses each row that isn't a point's, starting from its middle.
fn Picture.middle_first(self, plan: Plan, dimension: Dimension) -> List<Place> {
  (from, to) = (@place_of(plan, dimension.span.low), @place_of(plan, dimension.span.high))
  rows = (to.row - from.row).abs()
  rows_per_step = rows / (dimension.points.size - 1)
  List
    .filled_by(rows, i => i)
    .filter(along => along % rows_per_step != 0)
    .sorted_by(along => (2 * along - rows).abs())
    .map(along => Place {
      column: from.column + (to.column - from.column) * along / rows,
      row: from.row + (to.row - from.row) * along / rows,
    })
}

// Writes each section's size beside it, once.
fn Picture.label_sections(edit self, plan: Plan, section_of: [Size]) {
  var waiting = Set.of(section_of)
  for dimension in plan.dimensions {
    section = section_of[dimension.piece]
    if not waiting.has(section) { continue }
    text = "Ø{plan.kind().size_name(plan.pieces[section].bore)}"
    width = text.char_count()
    start = @middle_first(plan, dimension)
        .flat_map(place => starts_beside(place, width))
        .first_where(place => @has_room_for_size(place, width, section))
      else continue
    @write(text, :size, copy start)
    _ = waiting.swap_remove(section)
  }

  @lost_labels += waiting.size
}

fn starts_beside(pipe: Place, width: Int) -> List<Place> {
  (left, right) = (1 - width - size_reach, size_reach)
  [(0, -1), (1 - width, -1), (0, 1), (1 - width, 1), (right, 0), (left, 0)].map(
    ((across, down)) => Place { column: pipe.column + across, row: pipe.row + down }
  )
}

// No other section's pipe may be as near as its own. It also keeps well clear of other labels, or
// Ø1 and a distance of 3/4 would read as one size.
fn Picture.has_room_for_size(self, start: Place, width: Int, section: Size) -> Bool {
  for across in -size_reach..width + size_reach {
    place = start.right(across)
    if @has_label(place) { return false }
    for row in place.row - 1..=place.row + 1 {
      if @pipes.get(Place { ..place, row }) is some(pipe) and pipe.section != section {
        return false
      }
    }
  }

  @has_room(start, width, owner: none)
}

// Writes ASCII text at the first start where it fits.
fn Picture.label(edit self, text: Str, ink: Ink, starts: [Place], owner: Size?) {
  start = starts.first_where(place => @has_room(place, text.size, owner)) else {
    @lost_labels += 1
    return
  }

  @write(text, ink, start)
}

fn Picture.write(edit self, text: Str, ink: Ink, start: Place) {
  for across, glyph in text.char_list() { @cells[start.right(across)] = Cell { glyph, ink } }
}

// A label may cover only its owner's pipe. It may not touch another, or they'd read as one number.
fn Picture.has_room(self, start: Place, width: Int, owner: Size?) -> Bool {
  for across in 0..width {
    place = start.right(across)
    cell = @cells.get(place) else continue
    is_pipe = cell.ink is :pipe | :highlighted
    if owner is none or not is_pipe or @pipes[place].dimension != owner { return false }
  }

  not @has_label(start.right(-1)) and not @has_label(start.right(width))
}

fn Picture.has_label(self, place: Place) -> Bool {
  @cells.get(place) is some(cell) and cell.ink is not (:pipe | :highlighted | :symbol)
}

// Returns whether a label at this place goes on into the next cell to its left (-1) or right (1).
pub fn Picture.continues_label(self, place: Place, side: Int) -> Bool {
  @has_label(place) and @has_label(place.right(side))
}

// Returns the top left and bottom right cells.
pub fn Picture.corners(self) -> (Place, Place) {
  var first = Place { column: Int.max_value(), row: Int.max_value() }
  var last = Place { column: Int.min_value(), row: Int.min_value() }
  for place, _ in @cells {
    first = Place { column: min(first.column, place.column), row: min(first.row, place.row) }
    last = Place { column: max(last.column, place.column), row: max(last.row, place.row) }
  }

  (first, last)
}

pub fn Picture.text(self) -> Text {
  (first, _) = @corners()
  var text = "", at = copy first
  for place in @cells.keys().sorted_by(place => (place.row, place.column)) {
    if place.row > at.row {
      text.add("\n".repeat(place.row - at.row))
      at.column = first.column
    }

    text.add(" ".repeat(place.column - at.column))
    text.push_char(@cells[place].glyph)
    at = Place { column: place.column + 1, row: place.row }
  }

  text
}
