// Draws a plan as characters, for the screen and for the printed sheet.
//
// Pipes are made of braille patterns, which divide a character's cell into 2 by 4 square dots.
import ./fittings { Joint }
import ./grid { Spot }
import ./plan { Plan }
import ./sketch { Step }

// A step east or north covers this many cells, and a step up covers twice the rows.
pub const step_columns = 6
pub const step_rows = 2

// Pipe stops this many dots short of another that it passes behind.
const crossing_gap = 5

const braille_blank = 0x2800
const braille_bits: [[u8; 2]; 4] = [[0x01, 0x08], [0x02, 0x10], [0x04, 0x20], [0x40, 0x80]]

pub type Ink = pipe | selected | symbol

pub data Place { column: Int, row: Int }
pub data Cell { glyph: Char, ink: Ink }

pub type Picture { pub readonly cells: Map<Place, Cell> = Map(), zoom: Int }

// Steps that have both ends in `selected` are highlighted.
pub fn Picture.of(plan: Plan, selected: [Size] = [], zoom: Int = 1) -> Picture {
  var picture = Picture { zoom }
  in_front = points_in_front(plan)
  picture.draw_pipes(plan, in_front, Set.of(selected))
  for point, _ in plan.letters {
    if in_front.has(point) {
      glyph = symbol(plan.run.joints[point])
      picture.cells[picture.place_of(plan, point)] = Cell { glyph, ink: :symbol }
    }
  }

  picture
}

pub table symbol(joint: Joint) -> Char {
  :open_end         => '○'
  :straight         => '+'
  :valve            => '⋈'
  :elbow or :tee(_) => '●'
}

pub fn Picture.place_of(self, plan: Plan, point: Size) -> Place {
  spot = plan.positions[point].spot()
  Place { column: spot.right * step_columns * @zoom, row: spot.down * step_rows * @zoom }
}

// Picks one point for each spot: one with a letter if there is one, or else the nearest to the eye.
fn points_in_front(plan: Plan) -> Set<Size> {
  var front = Map<Spot, Size>()
  for point, position in plan.positions {
    edit best = front.get_or_insert(position.spot(), point)
    if prominence(plan, point) > prominence(plan, best) { best = point }
  }

  Set.of(front.values())
}

fn prominence(plan: Plan, point: Size) -> (Bool, Int) {
  (plan.letters.has(point), plan.positions[point].up)
}

fn Picture.draw_pipes(edit self, plan: Plan, in_front: Set<Size>, selected: Set<Size>) {
  var patterns = Map<Place, u8>(), highlighted = Set<Place>()
  for step in plan.job.sketch.steps {
    for (x, y) in @dots_of(plan, step, in_front) {
      place = Place { column: x.floor_div(2), row: y.floor_div(4) }
      patterns.get_or_insert(place, 0) |= braille_bits[y.floor_mod(4)][x.floor_mod(2)]
      if selected.has(step.low) and selected.has(step.high) { highlighted.add(place) }
    }
  }

  for place, pattern in patterns {
    glyph = Char.of(braille_blank + u32(pattern)) else panic("every braille pattern is a Char")
    @cells[place] = Cell { glyph, ink: if highlighted.has(place) { :selected } else { :pipe } }
  }
}

// Returns the dots of a line that's two dots thick.
fn Picture.dots_of(self, plan: Plan, step: Step, in_front: Set<Size>) -> List<(Int, Int)> {
  (from, to) = (@place_of(plan, step.low), @place_of(plan, step.high))
  (across, down) = ((to.column - from.column) * 2, (to.row - from.row) * 4)
  length = max(across.abs(), down.abs())
  first = if in_front.has(step.low) { 0 } else { crossing_gap }
  last = if in_front.has(step.high) { length } else { length - crossing_gap }

  var dots = List<(Int, Int)>()
  for along in first..=last {
    x = from.column * 2 + across * along / length
    y = from.row * 4 + 1 + (down * along + length / 2).floor_div(length)
    dots.extend([(x, y), if across == 0 { (x + 1, y) } else { (x, y + 1) }])
  }

  dots
}

// Returns the top left and bottom right cells.
pub fn Picture.corners(self) -> (Place, Place) {
  var first = Place { column: Int.max_value(), row: Int.max_value() }
  var last = Place { column: Int.min_value(), row: Int.min_value() }
  for place, _ in @cells {
    first = Place { column: min(first.column, place.column), row: min(first.row, place.row) }
    last = Place { column: max(last.column, place.column), row: max(last.row, place.row) }
  }

  (first, last)
}

pub fn Picture.text(self) -> Text {
  (first, _) = @corners()
  var text = "", at = copy first
  for place in @cells.keys().sorted_by(place => (place.row, place.column)) {
    if place.row > at.row {
      text.add("\n".repeat(place.row - at.row))
      at.column = first.column
    }

    text.add(" ".repeat(place.column - at.column))
    text.push_char(@cells[place].glyph)
    at = Place { column: place.column + 1, row: place.row }
  }

  text
}
