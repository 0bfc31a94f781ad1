// Reads the numbers off the printed sheet and the screen, and compares them with the model's.
import ./figures { Figures }
import ./fittings { Fitting }
import ./model { Drawing, Id, Line }
import ./pipes { Bore }

// What the model says about a job, in the words that she should see.
pub data Expected { drawing: Drawing, figures: Figures, is_metric: Bool }

const sixteenths = "0 1/16 1/8 3/16 1/4 5/16 3/8 7/16 1/2 9/16 5/8 11/16 3/4 13/16 7/8 15/16"

pub fn Expected.written(self, ticks: Int) -> Text {
  if @is_metric { return "{ticks / 10}.{ticks % 10}".trim_suffix(".0") }
  fraction = sixteenths.split(' ').get(ticks % 16) else panic("there are sixteen")
  "{ticks / 16} {fraction}".trim_suffix(" 0").trim_prefix("0 ")
}

fn Expected.with_unit(self, ticks: Int) -> Text {
  "{@written(ticks)} {if @is_metric { "mm" } else { "in" }}"
}

pub fn Expected.size_name(self, size: Bore) -> Str {
  names = if @is_metric { ["15", "22", "28"] } else { ["1/2", "3/4", "1"] }
  names[Int(size)]
}

fn Expected.kind_name(self) -> Str {
  if @is_metric { "mm copper" } else { "in threaded steel" }
}

pub fn Expected.sizes(self) -> List<Bore> {
  Set.of(@drawing.links.map(link => link.size)).keys().sorted_by(size => -Int(size))
}

// Returns a piece's name, with its size if there are several.
fn Expected.first_cells(self, piece: Line) -> List<Text> {
  if @sizes().size == 1 {
    [@name(piece)]
  } else {
    [@name(piece), @size_name(@drawing.size_of(piece))]
  }
}

pub fn Expected.letter(self, point: Id) -> Text {
  lettered = @drawing.places.keys()
    .filter(other => @drawing.is_stop(other) or @drawing.tapes.any(tape => tape.has(other)))
  at = lettered.find(point) else panic("the point has a letter")
  alphabet = "ABCDEFGHIJKLMNOPQRSTUVWXYZ".char_list()
  if at < 26 { "{alphabet[at]}" } else { "{alphabet[at / 26 - 1]}{alphabet[at % 26]}" }
}

// A line is named and read from the end that was drawn first.
fn Expected.ends(self, line: Line) -> [Id; 2] {
  is_low_first = @drawing.number(line.low()) < @drawing.number(line.high())
  if is_low_first { [line.low(), line.high()] } else { [line.high(), line.low()] }
}

pub fn Expected.name(self, line: Line) -> Text { @ends(line).map(end => @letter(end)).join("-") }

fn Expected.lengths(self, piece: Line) -> List<Int> { @drawing.lengths(piece, @figures) else [] }
fn Expected.couplings_in(self, piece: Line) -> Int { max(@lengths(piece).size - 1, 0) }

fn Expected.is_too_short(self, piece: Line) -> Bool {
  @drawing.length_of(piece) is some(centers) and centers < @drawing.least_centers(piece, @figures)
}

fn Expected.cant_be_made(self, piece: Line) -> Bool {
  @drawing.length_of(piece) is not none and not @is_too_short(piece) and @lengths(piece).is_empty()
}

fn Expected.centers_and_cut(self, piece: Line) -> (Text, Text) {
  centers = @drawing.length_of(piece) else return ("?", "?")
  if @is_too_short(piece) { return (@written(centers), "too short") }
  if @cant_be_made(piece) { return (@written(centers), "can't make") }

  var terms = List<Text>(), repeats = 0
  lengths = @lengths(piece)
  for at, length in lengths {
    repeats += 1
    if lengths.get(at + 1) == length { continue }
    terms.push("{repeats} × {@written(length)}".trim_prefix("1 × "))
    repeats = 0
  }

  (@written(centers), terms.join(" + "))
}

fn Expected.cut_row(self, piece: Line) -> List<Text> {
  ends = @ends(piece)
  way = if ends[0] == piece.low() { piece.axis.forward } else { piece.axis.forward.opposite }
  less = ends.map(end => {
    room = @written(@drawing.room_taken(end, piece, @figures))
    "{room} {@drawing.fitting_at(end)?.name else "open"}"
  })

  (centers, cut) = @centers_and_cut(piece)
  @first_cells(piece) + ["{way.name}", centers, less[0], less[1], cut]
}

fn Expected.problems(self) -> List<Text> {
  var lines = List<Text>()
  for line in @drawing.dimensions() {
    if @drawing.length_of(line) is none { lines.push("Measure {@name(line)}.") }
  }

  for piece in @drawing.pieces() {
    if @cant_be_made(piece) {
      lines.push(
        "{@name(piece)} can't be made up from stock: a length would be too short for its fittings."
      )
    }

    if not @is_too_short(piece) { continue }
    least = @with_unit(@drawing.least_centers(piece, @figures))
    lines.push("{@name(piece)} is too short for its fittings, which need {least} between centers.")
  }

  for (one, other) in @drawing.meetings() {
    lines.push("{@name(one)} and {@name(other)} would meet, but aren't joined.")
  }

  lines
}

fn Expected.other_measurements(self) -> List<Text> {
  shown = @drawing.dimensions().map(line => (line.low(), line.high(), line.axis))
  @drawing.tapes
    .filter(tape => not shown.has((tape.low, tape.high, tape.axis)))
    .map(
      tape => "{@letter(tape.low)} to {@letter(tape.high)}: {@written(tape.length)} {tape.axis.forward.name}"
    )
}

fn counted(count: Int, fitting: Fitting) -> Text {
  "{count} {fitting.name}{if count > 1 { "s" } else { "" }}"
}

fn Expected.fittings(self) -> List<Text> {
  var lines = List<Text>()
  for fitting in Fitting.all {
    count = @drawing.places.count((point, _) => @drawing.fitting_at(point) == fitting)
      + if fitting == :coupling { @drawing.pieces().sum(piece => @couplings_in(piece)) } else { 0 }
    if count > 0 { lines.push(counted(count, fitting)) }
  }

  lines
}

// A fitting's first and last sizes are a tee's run and branch, or a reducer's larger and smaller.
data Item { fitting: Fitting, first: Bore, last: Bore }

// With `for_figures`, a piece that can't be made has a coupling too.
fn Expected.items(self, for_figures: Bool = false) -> Map<Item, Int> {
  var items = List<Item>(), counts = Map<Item, Int>()
  for point, _ in @drawing.places {
    (fitting, sizes) = (@drawing.fitting_at(point) else continue, @drawing.sizes_at(point))
    items.push(Item { fitting, first: sizes[0], last: sizes[sizes.size - 1] })
  }

  for piece in @drawing.pieces() {
    size = @drawing.size_of(piece)
    count = @couplings_in(piece) + Int(for_figures and @cant_be_made(piece))
    items.grow_by(count, Item { fitting: :coupling, first: size, last: size })
  }

  for item in items.sorted_by(item => (Int(item.fitting), -Int(item.first), -Int(item.last))) {
    counts.increment(item)
  }

  counts
}

fn Expected.sizes_of(self, item: Item) -> Text {
  (first, last) = (@size_name(item.first), @size_name(item.last))
  match item.fitting {
    :reducer => "{first} to {last}"
    :tee if first != last => "{first} with {last} branch"
    else => first
  }
}

fn Expected.supplies(self) -> List<Text> {
  var lines = @items().map((item, count) => "{counted(count, item.fitting)}, {@sizes_of(item)}")
  if @sizes().size == 1 { lines = @fittings() }
  for size in @sizes() {
    pieces = @drawing.pieces().filter(piece => @drawing.size_of(piece) == size)
    total = @with_unit(pieces.sum(piece => @lengths(piece).sum()))
    has_every_cut = pieces.all(piece => not @lengths(piece).is_empty())
    extra = if has_every_cut { "waste" } else { "the pieces that aren't ready" }
    lines.push("{total} of {@size_name(size)} {@kind_name()} pipe, plus {extra}")
  }

  lines
}

// Returns the lines under a title, or no lines if the sheet doesn't have it.
pub fn section(sheet: Str, title: Str) -> List<Text> {
  part = sheet.split_text("\n\n").first_where(part => part.starts_with(title)) else return []
  part.lines()[1..].map(line => "{line.trim()}")
}

pub fn cells(row: Str) -> List<Text> {
  row.split_text("  ").map(cell => "{cell.trim()}").filter(cell => not cell.is_empty())
}

pub fn Expected.check_sheet(self, sheet: Str) {
  pieces = @drawing.pieces()
  if pieces.is_empty() {
    expect sheet == "Nothing has been drawn.\n"
    return
  }

  names = @sizes().map(size => @size_name(size)).join(" ")
  heading = sheet.lines()[0].replace(",", "").replace(" and ", " ")
  expect heading.starts_with("PIPE SKETCH: {names} {@kind_name()}.")
  expect sheet.contains("Lengths in {if @is_metric { "millimeters" } else { "inches" }}.")
  expect section(sheet, "NOT READY") == @problems()
  expect section(sheet, "ALSO MEASURED") == @other_measurements()
  expect section(sheet, "CUT LIST")[1..].map(row => cells(row))
    == pieces.map(piece => @cut_row(piece))
  expect section(sheet, "FROM THE VAN") == @supplies()

  expect section(sheet, "ALLOWANCES USED") == @allowances()
}

fn Expected.allowances(self) -> List<Text> {
  var lines = List<(Text, Text)>()
  for size in @sizes() {
    (own, all) = (Int(size), @figures)
    lines.push(
      (
        "{@size_name(size)}",
        "elbow {@written(all.elbows[own])}, {@tee_figures(own, own)}, valve {@written(all.valves[own])}, socket depth {@written(all.sockets[own])}",
      )
    )
  }

  for item, _ in @items(for_figures: true) {
    (first, last) = (Int(item.first), Int(item.last))
    figures = match item.fitting {
      :tee if first != last => @tee_figures(first, last)
      :coupling => "coupling {@written(@figures.couplings[first])}"
      :reducer => "reducer {@written(@figures.reducers[3 - first - last])}"
      else => continue
    }

    lines.push((@sizes_of(item), figures))
  }

  var all =
    lines.map(((sizes, figures)) => if @sizes().size == 1 { figures } else { "{sizes}: {figures}" })
  if @drawing.stock_length != 0 { all.push("stock length {@written(@drawing.stock_length)}") }
  all
}

fn Expected.tee_figures(self, run: Int, branch: Int) -> Text {
  "tee run {@written(@figures.tee_runs[run][branch])}, tee branch {@written(@figures.tee_branches[run][branch])}"
}

// The screen says that all is well only of a job that's ready, and otherwise names its first
// problem. It has to be wide enough for that, and she mustn't be in the middle of a measurement.
pub fn Expected.check_verdict(self, screen: Str) {
  problems = @problems()
  is_ready = problems.is_empty() and not @drawing.links.is_empty()
  expect screen.contains("Every distance is known") == is_ready
  if problems.first() is some(first) and not first.starts_with("Measure") {
    expect screen.contains(first)
  } else {
    expect not screen.contains("would meet")
  }
}

// The screen has to be tall enough for every piece.
pub fn Expected.check_sidebar(self, screen: Str) {
  rows = screen.lines()
    .filter_map(line => line.split_text("│").get(1))
    .map(row => "{row}".words().list().join(" "))
  for at, piece in @drawing.pieces() {
    (centers, cut) = @centers_and_cut(piece)
    count = @lengths(piece).size
    shown: Text = if count > 1 { "{count} lengths" } else { cut }
    expect rows[at + 1] == "{@first_cells(piece).join(" ")} {centers} {shown}"
  }

  // The newest measurements and the fittings come below the pieces, and may be wrapped.
  rest = rows[@drawing.pieces().size + 1..].filter(row => not row.is_empty()).join(" ")
  others = @other_measurements()
  expect others.count(line => rest.contains(line)) >= min(others.size, 4)
  expect rest.contains(@fittings().join(", "))
}
