// Reads the numbers off the printed sheet and the screen, and compares them with the model's.
import ./fittings { Fitting }
import ./model { Drawing, Id, Line }
import ./pipes { Bore }
import ./stock { Stock }

// What the model says about a job, in the words that she should see.
pub data Expected { drawing: Drawing, figures: Stock, is_metric: Bool }

const sixteenths = "0 1/16 1/8 3/16 1/4 5/16 3/8 7/16 1/2 9/16 5/8 11/16 3/4 13/16 7/8 15/16"

pub fn Expected.written(self, ticks: Int) -> Text {
  if @is_metric { return "{ticks / 10}.{ticks % 10}".trim_suffix(".0") }
  fraction = sixteenths.split(' ').get(ticks % 16) else panic("there are sixteen")
  "{ticks / 16} {fraction}".trim_suffix(" 0").trim_prefix("0 ")
}

fn Expected.with_unit(self, ticks: Int) -> Text {
  "{@written(ticks)} {if @is_metric { "mm" } else { "in" }}"
}

pub fn Expected.size_name(self, size: Bore) -> Str {
  names = if @is_metric { ["15", "22", "28"] } else { ["1/2", "3/4", "1"] }
  names[Int(size)]
}

fn Expected.kind_name(self) -> Str {
  if @is_metric { "mm copper" } else { "in threaded steel" }
}

pub fn Expected.sizes(self) -> List<Bore> {
  Set.of(@drawing.links.map(link => link.size)).keys().sorted_by(size => -Int(size))
}

// Returns a piece's name, with its size if there are several.
fn Expected.first_cells(self, piece: Line) -> List<Text> {
  if @sizes().size == 1 {
    [@name(piece)]
  } else {
    [@name(piece), @size_name(@drawing.size_of(piece))]
  }
}

pub fn Expected.letter(self, point: Id) -> Text {
  lettered = @drawing.places.keys()
    .filter(other => @drawing.is_stop(other) or @drawing.tapes.any(tape => tape.has(other)))
  at = lettered.find(point) else panic("the point has a letter")
  alphabet = "ABCDEFGHIJKLMNOPQRSTUVWXYZ".char_list()
  if at < 26 { "{alphabet[at]}" } else { "{alphabet[at / 26 - 1]}{alphabet[at % 26]}" }
}

// A line is named and read from the end that was drawn first.
fn Expected.ends(self, line: Line) -> [Id; 2] {
  is_low_first = @drawing.number(line.low()) < @drawing.number(line.high())
  if is_low_first { [line.low(), line.high()] } else { [line.high(), line.low()] }
}

pub fn Expected.name(self, line: Line) -> Text { @ends(line).map(end => @letter(end)).join("-") }

fn Expected.cut(self, piece: Line) -> Int? {
  centers = try @drawing.length_of(piece)
  if centers < @drawing.least_centers(piece, @figures) { return none }
  centers - @ends(piece).sum(end => @drawing.room_taken(end, piece, @figures))
}

fn Expected.centers_and_cut(self, piece: Line) -> (Text, Text) {
  centers = @drawing.length_of(piece) else return ("?", "?")
  cut = @cut(piece) else return (@written(centers), "too short")
  (@written(centers), @written(cut))
}

fn Expected.cut_row(self, piece: Line) -> List<Text> {
  ends = @ends(piece)
  way = if ends[0] == piece.low() { piece.axis.forward } else { piece.axis.forward.opposite }
  less = ends.map(end => {
    room = @written(@drawing.room_taken(end, piece, @figures))
    "{room} {@drawing.fitting_at(end)?.name else "open"}"
  })

  (centers, cut) = @centers_and_cut(piece)
  @first_cells(piece) + ["{way.name}", centers, less[0], less[1], cut]
}

fn Expected.problems(self) -> List<Text> {
  var lines = List<Text>()
  for line in @drawing.dimensions() {
    if @drawing.length_of(line) is none { lines.push("Measure {@name(line)}.") }
  }

  for piece in @drawing.pieces() {
    if @drawing.length_of(piece) is none or @cut(piece) is not none { continue }
    least = @with_unit(@drawing.least_centers(piece, @figures))
    lines.push("{@name(piece)} is too short for its fittings, which need {least} between centers.")
  }

  for (one, other) in @drawing.meetings() {
    lines.push("{@name(one)} and {@name(other)} would meet, but aren't joined.")
  }

  lines
}

fn Expected.other_measurements(self) -> List<Text> {
  shown = @drawing.dimensions().map(line => (line.low(), line.high(), line.axis))
  @drawing.tapes
    .filter(tape => not shown.has((tape.low, tape.high, tape.axis)))
    .map(
      tape => "{@letter(tape.low)} to {@letter(tape.high)}: {@written(tape.length)} {tape.axis.forward.name}"
    )
}

fn counted(count: Int, fitting: Fitting) -> Text {
  "{count} {fitting.name}{if count > 1 { "s" } else { "" }}"
}

fn Expected.fittings(self) -> List<Text> {
  var lines = List<Text>()
  for fitting in Fitting.all {
    count = @drawing.places.count((point, _) => @drawing.fitting_at(point) == fitting)
    if count > 0 { lines.push(counted(count, fitting)) }
  }

  lines
}

// A fitting's first and last sizes are a tee's run and branch, or a reducer's larger and smaller.
data Item { fitting: Fitting, first: Bore, last: Bore }

fn Expected.items(self) -> Map<Item, Int> {
  var items = List<Item>(), counts = Map<Item, Int>()
  for point, _ in @drawing.places {
    (fitting, sizes) = (@drawing.fitting_at(point) else continue, @drawing.sizes_at(point))
    items.push(Item { fitting, first: sizes[0], last: sizes[sizes.size - 1] })
  }

  for item in items.sorted_by(item => (Int(item.fitting), -Int(item.first), -Int(item.last))) {
    counts.increment(item)
  }

  counts
}

fn Expected.sizes_of(self, item: Item) -> Text {
  (first, last) = (@size_name(item.first), @size_name(item.last))
  match item.fitting {
    :reducer => "{first} to {last}"
    :tee if first != last => "{first} with {last} branch"
    else => first
  }
}

fn Expected.supplies(self) -> List<Text> {
  var lines = @items().map((item, count) => "{counted(count, item.fitting)}, {@sizes_of(item)}")
  if @sizes().size == 1 { lines = @fittings() }
  for size in @sizes() {
    pieces = @drawing.pieces().filter(piece => @drawing.size_of(piece) == size)
    total = @with_unit(pieces.sum(piece => @cut(piece) else 0))
    has_every_cut = pieces.all(piece => @cut(piece) is not none)
    extra = if has_every_cut { "waste" } else { "the pieces that aren't ready" }
    lines.push("{total} of {@size_name(size)} {@kind_name()} pipe, plus {extra}")
  }

  lines
}

// Returns the lines under a title, or no lines if the sheet doesn't have it.
pub fn section(sheet: Str, title: Str) -> List<Text> {
  part = sheet.split_text("\n\n").first_where(part => part.starts_with(title)) else return []
  part.lines()[1..].map(line => "{line.trim()}")
}

pub fn cells(row: Str) -> List<Text> {
  row.split_text("  ").map(cell => "{cell.trim()}").filter(cell => not cell.is_empty())
}

pub fn Expected.check_sheet(self, sheet: Str) {
  pieces = @drawing.pieces()
  if pieces.is_empty() {
    expect sheet == "Nothing has been drawn.\n"
    return
  }

  names = @sizes().map(size => @size_name(size)).join(" ")
  heading = sheet.lines()[0].replace(",", "").replace(" and ", " ")
  expect heading.starts_with("PIPE SKETCH: {names} {@kind_name()}.")
  expect sheet.contains("Lengths in {if @is_metric { "millimeters" } else { "inches" }}.")
  expect section(sheet, "NOT READY") == @problems()
  expect section(sheet, "ALSO MEASURED") == @other_measurements()
  expect section(sheet, "CUT LIST")[1..].map(row => cells(row))
    == pieces.map(piece => @cut_row(piece))
  expect section(sheet, "FROM THE VAN") == @supplies()

  expect section(sheet, "ALLOWANCES USED") == @allowances()
}

fn Expected.allowances(self) -> List<Text> {
  var lines = List<(Text, Text)>()
  for size in @sizes() {
    (own, all) = (Int(size), @figures)
    lines.push(
      (
        "{@size_name(size)}",
        "elbow {@written(all.elbows[own])}, {@tee_figures(own, own)}, valve {@written(all.valves[own])}, socket depth {@written(all.sockets[own])}",
      )
    )
  }

  for item, _ in @items() {
    (first, last) = (Int(item.first), Int(item.last))
    figures = match item.fitting {
      :tee if first != last => @tee_figures(first, last)
      :coupling => "coupling {@written(@figures.couplings[first])}"
      :reducer => "reducer {@written(@figures.reducers[3 - first - last])}"
      else => continue
    }

    lines.push((@sizes_of(item), figures))
  }

  lines.map(((sizes, figures)) => if @sizes().size == 1 { figures } else { "{sizes}: {figures}" })
}

fn Expected.tee_figures(self, run: Int, branch: Int) -> Text {
  "tee run {@written(@figures.tee_runs[run][branch])}, tee branch {@written(@figures.tee_branches[run][branch])}"
}

// The screen says that all is well only of a job that's ready, and otherwise names its first
// problem. It has to be wide enough for that, and she mustn't be in the middle of a measurement.
pub fn Expected.check_verdict(self, screen: Str) {
  problems = @problems()
  is_ready = problems.is_empty() and not @drawing.links.is_empty()
  expect screen.contains("Every distance is known") == is_ready
  if problems.first() is some(first) and not first.starts_with("Measure") {
    expect screen.contains(first)
  } else {
    expect not screen.contains("would meet")
  }
}

// The screen has to be tall enough for every piece.
pub fn Expected.check_sidebar(self, screen: Str) {
  rows = screen.lines()
    .filter_map(line => line.split_text("│").get(1))
    .map(row => "{row}".words().list().join(" "))
  for at, piece in @drawing.pieces() {
    (centers, cut) = @centers_and_cut(piece)
    expect rows[at + 1] == "{@first_cells(piece).join(" ")} {centers} {cut}"
  }

  // The newest measurements and the fittings come below the pieces, and may be wrapped.
  rest = rows[@drawing.pieces().size + 1..].filter(row => not row.is_empty()).join(" ")
  others = @other_measurements()
  expect others.count(line => rest.contains(line)) >= min(others.size, 4)
  expect rest.contains(@fittings().join(", "))
}
