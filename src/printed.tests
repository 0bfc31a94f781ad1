// Reads the numbers off the printed sheet and the screen, and compares them with the model's.
import ./fittings { Fitting }
import ./model { Drawing, Id, Line }
import ./stock { Stock }

// What the model says about a job, in the words that she should see.
pub data Expected { drawing: Drawing, figures: Stock, is_metric: Bool }

const sixteenths = "0 1/16 1/8 3/16 1/4 5/16 3/8 7/16 1/2 9/16 5/8 11/16 3/4 13/16 7/8 15/16"

pub fn Expected.written(self, ticks: Int) -> Text {
  if @is_metric { return "{ticks / 10}.{ticks % 10}".trim_suffix(".0") }
  fraction = sixteenths.split(' ').get(ticks % 16) else panic("there are sixteen")
  "{ticks / 16} {fraction}".trim_suffix(" 0").trim_prefix("0 ")
}

fn Expected.with_unit(self, ticks: Int) -> Text {
  "{@written(ticks)} {if @is_metric { "mm" } else { "in" }}"
}

pub fn Expected.letter(self, point: Id) -> Text {
  lettered = @drawing.places.keys()
    .filter(other => @drawing.is_stop(other) or @drawing.tapes.any(tape => tape.has(other)))
  at = lettered.find(point) else panic("the point has a letter")
  alphabet = "ABCDEFGHIJKLMNOPQRSTUVWXYZ".char_list()
  if at < 26 { "{alphabet[at]}" } else { "{alphabet[at / 26 - 1]}{alphabet[at % 26]}" }
}

// A line is named and read from the end that was drawn first.
fn Expected.ends(self, line: Line) -> [Id; 2] {
  is_low_first = @drawing.number(line.low()) < @drawing.number(line.high())
  if is_low_first { [line.low(), line.high()] } else { [line.high(), line.low()] }
}

pub fn Expected.name(self, line: Line) -> Text { @ends(line).map(end => @letter(end)).join("-") }

fn Expected.cut(self, piece: Line) -> Int? {
  centers = try @drawing.length_of(piece)
  if centers < @drawing.least_centers(piece, @figures) { return none }
  centers - @ends(piece).sum(end => @drawing.room_taken(end, piece, @figures))
}

fn Expected.centers_and_cut(self, piece: Line) -> (Text, Text) {
  centers = @drawing.length_of(piece) else return ("?", "?")
  cut = @cut(piece) else return (@written(centers), "too short")
  (@written(centers), @written(cut))
}

fn Expected.cut_row(self, piece: Line) -> List<Text> {
  ends = @ends(piece)
  way = if ends[0] == piece.low() { piece.axis.forward } else { piece.axis.forward.opposite }
  less = ends.map(end => {
    room = @written(@drawing.room_taken(end, piece, @figures))
    "{room} {@drawing.fitting_at(end)?.name else "open"}"
  })

  (centers, cut) = @centers_and_cut(piece)
  [@name(piece), way.name, centers, less[0], less[1], cut]
}

fn Expected.problems(self) -> List<Text> {
  var lines = List<Text>()
  for line in @drawing.dimensions() {
    if @drawing.length_of(line) is none { lines.push("Measure {@name(line)}.") }
  }

  for piece in @drawing.pieces() {
    if @drawing.length_of(piece) is none or @cut(piece) is not none { continue }
    least = @with_unit(@drawing.least_centers(piece, @figures))
    lines.push("{@name(piece)} is too short for its fittings, which need {least} between centers.")
  }

  for (one, other) in @drawing.meetings() {
    lines.push("{@name(one)} and {@name(other)} would meet, but aren't joined.")
  }

  lines
}

fn Expected.other_measurements(self) -> List<Text> {
  shown = @drawing.dimensions().map(line => (line.low(), line.high(), line.axis))
  @drawing.tapes
    .filter(tape => not shown.has((tape.low, tape.high, tape.axis)))
    .map(
      tape => "{@letter(tape.low)} to {@letter(tape.high)}: {@written(tape.length)} {tape.axis.forward.name}"
    )
}

fn Expected.fittings(self) -> List<Text> {
  var lines = List<Text>()
  for fitting in Fitting.all {
    count = @drawing.places.count((point, _) => @drawing.fitting_at(point) == fitting)
    if count > 0 {
      lines.push("{count} {fitting.name}{if count > 1 { "s" } else { "" }}")
    }
  }

  lines
}

fn Expected.supplies(self) -> List<Text> {
  total = @with_unit(@drawing.pieces().sum(piece => @cut(piece) else 0))
  pipe = if @is_metric { "22 mm copper" } else { "1 in threaded steel" }
  has_every_cut = @drawing.pieces().all(piece => @cut(piece) is not none)
  extra = if has_every_cut { "waste" } else { "the pieces that aren't ready" }
  @fittings() + ["{total} of {pipe} pipe, plus {extra}"]
}

// Returns the lines under a title, or no lines if the sheet doesn't have it.
fn section(sheet: Str, title: Str) -> List<Text> {
  part = sheet.split_text("\n\n").first_where(part => part.starts_with(title)) else return []
  part.lines()[1..].map(line => "{line.trim()}")
}

fn cells(row: Str) -> List<Text> {
  row.split_text("  ").map(cell => "{cell.trim()}").filter(cell => not cell.is_empty())
}

pub fn Expected.check_sheet(self, sheet: Str) {
  pieces = @drawing.pieces()
  if pieces.is_empty() {
    expect sheet == "Nothing has been drawn.\n"
    return
  }

  expect sheet.contains("Lengths in {if @is_metric { "millimeters" } else { "inches" }}.")
  expect section(sheet, "NOT READY") == @problems()
  expect section(sheet, "ALSO MEASURED") == @other_measurements()
  expect section(sheet, "CUT LIST")[1..].map(row => cells(row))
    == pieces.map(piece => @cut_row(piece))
  expect section(sheet, "FROM THE VAN") == @supplies()

  expect section(sheet, "ALLOWANCES USED") == @allowances()
}

fn Expected.allowances(self) -> List<Text> {
  (own, all) = (Int(@drawing.first_size), @figures)
  line = "elbow {@written(all.elbows[own])}, tee run {@written(all.tee_runs[own][own])}, tee branch {@written(all.tee_branches[own][own])}, valve {@written(all.valves[own])}, socket depth {@written(all.sockets[own])}"
  if @drawing.couplings.is_empty() {
    [line]
  } else {
    [line, "coupling {@written(all.couplings[own])}"]
  }
}

// The screen says that all is well only of a job that's ready, and otherwise names its first
// problem. It has to be wide enough for that, and she mustn't be in the middle of a measurement.
pub fn Expected.check_verdict(self, screen: Str) {
  problems = @problems()
  is_ready = problems.is_empty() and not @drawing.links.is_empty()
  expect screen.contains("Every distance is known") == is_ready
  if problems.first() is some(first) and not first.starts_with("Measure") {
    expect screen.contains(first)
  } else {
    expect not screen.contains("would meet")
  }
}

// The screen has to be tall enough for every piece.
pub fn Expected.check_sidebar(self, screen: Str) {
  rows = screen.lines()
    .filter_map(line => line.split_text("│").get(1))
    .map(row => "{row}".words().list().join(" "))
  for at, piece in @drawing.pieces() {
    (centers, cut) = @centers_and_cut(piece)
    expect rows[at + 1] == "{@name(piece)} {centers} {cut}"
  }

  // The newest measurements and the fittings come below the pieces, and may be wrapped.
  rest = rows[@drawing.pieces().size + 1..].filter(row => not row.is_empty()).join(" ")
  others = @other_measurements()
  expect others.count(line => rest.contains(line)) >= min(others.size, 4)
  expect rest.contains(@fittings().join(", "))
}
