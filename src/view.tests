// A Session runs the view with no terminal.
import extra/tui { Event, Mods }
import ./cuts { Cut }
import ./plan { Job, Plan }
import ./printed { cells, section }
import ./redrawn
import ./samples { draw, measured, plan_of, sized }
import ./stock { Allowances, Stock }
import ./van

fn press(edit state: App, keys: Str, size: (Int, Int) = (80, 24)) -> Text {
  var session = ui.Session.new(size)
  session.send_keys(keys, uses_alt: false)
  session.render((edit provider) => with ui.View = edit provider { show(edit state) }).text()
}

fn blank() -> App { App.new(plan_of(draw(""))) }

fn after(keys: Str) -> App {
  var state = blank()
  _ = press(edit state, keys)
  state
}

fn screen_after(keys: Str, size: (Int, Int) = (80, 24)) -> Text {
  var state = blank()
  press(edit state, keys, size)
}

test "letters and arrows both steer the pen" {
  expect after(each("eevenu", "\x1b[C\x1b[Cv\x1b[C\x1b[5~\x1b[A")).plan.job.sketch == draw("eevenu")
  expect after(each("wsd", "\x1b[D\x1b[6~\x1b[B")).plan.job.sketch == draw("wsd")
}

test "a step that no fitting allows is refused, and the reason lasts until the next key" {
  expect after("evn").plan.job.sketch == draw("ev") and after("evn").pen.point == 1
  expect screen_after("evn").contains("A valve needs straight pipe")
  expect not screen_after("evne").contains("A valve needs straight pipe")
}

test "a sketch that's larger than the screen follows the pen" {
  expect screen_after(each("u", "n", "w").repeat(30) + "v").contains("⋈")
}

fn cuts_after(keys: Str) -> List<Cut> { after(keys).plan.pieces.map(piece => piece.cut) }

test "a typed distance goes to the pipe that the pen came along" {
  expect cuts_after("u500\ree1200\r") == [:ready(5000, 4890), :ready(12_000, 11_890)]
  expect cuts_after("uewd500\r") == [:ready(5000, 4890), :unmeasured]
}

test "a distance that's typed partway along a pipe is for all of it" {
  expect cuts_after("eeew900\r") == [:ready(9000, 9000)]
}

test "typing again corrects a distance" {
  expect cuts_after("e500\r6000\x7f\r\r") == [:ready(6000, 6000)]
}

test "a distance that can't be read stays on the screen, to be corrected" {
  expect after("e1,5\r").mode == :typing("1,5") and cuts_after("e1,5\r") == [:unmeasured]
  expect screen_after("e1,5\r").contains("such as 1200 or 87.5")
  expect after("e12\x1be").plan.job.sketch == draw("ee")
}

fn pasted(text: Str) -> Text { "\x1b[200~{text}\x1b[201~" }

test "no part of a distance is dropped" {
  expect cuts_after(each("e.5\r", "e-120\r")) == [:unmeasured]
  expect cuts_after("e1{pasted("20")}0\r") == [:ready(12_000, 12_000)]
}

const entry_parts = ["1", "20", "0", ".", ",", "-", "/", " ", "'", "\"", "~", "(", "½", "−"]

// Returns some text that she might enter, and the keys that type or paste each part of it.
fn entry(choices: [(u8, Bool)]) -> (Text, Text) {
  var text = "", keys = ""
  for (choice, is_pasted) in choices {
    part = entry_parts[choice % entry_parts.size]
    text.add(part)
    keys.add(if is_pasted { pasted(part) } else { part })
  }

  (text, keys)
}

test "a distance is read from all that was entered, or not at all" (choices: List<(u8, Bool)>) {
  (text, keys) = entry(choices.first_items(3))
  var state = after(each("e", "f{left}{left}\re"))
  screen = press(edit state, "{keys}8\r")
  taken = state.plan.job.sketch.measurements.first()
  length = state.plan.unit().parse("{text}8")
  if length == 0 {
    expect taken is none and screen.contains("leaves no length")
  } else {
    expect taken?.length == length
  }
}

test "a fraction that comes to nothing is refused for a pipe" {
  expect screen_after("f{left}{left}\re0/8\r").contains("leaves no length")
}

test "there's nothing to measure on blank paper" {
  expect screen_after("5").contains("Draw a pipe first")
}

test "each missing distance is asked for, and Tab goes to it" {
  expect screen_after("uen").contains("How far is C-D, center to center?")
  expect screen_after("uen300\r").contains("How far is A-B? Tab goes there.")
  expect screen_after("uen\t\t").contains("How far is B-C, center to center?")
  expect screen_after("uen300\r\t400\r\t500\r").contains("Every distance is known.")
}

test "the cut list is beside the sketch" {
  screen = screen_after("u500\re30\rd")
  expect screen.contains("A-B") and screen.contains("489") and screen.contains("too short")
  expect screen.contains("2 elbows")
}

test "a long cut list scrolls to the piece that the pen is on" {
  expect screen_after("en".repeat(12) + "u800.5\r").contains("│Y-Z        800.5       789.5│")
}

test "only the part of a piece that has no distance is asked for" {
  expect screen_after("e300\re").contains("How far is B-C, center to center?")
}

test "a distance from the mark spans several pieces, and the last is deduced" {
  expect cuts_after("meve1000\rw300\r") == [:ready(7000, 6770), :ready(3000, 2770)]
  expect screen_after("meve1000\rw300\r").contains("(700)")
  expect screen_after("meve1000\r").contains("A to C: 1000 east")
}

test "between points that aren't in line, the direction is asked for and not read off the sketch" {
  expect screen_after("muuued120\r").contains("From A to D is 120 mm which way?")
  expect screen_after("muuued120.5\r").contains("From A to D is 120.5 mm which way?")

  // D is drawn above A, but it's measured to be below.
  expect cuts_after("muuued120\rd\t500\r")[2] == :ready(6200, 6090)
}

test "a tee that's put into a measured pipe keeps the overall distance" {
  expect cuts_after("ee1000\rwu\t400\r") == [:ready(4000, 3870), :ready(6000, 5870), :unmeasured]
}

test "a distance that contradicts the others is refused, and they're kept" {
  keys = "meve1000\rw300\rw"
  expect screen_after(keys + "650\r").contains("make it 700 mm, not 650 mm")
  expect after(keys + "650\r").plan.job == after(keys).plan.job
  expect screen_after("meve1000\rw1000\r").contains("leaves no length")
}

test "t goes through the measurements, and x erases one" {
  keys = "meve1000\rw300\r"
  expect cuts_after(keys + each("tx", "tttx")) == [:unmeasured, :ready(3000, 2770)]
  expect cuts_after(keys + each("ttx", "x")) == [:unmeasured, :unmeasured]
  expect cuts_after(keys + "t1100\r\r")[0] == :ready(8000, 7770)
  expect screen_after(keys + "wx").contains("Nothing was typed")
}

fn fittings_after(keys: Str) -> List<Text> { van.fittings_needed(after(keys).plan) }

test "a bypass is joined with j, and its far sides are deduced" {
  keys = "e200\re300\rve400\re200\rwu250\rwwd"
  expect fittings_after(keys) == ["2 elbows", "1 tee", "1 valve"]
  expect screen_after(keys).contains("aren't joined unless you press j")
  expect fittings_after(keys + "j") == ["2 elbows", "2 tees", "1 valve"]
  expect cuts_after(keys + "j")[4..] == [:ready(2500, 2220), :ready(7000, 6780), :ready(2500, 2220)]
}

test "lines that meet only in the picture can't be joined" {
  expect screen_after("eus").contains("only crosses another line")
  expect after("eusj").plan.job.sketch == draw("eus")
}

test "a loop whose sides don't match can't be closed" {
  keys = "e500\rnw501\rs"
  expect screen_after(keys + "j").contains("doesn't add up")
  expect after(keys + "j").plan.job == after(keys).plan.job
}

test "ends that were measured apart can't be joined, but level ones can" {
  expect fittings_after("menws40\rej") == ["3 elbows"]
  expect fittings_after("menws0\rej") == ["4 elbows"]
}

test "a join keeps the measurements at both of its points" {
  expect cuts_after(each("enws300\rj", "enws300\rneswj"))[3] == :ready(3000, 2780)
  expect cuts_after("e300\rnwsj")[0] == :ready(3000, 2780)
}

test "a join needs a fitting of that shape, and one pipe to join" {
  expect screen_after("eenwssnj").contains("No elbow or tee")
  expect screen_after("enwsenwsj").contains("Several pipes")
}

test "Backspace erases the step that the pen came along" {
  expect after("euuv\x7f\x7f").plan.job.sketch == draw("e")
  expect after("e\x7f\x7f").plan.job.sketch == draw("")
  expect after("euw\x7fdw\x7f").plan.job.sketch == draw("u")
  expect fittings_after("enwsj\x7f") == ["2 elbows"]
}

test "erasing says when a measurement goes too, and leaves the others on their pipes" {
  expect screen_after("e500\r\x7f").contains("also erased 1 measurement")
  expect cuts_after("e100\ru200\rn300\rsdw\x7f") == [:ready(2000, 1890), :ready(3000, 2890)]
}

test "erasing the first point leaves a valve where it was" {
  expect after("eeveeewwwww\x7f").plan.job.sketch == draw("eveee")
}

test "a distance is still from the mark after Backspace or j" {
  expect after("mevee\x7f2000\r").plan.job == after("meve2000\r").plan.job
  expect screen_after("meenwsj").contains("From A to")
}

test "erasing can't split the run in two" {
  expect after("eeeww\x7f").plan.job.sketch == draw("eee")
  expect screen_after("eeeww\x7f").contains("one connected run")
}

test "stretching makes room for a valve, and changes no distance" {
  keys = "e500\rn300\rwsj"
  expect after(keys + "+").plan.pieces == after(keys).plan.pieces
  expect fittings_after(keys + "+nv") == ["4 elbows", "1 valve"]
}

test "undo and redo go through the changes, and skip moves and refusals" {
  expect after("e500\rvnwezz").plan.job == after("e").plan.job
  expect after("e500\ruzzyy").plan.job == after("e500\ru").plan.job
  expect after("euzny").plan.job.sketch == draw("en")
  expect screen_after("z").contains("nothing to undo")
}

test "the sheet and the keys can be read on the screen" {
  expect screen_after("e500\rp").contains("CUT LIST") and screen_after("?").contains("undo, redo")
  expect after("p\x1be").plan.job.sketch == draw("e")
}

test "the sheet keeps a cut's fraction" {
  printed = sheet.text(after("u800.5\re").plan)
  expect printed.contains("  A-B    up      800.5  0 open    11 elbow  789.5\n")
  expect printed.contains("  789.5 mm of 22 mm copper pipe")
}

test "the pipe to fetch leaves out a piece that's too short, and says so" {
  expect sheet.text(after("u800\re30\rd500\r").plan)
    .contains("  1278 mm of 22 mm copper pipe, plus the pieces that aren't ready\n")
}

test "a piece that's too short is explained" {
  expect screen_after("u500\re30\rd500\r").contains("B-C is too short")
}

const left = "\x1b[D"
const right = "\x1b[C"
const up = "\x1b[A"
const down = "\x1b[B"

test "a changed allowance changes the cuts" {
  expect cuts_after("u500\revf14.5\r\r")[0] == :ready(5000, 4855)
  expect cuts_after("e500\rvf{down.repeat(3)}40\r\x1b") == [:ready(5000, 4600)]
  expect after("f1x\r").plan.job == blank().plan.job
}

test "an allowance that she typed isn't lost to an arrow" {
  expect cuts_after("u500\ref30{down}\r")[0] == :ready(5000, 4700)
  expect cuts_after("u500\ref30\r{down}4{left}")[0] == :ready(5000, 4700)
  expect screen_after("u500\ref30\r{right}").contains("replaced your allowances")
}

test "no key in the dialog loses a figure, unless she's told" (choices: List<u8>) {
  keys = ["7", "1", ".", "\r", up, down, left, right]
  var state = after(each("f", "e500\rf"))
  for choice in choices.first_items(20) {
    :editing_stock(row, typed) = copy state.mode else return
    figure = van.figures(state.plan)[row].figure
    (key, earlier) = (keys[choice % keys.size], copy state.plan.job.stock)
    screen = press(edit state, key)
    stock = state.plan.job.stock

    if typed.is_empty() {
      is_hers = earlier != Stock.typical(earlier.kind)
      expect screen.contains("replaced your allowances") == (is_hers and stock != earlier)
    } else if state.mode is :editing_stock(still, text) and text.starts_with(typed) {
      expect still == row and stock == earlier
    } else {
      var expected = copy earlier
      expected.get(figure) = earlier.kind.unit.parse(typed) else panic("it was dropped")
      expect stock == expected
    }
  }
}

test "a job in inches is cut to the sixteenth" {
  expect screen_after("f{left.repeat(3)}\ru2' 6 1/2\re").contains("30 1/2      29 3/4")
}

test "a measured job never changes its unit" {
  expect after("e500\rf" + each(left, right).repeat(each(1..10))).plan.unit() == :millimeters
}

test "a number is never shown with some of its digits off the screen" {
  screen = screen_after(each("e98765\reeeeee", "w98765\rwwwwww"), size: (each(70..100), 40))
  for line in screen.lines() {
    (paper_part, _) = line.cut_text("│")
    expect paper_part.contains("98765") or paper_part.contains("…") or not paper_part.has('7')
  }
}

test "a wide sheet scrolls sideways" {
  keys = "n".repeat(12) + "vp"
  expect not screen_after(keys).contains("⋈") and screen_after(keys + right + right).contains("⋈")
}

test "a sheet that's scrolled doesn't show the end of a number as all of it" {
  screen = screen_after("f{left}{left}\ru30 1/2\re114 3/8\rp{right}")
  expect screen.contains("113 9/16") and not screen.contains("\n14 3/8")
}

// Returns the numbers that she'd read in a row, apart from those that an ellipsis marks as cut off.
fn numbers_in(row: Str) -> List<Text> {
  var kept = ""
  for glyph in row.chars {
    if glyph is '0'..='9' | '.' | '/' | ' ' | '…' { kept.push_char(glyph) } else { kept.add("  ") }
  }

  kept.split_text("  ")
    .map(part => "{part.trim()}")
    .filter(part => part.bytes.any(byte => byte.is_digit()) and not part.contains("…"))
}

test "however the sheet is scrolled, each number on the screen is the sheet's" (
  lengths: [u16; 3],
  spare_columns: u8,
) {
  var state = after(each("", "f{left}{left}\r"))
  for at, length in lengths {
    _ = press(edit state, "{["u", "ee", "n"][at]}{state.plan.unit().format(length)}\r")
  }

  lines = sheet.text(state.plan).lines().map(line => numbers_in(line))
  size = (20 + Int(spare_columns % 30), lines.size + 5)
  for key in ["p", right, right, right] {
    rows = press(edit state, key, size).lines().map(row => numbers_in(row))
    for at, numbers in lines { expect rows[at].all(shown => numbers.has(shown)) }
  }
}

test "the dialog shows each allowance beside its name" {
  shown = screen_after("f14.5\r").words().list().join(" ")
  expect shown.contains(
    each("elbow 14.5 mm", "tee run 13 mm", "tee branch 17 mm", "valve 23 mm", "socket depth 15 mm")
  )
}

test "each allowance can be changed, and the others stay" {
  at = each(0..5)
  keys = each(down.repeat(at), up.repeat(6 - at))
  stock = after("f{keys}7.5\r").plan.job.stock
  var expected: [u32; 5] = [110, 130, 170, 230, 150]
  expected[at] = 75
  [elbow, tee_run, tee_branch, valve, socket] = expected
  expect stock
    == Stock.with_own(:copper_22, Allowances { elbow, tee_run, tee_branch, valve, socket })
}

test "another pipe brings its own allowances, keeps the sketch, and can be undone" {
  keys = "u500\ref99\r"
  job = after(keys + right).plan.job
  var sketch = after(keys).plan.job.sketch
  sketch.resize_all(:large)
  expect job == Job { sketch, stock: Stock.typical(:copper) } and job.pipes() == [:copper_28]
  expect after(keys + right + "\x1bz").plan.job == after(keys).plan.job
}

test "a job that's measured in inches stays in inches" {
  keys = "f{left.repeat(2)}\re20\rf"
  expect after(keys + each(left, right).repeat(each(1..5))).plan.unit() == :inches
}

test "a cut that's too wide for the sidebar isn't shown as a smaller one" {
  keys = "f{left.repeat(2)}\ru"
  expect screen_after(keys + "1234 15/16\r").contains("│A-B   1234 15/16  1234 15/16│")
  expect screen_after(keys + each("12345 15/16\r", "123456789 15/16\r")).contains("…│")
}

test "two valves that are joined become one, which v removes" {
  keys = "venwwsevj"
  expect fittings_after(keys) == ["4 elbows", "1 valve"]
  expect fittings_after(keys + "v") == ["4 elbows"]
}

// Types into a new job, which has 22 mm copper and the typical allowances.
fn new_job_after(keys: Str) -> App {
  var state = App.new(Plan.blank())
  _ = press(edit state, keys)
  state
}

fn sheet_after(keys: Str) -> Text { sheet.text(new_job_after(keys).plan) }

fn millimeters_to_cut(keys: Str) -> List<Int> {
  pieces = new_job_after(keys).plan.pieces
  pieces.filter_map(piece => if piece.cut is :ready(_, length) { length / 10 } else { none })
}

const first_meets_last = "\nNOT READY\n  A-B and D-E would meet, but aren't joined.\n\n"

test "a run that goes through itself isn't ready, however long its pipes were drawn" {
  keys = each("ee1000\rn300\rw500\rss600\r", "e1000\rn300\rw500\rs600\r")
  expect sheet_after(keys).contains(first_meets_last)
  expect millimeters_to_cut(keys) == [988, 276, 476, 588]
  expect sheet_after(keys).contains("  3 elbows\n  2328 mm of 22 mm copper pipe, plus waste\n")
  expect screen_after(keys).contains("A-B and D-E would meet, but aren't joined.")
  expect not screen_after(keys).contains("Every distance is known")
}

test "an end that touches a pipe meets it, and one that stops short doesn't" {
  keys = "ee1000\rn300\rw500\rss"
  expect sheet_after(keys + "300\r").contains(first_meets_last)
  expect not sheet_after(keys + each("200\r", "299.9\r")).contains("NOT READY")
  expect sheet_after(keys).contains("\nNOT READY\n  Measure D-E.\n\n")
}

test "a loop isn't ready until it's joined" {
  keys = "e1000\rn300\rw1000\rs300\r"
  expect sheet_after(keys + each("", "jz")).contains(first_meets_last)
  expect not sheet_after(keys + "j").contains("NOT READY")
  expect sheet_after(keys + "j").contains("  4 elbows\n")
  expect millimeters_to_cut(keys + "j") == [976, 276, 976, 276]
}

test "a pipe that passes above another doesn't meet it" {
  expect not sheet_after("ee1000\ru100\rn300\rw500\rss600\r").contains("NOT READY")
}

test "pieces that meet aren't mentioned while any distance is missing" {
  keys = "ee1000\rn300\rw500\rss600\ru"
  expect not sheet_after(keys).contains("meet") and not screen_after(keys).contains("would meet")
}

test "each pair that meets has a line, in the order of the cut list" {
  expect sheet_after("e1000\rn300\rw500\rs300\re200\rn400\r").contains("""
    NOT READY
      A-B and D-E would meet, but aren't joined.
      A-B and E-F would meet, but aren't joined.
      A-B and F-G would meet, but aren't joined.
      C-D and F-G would meet, but aren't joined.

    """)
}

fn type_into(edit session: ui.Session, edit state: App, keys: Str) -> Text {
  session.send_keys(keys, uses_alt: false)
  session.render((edit provider) => with ui.View = edit provider { show(edit state) }).text()
}

test "any key but Enter goes back from q to just where she was, and does nothing else" {
  var state = blank(), session = ui.Session.new((80, 12))
  place = each("", "mw", "p{down}{down}{right}", "?\x1b[6~")
  screen = type_into(edit session, edit state, "e500\ru{place}")
  earlier = copy state
  others = ["\x1b", "\t", "\x7f", "\x1a", left, down, "\x1b[6~", pasted("12\r")]
  for key in "nsewudmxtjvc<>zyfpq?+.5 Q".chars.map(glyph => "{glyph}")
      + others.map(key => "{key}") {
    expect type_into(edit session, edit state, "q").contains("This job isn't saved")
    expect type_into(edit session, edit state, key) == screen
    expect state == earlier and not session.has_quit()
  }

  _ = type_into(edit session, edit state, "q\r")
  expect session.has_quit()
}

test "the sheet still scrolls after q has been taken back" {
  expect screen_after("e500\rpqn{down}", size: (80, 12))
    == screen_after("e500\rp{down}", size: (80, 12))
}

// Returns how often each of these is in the picture, on a sheet that has no note of anything lost.
fn counts_in_picture(keys: Str, glyphs: [Str]) -> List<Int> {
  printed = sheet_after(keys)
  expect not redrawn.has_notes(printed)
  parts = printed.cut_text("\n\nNorth is").0.split_text("\n\n")
  glyphs.map(glyph => parts[parts.size - 1].count(glyph))
}

test "the printed sketch shows every end, fitting, letter and distance" {
  expect counts_in_picture("e1000\rn300\rw500\rs600\r", ["○", "A", "E"]) == [2, 1, 1]
  expect counts_in_picture("ee1000\ru100\rn300\rw500\rss600\r", ["○", "A", "F"]) == [2, 1, 1]
  expect counts_in_picture("eveus", ["○", "⋈", "B", "E"]) == [2, 1, 1, 1]

  keys = "e500\ru400\rs300\re200\r"
  expect counts_in_picture(keys, ["●", "○"]) == [3, 2]
  expect counts_in_picture(keys, ["A", "B", "C", "D", "E", "500", "400", "300", "200"]) == [1; 9]
  expect millimeters_to_cut(keys) == [488, 376, 276, 188]
}

test "p shows the cleared sketch, and leaves her drawing and her pen alone" {
  keys = "e500\ru400\rs300\re200\r"
  expect new_job_after(keys + "p").mode == :reading(sheet_after(keys), 0)
  expect new_job_after(keys + "p\x1b") == new_job_after(keys)
  expect screen_after(keys + "p\x1b") == screen_after(keys)
}

test "README.md's example is printed as it was drawn" {
  expect sheet_after("u800\rmeve2000\rw450\r").contains("""

     B
     ●⣄⡀
     ⣿⠈(1550)
    800   ⠈⠙⠳⋈⣄⡀
     ⣿       C⠈⠙450⡀ D
     ○            ⠈⠙⠳○
     A

    North
    """)
}

test "a coupling divides a pipe, and is fetched from the van" {
  keys = "e500\rce700\rve300\r"
  expect millimeters_to_cut(keys) == [499, 679, 280]
  expect sheet_after(keys).contains("  1 valve\n  1 coupling\n  1458 mm of 22 mm copper pipe,")
  expect sheet_after(keys).contains("  B-C    east      700  1 coupling  20 valve    679\n")
  expect counts_in_picture(keys, ["■", "⋈", "B"]) == [1, 1, 1]
  expect millimeters_to_cut(keys + each("wwc", "wwczy")) == [1180, 280]
}

test "a coupling shares its point with no valve and no turn" {
  expect screen_after(each("ecv", "evc", "cenwwsevj")).contains("can't share a point.")
  expect screen_after(each("ecu", "eudc")).contains("A coupling needs straight pipe")
  expect fittings_after("cenwwsecj") == ["4 elbows", "1 coupling"]
}

test "a coupling's figure is in the dialog while the job has one" {
  expect cuts_after("e500\rcf{up}{up}2.5\r\x1b" + each("", "cc")) == [:ready(5000, 4975)]
  expect screen_after("ecf").contains("coupling") and not screen_after("eccf").contains("coupling")
}

test "with several sizes, the screen's list has each piece's" {
  var state = App.new(plan_of(sized(measured("ece", [(0, 1, :east, 500)]), "ms")))
  screen = press(edit state, "")
  expect screen.contains("22 and 15 mm copper") and screen.contains("│1 reducer ")
  expect screen.contains("│A-B   22          500         495│") and screen.contains("│B-C   15    ")
}

// This is a 22 mm main, with a 15 mm branch that turns.
const reduced_branch = "e600\re400\rwd300\r<s200\r"

fn sizes_after(keys: Str) -> List<Text> {
  drawn = new_job_after(keys).plan
  drawn.pieces.map(piece => "{drawn.kind().size_name(piece.bore)}")
}

// Returns the reason that the last key is refused, which has to change nothing.
fn refusal_of(last_key: Str, keys: Str) -> Text {
  var state = new_job_after(keys)
  (job, pen) = (copy state.plan.job, copy state.pen)
  screen = press(edit state, last_key)
  some(:refusal(reason)) = state.notice else panic("it wasn't refused")
  expect state.plan.job == job and state.pen == pen and screen.contains(reason)
  reason
}

test "a smaller branch gets a reducing tee, and its own fittings and pipe" {
  expect sizes_after(reduced_branch) == ["22", "22", "15", "15"]
  expect millimeters_to_cut(reduced_branch) == [591, 391, 279, 191]
  expect sheet_after(reduced_branch).contains("""
    FROM THE VAN
      1 elbow, 15
      1 tee, 22 with 15 branch
      982 mm of 22 mm copper pipe, plus waste
      470 mm of 15 mm copper pipe, plus waste

    """)
  expect sheet_after(reduced_branch) == sheet_after("e600\re400\rwd300\rs200\r<")
  expect screen_after(reduced_branch + ">").contains("The section with D-E is now 22 mm copper.")
}

test "there's no size beyond the three, and none without a pipe" {
  expect refusal_of("<", reduced_branch) == "There's no smaller size than 15 mm copper."
  expect refusal_of(">", "e>") == "There's no larger size than 28 mm copper."
  expect refusal_of(each("<", ">"), each("", "c")) == "Draw a pipe first."
}

test "a main and its branch are resized apart, and that can be undone" {
  expect sizes_after(reduced_branch + "nue>") == ["28", "28", "15", "15"]
  expect millimeters_to_cut(reduced_branch + each("nue>", "nue>zy")) == [591, 391, 276, 191]
  expect sheet_after(reduced_branch + "nue>z") == sheet_after(reduced_branch)

  expect sheet_after(reduced_branch + ">") == sheet_after(reduced_branch.replace("<", ""))
  expect millimeters_to_cut(reduced_branch + ">") == [588, 388, 276, 188]
  expect sheet_after(reduced_branch + ">>").contains("  1 tee, 22 with 28 branch\n")
  expect millimeters_to_cut(reduced_branch + ">>") == [585, 385, 273, 185]
}

test "a coupling between two sizes is a reducer, which has to stay" {
  keys = "e500\rce700\rve300\r<"
  expect millimeters_to_cut(keys) == [495, 680, 285]
  expect sheet_after(keys).contains("""
    FROM THE VAN
      1 valve, 15
      1 reducer, 22 to 15
      495 mm of 22 mm copper pipe, plus waste
      965 mm of 15 mm copper pipe, plus waste

    """)
  expect refusal_of("c", keys + "ww").contains("22 and 15")
  expect refusal_of(each("v", "u"), keys + "ww").contains("can't share a point")
}

test "resizing keeps the mark, and a distance is deduced through a reducer" {
  expect sheet_after("mece<1200\r").contains("NOT READY\n  Measure A-B.\n  Measure B-C.\n\n")
  keys = "mece<1200\rw500\r"
  expect new_job_after(keys).plan.dimensions[0].reading == :deduced(7000)
  expect millimeters_to_cut(keys) == [695, 495] and sizes_after(keys) == ["22", "15"]
}

test "a piece is too short by its own size's sockets" {
  expect millimeters_to_cut("e500\rce36\r<u100\r") == [495, 22, 91]
  expect not sheet_after("e500\rce36\r<u100\r").contains("NOT READY")
  (keys, least) = each(("e500\rce35.9\r<u100\r", 36), ("e500\rce36\ru100\r", 43))
  expect sheet_after(keys).contains("B-C is too short for its fittings, which need {least} mm")
}

test "erasing or joining can't leave an elbow between two sizes" {
  expect refusal_of("\x7f", reduced_branch + "nue").contains("22 and 15")

  keys = "e1000\rn300\rcn200\r<w1000\rss500\r"
  expect refusal_of("j", keys).contains("22 and 15")
  expect sheet_after(keys + "j").contains("A-B and E-F would meet, but aren't joined.")
  expect millimeters_to_cut(keys.replace("<", "") + "j") == [976, 287, 187, 976, 476]
}

test "a loop's section goes round to both sides of its coupling" {
  expect sizes_after("ecenwwsj<") == List.filled(5, "15")
  expect fittings_after("ecenwwsj<") == ["4 elbows", "1 coupling"]
}

test "a reducer that loses a side is a coupling, and blank paper keeps the last size" {
  expect fittings_after("ece<\x7f") == ["1 coupling"] and sizes_after("ece<\x7fe") == ["22", "22"]
  expect sizes_after("e<\x7fu") == ["15"] and sizes_after("ece<\x7f\x7fu") == ["22"]
}

test "another pipe can be chosen only while the job has one size" {
  expect refusal_of(each(left, right), reduced_branch + "f").contains("several sizes")
  expect sizes_after("eu<f{right}") == ["22", "22"]
  expect sizes_after(reduced_branch + ">f{right}{right}") == List.filled(4, "DN15")
}

test "a job in inches has sizes too" {
  printed = sheet_after("f{left.repeat(2)}\re24\re12\rwu10\r<<")
  expect printed.contains("""
      A-B    1     east       24  0 open     5/8 tee  23 3/8
      B-C    1     east       12  5/8 tee    0 open   11 3/8
      B-D    1/2   up         10  13/16 tee  0 open   9 3/16

    FROM THE VAN
      1 tee, 1 with 1/2 branch
      34 3/4 in of 1 in threaded steel pipe, plus waste
      9 3/16 in of 1/2 in threaded steel pipe, plus waste

    """)
}

test "the list of keys fits on the screen" {
  screen = screen_after("?")
  expect help.lines().all(line => screen.contains(line))
}

test "a changed figure changes only its own fitting, and is kept while that's out of use" {
  keys = reduced_branch + "f{up}{up}14\r{up.repeat(6)}10\r\x1b"
  expect millimeters_to_cut(keys + each("", "><", "f{left}\x1b", "zzyy")) == [591, 391, 276, 190]
  expect millimeters_to_cut(keys + ">") == [588, 388, 276, 188]
  expect millimeters_to_cut(keys + "zz") == [591, 391, 279, 191]
  expect sheet_after(keys).contains("  22 with 15 branch: tee run 9, tee branch 14\n")
}

test "another pipe resets even the figures that are out of use, and says so" {
  var state = new_job_after(reduced_branch + "f{up}{up}14\r\x1b>")
  expect press(edit state, "f{right}").contains("replaced your allowances")
  expect state.plan.job.stock == Stock.typical(:copper)
}

// Each size of the main has a coupling and a branch of both other sizes, and two reducers follow.
const every_fitting = "eewu<deewu>dece" + "ce<ewu>deewu>>dece" + "ce>>ewu<deewu<<dece" + "ce<"

test "every figure of a job that has them all can be seen and changed, at 80 by 24" {
  var state = new_job_after("f{right.repeat(3)}\r{every_fitting}f")
  figures = van.figures(state.plan)
  expect Set.of(figures.map(shown => shown.figure)).size == 34 and figures.size == 34
  for at, shown in figures {
    var expected = copy state.plan.job.stock
    typical = "{shown.name} {expected.get(shown.figure) / 10} mm"
    expect press(edit state, "").words().list().join(" ").contains(typical)

    screen = press(edit state, "{100 + at}\r{left}").words().list().join(" ")
    expect screen.contains("{shown.name} {100 + at} mm") and screen.contains("Esc back")
    expect screen.contains("The pipe can't be changed while the job has several sizes.")
    expected.get(shown.figure) = u32(1000 + 10 * at)
    expect state.plan.job.stock == expected
    _ = press(edit state, down)
  }

  expect Set.of(figures.map(shown => shown.name)).size == 34
  expect press(edit state, "").contains("↓ 24 more") and press(edit state, up).contains("↑ 24 more")
}

test "the printed sketch has each section's size beside it" {
  expect sheet_after(reduced_branch).contains("""

    A
    ○⣄⡀ Ø22
     ⠈⠙600⡀ B
         ⠈⠙⠳●⣄⡀
            ⣿⠈⠙400⡀ C
           300   ⠈⠙⠳○
        Ø15 ⣿
          ⣀⣤●
    E ⣀200⠉ D
    ○⠛⠉

    North
    """)
}

// Returns the highlighted piece's name in the list, and the pipe that's highlighted in the picture.
fn highlights_after(keys: Str) -> (Text, List<Text>) {
  var state = new_job_after(keys), session = ui.Session.new((80, 24))
  frame = session.render((edit provider) => with ui.View = edit provider { show(edit state) })
  runs = frame.runs().flat_map(row => row)
  row = runs.first_where(run => run.style.reverse and run.text.has('-'))
    else panic("a piece is highlighted")
  pipe = runs.filter(run => run.style == paper.style_of(:selected))
  (row.text.cut(' ').0, pipe.map(run => run.text))
}

const three_west = "w500\rcww700\rcwww300\r"

test "after t, the picture and the list highlight the piece that the distance lies along" {
  expect highlights_after(three_west + each("tt", "tt<", "tt<z", "ttf\x1b"))
    == ("B-C", highlights_after(three_west + "eeeee").1)

  // Each of these two distances is only a part of its piece.
  keys = "u500\ree300\ree200\rtt"
  expect highlights_after(keys) == ("B-D", highlights_after(keys + "t").1)
}

test "after t, <, > and + go by that piece" {
  keys = "w500\rcw700\rcw300\rtt"
  expect sizes_after(keys + "<") == ["22", "15", "22"]
  expect millimeters_to_cut(keys + "<") == [495, 690, 295]
  expect sizes_after(keys + "<>>") == ["22", "28", "22"]
  expect new_job_after(keys + "+").plan.dimensions.map(shown => shown.points.size) == [2, 3, 2]
}

test "after t, a distance across several pieces leaves the list's highlight where it was" {
  keys = "w500\rcmwcw1000\rtt"
  expect highlights_after(keys).0 == "A-B" and sizes_after(keys + "<") == ["15", "22", "22"]
}

test "t changes neither Backspace nor a mark that she sets herself" {
  expect refusal_of("\x7f", three_west + "tt").contains("Steer along the pipe")
  expect highlights_after(three_west + each("eeemeeew", "ttew", "tt\x1b")).0 == "A-B"
}

// Returns the keys that set the stock length, starting and ending at the sketch.
fn stock_of(length: Str) -> Text { "f{up}{length}\r\x1b" }

fn words_of(screen: Str) -> Text { screen.words().list().join(" ") }

test "the stock length is the last figure, starts at 0 and has no size" {
  expect words_of(screen_after(each("", reduced_branch) + "f{up}")).contains("stock length 0 mm")
  state = new_job_after(reduced_branch + stock_of("3000"))
  expect van.figures(state.plan).last()?.name == "stock length"
  expect state.plan.job.stock == Stock { ..Stock.typical(:copper), length: 30_000 }
}

test "the stock length is undone and reset like the other figures" {
  keys = "e500\r" + stock_of("3000")
  expect new_job_after(keys + each("z", "f{right}")).plan.job.stock == Stock.typical(:copper)
  expect new_job_after(keys + each("zy", "f{right}\x1bz")).plan.job.stock.length == 30_000

  var state = new_job_after(keys)
  expect press(edit state, "f{right}").contains("replaced your allowances")
}

test "the sheet's allowances end with the stock length, unless it's 0" {
  keys = each("e500\r", reduced_branch)
  expect sheet_after(keys + stock_of("3000")) == sheet_after(keys) + "  stock length 3000\n"
  expect sheet_after(keys + stock_of("3000") + stock_of("0")) == sheet_after(keys)
}

// Types into a new job whose stock length is 3000.
fn from_stock(keys: Str) -> Text { stock_of("3000") + keys }

// Returns the CUT column of the sheet.
fn printed_cuts(keys: Str) -> List<Text> {
  rows = section(sheet_after(keys), "CUT LIST")[1..]
  rows.map(row => cells(row).last() else panic("a row has cells"))
}

fn van_list(keys: Str) -> List<Text> { section(sheet_after(keys), "FROM THE VAN") }

fn new_screen_after(keys: Str) -> Text {
  var state = App.new(Plan.blank())
  press(edit state, keys)
}

const long_run = "u900\re7400\rd500\r"

test "a long piece keeps its one row, and its couplings are fetched but not drawn" {
  keys = each(from_stock(long_run), long_run + stock_of("3000"))
  (head, rest) = sheet_after(keys).cut_text("CUT LIST\n")
  expect head == sheet_after(long_run).cut_text("CUT LIST\n").0
  expect rest == """
      Piece  Runs  Centers  Less      Less                  CUT
      A-B    up        900  0 open    12 elbow              888
      B-C    east     7400  12 elbow  12 elbow  2 × 3000 + 1372
      C-D    down      500  12 elbow  0 open                488

    FROM THE VAN
      2 elbows
      2 couplings
      8748 mm of 22 mm copper pipe, plus waste

    ALLOWANCES USED (check them against your fittings)
      elbow 12, tee run 12, tee branch 12, valve 20, socket depth 15
      coupling 1
      stock length 3000

    """

  screen = new_screen_after(keys)
  expect screen.contains("│B-C         7400   3 lengths│")
    and screen.contains("│2 elbows, 2 couplings ")
  expect screen.contains("Every distance is known")
}

test "the lengths follow the coupling's figure and the stock length" {
  keys = from_stock(long_run) + "f{up}{up}2.5\r"
  expect printed_cuts(keys)[1] == "2 × 3000 + 1366"
  longer = keys + "{down}6000\r\x1b"
  expect printed_cuts(longer)[1] == "6000 + 1371" and van_list(longer).has("1 coupling")
  expect printed_cuts(longer + "z")[1] == "2 × 3000 + 1366"
  expect printed_cuts(longer + stock_of("0"))[1] == "7376"
  expect sheet_after(longer + stock_of("0")) == sheet_after(long_run)
}

test "a piece takes no more lengths than it needs, and the whole ones come first" {
  exact = from_stock("u500\re3024\rd500\r")
  expect printed_cuts(exact) == ["488", "3000", "488"]
    and not sheet_after(exact).contains("coupling")
  expect printed_cuts(from_stock("e6002\r")) == ["2 × 3000"]
  expect van_list(from_stock("e6002\r"))
    == ["1 coupling", "6000 mm of 22 mm copper pipe, plus waste"]
  expect printed_cuts(from_stock("w5000\r")) == ["3000 + 1998"]
}

test "each piece is joined by couplings of its own size" {
  keys = from_stock("e4000\re1000\rwd3500\r<")
  expect printed_cuts(keys) == ["3000 + 989", "991", "3000 + 486"]
  expect van_list(keys) == [
    "1 tee, 22 with 15 branch",
    "1 coupling, 22",
    "1 coupling, 15",
    "4980 mm of 22 mm copper pipe, plus waste",
    "3486 mm of 15 mm copper pipe, plus waste",
  ]
  expect sheet_after(keys).ends_with("  22: coupling 1\n  15: coupling 1\n  stock length 3000\n")
}

test "these couplings are counted with the drawn ones, once their piece has a distance" {
  drawn = from_stock("e2000\rce4000\r")
  expect printed_cuts(drawn) == ["1999", "3000 + 997"]
  expect van_list(drawn) == ["2 couplings", "5996 mm of 22 mm copper pipe, plus waste"]

  overall = from_stock("meve8000\r")
  expect section(sheet_after(overall), "NOT READY") == ["Measure A-B.", "Measure B-C."]
  expect not sheet_after(overall).contains("coupling")
  expect new_job_after(overall + "w1000\r").plan.dimensions[0].reading == :deduced(70_000)
  expect printed_cuts(overall + "w1000\r") == ["2 × 3000 + 976", "980"]
}

test "a piece in inches is made up to the sixteenth" {
  keys = "f{left.repeat(3)}\r{stock_of("120")}e300\ru12\r"
  expect printed_cuts(keys) == ["2 × 120 + 58 1/4", "11 1/4"]
  expect van_list(keys)
    == ["1 elbow", "2 couplings", "309 1/2 in of 3/4 in threaded steel pipe, plus waste"]
}

test "the last length fills the sockets at the piece's second letter, whichever way it runs" {
  way = each("e", "w")
  expect printed_cuts(from_stock("{way}3010\r")) == ["2993 + 15"]
  expect printed_cuts(from_stock("u500\r{way}3022\r"))[1] == "2993 + 15"
  expect printed_cuts(from_stock("{way}3022\ru500\r"))[0] == "2978 + 30"
}

test "a piece that no lengths of stock can make isn't ready, and its coupling can be corrected" {
  keys = each(stock_of("3") + "e3500\r", from_stock("e3500\rf{up}{up}2000\r\x1b"))
  reason = "A-B can't be made up from stock: a length would be too short for its fittings."
  expect section(sheet_after(keys), "NOT READY") == [reason]
  expect printed_cuts(keys) == ["can't make"]
  expect van_list(keys) == ["0 mm of 22 mm copper pipe, plus the pieces that aren't ready"]
  expect new_screen_after(keys).contains(reason) and new_screen_after(keys).contains("can't make│")
  expect printed_cuts(keys + "f{up}{up}2{down}3000\r") == ["3000 + 496"]
}

fn figure_after(keys: Str) -> Text {
  state = new_job_after(keys)
  :editing_stock(row, _) = state.mode else panic("the dialog is open")
  van.figures(state.plan)[row].name
}

test "the highlight keeps to its figure as a coupling's row comes and goes" {
  keys = long_run + "f{up}3000"
  expect figure_after(keys + each("\r", "\r0\r", "\r{right}", "\r{up}{right}")) == "stock length"
  expect figure_after(keys + up) == "coupling" and figure_after(keys + down) == "elbow"
  expect figure_after(from_stock("e3010\rce500\r<f{up}{up}20\r")) == "reducer, 22 to 15"
}

const one_for_the_next_pipe = "e1000\rvu300\r"

test "a distance that's meant for the next pipe replaces the last one only after Enter" {
  keys = one_for_the_next_pipe
  expect new_screen_after(keys).contains("A to B is 1000 mm. Replace it with 300 mm?")
  expect millimeters_to_cut(keys + each("", "\x1b", "\rz")) == [980]
  expect millimeters_to_cut(keys + "\r") == [280]
  expect new_job_after("e1200\rU300\rn").plan.job == new_job_after("e1200\r").plan.job
}

test "the question names the distance that would be replaced" {
  keys = "w500\rcw700\rcw300\rtt710\r"
  expect new_screen_after(keys).contains("C to B is 700 mm. Replace it with 710 mm?")
  expect new_screen_after(keys + "\r720\r").contains("A to B is 500 mm. Replace it with 720 mm?")
  expect millimeters_to_cut(keys + "\r720\r\x1b") == [499, 708, 299]
}

test "a distance that's unchanged or refused gets no question" {
  expect new_job_after("e1000\r1000\r").mode == :drawing

  keys = "meve2000\rw450\r"
  expect refusal_of("2500\r", keys).contains("leaves no length")
  expect new_job_after(keys + "2500\r").mode == :drawing
  expect millimeters_to_cut(keys + "2500\r\r") == [1530, 430]
}

test "the question comes after the one about direction" {
  keys = "e1000\rumdw500\rd"
  expect new_job_after(keys).mode == :drawing and millimeters_to_cut(keys) == [988, 488]
  expect new_screen_after(keys + "meu600\r").contains("which way?")
  expect new_screen_after(keys + "meu600\ru").contains("A to C is 500 mm. Replace it with 600 mm?")
  expect millimeters_to_cut(keys + "meu600\ru\r") == [988, 588]
}

test "a distance that's turned round is asked about with both directions, unless it's 0" {
  expect new_job_after("mued0\rut0\rd").mode == :drawing
  expect new_screen_after("mued0\rut50\rd").contains("A to D is 0 mm. Replace it with 50 mm?")
  expect new_screen_after("mued50\rut50\rd")
    .contains("A to D is 50 mm up. Replace it with 50 mm down?")
  expect new_screen_after("mued50\rumuwd60\ru")
    .contains("D to A is 50 mm down. Replace it with 60 mm up?")
}

test "any key but Enter keeps the old distance, and does nothing else" {
  keys = "u500\re1000\r" + each("", "t")
  earlier = new_job_after(keys)
  others = ["\x1b", "\t", "\x7f", "\x08", "\x1a", "\n", left, down, "\x1b[E", pasted("12\r")]
  for key in "nsewudmxtjvc<>zyfpq?+.5 Y".chars.map(glyph => "{glyph}")
      + others.map(key => "{key}") {
    expect new_job_after("{keys}300\r{key}") == earlier
  }
}

const ctrl_h = "\x08"

test "an arrow between two distances shows as ?, and they aren't read as one" {
  keys = "{right}800{up}450\r"
  expect new_screen_after(keys).contains("center to center: 800?450▏")
  expect new_screen_after(keys).contains("Type a distance such as")
  expect millimeters_to_cut(keys) == []
  expect millimeters_to_cut(keys + "\x7f".repeat(4) + "\r") == [800]
}

test "Ctrl-H is Backspace, in a distance, in a figure and in the sketch" {
  expect millimeters_to_cut("e1209{ctrl_h}0\r") == [1200]
  expect millimeters_to_cut("u500\ref19{ctrl_h}4\r") == [486]
  expect new_job_after("eu{ctrl_h}") == new_job_after("eu\x7f")
}

test "a figure with a Tab in it is refused" {
  expect words_of(new_screen_after("f1\t4\r")).contains("elbow 1?4▏ mm")
  expect words_of(new_screen_after("f1\t4\r\x1bf")).contains("elbow 12 mm")
  expect millimeters_to_cut("u500\ref14" + each(up, down)) == [486]
}

// Returns each key with each of its modifiers, and one that the terminal's parser doesn't know.
fn every_key() -> List<Event> {
  var keys: List<Key> = [:enter, :tab, :backspace, :escape, :up, :down, :left, :right]
  keys.extend([:home, :end, :page_up, :page_down, :insert, :delete, :function(1), :char('é')])
  for byte in u8(' ')..='~' { keys.push(:char(Char(byte))) }
  var events: List<Event> = [:unknown(copy "\x1b[E".bytes)]
  for mods in Mods.all { events.append(keys.map(key => Event.key(key, mods))) }
  events
}

fn with_event(take state: App, event: Event) -> App {
  var session = ui.Session.new((20, 8))
  session.send_event(event)
  _ = session.render((edit provider) => with ui.View = edit provider { show(edit state) })
  state
}

fn is_a_backspace(event: Event) -> Bool { event is :key(:backspace, _) | :key(:char('h'), :ctrl) }

test "every key ends an entry or shows in it, apart from those that quit, suspend and redraw" {
  is_figure = each(false, true)
  typing_12 = new_job_after(if is_figure { "ef12" } else { "e12" })
  for event in every_key() {
    expected: Text = match event {
      :key(:enter | :escape, :plain) => ""
      :key(:up | :down, :plain) if is_figure => ""
      :key(:char('c' | 'z' | 'l'), :ctrl) => "12"
      :key(:char(glyph), :plain) => "12{glyph}"
      else => if is_a_backspace(event) { "1" } else { "12?" }
    }

    mode = with_event(typing_12, event).mode
    entry = if mode is :typing(typed) | :editing_stock(_, typed) { typed } else { "" }
    expect entry == expected
  }
}

test "an entry with a ? anywhere in it is refused" {
  (unit_keys, whole) = each(("", "87.5"), ("f{left.repeat(2)}\r", `2' 6 1/2"`))
  start = unit_keys + each("e", "ef")
  expect new_job_after("{start}{whole}\r").plan.job != new_job_after(start).plan.job
  for at in 1..=whole.size {
    expect refusal_of("\r", "{start}{whole[..at]}\t{whole[at..]}").starts_with("Type a distance")
  }
}

// Returns the sketch as the screen shows it, and as the sheet does.
fn sketches_after(keys: Str) -> [Text; 2] {
  beside_list = new_screen_after(keys)
    .lines()
    .filter(line => line.contains("│"))
    .map(line => "{line.cut_text("│").0}")
  parts = sheet_after(keys).cut_text("\n\nNorth is").0.split_text("\n\n")
  [beside_list.join("\n"), parts[parts.size - 1]]
}

const measured_in_the_middle = "eee2000\rwmw300\r"

test "a distance that spans a + has its letters, on the screen and on the sheet" {
  (keys, lettered, number, cuts): (Str, Str, Str, List<Int>) = each(
    (measured_in_the_middle, "A-D 2000", "2000", [2000]),
    ("ee2000\ru500\rdwmeu500\ru", "A-C 2000", "500", [1988, 488]),
    ("meveee3000\rwwwwe1000\reme300\r", "B-E (2000)", "1000", [980, 1980]),
  )
  for shown in sketches_after(keys) {
    expect shown.contains(lettered) and shown.count("2000") == 1 and shown.count("-") == 1
    expect shown.contains(number)
  }

  expect millimeters_to_cut(keys) == cuts and not redrawn.has_notes(sheet_after(keys))
  expect section(sheet_after(measured_in_the_middle), "ALSO MEASURED") == ["B to C: 300 east"]
}

test "a distance between neighboring points is written alone, and so is a question" {
  expect sketches_after(measured_in_the_middle + "mw500\r")[1] == """
    A
    ○⣄⡀
     ⠈⠙500⡀ B
         ⠈⠙⠳+⣄⡀
             ⠈⠙300⡀ C
                 ⠈⠙⠳+⣄⡀
                     ⠈(1200)
                         ⠈⠙⠳○
                            D
    """
  for shown in sketches_after(each("e700\re2000\re300\r", "eeu500\rdwmeu500\ru")) {
    expect not shown.contains("-")
  }
}

test "a number whose letters are cut off by the screen's edge is marked" {
  var cut_off = 0
  for columns in 40..100 {
    for line in screen_after(measured_in_the_middle + "eeuee", (columns, 24)).lines() {
      (paper_part, _) = line.cut_text("│")
      if not paper_part.contains("2000") or paper_part.contains("A-D 2000") { continue }
      expect paper_part.starts_with("…")
      cut_off += 1
    }
  }

  expect cut_off > 0
}

test "however a distance is emptied, the Backspaces that follow change nothing, and say why" (
  choices: List<(u8, Bool)>,
  are_ctrl_h: List<Bool>,
) {
  start = "u800\re2000\r" + each("", "mw", "t", "d")
  (text, keys) = entry(choices.first_items(3))
  typed = "4{keys}" + each("", "\t", "\t\r")
  var state = new_job_after(start + typed)
  _ = press(edit state, "\x7f".repeat(1 + text.char_count() + typed.count("\t")))

  earlier = new_job_after(start)
  for is_ctrl_h in are_ctrl_h.first_items(5) + [false] {
    screen = press(edit state, if is_ctrl_h { ctrl_h } else { "\x7f" })
    expect state.plan.job == earlier.plan.job and state.pen == earlier.pen
    expect screen.contains("Backspace has cleared the distance")
  }
}

test "after an emptied distance, any other key does as usual, and so does Backspace after it" {
  (usual, emptied) = (new_job_after("u800\re"), new_job_after("u800\re4{ctrl_h}"))
  for event in every_key() + [Event.paste("12")] {
    if not is_a_backspace(event) {
      expect with_event(emptied, event) == with_event(usual, event)
    }
  }
}
