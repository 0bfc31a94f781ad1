import ./driver { Driver, down, left, odd_job, reduced_branch, right, stock_of, typical_job, up }
import ./plan { Job }
import ./printed { section }
import ./redrawn
import ./samples { draw, measured, plan_of, sized }
import ./stock { Allowances, Stock }
import ./van

const first_meets_last = "\nNOT READY\n  A-B and D-E would meet, but aren't joined.\n\n"

// Each size of the main has a coupling and a branch of both other sizes, and two reducers follow.
const every_fitting = "eewu<deewu>dece" + "ce<ewu>deewu>>dece" + "ce>>ewu<deewu<<dece" + "ce<"

const long_run = "u900\re7400\rd500\r"

const measured_in_the_middle = "eee2000\rwmw300\r"

// Returns the numbers that she'd read in a row, apart from those that an ellipsis marks as cut off.
fn numbers_in(row: Str) -> List<Text> {
  var kept = ""
  for glyph in row.chars {
    if glyph is '0'..='9' | '.' | '/' | ' ' | '…' { kept.push_char(glyph) } else { kept.add("  ") }
  }

  kept.split_text("  ")
    .map(part => "{part.trim()}")
    .filter(part => part.bytes.any(byte => byte.is_digit()) and not part.contains("…"))
}

// Types into a new job whose stock length is 3000.
fn from_stock(keys: Str) -> Text { stock_of("3000") + keys }

fn figure_after(keys: Str) -> Text {
  job = typical_job(keys)
  :editing_stock(row, _) = job.app.mode else panic("the dialog is open")
  van.figures(job.app.plan)[row].name
}

// Returns the sketch as the screen shows it, and as the sheet does.
fn sketches_after(keys: Str) -> [Text; 2] {
  job = typical_job(keys)
  beside_list =
    job.screen().lines().filter(line => line.contains("│")).map(line => "{line.cut_text("│").0}")
  [beside_list.join("\n"), job.printed_sketch()]
}

test "a sketch that's larger than the screen follows the pen" {
  expect odd_job(each("u", "n", "w").repeat(30) + "v").screen().contains("⋈")
}

test "the cut list is beside the sketch" {
  screen = odd_job("u500\re30\rd").screen()
  expect screen.contains("A-B") and screen.contains("489") and screen.contains("too short")
  expect screen.contains("2 elbows")
}

test "a long cut list scrolls to the piece that the pen is on" {
  expect odd_job("en".repeat(12) + "u800.5\r").screen().contains("│Y-Z        800.5       789.5│")
}

test "the sheet and the keys can be read on the screen" {
  expect odd_job("e500\rp").screen().contains("CUT LIST")
    and odd_job("?").screen().contains("undo, redo")
  expect odd_job("p\x1be").sketch() == draw("e")
}

test "the sheet keeps a cut's fraction" {
  printed = odd_job("u800.5\re").sheet()
  expect printed.contains("  A-B    up      800.5  0 open    11 elbow  789.5\n")
  expect printed.contains("  789.5 mm of 22 mm copper pipe")
}

test "the pipe to fetch leaves out a piece that's too short, and says so" {
  expect odd_job("u800\re30\rd500\r")
    .sheet()
    .contains("  1278 mm of 22 mm copper pipe, plus the pieces that aren't ready\n")
}

test "a piece that's too short is explained" {
  expect odd_job("u500\re30\rd500\r").screen().contains("B-C is too short")
}

test "a changed allowance changes the cuts" {
  expect odd_job("u500\revf14.5\r\r").cuts()[0] == :ready(5000, 4855)
  expect odd_job("e500\rvf{down.repeat(3)}40\r\x1b").cuts() == [:ready(5000, 4600)]
  expect odd_job("f1x\r").app.plan.job == odd_job("").app.plan.job
}

test "an allowance that she typed isn't lost to an arrow" {
  expect odd_job("u500\ref30{down}\r").cuts()[0] == :ready(5000, 4700)
  expect odd_job("u500\ref30\r{down}4{left}").cuts()[0] == :ready(5000, 4700)
  expect odd_job("u500\ref30\r{right}").screen().contains("replaced your allowances")
}

test "no key in the dialog loses a figure, unless she's told" (choices: List<u8>) {
  keys = ["7", "1", ".", "\r", up, down, left, right]
  var job = odd_job(each("f", "e500\rf"))
  for choice in choices.first_items(20) {
    :editing_stock(row, typed) = copy job.app.mode else return
    figure = van.figures(job.app.plan)[row].figure
    (key, earlier) = (keys[choice % keys.size], copy job.app.plan.job.stock)
    screen = job.press(key)
    stock = job.app.plan.job.stock

    if typed.is_empty() {
      is_hers = earlier != Stock.typical(earlier.kind)
      expect screen.contains("replaced your allowances") == (is_hers and stock != earlier)
    } else if job.app.mode is :editing_stock(still, text) and text.starts_with(typed) {
      expect still == row and stock == earlier
    } else {
      var expected = copy earlier
      expected.get(figure) = earlier.kind.unit.parse(typed) else panic("it was dropped")
      expect stock == expected
    }
  }
}

test "a job in inches is cut to the sixteenth" {
  expect odd_job("f{left.repeat(3)}\ru2' 6 1/2\re").screen().contains("30 1/2      29 3/4")
}

test "a measured job never changes its unit" {
  expect odd_job("e500\rf" + each(left, right).repeat(each(1..10))).app.plan.unit() == :millimeters
}

test "a number is never shown with some of its digits off the screen" {
  screen = odd_job(each("e98765\reeeeee", "w98765\rwwwwww"), size: (each(70..100), 40)).screen()
  for line in screen.lines() {
    (paper_part, _) = line.cut_text("│")
    expect paper_part.contains("98765") or paper_part.contains("…") or not paper_part.has('7')
  }
}

test "a wide sheet scrolls sideways" {
  keys = "n".repeat(12) + "vp"
  expect not odd_job(keys).screen().contains("⋈")
    and odd_job(keys + right + right).screen().contains("⋈")
}

test "a sheet that's scrolled doesn't show the end of a number as all of it" {
  screen = odd_job("f{left}{left}\ru30 1/2\re114 3/8\rp{right}").screen()
  expect screen.contains("113 9/16") and not screen.contains("\n14 3/8")
}

test "however the sheet is scrolled, each number on the screen is the sheet's" (
  lengths: [u16; 3],
  spare_columns: u8,
) {
  var job = odd_job(each("", "f{left}{left}\r"))
  for at, length in lengths {
    _ = job.press("{["u", "ee", "n"][at]}{job.app.plan.unit().format(length)}\r")
  }

  lines = job.sheet().lines().map(line => numbers_in(line))
  job.resize((20 + Int(spare_columns % 30), lines.size + 5))
  for key in ["p", right, right, right] {
    rows = job.press(key).lines().map(row => numbers_in(row))
    for at, numbers in lines { expect rows[at].all(shown => numbers.has(shown)) }
  }
}

test "the dialog shows each allowance beside its name" {
  shown = odd_job("f14.5\r").words()
  expect shown.contains(
    each("elbow 14.5 mm", "tee run 13 mm", "tee branch 17 mm", "valve 23 mm", "socket depth 15 mm")
  )
}

test "each allowance can be changed, and the others stay" {
  at = each(0..5)
  keys = each(down.repeat(at), up.repeat(6 - at))
  stock = odd_job("f{keys}7.5\r").app.plan.job.stock
  var expected: [u32; 5] = [110, 130, 170, 230, 150]
  expected[at] = 75
  [elbow, tee_run, tee_branch, valve, socket] = expected
  expect stock
    == Stock.with_own(:copper_22, Allowances { elbow, tee_run, tee_branch, valve, socket })
}

test "another pipe brings its own allowances, keeps the sketch, and can be undone" {
  keys = "u500\ref99\r"
  job = odd_job(keys + right).app.plan.job
  var sketch = odd_job(keys).sketch()
  sketch.resize_all(:large)
  expect job == Job { sketch, stock: Stock.typical(:copper) } and job.pipes() == [:copper_28]
  expect odd_job(keys + right + "\x1bz").app.plan.job == odd_job(keys).app.plan.job
}

test "a job that's measured in inches stays in inches" {
  keys = "f{left.repeat(2)}\re20\rf"
  expect odd_job(keys + each(left, right).repeat(each(1..5))).app.plan.unit() == :inches
}

test "a cut that's too wide for the sidebar isn't shown as a smaller one" {
  keys = "f{left.repeat(2)}\ru"
  expect odd_job(keys + "1234 15/16\r").screen().contains("│A-B   1234 15/16  1234 15/16│")
  expect odd_job(keys + each("12345 15/16\r", "123456789 15/16\r")).screen().contains("…│")
}

test "a run that goes through itself isn't ready, however long its pipes were drawn" {
  keys = each("ee1000\rn300\rw500\rss600\r", "e1000\rn300\rw500\rs600\r")
  expect typical_job(keys).sheet().contains(first_meets_last)
  expect typical_job(keys).millimeters_to_cut() == [988, 276, 476, 588]
  expect typical_job(keys)
    .sheet()
    .contains("  3 elbows\n  2328 mm of 22 mm copper pipe, plus waste\n")
  expect typical_job(keys).screen().contains("A-B and D-E would meet, but aren't joined.")
  expect not typical_job(keys).screen().contains("Every distance is known")
}

test "an end that touches a pipe meets it, and one that stops short doesn't" {
  keys = "ee1000\rn300\rw500\rss"
  expect typical_job(keys + "300\r").sheet().contains(first_meets_last)
  expect not typical_job(keys + each("200\r", "299.9\r")).sheet().contains("NOT READY")
  expect typical_job(keys).sheet().contains("\nNOT READY\n  Measure D-E.\n\n")
}

test "a loop isn't ready until it's joined" {
  keys = "e1000\rn300\rw1000\rs300\r"
  expect typical_job(keys + each("", "jz")).sheet().contains(first_meets_last)
  expect not typical_job(keys + "j").sheet().contains("NOT READY")
  expect typical_job(keys + "j").sheet().contains("  4 elbows\n")
  expect typical_job(keys + "j").millimeters_to_cut() == [976, 276, 976, 276]
}

test "a pipe that passes above another doesn't meet it" {
  expect not typical_job("ee1000\ru100\rn300\rw500\rss600\r").sheet().contains("NOT READY")
}

test "pieces that meet aren't mentioned while any distance is missing" {
  keys = "ee1000\rn300\rw500\rss600\ru"
  expect not typical_job(keys).sheet().contains("meet")
    and not typical_job(keys).screen().contains("would meet")
}

test "each pair that meets has a line, in the order of the cut list" {
  expect typical_job("e1000\rn300\rw500\rs300\re200\rn400\r").sheet().contains("""
    NOT READY
      A-B and D-E would meet, but aren't joined.
      A-B and E-F would meet, but aren't joined.
      A-B and F-G would meet, but aren't joined.
      C-D and F-G would meet, but aren't joined.

    """)
}

test "the printed sketch shows every end, fitting, letter and distance" {
  expect typical_job("e1000\rn300\rw500\rs600\r").counts_in_sketch(["○", "A", "E"]) == [2, 1, 1]
  expect typical_job("ee1000\ru100\rn300\rw500\rss600\r").counts_in_sketch(["○", "A", "F"])
    == [2, 1, 1]
  expect typical_job("eveus").counts_in_sketch(["○", "⋈", "B", "E"]) == [2, 1, 1, 1]

  keys = "e500\ru400\rs300\re200\r"
  expect typical_job(keys).counts_in_sketch(["●", "○"]) == [3, 2]
  expect typical_job(keys).counts_in_sketch(["A", "B", "C", "D", "E", "500", "400", "300", "200"])
    == [1; 9]
  expect typical_job(keys).millimeters_to_cut() == [488, 376, 276, 188]
}

test "p shows the cleared sketch, and leaves her drawing and her pen alone" {
  keys = "e500\ru400\rs300\re200\r"
  expect typical_job(keys + "p").app.mode == :reading(typical_job(keys).sheet(), 0)
  expect typical_job(keys + "p\x1b").app == typical_job(keys).app
  expect typical_job(keys + "p\x1b").screen() == typical_job(keys).screen()
}

test "README.md's example is printed as it was drawn" {
  expect typical_job("u800\rmeve2000\rw450\r").sheet().contains("""

     B
     ●⣄⡀
     ⣿⠈(1550)
    800   ⠈⠙⠳⋈⣄⡀
     ⣿       C⠈⠙450⡀ D
     ○            ⠈⠙⠳○
     A

    North
    """)
}

test "a coupling divides a pipe, and is fetched from the van" {
  keys = "e500\rce700\rve300\r"
  expect typical_job(keys).millimeters_to_cut() == [499, 679, 280]
  expect typical_job(keys)
    .sheet()
    .contains("  1 valve\n  1 coupling\n  1458 mm of 22 mm copper pipe,")
  expect typical_job(keys).sheet().contains("  B-C    east      700  1 coupling  20 valve    679\n")
  expect typical_job(keys).counts_in_sketch(["■", "⋈", "B"]) == [1, 1, 1]
  expect typical_job(keys + each("wwc", "wwczy")).millimeters_to_cut() == [1180, 280]
}

test "a coupling shares its point with no valve and no turn" {
  expect odd_job(each("ecv", "evc", "cenwwsevj")).screen().contains("can't share a point.")
  expect odd_job(each("ecu", "eudc")).screen().contains("A coupling needs straight pipe")
  expect odd_job("cenwwsecj").fittings() == ["4 elbows", "1 coupling"]
}

test "a coupling's figure is in the dialog while the job has one" {
  expect odd_job("e500\rcf{up}{up}2.5\r\x1b" + each("", "cc")).cuts() == [:ready(5000, 4975)]
  expect odd_job("ecf").screen().contains("coupling")
    and not odd_job("eccf").screen().contains("coupling")
}

test "with several sizes, the screen's list has each piece's" {
  screen = Driver(plan_of(sized(measured("ece", [(0, 1, :east, 500)]), "ms"))).screen()
  expect screen.contains("22 and 15 mm copper") and screen.contains("│1 reducer ")
  expect screen.contains("│A-B   22          500         495│") and screen.contains("│B-C   15    ")
}

test "a smaller branch gets a reducing tee, and its own fittings and pipe" {
  expect typical_job(reduced_branch).sizes() == ["22", "22", "15", "15"]
  expect typical_job(reduced_branch).millimeters_to_cut() == [591, 391, 279, 191]
  expect typical_job(reduced_branch).sheet().contains("""
    FROM THE VAN
      1 elbow, 15
      1 tee, 22 with 15 branch
      982 mm of 22 mm copper pipe, plus waste
      470 mm of 15 mm copper pipe, plus waste

    """)
  expect typical_job(reduced_branch).sheet() == typical_job("e600\re400\rwd300\rs200\r<").sheet()
  expect typical_job(reduced_branch + ">")
    .screen()
    .contains("The section with D-E is now 22 mm copper.")
}

test "there's no size beyond the three, and none without a pipe" {
  expect typical_job(reduced_branch).refusal_of("<") == "There's no smaller size than 15 mm copper."
  expect typical_job("e>").refusal_of(">") == "There's no larger size than 28 mm copper."
  expect typical_job(each("", "c")).refusal_of(each("<", ">")) == "Draw a pipe first."
}

test "a main and its branch are resized apart, and that can be undone" {
  expect typical_job(reduced_branch + "nue>").sizes() == ["28", "28", "15", "15"]
  expect typical_job(reduced_branch + each("nue>", "nue>zy")).millimeters_to_cut()
    == [591, 391, 276, 191]
  expect typical_job(reduced_branch + "nue>z").sheet() == typical_job(reduced_branch).sheet()

  expect typical_job(reduced_branch + ">").sheet()
    == typical_job(reduced_branch.replace("<", "")).sheet()
  expect typical_job(reduced_branch + ">").millimeters_to_cut() == [588, 388, 276, 188]
  expect typical_job(reduced_branch + ">>").sheet().contains("  1 tee, 22 with 28 branch\n")
  expect typical_job(reduced_branch + ">>").millimeters_to_cut() == [585, 385, 273, 185]
}

test "a coupling between two sizes is a reducer, which has to stay" {
  keys = "e500\rce700\rve300\r<"
  expect typical_job(keys).millimeters_to_cut() == [495, 680, 285]
  expect typical_job(keys).sheet().contains("""
    FROM THE VAN
      1 valve, 15
      1 reducer, 22 to 15
      495 mm of 22 mm copper pipe, plus waste
      965 mm of 15 mm copper pipe, plus waste

    """)
  expect typical_job(keys + "ww").refusal_of("c").contains("22 and 15")
  expect typical_job(keys + "ww").refusal_of(each("v", "u")).contains("can't share a point")
}

test "resizing keeps the mark, and a distance is deduced through a reducer" {
  expect typical_job("mece<1200\r")
    .sheet()
    .contains("NOT READY\n  Measure A-B.\n  Measure B-C.\n\n")
  keys = "mece<1200\rw500\r"
  expect typical_job(keys).app.plan.dimensions[0].reading == :deduced(7000)
  expect typical_job(keys).millimeters_to_cut() == [695, 495]
    and typical_job(keys).sizes() == ["22", "15"]
}

test "a piece is too short by its own size's sockets" {
  expect typical_job("e500\rce36\r<u100\r").millimeters_to_cut() == [495, 22, 91]
  expect not typical_job("e500\rce36\r<u100\r").sheet().contains("NOT READY")
  (keys, least) = each(("e500\rce35.9\r<u100\r", 36), ("e500\rce36\ru100\r", 43))
  expect typical_job(keys)
    .sheet()
    .contains("B-C is too short for its fittings, which need {least} mm")
}

test "erasing or joining can't leave an elbow between two sizes" {
  expect typical_job(reduced_branch + "nue").refusal_of("\x7f").contains("22 and 15")

  keys = "e1000\rn300\rcn200\r<w1000\rss500\r"
  expect typical_job(keys).refusal_of("j").contains("22 and 15")
  expect typical_job(keys + "j").sheet().contains("A-B and E-F would meet, but aren't joined.")
  expect typical_job(keys.replace("<", "") + "j").millimeters_to_cut() == [976, 287, 187, 976, 476]
}

test "a loop's section goes round to both sides of its coupling" {
  expect typical_job("ecenwwsj<").sizes() == List.filled(5, "15")
  expect typical_job("ecenwwsj<").fittings() == ["4 elbows", "1 coupling"]
}

test "a reducer that loses a side is a coupling, and blank paper keeps the last size" {
  expect typical_job("ece<\x7f").fittings() == ["1 coupling"]
    and typical_job("ece<\x7fe").sizes() == ["22", "22"]
  expect typical_job("e<\x7fu").sizes() == ["15"] and typical_job("ece<\x7f\x7fu").sizes() == ["22"]
}

test "another pipe can be chosen only while the job has one size" {
  expect typical_job(reduced_branch + "f").refusal_of(each(left, right)).contains("several sizes")
  expect typical_job("eu<f{right}").sizes() == ["22", "22"]
  expect typical_job(reduced_branch + ">f{right}{right}").sizes() == List.filled(4, "DN15")
}

test "a job in inches has sizes too" {
  printed = typical_job("f{left.repeat(2)}\re24\re12\rwu10\r<<").sheet()
  expect printed.contains("""
      A-B    1     east       24  0 open     5/8 tee  23 3/8
      B-C    1     east       12  5/8 tee    0 open   11 3/8
      B-D    1/2   up         10  13/16 tee  0 open   9 3/16

    FROM THE VAN
      1 tee, 1 with 1/2 branch
      34 3/4 in of 1 in threaded steel pipe, plus waste
      9 3/16 in of 1/2 in threaded steel pipe, plus waste

    """)
}

test "the list of keys fits on the screen" {
  screen = odd_job("?").screen()
  expect help.lines().all(line => screen.contains(line))
}

test "a changed figure changes only its own fitting, and is kept while that's out of use" {
  keys = reduced_branch + "f{up}{up}14\r{up.repeat(6)}10\r\x1b"
  expect typical_job(keys + each("", "><", "f{left}\x1b", "zzyy")).millimeters_to_cut()
    == [591, 391, 276, 190]
  expect typical_job(keys + ">").millimeters_to_cut() == [588, 388, 276, 188]
  expect typical_job(keys + "zz").millimeters_to_cut() == [591, 391, 279, 191]
  expect typical_job(keys).sheet().contains("  22 with 15 branch: tee run 9, tee branch 14\n")
}

test "another pipe resets even the figures that are out of use, and says so" {
  var job = typical_job(reduced_branch + "f{up}{up}14\r\x1b>")
  expect job.press("f{right}").contains("replaced your allowances")
  expect job.app.plan.job.stock == Stock.typical(:copper)
}

test "every figure of a job that has them all can be seen and changed, at 80 by 24" {
  var job = typical_job("f{right.repeat(3)}\r{every_fitting}f")
  figures = van.figures(job.app.plan)
  expect Set.of(figures.map(shown => shown.figure)).size == 34 and figures.size == 34
  for at, shown in figures {
    var expected = copy job.app.plan.job.stock
    typical = "{shown.name} {expected.get(shown.figure) / 10} mm"
    expect job.words().contains(typical)

    _ = job.press("{100 + at}\r{left}")
    screen = job.words()
    expect screen.contains("{shown.name} {100 + at} mm") and screen.contains("Esc back")
    expect screen.contains("The pipe can't be changed while the job has several sizes.")
    expected.get(shown.figure) = u32(1000 + 10 * at)
    expect job.app.plan.job.stock == expected
    _ = job.press(down)
  }

  expect Set.of(figures.map(shown => shown.name)).size == 34
  expect job.screen().contains("↓ 24 more") and job.press(up).contains("↑ 24 more")
}

test "the printed sketch has each section's size beside it" {
  expect typical_job(reduced_branch).sheet().contains("""

    A
    ○⣄⡀ Ø22
     ⠈⠙600⡀ B
         ⠈⠙⠳●⣄⡀
            ⣿⠈⠙400⡀ C
           300   ⠈⠙⠳○
        Ø15 ⣿
          ⣀⣤●
    E ⣀200⠉ D
    ○⠛⠉

    North
    """)
}

test "the stock length is the last figure, starts at 0 and has no size" {
  expect typical_job(each("", reduced_branch) + "f{up}").words().contains("stock length 0 mm")
  job = typical_job(reduced_branch + stock_of("3000"))
  expect van.figures(job.app.plan).last()?.name == "stock length"
  expect job.app.plan.job.stock == Stock { ..Stock.typical(:copper), length: 30_000 }
}

test "the stock length is undone and reset like the other figures" {
  keys = "e500\r" + stock_of("3000")
  expect typical_job(keys + each("z", "f{right}")).app.plan.job.stock == Stock.typical(:copper)
  expect typical_job(keys + each("zy", "f{right}\x1bz")).app.plan.job.stock.length == 30_000

  var job = typical_job(keys)
  expect job.press("f{right}").contains("replaced your allowances")
}

test "the sheet's allowances end with the stock length, unless it's 0" {
  keys = each("e500\r", reduced_branch)
  expect typical_job(keys + stock_of("3000")).sheet()
    == typical_job(keys).sheet() + "  stock length 3000\n"
  expect typical_job(keys + stock_of("3000") + stock_of("0")).sheet() == typical_job(keys).sheet()
}

test "a long piece keeps its one row, and its couplings are fetched but not drawn" {
  keys = each(from_stock(long_run), long_run + stock_of("3000"))
  (head, rest) = typical_job(keys).sheet().cut_text("CUT LIST\n")
  expect head == typical_job(long_run).sheet().cut_text("CUT LIST\n").0
  expect rest == """
      Piece  Runs  Centers  Less      Less                  CUT
      A-B    up        900  0 open    12 elbow              888
      B-C    east     7400  12 elbow  12 elbow  2 × 3000 + 1372
      C-D    down      500  12 elbow  0 open                488

    FROM THE VAN
      2 elbows
      2 couplings
      8748 mm of 22 mm copper pipe, plus waste

    ALLOWANCES USED (check them against your fittings)
      elbow 12, tee run 12, tee branch 12, valve 20, socket depth 15
      coupling 1
      stock length 3000

    """

  screen = typical_job(keys).screen()
  expect screen.contains("│B-C         7400   3 lengths│")
    and screen.contains("│2 elbows, 2 couplings ")
  expect screen.contains("Every distance is known")
}

test "the lengths follow the coupling's figure and the stock length" {
  keys = from_stock(long_run) + "f{up}{up}2.5\r"
  expect typical_job(keys).printed_cuts()[1] == "2 × 3000 + 1366"
  longer = keys + "{down}6000\r\x1b"
  expect typical_job(longer).printed_cuts()[1] == "6000 + 1371"
    and typical_job(longer).van_list().has("1 coupling")
  expect typical_job(longer + "z").printed_cuts()[1] == "2 × 3000 + 1366"
  expect typical_job(longer + stock_of("0")).printed_cuts()[1] == "7376"
  expect typical_job(longer + stock_of("0")).sheet() == typical_job(long_run).sheet()
}

test "a piece takes no more lengths than it needs, and the whole ones come first" {
  exact = from_stock("u500\re3024\rd500\r")
  expect typical_job(exact).printed_cuts() == ["488", "3000", "488"]
    and not typical_job(exact).sheet().contains("coupling")
  expect typical_job(from_stock("e6002\r")).printed_cuts() == ["2 × 3000"]
  expect typical_job(from_stock("e6002\r")).van_list()
    == ["1 coupling", "6000 mm of 22 mm copper pipe, plus waste"]
  expect typical_job(from_stock("w5000\r")).printed_cuts() == ["3000 + 1998"]
}

test "each piece is joined by couplings of its own size" {
  keys = from_stock("e4000\re1000\rwd3500\r<")
  expect typical_job(keys).printed_cuts() == ["3000 + 989", "991", "3000 + 486"]
  expect typical_job(keys).van_list() == [
    "1 tee, 22 with 15 branch",
    "1 coupling, 22",
    "1 coupling, 15",
    "4980 mm of 22 mm copper pipe, plus waste",
    "3486 mm of 15 mm copper pipe, plus waste",
  ]
  expect typical_job(keys)
    .sheet()
    .ends_with("  22: coupling 1\n  15: coupling 1\n  stock length 3000\n")
}

test "these couplings are counted with the drawn ones, once their piece has a distance" {
  drawn = from_stock("e2000\rce4000\r")
  expect typical_job(drawn).printed_cuts() == ["1999", "3000 + 997"]
  expect typical_job(drawn).van_list()
    == ["2 couplings", "5996 mm of 22 mm copper pipe, plus waste"]

  overall = from_stock("meve8000\r")
  expect section(typical_job(overall).sheet(), "NOT READY") == ["Measure A-B.", "Measure B-C."]
  expect not typical_job(overall).sheet().contains("coupling")
  expect typical_job(overall + "w1000\r").app.plan.dimensions[0].reading == :deduced(70_000)
  expect typical_job(overall + "w1000\r").printed_cuts() == ["2 × 3000 + 976", "980"]
}

test "a piece in inches is made up to the sixteenth" {
  keys = "f{left.repeat(3)}\r{stock_of("120")}e300\ru12\r"
  expect typical_job(keys).printed_cuts() == ["2 × 120 + 58 1/4", "11 1/4"]
  expect typical_job(keys).van_list()
    == ["1 elbow", "2 couplings", "309 1/2 in of 3/4 in threaded steel pipe, plus waste"]
}

test "the last length fills the sockets at the piece's second letter, whichever way it runs" {
  way = each("e", "w")
  expect typical_job(from_stock("{way}3010\r")).printed_cuts() == ["2993 + 15"]
  expect typical_job(from_stock("u500\r{way}3022\r")).printed_cuts()[1] == "2993 + 15"
  expect typical_job(from_stock("{way}3022\ru500\r")).printed_cuts()[0] == "2978 + 30"
}

test "a piece that no lengths of stock can make isn't ready, and its coupling can be corrected" {
  keys = each(stock_of("3") + "e3500\r", from_stock("e3500\rf{up}{up}2000\r\x1b"))
  reason = "A-B can't be made up from stock: a length would be too short for its fittings."
  expect section(typical_job(keys).sheet(), "NOT READY") == [reason]
  expect typical_job(keys).printed_cuts() == ["can't make"]
  expect typical_job(keys).van_list()
    == ["0 mm of 22 mm copper pipe, plus the pieces that aren't ready"]
  expect typical_job(keys).screen().contains(reason)
    and typical_job(keys).screen().contains("can't make│")
  expect typical_job(keys + "f{up}{up}2{down}3000\r").printed_cuts() == ["3000 + 496"]
}

test "the highlight keeps to its figure as a coupling's row comes and goes" {
  keys = long_run + "f{up}3000"
  expect figure_after(keys + each("\r", "\r0\r", "\r{right}", "\r{up}{right}")) == "stock length"
  expect figure_after(keys + up) == "coupling" and figure_after(keys + down) == "elbow"
  expect figure_after(from_stock("e3010\rce500\r<f{up}{up}20\r")) == "reducer, 22 to 15"
}

test "a distance that spans a + has its letters, on the screen and on the sheet" {
  (keys, lettered, number, cuts): (Str, Str, Str, List<Int?>) = each(
    (measured_in_the_middle, "A-D 2000", "2000", [2000]),
    ("ee2000\ru500\rdwmeu500\ru", "A-C 2000", "500", [1988, 488]),
    ("meveee3000\rwwwwe1000\reme300\r", "B-E (2000)", "1000", [980, 1980]),
  )
  for shown in sketches_after(keys) {
    expect shown.contains(lettered) and shown.count("2000") == 1 and shown.count("-") == 1
    expect shown.contains(number)
  }

  expect typical_job(keys).millimeters_to_cut() == cuts
    and not redrawn.has_notes(typical_job(keys).sheet())
  expect section(typical_job(measured_in_the_middle).sheet(), "ALSO MEASURED")
    == ["B to C: 300 east"]
}

test "a distance between neighboring points is written alone, and so is a question" {
  expect sketches_after(measured_in_the_middle + "mw500\r")[1] == """
    A
    ○⣄⡀
     ⠈⠙500⡀ B
         ⠈⠙⠳+⣄⡀
             ⠈⠙300⡀ C
                 ⠈⠙⠳+⣄⡀
                     ⠈(1200)
                         ⠈⠙⠳○
                            D
    """
  for shown in sketches_after(each("e700\re2000\re300\r", "eeu500\rdwmeu500\ru")) {
    expect not shown.contains("-")
  }
}

test "a number whose letters are cut off by the screen's edge is marked" {
  var cut_off = 0
  for columns in 40..100 {
    for line in odd_job(measured_in_the_middle + "eeuee", (columns, 24)).screen().lines() {
      (paper_part, _) = line.cut_text("│")
      if not paper_part.contains("2000") or paper_part.contains("A-D 2000") { continue }
      expect paper_part.starts_with("…")
      cut_off += 1
    }
  }

  expect cut_off > 0
}
