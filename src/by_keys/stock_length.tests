// Setting the stock length, and making up the pieces that are longer.
import ../driver { down, left, reduced_branch, right, with_stock_length, typical_job, up }
import ../figures { Figures }
import ../printed { section }
import ../van

const long_run = "u900\re7400\rd500\r"

// Returns these keys, after those that set a stock length of 3000.
fn from_stock(keys: Str) -> Text { with_stock_length("3000") + keys }

fn figure_after(keys: Str) -> Text {
  job = typical_job(keys)
  :editing_figures(row, _) = job.app.mode else panic("the dialog is open")
  van.named_figures(job.app.plan)[row].name
}

test "the stock length is the last figure, starts at 0 and has no size" {
  expect typical_job(each("", reduced_branch) + "f{up}").words().contains("stock length 0 mm")
  job = typical_job(reduced_branch + with_stock_length("3000"))
  expect van.named_figures(job.app.plan).last()?.name == "stock length"
  expect job.app.plan.job.figures == Figures { ..Figures.typical(:copper), stock_length: 30_000 }
}

test "the stock length is undone and reset like the other figures" {
  keys = "e500\r" + with_stock_length("3000")
  expect typical_job(keys + each("z", "f{right}")).app.plan.job.figures == Figures.typical(:copper)
  expect typical_job(keys + each("zy", "f{right}\x1bz")).app.plan.job.figures.stock_length == 30_000

  var job = typical_job(keys)
  expect job.press("f{right}").contains("replaced your allowances")
}

test "the highlight keeps to its figure as a coupling's row comes and goes" {
  keys = long_run + "f{up}3000"
  expect figure_after(keys + each("\r", "\r0\r", "\r{right}", "\r{up}{right}")) == "stock length"
  expect figure_after(keys + up) == "coupling" and figure_after(keys + down) == "elbow"
  expect figure_after(from_stock("e3010\rce500\r<f{up}{up}20\r")) == "reducer, 22 to 15"
}

test "the sheet's allowances end with the stock length, unless it's 0" {
  keys = each("e500\r", reduced_branch)
  expect typical_job(keys + with_stock_length("3000")).sheet()
    == typical_job(keys).sheet() + "  stock length 3000\n"
  expect typical_job(keys + with_stock_length("3000") + with_stock_length("0")).sheet()
    == typical_job(keys).sheet()
}

test "a long piece keeps its one row, and its couplings are fetched but not drawn" {
  job = typical_job(each(from_stock(long_run), long_run + with_stock_length("3000")))
  (head, rest) = job.sheet().cut_text("CUT LIST\n")
  expect head == typical_job(long_run).sheet().cut_text("CUT LIST\n").0
  expect rest == """
      Piece  Runs  Centers  Less      Less                  CUT
      A-B    up        900  0 open    12 elbow              888
      B-C    east     7400  12 elbow  12 elbow  2 × 3000 + 1372
      C-D    down      500  12 elbow  0 open                488

    FROM THE VAN
      2 elbows
      2 couplings
      8748 mm of 22 mm copper pipe, plus waste

    ALLOWANCES USED (check them against your fittings)
      elbow 12, tee run 12, tee branch 12, valve 20, socket depth 15
      coupling 1
      stock length 3000

    """

  screen = job.screen()
  expect screen.contains("│B-C         7400   3 lengths│")
    and screen.contains("│2 elbows, 2 couplings ")
  expect screen.contains("Every distance is known")
}

test "the lengths follow the coupling's figure and the stock length" {
  keys = from_stock(long_run) + "f{up}{up}2.5\r"
  expect typical_job(keys).printed_cuts()[1] == "2 × 3000 + 1366"
  longer = keys + "{down}6000\r\x1b"
  expect typical_job(longer).printed_cuts()[1] == "6000 + 1371"
    and typical_job(longer).van_list().has("1 coupling")
  expect typical_job(longer + "z").printed_cuts()[1] == "2 × 3000 + 1366"
  expect typical_job(longer + with_stock_length("0")).printed_cuts()[1] == "7376"
  expect typical_job(longer + with_stock_length("0")).sheet() == typical_job(long_run).sheet()
}

test "a piece takes no more lengths than it needs, and the whole ones come first" {
  exact = from_stock("u500\re3024\rd500\r")
  expect typical_job(exact).printed_cuts() == ["488", "3000", "488"]
    and not typical_job(exact).sheet().contains("coupling")
  expect typical_job(from_stock("e6002\r")).printed_cuts() == ["2 × 3000"]
  expect typical_job(from_stock("e6002\r")).van_list()
    == ["1 coupling", "6000 mm of 22 mm copper pipe, plus waste"]
  expect typical_job(from_stock("w5000\r")).printed_cuts() == ["3000 + 1998"]
}

test "each piece is joined by couplings of its own size" {
  job = typical_job(from_stock("e4000\re1000\rwd3500\r<"))
  expect job.printed_cuts() == ["3000 + 989", "991", "3000 + 486"]
  expect job.van_list() == [
    "1 tee, 22 with 15 branch",
    "1 coupling, 22",
    "1 coupling, 15",
    "4980 mm of 22 mm copper pipe, plus waste",
    "3486 mm of 15 mm copper pipe, plus waste",
  ]
  expect job.sheet().ends_with("  22: coupling 1\n  15: coupling 1\n  stock length 3000\n")
}

test "these couplings are counted with the drawn ones, once their piece has a distance" {
  drawn = from_stock("e2000\rce4000\r")
  expect typical_job(drawn).printed_cuts() == ["1999", "3000 + 997"]
  expect typical_job(drawn).van_list()
    == ["2 couplings", "5996 mm of 22 mm copper pipe, plus waste"]

  overall = from_stock("meve8000\r")
  expect section(typical_job(overall).sheet(), "NOT READY") == ["Measure A-B.", "Measure B-C."]
  expect not typical_job(overall).sheet().contains("coupling")
  expect typical_job(overall + "w1000\r").app.plan.dimensions[0].reading == :deduced(70_000)
  expect typical_job(overall + "w1000\r").printed_cuts() == ["2 × 3000 + 976", "980"]
}

test "a loop's deduced side is made up like its measured one" {
  job = typical_job(from_stock("e4000\rn500\rwsj"))
  expect job.screen().contains("Joined.")
  expect job.printed_cuts() == ["3000 + 974", "476", "3000 + 974", "476"]
  expect job.van_list() == ["4 elbows", "2 couplings", "8900 mm of 22 mm copper pipe, plus waste"]
}

test "a piece in inches is made up to the sixteenth" {
  job = typical_job("f{left.repeat(3)}\r{with_stock_length("120")}e300\ru12\r")
  expect job.printed_cuts() == ["2 × 120 + 58 1/4", "11 1/4"]
  expect job.van_list()
    == ["1 elbow", "2 couplings", "309 1/2 in of 3/4 in threaded steel pipe, plus waste"]
}

test "the last length fills the sockets at the piece's second letter, whichever way it runs" {
  way = each("e", "w")
  expect typical_job(from_stock("{way}3010\r")).printed_cuts() == ["2993 + 15"]
  expect typical_job(from_stock("u500\r{way}3022\r")).printed_cuts()[1] == "2993 + 15"
  expect typical_job(from_stock("{way}3022\ru500\r")).printed_cuts()[0] == "2978 + 30"
}

test "a piece that no lengths of stock can make isn't ready, and its coupling can be corrected" {
  keys = each(with_stock_length("3") + "e3500\r", from_stock("e3500\rf{up}{up}2000\r\x1b"))
  job = typical_job(keys)
  reason = "A-B can't be made up from stock: a length would be too short for its fittings."
  expect section(job.sheet(), "NOT READY") == [reason]
  expect job.printed_cuts() == ["can't make"]
  expect job.van_list() == ["0 mm of 22 mm copper pipe, plus the pieces that aren't ready"]
  expect job.screen().contains(reason) and job.screen().contains("can't make│")
  expect typical_job(keys + "f{up}{up}2{down}3000\r").printed_cuts() == ["3000 + 496"]
}
