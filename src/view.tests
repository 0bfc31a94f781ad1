// What fits on the screen: the paper, the list beside it, and the pages that p and ? show.
// The tests of what each key does are in by_keys/.
import ./driver { Driver, left, odd_job, right }
import ./samples { draw, measured, plan_of, sized }

// Returns the numbers that she'd read in a row, apart from those that an ellipsis marks as cut off.
fn numbers_in(row: Str) -> List<Text> {
  var kept = ""
  for glyph in row.chars {
    if glyph is '0'..='9' | '.' | '/' | ' ' | '…' { kept.push_char(glyph) } else { kept.add("  ") }
  }

  kept.split_text("  ")
    .map(part => "{part.trim()}")
    .filter(part => part.bytes.any(byte => byte.is_digit()) and not part.contains("…"))
}

test "a sketch that's larger than the screen follows the pen" {
  expect odd_job(each("u", "n", "w").repeat(30) + "v").screen().contains("⋈")
}

test "a number is never shown with some of its digits off the screen" {
  screen = odd_job(each("e98765\reeeeee", "w98765\rwwwwww"), size: (each(70..100), 40)).screen()
  for line in screen.lines() {
    (paper_part, _) = line.cut_text("│")
    expect paper_part.contains("98765") or paper_part.contains("…") or not paper_part.has('7')
  }
}

test "the cut list is beside the sketch" {
  screen = odd_job("u500\re30\rd").screen()
  expect screen.contains("A-B") and screen.contains("489") and screen.contains("too short")
  expect screen.contains("2 elbows")
}

test "a long cut list scrolls to the piece that the pen is on" {
  expect odd_job("en".repeat(12) + "u800.5\r").screen().contains("│Y-Z        800.5       789.5│")
}

test "with several sizes, the screen's list has each piece's" {
  screen = Driver(plan_of(sized(measured("ece", [(0, 1, :east, 500)]), "ms"))).screen()
  expect screen.contains("22 and 15 mm copper") and screen.contains("│1 reducer ")
  expect screen.contains("│A-B   22          500         495│") and screen.contains("│B-C   15    ")
}

test "a cut that's too wide for the sidebar isn't shown as a smaller one" {
  keys = "f{left.repeat(2)}\ru"
  expect odd_job(keys + "1234 15/16\r").screen().contains("│A-B   1234 15/16  1234 15/16│")
  expect odd_job(keys + each("12345 15/16\r", "123456789 15/16\r")).screen().contains("…│")
}

test "the sheet and the keys can be read on the screen" {
  expect odd_job("e500\rp").screen().contains("CUT LIST")
    and odd_job("?").screen().contains("undo, redo")
  expect odd_job("p\x1be").sketch() == draw("e")
}

test "the sheet keeps a cut's fraction" {
  printed = odd_job("u800.5\re").sheet()
  expect printed.contains("  A-B    up      800.5  0 open    11 elbow  789.5\n")
  expect printed.contains("  789.5 mm of 22 mm copper pipe")
}

test "the list of keys fits on the screen" {
  screen = odd_job("?").screen()
  expect help.lines().all(line => screen.contains(line))
}

test "a wide sheet scrolls sideways" {
  keys = "n".repeat(12) + "vp"
  expect not odd_job(keys).screen().contains("⋈")
    and odd_job(keys + right + right).screen().contains("⋈")
}

test "a sheet that's scrolled doesn't show the end of a number as all of it" {
  screen = odd_job("f{left}{left}\ru30 1/2\re114 3/8\rp{right}").screen()
  expect screen.contains("113 9/16") and not screen.contains("\n14 3/8")
}

test "however the sheet is scrolled, each number on the screen is the sheet's" (
  lengths: [u16; 3],
  spare_columns: u8,
) {
  var job = odd_job(each("", "f{left}{left}\r"))
  for at, length in lengths {
    _ = job.press("{["u", "ee", "n"][at]}{job.app.plan.unit().format(length)}\r")
  }

  lines = job.sheet().lines().map(line => numbers_in(line))
  job.resize((20 + Int(spare_columns % 30), lines.size + 5))
  for key in ["p", right, right, right] {
    rows = job.press(key).lines().map(row => numbers_in(row))
    for at, numbers in lines { expect rows[at].all(shown => numbers.has(shown)) }
  }
}
