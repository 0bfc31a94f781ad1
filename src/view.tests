import ./driver { Driver, left, odd_job, reduced_branch, right, typical_job }
import ./printed { section }
import ./redrawn
import ./samples { draw, measured, plan_of, sized }

const first_meets_last = "\nNOT READY\n  A-B and D-E would meet, but aren't joined.\n\n"

const measured_in_the_middle = "eee2000\rwmw300\r"

// Returns the numbers that she'd read in a row, apart from those that an ellipsis marks as cut off.
fn numbers_in(row: Str) -> List<Text> {
  var kept = ""
  for glyph in row.chars {
    if glyph is '0'..='9' | '.' | '/' | ' ' | '…' { kept.push_char(glyph) } else { kept.add("  ") }
  }

  kept.split_text("  ")
    .map(part => "{part.trim()}")
    .filter(part => part.bytes.any(byte => byte.is_digit()) and not part.contains("…"))
}

// Returns the sketch as the screen shows it, and as the sheet does.
fn sketches_after(keys: Str) -> [Text; 2] {
  job = typical_job(keys)
  beside_list =
    job.screen().lines().filter(line => line.contains("│")).map(line => "{line.cut_text("│").0}")
  [beside_list.join("\n"), job.printed_sketch()]
}

test "a sketch that's larger than the screen follows the pen" {
  expect odd_job(each("u", "n", "w").repeat(30) + "v").screen().contains("⋈")
}

test "the cut list is beside the sketch" {
  screen = odd_job("u500\re30\rd").screen()
  expect screen.contains("A-B") and screen.contains("489") and screen.contains("too short")
  expect screen.contains("2 elbows")
}

test "a long cut list scrolls to the piece that the pen is on" {
  expect odd_job("en".repeat(12) + "u800.5\r").screen().contains("│Y-Z        800.5       789.5│")
}

test "the sheet and the keys can be read on the screen" {
  expect odd_job("e500\rp").screen().contains("CUT LIST")
    and odd_job("?").screen().contains("undo, redo")
  expect odd_job("p\x1be").sketch() == draw("e")
}

test "the sheet keeps a cut's fraction" {
  printed = odd_job("u800.5\re").sheet()
  expect printed.contains("  A-B    up      800.5  0 open    11 elbow  789.5\n")
  expect printed.contains("  789.5 mm of 22 mm copper pipe")
}

test "the pipe to fetch leaves out a piece that's too short, and says so" {
  expect odd_job("u800\re30\rd500\r")
    .sheet()
    .contains("  1278 mm of 22 mm copper pipe, plus the pieces that aren't ready\n")
}

test "a piece that's too short is explained" {
  expect odd_job("u500\re30\rd500\r").screen().contains("B-C is too short")
}

test "a number is never shown with some of its digits off the screen" {
  screen = odd_job(each("e98765\reeeeee", "w98765\rwwwwww"), size: (each(70..100), 40)).screen()
  for line in screen.lines() {
    (paper_part, _) = line.cut_text("│")
    expect paper_part.contains("98765") or paper_part.contains("…") or not paper_part.has('7')
  }
}

test "a wide sheet scrolls sideways" {
  keys = "n".repeat(12) + "vp"
  expect not odd_job(keys).screen().contains("⋈")
    and odd_job(keys + right + right).screen().contains("⋈")
}

test "a sheet that's scrolled doesn't show the end of a number as all of it" {
  screen = odd_job("f{left}{left}\ru30 1/2\re114 3/8\rp{right}").screen()
  expect screen.contains("113 9/16") and not screen.contains("\n14 3/8")
}

test "however the sheet is scrolled, each number on the screen is the sheet's" (
  lengths: [u16; 3],
  spare_columns: u8,
) {
  var job = odd_job(each("", "f{left}{left}\r"))
  for at, length in lengths {
    _ = job.press("{["u", "ee", "n"][at]}{job.app.plan.unit().format(length)}\r")
  }

  lines = job.sheet().lines().map(line => numbers_in(line))
  job.resize((20 + Int(spare_columns % 30), lines.size + 5))
  for key in ["p", right, right, right] {
    rows = job.press(key).lines().map(row => numbers_in(row))
    for at, numbers in lines { expect rows[at].all(shown => numbers.has(shown)) }
  }
}

test "a cut that's too wide for the sidebar isn't shown as a smaller one" {
  keys = "f{left.repeat(2)}\ru"
  expect odd_job(keys + "1234 15/16\r").screen().contains("│A-B   1234 15/16  1234 15/16│")
  expect odd_job(keys + each("12345 15/16\r", "123456789 15/16\r")).screen().contains("…│")
}

test "a run that goes through itself isn't ready, however long its pipes were drawn" {
  keys = each("ee1000\rn300\rw500\rss600\r", "e1000\rn300\rw500\rs600\r")
  expect typical_job(keys).sheet().contains(first_meets_last)
  expect typical_job(keys).millimeters_to_cut() == [988, 276, 476, 588]
  expect typical_job(keys)
    .sheet()
    .contains("  3 elbows\n  2328 mm of 22 mm copper pipe, plus waste\n")
  expect typical_job(keys).screen().contains("A-B and D-E would meet, but aren't joined.")
  expect not typical_job(keys).screen().contains("Every distance is known")
}

test "an end that touches a pipe meets it, and one that stops short doesn't" {
  keys = "ee1000\rn300\rw500\rss"
  expect typical_job(keys + "300\r").sheet().contains(first_meets_last)
  expect not typical_job(keys + each("200\r", "299.9\r")).sheet().contains("NOT READY")
  expect typical_job(keys).sheet().contains("\nNOT READY\n  Measure D-E.\n\n")
}

test "a loop isn't ready until it's joined" {
  keys = "e1000\rn300\rw1000\rs300\r"
  expect typical_job(keys + each("", "jz")).sheet().contains(first_meets_last)
  expect not typical_job(keys + "j").sheet().contains("NOT READY")
  expect typical_job(keys + "j").sheet().contains("  4 elbows\n")
  expect typical_job(keys + "j").millimeters_to_cut() == [976, 276, 976, 276]
}

test "a pipe that passes above another doesn't meet it" {
  expect not typical_job("ee1000\ru100\rn300\rw500\rss600\r").sheet().contains("NOT READY")
}

test "pieces that meet aren't mentioned while any distance is missing" {
  keys = "ee1000\rn300\rw500\rss600\ru"
  expect not typical_job(keys).sheet().contains("meet")
    and not typical_job(keys).screen().contains("would meet")
}

test "each pair that meets has a line, in the order of the cut list" {
  expect typical_job("e1000\rn300\rw500\rs300\re200\rn400\r").sheet().contains("""
    NOT READY
      A-B and D-E would meet, but aren't joined.
      A-B and E-F would meet, but aren't joined.
      A-B and F-G would meet, but aren't joined.
      C-D and F-G would meet, but aren't joined.

    """)
}

test "the printed sketch shows every end, fitting, letter and distance" {
  expect typical_job("e1000\rn300\rw500\rs600\r").counts_in_sketch(["○", "A", "E"]) == [2, 1, 1]
  expect typical_job("ee1000\ru100\rn300\rw500\rss600\r").counts_in_sketch(["○", "A", "F"])
    == [2, 1, 1]
  expect typical_job("eveus").counts_in_sketch(["○", "⋈", "B", "E"]) == [2, 1, 1, 1]

  keys = "e500\ru400\rs300\re200\r"
  expect typical_job(keys).counts_in_sketch(["●", "○"]) == [3, 2]
  expect typical_job(keys).counts_in_sketch(["A", "B", "C", "D", "E", "500", "400", "300", "200"])
    == [1; 9]
  expect typical_job(keys).millimeters_to_cut() == [488, 376, 276, 188]
}

test "p shows the cleared sketch, and leaves her drawing and her pen alone" {
  keys = "e500\ru400\rs300\re200\r"
  expect typical_job(keys + "p").app.mode == :reading(typical_job(keys).sheet(), 0)
  expect typical_job(keys + "p\x1b").app == typical_job(keys).app
  expect typical_job(keys + "p\x1b").screen() == typical_job(keys).screen()
}

test "README.md's example is printed as it was drawn" {
  expect typical_job("u800\rmeve2000\rw450\r").sheet().contains("""

     B
     ●⣄⡀
     ⣿⠈(1550)
    800   ⠈⠙⠳⋈⣄⡀
     ⣿       C⠈⠙450⡀ D
     ○            ⠈⠙⠳○
     A

    North
    """)
}

test "with several sizes, the screen's list has each piece's" {
  screen = Driver(plan_of(sized(measured("ece", [(0, 1, :east, 500)]), "ms"))).screen()
  expect screen.contains("22 and 15 mm copper") and screen.contains("│1 reducer ")
  expect screen.contains("│A-B   22          500         495│") and screen.contains("│B-C   15    ")
}

test "the list of keys fits on the screen" {
  screen = odd_job("?").screen()
  expect help.lines().all(line => screen.contains(line))
}

test "the printed sketch has each section's size beside it" {
  expect typical_job(reduced_branch).sheet().contains("""

    A
    ○⣄⡀ Ø22
     ⠈⠙600⡀ B
         ⠈⠙⠳●⣄⡀
            ⣿⠈⠙400⡀ C
           300   ⠈⠙⠳○
        Ø15 ⣿
          ⣀⣤●
    E ⣀200⠉ D
    ○⠛⠉

    North
    """)
}

test "a distance that spans a + has its letters, on the screen and on the sheet" {
  (keys, lettered, number, cuts): (Str, Str, Str, List<Int?>) = each(
    (measured_in_the_middle, "A-D 2000", "2000", [2000]),
    ("ee2000\ru500\rdwmeu500\ru", "A-C 2000", "500", [1988, 488]),
    ("meveee3000\rwwwwe1000\reme300\r", "B-E (2000)", "1000", [980, 1980]),
  )
  for shown in sketches_after(keys) {
    expect shown.contains(lettered) and shown.count("2000") == 1 and shown.count("-") == 1
    expect shown.contains(number)
  }

  expect typical_job(keys).millimeters_to_cut() == cuts
    and not redrawn.has_notes(typical_job(keys).sheet())
  expect section(typical_job(measured_in_the_middle).sheet(), "ALSO MEASURED")
    == ["B to C: 300 east"]
}

test "a distance between neighboring points is written alone, and so is a question" {
  expect sketches_after(measured_in_the_middle + "mw500\r")[1] == """
    A
    ○⣄⡀
     ⠈⠙500⡀ B
         ⠈⠙⠳+⣄⡀
             ⠈⠙300⡀ C
                 ⠈⠙⠳+⣄⡀
                     ⠈(1200)
                         ⠈⠙⠳○
                            D
    """
  for shown in sketches_after(each("e700\re2000\re300\r", "eeu500\rdwmeu500\ru")) {
    expect not shown.contains("-")
  }
}

test "a number whose letters are cut off by the screen's edge is marked" {
  var cut_off = 0
  for columns in 40..100 {
    for line in odd_job(measured_in_the_middle + "eeuee", (columns, 24)).screen().lines() {
      (paper_part, _) = line.cut_text("│")
      if not paper_part.contains("2000") or paper_part.contains("A-D 2000") { continue }
      expect paper_part.starts_with("…")
      cut_off += 1
    }
  }

  expect cut_off > 0
}
