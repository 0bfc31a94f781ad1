// The sketch as it's printed, and the letters on a number that spans a +.
import ../driver { left, odd_job, reduced_branch, typical_job }
import ../printed { section }
import ../redrawn

const measured_in_the_middle = "eee2000\rwmw300\r"

// Returns the sketch as the screen shows it, and as the sheet does.
fn sketches_after(keys: Str) -> [Text; 2] {
  job = typical_job(keys)
  beside_list =
    job.screen().lines().filter(line => line.contains("│")).map(line => "{line.cut_text("│").0}")
  [beside_list.join("\n"), job.printed_sketch()]
}

test "README.md's example is printed as it was drawn" {
  expect typical_job("u800\rmeve2000\rw450\r").sheet().contains("""

     B
     ●⣄⡀
     ⣿⠈(1550)
    800   ⠈⠙⠳⋈⣄⡀
     ⣿       C⠈⠙450⡀ D
     ○            ⠈⠙⠳○
     A

    North
    """)
}

test "the printed sketch shows every end, fitting, letter and distance" {
  expect typical_job("e1000\rn300\rw500\rs600\r").counts_in_sketch(["○", "A", "E"]) == [2, 1, 1]
  expect typical_job("ee1000\ru100\rn300\rw500\rss600\r").counts_in_sketch(["○", "A", "F"])
    == [2, 1, 1]
  expect typical_job("eveus").counts_in_sketch(["○", "⋈", "B", "E"]) == [2, 1, 1, 1]

  job = typical_job("e500\ru400\rs300\re200\r")
  expect job.counts_in_sketch(["●", "○"]) == [3, 2]
  expect job.counts_in_sketch(["A", "B", "C", "D", "E", "500", "400", "300", "200"]) == [1; 9]
  expect job.millimeters_to_cut() == [488, 376, 276, 188]
}

test "p shows the cleared sketch, and leaves her drawing and her pen alone" {
  keys = "e500\ru400\rs300\re200\r"
  job = typical_job(keys)
  expect typical_job(keys + "p").app.mode == :reading(job.sheet(), 0)
  expect typical_job(keys + "p\x1b").app == job.app
  expect typical_job(keys + "p\x1b").screen() == job.screen()
}

test "the printed sketch has each section's size beside it" {
  expect typical_job(reduced_branch).sheet().contains("""

    A
    ○⣄⡀ Ø22
     ⠈⠙600⡀ B
         ⠈⠙⠳●⣄⡀
            ⣿⠈⠙400⡀ C
           300   ⠈⠙⠳○
        Ø15 ⣿
          ⣀⣤●
    E ⣀200⠉ D
    ○⠛⠉

    North
    """)
}

test "a distance that spans a + has its letters, on the screen and on the sheet" {
  (keys, lettered, number, cuts): (Str, Str, Str, List<Int?>) = each(
    (measured_in_the_middle, "A-D 2000", "2000", [2000]),
    ("ee2000\ru500\rdwmeu500\ru", "A-C 2000", "500", [1988, 488]),
    ("meveee3000\rwwwwe1000\reme300\r", "B-E (2000)", "1000", [980, 1980]),
  )
  for shown in sketches_after(keys) {
    expect shown.contains(lettered) and shown.count("2000") == 1 and shown.count("-") == 1
    expect shown.contains(number)
  }

  expect typical_job(keys).millimeters_to_cut() == cuts
    and not redrawn.has_notes(typical_job(keys).sheet())
  expect section(typical_job(measured_in_the_middle).sheet(), "ALSO MEASURED")
    == ["B to C: 300 east"]
}

test "a distance in inches has its letters too" {
  job = typical_job("f{left.repeat(4)}\reee6' 6 1/2\rwmw12 3/8\r")
  expect job.app.plan.job.pipes() == [:steel_half]
  expect job.printed_sketch().contains("A-D 78 1/2") and job.printed_cuts() == ["78 1/2"]
}

test "a number stays alone where its pipe only passes behind another's point" {
  job = typical_job("ee2000\ru500\rs300\r")
  expect job.printed_sketch() == """
    A               C
    ○⣄⡀           ⣀⣤●
     ⠈⠙2000 D ⣀300⠉ ⣿
         ⠈  ○⠛⠉    500
              ⠘⠳⢦⣄⡀ ⣿
                 ⠈⠙⠳●
                    B
    """
  expect job.millimeters_to_cut() == [1988, 476, 288]
}

test "a distance between neighboring points is written alone, and so is a question" {
  expect sketches_after(measured_in_the_middle + "mw500\r")[1] == """
    A
    ○⣄⡀
     ⠈⠙500⡀ B
         ⠈⠙⠳+⣄⡀
             ⠈⠙300⡀ C
                 ⠈⠙⠳+⣄⡀
                     ⠈(1200)
                         ⠈⠙⠳○
                            D
    """
  for shown in sketches_after(each("e700\re2000\re300\r", "eeu500\rdwmeu500\ru")) {
    expect not shown.contains("-")
  }
}

test "a number whose letters are cut off by the screen's edge is marked" {
  var cut_off = 0
  for columns in 40..100 {
    for line in odd_job(measured_in_the_middle + "eeuee", (columns, 24)).screen().lines() {
      (paper_part, _) = line.cut_text("│")
      if not paper_part.contains("2000") or paper_part.contains("A-D 2000") { continue }
      expect paper_part.starts_with("…")
      cut_off += 1
    }
  }

  expect cut_off > 0
}
