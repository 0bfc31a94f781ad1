// Which distance a number goes to, what's asked for next, and going back to a distance with t.
import ../driver { odd_job, typical_job }
import ../paper

const three_west = "w500\rcww700\rcwww300\r"

// Returns the highlighted piece's name in the list, and the pipe that's highlighted in the picture.
fn highlights_after(keys: Str) -> (Text, List<Text>) {
  runs = typical_job(keys).frame.runs().flat_map(row => row)
  row = runs.first_where(run => run.style.reverse and run.text.has('-'))
    else panic("a piece is highlighted")
  pipe = runs.filter(run => run.style == paper.style_of(:highlighted))
  (row.text.cut(' ').0, pipe.map(run => run.text))
}

test "a typed distance goes to the pipe that the pen came along" {
  expect odd_job("u500\ree1200\r").cuts() == [:ready(5000, 4890), :ready(12_000, 11_890)]
  expect odd_job("uewd500\r").cuts() == [:ready(5000, 4890), :unmeasured]
}

test "a distance that's typed partway along a pipe is for all of it" {
  expect odd_job("eeew900\r").cuts() == [:ready(9000, 9000)]
}

test "typing again corrects a distance" {
  expect odd_job("e500\r6000\x7f\r\r").cuts() == [:ready(6000, 6000)]
}

test "there's nothing to measure on blank paper" {
  expect odd_job("5").screen().contains("Draw a pipe first")
}

test "each missing distance is asked for, and Tab goes to it" {
  expect odd_job("uen").screen().contains("How far is C-D, center to center?")
  expect odd_job("uen300\r").screen().contains("How far is A-B? Tab goes there.")
  expect odd_job("uen\t\t").screen().contains("How far is B-C, center to center?")
  expect odd_job("uen300\r\t400\r\t500\r").screen().contains("Every distance is known.")
}

test "only the part of a piece that has no distance is asked for" {
  expect odd_job("e300\re").screen().contains("How far is B-C, center to center?")
}

test "a distance from the mark spans several pieces, and the last is deduced" {
  expect odd_job("meve1000\rw300\r").cuts() == [:ready(7000, 6770), :ready(3000, 2770)]
  expect odd_job("meve1000\rw300\r").screen().contains("(700)")
  expect odd_job("meve1000\r").screen().contains("A to C: 1000 east")
}

test "between points that aren't in line, the direction is asked for and not read off the sketch" {
  expect odd_job("muuued120\r").screen().contains("From A to D is 120 mm which way?")
  expect odd_job("muuued120.5\r").screen().contains("From A to D is 120.5 mm which way?")

  // D is drawn above A, but it's measured to be below.
  expect odd_job("muuued120\rd\t500\r").cuts()[2] == :ready(6200, 6090)
}

test "Esc at the question of direction keeps the mark, and sets no distance" {
  var job = typical_job("e1000\rumdw500\r")
  expect job.screen().contains("From C to A is 500 mm which way?")
  _ = job.press("\x1b")
  expect job.app.pen.mark == 2 and job.cuts() == [:ready(10_000, 9880), :unmeasured]
}

test "a tee that's put into a measured pipe keeps the overall distance" {
  expect odd_job("ee1000\rwu\t400\r").cuts()
    == [:ready(4000, 3870), :ready(6000, 5870), :unmeasured]
}

test "a distance that contradicts the others is refused, and they're kept" {
  keys = "meve1000\rw300\rw"
  expect odd_job(keys + "650\r").screen().contains("make it 700 mm, not 650 mm")
  expect odd_job(keys + "650\r").app.plan.job == odd_job(keys).app.plan.job
  expect odd_job("meve1000\rw1000\r").screen().contains("leaves no length")
}

test "t goes through the measurements, and x erases one" {
  keys = "meve1000\rw300\r"
  expect odd_job(keys + each("tx", "tttx")).cuts() == [:unmeasured, :ready(3000, 2770)]
  expect odd_job(keys + each("ttx", "x")).cuts() == [:unmeasured, :unmeasured]
  expect odd_job(keys + "t1100\r\r").cuts()[0] == :ready(8000, 7770)
  expect odd_job(keys + "wx").screen().contains("Nothing was typed")
}

test "two points can be measured along two axes, and x erases both" {
  var job = typical_job("meu600\ret400\ru")
  expect job.millimeters_to_cut() == [588, 388]
  expect job.press("tx").contains("Erased 2 measurements.")
  expect job.sheet().contains("\nNOT READY\n  Measure A-B.\n  Measure B-C.\n\n")
}

test "after t, the picture and the list highlight the piece that the distance lies along" {
  expect highlights_after(three_west + each("tt", "tt<", "tt<z", "ttf\x1b"))
    == ("B-C", highlights_after(three_west + "eeeee").1)

  // Each of these two distances is only a part of its piece.
  keys = "u500\ree300\ree200\rtt"
  expect highlights_after(keys) == ("B-D", highlights_after(keys + "t").1)
}

test "after t, <, > and + go by that piece" {
  keys = "w500\rcw700\rcw300\rtt"
  expect typical_job(keys + "<").sizes() == ["22", "15", "22"]
  expect typical_job(keys + "<").millimeters_to_cut() == [495, 690, 295]
  expect typical_job(keys + "<>>").sizes() == ["22", "28", "22"]
  expect typical_job(keys + "+").app.plan.dimensions.map(shown => shown.points.size) == [2, 3, 2]
}

test "after t, a distance across several pieces leaves the list's highlight where it was" {
  keys = "w500\rcmwcw1000\rtt"
  expect highlights_after(keys).0 == "A-B" and typical_job(keys + "<").sizes() == ["15", "22", "22"]
}

test "t changes neither Backspace nor a mark that she sets herself" {
  expect typical_job(three_west + "tt").refusal_of("\x7f").contains("Steer along the pipe")
  expect highlights_after(three_west + each("eeemeeew", "ttew", "tt\x1b")).0 == "A-B"
}
