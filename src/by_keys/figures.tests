// The dialog for the pipe and its figures.
import ../driver { down, left, odd_job, reduced_branch, right, typical_job, up }
import ../figures { Figures }
import ../job { Job }
import ../samples { copper_with }
import ../van

// Each size of the main has a coupling and a branch of both other sizes, and two reducers follow.
const every_fitting = "eewu<deewu>dece" + "ce<ewu>deewu>>dece" + "ce>>ewu<deewu<<dece" + "ce<"

test "the dialog shows each allowance beside its name" {
  shown = odd_job("f14.5\r").words()
  expect shown.contains(
    each("elbow 14.5 mm", "tee run 13 mm", "tee branch 17 mm", "valve 23 mm", "socket depth 15 mm")
  )
}

test "a changed allowance changes the cuts" {
  expect odd_job("u500\revf14.5\r\r").cuts()[0] == :ready(5000, 4855)
  expect odd_job("e500\rvf{down.repeat(3)}40\r\x1b").cuts() == [:ready(5000, 4600)]
  expect odd_job("f1x\r").app.plan.job == odd_job("").app.plan.job
}

test "each allowance can be changed, and the others stay" {
  at = each(0..5)
  keys = each(down.repeat(at), up.repeat(6 - at))
  figures = odd_job("f{keys}7.5\r").app.plan.job.figures
  var expected: [u32; 5] = [110, 130, 170, 230, 150]
  expected[at] = 75
  expect figures == copper_with(expected)
}

test "an allowance that she typed isn't lost to an arrow" {
  expect odd_job("u500\ref30{down}\r").cuts()[0] == :ready(5000, 4700)
  expect odd_job("u500\ref30\r{down}4{left}").cuts()[0] == :ready(5000, 4700)
  expect odd_job("u500\ref30\r{right}").screen().contains("replaced your allowances")
}

test "no key in the dialog loses a figure, unless she's told" (choices: List<u8>) {
  keys = ["7", "1", ".", "\r", up, down, left, right]
  var job = odd_job(each("f", "e500\rf"))
  for choice in choices.first_items(20) {
    :editing_figures(row, typed) = copy job.app.mode else return
    figure = van.named_figures(job.app.plan)[row].figure
    (key, earlier) = (keys[choice % keys.size], copy job.app.plan.job.figures)
    screen = job.press(key)
    figures = job.app.plan.job.figures

    if typed.is_empty() {
      is_hers = earlier != Figures.typical(earlier.kind)
      expect screen.contains("replaced your allowances") == (is_hers and figures != earlier)
    } else if job.app.mode is :editing_figures(still, text) and text.starts_with(typed) {
      expect still == row and figures == earlier
    } else {
      var expected = copy earlier
      expected.get(figure) = earlier.kind.unit.parse(typed) else panic("it was dropped")
      expect figures == expected
    }
  }
}

test "a coupling's figure is in the dialog while the job has one" {
  expect odd_job("e500\rcf{up}{up}2.5\r\x1b" + each("", "cc")).cuts() == [:ready(5000, 4975)]
  expect odd_job("ecf").screen().contains("coupling")
    and not odd_job("eccf").screen().contains("coupling")
}

test "a changed figure changes only its own fitting, and is kept while that's out of use" {
  keys = reduced_branch + "f{up}{up}14\r{up.repeat(6)}10\r\x1b"
  expect typical_job(keys + each("", "><", "f{left}\x1b", "zzyy")).millimeters_to_cut()
    == [591, 391, 276, 190]
  expect typical_job(keys + ">").millimeters_to_cut() == [588, 388, 276, 188]
  expect typical_job(keys + "zz").millimeters_to_cut() == [591, 391, 279, 191]
  expect typical_job(keys).sheet().contains("  22 with 15 branch: tee run 9, tee branch 14\n")
}

test "every figure of a job that has them all can be seen and changed, at 80 by 24" {
  var job = typical_job("f{right.repeat(3)}\r{every_fitting}f")
  figures = van.named_figures(job.app.plan)
  expect Set.of(figures.map(shown => shown.figure)).size == 34 and figures.size == 34
  for at, shown in figures {
    var expected = copy job.app.plan.job.figures
    typical = "{shown.name} {expected.get(shown.figure) / 10} mm"
    expect job.words().contains(typical)

    _ = job.press("{100 + at}\r{left}")
    screen = job.words()
    expect screen.contains("{shown.name} {100 + at} mm") and screen.contains("Esc back")
    expect screen.contains("The pipe can't be changed while the job has several sizes.")
    expected.get(shown.figure) = u32(1000 + 10 * at)
    expect job.app.plan.job.figures == expected
    _ = job.press(down)
  }

  expect Set.of(figures.map(shown => shown.name)).size == 34
  expect job.screen().contains("↓ 24 more") and job.press(up).contains("↑ 24 more")
}

test "another pipe brings its own allowances, keeps the sketch, and can be undone" {
  keys = "u500\ref99\r"
  job = odd_job(keys + right).app.plan.job
  var sketch = odd_job(keys).sketch()
  sketch.resize_all(:large)
  expect job == Job { sketch, figures: Figures.typical(:copper) } and job.pipes() == [:copper_28]
  expect odd_job(keys + right + "\x1bz").app.plan.job == odd_job(keys).app.plan.job
}

test "another pipe resets even the figures that are out of use, and says so" {
  var job = typical_job(reduced_branch + "f{up}{up}14\r\x1b>")
  expect job.press("f{right}").contains("replaced your allowances")
  expect job.app.plan.job.figures == Figures.typical(:copper)
}

test "another pipe can be chosen only while the job has one size" {
  expect typical_job(reduced_branch + "f").refusal_of(each(left, right)).contains("several sizes")
  expect typical_job("eu<f{right}").sizes() == ["22", "22"]
  expect typical_job(reduced_branch + ">f{right}{right}").sizes() == List.filled(4, "DN15")
}

test "a job in inches is cut to the sixteenth" {
  expect odd_job("f{left.repeat(3)}\ru2' 6 1/2\re").screen().contains("30 1/2      29 3/4")
}

test "a measured job never changes its unit" {
  expect odd_job("e500\rf" + each(left, right).repeat(each(1..10))).app.plan.unit() == :millimeters
}

test "a measured job skips the pipes in the other unit, and says so" {
  job = typical_job("u500\rf{left.repeat(3)}")
  expect job.app.plan.job.pipes() == [:steel_dn20] and job.millimeters_to_cut() == [500]
  expect job.screen().contains("This job is measured in millimeters, so it keeps to those pipes.")
}

test "a job that's measured in inches stays in inches" {
  keys = "f{left.repeat(2)}\re20\rf"
  expect odd_job(keys + each(left, right).repeat(each(1..5))).app.plan.unit() == :inches
}
