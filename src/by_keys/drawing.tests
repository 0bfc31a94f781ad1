// Steering, joining, erasing, stretching and undoing.
import ../driver { odd_job, typical_job }
import ../samples { draw }

test "letters and arrows both steer the pen" {
  expect odd_job(each("eevenu", "\x1b[C\x1b[Cv\x1b[C\x1b[5~\x1b[A")).sketch() == draw("eevenu")
  expect odd_job(each("wsd", "\x1b[D\x1b[6~\x1b[B")).sketch() == draw("wsd")
}

test "a step that no fitting allows is refused, and the reason lasts until the next key" {
  expect odd_job("evn").sketch() == draw("ev") and odd_job("evn").app.pen.point == 1
  expect odd_job("evn").screen().contains("A valve needs straight pipe")
  expect not odd_job("evne").screen().contains("A valve needs straight pipe")
}

test "a bypass is joined with j, and its far sides are deduced" {
  keys = "e200\re300\rve400\re200\rwu250\rwwd"
  expect odd_job(keys).fittings() == ["2 elbows", "1 tee", "1 valve"]
  expect odd_job(keys).screen().contains("aren't joined unless you press j")
  expect odd_job(keys + "j").fittings() == ["2 elbows", "2 tees", "1 valve"]
  expect odd_job(keys + "j").cuts()[4..]
    == [:ready(2500, 2220), :ready(7000, 6780), :ready(2500, 2220)]
}

test "lines that meet only in the picture can't be joined" {
  expect odd_job("eus").screen().contains("only crosses another line")
  expect odd_job("eusj").sketch() == draw("eus")
}

test "a loop whose sides don't match can't be closed" {
  keys = "e500\rnw501\rs"
  expect odd_job(keys + "j").screen().contains("doesn't add up")
  expect odd_job(keys + "j").app.plan.job == odd_job(keys).app.plan.job
}

test "ends that were measured apart can't be joined, but level ones can" {
  expect odd_job("menws40\rej").fittings() == ["3 elbows"]
  expect odd_job("menws0\rej").fittings() == ["4 elbows"]
}

test "a join keeps the measurements at both of its points" {
  expect odd_job(each("enws300\rj", "enws300\rneswj")).cuts()[3] == :ready(3000, 2780)
  expect odd_job("e300\rnwsj").cuts()[0] == :ready(3000, 2780)
}

test "a join needs a fitting of that shape, and one pipe to join" {
  expect odd_job("eenwssnj").screen().contains("No elbow or tee")
  expect odd_job("enwsenwsj").screen().contains("Several pipes")
}

test "two valves that are joined become one, which v removes" {
  keys = "venwwsevj"
  expect odd_job(keys).fittings() == ["4 elbows", "1 valve"]
  expect odd_job(keys + "v").fittings() == ["4 elbows"]
}

test "Backspace erases the step that the pen came along" {
  expect odd_job("euuv\x7f\x7f").sketch() == draw("e")
  expect odd_job("e\x7f\x7f").sketch() == draw("")
  expect odd_job("euw\x7fdw\x7f").sketch() == draw("u")
  expect odd_job("enwsj\x7f").fittings() == ["2 elbows"]
}

test "erasing says when a measurement goes too, and leaves the others on their pipes" {
  expect odd_job("e500\r\x7f").screen().contains("also erased 1 measurement")
  expect odd_job("e100\ru200\rn300\rsdw\x7f").cuts() == [:ready(2000, 1890), :ready(3000, 2890)]
}

test "erasing the first point leaves a valve where it was" {
  expect odd_job("eeveeewwwww\x7f").sketch() == draw("eveee")
}

test "a distance is still from the mark after Backspace or j" {
  expect odd_job("mevee\x7f2000\r").app.plan.job == odd_job("meve2000\r").app.plan.job
  expect odd_job("meenwsj").screen().contains("From A to")
}

test "erasing can't split the run in two" {
  expect odd_job("eeeww\x7f").sketch() == draw("eee")
  expect odd_job("eeeww\x7f").screen().contains("one connected run")
}

test "stretching makes room for a valve, and changes no distance" {
  keys = "e500\rn300\rwsj"
  expect odd_job(keys + "+").app.plan.pieces == odd_job(keys).app.plan.pieces
  expect odd_job(keys + "+nv").fittings() == ["4 elbows", "1 valve"]
}

test "undo and redo go through the changes, and skip moves and refusals" {
  expect odd_job("e500\rvnwezz").app.plan.job == odd_job("e").app.plan.job
  expect odd_job("e500\ruzzyy").app.plan.job == odd_job("e500\ru").app.plan.job
  expect odd_job("euzny").sketch() == draw("en")
  expect odd_job("z").screen().contains("nothing to undo")
}

test "a command that has nothing to work on says so" {
  (keys, notice) = each(
    ("+", "Draw a pipe first."),
    ("t", "Nothing has been measured yet."),
    ("y", "There's nothing to redo."),
    ("e500\r\t", "No distance is missing."),
  )
  expect typical_job(keys).screen().contains(notice)
}
