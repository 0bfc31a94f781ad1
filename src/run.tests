import ./samples { draw }

fn counts(run: Run) -> List<Size> { Fitting.all.map(fitting => run.count(fitting)) }

test "a straight line is one piece, however many steps it has" {
  run = Run.of(draw("www"))
  expect run.pieces == [Span { low: 3, high: 0, axis: :east_west }] and counts(run) == [0, 0, 0, 0]
}

test "turns get elbows, branches get tees, and each fitting divides the pipe" {
  run = Run.of(draw("eveewunn"))
  expect counts(run) == [1, 1, 1, 0] and run.pieces.size == 5
}

test "lines that cross get no fitting" {
  run = Run.of(draw("eenwss"))
  expect counts(run) == [3, 0, 0, 0] and run.pieces.size == 4
}

test "shapes that no fitting has are refused" {
  expect Run.of(draw("evn")) fails :for_valve
  expect Run.of(draw(each("ensu", "eewnss"))) fails :for_branches
}

test "a coupling divides straight pipe, and goes nowhere else" {
  expect counts(Run.of(draw("ecec"))) == [0, 0, 0, 2] and Run.of(draw("ecec")).pieces.size == 2
  expect Run.of(draw(each("ecn", "ensc", "ecewu"))) fails :for_coupling
  expect Run.of(draw(each("evc", "cv"))) fails :for_both
}
