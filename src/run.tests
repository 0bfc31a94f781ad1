import ./samples { draw, sized }

fn counts(run: Run) -> List<Size> {
  found = List.filled_by(run.joints.size, point => run.fitting_at(point))
  Fitting.all.map(fitting => found.count(other => other == fitting))
}

test "a straight line is one piece, however many steps it has" {
  run = Run.of(draw("www"))
  expect run.pieces == [Span { low: 3, high: 0, axis: :east_west }] and counts(run) == [0; 5]
}

test "turns get elbows, branches get tees, and each fitting divides the pipe" {
  run = Run.of(draw("eveewunn"))
  expect counts(run) == [1, 1, 1, 0, 0] and run.pieces.size == 5
}

test "lines that cross get no fitting" {
  run = Run.of(draw("eenwss"))
  expect counts(run) == [3, 0, 0, 0, 0] and run.pieces.size == 4
}

test "shapes that no fitting has are refused" {
  expect Run.of(draw("evn")) fails :for_valve
  expect Run.of(draw(each("ensu", "eewnss"))) fails :for_branches
}

test "a coupling divides straight pipe, and goes nowhere else" {
  expect counts(Run.of(draw("ecec"))) == [0, 0, 0, 2, 0] and Run.of(draw("ecec")).pieces.size == 2
  expect Run.of(draw(each("ecn", "ensc", "ecewu"))) fails :for_coupling
  expect Run.of(draw(each("evc", "cv"))) fails :for_both
}

test "two sizes meet at a reducer or a tee's branch" {
  expect Run.of(sized(draw("ece"), each("sl", "ls"))).bores[1]
    == Bores { main: :large, other: :small }
  expect counts(Run.of(sized(draw("ecece"), "mss"))) == [0, 0, 0, 1, 1]
  expect Run.of(sized(draw("eewu"), "ssm")).bores[1] == Bores { main: :small, other: :medium }
}

test "two sizes meet nowhere else" {
  (keys, sizes) = each(("ee", "ms"), ("eu", "sm"), ("eve", "ms"), ("eewu", "msm"), ("eude", "mls"))
  expect Run.of(sized(draw(keys), sizes)) fails :for_sizes(:medium_to_small)
}
