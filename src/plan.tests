import ./samples { draw, measured, plan_of }

fn readings(plan: Plan) -> List<Reading> { plan.dimensions.map(dimension => dimension.reading) }

test "each dimension is measured, deduced or asked for" {
  plan = plan_of(measured("eveu", [(0, 2, :east, 1000), (0, 1, :east, 300)]))
  expect readings(plan) == [:measured(3000), :deduced(7000), :missing]
  expect plan.questions().map(question => question.points) == [[2, 3]]
  expect plan.other_measurements().map(taken => taken.length) == [10_000]
}

test "pipe that's drawn on past a measurement isn't covered by it" {
  plan = plan_of(measured("ee", [(0, 1, :east, 300)]))
  expect readings(plan) == [:measured(3000), :missing] and plan.pieces[0].cut == :unmeasured
  expect plan_of(measured("ee", [(0, 1, :east, 300), (1, 2, :east, 200)])).pieces[0].cut
    == :ready(5000, 5000)
}

test "the parts of a piece aren't asked for once the whole is known" {
  plan = plan_of(measured("eeue", [(0, 2, :east, 900), (1, 4, :east, 700)]))
  expect readings(plan) == [:measured(9000), :missing, :missing]
}

test "a job that can't be built is refused" {
  expect plan_of(draw("evn")) fails :no_fitting(:for_valve)
  expect plan_of(draw("ensu")) fails :no_fitting(:for_branches)
  expect plan_of(measured("e", [(0, 1, :west, 300)])) fails :no_room
  expect plan_of(measured("eu", [(0, 1, :east, 300), (0, 2, :east, 301)])) fails :conflict(_)
}

test "a long row of valves is accepted, though it's drawn against its axis" {
  expect plan_of(draw(each("wv", "sv", "dv").repeat(each(45, 200)))) succeeds
}

test "points are lettered in the order they were drawn" {
  expect plan_of(draw("eeu")).letters == Map.of_pairs([(0, "A"), (2, "B"), (3, "C")])
  expect [25, 26, 27, 702].map(number => letter(number)) == ["Z", "AA", "AB", "AAA"]
}
