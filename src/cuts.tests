import ./samples { measured, odd_stock }
import ./sketch { Sketch }

fn cuts_of(sketch: Sketch) -> List<Cut> {
  cut_list(Run.of(sketch), Survey.of(sketch), odd_stock).map(piece => piece.cut)
}

test "each end loses the allowance of its own fitting" {
  // Point 1 is an elbow, 2 is a valve, and 3 is a tee that branches north.
  sketch = measured("ueveewn", [
    (0, 1, :up, 500),
    (1, 2, :east, 500),
    (2, 3, :east, 500),
    (3, 5, :north, 500),
  ])

  expect cuts_of(sketch) == [
    :ready(5000, 5000 - 110),
    :ready(5000, 5000 - 110 - 230),
    :ready(5000, 5000 - 230 - 130),
    :unmeasured,
    :ready(5000, 5000 - 170),
  ]
}

test "a piece has to be long enough for both of its sockets" {
  expect cuts_of(measured("ued", [(1, 2, :east, 52)]))[1] == :ready(520, 300)
  expect cuts_of(measured("ued", [(1, 2, :east, 51)]))[1] == :too_short(510, 520)
  expect cuts_of(measured("ued", [(0, 1, :up, 26)]))[0] == :ready(260, 150)
}
