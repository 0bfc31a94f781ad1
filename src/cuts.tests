import ./samples { measured, odd_figures, sized, unlike_figures }
import ./sketch { Sketch }

fn cuts_of(sketch: Sketch) -> List<Cut> {
  cut_list(Run.of(sketch), Survey.of(sketch), odd_figures).map(piece => piece.cut)
}

test "each end loses the allowance of its own fitting" {
  // Point 1 is an elbow, 2 is a valve, and 3 is a tee that branches north.
  sketch = measured("ueveewn", [
    (0, 1, :up, 500),
    (1, 2, :east, 500),
    (2, 3, :east, 500),
    (3, 5, :north, 500),
  ])

  expect cuts_of(sketch) == [
    :ready(5000, 5000 - 110),
    :ready(5000, 5000 - 110 - 230),
    :ready(5000, 5000 - 230 - 130),
    :unmeasured,
    :ready(5000, 5000 - 170),
  ]
}

test "a piece has to be long enough for both of its sockets" {
  expect cuts_of(measured("ued", [(1, 2, :east, 52)]))[1] == :ready(520, 300)
  expect cuts_of(measured("ued", [(1, 2, :east, 51)]))[1] == :too_short(510, 520)
  expect cuts_of(measured("ued", [(0, 1, :up, 26)]))[0] == :ready(260, 150)
}

test "each end loses the allowance for its own fitting's sizes" {
  // Point 1 is a large elbow, 2 is a reducer, 3 is a medium tee with a small branch, and 5 a valve.
  sketch = sized(measured("ueceewnv", []), "llmms")
  pieces = cut_list(Run.of(sketch), Survey.of(sketch), unlike_figures(:copper))
  expect pieces.map(piece => (piece.bore, piece.low_allowance, piece.high_allowance)) == [
    (:large, 0, 119),
    (:large, 119, 51),
    (:medium, 51, 127),
    (:medium, 127, 0),
    (:small, 167, 226),
  ]
}

test "a piece needs its own size's socket depth, even in a reducer" {
  sketch = sized(measured("ece", [(0, 1, :east, 19), (1, 2, :east, 16)]), "ms")
  expect cuts_of(sketch) == [:too_short(190, 200), :ready(160, 110)]
}
