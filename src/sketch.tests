import ./samples { draw, measured }

test "the pen follows pipe that's there, and draws where there's none" {
  var sketch = draw("ee")
  expect sketch.steer(2, :west) == 1 and sketch.point_count == 3
  expect sketch.steer(1, :up) == 3 and sketch.exits(1) == [:west, :east, :up]
}

test "a pen that comes round to its start isn't joined to it" {
  sketch = draw("enws")
  expect sketch.exits(0) == [:east] and sketch.exits(4) == [:north]
}

test "measuring a distance again replaces it, from either end" {
  sketch = measured("eu", [(0, 2, :east, 5), (0, 2, :up, 6), (2, 0, :west, 7)])
  expect sketch.measurements.map(taken => taken.length) == [60, 70]
}
