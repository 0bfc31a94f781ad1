import ./samples { draw }

test "different positions can fall on one spot" {
  placed = positions(draw("euse")) else panic("it's connected")
  expect placed[3] == Position { east: 1, north: -1, up: 1 }
  expect placed[3].spot() == placed[0].spot()
  expect placed[4].spot() == Spot { right: 1, down: 1 }
}
