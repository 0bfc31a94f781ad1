import ./compass
import ./run { Run }
import ./samples { draw, measured }

// Returns each piece's distance between centers, in millimeters.
fn distances(sketch: Sketch) -> List<Int?> {
  survey = Survey.of(sketch)
  Run.of(sketch).pieces.map(piece => survey.length_of(piece).map(ticks => ticks / 10))
}

fn is_roomy(sketch: Sketch) -> Bool { Survey.of(sketch).has_room_for(Run.of(sketch).pieces) }

test "pieces that look alike aren't taken to be alike" {
  expect distances(measured("ued", [(0, 1, :up, 500)])) == [500, none, none]
}

test "a measurement between points that aren't in line carries through the elbows" {
  expect distances(measured("ued", [(0, 1, :up, 500), (0, 3, :down, 120)])) == [500, none, 620]
  expect distances(measured("ene", [(0, 3, :east, 900), (2, 3, :east, 400)])) == [500, none, 400]
}

test "lines that cross tell nothing about each other" {
  sketch = measured("enws", [(0, 1, :east, 500), (1, 2, :north, 300)])
  expect distances(sketch) == [500, 300, none, none]
}

test "measurements that contradict each other are refused" {
  sketch = measured("eve", [(0, 1, :east, 300), (1, 2, :east, 300), (0, 2, :east, 601)])
  expect Survey.of(sketch) fails levels.Conflict { stated: 6010, implied: 6000 }
}

test "a part has to be shorter than the whole" {
  keys = each("eve", "eveve")
  whole: (Size, Size, compass.Direction, u32) = (0, draw(keys).point_count - 1, :east, 1000)
  expect is_roomy(measured(keys, [whole, (0, 1, :east, 999)]))
  expect not is_roomy(measured(keys, [whole, (0, 1, :east, each(1000, 1200))]))
}

test "a long run has room whichever way it was drawn" {
  expect is_roomy(draw(each("ev", "wv").repeat(each(30, 45, 300))))
}
