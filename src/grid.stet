// Where a sketch's points fall on the slanted paper. These positions count steps of the pen, and
// say nothing about real distances.
import ./compass { Axis, Direction }
import ./sketch { Sketch }

pub data Position { east: Int = 0, north: Int = 0, up: Int = 0 }

pub fn Position.moved(self, direction: Direction) -> Position {
  @shifted(direction.axis, by: if direction.is_forward() { 1 } else { -1 })
}

pub fn Position.shifted(self, axis: Axis, by: Int) -> Position {
  match axis {
    :east_west => Position { ..self, east: @east + by }
    :north_south => Position { ..self, north: @north + by }
    :vertical => Position { ..self, up: @up + by }
  }
}

pub fn Position.along(self, axis: Axis) -> Int {
  match axis {
    :east_west => @east
    :north_south => @north
    :vertical => @up
  }
}

// A dot of the paper. Many positions fall on each one.
pub data Spot { right: Int, down: Int }

// North runs up to the right, and east runs down to the right.
pub fn Position.spot(self) -> Spot {
  Spot { right: @east + @north, down: @east - @north - 2 * @up }
}

// Numbers the paper's lines along an axis. Returns the one that this is on, and how far along it
// is.
pub fn Spot.on_line(self, axis: Axis) -> (Int, Int) {
  match axis {
    :east_west => (@down - @right, @right)
    :north_south => (@down + @right, @right)
    :vertical => (@right, -@down)
  }
}

pub spec fn is_one_step(low: Position, high: Position, axis: Axis) -> Bool {
  high.east - low.east == Int(axis == :east_west)
    and high.north - low.north == Int(axis == :north_south)
    and high.up - low.up == Int(axis == :vertical)
}

// Returns each point's position, or none unless the steps make one connected drawing.
pub fn positions(sketch: Sketch) -> List<Position>? {
  claim if result is some(placed) {
    placed.size == sketch.point_count
      and every step in sketch.steps { is_one_step(placed[step.low], placed[step.high], step.axis) }
  }

  // A damaged file could claim any number of points.
  if sketch.point_count > sketch.steps.size + 1 { return none }

  var neighbors = List<List<(Size, Direction)>>.filled(sketch.point_count, [])
  for step in sketch.steps {
    neighbors[step.low].push((step.high, step.axis.forward))
    neighbors[step.high].push((step.low, step.axis.forward.opposite))
  }

  var found = List<Position?>.filled(sketch.point_count, none), waiting: List<Size> = [0]
  found[0] = Position {}
  while waiting.pop() is some(point) {
    here = found[point] else panic("a point is placed before it's queued")
    for (next, direction) in neighbors[point] {
      if found[next] is none {
        found[next] = here.moved(direction)
        waiting.push(next)
      }
    }
  }

  var placed = List<Position>()
  for position in found { placed.push(try position) }
  if sketch.steps.any(step => placed[step.low].moved(step.axis.forward) != placed[step.high]) {
    return none
  }

  placed
}
