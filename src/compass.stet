// The three axes that pipes follow, and the two directions along each.

pub table Axis | forward: Direction {
  east_west    | :east
  north_south  | :north
  vertical     | :up
}

pub table Direction | axis: Axis   | opposite: Direction | key: Char {
  north             | :north_south | :south              | 'n'
  south             | :north_south | :north              | 's'
  east              | :east_west   | :west               | 'e'
  west              | :east_west   | :east               | 'w'
  up                | :vertical    | :down               | 'u'
  down              | :vertical    | :up                 | 'd'
}

pub fn Direction.is_forward(self) -> Bool { self == @axis.forward }
