test "every way that pipes can meet gets the fitting of that shape, or none" {
  chosen = each(0..64)
  var exits = Direction.all.filter(way => ((chosen >> Int(way)) & 1) == 1)
  if each(false, true) { exits.reverse() }
  axes = Axis.all.filter(axis => exits.any(way => way.axis == axis))
  lone_axis = axes.first_where(axis => exits.count(way => way.axis == axis) == 1)

  expected: Joint? = match (exits.size, axes.size) {
    (0, 0) | (1, 1) => :open_end
    (2, 1) => :straight
    (2, 2) => :elbow
    (3, 2) => :tee(lone_axis else panic("one axis has a single pipe"))
    else => none
  }

  expect choose(exits, Added {}) == expected
  expect choose(exits, Added { valve: true }) == if axes.size <= 1 { :valve } else { none }
  expect choose(exits, Added { coupling: true }) == if axes.size <= 1 { :coupling } else { none }
  expect choose(exits, Added { valve: true, coupling: true }) is none
}

test "a tee's branch is found wherever it was drawn" {
  expect choose([:west, :up, :east], Added {}) == :tee(:vertical)
}

test "two pipes can't leave by the same socket" {
  expect choose([:east, :east], Added { valve: each(false, true) }) is none
  expect choose([:east, :west, :east], Added {}) is none
}
