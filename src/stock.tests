// These check the built-in figures against the size of the pipe, and not against any catalog.

// Returns a figure in millimeters, whatever the pipe's own unit is.
fn millimeters(pipe: Pipe, figure: Figure) -> F64 {
  ticks = F64(Stock.typical(pipe).allowances.get(figure))
  if pipe.title.contains(" in ") { ticks * 25.4 / 16.0 } else { ticks / 10.0 }
}

table nominal_millimeters(pipe: Pipe) -> F64 {
  :copper_15                           => 15.0
  :copper_22                           => 22.0
  :copper_28                           => 28.0
  :steel_dn15 or :steel_half           => 15.0
  :steel_dn20 or :steel_three_quarters => 20.0
  :steel_dn25 or :steel_inch           => 25.0
}

test "a pipe is measured in the unit that it's named in" {
  pipe = each(Pipe.all)
  expect (pipe.unit == :inches) == pipe.title.contains(" in ")
}

test "every built-in figure is about as large as the pipe is wide" {
  (pipe, figure) = (each(Pipe.all), each(Figure.all))
  expect 0.5 <= millimeters(pipe, figure) / nominal_millimeters(pipe) <= 1.2
}

test "the same steel pipe has the same figures in both units, to a sixteenth" {
  (metric, imperial) = each(
    (Pipe.steel_dn15, Pipe.steel_half),
    (Pipe.steel_dn20, Pipe.steel_three_quarters),
    (Pipe.steel_dn25, Pipe.steel_inch),
  )
  figure = each(Figure.all)
  expect (millimeters(metric, figure) - millimeters(imperial, figure)).abs() < 25.4 / 16.0
}

test "a wider pipe of the same kind has larger fittings" {
  sizes = each(
    [Pipe.copper_15, :copper_22, :copper_28],
    [Pipe.steel_dn15, :steel_dn20, :steel_dn25],
    [Pipe.steel_half, :steel_three_quarters, :steel_inch],
  )
  figure = each(Figure.all)
  expect millimeters(sizes[0], figure)
    < millimeters(sizes[1], figure)
    < millimeters(sizes[2], figure)
}

test "each figure is read from and written to its own field" {
  var figures = allowances(1, 2, 3, 4, 5)
  expect figures == Allowances { elbow: 1, tee_run: 2, tee_branch: 3, valve: 4, socket: 5 }
  expect Figure.all.map(figure => figures.get(figure)) == [1, 2, 3, 4, 5]
  figures.get(:tee_branch) = 9
  expect figures == allowances(1, 2, 9, 4, 5)
}
