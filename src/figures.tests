// These check the built-in figures against the size of the pipe, and not against any catalog.
import ./samples { copper_with }

// Returns one of a pipe's five main figures in millimeters, whatever the pipe's own unit is.
fn millimeters(pipe: Pipe, figure: Size) -> F64 {
  ticks = F64(Figures.typical(pipe.kind).get(main_figures(pipe.bore)[figure]))
  if pipe.title().contains(" in ") { ticks * 25.4 / 16.0 } else { ticks / 10.0 }
}

table nominal_millimeters(pipe: Pipe) -> F64 {
  :copper_15                           => 15.0
  :copper_22                           => 22.0
  :copper_28                           => 28.0
  :steel_dn15 or :steel_half           => 15.0
  :steel_dn20 or :steel_three_quarters => 20.0
  :steel_dn25 or :steel_inch           => 25.0
}

test "a pipe is measured in the unit that it's named in" {
  pipe = each(Pipe.all)
  expect (pipe.kind.unit == :inches) == pipe.title().contains(" in ")
}

test "every built-in figure is about as large as the pipe is wide" {
  (pipe, figure) = (each(Pipe.all), each(0..5))
  expect 0.5 <= millimeters(pipe, figure) / nominal_millimeters(pipe) <= 1.2
}

test "the same steel pipe has the same figures in both units, to a sixteenth" {
  (metric, imperial) = each(
    (Pipe.steel_dn15, Pipe.steel_half),
    (Pipe.steel_dn20, Pipe.steel_three_quarters),
    (Pipe.steel_dn25, Pipe.steel_inch),
  )
  figure = each(0..5)
  expect (millimeters(metric, figure) - millimeters(imperial, figure)).abs() < 25.4 / 16.0
}

test "a wider pipe of the same kind has larger fittings" {
  sizes = each(
    [Pipe.copper_15, :copper_22, :copper_28],
    [Pipe.steel_dn15, :steel_dn20, :steel_dn25],
    [Pipe.steel_half, :steel_three_quarters, :steel_inch],
  )
  figure = each(0..5)
  expect millimeters(sizes[0], figure)
    < millimeters(sizes[1], figure)
    < millimeters(sizes[2], figure)
}

test "each figure is read from and written to its own field" {
  var figures = copper_with([1, 2, 3, 4, 5])
  expect allowances(1, 2, 3, 4, 5)
    == Allowances { elbow: 1, tee_run: 2, tee_branch: 3, valve: 4, socket: 5 }
  expect main_figures(:medium).map(figure => figures.get(figure)) == [1, 2, 3, 4, 5]
  figures.get(:tee_branch(:medium, :medium)) = 9
  expect figures == copper_with([1, 2, 9, 4, 5])
}

test "a changed figure affects no other" (changed: Figure, other: Figure) {
  typical = Figures.typical(each(Kind.all))
  var figures = copy typical
  figures.get(changed) = 1
  expect figures.get(other) == if other == changed { 1 } else { typical.get(other) }
}

test "a tee's run starts at the figure of its branch's size, and its branch at its run's" {
  (kind, run, branch) = (each(Kind.all), each(Bore.all), each(Bore.all))
  figures = Figures.typical(kind)
  expect figures.get(:tee_run(run, branch)) == typical_allowances(kind.pipe(branch)).tee_run
  expect figures.get(:tee_branch(run, branch)) == typical_allowances(kind.pipe(run)).tee_branch
}

test "couplings and reducers start at the same figure in every size" {
  (kind, coupling, reducer) = each(
    (Kind.copper, "1 mm", "5 mm"),
    (Kind.metric_steel, "5 mm", "5 mm"),
    (Kind.inch_steel, "1/4 in", "1/4 in"),
  )
  figures = Figures.typical(kind)
  expect kind.unit.with_symbol(figures.get(:coupling(each(Bore.all)))) == coupling
  expect kind.unit.with_symbol(figures.get(:reducer(each(Reduction.all)))) == reducer
}
