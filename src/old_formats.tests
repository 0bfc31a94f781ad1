import ./figures { main_figures }

test "a job in the first format keeps its pipe's five figures, and the rest are typical" {
  pipe = each(Pipe.all)
  allowances = AllowancesV1 { elbow: 1, tee_run: 2, tee_branch: 3, valve: 4, socket: 5 }
  var figures = StockV1 { pipe, allowances }.upgraded().upgraded()
  expect main_figures(pipe.bore).map(figure => figures.get(figure)) == [1, 2, 3, 4, 5]

  typical = Figures.typical(pipe.kind)
  for figure in main_figures(pipe.bore) { figures.get(figure) = typical.get(figure) }
  expect figures == typical
}
