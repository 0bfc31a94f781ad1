// What to fetch from the van, and the figures that those fittings were allowed.
import ./fittings { Fitting }
import ./pipes { Bore, Kind, Reduction }
import ./plan { Plan }
import ./run { Run }
import ./sizing { Bores }
import ./stock { Figure }

data Order { fitting: Fitting, bores: Bores, count: Size }

// Counts the fittings of each kind and size, largest first.
fn orders(run: Run) -> List<Order> {
  found = List.filled_by(run.joints.size, point => (run.fitting_at(point), run.bores[point]))
  var listed = List<Order>()
  for fitting in Fitting.all {
    for main in pipes.largest_first {
      for other in pipes.largest_first {
        bores = Bores { main, other }
        count = found.count(((kind, sizes)) => kind == fitting and sizes == bores)
        if count > 0 { listed.push(Order { fitting, bores, count }) }
      }
    }
  }

  listed
}

fn Order.sizes(self, kind: Kind) -> Text {
  (main, other) = (kind.size_name(@bores.main), kind.size_name(@bores.other))
  if main == other { return main }
  if @fitting == :tee { "{main} with {other} branch" } else { "{main} to {other}" }
}

// Returns a line for each fitting, and then for each size of pipe.
pub fn supplies(plan: Plan) -> List<Text> {
  fittings = orders(plan.run).map(order => {
    phrase = order.fitting.counted(order.count)
    if plan.has_several_sizes() { "{phrase}, {order.sizes(plan.kind())}" } else { phrase }
  })

  fittings + plan.job.sketch.bores().map(bore => pipe_total(plan, bore))
}

fn pipe_total(plan: Plan, bore: Bore) -> Text {
  pieces = plan.pieces.filter(piece => piece.bore == bore)
  lengths = pieces.filter_map(piece => if piece.cut is :ready(_, length) { length } else { none })
  caveat = if lengths.size == pieces.size { "waste" } else { "the pieces that aren't ready" }
  total = plan.unit().with_symbol(lengths.sum())
  "{total} of {plan.kind().pipe(bore).title()} pipe, plus {caveat}"
}

pub data FigureGroup { sizes: Text, figures: List<Figure> }

// Returns the main figures of each size in use, and then those of any other fitting that it has.
pub fn figure_groups(plan: Plan) -> List<FigureGroup> {
  var groups = plan.job.sketch.bores().map(bore => FigureGroup {
    sizes: plan.kind().size_name(bore),
    figures: stock.main_figures(bore),
  })

  for order in orders(plan.run) {
    figures = extra_figures(order)
    if not figures.is_empty() {
      groups.push(FigureGroup { sizes: order.sizes(plan.kind()), figures })
    }
  }

  groups
}

fn extra_figures(order: Order) -> List<Figure> {
  Bores { main, other } = order.bores
  match (order.fitting, Reduction.between(main, other)) {
    (:tee, some(_)) => [:tee_run(main, other), :tee_branch(main, other)]
    (:coupling | :reducer, none) => [:coupling(main)]
    (:coupling | :reducer, some(sizes)) => [:reducer(sizes)]
    (:elbow | :valve, _) | (:tee, none) => []
  }
}

pub data NamedFigure { figure: Figure, name: Text }

// Returns the same figures one by one, each with its sizes if the job has several.
pub fn figures(plan: Plan) -> List<NamedFigure> {
  figure_groups(plan).flat_map(group => {
    sizes: Text = if plan.has_several_sizes() { ", {group.sizes}" } else { "" }
    group.figures.map(figure => NamedFigure { figure, name: "{figure.title()}{sizes}" })
  })
}
