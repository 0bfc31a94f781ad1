// What to fetch from the van, and the figures that those fittings were allowed.
import ./cuts { Piece }
import ./figures { Figure, main_figures }
import ./fittings { Fitting }
import ./pipes { Bore, Kind, Reduction }
import ./plan { Plan }
import ./run { Run }
import ./sizing { Bores }

data Order { fitting: Fitting, bores: Bores }

fn order_at(point: Size, run: Run) -> Order? {
  Order { fitting: try run.fitting_at(point), bores: run.bores[point] }
}

spec fn joins_in(piece: Piece, order: Order) -> Int {
  is_its_own = order.fitting == :coupling
    and order.bores.main == piece.bore
    and order.bores.other == piece.bore
  if is_its_own and piece.cut is :made_up(_, lengths) { lengths.one_by_one().size - 1 } else { 0 }
}

fn coupling_for(piece: Piece) -> Order {
  Order { fitting: :coupling, bores: Bores { main: piece.bore, other: piece.bore } }
}

// A piece that can't be made gives its coupling a count of 0, so that she can still correct that
// coupling's figure, which may be the cause.
fn tally(run: Run, pieces: [Piece]) -> Map<Order, Int> {
  // The list has just the fittings at the run's points and between lengths, in just their sizes.
  claim every order: Order {
    (result.get(order) else 0)
      == range_list(0, run.joints.size).count(point => order_at(point, run) == order)
        + pieces.sum(piece => joins_in(piece, order))
  }

  var counts = Map<Order, Int>()
  for point in 0..run.joints.size {
    if order_at(point, run) is some(order) { counts.increment(order) }
  }

  for piece in pieces {
    if piece.cut is :made_up(_, _) | :cant_make(_) {
      counts.get_or_insert(coupling_for(piece), 0) += piece.cut.couplings()
    }
  }

  counts
}

// Returns the fittings and how many there are of each, by kind and then largest first.
fn orders(plan: Plan) -> List<(Order, Int)> {
  tally(plan.run, plan.pieces)
    .map((order, count) => (order, count))
    .sorted_by(
      ((order, _)) => (Int(order.fitting), -Int(order.bores.main), -Int(order.bores.other))
    )
}

// Returns a phrase such as "2 elbows" for each kind of fitting that the job needs.
pub fn fittings_needed(plan: Plan) -> List<Text> {
  all = orders(plan)
  Fitting.all.filter_map(fitting => {
    total = all.sum(((order, count)) => if order.fitting == fitting { count } else { 0 })
    if total > 0 { fitting.counted(total) } else { none }
  })
}

fn Order.sizes(self, kind: Kind) -> Text {
  (main, other) = (kind.size_name(@bores.main), kind.size_name(@bores.other))
  if main == other { return main }
  if @fitting == :tee { "{main} with {other} branch" } else { "{main} to {other}" }
}

// Returns a line for each fitting, and then for each size of pipe.
pub fn supplies(plan: Plan) -> List<Text> {
  fittings = orders(plan).filter(((_, count)) => count > 0).map(((order, count)) => {
    phrase = order.fitting.counted(count)
    if plan.has_several_sizes() { "{phrase}, {order.sizes(plan.kind())}" } else { phrase }
  })

  fittings + plan.job.sketch.bores().map(bore => pipe_total(plan, bore))
}

fn pipe_total(plan: Plan, bore: Bore) -> Text {
  pieces = plan.pieces.filter(piece => piece.bore == bore)
  lengths = pieces.filter_map(piece => piece.cut.pipe())
  caveat = if lengths.size == pieces.size { "waste" } else { "the pieces that aren't ready" }
  total = plan.unit().with_symbol(lengths.sum())
  "{total} of {plan.kind().pipe(bore).title()} pipe, plus {caveat}"
}

pub data FigureGroup { sizes: Text, figures: List<Figure> }

// Returns the main figures of each size in use, and then those of any other fitting that it has.
pub fn figure_groups(plan: Plan) -> List<FigureGroup> {
  var groups = plan.job.sketch.bores()
    .map(bore => FigureGroup { sizes: plan.kind().size_name(bore), figures: main_figures(bore) })

  for (order, _) in orders(plan) {
    figures = extra_figures(order)
    if not figures.is_empty() {
      groups.push(FigureGroup { sizes: order.sizes(plan.kind()), figures })
    }
  }

  groups
}

fn extra_figures(order: Order) -> List<Figure> {
  Bores { main, other } = order.bores
  match (order.fitting, Reduction.between(main, other)) {
    (:tee, some(_)) => [:tee_run(main, other), :tee_branch(main, other)]
    (:coupling | :reducer, none) => [:coupling(main)]
    (:coupling | :reducer, some(sizes)) => [:reducer(sizes)]
    (:elbow | :valve, _) | (:tee, none) => []
  }
}

pub data NamedFigure { figure: Figure, name: Text }

// Returns the same figures one by one, each with its sizes if the job has several, and then the
// stock length.
pub fn named_figures(plan: Plan) -> List<NamedFigure> {
  allowances = figure_groups(plan).flat_map(group => {
    sizes: Text = if plan.has_several_sizes() { ", {group.sizes}" } else { "" }
    group.figures.map(figure => NamedFigure { figure, name: "{figure.title()}{sizes}" })
  })

  allowances + [NamedFigure { figure: :stock_length, name: Figure.stock_length.title() }]
}
