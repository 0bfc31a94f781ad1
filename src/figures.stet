// A job's figures: the room that its fittings take, and the *stock length* that its pipe comes in.
import json { Json }
import ./compass { Axis }
import ./fittings { Joint }
import ./length { Length }
import ./pipes { Bore, Kind, Pipe, Reduction }
import ./sizing { Bores }

// These are one size's main figures. All but the last are the distance from a fitting's center to
// the end of a pipe that's fully home in it. `socket` is how far that pipe goes in.
data Allowances {
  elbow: Length,
  tee_run: Length,
  tee_branch: Length,
  valve: Length,
  socket: Length,
}

// These are typical figures in the unit's ticks, and makers differ.
table typical_allowances(pipe: Pipe) -> Allowances {
  :copper_15            => allowances(90, 90, 90, 150, 110)
  :copper_22            => allowances(120, 120, 120, 200, 150)
  :copper_28            => allowances(150, 150, 150, 240, 180)
  :steel_dn15           => allowances(150, 150, 150, 170, 130)
  :steel_dn20           => allowances(180, 180, 180, 200, 150)
  :steel_dn25           => allowances(210, 210, 210, 240, 170)
  :steel_half           => allowances(10, 10, 10, 10, 8)
  :steel_three_quarters => allowances(12, 12, 12, 13, 9)
  :steel_inch           => allowances(13, 13, 13, 15, 11)
}

table typical_coupling(kind: Kind) -> Length {
  :copper       => 10
  :metric_steel => 50
  :inch_steel   => 4
}

table typical_reducer(kind: Kind) -> Length {
  :copper or :metric_steel => 50
  :inch_steel              => 4
}

fn allowances(
  elbow: Length,
  tee_run: Length,
  tee_branch: Length,
  valve: Length,
  socket: Length,
) -> Allowances {
  Allowances { elbow, tee_run, tee_branch, valve, socket }
}

pub type Figure =
  | elbow(Bore)
  | tee_run(run: Bore, branch: Bore)
  | tee_branch(run: Bore, branch: Bore)
  | valve(Bore)
  | socket(Bore)
  | coupling(Bore)
  | reducer(Reduction)
  | stock_length

pub table Figure.title(self) -> Str {
  :elbow(_)         => "elbow"
  :tee_run(_, _)    => "tee run"
  :tee_branch(_, _) => "tee branch"
  :valve(_)         => "valve"
  :socket(_)        => "socket depth"
  :coupling(_)      => "coupling"
  :reducer(_)       => "reducer"
  :stock_length     => "stock length"
}

// Returns the figures that `Allowances` has, in its order.
pub fn main_figures(bore: Bore) -> List<Figure> {
  [:elbow(bore), :tee_run(bore, bore), :tee_branch(bore, bore), :valve(bore), :socket(bore)]
}

// This has every figure of one kind of pipe, whether or not the job uses it. Each array is in the
// order of Bore or Reduction, and a tee's go by its run's size and then by its branch's.
pub data Figures {
  kind: Kind,
  elbows: [Length; 3],
  tee_runs: [[Length; 3]; 3],
  tee_branches: [[Length; 3]; 3],
  valves: [Length; 3],
  sockets: [Length; 3],
  couplings: [Length; 3],
  reducers: [Length; 3],
  stock_length: Length,  // Pipe of every size comes this long. 0 means no limit.
}

pub Figures is Json { stock_length as "length" }

pub fn Figures.typical(kind: Kind) -> Figures {
  small = typical_allowances(kind.pipe(:small))
  medium = typical_allowances(kind.pipe(:medium))
  large = typical_allowances(kind.pipe(:large))

  // Each socket of a tee only has to clear the pipe that it's at right angles to.
  Figures {
    kind,
    elbows: [small.elbow, medium.elbow, large.elbow],
    tee_runs: [[small.tee_run, medium.tee_run, large.tee_run]; 3],
    tee_branches: [[small.tee_branch; 3], [medium.tee_branch; 3], [large.tee_branch; 3]],
    valves: [small.valve, medium.valve, large.valve],
    sockets: [small.socket, medium.socket, large.socket],
    couplings: [typical_coupling(kind); 3],
    reducers: [typical_reducer(kind); 3],
    stock_length: 0,
  }
}

pub fn Figures.get(self, figure: Figure) -> edit Length {
  match figure {
    :elbow(bore) => @elbows[Int(bore)]
    :tee_run(run, branch) => @tee_runs[Int(run)][Int(branch)]
    :tee_branch(run, branch) => @tee_branches[Int(run)][Int(branch)]
    :valve(bore) => @valves[Int(bore)]
    :socket(bore) => @sockets[Int(bore)]
    :coupling(bore) => @couplings[Int(bore)]
    :reducer(sizes) => @reducers[Int(sizes)]
    :stock_length => @stock_length
  }
}

pub fn Figures.set(edit self, figure: Figure, length: Length) {
  // A changed figure affects no other.
  claim every other: Figure {
    @get(other) == if other == figure { length } else { (old self).get(other) }
  }

  claim @kind == old @kind

  @get(figure) = length
}

// Returns the room that a joint takes from a piece that lies along `axis`.
pub fn Figures.allowance(self, joint: Joint, bores: Bores, axis: Axis) -> Length {
  match joint {
    :open_end | :straight => 0
    :valve => @get(:valve(bores.main))
    :coupling if bores.reduction() is some(sizes) => @get(:reducer(sizes))
    :coupling => @get(:coupling(bores.main))
    :elbow => @get(:elbow(bores.main))
    :tee(branch) if axis == branch => @get(:tee_branch(bores.main, bores.other))
    :tee(_) => @get(:tee_run(bores.main, bores.other))
  }
}
