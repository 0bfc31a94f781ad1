// All that's needed to read a job from an older file. Each format is upgraded to the next.
//
// In the first, a job had only one size of pipe. In the second, it had no stock length. Every
// format calls a job's figures its "stock".
import json { Json }
import ./compass { Axis }
import ./figures { Figures }
import ./length { Length }
import ./pipes { Bore, Kind, Pipe }
import ./sketch { Measurement, Sketch, Step }

pub data JobV1 { sketch: SketchV1, stock: StockV1 }

pub JobV1 is Json

pub data StockV1 { pipe: Pipe, allowances: AllowancesV1 }

pub data AllowancesV1 {
  elbow: Length,
  tee_run: Length,
  tee_branch: Length,
  valve: Length,
  socket: Length,
}

pub data StepV1 { low: Size, high: Size, axis: Axis }

pub type SketchV1 {
  pub readonly point_count: Size = 1,
  pub readonly steps: List<StepV1> = [],
  pub readonly valves: List<Size> = [],
  pub readonly measurements: List<Measurement> = [],
}
  claim @point_count > 0
  claim every step in @steps { step.low < @point_count and step.high < @point_count }
  claim every taken in @measurements { taken.low < @point_count and taken.high < @point_count }
  claim every valve in @valves { valve < @point_count }

pub SketchV1 is Json

// A SketchV1's fields have defaults, which would stand in for any that a file had lost. They can't
// be taken away without giving up the files that are already saved, so this type requires each one.
data WholeSketchV1 is Json {
  point_count: Size,
  steps: List<StepV1>,
  valves: List<Size>,
  measurements: List<Measurement>,
}

// Fails if the file is in the first format, and its sketch has lost a part. No later format has a
// default, so reading one is check enough.
pub fn check_whole(contents: [u8]) {
  file = json.parse(contents)
  version = file.at("stet_version").as_int() else 1
  if version < 2 { _ = file.at("sketch").decode<WholeSketchV1>() }
}

fn SketchV1.upgraded(self, bore: Bore) -> Sketch {
  steps = @steps.map(step => Step { low: step.low, high: step.high, axis: step.axis, bore })
  Sketch.of(
    @point_count,
    steps,
    @valves,
    couplings: [],
    measurements: @measurements,
    blank_bore: bore,
  )
}

// The job's one pipe keeps its own figures, and all the rest are typical.
fn StockV1.upgraded(self) -> StockV2 {
  (bore, own) = (@pipe.bore, @allowances)
  var figures = Figures.typical(@pipe.kind)
  figures.set(:elbow(bore), own.elbow)
  figures.set(:tee_run(bore, bore), own.tee_run)
  figures.set(:tee_branch(bore, bore), own.tee_branch)
  figures.set(:valve(bore), own.valve)
  figures.set(:socket(bore), own.socket)
  StockV2.of(figures)
}

pub data JobV2 { sketch: Sketch, stock: StockV2 }

pub JobV2 is Json {
  version = 2

  fn upgrade(take old: JobV1) -> JobV2 {
    JobV2 { sketch: old.sketch.upgraded(old.stock.pipe.bore), stock: old.stock.upgraded() }
  }
}

pub data StockV2 {
  kind: Kind,
  elbows: [Length; 3],
  tee_runs: [[Length; 3]; 3],
  tee_branches: [[Length; 3]; 3],
  valves: [Length; 3],
  sockets: [Length; 3],
  couplings: [Length; 3],
  reducers: [Length; 3],
}

fn StockV2.of(figures: Figures) -> StockV2 {
  Figures { kind, elbows, tee_runs, tee_branches, valves, sockets, couplings, reducers, .. } =
    figures
  StockV2 { kind, elbows, tee_runs, tee_branches, valves, sockets, couplings, reducers }
}

pub fn StockV2.upgraded(self) -> Figures {
  StockV2 { kind, elbows, tee_runs, tee_branches, valves, sockets, couplings, reducers } = self
  Figures {
    kind,
    elbows,
    tee_runs,
    tee_branches,
    valves,
    sockets,
    couplings,
    reducers,
    stock_length: 0,
  }
}
