// Helpers that several files of tests share.
import ./compass { Direction }
import ./figures { Figures }
import ./job { Job }
import ./pipes { Bore, Kind }
import ./plan { Plan }
import ./sketch { Measurement, Sketch }

// Returns copper's typical figures, with these five in place of 22 mm's main ones.
pub fn copper_with(own: [u32; 5]) -> Figures {
  [elbow, tee_run, tee_branch, valve, socket] = own
  var figures = Figures.typical(:copper)
  figures.elbows[1] = elbow
  figures.tee_runs[1][1] = tee_run
  figures.tee_branches[1][1] = tee_branch
  figures.valves[1] = valve
  figures.sockets[1] = socket
  figures
}

// No two of these figures are alike, so a test notices if the wrong one is used.
pub const odd_figures = copper_with([110, 130, 170, 230, 150])

// No two of these figures are alike, and none is a whole number in either unit.
pub fn unlike_figures(kind: Kind) -> Figures {
  Figures {
    kind,
    elbows: [103, 111, 119],
    tee_runs: [[121, 123, 125], [127, 132, 134], [136, 138, 141]],
    tee_branches: [[161, 163, 165], [167, 173, 175], [177, 179, 181]],
    valves: [226, 234, 242],
    sockets: [143, 151, 159],
    couplings: [11, 13, 15],
    reducers: [51, 53, 55],
    stock_length: 0,
  }
}

// Returns the sketch that these keys draw, starting from point 0.
pub fn draw(keys: Str) -> Sketch {
  var sketch = Sketch.new(), pen: Size = 0
  for key in keys.chars {
    if key == 'v' {
      sketch.toggle_valve(pen)
      continue
    }

    if key == 'c' {
      sketch.toggle_coupling(pen)
      continue
    }

    direction = Direction.all.first_where(way => way.key == key) else panic("unknown key")
    pen = sketch.steer(pen, direction)
  }

  sketch
}

// Returns a drawing with measurements, each as (from, to, direction, millimeters).
pub fn measured(keys: Str, tape: [(Size, Size, Direction, u32)]) -> Sketch {
  var sketch = draw(keys)
  for (from, to, direction, millimeters) in tape {
    sketch.measure(Measurement.new(from, to, direction, millimeters * 10))
  }

  sketch
}

// Gives each step a size, in the order they were drawn: s for small, m for medium or l for large.
pub fn sized(take sketch: Sketch, initials: Str) -> Sketch {
  for at, initial in initials.char_list() {
    bore =
      Bore.all.first_where(bore => bore.name.starts_with("{initial}")) else panic("unknown size")
    chosen = copy sketch.steps[at]
    sketch.resize(bore, step => step == chosen)
  }

  sketch
}

pub fn plan_of(sketch: Sketch) -> Plan { Plan.of(Job { sketch, figures: odd_figures }) }
