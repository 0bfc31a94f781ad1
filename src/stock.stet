// The kind of pipe that a job uses, and the room that its fittings take.
import ./compass { Axis }
import ./fittings { Joint }
import ./length { Length, Unit }

// All but the last are the distance from a fitting's center to the end of a pipe that's fully home
// in it. `socket` is how far that pipe goes in.
pub data Allowances {
  elbow: Length,
  tee_run: Length,
  tee_branch: Length,
  valve: Length,
  socket: Length,
}

pub table Figure | title: Str {
  elbow          | "elbow"
  tee_run        | "tee run"
  tee_branch     | "tee branch"
  valve          | "valve"
  socket         | "socket depth"
}

pub fn Allowances.get(self, figure: Figure) -> edit Length {
  match figure {
    :elbow => @elbow
    :tee_run => @tee_run
    :tee_branch => @tee_branch
    :valve => @valve
    :socket => @socket
  }
}

pub table Pipe         | title: Str              | unit: Unit {
  copper_15            | "15 mm copper"          | :millimeters
  copper_22            | "22 mm copper"          | :millimeters
  copper_28            | "28 mm copper"          | :millimeters
  steel_dn15           | "DN15 threaded steel"   | :millimeters
  steel_dn20           | "DN20 threaded steel"   | :millimeters
  steel_dn25           | "DN25 threaded steel"   | :millimeters
  steel_half           | "1/2 in threaded steel" | :inches
  steel_three_quarters | "3/4 in threaded steel" | :inches
  steel_inch           | "1 in threaded steel"   | :inches
}

// These are typical figures in the unit's ticks, and makers differ.
table typical_allowances(pipe: Pipe) -> Allowances {
  :copper_15            => allowances(90, 90, 90, 150, 110)
  :copper_22            => allowances(120, 120, 120, 200, 150)
  :copper_28            => allowances(150, 150, 150, 240, 180)
  :steel_dn15           => allowances(150, 150, 150, 170, 130)
  :steel_dn20           => allowances(180, 180, 180, 200, 150)
  :steel_dn25           => allowances(210, 210, 210, 240, 170)
  :steel_half           => allowances(10, 10, 10, 10, 8)
  :steel_three_quarters => allowances(12, 12, 12, 13, 9)
  :steel_inch           => allowances(13, 13, 13, 15, 11)
}

fn allowances(
  elbow: Length,
  tee_run: Length,
  tee_branch: Length,
  valve: Length,
  socket: Length,
) -> Allowances {
  Allowances { elbow, tee_run, tee_branch, valve, socket }
}

pub data Stock { pipe: Pipe, allowances: Allowances }

pub fn Stock.typical(pipe: Pipe) -> Stock { Stock { pipe, allowances: typical_allowances(pipe) } }

// Returns the room that a joint takes from a piece that lies along `axis`.
pub fn Stock.allowance(self, joint: Joint, axis: Axis) -> Length {
  match joint {
    :open_end | :straight => 0
    :valve => @allowances.valve
    :elbow => @allowances.elbow
    :tee(branch) => if axis == branch { @allowances.tee_branch } else { @allowances.tee_run }
  }
}
