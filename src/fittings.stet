// Which fitting goes where pipes meet.
import ./compass { Axis, Direction }

// What's at a point of the sketch.
pub type Joint = open_end | straight | valve | elbow | tee(branch: Axis)

pub table Fitting | singular: Str | plural: Str {
  elbow           | "elbow"       | "elbows"
  tee             | "tee"         | "tees"
  valve           | "valve"       | "valves"
}

pub table Joint.fitting(self) -> Fitting? {
  :open_end or :straight => none
  :valve                 => :valve
  :elbow                 => :elbow
  :tee(_)                => :tee
}

// Says that the joint has one socket for each of these pipes, facing the right way.
pub spec fn Joint.suits(self, exits: [Direction], has_valve: Bool) -> Bool {
  match self {
    :open_end => not has_valve and exits.size <= 1
    :straight => not has_valve and exits.size == 2 and exits[0] == exits[1].opposite
    :valve => has_valve and (exits.size <= 1 or (exits.size == 2 and exits[0] == exits[1].opposite))
    :elbow => not has_valve and exits.size == 2 and exits[0].axis != exits[1].axis
    :tee(branch) => not has_valve
      and exits.size == 3
      and exits.any(way => way.axis == branch)
      and exits.any(way => way.axis != branch and exits.has(way.opposite))
  }
}

// Returns the joint for pipes that leave a point in these directions, or none if no elbow, tee or
// valve has that shape.
pub fn choose(exits: [Direction], has_valve: Bool) -> Joint? {
  claim every joint: Joint { (result == joint) == joint.suits(exits, has_valve) }

  match exits {
    [] | [_] => if has_valve { :valve } else { :open_end }
    [a, b] if a == b.opposite => if has_valve { :valve } else { :straight }
    _ if has_valve => none
    [a, b] if a.axis != b.axis => :elbow
    [a, b, c] if is_tee(a, b, branch: c) => :tee(c.axis)
    [a, b, c] if is_tee(a, c, branch: b) => :tee(b.axis)
    [a, b, c] if is_tee(b, c, branch: a) => :tee(a.axis)
    else => none
  }
}

fn is_tee(one: Direction, other: Direction, branch: Direction) -> Bool {
  one == other.opposite and branch.axis != one.axis
}
