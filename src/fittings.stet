// Which fitting goes where pipes meet.
import ./compass { Axis, Direction }

// What's at a point of the sketch.
pub type Joint = open_end | straight | valve | coupling | elbow | tee(branch: Axis)

// These are the fittings that she has put at a point herself.
pub data Added { valve: Bool = false, coupling: Bool = false }

pub table Fitting | singular: Str | plural: Str {
  elbow           | "elbow"       | "elbows"
  tee             | "tee"         | "tees"
  valve           | "valve"       | "valves"
  coupling        | "coupling"    | "couplings"
  reducer         | "reducer"     | "reducers"
}

// Returns a phrase such as "2 elbows".
pub fn Fitting.counted(self, count: Size) -> Text { count.with_noun(@singular, @plural) }

// A reducer has a coupling's shape, so only the sizes tell them apart.
pub table Joint.fitting(self, has_two_sizes: Bool) -> Fitting? {
  :open_end or :straight | _     => none
  :valve                 | _     => :valve
  :coupling              | false => :coupling
  :coupling              | true  => :reducer
  :elbow                 | _     => :elbow
  :tee(_)                | _     => :tee
}

// Says that the joint has one socket for each of these pipes, facing the right way.
pub spec fn Joint.suits(self, exits: [Direction], added: Added) -> Bool {
  added.valve == (self == :valve) and added.coupling == (self == :coupling) and match self {
    :open_end => exits.size <= 1
    :straight => exits.size == 2 and exits[0] == exits[1].opposite
    :valve | :coupling => exits.size <= 1 or (exits.size == 2 and exits[0] == exits[1].opposite)
    :elbow => exits.size == 2 and exits[0].axis != exits[1].axis
    :tee(branch) => exits.size == 3
      and exits.any(way => way.axis == branch)
      and exits.any(way => way.axis != branch and exits.has(way.opposite))
  }
}

// Returns the joint for pipes that leave a point in these directions, or none if no one fitting has
// that shape.
pub fn choose(exits: [Direction], added: Added) -> Joint? {
  claim every joint: Joint { (result == joint) == joint.suits(exits, added) }

  if added.valve and added.coupling { return none }
  in_line: Joint? = if added.valve { :valve } else if added.coupling { :coupling } else { none }
  match exits {
    [] | [_] => in_line else :open_end
    [a, b] if a == b.opposite => in_line else :straight
    _ if in_line is not none => none
    [a, b] if a.axis != b.axis => :elbow
    [a, b, c] if is_tee(a, b, branch: c) => :tee(c.axis)
    [a, b, c] if is_tee(a, c, branch: b) => :tee(b.axis)
    [a, b, c] if is_tee(b, c, branch: a) => :tee(a.axis)
    else => none
  }
}

fn is_tee(one: Direction, other: Direction, branch: Direction) -> Bool {
  one == other.opposite and branch.axis != one.axis
}
