// Which size of fitting goes where pipes meet.
import ./fittings { Joint }
import ./pipes { Bore, Reduction }
import ./sketch { Step }

// The sizes of a joint's sockets. `other` is a tee's branch or a reducer's smaller side, and
// anywhere else it's the same as `main`.
pub data Bores { main: Bore, other: Bore }

pub fn Bores.reduction(self) -> Reduction? { Reduction.between(@main, @other) }

pub data Mismatch { sizes: Reduction }

// Returns the sizes for a joint where these steps meet. One with no pipe gets `blank`.
pub fn choose(joint: Joint, steps: [Step], blank: Bore) -> Bores fails Mismatch {
  branch = steps.first_where(step => joint == :tee(step.axis))
  through = steps.filter(step => joint != :tee(step.axis))
  (first, last) = (through.first()?.bore else blank, through.last()?.bore else blank)
  match Reduction.between(first, last) {
    none => Bores { main: first, other: branch?.bore else first }
    some(sizes) if joint == :coupling => Bores { main: sizes.larger, other: sizes.smaller }
    some(sizes) => fail Mismatch { sizes }
  }
}
