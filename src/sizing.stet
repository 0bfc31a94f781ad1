// Which size of fitting goes where pipes meet.
import ./fittings { Joint }
import ./pipes { Bore, Reduction }
import ./sketch { Step }

// The sizes of a joint's sockets. `other` is a tee's branch or a reducer's smaller side, and
// anywhere else it's the same as `main`.
pub data Bores { main: Bore, other: Bore }

pub fn Bores.reduction(self) -> Reduction? { Reduction.between(@main, @other) }

// Says that a joint of these sizes takes each of the steps in a socket of that step's own size.
pub spec fn Bores.fit(self, joint: Joint, steps: [Step]) -> Bool {
  match joint {
    :tee(branch) => every step in steps {
      step.bore == if step.axis == branch { @other } else { @main }
    }
    :coupling if steps.size == 2 => Int(@main) >= Int(@other)
      and ((steps[0].bore == @main and steps[1].bore == @other)
        or (steps[0].bore == @other and steps[1].bore == @main))
    else => @main == @other and every step in steps { step.bore == @main }
  }
}

pub spec fn has_socket_for_each(joint: Joint, steps: [Step]) -> Bool {
  if joint is :tee(branch) {
    steps.size == 3 and steps.count(step => step.axis == branch) == 1
  } else {
    steps.size <= 2
  }
}

pub data Mismatch { sizes: Reduction }

// Returns the sizes for a joint where these steps meet. One with no pipe gets `blank`.
pub fn choose(joint: Joint, steps: [Step], blank: Bore) -> Bores fails Mismatch {
  proved require has_socket_for_each(joint, steps)

  claim if succeeds {
    result.fit(joint, steps)
  } else {
    every bores: Bores { not bores.fit(joint, steps) }
  }

  branch = steps.first_where(step => joint == :tee(step.axis))
  through = steps.filter(step => joint != :tee(step.axis))
  (first, last) = (through.first()?.bore else blank, through.last()?.bore else blank)
  match Reduction.between(first, last) {
    none => Bores { main: first, other: branch?.bore else first }
    some(sizes) if joint == :coupling => Bores { main: sizes.larger, other: sizes.smaller }
    some(sizes) => fail Mismatch { sizes }
  }
}
