// A section is all the pipe that's linked through elbows, valves and the runs of tees.
import ./run { Run, Span }

// Returns the ends at which the piece's section goes on.
fn linked_ends(piece: Span, run: Run) -> List<Size> {
  [piece.low, piece.high].filter(
    end => run.joints[end] != :coupling and run.joints[end] != :tee(piece.axis)
  )
}

// Returns the section of each piece. A section is known by the position of its first piece.
pub fn of(run: Run) -> List<Size> {
  var linked_at = List<List<Size>>.filled(run.joints.size, [])
  for at, piece in run.pieces {
    for end in linked_ends(piece, run) { linked_at[end].push(at) }
  }

  var found = List<Size?>.filled(run.pieces.size, none)
  for first in 0..run.pieces.size {
    var waiting: List<Size> = [first]
    while waiting.pop() is some(at) {
      if found[at] is not none { continue }
      found[at] = first
      for end in linked_ends(run.pieces[at], run) { waiting.extend(linked_at[end]) }
    }
  }

  found.map(section => section else panic("each piece has been started from"))
}
