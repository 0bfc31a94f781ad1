// Makes up a piece that's longer than the stock from several lengths, joined by couplings.
import ./length { Length }

pub data LongPiece {
  cut: Int,  // This is how long it would be in one length.
  stock_length: Length,
  coupling: Length,  // A coupling takes this from the pipe on either side.
  socket: Length,
  starts_open: Bool,
  ends_open: Bool,
}

pub data Batch { count: Int, length: Int }

// The lengths are in batches, since a short stock can make billions of them. A batch may be empty.
pub data Lengths { first: Int, between: List<Batch>, last: Int }

pub fn Lengths.couplings(self) -> Int { 1 + @between.sum(batch => batch.count) }
pub fn Lengths.count(self) -> Int { @couplings() + 1 }

pub fn Lengths.total(self) -> Int {
  @first + @between.sum(batch => batch.count * batch.length) + @last
}

// Returns all the lengths in order, with equal ones in a row as one batch.
pub fn Lengths.batches(self) -> List<Batch> {
  all = [Batch { count: 1, length: @first }] + @between + [Batch { count: 1, length: @last }]
  all
    .filter(batch => batch.count > 0)
    .chunks_by(batch => batch.length)
    .map(equal => Batch { count: equal.sum(batch => batch.count), length: equal[0].length })
}

// Returns the shortest length that goes fully into a coupling, and whatever is at its other end.
fn LongPiece.shortest(self, has_open_end: Bool) -> Int {
  max(Int(@socket) * if has_open_end { 1 } else { 2 }, 1)
}

// Returns as few lengths as possible, or none if no lengths of stock would fill their sockets.
//
// Each starts as short as its sockets allow, and the spare pipe then fills them up from the first.
// So only the last has to be cut, unless that would leave it too short.
pub fn LongPiece.lengths(self) -> Lengths? {
  require 0 < @stock_length < @cut

  (whole, gap) = (Int(@stock_length), 2 * Int(@coupling))
  inner_count = (@cut + gap).ceil_div(whole + gap) - 2
  (first, inner, last) = (@shortest(@starts_open), @shortest(false), @shortest(@ends_open))
  if first > whole or last > whole or (inner_count > 0 and inner > whole) { return none }

  spare = @cut - gap - first - inner_count * (inner + gap) - last
  if spare < 0 { return none }
  for_first = min(spare, whole - first)
  for_inner = min(spare - for_first, inner_count * (whole - inner))
  Lengths {
    first: first + for_first,
    between: filled_up(inner_count, inner, whole, for_inner),
    last: last + spare - for_first - for_inner,
  }
}

// Adds the spare pipe to `count` of the shortest lengths, making each whole before the next.
fn filled_up(count: Int, shortest: Int, whole: Int, spare: Int) -> List<Batch> {
  room = whole - shortest
  if spare == count * room { return [Batch { count, length: whole }] }
  [
    Batch { count: spare / room, length: whole },
    Batch { count: 1, length: shortest + spare % room },
    Batch { count: count - spare / room - 1, length: shortest },
  ]
}
