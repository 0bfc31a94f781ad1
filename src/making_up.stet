// Makes up a piece that's longer than the stock from several lengths, joined by couplings.
import ./length { Length }

pub data LongPiece {
  cut: Int,  // This is how long it would be in one length.
  stock_length: Length,
  coupling: Length,  // A coupling takes this from the pipe on either side.
  socket: Length,
  starts_open: Bool,
  ends_open: Bool,
}

pub data Batch { count: Size, length: Int }

// The lengths are in batches, since a short stock can make billions of them. A batch may be empty.
pub data Lengths { first: Int, between: List<Batch>, last: Int }

spec fn laid_out(batches: [Batch]) -> [Int] {
  claim result.size == batches.sum(batch => batch.count)
  claim result.sum() == batches.sum(batch => batch.count * batch.length)

  last = batches.last() else return []
  laid_out(batches[..batches.size - 1]) + range_list(0, last.count).map(_ => last.length)
}

pub spec fn Lengths.one_by_one(self) -> [Int] { [@first] + laid_out(@between) + [@last] }

// Says that the lengths and the couplings between them come to exactly the piece, that none is
// longer than the stock, and that each goes fully into the fittings at its ends.
pub spec fn LongPiece.is_made_by(self, lengths: [Int]) -> Bool {
  lengths.size > 0
    and lengths.sum() + (lengths.size - 1) * 2 * @coupling == @cut
    and every at, length in lengths {
      0 < length <= @stock_length and length >= @depth_at(at, lengths.size)
    }
}

spec fn LongPiece.depth_at(self, at: Int, count: Int) -> Int {
  (if at == 0 and @starts_open { 0 } else { Int(@socket) })
    + (if at == count - 1 and @ends_open { 0 } else { Int(@socket) })
}

// No fewer lengths would do. Only the last is cut, unless it's as short as its fittings allow.
pub spec fn LongPiece.is_best_made_by(self, lengths: [Int]) -> Bool {
  last = lengths.size - 1
  @is_made_by(lengths)
    and every other: [Int] {
      if @is_made_by(other) { other.size >= lengths.size }
    }
    and (lengths[last] == max(@depth_at(last, lengths.size), 1)
      or every at in 0..last { lengths[at] == @stock_length })
}

pub spec fn LongPiece.cant_be_made(self) -> Bool {
  every lengths: [Int] { not @is_made_by(lengths) }
}

pub fn Lengths.couplings(self) -> Int {
  claim result == @one_by_one().size - 1

  1 + @between.sum(batch => batch.count)
}

pub fn Lengths.count(self) -> Int { @couplings() + 1 }

pub fn Lengths.total(self) -> Int {
  claim result == @one_by_one().sum()

  @first + @between.sum(batch => batch.count * batch.length) + @last
}

// Returns all the lengths in order, with equal ones in a row as one batch.
pub fn Lengths.batches(self) -> List<Batch> {
  all = [Batch { count: 1, length: @first }] + @between + [Batch { count: 1, length: @last }]
  all
    .filter(batch => batch.count > 0)
    .chunks_by(batch => batch.length)
    .map(equal => Batch { count: equal.sum(batch => batch.count), length: equal[0].length })
}

// Returns the shortest length that goes fully into a coupling, and whatever is at its other end.
fn LongPiece.shortest(self, has_open_end: Bool) -> Int {
  max(Int(@socket) * if has_open_end { 1 } else { 2 }, 1)
}

// Returns as few lengths as possible, or none if no lengths of stock would fill their sockets.
//
// Each starts as short as its sockets allow, and the spare pipe then fills them up from the first.
// So only the last has to be cut, unless that would leave it too short.
pub fn LongPiece.lengths(self) -> Lengths? {
  require 0 < @stock_length < @cut

  claim if result is some(lengths) {
    @is_best_made_by(lengths.one_by_one())
  } else {
    @cant_be_made()
  }

  (whole, gap) = (Int(@stock_length), 2 * Int(@coupling))
  inner_count = (@cut + gap).ceil_div(whole + gap) - 2
  (first, inner, last) = (@shortest(@starts_open), @shortest(false), @shortest(@ends_open))
  prove every other: [Int] {
    if @is_made_by(other) {
      other.size >= inner_count + 2 and first + inner_count * (inner + gap) + gap + last <= @cut
    }
  } by {
    has_room_for(self, other, inner_count)
  }

  if first > whole or last > whole or (inner_count > 0 and inner > whole) { return none }

  spare = @cut - gap - first - inner_count * (inner + gap) - last
  if spare < 0 { return none }
  for_first = min(spare, whole - first)
  for_inner = min(spare - for_first, inner_count * (whole - inner))
  Lengths {
    first: first + for_first,
    between: filled_up(inner_count, inner, whole, for_inner),
    last: last + spare - for_first - for_inner,
  }
}

// Any lengths that make the piece are at least so many, and so long.
proof fn has_room_for(piece: LongPiece, lengths: [Int], inner_count: Int) {
  spec gap = 2 * piece.coupling

  require piece.is_made_by(lengths), inner_count >= 0
  require (inner_count + 1) * (piece.stock_length + gap) < piece.cut + gap

  claim lengths.size >= inner_count + 2
  claim piece.shortest(piece.starts_open)
      + inner_count * (piece.shortest(false) + gap)
      + gap
      + piece.shortest(piece.ends_open)
    <= piece.cut

  prove lengths.sum() <= lengths.size * piece.stock_length
  between = lengths[1..lengths.size - 1]
  prove lengths.sum() == lengths[0] + between.sum() + lengths[lengths.size - 1]
  prove every length in between { length >= piece.shortest(false) }
  prove between.sum() >= between.size * piece.shortest(false)
}

// Adds the spare pipe to `count` of the shortest lengths, making each whole before the next.
fn filled_up(count: Int, shortest: Int, whole: Int, spare: Int) -> List<Batch> {
  proved require count >= 0 and 0 <= spare <= count * (whole - shortest)

  claim laid_out(result).size == count and laid_out(result).sum() == count * shortest + spare
  claim every length in laid_out(result) { shortest <= length <= whole }

  room = whole - shortest
  if spare == count * room { return [Batch { count, length: whole }] }
  [
    Batch { count: spare / room, length: whole },
    Batch { count: 1, length: shortest + spare % room },
    Batch { count: count - spare / room - 1, length: shortest },
  ]
}
