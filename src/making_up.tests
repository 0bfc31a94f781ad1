fn copper(cut: Int, stock_length: Length = 3000) -> LongPiece {
  LongPiece { cut, stock_length, coupling: 1, socket: 15, starts_open: true, ends_open: true }
}

fn batches_of(piece: LongPiece) -> List<(Int, Int)> {
  lengths = piece.lengths() else return []
  lengths.batches().map(batch => (batch.count, batch.length))
}

test "only the last length has to be cut" {
  expect batches_of(copper(5000)) == [(1, 3000), (1, 1998)]
  expect batches_of(copper(7376)) == [(2, 3000), (1, 1372)]
  expect batches_of(copper(6002)) == [(2, 3000)]
  expect batches_of(copper(3017)) == [(1, 3000), (1, 15)]
}

test "a last length that would be too short takes what it needs from the one before" {
  expect batches_of(copper(3016)) == [(1, 2999), (1, 15)]
  expect batches_of(copper(3001)) == [(1, 2984), (1, 15)]
  expect batches_of(copper(6003)) == [(1, 3000), (1, 2984), (1, 15)]
  expect batches_of(LongPiece { ..copper(3017), ends_open: false }) == [(1, 2985), (1, 30)]
}

test "a stock that's too short for its sockets makes nothing" {
  expect copper(5000, stock_length: each(3, 29)).lengths() is none
}

test "billions of lengths are one batch" {
  piece = LongPiece { ..copper(4_000_000_000, stock_length: 1), coupling: 0, socket: 0 }
  expect batches_of(piece) == [(4_000_000_000, 1)]
}

// Tries every way to lay `count` more lengths along what's left, the longest first.
fn first_way(piece: LongPiece, left: Int, count: Int, starts_open: Bool) -> List<Int>? {
  sockets = Int(not starts_open) + Int(count > 1 or not piece.ends_open)
  for length in reverse max(sockets * piece.socket, 1)..Int(piece.stock_length) + 1 {
    if count == 1 and length == left { return [length] }
    rest = left - length - 2 * piece.coupling
    if count > 1 and rest > 0 and first_way(piece, rest, count - 1, false) is some(others) {
      return [length] + others
    }
  }

  none
}

test "every small piece gets the lengths that a search finds first" {
  (stock_length, coupling, socket) = (each(1..8), each(0..3), each(0..4))
  for cut in stock_length + 1..20 {
    for (starts_open, ends_open) in [(false, false), (false, true), (true, false), (true, true)] {
      piece = LongPiece {
        cut,
        stock_length: u32(stock_length),
        coupling: u32(coupling),
        socket: u32(socket),
        starts_open,
        ends_open,
      }

      var found: List<Int> = []
      for count in 2..=cut {
        found = first_way(piece, cut, count, starts_open) else continue
        break
      }

      expect batches_of(piece).flat_map(((count, length)) => List.filled(count, length)) == found
      if piece.lengths() is some(lengths) {
        expect lengths.count() == found.size and lengths.total() == found.sum()
      }
    }
  }
}
