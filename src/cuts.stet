// Turns distances between centers into lengths to cut.
import ./figures { Figures }
import ./fittings { Joint }
import ./making_up { Lengths, LongPiece }
import ./pipes { Bore }
import ./run { Run, Span }
import ./sketch { Sketch }
import ./survey { Survey, determines }

pub type Cut =
  | unmeasured
  | too_short(centers: Int, least_centers: Int)
  | ready(centers: Int, length: Int)
  | made_up(centers: Int, lengths: Lengths)  // These go from the piece's first letter.
  | cant_make(centers: Int)  // No lengths of stock would all go fully into their fittings.

// Returns how much pipe there is to cut, if the piece is ready.
pub fn Cut.pipe(self) -> Int? {
  match self {
    :ready(_, length) => length
    :made_up(_, lengths) => lengths.total()
    :unmeasured | :too_short(_, _) | :cant_make(_) => none
  }
}

// Returns how many couplings join the piece's lengths.
pub fn Cut.couplings(self) -> Int {
  if self is :made_up(_, lengths) { lengths.couplings() } else { 0 }
}

pub data Piece { span: Span, bore: Bore, low_allowance: Int, high_allowance: Int, cut: Cut }

// A cut plus its allowances is exactly the distance that the measurements determine. A piece is
// left unmeasured only if they determine none.
pub spec fn Piece.adds_up(self, sketch: Sketch, figures: Figures) -> Bool {
  match @cut {
    :ready(centers, length) =>
      length + @low_allowance + @high_allowance == centers and determines(sketch, @span, centers)
    :made_up(centers, lengths) => {
      all = lengths.one_by_one()
      in_couplings = (all.size - 1) * 2 * figures.couplings[Int(@bore)]
      all.sum() + in_couplings + @low_allowance + @high_allowance == centers
        and determines(sketch, @span, centers)
    }
    :too_short(centers, _) | :cant_make(centers) => determines(sketch, @span, centers)
    :unmeasured => every length: Int { not determines(sketch, @span, length) }
  }
}

// Nobody is told to cut a piece of no length, or one that can't go fully into both fittings. No
// other piece is called too short, and one that is would just fit at the distance that's named.
pub spec fn Piece.respects_sockets(self, joints: [Joint], figures: Figures) -> Bool {
  room = @low_allowance + @high_allowance
  match @cut {
    :ready(_, length) => can_be_fitted(length, self, joints, figures)
    :too_short(centers, least) => not can_be_fitted(centers - room, self, joints, figures)
      and can_be_fitted(least - room, self, joints, figures)
      and not can_be_fitted(least - room - 1, self, joints, figures)
    :made_up(centers, lengths) => {
      all = lengths.one_by_one()
      ends =
        [min(@span.low, @span.high), max(@span.low, @span.high)].map(end => sockets_at(end, joints))
      can_be_fitted(centers - room, self, joints, figures) and every at, length in all {
        sockets =
          (if at == 0 { ends[0] } else { 1 }) + (if at == all.size - 1 { ends[1] } else { 1 })
        length > 0 and length >= sockets * figures.sockets[Int(@bore)]
      }
    }
    :cant_make(centers) => can_be_fitted(centers - room, self, joints, figures)
    :unmeasured => true
  }
}

// With a stock length set, nobody is told to cut a longer one. With none, no piece is divided.
pub spec fn Piece.respects_stock(self, figures: Figures) -> Bool {
  longest = figures.stock_length
  match @cut {
    :ready(_, length) => longest == 0 or length <= longest
    :made_up(centers, lengths) => 0 < longest < centers - @low_allowance - @high_allowance
      and every length in lengths.one_by_one() { length <= longest }
    :cant_make(centers) => 0 < longest < centers - @low_allowance - @high_allowance
    :unmeasured | :too_short(_, _) => true
  }
}

// A long piece gets the best lengths for its own size and ends, and gets none only if none would
// do.
pub spec fn Piece.is_made_up_well(self, joints: [Joint], figures: Figures) -> Bool {
  (:made_up(centers, _) | :cant_make(centers)) = @cut else return true
  cut = centers - @low_allowance - @high_allowance
  if not 0 < cut <= Int.max_value() { return false }
  long = LongPiece {
    cut,
    stock_length: figures.stock_length,
    coupling: figures.couplings[Int(@bore)],
    socket: figures.sockets[Int(@bore)],
    starts_open: sockets_at(min(@span.low, @span.high), joints) == 0,
    ends_open: sockets_at(max(@span.low, @span.high), joints) == 0,
  }

  if @cut is :made_up(_, lengths) {
    long.is_best_made_by(lengths.one_by_one())
  } else {
    long.cant_be_made()
  }
}

pub fn cut_list(run: Run, known: Survey, figures: Figures) -> List<Piece> {
  proved require run.is_of(known.sketch)

  claim result.map(piece => piece.span) == run.pieces
  claim every piece in result { piece.span.ends_in(piece.bore, known.sketch) }

  claim every piece in result {
    piece.low_allowance
        == figures.allowance(run.joints[piece.span.low], run.bores[piece.span.low], piece.span.axis)
      and piece.high_allowance == figures.allowance(
        run.joints[piece.span.high],
        run.bores[piece.span.high],
        piece.span.axis,
      )
  }

  claim every piece in result { (piece.cut != :unmeasured) == known.ties(piece.span) }
  claim every piece in result { piece.adds_up(known.sketch, figures) }
  claim every piece in result { piece.respects_sockets(run.joints, figures) }
  claim every piece in result { piece.respects_stock(figures) }
  claim every piece in result { piece.is_made_up_well(run.joints, figures) }

  run.pieces.map(
    span => piece_for(span, run.bore_of(span, known.sketch), run, known.length_of(span), figures)
  )
}

spec fn can_be_fitted(length: Int, piece: Piece, joints: [Joint], figures: Figures) -> Bool {
  sockets = sockets_at(piece.span.low, joints) + sockets_at(piece.span.high, joints)
  length > 0 and length >= sockets * figures.sockets[Int(piece.bore)]
}

spec fn sockets_at(point: Int, joints: [Joint]) -> Int {
  if joints.get(point) is some(:elbow | :tee(_) | :valve | :coupling) { 1 } else { 0 }
}

fn piece_for(span: Span, bore: Bore, run: Run, distance: Int?, figures: Figures) -> Piece {
  low_allowance: Int = figures.allowance(run.joints[span.low], run.bores[span.low], span.axis)
  high_allowance: Int = figures.allowance(run.joints[span.high], run.bores[span.high], span.axis)
  sockets = [span.low, span.high].count(end => run.fitting_at(end) is not none)
  least_centers = low_allowance + high_allowance + max(sockets * figures.get(:socket(bore)), 1)

  cut: Cut = match distance {
    none => :unmeasured
    some(centers) if centers < least_centers => :too_short(centers, least_centers)
    some(centers) =>
      cut_from_stock(centers, centers - low_allowance - high_allowance, span, bore, run, figures)
  }

  Piece { span, bore, low_allowance, high_allowance, cut }
}

fn cut_from_stock(
  centers: Int,
  length: Int,
  span: Span,
  bore: Bore,
  run: Run,
  figures: Figures,
) -> Cut {
  if figures.stock_length == 0 or length <= figures.stock_length { return :ready(centers, length) }
  long = LongPiece {
    cut: length,
    stock_length: figures.stock_length,
    coupling: figures.get(:coupling(bore)),
    socket: figures.get(:socket(bore)),
    starts_open: run.fitting_at(min(span.low, span.high)) is none,
    ends_open: run.fitting_at(max(span.low, span.high)) is none,
  }

  if long.lengths() is some(lengths) { :made_up(centers, lengths) } else { :cant_make(centers) }
}
