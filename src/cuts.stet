// Turns distances between centers into lengths to cut.
import ./fittings { Joint }
import ./run { Run, Span }
import ./stock { Stock }
import ./survey { Survey, determines }

pub type Cut =
  | unmeasured
  | too_short(centers: Int, least_centers: Int)
  | ready(centers: Int, length: Int)

pub data Piece { span: Span, low_allowance: Int, high_allowance: Int, cut: Cut }

pub fn cut_list(run: Run, known: Survey, stock: Stock) -> List<Piece> {
  claim result.map(piece => piece.span) == run.pieces

  claim every piece in result {
    piece.low_allowance == stock.allowance(run.joints[piece.span.low], piece.span.axis)
      and piece.high_allowance == stock.allowance(run.joints[piece.span.high], piece.span.axis)
  }

  // A cut plus its allowances is exactly the distance that the measurements determine. A piece is
  // left unmeasured only if they determine none.
  claim every piece in result {
    match piece.cut {
      :ready(centers, length) => length + piece.low_allowance + piece.high_allowance == centers
        and determines(known.sketch, piece.span, centers)
      :too_short(centers, _) => determines(known.sketch, piece.span, centers)
      :unmeasured => every length: Int { not determines(known.sketch, piece.span, length) }
    }
  }

  // Nobody is told to cut a piece of no length, or one that can't go fully into both fittings. No
  // other piece is called too short.
  claim every piece in result {
    match piece.cut {
      :ready(_, length) => can_be_fitted(length, piece.span, run.joints, stock)
      :too_short(centers, _) => not can_be_fitted(
        centers - piece.low_allowance - piece.high_allowance,
        piece.span,
        run.joints,
        stock,
      )
      :unmeasured => true
    }
  }

  run.pieces.map(span => piece_for(span, run.joints, known.length_of(span), stock))
}

spec fn can_be_fitted(length: Int, span: Span, joints: [Joint], stock: Stock) -> Bool {
  length > 0 and length >= depth_at(span.low, joints, stock) + depth_at(span.high, joints, stock)
}

spec fn depth_at(point: Int, joints: [Joint], stock: Stock) -> Int {
  if joints.get(point) is some(:elbow | :tee(_) | :valve) { stock.allowances.socket } else { 0 }
}

fn piece_for(span: Span, joints: [Joint], distance: Int?, stock: Stock) -> Piece {
  (low, high) = (joints[span.low], joints[span.high])
  low_allowance: Int = stock.allowance(low, span.axis)
  high_allowance: Int = stock.allowance(high, span.axis)
  sockets = [low, high].count(joint => joint.fitting() is not none)
  least_centers = low_allowance + high_allowance + max(sockets * stock.allowances.socket, 1)

  cut: Cut = match distance {
    none => :unmeasured
    some(centers) if centers < least_centers => :too_short(centers, least_centers)
    some(centers) => :ready(centers, centers - low_allowance - high_allowance)
  }

  Piece { span, low_allowance, high_allowance, cut }
}
