// What a rerouting gives back, line by line.
import json { Json }
import ./fates { Reason, StandIn }
import ./money { Cents }
import ./names { Id }
import ./pieces { Piece, all_excess, all_outright, is_priced, outright }

// One part that's declined or can't be delivered. `was_on` is its old flight or journey, and
// `flight` is the new flight that can't deliver it, if there is one.
pub data RefundLine {
  extra: Id,
  was_on: Id,
  cents: Cents,
  reason: Reason,
  flight: Id?,
  substitute: Id? = none,  // If this is given instead, the line is just for the difference.
}

// What one rerouting refunds of one purchase.
pub data Refund { purchase: Id, cents: Cents, lines: List<RefundLine> }

pub Refund is Json

// Writes the lines for one item's pieces. Its earlier differences have `covered` that many cents of
// the new ones, from the first on.
pub fn write_lines(extra: Id, pieces: [Piece], covered: Cents) -> List<RefundLine> {
  proved require every piece in pieces { is_priced(piece) }
  proved require covered <= all_excess(pieces)
  claim result.sum(line => line.cents) == all_outright(pieces) + all_excess(pieces) - covered
  claim every line in result {
    line.extra == extra and any piece in pieces { is_line_for(line, piece, covered > 0) }
  }

  var lines = List<RefundLine>(), left = covered
  for at, piece in pieces {
    invariant lines.sum(line => line.cents) + covered - left
      == all_outright(pieces[..at]) + all_excess(pieces[..at])
    invariant left <= covered and left <= all_excess(pieces[at..])

    counted = min(left, piece.excess)
    left -= counted
    if line_for(extra, piece, piece.excess - counted) is some(line) { lines.push(line) }
  }

  lines
}

// `owed` is what's still to be refunded of the piece's excess.
fn line_for(extra: Id, piece: Piece, owed: Cents) -> RefundLine? {
  proved require is_priced(piece), owed <= piece.excess
  claim (result?.cents else 0) == outright(piece) + owed
  claim if result is some(line) {
    line.extra == extra and is_line_for(line, piece, owed < piece.excess)
  }

  Piece { was_on, cents, .. } = piece
  match piece.fate {
    :used | :transferred(_) => none
    :declined => RefundLine { extra, was_on, cents, reason: :declined, flight: none }
    :refunded(why) => RefundLine { extra, was_on, cents, reason: why.reason, flight: why.flight }
    :substituted(_) if owed == 0 => none
    :substituted(StandIn { substitute, why, .. }) => RefundLine {
      extra,
      was_on,
      cents: owed,
      reason: :substituted,
      flight: why.flight,
      substitute: substitute.extra,
    }
  }
}

// Whether the line refunds the piece, or its excess. That may be less if some `is_covered`.
pub spec fn is_line_for(line: RefundLine, piece: Piece, is_covered: Bool) -> Bool {
  line.was_on == piece.was_on and match piece.fate {
    :used | :transferred(_) => false
    :declined => line.reason == :declined
      and line.flight is none
      and line.substitute is none
      and line.cents == piece.cents
    :refunded(why) => line.reason == why.reason
      and line.flight == why.flight
      and line.substitute is none
      and line.cents == piece.cents
    :substituted(StandIn { substitute, why, .. }) => line.reason == :substituted
      and line.flight == why.flight
      and line.substitute == substitute.extra
      and line.cents > 0
      and (line.cents == piece.excess or (is_covered and line.cents < piece.excess))
  }
}
