// Cuts what an item holds into pieces, each of which has one fate, and prices them.
part proofs/pieces

import ./accounts { Portion, difference_on, dropped_by, left_of, used_by }
import ./differences { apportion }
import ./fates { Division, Fate, Part, Plan, are_unused, are_used, uses_whole }
import ./money { Cents, dropped_cents, is_excess, is_part }
import ./names { Id }
import ./rules { Substitute }

// A part of the share that was on one old flight or journey.
pub data Piece {
  was_on: read Id,
  fate: read Fate,
  cents: Cents,
  difference: Cents,  // What was refunded on it earlier. With the cents, that's its full price.
  excess: Cents,  // How many of the cents are more than its substitute is worth, if it gets one.
}

pub fn Piece.used_cents(self) -> Cents {
  if @fate is :used { @cents } else { 0 }
}

// Returns the pieces of each share in turn.
pub fn cut(portion: Portion, plan: Plan) -> List<Piece> {
  claim are_cut_as_planned(result, portion, plan)

  var pieces = List<Piece>(), count = 0
  for _, division in plan { count += division.parts.size }
  pieces.reserve(count)

  spec var waiting = portion.differences  // Those of the shares that aren't cut yet.
  spec shares = portion.held.entry_list()
  for at in 0..portion.held.size {
    invariant every piece in pieces { is_piece_of(piece, portion, plan) }
    invariant every k in 0..at {
      plan.get(portion.held.key_at(k)) is some(done) and are_all_cut(done.parts, pieces)
    }

    invariant all_cents(pieces) == portion.held.values()[..at].sum()
    invariant every k in at..portion.held.size {
      waiting.get(portion.held.key_at(k)) == portion.differences.get(portion.held.key_at(k))
    }

    invariant all_differences(pieces) + waiting.values().sum() <= portion.differences.values().sum()
    invariant if uses_whole(plan) { all_used(pieces) == used_by(plan, shares[..at]) }

    invariant all_outright(pieces) >= dropped_by(plan, shares[..at])

    was_on = portion.held.key_at(at)
    cut_share(edit pieces, portion, was_on, plan)
    spec waiting = without(waiting, was_on)
  }

  pieces
}

// Adds the pieces of one share. Any dropped flights' comes first, and the parts divide the rest.
fn cut_share(edit pieces: List<Piece>, portion: Portion, was_on: Id, plan: Plan) {
  from was_on, plan
  proved require portion.held.has(was_on),
    every piece in pieces { is_piece_of(piece, portion, plan) }
  claim every piece in pieces { is_piece_of(piece, portion, plan) }
  claim keep_fates(old pieces, pieces)
  claim all_cents(pieces) == all_cents(old pieces) + portion.held[was_on]
  claim all_differences(pieces) <= all_differences(old pieces) + difference_on(portion, was_on)
  claim plan.get(was_on) is some(done)
    and are_all_cut(done.parts, pieces)
    and all_outright(pieces)
      >= all_outright(old pieces) + dropped_cents(portion.held[was_on], done.shortfall)
    and (if are_used(done.parts) {
      all_used(pieces) == all_used(old pieces) + left_of(portion.held[was_on], done.shortfall)
    })
    and if are_unused(done.parts) { all_used(pieces) == all_used(old pieces) }

  division = plan.get(was_on) else panic("a plan covers all that its portion holds")
  var rest = portion.held[was_on], difference = portion.differences.get(was_on) else 0
  if division.shortfall is some(shortfall) {
    (cents, repaid) = (shortfall.share_of(rest), shortfall.share_of(difference))
    pieces.push(Piece.new(was_on, division.shortfall_fate(), cents, repaid))
    rest -= cents
    difference -= repaid
  }

  parts = division.parts
  (cents, repaid) = apportion(rest, difference, parts)
  spec start = pieces
  for at, part in parts {
    invariant every piece in pieces { is_piece_of(piece, portion, plan) }
    invariant keep_fates(old pieces, pieces) and are_all_cut(parts[..at], pieces)
    invariant all_cents(pieces) == all_cents(start) + cents[..at].sum()
    invariant all_differences(pieces) <= all_differences(start) + repaid[..at].sum()
    invariant all_outright(pieces) >= all_outright(start)
    invariant if are_used(parts) { all_used(pieces) == all_used(start) + cents[..at].sum() }
    invariant if are_unused(parts) { all_used(pieces) == all_used(start) }

    // A day that would have had the extra free has nothing to refund, and gets no line.
    if part.weight == 0 and part.fate is :refunded(_) { continue }
    pieces.push(Piece.new(was_on, part.fate, cents[at], repaid[at]))
  }
}

fn Piece.new(was_on: Id, fate: Fate, cents: Cents, difference: Cents) -> Piece {
  claim result.was_on == was_on and result.fate == fate
  claim result.cents == cents and result.difference == difference and is_priced(result)

  excess = if fate is :substituted(given) {
    money.excess(cents, difference, given.substitute.percent)
  } else {
    0
  }

  Piece { was_on, fate, cents, difference, excess }
}
