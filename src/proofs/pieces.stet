// The terms in which claims about pieces are stated.
part of pieces

pub spec fn all_cents(pieces: [Piece]) -> Int { pieces.sum(piece => piece.cents) }
pub spec fn all_differences(pieces: [Piece]) -> Int { pieces.sum(piece => piece.difference) }
pub spec fn all_excess(pieces: [Piece]) -> Int { pieces.sum(piece => piece.excess) }
pub spec fn all_used(pieces: [Piece]) -> Int { pieces.sum(piece => piece.used_cents()) }

// What goes on to the new flights and journeys.
pub spec fn all_kept(pieces: [Piece]) -> Int {
  pieces.sum(piece => if piece.fate is :transferred(_) | :substituted(_) {
    piece.cents - piece.excess
  } else {
    0
  })
}

// What's refunded, apart from differences.
pub spec fn all_outright(pieces: [Piece]) -> Int { pieces.sum(piece => outright(piece)) }

pub spec fn outright(piece: Piece) -> Int {
  if piece.fate is :refunded(_) | :declined { piece.cents } else { 0 }
}

// Whether the excess is just what its substitute calls for.
pub spec fn is_priced(piece: Piece) -> Bool {
  piece.excess <= piece.cents
    and if piece.fate is :substituted(given) {
      is_excess(piece.excess, piece.cents, piece.difference, given.substitute.percent)
    } else {
      piece.excess == 0
    }
}

// Whether it's the dropped flights' share or one of the plan's parts, at its share of the price.
pub spec fn is_piece_of(piece: Piece, portion: Portion, plan: Plan) -> Bool {
  is_priced(piece)
    and portion.held.get(piece.was_on) is some(cents)
    and piece.cents <= cents
    and plan.get(piece.was_on) is some(division)
    and (is_dropped_from(piece, cents, division) or any part in division.parts {
      part.fate == piece.fate
        and is_part(
          piece.cents,
          piece.difference,
          left_of(cents, division.shortfall),
          left_of(difference_on(portion, piece.was_on), division.shortfall),
          part.weight,
          division.parts.sum(each => each.weight),
        )
    })
}

spec fn is_dropped_from(piece: Piece, cents: Cents, division: Division) -> Bool {
  division.shortfall is not none
    and piece.fate == division.shortfall_fate()
    and piece.cents == dropped_cents(cents, division.shortfall)
}

// Whether each part that isn't refunded has a piece.
spec fn are_all_cut(parts: [Part], pieces: [Piece]) -> Bool {
  every part in parts {
    part.fate is :refunded(_) or any piece in pieces { piece.fate == part.fate }
  }
}

spec fn keep_fates(pieces: [Piece], later: [Piece]) -> Bool {
  pieces.size <= later.size and every i, piece in pieces { later[i].fate == piece.fate }
}

// Whether the pieces are just what the plan calls for, and come to all that the portion holds.
pub spec fn are_cut_as_planned(pieces: [Piece], portion: Portion, plan: Plan) -> Bool {
  every piece in pieces { is_piece_of(piece, portion, plan) }
    and every on, _ in portion.held {
      plan.get(on) is some(division) and are_all_cut(division.parts, pieces)
    }
    and all_cents(pieces) == portion.held.values().sum()
    and all_differences(pieces) <= portion.differences.values().sum()
    and all_outright(pieces) >= dropped_by(plan, portion.held.entry_list())
    and if uses_whole(plan) { all_used(pieces) == used_by(plan, portion.held.entry_list()) }
}

pub spec fn is_sent_to(pieces: [Piece], place: Id) -> Bool {
  any piece in pieces { piece.fate is :transferred(to) and to == place }
}

pub spec fn is_given_at(pieces: [Piece], place: Id, substitute: Substitute) -> Bool {
  any piece in pieces {
    piece.fate is :substituted(given) and given.to == place and given.substitute == substitute
  }
}

// Whether the pieces that meet on a new flight or journey all get the same thing.
pub spec fn are_unmixed(pieces: [Piece]) -> Bool {
  every place: Id {
    every substitute: Substitute {
      if is_given_at(pieces, place, substitute) {
        not is_sent_to(pieces, place) and every other: Substitute {
          if is_given_at(pieces, place, other) { other == substitute }
        }
      }
    }
  }
}

spec fn without(differences: Map<Id, Cents>, on: Id) -> Map<Id, Cents> {
  var rest = copy differences
  _ = rest.swap_remove(on)
  rest
}
