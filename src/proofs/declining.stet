// The terms in which declining.stet's claims are stated.
part of declining

pub spec fn is_declined(declines: [Decline], a: Int, p: Int) -> Bool {
  any each in declines { each.position.0 == a and each.position.1 == p }
}

// Whether each entry declines an item that matches it, and no two the same item.
pub spec fn are_named(declines: [Decline], entries: [Use], accounts: [Account]) -> Bool {
  declines.size == entries.size and every i, each in declines {
    is_match(each.position, entries[i], accounts)
      and each.extra == entries[i].extra
      and every j in 0..i { declines[j].position != each.position }
  }
}

spec fn is_match(position: Position, entry: Use, accounts: [Account]) -> Bool {
  accounts.get(position.0) is some(account)
    and account.portions.get(position.1) is some(portion)
    and account.purchase == entry.purchase
    and portion.extra == entry.extra
    and portion.held.has(entry.on)
}

spec fn are_matches(matches: Map<Use, List<Position>>, accounts: [Account]) -> Bool {
  every entry, positions in matches {
    every position in positions { is_match(position, entry, accounts) }
  }
}

// Whether each item's places are all that it held, but for what `marks` has as used.
pub spec fn leave_uses(declines: [Decline], marks: [List<Plan>], accounts: [Account]) -> Bool {
  every each in declines {
    accounts.get(each.position.0)?.portions.get(each.position.1) is some(portion)
      and marks.get(each.position.0)?.get(each.position.1) is some(marked)
      and every on: Id {
        each.places.has(on) == (portion.held.has(on) and not marked.has(on))
      }
  }
}

// Whether the declined items' plans are finished, and the others' are as they were marked.
pub spec fn are_taken_off(
  declines: [Decline],
  marks: [List<Plan>],
  plans: [List<Plan>],
  accounts: [Account],
  prospects: Prospects,
  rules: Rules,
) -> Bool {
  line_up(accounts, marks) and line_up(accounts, plans) and every a, account in accounts {
    every p, portion in account.portions {
      if is_declined(declines, a, p) {
        is_closed(plans[a][p])
          and extends(plans[a][p], marks[a][p], true, portion, prospects, rules)
      } else {
        identical(plans[a][p], marks[a][p])
      }
    }
  }
}
