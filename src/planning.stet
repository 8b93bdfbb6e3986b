// Decides where each portion goes. The money is left to accounts.stet.
part proofs/planning

import ./accounts { Account, Portion, is_unmixed, sends_as, sends_to }
import ./declining { Decline, are_named, decline, is_declined, leave_uses }
import ./fates {
  Division, Plan, are_closed, are_declined, are_used, go_to, is_closed, is_plain, uses_whole, whole,
}
import ./names { Id }
import ./problems { Problem }
import ./promises { declined_on, left_on }
import ./prospects { Prospects, leads_to, takes }
import ./room { Counts, Room, Seeker, are_fair, booked, count_in, fills, most }
import ./rules { Rules, are_alike }
import ./substitution {
  Spare, are_all_allowed, given, has_tried, items, refines, refining_is_fair, refining_keeps,
  stays_tried,
}
import ./tallies { Kind, count_held, holders, tallied }

// Names one portion that's declined, or one that was delivered in full although its flight wasn't
// flown, such as a lounge visit before the flight was canceled. `on` is its flight or journey in
// the old itinerary.
pub data Use { purchase: Id, extra: Id, on: Id }

pub type Position = (Size, Size)  // Of an account, and of a portion in it.

// Returns a Plan for each portion of each account.
pub fn plan(
  accounts: [Account],
  prospects: Prospects,
  rules: Rules,
  used: [Use],
  declined: [Use],
) -> List<List<Plan>> {
  proved require are_alike(rules)
  claim if succeeds {
    are_sound(result, accounts, prospects, rules, used, declined)
  }

  check_held(accounts, prospects, rules)
  check_visits(accounts, rules)
  by_price = cheapest_first(accounts)
  var plans = plan_uses(accounts, by_price, used)
  spec uses = plans
  declines = decline(edit plans, declined, accounts, by_price, prospects, rules)
  var room = Room.new(most_at_once(accounts, prospects, rules, used, declines))
  order = movers_last(by_price, accounts, prospects, rules)
  spec closed = plans
  prove every extra: Id {
    every place: Id { planned(accounts, plans, :itself(extra), place) == 0 }
  } by {
    closed_take_no_room(accounts, plans, extra, place)
  }

  for done, (account_at, portion_at) in order {
    invariant line_up(accounts, plans) and are_all_plain(plans)
    invariant every k in done..order.size {
      identical(plans[order[k].0][order[k].1], closed[order[k].0][order[k].1])
    }

    invariant every extra: Id {
      every place: Id {
        booked(room, extra, place) == planned(accounts, plans, :itself(extra), place)
      }
    }

    // Room is only booked where it's honored, so the counts above are all deliverable.
    invariant is_all_honored(room, prospects, rules)

    // Room only fills up, so a reason for an earlier refund stays true.
    invariant every each in order[..done] {
      is_fair(plans[each.0][each.1], accounts[each.0].portions[each.1], room, prospects, rules)
    }

    invariant every each in order[..done] {
      extends(
        plans[each.0][each.1],
        uses[each.0][each.1],
        is_declined(declines, each.0, each.1),
        accounts[each.0].portions[each.1],
        prospects,
        rules,
      )
    }

    spec earlier = plans
    spec roomier = room
    portion = accounts[account_at].portions[portion_at]
    complete(edit plans[account_at][portion_at], portion, edit room, prospects, rules)
    proof one_plan_changes(accounts, earlier, plans, account_at, portion_at)
    prove every each in order[..done] {
      is_fair(earlier[each.0][each.1], accounts[each.0].portions[each.1], room, prospects, rules)
    } by {
      stays_fair(
        earlier[each.0][each.1],
        accounts[each.0].portions[each.1],
        roomier,
        room,
        prospects,
        rules,
      )
    }
  }

  prove is_final(room, plans, accounts, prospects, rules, used, declines)
  prove all_extend(plans, uses, declines, accounts, prospects, rules)
  prove every extra: Id {
    every place: Id {
      planned(accounts, plans, :given(extra), place) == booked(room, extra, place)
        and planned(accounts, plans, :bought(extra), place) == booked(room, extra, place)
    }
  } by {
    plain_counts_agree(accounts, plans, extra, place)
  }

  spec plain = plans
  var spare = Spare.new(room)
  give_substitutes(edit plans, edit spare, accounts, order, prospects, rules)
  prove every a, account in accounts {
    every p, portion in account.portions {
      is_fair(plans[a][p], portion, spare.room, prospects, rules)
        and extends(plans[a][p], uses[a][p], is_declined(declines, a, p), portion, prospects, rules)
    }
  } by {
    refining_is_sound(
      plain[a][p],
      plans[a][p],
      uses[a][p],
      is_declined(declines, a, p),
      portion,
      spare.room,
      prospects,
      rules,
    )
  }

  plans
}

// This comes last, so that no substitute takes the room of an extra that was bought.
fn give_substitutes(
  edit plans: List<List<Plan>>,
  edit spare: Spare,
  accounts: [Account],
  order: [Position],
  prospects: Prospects,
  rules: Rules,
) {
  proved require are_ready(plans, accounts, spare.room, prospects, rules), are_alike(rules)
  proved require is_order_of(order, accounts), covers(order, accounts)
  proved require is_counted(spare, plans, accounts),
    substitution.is_all_honored(spare, prospects, rules)
  claim all_refine(old plans, plans, accounts) and identical(spare.room, (old spare).room)
  claim are_substituted(spare, plans, accounts, prospects, rules)
  claim substitution.is_all_honored(spare, prospects, rules)

  if rules.all((_, rule) => rule.substitutes.is_empty()) { return }

  for done, (account_at, portion_at) in order {
    invariant line_up(accounts, plans) and identical(spare.room, (old spare).room)
    invariant every k in done..order.size {
      identical(plans[order[k].0][order[k].1], (old plans)[order[k].0][order[k].1])
    }

    invariant is_counted(spare, plans, accounts)
      and substitution.is_all_honored(spare, prospects, rules)
    invariant every each in order[..done] {
      refines((old plans)[each.0][each.1], plans[each.0][each.1])
    }

    invariant every each in order[..done] {
      is_substituted(
        plans[each.0][each.1],
        accounts[each.0].portions[each.1],
        spare,
        prospects,
        rules,
      )
    }

    spec earlier = plans
    spec roomier = spare
    portion = accounts[account_at].portions[portion_at]
    spare.substitute(edit plans[account_at][portion_at], portion, prospects, rules)
    proof one_plan_changes(accounts, earlier, plans, account_at, portion_at)
    proof substitution.books_the_change(
      roomier,
      spare,
      portion,
      earlier[account_at][portion_at],
      plans[account_at][portion_at],
    )
    proof refining_keeps(earlier[account_at][portion_at], plans[account_at][portion_at], portion)
    prove every each in order[..done] {
      has_tried(earlier[each.0][each.1], accounts[each.0].portions[each.1], spare, prospects, rules)
    } by {
      stays_tried(
        earlier[each.0][each.1],
        accounts[each.0].portions[each.1],
        roomier,
        spare,
        prospects,
        rules,
      )
    }
  }
}

// Plans what the portion holds and wasn't used or declined, and books the room that it takes.
fn complete(
  edit plan: Plan,
  portion: Portion,
  edit room: Room,
  prospects: Prospects,
  rules: Rules,
) {
  proved require is_closed(plan), is_known(portion, prospects, rules)
  claim fills(old room, room) and is_fair(plan, portion, room, prospects, rules)
  claim is_plain(plan) and uses_whole(plan)
  claim every on, _ in portion.held { is_completed(plan, old plan, portion, on, prospects, rules) }
  claim if is_all_honored(old room, prospects, rules) { is_all_honored(room, prospects, rules) }
  claim every extra: Id {
    every place: Id {
      booked(room, extra, place)
        == booked(old room, extra, place)
          + Int(extra == portion.extra and sends_to(portion, plan, place))
    }
  }

  for on, _ in portion.held {
    invariant every _, division in plan {
      every place: Id {
        if go_to(division.parts, place) {
          is_honored(prospects, rules, portion.extra, place, booked(room, portion.extra, place) + 1)
        }
      }
    }

    invariant is_plain(plan) and uses_whole(plan) and is_fair(plan, portion, room, prospects, rules)
    invariant every each, _ in portion.held {
      if _rest.has(each) {
        identical(plan.get(each), (old plan).get(each))
      } else {
        is_completed(plan, old plan, portion, each, prospects, rules)
      }
    }

    if plan.has(on) { continue }
    rule = rules[portion.extra]
    prospect = prospects[(rule.per, on)]
    parts = room.parts(prospect, Seeker { extra: portion.extra, rule })
    plan[on] = Division { shortfall: prospect.shortfall(), parts }
  }

  room.book(portion, plan)
  proof stays_fair(plan, portion, old room, room, prospects, rules)
}

// A visit that has to move only gets the room that's left by those which were bought there.
fn movers_last(
  take order: List<Position>,
  accounts: [Account],
  prospects: Prospects,
  rules: Rules,
) -> List<Position> {
  claim if is_order_of(old order, accounts) { is_order_of(result, accounts) }
  claim if covers(old order, accounts) { covers(result, accounts) }

  order.sort_by_int(((account_at, portion_at)) => {
    Int(changes_airport(accounts[account_at].portions[portion_at], prospects, rules))
  })

  order
}

// All that's held needs a rule and a place in the old itinerary, even if it's reported as used.
fn check_held(accounts: [Account], prospects: Prospects, rules: Rules) {
  claim if succeeds {
    every account in accounts {
      every portion in account.portions { is_known(portion, prospects, rules) }
    }
  }

  for account in accounts {
    for portion in account.portions {
      for on, _ in portion.held {
        rule = rules.get(portion.extra) else fail Problem.missing_rule(portion.extra)
        if prospects.has((rule.per, on)) { continue }
        if rule.per == :journey { fail Problem.unknown_journey(portion.extra, on) }
        fail Problem.unknown_flight(portion.extra, on)
      }
    }
  }
}

// An extra that was split while it was per flight would otherwise become a visit for each part.
fn check_visits(accounts: [Account], rules: Rules) {
  claim succeeds == are_single_visits(accounts, rules)

  for account in accounts {
    for portion in account.portions {
      if portion.held.size > 1 and rules.get(portion.extra)?.per == :airport {
        fail Problem.split_visit(account.purchase, portion.extra)
      }
    }
  }
}

// Returns plans that cover only what the app reports as used.
fn plan_uses(accounts: [Account], order: [Position], used: [Use]) -> List<List<Plan>> {
  claim if succeeds {
    are_only_uses(result) and match_reports(result, accounts, used)
  }

  var unmatched = Map<Use, Int>()
  for use in used { unmatched.increment(use) }

  var plans = accounts.map(account => List.filled(account.portions.size, Plan()))
  for (account_at, portion_at) in order {
    invariant are_only_uses(plans) and are_reported(plans, accounts, used)
    invariant every each, _ in unmatched { used.has(each) }
    invariant every each in used {
      unmatched.get(each) is some(count) and (count > 0 or is_marked(plans, accounts, each))
    }

    account = accounts[account_at]
    portion = account.portions[portion_at]
    for on, _ in portion.held {
      invariant are_only_uses(plans) and are_reported(plans, accounts, used)
      invariant every each, _ in unmatched { used.has(each) }
      invariant every each in used {
        unmatched.get(each) is some(count) and (count > 0 or is_marked(plans, accounts, each))
      }

      use = Use { purchase: account.purchase, extra: portion.extra, on }
      if edit unmatched.get(use) is some(left) and left > 0 {
        left -= 1
        plans[account_at][portion_at][on] = Division { parts: whole(:used) }
      }
    }
  }

  for use, left in unmatched {
    if left > 0 { fail Problem.nothing_to_use(use.purchase, use.extra, use.on) }
  }

  plans
}

// If there's room for only some, the cheapest stay and the dearest are refunded. Otherwise a
// passenger who is left with one bag could be paying a second bag's price for it.
fn cheapest_first(accounts: [Account]) -> List<Position> {
  claim is_order_of(result, accounts) and covers(result, accounts)

  var positions = List<Position>()
  for account_at, account in accounts {
    for portion_at in 0..account.portions.size {
      invariant is_order_of(positions, accounts) and covers(positions, accounts[..account_at])
      invariant every p in 0..portion_at { has_position(positions, account_at, p) }
      invariant every each in positions {
        each.0 < account_at or (each.0 == account_at and each.1 < portion_at)
      }

      positions.push((account_at, portion_at))
    }
  }

  positions.sort_by_int(
    ((account_at, portion_at)) => accounts[account_at].portions[portion_at].cents
  )
  positions
}

fn changes_airport(portion: Portion, prospects: Prospects, rules: Rules) -> Bool {
  rules.get(portion.extra)?.per == :airport
    and portion.held.any((on, _) => prospects[(:airport, on)] is :one_of(_, true))
}

// When flights are combined, the new one gets no more of an extra than the most that the passenger
// had left on one of the old.
fn most_at_once(
  accounts: [Account],
  prospects: Prospects,
  rules: Rules,
  used: [Use],
  declines: [Decline],
) -> Counts {
  claim every extra: Id {
    every on: Id {
      if holders(accounts, extra, on) > 0 {
        has_room_for(
          result,
          extra,
          on,
          left_on(accounts, used, declines, extra, on),
          prospects,
          rules,
        )
      }
    }
  }

  reported = count_uses(used)
  declined = count_declines(declines)
  tally = count_held(accounts)
  var highest = Counts()
  for on, counts in tally {
    invariant every extra: Id {
      every done: Id {
        if tallied(tally, extra, done) > 0 and not _rest.has(done) {
          has_room_for(
            highest,
            extra,
            done,
            left_on(accounts, used, declines, extra, done),
            prospects,
            rules,
          )
        }
      }
    }

    spec earlier = highest
    for extra, count in counts {
      invariant rises(earlier, highest)
      invariant every done, _ in counts {
        _rest.has(done)
          or has_room_for(
            highest,
            done,
            on,
            left_on(accounts, used, declines, done, on),
            prospects,
            rules,
          )
      }

      left = count - (reported.get((extra, on)) else 0) - (declined.get((extra, on)) else 0)
      raise(edit highest, extra, prospects[(rules[extra].per, on)].places(), left)
    }
  }

  highest
}

fn count_uses(used: [Use]) -> Counts {
  claim every extra: Id {
    every on: Id {
      count_in(result, extra, on) == used.count(use => use.extra == extra and use.on == on)
    }
  }

  var counts = Counts()
  for use in used { counts.get_or_insert((use.extra, use.on), 0) += 1 }
  counts
}

fn count_declines(declines: [Decline]) -> Counts {
  claim every extra: Id {
    every on: Id {
      count_in(result, extra, on) == declined_on(declines, extra, on)
    }
  }

  var counts = Counts()
  for done, each in declines {
    for place in each.places {
      invariant every extra: Id {
        every on: Id {
          count_in(counts, extra, on)
            == declined_on(declines[..done], extra, on)
              + Int(extra == each.extra and each.places.has(on) and not _rest.has(on))
        }
      }

      counts.get_or_insert((each.extra, place), 0) += 1
    }
  }

  counts
}

fn raise(edit counts: Counts, extra: Id, places: [Id], least: Int) {
  claim rises(old counts, counts)
    and every place in places { count_in(counts, extra, place) >= least }

  for place in places {
    edit count = counts.get_or_insert((extra, place), 0)
    count = max(count, least)
  }
}
