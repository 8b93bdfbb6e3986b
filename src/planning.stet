// Decides where each portion goes. The money is left to settlement.stet.
part proofs/planning

import ./accounts { Account, Portion, is_unmixed, sends_as, sends_to }
import ./checks { are_known, is_known }
import ./combining { most_at_once }
import ./declining { Decline, are_named, are_taken_off, decline, is_declined, leave_uses }
import ./fates {
  Division, Plan, are_closed, are_declined, are_used, go_to, is_closed, is_plain, uses_whole,
}
import ./names { Id }
import ./promises { left_on }
import ./prospects { Prospects, leads_to, takes }
import ./reports { Use, are_only_uses, match_reports, plan_uses }
import ./room { Room, Seeker, are_fair, booked, fills, is_unbooked, most }
import ./rules { Rules, are_alike }
import ./substitution {
  Spare, are_all_allowed, given, has_tried, items, refines, refining_is_fair, refining_keeps,
  stays_tried,
}
import ./tallies { Kind, holders }
import ./turns { Position, cheapest_first, covers, is_order_of, movers_last }

// Returns a Plan for each portion of each account.
pub fn plan(
  accounts: [Account],
  prospects: Prospects,
  rules: Rules,
  used: [Use],
  declined: [Use],
) -> List<List<Plan>> {
  proved require are_alike(rules), are_known(accounts, prospects, rules)
  claim if succeeds {
    are_sound(result, accounts, prospects, rules, used, declined)
  }

  by_price = cheapest_first(accounts)
  var plans = plan_uses(accounts, by_price, used)
  spec marks = plans

  declines = decline(edit plans, declined, accounts, by_price, prospects, rules)
  spec closed = plans

  order = movers_last(by_price, accounts, prospects, rules)
  var room = Room.new(most_at_once(accounts, prospects, rules, used, declines))
  place_extras(edit plans, edit room, accounts, order, prospects, rules)
  spec placed = plans

  var spare = Spare.new(room)
  give_substitutes(edit plans, edit spare, accounts, order, prospects, rules)

  proof placing_extends(marks, closed, placed, declines, accounts, prospects, rules)
  proof substituting_keeps(marks, placed, plans, declines, spare.room, accounts, prospects, rules)
  plans
}

// Gives each item in turn what room is left for the extra that was bought.
fn place_extras(
  edit plans: List<List<Plan>>,
  edit room: Room,
  accounts: [Account],
  order: [Position],
  prospects: Prospects,
  rules: Rules,
) {
  proved require line_up(accounts, plans), are_all_closed(plans), is_unbooked(room)
  proved require is_order_of(order, accounts), covers(order, accounts)
  proved require are_known(accounts, prospects, rules)
  claim are_completed(plans, old plans, accounts, prospects, rules)
  claim are_ready(plans, accounts, room, prospects, rules)
  claim fills(old room, room) and is_all_honored(room, prospects, rules)
  claim every extra: Id {
    every place: Id {
      booked(room, extra, place) == planned(accounts, plans, :itself(extra), place)
        and booked(room, extra, place) == planned(accounts, plans, :given(extra), place)
        and booked(room, extra, place) == planned(accounts, plans, :bought(extra), place)
    }
  }

  proof closed_take_no_room(accounts, plans)
  for done, (account_at, portion_at) in order {
    invariant line_up(accounts, plans) and are_all_plain(plans) and fills(old room, room)
    invariant every k in done..order.size {
      identical(plans[order[k].0][order[k].1], (old plans)[order[k].0][order[k].1])
    }

    invariant every extra: Id {
      every place: Id {
        booked(room, extra, place) == planned(accounts, plans, :itself(extra), place)
      }
    }

    // Room is only booked where it's honored, so the counts above are all deliverable.
    invariant is_all_honored(room, prospects, rules)

    // Room only fills up, so a reason for an earlier refund stays true.
    invariant every each in order[..done] {
      is_fair(plans[each.0][each.1], accounts[each.0].portions[each.1], room, prospects, rules)
    }

    invariant every each in order[..done] {
      is_complete(
        plans[each.0][each.1],
        (old plans)[each.0][each.1],
        accounts[each.0].portions[each.1],
        prospects,
        rules,
      )
    }

    spec earlier = plans
    spec roomier = room
    portion = accounts[account_at].portions[portion_at]
    complete(edit plans[account_at][portion_at], portion, edit room, prospects, rules)
    proof one_plan_changes(accounts, earlier, plans, account_at, portion_at)
    prove every each in order[..done] {
      is_fair(earlier[each.0][each.1], accounts[each.0].portions[each.1], room, prospects, rules)
    } by {
      stays_fair(
        earlier[each.0][each.1],
        accounts[each.0].portions[each.1],
        roomier,
        room,
        prospects,
        rules,
      )
    }
  }

  proof all_plain_counts_agree(accounts, plans)
}

// Plans what the portion holds and wasn't used or declined, and books the room that it takes.
fn complete(
  edit plan: Plan,
  portion: Portion,
  edit room: Room,
  prospects: Prospects,
  rules: Rules,
) {
  proved require is_closed(plan), is_known(portion, prospects, rules)
  claim fills(old room, room) and is_fair(plan, portion, room, prospects, rules)
  claim is_plain(plan) and is_complete(plan, old plan, portion, prospects, rules)
  claim if is_all_honored(old room, prospects, rules) { is_all_honored(room, prospects, rules) }
  claim every extra: Id {
    every place: Id {
      booked(room, extra, place)
        == booked(old room, extra, place)
          + Int(extra == portion.extra and sends_to(portion, plan, place))
    }
  }

  for on, _ in portion.held {
    invariant every _, division in plan {
      every place: Id {
        if go_to(division.parts, place) {
          is_honored(prospects, rules, portion.extra, place, booked(room, portion.extra, place) + 1)
        }
      }
    }

    invariant is_plain(plan) and uses_whole(plan) and is_fair(plan, portion, room, prospects, rules)
    invariant every each, _ in portion.held {
      if _rest.has(each) {
        identical(plan.get(each), (old plan).get(each))
      } else {
        is_complete_at(plan, old plan, portion, each, prospects, rules)
      }
    }

    if plan.has(on) { continue }
    rule = rules[portion.extra]
    prospect = prospects[(rule.per, on)]
    parts = room.parts(prospect, Seeker { extra: portion.extra, rule })
    plan[on] = Division { shortfall: prospect.shortfall(), parts }
  }

  room.book(portion, plan)
  proof stays_fair(plan, portion, old room, room, prospects, rules)
}

// This comes last, so that no substitute takes the room of an extra that was bought.
fn give_substitutes(
  edit plans: List<List<Plan>>,
  edit spare: Spare,
  accounts: [Account],
  order: [Position],
  prospects: Prospects,
  rules: Rules,
) {
  proved require are_ready(plans, accounts, spare.room, prospects, rules), are_alike(rules)
  proved require is_order_of(order, accounts), covers(order, accounts)
  proved require is_counted(spare, plans, accounts),
    substitution.is_all_honored(spare, prospects, rules)
  claim all_refine(old plans, plans, accounts) and identical(spare.room, (old spare).room)
  claim are_substituted(spare, plans, accounts, prospects, rules)
  claim substitution.is_all_honored(spare, prospects, rules)

  if rules.all((_, rule) => rule.substitutes.is_empty()) { return }

  for done, (account_at, portion_at) in order {
    invariant line_up(accounts, plans) and identical(spare.room, (old spare).room)
    invariant every k in done..order.size {
      identical(plans[order[k].0][order[k].1], (old plans)[order[k].0][order[k].1])
    }

    invariant is_counted(spare, plans, accounts)
      and substitution.is_all_honored(spare, prospects, rules)
    invariant every each in order[..done] {
      refines((old plans)[each.0][each.1], plans[each.0][each.1])
    }

    invariant every each in order[..done] {
      is_substituted(
        plans[each.0][each.1],
        accounts[each.0].portions[each.1],
        spare,
        prospects,
        rules,
      )
    }

    spec earlier = plans
    spec roomier = spare
    portion = accounts[account_at].portions[portion_at]
    spare.substitute(edit plans[account_at][portion_at], portion, prospects, rules)
    proof one_plan_changes(accounts, earlier, plans, account_at, portion_at)
    proof substitution.books_the_change(
      roomier,
      spare,
      portion,
      earlier[account_at][portion_at],
      plans[account_at][portion_at],
    )
    proof refining_keeps(earlier[account_at][portion_at], plans[account_at][portion_at], portion)
    prove every each in order[..done] {
      has_tried(earlier[each.0][each.1], accounts[each.0].portions[each.1], spare, prospects, rules)
    } by {
      stays_tried(
        earlier[each.0][each.1],
        accounts[each.0].portions[each.1],
        roomier,
        spare,
        prospects,
        rules,
      )
    }
  }
}
