// The terms in which planning.stet's claims are stated, and the lemmas that they need.
part of planning

// `declines` stands for the items that were declined, `marks` for the holdings that the reports of
// use were matched with, and `spare` for the room once all is booked.
pub spec fn are_sound(
  plans: [List<Plan>],
  accounts: [Account],
  prospects: Prospects,
  rules: Rules,
  used: [Use],
  declined: [Use],
) -> Bool {
  line_up(accounts, plans)
    and every extra: Id {
      every place: Id {
        is_honored(prospects, rules, extra, place, planned(accounts, plans, :given(extra), place))
      }
    }
    and any declines: List<Decline> {
      are_named(declines, declined, accounts)
        and any marks: List<List<Plan>> {
          match_reports(marks, accounts, used)
            and leave_uses(declines, marks, accounts)
            and all_extend(plans, marks, declines, accounts, prospects, rules)
        }
        and any spare: Spare {
          is_final(spare.room, plans, accounts, prospects, rules, used, declines)
            and are_substituted(spare, plans, accounts, prospects, rules)
        }
    }
}

// Whether there's a plan for each portion.
pub spec fn line_up(accounts: [Account], plans: [List<Plan>]) -> Bool {
  plans.size == accounts.size
    and every a, account in accounts { plans[a].size == account.portions.size }
}

// How many portions of a kind the plans put on a new flight or journey.
pub spec fn planned(accounts: [Account], plans: [List<Plan>], kind: Kind, place: Id) -> Int {
  range_list(0, accounts.size).sum(a => planned_at(accounts, plans, a, kind, place))
}

spec fn planned_at(accounts: [Account], plans: [List<Plan>], a: Int, kind: Kind, place: Id) -> Int {
  account = accounts.get(a) else return 0
  row = plans.get(a) else return 0
  planned_among(account.portions, row, kind, place)
}

pub spec fn planned_among(portions: [Portion], plans: [Plan], kind: Kind, place: Id) -> Int {
  range_list(0, portions.size).count(p => is_sent(portions, plans, p, kind, place))
}

spec fn is_sent(portions: [Portion], plans: [Plan], p: Int, kind: Kind, place: Id) -> Bool {
  portion = portions.get(p) else return false
  plan = plans.get(p) else return false
  sends_as(portion, plan, kind, place)
}

// Whether `count` of an extra can be delivered on a new flight or journey.
pub spec fn is_honored(
  prospects: Prospects,
  rules: Rules,
  extra: Id,
  place: Id,
  count: Int,
) -> Bool {
  count == 0
    or (rules.get(extra) is some(rule) and any key, prospect in prospects {
      key.0 == rule.per and takes(prospect, rule, place, count)
    })
}

spec fn is_all_honored(room: Room, prospects: Prospects, rules: Rules) -> Bool {
  every extra: Id {
    every place: Id {
      is_honored(prospects, rules, extra, place, booked(room, extra, place))
    }
  }
}

// Whether the plan uses up what was flown, and otherwise only what `marked` already did. The rest
// of a declined item is declined, and all else that isn't marked has its prospect's shortfall.
pub spec fn extends(
  plan: Plan,
  marked: Plan,
  declines_it: Bool,
  portion: Portion,
  prospects: Prospects,
  rules: Rules,
) -> Bool {
  uses_whole(plan) and every on, _ in portion.held {
    extends_at(plan, marked, declines_it, portion, on, prospects, rules)
  }
}

pub spec fn extends_at(
  plan: Plan,
  marked: Plan,
  declines_it: Bool,
  portion: Portion,
  on: Id,
  prospects: Prospects,
  rules: Rules,
) -> Bool {
  plan.get(on) is some(division)
    and rules.get(portion.extra) is some(rule)
    and prospects.get((rule.per, on)) is some(prospect)
    and are_used(division.parts) == (marked.has(on) or prospect.is_spent())
    and are_declined(division.parts)
      == (declines_it and not marked.has(on) and not prospect.is_spent())
    and division.shortfall
      == (if marked.has(on) or are_declined(division.parts) { none } else { prospect.shortfall() })
    and if division.shortfall is not none {
      division.shortfall_reason == if declines_it { :declined } else { :no_replacement }
    }
}

spec fn are_completed(
  plans: [List<Plan>],
  start: [List<Plan>],
  accounts: [Account],
  prospects: Prospects,
  rules: Rules,
) -> Bool {
  line_up(accounts, plans) and line_up(accounts, start) and every a, account in accounts {
    every p, portion in account.portions {
      is_complete(plans[a][p], start[a][p], portion, prospects, rules)
    }
  }
}

spec fn is_complete(
  plan: Plan,
  start: Plan,
  portion: Portion,
  prospects: Prospects,
  rules: Rules,
) -> Bool {
  uses_whole(plan)
    and every on, _ in portion.held { is_complete_at(plan, start, portion, on, prospects, rules) }
}

// Whether the plan leaves alone what it had for `on` at the start, or else now has a plan for it.
spec fn is_complete_at(
  plan: Plan,
  start: Plan,
  portion: Portion,
  on: Id,
  prospects: Prospects,
  rules: Rules,
) -> Bool {
  if start.has(on) {
    identical(plan.get(on), start.get(on))
  } else {
    extends_at(plan, start, false, portion, on, prospects, rules)
  }
}

pub spec fn all_extend(
  plans: [List<Plan>],
  marks: [List<Plan>],
  declines: [Decline],
  accounts: [Account],
  prospects: Prospects,
  rules: Rules,
) -> Bool {
  line_up(accounts, plans) and line_up(accounts, marks) and every a, account in accounts {
    every p, portion in account.portions {
      extends(plans[a][p], marks[a][p], is_declined(declines, a, p), portion, prospects, rules)
    }
  }
}

spec fn are_all_closed(plans: [List<Plan>]) -> Bool {
  every row in plans {
    every plan in row { is_closed(plan) }
  }
}

proof fn closed_take_no_room(accounts: [Account], plans: [List<Plan>]) {
  require are_all_closed(plans)
  claim every extra: Id {
    every place: Id { planned(accounts, plans, :itself(extra), place) == 0 }
  }
}

proof fn one_plan_changes(
  accounts: [Account],
  before: [List<Plan>],
  after: [List<Plan>],
  a: Int,
  p: Int,
) {
  require line_up(accounts, before),
    line_up(accounts, after),
    0 <= a < accounts.size,
    0 <= p < accounts[a].portions.size
  require every b, row in before { b == a or identical(after[b], row) }
  require every q, plan in before[a] { q == p or identical(after[a][q], plan) }
  claim every kind: Kind {
    every place: Id {
      planned(accounts, after, kind, place)
          - Int(sends_as(accounts[a].portions[p], after[a][p], kind, place))
        == planned(accounts, before, kind, place)
          - Int(sends_as(accounts[a].portions[p], before[a][p], kind, place))
    }
  } by {
    count_differs_at(
      range_list(0, accounts[a].portions.size),
      p,
      q => is_sent(accounts[a].portions, after[a], q, kind, place),
      q => is_sent(accounts[a].portions, before[a], q, kind, place),
    )
    sum_differs_at(
      range_list(0, accounts.size),
      a,
      b => planned_at(accounts, after, b, kind, place),
      b => planned_at(accounts, before, b, kind, place),
    )
  }
}

pub spec fn is_fair(
  plan: Plan,
  portion: Portion,
  room: Room,
  prospects: Prospects,
  rules: Rules,
) -> Bool {
  every on, division in plan {
    if rules.get(portion.extra) is some(rule) and prospects.get((rule.per, on)) is some(prospect) {
      are_closed(division.parts) or are_fair(division.parts, prospect, room, portion.extra, rule)
    }
  }
}

// Whether the room has just what the plans put in it, isn't smaller than the passenger's old
// flights were, and leaves each plan fair.
pub spec fn is_final(
  room: Room,
  plans: [List<Plan>],
  accounts: [Account],
  prospects: Prospects,
  rules: Rules,
  used: [Use],
  declines: [Decline],
) -> Bool {
  line_up(accounts, plans)
    and every extra: Id {
      every place: Id {
        booked(room, extra, place) == planned(accounts, plans, :itself(extra), place)
      }
    }
    and every extra: Id {
      every on: Id {
        if holders(accounts, extra, on) > 0
            and rules.get(extra) is some(rule)
            and prospects.get((rule.per, on)) is some(prospect) {
          every place: Id {
            if leads_to(prospect, place) {
              most(room, extra, place) >= left_on(accounts, used, declines, extra, on)
            }
          }
        }
      }
    }
    and every a, account in accounts {
      every p, portion in account.portions { is_fair(plans[a][p], portion, room, prospects, rules) }
    }
}

proof fn stays_fair(
  plan: Plan,
  portion: Portion,
  room: Room,
  later: Room,
  prospects: Prospects,
  rules: Rules,
) {
  require fills(room, later), is_fair(plan, portion, room, prospects, rules)
  claim is_fair(plan, portion, later, prospects, rules)
}

spec fn are_all_plain(plans: [List<Plan>]) -> Bool {
  every row in plans {
    every plan in row { is_plain(plan) }
  }
}

// Whether `spare` counts just what the plans put in it.
pub spec fn is_counted(spare: Spare, plans: [List<Plan>], accounts: [Account]) -> Bool {
  every extra: Id {
    every place: Id {
      booked(spare.room, extra, place) == planned(accounts, plans, :itself(extra), place)
        and given(spare, extra, place) == planned(accounts, plans, :given(extra), place)
        and items(spare, extra, place) == planned(accounts, plans, :bought(extra), place)
    }
  }
}

pub spec fn is_substituted(
  plan: Plan,
  portion: Portion,
  spare: Spare,
  prospects: Prospects,
  rules: Rules,
) -> Bool {
  is_unmixed(portion, plan)
    and are_all_allowed(plan, portion, prospects, rules)
    and has_tried(plan, portion, spare, prospects, rules)
}

pub spec fn are_substituted(
  spare: Spare,
  plans: [List<Plan>],
  accounts: [Account],
  prospects: Prospects,
  rules: Rules,
) -> Bool {
  line_up(accounts, plans) and is_counted(spare, plans, accounts) and every a, account in accounts {
    every p, portion in account.portions {
      is_substituted(plans[a][p], portion, spare, prospects, rules)
    }
  }
}

spec fn all_refine(plans: [List<Plan>], later: [List<Plan>], accounts: [Account]) -> Bool {
  line_up(accounts, plans) and line_up(accounts, later) and every a, account in accounts {
    every p in 0..account.portions.size { refines(plans[a][p], later[a][p]) }
  }
}

// Whether the plans are finished, but for their substitutes.
spec fn are_ready(
  plans: [List<Plan>],
  accounts: [Account],
  room: Room,
  prospects: Prospects,
  rules: Rules,
) -> Bool {
  line_up(accounts, plans) and every a, account in accounts {
    every p, portion in account.portions { is_ready(plans[a][p], portion, room, prospects, rules) }
  }
}

pub spec fn is_ready(
  plan: Plan,
  portion: Portion,
  room: Room,
  prospects: Prospects,
  rules: Rules,
) -> Bool {
  is_plain(plan)
    and is_known(portion, prospects, rules)
    and is_fair(plan, portion, room, prospects, rules)
    and every on, _ in portion.held { plan.has(on) }
}

proof fn all_plain_counts_agree(accounts: [Account], plans: [List<Plan>]) {
  require are_all_plain(plans), line_up(accounts, plans)
  claim every extra: Id {
    every place: Id {
      count = planned(accounts, plans, :itself(extra), place)
      planned(accounts, plans, :given(extra), place) == count
        and planned(accounts, plans, :bought(extra), place) == count
    }
  } by {
    plain_counts_agree(accounts, plans, extra, place)
  }
}

proof fn plain_counts_agree(accounts: [Account], plans: [List<Plan>], extra: Id, place: Id) {
  require are_all_plain(plans), line_up(accounts, plans)
  claim planned(accounts, plans, :given(extra), place)
    == planned(accounts, plans, :itself(extra), place)
  claim planned(accounts, plans, :bought(extra), place)
    == planned(accounts, plans, :itself(extra), place)

  prove every a, account in accounts {
    planned_among(account.portions, plans[a], :given(extra), place)
        == planned_among(account.portions, plans[a], :itself(extra), place)
      and planned_among(account.portions, plans[a], :bought(extra), place)
        == planned_among(account.portions, plans[a], :itself(extra), place)
  }
}

// Placing the extras leaves alone what was used or declined.
proof fn placing_extends(
  marks: [List<Plan>],
  closed: [List<Plan>],
  placed: [List<Plan>],
  declines: [Decline],
  accounts: [Account],
  prospects: Prospects,
  rules: Rules,
) {
  require are_only_uses(marks), are_known(accounts, prospects, rules)
  require are_taken_off(declines, marks, closed, accounts, prospects, rules)
  require are_completed(placed, closed, accounts, prospects, rules)
  claim all_extend(placed, marks, declines, accounts, prospects, rules)
}

// Giving the substitutes undoes nothing that was true of the plans before.
proof fn substituting_keeps(
  marks: [List<Plan>],
  placed: [List<Plan>],
  plans: [List<Plan>],
  declines: [Decline],
  room: Room,
  accounts: [Account],
  prospects: Prospects,
  rules: Rules,
) {
  require all_extend(placed, marks, declines, accounts, prospects, rules)
  require are_ready(placed, accounts, room, prospects, rules), all_refine(placed, plans, accounts)
  claim every a, account in accounts {
    every p, portion in account.portions {
      is_fair(plans[a][p], portion, room, prospects, rules)
        and extends(
          plans[a][p],
          marks[a][p],
          is_declined(declines, a, p),
          portion,
          prospects,
          rules,
        )
    }
  } by {
    refining_is_sound(
      placed[a][p],
      plans[a][p],
      marks[a][p],
      is_declined(declines, a, p),
      portion,
      room,
      prospects,
      rules,
    )
  }
}

proof fn refining_is_sound(
  plan: Plan,
  later: Plan,
  marked: Plan,
  declines_it: Bool,
  portion: Portion,
  room: Room,
  prospects: Prospects,
  rules: Rules,
) {
  require refines(plan, later),
    is_fair(plan, portion, room, prospects, rules),
    extends(plan, marked, declines_it, portion, prospects, rules)
  claim is_fair(later, portion, room, prospects, rules)
    and extends(later, marked, declines_it, portion, prospects, rules)

  prove every on, division in later {
    if rules.get(portion.extra) is some(rule)
        and prospects.get((rule.per, on)) is some(prospect)
        and not are_closed(plan[on].parts) {
      are_fair(division.parts, prospect, room, portion.extra, rule)
    }
  } by {
    // A substitute keeps the reason that its share had no room.
    found = rules[portion.extra]
    refining_is_fair(
      plan[on].parts,
      division.parts,
      prospects[(found.per, on)],
      room,
      portion.extra,
      found,
    )
  }
}
