// Lemmas that carry what's known of the plans, the settlement and the passes over to the outcome.
import ../accounts {
  Account, Portion, are_refunded_by, difference_on, holds_as_planned, is_carried_out,
  is_for_shortfall, is_one_of, is_refunded_by, is_unmixed, left_of, repays_as_planned, sends_as,
  used_by, uses_as_planned,
}
import ../checks { are_single_visits, is_single_visit }
import ../declining { Decline, are_named, is_declined, leave_uses }
import ../fates { Part, Plan, closes, go_to, stand_in, uses_up }
import ../itineraries { Change, Flight, Journey, has_unique_ids, lead_to }
import ../names { Id }
import ../passes { BoardingPass, are_issued, is_pass_for }
import ../planning {
  all_extend, are_sound, are_substituted, extends, is_fair, is_final, is_honored, line_up, planned,
  planned_among,
}
import ../promises {
  are_all_given_back, are_all_owed, are_all_repaid, are_all_worth_it, are_used_rightly,
  can_all_be_delivered, delivers, gain_nothing, gains_nothing, is_for_decline, is_given_back,
  is_kept_if_possible, is_over, is_owed, is_repaid, is_stranded, is_substituted_if_possible,
  is_true_pass, is_used_rightly, is_worth_it, keep_all_they_can, left_on, shortfall_on,
  shows_only_bought, shows_only_honored, was_flown,
}
import ../prospects { Prospect, Prospects, fits, leads_to, takes }
import ../refunds { Refund, RefundLine }
import ../reports { is_reported, match_reports }
import ../rerouting { Outcome, Request }
import ../room { Room, are_fair, booked, most }
import ../rules { Rule, Rules, Substitute, are_alike }
import ../substitution { Spare, are_allowed, is_exhausted }
import ../surveys { are_compared }
import ../tallies { Kind, holders, is_held_as, items_among, items_on }

pub proof fn promises_are_kept(
  request: Request,
  changes: [Change],
  prospects: Prospects,
  opened: [Account],
  plans: [List<Plan>],
  outcome: Outcome,
) {
  require are_compared(request, changes), match_flown(prospects, request)
  require every key, prospect in prospects { fits(prospect, key.0, changes) }
  require are_sound(plans, opened, prospects, request.rules, request.used, request.declined)
  require are_alike(request.rules), are_single_visits(opened, request.rules)
  require are_carried_out(opened, plans, outcome.accounts),
    are_refunded(opened, plans, outcome.refunds)
  require are_issued(outcome.boarding_passes, changes, outcome.accounts, request.rules)
  claim can_all_be_delivered(request, outcome.accounts)
  claim every pass in outcome.boarding_passes { is_true_pass(pass, request, outcome.accounts) }
  claim are_all_worth_it(request.rules, outcome.accounts)
  claim are_used_rightly(request, prospects, opened, outcome.accounts)
  claim are_all_repaid(request, prospects, opened, outcome.accounts)
  claim gain_nothing(request, prospects, opened, outcome.accounts)
  claim any declines: List<Decline> {
    are_named(declines, request.declined, opened)
      and are_all_given_back(request, prospects, declines, opened, outcome.accounts)
      and keep_all_they_can(request, prospects, declines, opened, outcome.accounts)
      and are_all_owed(outcome.refunds, request, prospects, declines, opened, outcome.accounts)
  }

  settled = outcome.accounts
  prove every kind: Kind {
    every place: Id {
      items_on(settled, kind, place) == planned(opened, plans, kind, place)
    }
  } by {
    held_as_planned(opened, plans, settled, kind, place)
  }

  honored_is_deliverable(request, changes, prospects, settled)

  prove every marks: List<List<Plan>> {
    every spare: Spare {
      every declines: List<Decline> {
        if match_reports(marks, opened, request.used)
            and leave_uses(declines, marks, opened)
            and all_extend(plans, marks, declines, opened, prospects, request.rules)
            and is_final(
              spare.room, plans, opened, prospects, request.rules, request.used, declines,
            )
            and are_substituted(spare, plans, opened, prospects, request.rules) {
          are_used_rightly(request, prospects, opened, settled)
            and are_all_worth_it(request.rules, settled)
            and are_all_repaid(request, prospects, opened, settled)
            and keep_all_they_can(request, prospects, declines, opened, settled)
            and gain_nothing(request, prospects, opened, settled)
            and are_all_given_back(request, prospects, declines, opened, settled)
            and are_all_owed(outcome.refunds, request, prospects, declines, opened, settled)
        }
      }
    }
  } by {
    uses_are_right(request, prospects, opened, marks, declines, plans, settled)
    declines_are_given_back(request, prospects, opened, marks, declines, plans, settled)
    plans_are_fair(
      request, prospects, opened, marks, declines, plans, spare, settled, outcome.refunds,
    )
    nothing_is_gained(request, prospects, opened, marks, declines, plans, spare, settled)
    substitutes_are_worth_it(request.rules, prospects, opened, plans, spare, settled)
  }

  passes_are_true(request, changes, settled, outcome.boarding_passes)
}

// Whether just what was flown is delivered, and each other prospect is of its scope's kind.
spec fn match_flown(prospects: Prospects, request: Request) -> Bool {
  every key, prospect in prospects {
    (prospect is :delivered) == was_flown(request, key.0, key.1) and match prospect {
      :delivered => true
      :each_of(_) => key.0 == :flight
      :one_of(_, _) => key.0 == :airport
      :all_of(_, _, _) => key.0 == :journey
    }
  }
}

pub spec fn are_refunded(opened: [Account], plans: [List<Plan>], refunds: [Refund]) -> Bool {
  refunds.size == opened.size
    and plans.size == opened.size
    and every a, account in opened { are_refunded_by(refunds[a].lines, account, plans[a]) }
}

pub spec fn are_carried_out(opened: [Account], plans: [List<Plan>], settled: [Account]) -> Bool {
  settled.size == opened.size
    and line_up(opened, plans)
    and every a, account in opened { is_carried_out(account, plans[a], settled[a]) }
}

spec fn are_all_unmixed(opened: [Account], plans: [List<Plan>]) -> Bool {
  line_up(opened, plans) and every a, account in opened {
    every p, portion in account.portions { is_unmixed(portion, plans[a][p]) }
  }
}

proof fn portion_is_as_planned(portion: Portion, plan: Plan, later: Portion) {
  require holds_as_planned(portion, plan, later), is_unmixed(portion, plan)
  claim every kind: Kind {
    every place: Id {
      is_held_as(later, kind, place) == sends_as(portion, plan, kind, place)
    }
  }
}

proof fn substitutes_are_worth_it(
  rules: Rules,
  prospects: Prospects,
  opened: [Account],
  plans: [List<Plan>],
  spare: Spare,
  settled: [Account],
) {
  require are_carried_out(opened, plans, settled),
    are_substituted(spare, plans, opened, prospects, rules)
  claim are_all_worth_it(rules, settled)

  prove every a, account in opened {
    every p in 0..account.portions.size { is_worth_it(rules, settled[a].portions[p]) }
  } by {
    listed_is_worth_it(rules, prospects, account.portions[p], plans[a][p], settled[a].portions[p])
  }
}

proof fn listed_is_worth_it(
  rules: Rules,
  prospects: Prospects,
  portion: Portion,
  plan: Plan,
  later: Portion,
) {
  require holds_as_planned(portion, plan, later), is_unmixed(portion, plan)
  require substitution.are_all_allowed(plan, portion, prospects, rules)
  claim is_worth_it(rules, later)
}

proof fn held_as_planned(
  opened: [Account],
  plans: [List<Plan>],
  settled: [Account],
  kind: Kind,
  place: Id,
) {
  require are_carried_out(opened, plans, settled), are_all_unmixed(opened, plans)
  claim items_on(settled, kind, place) == planned(opened, plans, kind, place)

  prove every a, account in opened {
    every p, portion in account.portions {
      is_held_as(settled[a].portions[p], kind, place) == sends_as(portion, plans[a][p], kind, place)
    }
  } by {
    portion_is_as_planned(portion, plans[a][p], settled[a].portions[p])
  }

  prove every a, account in opened {
    items_among(settled[a].portions, kind, place)
      == planned_among(account.portions, plans[a], kind, place)
  }
}

proof fn honored_is_deliverable(
  request: Request,
  changes: [Change],
  prospects: Prospects,
  settled: [Account],
) {
  require lead_to(changes, request.new_itinerary, request.flown)
  require every key, prospect in prospects { fits(prospect, key.0, changes) }
  require every extra: Id {
    every place: Id {
      is_honored(prospects, request.rules, extra, place, items_on(settled, :given(extra), place))
    }
  }

  claim can_all_be_delivered(request, settled)

  prove every extra: Id {
    every place: Id {
      every key, prospect in prospects {
        count = items_on(settled, :given(extra), place)
        if request.rules.get(extra) is some(rule)
            and key.0 == rule.per
            and takes(prospect, rule, place, count) {
          any journey in request.new_itinerary {
            delivers(journey, request.flown, rule, place, count)
          }
        }
      }
    }
  } by {
    if request.rules.get(extra) is some(found) {
      taken_is_delivered(
        request,
        changes,
        prospect,
        found,
        place,
        items_on(settled, :given(extra), place),
      )
    }
  }
}

proof fn taken_is_delivered(
  request: Request,
  changes: [Change],
  prospect: Prospect,
  rule: Rule,
  place: Id,
  count: Int,
) {
  require lead_to(changes, request.new_itinerary, request.flown)
  claim if fits(prospect, rule.per, changes) and takes(prospect, rule, place, count) {
    any journey in request.new_itinerary { delivers(journey, request.flown, rule, place, count) }
  }
}

// An item and its substitutes have one `per`, so it isn't on both a journey and a flight.
proof fn held_on_one(
  request: Request,
  settled: [Account],
  account: Account,
  portion: Portion,
  journey: Journey,
  flight: Flight,
) {
  require has_unique_ids(request.new_itinerary), can_all_be_delivered(request, settled)
  require request.new_itinerary.has(journey), journey.flights.has(flight)
  require settled.has(account), account.portions.has(portion)
  require are_alike(request.rules), is_worth_it(request.rules, portion)
  claim not (portion.held.has(journey.id) and portion.held.has(flight.id))

  prove every place: Id {
    extra = portion.substitutes.get(place)?.extra else portion.extra
    if portion.held.has(place) {
      items_on(settled, :given(extra), place) > 0
        and request.rules.get(extra)?.per == request.rules.get(portion.extra)?.per
    }
  } by {
    item_counts(
      settled,
      account,
      portion,
      :given(portion.substitutes.get(place)?.extra else portion.extra),
      place,
    )
  }
}

proof fn item_counts(accounts: [Account], account: Account, portion: Portion, kind: Kind, on: Id) {
  require accounts.has(account), account.portions.has(portion)
  claim if is_held_as(portion, kind, on) { items_on(accounts, kind, on) > 0 }

  prove if is_held_as(portion, kind, on) { items_among(account.portions, kind, on) > 0 }
}

proof fn pass_is_honored(
  request: Request,
  settled: [Account],
  pass: BoardingPass,
  journey: Journey,
  flight: Flight,
) {
  require has_unique_ids(request.new_itinerary), can_all_be_delivered(request, settled)
  require request.new_itinerary.has(journey),
    journey.flights.has(flight),
    not request.flown.has(flight.id)
  require is_pass_for(pass, journey.id, flight, settled, request.rules)
  require are_alike(request.rules), are_all_worth_it(request.rules, settled)
  claim shows_only_honored(pass, flight, request)
  claim shows_only_bought(pass, settled)

  prove every extra: Id {
    items_on(settled, :given(extra), journey.id) == 0
      or items_on(settled, :given(extra), flight.id) == 0
  }

  prove every account in settled {
    every portion in account.portions {
      not (portion.held.has(journey.id) and portion.held.has(flight.id))
    }
  } by {
    held_on_one(request, settled, account, portion, journey, flight)
  }

  prove every extra: Id {
    every account in settled {
      items_among(account.portions, :bought(extra), journey.id)
          + items_among(account.portions, :bought(extra), flight.id)
        <= account.portions.count(portion => portion.extra == extra)
    }
  }
}

proof fn passes_are_true(
  request: Request,
  changes: [Change],
  settled: [Account],
  issued: [BoardingPass],
) {
  require has_unique_ids(request.new_itinerary), can_all_be_delivered(request, settled)
  require lead_to(changes, request.new_itinerary, request.flown)
  require are_issued(issued, changes, settled, request.rules)
  require are_alike(request.rules), are_all_worth_it(request.rules, settled)
  claim every pass in issued { is_true_pass(pass, request, settled) }

  prove every pass in issued {
    every journey in request.new_itinerary {
      every flight in journey.flights {
        if not request.flown.has(flight.id)
            and is_pass_for(pass, journey.id, flight, settled, request.rules) {
          is_true_pass(pass, request, settled)
        }
      }
    }
  } by {
    pass_is_honored(request, settled, pass, journey, flight)
  }
}

proof fn uses_are_right(
  request: Request,
  prospects: Prospects,
  opened: [Account],
  marks: [List<Plan>],
  declines: [Decline],
  plans: [List<Plan>],
  settled: [Account],
) {
  require match_flown(prospects, request), are_carried_out(opened, plans, settled)
  require match_reports(marks, opened, request.used),
    all_extend(plans, marks, declines, opened, prospects, request.rules)
  claim are_used_rightly(request, prospects, opened, settled)
  claim are_all_repaid(request, prospects, opened, settled)

  prove every a, account in opened {
    every p, portion in account.portions {
      is_used_rightly(request, prospects, account.purchase, portion, settled[a].portions[p])
        and is_repaid(request, prospects, account.purchase, portion, settled[a].portions[p])
        and every on, _ in marks[a][p] {
          portion.held.get(on) is some(cents)
            and settled[a].portions[p].used_cents >= portion.used_cents + cents
        }
    }
  } by {
    use_is_right(
      request,
      prospects,
      account.purchase,
      portion,
      marks[a][p],
      is_declined(declines, a, p),
      plans[a][p],
      settled[a].portions[p],
    )
  }
}

proof fn use_is_right(
  request: Request,
  prospects: Prospects,
  purchase: Id,
  before: Portion,
  marked: Plan,
  declines_it: Bool,
  plan: Plan,
  after: Portion,
) {
  require match_flown(prospects, request), uses_as_planned(before, plan, after)
  require holds_as_planned(before, plan, after)
  require extends(plan, marked, declines_it, before, prospects, request.rules),
    repays_as_planned(before, plan, after)
  require every on, _ in marked {
    before.held.has(on) and is_reported(request.used, purchase, before.extra, on)
  }

  claim is_used_rightly(request, prospects, purchase, before, after)
  claim is_repaid(request, prospects, purchase, before, after)
  claim every on, _ in marked {
    before.held.get(on) is some(cents) and after.used_cents >= before.used_cents + cents
  }

  spent_is_flown(request, prospects, before, marked, declines_it, plan)
  prove is_repaid(request, prospects, purchase, before, after) by {
    if declines_it {
      declined_is_repaid(request, prospects, purchase, before, marked, plan, after)
    }
  }
}

// It gets back all that isn't used, which covers any dropped flights' share.
proof fn declined_is_repaid(
  request: Request,
  prospects: Prospects,
  purchase: Id,
  before: Portion,
  marked: Plan,
  plan: Plan,
  after: Portion,
) {
  require match_flown(prospects, request),
    extends(plan, marked, true, before, prospects, request.rules)
  require uses_as_planned(before, plan, after), holds_as_planned(before, plan, after)
  require every on, _ in marked { is_reported(request.used, purchase, before.extra, on) }
  claim is_repaid(request, prospects, purchase, before, after)

  spent_is_flown(request, prospects, before, marked, true, plan)
  held = before.held.entry_list()
  prove after.refunded_cents - before.refunded_cents
    == held.sum(each => each.value) - used_by(plan, held)
}

proof fn declines_are_given_back(
  request: Request,
  prospects: Prospects,
  opened: [Account],
  marks: [List<Plan>],
  declines: [Decline],
  plans: [List<Plan>],
  settled: [Account],
) {
  require match_flown(prospects, request), are_carried_out(opened, plans, settled)
  require match_reports(marks, opened, request.used), leave_uses(declines, marks, opened)
  require all_extend(plans, marks, declines, opened, prospects, request.rules)
  claim are_all_given_back(request, prospects, declines, opened, settled)

  prove every each in declines {
    (a, p) = each.position
    is_given_back(
      request,
      prospects,
      opened[a].purchase,
      each.places,
      opened[a].portions[p],
      settled[a].portions[p],
    )
  } by {
    (a, p) = each.position
    decline_is_given_back(
      request,
      prospects,
      opened[a].purchase,
      each.places,
      opened[a].portions[p],
      marks[a][p],
      plans[a][p],
      settled[a].portions[p],
    )
  }
}

proof fn decline_is_given_back(
  request: Request,
  prospects: Prospects,
  purchase: Id,
  places: Set<Id>,
  before: Portion,
  marked: Plan,
  plan: Plan,
  after: Portion,
) {
  require match_flown(prospects, request),
    extends(plan, marked, true, before, prospects, request.rules)
  require uses_as_planned(before, plan, after), holds_as_planned(before, plan, after)
  require every on, _ in marked { is_reported(request.used, purchase, before.extra, on) }
  require every on: Id {
    places.has(on) == (before.held.has(on) and not marked.has(on))
  }

  claim is_given_back(request, prospects, purchase, places, before, after)

  prove every on, _ in before.held { closes(plan, on) }
  prove every place: Id { not after.held.has(place) }
  prove after.held.is_empty()

  spent_is_flown(request, prospects, before, marked, true, plan)
}

proof fn spent_is_flown(
  request: Request,
  prospects: Prospects,
  before: Portion,
  marked: Plan,
  declines_it: Bool,
  plan: Plan,
) {
  require match_flown(prospects, request),
    extends(plan, marked, declines_it, before, prospects, request.rules)
  claim every each in before.held.entry_list() {
    uses_up(plan, each.key)
        == (marked.has(each.key)
          or is_over(request, before.extra, each.key)
          or is_stranded(request.rules, prospects, before.extra, each.key))
      and plan.get(each.key)?.shortfall
        == if marked.has(each.key) or (declines_it and not uses_up(plan, each.key)) {
          none
        } else {
          shortfall_on(request.rules, prospects, before.extra, each.key)
        }
      and if is_over(request, before.extra, each.key) { plan.get(each.key)?.shortfall is none }
  }
}

proof fn lines_are_declined(
  request: Request,
  prospects: Prospects,
  portion: Portion,
  marked: Plan,
  plan: Plan,
) {
  require match_flown(prospects, request),
    extends(plan, marked, true, portion, prospects, request.rules)
  claim every line: RefundLine {
    if is_refunded_by(line, portion, plan) {
      is_for_decline(line, portion.held[line.was_on], request, prospects)
    }
  }
}

// Whether the room, as it concerns one thing that was held, agrees with the settled accounts.
spec fn agrees(room: Room, settled: [Account], prospect: Prospect, extra: Id, had: Int) -> Bool {
  every place: Id {
    booked(room, extra, place) == items_on(settled, :itself(extra), place)
      and if leads_to(prospect, place) { most(room, extra, place) >= had }
  }
}

proof fn plans_are_fair(
  request: Request,
  prospects: Prospects,
  opened: [Account],
  marks: [List<Plan>],
  declines: [Decline],
  plans: [List<Plan>],
  spare: Spare,
  settled: [Account],
  refunds: [Refund],
) {
  require match_flown(prospects, request)
  require are_carried_out(opened, plans, settled), are_refunded(opened, plans, refunds)
  require match_reports(marks, opened, request.used),
    all_extend(plans, marks, declines, opened, prospects, request.rules)
  require is_final(spare.room, plans, opened, prospects, request.rules, request.used, declines)
  require are_substituted(spare, plans, opened, prospects, request.rules)
  claim keep_all_they_can(request, prospects, declines, opened, settled)
  claim are_all_owed(refunds, request, prospects, declines, opened, settled)

  room = spare.room
  prove every kind: Kind {
    every place: Id {
      items_on(settled, kind, place) == planned(opened, plans, kind, place)
    }
  } by {
    held_as_planned(opened, plans, settled, kind, place)
  }

  prove is_as_settled(spare, settled)

  prove every a, account in opened {
    every p, portion in account.portions {
      every on, cents in portion.held {
        had = left_on(opened, request.used, declines, portion.extra, on)
        shortfall = shortfall_on(request.rules, prospects, portion.extra, on)
        request.rules.get(portion.extra) is some(rule)
          and prospects.get((rule.per, on)) is some(prospect)
          and (marks[a][p].has(on)
            or is_declined(declines, a, p)
            or (is_kept_if_possible(settled[a].portions[p], prospect, rule, had, settled)
              and is_substituted_if_possible(
                settled[a].portions[p],
                prospect,
                request.rules,
                had,
                settled,
              )))
          and every line in refunds[a].lines {
            if line.was_on == on and is_refunded_by(line, portion, plans[a][p]) {
              if is_declined(declines, a, p) {
                is_for_decline(line, cents, request, prospects)
              } else {
                is_for_shortfall(line, cents, shortfall, :no_replacement)
                  or is_owed(
                    line,
                    left_of(cents, shortfall),
                    left_of(difference_on(portion, on), shortfall),
                    portion.is_pooled,
                    prospect,
                    rule,
                    had,
                    settled,
                  )
              }
            }
          }
      }
    }
  } by {
    holder_counts(opened, a, p, on)
    portion_is_as_planned(portion, plans[a][p], settled[a].portions[p])
    if request.rules.get(portion.extra) is some(found)
        and prospects.get((found.per, on)) is some(its)
        and plans[a][p].get(on) is some(division) {
      if is_declined(declines, a, p) {
        lines_are_declined(request, prospects, portion, marks[a][p], plans[a][p])
      } else if not uses_up(plans[a][p], on) {
        left = left_on(opened, request.used, declines, portion.extra, on)
        fair_is_kept(division.parts, its, room, found, left, settled[a].portions[p], settled)
        tried_is_substituted(
          portion,
          plans[a][p],
          its,
          spare,
          request.rules,
          left,
          settled[a].portions[p],
          settled,
        )
        rest = left_of(cents, division.shortfall)
        difference = left_of(difference_on(portion, on), division.shortfall)
        fair_is_owed(
          division.parts, its, room, portion.extra, found, left, rest, difference,
          portion.is_pooled, settled,
        )
      }
    }
  }
}

spec fn is_as_settled(spare: Spare, settled: [Account]) -> Bool {
  every extra: Id {
    every place: Id {
      booked(spare.room, extra, place) == items_on(settled, :itself(extra), place)
        and substitution.given(spare, extra, place) == items_on(settled, :given(extra), place)
        and substitution.items(spare, extra, place) == items_on(settled, :bought(extra), place)
    }
  }
}

proof fn tried_is_substituted(
  portion: Portion,
  plan: Plan,
  prospect: Prospect,
  spare: Spare,
  rules: Rules,
  had: Int,
  later: Portion,
  settled: [Account],
) {
  require is_as_settled(spare, settled), agrees(spare.room, settled, prospect, portion.extra, had)
  require holds_as_planned(portion, plan, later)
  require is_exhausted(
    prospect,
    spare,
    portion.extra,
    rules,
    place => sends_as(portion, plan, :bought(portion.extra), place),
  )
  claim is_substituted_if_possible(later, prospect, rules, had, settled)

  prove every place: Id {
    if sends_as(portion, plan, :bought(portion.extra), place) { later.held.has(place) }
  }
}

proof fn holder_counts(accounts: [Account], a: Int, p: Int, on: Id) {
  require 0 <= a < accounts.size,
    0 <= p < accounts[a].portions.size,
    accounts[a].portions[p].held.has(on)
  claim holders(accounts, accounts[a].portions[p].extra, on) > 0
}

proof fn fair_is_kept(
  parts: [Part],
  prospect: Prospect,
  room: Room,
  rule: Rule,
  had: Int,
  later: Portion,
  settled: [Account],
) {
  require are_fair(parts, prospect, room, later.extra, rule),
    agrees(room, settled, prospect, later.extra, had)
  require every place: Id {
    if go_to(parts, place) { is_held_as(later, :itself(later.extra), place) }
  }

  claim is_kept_if_possible(later, prospect, rule, had, settled)
}

proof fn fair_is_owed(
  parts: [Part],
  prospect: Prospect,
  room: Room,
  extra: Id,
  rule: Rule,
  had: Int,
  cents: Int,
  difference: Int,
  is_pooled: Bool,
  settled: [Account],
) {
  require are_fair(parts, prospect, room, extra, rule),
    agrees(room, settled, prospect, extra, had),
    not prospect.is_spent(),
    are_allowed(parts, prospect, rule)
  claim every line: RefundLine {
    if line.extra == extra and is_one_of(line, cents, difference, parts, is_pooled) {
      is_owed(line, cents, difference, is_pooled, prospect, rule, had, settled)
    }
  } by {
    line_is_owed(line, parts, prospect, room, rule, had, cents, difference, is_pooled, settled)
  }
}

proof fn line_is_owed(
  line: RefundLine,
  parts: [Part],
  prospect: Prospect,
  room: Room,
  rule: Rule,
  had: Int,
  cents: Int,
  difference: Int,
  is_pooled: Bool,
  settled: [Account],
) {
  require are_fair(parts, prospect, room, line.extra, rule),
    agrees(room, settled, prospect, line.extra, had)
  require not prospect.is_spent(),
    are_allowed(parts, prospect, rule),
    is_one_of(line, cents, difference, parts, is_pooled)
  claim is_owed(line, cents, difference, is_pooled, prospect, rule, had, settled)

  whole = parts.sum(each => each.weight)
  match prospect {
    :delivered | :one_of(_, _) => {}
    :each_of(flights) => if flights.size > 0 { prove whole == flights.sum(each => each.minutes) }
    :all_of(journeys, _, free) => if journeys.size > 0 {
      prove whole == journeys.count(change => not free.has(change.journey))
    }
  }
}

proof fn nothing_is_gained(
  request: Request,
  prospects: Prospects,
  opened: [Account],
  marks: [List<Plan>],
  declines: [Decline],
  plans: [List<Plan>],
  spare: Spare,
  settled: [Account],
) {
  require match_flown(prospects, request), are_carried_out(opened, plans, settled)
  require all_extend(plans, marks, declines, opened, prospects, request.rules)
  require is_final(spare.room, plans, opened, prospects, request.rules, request.used, declines)
  require are_substituted(spare, plans, opened, prospects, request.rules)
  require are_single_visits(opened, request.rules)
  claim gain_nothing(request, prospects, opened, settled)

  prove every a, account in opened {
    every p, portion in account.portions {
      gains_nothing(portion, settled[a].portions[p], request.rules, prospects)
    }
  } by {
    portion_gains_nothing(
      request,
      prospects,
      portion,
      marks[a][p],
      is_declined(declines, a, p),
      plans[a][p],
      spare.room,
      settled[a].portions[p],
    )
  }
}

proof fn portion_gains_nothing(
  request: Request,
  prospects: Prospects,
  portion: Portion,
  marked: Plan,
  declines_it: Bool,
  plan: Plan,
  room: Room,
  later: Portion,
) {
  require match_flown(prospects, request), holds_as_planned(portion, plan, later)
  require extends(plan, marked, declines_it, portion, prospects, request.rules),
    is_fair(plan, portion, room, prospects, request.rules)
  require is_single_visit(portion, request.rules),
    substitution.are_all_allowed(plan, portion, prospects, request.rules)
  claim gains_nothing(portion, later, request.rules, prospects)

  prove every on, _ in portion.held {
    every place: Id {
      if go_to(plan[on].parts, place)
          or any each: Substitute { stand_in(plan[on].parts, place, each) } {
        prospect = prospects[(request.rules[portion.extra].per, on)]
        leads_to(prospect, place)
          and if request.rules[portion.extra].per == :airport { plan[on].parts.size == 1 }
      }
    }
  }
}
