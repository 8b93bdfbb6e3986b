// The terms in which `reroute` states what a passenger can rely on. None of this runs.
import ./accounts { Account, Portion, difference_on, is_for_shortfall, left_of }
import ./declining { Decline, is_declined }
import ./fates { Reason }
import ./itineraries { Change, Flight, Journey, continues, end_of, flights_in, is_to_fly }
import ./mapping { are_just }
import ./money { Cents, Shortfall, costs_at_most, dropped_cents, is_difference, is_just, is_rest }
import ./names { Id }
import ./onward { Onward }
import ./passes { BoardingPass, is_pass_for, shown }
import ./prospects { Prospect, Prospects, leads_to }
import ./refunds { Refund, RefundLine }
import ./reports { Use, is_reported }
import ./rerouting { Replacement, Request }
import ./rules { Rule, Rules, Scope, allows }
import ./tallies { holders, items_on }

// Whether each extra or substitute that's still held is on a flight or a journey that's still to be
// flown, and the carriers there honor that many of it.
pub spec fn can_all_be_delivered(request: Request, accounts: [Account]) -> Bool {
  every extra: Id {
    every place: Id {
      count = items_on(accounts, :given(extra), place)
      count == 0
        or (request.rules.get(extra) is some(rule) and any journey in request.new_itinerary {
          delivers(journey, request.flown, rule, place, count)
        })
    }
  }
}

pub spec fn delivers(journey: Journey, flown: [Id], rule: Rule, place: Id, count: Int) -> Bool {
  if rule.per == :journey {
    journey.id == place
      and any flight in journey.flights { not flown.has(flight.id) }
      and every flight in journey.flights { flown.has(flight.id) or allows(rule, flight, count) }
  } else {
    any flight in journey.flights {
      flight.id == place and not flown.has(place) and allows(rule, flight, count)
    }
  }
}

// Whether the pass is for a flight that's still to be flown, and shows just what's held for it.
pub spec fn is_true_pass(pass: BoardingPass, request: Request, accounts: [Account]) -> Bool {
  any journey in request.new_itinerary {
    any flight in journey.flights {
      not request.flown.has(flight.id)
        and is_pass_for(pass, journey.id, flight, accounts, request.rules)
        and shows_only_honored(pass, flight, request)
        and shows_only_bought(pass, accounts)
    }
  }
}

// Whether the flight's carrier honors as many of each extra as the pass shows.
pub spec fn shows_only_honored(pass: BoardingPass, flight: Flight, request: Request) -> Bool {
  every extra: Id {
    count = shown(pass.extras, :given(extra))
    count == 0 or (request.rules.get(extra) is some(rule) and allows(rule, flight, count))
  }
}

// Whether the pass shows no more of any extra, with its substitutes, than there are items of it in
// the accounts.
pub spec fn shows_only_bought(pass: BoardingPass, accounts: [Account]) -> Bool {
  every extra: Id {
    shown(pass.extras, :bought(extra))
      <= accounts.sum(account => account.portions.count(portion => portion.extra == extra))
  }
}

// Whether the prospects agree with the request, and with the mapping that's returned. This leaves
// open which flights replace one that isn't kept. `onward` counts only for the remembered trips.
pub spec fn are_true(
  prospects: Prospects,
  request: Request,
  mapping: [Replacement],
  onward: Map<Id, Onward>,
) -> Bool {
  every key, prospect in prospects {
    is_true_prospect(prospect, key.0, key.1, request, mapping, onward)
  }
}

pub spec fn is_true_prospect(
  prospect: Prospect,
  scope: Scope,
  on: Id,
  request: Request,
  mapping: [Replacement],
  onward: Map<Id, Onward>,
) -> Bool {
  (prospect is :delivered) == was_flown(request, scope, on) and match prospect {
    :delivered => true
    :each_of(flights) => scope == :flight
      and (if is_still_flown(request, on) { are_just(flights, on) })
      and any each in mapping {
        each.flight == on and each.replaced_by == flights.map(flight => flight.id)
      }
    :one_of(flights, _) => scope == :airport
      and if is_still_flown(request, on) { are_just(flights, on) }
    :all_of(journeys, shortfall, free) => scope == :journey
      and are_all_successors(journeys, on, request, onward)
      and if onward.get(on) is some(trip) and trip.is_remembered {
        shortfall is none and identical(free, trip.free)
      } else {
        is_true_shortfall(shortfall, request, on) and free.is_empty()
      }
  }
}

// A journey that nothing continues loses its old flights beyond the last one that lands where it
// now ends, unless they're flown or kept.
pub spec fn is_true_shortfall(shortfall: Shortfall?, request: Request, on: Id) -> Bool {
  opaque
  if any id: Id {
    continues(request.old_itinerary, request.new_itinerary, request.flown, id, on)
  } {
    return shortfall is none
  }

  listed = flights_in(request.old_itinerary, on)
  end = end_of(request.old_itinerary, request.new_itinerary, request.flown, on)
  stop = listed.find_last_where(flight => flight.to == end) else return shortfall is none
  dropped = listed[stop + 1..].sum(flight => minutes_dropped(request, flight))
  is_just(shortfall, dropped, listed.sum(flight => flight.minutes))
}

pub spec fn minutes_dropped(request: Request, flight: Flight) -> Int {
  if request.flown.has(flight.id) or is_still_flown(request, flight.id) {
    0
  } else {
    flight.minutes
  }
}

// What's lost of an extra on an old flight or journey by stopping short, if anything.
pub spec fn shortfall_on(rules: Rules, prospects: Prospects, extra: Id, on: Id) -> Shortfall? {
  if rules.get(extra) is some(rule)
      and prospects.get((rule.per, on)) is some(:all_of(_, shortfall, _)) {
    shortfall
  } else {
    none
  }
}

// Whether an extra's journey stops short, and it has no flight left to fly.
pub spec fn is_stranded(rules: Rules, prospects: Prospects, extra: Id, on: Id) -> Bool {
  rules.get(extra) is some(rule)
    and prospects.get((rule.per, on)) is some(:all_of(journeys, some(_), _))
    and journeys.size == 0
}

// Whether these are just the successors of an old journey, with all that's left to fly of each.
pub spec fn are_all_successors(
  journeys: [read Change],
  on: Id,
  request: Request,
  onward: Map<Id, Onward>,
) -> Bool {
  every change in journeys {
    is_successor(request, onward, change.journey, on) and every flight: Flight {
      change.after.has(flight)
        == is_to_fly(request.new_itinerary, request.flown, change.journey, flight)
    }
  }
    and every journey in request.new_itinerary {
      if is_successor(request, onward, journey.id, on) {
        any change in journeys { change.journey == journey.id }
      }
    }
}

// Whether a new journey has a flight to fly, and is the old journey, continues it or has kept that
// flight from it. On a remembered trip that arrives, `onward` says which continue it.
pub spec fn is_successor(request: Request, onward: Map<Id, Onward>, journey: Id, on: Id) -> Bool {
  any after: Flight {
    is_to_fly(request.new_itinerary, request.flown, journey, after)
      and (journey == on
        or (if onward.get(on) is some(trip) and trip.is_remembered {
          trip.journeys.has(journey)
        } else {
          continues(request.old_itinerary, request.new_itinerary, request.flown, journey, on)
        })
        or any before: Flight {
          is_to_fly(request.old_itinerary, request.flown, on, before)
            and (before.id, before.from, before.to) == (after.id, after.from, after.to)
        })
  }
}

// A journey is flown once neither itinerary has any of it left.
pub spec fn was_flown(request: Request, scope: Scope, on: Id) -> Bool {
  if scope != :journey { return request.flown.has(on) }
  is_all_flown(request.old_itinerary, request.flown, on)
    and is_all_flown(request.new_itinerary, request.flown, on)
}

pub spec fn is_all_flown(itinerary: [Journey], flown: [Id], id: Id) -> Bool {
  every journey in itinerary {
    if journey.id == id {
      every flight in journey.flights { flown.has(flight.id) }
    }
  }
}

// Whether both itineraries have this flight, on the same route.
pub spec fn is_still_flown(request: Request, id: Id) -> Bool {
  any before: Flight {
    any after: Flight {
      has_flight(request.old_itinerary, before)
        and has_flight(request.new_itinerary, after)
        and before.id == id
        and after.id == id
        and before.from == after.from
        and before.to == after.to
    }
  }
}

// Whether a kept flight is replaced by just itself, and any other flight only by new ones.
pub spec fn leaves_kept_alone(each: Replacement, request: Request) -> Bool {
  if is_still_flown(request, each.flight) {
    each.replaced_by.size == 1 and each.replaced_by[0] == each.flight
  } else {
    every id in each.replaced_by { not is_still_flown(request, id) }
  }
}

pub spec fn has_flight(itinerary: [Journey], flight: Flight) -> Bool {
  any journey in itinerary { journey.flights.has(flight) }
}

// Whether all that was flown is now used, and nothing else is, unless it was reported.
pub spec fn is_used_rightly(
  request: Request,
  prospects: Prospects,
  purchase: Id,
  before: Portion,
  after: Portion,
) -> Bool {
  held = before.held.entry_list()
  flown = held.sum(each => flown_cents(request, prospects, before.extra, each.key, each.value))
  flown_or_reported = held.sum(
    each => if is_reported(request.used, purchase, before.extra, each.key) {
      each.value
    } else {
      flown_cents(request, prospects, before.extra, each.key, each.value)
    }
  )

  flown <= after.used_cents - before.used_cents <= flown_or_reported
}

// How much has been delivered of the `cents` that were held on an old flight or journey.
pub spec fn flown_cents(
  request: Request,
  prospects: Prospects,
  extra: Id,
  on: Id,
  cents: Cents,
) -> Int {
  if is_over(request, extra, on) { return cents }
  if not is_stranded(request.rules, prospects, extra, on) { return 0 }
  cents - dropped_cents(cents, shortfall_on(request.rules, prospects, extra, on))
}

pub spec fn is_over(request: Request, extra: Id, on: Id) -> Bool {
  request.rules.get(extra) is some(rule) and was_flown(request, rule.per, on)
}

// Whether an item is refunded the dropped flights' share of all that wasn't reported as used.
pub spec fn is_repaid(
  request: Request,
  prospects: Prospects,
  purchase: Id,
  before: Portion,
  after: Portion,
) -> Bool {
  owed = before.held.entry_list()
    .sum(each => if is_reported(request.used, purchase, before.extra, each.key) {
      0
    } else {
      dropped_cents(each.value, shortfall_on(request.rules, prospects, before.extra, each.key))
    })

  after.refunded_cents - before.refunded_cents >= owed
}

pub spec fn are_all_repaid(
  request: Request,
  prospects: Prospects,
  before: [Account],
  after: [Account],
) -> Bool {
  every a, account in before {
    every p, portion in account.portions {
      after.get(a)?.portions.get(p) is some(later)
        and is_repaid(request, prospects, account.purchase, portion, later)
    }
  }
}

// Whether an item that matches the report now has that much more used.
pub spec fn is_recorded(use: Use, before: [Account], after: [Account]) -> Bool {
  any a, account in before {
    account.purchase == use.purchase and any p, portion in account.portions {
      portion.extra == use.extra
        and portion.held.get(use.on) is some(cents)
        and after.get(a)?.portions.get(p) is some(later)
        and later.used_cents >= portion.used_cents + cents
    }
  }
}

pub spec fn are_used_rightly(
  request: Request,
  prospects: Prospects,
  before: [Account],
  after: [Account],
) -> Bool {
  every use in request.used { is_recorded(use, before, after) } and every a, account in before {
    every p, portion in account.portions {
      after.get(a)?.portions.get(p) is some(later)
        and is_used_rightly(request, prospects, account.purchase, portion, later)
    }
  }
}

// Whether each declined item now holds nothing, and is refunded all of its price that isn't used.
pub spec fn are_all_given_back(
  request: Request,
  prospects: Prospects,
  declines: [Decline],
  before: [Account],
  after: [Account],
) -> Bool {
  every each in declines {
    (a, p) = each.position
    before.get(a) is some(account)
      and account.portions.get(p) is some(portion)
      and after.get(a)?.portions.get(p) is some(later)
      and is_given_back(request, prospects, account.purchase, each.places, portion, later)
  }
}

// `places` is where it was held, less any for which it was reported as used.
pub spec fn is_given_back(
  request: Request,
  prospects: Prospects,
  purchase: Id,
  places: Set<Id>,
  before: Portion,
  after: Portion,
) -> Bool {
  used = before.held.entry_list().sum(each => if places.has(each.key) {
    flown_cents(request, prospects, before.extra, each.key, each.value)
  } else {
    each.value
  })

  after.held.is_empty()
    and after.used_cents == before.used_cents + used
    and after.refunded_cents == after.cents - after.used_cents
    and every on in places { before.held.has(on) }
    and every on, _ in before.held {
      places.has(on) or is_reported(request.used, purchase, before.extra, on)
    }
}

// How many of an extra were on an old flight or journey, and weren't reported as used or declined.
pub spec fn left_on(
  accounts: [Account],
  used: [Use],
  declines: [Decline],
  extra: Id,
  on: Id,
) -> Int {
  holders(accounts, extra, on)
    - used.count(use => use.extra == extra and use.on == on)
    - declined_on(declines, extra, on)
}

pub spec fn declined_on(declines: [Decline], extra: Id, on: Id) -> Int {
  declines.count(each => each.extra == extra and each.places.has(on))
}

// Whether a flight that delivers `count` of an extra has no room for one more, for a passenger who
// `had` that many on the old flight.
pub spec fn is_full(rule: Rule, flight: Flight, count: Int, had: Int) -> Bool {
  count >= had or not allows(rule, flight, count + 1)
}

// Whether a refund's reason is true of such a flight.
pub spec fn is_so(reason: Reason, rule: Rule, flight: Flight, count: Int, had: Int) -> Bool {
  match reason {
    :not_offered => not allows(rule, flight, 1)
    :over_limit => allows(rule, flight, 1) and not allows(rule, flight, count + 1)
    :combined => count >= had
    :substituted => not allows(rule, flight, 1) or is_full(rule, flight, count, had)
    :no_replacement | :declined => false
  }
}

// Whether each thing that was held, and wasn't reported as used or declined, is kept as it was
// bought wherever there's room. Only what's held afterward takes any, and substitutes don't.
// Failing that, it has a substitute wherever one has room.
pub spec fn keep_all_they_can(
  request: Request,
  prospects: Prospects,
  declines: [Decline],
  before: [Account],
  after: [Account],
) -> Bool {
  every a, account in before {
    every p, portion in account.portions {
      every on, _ in portion.held {
        is_reported(request.used, account.purchase, portion.extra, on)
          or is_declined(declines, a, p)
          or (request.rules.get(portion.extra) is some(rule)
            and prospects.get((rule.per, on)) is some(prospect)
            and after.get(a)?.portions.get(p) is some(later)
            and is_kept_if_possible(
              later,
              prospect,
              rule,
              left_on(before, request.used, declines, portion.extra, on),
              after,
            )
            and is_substituted_if_possible(
              later,
              prospect,
              request.rules,
              left_on(before, request.used, declines, portion.extra, on),
              after,
            ))
      }
    }
  }
}

pub spec fn is_kept_if_possible(
  later: Portion,
  prospect: Prospect,
  rule: Rule,
  had: Int,
  after: [Account],
) -> Bool {
  extra = later.extra
  match prospect {
    :delivered => true
    :each_of(flights) => every flight in flights {
      is_as_bought(later, flight.id)
        or is_full(rule, flight, items_on(after, :itself(extra), flight.id), had)
    }
    :one_of(flights, _) => any flight in flights { is_as_bought(later, flight.id) }
      or every flight in flights {
        is_full(rule, flight, items_on(after, :itself(extra), flight.id), had)
      }
    :all_of(journeys, _, _) => every change in journeys {
      is_as_bought(later, change.journey) or any flight in change.after {
        is_full(rule, flight, items_on(after, :itself(extra), change.journey), had)
      }
    }
  }
}

spec fn is_as_bought(portion: Portion, place: Id) -> Bool {
  portion.held.has(place) and not portion.substitutes.has(place)
}

pub spec fn is_substituted_if_possible(
  later: Portion,
  prospect: Prospect,
  rules: Rules,
  had: Int,
  after: [Account],
) -> Bool {
  every substitute in rules.get(later.extra)?.substitutes else [] {
    match prospect {
      :delivered => true
      :each_of(flights) => every flight in flights {
        later.held.has(flight.id)
          or turns_away(flight, flight.id, later.extra, substitute.extra, rules, had, after)
      }
      :one_of(flights, _) => any flight in flights { later.held.has(flight.id) }
        or every flight in flights {
          turns_away(flight, flight.id, later.extra, substitute.extra, rules, had, after)
        }
      :all_of(journeys, _, _) => every change in journeys {
        later.held.has(change.journey) or any flight in change.after {
          turns_away(flight, change.journey, later.extra, substitute.extra, rules, had, after)
        }
      }
    }
  }
}

// Whether a flight has no room for one more substitute, or already delivers as many items of the
// extra that was bought as the passenger `had`.
pub spec fn turns_away(
  flight: Flight,
  place: Id,
  bought: Id,
  substitute: Id,
  rules: Rules,
  had: Int,
  after: [Account],
) -> Bool {
  items_on(after, :bought(bought), place) >= had
    or (rules.get(substitute) is some(rule)
      and not allows(rule, flight, items_on(after, :given(substitute), place) + 1))
}

// Whether each substitute is one that its extra's rule lists, and holds at most that percent of its
// full price.
pub spec fn are_all_worth_it(rules: Rules, accounts: [Account]) -> Bool {
  every account in accounts {
    every portion in account.portions { is_worth_it(rules, portion) }
  }
}

pub spec fn is_worth_it(rules: Rules, portion: Portion) -> Bool {
  every place, substitute in portion.substitutes {
    rules.get(portion.extra) is some(rule)
      and rule.substitutes.has(substitute)
      and portion.held.get(place) is some(cents)
      and costs_at_most(cents, difference_on(portion, place), substitute.percent)
  }
}

// Whether each line is for something that's declined or can't be delivered, and is just that part
// of its price.
pub spec fn are_all_owed(
  refunds: [Refund],
  request: Request,
  prospects: Prospects,
  declines: [Decline],
  before: [Account],
  after: [Account],
) -> Bool {
  refunds.size == before.size and every a, account in before {
    every line in refunds[a].lines {
      shortfall = shortfall_on(request.rules, prospects, line.extra, line.was_on)
      any p, portion in account.portions {
        portion.extra == line.extra
          and portion.held.get(line.was_on) is some(cents)
          and request.rules.get(line.extra) is some(rule)
          and prospects.get((rule.per, line.was_on)) is some(prospect)
          and if is_declined(declines, a, p) {
            is_for_decline(line, cents, request, prospects)
          } else {
            is_for_shortfall(line, cents, shortfall, :no_replacement)
              or is_owed(
                line,
                left_of(cents, shortfall),
                left_of(difference_on(portion, line.was_on), shortfall),
                portion.is_pooled,
                prospect,
                rule,
                left_on(before, request.used, declines, line.extra, line.was_on),
                after,
              )
          }
      }
    }
  }
}

// Whether the line refunds, as declined, all that wasn't flown of the `cents` that were held.
pub spec fn is_for_decline(
  line: RefundLine,
  cents: Cents,
  request: Request,
  prospects: Prospects,
) -> Bool {
  line.reason == :declined
    and line.flight is none
    and not is_over(request, line.extra, line.was_on)
    and line.cents == cents - flown_cents(request, prospects, line.extra, line.was_on, cents)
}

// `cents` is what the item held on the old flight or journey, and `difference` is what had been
// refunded on that, each less any dropped flights' share. `is_pooled` is as in its Portion.
pub spec fn is_owed(
  line: RefundLine,
  cents: Int,
  difference: Int,
  is_pooled: Bool,
  prospect: Prospect,
  rule: Rule,
  had: Int,
  after: [Account],
) -> Bool {
  is_for_nothing_left =
    line.reason == :no_replacement and line.flight is none and line.cents == cents
  match prospect {
    :delivered => false
    :each_of(flights) => if flights.size == 0 {
      is_for_nothing_left
    } else {
      any flight in flights {
        blames(line, flight, flight.id, rule, had, after)
          and is_due(
            line,
            cents,
            difference,
            is_pooled,
            flight.minutes,
            flights.sum(each => each.minutes),
            rule,
          )
      }
    }
    :one_of(flights, _) => if flights.size == 0 {
      is_for_nothing_left
    } else {
      is_due(line, cents, difference, is_pooled, 1, 1, rule)
        and blames(line, flights[0], flights[0].id, rule, had, after)
        and every flight in flights {
          is_full(rule, flight, items_on(after, :itself(line.extra), flight.id), had)
        }
    }
    :all_of(journeys, shortfall, free) => if journeys.size == 0 {
      is_for_nothing_left and shortfall is none
    } else {
      paying = journeys.count(change => not free.has(change.journey))
      any change in journeys {
        is_due(line, cents, difference, is_pooled, Int(not free.has(change.journey)), paying, rule)
          and any flight in change.after { blames(line, flight, change.journey, rule, had, after) }
      }
    }
  }
}

// Whether the line is for this share of the cents, or with a substitute, for just its difference.
spec fn is_due(
  line: RefundLine,
  cents: Int,
  difference: Int,
  is_pooled: Bool,
  weight: Int,
  whole: Int,
  rule: Rule,
) -> Bool {
  if line.reason != :substituted { return is_rest(line.cents, cents, difference, weight, whole) }
  any substitute in rule.substitutes {
    line.substitute == substitute.extra
      and is_difference(line.cents, cents, difference, weight, whole, substitute.percent, is_pooled)
  }
}

// Whether the line names this flight, for a reason that's true once the rerouting is done.
spec fn blames(
  line: RefundLine,
  flight: Flight,
  place: Id,
  rule: Rule,
  had: Int,
  after: [Account],
) -> Bool {
  line.flight == flight.id
    and is_so(line.reason, rule, flight, items_on(after, :itself(line.extra), place), had)
}

// Whether each item is now held only where what it held could go, and a visit is just one visit.
pub spec fn gain_nothing(
  request: Request,
  prospects: Prospects,
  before: [Account],
  after: [Account],
) -> Bool {
  every a, account in before {
    every p, portion in account.portions {
      after.get(a)?.portions.get(p) is some(later)
        and gains_nothing(portion, later, request.rules, prospects)
    }
  }
}

pub spec fn gains_nothing(
  portion: Portion,
  later: Portion,
  rules: Rules,
  prospects: Prospects,
) -> Bool {
  every place, _ in later.held {
    rules.get(portion.extra) is some(rule)
      and any on, _ in portion.held {
        prospects.get((rule.per, on)) is some(prospect) and leads_to(prospect, place)
      }
      and if rule.per == :airport {
        every other, _ in later.held { other == place }
      }
  }
}
