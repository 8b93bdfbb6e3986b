// Lemmas that carry what's known of the plans over to the outcome.
part of rerouting

spec fn are_carried_out(opened: [Account], plans: [List<Plan>], settled: [Account]) -> Bool {
  settled.size == opened.size
    and line_up(opened, plans)
    and every a, account in opened { is_carried_out(account, plans[a], settled[a]) }
}

proof fn held_as_planned(
  opened: [Account],
  plans: [List<Plan>],
  settled: [Account],
  extra: Id,
  place: Id,
) {
  require are_carried_out(opened, plans, settled)
  claim holders(settled, extra, place) == planned(opened, plans, extra, place)

  prove every a, account in opened {
    holders_among(settled[a].portions, extra, place)
      == planned_among(account.portions, plans[a], extra, place)
  }
}

proof fn honored_is_deliverable(
  request: Request,
  changes: [Change],
  options: Prospects,
  settled: [Account],
) {
  require lead_to(changes, request.new_itinerary, request.flown)
  require every key, prospect in options { fits(prospect, key.0, changes) }
  require every extra: Id {
    every place: Id {
      is_honored(options, request.rules, extra, place, holders(settled, extra, place))
    }
  }

  claim can_all_be_delivered(request, settled)

  prove every extra: Id {
    every place: Id {
      every key, prospect in options {
        count = holders(settled, extra, place)
        if request.rules.get(extra) is some(rule)
            and key.0 == rule.per
            and takes(prospect, rule, place, count) {
          any journey in request.new_itinerary {
            delivers(journey, request.flown, rule, place, count)
          }
        }
      }
    }
  } by {
    if request.rules.get(extra) is some(found) {
      taken_is_delivered(request, changes, prospect, found, place, holders(settled, extra, place))
    }
  }
}

proof fn taken_is_delivered(
  request: Request,
  changes: [Change],
  prospect: Prospect,
  rule: Rule,
  place: Id,
  count: Int,
) {
  require lead_to(changes, request.new_itinerary, request.flown)
  claim if fits(prospect, rule.per, changes) and takes(prospect, rule, place, count) {
    any journey in request.new_itinerary { delivers(journey, request.flown, rule, place, count) }
  }

  if prospect is :all_of(id, flights) and fits(prospect, rule.per, changes) and flights.size > 0 {
    prove is_to_fly(request.new_itinerary, request.flown, id, flights[0])
  }
}

proof fn pass_is_honored(
  request: Request,
  settled: [Account],
  pass: BoardingPass,
  journey: Journey,
  flight: Flight,
) {
  require has_unique_ids(request.new_itinerary), can_all_be_delivered(request, settled)
  require request.new_itinerary.has(journey),
    journey.flights.has(flight),
    not request.flown.has(flight.id)
  require is_pass_for(pass, journey.id, flight, settled, request.rules)
  claim shows_only_honored(pass, flight, request)
  claim shows_only_bought(pass, settled)

  prove every extra: Id {
    holders(settled, extra, journey.id) == 0 or holders(settled, extra, flight.id) == 0
  }
}

proof fn passes_are_true(
  request: Request,
  changes: [Change],
  settled: [Account],
  issued: [BoardingPass],
) {
  require has_unique_ids(request.new_itinerary), can_all_be_delivered(request, settled)
  require lead_to(changes, request.new_itinerary, request.flown)
  require every pass in issued {
    any change in changes {
      any flight in change.after {
        is_pass_for(pass, change.journey, flight, settled, request.rules)
      }
    }
  }

  claim every pass in issued { is_true_pass(pass, request, settled) }

  prove every pass in issued {
    every journey in request.new_itinerary {
      every flight in journey.flights {
        if not request.flown.has(flight.id)
            and is_pass_for(pass, journey.id, flight, settled, request.rules) {
          is_true_pass(pass, request, settled)
        }
      }
    }
  } by {
    pass_is_honored(request, settled, pass, journey, flight)
  }
}
