// Gives substitutes out of the room that's left once every extra that was bought has been placed.
part proofs/substitution

import ./accounts { Portion, gives, is_unmixed, sends_as, sends_to }
import ./fates {
  Fate, Part, Parts, Plan, StandIn, are_closed, are_plain, closes, go_to, is_plain, stand_in,
  uses_up, uses_whole,
}
import ./itineraries { Change, Flight }
import ./names { Id }
import ./planning { is_honored, is_ready }
import ./prospects { Prospect, Prospects, leads_to, takes }
import ./room { Counts, Room, are_fair, booked, count_in, destinations, most }
import ./rules { Rule, Rules, Substitute, allows, are_alike }

pub type Spare {
  pub readonly room: Room,
  given: Counts,     // The substitutes so far, by the extra that's given.
  replaced: Counts,  // The same, by the extra that was bought.
}

// What one item gets on each new flight or journey. It's none for the extra itself.
type Choices = Map<Id, Substitute?>

pub fn Spare.new(take room: Room) -> Spare { Spare { room, given: Counts(), replaced: Counts() } }

// Gives a substitute to each of the portion's shares that would be refunded, if one has room.
pub fn Spare.substitute(
  edit self,
  edit plan: Plan,
  portion: Portion,
  prospects: Prospects,
  rules: Rules,
) {
  proved require is_ready(plan, portion, @room, prospects, rules), are_alike(rules)
  claim refines(old plan, plan)
    and is_unmixed(portion, plan)
    and are_all_allowed(plan, portion, prospects, rules)
  claim fills(old self, self) and has_tried(plan, portion, self, prospects, rules)
  claim if is_all_honored(old self, prospects, rules) { is_all_honored(self, prospects, rules) }
  claim books(old self, self, portion, plan)

  if portion.held.is_empty() { return }
  rule = rules[portion.extra]
  if rule.substitutes.is_empty() { return }

  var choices = as_bought(destinations(portion, plan))
  for on, _ in portion.held {
    invariant refines(old plan, plan) and are_all_allowed(plan, portion, prospects, rules)
    invariant every each, _ in portion.held {
      if _rest.has(each) {
        identical(plan.get(each), (old plan).get(each))
      } else {
        are_closed(plan[each].parts)
          or is_exhausted(
            prospects[(rule.per, each)],
            self,
            portion.extra,
            rules,
            place => choices.has(place),
          )
      }
    }

    invariant every place: Id { is_own(choices, place) == sends_to(portion, old plan, place) }
    invariant are_given(choices, portion, plan) and have_room(choices, self, prospects, rules)

    @choose(edit plan[on].parts, edit choices, prospects[(rule.per, on)], portion.extra, rules)
  }

  @book(portion.extra, choices)
  proof refining_keeps(old plan, plan, portion)
  proof choices_are_unmixed(choices, portion, plan)
  proof choices_are_booked(choices, portion, plan, old self, self, prospects, rules)
  prove every on, _ in portion.held {
    closes(plan, on)
      or is_exhausted(
        prospects[(rule.per, on)],
        old self,
        portion.extra,
        rules,
        place => sends_as(portion, plan, :bought(portion.extra), place),
      )
  } by {
    exhausted_widens(prospects[(rule.per, on)], old self, portion, plan, choices, rules)
  }

  proof stays_tried(plan, portion, old self, self, prospects, rules)
}

fn as_bought(places: Set<Id>) -> Choices {
  claim every place: Id {
    result.has(place) == places.has(place) and is_own(result, place) == places.has(place)
  }

  var choices = Choices()
  for place in places {
    invariant every other: Id {
      choices.has(other) == (places.has(other) and not _rest.has(other))
        and is_own(choices, other) == choices.has(other)
    }

    choices[place] = none
  }

  choices
}

// Does that for the parts of one thing that's held, and adds what they get to `choices`.
fn Spare.choose(
  self,
  edit parts: Parts,
  edit choices: Choices,
  prospect: Prospect,
  bought: Id,
  rules: Rules,
) {
  proved require rules.has(bought), are_plain(parts)
  proved require are_closed(parts) or are_fair(parts, prospect, @room, bought, rules[bought])
  proved require every place: Id {
    if go_to(parts, place) { choices.has(place) }
  }

  claim are_refined(old parts, parts) and are_allowed(parts, prospect, rules[bought])
  claim are_added(old choices, choices, parts, self, prospect, rules)
  claim are_closed(old parts)
    or is_exhausted(prospect, self, bought, rules, place => choices.has(place))

  for at in 0..parts.size {
    invariant are_refined(old parts, parts) and are_allowed(parts, prospect, rules[bought])
    invariant every i in at..parts.size { parts[i] == (old parts)[i] }
    invariant are_added(old choices, choices, parts, self, prospect, rules)
    invariant are_closed(old parts) or every i in 0..at {
      is_stuck(prospect, i, self, bought, rules, place => choices.has(place))
    }

    :refunded(why) = parts[at].fate else continue
    if why.reason == :no_replacement { continue }

    (to, substitute) = @best(prospect, at, bought, choices, rules) else continue
    choices[to] = substitute
    parts[at].fate = :substituted(StandIn { to, substitute, why })
  }
}

// The first substitute that has room for the share at position `at`, and where it goes.
fn Spare.best(
  self,
  prospect: Prospect,
  at: Size,
  bought: Id,
  choices: Choices,
  rules: Rules,
) -> (Id, Substitute)? {
  proved require rules.has(bought), has_flights(prospect, at)
  claim if result is some((to, substitute)) {
    rules[bought].substitutes.has(substitute)
      and is_open(prospect, at, to)
      and may_have(self, choices, prospect, to, substitute, rules)
  } else {
    is_stuck(prospect, at, self, bought, rules, place => choices.has(place))
  }

  for substitute in rules[bought].substitutes {
    wish = Wish { bought, substitute, choices, rules }
    if @place_for(wish, prospect, at) is some(place) { return (place, substitute) }
  }

  none
}

// An item asks for one of its substitutes.
data Wish { bought: read Id, substitute: read Substitute, choices: read Choices, rules: read Rules }

fn Spare.place_for(self, wish: Wish, prospect: Prospect, at: Size) -> Id? {
  proved require has_flights(prospect, at)
  claim if result is some(to) {
    is_open(prospect, at, to)
      and may_have(self, wish.choices, prospect, to, wish.substitute, wish.rules)
  } else {
    is_barred(
      prospect,
      at,
      self,
      wish.bought,
      wish.substitute.extra,
      wish.rules,
      place => wish.choices.has(place),
    )
  }

  match prospect {
    :delivered => none
    :each_of(flights) => {
      flight = flights[at]
      if @grants(wish, flight, flight.id) { flight.id } else { none }
    }
    :one_of(flights, _) => flights.first_where(flight => @grants(wish, flight, flight.id))?.id
    :all_of(journeys, _, _) => {
      Change { journey, after, .. } = journeys[at]
      if after.all(flight => @grants(wish, flight, journey)) { journey } else { none }
    }
  }
}

// Whether `flight` can deliver the substitute, booked under `place`.
fn Spare.grants(self, wish: Wish, flight: Flight, place: Id) -> Bool {
  claim result
    == if wish.choices.has(place) {
      is_chosen(wish.choices, place, wish.substitute)
    } else {
      not refuses(self, flight, place, wish.bought, wish.substitute.extra, wish.rules)
    }

  claim if result and not wish.choices.has(place) { wish.rules.has(wish.substitute.extra) }

  // An item is on a pass just once, so its parts that meet again get the same thing.
  if wish.choices.get(place) is some(earlier) { return earlier == wish.substitute }

  bought = (copy wish.bought, copy place)
  given = (copy wish.substitute.extra, copy place)
  items = (@room.booked.get(bought) else 0) + (@replaced.get(bought) else 0)
  count = (@room.booked.get(given) else 0) + (@given.get(given) else 0)
  items < @room.most[bought] and wish.rules[wish.substitute.extra].honors(flight, count + 1)
}

fn Spare.book(edit self, bought: Id, choices: Choices) {
  claim are_booked(choices, bought, old self, self)

  for place, choice in choices {
    invariant every extra: Id {
      every other: Id {
        given(self, extra, other)
            == given(old self, extra, other) + Int(
              not _rest.has(other)
                and choices.get(other) is some(some(each))
                and each.extra == extra
            )
          and items(self, extra, other)
            == items(old self, extra, other) + Int(
              not _rest.has(other) and extra == bought and choices.get(other) is some(some(_))
            )
      }
    }

    substitute = choice else continue
    @given.get_or_insert((substitute.extra, place), 0) += 1
    @replaced.get_or_insert((bought, place), 0) += 1
  }
}
