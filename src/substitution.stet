// Gives substitutes out of the room that's left once every extra that was bought has been placed.
import ./accounts { Portion }
import ./fates { Parts, Plan, StandIn }
import ./itineraries { Change, Flight }
import ./names { Id }
import ./prospects { Prospect, Prospects }
import ./room { Counts, Room, destinations }
import ./rules { Rules, Substitute }

pub type Spare {
  room: Room,
  given: Counts,     // The substitutes so far, by the extra that's given.
  replaced: Counts,  // The same, by the extra that was bought.
}

// What one item gets on each new flight or journey. It's none for the extra itself.
type Choices = Map<Id, Substitute?>

pub fn Spare.new(take room: Room) -> Spare { Spare { room, given: Counts(), replaced: Counts() } }

// Gives a substitute to each of the portion's shares that would be refunded, if one has room.
pub fn Spare.substitute(
  edit self,
  edit plan: Plan,
  portion: Portion,
  prospects: Prospects,
  rules: Rules,
) {
  if portion.held.is_empty() { return }
  rule = rules[portion.extra]
  if rule.substitutes.is_empty() { return }

  var choices = Choices()
  for place in destinations(portion, plan) { choices[place] = none }
  for on, _ in portion.held {
    @choose(edit plan[on].parts, edit choices, prospects[(rule.per, on)], portion.extra, rules)
  }

  @book(portion.extra, choices)
}

fn Spare.choose(
  self,
  edit parts: Parts,
  edit choices: Choices,
  prospect: Prospect,
  bought: Id,
  rules: Rules,
) {
  for at in 0..parts.size {
    :refunded(why) = parts[at].fate else continue
    if why.reason == :no_replacement { continue }

    (to, substitute) = @best(prospect, at, bought, choices, rules) else continue
    choices[to] = substitute
    parts[at].fate = :substituted(StandIn { to, substitute, why })
  }
}

// The first substitute that has room for the share at position `at`, and where it goes.
fn Spare.best(
  self,
  prospect: Prospect,
  at: Size,
  bought: Id,
  choices: Choices,
  rules: Rules,
) -> (Id, Substitute)? {
  for substitute in rules[bought].substitutes {
    wish = Wish { bought, substitute, choices, rules }
    if @place_for(wish, prospect, at) is some(place) { return (place, substitute) }
  }

  none
}

// An item asks for one of its substitutes.
data Wish { bought: read Id, substitute: read Substitute, choices: read Choices, rules: read Rules }

fn Spare.place_for(self, wish: Wish, prospect: Prospect, at: Size) -> Id? {
  match prospect {
    :delivered => none
    :each_of(flights) => {
      flight = flights[at]
      if @grants(wish, flight, flight.id) { flight.id } else { none }
    }
    :one_of(flights, _) => flights.first_where(flight => @grants(wish, flight, flight.id))?.id
    :all_of(journeys, _) => {
      Change { journey, after, .. } = journeys[at]
      if after.all(flight => @grants(wish, flight, journey)) { journey } else { none }
    }
  }
}

// Whether `flight` can deliver the substitute, booked under `place`.
fn Spare.grants(self, wish: Wish, flight: Flight, place: Id) -> Bool {
  // An item is on a pass just once, so its parts that meet again get the same thing.
  if wish.choices.get(place) is some(earlier) { return earlier == wish.substitute }

  bought = (copy wish.bought, copy place)
  given = (copy wish.substitute.extra, copy place)
  items = (@room.booked.get(bought) else 0) + (@replaced.get(bought) else 0)
  count = (@room.booked.get(given) else 0) + (@given.get(given) else 0)
  items < @room.most[bought] and wish.rules[wish.substitute.extra].honors(flight, count + 1)
}

fn Spare.book(edit self, bought: Id, choices: Choices) {
  for place, choice in choices {
    substitute = choice else continue
    @given.get_or_insert((substitute.extra, place), 0) += 1
    @replaced.get_or_insert((bought, place), 0) += 1
  }
}
