// Decides where each portion goes. The money is left to accounts.stet.
import ./accounts { Account, Portion }
import ./fates { Fate, Obstacle, Part, Parts, Plan, whole }
import ./itineraries { Flight }
import ./names { Id }
import ./problems { Problem }
import ./prospects { Prospects }
import ./rules { Rule, Rules }

// One portion was delivered in full although its flight wasn't flown, such as a lounge visit before
// the flight was canceled. `on` is its flight or journey in the old itinerary.
pub data Use { purchase: Id, extra: Id, on: Id }

// How many portions there are of each extra on each flight or journey.
type Counts = Map<(Id, Id), Int>

// One portion that's looking for room, from one old flight or journey.
data Seeker {
  extra: Id,
  rule: read Rule,
  bought: Int,  // How many of this extra the passenger had left there.
}

// The room that has been given out on the new itinerary.
type Bookings { counts: Counts = Map(), of_this_portion: Set<Id> = Set() }

const no_replacement = Obstacle { reason: :no_replacement }

// Returns a Plan for each portion of each account.
pub fn plan(
  accounts: [Account],
  prospects: Prospects,
  rules: Rules,
  used: [Use],
) -> List<List<Plan>> {
  check_held(accounts, prospects, rules)
  order = cheapest_first(accounts)
  var plans = plan_uses(accounts, order, used)
  var bought = Counts(), bookings = Bookings {}
  for (account_at, portion_at) in order {
    portion = accounts[account_at].portions[portion_at]
    for on, _ in portion.held {
      if not plans[account_at][portion_at].has(on) { bought.increment((portion.extra, on)) }
    }
  }

  for (account_at, portion_at) in order {
    portion = accounts[account_at].portions[portion_at]
    extra = portion.extra
    bookings.of_this_portion.clear()

    // The part with the best right to room goes first, so that others bound for the same flight can
    // join it. Otherwise one could be refunded for a flight that then delivers the portion anyway.
    unused = portion.held.keys().filter(on => not plans[account_at][portion_at].has(on))
    for on in unused.sorted_by(on => -bought[(extra, on)]) {
      rule = rules[extra]
      seeker = Seeker { extra, rule, bought: bought[(extra, on)] }
      plans[account_at][portion_at][on] = match prospects[(rule.per, on)] {
        :delivered => whole(:used)
        :each_of(flights) => bookings.spread_over(flights, seeker)
        :one_of(flights) => whole(bookings.visit(flights, seeker))
        :all_of(journey, flights) => whole(bookings.carry_through(journey, flights, seeker))
      }
    }
  }

  plans
}

// All that's held needs a rule and a place in the old itinerary, even if it's reported as used.
fn check_held(accounts: [Account], prospects: Prospects, rules: Rules) {
  for account in accounts {
    for portion in account.portions {
      for on, _ in portion.held {
        rule = rules.get(portion.extra) else fail Problem.missing_rule(portion.extra)
        if prospects.has((rule.per, on)) { continue }
        if rule.per == :journey { fail Problem.unknown_journey(portion.extra, on) }
        fail Problem.unknown_flight(portion.extra, on)
      }
    }
  }
}

// Returns plans that cover only what the app reports as used.
fn plan_uses(accounts: [Account], order: [(Size, Size)], used: [Use]) -> List<List<Plan>> {
  var unmatched = Map<Use, Int>()
  for use in used { unmatched.increment(use) }

  var plans = accounts.map(account => List.filled(account.portions.size, Plan()))
  for (account_at, portion_at) in order {
    account = accounts[account_at]
    portion = account.portions[portion_at]
    for on, _ in portion.held {
      use = Use { purchase: account.purchase, extra: portion.extra, on }
      if edit unmatched.get(use) is some(left) and left > 0 {
        left -= 1
        plans[account_at][portion_at][on] = whole(:used)
      }
    }
  }

  for use, left in unmatched {
    if left > 0 { fail Problem.nothing_to_use(use.purchase, use.extra, use.on) }
  }

  plans
}

// If there's room for only some, the cheapest stay and the dearest are refunded. Otherwise a
// passenger who is left with one bag could be paying a second bag's price for it.
fn cheapest_first(accounts: [Account]) -> List<(Size, Size)> {
  var positions = List<(Size, Size)>()
  for account_at, account in accounts {
    for portion_at in 0..account.portions.size { positions.push((account_at, portion_at)) }
  }

  positions.sort_by_int(
    ((account_at, portion_at)) => accounts[account_at].portions[portion_at].cents
  )
  positions
}

// A flight's extra goes on every flight that replaces it, and its price is divided by flying time.
fn Bookings.spread_over(edit self, flights: [read Flight], seeker: Seeker) -> Parts {
  if flights.is_empty() { return whole(:refunded(no_replacement)) }

  flights.map(flight => {
    fate: Fate = if @obstacle(flight, flight.id, seeker) is some(obstacle) {
      :refunded(obstacle)
    } else {
      @book(flight.id, seeker)
    }

    Part { weight: flight.minutes, fate }
  })
}

// An airport's extra is one visit, before the first of these flights that has room for it.
fn Bookings.visit(edit self, departures: [read Flight], seeker: Seeker) -> Fate {
  var first_obstacle: Obstacle? = none
  for flight in departures {
    obstacle = @obstacle(flight, flight.id, seeker) else return @book(flight.id, seeker)
    if first_obstacle is none { first_obstacle = obstacle }
  }

  :refunded(first_obstacle else no_replacement)
}

// A journey's extra is all or nothing, since a bag has to go the whole way.
fn Bookings.carry_through(edit self, journey: Id, flights: [Flight], seeker: Seeker) -> Fate {
  if flights.is_empty() { return :refunded(no_replacement) }

  for flight in flights {
    if @obstacle(flight, journey, seeker) is some(obstacle) { return :refunded(obstacle) }
  }

  @book(journey, seeker)
}

// Says why `flight` can't deliver one more of the extra that's booked under `place`.
fn Bookings.obstacle(self, flight: Flight, place: Id, seeker: Seeker) -> Obstacle? {
  // The parts of a portion that an earlier rerouting split count as one when they meet again.
  if @of_this_portion.has(place) { return none }

  count = (@counts.get((seeker.extra, place)) else 0) + 1
  reason: fates.Reason = if not seeker.rule.honors(flight, 1) {
    :not_offered
  } else if count > seeker.bought {
    :combined
  } else if not seeker.rule.honors(flight, count) {
    :over_limit
  } else {
    return none
  }

  Obstacle { reason, flight: flight.id }
}

fn Bookings.book(edit self, place: Id, seeker: Seeker) -> Fate {
  if @of_this_portion.add(place) { @counts.increment((seeker.extra, place)) }
  :transferred(place)
}
