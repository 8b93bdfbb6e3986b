// Draws a passenger's whole history from a seed: several journeys, rerouted up to three times. The
// world is small, so that routes cross, prices tie and extras compete for room.
import random { Rng }
import ./accounts { Account }
import ./itineraries { Flight, Journey }
import ./names { Code, Id }
import ./plain_mapping {
  arriving_trip, continuing, days_of, dropped, remembered, unflown, upcoming,
}
import ./problems { Problem }
import ./purchases { Item, Purchase }
import ./reports { Use }
import ./rerouting { Request, reroute }
import ./rules { Offer, Rule, Rules, Scope, Substitute }

const airports: List<Code> = ["JFK", "BOS", "LHR", "LGW", "MAD", "FCO"]
const carriers: List<Code> = ["AA", "BA", "IB"]

const extras: List<(Id, Scope)> = [
  ("meal", :flight),
  ("seat", :flight),
  ("lounge", :airport),
  ("bag", :journey),
]

// With these there are three extras of each kind, which may stand in for each other.
const alternatives: List<(Id, Scope)> = [
  ("snack", :flight),
  ("club", :airport),
  ("voucher", :airport),
  ("case", :journey),
  ("trunk", :journey),
]

type Dice { rng: Rng, has_substitutes: Bool, ids_made: Int = 0 }

// The requests of two histories, one of which has substitutes.
pub fn mixed_requests(seed: u64) -> List<Request> { requests(seed) + substituting(seed) }

// A history with substitutes. In the end each journey loses its last flight, since one that has a
// substitute would seldom stop short by chance.
pub fn substituting(seed: u64) -> List<Request> {
  history = requests(seed, has_substitutes: true)
  last = history[history.size - 1]
  var shortened = copy last.new_itinerary
  for edit journey in shortened {
    if journey.flights.any(flight => not last.flown.has(flight.id)) { _ = journey.flights.pop() }
  }

  history + [next(last, shortened)]
}

// A history with substitutes, in which items are declined. In the end each journey's next flight is
// flown and its extras are declined, since a split item is seldom partly flown by chance.
pub fn declining(seed: u64) -> List<Request> {
  history = requests(seed, has_substitutes: true, has_declines: true)
  itinerary = history[history.size - 1].new_itinerary
  var last = next(history[history.size - 1], itinerary)
  taken = itinerary.filter_map(journey => upcoming(last, journey.id).first()?.id)
  last.flown.extend(taken)
  for entry in holdings(last.accounts, []).filter(each => taken.has(each.on)) {
    _ = try_declining(edit last, entry)
  }

  history + [last]
}

// Each request starts from the last one's new itinerary and its outcome's accounts.
pub fn requests(
  seed: u64,
  has_substitutes: Bool = false,
  has_declines: Bool = false,
) -> List<Request> {
  var dice = Dice { rng: random.new(seed), has_substitutes }
  var itinerary = List.filled_by(1 + dice.below(3), _ => dice.journey())
  var found = List<Request>(), accounts = List<Account>(), flown = List<Id>()
  for _ in 0..=dice.below(3) {
    flown = dice.fly(itinerary, flown)
    var after = dice.disrupt(itinerary, flown)
    if accounts.first() is some(account) and not dice.one_in(3) {
      after = dice.cut_again(after, flown, account.trips)
    }

    purchases = dice.purchases(itinerary)
    var request = Request {
      old_itinerary: itinerary,
      new_itinerary: after,
      flown,
      used: dice.uses(accounts, purchases),
      rules: dice.rules(after),
      accounts,
      purchases,
    }

    if has_declines { dice.decline(edit request) }
    itinerary = after
    accounts = reroute(request).accounts
    found.push(request)
  }

  found
}

// Two routes through the same airports in different orders, with only lounge visits bought. Here a
// visit that moves often meets one that stays, which hardly happens in `requests`.
pub fn crossing(seed: u64, has_substitutes: Bool = false) -> Request {
  var dice = Dice { rng: random.new(seed), has_substitutes }
  before = dice.tour()
  after = dice.tour()
  purchases = List.filled_by(1 + dice.below(5), _ => {
    item = Item { extra: "lounge", on: dice.pick(before.flights).id, list_cents: 1 }
    Purchase { id: dice.id("P"), paid_cents: dice.amount(1000), items: [item] }
  })

  Request { old_itinerary: [before], new_itinerary: [after], rules: dice.rules([after]), purchases }
}

// One journey to FCO is rerouted four times, and each time cut into days anew. Returns each request
// as it is with the journey left whole, and with the days. Every carrier honors a journey's extras.
pub fn whole_and_in_days(seed: u64) -> List<(Request, Request)> {
  var dice = Dice { rng: random.new(seed), has_substitutes: true }
  var whole: List<Journey> = [connected("out", dice.route_to_rome([]))]
  var days = copy whole, flown = List<Id>(), rules = dice.rules([])
  for _, edit rule in rules {
    if rule.per == :journey { rule.offers = carriers.map(carrier => Offer { carrier }) }
  }

  // Only an account can remember the trip, so something has to be bought.
  var found = List<(Request, Request)>(), purchases = List<Purchase>()
  while purchases.is_empty() { purchases = dice.purchases(whole) }

  for _ in 0..4 {
    flights = flights_of(whole)
    if flown.size + 1 < flights.size and dice.one_in(3) { flown.push(flights[flown.size].id) }
    rest = dice.route_to_rome(flights[flown.size..])
    var one = Request {
      old_itinerary: whole,
      new_itinerary: [connected("out", flights[..flown.size] + rest)],
      flown,
      rules,
      purchases: if found.is_empty() { purchases } else { [] },
    }

    var many = Request { ..one, old_itinerary: days, new_itinerary: dice.cut(days, flown, rest) }
    if found.last() is some((last_one, last_many)) {
      one.accounts = reroute(last_one).accounts
      many.accounts = reroute(last_many).accounts
    }

    whole = one.new_itinerary
    days = many.new_itinerary
    found.push((one, many))
  }

  found
}

// The same passenger, later, with nothing more flown or bought.
pub fn next(request: Request, itinerary: List<Journey>) -> Request {
  Request {
    old_itinerary: request.new_itinerary,
    new_itinerary: itinerary,
    flown: request.flown.filter(
      id => flights_of(request.new_itinerary).any(flight => flight.id == id)
    ),
    rules: request.rules,
    accounts: reroute(request).accounts,
  }
}

pub fn flights_of(itinerary: [Journey]) -> List<Flight> {
  itinerary.flat_map(journey => journey.flights)
}

fn Dice.below(edit self, count: Int) -> Int { @rng.below(count) }
fn Dice.one_in(edit self, count: Int) -> Bool { @below(count) == 0 }
fn Dice.pick<T: Copy + Owned>(edit self, choices: [T]) -> T { choices[@below(choices.size)] }

fn Dice.id(edit self, prefix: Str) -> Id {
  @ids_made += 1
  "{prefix}{@ids_made}"
}

// Half of the flying times and prices are round, so that they often tie.
fn Dice.amount(edit self, step: Int) -> Int {
  if @one_in(2) { @below(3) * step } else { @below(4 * step) }
}

// Each flight usually leaves from where the one before it lands.
fn Dice.route(edit self, from: Code, to: Code, count: Int) -> List<Flight> {
  var flights = List<Flight>()
  for at in 0..count {
    flights.push(Flight {
      id: @id("F"),
      carrier: @pick(carriers),
      from: if @one_in(8) { @pick(airports) } else { flights.last()?.to else from },
      to: if at == count - 1 { to } else { @pick(airports) },
      minutes: 1 + @amount(150),
    })
  }

  flights
}

fn Dice.journey(edit self) -> Journey {
  (from, to, count) = (@pick(airports), @pick(airports), 1 + @below(5))
  connected(@id("J"), @route(from, to, count))
}

fn Dice.tour(edit self) -> Journey {
  var stops = copy airports
  @rng.shuffle(edit stops[1..])
  connected("out", List.filled_by(stops.size - 1, at => {
    Flight {
      id: @id("F"),
      carrier: @pick(carriers),
      from: stops[at],
      to: stops[at + 1],
      minutes: 60,
    }
  }))
}

// Puts a ground transfer wherever the flights don't meet.
fn connected(id: Id, take flights: List<Flight>) -> Journey {
  for at in 0..flights.size {
    flights[at].after_ground_transfer = at > 0 and flights[at - 1].to != flights[at].from
  }

  Journey { id, flights }
}

// The flights that were flown before the last rerouting stay so.
fn Dice.fly(edit self, itinerary: [Journey], earlier: [Id]) -> List<Id> {
  itinerary.flat_map(journey => {
    ids = journey.flights.map(flight => flight.id)
    more = if @one_in(3) { 1 + @below(2) } else { 0 }
    copy ids.first_items(ids.count(id => earlier.has(id)) + more)
  })
}

fn Dice.disrupt(edit self, itinerary: [Journey], flown: [Id]) -> List<Journey> {
  var found = List<Journey>()
  for journey in itinerary {
    left = journey.flights.filter(flight => not flown.has(flight.id))
    if left.is_empty() and @one_in(2) { continue }

    var rest: List<Flight> = match @below(9) {
      0 => []
      1 => left
      2..=4 => @replace_some(left)
      5 => @replace_some(left.first_items(@below(left.size + 1)))
      else => @replace_all(left)
    }

    if @one_in(10) { @rng.shuffle(edit rest) }
    if rest.size > 1 and @one_in(10) { found.push(connected(@id("J"), rest.split_off(1))) }
    repeated = if @one_in(2) { journey.flights.filter(flight => flown.has(flight.id)) } else { [] }
    found.push(connected(journey.id, repeated + rest))
  }

  if @one_in(10) { found.push(@journey()) }
  if found.size > 1 and @one_in(2) {
    @move_one_of(flights_of(itinerary).filter(flight => not flown.has(flight.id)), edit found)
  }

  found.flat_map(journey => if @one_in(3) { @put_off(journey, flown) } else { [journey] })
}

// Moves the end of a journey to some new ones, which may be empty. An unrelated one may follow.
fn Dice.put_off(edit self, journey: Journey, flown: [Id]) -> List<Journey> {
  var flights = copy journey.flights, days = List<Journey>()
  taken = flights.count(flight => flown.has(flight.id))
  if @one_in(4) { days.push(@journey()) }
  for _ in 0..=@below(3) {
    cut = taken + @below(flights.size - taken + 1)
    days.insert(0, connected(@id("J"), flights.split_off(cut)))
  }

  [connected(journey.id, flights)] + days
}

// A route that lands in Rome just once, at its end. It may keep some of these flights.
fn Dice.route_to_rome(edit self, flights: [Flight]) -> List<Flight> {
  var route = if @one_in(2) { @replace_some(flights) } else { @replace_all(flights) }
  route.retain(flight => flight.to != "FCO")
  if flights.last() is some(last) and route.all(each => each.id != last.id) and @one_in(3) {
    return route + [last]
  }

  route + [Flight { ..@route(route.last()?.to else "JFK", "FCO", 1)[0], to: "FCO" }]
}

// Cuts one of the trips that were divided earlier into days anew.
fn Dice.cut_again(
  edit self,
  itinerary: List<Journey>,
  flown: [Id],
  trips: Map<Id, Id>,
) -> List<Journey> {
  if trips.is_empty() { return itinerary }

  name = @pick(trips.values())
  first = itinerary.find_where(each => trips.get(each.id) == name) else return itinerary
  end = 1 + (itinerary.find_last_where(each => trips.get(each.id) == name) else first)
  left = flights_of(itinerary[first..end]).filter(flight => not flown.has(flight.id))
  itinerary[..first] + @cut(itinerary[first..end], flown, left) + itinerary[end..]
}

// Deals the flights out to a trip's days and up to two new ones, from the day that it has reached.
fn Dice.cut(edit self, trip: [Journey], flown: [Id], take flights: List<Flight>) -> List<Journey> {
  var days = trip.map(day => connected(day.id, day.flights.filter(each => flown.has(each.id))))
  today = days.find_last_where(day => not day.flights.is_empty()) else 0
  for _ in 0..@below(3) {
    days.insert(today + 1 + @below(days.size - today), connected(@id("J"), []))
  }

  for at, day in List.filled_by(flights.size, _ => today + @below(days.size - today)).sorted() {
    days[day] = connected(days[day].id, days[day].flights + [flights[at]])
  }

  // An empty journey after the arrival wouldn't be part of the trip.
  while days.last() is some(day)
      and day.flights.is_empty()
      and not trip.any(it => it.id == day.id) {
    _ = days.pop()
  }

  days
}

// If one journey still has some of these flights, one of them goes to the end of another journey.
fn Dice.move_one_of(edit self, flights: [Flight], edit itinerary: List<Journey>) {
  from = @below(itinerary.size)
  to = (from + 1) % itinerary.size
  var rest = copy itinerary[from].flights
  flight = rest.remove(rest.find_where(each => flights.has(each)) else return)
  itinerary[from] = connected(itinerary[from].id, rest)
  itinerary[to] = connected(itinerary[to].id, itinerary[to].flights + [flight])
}

fn Dice.replace_all(edit self, flights: [Flight]) -> List<Flight> {
  from = flights.first()?.from else @pick(airports)
  to = flights.last()?.to else @pick(airports)
  count = 1 + @below(4)
  @route(from, to, count)
}

// A flight may also keep its id, but get another carrier or destination.
fn Dice.replace_some(edit self, flights: [Flight]) -> List<Flight> {
  flights.flat_map(flight => match @below(8) {
    0 => List<Flight>()
    1 => [Flight { ..flight, carrier: @pick(carriers) }]
    2 => [Flight { ..flight, to: @pick(airports) }]
    3 | 4 => @replace_all([flight])
    else => [flight]
  })
}

fn Dice.extras(self) -> List<(Id, Scope)> {
  if @has_substitutes { extras + alternatives } else { extras }
}

fn Dice.rules(edit self, itinerary: [Journey]) -> Rules {
  ids = flights_of(itinerary).map(flight => flight.id)
  Map.of(@extras(), ((extra, per)) => {
    var offers = List<Offer>()
    for carrier in carriers {
      for _ in 0..@pick([0, 1, 1, 1, 2]) { offers.push(@offer(carrier, ids)) }
    }

    (copy extra, Rule { per, offers, substitutes: @substitutes(extra, per) })
  })
}

fn Dice.substitutes(edit self, extra: Id, per: Scope) -> List<Substitute> {
  if not @has_substitutes { return [] }

  var others = @extras().filter(each => each.0 != extra and each.1 == per and not @one_in(4))
  @rng.shuffle(edit others)
  others.map(each => {
    percent = if @one_in(4) { @pick([0, 100]) } else { @below(101) }
    Substitute { extra: each.0, percent }
  })
}

fn Dice.offer(edit self, carrier: Code, flights: [Id]) -> Offer {
  var offer = Offer { carrier }
  if @one_in(5) { offer.airports = airports.filter(_ => @one_in(2)) }
  if @one_in(5) { offer.flights = flights.filter(_ => @one_in(2)) }
  if @one_in(2) { offer.limit = @pick([0, 1, 1, 2, 3]) }
  offer
}

// Most items are the same extra on the same journey, so that they compete.
fn Dice.purchases(edit self, itinerary: [Journey]) -> List<Purchase> {
  journeys = itinerary.filter(journey => not journey.flights.is_empty())
  if journeys.is_empty() { return [] }

  favorite = @pick(@extras())
  List.filled_by(@below(6), _ => {
    items = List.filled_by(1 + @below(4), _ => {
      (extra, per) = if @one_in(3) { @pick(@extras()) } else { favorite }
      journey = if @one_in(3) { @pick(journeys) } else { journeys[0] }
      on = if per == :journey { journey.id } else { @pick(journey.flights).id }
      Item { extra, on, list_cents: @amount(1000) }
    })

    Purchase { id: @id("P"), paid_cents: @amount(3000), items }
  })
}

// An entry for each flight or journey that each item is on.
pub fn holdings(accounts: [Account], purchases: [Purchase]) -> List<Use> {
  held = accounts.flat_map(account => account.portions.flat_map(portion => {
    portion.held.map((on, _) => Use { purchase: account.purchase, extra: portion.extra, on })
  }))

  bought = purchases.flat_map(purchase => {
    purchase.items.map(item => Use { purchase: purchase.id, extra: item.extra, on: item.on })
  })

  held + bought
}

fn Dice.uses(edit self, accounts: [Account], purchases: [Purchase]) -> List<Use> {
  if @one_in(2) { [] } else { holdings(accounts, purchases).filter(_ => @one_in(4)) }
}

// Leaves out an entry that's refused. The plain model checks which those are.
fn Dice.decline(edit self, edit request: Request) {
  entries = holdings(request.accounts, request.purchases)
  for _ in 0..min(entries.size, @below(5)) { _ = try_declining(edit request, @pick(entries)) }
}

// Adds the entry, unless there's nothing left for it to decline.
pub fn try_declining(edit request: Request, entry: Use) -> Bool {
  request.declined.push(entry)
  _ = reroute(request) catch :nothing_to_decline(_, _, _) {
    _ = request.declined.pop()
    return false
  }

  true
}

// The most of an extra that a flight delivers, read from the offers without the library's help.
pub fn limit_on(flight: Flight, rule: Rule) -> Int {
  fitting = rule.offers.filter(offer => {
    offer.carrier == flight.carrier
      and (offer.airports else [flight.from]).has(flight.from)
      and (offer.flights else [flight.id]).has(flight.id)
  })

  fitting.map(offer => offer.limit else Int.max_value()).max() else 0
}

fn moves_between_journeys(request: Request) -> Bool {
  request.old_itinerary.any(from => request.new_itinerary.any(to => {
    to.id != from.id
      and request.old_itinerary.any(journey => journey.id == to.id)
      and to.flights.any(flight => from.flights.has(flight))
  }))
}

// The cases that come up fewer than ten times in this many histories.
fn rare_cases(
  seeds: Int,
  history: fn(u64) -> List<Request> fails Problem,
  cases: fn(Request) -> List<(Str, Bool)> fails Problem,
) -> List<Text> {
  var counts = Map<Text, Int>()
  for seed in 0..seeds {
    for request in history(u64(seed)) {
      for (name, is_met) in cases(request) { counts.get_or_insert(name, 0) += Int(is_met) }
    }
  }

  counts.filter((_, count) => count < 10).keys()
}

// The cases that the tests of these histories rely on meeting.
fn cases_in(request: Request) -> List<(Str, Bool)> {
  outcome = reroute(request)
  lines = outcome.refunds.flat_map(refund => refund.lines)
  offers = request.rules.values().flat_map(rule => rule.offers)
  kept = outcome.mapping.count(each => each.replaced_by == [each.flight])
  earlier = request.accounts.flat_map(account => account.portions)
  stopovers = request.old_itinerary.map(journey => continuing(request, journey).size)
  cut_short = request.old_itinerary.filter(journey => not dropped(request, journey).is_empty())
  [
    ("several journeys", request.old_itinerary.size > 1),
    ("a flown flight", not request.flown.is_empty()),
    ("a reported use", not request.used.is_empty()),
    ("some flights kept", 0 < kept < outcome.mapping.size),
    ("a flight moved between two old journeys", moves_between_journeys(request)),
    ("a journey continued by one other", stopovers.has(1)),
    ("a journey continued by several", stopovers.any(count => count > 1)),
    ("a journey that stops short", cut_short.any(each => upcoming(request, each.id).size > 0)),
    ("a journey that stopped short", cut_short.any(each => upcoming(request, each.id).size == 0)),
    ("a flight divided", outcome.mapping.any(each => each.replaced_by.size > 1)),
    (
      "a ground transfer",
      flights_of(request.new_itinerary).any(each => each.after_ground_transfer),
    ),
    ("an offer for some airports", offers.any(offer => offer.airports is not none)),
    ("an offer for some flights", offers.any(offer => offer.flights is not none)),
    ("an extra split earlier", earlier.any(portion => portion.held.size > 1)),
    ("a carrier with no offer", lines.any(line => line.reason == :not_offered)),
    ("a limit reached", lines.any(line => line.reason == :over_limit)),
    ("flights combined", lines.any(line => line.reason == :combined)),
    ("a flight dropped", lines.any(line => line.reason == :no_replacement)),
  ]
}

test "each case comes up at least ten times in 200 histories" {
  expect rare_cases(200, seed => requests(seed), cases_in) == []
}

fn trip_cases_in(request: Request) -> List<(Str, Bool)> {
  portions = request.accounts.flat_map(account => account.portions)
  divided = request.old_itinerary.map(each => each.id).filter(id => {
    remembered(request, id) is not none and portions.any(portion => portion.held.has(id))
  })

  days =
    divided.filter_map(id => arriving_trip(request, id)).flat_map(name => days_of(request, name))
  filled = days.filter(id => unflown(request, id).is_empty() and upcoming(request, id).size > 0)
  [
    ("ends elsewhere", divided.any(id => arriving_trip(request, id) is none)),
    ("a day added", filled.any(id => remembered(request, id) is none)),
    ("a day refilled", filled.any(id => remembered(request, id) is not none)),
    ("a day emptied", days.any(id => divided.has(id) and upcoming(request, id).is_empty())),
    (
      "several shares",
      filled.size > 0 and portions.any(each => days.count(id => each.held.has(id)) > 1),
    ),
  ]
}

test "each case of a divided trip with a bag comes up at least ten times in 600 histories" {
  expect rare_cases(600, mixed_requests, trip_cases_in) == []
}

fn substitute_cases_in(request: Request) -> List<(Str, Bool)> {
  outcome = reroute(request)
  lines = outcome.refunds.flat_map(refund => refund.lines)
  shown = outcome.boarding_passes.flat_map(pass => pass.extras)
  earlier = request.accounts.flat_map(account => account.portions)
  later = outcome.accounts.flat_map(account => account.portions)
  cut_short = request.old_itinerary.filter(journey => not dropped(request, journey).is_empty())
  [
    ("for a flight", shown.any(each => each.instead_of is not none and each.per == :flight)),
    ("for a visit", shown.any(each => each.instead_of is not none and each.per == :airport)),
    ("for a journey", shown.any(each => each.instead_of is not none and each.per == :journey)),
    (
      "the second best",
      lines.any(
        line => request.rules[line.extra].substitutes.get(1)?.extra == (line.substitute else "-")
      ),
    ),
    (
      "none with room",
      lines.any(
        line => line.reason == :over_limit and request.rules[line.extra].substitutes.size > 0
      ),
    ),
    (
      "beside the same extra bought as such",
      outcome.boarding_passes.any(
        pass => Set.of(pass.extras.map(each => each.extra)).size < pass.extras.size
      ),
    ),
    ("on an item split earlier", earlier.any(portion => portion.differences.size > 1)),
    (
      "the extra given back",
      later.any(each => each.differences.any((on, _) => not each.substitutes.has(on))),
    ),
    (
      "a difference on a journey that stops short",
      earlier.any(portion => cut_short.any(journey => portion.differences.has(journey.id))),
    ),
  ]
}

test "each case of a substitute comes up at least ten times in 200 histories" {
  expect rare_cases(200, substituting, substitute_cases_in) == []
}

fn decline_cases_in(request: Request) -> List<(Str, Bool)> {
  outcome = reroute(request)
  lines = outcome.refunds.flat_map(refund => refund.lines).filter(line => line.reason == :declined)
  earlier = request.accounts.flat_map(account => account.portions)
  entries = holdings(request.accounts, request.purchases)
  cut_short = request.old_itinerary.filter(journey => {
    not dropped(request, journey).is_empty() and lines.any(line => line.was_on == journey.id)
  })

  [
    ("an item split earlier", lines.size > request.declined.size),
    ("one of several", request.declined.any(entry => entries.count(each => each == entry) > 1)),
    ("the same entry twice", Set.of(request.declined).size < request.declined.size),
    ("beside a use", request.declined.any(entry => request.used.has(entry))),
    ("by a flown flight", request.declined.any(entry => request.flown.has(entry.on))),
    (
      "a substitute",
      lines.any(
        line => earlier.any(each => each.extra == line.extra and each.substitutes.has(line.was_on))
      ),
    ),
    ("a journey that stops short", cut_short.any(each => upcoming(request, each.id).size > 0)),
    ("a journey that stopped short", cut_short.any(each => upcoming(request, each.id).size == 0)),
  ]
}

test "each case of a decline comes up at least ten times in 600 histories" {
  expect rare_cases(600, declining, decline_cases_in) == []
}
