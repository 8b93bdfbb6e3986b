// A slow model of a whole rerouting, written from NOTES.md. It calls none of the library. Where the
// library gives out room a portion at a time, this asks of each new flight who gets its room.
import ./accounts { Account }
import ./fates { Reason }
import ./histories { crossing, declining, holdings, limit_on, mixed_requests }
import ./itineraries { Flight, Journey }
import ./money { Cents }
import ./names { Id }
import ./plain_mapping {
  Layout, Pairing, arriving_trip, continuing, days_of, dropped, is_kept, layouts, neighbor, trip_of,
  unflown, upcoming,
}
import ./problems { Problem }
import ./purchases { Purchase }
import ./reports { Use }
import ./rerouting { Outcome, Request, reroute }
import ./rules { Rule, Rules, Substitute }

// One item that was bought, and what has become of it.
data Ticket {
  purchase: Text,
  extra: Text,
  cents: Int,
  used: Int,
  refunded: Int,
  held: Map<Id, Cents>,
  substitutes: Map<Id, Substitute> = Map(),
  differences: Map<Id, Cents> = Map(),
  is_pooled: Bool = false,
}

// A ticket's position, and an old flight or journey that it's still waiting for.
data Wish {
  ticket: Int,
  extra: Text,
  on: Text,
  cents: Int,
  difference: Int,
  part: Int = 0,
  is_free: Bool = false,
}

// A share of a wish, which gets a `place` or else is a `miss`. With a substitute it has both.
data Piece { share: Wish, place: Text? = none, miss: Miss? = none, substitute: Substitute? = none }

// A new flight or journey, and the `most` items of an extra that it may get.
data Place { id: Text, flights: List<Flight>, most: Int }

// A share of a wish that found no room in any of these places.
data Miss {
  share: Wish,
  places: List<Place>,
  reason: Reason,
  flight: Text,
  is_moving: Bool = false,
}

// All that an outcome says. The order of its lines and passes is left to the example tests.
data Answer {
  mapping: List<(Text, List<Text>)> = [],
  tickets: List<Ticket> = [],
  lines: List<Text> = [],
  shown: List<Text> = [],
  refund_cents: Int = 0,
  trips: List<Map<Id, Id>> = [],  // As each account records them.
  misses: List<Miss> = [],        // Those that are still to be substituted or refunded.
  pieces: List<Piece> = [],       // Those whose cents are still to be worked out.
}

// No ticket is left for this entry to decline.
data Unmatched { entry: Use }

// Hands out the odd cents one at a time.
fn divide(total: Int, weights: [Int]) -> List<Int> {
  if total == 0 { return weights.map(_ => 0) }

  whole = weights.sum()
  var shares = weights.map(weight => total * weight / whole)
  while shares.sum() < total {
    losses = List.filled_by(shares.size, at => total * weights[at] - shares[at] * whole)
    shares[losses.find(losses.max() else 0) else panic("there's a share")] += 1
  }

  shares
}

fn Wish.divided(self, weights: [Int]) -> List<Wish> {
  prices = divide(@cents + @difference, weights)
  differences = divide(@difference, prices)
  List.filled_by(weights.size, at => {
    Wish {
      ..self,
      cents: prices[at] - differences[at],
      difference: differences[at],
      part: at,
      is_free: weights[at] == 0,
    }
  })
}

fn tickets_in(accounts: [Account]) -> List<Ticket> {
  accounts.flat_map(account => account.portions.map(portion => Ticket {
    purchase: account.purchase,
    extra: portion.extra,
    cents: portion.cents,
    used: portion.used_cents,
    refunded: portion.refunded_cents,
    held: portion.held,
    substitutes: portion.substitutes,
    differences: portion.differences,
    is_pooled: portion.is_pooled,
  }))
}

fn tickets_for(purchase: Purchase) -> List<Ticket> {
  is_priced = purchase.items.any(item => item.list_cents > 0)
  prices = divide(purchase.paid_cents, purchase.items.map(item => if is_priced {
    item.list_cents
  } else {
    1
  }))

  List.filled_by(prices.size, at => {
    (item, cents) = (purchase.items[at], prices[at])
    held = Map<Id, Cents>.of_pairs([(item.on, cents)])
    Ticket { purchase: purchase.id, extra: item.extra, cents, used: 0, refunded: 0, held }
  })
}

fn Answer.keep(edit self, share: Wish, place: Str) {
  @tickets[share.ticket].held[place] = 0
  @pieces.push(Piece { share, place })
}

fn Answer.refund(
  edit self,
  wish: Wish,
  cents: Int,
  reason: Reason,
  flight: Str = "-",
  substitute: Str = "-",
) {
  @tickets[wish.ticket].refunded += cents
  @refund_cents += cents
  purchase = @tickets[wish.ticket].purchase
  @lines.push("{purchase} {wish.extra} {wish.on} {cents} {reason.name} {flight} {substitute}")
}

fn why_full(limit: Int, most: Int) -> Reason {
  if limit == 0 { :not_offered } else if most <= limit { :combined } else { :over_limit }
}

// The most of these wishes that are on one old flight.
fn most_together(wishes: [Wish]) -> Int {
  wishes.map(wish => wishes.count(other => other.on == wish.on)).max() else 0
}

fn Wish.pairing(self, layout: Layout) -> Pairing {
  layout.first_where(each => each.flight.id == @on) else panic("it's on an old flight")
}

fn Answer.per_flight(edit self, wishes: [Wish], layout: Layout, rule: Rule) {
  for wish in wishes {
    flights = wish.pairing(layout).replaced_by
    if flights.is_empty() {
      @refund(wish, wish.cents, :no_replacement)
      continue
    }

    for at, share in wish.divided(flights.map(flight => flight.minutes)) {
      flight = flights[at]
      rivals = wishes.filter(each => each.pairing(layout).replaced_by.has(flight))
      queue = Set.of(rivals.map(each => each.ticket)).keys()
      (limit, most) = (limit_on(flight, rule), most_together(rivals))
      if queue.first_items(min(limit, most)).has(wish.ticket) {
        @keep(share, flight.id)
      } else {
        place = Place { id: flight.id, flights: [flight], most }
        @misses.push(Miss {
          share,
          places: [place],
          reason: why_full(limit, most),
          flight: flight.id,
        })
      }
    }
  }
}

fn Wish.is_moving(self, layout: Layout) -> Bool {
  pairing = @pairing(layout)
  pairing.visit_before.first()?.from != pairing.flight.from
}

fn Answer.per_airport(edit self, wishes: [Wish], layout: Layout, rule: Rule) {
  var seats = List<Flight>()  // A flight is here once for each visit that it has room for.
  var reasons = Map<Text, Reason>(), places = Map<Text, Place>()
  for flight in layout.flat_map(pairing => pairing.visit_before) {
    rivals = wishes.filter(each => each.pairing(layout).visit_before.has(flight))
    (limit, most) = (limit_on(flight, rule), most_together(rivals))
    if not seats.has(flight) { seats.grow_by(min(limit, most), flight) }
    reasons[flight.id] = why_full(limit, most)
    places[flight.id] = Place { id: flight.id, flights: [flight], most }
  }

  for wish in wishes.sorted_by(each => each.is_moving(layout)) {
    choices = wish.pairing(layout).visit_before
    if choices.filter_map(flight => seats.find(flight)).first() is some(at) {
      @keep(wish, seats.remove(at).id)
    } else if choices.first() is some(flight) {
      @misses.push(Miss {
        share: wish,
        places: choices.map(each => places[each.id]),
        reason: reasons[flight.id],
        flight: flight.id,
        is_moving: wish.is_moving(layout),
      })
    } else {
      @refund(wish, wish.cents, :no_replacement)
    }
  }
}

fn old_journey(request: Request, id: Str) -> Journey {
  request.old_itinerary.first_where(each => each.id == id) else panic("it's an old journey")
}

// The other days of a trip that a share goes on. With `is_paid`, just those that divide its price.
fn other_days(request: Request, on: Str, days: [Id], is_paid: Bool) -> List<Id> {
  had_flights = days.filter(id => not unflown(request, id).is_empty())
  have_flights = days.filter(id => not upcoming(request, id).is_empty())
  have_flights.filter(id => {
    (not have_flights.has(on) and neighbor(request, days, on, have_flights) == id)
      or (not had_flights.has(id)
        and (not is_paid or neighbor(request, days, id, had_flights) == on))
  })
}

// The journeys that an extra for this old one goes to. Those that were added come last.
fn journeys_after(request: Request, on: Str, is_paid: Bool = false) -> List<Id> {
  was = old_journey(request, on)
  route = [was.id]
    + if arriving_trip(request, on) is some(name) {
      other_days(request, on, days_of(request, name), is_paid)
    } else {
      continuing(request, was)
    }

  ids = Set.of((request.old_itinerary + request.new_itinerary).map(journey => journey.id)).keys()
  ids.filter(id => {
    upcoming(request, id)
      .any(flight => route.has(id) or was.flights.any(each => is_kept(each, flight)))
  })
}

fn Answer.per_journey(edit self, wishes: [Wish], request: Request, rule: Rule) {
  for wish in wishes {
    was = old_journey(request, wish.on)
    lost_time = dropped(request, was).sum(flight => flight.minutes)
    times = [was.flights.sum(flight => flight.minutes) - lost_time, lost_time]
    rest = Wish {
      ..wish,
      cents: divide(wish.cents, times)[0],
      difference: divide(wish.difference, times)[0],
    }

    if lost_time > 0 { @refund(wish, wish.cents - rest.cents, :no_replacement) }

    journeys = journeys_after(request, wish.on)
    if journeys.is_empty() {
      if lost_time > 0 {
        @tickets[wish.ticket].used += rest.cents
      } else {
        @refund(wish, wish.cents, :no_replacement)
      }

      continue
    }

    paying = journeys_after(request, wish.on, is_paid: true)
    for at, share in rest.divided(journeys.map(id => Int(paying.has(id)))) {
      rivals = wishes.filter(each => journeys_after(request, each.on).has(journeys[at]))
      queue = Set.of(rivals.map(each => each.ticket)).keys()
      most = most_together(rivals)
      flights = upcoming(request, journeys[at])
      strictest =
        flights.min_by(each => min(limit_on(each, rule), most)) else panic("it has flights")
      limit = limit_on(strictest, rule)
      if queue.first_items(min(limit, most)).has(wish.ticket) {
        @keep(share, journeys[at])
      } else {
        place = Place { id: journeys[at], flights, most }
        @misses.push(Miss {
          share,
          places: [place],
          reason: why_full(limit, most),
          flight: strictest.id,
        })
      }
    }
  }
}

// The extra that a ticket gets on a new flight or journey, if any.
fn Ticket.gets(self, place: Str) -> Text? {
  if @held.has(place) { @substitutes.get(place)?.extra else @extra } else { none }
}

// The ticket's own shares aren't counted, since they and this one are one item.
fn Answer.has_room(self, share: Wish, place: Place, substitute: Str, rules: Rules) -> Bool {
  others = @tickets[..share.ticket] + @tickets[share.ticket + 1..]
  given = others.count(ticket => ticket.gets(place.id) == substitute)
  others.count(ticket => ticket.extra == share.extra and ticket.held.has(place.id)) < place.most
    and place.flights.all(flight => given < limit_on(flight, rules[substitute]))
}

fn Answer.substitute(edit self, miss: Miss, rules: Rules) {
  share = miss.share
  for substitute in rules[share.extra].substitutes {
    place =
      miss.places.first_where(each => @has_room(share, each, substitute.extra, rules)) else continue
    @tickets[share.ticket].held[place.id] = 0
    @tickets[share.ticket].substitutes[place.id] = substitute
    @pieces.push(Piece { share, place: place.id, miss, substitute })
    return
  }

  @pieces.push(Piece { share, miss })
}

// The difference that a full price needs, with this substitute or none.
fn needed(price: Int, substitute: Substitute?) -> Int {
  price - price * (substitute?.percent else 100) / 100
}

// Works out the cents of one wish's pieces, and returns the new differences that they need.
fn Answer.pay(edit self, pieces: [Piece]) -> List<(Piece, Int)> {
  var wanted = List<(Piece, Int)>()
  gaps = pieces.map(each => {
    needed(each.share.cents + each.share.difference, each.substitute) - each.share.difference
  })

  (lacks, spares) = (gaps.map(gap => max(gap, 0)), gaps.map(gap => max(-gap, 0)))
  moved = min(lacks.sum(), spares.sum())
  for at, Piece { share, place, miss, substitute } in pieces {
    (gained, lost) = (divide(moved, lacks)[at], divide(moved, spares)[at])
    cents = share.cents + lost - gained
    back = if place is none { cents } else { lacks[at] - gained }
    if place is some(id) {
      edit ticket = @tickets[share.ticket]
      ticket.held[id] += cents - back
      difference = share.difference + gained - lost + back
      if difference > 0 { ticket.differences.get_or_insert(id, 0) += difference }
    }

    if substitute is not none {
      wanted.push((pieces[at], back))
    } else if miss is some(why) and not share.is_free {
      @refund(share, back, why.reason, why.flight)
    }
  }

  wanted
}

// Has the first of these places with a difference to spare hold up to `most` of it.
fn Ticket.find_spare(edit self, places: [Text], most: Int) -> Int {
  for place in places {
    difference = @differences.get(place) else 0
    cents = min(most, difference - needed(@held[place] + difference, @substitutes.get(place)))
    if cents == 0 { continue }

    @held[place] += cents
    @differences[place] -= cents
    @differences.retain((_, left) => left > 0)
    return cents
  }

  0
}

// Works out the cents of all of a ticket's pieces. `wishes` is its own.
fn Answer.pay_ticket(edit self, ticket: Int, wishes: [Wish]) {
  pieces =
    @pieces.filter(piece => piece.share.ticket == ticket).sorted_by(piece => piece.share.part)
  by_wish = wishes.map(wish => pieces.filter(piece => piece.share.on == wish.on))
  places = by_wish.flat_map(own => own.filter_map(piece => piece.place))
  for (piece, cents) in by_wish.flat_map(own => @pay(own)) {
    var back = cents
    while @tickets[ticket].is_pooled {
      found = @tickets[ticket].find_spare(places, back)
      if found == 0 { break }
      back -= found
    }

    if back > 0 and piece.miss is some(why) and piece.substitute is some(given) {
      @refund(piece.share, back, :substituted, why.flight, given.extra)
    }
  }

  for at, wish in wishes {
    is_divided = by_wish[at].count(piece => not piece.share.is_free) > 1
    if wish.difference > 0 and is_divided { @tickets[ticket].is_pooled = true }
  }
}

fn is_over(request: Request, on: Str) -> Bool {
  request.flown.has(on) or request.old_itinerary.any(journey => {
    journey.id == on
      and journey.flights.all(flight => request.flown.has(flight.id))
      and upcoming(request, on).is_empty()
  })
}

// Takes all that's held off the tickets, and returns what's not used up, cheapest first.
fn Answer.wishes(edit self, request: Request) -> List<Wish> {
  var found = List<Wish>(), reports = copy request.used
  for at in List.filled_by(@tickets.size, at => at).sorted_by(at => @tickets[at].cents) {
    edit ticket = @tickets[at]
    differences = replace(edit ticket.differences, Map())
    ticket.substitutes.clear()
    for on, cents in replace(edit ticket.held, Map()) {
      report = reports.find_where(
        use => (use.purchase, use.extra, use.on) == (ticket.purchase, ticket.extra, on)
      )
      if report is some(position) { _ = reports.remove(position) }
      if report is not none or is_over(request, on) {
        ticket.used += cents
      } else {
        found.push(Wish {
          ticket: at,
          extra: ticket.extra,
          on,
          cents,
          difference: differences.get(on) else 0,
        })
      }
    }
  }

  found
}

// Refunds the declined tickets' wishes, and returns the others. `tickets` is as they were held.
fn Answer.decline(
  edit self,
  take wishes: List<Wish>,
  tickets: [Ticket],
  request: Request,
) -> List<Wish> {
  for entry in request.declined {
    matching = wishes.map(wish => wish.ticket).filter(at => {
      (tickets[at].purchase, tickets[at].extra) == (entry.purchase, entry.extra)
        and tickets[at].held.has(entry.on)
    })

    dearest = matching.max_by(at => (tickets[at].cents, at)) else fail Unmatched { entry }
    for wish in wishes.filter(each => each.ticket == dearest) {
      var used = 0
      if request.rules[wish.extra].per == :journey and journeys_after(request, wish.on).is_empty() {
        was = old_journey(request, wish.on)
        lost_time = dropped(request, was).sum(flight => flight.minutes)
        times = [was.flights.sum(flight => flight.minutes) - lost_time, lost_time]
        if lost_time > 0 { used = divide(wish.cents, times)[0] }
      }

      @tickets[dearest].used += used
      @refund(wish, wish.cents - used, :declined)
    }

    wishes.retain(wish => wish.ticket != dearest)
  }

  wishes
}

fn predict(request: Request, layout: Layout) -> Answer {
  tickets = tickets_in(request.accounts) + request.purchases.flat_map(tickets_for)
  var answer = Answer {
    mapping: layout.map(each => (each.flight.id, each.replaced_by.map(flight => flight.id))),
    tickets,
  }

  var trips = Map<Id, Id>()
  for id in (request.old_itinerary + request.new_itinerary).map(journey => journey.id)
      + request.accounts.flat_map(account => account.trips.keys()) {
    if trip_of(request, id) is some(name) { trips[id] = name }
  }

  answer.trips.grow_by(request.accounts.size + request.purchases.size, trips)
  unused = answer.wishes(request)
  all_wishes = answer.decline(unused, tickets, request)
  for extra, rule in request.rules {
    wishes = all_wishes.filter(wish => wish.extra == extra)
    match rule.per {
      :flight => answer.per_flight(wishes, layout, rule)
      :airport => answer.per_airport(wishes, layout, rule)
      :journey => answer.per_journey(wishes, request, rule)
    }
  }

  in_turn = replace(edit answer.misses, [])
    .sorted_by(miss => (miss.is_moving, answer.tickets[miss.share.ticket].cents, miss.share.ticket))
  for miss in in_turn { answer.substitute(miss, request.rules) }

  for at in 0..tickets.size {
    answer.pay_ticket(at, all_wishes.filter(wish => wish.ticket == at))
  }

  answer.pieces.clear()

  for extra, rule in request.rules {
    for journey in request.new_itinerary {
      for flight in upcoming(request, journey.id) {
        on = if rule.per == :journey { journey.id } else { flight.id }
        given = answer.tickets.filter(ticket => ticket.gets(on) == extra)
        for bought, alike in given.group_by(ticket => ticket.extra) {
          instead_of = if bought == extra { "-" } else { bought }
          route = "{flight.id} {flight.carrier} {flight.from} {flight.to}"
          answer.shown.push("{route} {alike.size} {extra} {rule.per.name} {instead_of}")
        }
      }
    }
  }

  Answer { ..answer, lines: answer.lines.sorted(), shown: answer.shown.sorted() }
}

fn Answer.of(outcome: Outcome) -> Answer {
  lines = outcome.refunds.flat_map(refund => refund.lines.map(line => {
    why = "{line.reason.name} {line.flight else "-"} {line.substitute else "-"}"
    "{refund.purchase} {line.extra} {line.was_on} {line.cents} {why}"
  }))

  shown = outcome.boarding_passes.flat_map(pass => pass.extras.map(each => {
    route = "{pass.flight} {pass.carrier} {pass.from} {pass.to}"
    "{route} {each.count} {each.extra} {each.per.name} {each.instead_of else "-"}"
  }))

  Answer {
    mapping: outcome.mapping.map(each => (each.flight, each.replaced_by)),
    tickets: tickets_in(outcome.accounts),
    lines: lines.sorted(),
    shown: shown.sorted(),
    refund_cents: outcome.refund_cents,
    trips: outcome.accounts.map(account => account.trips),
  }
}

fn check(request: Request) {
  found = Answer.of(reroute(request))
  allowed = layouts(request).map(layout => predict(request, layout))
  expect found == (allowed.first_where(answer => answer == found) else allowed[0])
}

test "every rerouting of a generated history comes out as the plain model says" (seed: u64) {
  for request in mixed_requests(seed) { check(request) }
}

test "where two routes cross, lounge visits go where the plain model says" (seed: u64) {
  check(crossing(seed))
  check(crossing(seed, has_substitutes: true))
}

test "declines come out as the plain model says" (seed: u64) {
  for request in declining(seed) { check(request) }
}

test "one more decline is refused just when the plain model has nothing left for it" (
  seed: u64,
  choice: Size,
) {
  for drawn in declining(seed) {
    entries = holdings(drawn.accounts, drawn.purchases) + drawn.used + drawn.declined
    if entries.is_empty() { continue }

    request = Request { ..drawn, declined: drawn.declined + [entries[choice % entries.size]] }
    _ = predict(request, layouts(request)[0]) catch Unmatched(unmatched) {
      Use { purchase, extra, on } = unmatched.entry
      expect reroute(request) fails Problem.nothing_to_decline(purchase, extra, on)
      continue
    }

    check(request)
  }
}
