// A slow model of a whole rerouting, written from NOTES.md. It calls none of the library. Where the
// library gives out room a portion at a time, this asks of each new flight who gets its room.
import ./accounts { Account, Purchase }
import ./fates { Reason }
import ./histories { crossing, limit_on, requests }
import ./itineraries { Flight, Journey }
import ./money { Cents }
import ./names { Id }
import ./plain_mapping { Layout, Pairing, continuing, dropped, is_kept, layouts, upcoming }
import ./rerouting { Outcome, Request, reroute }
import ./rules { Rule }

// One item that was bought, and what has become of it.
data Ticket {
  purchase: Text,
  extra: Text,
  cents: Int,
  used: Int,
  refunded: Int,
  held: Map<Id, Cents>,
}

// A ticket's position, and an old flight or journey that it's still waiting for.
data Wish { ticket: Int, extra: Text, on: Text, cents: Int }

// All that an outcome says. The order of its lines and passes is left to the example tests.
data Answer {
  mapping: List<(Text, List<Text>)> = [],
  tickets: List<Ticket> = [],
  lines: List<Text> = [],
  shown: List<Text> = [],
  refund_cents: Int = 0,
}

// Hands out the odd cents one at a time.
fn divide(total: Int, weights: [Int]) -> List<Int> {
  whole = weights.sum()
  var shares = weights.map(weight => total * weight / whole)
  while shares.sum() < total {
    losses = List.filled_by(shares.size, at => total * weights[at] - shares[at] * whole)
    shares[losses.find(losses.max() else 0) else panic("there's a share")] += 1
  }

  shares
}

fn tickets_in(accounts: [Account]) -> List<Ticket> {
  accounts.flat_map(account => account.portions.map(portion => Ticket {
    purchase: account.purchase,
    extra: portion.extra,
    cents: portion.cents,
    used: portion.used_cents,
    refunded: portion.refunded_cents,
    held: portion.held,
  }))
}

fn tickets_for(purchase: Purchase) -> List<Ticket> {
  is_priced = purchase.items.any(item => item.list_cents > 0)
  prices = divide(purchase.paid_cents, purchase.items.map(item => if is_priced {
    item.list_cents
  } else {
    1
  }))

  List.filled_by(prices.size, at => {
    (item, cents) = (purchase.items[at], prices[at])
    held = Map<Id, Cents>.of_pairs([(item.on, cents)])
    Ticket { purchase: purchase.id, extra: item.extra, cents, used: 0, refunded: 0, held }
  })
}

fn Answer.keep(edit self, wish: Wish, place: Str, cents: Int) {
  @tickets[wish.ticket].held.get_or_insert(place, 0) += cents
}

fn Answer.refund(edit self, wish: Wish, cents: Int, reason: Reason, flight: Str = "-") {
  @tickets[wish.ticket].refunded += cents
  @refund_cents += cents
  @lines.push(
    "{@tickets[wish.ticket].purchase} {wish.extra} {wish.on} {cents} {reason.name} {flight}"
  )
}

fn why_full(limit: Int, most: Int) -> Reason {
  if limit == 0 { :not_offered } else if most <= limit { :combined } else { :over_limit }
}

// The most of these wishes that are on one old flight.
fn most_together(wishes: [Wish]) -> Int {
  wishes.map(wish => wishes.count(other => other.on == wish.on)).max() else 0
}

fn Wish.pairing(self, layout: Layout) -> Pairing {
  layout.first_where(each => each.flight.id == @on) else panic("it's on an old flight")
}

fn Answer.per_flight(edit self, wishes: [Wish], layout: Layout, rule: Rule) {
  for wish in wishes {
    flights = wish.pairing(layout).replaced_by
    if flights.is_empty() {
      @refund(wish, wish.cents, :no_replacement)
      continue
    }

    for at, cents in divide(wish.cents, flights.map(flight => flight.minutes)) {
      flight = flights[at]
      rivals = wishes.filter(each => each.pairing(layout).replaced_by.has(flight))
      queue = Set.of(rivals.map(each => each.ticket)).keys()
      (limit, most) = (limit_on(flight, rule), most_together(rivals))
      if queue.first_items(min(limit, most)).has(wish.ticket) {
        @keep(wish, flight.id, cents)
      } else {
        @refund(wish, cents, why_full(limit, most), flight.id)
      }
    }
  }
}

fn Answer.per_airport(edit self, wishes: [Wish], layout: Layout, rule: Rule) {
  var seats = List<Flight>()  // A flight is here once for each visit that it has room for.
  var reasons = Map<Text, Reason>()
  for flight in layout.flat_map(pairing => pairing.visit_before) {
    rivals = wishes.filter(each => each.pairing(layout).visit_before.has(flight))
    (limit, most) = (limit_on(flight, rule), most_together(rivals))
    if not seats.has(flight) { seats.grow_by(min(limit, most), flight) }
    reasons[flight.id] = why_full(limit, most)
  }

  staying_first = wishes.sorted_by(wish => {
    pairing = wish.pairing(layout)
    pairing.visit_before.first()?.from != pairing.flight.from
  })

  for wish in staying_first {
    choices = wish.pairing(layout).visit_before
    if choices.filter_map(flight => seats.find(flight)).first() is some(at) {
      @keep(wish, seats.remove(at).id, wish.cents)
    } else if choices.first() is some(flight) {
      @refund(wish, wish.cents, reasons[flight.id], flight.id)
    } else {
      @refund(wish, wish.cents, :no_replacement)
    }
  }
}

fn old_journey(request: Request, id: Str) -> Journey {
  request.old_itinerary.first_where(each => each.id == id) else panic("it's an old journey")
}

// The journeys that an extra for this old one goes to. Those that were added come last.
fn journeys_after(request: Request, on: Str) -> List<Id> {
  was = old_journey(request, on)
  route = [was.id] + continuing(request, was)
  ids = Set.of((request.old_itinerary + request.new_itinerary).map(journey => journey.id)).keys()
  ids.filter(id => {
    upcoming(request, id)
      .any(flight => route.has(id) or was.flights.any(each => is_kept(each, flight)))
  })
}

fn Answer.per_journey(edit self, wishes: [Wish], request: Request, rule: Rule) {
  for wish in wishes {
    was = old_journey(request, wish.on)
    lost_time = dropped(request, was).sum(flight => flight.minutes)
    shares = divide(wish.cents, [was.flights.sum(flight => flight.minutes) - lost_time, lost_time])
    if lost_time > 0 { @refund(wish, shares[1], :no_replacement) }

    journeys = journeys_after(request, wish.on)
    if journeys.is_empty() {
      if lost_time > 0 {
        @tickets[wish.ticket].used += shares[0]
      } else {
        @refund(wish, wish.cents, :no_replacement)
      }

      continue
    }

    for at, cents in divide(shares[0], journeys.map(_ => 1)) {
      rivals = wishes.filter(each => journeys_after(request, each.on).has(journeys[at]))
      queue = Set.of(rivals.map(each => each.ticket)).keys()
      most = most_together(rivals)
      flights = upcoming(request, journeys[at])
      strictest =
        flights.min_by(each => min(limit_on(each, rule), most)) else panic("it has flights")
      limit = limit_on(strictest, rule)
      if queue.first_items(min(limit, most)).has(wish.ticket) {
        @keep(wish, journeys[at], cents)
      } else {
        @refund(wish, cents, why_full(limit, most), strictest.id)
      }
    }
  }
}

fn is_over(request: Request, on: Str) -> Bool {
  request.flown.has(on) or request.old_itinerary.any(journey => {
    journey.id == on
      and journey.flights.all(flight => request.flown.has(flight.id))
      and upcoming(request, on).is_empty()
  })
}

// Takes all that's held off the tickets, and returns what's not used up, cheapest first.
fn Answer.wishes(edit self, request: Request) -> List<Wish> {
  var found = List<Wish>(), reports = copy request.used
  for at in List.filled_by(@tickets.size, at => at).sorted_by(at => @tickets[at].cents) {
    edit ticket = @tickets[at]
    for on, cents in replace(edit ticket.held, Map()) {
      report = reports.find_where(
        use => (use.purchase, use.extra, use.on) == (ticket.purchase, ticket.extra, on)
      )
      if report is some(position) { _ = reports.remove(position) }
      if report is not none or is_over(request, on) {
        ticket.used += cents
      } else {
        found.push(Wish { ticket: at, extra: ticket.extra, on, cents })
      }
    }
  }

  found
}

fn predict(request: Request, layout: Layout) -> Answer {
  var answer = Answer {
    mapping: layout.map(each => (each.flight.id, each.replaced_by.map(flight => flight.id))),
    tickets: tickets_in(request.accounts) + request.purchases.flat_map(tickets_for),
  }

  all_wishes = answer.wishes(request)
  for extra, rule in request.rules {
    wishes = all_wishes.filter(wish => wish.extra == extra)
    match rule.per {
      :flight => answer.per_flight(wishes, layout, rule)
      :airport => answer.per_airport(wishes, layout, rule)
      :journey => answer.per_journey(wishes, request, rule)
    }

    for journey in request.new_itinerary {
      for flight in upcoming(request, journey.id) {
        on = if rule.per == :journey { journey.id } else { flight.id }
        count = answer.tickets.count(ticket => ticket.extra == extra and ticket.held.has(on))
        if count > 0 {
          answer.shown.push(
            "{flight.id} {flight.carrier} {flight.from} {flight.to} {count} {extra} {rule.per.name}"
          )
        }
      }
    }
  }

  Answer { ..answer, lines: answer.lines.sorted(), shown: answer.shown.sorted() }
}

fn Answer.of(outcome: Outcome) -> Answer {
  lines = outcome.refunds.flat_map(refund => refund.lines.map(line => {
    "{refund.purchase} {line.extra} {line.was_on} {line.cents} {line.reason.name} {line.flight else "-"}"
  }))

  shown = outcome.boarding_passes.flat_map(pass => pass.extras.map(each => {
    "{pass.flight} {pass.carrier} {pass.from} {pass.to} {each.count} {each.extra} {each.per.name}"
  }))

  Answer {
    mapping: outcome.mapping.map(each => (each.flight, each.replaced_by)),
    tickets: tickets_in(outcome.accounts),
    lines: lines.sorted(),
    shown: shown.sorted(),
    refund_cents: outcome.refund_cents,
  }
}

fn check(request: Request) {
  found = Answer.of(reroute(request))
  allowed = layouts(request).map(layout => predict(request, layout))
  expect found == (allowed.first_where(answer => answer == found) else allowed[0])
}

test "every rerouting of a generated history comes out as the plain model says" (seed: u64) {
  for request in requests(seed) { check(request) }
}

test "where two routes cross, lounge visits go where the plain model says" (seed: u64) {
  check(crossing(seed))
}
