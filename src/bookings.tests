// How the examples build a booking, follow it through several reroutings and read the outcome.
import ./itineraries { Journey }
import ./money { Cents }
import ./names { Id }
import ./purchases { Item, Purchase }
import ./rerouting { Request, reroute }
import ./rules { Offer, Rule, Rules, Scope, Substitute }
import ./samples { flights }
import ./summary

// An offer is a carrier and any limit, such as "BA1".
pub fn rule(per: Scope, offers: Str, substitutes: List<(Id, Int)> = []) -> Rule {
  Rule {
    per,
    offers: offers.words().map(word => Offer { carrier: word[..2], limit: word[2..].to_int() }),
    substitutes: substitutes.map(((extra, percent)) => Substitute { extra, percent }),
  }
}

// IB offers nothing.
pub const usual_rules: Rules = Map.of_pairs([
  ("legroom", rule(:flight, "AA", [("preferred", 60)])),
  ("preferred", rule(:flight, "BA")),
  ("bag32", rule(:journey, "AA BA1", [("bag23", 70)])),
  ("bag23", rule(:journey, "AA BA")),
  ("lounge", rule(:airport, "AA", [("club", 100)])),
  ("club", rule(:airport, "BA")),
  ("meal", rule(:flight, "AA BA1")),
  ("bag", rule(:journey, "AA BA1")),
])

// Reads journeys such as "AA2 JFK-LHR 420; day2: AA3 LHR-FCO 140". One with no name is "out".
// There's a ground transfer wherever two flights don't meet.
pub fn itinerary(text: Str) -> List<Journey> {
  text.split(';').map(words => {
    (first, rest) = words.cut(':')
    var listed = flights(rest else first)
    for at in 1..listed.size {
      listed[at].after_ground_transfer = listed[at - 1].to != listed[at].from
    }

    Journey { id: if rest is none { "out" } else { first.trim() }, flights: listed }
  })
}

// Each is an extra, the flight or journey that it's on, and its price.
pub type Extras = List<(Id, Id, Cents)>

// Adds a purchase for each extra. A booking's purchases are named p0, p1 and so on.
pub fn buying(take request: Request, bought: Extras) -> Request {
  for (extra, on, cents) in bought {
    id = "p{request.accounts.size + request.purchases.size}"
    items: List<Item> = [Item { extra, on, list_cents: cents }]
    request.purchases.push(Purchase { id, paid_cents: cents, items })
  }

  request
}

// Adds one purchase, named p, of extras that have these list prices.
pub fn buying_package(take request: Request, paid_cents: Cents, listed: Extras) -> Request {
  items = listed.map(((extra, on, list_cents)) => Item { extra, on, list_cents })
  request.purchases.push(Purchase { id: "p", paid_cents, items })
  request
}

pub fn booking(
  before: Str,
  after: Str,
  bought: Extras = [],
  rules: Rules = usual_rules,
) -> Request {
  request = Request { old_itinerary: itinerary(before), new_itinerary: itinerary(after), rules }
  buying(request, bought)
}

// Reroutes the passenger again, from where `first` left them.
pub fn then(first: Request, after: Str, flown: List<Id> = []) -> Request {
  Request {
    old_itinerary: first.new_itinerary,
    new_itinerary: itinerary(after),
    flown,
    rules: first.rules,
    accounts: reroute(first).accounts,
  }
}

// The passes as the summary prints them.
pub fn passes(request: Request) -> List<Text> {
  outcome = reroute(request)
  printed = summary.of(outcome)
  printed.lines()[1..1 + outcome.boarding_passes.size].map(line => copy line.trim())
}

pub fn refund(request: Request) -> Cents { reroute(request).refund_cents }

// Each line's cents, reason, old flight or journey, and new flight, and then any substitute.
pub fn lines(request: Request) -> List<Text> {
  reroute(request).refunds.flat_map(refund => refund.lines).map(line => {
    given = if line.substitute is some(extra) { " {extra}" } else { "" }
    "{line.cents} {line.reason.name} {line.was_on} {line.flight else "-"}{given}"
  })
}

// What's still held of one extra, or of them all.
pub fn held(request: Request, extra: Str? = none) -> List<Text> {
  reroute(request).accounts
    .flat_map(account => account.portions)
    .filter(portion => portion.extra == (extra else portion.extra))
    .flat_map(portion => portion.held.map((on, cents) => "{cents} on {on}"))
}
