// Where each extra applies, and who can honor it.
import json { Json }
import ./itineraries { Flight }
import ./money { Percent }
import ./names { Code, Id }
import ./problems { Problem }

// What one purchased portion is good for. An airport is the one that its flight leaves from.
pub type Scope = flight | airport | journey

// A carrier honors the extra, on the flights that meet every condition that's given.
pub data Offer {
  carrier: Code,
  airports: List<Code>? = none,  // Only when leaving from one of these.
  flights: List<Id>? = none,     // Only on one of these.
  limit: Size? = none,           // The most that one passenger may have on a flight.
}

// Another extra that may be given instead, and how much of the price it's worth.
pub data Substitute { extra: Id, percent: Percent }

pub Substitute is Json

pub data Rule {
  per: Scope,
  offers: List<Offer>,
  substitutes: List<Substitute> = [],  // The best comes first.
}

pub Rule is Json

// The rule for each extra.
pub type Rules = Map<Id, Rule>

// Whether each substitute has a rule, with the same `per` as the extra that it stands in for.
pub spec fn are_alike(rules: Rules) -> Bool {
  every _, rule in rules {
    every each in rule.substitutes { rules.get(each.extra)?.per == rule.per }
  }
}

// Checks every rule, even one for an extra that this passenger didn't buy.
pub fn check_substitutes(rules: Rules) {
  claim if succeeds { are_alike(rules) }

  for extra, rule in rules {
    var seen = Set<Id>()
    for substitute in rule.substitutes {
      other = substitute.extra
      if other == extra { fail Problem.own_substitute(extra) }
      its_rule = rules.get(other) else fail Problem.unknown_substitute(extra, other)
      if its_rule.per != rule.per { fail Problem.mismatched_substitute(extra, other) }
      if not seen.add(other) { fail Problem.repeated_substitute(extra, other) }
    }
  }
}

// Whether the passenger may have `count` of this extra on the flight.
pub spec fn allows(rule: Rule, flight: Flight, count: Int) -> Bool {
  any offer in rule.offers {
    offer.carrier == flight.carrier
      and (if offer.airports is some(airports) { airports.has(flight.from) })
      and (if offer.flights is some(ids) { ids.has(flight.id) })
      and (if offer.limit is some(limit) { count <= limit })
  }
}

pub fn Rule.honors(self, flight: Flight, count: Int) -> Bool {
  claim result == allows(self, flight, count)

  @offers.any(offer => offer.covers(flight) and (offer.limit is not some(limit) or count <= limit))
}

fn Offer.covers(self, flight: Flight) -> Bool {
  if @airports is some(airports) and not airports.has(flight.from) { return false }
  if @flights is some(ids) and not ids.has(flight.id) { return false }
  @carrier == flight.carrier
}
