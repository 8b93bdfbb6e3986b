import ./names { Id }

// Why a request was refused. Each is a mistake that could otherwise lead to a wrong refund.
pub type Problem =
  | repeated_id(id: Id)
  | broken_journey(flight: Id)
  | unknown_flown_flight(flight: Id)
  | flown_out_of_order(flight: Id)
  | flown_flight_changed(flight: Id)
  | missing_journey(journey: Id)
  | repeated_purchase(purchase: Id)
  | missing_rule(extra: Id)
  | own_substitute(extra: Id)
  | unknown_substitute(extra: Id, substitute: Id)
  | mismatched_substitute(extra: Id, substitute: Id)
  | repeated_substitute(extra: Id, substitute: Id)
  | unknown_flight(extra: Id, on: Id)
  | unknown_journey(extra: Id, on: Id)
  | split_visit(purchase: Id, extra: Id)
  | nothing_to_use(purchase: Id, extra: Id, on: Id)
  | nothing_to_decline(purchase: Id, extra: Id, on: Id)
  | refund_too_large

pub Problem is Shown {
  fn text(self) -> LogLine {
    match self {
      :repeated_id(id) => "an itinerary has two flights or journeys named {id}"
      :broken_journey(flight) => "flight {flight} doesn't leave from where the one before it lands"
      :unknown_flown_flight(flight) => "flown flight {flight} isn't in the old itinerary"
      :flown_out_of_order(flight) => "flight {flight} is flown, but an earlier one isn't"
      :flown_flight_changed(flight) => "flight {flight} is flown, but the new itinerary changes it"
      :missing_journey(journey) => "the new itinerary has no journey {journey}"
      :repeated_purchase(purchase) => "purchase {purchase} is given twice"
      :missing_rule(extra) => "there's no rule for {extra}"
      :own_substitute(extra) => "the rule for {extra} lists {extra} itself as a substitute"
      :unknown_substitute(extra, substitute) =>
        "the rule for {extra} lists {substitute} as a substitute, which has no rule"
      :mismatched_substitute(extra, substitute) =>
        "the rule for {extra} lists {substitute} as a substitute, which has a different per"
      :repeated_substitute(extra, substitute) =>
        "the rule for {extra} lists {substitute} twice as a substitute"
      :unknown_flight(extra, on) => "{extra} is on {on}, which isn't a flight of the old itinerary"
      :unknown_journey(extra, on) =>
        "{extra} is on {on}, which isn't a journey of the old itinerary"
      :split_visit(purchase, extra) =>
        "purchase {purchase} holds one {extra} on several flights, but it's per airport"
      :nothing_to_use(purchase, extra, on) => "purchase {purchase} has no unused {extra} on {on}"
      :nothing_to_decline(purchase, extra, on) =>
        "purchase {purchase} has no {extra} on {on} that's left to decline"
      :refund_too_large => "the total refund doesn't fit in 63 bits"
    }
  }
}
