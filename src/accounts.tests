import ./fates { Division, Fate, Obstacle, Part }

fn package(paid_cents: Cents, list_prices: [Cents]) -> Account {
  items = list_prices.map(list_cents => Item { extra: "meal", on: "direct", list_cents })
  Account.open(Purchase { id: "package", paid_cents, items })
}

fn Account.prices(self) -> List<Cents> { @portions.map(portion => portion.cents) }

test "each item of a package gets the same discount" {
  expect package(8000, [4000, 1500, 4500]).prices() == [3200, 1200, 3600]
}

test "odd cents are neither made nor lost" {
  expect package(1000, [500, 500, 500]).prices() == [334, 333, 333]
}

test "a free item takes none of the payment" { expect package(999, [0, 1500]).prices() == [0, 999] }

test "items with no list prices count equally" {
  expect package(900, [0, 0]).prices() == [450, 450]
}

test "an account reads back as it was written" (purchase: Purchase) {
  account = Account.open(purchase)
  expect json.decode_strict<Account>(json.encode(account)) == account
}

test "an account whose cents don't add up can't be read" {
  saved = json.encode(package(900, [900]))
  for (right, wrong) in [
    (`"paid_cents":900`, `"paid_cents":800`),
    (`"refunded_cents":0`, `"refunded_cents":900`),
    (`"direct":900`, `"direct":900,"other":900`),
    (`"used_cents":0`, `"used_cents":9223372036854775807`),
  ] {
    expect saved.contains(right)
    expect json.decode_strict<Account>(saved.replace(right, wrong)) fails json.Error { .. }
  }
}

fn lost() -> Fate {
  :refunded(Obstacle { reason: :not_offered, flight: "second" })
}

// Divides what's held on the direct flight between two fates, one part to three.
fn quarters(first: Fate, second: Fate) -> Plan {
  var plan = Plan()
  plan["direct"] = Division {
    parts: [Part { weight: 1, fate: first }, Part { weight: 3, fate: second }],
  }

  plan
}

test "a part is refunded at the package's price, and the rest stays held" {
  (account, refund) =
    package(1600, [2000]).settle([quarters(:transferred("first"), lost())], Roster())
  line = RefundLine {
    extra: "meal",
    was_on: "direct",
    cents: 1200,
    reason: :not_offered,
    flight: "second",
  }

  expect refund == Refund { purchase: "package", cents: 1200, lines: [line] }
  expect account.portions[0].refunded_cents == 1200
  expect account.portions[0].held == Map.of_pairs([("first", 400)])
}

test "parts that go to the same place are joined" {
  plan = quarters(:transferred("new"), :transferred("new"))
  (account, refund) = package(1001, [2000]).settle([plan], Roster())
  expect account.portions[0].held == Map.of_pairs([("new", 1001)]) and refund.lines.is_empty()
}

test "what was used or refunded can't be refunded later" {
  (account, first) = package(1600, [2000]).settle([quarters(:used, lost())], Roster())
  (again, second) = account.settle([quarters(lost(), lost())], Roster())
  expect (account.portions[0].used_cents, first.cents, second.cents) == (400, 1200, 0)
  expect again == account
}

fn snack(to: Id, percent: money.Percent) -> Fate {
  why = Obstacle { reason: :not_offered, flight: to }
  :substituted(StandIn { to, substitute: Substitute { extra: "snack", percent }, why })
}

test "a part with a substitute holds its percent, and the difference is refunded" {
  plan = quarters(:transferred("first"), snack("second", 60))
  (account, refund) = package(1600, [2000]).settle([plan], Roster())
  line = RefundLine {
    extra: "meal",
    was_on: "direct",
    cents: 480,
    reason: :substituted,
    flight: "second",
    substitute: "snack",
  }

  portion = account.portions[0]
  expect refund.lines == [line]
  expect portion.held == Map.of_pairs([("first", 400), ("second", 720)])
  expect portion.differences == Map.of_pairs([("second", 480)])
  expect portion.substitutes.keys() == ["second"]
  expect json.decode_strict<Account>(json.encode(account)) == account
}

test "there's no line if a substitute is worth all that's held" {
  (_, refund) = package(1600, [2000]).settle([quarters(snack("a", 100), snack("b", 100))], Roster())
  expect refund.lines.is_empty()
}

// A meal for 16.00, with a snack that's worth half as much in its place.
fn halved() -> Account {
  package(1600, [2000]).settle([quarters(snack("direct", 50), snack("direct", 50))], Roster()).0
}

test "a difference that's enough for each part is divided like the cents" {
  (account, refund) =
    halved().settle([quarters(:transferred("first"), snack("second", 50))], Roster())
  expect refund.lines.is_empty()
  expect account.portions[0].differences == Map.of_pairs([("first", 200), ("second", 600)])
  expect account.portions[0].substitutes.keys() == ["second"]
}

test "a difference goes with a part that's used or refunded" {
  (account, _) =
    halved().settle([quarters(each(Fate.used, lost()), :transferred("second"))], Roster())
  expect account.portions[0].differences == Map.of_pairs([("second", 600)])
}

fn declined(cents: Cents) -> RefundLine {
  RefundLine { extra: "meal", was_on: "direct", cents, reason: :declined, flight: none }
}

test "a declined part is refunded what it holds, and its difference isn't refunded again" {
  plan = Plan.of_pairs([("direct", Division { parts: fates.whole(:declined) })])
  (account, refund) = halved().settle([plan], Roster())
  portion = account.portions[0]
  expect refund.lines == [declined(800)] and portion.refunded_cents == 1600
  expect portion.held.is_empty() and portion.substitutes.is_empty()
}

test "a shortfall's line has the reason that its plan gives" {
  division = Division {
    shortfall: money.Shortfall { dropped: 1, listed: 4 },
    shortfall_reason: :declined,
    parts: fates.whole(:used),
  }

  (account, refund) =
    package(1600, [2000]).settle([Plan.of_pairs([("direct", division)])], Roster())
  expect refund.lines == [declined(400)] and account.portions[0].used_cents == 1200
}

test "an account with no substitutes is written as it always was" {
  expect json.encode(package(900, [900]).portions[0])
    == `{"extra":"meal","cents":900,"used_cents":0,"refunded_cents":0,"held":{"direct":900}}`
}

test "an account records any divided trips, and one that was saved without them still opens" {
  account = package(900, [900])
  expect not json.encode(account).contains("trips")

  trips = Roster.of_pairs([("out", "out"), ("day2", "out")])
  (divided, _) = account.settle([quarters(lost(), lost())], trips)
  expect json.encode(divided).ends_with(`"trips":{"out":"out","day2":"out"}}`)
  expect json.decode_strict<Account>(json.encode(divided)) == divided
}

test "an account can't be read with a difference that wasn't refunded, or a stray substitute" {
  saved = json.encode(halved())
  for (right, wrong) in [
    (`"differences":{"direct":800`, `"differences":{"direct":801`),
    (`"differences":{"direct"`, `"differences":{"other"`),
    (`"substitutes":{"direct"`, `"substitutes":{"other"`),
  ] {
    expect saved.contains(right)
    expect json.decode_strict<Account>(saved.replace(right, wrong)) fails json.Error { .. }
  }
}
