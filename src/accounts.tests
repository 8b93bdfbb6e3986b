import ./fates { Division, Fate, Obstacle, Part }

fn package(paid_cents: Cents, list_prices: [Cents]) -> Account {
  items = list_prices.map(list_cents => Item { extra: "meal", on: "direct", list_cents })
  Account.open(Purchase { id: "package", paid_cents, items })
}

fn Account.prices(self) -> List<Cents> { @portions.map(portion => portion.cents) }

test "each item of a package gets the same discount" {
  expect package(8000, [4000, 1500, 4500]).prices() == [3200, 1200, 3600]
}

test "odd cents are neither made nor lost" {
  expect package(1000, [500, 500, 500]).prices() == [334, 333, 333]
}

test "a free item takes none of the payment" { expect package(999, [0, 1500]).prices() == [0, 999] }

test "items with no list prices count equally" {
  expect package(900, [0, 0]).prices() == [450, 450]
}

test "an account reads back as it was written" (purchase: Purchase) {
  account = Account.open(purchase)
  expect json.decode_strict<Account>(json.encode(account)) == account
}

test "an account whose cents don't add up can't be read" {
  saved = json.encode(package(900, [900]))
  for (right, wrong) in [
    (`"paid_cents":900`, `"paid_cents":800`),
    (`"refunded_cents":0`, `"refunded_cents":900`),
    (`"direct":900`, `"direct":900,"other":900`),
    (`"used_cents":0`, `"used_cents":9223372036854775807`),
  ] {
    expect saved.contains(right)
    expect json.decode_strict<Account>(saved.replace(right, wrong)) fails json.Error { .. }
  }
}

fn lost() -> Fate {
  :refunded(Obstacle { reason: :not_offered, flight: "second" })
}

// Divides what's held on the direct flight between two fates, one part to three.
fn quarters(first: Fate, second: Fate) -> Plan {
  var plan = Plan()
  plan["direct"] = Division {
    parts: [Part { weight: 1, fate: first }, Part { weight: 3, fate: second }],
  }

  plan
}

test "a part is refunded at the package's price, and the rest stays held" {
  (account, refund) = package(1600, [2000]).settle([quarters(:transferred("first"), lost())])
  line = RefundLine {
    extra: "meal",
    was_on: "direct",
    cents: 1200,
    reason: :not_offered,
    flight: "second",
  }

  expect refund == Refund { purchase: "package", cents: 1200, lines: [line] }
  expect account.portions[0].refunded_cents == 1200
  expect account.portions[0].held == Map.of_pairs([("first", 400)])
}

test "parts that go to the same place are joined" {
  plan = quarters(:transferred("new"), :transferred("new"))
  (account, refund) = package(1001, [2000]).settle([plan])
  expect account.portions[0].held == Map.of_pairs([("new", 1001)]) and refund.lines.is_empty()
}

test "what was used or refunded can't be refunded later" {
  (account, first) = package(1600, [2000]).settle([quarters(:used, lost())])
  (again, second) = account.settle([quarters(lost(), lost())])
  expect (account.portions[0].used_cents, first.cents, second.cents) == (400, 1200, 0)
  expect again == account
}
