fn package(paid_cents: Cents, list_prices: [Cents]) -> Account {
  items = list_prices.map(list_cents => Item { extra: "meal", on: "direct", list_cents })
  Account.open(Purchase { id: "package", paid_cents, items })
}

fn Account.prices(self) -> List<Cents> { @portions.map(portion => portion.cents) }

test "each item of a package gets the same discount" {
  expect package(8000, [4000, 1500, 4500]).prices() == [3200, 1200, 3600]
}

test "odd cents are neither made nor lost" {
  expect package(1000, [500, 500, 500]).prices() == [334, 333, 333]
}

test "a free item takes none of the payment" { expect package(999, [0, 1500]).prices() == [0, 999] }

test "items with no list prices count equally" {
  expect package(900, [0, 0]).prices() == [450, 450]
}

test "an account reads back as it was written" (purchase: Purchase) {
  account = Account.open(purchase)
  expect json.decode_strict<Account>(json.encode(account)) == account
}

test "an account whose cents don't add up can't be read" {
  saved = json.encode(package(900, [900]))
  for (right, wrong) in [
    (`"paid_cents":900`, `"paid_cents":800`),
    (`"refunded_cents":0`, `"refunded_cents":900`),
    (`"direct":900`, `"direct":900,"other":900`),
    (`"used_cents":0`, `"used_cents":9223372036854775807`),
  ] {
    expect saved.contains(right)
    expect json.decode_strict<Account>(saved.replace(right, wrong)) fails json.Error { .. }
  }
}
