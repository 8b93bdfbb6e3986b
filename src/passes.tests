import json
import ./rules { Rule }
import ./samples { flights }

test "a substitute is an entry of its own, beside the same extra bought as such" {
  item = `"cents": 0, "used_cents": 0, "refunded_cents": 0, "held": {"BA1": 0}`
  snack = `, "substitutes": {"BA1": {"extra": "snack", "percent": 50}}`
  portions = [("meal", ""), ("meal", snack), ("snack", ""), ("meal", snack)].map(
    ((extra, instead)) => "\{\"extra\": \"{extra}\", {item}{instead}}"
  )
  account = json.decode_strict<Account>(
    `{"purchase": "p", "paid_cents": 0, "portions": [` + portions.join(", ") + "]}"
  )

  rules: Rules = Map.of(["meal", "snack"], extra => (copy extra, Rule { per: :flight, offers: [] }))
  change = Change { journey: "out", flown: [], before: [], after: flights("BA1 LHR-FCO 140") }
  expect issue([change], [account], rules)[0].extras == [
    Entitlement { extra: "meal", count: 1, per: :flight },
    Entitlement { extra: "snack", count: 2, per: :flight, instead_of: "meal" },
    Entitlement { extra: "snack", count: 1, per: :flight },
  ]
}
