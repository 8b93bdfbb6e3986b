# Travel extras after rerouting

A Stet library that carries one passenger's prepaid bags, meals and lounge visits onto a changed itinerary. It maps the old flights to the new ones, transfers what each carrier can honor, and returns the extras for each boarding pass and an itemized refund. It never charges.

## The command

    stet build
    tmp/main examples/canceled.json --text

prints

    Boarding passes
      AA100 JFK-LHR: 1 x bag, 1 x meal, 1 x lounge at JFK
      BA548 LHR-FCO: 1 x bag
    Refund: 95.00
      5.00 for meal on BA548 (comfort-pack): the carrier doesn't offer it
      90.00 for bag on BA548 (second-bag): the carrier's limit is reached

The meal lists at 25.00 in a package that was sold at 20% off, and BA548 is a quarter of the flying time, so 5.00 comes back.

Without `--text` it prints the whole outcome as JSON, and without a file it reads standard input. It exits with 1 if the request is refused, 2 for a wrong option or an unreadable file, and 3 if it can't write its output.

## The library

Call `reroute` in src/rerouting.stet. It takes a `Request` and returns an `Outcome`, or fails with a `Problem` (src/problems.stet). It uses no files, clock or network.

```stet
import io
import json
import ./rerouting { Request, reroute }

fn main() {
  request = json.decode_strict<Request>(io.read_stdin())
  outcome = reroute(request)
  Console.print("refund now: {outcome.refund_cents}")

  // Later, the new flights are canceled too. The accounts take the place of the purchases.
  var canceled = copy request.new_itinerary
  canceled[0].flights.clear()
  later = reroute(Request {
    old_itinerary: request.new_itinerary,
    new_itinerary: canceled,
    rules: request.rules,
    accounts: outcome.accounts,
  })

  Console.print("refund later: {later.refund_cents}")
}
```

**Save `outcome.accounts` together with the refund, and pass them to the next rerouting.** The library remembers nothing, so the accounts are its only record of what was already used or refunded.

A request has these fields, as in [examples/canceled.json](examples/canceled.json):

| Field | What it holds |
|-|-|
| `old_itinerary`, `new_itinerary` | Journeys, such as out and back, each with an `id` and its `flights` in order. A canceled journey has no flights. A flight has an `id`, its operating `carrier`, `from`, `to` and `minutes`, and `after_ground_transfer` if the one before it lands elsewhere. |
| `rules` | For each extra, whether it's `per` `flight`, `airport` or `journey`, and the `offers` of the carriers that honor it. An offer may be only for some departure `airports` or some `flights`, and may have a `limit` per passenger. |
| `purchases` | Each has an `id`, `paid_cents` and `items`. An item is one `extra`, with its `list_cents`, `on` an old flight or journey. An airport's extra names the flight that leaves from there. |
| `accounts` | The last outcome's accounts, if there was one. |
| `flown` | The ids of the old flights already taken. Their extras count as used. |
| `used` | The `purchase`, `extra` and `on` of anything else delivered in full since the last rerouting, such as a lounge visit before the cancellation. |

An outcome has the `mapping` of old flights to new, the `boarding_passes`, the total `refund_cents`, the `refunds` with a line and a reason for each part, and the `accounts`. NOTES.md has the rules for what goes where.

## What's proved, and what's tested

Proved of `reroute`, for every request that it accepts:
- Each item is priced within a cent of its share of what was paid, by list price. The prices add up to the payment, and no rerouting changes one.
- Each cent of an item is used, still held or refunded, and only one of those. What's used or refunded stays so.
- Each purchase is settled once. Its refund is the sum of its lines, and is exactly what its account newly records as refunded. The total is the sum of those refunds.
- No refund is negative, and a purchase's refunds, with those already in its account, never come to more than was paid.

Only tested, by examples, a plain model and generated trips that are rerouted several times:
- which flights replace which, and which parts are used, transferred or refunded
- that an item's price is divided among new flights by flying time
- what the boarding passes show
- which requests are accepted, and the command's input and output

An account that's read from JSON is checked at run time, and refused if its cents don't add up.
