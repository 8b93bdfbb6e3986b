# Travel extras after rerouting

A Stet library that carries one passenger's prepaid bags, meals and lounge visits onto a changed itinerary. It maps the old flights to the new ones, transfers what each carrier can honor, gives a substitute where it can't, and returns the extras for each boarding pass and an itemized refund. The passenger may decline an extra for a refund. It never charges.

## The command

    stet build
    tmp/main examples/canceled.json --text

prints

    Boarding passes
      AA100 JFK-LHR: 1 x bag, 1 x meal, 1 x lounge at JFK
      BA548 LHR-FCO: 1 x bag
    Refund: 95.00
      5.00 for meal on BA548 (comfort-pack): the carrier doesn't offer it
      90.00 for bag on BA548 (second-bag): the carrier's limit is reached

The meal lists at 25.00 in a package that was sold at 20% off, and BA548 is a quarter of the flying time, so 5.00 comes back.

Without `--text` it prints the whole outcome as JSON, and without a file it reads standard input. It exits with 1 if the request is refused, 2 for a wrong option or an unreadable file, and 3 if it can't write its output.

## The library

Add it to a Stet program with `stet add DIR/src airline/rerouting`, where DIR is this project, and call `reroute` (src/rerouting.stet). It takes a `Request` and returns an `Outcome`, or fails with a `Problem` (src/problems.stet). It uses no files, clock or network.

```stet
import io
import json
import airline/rerouting { Request, reroute }

fn main() {
  request = json.decode_strict<Request>(io.read_stdin())
  outcome = reroute(request)
  Console.print("refund now: {outcome.refund_cents}")

  // Later, the new flights are canceled too. The accounts take the place of the purchases.
  var canceled = copy request.new_itinerary
  canceled[0].flights.clear()
  later = reroute(Request {
    old_itinerary: request.new_itinerary,
    new_itinerary: canceled,
    rules: request.rules,
    accounts: outcome.accounts,
  })

  Console.print("refund later: {later.refund_cents}")
}
```

**Save `outcome.accounts` together with the refund, and pass them to the next rerouting.** The library remembers nothing, so the accounts are its only record of what was already used or refunded.

A request has these fields, as in [examples/canceled.json](examples/canceled.json):

| Field | What it holds |
|-|-|
| `old_itinerary`, `new_itinerary` | Journeys, such as out and back, each with an `id` and its `flights` in order. A canceled journey has no flights. If one now goes on after an overnight stop, list the new journeys straight after it, with new ids. A flight has an `id`, its operating `carrier`, `from`, `to` and `minutes`, and `after_ground_transfer` if the one before it lands elsewhere. |
| `rules` | For each extra, whether it's `per` `flight`, `airport` or `journey`, and the `offers` of the carriers that honor it. An offer may be only for some departure `airports` or some `flights`, and may have a `limit` per passenger. A rule may also list `substitutes`, as below. |
| `purchases` | Each has an `id`, `paid_cents` and `items`. An item is one `extra`, with its `list_cents`, `on` an old flight or journey. An airport's extra names the flight that leaves from there. |
| `accounts` | The last outcome's accounts, if there was one. |
| `flown` | The ids of the old flights already taken. Their extras count as used. |
| `used` | The `purchase`, `extra` and `on` of anything else delivered in full since the last rerouting, such as a lounge visit before the cancellation. Name the extra that was bought, even if a substitute was delivered. |
| `declined` | The items that the passenger gives up for a refund, named as in `used`. |

An outcome has the `mapping` of old flights to new, the `boarding_passes`, the total `refund_cents`, the `refunds` with a line and a reason for each part, and the `accounts`. NOTES.md has the rules for what goes where.

## Substitutes

A rule may list other extras to give where its own has no room, best first. Each needs a rule of its own with the same `per`, and its `percent` is how much of the price it's worth:

    "legroom": {"per": "flight", "offers": [{"carrier": "AA"}],
                "substitutes": [{"extra": "preferred", "percent": 60}, {"extra": "seat", "percent": 25}]}

If BA offers `preferred`, and flies a quarter of a trip on which legroom cost 120.00, the command prints

    Boarding passes
      AA2 JFK-LHR: 1 x legroom
      BA4 LHR-FCO: 1 x preferred instead of legroom
    Refund: 12.00
      12.00 for legroom on BA4 (p): preferred is given instead

In the outcome, the pass's entry has `instead_of`, and the refund's line has the reason `substituted` and the `substitute`. The item's account records its `substitutes`, and the `differences` that were refunded, so that a later rerouting doesn't refund them again. JSON leaves these fields out when they're empty, and accounts without them still work.

## Declining an extra

Each entry of `declined` takes one item off all of its flights and journeys, and refunds its discounted price. It names the extra that was bought, even if a substitute stands in for it, and any one old flight or journey that it's on. With

    "declined": [{"purchase": "comfort-pack", "extra": "lounge", "on": "AA236"}]

in the example, AA100's pass has no lounge, and the refund gains

      52.00 for lounge (comfort-pack): the passenger declined it

If several items match an entry, the dearest is declined, and if none is left the request is refused. The other items are placed as if it had never been bought. What was already used or refunded of the item isn't refunded, so one that's all used can't be declined.

The app decides what may be declined, and the itinerary needn't have changed. A per-journey extra isn't used while it has a flight to fly, so a bag that's declined halfway is refunded whole.

## Limits

- An extra's `per` mustn't change between reroutings, since the accounts don't record it. A request is refused if an account holds one per-airport item on more than one flight.
- A journey that ends neither at its destination nor where one of its old flights lands is taken to have reached a nearby airport, unless new journeys continue it. If JFK-FCO becomes JFK-CIA, or even JFK-BOS, its extras are carried and nothing is refunded for the difference.
- Only the destination itself continues a journey. If JFK-FCO becomes JFK-BOS, and BOS-CIA in a new journey, the extras stay on the first flight and nothing is refunded. So keep a trip that goes on to a nearby airport in one journey.
- The refund for a journey that stops short goes by the flights that the old itinerary lists. Keep a journey's flown flights in it, or the share is taken of the others alone, and canceling them all refunds the whole extra.
- Visits aren't rearranged when a journey leaves one airport twice. A visit is substituted or refunded if the departure that replaces its own has no room, even when the other one has.
- Each rerouting places every extra afresh, and doesn't remember that a visit moved. So a cheap visit that moved and got a substitute can take the lounge from a dearer one in the next rerouting, even one that changes nothing. The dearer visit then gets the substitute, and a refund of its own difference. This takes a route that passes the same airports in a new order.

## What's proved, and what's tested

These are proved of `reroute`, for every request that it accepts. The claims are at its top, and their terms are in src/promises.stet, src/accounts.stet and src/proofs/declining.stet.

The money:
- Each item is priced within a cent of its share of what was paid, by list price. The prices add up to the payment, and no rerouting changes one.
- Each cent of an item is used, still held or refunded, and only one of those. What's used or refunded stays so.
- Each purchase is settled once. Its refund is the sum of its lines, and the total is the sum of those refunds. An item's lines name its extra and where it was held, and come to exactly what that item is newly refunded.
- No refund is negative, and a purchase's refunds, with those already in its account, never come to more than was paid.
- A substitute is one that its extra's rule lists, and holds at most that percent of its full price, which is what it holds plus the differences recorded on it. An item's differences never come to more than it was refunded, so its full prices never come to more than its discounted price.

What's used:
- An item's newly used cents are at least what it held on flown flights or finished journeys, and the unrefunded rest where a journey stops short with nothing left to fly. They're more only for what it held where a use was reported. Each report is recorded against an item that matches it.

What's declined:
- Each entry declines one item that matches it, and no two decline the same item.
- A declined item holds nothing afterward, so it's on no pass, as itself or as a substitute. A later rerouting that's given those accounts can't put it anywhere.
- All of its price that isn't used is refunded, counting earlier refunds. A `declined` line names no new flight, and is for all that wasn't flown of what a declined item held there.
- It takes no room from the other items, which are kept as below.

What's kept and refunded:
- An extra that wasn't flown or declined, and matches no report of a use, is kept as it was bought wherever it can go and there's room: on each replacing flight, before one of the departures that are open to a visit, or on its whole journey, each journey that continues it and each journey that one of its flights moved to. It goes nowhere else, and a per-airport item is never left on more than one flight.
- A flight has no room only if its carrier honors no more, or it already delivers as many as the passenger had left on the old flight. Substitutes aren't counted there, so they never take room from an extra that was bought.
- Where it isn't kept, it has a substitute if any of them has room. One has no room only if the carrier honors no more of it, or the flight already delivers as many of the items, in any form, as the passenger had left.
- When a journey stops short, a per-journey extra that matches no report of a use is refunded at least the dropped flights' share by flying time, to the nearest cent and down on a tie. Which journeys continue another, which stop short and which flights they drop are all as NOTES.md says.
- Each refund line but a `declined` one is for exactly that share, for something that has nowhere to go, or for a flight that has no room for the reason that the line gives. The last two come out of what's left after that share: the flight's part by flying time or the journey's equal part, within a cent, or else all of it. A `substituted` line is instead just what brings such a part down to the substitute's percent of its full price, taking the same part of the recorded difference (also within a cent), and is never for 0. Nothing that's held on a flown flight or a finished journey is refunded.
- A flight that's in both itineraries on the same route replaces itself, and no other.

The boarding passes:
- Each flight that's still to be flown has a pass, and no other does. A flight that comes after one of those in its journey is never taken as flown.
- A pass shows exactly what's still held on its flight and its journey, with each substitute and what it stands in for, and all that's held is on some pass.
- It never shows more of an extra than its carrier honors there, counting those given as substitutes. Each item that was bought is on it at most once, as itself or as a substitute.

**Where the proofs stop.** They take the mapping as given for a flight that isn't kept: which flights replace it, and which departures are open to its visit. A mapping that wrongly offered none would cause a refund, and break no claim. They also don't show that a request is accepted, or that a call returns and doesn't panic.

Only tested:
- that mapping, including that a journey and those that continue it are one route
- which extras get the room when there's too little, and which of several departures a visit takes
- which substitute a share gets, if several have room
- that the differences follow their shares from one rerouting to the next, so that none is refunded twice
- that a combined flight gets no more than the passenger had on one of the old, with or without substitutes, and not counting what's declined
- that each report uses up exactly one item, the cheapest, and that the other items it matches are kept
- which item is declined if several match, and that its lines are just one `declined` line for each flight or journey
- that the other items come out exactly as if a declined one had never been bought
- that a share which a flight or journey delivers stays there at its price, less any substitute's difference, and isn't refunded as well
- that the dropped flights' share is refunded just once, on one line
- that the mapping leaves no flight out, and that it and the passes list each just once
- which requests are accepted, and the command's input and output

Beside the examples, the tests draw histories of several journeys that are rerouted up to four times, with and without substitutes and declines (src/histories.tests). Each outcome has to match a plain model that shares no code with the library (src/plain_model.tests), and avoid a list of harms (src/harms.tests).

An account that's read from JSON is checked at run time, and refused if its cents don't add up, its differences are more than it was refunded, or it has a substitute or a difference where it holds nothing.
