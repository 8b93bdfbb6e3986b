# Travel extras after rerouting

When an airline changes a passenger's flights, the bags, meals and lounge visits that they prepaid have to move too. This Stet library works out where they go. The airline's app gives it one passenger's old and new itineraries, their purchases, and the rules for which carriers honor each extra. It returns the extras to show on each boarding pass, and an itemized refund for whatever can't be delivered. It never charges.

It's proved that each cent is in just one state: used, still held or refunded. It's also proved that refunds never come to more than was paid, and that a pass shows only what its carrier honors. Choosing which new flights replace the old ones, and which extras get scarce room, is only tested. [What's proved, and what's tested](#whats-proved-and-whats-tested) has the details.

## Running it

A small command drives the library. In [examples/canceled.json](examples/canceled.json), a direct flight from New York to Rome becomes two flights through London, and the second is on a partner airline. Run these two commands in this folder:

    stet build
    tmp/main examples/canceled.json --text

The second one prints this:

    Boarding passes
      AA100 JFK-LHR: 1 x bag, 1 x meal, 1 x lounge at JFK
      BA548 LHR-FCO: 1 x bag
    Refund: 95.00
      5.00 for meal on BA548 (comfort-pack): the carrier doesn't offer it
      90.00 for bag on BA548 (second-bag): the carrier's limit is reached

The meal lists at 25.00 in a package that was sold at 20% off, and BA548 is a quarter of the flying time, so 5.00 comes back.

Without `--text` the command prints the whole outcome as JSON, and without a file it reads standard input. It exits with 1 if the request is refused, 2 for a wrong option or an unreadable file, and 3 if it can't write its output.

## Terms

- A **journey** is some flights that are taken one after another, such as the way out or the way back. An itinerary is a list of journeys.
- A **trip** is a journey together with the new journeys that continue it to its destination, as after an overnight stop. Each of its journeys is also called a day. Journeys that were booked separately aren't one trip.
- An **extra** is a kind of thing that's sold, such as a bag. It applies per flight, per journey or per airport, and a per-airport extra is one **visit**.
- An **item** is one extra that was bought, so two bags are two items. Its discounted price is its part of the payment, by list price. The accounts call it a portion.
- A **share** is the part of an item's price that's held on one flight or journey. An item has one share at first, and several once a rerouting spreads it over several flights or journeys.
- A **substitute** is another extra that's given where the one that was bought has no room. The **difference** is what's refunded because it's worth less, and a share's **full price** is what it holds plus the differences already refunded on it.
- An **account** is the record of one purchase, which says what has become of each cent.

## The library

Add it to a Stet program with `stet add DIR/src airline/rerouting`, where DIR is this project, and call `reroute` (src/rerouting.stet). It takes a `Request` and returns an `Outcome`, or fails with a `Problem` (src/problems.stet). It uses no files, clock or network.

```stet
import io
import json
import airline/rerouting { Request, reroute }

fn main() {
  request = json.decode_strict<Request>(io.read_stdin())
  outcome = reroute(request)
  Console.print("refund now: {outcome.refund_cents}")

  // Later, the new flights are canceled too. The accounts take the place of the purchases.
  var canceled = copy request.new_itinerary
  canceled[0].flights.clear()
  later = reroute(Request {
    old_itinerary: request.new_itinerary,
    new_itinerary: canceled,
    rules: request.rules,
    accounts: outcome.accounts,
  })

  Console.print("refund later: {later.refund_cents}")
}
```

**Save `outcome.accounts` together with the refund, and pass them to the next rerouting.** The library remembers nothing, so the accounts are its only record of what was already used or refunded, and of which journeys are one trip.

**A cancellation is final.** To keep a rebooked passenger's extras, send the cancellation and the rebooking as one rerouting. If they're sent as two, the first refunds the extras or counts them as used, and the second doesn't bring them back.

A request has these fields, as in [examples/canceled.json](examples/canceled.json):

| Field | What it holds |
|-|-|
| `old_itinerary`, `new_itinerary` | These list the journeys, each with an `id` and its `flights` in order. A canceled journey has no flights. If one now goes on after an overnight stop, list the new journeys straight after it, with new ids. A flight has an `id` that tells its date apart from others, its operating `carrier`, `from`, `to` and `minutes`, and `after_ground_transfer` if the one before it lands elsewhere. |
| `rules` | Each extra's rule says whether it's `per` `flight`, `airport` or `journey`, and lists the `offers` of the carriers that honor it. An offer may be only for some departure `airports` or some `flights`, and may have a `limit` per passenger. A rule may also list `substitutes`, as below. |
| `purchases` | Each has an `id`, `paid_cents` and `items`. An item is one `extra`, with its `list_cents`, `on` an old flight or journey. An airport's extra names the flight that leaves from there. |
| `accounts` | These are the last outcome's accounts, if there was one. |
| `flown` | These are the ids of the old flights that were already taken. Their extras count as used. |
| `used` | Each entry gives the `purchase`, `extra` and `on` of something else that was delivered in full since the last rerouting, such as a lounge visit before the cancellation. Name the extra that was bought, even if a substitute was delivered. |
| `declined` | These are the items that the passenger gives up for a refund, named as in `used`. |

An outcome has the `mapping` of old flights to new, the `boarding_passes`, the total `refund_cents`, the `refunds` with a line and a reason for each part, and the `accounts`. [NOTES.md](NOTES.md) has the rules for what goes where.

## Overnight stops

A journey and those that continued it stay one trip in later reroutings, even if some are emptied. Each account records that in `trips`. List the trip's journeys in order of travel, with any new ones among them or straight after them.

While the trip ends at its destination, its flights are mapped as one route. A per-journey extra goes on each day that's added or refilled, which divides the share of the day whose way it takes. An emptied day's share moves to the day that takes over its way. So if a bag for 60.00 holds 30.00 on each of two days, and the first becomes two, it holds 15.00, 15.00 and 30.00.

A trip that ends elsewhere is settled a journey at a time. So are the journeys in accounts that were saved without `trips`.

## Substitutes

A rule may list other extras to give where its own has no room, best first. Each needs a rule of its own with the same `per`, and its `percent` is how much of the price it's worth:

    "legroom": {"per": "flight", "offers": [{"carrier": "AA"}],
                "substitutes": [{"extra": "preferred", "percent": 60}, {"extra": "seat", "percent": 25}]}

If BA offers `preferred`, and flies a quarter of a journey on which legroom cost 120.00, the command prints this:

    Boarding passes
      AA2 JFK-LHR: 1 x legroom
      BA4 LHR-FCO: 1 x preferred instead of legroom
    Refund: 12.00
      12.00 for legroom on BA4 (p): preferred is given instead

In the outcome, the pass's entry has `instead_of`, and the refund's line has the reason `substituted` and the `substitute`. The item's account records its `substitutes`, and the `differences` that were refunded, so that a later rerouting doesn't refund them again. When a share that has differences is divided, they count first toward its parts that get a substitute. The item is then **pooled**, which its account records as `is_pooled`, and from then on they count toward any of its substitutes. JSON leaves these fields out when they're empty, and accounts without them still work.

## Declining an extra

Each entry of `declined` takes one item off all of its flights and journeys, and refunds its discounted price. It names the extra that was bought, even if a substitute stands in for it, and any one old flight or journey that it's on. Suppose that the example had this field too:

    "declined": [{"purchase": "comfort-pack", "extra": "lounge", "on": "AA236"}]

Then AA100's pass would have no lounge, and the refund would gain this line:

      52.00 for lounge (comfort-pack): the passenger declined it

If several items match an entry, the dearest is declined, and if none is left the request is refused. The other items are placed as if it had never been bought. What was already used or refunded of the item isn't refunded, so one that's all used can't be declined.

The app decides what may be declined, and the itinerary needn't have changed. A per-journey extra isn't used while it has a flight to fly, so a bag that's declined halfway is refunded whole.

## Limits

These affect what the app sends and gets back:
- A flight's id must tell dates apart, which the bare flight numbers in these examples don't. A flight with the same id and route in both itineraries is taken to be the same flight. So if a later journey is moved onto its own day's AA1, it gets the extras that were bought for the first day's.
- Passes come in no promised order, and it isn't always the order of travel. Find each one by its `flight`.
- An extra's `per` mustn't change between reroutings, since the accounts don't record it. A request is refused if an account holds one per-airport item on more than one flight.
- The refund for a journey that stops short goes by the flights that the old itinerary lists. Keep a journey's flown flights in it, or the share is taken of the others alone, and canceling them all refunds the whole extra.
- Keep the flown flights for a lounge visit too. Without them its connection looks like the origin, so it doesn't try the other new connections.

These come from how a journey's end is read:
- A journey that ends neither at its destination nor where one of its old flights lands is taken to have reached a nearby airport, unless new journeys continue it. If JFK-FCO becomes JFK-CIA, or even JFK-BOS, its extras are carried and nothing is refunded for the difference.
- Only the destination itself continues a journey. If JFK-FCO becomes JFK-BOS, and BOS-CIA in a new journey, the extras stay on the first flight and nothing is refunded. So keep a trip that goes on to a nearby airport in one journey.
- After a move to a nearby airport, that airport is the destination, so the first one no longer continues the journey. If JFK-FCO became JFK-CIA, and then becomes JFK-BOS with BOS-FCO in a new journey, BOS-FCO has no extras and nothing is refunded.
- An unrelated trip can be taken as continuing a journey. If JFK-FCO becomes JFK-CIA, and new journeys CIA-MAD and MAD-FCO are listed straight after it, the extras are spread over all three. Whatever those two can't deliver is then refunded.

These affect how much is refunded:
- A per-journey extra is refunded nothing when its journey loses its start or its middle. If JFK-LHR-FCO becomes just LHR-FCO, a bag keeps its whole price.
- A per-journey extra can come back whole after most of the way is flown. If JFK-LHR is flown and LHR-FCO moves to the next day, a bag moves with it, and is refunded whole if that day is then canceled. It's also refunded whole if the last flight's new carrier can't take it.
- A part that was refunded whole isn't remembered, so going back and forth can refund that stretch again. If legroom for 120.00 goes from a direct flight to a connection whose last quarter has neither it nor a substitute, back and there again, 30.00 is refunded and then 22.50.
- A substitute that comes back is refunded more if its share has grown, even by an odd cent, or if its earlier difference went with a part that has since been used or refunded. A share can grow when routes pass the same airports in different orders, or a trip loses a day at one end and gains one at the other.

These affect what's on a pass:
- One passenger can get two seats on a flight, unless the offer has a `limit` of 1. If a flight with legroom and one with a preferred seat are combined, the new one can have that preferred seat, and another as the legroom's substitute.
- Visits aren't rearranged when a journey leaves one airport twice. A visit is substituted or refunded if the departure that replaces its own has no room, even when the other one has.
- Each rerouting places every extra afresh, and doesn't remember that a visit moved. So a cheap visit that moved and got a substitute can take the lounge from a dearer one in the next rerouting, even one that changes nothing. The dearer visit then gets the substitute, and a refund of its own difference. This takes a route that passes the same airports in a new order.

## What's proved, and what's tested

In short, it's proved that the cents add up, that each refund has a true reason, and that the passes show just what's still held. It's also proved that an extra which wasn't used or declined is kept wherever it can go and there's room. Where it can go is mostly only tested, since that comes from the mapping of flights and from the trips that the accounts remember. The tests also cover the refund of every share that has no room, the choices among extras when room is scarce, which requests are accepted, and the command.

The rest of this section gives the details. The following are proved of `reroute`, for every request that it accepts. The claims are at its top, in src/rerouting.stet, and most of their terms are in src/promises.stet and src/proofs/settlement.stet.

These are proved of the money:
- Each item is priced within a cent of its part of the payment, by list price. The prices add up to the payment, and no rerouting changes one.
- Each cent of an item is used, still held or refunded, and only one of those. What's used or refunded stays so.
- Each purchase is settled once. An item's refund lines name it and where it was, and add up to what it's newly refunded. The lines add up to the purchase's refund, and those to the total.
- No refund is negative, and a purchase's refunds, counting earlier ones, never come to more than was paid.
- A substitute is one that the extra's rule lists. It costs at most its percent of the share's full price, which is what the share holds plus the differences recorded as refunded on it. An item's full prices never come to more than its discounted price.

These are proved of what's used:
- What was on a flown flight or a finished journey counts as used, and isn't refunded. So does the unrefunded rest of an extra whose journey stops short with nothing left to fly.
- Nothing else counts as used unless it matches an entry of `used`. Each entry uses up a matching item's share.

These are proved of what's declined:
- Each entry declines one item that matches it, and no two decline the same item.
- That item is on no pass, as itself or as a substitute, now or after a later rerouting that's given the accounts. It takes no room from the others.
- All of its price that isn't used is refunded, counting earlier refunds.

These are proved of what's kept, for the items that weren't flown or declined and match no entry of `used`:
- An extra is kept wherever it can go and there's room, and goes nowhere else. A flight's extra goes on each flight that replaces it. A visit goes to just one of the departures that are open to it. A journey's extra goes on its journey, on each that continues it, and on each that one of its flights moved to. On a remembered trip that still arrives, it goes on the days that were found for it in place of those that continue it.
- A flight has room unless its carrier honors no more, or it already has as many as the passenger had left on the old flight. Substitutes never take room from an extra that was bought.
- Where an extra has no room, it gets a substitute if the carrier honors one more of that, and the passenger doesn't end up with more items there than they had left.
- When a journey stops short, a per-journey extra is refunded at least the dropped flights' share by flying time, to the nearest cent. A journey doesn't stop short if its remembered trip was found to arrive.
- A flight that's in both itineraries on the same route replaces itself, and no other.

Each refund line is for one of these, and the reason that it gives is true:
- All that wasn't flown of a declined item's share. It names no new flight.
- The dropped flights' share, when a journey stops short. Any other line comes out of what's left.
- A share that has nowhere to go.
- A share for which a flight has no room, less some of the differences already refunded on what was divided. New flights divide the full price by flying time, and journeys equally, within a cent. Days of a trip that get the extra free are left out of that.
- The difference that brings such a share down to a listed substitute's percent, or less than that if the item is pooled. It's never 0.

These are proved of the boarding passes:
- Each flight that's still to be flown has a pass, and no other does. No flight counts as flown while an earlier one of its journey is still to be flown.
- A pass shows exactly what's still held on its flight and its journey, and what each substitute stands in for. All that's held is on some pass.
- It never shows more of an extra than its carrier honors there, counting substitutes. Each item is on it at most once, as itself or as a substitute.

**Where the proofs stop.**
- They don't show that a share with no room or nowhere to go is refunded. Leaving its cents on the item's other flights would break no claim. Nor do they show that a share which is delivered stays at its price, and isn't refunded as well. Both are tested.
- They take the mapping as given: which flights replace a changed one, and which departures are open to its visit. A mapping that wrongly offered none would cause a refund, and break no claim.
- They take a remembered trip, which is one that an earlier rerouting divided, as given too: which journeys are in it, whether it arrives, which other days a share goes on and which of those get it free. For other journeys, "continues", "stops short" and "dropped" are proved to mean just what NOTES.md says.
- They don't show that a request is accepted, or that a call returns and doesn't panic.

These are also only tested:
- the mapping, including that it leaves no flight out, and that a journey and those that continue it are one route
- that a divided trip is remembered, and that however it's cut into days it has the passes and refunds that it would as one journey, if each carrier honors its per-journey extras
- that a visit whose connection or origin is gone is kept at any new connection, or the new origin, that has room
- which extras get the room when there's too little, and which of several departures a visit takes
- which substitute a share gets if several have room, and that its refund line is for that one
- how much of the earlier differences counts toward each part, and that no difference is refunded twice as a trip goes back and forth between a direct flight and one connecting route, on any carriers
- that a combined flight gets no more than the passenger had on one of the old, not counting what's declined
- that each entry of `used` uses up exactly one item, the cheapest, and that the other items it matches are kept
- which item is declined if several match, and that it gets just one line for each flight or journey
- that the other items come out exactly as if a declined one had never been bought
- that a line's amount is worked out from the right item, where a purchase has several of one extra in one place
- that the dropped flights' share is refunded just once, on one line
- that the mapping and the passes list each flight just once
- which requests are accepted, and the command's input and output

Beside the examples, the tests draw histories of several journeys that are rerouted up to four times, with and without substitutes and declines (src/histories.tests). Each outcome has to match a plain model that shares no code with the library (src/plain_model.tests), and avoid a list of harms (src/harms.tests). Simpler bookings are also generated directly, and checked by formula (src/generated.tests).

An account that's read from JSON is checked at run time, and refused if its cents don't add up, its differences are more than it was refunded, or it has a substitute or a difference where it holds nothing.

To check a change, run `stet prove --thorough`, and then `stet test --thorough --scripts`.

## The code

Start at `reroute`, in src/rerouting.stet. It runs these stages in order, and each has its own files in src/.

| Stage | Files |
|-|-|
| It compares the two itineraries. | itineraries |
| It surveys where an extra could go. | surveys, which runs trips and rosters, onward, mapping and visits, and prospects |
| It opens an account for each purchase, and refuses what can't be planned. | purchases, accounts, checks |
| It plans the fate of each share. | planning, which runs turns, reports, declining, combining, room and substitution |
| It settles the cents. | settlement, which runs pieces, differences and refunds |
| It issues the passes. | passes |

The lemmas are in src/proofs/. Tests of whole requests build them with src/bookings.tests, from the routes in src/samples.tests.
