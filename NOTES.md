# Notes

## Open questions about the spec
- **May a difference count toward another share of the same item?** We say yes, once a share with differences has been divided, since rule 6 outranks reckoning each share by itself. Otherwise legroom for 120.00 that goes to a partner's connection, back to the direct flight, to that connection on AA and to the partner again is refunded 12.00 and then 9.00.
- **Is it a second refund if a substitute's share has grown, or its difference has gone with another part?** We say no, and refund the excess, since rule 6 also caps what a substitute costs. In the example above, 9.00 does come back if the first AA flight is flown before the partner returns. A share can grow when routes pass the same airports in different orders, or a trip loses a day at one end and gains one at the other. To refund nothing then, the accounts would have to remember stretches.

## Rules that must always hold
1. A rerouting never makes an extra that I've bought cost more, even when my trip goes on in another journey.
2. Every cent that I paid is used, transferred or refunded, and only one of those, however often I'm rerouted.
3. A refund from a package is at the package's discounted price, and my refunds never total more than I paid.
4. I keep every extra that can still be delivered, and only the rest is refunded. The two exceptions are an item that I decline, and that visits aren't rearranged when a journey leaves one airport twice.
5. My boarding pass shows only what its carrier honors, and each item that I bought at most once, as itself or as a substitute.
6. I never pay more for a substitute than its percent of my discounted price, and no difference is refunded twice, even when my route changes back and forth.
7. A substitute never takes room from an extra that I bought and that could be delivered.
8. An item that I decline is on none of my passes, as itself or as a substitute, now or after a later rerouting.
9. An item that I decline takes no room from my others.
10. While my trip reaches its destination, dividing it into days or joining them again neither loses nor refunds an extra that can still be delivered.
11. If my visit's connection is gone, I keep the visit whenever a new connection has room for it.

## Other rules
- A request is for one passenger, and all of its amounts are in one currency.
- We never charge, whoever asked for the change.
- Journeys are matched by id. A flight with the same id and route in both itineraries replaces itself and no other, even out of order or in another journey. The rest of a journey is taken without those flights, and cut at the airports that both routes pass through in order, including both ends of a ground transfer.
- An old journey's destination is where its last old flight lands. It now ends where its last new flight lands, or with none left, where its last flown flight landed.
- If it no longer ends at its destination, look at the journeys listed straight after it in the new itinerary, for as long as no old journey has their id. If one of them ends at that destination, the first that does, and those before it, continue the old journey. Only the destination itself counts, and not an airport near it.
- For the mapping, and for per-flight and per-airport extras, a journey and those that continue it are one route. A gap between two of them counts as a ground transfer.
- A journey and those that continued it stay one trip in later reroutings, even if some are emptied or it ends elsewhere. Every account records that, and it counts for all of a request's extras if any of its accounts does. Journeys that were booked separately aren't a trip.
- A trip takes in the new journeys that are listed between its own, unless they continue some other journey or trip. If they're inside two trips, the one whose list ends first takes them. If its first journey is left out of the new itinerary, it also takes in those at the top of the list, straight before one of its own. After its last, it takes in those that continue it as they would a single journey. An id that was left out of the old itinerary leaves its trip if it now continues another journey.
- A trip's destination is where its last old flight lands. If it has a flight to fly, and the last of those lands there, the trip arrives, and all of its flights are one route in the order that they're listed. Otherwise each of its journeys is settled by itself.
- If the two routes share airports in different orders, as many are used as can be, and which ones is left open.
- Between two such airports, flights are paired longest with longest. On the side with fewer flights, the shortest is paired with all that are left over.
- A per-flight extra goes on every flight that replaces its own, and the share of each flight that can't deliver it or a substitute is refunded. The flights divide its price by flying time.
- A per-airport extra is one visit. It stays at its airport if the journey still leaves from there. Otherwise it moves to the first departure with room, after the visits that were bought for that airport. It tries those that play its part on the stretch that replaces its own. From the origin it then tries the new origin, even if that was a connection, and from a connection the route's other new connections, in order of travel. A connection is new if the old route, with its flown flights, didn't leave from that airport.
- If a journey leaves from a visit's airport twice, the visit goes with the departure that takes the place of its own, and is substituted or refunded if that has no room. If neither does, it takes the first with room. Visits aren't rearranged to fit more of them.
- A per-journey extra is on every pass of its journey, and is used once the whole journey is flown. It also goes on all of each journey that continues its own and has a flight to fly, or that a kept flight moves to. Each journey's share is kept or refunded by itself. The journeys divide its price equally.
- On a trip that arrives, a per-journey extra stays on its own journey, follows its kept flights, and goes on each journey that had no flight to fly and now has. Such an added or refilled journey divides its neighbor's share equally, and takes nothing from the other shares, which have no line for it. The share of a journey with no flight left to fly moves to its neighbor, unless it's finished.
- A journey's neighbor is the nearest earlier one of its trip, unless that still ends where it did and there's a later one. Then, or if there's no earlier one, it's the nearest later one. For an added or refilled journey only those that had a flight to fly count, and for an emptied one only those that have one now.
- A journey stops short if it isn't on a trip that arrives, nothing continues it, and it now ends not at its destination but where an earlier one of its old flights lands (the last such, if several do). Its dropped flights are the old ones beyond that point that are neither flown nor kept.
- A per-journey extra is then refunded the dropped flights' share of what it holds there, by flying time among all the journey's old flights, flown or not. That's one line, as having no replacement, before its other lines, and there's none if no flight is dropped. On a tie the odd cent isn't refunded.
- The rest of that extra is carried as usual, even if only to a journey that a kept flight moved to. It counts as used if it has no flight left to fly.
- A journey's share is refunded whole if one of its flights still to be flown can't honor it and it gets no substitute, even if the journey has begun.
- When flights or journeys are combined, the new one gets no more of an extra than the most that the passenger had on one of the old. The rest are refunded. The parts of an extra that an earlier rerouting split count as one. An item counts as the extra that was bought, whatever stands in for it.
- When there's room for only some of an extra, the cheapest stay and the dearest are substituted or refunded, whichever old flight they were on. An item goes by its whole discounted price, even if it was split since, and on a tie the earlier stays. Likewise, a reported use takes the cheapest that matches.
- Each rerouting places every extra afresh, and doesn't remember that a visit moved.
- Every extra is placed before any substitute. Then each share that would be refunded, though it has somewhere to go, gets the first of its substitutes that has room. Shares take their turns as for any scarce room: the cheapest item first, and visits that move last. If none has room, the share is refunded for the reason that the extra itself had none. A substitute's own substitutes aren't tried.
- A substitute needs an offer under its own rule, and counts toward that offer's limit along with any that were bought as such.
- Each flight's share gets its substitute by itself. A journey's share takes one that all of its remaining flights honor. A visit tries a substitute at each departure that's open to it, before it tries the next.
- A share's full price is what it holds plus the differences already refunded on it. Those follow it through later reroutings, and go with any part that's used, dropped or refunded. The dropped flights take their share of the cents and of the differences, each rounded by itself.
- When a share is divided, its full price is, and its differences are spread by the parts' prices. They then count first toward the parts that get a substitute: cents move from the parts that have more than their substitute needs, or have none, to those that have less, in proportion to how much more or less. Only the excess comes back.
- Once a share with differences has been divided, it isn't known which stretch they were for. So in each later rerouting, any of the item's differences that's on a part which it keeps, and that no substitute needs, counts toward its new ones before they're refunded. The earlier parts give first, and then hold that much more. The earlier lines shrink first.
- With a substitute, a share holds at most that percent of its full price, rounded down, and the rest is refunded. Apart from that, shares that come from different old flights or journeys are reckoned separately. Each has one line, unless nothing comes back, which names the flight that a refund of the whole share would.
- An item remains the extra that was bought, and a reported use names it so. Each rerouting tries that extra first, and gives it back free if there's room.
- Each entry of `declined` declines one item, which comes off all of its flights and journeys, whether or not the itinerary has changed. The other items keep their prices, and are placed as if it had never been bought. It doesn't count toward the limit for combined flights.
- The entries are taken in order, after the reported uses. An item matches one if it's held on that flight or journey, flown or not, and some share of it anywhere is still unused. The dearest that matches is declined, by its whole discounted price, and on a tie the later.
- A declined item is refunded all that it holds and hasn't used, so with its earlier refunds that's its whole discounted price if it used nothing. It has one line for each flight or journey on which it had an unused share, even of 0, with the reason `declined` and no new flight, and no other line.
- What was already used or refunded of a declined item doesn't come back, and an item that's all used can't be declined. A per-journey extra isn't used while it has a flight to fly, so one that's declined halfway comes back whole.
- What a declined item holds on a flown flight or a finished journey, or is reported as used, counts as used. So does the rest of a journey that stops short with no flight left to fly, whose `declined` line is just for the dropped flights' share.
- The rules apply to unchanged flights too, so they have to list every carrier that honors an extra. If several offers fit a flight, the most generous counts.
- A refund is final, even if a later rerouting could have delivered the extra. So is a cancellation. A part that was refunded whole isn't remembered, so its stretch can be refunded again.
- Odd cents go to the shares that lost the most by rounding, and on a tie to the earlier. If no item of a purchase has a list price, they count equally.
- A request is refused whole if it has an unknown field, a repeated id or purchase, a code that isn't capitals and digits, flights that don't connect, or an extra with no rule or no place in the old itinerary. So is one that omits an unfinished journey, changes a flown flight's route or journey, has a flight to fly before a flown one in either itinerary, reports a use of something that isn't held, has an entry of `declined` that no item is left to match, has an account that holds one per-airport item on more than one flight, or whose total refund is over 2^63 - 1 cents.
- A request is also refused if any of its rules, even for an extra that wasn't bought, lists a substitute that has no rule, has a different `per`, is the extra itself or is listed twice, or whose percent isn't a whole number from 0 to 100.
- If the new itinerary leaves the flown flights out, the rest may start from any airport.
