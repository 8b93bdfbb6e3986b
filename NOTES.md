# Notes
README.md explains the terms, and gives the rules that aren't here.

## Rules that must always hold
1. A rerouting never makes an extra that I've bought cost more, even when my trip goes on in another journey.
2. Every cent that I paid is used, transferred or refunded, and only one of those, however often I'm rerouted.
3. A refund from a package is at the package's discounted price, and my refunds never total more than I paid.
4. I keep every extra that can still be delivered, and only the rest is refunded. The two exceptions are an item that I decline, and that visits aren't rearranged when a journey leaves one airport twice.
5. My boarding pass shows only what its carrier honors, and each item that I bought at most once, as itself or as a substitute.
6. I never pay more for a substitute than its percent of my discounted price, and no difference is refunded twice, even when my route changes back and forth. The two exceptions are that more is refunded if a substitute's share has grown, or if its difference has gone with another part.
7. A substitute never takes room from an extra that I bought and that could be delivered.
8. An item that I decline takes no room from my others, and is on none of my passes, as itself or as a substitute, now or after a later rerouting.
9. While my trip reaches its destination, dividing it into days or joining them again neither loses nor refunds an extra that can still be delivered.
10. If my visit's connection is gone, I keep the visit whenever a new connection has room for it.

## Other rules

### Journeys and trips
- Journeys are matched by id. An old journey's destination is where its last old flight lands. It now ends where its last new flight lands, or with none left, where its last flown flight landed. If the new itinerary leaves the flown flights out, the rest may start from any airport.
- If a journey no longer ends at its destination, look at the journeys listed straight after it in the new itinerary, for as long as no old journey has their id. If one of them ends at that destination, the first that does, and those before it, continue the old journey. They're one trip from then on, even if it ends elsewhere, and it counts for all of a request's extras if any of its accounts records it.
- In a later rerouting, a trip takes in the new journeys that are listed between its own, unless they continue some other journey or trip. If they're inside two trips, the one whose list ends first takes them. If its first journey is left out of the new itinerary, it also takes in those at the top of the list, straight before one of its own. After its last, it takes in those that continue it as they would a single journey. An id that was left out of the old itinerary leaves its trip if it now continues another journey.
- Such a trip arrives if it has a flight to fly, and the last of those lands where its last old flight does. Otherwise each of its journeys is settled by itself, with any that continue it.

### Which flights replace which
- A journey and those that continue it are one route, and so is a trip that arrives, in the order that its flights are listed. A gap between two of its journeys counts as a ground transfer.
- A flight with the same id and route in both itineraries is kept. It replaces itself and no other, even out of order or in another journey. The rest of a route is taken without those flights, and cut at the airports that the old and the new both pass through in order, including both ends of a ground transfer. If they share airports in different orders, as many are used as can be, and which ones is left open.
- Between two such airports, flights are paired longest with longest. On the side with fewer flights, the shortest is paired with all that are left over.

### Where an extra goes
- A per-flight extra goes on every flight that replaces its own, and they divide its price by flying time. The share of each flight that can't deliver it or a substitute is refunded.
- A per-airport extra is one visit, at the first departure with room. It stays at its airport if the route still leaves from there. If the route does so twice, the visit has only the departure that takes the place of its own, or both if neither does.
- A visit whose airport is gone comes after the visits that were bought for the airport that it moves to. It tries the departures that play its part on the stretch that replaces its own. From the origin it then tries the new origin, even if that was a connection, and from a connection the route's other new connections, in order of travel. A connection is new if the old route, with its flown flights, didn't leave from that airport.
- A per-journey extra is on every pass of its journey, and is used once the whole journey is flown. It also goes on all of each journey that continues its own and has a flight to fly, or that a kept flight moves to, and the journeys divide its price equally. Each journey's share is refunded whole if one of its flights still to be flown can't honor it and it gets no substitute, even if the journey has begun.
- On a trip that arrives, a per-journey extra stays on its own journey, follows its kept flights, and goes on each journey that had no flight to fly and now has. Such an added or refilled journey divides its neighbor's share equally, and takes nothing from the other shares, which have no line for it. The share of a journey with no flight left to fly moves to its neighbor, unless it's finished.
- A journey's neighbor is the nearest earlier one of its trip, unless that still ends where it did and there's a later one. Then, or if there's no earlier one, it's the nearest later one. For an added or refilled journey only those that had a flight to fly count, and for an emptied one only those that have one now.
- A journey stops short if it isn't on a trip that arrives, nothing continues it, and it now ends not at its destination but where an earlier one of its old flights lands (the last such, if several do). Its dropped flights are the old ones beyond that point that are neither flown nor kept.
- A per-journey extra is then refunded the dropped flights' share of what it holds there, by flying time among all the journey's old flights, flown or not. That's one line, as having no replacement, before its other lines, and there's none if no flight is dropped. The rest is carried as usual, even if only to a journey that a kept flight moved to, and counts as used if it has no flight left to fly.

### Room
- The rules apply to unchanged flights too, so they have to list every carrier that honors an extra. If several offers fit a flight, the most generous counts.
- When flights or journeys are combined, the new one gets no more of an extra than the most that the passenger had on one of the old, not counting what's declined. The rest are refunded. The parts of an extra that an earlier rerouting split count as one. An item counts as the extra that was bought, whatever stands in for it.
- When there's room for only some of an extra, the cheapest stay and the dearest are substituted or refunded, whichever old flight they were on. An item goes by its whole discounted price, even if it was split since, and on a tie the earlier stays. Likewise, a reported use takes the cheapest that matches.

### Substitutes and differences
- Each rerouting places every extra before any substitute, so an item gets the extra that was bought back, free, if there's room. Then each share that would be refunded, though it has somewhere to go, gets the first of its substitutes that has room. Shares take their turns as for any scarce room: the cheapest item first, and visits that move last. If none has room, the share is refunded for the reason that the extra itself had none.
- A substitute needs an offer under its own rule, and counts toward that offer's limit along with any that were bought as such. Its own substitutes aren't tried. Each flight's share gets its substitute by itself, and a journey's share takes one that all of its remaining flights honor. A visit tries a substitute at each departure that's open to it, before it tries the next.
- With a substitute, a share holds at most that percent of its full price, rounded down, and the rest is refunded. Each share has one line, unless nothing comes back, which names the flight that a refund of the whole share would.
- A share's differences follow it through later reroutings, and go with any part that's used, dropped or refunded. The dropped flights take their share of the cents and of the differences, each rounded by itself. When a share is divided, its full price is, and its differences are spread by the parts' prices. Cents of them then move from the parts that have more than their substitute needs, or have none, to those that have less, in proportion to how much more or less.
- Shares that come from different old flights or journeys are reckoned separately, until their item is pooled. In each rerouting after that, any of its differences that's on a part which it keeps, and that no substitute needs, counts toward its new ones before they're refunded. The earlier parts give first, and then hold that much more. The earlier lines shrink first.

### Declining
- The entries of `declined` are taken in order, after the reported uses. An item matches one if it's held on that flight or journey, flown or not, and some share of it anywhere is still unused. The dearest goes by its whole discounted price, and on a tie is the later. The other items keep their prices.
- A declined item has one line for each flight or journey on which it had an unused share, even of 0, with the reason `declined` and no new flight, and no other line. What it holds on a flown flight or a finished journey, or is reported as used, counts as used. So does the rest of a journey that stops short with no flight left to fly, whose `declined` line is just for the dropped flights' share.

### Money
- All of a request's amounts are in one currency. We never charge, whoever asked for the change, and a refund is final, even if a later rerouting could have delivered the extra.
- If no item of a purchase has a list price, they count equally.
- Odd cents go to the shares that lost the most by rounding, and on a tie to the earlier. A journey of the old itinerary counts as earlier than an added one, wherever that's listed. Otherwise journeys go by their order in the old itinerary, or if both are added, in the new. On a tie between dropped flights and the rest of their journey, the odd cent isn't refunded.

### Refusals
- A request is refused whole if it has an unknown field, a repeated id or purchase, a code that isn't capitals and digits, flights that don't connect, or an extra with no rule or no place in the old itinerary. So is one that omits an unfinished journey, changes a flown flight's route or journey, has a flight to fly before a flown one in either itinerary, reports a use of something that isn't held, or whose total refund is over 2^63 - 1 cents.
- A request is also refused if any of its rules, even for an extra that wasn't bought, lists a substitute that has no rule, has a different `per`, is the extra itself or is listed twice, or whose percent isn't a whole number from 0 to 100.
