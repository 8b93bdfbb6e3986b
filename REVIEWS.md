# Reviews

## 2027-01-08, at be3e0e1

### What was tried
All of it went through the built command.
- About 80 requests by hand: overnight stops that change again, journeys that stop short or start later, declines of split and flown items, each limit in README.md, the largest prices and flying times, accounts that don't add up, and JSON that's cut short, doubled, oddly encoded or has repeated keys. Nothing panicked, and the bad input was refused.
- 30,000 random histories of four reroutings, with substitutes, flown flights and overnight stops. The cents always added up, a rerouting that changed nothing refunded nothing and left each pass as it was, and a decline left the other items as if it had never been bought.
- 2,000 journeys, 2,000 flights, 50,000 offers, and 100,000 items with 60,000 uses and declines. Each took under a second.

### Bugs
These use the rules in TICKET.md's table. A number after a route is its minutes, and a flight's carrier is the start of its id.

Bugs 1 and 2 start the same way. Journey `out` is AA1 JFK-FCO 510, with a bag32 for 60.00 and legroom for 120.00. It becomes `out`: AA2 JFK-LHR 420, and `day2`: AA3 LHR-FCO 140. Both passes rightly have both extras, and nothing is refunded. That itinerary and those accounts go into a second rerouting. The detailed rules in NOTES.md, which take each old journey by itself, lead to what the program then does, but they clash there with the rules that must always hold.

**1. When an overnight trip is rerouted again, a flight can lose its extras with no refund.**
- Input: the second rerouting is to `out`: AA7 JFK-BOS 60, `mid`: AA8 BOS-MAD 400, and `day2`: AA9 MAD-FCO 140. The new journey is listed straight after `out`, as README.md asks.
- Right: all three passes have the bag and the legroom, as they do if AA1 becomes this itinerary in one step. Both were bought for the whole way, and AA honors both (rules 1 and 4).
- Seen: `AA8 BOS-MAD: no extras`, and `Refund: 0.00`. The passenger has to buy the bag again to cross the Atlantic.
- A milder form: the second rerouting is to `out`: AA7 JFK-BOS 60, and `day2`: BA9 BOS-FCO 480. BA9 gets preferred instead of legroom, and 12.00 comes back, where one step refunds 42.67. So 90.00 is kept for an hour of legroom.

**2. When an overnight stop is taken out again, extras that can be delivered are refunded.**
- Input: the second rerouting is back to `out`: AA1 JFK-FCO 510, with `day2` empty. (Leaving `day2` out is refused.)
- Right: no refund. The passenger has just the flight and the extras that they bought, and SPEC.md refunds "only the parts that can no longer be delivered" (also rule 4).
- Seen: AA1 has both extras, and 60.00 is refunded as well, 30.00 of each, since "nothing in the new itinerary takes its place". With AA1 in `day2` and `out` empty, it's 120.00.
- With `out`: AA2 and AA9 LHR-FCO 140, and `day2` empty, the same 60.00 is refunded. The bag still goes the whole way, and AA9 has no legroom although AA offers it. If that flight keeps the id AA3, the answer is right.

**3. A lounge visit at the origin is refunded if the journey now starts at its old connection.**
- Input: `out` is AA5 BOS-JFK 60 and AA1 JFK-FCO 510, with a lounge for 40.00 on AA5. It becomes AA7 JFK-FCO 510, or just AA1.
- Right: a lounge at JFK, and no refund. NOTES.md says that a visit whose airport is gone "moves from an origin to the new origin", and it does move if AA7 leaves from EWR.
- Seen: no extras, and 40.00 refunded as having no replacement. No money is lost. If the owner wants this, NOTES.md should say so.

### For the owner to decide
README.md or NOTES.md gives or implies each of these but the last. Each was seen, and could hurt someone.
- **Any unknown end counts as a nearby airport.** JFK-FCO becomes JFK-BOS, and the whole 180.00 is kept for that hour. A passenger who has flown JFK-LHR and is sent back to JFK gets nothing back either.
- **Only a journey that ends at the destination continues a trip.** If JFK-BOS is followed by a new journey BOS-CIA, or JFK-LHR by a new journey LHR-FCO-NAP, the later flights have no extras and nothing is refunded. The same happens if the new journey is listed after the way back.
- **Leaving flown flights out changes a later refund.** With JFK-LHR flown and LHR-FCO canceled, a bag for 60.00 is refunded 15.00. If an earlier rerouting's new itinerary left the flown flight out, which is allowed, it's refunded 60.00.
- **A bag that's declined halfway is refunded whole,** even after 420 of its 560 minutes. A cancellation at that point refunds a quarter.
- **A visit doesn't try the other departure from its airport.** AA1 becomes BA1 JFK-BOS, BA2 BOS-JFK and AA9 JFK-FCO. The lounge at JFK is refunded, though AA9 offers it.
- **A rerouting that changes nothing can swap two visits,** as README.md says. A lounge for 50.00 became a club, with 25.00 refunded, and one for 10.00 took its place.
- **A changed `per` can go unnoticed.** Legroom that's later called per airport stays on the first of two new flights, with no refund for the second.
- **One passenger can get two seats.** Legroom on one flight and preferred on the next are combined onto a BA flight. Its pass has preferred twice, and both are paid for, unless the offer has a `limit` of 1.
- **Passes aren't always in the order of travel.** Those of an added journey come last, so the second day of the way out is listed after the way back. No order is promised.

## 2027-01-08, second review, at 2e1b166

The code is as it was in the review above, so its three bugs are still open.

### What was tried
- About 35 histories by hand, through the built command: routes that change and then change back, a cancellation and then a rebooking, ground transfers, flights that move between journeys, and journeys that start later.
- 12,000 random reroutings, each asked again in ways that shouldn't matter: with its JSON keys shuffled, its purchases, accounts, journeys and offers in another order, its flown flights left out, or an old flight's id on a new route. The answer never changed.
- 2,400 requests with one field missing, null, unknown or of the wrong type, at every depth. Nothing panicked, and none was wrongly accepted. Control characters in ids reach neither the summary nor an error message.
- A link, a pipe and a folder as the file, closed input and output, and the command piped into itself. The exit codes are as README.md says.
- README.md's library example, in a new program. It builds, and refunds 95.00 and then 115.00.
- Ties among 100,000 items, a price over 2^53 passed along in the accounts, and 2,000 flights in reverse. Each took under a second.

### Bugs
These use the rules and the routes A, B and D of TICKET.md, and are numbered on from those above. IB offers nothing.

**4. A substitute's difference is refunded again when a route changes back and forth.**
- Input: route D, with legroom for 120.00, becomes route B, then D, and then B again, with the accounts passed along.
- Right: 12.00 the first time, and nothing after that. It's the same substitute on the same flight, and rule 6 says that "no difference is refunded twice, however often I'm rerouted". With route A in place of the second D, the program does refund nothing more.
- Seen: `12.00 for legroom on BA4 (p0): preferred is given instead`, then nothing, and then the same line for 9.00. Another round refunds 6.75 more. AA2 has the legroom all along, but holds 90.00, then 81.00, then 74.25.
- NOTES.md's detailed rule, that differences are "divided and combined by the same rules as its cents", leads to this. It and rule 6 both come from the owner's ticket on substitutes, where rule 6 was the one that must hold.

**5. Minor: a lounge visit at a connection is refunded after a ground transfer, though a replacing connection has room.**
- Input: route A, with a lounge for 40.00 on AA3, becomes AA2, IB5 LGW-MAD 140 (`after_ground_transfer`) and AA6 MAD-FCO 140.
- Right: a lounge at MAD, and no refund. NOTES.md moves a visit "from a connection to the first replacing connection that has room for it" (also rule 4). It does go to MAD if the first flight is AA9 JFK-LGW, with no transfer.
- Seen: no pass has an extra, and `40.00 for lounge on IB5 (p0): the carrier doesn't offer it`. It's the same if AA2 was flown, or if the last two flights are a journey that continues `out`. With BA5 for IB5, the passenger gets a club at LGW and not the lounge at MAD. No money is lost.

### For the owner to decide
NOTES.md or README.md gives or implies each of these. Each was seen, and isn't in the list above.
- **A cancellation and then a rebooking loses the bag.** On route A with a bag32 for 60.00, AA2 is flown and AA3 canceled, so 15.00 comes back and 45.00 counts as used. If AA9 LHR-FCO is then added, it has no bag, and the passenger has 15.00 to buy one with. In one step the bag is carried.
- **After a move to a nearby airport, the real destination no longer continues the trip.** Route D becomes JFK-CIA, and then JFK-BOS with a new journey BOS-FCO straight after it. BOS-FCO has neither the bag nor the legroom, and none of their 180.00 comes back.
- **Only a new id listed afterwards continues a trip.** The other flight has no extras, and nothing is refunded, if it's in a journey listed before `out`, at the start of the passenger's next old journey, or in a `day2` that an earlier rerouting left empty.
- **A journey that loses its start or its middle is refunded nothing.** Route A becomes AA3 alone, and the bag's whole 60.00 is kept for a quarter of the way. Losing the end refunds its share.
- **Other shares come back twice too, as in bug 4.** Legroom on D that goes to AA2 and IB5 LHR-FCO 140, back to D and there again is refunded 30.00 and then 22.50. A bag on route A whose AA3 is canceled, restored and canceled is refunded 15.00 and then 11.25.
- **A bag that has flown most of the way can come back whole.** With AA2 flown, all 60.00 is refunded if AA3 becomes an IB flight, or if it moves to the next day's journey and that is then canceled. Canceling AA3 outright refunds 15.00.
- **An unrelated trip can be taken as continuing a journey.** Route D becomes JFK-CIA, and the passenger adds CIA-MAD and MAD-FCO on IB, 150 minutes each. 85.00 of the 180.00 is refunded, though both extras are delivered to Rome.
- **A flight number isn't enough for an id.** If a later JFK-FCO journey is moved onto that day's AA1 while `out` is moved off it, the legroom goes to the later journey. README.md's examples use bare flight numbers, and don't say that an id must tell dates apart.
