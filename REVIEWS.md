# Reviews

## 2027-01-08, at be3e0e1

### What was tried
All of it went through the built command.
- About 80 requests by hand: overnight stops that change again, journeys that stop short or start later, declines of split and flown items, each limit in README.md, the largest prices and flying times, accounts that don't add up, and JSON that's cut short, doubled, oddly encoded or has repeated keys. Nothing panicked, and the bad input was refused.
- 30,000 random histories of four reroutings, with substitutes, flown flights and overnight stops. The cents always added up, a rerouting that changed nothing refunded nothing and left each pass as it was, and a decline left the other items as if it had never been bought.
- 2,000 journeys, 2,000 flights, 50,000 offers, and 100,000 items with 60,000 uses and declines. Each took under a second.

### Bugs
These use the rules in TICKET.md's table. A number after a route is its minutes, and a flight's carrier is the start of its id.

Bugs 1 and 2 start the same way. Journey `out` is AA1 JFK-FCO 510, with a bag32 for 60.00 and legroom for 120.00. It becomes `out`: AA2 JFK-LHR 420, and `day2`: AA3 LHR-FCO 140. Both passes rightly have both extras, and nothing is refunded. That itinerary and those accounts go into a second rerouting. The detailed rules in NOTES.md, which take each old journey by itself, lead to what the program then does, but they clash there with the rules that must always hold.

**1. When an overnight trip is rerouted again, a flight can lose its extras with no refund.**
- Input: the second rerouting is to `out`: AA7 JFK-BOS 60, `mid`: AA8 BOS-MAD 400, and `day2`: AA9 MAD-FCO 140. The new journey is listed straight after `out`, as README.md asks.
- Right: all three passes have the bag and the legroom, as they do if AA1 becomes this itinerary in one step. Both were bought for the whole way, and AA honors both (rules 1 and 4).
- Seen: `AA8 BOS-MAD: no extras`, and `Refund: 0.00`. The passenger has to buy the bag again to cross the Atlantic.
- A milder form: the second rerouting is to `out`: AA7 JFK-BOS 60, and `day2`: BA9 BOS-FCO 480. BA9 gets preferred instead of legroom, and 12.00 comes back, where one step refunds 42.67. So 90.00 is kept for an hour of legroom.

**2. When an overnight stop is taken out again, extras that can be delivered are refunded.**
- Input: the second rerouting is back to `out`: AA1 JFK-FCO 510, with `day2` empty. (Leaving `day2` out is refused.)
- Right: no refund. The passenger has just the flight and the extras that they bought, and SPEC.md refunds "only the parts that can no longer be delivered" (also rule 4).
- Seen: AA1 has both extras, and 60.00 is refunded as well, 30.00 of each, since "nothing in the new itinerary takes its place". With AA1 in `day2` and `out` empty, it's 120.00.
- With `out`: AA2 and AA9 LHR-FCO 140, and `day2` empty, the same 60.00 is refunded. The bag still goes the whole way, and AA9 has no legroom although AA offers it. If that flight keeps the id AA3, the answer is right.

**3. A lounge visit at the origin is refunded if the journey now starts at its old connection.**
- Input: `out` is AA5 BOS-JFK 60 and AA1 JFK-FCO 510, with a lounge for 40.00 on AA5. It becomes AA7 JFK-FCO 510, or just AA1.
- Right: a lounge at JFK, and no refund. NOTES.md says that a visit whose airport is gone "moves from an origin to the new origin", and it does move if AA7 leaves from EWR.
- Seen: no extras, and 40.00 refunded as having no replacement. No money is lost. If the owner wants this, NOTES.md should say so.

### For the owner to decide
README.md or NOTES.md gives or implies each of these but the last. Each was seen, and could hurt someone.
- **Any unknown end counts as a nearby airport.** JFK-FCO becomes JFK-BOS, and the whole 180.00 is kept for that hour. A passenger who has flown JFK-LHR and is sent back to JFK gets nothing back either.
- **Only a journey that ends at the destination continues a trip.** If JFK-BOS is followed by a new journey BOS-CIA, or JFK-LHR by a new journey LHR-FCO-NAP, the later flights have no extras and nothing is refunded. The same happens if the new journey is listed after the way back.
- **Leaving flown flights out changes a later refund.** With JFK-LHR flown and LHR-FCO canceled, a bag for 60.00 is refunded 15.00. If an earlier rerouting's new itinerary left the flown flight out, which is allowed, it's refunded 60.00.
- **A bag that's declined halfway is refunded whole,** even after 420 of its 560 minutes. A cancellation at that point refunds a quarter.
- **A visit doesn't try the other departure from its airport.** AA1 becomes BA1 JFK-BOS, BA2 BOS-JFK and AA9 JFK-FCO. The lounge at JFK is refunded, though AA9 offers it.
- **A rerouting that changes nothing can swap two visits,** as README.md says. A lounge for 50.00 became a club, with 25.00 refunded, and one for 10.00 took its place.
- **A changed `per` can go unnoticed.** Legroom that's later called per airport stays on the first of two new flights, with no refund for the second.
- **One passenger can get two seats.** Legroom on one flight and preferred on the next are combined onto a BA flight. Its pass has preferred twice, and both are paid for, unless the offer has a `limit` of 1.
- **Passes aren't always in the order of travel.** Those of an added journey come last, so the second day of the way out is listed after the way back. No order is promised.
