# Notes

## Open questions about the spec
- **What may a change that the passenger asked for cost?** The spec only rules out a higher cost when the airline is the cause, and gives no prices. The library doesn't ask for the cause, and never charges.
- **Can a per-journey extra be delivered in part?** We say no, since a bag that goes halfway is of no use. It's refunded whole unless every flight still to be flown honors it, even if the journey has begun. Sell an extra per flight if it's useful on its own on each one.
- **What is a part of a flight worth?** When one flight becomes several, we divide its extra's price by their flying time.
- **Is a lounge at another airport the same extra?** We say yes, if that airport takes the place of the one that was dropped.

## Rules that must always hold
1. A rerouting never makes an extra that I've bought cost more.
2. Every cent that I paid is used, transferred or refunded, and only one of those, however often I'm rerouted.
3. A refund from a package is at the package's discounted price, and my refunds never total more than I paid.
4. I keep every extra that can still be delivered, and only the rest is refunded.
5. My boarding pass never shows an extra that its carrier won't honor, or more of one than I bought.
