# Notes

## Rules that must always hold
1. Every receipt, total and sum in the report matches a plain calculation to the paisa, in which each cart or example is priced alone, without the promotions that were off for it.
2. No total goes negative, for a cart or for any line in it.
3. Mutually exclusive offers never apply to the same cart.
4. The item discounts add up to the cart's discount.
5. No promotion applies without its coupon, card or minimum spend, and no discount goes over its cap.
6. Rounding up adds less than a rupee to a percentage, once for each promotion. Amounts off and free delivery are never rounded.
7. No kind of money-losing cart in the sample, and no budget that runs out, goes unreported.
8. An enforced budget is never overspent, and never runs out at a cart that it could pay for.
9. Every example really does sell below cost, with just the promotions that it's reported under, and keeps at least one unit of its cart's worst line, if the cart has one. None of its lines can be cut to a smaller quantity from 1 to 20 and still lose with those promotions, unless it was still shrinking after 10,000 cuts.
10. A program that makes any of the package's calls can be released.

## Other rules
- Enforcing budgets has to take at most about twice the memory of only reporting them. With long carts, reporting them has to take at most about twice as long as enforcing them.
- A position past the last cart isn't refused. It gives what was off when the carts ended.
- The sums that can be too large are those of what the carts really paid and got, so enforcing budgets can change whether a report is refused.
- The shop pays for all of a card offer. Where a bank pays part, losses and spending are overstated.
- Tax isn't modelled.
- An example comes from the first of its kind's carts that has the fewest lines, whatever was off for the others.
- If a receipt is asked for with both a bad cart and a position that the sale lacks, the position is what's refused.
- An empty cart isn't delivered, so it pays nothing, costs nothing and gets no promotion.
- A coupon or a card that no promotion names is ignored, so the same carts can be run after a promotion is removed.
- Entering a coupon twice is the same as entering it once.
- An item may be on several lines of a cart, and those lines aren't merged.
