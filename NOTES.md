# Notes

## Open questions
SPEC.md leaves these open. Each has the answer that the package gives today.

- **Does a promotion stop when its budget runs out?** No. Every cart is priced by itself, so the report shows the full demand, and names the first cart that the budget couldn't have paid for. Spending a budget exactly isn't running out.
- **Who pays for a card offer?** The shop pays for all of it. Where a bank pays part, losses and spending are overstated.
- **Is a minimum spend judged before or after discounts?** After the promotions that come earlier in the order. To judge free delivery on list prices, put it first.
- **Does delivery count toward selling below cost?** Yes, on both sides: the fee that the shopper pays, and what delivery costs the shop. Tax isn't modelled.
- **What is a "kind" of money-losing cart?** The exact set of promotions that applied to it, which may be empty.
- **How long may an example take to shrink?** Up to 10,000 cuts to its lines, which only a cart of over 10,000 units can need. With no limit, every example would be as small as single cuts can make it, but one cart could hold up a run for a long time.

## Rules that must always hold
1. Every total, and every sum in the report, matches a plain calculation to the paisa.
2. No total goes negative, for a cart or for any line in it.
3. Mutually exclusive offers never apply to the same cart.
4. The item discounts add up to the cart's discount.
5. No discount goes over its cap.
6. Every reported example really does sell below cost, with just the promotions that it's reported under.
7. No kind of money-losing cart in the sample, and no budget that runs out, goes unreported.
8. No promotion applies without its coupon, card or minimum spend.

## Other rules
- An empty cart isn't delivered, so it pays nothing, costs nothing and gets no promotion.
- A coupon or a card that no promotion names is ignored, so the same carts can be run after a promotion is removed.
- Coupons, cards, categories and groups are compared exactly, including case. Entering a coupon twice is the same as entering it once.
- An item may be on several lines of a cart, and those lines aren't merged.
