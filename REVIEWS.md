# Reviews

## 2027-01-08, of commit 4005e4b

**No bug found.**

### What was tried
All of it went through a built program that adds the package as README.md says. README.md's example prints what it shows.

- About 26,000 made-up sales, against a new model in Python. It compared totals, receipts, what was off, refusals, and the report's counts, amounts and order. It also checked that examples lose money, come from the right cart and can't spare a line, unit, coupon or card.
- Those sales had 0 to 200 promotions, both kinds of rounding, budgets enforced or not, and amounts from 0 to 2^63 paise. They had empty and bad carts, carts at the edge of a lane, and names that were empty, nearly alike, in Hindi or full of NULs. Some also ran on one core and on three.
- Against the same model: a million carts through 70 promotions with enforced budgets, and carts of about 65,535 lines.
- 23,000 wholesale carts built to lose a paisa under rounding and minimum spends. Each ran in under 0.1 s.
- For time alone: 524,288 combinations with many ties, wherever their promotions sit in the sale, a million equal carts, and a cart of a million lines. Each report took under 0.5 s.

### For the owner to decide
None of these breaks a stated rule, but each could hurt a user.

1. **Enforced single-use coupons can take far more memory than README.md said,** which was 50 MB for 10,000 and 3 GB for 100,000. Take a kurta of 1,000 that costs 750, and coupons of 300 off, each with a budget of 300 and entered by two carts of one kurta. If budgets are enforced, 10,000 coupons took 480 MB, 30,000 took 3.8 GB and 50,000 took 10 GB. At that rate 100,000 need about 40 GB, which I didn't run. If they aren't, 10,000 took 67 MB and 100,000 took 2 GB. The square costs were accepted on the lower figures.
2. **An example may not be small if its loss comes from rounding up.** An item sells for 50 and costs 42.50, and the offer is 15% off, rounding up, with a minimum spend of 500. A cart of 1,001 shrinks to 11. Carts of 31, 127 and 1,023 don't shrink at all, though 11 shows the same loss of 0.50. README.md only promises that no *single* unit can go.
3. **An offer that rounds up can still give paise,** as NOTES.md's open questions say. If the checkout differs, its totals won't match.
   - On a kurta of 999, 15% off with a cap of 149.90 gives 149.90.
   - A cart cap in whole rupees does it too. With one of 200, and a plain 10% off first, the same 15% gives 100.10.
   - 100% off a diya of 49.50 gives 49.50, even with a kurta in the cart.
4. **A misspelt name switches an offer off without a warning.** With 30% off for the coupon "FEST" and a cart that enters "fest", or 30% off "Clothing" and an item in "clothing", the report shows no loss. The only sign is that the promotion has 0 carts.
5. **A report with no losses doesn't make a sale safe.** With 300 off, a cart of two kurtas (999 each, costing 750) reports none, though one kurta would lose 51. README.md says that only the sample's losses are found.
6. **Long examples can take longer than README.md's 7 ms for 1,000 lines.** With 31 promotions and 100 units on each line, one that needs about 900 lines took 1.7 s, and one that needs 3,600 took 13 s.
