# Reviews

## 2027-01-08, of commit 4005e4b

**No bug found.**

### What was tried
All of it went through a built program that adds the package as README.md says. README.md's example prints what it shows.

- About 26,000 made-up sales, against a new model in Python. It compared totals, receipts, what was off, refusals, and the report's counts, amounts and order. It also checked that examples lose money, come from the right cart and can't spare a line, unit, coupon or card.
- Those sales had 0 to 200 promotions, both kinds of rounding, budgets enforced or not, and amounts from 0 to 2^63 paise. They had empty and bad carts, carts at the edge of a lane, and names that were empty, nearly alike, in Hindi or full of NULs. Some also ran on one core and on three.
- Against the same model: a million carts through 70 promotions with enforced budgets, and carts of about 65,535 lines.
- 23,000 wholesale carts built to lose a paisa under rounding and minimum spends. Each ran in under 0.1 s.
- For time alone: 524,288 combinations with many ties, wherever their promotions sit in the sale, a million equal carts, and a cart of a million lines. Each report took under 0.5 s.

### For the owner to decide
None of these breaks a stated rule, but each could hurt a user.

1. **Enforced single-use coupons can take far more memory than README.md said,** which was 50 MB for 10,000 and 3 GB for 100,000. Take a kurta of 1,000 that costs 750, and coupons of 300 off, each with a budget of 300 and entered by two carts of one kurta. If budgets are enforced, 10,000 coupons took 480 MB, 30,000 took 3.8 GB and 50,000 took 10 GB. At that rate 100,000 need about 40 GB, which I didn't run. If they aren't, 10,000 took 67 MB and 100,000 took 2 GB. The square costs were accepted on the lower figures.
2. **An example may not be small if its loss comes from rounding up.** An item sells for 50 and costs 42.50, and the offer is 15% off, rounding up, with a minimum spend of 500. A cart of 1,001 shrinks to 11. Carts of 31, 127 and 1,023 don't shrink at all, though 11 shows the same loss of 0.50. README.md only promises that no *single* unit can go.
3. **An offer that rounds up can still give paise,** as NOTES.md's open questions say. If the checkout differs, its totals won't match.
   - On a kurta of 999, 15% off with a cap of 149.90 gives 149.90.
   - A cart cap in whole rupees does it too. With one of 200, and a plain 10% off first, the same 15% gives 100.10.
   - 100% off a diya of 49.50 gives 49.50, even with a kurta in the cart.
4. **A misspelt name switches an offer off without a warning.** With 30% off for the coupon "FEST" and a cart that enters "fest", or 30% off "Clothing" and an item in "clothing", the report shows no loss. The only sign is that the promotion has 0 carts.
5. **A report with no losses doesn't make a sale safe.** With 300 off, a cart of two kurtas (999 each, costing 750) reports none, though one kurta would lose 51. README.md says that only the sample's losses are found.
6. **Long examples can take longer than README.md's 7 ms for 1,000 lines.** With 31 promotions and 100 units on each line, one that needs about 900 lines took 1.7 s, and one that needs 3,600 took 13 s.

## 2027-01-08, of commit 31fd23f

**One bug found.** No answer was wrong.

### Bug: a program that calls `run` can't be released
- **Input.** Make a project with `stet new shop tool`, and delete its src/rules.stet, src/main.tests and test/run.sh. Run `stet add DIR shop/promostack`, put README.md's first example in src/main.stet, and run `stet release`. This was Stet 20270105-b000e3838.
- **Right answer.** It writes out/main. SPEC.md asks for a package that other programs import, `run` is its main call, and `stet release` is how a program is shipped.
- **What happened.** It exits with 1 and builds nothing. So it does with `--thorough`, with `--fresh`, and after `stet prove deps`.

  ```text
  release: FAILED: 2 claims aren't proved (deps/shop.promostack/proofs/tally.stet:140, deps/shop.promostack/proofs/tally.stet:187).
  ```

All three callers of `run` that I tried failed in this way, even one with one cart and no promotions. Callers of only `price` or only `totals` do release. `stet build` and `stet prove deps` pass in the caller, and `stet release` passes in the package itself. The gate doesn't catch it. I didn't work out whether the package or the toolchain is at fault.

### What else was tried
Answers were checked against `price_without`, cart by cart, as test/million.stet does, and examples for a spare line or unit.

- Other builds. `--no-avx512`, `--dev` and `--min` give the same answers, and the tests pass as JavaScript and as Wasm.
- Many callers at once, on several cores and in tasks, and calls cut short by a deadline or by a limit on CPU or memory. Every report that came back equalled that of a call made alone.
- Five million carts, with 1.7 million combinations.
- Promotions with 10,000 cards or categories each, out of 200,000 names that differ in a few characters. A million carts took under a second, and 300 were checked.
- Long carts with many kinds of loss or many budgets, mostly for time, and the same cart with its lines in another order.

### For the owner to decide
None of these breaks a stated rule, but each could hurt a user.

1. **An example can leave out the item that lost the money.** A TV sells for 50,000 and costs 45,000, and a diya sells for 50 and costs 30. Delivery has a fee of 49 and costs 60, and the offer is 20% off. 1,000 carts of a TV and then a diya lose 5,001 each, but their example is one diya, which loses 1. With the diya first, it's the TV. Raising the fee to 60 would cure the diya, and leave each cart losing 4,990.
2. **The order of a cart's lines can change its bill by a whole offer.** A is 200 off, and B is 150 off clothing with a minimum spend of 900. A kurta of 999 and then an item of 1,019 that isn't clothing pay 1,668. In the other order they pay 1,818, since a paisa more of A falls on the kurta. An offer that rounds up can likewise turn that paisa into a rupee. So a checkout that orders its lines differently won't match.
3. **A million grocery carts take far longer than README.md's 65 ms, and their examples are long.** Take 60 categories, each with its own 10% off, and items of 100 that cost from 80 to 100. With 40 random lines of 1 to 4 units, `run` took 13 s on four cores, and with 100 lines it took 69 s. `totals` took under 0.5 s. Nearly every losing cart is its own kind, so there are about 500,000 examples, which average 29 or 48 lines.
4. **With very long carts, reporting budgets is slower than enforcing them.** 1,000 carts of 4,000 lines, through 60 category offers, took 0.1 s with no budgets. With budgets that run out one after another they took 7 to 11 s, or at most 1 s if enforced.
5. **A misspelt group lets exclusive offers apply together,** with no warning. Two offers of 100 off, in the groups "coupon" and "Coupon", take 200 off a kurta. And `coupon: ""` isn't the same as no coupon, so a blank cell in the caller's data switches that offer off for carts that enter none.
