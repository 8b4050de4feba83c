# promostack

promostack tests a shop's sale before it goes live. You give it your items with their costs, your promotions in order, and some sample carts. It tells you what each promotion would spend, where each budget would run out, and which combinations of promotions sell below cost. For each of those it shows a small cart that loses money.

It's a package for Stet programs, and it runs a million ordinary carts in about a tenth of a second.

## Run a sale

Make a program and add the package to it. Replace DIR with the path of this folder.

```sh
stet new shop tool empty
cd shop
stet add DIR shop/promostack
```

Put this in src/main.stet. It runs two carts through a coupon and a card offer.

```stet
import shop/promostack { Cart, Item, Line, Promotion, Sale }

fn main() {
  sale = Sale {
    items: [Item { name: "Kurta", price: 1000, cost: 750 }, Item { name: "Diya", price: 50, cost: 30 }],
    promotions: [
      Promotion { name: "FEST", benefit: :percent_off(20), coupon: "FEST", cap: 500 },
      Promotion { name: "Lotus card", benefit: :amount_off(100), cards: ["Lotus"], min_spend: 500, budget: 150 },
    ],
  }

  report = promostack.run(sale, [
    Cart { lines: [Line { item: 0 }], card: "Lotus" },
    Cart { lines: [Line { item: 0 }, Line { item: 1, quantity: 3 }], coupons: ["FEST"], card: "Lotus" },
  ])

  for position, spending in report.by_promotion {
    Console.print("{sale.promotions[position].name} spent {spending.spent}")
    if spending.over_budget_at is some(cart) { Console.print("  over budget at cart {cart}") }
  }

  for loss in report.losses {
    names = loss.promotions.map(position => sale.promotions[position].name).join(" + ")
    Console.print("{names}: pays {loss.example.receipt.total}, costs {loss.example.receipt.cost}")
  }
}
```

`stet run src/main.stet` then prints this:

```text
FEST spent 230.00
Lotus card spent 200.00
  over budget at cart 1
FEST + Lotus card: pays 700.00, costs 750.00
```

Carts count from 0, so it's the second that takes the card offer over its budget. Each promotion is safe alone, but together they lose money. The package has shrunk that cart to one kurta, which pays 700 and costs the shop 750.

For a larger sale, run `stet build demo/main.stet -o tmp/demo && tmp/demo` in this folder. It takes a million carts through 34 promotions, first with their budgets only reported, and then with them enforced.

## Before you rely on a report

The package only finds the losses that your sample carts have, so a report with none doesn't show that a sale is safe. There are three more things to watch for.

**Check your names.** Coupons, cards, categories and groups are compared exactly, including case, and nothing warns of a misspelling. A misspelt coupon, card or category switches an offer off, and a misspelt group lets exclusive offers stack. A blank coupon is still a coupon, so `coupon: ""` only applies to carts that enter `""`. For no coupon, leave it as `none`.

**The order of a cart's lines can change its bill.** A discount is shared among the lines in order, so another order can move a paisa from one line to the next. That paisa can decide a minimum spend, and so a whole offer. List the lines as your checkout does.

**Long carts that lose money are much slower.** A million carts of 40 lines, half of them losing, can take 10 to 20 seconds, since nearly every one that loses has its own combination of promotions, and needs its own example.

## What is proved and what is only tested

Stet's prover has checked these for every sale and every cart:
- Every bill follows the pricing rules to the paisa, and is never negative. Its item discounts add up to its discount.
- Mutually exclusive promotions never apply together. No promotion goes over its cap, or applies without its coupon, card or minimum spend.
- A report's revenue, cost and spending for each promotion are exact. It names the right cart for each budget that runs out, and an enforced budget is never overspent.
- Every combination of promotions that lost money on one of your carts is reported, and its example really does sell below cost.

These are only tested:
- The number of carts and the amount under each combination and each loss are right, and both lists are in order.
- An example is as small as this page says.
- `run` and `totals` always finish, and never panic.
- The pricing rules that the proofs use are the ones on this page.

[The proofs and tests in detail](#the-proofs-and-tests-in-detail) has the full lists.

## Calls

| Call | What it returns |
|-|-|
| `run(sale, carts)` | A `Report` (report.stet): spending for each promotion and each combination of them, the cart at which each budget ran out, and each kind of money-losing cart with a small example |
| `totals(sale, carts)` | What each cart pays, to compare with your own checkout |
| `price(sale, cart)` | One cart's `Receipt` (pricing.stet), with what each promotion gave and each line's discount |
| `price_without(sale, cart, off)` | The same, with the promotions at the positions in `off` switched off. Their order and repeats don't matter, and one that the sale lacks fails with `UnknownPromotion` |
| `report.off_for(position)` | The promotions that were off for the cart at that position, in the sale's order |

sale.stet describes every field of a sale and a cart. Amounts are rupees with two decimal places. Items, promotions and carts are referred to by their positions, from 0. A call fails if a cart has an unknown item, or if an amount in paise doesn't fit in 64 bits.

## How a cart is priced

The promotions are tried in order, each on what the earlier ones have left.

1. The cart needs the promotion's coupon and one of its cards, if it asks for them, and an item that it covers. What's left to pay for the covered items has to reach `min_spend`. No promotion that shares one of its `exclusive_groups` may have applied.
2. It gives a percentage of the covered items, or an amount off them, or the delivery fee. A percentage is rounded down to the paisa, or up to a whole rupee if the promotion `rounds_up`. It never takes more off the covered items than is left on them.
3. That's limited by its `cap`. A discount on items is also limited by what's left of the sale's `cart_cap`. A promotion that ends up giving nothing hasn't applied.
4. A discount is shared among the covered lines in proportion to what's left on them. The running total of the shares is rounded down, in the cart's order, so 1.00 over three equal lines is 0.33, 0.33 and 0.34.

A cart sells below cost if it pays less than its items and its delivery cost the shop. Its *kind* is the set of promotions that applied.

## Examples

Each kind of loss has one example, which is part of one of your carts. Other carts of its kind may lose for other reasons, so run the sale again after you've cured an example.

A cart's *worst line* is the one whose cost is furthest above what's paid for it, over all its units and leaving delivery out. On a tie it's the first. If no line is paid for below its cost, there's none. An example keeps at least one unit of its cart's worst line, even if the rest would lose without it.

Apart from that unit, no single line, unit, coupon or card can be taken from an example without ending the loss or changing the kind. Nor can any line be cut to a smaller quantity from 1 to 20. The one exception is a cart of over 10,000 units that's still shrinking after 10,000 cuts to its lines. Its example is left as it is by then, and still sells below cost.

An example still needn't be the smallest possible. A smaller one may take changes to several lines at once. And if only a few quantities lose, as with rounding, and all of them are over 20, a line can stay large.

## Rounding up

For an offer that's shown in whole rupees, set `rounds_up`. This one takes 150 off a kurta of 999, where it would otherwise take 149.85:

```stet
Promotion { name: "FEST", benefit: :percent_off(15), rounds_up: true }
```

The exact percentage is rounded once for the promotion, so a line's share may have paise. Any fraction counts, even less than a paisa, but a whole amount or 0 stays as it is. The extra paise are part of what the promotion gave, for later promotions, budgets and the report. Amounts off and free delivery ignore the setting.

The limits come after the rounding, so an offer that reaches one may still have paise. With a cap of 149.90 this one gives 149.90, and 100% off 49.50 gives 49.50.

## Budgets

A report names the first cart that each budget couldn't pay for. Spending a budget exactly isn't running out. By default that stops nothing, so the report shows the full demand.

If a sale has `enforces_budgets: true`, then `run` and `totals` switch promotions off as a real site would. Each call starts with full budgets, and takes the carts in order.

1. If a promotion would give a cart more than is left of its own budget, it stops. It gives nothing to that cart or to any later one. So it excludes nothing and uses none of the cart cap, and the later promotions are judged without it.
2. If all that the cart would then get is more than is left of the sale's budget, the sale ends. Every promotion is off for that cart and all later ones, which still count in the report. That doesn't mark any promotion's own budget as run out, but a stop at the same cart still counts.

Every number in the report is of what the carts really got. An example has the position of its cart in `from_cart`, and shrinks with just the promotions that were off for that cart. Ask the report which those were:

```stet
off = report.off_for(loss.example.from_cart)
receipt = promostack.price_without(sale, loss.example.cart, off)  // This is loss.example.receipt.
```

Pricing one cart never looks at budgets. To explain a shopper's bill, call `price_without(sale, carts[at], report.off_for(at))`.

## Speed and memory

bench/main.stet times 20 drafts of a sale with 60 promotions, over the same million carts. Each report has about 440,000 combinations, and 7,000 to 62,000 kinds of loss. On a shared Intel Xeon with AVX-512, counting the time to free each report:

| | One core | Four cores |
|-|-:|-:|
| `run`, for each draft | 150 ms | 65 ms |
| `totals` | 70 ms | 27 ms |

Its memory peaks at about 400 MB, of which 265 MB is the caller's carts and sales. bench/shapes.stet times tiny and unusual inputs. A draft whose percentages mostly round up takes about a tenth longer.

Enforcing budgets takes one more pass over the carts. These are bench/shapes.stet's times for `run` on a million carts and 60 promotions, on four cores:

| | Not enforced | Enforced |
|-|-:|-:|
| A draft, with its own budgets | 55 ms | 100 ms |
| The same, with budgets that stop its promotions one after another | | 80 ms |
| 60 promotions that all apply to every cart, and all stop | 70 ms | 160 ms |

With 1,000 carts of 4,000 lines, and 60 budgets that run out one after another, `run` takes 0.3 s if they're only reported and 0.6 s if they're enforced.

Two costs grow with the square of their input, far past the sizes that it's meant for:
- Memory grows with the number of promotions. 10,000 single-use coupons take about 65 MB, 30,000 take 240 MB and 100,000 take 2 GB, whether or not their budgets are enforced.
- Time grows with the number of lines that an example can't do without. One of 1,000 lines takes 7 ms to shrink, and one of 32,000 takes 8 s. More promotions and units make it slower: with 31 promotions and 100 units a line, 900 lines take 3 s or more.

A cart is also priced again for each enforced budget that runs out at it, so 10,000 that all run out at one cart take 3 s.

## The proofs and tests in detail

rules.stet states "How a cart is priced" exactly, and shares no code with the package. Every way in which the package prices a cart is proved to follow it, whichever promotions are off. The claims that callers can rely on are in promostack.stet. All the proofs assume that there's enough memory.

### Proved of receipts and totals

These hold of every receipt, whether it's from `price`, from `price_without` or on one of `run`'s examples:
- Just the promotions that the rules allow apply, each gives just its amount, and each line gets just its share. None applies without its coupon, card or minimum spend, or while it's off.
- The total is the list price plus delivery, less what the promotions gave. It's never negative, and no line is discounted by more than its price.
- Mutually exclusive promotions never apply together.
- The item discounts add up to the cart's discount.
- No promotion applies twice or gives more than its cap, and the cart's discount keeps to the cart cap.
- Rounding up adds less than a rupee to the exact percentage. A promotion that doesn't round up never gives more than its percentage, its amount off or the delivery fee.
- When a percentage that rounds up applies, it gives whole rupees, and no less than the exact percentage. The exceptions are when it reaches its own cap or the cart cap, or makes the covered items free.

Each amount from `totals` is what the rules give its cart with the promotions that were off for it, to the paisa. If budgets aren't enforced, nothing is off, so each total is the one that `price` gives.

### Proved of reports and budgets

These hold of every report that `run` returns:
- The revenue and the cost are exact, and so are the spending and the number of carts, for each promotion and for the whole sale.
- A budget is reported to run out just if it does, and at the right cart.
- Every kind of money-losing cart in the sample is listed, and no other. The same goes for combinations, so none has two exclusive promotions. Their counts and amounts are only tested.
- Every example has the receipt that `price_without` gives it with what `off_for` lists for its `from_cart`, and sells below cost with just the promotions that it's listed under.
- The cart in an example's `from_cart` sells below cost with the same promotions. The example has no more of any item than that cart, and no coupon or card that it lacks.
- The example has at least one unit of the item on that cart's worst line.

These hold of enforced budgets, in both `run` and `totals`:
- None is overspent.
- A promotion only stops at a cart that it can't pay for, given the stops before it. None stops after the cart at which the sale ended.
- The sale only ends at a cart that it can't pay for, once the promotions that can't pay for it have stopped.
- A promotion is off from its stop or the sale's end, and never before. `off_for` lists just those.

### Proved of failing and finishing

- `price` and `price_without` always finish, and never panic. They fail just if the cart has an unknown item or is too large, or if `off` has a position that the sale lacks.
- `totals` fails just if some cart can't be priced, and names the first. So does `run`, which also fails if the revenue, the cost or the whole sale's spending is too large.
- A cart that any call refuses really has the problem that's named.
- `run` prices and adds up the carts in batches. That work on a batch always finishes and never panics, and none of its amounts overflows.
- The whole search for where reported budgets ran out always finishes and never panics, including the loops that share it among the cores. When it goes through carts one at a time, it prices no more than it's given, however many budgets it looks for.
- Shrinking an example always finishes. When it takes units away, it tries at most 830,000 smaller carts for each line, whatever the quantities.

### Only tested

The tests compare the package with a plain version of `run` (plain_report.stet), with a separate slow model (tests/model.tests), and with cases worked out by hand. They alone check these:
- The other steps of `totals` and `run` always finish, and never panic. The proofs show that those calls are right whenever they return or fail. Any index or sum that isn't proved safe is checked at run time.
- Each combination and each kind of loss has the right number of carts and the right amount. None is listed twice, and they're in order.
- No single line, unit, coupon or card can be taken from an example, apart from the worst line's last unit, and no line can be cut to a quantity from 1 to 20.
- An example keeps its lines in the cart's order, and keeps the worst line itself if its item is on several.
- rules.stet says what this page does, and a promotion that's off is the same as one that's taken out of the sale.

Scripts check built programs on large sales:
- test/million.stet checks totals, reports and examples against `price_without`, on 13 sales of up to a million carts.
- test/mailing.stet checks the answers for 30,000 single-use coupons, and test/wholesale.stet does so for carts of 4,000 lines.
- test/budgets.sh compares reporting budgets with enforcing them. It fails if enforcing single-use coupons takes over twice the memory, or if reporting on long carts takes over three times as long.
- slow/release.sh releases and runs programs that add the package: the one at the top of this page, one that makes all five calls, and one for each call.

## A tour of the code

The package prices a cart in three ways. The plain calculation (pricing.stet) serves `price` and `price_without`. The *lanes* (block.stet) take 32 carts through the promotions at once, with one in each vector lane. A lane holds a cart of up to one crore rupees and 4,096 lines. The *till* (till.stet) prices one cart at a time, for larger carts and for the work that doesn't suit the lanes.

`run` (report.stet) takes these steps, and shares each among the cores:

1. The sale becomes tables of numbers (plan.stet).
2. If budgets are enforced, it finds where they stop (enforcement.stet). The later steps leave what's off out of each cart's offers (stops.stet).
3. Each batch of carts becomes compact baskets (baskets.stet). Those that are alike go through the lanes together (batch.stet), and what each got is written down (books.stet, tally.stet).
4. If budgets are only reported, the till finds where each ran out, in one pass for all those that share a batch (overruns.stet). If the carts are long, the lanes first narrow that to small parts of the batch.
5. What the carts got and lost is added up by combination (ledger.stet), sorted (ranking.stet), and listed (combinations.stet, losses.stet).
6. The till shrinks an example of each kind of loss (examples.stet, shrinker.stet).

`totals` (totals.stet) takes the first three steps, but only keeps what each cart pays.

plain_report.stet and plain_shrinker.stet are slow models, which only the tests run. proofs/ holds each module's lemmas. AGENTS.md says where the tests go, and how to check a change.
