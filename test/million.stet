// Runs a million carts through the lanes, and checks the answers against pricing each one plainly.
import promostack { Amount, Cart, Item, Line, Promotion, Sale, Spending }

import ../bench/drafts { draft_count }
import ../demo/festival

// Adds what one cart got to the spending against a budget.
fn charge(edit spending: Spending, budget: Amount?, cart: Size, amount: Amount) {
  spending.carts += 1
  spending.spent += amount
  if spending.over_budget_at is none and budget is some(limit) and spending.spent > limit {
    spending.over_budget_at = cart
  }
}

fn check(holds: Bool, what: Str) {
  if not holds {
    panic("the lanes and the plain calculation differ in {what}")
  }
}

fn main() {
  demo = festival.sale()
  compare(demo, festival.carts(demo, 1_000_000))

  draft = drafts.draft(drafts.catalogue(), draft_count - 1)
  carts = drafts.carts(1_000_000)
  compare(draft, carts)

  // Carts that are too large for a lane share their combinations with those that aren't.
  var mixed = copy carts[..50_000]
  for at in 0..mixed.size by 7 { mixed[at].lines[0].quantity = 100_000 }
  compare(draft, mixed)

  // With over 64 promotions, the sets of them take several words.
  tripled = Sale { ..draft, promotions: draft.promotions.repeat(3) }
  compare(tripled, carts[..50_000])
  compare(tripled, mixed)

  // The largest batches of the largest carts that fit a lane take the lanes' sums to their highest.
  giveaway = Sale {
    items: [Item { name: "Necklace", price: 10_000_000, cost: 10_000_000 }],
    promotions: [Promotion { name: "Free", benefit: :percent_off(100), budget: 2_000_000_000_000 }],
  }

  compare(giveaway, List.filled(300_000, Cart { lines: [Line { item: 0 }] }))
}

fn compare(sale: Sale, carts: [Cart]) {
  totals = promostack.totals(sale, carts)
  report = promostack.run(sale, carts)

  var overall = Spending { carts: 0, spent: 0, over_budget_at: none }
  var by_promotion = List.filled(sale.promotions.size, overall)
  var spent = Sums(), lost = Sums()
  for at, cart in carts {
    receipt = promostack.price(sale, cart)
    check(totals[at] == receipt.total, "a total")
    for saving in receipt.savings {
      budget = sale.promotions[saving.promotion].budget
      charge(edit by_promotion[saving.promotion], budget, at, saving.amount)
    }

    saved = receipt.savings.sum(saving => saving.amount)
    if saved > 0 { charge(edit overall, sale.budget, at, saved) }
    count_in(edit spent, receipt.promotions(), saved)
    if receipt.is_below_cost() {
      count_in(edit lost, receipt.promotions(), receipt.cost - receipt.total)
    }
  }

  check(report.revenue == totals.sum(), "revenue")
  check(report.overall == overall and report.by_promotion == by_promotion, "spending")
  combinations = report.combinations.map(each => (each.promotions, each.carts, each.spent))
  check(combinations == largest_first(spent), "combinations")
  losses = report.losses.map(loss => (loss.promotions, loss.carts, loss.lost))
  check(losses == largest_first(lost), "losses")
  for loss in report.losses {
    receipt = promostack.price(sale, loss.example.cart)
    check(receipt == loss.example.receipt, "an example's receipt")
    check(receipt.is_below_cost() and receipt.promotions() == loss.promotions, "an example")
  }
}

// The number of carts, and an amount, for each set of promotions.
type Sums = Map<List<Size>, (Size, Amount)>

fn count_in(edit sums: Sums, promotions: [Size], amount: Amount) {
  edit sum = sums.get_or_insert(promotions, (0, 0))
  sum = (sum.0 + 1, sum.1 + amount)
}

fn largest_first(sums: Sums) -> List<(List<Size>, Size, Amount)> {
  sums
    .map((promotions, (carts, sum)) => (promotions, carts, sum))
    .sorted_by(entry => -entry.2.units)
}
