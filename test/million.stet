// Runs a million carts through the lanes, and checks the answers against pricing each one plainly.
import promostack { Amount, Cart, Item, Line, Promotion, Receipt, Sale, Spending }

import ../bench/drafts { draft_count }
import ../demo/festival

// Adds what one cart got to the spending against a budget.
fn charge(edit spending: Spending, budget: Amount?, cart: Size, amount: Amount) {
  spending.carts += 1
  spending.spent += amount
  if spending.over_budget_at is none and budget is some(limit) and spending.spent > limit {
    spending.over_budget_at = cart
  }
}

// Prices the next cart, and notes each enforced budget that runs out at it.
fn serve(
  sale: Sale,
  cart: Cart,
  at: Size,
  edit by_promotion: [Spending],
  edit overall: Spending,
  edit off: List<Size>,
) -> Receipt {
  loop {
    receipt = promostack.price_without(sale, cart, off)
    if not sale.enforces_budgets { return receipt }

    short = receipt.savings.first_where(saving => {
      is_short(
        by_promotion[saving.promotion],
        sale.promotions[saving.promotion].budget,
        saving.amount,
      )
    })

    if short is some(saving) {
      by_promotion[saving.promotion].over_budget_at = at
      off = (off + [saving.promotion]).sorted()
    } else if is_short(overall, sale.budget, receipt.savings.sum(saving => saving.amount)) {
      overall.over_budget_at = at
      off = List.filled_by(sale.promotions.size, position => Size(position))
    } else {
      return receipt
    }
  }
}

fn is_short(spending: Spending, budget: Amount?, amount: Amount) -> Bool {
  budget is some(limit) and spending.spent + amount > limit
}

fn check(holds: Bool, what: Str) {
  if not holds {
    panic("the lanes and the plain calculation differ in {what}")
  }
}

fn main() {
  demo = festival.sale()
  compare("the demo", demo, festival.carts(demo, 1_000_000))
  compare_fullest_lanes()

  draft = drafts.draft(drafts.catalogue(), draft_count - 1)
  carts = drafts.carts(1_000_000)
  compare_ordinary_carts(draft, carts)
  compare_large_carts(draft, carts[..50_000])
}

// The largest batches of the largest carts that fit a lane take the lanes' sums to their highest.
fn compare_fullest_lanes() {
  giveaway = Sale {
    items: [Item { name: "Necklace", price: 10_000_000, cost: 10_000_000 }],
    promotions: [Promotion { name: "Free", benefit: :percent_off(100), budget: 2_000_000_000_000 }],
  }

  compare("free necklaces", giveaway, List.filled(300_000, Cart { lines: [Line { item: 0 }] }))
}

fn compare_ordinary_carts(draft: Sale, carts: [Cart]) {
  compare("a draft", draft, carts)
  compare("a tripled draft", tripled(draft), carts[..50_000])
  compare("a draft that rounds up", drafts.rounding_up(draft), carts)

  stopping = drafts.running_out(draft, carts)
  compare("a draft whose promotions all stop", stopping, carts)
  report = promostack.run(stopping, carts)
  check(report.by_promotion.all(spending => spending.over_budget_at is not none), "what stops")
  compare("a draft that ends first", Sale { ..stopping, budget: 100_000_000 }, carts[..200_000])
}

fn compare_large_carts(draft: Sale, carts: [Cart]) {
  // Carts that are too large for a lane share their combinations with those that aren't.
  var mixed = copy carts
  for at in 0..mixed.size by 7 { mixed[at].lines[0].quantity = 100_000 }

  // With long carts, a batch in which a budget runs out is searched in parts.
  long = mixed[..10_000].map(cart => Cart { ..cart, lines: cart.lines.repeat(4) })
  for (name, sale) in [("a draft", draft), ("a tripled draft", tripled(draft))] {
    compare("{name}, with bulk carts", sale, mixed)
    reporting = Sale { ..drafts.running_out(copy sale, long), enforces_budgets: false }
    compare("{name}, with long carts that overrun its budgets", reporting, long)
  }

  // Promotions stop and round up at the till too.
  endless = Sale { ..tripled(draft), budget: none }
  compare("a tripled draft that stops, with bulk carts", drafts.running_out(endless, mixed), mixed)
  rounding = drafts.running_out(drafts.rounding_up(endless), mixed)
  compare("a tripled draft that rounds up and stops, with bulk carts", rounding, mixed)
}

// With over 64 promotions, the sets of them take several words.
fn tripled(sale: Sale) -> Sale { Sale { ..sale, promotions: sale.promotions.repeat(3) } }

// The name is logged first, so that even a panic inside the package shows which sale it was.
fn compare(name: Str, sale: Sale, carts: [Cart]) {
  Log.line("checking {name}")
  totals = promostack.totals(sale, carts)
  report = promostack.run(sale, carts)

  var overall = Spending { carts: 0, spent: 0, over_budget_at: none }
  var by_promotion = List.filled(sale.promotions.size, overall)
  var spent = Sums(), lost = Sums(), off = List<Size>()
  for at, cart in carts {
    receipt = serve(sale, cart, at, edit by_promotion, edit overall, edit off)
    check(report.off_for(at) == off, "what's off")
    check(totals[at] == receipt.total, "a total")
    for saving in receipt.savings {
      budget = sale.promotions[saving.promotion].budget
      charge(edit by_promotion[saving.promotion], budget, at, saving.amount)
    }

    saved = receipt.savings.sum(saving => saving.amount)
    if saved > 0 { charge(edit overall, sale.budget, at, saved) }
    count_in(edit spent, receipt.promotions(), saved)
    if receipt.is_below_cost() {
      count_in(edit lost, receipt.promotions(), receipt.cost - receipt.total)
    }
  }

  check(report.revenue == totals.sum(), "revenue")
  check(report.overall == overall and report.by_promotion == by_promotion, "spending")
  combinations = report.combinations.map(each => (each.promotions, each.carts, each.spent))
  check(combinations == largest_first(spent), "combinations")
  losses = report.losses.map(loss => (loss.promotions, loss.carts, loss.lost))
  check(losses == largest_first(lost), "losses")
  for loss in report.losses {
    was_off = report.off_for(loss.example.from_cart)
    receipt = promostack.price_without(sale, loss.example.cart, was_off)
    check(receipt == loss.example.receipt, "an example's receipt")
    check(receipt.is_below_cost() and receipt.promotions() == loss.promotions, "an example")
  }
}

// The number of carts, and an amount, for each set of promotions.
type Sums = Map<List<Size>, (Size, Amount)>

fn count_in(edit sums: Sums, promotions: [Size], amount: Amount) {
  edit sum = sums.get_or_insert(promotions, (0, 0))
  sum = (sum.0 + 1, sum.1 + amount)
}

fn largest_first(sums: Sums) -> List<(List<Size>, Size, Amount)> {
  sums
    .map((promotions, (carts, sum)) => (promotions, carts, sum))
    .sorted_by(entry => -entry.2.units)
}
