// Runs a million carts through the lanes, and checks the answers against pricing each one plainly.
import promostack { Amount, Spending }

import ../demo/festival

// Adds what one cart got to the spending against a budget.
fn charge(edit spending: Spending, budget: Amount?, cart: Size, amount: Amount) {
  spending.carts += 1
  spending.spent += amount
  if spending.over_budget_at is none and budget is some(limit) and spending.spent > limit {
    spending.over_budget_at = cart
  }
}

fn check(holds: Bool, what: Str) {
  if not holds {
    panic("the lanes and the plain calculation differ in {what}")
  }
}

fn main() {
  sale = festival.sale()
  carts = festival.carts(sale, 1_000_000)
  totals = promostack.totals(sale, carts)
  report = promostack.run(sale, carts)

  var overall = Spending { carts: 0, spent: 0, over_budget_at: none }
  var by_promotion = List.filled(sale.promotions.size, overall)
  var spent = Map<List<Size>, Amount>(), lost = Map<List<Size>, Amount>()
  for at, cart in carts {
    receipt = promostack.price(sale, cart)
    check(totals[at] == receipt.total, "a total")
    for saving in receipt.savings {
      budget = sale.promotions[saving.promotion].budget
      charge(edit by_promotion[saving.promotion], budget, at, saving.amount)
    }

    saved = receipt.savings.sum(saving => saving.amount)
    if saved > 0 { charge(edit overall, sale.budget, at, saved) }
    spent.get_or_insert(receipt.promotions(), 0) += saved
    if receipt.is_below_cost() {
      lost.get_or_insert(receipt.promotions(), 0) += receipt.cost - receipt.total
    }
  }

  check(report.overall == overall and report.by_promotion == by_promotion, "spending")
  check(Map.of(report.combinations, each => (each.promotions, each.spent)) == spent, "combinations")
  check(Map.of(report.losses, loss => (loss.promotions, loss.lost)) == lost, "losses")
}
