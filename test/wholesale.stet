// Reports 60 budgets on 1,000 long carts, and checks where they ran out.
import promostack

import ../bench/wholesale { budget_step, categories }

fn main() {
  (sale, carts) = wholesale.running_out_in_turn()

  // Every unit takes 10 from its category's budget.
  var spent = List.filled(categories, 0), expected = List<Size?>.filled(categories, none)
  for at, cart in carts {
    for line in cart.lines { spent[line.item % categories] += 10 * line.quantity }
    for position, edit over_at in expected {
      if over_at is none and spent[position] > budget_step * (position + 1) { over_at = at }
    }
  }

  if promostack.run(sale, carts).by_promotion.map(each => each.over_budget_at) != expected {
    panic("a budget ran out at the wrong cart")
  }
}
