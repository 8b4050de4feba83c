// Reports 60 budgets on 1,000 long carts, and checks where they ran out and the time that it took.
import promostack { Sale }

import ../bench/wholesale { categories }

const first_budget = 27_000

fn main() {
  (sale, carts) = (wholesale.sale(first_budget), wholesale.carts(1000, 4000))

  // Every unit takes 10 from its category's budget.
  var spent = List.filled(categories, 0), expected = List<Size?>.filled(categories, none)
  for at, cart in carts {
    for line in cart.lines { spent[line.item % categories] += 10 * line.quantity }
    for position, edit over_at in expected {
      if over_at is none and spent[position] > first_budget * (position + 1) { over_at = at }
    }
  }

  if promostack.run(sale, carts).by_promotion.map(each => each.over_budget_at) != expected {
    panic("a budget ran out at the wrong cart")
  }

  // The two take turns, so that other work on the machine slows them alike.
  ways = [sale, Sale { ..sale, enforces_budgets: true }]
  var best = [24h, 24h]
  for _ in 0..5 {
    for at, way in ways {
      start = Clock.monotonic()
      if promostack.run(way, carts).overall.spent == 0 { panic("the sale spends something") }
      best[at] = min(best[at], Clock.monotonic() - start)
    }
  }

  Console.print("reported in {best[0]}, enforced in {best[1]}")

  // It should take at most about twice as long, and the rest allows for a busy machine.
  if best[0] > best[1] * 3 {
    panic("reporting took over three times as long as enforcing")
  }
}
