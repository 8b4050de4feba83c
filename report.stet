// Turns a run's sums into what the caller gets back.

import parallel

import ./batch { BadCart }
import ./budgets { Account, first_cart_over }
import ./plan { Plan, members }
import ./sale { Amount, Cart, Rupees, Sale }
import ./tally { Tally }

// What one promotion gave, or all of them together.
pub data Spending {
  // The number of carts that got something.
  carts: Size,
  spent: Amount,

  // The position of the first cart that took spending over the budget, if any did.
  over_budget_at: Size?,
}

// The carts that got exactly these promotions, which are positions in the sale's promotions.
pub data Combination { promotions: List<Size>, carts: Size, spent: Amount }

pub data Report {
  // What all the carts paid, and what they cost the shop.
  revenue: Amount,
  cost: Amount,

  overall: Spending,

  // One for each promotion, in the sale's order.
  by_promotion: List<Spending>,

  // Every combination that some cart got, with the one that spent most first.
  combinations: List<Combination>,
}

// Each cart could be priced, but a sum over them doesn't fit in an Amount.
pub data SumTooLarge {}

pub SumTooLarge is Shown {
  fn text(self) -> Text { "a sum of the carts in paise doesn't fit in 64 bits" }
}

pub fn run(sale: Sale, carts: [Cart]) -> Report fails BadCart | SumTooLarge {
  plan = Plan(sale)
  tally = Tally(sale, plan, carts)
  combinations = combinations_of(tally)

  var uses = List<Size>.filled(sale.promotions.size, 0)
  for combination in combinations {
    for position in combination.promotions { uses[position] += combination.carts }
  }

  by_promotion = parallel.filled_by(uses.size, position => {
    spending(sale, plan, carts, tally, :promotion(position), uses[position])
  })

  discounted = combinations.sum(each => if each.promotions.is_empty() { 0 } else { each.carts })
  Report {
    revenue: amount_of(tally.revenue),
    cost: amount_of(tally.cost),
    overall: spending(sale, plan, carts, tally, :whole_sale, discounted),
    by_promotion,
    combinations,
  }
}

fn spending(
  sale: Sale,
  plan: Plan,
  carts: [Cart],
  tally: Tally,
  account: Account,
  uses: Size,
) -> Spending fails BadCart | SumTooLarge {
  Spending {
    carts: uses,
    spent: amount_of(tally.spent_by_batch.sum(spent => account.charge(spent))),
    over_budget_at: first_cart_over(sale, plan, carts, tally, account),
  }
}

fn combinations_of(tally: Tally) -> List<Combination> fails SumTooLarge {
  var combinations = tally.groups.map((set, group) => {
    Combination { promotions: members(set), carts: group.carts, spent: amount_of(group.spent) }
  })

  combinations.sort_by_int(combination => -combination.spent.units)
  combinations
}

fn amount_of(paise: i128) -> Amount fails SumTooLarge {
  Rupees.units(Int.of(paise) else fail SumTooLarge {})
}
