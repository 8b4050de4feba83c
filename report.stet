// Turns a run's sums into what the caller gets back.

import parallel

import ./batch { BadCart }
import ./budgets { Account, first_cart_over }
import ./examples { Shrinker }
import ./plan { Plan }
import ./sale { Amount, Cart, Rupees, Sale }
import ./shrinking { Example }
import ./tally { Tally }

// What one promotion gave, or all of them together.
pub data Spending {
  // The number of carts that got something.
  carts: Size,
  spent: Amount,

  // The position of the first cart that took spending over the budget, if any did.
  over_budget_at: Size?,
}

// The carts that got exactly these promotions, which are positions in the sale's promotions.
pub data Combination { promotions: List<Size>, carts: Size, spent: Amount }

// A kind of money-losing cart: those that got exactly these promotions and sold below cost.
pub data Loss { promotions: List<Size>, carts: Size, lost: Amount, example: Example }

pub data Report {
  // What all the carts paid, and what they cost the shop.
  revenue: Amount,
  cost: Amount,

  overall: Spending,

  // One for each promotion, in the sale's order.
  by_promotion: List<Spending>,

  // Every combination that some cart got, with the one that spent most first.
  combinations: List<Combination>,

  // Every kind of money-losing cart, with the one that lost most first.
  losses: List<Loss>,
}

// Each cart could be priced, but a sum over them doesn't fit in an Amount.
pub data SumTooLarge {}

pub SumTooLarge is Shown {
  fn text(self) -> Text { "a sum of the carts in paise doesn't fit in 64 bits" }
}

pub fn run(sale: Sale, carts: [Cart]) -> Report fails BadCart | SumTooLarge {
  plan = Plan(sale)
  tally = Tally(sale, plan, carts)
  combinations = combinations_of(tally)

  var uses = List<Size>.filled(sale.promotions.size, 0)
  for combination in combinations {
    for position in combination.promotions { uses[position] += combination.carts }
  }

  by_promotion = parallel.filled_by(uses.size, position => {
    spending(sale, plan, carts, tally, :promotion(position), uses[position])
  })

  discounted = combinations.sum(each => if each.promotions.is_empty() { 0 } else { each.carts })
  Report {
    revenue: amount_of(tally.revenue),
    cost: amount_of(tally.cost),
    overall: spending(sale, plan, carts, tally, :whole_sale, discounted),
    by_promotion,
    combinations,
    losses: losses_of(sale, plan, carts, tally),
  }
}

fn spending(
  sale: Sale,
  plan: Plan,
  carts: [Cart],
  tally: Tally,
  account: Account,
  uses: Size,
) -> Spending fails BadCart | SumTooLarge {
  Spending {
    carts: uses,
    spent: amount_of(tally.spent_by_batch.sum(spent => account.charge(spent))),
    over_budget_at: first_cart_over(sale, plan, carts, tally, account),
  }
}

fn combinations_of(tally: Tally) -> List<Combination> fails SumTooLarge {
  var combinations = List<Combination>()
  for number, group in tally.groups {
    spent = amount_of(group.spent)
    combinations.push(Combination {
      promotions: tally.promotions(number),
      carts: group.carts,
      spent,
    })
  }

  combinations.sort_by_int(combination => -combination.spent.units)
  combinations
}

fn losses_of(sale: Sale, plan: Plan, carts: [Cart], tally: Tally) -> List<Loss> fails SumTooLarge {
  var kinds = tally.losing.map((number, losing) => (number, losing))
  kinds.sort_by(((_, losing)) => -losing.lost)
  parallel
    .map(kinds.chunks(64).list(), some_kinds => {
      var shrinker = Shrinker(plan)
      some_kinds.map(((number, losing)) => {
        promotions = tally.promotions(number)
        example = shrinker.shrink(sale, plan, tally.set(number), promotions, carts[losing.shortest])
        Loss { promotions, carts: losing.carts, lost: amount_of(losing.lost), example }
      })
    })
    .flatten()
}

fn amount_of(paise: i128) -> Amount fails SumTooLarge {
  Rupees.units(Int.of(paise) else fail SumTooLarge {})
}
