// Turns a run's sums into what the caller gets back.

import parallel

import ./batch { BadCart }
import ./budgets { Account, first_cart_over }
import ./keys { Keys }
import ./ledger { Group, Sheet, groups_in, pile_count_for }
import ./losses { losses_of }
import ./plan { Plan }
import ./ranking { Ranking }
import ./sale { Amount, Cart, Rupees, Sale }
import ./shrinking { Example }
import ./tally { Tally }

// What one promotion gave, or all of them together.
pub data Spending {
  // The number of carts that got something.
  carts: Size,
  spent: Amount,

  // The position of the first cart that took spending over the budget, if any did.
  over_budget_at: Size?,
}

// The carts that got exactly these promotions, which are positions in the sale's promotions.
pub data Combination { promotions: List<Size>, carts: Size, spent: Amount }

// A kind of money-losing cart: those that got exactly these promotions and sold below cost.
pub data Loss { promotions: List<Size>, carts: Size, lost: Amount, example: Example }

pub data Report {
  // What all the carts paid, and what they cost the shop.
  revenue: Amount,
  cost: Amount,

  overall: Spending,

  // One for each promotion, in the sale's order.
  by_promotion: List<Spending>,

  // Every combination that some cart got, with the one that spent most first.
  combinations: List<Combination>,

  // Every kind of money-losing cart, with the one that lost most first.
  losses: List<Loss>,
}

// Each cart could be priced, but a sum over them doesn't fit in an Amount.
pub data SumTooLarge {}

pub SumTooLarge is Shown {
  fn text(self) -> Text { "a sum of the carts in paise doesn't fit in 64 bits" }
}

pub fn run(sale: Sale, carts: [Cart]) -> Report fails BadCart | SumTooLarge {
  plan = Plan(sale)
  var tally = Tally(sale, plan, carts)
  revenue = amount_of(tally.sums.sum(sums => sums.revenue))
  cost = amount_of(tally.sums.sum(sums => sums.cost))
  var by_promotion = parallel.filled_by(1 + plan.rules.size, at => {
    spending(sale, plan, carts, tally, if at == 0 { :whole_sale } else { :promotion(at - 1) })
  })

  overall = by_promotion.remove(0)

  // Each list starts with a step that only one core can do, so the two are made side by side. The
  // sheets are handed over, so that they're freed before the lists need the memory.
  var spent = tally.spent.take(), lost = tally.lost.take()
  (combinations, losses) = parallel.both_complete(
    () => combinations_of(
      rank_spending(spent.take(), pile_count_for(carts.size), tally.keys),
      tally.keys,
    ),
    () => losses_of(sale, plan, carts, lost.take(), tally.keys),
  )

  Report { revenue, cost, overall, by_promotion, combinations, losses }
}

fn spending(sale: Sale, plan: Plan, carts: [Cart], tally: Tally, account: Account) -> Spending
    fails SumTooLarge {
  proved require plan.is_for(sale)

  Spending {
    carts: tally.sums.sum(sums => account.usage(sums).carts),
    spent: amount_of(tally.sums.sum(sums => account.usage(sums).spent)),
    over_budget_at: first_cart_over(sale, plan, carts, tally, account),
  }
}

fn rank_spending(take sheets: List<Sheet>, pile_count: Size, keys: Keys) -> Ranking<()>
    fails SumTooLarge {
  Ranking<()>.new(pile_count, pile => {
    groups_in(sheets, pile, (one, other) => keys.are_alike(one, other), (), (_, _, _) => {})
  })
}

fn combinations_of(take ranking: Ranking<()>, keys: Keys) -> List<Combination> {
  var combinations = List.filled(ranking.size(), Combination { promotions: [], carts: 0, spent: 0 })
  ranking.fill(edit combinations, group => Combination {
    promotions: keys.promotions(group.key, group.first),
    carts: group.carts,
    spent: Rupees.units(group.paise),
  })

  combinations
}

fn amount_of(paise: i128) -> Amount fails SumTooLarge {
  Rupees.units(Int.of(paise) else fail SumTooLarge {})
}
