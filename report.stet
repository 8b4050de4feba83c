// Turns a run's sums into what the caller gets back.

import parallel

import ./batch { BadCart }
import ./budgets { Account, first_cart_over }
import ./examples { Shrinker }
import ./ledger { Group, Sheet, groups_in, pile_count_for }
import ./plan { Plan }
import ./ranking { Ranking }
import ./sale { Amount, Cart, Rupees, Sale }
import ./shrinking { Example }
import ./tally { Keys, Tally }

// What one promotion gave, or all of them together.
pub data Spending {
  // The number of carts that got something.
  carts: Size,
  spent: Amount,

  // The position of the first cart that took spending over the budget, if any did.
  over_budget_at: Size?,
}

// The carts that got exactly these promotions, which are positions in the sale's promotions.
pub data Combination { promotions: List<Size>, carts: Size, spent: Amount }

// A kind of money-losing cart: those that got exactly these promotions and sold below cost.
pub data Loss { promotions: List<Size>, carts: Size, lost: Amount, example: Example }

pub data Report {
  // What all the carts paid, and what they cost the shop.
  revenue: Amount,
  cost: Amount,

  overall: Spending,

  // One for each promotion, in the sale's order.
  by_promotion: List<Spending>,

  // Every combination that some cart got, with the one that spent most first.
  combinations: List<Combination>,

  // Every kind of money-losing cart, with the one that lost most first.
  losses: List<Loss>,
}

// Each cart could be priced, but a sum over them doesn't fit in an Amount.
pub data SumTooLarge {}

pub SumTooLarge is Shown {
  fn text(self) -> Text { "a sum of the carts in paise doesn't fit in 64 bits" }
}

pub fn run(sale: Sale, carts: [Cart]) -> Report fails BadCart | SumTooLarge {
  plan = Plan(sale)
  var tally = Tally(sale, plan, carts)
  revenue = amount_of(tally.sums.sum(sums => sums.revenue))
  cost = amount_of(tally.sums.sum(sums => sums.cost))
  var by_promotion = parallel.filled_by(1 + plan.rules.size, at => {
    spending(sale, plan, carts, tally, if at == 0 { :whole_sale } else { :promotion(at - 1) })
  })

  overall = by_promotion.remove(0)

  // The sheets are used up first, so that the report's lists can have their memory.
  pile_count = pile_count_for(carts.size)
  by_spending = rank_spending(tally.spent.take(), pile_count, tally.keys)
  kinds = kinds_of_loss(tally.lost.take(), pile_count, tally.keys)
  combinations = combinations_of(by_spending, tally.keys)
  losses = losses_of(sale, plan, carts, kinds, tally.keys)
  Report { revenue, cost, overall, by_promotion, combinations, losses }
}

fn spending(sale: Sale, plan: Plan, carts: [Cart], tally: Tally, account: Account) -> Spending
    fails SumTooLarge {
  Spending {
    carts: tally.sums.sum(sums => account.usage(sums).carts),
    spent: amount_of(tally.sums.sum(sums => account.usage(sums).spent)),
    over_budget_at: first_cart_over(sale, plan, carts, tally, account),
  }
}

fn rank_spending(take sheets: List<Sheet>, pile_count: Size, keys: Keys) -> Ranking<()>
    fails SumTooLarge {
  Ranking<()>.new(pile_count, pile => {
    groups_in(sheets, pile, (one, other) => keys.are_alike(one, other), (), (_, _, _) => {})
  })
}

fn combinations_of(take ranking: Ranking<()>, keys: Keys) -> List<Combination> {
  var combinations = List.filled(ranking.size(), Combination { promotions: [], carts: 0, spent: 0 })
  ranking.fill(edit combinations, group => Combination {
    promotions: keys.promotions(group.key, group.first),
    carts: group.carts,
    spent: Rupees.units(group.paise),
  })

  combinations
}

// The first of a kind's carts that has the fewest lines.
data Shortest { lines: Int = Int.max_value(), cart: Size = 0 }

inline fn Shortest.consider(edit self, cart: Size, lines: Size) {
  if (lines, cart) < (@lines, @cart) { self = Shortest { lines, cart } }
}

fn kinds_of_loss(take sheets: List<Sheet>, pile_count: Size, keys: Keys) -> List<Group<Shortest>>
    fails SumTooLarge {
  ranking = Ranking<Shortest>.new(pile_count, pile => {
    groups_in(
      sheets,
      pile,
      (one, other) => keys.are_alike(one, other),
      Shortest {},
      Shortest.consider,
    )
  })

  var kinds = List.filled(ranking.size(), Group { note: Shortest {} })
  ranking.fill(edit kinds, kind => kind)
  kinds
}

fn losses_of(
  sale: Sale,
  plan: Plan,
  carts: [Cart],
  kinds: [Group<Shortest>],
  keys: Keys,
) -> List<Loss> {
  parts = parallel.map(kinds.chunks(64).list(), some_kinds => {
    var shrinker = Shrinker(plan)
    some_kinds.map(kind => {
      promotions = keys.promotions(kind.key, kind.first)
      example = shrinker.shrink(sale, plan, promotions, carts[kind.note.cart])
      Loss { promotions, carts: kind.carts, lost: Rupees.units(kind.paise), example }
    })
  })

  var losses = List<Loss>()
  losses.reserve_exact(kinds.size)
  for part in take parts { losses.append(part) }
  losses
}

fn amount_of(paise: i128) -> Amount fails SumTooLarge {
  Rupees.units(Int.of(paise) else fail SumTooLarge {})
}
