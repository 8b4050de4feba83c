// Turns a run's sums into what the caller gets back.

import parallel

import ./accounts { Account }
import ./batch { BadCart }
import ./combinations { Combination, are_the_combinations_in, combinations_of }
import ./enforcement { are_the_stops, find_stops }
import ./losses { Loss, are_real, are_the_kinds_in, losses_of }
import ./overruns { find_overruns }
import ./plan { Plan }
import ./rules { Visit, alone, can_price, each_alone, full_cost, saved_on, total_of }
import ./sale { Amount, Cart, Rupees, Sale }
import ./stops { Stops }
import ./tally { Tally, adds_a_batch, batches_before }

// What one promotion gave, or all of them together.
pub data Spending {
  // The number of carts that got something.
  carts: Size,
  spent: Amount,

  // The position of the first cart that the budget couldn't pay for, if there was one.
  over_budget_at: Size?,
}

pub data Report {
  // What all the carts paid, and what they cost the shop.
  revenue: Amount,
  cost: Amount,

  overall: Spending,

  // One for each promotion, in the sale's order.
  by_promotion: List<Spending>,

  // Every combination that some cart got, with the one that spent most first.
  combinations: List<Combination>,

  // Every kind of money-losing cart, with the one that lost most first.
  losses: List<Loss>,

  // Whether the budgets that ran out switched their promotions off.
  enforces_budgets: Bool = false,
}

// Returns the promotions that were off for the cart at this position, in the sale's order.
pub fn Report.off_for(self, cart: Size) -> List<Size> {
  claim result == @stops().off_at(cart)

  if not @enforces_budgets { return [] }

  by_promotion = @by_promotion.map(each => each.over_budget_at)
  Stops { by_promotion, whole_sale: @overall.over_budget_at }.off_for(cart)
}

// Each cart could be priced, but a sum over them doesn't fit in an Amount.
pub data SumTooLarge {}

pub SumTooLarge is Shown {
  fn text(self) -> Text { "a sum of the carts in paise doesn't fit in 64 bits" }
}

pub fn run(sale: Sale, carts: [Cart]) -> Report fails BadCart | SumTooLarge {
  spec can_price_all = every cart in carts { can_price(sale, alone(cart)) }
  claim if not sale.enforces_budgets {
    succeeds == (can_price_all and sums_fit(sale, each_alone(carts)))
  }

  claim if succeeds { result.enforces_budgets == sale.enforces_budgets }
  claim if succeeds { can_price_all and are_the_stops(sale, carts, result.stops()) }
  claim if succeeds { result.has_sums_of(sale, result.visits(carts)) }
  claim if succeeds {
    are_the_combinations_in(sale, result.visits(carts), result.combinations)
  }

  claim if succeeds { are_real(sale, result.stops(), result.losses) }
  claim if succeeds { are_the_kinds_in(sale, carts, result.stops(), result.losses) }
  claim if fails BadCart(bad) { bad.is_first_in(sale, carts, 0) }
  claim if fails SumTooLarge(_) {
    can_price_all and any found: Stops {
      are_the_stops(sale, carts, found) and not sums_fit(sale, found.visits(carts, 0))
    }
  }

  plan = Plan(sale)
  stops = find_stops(sale, plan, carts)
  visits: ProofOnly<List<Visit>> = proof_only(stops.visits(carts, 0))
  proof stops.may_be_none(carts, 0)
  proof stops.leave_prices_alone(sale, carts, 0)
  tally = Tally(sale, plan, carts, stops)
  (revenue, cost) = revenue_and_cost(sale, carts, stops, tally)
  (overall, by_promotion) = spending_of_all(sale, plan, carts, stops, tally)

  // The lists' sums are parts of the spending and the cost, which have been found to fit.
  //
  // Each list starts with a step that only one core can do, so the two are made side by side.
  var (spent, lost) = tally.into_ledgers(proof_only(sale), visits)
  (combinations, losses) = parallel.both_complete(
    () => combinations_of(sale, edit spent, visits),
    () => losses_of(sale, plan, carts, stops, edit lost),
  )

  Report {
    revenue,
    cost,
    overall,
    by_promotion,
    combinations,
    losses,
    enforces_budgets: sale.enforces_budgets,
  }
}

fn revenue_and_cost(sale: Sale, carts: [Cart], stops: Stops, tally: Tally) -> (Amount, Amount)
    fails SumTooLarge {
  spec visits = stops.visits(carts, 0)
  proved require tally.is_of(sale, visits)
  spec paid = visits.sum(cart => total_of(sale, cart))
  spec outlay = visits.sum(cart => full_cost(sale, cart))
  claim succeeds == (max(paid, outlay) <= Int.max_value())
  claim if succeeds { result.0.units == paid and result.1.units == outlay }

  var revenue: i128 = 0, cost: i128 = 0
  for number, sums in tally.sums {
    spec done = batches_before(visits, number, tally.keys.batch_size)

    invariant revenue == done.sum(cart => total_of(sale, cart))
    invariant cost == done.sum(cart => full_cost(sale, cart))

    proof adds_a_batch(visits, number, tally.keys.batch_size)
    revenue += sums.revenue
    cost += sums.cost
  }

  prove batches_before(visits, tally.sums.size, tally.keys.batch_size) == visits
  (amount_of(revenue) else fail SumTooLarge {}, amount_of(cost) else fail SumTooLarge {})
}

// Returns the whole sale's spending, and each promotion's.
fn spending_of_all(
  sale: Sale,
  plan: Plan,
  carts: [Cart],
  stops: Stops,
  tally: Tally,
) -> (Spending, List<Spending>) fails SumTooLarge {
  spec visits = stops.visits(carts, 0)
  proved require sale.enforces_budgets or visits == each_alone(carts)
  proved require plan.is_for(sale) and tally.is_of(sale, visits)
  claim if succeeds {
    result.0.is_of(sale, visits, stops, :whole_sale)
      and are_by_promotion(sale, visits, stops, result.1)
  }

  claim if fails { Account.whole_sale.spent_on(sale, visits) > Int.max_value() }

  served: ProofOnly<List<Visit>> = proof_only(visits)

  // An enforced budget runs out at its stop, and is never overrun.
  overruns = if sale.enforces_budgets { none } else { find_overruns(sale, plan, carts, tally) }
  found = parallel.filled_by(1 + plan.rules.size, at => {
    account: Account = if at == 0 { :whole_sale } else { :promotion(at - 1) }
    ran_out_at = if overruns is some(all) { all.cart_for(account) } else { account.stop_in(stops) }
    spending(sale, tally, account, ran_out_at, served)
  })

  overall = found[0] else fail SumTooLarge {}
  var by_promotion = List<Spending>()
  for position in 0..plan.rules.size {
    invariant by_promotion.size == position
      and every done, each in by_promotion { each.is_of(sale, visits, stops, :promotion(done)) }

    by_promotion.push(
      found[position + 1] else panic("a promotion spends no more than the whole sale")
    )
  }

  (overall, by_promotion)
}

// Returns none if the sum is too large.
fn spending(
  sale: Sale,
  tally: Tally,
  account: Account,
  over_budget_at: Size?,
  visits: ProofOnly<List<Visit>>,
) -> Spending? {
  proved require tally.is_of(sale, visits) and account.is_in(sale)
  claim if result is some(found) {
    found.has_sums_of(sale, visits, account) and found.over_budget_at == over_budget_at
  } else {
    account.spent_on(sale, visits) > Int.max_value()
  }

  var users: Size = 0, spent: i128 = 0
  for number, sums in tally.sums {
    spec done = batches_before(visits, number, tally.keys.batch_size)

    invariant users == account.users_in(sale, done) and spent == account.spent_on(sale, done)

    proof adds_a_batch(visits, number, tally.keys.batch_size)
    users += account.usage(sums).carts
    spent += account.usage(sums).spent
  }

  prove batches_before(visits, tally.sums.size, tally.keys.batch_size) == visits
  Spending { carts: users, spent: try amount_of(spent), over_budget_at }
}

fn amount_of(paise: i128) -> Amount? {
  if paise > Int.max_value() { none } else { Rupees.units(Int(paise)) }
}

// The claims above are written in terms of these definitions.

pub spec fn Report.stops(self) -> Stops {
  if not @enforces_budgets { return Stops {} }
  Stops {
    by_promotion: @by_promotion.map(each => each.over_budget_at),
    whole_sale: @overall.over_budget_at,
  }
}

// Each cart, with the promotions that the report says were off for it.
pub spec fn Report.visits(self, carts: [Cart]) -> [Visit] { @stops().visits(carts, 0) }

// The revenue, the cost and the whole sale's spending each fit in an Amount.
pub spec fn sums_fit(sale: Sale, carts: [Visit]) -> Bool {
  carts.sum(cart => total_of(sale, cart)) <= Int.max_value()
    and carts.sum(cart => full_cost(sale, cart)) <= Int.max_value()
    and carts.sum(cart => saved_on(sale, cart)) <= Int.max_value()
}

pub spec fn Report.has_sums_of(self, sale: Sale, carts: [Visit]) -> Bool {
  @revenue.units == carts.sum(cart => total_of(sale, cart))
    and @cost.units == carts.sum(cart => full_cost(sale, cart))
    and @overall.is_of(sale, carts, @stops(), :whole_sale)
    and are_by_promotion(sale, carts, @stops(), @by_promotion)
}

spec fn are_by_promotion(sale: Sale, carts: [Visit], stops: Stops, all: [Spending]) -> Bool {
  all.size == sale.promotions.size
    and every position, each in all { each.is_of(sale, carts, stops, :promotion(position)) }
}

spec fn Spending.is_of(self, sale: Sale, carts: [Visit], stops: Stops, account: Account) -> Bool {
  @has_sums_of(sale, carts, account)
    and if sale.enforces_budgets {
      account.stops_at(stops, @over_budget_at)
    } else {
      account.runs_out_at(sale, carts, @over_budget_at)
    }
}

spec fn Spending.has_sums_of(self, sale: Sale, carts: [Visit], account: Account) -> Bool {
  @carts == account.users_in(sale, carts) and @spent.units == account.spent_on(sale, carts)
}
