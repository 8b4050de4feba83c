// Spends a sale's budgets on the carts in order, to find where each of them runs out.
//
// Stops are rare, so the lanes price the next few batches as if there were none. A batch that the
// budgets can pay for in full has no stop in it. The first that they can't goes through the till,
// one cart at a time, and those after it are priced again.

part proofs/enforcement

import parallel

import ./accounts { Account }
import ./batch { BadCart, Usage }
import ./books { are_sums_of, sums_of }
import ./plan { Plan }
import ./rules { Visit, alone, can_price, gift, visit_of }
import ./sale { Cart, Sale }
import ./sets { add_to_set, remove_all, set_has, word_bits }
import ./stops { Stops, has_come }
import ./sums { Sums }
import ./till { Till }

// The batches are small, since each stop sends one through the till.
const batch_size = 256

// A stop wastes the batches that were priced after it, so fewer are tried where stops are frequent.
const most_batches = 128

// It may not notice a bad cart that comes after the sale has ended.
pub fn find_stops(sale: Sale, plan: Plan, carts: [Cart]) -> Stops fails BadCart {
  proved require plan.is_for(sale)
  claim if succeeds { are_the_stops(sale, carts, result) }
  claim if fails bad { bad.is_first_in(sale, carts, 0) }

  if not sale.enforces_budgets { return Stops {} }

  var purse = Purse(plan), batches: Size = 1
  while purse.served < carts.size and purse.stops.whole_sale is none {
    invariant purse.is_between_carts(sale, plan, carts) and batches >= 1
    decreases carts.size - purse.served + Int(purse.stops.whole_sale is none)

    end = min(purse.served + batches * batch_size, carts.size)
    if purse.serve_batches(sale, plan, carts, end) {
      batches = min(2 * batches, most_batches)
    } else {
      purse.serve_each(sale, plan, carts, min(purse.served + batch_size, end))
      batches = max(batches / 2, 1)
    }
  }

  purse.stops
}

type Purse {
  // The number of carts that it has paid for, and what they came to.
  served: Size = 0,
  sums: Sums,

  // The stops so far.
  stops: Stops,

  // The set of the promotions that have one. It's only a cache, for `withdraw_from_next`.
  stopped: List<u64>,
}

fn Purse.new(plan: Plan) -> Purse {
  Purse {
    sums: Sums { by_promotion: List.filled(plan.rules.size, Usage {}) },
    stops: Stops { by_promotion: List<Size?>.filled(plan.rules.size, none) },
    stopped: List.filled(plan.words, u64(0)),
  }
}

inline fn Purse.can_pay(self, sale: Sale, account: Account, paise: i128) -> Bool {
  budget = account.budget(sale) else return true
  account.usage(@sums).spent + paise <= budget.units
}

// Serves whole batches until the cart at `end`. Returns false at one with a stop or a bad cart.
fn Purse.serve_batches(edit self, sale: Sale, plan: Plan, carts: [Cart], end: Size) -> Bool {
  proved require plan.is_for(sale) and @is_at(sale, plan, carts, 0) and @served <= end <= carts.size
  claim @is_at(sale, plan, carts, 0)
  claim old @served <= @served <= end and result == (@served == end)

  batches = parallel.filled_by((end - @served).ceil_div(batch_size), number => {
    start = @served + number * batch_size
    sums_of(sale, plan, carts, start, min(start + batch_size, end), @stops)
  })

  for number, batch in batches {
    invariant @is_at(sale, plan, carts, 0) and @stops == old @stops
    invariant @served == min(old @served + number * batch_size, end)

    next = min(@served + batch_size, end)
    prove are_sums_of(sale, carts, @served, next, @stops, batch)
    spec earlier = @earlier(carts)
    spec visits = @stops.visits(carts[@served..next], @served)
    sums = batch else return false
    if not @can_pay_all(sale, sums, proof_only(earlier), proof_only(visits)) { return false }

    proof adds_visits(@stops, carts, @served, next)
    @sums.add_batch(sums, proof_only(sale), proof_only(earlier), proof_only(visits))
    @served = next
  }

  true
}

fn Purse.can_pay_all(
  self,
  sale: Sale,
  batch: Sums,
  earlier: ProofOnly<List<Visit>>,
  visits: ProofOnly<List<Visit>>,
) -> Bool {
  proved require @sums.are_of(sale, earlier) and batch.are_of(sale, visits)
  claim result == keeps_budgets(sale, earlier + visits)

  for position, usage in batch.by_promotion {
    invariant keeps_own_budgets(sale, earlier + visits, position)

    if not @can_pay(sale, :promotion(position), usage.spent) { return false }
  }

  @can_pay(sale, :whole_sale, batch.overall.spent)
}

// Serves carts one at a time, until it reaches the one at `end` or the sale ends.
fn Purse.serve_each(edit self, sale: Sale, plan: Plan, carts: [Cart], end: Size) fails BadCart {
  proved require plan.is_for(sale) and @is_at(sale, plan, carts, 0) and @served <= end <= carts.size
  claim if succeeds { @is_between_carts(sale, plan, carts) }
  claim if succeeds {
    old @served <= @served <= end and (@served == end or @stops.whole_sale is not none)
  }

  claim if fails bad { bad.is_first_in(sale, carts, 0) }
  claim terminates

  var till = Till(plan), offers = List.filled(plan.words, u64(0))
  while @served < end {
    invariant @is_at(sale, plan, carts, 0) and till.fits(plan) and old @served <= @served <= end
    decreases end - @served

    @stop_promotions(sale, plan, carts, edit till, edit offers)
    if not @can_pay(sale, :whole_sale, till.saved()) {
      proof @has_to_end(sale, plan, carts)
      @stops.whole_sale = @served
      return
    }

    spec earlier = @earlier(carts)
    spec visit = @next(carts)
    prove keeps_budgets(sale, earlier + [visit])
    @sums.add_from_till(till, proof_only(sale), proof_only(earlier), proof_only(visit))
    @served += 1
    prove @earlier(carts) == earlier + [visit]
  }
}

// Stops the promotions that can't pay for the next cart, and leaves its receipt in the till.
//
// A stop changes what the later promotions give, so the cart is priced again after each.
fn Purse.stop_promotions(
  edit self,
  sale: Sale,
  plan: Plan,
  carts: [Cart],
  edit till: Till,
  edit offers: [u64],
) fails BadCart {
  proved require plan.is_for(sale) and till.fits(plan) and offers.size == plan.words
  proved require @is_at(sale, plan, carts, 0) and @served < carts.size
  claim till.fits(plan) and @served == old @served
  claim if succeeds {
    @is_at(sale, plan, carts, sale.promotions.size) and @affords(sale, carts, sale.promotions.size)
  }

  claim if succeeds {
    can_price(sale, alone(carts[@served])) and till.has_priced(sale, @next(carts))
  }

  claim if fails bad { bad.is_first_in(sale, carts, 0) }

  spec var turn = 0
  loop {
    invariant @is_at(sale, plan, carts, turn) and @affords(sale, carts, turn)
    decreases sale.promotions.size - turn

    @price_next(sale, plan, carts, edit till, edit offers)
    spec earlier = @earlier(carts)
    position = @first_short(sale, till, proof_only(earlier), proof_only(@next(carts))) else return
    prove position >= turn
    @stop(position, proof_only(sale), proof_only(plan), proof_only(carts))
    spec turn = position + 1
  }
}

fn Purse.price_next(
  self,
  sale: Sale,
  plan: Plan,
  carts: [Cart],
  edit till: Till,
  edit offers: [u64],
) fails BadCart {
  proved require plan.is_for(sale) and till.fits(plan) and offers.size == plan.words
  proved require @has_set_of_stops(plan) and @served < carts.size
  claim till.fits(plan) and succeeds == can_price(sale, alone(carts[@served]))
  claim if succeeds { till.has_priced(sale, @next(carts)) }
  claim if fails bad {
    bad.cart == @served and bad.problem.is_true_of(sale, alone(carts[@served]))
  }

  cart = carts[@served]
  plan.find_offers(cart, edit offers)
  @withdraw_from_next(edit offers)
  till.price_lines(sale, plan, cart.lines, offers, proof_only(@next(carts))) catch problem {
    fail BadCart { cart: @served, problem }
  }
}

// Every stop so far is in force for the next cart, so one set does for them all. Reading the stops
// for each cart would be slow where thousands of promotions are open to everyone.
inline fn Purse.withdraw_from_next(self, edit offers: [u64]) { remove_all(edit offers, @stopped) }

// Returns the first promotion whose budget can't pay for what it gave at the till.
fn Purse.first_short(
  self,
  sale: Sale,
  till: Till,
  earlier: ProofOnly<List<Visit>>,
  visit: ProofOnly<Visit>,
) -> Size? {
  proved require @sums.are_of(sale, earlier)
    and keeps_budgets(sale, earlier)
    and till.has_priced(sale, visit)
  claim keeps_own_budgets(sale, earlier + [visit], result else sale.promotions.size)
  claim if result is some(position) {
    position < sale.promotions.size
      and not Account.promotion(position).pays_for(sale, earlier + [visit])
  }

  proof rules.applied_are_the_givers(sale, visit, sale.promotions.size)
  for at, saving in till.savings {
    invariant every done in 0..at {
      Account.promotion(till.savings[done].promotion).pays_for(sale, earlier + [visit])
    }

    if not @can_pay(sale, :promotion(saving.promotion), saving.amount.units) {
      return saving.promotion
    }
  }

  none
}

fn Purse.stop(
  edit self,
  position: Size,
  sale: ProofOnly<Sale>,
  plan: ProofOnly<Plan>,
  carts: ProofOnly<List<Cart>>,
) {
  proved require @served < carts.size and position < sale.promotions.size
  proved require @is_at(sale, plan, carts, position) and @affords(sale, carts, position)
  proved require @falls_short(sale, carts, :promotion(position))
  claim @is_at(sale, plan, carts, position + 1) and @affords(sale, carts, position + 1)

  proof @has_next_on_trial(carts, position)
  @stops.by_promotion[position] = @served
  add_to_set(edit @stopped, position)
  proof {
    keeps_the_past(carts, old @stops, @stops, @served, position)
    keeps_each_trial(sale, carts, old @stops, @stops, @served, position)
    keeps_earlier_gifts(sale, @earlier(carts), (old self).next(carts), @next(carts), position)
    prove gift(sale, @next(carts), position) == 0
  }
}

// The claims above are written in terms of these definitions.

// At each cart, the promotions' budgets are judged in order, and then the whole sale's.
pub spec fn are_the_stops(sale: Sale, carts: [Cart], stops: Stops) -> Bool {
  if not sale.enforces_budgets { return stops == Stops {} }

  stops.by_promotion.size == sale.promotions.size
    and keeps_budgets(sale, stops.visits(carts, 0))
    and stop_in_need(sale, carts, stops)
    and if stops.whole_sale is some(end) { ends_in_need(sale, carts, stops, end) }
}

// No budget is overspent on these carts.
pub spec fn keeps_budgets(sale: Sale, visits: [Visit]) -> Bool {
  keeps_own_budgets(sale, visits, sale.promotions.size)
    and Account.whole_sale.pays_for(sale, visits)
}

// The same, for just the promotions before this turn.
spec fn keeps_own_budgets(sale: Sale, visits: [Visit], turn: Int) -> Bool {
  every position in 0..min(turn, sale.promotions.size) {
    Account.promotion(position).pays_for(sale, visits)
  }
}

// A promotion only stops at a cart that it can't pay for.
spec fn stop_in_need(sale: Sale, carts: [Cart], stops: Stops) -> Bool {
  every position, stop in stops.by_promotion {
    if stop is some(at) {
      at < carts.size
        and not Account.promotion(position).pays_for(sale, on_trial(carts, stops, at, position))
    }
  }
}

// The sale only ends at a cart that it can't pay for, even after the promotions that are short have
// stopped. No promotion stops at a later cart.
spec fn ends_in_need(sale: Sale, carts: [Cart], stops: Stops, end: Int) -> Bool {
  visits = on_trial(carts, stops, end, sale.promotions.size)
  end < carts.size
    and keeps_own_budgets(sale, visits, sale.promotions.size)
    and not Account.whole_sale.pays_for(sale, visits)
    and every stop in stops.by_promotion { stop is none or has_come(stop, end) }
}

// The carts before this one as they were served, and then this one as it stands at a turn.
spec fn on_trial(carts: [Cart], stops: Stops, at: Int, turn: Int) -> [Visit] {
  opaque

  cart = carts.get(at) else return []
  stops.visits(carts[..at], 0) + [visit_of(cart, stopped_before(stops, at, turn))]
}

spec fn stopped_before(stops: Stops, cart: Int, turn: Int) -> [Int] {
  opaque

  claim every position: Int {
    result.has(position) == has_stopped(stops, position, cart, turn)
  }

  range_list(0, stops.by_promotion.size)
    .filter(position => has_stopped(stops, position, cart, turn))
}

spec fn has_stopped(stops: Stops, position: Int, cart: Int, turn: Int) -> Bool {
  0 <= position < stops.by_promotion.size
    and has_come(stops.by_promotion[position], if position < turn { cart } else { cart - 1 })
}
