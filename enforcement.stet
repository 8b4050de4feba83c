// Spends a sale's budgets on the carts in order, to find where each of them runs out.
//
// Stops are rare, so the lanes price the next few batches as if there were none. A batch that the
// budgets can pay for in full has no stop in it. The first that they can't goes through the till,
// one cart at a time, and those after it are priced again.

import parallel

import ./batch { BadCart, Usage }
import ./books { Books }
import ./budgets { Account }
import ./plan { Plan }
import ./rules { Visit, alone, can_price, gift, visit_of }
import ./sale { Cart, Sale }
import ./sets { add_to_set, remove_all, set_has, word_bits }
import ./stops { Stops, has_come }
import ./sums { Sums }
import ./till { Till }

// The batches are small, since each stop sends one through the till.
const batch_size = 256

// A stop wastes the batches that were priced after it, so fewer are tried where stops are frequent.
const most_batches = 128

// It may not notice a bad cart that comes after the sale has ended.
pub fn find_stops(sale: Sale, plan: Plan, carts: [Cart]) -> Stops fails BadCart {
  proved require plan.is_for(sale)
  claim if succeeds { are_the_stops(sale, carts, result) }
  claim if fails bad { bad.is_first_in(sale, carts, 0) }

  if not sale.enforces_budgets { return Stops {} }

  var purse = Purse(plan), batches: Size = 1
  while purse.served < carts.size and purse.stops.whole_sale is none {
    decreases carts.size - purse.served + Int(purse.stops.whole_sale is none)

    if purse.serve_batches(
      sale,
      plan,
      carts,
      min(purse.served + batches * batch_size, carts.size),
    ) {
      batches = min(2 * batches, most_batches)
    } else {
      purse.serve_each(sale, plan, carts, min(purse.served + batch_size, carts.size))
      batches = max(batches / 2, 1)
    }
  }

  purse.stops
}

type Purse {
  // The number of carts that it has paid for, and what they came to.
  served: Size = 0,
  sums: Sums,

  // The stops so far, and the set of the promotions that have one.
  stops: Stops,
  off: List<u64>,
}

fn Purse.new(plan: Plan) -> Purse {
  Purse {
    sums: Sums { by_promotion: List.filled(plan.rules.size, Usage {}) },
    stops: Stops { by_promotion: List<Size?>.filled(plan.rules.size, none) },
    off: List.filled(plan.words, u64(0)),
  }
}

inline fn Purse.can_pay(self, sale: Sale, account: Account, paise: i128) -> Bool {
  budget = account.budget(sale) else return true
  account.usage(@sums).spent + paise <= budget.units
}

fn Purse.can_pay_all(self, sale: Sale, batch: Sums) -> Bool {
  for position, usage in batch.by_promotion {
    if not @can_pay(sale, :promotion(position), usage.spent) { return false }
  }

  @can_pay(sale, :whole_sale, batch.overall.spent)
}

// Serves whole batches, up to the cart at `end`. Returns false at one that has a stop or a bad
// cart.
fn Purse.serve_batches(edit self, sale: Sale, plan: Plan, carts: [Cart], end: Size) -> Bool {
  batches = parallel.filled_by((end - @served).ceil_div(batch_size), number => {
    start = @served + number * batch_size
    sums_of(sale, plan, carts[start..min(start + batch_size, end)], start, @stops)
  })

  for batch in batches {
    next = min(@served + batch_size, end)
    sums = batch else return false
    if not @can_pay_all(sale, sums) { return false }

    spec visits = @stops.visits(carts[@served..next], @served)
    @sums.add_batch(sums, proof_only(sale), proof_only(@earlier(carts)), proof_only(visits))
    @served = next
  }

  true
}

// Returns none if a cart can't be priced.
fn sums_of(sale: Sale, plan: Plan, carts: [Cart], start: Size, stops: Stops) -> Sums? {
  books = Books(sale, plan, carts, start, stops) catch _ { return none }
  take books.sums
}

// Serves carts one at a time, until it reaches the one at `end` or the sale ends.
fn Purse.serve_each(edit self, sale: Sale, plan: Plan, carts: [Cart], end: Size) fails BadCart {
  var till = Till(plan), offers = List.filled(plan.words, u64(0))
  while @served < end {
    @stop_promotions(sale, plan, carts, edit till, edit offers)
    if not @can_pay(sale, :whole_sale, till.saved()) {
      @stops.whole_sale = @served
      return
    }

    @sums.add_from_till(
      till,
      proof_only(sale),
      proof_only(@earlier(carts)),
      proof_only(@next(carts)),
    )
    @served += 1
  }
}

// Stops the promotions that can't pay for the next cart, and leaves the till with what it then
// gets.
//
// A stop changes what the later promotions give, so the cart is priced again after each.
fn Purse.stop_promotions(
  edit self,
  sale: Sale,
  plan: Plan,
  carts: [Cart],
  edit till: Till,
  edit offers: [u64],
) fails BadCart {
  loop {
    @price_next(sale, plan, carts, edit till, edit offers)
    position = @first_short(sale, till) else return
    @stops.by_promotion[position] = @served
    add_to_set(edit @off, position)
  }
}

fn Purse.price_next(
  self,
  sale: Sale,
  plan: Plan,
  carts: [Cart],
  edit till: Till,
  edit offers: [u64],
) fails BadCart {
  cart = carts[@served]
  plan.find_offers(cart, edit offers)
  remove_all(edit offers, @off)
  till.price_lines(sale, plan, cart.lines, offers, proof_only(@next(carts))) catch problem {
    fail BadCart { cart: @served, problem }
  }
}

// Returns the first promotion whose budget can't pay for what it gave at the till.
fn Purse.first_short(self, sale: Sale, till: Till) -> Size? {
  for saving in till.savings {
    if not @can_pay(sale, :promotion(saving.promotion), saving.amount.units) {
      return saving.promotion
    }
  }

  none
}

// The claims above are written in terms of these definitions.

// Budgets are judged by cart, and for one cart in the promotions' order, with the whole sale's
// last.
pub spec fn are_the_stops(sale: Sale, carts: [Cart], stops: Stops) -> Bool {
  if not sale.enforces_budgets { return stops == Stops {} }

  stops.by_promotion.size == sale.promotions.size
    and keeps_budgets(sale, stops.visits(carts, 0))
    and stop_in_need(sale, carts, stops)
    and if stops.whole_sale is some(end) { ends_in_need(sale, carts, stops, end) }
}

// No budget is overspent on these carts.
pub spec fn keeps_budgets(sale: Sale, visits: [Visit]) -> Bool {
  keeps_own_budgets(sale, visits) and Account.whole_sale.pays_for(sale, visits)
}

spec fn keeps_own_budgets(sale: Sale, visits: [Visit]) -> Bool {
  every position in 0..sale.promotions.size { Account.promotion(position).pays_for(sale, visits) }
}

// A promotion only stops at a cart that it can't pay for.
spec fn stop_in_need(sale: Sale, carts: [Cart], stops: Stops) -> Bool {
  every position, stop in stops.by_promotion {
    if stop is some(at) {
      at < carts.size
        and not Account.promotion(position).pays_for(sale, on_trial(carts, stops, at, position))
    }
  }
}

// So does the sale, once the promotions that can't pay for that cart have stopped. None stops
// later.
spec fn ends_in_need(sale: Sale, carts: [Cart], stops: Stops, end: Int) -> Bool {
  visits = on_trial(carts, stops, end, sale.promotions.size)
  end < carts.size
    and keeps_own_budgets(sale, visits)
    and not Account.whole_sale.pays_for(sale, visits)
    and every stop in stops.by_promotion { stop is none or has_come(stop, end) }
}

// The carts before this one as they were served, and then this one as it stands at a turn.
spec fn on_trial(carts: [Cart], stops: Stops, at: Int, turn: Int) -> [Visit] {
  opaque

  cart = carts.get(at) else return []
  stops.visits(carts[..at], 0) + [visit_of(cart, stopped_before(stops, at, turn))]
}

spec fn stopped_before(stops: Stops, cart: Int, turn: Int) -> [Int] {
  opaque

  claim every position: Int {
    result.has(position) == has_stopped(stops, position, cart, turn)
  }

  range_list(0, stops.by_promotion.size)
    .filter(position => has_stopped(stops, position, cart, turn))
}

spec fn has_stopped(stops: Stops, position: Int, cart: Int, turn: Int) -> Bool {
  0 <= position < stops.by_promotion.size
    and has_come(stops.by_promotion[position], if position < turn { cart } else { cart - 1 })
}

spec fn Purse.earlier(self, carts: [Cart]) -> [Visit] {
  @stops.visits(carts[..min(@served, carts.size)], 0)
}

spec fn Purse.next(self, carts: [Cart]) -> Visit {
  visit_of(carts.get(@served) else Cart { lines: [] }, @stops.off_at(@served))
}
