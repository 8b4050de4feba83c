// What a batch's carts come to. Sums are in paise, and are wide enough for any number of carts.

part proofs/sums

import ./batch { Usage }
import ./block { Block, Cargo }
import ./pricing { Saving, given_in, savings_add_up, times_in }
import ./rows { lane_count }
import ./rules { Visit, can_price, full_cost, gift, saved_on, total_of }
import ./sale { Sale }
import ./till { Till }

pub data Sums {
  revenue: i128 = 0,
  cost: i128 = 0,
  overall: Usage = Usage {},
  by_promotion: List<Usage> = [],
}

// This leaves out `by_promotion`, which the block adds up by itself.
pub inline fn Sums.add_block(edit self, block: Block, cargo: ProofOnly<Cargo>) {
  proved require block.has_priced(cargo) and @has_totals_of(cargo.sale, cargo.earlier)
  proved require leave_room(cargo.sale, cargo.earlier)
  claim @has_totals_of(cargo.sale, cargo.earlier + cargo.carts)
  claim never panics

  var full_price = 0, revenue = 0, cost = 0, discounted = 0
  for lane in 0..lane_count {
    spec done = cargo.carts[..min(lane, cargo.carts.size)]

    invariant revenue == done.sum(cart => total_of(cargo.sale, cart))
    invariant cost == done.sum(cart => full_cost(cargo.sale, cart))
    invariant full_price - revenue == done.sum(cart => saved_on(cargo.sale, cart))
    invariant discounted == done.count(cart => saved_on(cargo.sale, cart) > 0)

    proof rules.stays_in_bounds(cargo.sale, cargo.cart(lane), cargo.sale.promotions.size)
    full_price += block.full_price[lane]
    revenue += block.total[lane]
    cost += block.cost[lane]
    discounted += Int(block.total[lane] < block.full_price[lane])
  }

  proof sums_are_within(cargo.sale, cargo.earlier)
  @add(revenue, cost, Usage { carts: discounted, spent: full_price - revenue })
}

pub fn Sums.add_from_till(
  edit self,
  till: Till,
  sale: ProofOnly<Sale>,
  earlier: ProofOnly<List<Visit>>,
  cart: ProofOnly<Visit>,
) {
  proved require till.has_priced(sale, cart) and @are_of(sale, earlier)
  proved require leave_room(sale, earlier) and can_price(sale, cart)
  claim @are_of(sale, earlier + [cart])
  claim never panics

  proof {
    sums_are_within(sale, earlier)
    rules.stays_in_bounds(sale, cart, sale.promotions.size)
    rules.applied_are_the_givers(sale, cart, sale.promotions.size)
    savings_add_up(sale, cart, sale.promotions.size, till.savings, 0)
    prove every position, usage in @by_promotion { can_add(usage, till.savings, position) } by {
      savings_add_up(sale, cart, sale.promotions.size, till.savings, position)
    }
  }

  spent = till.saved()
  @add(till.total(), till.cost, Usage { carts: Int(spent > 0), spent })
  add_savings(edit @by_promotion, till.savings)
  prove every position, usage in @by_promotion {
    usage.is_of(sale, earlier + [cart], position)
  } by {
    savings_add_up(sale, cart, sale.promotions.size, till.savings, position)
  }
}

pub fn Sums.add_batch(
  edit self,
  batch: Sums,
  sale: ProofOnly<Sale>,
  earlier: ProofOnly<List<Visit>>,
  carts: ProofOnly<List<Visit>>,
) {
  proved require @are_of(sale, earlier) and batch.are_of(sale, carts)
  claim @are_of(sale, earlier + carts)

  @add(batch.revenue, batch.cost, batch.overall)
  for position, edit usage in @by_promotion {
    usage.carts += batch.by_promotion[position].carts
    usage.spent += batch.by_promotion[position].spent
  }
}

inline fn add_savings(edit by_promotion: [Usage], savings: [Saving]) {
  proved require every saving in savings { saving.promotion < by_promotion.size }
  proved require every position, usage in by_promotion { can_add(usage, savings, position) }
  claim has_added(old by_promotion, by_promotion, savings)
  claim never panics

  for at, saving in savings {
    invariant has_added(old by_promotion, by_promotion, savings[..at])

    by_promotion[saving.promotion].carts += 1
    by_promotion[saving.promotion].spent += saving.amount.units
  }
}

inline fn Sums.add(edit self, revenue: i128, cost: i128, usage: Usage) {
  @revenue += revenue
  @cost += cost
  @overall.carts += usage.carts
  @overall.spent += usage.spent
}

pub spec fn Sums.are_of(self, sale: Sale, carts: [Visit]) -> Bool {
  @has_totals_of(sale, carts)
    and @by_promotion.size == sale.promotions.size
    and every position, usage in @by_promotion { usage.is_of(sale, carts, position) }
}

pub spec fn Sums.has_totals_of(self, sale: Sale, carts: [Visit]) -> Bool {
  @revenue == carts.sum(cart => total_of(sale, cart))
    and @cost == carts.sum(cart => full_cost(sale, cart))
    and @overall.spent == carts.sum(cart => saved_on(sale, cart))
    and @overall.carts == carts.count(cart => saved_on(sale, cart) > 0)
}

spec fn has_added(before: [Usage], after: [Usage], savings: [Saving]) -> Bool {
  before.size == after.size and every position, usage in after {
    usage.carts == before[position].carts + times_in(savings, position)
      and usage.spent == before[position].spent + given_in(savings, position)
  }
}

pub proof fn Sums.ignore_the_order(self, sale: Sale, shuffled: [Visit], carts: [Visit]) {
  require @are_of(sale, shuffled), is_permutation(shuffled, carts)
  claim @are_of(sale, carts)
}
