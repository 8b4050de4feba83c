// Prices a batch of carts in the vector lanes.

import ./block { Block, Lane }
import ./plan { Plan, add_to_set }
import ./pricing { CartProblem, Receipt }
import ./rows { lane_count }
import ./sale { Cart, Sale }

// A batch of this many carts stays in one core's cache.
pub const batch_size = 1024

// A cart's lists are fetched from memory this many carts before they're needed.
const look_ahead = 12

// Carts with fewer lines than this are sorted by counting.
const long_cart = 32

// The cart is a position in the caller's list.
pub data BadCart { cart: Size, problem: CartProblem }

pub BadCart is Shown {
  fn text(self) -> Text { "can't price cart {@cart}: {@problem}" }
}

// What a cart paid, what it cost the shop and what the promotions gave it, in paise.
pub data Priced { total: Int = 0, cost: Int = 0, spent: Int = 0 }

pub type Batch {
  pub readonly carts: List<Priced>,

  // What each promotion gave to all of the carts, in paise.
  pub readonly spent: List<i128>,

  // The promotions that applied to each cart, as a table of sets.
  applied: List<u32>,
  words: Size,
}

// Prices the carts from `start` up to `end`, or fails with the first that can't be priced.
pub fn Batch.new(sale: Sale, plan: Plan, all_carts: [Cart], start: Size, end: Size) -> Batch
    fails BadCart {
  carts = all_carts[start..end]
  var batch = Batch {
    carts: List.filled(carts.size, Priced {}),
    spent: List.filled(plan.rules.size, i128(0)),
    applied: List.filled(carts.size * plan.words, u32(0)),
    words: plan.words,
  }

  // A block takes as long as its longest cart, so carts of the same length go together.
  order = shortest_first(carts)

  var block = Block(), left_out = List<Int>()
  for first in 0..order.size by lane_count {
    group = order[first..].first_items(lane_count)
    block.reset(plan, carts[group[group.size - 1]].lines.size)
    var is_loaded = [false; lane_count]
    for lane, at in group {
      if order.get(first + lane + look_ahead) is some(soon) { prefetch(carts[soon]) }
      is_loaded[lane] = block.load(lane, sale, plan, carts[at])
    }

    block.run(plan, edit batch.spent)
    for lane, at in group {
      if is_loaded[lane] { batch.record_lane(at, block, lane) } else { left_out.push(at) }
    }
  }

  for at in left_out.sorted() {
    receipt = pricing.price(sale, carts[at]) catch problem {
      fail BadCart { cart: start + at, problem }
    }

    batch.record_receipt(at, receipt)
  }

  batch
}

// Returns the set of promotions that applied to one of the batch's carts.
pub fn Batch.applied_to(self, at: Size) -> [u32] { @applied[at * @words..(at + 1) * @words] }

fn Batch.record_lane(edit self, at: Size, block: Block, lane: Lane) {
  total = Int(block.total[lane])
  @carts[at] = Priced { total, cost: block.cost[lane], spent: block.full_price[lane] - total }
  for word, row in block.applied { @applied[at * @words + word] = row[lane] }
}

fn Batch.record_receipt(edit self, at: Size, receipt: Receipt) {
  spent = receipt.savings.sum(saving => saving.amount.units)
  @carts[at] = Priced { total: receipt.total.units, cost: receipt.cost.units, spent }
  for saving in receipt.savings {
    @spent[saving.promotion] += saving.amount.units
    add_to_set(edit @applied[at * @words..], saving.promotion)
  }
}

// Returns the carts' positions, in order of how many lines they have.
fn shortest_first(carts: [Cart]) -> List<Size> {
  var starts = [0; long_cart + 2]
  for cart in carts { starts[min(cart.lines.size, long_cart) + 1] += 1 }
  for length in 1..starts.size { starts[length] += starts[length - 1] }
  first_long = starts[long_cart]

  var order = List<Size>.filled(carts.size, 0)
  for at, cart in carts {
    edit next = starts[min(cart.lines.size, long_cart)]
    order[next] = at
    next += 1
  }

  order[first_long..].sort_by_int(at => carts[at].lines.size)
  order
}

inline fn prefetch(cart: Cart) {
  cart.lines.prefetch(0)
  cart.lines.prefetch(cart.lines.size - 1)
  cart.coupons.prefetch(0)
}
