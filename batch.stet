// Prices a batch of carts in the vector lanes.

import ./block { Block, Lane }
import ./plan { Plan }
import ./pricing { CartProblem, Receipt }
import ./rows { lane_count }
import ./sale { Cart, Sale }
import ./sets { add_to_set }
import ./till { Till }

// A batch of this many carts stays in one core's cache.
pub const batch_size = 1024

// Carts with fewer lines than this are sorted by counting.
const long_cart = 32

// The cart is a position in the caller's list.
pub data BadCart { cart: Size, problem: CartProblem }

pub BadCart is Shown {
  fn text(self) -> Text { "can't price cart {@cart}: {@problem}" }
}

// What a cart paid, what it cost the shop and what the promotions gave it, in paise.
pub data Priced { total: Int = 0, cost: Int = 0, spent: Int = 0 }

pub type Batch {
  pub readonly carts: List<Priced>,

  // How many of the carts got each promotion, and what it gave them in paise.
  pub readonly uses: List<Size>,
  pub readonly spent: List<i128>,

  // The promotions that applied to each cart, as a table of sets.
  pub readonly applied: List<u64>,
  words: Size,
}

// Prices the carts from `start` up to `end`, or fails with the first that can't be priced.
pub fn Batch.new(sale: Sale, plan: Plan, all_carts: [Cart], start: Size, end: Size) -> Batch
    fails BadCart {
  carts = all_carts[start..end]
  var batch = Batch {
    carts: List.filled(carts.size, Priced {}),
    uses: List.filled(plan.rules.size, 0),
    spent: List.filled(plan.rules.size, i128(0)),
    applied: List.filled(carts.size * plan.words, u64(0)),
    words: plan.words,
  }

  // A block takes as long as its longest cart, so carts of the same length go together.
  order = longest_first(carts)

  var block = Block(plan), left_out = List<Int>()
  for first in 0..order.size by lane_count {
    places = order[first..].first_items(lane_count)
    refused = block.load(sale, plan, carts, places)
    block.run(plan)
    for lane, at in places {
      if ((refused >> lane) & 1) == 0 {
        batch.record_lane(at, block, lane)
      } else {
        left_out.push(at)
      }
    }
  }

  for position in 0..plan.rules.size {
    (uses, spent) = block.given_by(position)
    (batch.uses[position], batch.spent[position]) = (uses, spent)
  }

  var till = Till(plan)
  for at in left_out.sorted() {
    till.price(sale, plan, carts[at]) catch problem { fail BadCart { cart: start + at, problem } }
    batch.record_receipt(at, till.receipt())
  }

  batch
}

fn Batch.record_lane(edit self, at: Size, block: Block, lane: Lane) {
  total = Int(block.total[lane])
  @carts[at] = Priced { total, cost: block.cost[lane], spent: block.full_price[lane] - total }
  for word in 0..@words { @applied[at * @words + word] = block.applied_to(lane, word) }
}

fn Batch.record_receipt(edit self, at: Size, receipt: Receipt) {
  spent = receipt.savings.sum(saving => saving.amount.units)
  @carts[at] = Priced { total: receipt.total.units, cost: receipt.cost.units, spent }
  for saving in receipt.savings {
    @uses[saving.promotion] += 1
    @spent[saving.promotion] += saving.amount.units
    add_to_set(edit @applied[at * @words..], saving.promotion)
  }
}

// Returns the carts' places, with the carts that have the most lines first.
fn longest_first(carts: [Cart]) -> List<u16> {
  var starts = [0; long_cart + 2]
  for cart in carts {
    starts[long_cart + 1 - min(cart.lines.size, long_cart)] += 1
    prefetch(cart)
  }

  long_count = starts[1]
  for rank in 1..starts.size { starts[rank] += starts[rank - 1] }

  var order = List.filled(carts.size, u16(0))
  for place, cart in carts {
    edit next = starts[long_cart - min(cart.lines.size, long_cart)]
    order[next] = u16(place)
    next += 1
  }

  order[..long_count].sort_by_int(place => -carts[place].lines.size)
  order
}

inline fn prefetch(cart: Cart) {
  cart.lines.prefetch(0)
  cart.lines.prefetch(cart.lines.size - 1)
  cart.coupons.prefetch(0)
}
