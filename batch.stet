// Prices a batch of carts in the vector lanes.

import ./baskets { Basket, Baskets }
import ./block { Block }
import ./piles { Piles }
import ./plan { Plan }
import ./pricing { CartProblem }
import ./rows { lane_count }
import ./sale { Cart, Sale }
import ./till { Till }

// A larger batch has more carts that are alike to fill a block with, but it has to stay in one
// core's cache, and there have to be enough batches to keep every core busy.
const smallest_batch = 1024
const largest_batch = 8192
const enough_batches = 32

// Carts with fewer lines than this are sorted by counting.
const long_cart = 32

// The number of ranks that the carts of one length are sorted into.
const ranks_per_length = 16

// The cart is a position in the caller's list.
pub data BadCart { cart: Size, problem: CartProblem }

pub BadCart is Shown {
  fn text(self) -> Text { "can't price cart {@cart}: {@problem}" }
}

// How many carts got a promotion, and what it gave them in paise.
pub data Usage { carts: Size = 0, spent: i128 = 0 }

// A block of carts that have been priced, or one that didn't fit a lane, with its place.
pub type Priced = block(read Block) | till(u16, read Till)

pub fn batch_size_for(carts: Size) -> Size {
  (carts / enough_batches).clamp(smallest_batch, largest_batch)
}

// Prices the carts in no particular order, and passes them to `on_priced`. It returns each
// promotion's usage, or fails with the first cart that can't be priced. `start` is the batch's
// position in the caller's list.
pub inline fn price_batch(
  sale: Sale,
  plan: Plan,
  carts: [Cart],
  start: Size,
  on_priced: fn(Priced),
) -> List<Usage> fails BadCart {
  proved require plan.is_for(sale)

  batch = Baskets(sale, plan, carts)
  var block = Block(sale, plan)
  for baskets in alike_together(batch, plan.words).chunks(lane_count) {
    block.load(batch, baskets, plan.words)
    block.run(plan)
    on_priced(:block(block))
  }

  var usage = List.filled_by(plan.rules.size, position => block.usage_of(position))
  var till = Till(plan)
  for place in batch.left_out {
    till.price(sale, plan, carts[place]) catch problem {
      fail BadCart { cart: start + place, problem }
    }

    on_priced(:till(place, till))
    for saving in till.savings {
      usage[saving.promotion].carts += 1
      usage[saving.promotion].spent += saving.amount.units
    }
  }

  usage
}

// Returns the baskets, with those that have the most lines first.
//
// A block takes as many steps on each page as its busiest cart, and each step takes as long as its
// longest. So the carts of one length are sorted by their numbers of offers on the first two pages.
fn alike_together(batch: Baskets, words: Size) -> List<Basket> {
  var piles = Piles<Basket>.new(batch.baskets, (long_cart + 1) * ranks_per_length, basket => {
    offered = batch.offers[basket.place * words]
    (first_page, second_page) = (u32.wrap(offered).count_ones(), (offered >> 32).count_ones())
    busyness = (4 * first_page + second_page) % ranks_per_length
    (long_cart - min(Int(basket.lines), long_cart)) * ranks_per_length + busyness
  })

  long_count = piles.starts[ranks_per_length]
  var baskets = piles.into_items()
  baskets[..long_count].sort_by_int(basket => -Int(basket.lines))
  baskets
}
