// Gets a batch of carts ready for the lanes, and prices those that don't fit in one.

import ./baskets { Basket, Baskets }
import ./block { Block, Cargo }
import ./piles { Piles }
import ./plan { Plan }
import ./pricing { CartProblem }
import ./rules { can_price, cart_at }
import ./sale { Cart, Sale }
import ./till { Till }

// A larger batch has more carts that are alike to fill a block with, but it has to stay in one
// core's cache, and there have to be enough batches to keep every core busy.
const smallest_batch = 1024
const largest_batch = 8192
const enough_batches = 32

// Carts with fewer lines than this are sorted by counting.
const long_cart = 32

// The number of ranks that the carts of one length are sorted into.
const ranks_per_length = 16

// The cart is a position in the caller's list.
pub data BadCart { cart: Size, problem: CartProblem }

pub BadCart is Shown {
  fn text(self) -> Text { "can't price cart {@cart}: {@problem}" }
}

// Whether it names the first of these carts that can't be priced, counting them from `start`.
pub spec fn BadCart.is_first_in(self, sale: Sale, carts: [Cart], start: Int) -> Bool {
  place = @cart - start
  0 <= place < carts.size
    and not can_price(sale, carts[place])
    and every earlier in 0..place { can_price(sale, carts[earlier]) }
}

// What a core makes of a batch. It doesn't fail, since a proof can't follow a parallel loop whose
// passes may.
pub type Outcome<T: Owned> = priced(T) | refused(BadCart)

// How many carts got a promotion, and what it gave them in paise.
pub data Usage { carts: Size = 0, spent: i128 = 0 }

pub fn batch_size_for(carts: Size) -> Size {
  (carts / enough_batches).clamp(smallest_batch, largest_batch)
}

// Reads a batch of carts, and puts its baskets in a good order for filling blocks.
pub fn read_batch(sale: Sale, plan: Plan, carts: [Cart]) -> Baskets {
  proved require plan.is_for(sale)
  claim result.is_for(sale, plan, carts)

  var batch = Baskets(sale, plan, carts)
  sorted = alike_together(batch, plan.words)
  proof permutation_map(sorted, batch.baskets, basket => Int(basket.place))
  batch.baskets = sorted
  batch
}

// Prices a cart that was left out of the lanes. `position` is its position in the caller's list.
pub inline fn price_alone(edit till: Till, sale: Sale, plan: Plan, cart: Cart, position: Size)
    fails BadCart {
  proved require plan.is_for(sale) and till.fits(plan)
  claim till.fits(plan) and succeeds == can_price(sale, cart)
  claim if succeeds { till.has_priced(sale, cart) }
  claim if fails bad { bad.cart == position }

  till.price(sale, plan, cart) catch problem { fail BadCart { cart: position, problem } }
}

// Returns the baskets, with those that have the most lines first.
//
// A block takes as many steps on each page as its busiest cart, and each step takes as long as its
// longest. So the carts of one length are sorted by their numbers of offers on the first two pages.
fn alike_together(batch: Baskets, words: Size) -> List<Basket> {
  claim is_permutation(result, batch.baskets)

  var piles = Piles<Basket>.new(batch.baskets, (long_cart + 1) * ranks_per_length, basket => {
    offered = batch.offers[basket.place * words]
    (first_page, second_page) = (u32.wrap(offered).count_ones(), (offered >> 32).count_ones())
    busyness = (4 * first_page + second_page) % ranks_per_length
    (long_cart - min(Int(basket.lines), long_cart)) * ranks_per_length + busyness
  })

  long_count = piles.starts[ranks_per_length]
  var baskets = piles.into_items()
  baskets[..long_count].sort_by_int(basket => -Int(basket.lines))
  baskets
}

// Prices the carts that are in some of a batch's baskets.
pub inline fn price_together(
  edit block: Block,
  sale: Sale,
  plan: Plan,
  carts: [Cart],
  batch: Baskets,
  some_baskets: [Basket],
) {
  proved require plan.is_for(sale) and block.fits(sale, plan) and batch.is_for(sale, plan, carts)
  proved require every basket in some_baskets { batch.baskets.has(basket) }
  spec cargo = Cargo { sale, plan, carts: carts_in(carts, some_baskets) }
  claim block.has_priced(cargo)
  claim every lane, basket in some_baskets { block.places[lane] == basket.place }

  block.load(batch, some_baskets, plan.words, proof_only(cargo))
  block.run(plan, proof_only(cargo))
}

pub spec fn carts_in(carts: [Cart], some_baskets: [Basket]) -> List<Cart> {
  some_baskets.map(basket => cart_at(carts, basket.place))
}
