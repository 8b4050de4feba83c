// Gets a batch of carts ready for the lanes, and prices those that don't fit in one.

import ./baskets { Basket, Baskets }
import ./block { Block, Cargo }
import ./piles { Piles }
import ./plan { Plan }
import ./pricing { CartProblem }
import ./rows { lane_count }
import ./rules { Visit, alone, can_price, cart_at, gift }
import ./sale { Cart, Sale }
import ./stops { Stops }
import ./till { Till }

// A larger batch has more carts that are alike to fill a block with, but it has to stay in one
// core's cache, and there have to be enough batches to keep every core busy.
const smallest_batch = 1024
pub const largest_batch = 8192
const enough_batches = 32

// Carts with fewer lines than this are sorted by counting.
const long_cart = 32

// The number of ranks that the carts of one length are sorted into.
const ranks_per_length = 16

// The cart is a position in the caller's list.
pub data BadCart { cart: Size, problem: CartProblem }

pub BadCart is Shown {
  fn text(self) -> Text { "can't price cart {@cart}: {@problem}" }
}

// Whether it names the first of these carts that can't be priced, and a problem that it has. The
// carts are counted from `start`.
pub spec fn BadCart.is_first_in(self, sale: Sale, carts: [Cart], start: Int) -> Bool {
  place = @cart - start
  0 <= place < carts.size
    and not can_price(sale, alone(carts[place]))
    and @problem.is_true_of(sale, alone(carts[place]))
    and every earlier in 0..place { can_price(sale, alone(carts[earlier])) }
}

// What a core makes of a batch. It doesn't fail, since a proof can't follow a parallel loop whose
// passes may.
pub type Outcome<T: Owned> = priced(T) | refused(BadCart)

// How many carts got a promotion, and what it gave them in paise.
pub data Usage { carts: Size = 0, spent: i128 = 0 }

pub spec fn Usage.is_of(self, sale: Sale, carts: [Visit], position: Int) -> Bool {
  @carts == carts.count(cart => gift(sale, cart, position) > 0)
    and @spent == carts.sum(cart => gift(sale, cart, position))
}

pub fn batch_size_for(carts: Size) -> Size {
  (carts / enough_batches).clamp(smallest_batch, largest_batch)
}

// Reads a batch of carts, and puts its baskets in a good order for filling blocks. `start` is its
// position in the caller's list.
pub fn read_batch(sale: Sale, plan: Plan, carts: [Cart], start: Size, stops: Stops) -> Baskets {
  proved require plan.is_for(sale) and stops.fit(sale) and carts.size <= largest_batch
  claim result.is_for(sale, plan, stops.visits(carts, start))
  claim never panics

  var batch = Baskets(sale, plan, carts)
  stops.withdraw_from_batch(edit batch.offers, plan.words, start, carts.size)
  sorted = alike_together(batch, plan.words)
  proof permutation_map(sorted, batch.baskets, basket => Int(basket.place))
  batch.baskets = sorted
  batch
}

// Prices a cart that was left out of the lanes. `start` is the position of its batch's first cart.
pub inline fn price_alone(
  edit till: Till,
  sale: Sale,
  plan: Plan,
  carts: [Cart],
  batch: Baskets,
  start: Size,
  place: Size,
  visits: ProofOnly<List<Visit>>,
) fails BadCart {
  proved require plan.is_for(sale) and till.fits(plan) and batch.is_for(sale, plan, visits)
  proved require place < carts.size == visits.size and carts[place].lines == visits[place].lines
  proved require start + place <= Size.largest()
  claim till.fits(plan) and succeeds == can_price(sale, visits[place])
  claim if succeeds { till.has_priced(sale, visits[place]) }
  claim if fails bad {
    bad.cart == start + place and bad.problem.is_true_of(sale, visits[place])
  }

  claim never panics

  offers = batch.offers.chunk(place, plan.words)
  till.price_lines(
    sale,
    plan,
    carts[place].lines,
    offers,
    proof_only(visits[place]),
  ) catch problem {
    fail BadCart { cart: start + place, problem }
  }
}

// Returns the baskets, with those that have the most lines first.
//
// A block takes as many steps on each page as its busiest cart, and each step takes as long as its
// longest. So the carts of one length are sorted by their numbers of offers on the first two pages.
fn alike_together(batch: Baskets, words: Size) -> List<Basket> {
  proved require every basket in batch.baskets { basket.place * words < batch.offers.size }
  claim is_permutation(result, batch.baskets)
  claim never panics

  var piles = Piles<Basket>.new(batch.baskets, (long_cart + 1) * ranks_per_length, basket => {
    offered = batch.offers[basket.place * words]
    (first_page, second_page) = (u32.wrap(offered).count_ones(), (offered >> 32).count_ones())
    busyness = (4 * first_page + second_page) % ranks_per_length
    (long_cart - min(Int(basket.lines), long_cart)) * ranks_per_length + busyness
  })

  long_count = piles.starts[ranks_per_length]
  var baskets = piles.into_items()
  baskets[..long_count].sort_by_int(basket => -Int(basket.lines))
  baskets
}

// Prices one of a batch's blocks of carts. The blocks have to be priced in order.
pub inline fn price_together(
  edit block: Block,
  sale: Sale,
  plan: Plan,
  carts: ProofOnly<List<Visit>>,
  batch: Baskets,
  number: Size,
) {
  proved require plan.is_for(sale)
    and batch.is_for(sale, plan, carts)
    and carts.size <= largest_batch
  proved require number < block_count(batch)
    and has_priced_blocks(block, sale, plan, carts, batch, number)
  spec cargo = cargo_of(sale, plan, carts, batch, number)
  claim block.has_priced(cargo) and has_priced_blocks(block, sale, plan, carts, batch, number + 1)
  claim block.size == min(lane_count, batch.baskets.size - number * lane_count)
  claim every lane in 0..block.size {
    block.places[lane] == batch.baskets[number * lane_count + lane].place
      and block.places[lane] < carts.size
      and cargo.cart(lane) == carts[block.places[lane]]
  }

  block.load(batch, batch.baskets.chunk_up_to(number, lane_count), plan.words, proof_only(cargo))
  block.run(plan, proof_only(cargo))
}

pub fn block_count(batch: Baskets) -> Size { batch.baskets.size.ceil_div(lane_count) }

pub spec fn has_priced_blocks(
  block: Block,
  sale: Sale,
  plan: Plan,
  carts: [Visit],
  batch: Baskets,
  count: Size,
) -> Bool {
  block.fits(sale, plan) and block.has_given(sale, plan, carts_before(carts, batch, count))
}

pub spec fn cargo_of(
  sale: Sale,
  plan: Plan,
  carts: [Visit],
  batch: Baskets,
  number: Size,
) -> Cargo {
  earlier = carts_before(carts, batch, number)
  Cargo { sale, plan, earlier, carts: carts_before(carts, batch, number + 1)[earlier.size..] }
}

// The carts of the first `count` blocks, in the order that they're priced.
pub spec fn carts_before(carts: [Visit], batch: Baskets, count: Int) -> [Visit] {
  in_order = batch.baskets.map(basket => cart_at(carts, basket.place))
  in_order[..min(max(count, 0) * lane_count, in_order.size)]
}
