// What's written down while one batch is priced.

import masks

import ./baskets { Baskets }
import ./batch {
  BadCart, block_count, cargo_of, carts_before, has_priced_blocks, largest_batch, price_alone,
  price_together, read_batch,
}
import ./block { Block, Cargo }
import ./ledger { Entry, Journal }
import ./plan { Plan }
import ./rows { lane_count }
import ./rules { can_price, cart_at }
import ./sale { Cart, Sale }
import ./sets { extend_key }
import ./sums { Sums }
import ./till { Till }

pub data Books {
  sums: Sums = Sums {},
  spent: Journal = Journal(),
  lost: Journal = Journal(),

  // Each cart's set of promotions, if a set has more than one word.
  sets: List<u64> = [],
}

// `start` is the batch's position in the caller's list.
pub fn Books.new(sale: Sale, plan: Plan, carts: [Cart], start: Size) -> Books fails BadCart {
  proved require plan.is_for(sale) and carts.size <= largest_batch
  claim if succeeds {
    result.sums.are_of(sale, carts) and every cart in carts { can_price(sale, cart) }
  }

  claim if fails bad { bad.is_first_in(sale, carts, start) }

  batch = read_batch(sale, plan, carts)
  proof batch.has_every_place(sale, plan, carts)
  var books = Books.of_blocks(sale, plan, carts, batch), till = Till(plan)
  for at, place in batch.left_out {
    invariant till.fits(plan) and books.sums.are_of(sale, priced_before(carts, batch, at))
    invariant every done in 0..at { can_price(sale, carts[batch.left_out[done]]) }

    price_alone(edit till, sale, plan, carts[place], start + place)
    books.sums.add_from_till(
      till,
      proof_only(sale),
      proof_only(priced_before(carts, batch, at)),
      proof_only(carts[place]),
    )
    prove priced_before(carts, batch, at + 1) == priced_before(carts, batch, at) + [carts[place]]
    books.enter_from_till(till, place, carts[place].lines.size)
  }

  proof prices_each_cart_once(sale, plan, carts, batch)
  proof books.sums.ignore_the_order(sale, priced_before(carts, batch, batch.left_out.size), carts)
  books
}

// Prices the carts that fit in a lane.
fn Books.of_blocks(sale: Sale, plan: Plan, carts: [Cart], batch: Baskets) -> Books {
  proved require plan.is_for(sale)
    and batch.is_for(sale, plan, carts)
    and carts.size <= largest_batch
  claim result.sums.are_of(sale, carts_before(carts, batch, block_count(batch)))

  var books = Books {}, block = Block(sale, plan)
  books.spent.entries.reserve_exact(carts.size)
  if plan.words > 1 { books.sets.grow_to(carts.size * plan.words, 0) }

  for number in 0..block_count(batch) {
    invariant has_priced_blocks(block, sale, plan, carts, batch, number)
    invariant books.sums.has_totals_of(sale, carts_before(carts, batch, number))

    spec cargo = cargo_of(sale, plan, carts, batch, number)
    price_together(edit block, sale, plan, carts, batch, number)
    books.add_block(block, plan.words, proof_only(cargo))
    prove cargo.earlier + cargo.carts == carts_before(carts, batch, number + 1)
  }

  spec last = cargo_of(sale, plan, carts, batch, block_count(batch))
  books.sums.by_promotion = block.usage(plan, proof_only(last))
  books
}

simd fn Books.add_block(edit self, block: Block, words: Size, cargo: ProofOnly<Cargo>) {
  proved require block.has_priced(cargo) and @sums.has_totals_of(cargo.sale, cargo.earlier)
  claim @sums.has_totals_of(cargo.sale, cargo.earlier + cargo.carts)

  @sums.add_block(block, cargo)

  var keys = [u64(0); lane_count]
  for word in 0..words {
    applied = block.applied_in(word)
    if words == 1 {
      keys = copy applied
      break
    }

    for lane in 0..block.size {
      keys[lane] = extend_key(keys[lane], applied[lane])
      @sets[block.places[lane] * words + word] = applied[lane]
    }
  }

  var entries = [Entry {}; lane_count]
  for lane in 0..lane_count {
    entries[lane] = Entry {
      key: keys[lane],
      paise: block.full_price[lane] - block.total[lane],
      place: block.places[lane],
      lines: u16(block.line_count[lane]),
    }
  }

  @spent.entries.extend(entries[..block.size])

  var losing = masks.bitmask_x32(lane => block.total[lane] < block.cost[lane])
  while losing != 0 {
    lane = losing.trailing_zeros()
    losing &= losing - 1
    @lost.entries.push(Entry { ..entries[lane], paise: block.cost[lane] - block.total[lane] })
  }
}

fn Books.enter_from_till(edit self, till: Till, place: u16, lines: Size) {
  var key: u64 = 0
  for word in till.applied { key = extend_key(key, word) }
  if till.applied.size > 1 {
    @sets.chunk(place, till.applied.size).copy_from(till.applied)
  }

  @spent.add(key, till.saved(), place, lines)
  if till.total() < till.cost { @lost.add(key, till.cost - till.total(), place, lines) }
}

// The carts of every block, and then the first `count` of those that were left out.
spec fn priced_before(carts: [Cart], batch: Baskets, count: Int) -> [Cart] {
  require 0 <= count <= batch.left_out.size

  carts_before(carts, batch, block_count(batch))
    + batch.left_out[..count].map(place => cart_at(carts, place))
}

proof fn prices_each_cart_once(sale: Sale, plan: Plan, carts: [Cart], batch: Baskets) {
  require batch.is_for(sale, plan, carts)

  spec priced = priced_before(carts, batch, batch.left_out.size)
  claim is_permutation(priced, carts)

  places = baskets.places_of(batch.baskets, batch.left_out)
  permutation_map(places, range_list(0, carts.size), place => cart_at(carts, place))
  prove priced == places.map(place => cart_at(carts, place))
  prove carts == range_list(0, carts.size).map(place => cart_at(carts, place))
}
