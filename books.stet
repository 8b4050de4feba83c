// What's written down while one batch is priced.

part proofs/books

import masks

import ./baskets { Baskets }
import ./batch {
  BadCart, block_count, cargo_of, carts_before, largest_batch, price_alone, price_together,
  read_batch,
}
import ./block { Block, Cargo }
import ./keys { members_are_the_kind, members_below }
import ./ledger { Entry, Journal }
import ./plan { Plan }
import ./pricing
import ./rows { lane_count }
import ./rules { Visit, alone, can_price, cart_at, gift, kind_of, saved_on, sells_below_cost }
import ./sale { Cart, Sale }
import ./sets { extend_key, put_word, set_has, table_word, word_bits }
import ./stops { Stops }
import ./sums { Sums, leave_room }
import ./till { Till }

pub data Books {
  sums: Sums = Sums {},
  spent: Journal = Journal(),
  lost: Journal = Journal(),

  // Each cart's set of promotions, if a set has more than one word.
  sets: List<u64> = [],
}

// `start` is the batch's position in the caller's list.
pub fn Books.new(sale: Sale, plan: Plan, carts: [Cart], start: Size, stops: Stops) -> Books
    fails BadCart {
  spec visits = stops.visits(carts, start)
  proved require plan.is_for(sale) and stops.fit(sale) and carts.size <= largest_batch
  proved require start + carts.size <= Size.largest()
  claim if succeeds {
    result.sums.are_of(sale, visits) and every cart in visits { can_price(sale, cart) }
  }

  claim if succeeds {
    result.are_right(sale, visits, plan.words)
      and every place in 0..carts.size { result.have(sale, visits, place) }
  }

  claim if fails bad { bad.is_first_in(sale, carts, start) }
  claim never panics

  batch = read_batch(sale, plan, carts, start, stops)
  proof stops.leave_prices_alone(sale, carts, start)
  proof batch.has_every_place(sale, plan, visits)
  var books = Books.of_blocks(sale, plan, carts, batch, proof_only(visits)), till = Till(plan)
  for at, place in batch.left_out {
    invariant every done in 0..at { can_price(sale, visits[batch.left_out[done]]) }
    invariant every basket in batch.baskets { books.have(sale, visits, basket.place) }
    invariant every done in 0..at { books.have(sale, visits, batch.left_out[done]) }
    invariant books.large_count() <= at

    price_alone(edit till, sale, plan, carts, batch, start, place, proof_only(visits))
    books.sums.add_from_till(
      till,
      proof_only(sale),
      proof_only(priced_before(visits, batch, at)),
      proof_only(visits[place]),
    )
    books.enter_from_till(till, sale, carts, place, proof_only(visits))
  }

  proof prices_each_cart_once(sale, plan, visits, batch)
  proof books.sums.ignore_the_order(sale, priced_before(visits, batch, batch.left_out.size), visits)
  books
}

// Returns what the carts from `start` up to `end` come to, or none if one can't be priced.
pub fn sums_of(
  sale: Sale,
  plan: Plan,
  carts: [Cart],
  start: Size,
  end: Size,
  stops: Stops,
) -> Sums? {
  proved require plan.is_for(sale) and stops.fit(sale)
  proved require start <= end <= min(start + largest_batch, carts.size)
  claim are_sums_of(sale, carts, start, end, stops, result)
  claim (result is not none) == every at in start..end { can_price(sale, alone(carts[at])) }
  claim never panics
  claim terminates

  books = Books(sale, plan, carts[start..end], start, stops) catch _ { return none }
  take books.sums
}

// Prices the carts that fit in a lane.
fn Books.of_blocks(
  sale: Sale,
  plan: Plan,
  carts: [Cart],
  batch: Baskets,
  visits: ProofOnly<List<Visit>>,
) -> Books {
  proved require plan.is_for(sale)
    and batch.is_for(sale, plan, visits)
    and visits.size == carts.size <= largest_batch
  claim result.sums.are_of(sale, carts_before(visits, batch, block_count(batch)))

  claim result.are_right(sale, visits, plan.words)
  claim every basket in batch.baskets { result.have(sale, visits, basket.place) }
  claim result.large_count() == 0
  claim never panics

  var books = Books {}, block = Block(sale, plan)
  books.spent.entries.reserve_exact(carts.size)
  if plan.words > 1 { books.sets.grow_to(carts.size * plan.words, 0) }

  for number in 0..block_count(batch) {
    invariant books.sums.has_totals_of(sale, carts_before(visits, batch, number))

    invariant every at, basket in batch.baskets {
      at >= number * lane_count or books.have(sale, visits, basket.place)
    }

    spec cargo = cargo_of(sale, plan, visits, batch, number)
    price_together(edit block, sale, plan, visits, batch, number)
    books.add_block(block, plan.words, proof_only(visits), proof_only(cargo))
  }

  spec last = cargo_of(sale, plan, visits, batch, block_count(batch))
  books.sums.by_promotion = block.usage(plan, proof_only(last))
  books
}

simd fn Books.add_block(
  edit self,
  block: Block,
  words: Size,
  carts: ProofOnly<List<Visit>>,
  cargo: ProofOnly<Cargo>,
) {
  proved require is_from(block, words, carts, cargo) and @are_right(cargo.sale, carts, words)
  proved require @sums.has_totals_of(cargo.sale, cargo.earlier)
  proved require leave_room(cargo.sale, cargo.earlier)
  claim @sums.has_totals_of(cargo.sale, cargo.earlier + cargo.carts)
  claim @are_right(cargo.sale, carts, words) and @keep(cargo.sale, carts, old self)
  claim every lane in 0..block.size { @have(cargo.sale, carts, block.places[lane]) }
  claim never panics

  @sums.add_block(block, cargo)
  prove every lane in 0..lane_count { block.total[lane] <= block.full_price[lane] } by {
    rules.amounts_fit(cargo.sale, cargo.cart(lane))
  }

  entries = entries_of(block, note_sets(edit @sets, block, words, carts, cargo))

  @spent.entries.extend(entries[..block.size])

  add_losses(edit @lost.entries, block, entries)
}

// Returns the key for each cart's set of promotions, and keeps the set too if it's a long one.
inline fn note_sets(
  edit table: [u64],
  block: Block,
  words: Size,
  carts: ProofOnly<List<Visit>>,
  cargo: ProofOnly<Cargo>,
) -> [u64; lane_count] {
  proved require is_from(block, words, carts, cargo)
  proved require words == 1 or table.size == carts.size * words
  claim keeps_words(cargo.sale, carts, words, old table, table)
  claim every lane in 0..block.size {
    is_key_for(cargo.sale, carts, table, words, block.places[lane], result[lane])
  }

  claim never panics

  if words == 1 { return block.applied_in(0) }

  var hashes = [u64(0); lane_count]
  for word in 0..words {
    applied = block.applied_in(word)
    for lane in 0..block.size {
      invariant every other in 0..block.size {
        has_words(cargo.sale, carts, table, words, block.places[other], word + Int(other < lane))
      }

      prove is_word_of(cargo.sale, cart_at(carts, block.places[lane]), word, applied[lane])
      hashes[lane] = extend_key(hashes[lane], applied[lane])
      put_word(edit table, words, block.places[lane], word, applied[lane])
    }
  }

  hashes
}

// Returns an entry for what each cart was given.
inline fn entries_of(block: Block, key: [u64; lane_count]) -> [Entry; lane_count] {
  proved require every lane in 0..lane_count {
    block.total[lane] <= block.full_price[lane] and block.line_count[lane] <= u16.max_value()
  }

  claim every lane, entry in result {
    entry.key == key[lane]
      and entry.place == block.places[lane]
      and entry.lines == block.line_count[lane]
      and entry.paise == block.full_price[lane] - block.total[lane]
  }

  claim never panics

  var entries = [Entry {}; lane_count]
  for lane in 0..lane_count {
    entries[lane] = Entry {
      key: key[lane],
      paise: block.full_price[lane] - block.total[lane],
      place: block.places[lane],
      lines: u16(block.line_count[lane]),
    }
  }

  entries
}

// Adds an entry for what each cart that sold below cost lost.
inline fn add_losses(edit lost: List<Entry>, block: Block, entries: [Entry; lane_count]) {
  claim has_added_losses(old lost, lost, block, entries, 0)

  var losing = u64(masks.bitmask_x32(lane => block.total[lane] < block.cost[lane]))
  while losing != 0 {
    invariant has_added_losses(old lost, lost, block, entries, losing)
    invariant every lane in 0..lane_count {
      if has_bit(losing, lane) { block.total[lane] < block.cost[lane] }
    }

    lane = masks.first_set_bit(losing)
    losing = masks.clear_first_set_bit(losing)
    lost.push(Entry { ..entries[lane], paise: block.cost[lane] - block.total[lane] })
  }
}

fn Books.enter_from_till(
  edit self,
  till: Till,
  sale: Sale,
  carts: [Cart],
  place: u16,
  visits: ProofOnly<List<Visit>>,
) {
  proved require place < visits.size and till.has_priced(sale, visits[place])
  proved require @are_right(sale, visits, till.applied.size)
  proved require place < carts.size
    and can_price(sale, visits[place])
    and @large_count() <= largest_batch
  claim @are_right(sale, visits, till.applied.size) and @keep(sale, visits, old self)
  claim @have(sale, visits, place)
  claim @large_count() <= (old self).large_count() + 1
  claim never panics

  words = till.applied.size
  prove every word, applied in till.applied { is_word_of(sale, visits[place], word, applied) } by {
    prove every bit in 0..word_bits {
      has_bit(applied, bit) == set_has(till.applied, word * word_bits + bit)
    }
  }

  var key: u64 = 0
  for word, applied in till.applied {
    invariant @sets.size == old @sets.size and keeps_words(sale, visits, words, old @sets, @sets)
    invariant if words == 1 {
      key == if word == 0 { 0 } else { till.applied[0] }
    } else {
      has_words(sale, visits, @sets, words, place, word)
    }

    key = extend_key(key, applied)
    if words > 1 { put_word(edit @sets, words, place, word, applied) }
  }

  proof rules.stays_in_bounds(sale, visits[place], sale.promotions.size)
  proof pricing.savings_add_up(sale, visits[place], sale.promotions.size, till.savings, 0)
  lines = carts[place].lines.size
  @spent.add(key, till.saved(), place, lines)
  if till.total() < till.cost { @lost.add(key, till.cost - till.total(), place, lines) }
}
