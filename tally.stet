// Prices all of the carts, in batches that cores take side by side, and keeps what a report needs
// from them. Sums are in paise, and are wide enough for any number of carts.

import masks
import parallel

import ./batch {
  BadCart, Usage, batch_size_for, block_count, cargo_of, has_priced_blocks, largest_batch,
  price_alone, price_together, read_batch,
}
import ./block { Block }
import ./keys { Keys, SparseSets }
import ./ledger { Entry, Journal, Sheet, pile_count_for }
import ./plan { Plan }
import ./rows { lane_count }
import ./sale { Cart, Sale }
import ./sets { extend_key }
import ./till { Till }

// What one batch's carts come to.
pub data Sums {
  revenue: i128 = 0,
  cost: i128 = 0,
  overall: Usage = Usage {},
  by_promotion: List<Usage> = [],
}

// Each list has an item for each batch.
pub data Tally {
  sums: List<Sums> = [],

  // What each cart was given, and what each that sold below cost lost.
  spent: List<Sheet> = [],
  lost: List<Sheet> = [],
  keys: Keys,
}

pub fn Tally.new(sale: Sale, plan: Plan, carts: [Cart]) -> Tally fails BadCart {
  proved require plan.is_for(sale)

  (batch_size, pile_count) = (batch_size_for(carts.size), pile_count_for(carts.size))
  batches = parallel.filled_by(carts.size.ceil_div(batch_size), number => {
    start = number * batch_size
    var books = Books(sale, plan, carts.chunk_up_to(number, batch_size), start)
    (spent, lost) = (Sheet(books.spent, start, pile_count), Sheet(books.lost, start, pile_count))
    (take books.sums, spent, lost, SparseSets(books.sets, plan.words))
  })

  var tally = Tally { keys: Keys { words: plan.words, batch_size } }
  for (sums, spent, lost, sets) in take batches {
    tally.sums.push(sums)
    tally.spent.push(spent)
    tally.lost.push(lost)
    tally.keys.sets_by_batch.push(sets)
  }

  tally
}

// What's written down while a batch is priced.
type Books {
  sums: Sums = Sums {},
  spent: Journal = Journal(),
  lost: Journal = Journal(),

  // Each cart's set of promotions, if a set has more than one word.
  sets: List<u64> = [],
}

fn Books.new(sale: Sale, plan: Plan, carts: [Cart], start: Size) -> Books fails BadCart {
  proved require plan.is_for(sale) and carts.size <= largest_batch

  var books = Books {}
  books.spent.entries.reserve_exact(carts.size)
  if plan.words > 1 { books.sets.grow_to(carts.size * plan.words, 0) }

  batch = read_batch(sale, plan, carts)
  var block = Block(sale, plan)
  for number in 0..block_count(batch) {
    invariant has_priced_blocks(block, sale, plan, carts, batch, number)

    price_together(edit block, sale, plan, carts, batch, number)
    books.add_block(block, plan.words)
  }

  books.sums.by_promotion =
    block.usage(plan, proof_only(cargo_of(sale, plan, carts, batch, block_count(batch))))
  var till = Till(plan)
  for place in batch.left_out {
    price_alone(edit till, sale, plan, carts[place], start + place)
    books.add_from_till(till, place, carts[place].lines.size)
  }

  books
}

simd fn Books.add_block(edit self, block: Block, words: Size) {
  var keys = [u64(0); lane_count]
  for word in 0..words {
    applied = block.applied_in(word)
    if words == 1 {
      keys = copy applied
      break
    }

    for lane in 0..block.size {
      keys[lane] = extend_key(keys[lane], applied[lane])
      @sets[block.places[lane] * words + word] = applied[lane]
    }
  }

  var full_price = 0, revenue = 0, cost = 0
  for lane in 0..lane_count {
    full_price += block.full_price[lane]
    revenue += block.total[lane]
    cost += block.cost[lane]
  }

  discounted = masks.bitmask_x32(lane => block.total[lane] < block.full_price[lane])
  @sums.add(revenue, cost, Usage { carts: discounted.count_ones(), spent: full_price - revenue })

  var entries = [Entry {}; lane_count]
  for lane in 0..lane_count {
    entries[lane] = Entry {
      key: keys[lane],
      paise: block.full_price[lane] - block.total[lane],
      place: block.places[lane],
      lines: u16(block.line_count[lane]),
    }
  }

  @spent.entries.extend(entries[..block.size])

  var losing = masks.bitmask_x32(lane => block.total[lane] < block.cost[lane])
  while losing != 0 {
    lane = losing.trailing_zeros()
    losing &= losing - 1
    @lost.entries.push(Entry { ..entries[lane], paise: block.cost[lane] - block.total[lane] })
  }
}

fn Books.add_from_till(edit self, till: Till, place: u16, lines: Size) {
  var key: u64 = 0
  for word in till.applied { key = extend_key(key, word) }
  if till.applied.size > 1 {
    @sets.chunk(place, till.applied.size).copy_from(till.applied)
  }

  for saving in till.savings {
    @sums.by_promotion[saving.promotion].carts += 1
    @sums.by_promotion[saving.promotion].spent += saving.amount.units
  }

  spent = till.savings.sum(saving => saving.amount.units)
  @sums.add(till.total(), till.cost, Usage { carts: Int(spent > 0), spent })
  @spent.add(key, spent, place, lines)
  if till.total() < till.cost { @lost.add(key, till.cost - till.total(), place, lines) }
}

inline fn Sums.add(edit self, revenue: Int, cost: Int, usage: Usage) {
  @revenue += revenue
  @cost += cost
  @overall.carts += usage.carts
  @overall.spent += usage.spent
}
