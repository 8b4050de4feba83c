// Prices all of the carts, in stretches that cores take side by side, and keeps what a report needs
// from them. Sums are in paise, and are wide enough for any number of carts.

import parallel

import ./batch { BadCart, Batch, batch_size }
import ./ledger { Journal, Sheet, pile_count_for }
import ./plan { Plan }
import ./sale { Cart, Sale }
import ./sets { key_of, members }

// A stretch is as short as it has to be to make this many, so that every core has work.
const fewest_stretches = 32

// A stretch's journal stays in one core's cache at this size.
const most_batches = 8

pub data Tally {
  revenue: i128 = 0,
  cost: i128 = 0,

  // How many carts got any promotion, and how many got each.
  discounted: Size = 0,
  uses: List<Size>,

  // For each batch in order, what each promotion gave.
  spent_by_batch: List<List<i128>> = [],

  // What each cart was given, and what each that sold below cost lost.
  spent: List<Sheet> = [],
  lost: List<Sheet> = [],
  keys: Keys,
}

pub fn Tally.new(sale: Sale, plan: Plan, carts: [Cart]) -> Tally fails BadCart {
  span = batch_size * (carts.size / batch_size / fewest_stretches).clamp(1, most_batches)
  stretches = parallel.filled_by(carts.size.ceil_div(span), number => {
    Tally.of_stretch(sale, plan, carts, number * span, min((number + 1) * span, carts.size))
  })

  var tally = Tally.empty(plan)
  for stretch in take stretches { tally.join(stretch) }
  tally
}

fn Tally.empty(plan: Plan) -> Tally {
  Tally { uses: List.filled(plan.rules.size, 0), keys: Keys { words: plan.words } }
}

fn Tally.of_stretch(sale: Sale, plan: Plan, carts: [Cart], start: Size, end: Size) -> Tally
    fails BadCart {
  var tally = Tally.empty(plan), spent = Journal(), lost = Journal()
  spent.entries.reserve(end - start)
  for first in start..end by batch_size {
    batch = Batch(sale, plan, carts, first, min(first + batch_size, end))
    for at, priced in batch.carts {
      tally.revenue += priced.total
      tally.cost += priced.cost
      tally.discounted += Int(priced.spent > 0)

      key = key_of(batch.applied.chunk(at, plan.words))
      (place, lines) = (u16(first - start + at), carts[first + at].lines.size)
      spent.add(key, priced.spent, place, lines)
      if priced.total < priced.cost { lost.add(key, priced.cost - priced.total, place, lines) }
    }

    for position, uses in batch.uses { tally.uses[position] += uses }
    tally.spent_by_batch.push(batch.spent)
    if plan.words > 1 { tally.keys.sets_by_batch.push(batch.applied) }
  }

  tally.spent.push(Sheet(spent, start, pile_count_for(carts.size)))
  tally.lost.push(Sheet(lost, start, pile_count_for(carts.size)))
  tally
}

fn Tally.join(edit self, take later: Tally) {
  @revenue += later.revenue
  @cost += later.cost
  @discounted += later.discounted
  for position, uses in later.uses { @uses[position] += uses }
  @spent_by_batch.append(take later.spent_by_batch)
  @spent.append(take later.spent)
  @lost.append(take later.lost)
  @keys.sets_by_batch.append(take later.keys.sets_by_batch)
}

// What the sheets' keys stand for. A set of one word is its own key. A longer one's key is only a
// hash, so then each cart's set is kept too.
pub type Keys { words: Size, sets_by_batch: List<List<u64>> = [] }

// Whether two carts that have the same key got the same promotions.
pub inline fn Keys.are_alike(self, cart: Size, other: Size) -> Bool {
  @words == 1 or cart == other or @set_of(cart) == @set_of(other)
}

// Returns the promotions that a cart with this key got.
pub inline fn Keys.promotions(self, key: u64, cart: Size) -> List<Size> {
  if @words == 1 { members([key]) } else { members(@set_of(cart)) }
}

fn Keys.set_of(self, cart: Size) -> [u64] {
  @sets_by_batch[cart / batch_size].chunk(cart % batch_size, @words)
}
