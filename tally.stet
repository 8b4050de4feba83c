// Prices all of the carts, in batches that cores take side by side, and keeps what a report needs
// from them.

part proofs/tally

import parallel

import ./batch { BadCart, Outcome, batch_size_for, largest_batch }
import ./books { Books, key_gives_the_kind }
import ./keys { Keys, SparseSets }
import ./ledger { Entry, Ledger, Sheet, pile_count_for }
import ./plan { Plan }
import ./rules { Visit, can_price, kind_of, saved_on, sells_below_cost }
import ./sale { Cart, Sale }
import ./stops { Stops }
import ./sums { Sums }

// Each list has an item for each batch.
pub data Tally {
  sums: List<Sums> = [],

  // What each cart was given, and what each that sold below cost lost.
  spent: List<Sheet> = [],
  lost: List<Sheet> = [],
  keys: Keys,

  // The number of piles in every sheet.
  pile_count: Size,
}

// One batch's items of those lists.
data Part { sums: Sums, spent: Sheet, lost: Sheet, sets: SparseSets }

pub fn Tally.new(sale: Sale, plan: Plan, carts: [Cart], stops: Stops) -> Tally fails BadCart {
  spec visits = stops.visits(carts, 0)
  proved require plan.is_for(sale) and stops.fit(sale)
  claim if succeeds { result.is_of(sale, visits) }

  claim if fails bad { bad.is_first_in(sale, carts, 0) }

  (batch_size, pile_count) = (batch_size_for(carts.size), pile_count_for(carts.size))
  parts = parallel.filled_by(carts.size.ceil_div(batch_size), number => {
    its_carts = carts.chunk_up_to(number, batch_size)
    tally_batch(sale, plan, its_carts, number * batch_size, stops, pile_count)
  })

  prove every number, outcome in parts {
    is_outcome_of(
      sale,
      batch_of(carts, number, batch_size),
      batch_of(visits, number, batch_size),
      number * batch_size,
      plan.words,
      pile_count,
      outcome,
    )
  }

  proof stops.leave_prices_alone(sale, carts, 0)

  var tally = Tally { keys: Keys { words: plan.words, batch_size }, pile_count }
  for number, outcome in take parts {
    invariant tally.sums.size == number and tally.has_parts_of(sale, visits)
    invariant every at, cart in visits { at >= number * batch_size or can_price(sale, cart) }

    part = match take outcome {
      :priced(priced) => priced
      :refused(bad) => fail bad
    }

    tally.sums.push(take part.sums)
    tally.spent.push(take part.spent)
    tally.lost.push(take part.lost)
    tally.keys.sets_by_batch.push(take part.sets)
  }

  tally
}

// Returns the ledgers of what the carts were given, and of what they lost.
pub fn Tally.into_ledgers(
  take self,
  sale: ProofOnly<Sale>,
  visits: ProofOnly<List<Visit>>,
) -> (Ledger, Ledger) {
  proved require @is_of(sale, visits)
  claim lists_the_kinds(sale, visits, result.0) and lists_the_losses(sale, visits, result.1)

  spec tally = self
  keys = Frozen.of(take @keys)
  spent = Ledger { sheets: take @spent, pile_count: @pile_count, keys }
  lost = Ledger { sheets: take @lost, pile_count: @pile_count, keys }
  proof tally.has_each_kind(sale, visits, spent)
  proof tally.has_each_loss(sale, visits, lost)
  (spent, lost)
}

fn tally_batch(
  sale: Sale,
  plan: Plan,
  carts: [Cart],
  start: Size,
  stops: Stops,
  pile_count: Size,
) -> Outcome<Part> {
  spec visits = stops.visits(carts, start)
  proved require plan.is_for(sale) and stops.fit(sale) and carts.size <= largest_batch
  proved require start + carts.size <= Size.largest()
  claim is_outcome_of(sale, carts, visits, start, plan.words, pile_count, result)

  books = Books(sale, plan, carts, start, stops) catch bad { return :refused(bad) }
  (spent, lost) = (Sheet(books.spent, start, pile_count), Sheet(books.lost, start, pile_count))
  sets = SparseSets(books.sets, plan.words)
  prove every entry in books.spent.entries {
    has_its_kind(sale, visits, sets, plan.words, entry)
  } by {
    key_gives_the_kind(sale, visits, books.sets, plan.words, entry)
  }

  prove every entry in books.lost.entries {
    has_its_kind(sale, visits, sets, plan.words, entry)
  } by {
    key_gives_the_kind(sale, visits, books.sets, plan.words, entry)
  }

  :priced(Part { sums: take books.sums, spent, lost, sets })
}
