// Why a batch's books have every cart, under the key for its promotions.

part of books

// Every entry is true of its cart.
pub spec fn Books.are_right(self, sale: Sale, carts: [Visit], words: Int) -> Bool {
  (words == 1 or @sets.size == carts.size * words)
    and (every entry in @spent.entries {
      stands_for(sale, carts, @sets, words, entry)
        and @spent.paise(entry) is some(paise)
        and paise == saved_on(sale, carts[entry.place])
    })
    and every entry in @lost.entries {
      stands_for(sale, carts, @sets, words, entry) and sells_below_cost(sale, carts[entry.place])
    }
}

// The cart has an entry for what it was given, and one for any loss.
pub spec fn Books.have(self, sale: Sale, carts: [Visit], place: Int) -> Bool {
  @spent.has(place) and if sells_below_cost(sale, cart_at(carts, place)) { @lost.has(place) }
}

spec fn Books.large_count(self) -> Int { max(@spent.large_count(), @lost.large_count()) }

spec fn Books.keep(self, sale: Sale, carts: [Visit], before: Books) -> Bool {
  every place in 0..carts.size {
    if before.have(sale, carts, place) { @have(sale, carts, place) }
  }
}

// The block has priced some of these carts.
spec fn is_from(block: Block, words: Int, carts: [Visit], cargo: Cargo) -> Bool {
  block.has_priced(cargo) and words == cargo.plan.words and every lane in 0..block.size {
    block.places[lane] < carts.size and cargo.cart(lane) == carts[block.places[lane]]
  }
}

// The new entries are those of the lanes that lost money, but for the ones still to do.
spec fn has_added_losses(
  before: [Entry],
  after: [Entry],
  block: Block,
  entries: [Entry; lane_count],
  to_do: u64,
) -> Bool {
  before.is_prefix_of(after)
    and (every at in before.size..after.size {
      any lane in 0..lane_count {
        block.total[lane] < block.cost[lane]
          and after[at].place == entries[lane].place
          and after[at].key == entries[lane].key
      }
    })
    and every lane in 0..lane_count {
      if block.total[lane] < block.cost[lane] and not has_bit(to_do, lane) {
        any entry in after { entry.place == entries[lane].place }
      }
    }
}

spec fn is_word_of(sale: Sale, cart: Visit, word: Int, set: u64) -> Bool {
  opaque

  every bit in 0..word_bits {
    has_bit(set, bit) == (gift(sale, cart, word * word_bits + bit) > 0)
  }
}

spec fn has_word(
  sale: Sale,
  carts: [Visit],
  table: [u64],
  words: Int,
  place: Int,
  word: Int,
) -> Bool {
  is_word_of(sale, cart_at(carts, place), word, table_word(table, words, place, word))
}

spec fn has_words(
  sale: Sale,
  carts: [Visit],
  table: [u64],
  words: Int,
  place: Int,
  count: Int,
) -> Bool {
  every word in 0..count { has_word(sale, carts, table, words, place, word) }
}

spec fn keeps_words(sale: Sale, carts: [Visit], words: Int, before: [u64], after: [u64]) -> Bool {
  every place in 0..carts.size {
    every word in 0..words {
      if has_word(sale, carts, before, words, place, word) {
        has_word(sale, carts, after, words, place, word)
      }
    }
  }
}

spec fn is_key_for(
  sale: Sale,
  carts: [Visit],
  table: [u64],
  words: Int,
  place: Int,
  key: u64,
) -> Bool {
  if words == 1 {
    is_word_of(sale, cart_at(carts, place), 0, key)
  } else {
    has_words(sale, carts, table, words, place, words)
  }
}

pub spec fn stands_for(sale: Sale, carts: [Visit], table: [u64], words: Int, entry: Entry) -> Bool {
  entry.place < carts.size and is_key_for(sale, carts, table, words, entry.place, entry.key)
}

pub proof fn key_gives_the_kind(
  sale: Sale,
  carts: [Visit],
  table: [u64],
  words: Int,
  entry: Entry,
) {
  require stands_for(sale, carts, table, words, entry), sale.promotions.size <= words * word_bits

  spec cart = carts[entry.place]
  claim kind_of(sale, cart)
    == if words == 1 {
      members_below([entry.key], 1, 0, word_bits)
    } else {
      members_below(table, words, entry.place, words * word_bits)
    }

  if words == 1 {
    members_are_the_kind(sale, cart, [entry.key], 1, 0)
  } else {
    members_are_the_kind(sale, cart, table, words, entry.place)
  }
}

// The carts of every block, and then the first `count` of those that were left out.
spec fn priced_before(carts: [Visit], batch: Baskets, count: Int) -> [Visit] {
  require 0 <= count <= batch.left_out.size

  carts_before(carts, batch, block_count(batch))
    + batch.left_out[..count].map(place => cart_at(carts, place))
}

proof fn prices_each_cart_once(sale: Sale, plan: Plan, carts: [Visit], batch: Baskets) {
  require batch.is_for(sale, plan, carts)

  spec priced = priced_before(carts, batch, batch.left_out.size)
  claim is_permutation(priced, carts)

  places = baskets.places_of(batch.baskets, batch.left_out)
  prove priced == places.map(place => cart_at(carts, place))
  prove carts == range_list(0, carts.size).map(place => cart_at(carts, place))
}

pub spec fn are_sums_of(
  sale: Sale,
  carts: [Cart],
  start: Int,
  end: Int,
  stops: Stops,
  found: Sums?,
) -> Bool {
  0 <= start <= end <= carts.size
    and if found is some(each) {
      each.are_of(sale, stops.visits(carts[start..end], start))
        and every at in start..end { can_price(sale, alone(carts[at])) }
    }
}
