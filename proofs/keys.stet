// Why visiting a set's bits lists its members.

part of keys

// The members of one of a table's sets that are below `end`, in order.
pub spec fn members_below(table: [u64], words: Int, number: Int, end: Int) -> [Int] {
  if end <= 0 { return [] }
  lower = members_below(table, words, number, end - 1)
  if table_has(table, words, number, end - 1) { lower + [end - 1] } else { lower }
}

// Whether one of a table's sets is of just the promotions that the cart gets.
pub spec fn has_set_of(sale: Sale, cart: Visit, table: [u64], words: Int, number: Int) -> Bool {
  every position in 0..words * word_bits {
    table_has(table, words, number, position) == (gift(sale, cart, position) > 0)
  }
}

pub proof fn members_are_the_kind(sale: Sale, cart: Visit, table: [u64], words: Int, number: Int) {
  require sale.promotions.size <= words * word_bits, has_set_of(sale, cart, table, words, number)
  claim members_below(table, words, number, words * word_bits) == kind_of(sale, cart)

  prove every end in 0..=words * word_bits {
    members_below(table, words, number, end) == applied_by(sale, cart, end)
  }

  rules.ends_with_the_sale(sale, cart, words * word_bits)
}

proof fn has_its_members(set: [u64], position: Int, end: Int) {
  claim members_below(set, 1, 0, end).has(position)
    == (position < end and table_has(set, 1, 0, position))

  if end > 0 { has_its_members(set, position, end - 1) }
}

// `rest` is the word without some of its lowest bits.
spec fn is_rest_of(word: u64, rest: u64) -> Bool {
  opaque

  every place in rest.trailing_zeros()..word_bits { has_bit(rest, place) == has_bit(word, place) }
}

proof fn skips_a_gap(table: [u64], words: Int, number: Int, at: Size, low: Int, high: Int) {
  require 0 <= low <= high <= word_bits
  require every place in low..high { not has_bit(table_word(table, words, number, at), place) }
  claim members_below(table, words, number, at * word_bits + high)
    == members_below(table, words, number, at * word_bits + low)

  if low < high { skips_a_gap(table, words, number, at, low, high - 1) }
}

proof fn starts_a_word(table: [u64], words: Int, number: Int, at: Size) {
  spec word = table_word(table, words, number, at)
  claim is_rest_of(word, word)
  claim members_below(table, words, number, at * word_bits + word.trailing_zeros())
    == members_below(table, words, number, at * word_bits)

  skips_a_gap(table, words, number, at, 0, word.trailing_zeros())
}

proof fn takes_a_member(table: [u64], words: Int, number: Int, at: Size, rest: u64) {
  spec word = table_word(table, words, number, at)

  require rest != 0, is_rest_of(word, rest)

  spec next = rest & (rest - 1)
  spec position = at * word_bits + rest.trailing_zeros()
  claim is_rest_of(word, next)
  claim members_below(table, words, number, at * word_bits + next.trailing_zeros())
    == members_below(table, words, number, position) + [position]

  lowest_bit(rest, rest.trailing_zeros())
  if next != 0 { lowest_bit(next, next.trailing_zeros()) }
  prove every place in 0..word_bits {
    has_bit(next, place) == (has_bit(rest, place) and place != rest.trailing_zeros())
  }

  skips_a_gap(table, words, number, at, rest.trailing_zeros() + 1, next.trailing_zeros())
}

pub proof fn Keys.find_the_batch(self, number: Size) {
  require number < @sets_by_batch.size

  spec start = number * @batch_size
  claim every key: u64 {
    every cart in start..start + @batch_size {
      @kind(key, cart) == @sets_by_batch[number].kind(@words, key, cart - start)
    }
  }

  claim every count: Int {
    every cart in start..start + @batch_size {
      @know(cart, count) == @sets_by_batch[number].know(@words, cart - start, count)
    }
  }
}
