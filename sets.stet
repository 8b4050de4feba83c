// Sets of promotions. A set has a bit for each promotion, in as many words as the sale needs, and a
// table of sets has them end to end.

import ./rules { Visit, applied_by, gift, kind_of }
import ./sale { Sale }

pub const word_bits = 64

pub spec fn set_has(set: [u64], position: Int) -> Bool {
  position >= 0 and has_bit(set.get(position / word_bits) else 0, position % word_bits)
}

// The same, for the set that has this number in a table.
pub spec fn table_has(sets: [u64], words: Int, number: Int, position: Int) -> Bool {
  position >= 0
    and has_bit(table_word(sets, words, number, position / word_bits), position % word_bits)
}

pub spec fn table_word(sets: [u64], words: Int, number: Int, word: Int) -> u64 {
  sets.get(number * words + word) else 0
}

pub fn add_to_set(edit set: [u64], position: Size) {
  claim every other in 0..set.size * word_bits {
    set_has(set, other) == (other == position or set_has(old set, other))
  }

  set[position / word_bits] |= u64(1) << (position % word_bits)
}

pub fn fill_set(edit set: [u64], positions: [Size]) {
  claim every position in 0..set.size * word_bits {
    set_has(set, position) == any each in positions { each == position }
  }

  set.fill(0)
  for position in positions { add_to_set(edit set, position) }
}

pub inline fn add_all(edit set: [u64], others: [u64]) {
  claim every position in 0..set.size * word_bits {
    set_has(set, position) == (set_has(old set, position) or set_has(others, position))
  }

  for word, edit members in set { members |= others[word] }
}

pub inline fn remove_all(edit set: [u64], others: [u64]) {
  claim every position in 0..set.size * word_bits {
    set_has(set, position) == (set_has(old set, position) and not set_has(others, position))
  }

  for word, edit members in set { members &= ~others[word] }
}

pub inline fn remove_from_table(edit sets: [u64], number: Size, others: [u64]) {
  claim every set: Size {
    every position in 0..others.size * word_bits {
      table_has(sets, others.size, set, position)
        == (table_has(old sets, others.size, set, position)
          and not (set == number and set_has(others, position)))
    }
  }

  remove_all(edit sets.chunk(number, others.size), others)
}

pub fn add_to_table(edit sets: [u64], words: Size, number: Size, position: Size) {
  claim every set: Size {
    every other in 0..words * word_bits {
      table_has(sets, words, set, other)
        == ((set == number and other == position) or table_has(old sets, words, set, other))
    }
  }

  add_to_set(edit sets.chunk(number, words), position)
}

pub inline fn put_word(edit sets: [u64], words: Size, number: Size, word: Size, value: u64) {
  proved require word < words
  claim every set: Size {
    every other in 0..words {
      table_word(sets, words, set, other)
        == if set == number and other == word {
          value
        } else {
          table_word(old sets, words, set, other)
        }
    }
  }

  sets[number * words + word] = value
}

pub inline fn is_in_set(set: [u64], position: Size) -> Bool {
  claim result == set_has(set, position)

  ((set[position / word_bits] >> (position % word_bits)) & 1) != 0
}

// Adds a set's next word to its hash, which starts at 0. So a set of one word is its own hash.
pub inline fn extend_key(key: u64, word: u64) -> u64 {
  // A product only spreads bits upward, so the high ones are copied down first.
  ((key ^ (key >> 32)) *% 0x9e37_79b9_7f4a_7c15).rotate_left(32) ^ word
}

pub proof fn lowest_bit(word: u64, place: Int) {
  require word != 0, place == word.trailing_zeros()
  claim place < word_bits and (word & ~(word - 1)) == u64(1) << place
  claim has_bit(word, place) and every lower in 0..place { not has_bit(word, lower) }
  claim every other: u64 { ((other & (u64(1) << place)) != 0) == has_bit(other, place) }
}

pub proof fn same_members_are_equal(one: [u64], other: [u64]) {
  require one.size == other.size
  claim (one == other) == every position in 0..one.size * word_bits {
    set_has(one, position) == set_has(other, position)
  }

  if every position in 0..one.size * word_bits {
    set_has(one, position) == set_has(other, position)
  } {
    prove every word in 0..one.size { one[word] == other[word] } by {
      place = (one[word] ^ other[word]).trailing_zeros()
      prove set_has(one, word * word_bits + place) == set_has(other, word * word_bits + place)
    }
  }
}

// Whether this is the set of the promotions that the cart gets.
pub spec fn is_set_of(sale: Sale, cart: Visit, set: [u64]) -> Bool {
  sale.promotions.size <= set.size * word_bits and every position in 0..set.size * word_bits {
    set_has(set, position) == (gift(sale, cart, position) > 0)
  }
}

pub proof fn same_set_is_same_kind(sale: Sale, one: Visit, other: Visit, set: [u64]) {
  require is_set_of(sale, one, set), is_set_of(sale, other, set)
  claim kind_of(sale, one) == kind_of(sale, other)

  prove every turn in 0..=sale.promotions.size {
    applied_by(sale, one, turn) == applied_by(sale, other, turn)
  }
}
