// Sets of promotions. A set has a bit for each promotion, in as many words as the sale needs, and a
// table of sets has them end to end.

pub const word_bits = 64

pub fn add_to_set(edit set: [u64], position: Size) {
  set[position / word_bits] |= u64(1) << (position % word_bits)
}

pub inline fn is_in_set(set: [u64], position: Size) -> Bool {
  ((set[position / word_bits] >> (position % word_bits)) & 1) != 0
}

// Adds a set's next word to its hash, which starts at 0. So a set of one word is its own hash.
pub inline fn extend_key(key: u64, word: u64) -> u64 {
  (key *% 0x9e37_79b9_7f4a_7c15).rotate_left(32) ^ word
}

// Returns the positions of a set's promotions, in order.
pub inline fn members(set: [u64]) -> List<Size> {
  var word: Size = 0, rest = set[0]
  List.filled_by(set.sum(bits => bits.count_ones()), _ => {
    while rest == 0 {
      word += 1
      rest = set[word]
    }

    position = word * word_bits + rest.trailing_zeros()
    rest &= rest - 1
    position
  })
}
