// Sets of promotions. A set has a bit for each promotion, in as many words as the sale needs, and a
// table of sets has them end to end.

pub const word_bits = 64

pub fn add_to_set(edit set: [u64], position: Size) {
  set[position / word_bits] |= u64(1) << (position % word_bits)
}

pub inline fn is_in_set(set: [u64], position: Size) -> Bool {
  ((set[position / word_bits] >> (position % word_bits)) & 1) != 0
}

// Adds a set's next word to its hash, which starts at 0. So a set of one word is its own hash.
pub inline fn extend_key(key: u64, word: u64) -> u64 {
  (key *% 0x9e37_79b9_7f4a_7c15).rotate_left(32) ^ word
}

// Returns the positions in a set of one word, in order.
pub inline fn members(word: u64) -> List<Size> {
  var rest = word
  List.filled_by(word.count_ones(), _ => {
    position = rest.trailing_zeros()
    rest &= rest - 1
    position
  })
}

// A table of sets, as lists of their members. A cart gets few promotions, so this stays small
// however many the sale has.
pub type SparseSets { positions: List<u32> = [], starts: List<Size> = [0] }

pub fn SparseSets.new(sets: [u64], words: Size) -> SparseSets {
  var sparse = SparseSets {}
  for set in sets.chunks(words) {
    for at, word in set {
      var rest = word
      while rest != 0 {
        sparse.positions.push(u32(at * word_bits + rest.trailing_zeros()))
        rest &= rest - 1
      }
    }

    sparse.starts.push(sparse.positions.size)
  }

  sparse
}

pub fn SparseSets.members(self, number: Size) -> [u32] {
  @positions[@starts[number]..@starts[number + 1]]
}
