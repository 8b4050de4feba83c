// Sets of promotions. A set has a bit for each promotion, in as many words as the sale needs, and a
// table of sets has them end to end.

pub const word_bits = 64

pub fn add_to_set(edit set: [u64], position: Size) {
  set[position / word_bits] |= u64(1) << (position % word_bits)
}

// Returns the positions of a set's promotions, in order.
pub fn members(set: [u64]) -> List<Size> {
  var positions = List<Size>()
  for at, word in set {
    var rest = word
    while rest != 0 {
      positions.push(at * word_bits + rest.trailing_zeros())
      rest &= rest - 1
    }
  }

  positions
}
