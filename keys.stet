// Turns the keys that stand for combinations back into lists of promotions.

part proofs/keys

import ./rules { Visit, applied_by, gift, kind_of }
import ./sale { Sale }
import ./sets { is_in_set, lowest_bit, table_has, table_word, word_bits }

// What the sheets' keys stand for. A set of one word is its own key. A longer one's key is only a
// hash, so then each cart's set is kept too.
pub data Keys { words: Size, batch_size: Int where it > 0, sets_by_batch: List<SparseSets> = [] }

// The promotions that a cart with this key got.
pub spec fn Keys.kind(self, key: u64, cart: Int) -> [Int] {
  opaque

  sparse = @sets_by_batch.get(cart / @batch_size) else SparseSets {}
  sparse.kind(@words, key, cart % @batch_size)
}

// The same, for a cart at a place in one batch.
pub spec fn SparseSets.kind(self, words: Int, key: u64, place: Int) -> [Int] {
  if words == 1 { members_below([key], 1, 0, word_bits) } else { @listed(place) }
}

// Whether it can say which of the first `count` promotions this cart got.
pub spec fn Keys.know(self, cart: Int, count: Int) -> Bool {
  @sets_by_batch.get(cart / @batch_size) is some(sparse)
    and sparse.know(@words, cart % @batch_size, count)
}

pub spec fn SparseSets.know(self, words: Int, place: Int, count: Int) -> Bool {
  if words == 1 { count <= word_bits } else { @has_set(place) }
}

// Whether two carts that have the same key got the same promotions.
pub inline fn Keys.are_alike(self, cart: Size, other: Size) -> Bool {
  claim if result {
    every key: u64 { @kind(key, cart) == @kind(key, other) }
  }

  @words == 1 or cart == other or @set_of(cart) == @set_of(other)
}

pub inline fn Keys.promotions(self, key: u64, cart: Size) -> List<Size> {
  claim result == @kind(key, cart)

  if @words == 1 { members(key) } else { @set_of(cart).map(position => Size(position)) }
}

pub inline fn Keys.has(self, key: u64, cart: Size, promotion: Size) -> Bool {
  proved require @know(cart, promotion + 1)
  claim result == @kind(key, cart).has(promotion)
  claim never panics

  proof has_its_members([key], promotion, word_bits)
  if @words == 1 { return is_in_set([key], promotion) }
  u32.of(promotion) is some(position) and @set_of(cart).has(position)
}

fn Keys.set_of(self, cart: Size) -> [u32] {
  claim if @words != 1 {
    every key: u64 { result == @kind(key, cart) }
  }

  @sets_by_batch[cart / @batch_size].members(cart % @batch_size)
}

// Returns the positions in a set of one word, in order.
pub inline fn members(word: u64) -> List<Size> {
  claim result == members_below([word], 1, 0, word_bits)

  var positions = List<Size>(), rest = word
  positions.reserve_exact(word.count_ones())
  proof starts_a_word([word], 1, 0, 0)
  while rest != 0 {
    invariant is_rest_of(word, rest)
      and positions == members_below([word], 1, 0, rest.trailing_zeros())

    proof takes_a_member([word], 1, 0, 0, rest)
    positions.push(rest.trailing_zeros())
    rest &= rest - 1
  }

  positions
}

// A table of sets, as lists of their members. A cart gets few promotions, so this stays small
// however many the sale has.
pub type SparseSets { positions: List<u32> = [], starts: List<Size> = [0] }

pub spec fn SparseSets.listed(self, number: Int) -> [Int] {
  start = @starts.get(number) else return []
  end = @starts.get(number + 1) else return []
  if start <= end <= @positions.size { @positions[start..end] } else { [] }
}

pub spec fn SparseSets.has_set(self, number: Int) -> Bool {
  0 <= number < @starts.size - 1 and @starts[number] <= @starts[number + 1] <= @positions.size
}

pub fn SparseSets.new(table: [u64], words: Size) -> SparseSets {
  require words > 0
  claim every number in 0..table.size / words {
    result.has_set(number)
      and result.listed(number) == members_below(table, words, number, words * word_bits)
  }

  var sparse = SparseSets {}
  for number in 0..table.size / words {
    invariant sparse.starts.size == number + 1 and sparse.starts[number] == sparse.positions.size
    invariant every start in sparse.starts { start <= sparse.positions.size }

    push_members(edit sparse.positions, table, words, number)
    sparse.starts.push(sparse.positions.size)
  }

  sparse
}

inline fn push_members(edit positions: List<u32>, table: [u64], words: Size, number: Size) {
  claim positions == old positions + members_below(table, words, number, words * word_bits)

  for at, word in table.chunk(number, words) {
    invariant positions == old positions + members_below(table, words, number, at * word_bits)

    var rest = word
    proof starts_a_word(table, words, number, at)
    while rest != 0 {
      invariant positions
        == old positions
          + members_below(table, words, number, at * word_bits + rest.trailing_zeros())

      proof takes_a_member(table, words, number, at, rest)
      positions.push(u32(at * word_bits + rest.trailing_zeros()))
      rest &= rest - 1
    }
  }
}

pub fn SparseSets.members(self, number: Size) -> [u32] {
  claim result == @listed(number)

  @positions[@starts[number]..@starts[number + 1]]
}
