// Numbers the different sets of promotions, in the order that they're first seen.
//
// A sale can have tens of thousands, and each cart looks one up. A Map would keep every key in an
// allocation of its own, while this keeps them end to end, where they fit in the cache.

pub type Numbering {
  words: Size,
  pub readonly size: Size = 0,
  sets: List<u64> = [],

  // An open-addressed hash table that's at most half full, and whose size is a power of two. A
  // slot holds one more than a set's number, or 0 if it's empty.
  slots: List<u32> = [0, 0],
}

pub fn Numbering.new(words: Size) -> Numbering { Numbering { words } }

pub inline fn Numbering.set(self, number: Size) -> [u64] { @sets.chunk(number, @words) }

// Returns the set's number, after giving it the next one if it's new.
pub inline fn Numbering.number_of(edit self, set: [u64]) -> Size {
  slot = @slot_for(set)
  if @slots[slot] != 0 { return @slots[slot] - 1 }

  @sets.extend(set)
  @size += 1
  @slots[slot] = u32(@size)
  if 2 * @size > @slots.size { @grow() }
  @size - 1
}

// Returns the slot that has the set, or else the empty one where it belongs.
inline fn Numbering.slot_for(self, set: [u64]) -> Size {
  var hash: u64 = 0
  for word in set {
    hash = (hash.rotate_left(32) ^ word) *% 0x9e37_79b9_7f4a_7c15
  }

  home = Int(hash.mul_high(u64(@slots.size)))
  for step in 0..@slots.size {
    slot = (home + step) & (@slots.size - 1)
    if @slots[slot] == 0 or @set(@slots[slot] - 1) == set { return slot }
  }

  panic("half of the slots are empty")
}

fn Numbering.grow(edit self) {
  @slots = List.filled(4 * @slots.size, u32(0))
  for number in 0..@size {
    slot = @slot_for(@set(number))
    @slots[slot] = u32(number + 1)
  }
}
