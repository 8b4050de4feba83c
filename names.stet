// Numbers the names of coupons, cards or categories, from 1.
//
// Each cart looks up a name or two. A Map would branch on each name's length, which the processor
// can't predict, so the names of the usual lengths are also kept as two numbers each.

const shortest = 4
const longest = 16

// The table is mostly empty, so that nearly every name is in the first slot that's tried.
const slots_per_name = 16

// A name's bytes, in pieces that may overlap. With its size, they tell it from any other name.
data Spelling { ends: u64 = 0, middle: u64 = 0, size: Size = 0 }

// An empty slot has the number 0.
data Slot { spelling: Spelling = Spelling {}, number: u32 = 0 }

pub type Names { numbers: Map<Text, u32>, slots: List<Slot> }

// A name that's repeated keeps its first number.
pub fn Names.new(names: [Str]) -> Names {
  var numbers = Map<Text, u32>()
  for name in names { _ = numbers.get_or_insert(name, u32(numbers.size + 1)) }

  var slots = List.filled(1 + slots_per_name * numbers.size, Slot {})
  for name, number in numbers {
    if Spelling.of(name.bytes) is some(spelling) {
      slots[slot_for(slots, spelling)] = Slot { spelling, number }
    }
  }

  Names { numbers, slots }
}

pub fn Names.count(self) -> Size { @numbers.size }

// Returns 0 for a name that isn't one of these.
pub inline fn Names.number_of(self, name: Str) -> u32 {
  spelling = Spelling.of(name.bytes) else { return @numbers.get(name) else 0 }
  @slots[slot_for(@slots, spelling)].number
}

inline fn Spelling.of(name: [u8]) -> Spelling? {
  size = name.size
  if not (shortest <= size <= longest) { return none }

  inset = size / 8 * 4
  Spelling {
    ends: u64(name.load_le32(0)) | (u64(name.load_le32(size - 4)) << 32),
    middle: u64(name.load_le32(inset)) | (u64(name.load_le32(size - 4 - inset)) << 32),
    size,
  }
}

// Returns the slot that has the name, or else the empty one where it belongs.
inline fn slot_for(slots: [Slot], spelling: Spelling) -> Size {
  hash = spelling.ends *% 0x9e37_79b9_7f4a_7c15 +% spelling.middle *% 0xc2b2_ae3d_27d4_eb4f
  var at = Size(hash.mul_high(u64(slots.size)))
  while slots[at].spelling != spelling and slots[at].number != 0 { at = (at + 1) % slots.size }
  at
}
