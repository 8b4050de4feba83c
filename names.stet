// Numbers the names of coupons, cards or categories, from 1.
//
// Each cart looks up a name or two. A Map would branch on each name's length, which the processor
// can't predict, so the names of the usual lengths are also kept as two numbers each.

part proofs/names

const shortest = 4
const longest = 16

// The table is mostly empty, so that nearly every name is in the first slot that's tried.
const slots_per_name = 16

// A name's bytes, in pieces that may overlap. With its size, they tell it from any other name.
data Spelling { ends: u64 = 0, middle: u64 = 0, size: Size = 0 }

// An empty slot has the number 0.
data Slot { spelling: Spelling = Spelling {}, number: u32 = 0 }

pub type Names { numbers: Map<Text, u32>, slots: List<Slot> }
  claim is_numbered(@numbers) and is_index_of(@slots, @numbers)
  claim is_searchable(@slots)

// A name's number, or 0 if it has none.
pub spec fn Names.number(self, name: Str) -> Int {
  opaque

  claim 0 <= result <= @count()

  @numbers.get(name) else 0
}

// A name that's repeated keeps its first number.
pub fn Names.new(names: [Str]) -> Names {
  claim every name in names { result.number(name) != 0 }

  var numbers = Map<Text, u32>()
  for at, name in names {
    invariant is_numbered(numbers) and every earlier in 0..at { numbers.has(names[earlier]) }

    _ = numbers.get_or_insert(name, u32(numbers.size + 1))
  }

  Names { slots: index_of(numbers), numbers }
}

fn index_of(numbers: Map<Text, u32>) -> List<Slot> {
  proved require is_numbered(numbers)
  claim is_searchable(result) and is_index_of(result, numbers)

  var slots = List.filled(1 + slots_per_name * numbers.size, Slot {})
  for name, number in numbers {
    invariant slots.count(slot => slot.number == 0) > _rest.size()
    invariant has_no_gaps(slots) and has_only(slots, numbers)
    invariant every done, its in numbers { _rest.has(done) or is_indexed(slots, done, its) }

    if Spelling.of(name.bytes) is some(spelling) {
      slots[slot_for(slots, spelling)] = Slot { spelling, number }
    }
  }

  slots
}

pub fn Names.count(self) -> Size { @numbers.size }

// Returns 0 for a name that isn't one of these.
pub inline fn Names.number_of(self, name: Str) -> u32 {
  claim result == @number(name)

  prove every known, _ in @numbers {
    if Spelling.of(name.bytes) is some(spelling) and Spelling.of(known.bytes) == spelling {
      known == name
    }
  } by {
    spelling_is_unique(known.bytes, name.bytes)
  }

  spelling = Spelling.of(name.bytes) else { return @numbers.get(name) else 0 }
  @slots[slot_for(@slots, spelling)].number
}

inline fn Spelling.of(name: [u8]) -> Spelling? {
  size = name.size
  if not (shortest <= size <= longest) { return none }

  inset = size / 8 * 4
  Spelling {
    ends: u64(name.load_le32(0)) | (u64(name.load_le32(size - 4)) << 32),
    middle: u64(name.load_le32(inset)) | (u64(name.load_le32(size - 4 - inset)) << 32),
    size,
  }
}

// Returns the slot that has the name, or else the empty one where it belongs.
inline fn slot_for(slots: [Slot], spelling: Spelling) -> Size {
  proved require is_searchable(slots)
  claim result < slots.size and is_reached(slots, spelling, result)
  claim slots[result].spelling == spelling or slots[result].number == 0

  spec empty = slots.find_where(slot => slot.number == 0) else 0
  var at = spelling.first_slot(slots.size)
  while slots[at].spelling != spelling and slots[at].number != 0 {
    decreases if at <= empty { empty - at } else { slots.size + empty - at }

    at = (at + 1) % slots.size
  }

  at
}

inline fn Spelling.first_slot(self, slot_count: Size) -> Size {
  claim result < max(slot_count, 1)

  hash = @ends *% 0x9e37_79b9_7f4a_7c15 +% @middle *% 0xc2b2_ae3d_27d4_eb4f
  Size(hash.mul_high(u64(slot_count)))
}
