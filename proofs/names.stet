// Why the table of slots gives the Map's answers.

part of names

spec fn is_numbered(numbers: Map<Text, u32>) -> Bool {
  every name, number in numbers {
    1 <= number <= numbers.size and every other, its in numbers { its != number or other == name }
  }
}

// Whether a search from `start` passes `at` on its way to `end`. It may go round the table's end.
spec fn is_between(start: Int, at: Int, end: Int) -> Bool {
  if start <= end { start <= at < end } else { at >= start or at < end }
}

// A search for the spelling doesn't stop before `end`.
spec fn is_reached(slots: [Slot], spelling: Spelling, end: Int) -> Bool {
  start = spelling.first_slot(slots.size)
  every at, slot in slots {
    if is_between(start, at, end) { slot.number != 0 and slot.spelling != spelling }
  }
}

spec fn has_no_gaps(slots: [Slot]) -> Bool {
  every at, slot in slots { slot.number == 0 or is_reached(slots, slot.spelling, at) }
}

spec fn is_searchable(slots: [Slot]) -> Bool {
  has_no_gaps(slots) and any slot in slots { slot.number == 0 }
}

spec fn is_indexed(slots: [Slot], name: Str, number: u32) -> Bool {
  if Spelling.of(name.bytes) is some(spelling) {
    any slot in slots { slot.spelling == spelling and slot.number == number }
  }
}

spec fn has_only(slots: [Slot], numbers: Map<Text, u32>) -> Bool {
  every slot in slots {
    slot.number == 0 or any name, number in numbers {
      number == slot.number and Spelling.of(name.bytes) == slot.spelling
    }
  }
}

spec fn is_index_of(slots: [Slot], numbers: Map<Text, u32>) -> Bool {
  has_only(slots, numbers) and every name, number in numbers { is_indexed(slots, name, number) }
}

proof fn spelling_is_unique(one: [u8], other: [u8]) {
  require Spelling.of(one) is some(spelling) and Spelling.of(other) == spelling
  claim one == other
}
