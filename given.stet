// Adds up what the lanes have given for each of a page's promotions.

import ./batch { Usage }
import ./pages { page_size }
import ./rows { Row, lane_count, lane_limit }
import ./rules { Visit, gift }
import ./sale { Sale }

// In each sum, the number of carts is in the high bits, and the paise are in the low ones. Lanes
// take turns among a promotion's sums, so that one needn't wait for another.
pub type Given = [u64; page_size * turns]

const turns = 8

pub const nothing_given: Given = [0; page_size * turns]

// Both parts of a sum are proved to have room for this many carts, and no block prices more.
pub const most_carts = 1 << 16
const paise_bits = 47

pub const largest_entry = (1 << paise_bits) + lane_limit

// Adds each lane's amount to the sums of the promotion that it tried.
pub inline fn record(edit given: Given, place: Row, amount: Row) {
  proved require every lane in 0..lane_count {
    place[lane] < page_size and amount[lane] <= lane_limit
  }

  proved require every each in 0..page_size { sum_for(given, each) <= most_carts * largest_entry }
  claim every each in 0..page_size {
    sum_for(given, each) == sum_for(old given, each) + entered_for(place, amount, each, lane_count)
  }

  var entries = [u64(0); lane_count], sums = [u8(0); lane_count]
  for lane in 0..lane_count {
    entries[lane] = u64(amount[lane]) | (u64(min(amount[lane], 1)) << paise_bits)
  }

  for lane in 0..lane_count {
    sums[lane] = u8((place[lane] % page_size) * turns + u32(lane % turns))
  }

  for lane in 0..lane_count {
    invariant every each in 0..page_size {
      sum_for(given, each) == sum_for(old given, each) + entered_for(place, amount, each, lane)
    }

    add_entry(edit given, sums[lane], entries[lane])
  }
}

inline fn add_entry(edit given: Given, at: u8, entry: u64) {
  proved require sum_for(given, at / turns) + entry <= u64.max_value()
  claim every each in 0..page_size {
    sum_for(given, each) == sum_for(old given, each) + if each == at / turns { entry } else { 0 }
  }

  given[at] = given[at] +% entry
}

// Takes apart the sums of the promotion at this place.
pub fn usage_in(given: Given, place: Size) -> Usage {
  require place < page_size
  proved require sum_for(given, place) <= u64.max_value()
  claim result.carts == sum_for(given, place) / (1 << paise_bits)
  claim result.spent == sum_for(given, place) % (1 << paise_bits)
  claim never panics

  sum = given.chunk(place, turns).sum()
  Usage { carts: Size(sum >> paise_bits), spent: sum % (1 << paise_bits) }
}

// The exact total of a promotion's sums.
pub spec fn sum_for(given: Given, place: Int) -> Int {
  opaque

  if 0 <= place < page_size { given[place * turns..place * turns + turns].sum() } else { 0 }
}

pub spec fn entry_for(amount: Int) -> Int {
  if amount > 0 { (1 << paise_bits) + amount } else { 0 }
}

// The entries of those of the first `count` lanes that tried the promotion at `wanted`.
pub spec fn entered_for(place: Row, amount: Row, wanted: Int, count: Int) -> Int {
  claim if count >= 0 and every lane in 0..lane_count { amount[lane] <= lane_limit } {
    result <= count * largest_entry
  }

  if not (0 < count <= lane_count) { return 0 }
  last = count - 1
  entered_for(place, amount, wanted, last)
    + if place[last] == wanted { entry_for(amount[last]) } else { 0 }
}

// What a promotion's sums should come to, for these carts.
pub spec fn entries_for(sale: Sale, carts: [Visit], position: Int) -> Int {
  carts.sum(cart => entry_for(gift(sale, cart, position)))
}

// The paise never carry into the number of carts.
pub proof fn both_parts_fit(sale: Sale, carts: [Visit], position: Int) {
  require every cart in carts { 0 <= gift(sale, cart, position) <= lane_limit }

  spec paise = carts.sum(cart => gift(sale, cart, position))
  spec count = carts.count(cart => gift(sale, cart, position) > 0)
  claim entries_for(sale, carts, position) == count * (1 << paise_bits) + paise
  claim 0 <= paise <= carts.size * lane_limit
    and entries_for(sale, carts, position) <= carts.size * largest_entry
  claim if carts.size <= most_carts { paise < 1 << paise_bits }

  if carts.size > 0 { both_parts_fit(sale, carts[..carts.size - 1], position) }
}
