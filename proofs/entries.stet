// Why a block's sums have one entry for each gift, and room for it.

part of block

type Place = Int where 0 <= it < page_size

pub spec fn Block.has_given(self, sale: Sale, plan: Plan, carts: [Visit]) -> Bool {
  carts.size <= most_carts
    and (every cart in carts { fits_a_lane(sale, cart) })
    and @given.size == plan.pages.size
    and every number, sums in @given { are_sums_of(sale, carts, number, sums) }
}

spec fn are_sums_of(sale: Sale, carts: [Visit], number: Int, sums: Given) -> Bool {
  every place in 0..page_size {
    sum_for(sums, place) == entries_for(sale, carts, number * page_size + place)
  }
}

pub spec fn Cargo.has_room(self) -> Bool {
  @carts.size <= lane_count
    and @earlier.size + lane_count <= most_carts
    and (every cart in @earlier { fits_a_lane(@sale, cart) })
    and every cart in @carts { fits_a_lane(@sale, cart) }
}

// The sums are those of the earlier carts, and of the promotions that the lanes have got so far.
spec fn Cargo.has_entered(self, number: Int, applied: Row, sums: Given) -> Bool {
  opaque

  every place in 0..page_size {
    sum_for(sums, place)
      == entries_for(@sale, @earlier, number * page_size + place)
        + @entered(number, applied, place, lane_count)
  }
}

spec fn Cargo.entered(self, number: Int, applied: Row, place: Place, count: Int) -> Int {
  if not (0 < count <= lane_count) { return 0 }
  @entered(number, applied, place, count - 1) + @entry(count - 1, number, applied[count - 1], place)
}

spec fn Cargo.entry(self, lane: Lane, number: Int, applied: u32, place: Place) -> Int {
  if has_bit32(applied, place) {
    entry_for(gift(@sale, @cart(lane), number * page_size + place))
  } else {
    0
  }
}

// A step that tried one promotion owes an entry for that, and for no other.
spec fn Cargo.enters_once(
  self,
  lane: Lane,
  number: Int,
  before: u32,
  after: u32,
  tried: Int,
  amount: Int,
) -> Bool {
  amount <= lane_limit and every place in 0..page_size {
    @entry(lane, number, after, place)
      == @entry(lane, number, before, place) + if place == tried { entry_for(amount) } else { 0 }
  }
}

proof fn gift_fits(sale: Sale, cart: Visit, position: Int) {
  require position >= 0, fits_a_lane(sale, cart)
  claim 0 <= gift(sale, cart, position) <= lane_limit

  rules.stays_in_bounds(sale, cart, position)
  rules.stays_in_bounds(sale, cart, position + 1)
}

proof fn gifts_fit(sale: Sale, carts: [Visit], position: Int) {
  require position >= 0, every cart in carts { fits_a_lane(sale, cart) }
  claim every cart in carts { 0 <= gift(sale, cart, position) <= lane_limit } by {
    gift_fits(sale, cart, position)
  }
}

proof fn Cargo.has_room_to_enter(self, number: Size, applied: Row, sums: Given) {
  require @has_room(), @has_entered(number, applied, sums)
  claim every place in 0..page_size { sum_for(sums, place) <= most_carts * largest_entry } by {
    position = number * page_size + place
    prove every lane in 0..lane_count {
      @entry(lane, number, applied[lane], place) <= largest_entry
    } by {
      gift_fits(@sale, @cart(lane), position)
    }

    prove every count in 0..=lane_count {
      @entered(number, applied, place, count) <= count * largest_entry
    }
  }
}

proof fn Cargo.ends_with_every_entry(self, number: Size, applied: Row, sums: Given) {
  require @has_room(), @got(number, applied), @has_entered(number, applied, sums)
  claim are_sums_of(@sale, @earlier + @carts, number, sums)

  prove every place in 0..page_size {
    sum_for(sums, place) == entries_for(@sale, @earlier + @carts, number * page_size + place)
  } by {
    @enters_each_cart(number, applied, place, lane_count)
  }
}

proof fn Cargo.enters_each_cart(self, number: Size, applied: Row, place: Place, count: Int) {
  require 0 <= count <= lane_count, @got(number, applied)

  spec position = number * page_size + place
  claim @entered(number, applied, place, count)
    == entries_for(@sale, @carts[..min(count, @carts.size)], position)

  if count > 0 { @enters_each_cart(number, applied, place, count - 1) }
}
