// What the stops do to a batch's offers, and what follows for its carts.

part of stops

spec fn Stops.has_withdrawn(
  self,
  before: [u64],
  after: [u64],
  words: Int,
  start: Int,
  count: Int,
) -> Bool {
  every place: Size {
    every position in 0..words * word_bits {
      table_has(after, words, place, position)
        == (table_has(before, words, place, position)
          and not (place < count and @is_off(position, start + place)))
    }
  }
}

// The table is right for the first `done` promotions, and has no others.
spec fn Stops.lists_newly_off(
  self,
  table: [u64],
  words: Int,
  start: Int,
  count: Int,
  done: Int,
) -> Bool {
  every place in 0..count {
    every position in 0..words * word_bits {
      table_has(table, words, place, position)
        == (position < done
          and @is_off(position, start + place)
          and (place == 0 or not @is_off(position, start + place - 1)))
    }
  }
}

pub proof fn Stops.leave_prices_alone(self, sale: Sale, carts: [Cart], start: Int) {
  claim every at, cart in carts {
    can_price(sale, @visits(carts, start)[at]) == can_price(sale, alone(cart))
  }
}

pub proof fn Stops.may_be_none(self, carts: [Cart], start: Int) {
  claim if @by_promotion.size == 0 { @visits(carts, start) == each_alone(carts) }
}
