// What a batch's baskets say about its carts.

part of baskets

// Each cart is in one basket that has its numbers, or else is left out once.
pub spec fn Baskets.is_for(self, sale: Sale, plan: Plan, carts: [Visit]) -> Bool {
  @offers.size == carts.size * plan.words
    and @charges.size <= carts.size * most_lines
    and (every charge in @charges { plan.has_category(charge.category) })
    and (every place, cart in carts { lists_offers(sale, cart, @offers, plan.words, place) })
    and (every basket in @baskets {
      basket.place < carts.size and basket.is_for(sale, plan, @charges, carts[basket.place])
    })
    and is_permutation(places_of(@baskets, @left_out), range_list(0, carts.size))
    and is_ascending(@left_out)
    and every place in @left_out { place < carts.size }
}

pub spec fn places_of(all: [Basket], left_out: [u16]) -> [Int] {
  all.map(basket => Int(basket.place)) + left_out.map(place => Int(place))
}

spec fn is_ascending(places: [u16]) -> Bool {
  every later in 0..places.size {
    every earlier in 0..later { places[earlier] < places[later] }
  }
}

pub spec fn lists_offers(sale: Sale, cart: Visit, offers: [u64], words: Int, place: Int) -> Bool {
  every position in 0..words * word_bits {
    table_has(offers, words, place, position) == is_offered(sale, cart, position)
  }
}

pub spec fn fits_a_lane(sale: Sale, cart: Visit) -> Bool {
  can_price(sale, cart)
    and rules.full_price(sale, cart) <= lane_limit
    and cart.lines.size <= most_lines
}

pub spec fn Basket.is_for(self, sale: Sale, plan: Plan, charges: [Charge], cart: Visit) -> Bool {
  fits_a_lane(sale, cart)
    and @full_price == rules.full_price(sale, cart)
    and @cost == full_cost(sale, cart)
    and @lines == cart.lines.size
    and are_charges_for(sale, plan, charges, @first_line, cart.lines)
}

spec fn are_charges_for(
  sale: Sale,
  plan: Plan,
  charges: [Charge],
  first: Int,
  lines: [Line],
) -> Bool {
  0 <= first <= charges.size - lines.size and every at, line in lines {
    line.item < plan.goods.size
      and charges[first + at].amount == line_price(sale, line)
      and charges[first + at].category == plan.goods[line.item].category
  }
}

pub proof fn Baskets.has_every_place(self, sale: Sale, plan: Plan, carts: [Visit]) {
  require @is_for(sale, plan, carts)
  claim every place, cart in carts {
    (can_price(sale, cart) and any basket in @baskets { basket.place == place })
      or any each in @left_out { each == place }
  }
}
