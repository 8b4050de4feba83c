// Why the sums can't overflow. Each cart's amounts fit in an Int, and a list has few enough carts.

part of sums

pub spec fn leave_room(sale: Sale, carts: [Visit]) -> Bool {
  carts.size <= Size.max_items() and every cart in carts { can_price(sale, cart) }
}

// The sum is no more than this many amounts could come to.
spec fn is_within(sum: Int, count: Int) -> Bool { 0 <= sum <= count * Int.max_value() }

spec fn can_add(usage: Usage, savings: [Saving], position: Int) -> Bool {
  usage.carts <= Size.max_items()
    and is_within(usage.spent, Size.max_items())
    and is_within(given_in(savings, position), 1)
}

proof fn sums_are_within(sale: Sale, carts: [Visit]) {
  require every cart in carts { can_price(sale, cart) }
  claim is_within(carts.sum(cart => total_of(sale, cart)), carts.size)
  claim is_within(carts.sum(cart => full_cost(sale, cart)), carts.size)
  claim is_within(carts.sum(cart => saved_on(sale, cart)), carts.size)
  claim every position in 0..sale.promotions.size {
    is_within(carts.sum(cart => gift(sale, cart, position)), carts.size)
  }

  if carts.size > 0 {
    sums_are_within(sale, carts[..carts.size - 1])
    rules.amounts_fit(sale, carts[carts.size - 1])
  }
}
