// A batch of carts as small numbers, which is how the lanes read it.
//
// The caller's carts are several times larger, and scattered over memory. They're read just once,
// in order, so that they can be fetched ahead.

import ./plan { Plan, for_lanes }
import ./rows { lane_limit }
import ./sale { Cart, Line, Sale }

// A longer cart is left out, since its block could take many times the cart's own memory.
const most_lines = 4096

// How many carts ahead to fetch.
const lookahead = 16

// A line's list price, and its category's number.
pub data Charge { amount: u32 = 0, category: u32 = 0 }

// A cart, by its place in the batch. Its lines start at `first_line` among the charges.
pub data Basket { first_line: u32, lines: u16, place: u16, full_price: u32, cost: u32 }

pub data Baskets {
  baskets: List<Basket>,
  charges: List<Charge>,

  // For each place, the set of promotions that its cart has the coupon and the card for.
  offers: List<u64>,

  // The places of the carts that don't fit in a lane, or have an unknown item.
  left_out: List<u16>,
}

pub fn Baskets.new(sale: Sale, plan: Plan, carts: [Cart]) -> Baskets {
  // A literal lets the compiler drop the loops over words.
  if plan.words == 1 {
    read_carts(sale, plan, carts, 1)
  } else {
    read_carts(sale, plan, carts, plan.words)
  }
}

inline fn read_carts(sale: Sale, plan: Plan, carts: [Cart], words: Size) -> Baskets {
  (fee, postage) = (for_lanes(sale.delivery_fee.units), for_lanes(sale.delivery_cost.units))
  var baskets = List<Basket>(), charges = List<Charge>(), left_out = List<u16>()
  var offers = List.filled(carts.size * words, u64(0))
  baskets.reserve_exact(carts.size)
  charges.reserve(4 * carts.size)
  for place, cart in carts {
    carts.prefetch(place + 2 * lookahead)
    if carts.get(place + lookahead) is some(later) {
      later.lines.prefetch(0)
      later.lines.prefetch(later.lines.size - 1)
      later.coupons.prefetch(0)
    }

    plan.find_offers(cart, edit offers.chunk(place, words))
    first_line = charges.size
    (full_price, cost) = ring_up(plan, cart.lines, fee, postage, edit charges) else {
      charges.truncate(first_line)
      left_out.push(u16(place))
      continue
    }

    baskets.push(Basket {
      first_line: u32(first_line),
      lines: u16(cart.lines.size),
      place: u16(place),
      full_price,
      cost,
    })
  }

  Baskets { baskets, charges, offers, left_out }
}

// Adds a cart's charges, and returns its full price and its cost, if it fits in a lane.
inline fn ring_up(
  plan: Plan,
  lines: [Line],
  fee: u32,
  postage: u32,
  edit charges: List<Charge>,
) -> (u32, u32)? {
  if lines.is_empty() { return (0, 0) }
  if lines.size > most_lines { return none }

  var full_price = Int(fee), cost = Int(postage)
  for line in lines {
    goods = try plan.goods.get(line.item)
    if line.quantity > lane_limit { return none }

    amount = Int(goods.price) * line.quantity
    full_price += amount
    cost += Int(goods.cost) * line.quantity
    if full_price > lane_limit or cost > lane_limit { return none }

    charges.push(Charge { amount: u32(amount), category: goods.category })
  }

  (u32(full_price), u32(cost))
}
