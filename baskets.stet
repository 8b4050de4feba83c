// A batch of carts as small numbers, which is how the lanes read it.
//
// The caller's carts are several times larger, and scattered over memory. They're read just once,
// in order, so that they can be fetched ahead.

part proofs/baskets

import ./batch { largest_batch }
import ./plan { Plan, are_goods_of, for_lanes }
import ./rows { lane_limit }
import ./rules { Visit, alone, can_price, each_alone, full_cost, is_offered, line_cost, line_price }
import ./sale { Cart, Line, Sale }
import ./sets { table_has, word_bits }

// A longer cart is left out, since its block could take many times the cart's own memory.
const most_lines = 4096

// How many carts ahead to fetch.
const lookahead = 16

// A line's list price, and its category's number.
pub data Charge { amount: u32 = 0, category: u32 = 0 }

// A cart, by its place in the batch. Its lines start at `first_line` among the charges.
pub data Basket { first_line: u32, lines: u16, place: u16, full_price: u32, cost: u32 }

pub data Baskets {
  baskets: List<Basket>,
  charges: List<Charge>,

  // For each place, the set of promotions that its cart has the coupon and the card for.
  offers: List<u64>,

  // The places of the carts that don't fit in a lane, or have an unknown item.
  left_out: List<u16>,
}

pub fn Baskets.new(sale: Sale, plan: Plan, carts: [Cart]) -> Baskets {
  proved require plan.is_for(sale) and carts.size <= largest_batch
  claim result.is_for(sale, plan, each_alone(carts))
  claim never panics

  // A literal lets the compiler drop the loops over words.
  if plan.words == 1 {
    read_carts(sale, plan, carts, 1)
  } else {
    read_carts(sale, plan, carts, plan.words)
  }
}

inline fn read_carts(sale: Sale, plan: Plan, carts: [Cart], words: Size) -> Baskets {
  proved require plan.is_for(sale) and words == plan.words and carts.size <= largest_batch
  claim result.is_for(sale, plan, each_alone(carts))
  claim never panics

  (fee, postage) = (for_lanes(sale.delivery_fee.units), for_lanes(sale.delivery_cost.units))
  var baskets = List<Basket>(), charges = List<Charge>(), left_out = List<u16>()
  var offers = List.filled(carts.size * words, u64(0))
  baskets.reserve_exact(carts.size)
  charges.reserve(4 * carts.size)
  for place, cart in carts {
    // Each basket so far has its own cart's numbers.
    invariant every basket in baskets {
      basket.place < place and basket.is_for(sale, plan, charges, alone(carts[basket.place]))
    }

    invariant charges.size <= place * most_lines
    invariant every charge in charges { plan.has_category(charge.category) }
    invariant is_permutation(places_of(baskets, left_out), range_list(0, place))
    invariant is_ascending(left_out) and every each in left_out { each < place }

    carts.prefetch(place + 2 * lookahead)
    if carts.get(place + lookahead) is some(later) {
      later.lines.prefetch(0)
      later.lines.prefetch(later.lines.size - 1)
      later.coupons.prefetch(0)
    }

    note_offers(sale, plan, cart, edit offers, words, place)
    first_line = charges.size
    (full_price, cost) = ring_up(sale, plan, cart, fee, postage, edit charges) else {
      charges.truncate(first_line)
      left_out.push(u16(place))
      continue
    }

    baskets.push(Basket {
      first_line: u32(first_line),
      lines: u16(cart.lines.size),
      place: u16(place),
      full_price,
      cost,
    })
  }

  Baskets { baskets, charges, offers, left_out }
}

inline fn note_offers(
  sale: Sale,
  plan: Plan,
  cart: Cart,
  edit offers: [u64],
  words: Size,
  place: Size,
) {
  proved require plan.is_for(sale) and words == plan.words
  proved require (place + 1) * words <= offers.size
  claim lists_offers(sale, alone(cart), offers, words, place)
  claim every other in 0..place {
    every position in 0..words * word_bits {
      table_has(offers, words, other, position) == table_has(old offers, words, other, position)
    }
  }

  claim never panics

  plan.find_offers(cart, edit offers.chunk(place, words))
}

// Adds a cart's charges, and returns its full price and its cost, if it fits in a lane.
inline fn ring_up(
  sale: Sale,
  plan: Plan,
  cart: Cart,
  fee: u32,
  postage: u32,
  edit charges: List<Charge>,
) -> (u32, u32)? {
  proved require are_goods_of(sale, plan.goods)
  proved require fee == min(sale.delivery_fee.units, lane_limit + 1)
  proved require postage == min(sale.delivery_cost.units, lane_limit + 1)
  claim (old charges).is_prefix_of(charges)
  claim if result is some((price, outlay)) {
    fits_a_lane(sale, alone(cart))
      and price == rules.full_price(sale, alone(cart))
      and outlay == full_cost(sale, alone(cart))
      and are_charges_for(sale, plan, charges, old charges.size, cart.lines)
  }

  lines = cart.lines
  if lines.is_empty() { return (0, 0) }
  if lines.size > most_lines { return none }

  var full_price = Int(fee), cost = Int(postage)
  for at, line in lines {
    invariant full_price == fee + lines[..at].sum(each => line_price(sale, each))
    invariant cost == postage + lines[..at].sum(each => line_cost(sale, each))
    invariant full_price >= fee
      and cost >= postage
      and (at == 0 or max(full_price, cost) <= lane_limit)
    invariant (old charges).is_prefix_of(charges) and charges.size == old charges.size + at
    invariant are_charges_for(sale, plan, charges, old charges.size, lines[..at])

    goods = try plan.goods.get(line.item)
    if line.quantity > lane_limit { return none }

    amount = Int(goods.price) * line.quantity
    full_price += amount
    cost += Int(goods.cost) * line.quantity
    if full_price > lane_limit or cost > lane_limit { return none }

    charges.push(Charge { amount: u32(amount), category: goods.category })
  }

  (u32(full_price), u32(cost))
}
