// README.md's "How a cart is priced", as exact definitions for the claims. None of it is built, and
// it calls none of the package's code.
//
// Amounts are in paise. A `turn` is a promotion's position, and what's left at a turn is what the
// earlier promotions have left.

part proofs/rules

import ./sale { Cart, Line, Sale }

// A cart as the sale meets it, with the positions of the promotions that are off for it.
pub spec data Visit {
  lines: List<Line>,
  coupons: List<Text> = [],
  card: Text? = none,
  off: List<Int> = [],
}

pub spec fn visit_of(cart: Cart, off: [Int]) -> Visit {
  Visit { lines: cart.lines, coupons: cart.coupons, card: cart.card, off }
}

// A cart by itself meets no budget, so nothing is off for it.
pub spec fn alone(cart: Cart) -> Visit { visit_of(cart, []) }

pub spec fn each_alone(carts: [Cart]) -> [Visit] { carts.map(cart => alone(cart)) }

pub spec fn line_price(sale: Sale, line: Line) -> Int {
  if sale.items.get(line.item) is some(item) { item.price.units * line.quantity } else { 0 }
}

pub spec fn line_cost(sale: Sale, line: Line) -> Int {
  if sale.items.get(line.item) is some(item) { item.cost.units * line.quantity } else { 0 }
}

pub spec fn fee(sale: Sale, cart: Visit) -> Int {
  if cart.lines.is_empty() { 0 } else { sale.delivery_fee.units }
}

// What the shopper would pay with no promotions.
pub spec fn full_price(sale: Sale, cart: Visit) -> Int {
  fee(sale, cart) + cart.lines.sum(line => line_price(sale, line))
}

pub spec fn full_cost(sale: Sale, cart: Visit) -> Int {
  delivery = if cart.lines.is_empty() { 0 } else { sale.delivery_cost.units }
  delivery + cart.lines.sum(line => line_cost(sale, line))
}

pub spec fn has_known_items(sale: Sale, cart: Visit) -> Bool {
  every line in cart.lines { line.item < sale.items.size }
}

pub spec fn can_price(sale: Sale, cart: Visit) -> Bool {
  has_known_items(sale, cart)
    and full_price(sale, cart) <= Int.max_value()
    and full_cost(sale, cart) <= Int.max_value()
}

pub spec fn has_coupon(sale: Sale, coupons: [Text], turn: Int) -> Bool {
  promotion = sale.promotions.get(turn) else return false
  if promotion.coupon is some(code) { coupons.has(code) } else { true }
}

pub spec fn has_card(sale: Sale, card: Text?, turn: Int) -> Bool {
  promotion = sale.promotions.get(turn) else return false
  promotion.cards.size == 0 or (card is some(name) and promotion.cards.has(name))
}

pub spec fn is_offered(sale: Sale, cart: Visit, turn: Int) -> Bool {
  has_coupon(sale, cart.coupons, turn)
    and has_card(sale, cart.card, turn)
    and not cart.off.has(turn)
}

pub spec fn covers_item(sale: Sale, turn: Int, item: Int) -> Bool {
  promotion = sale.promotions.get(turn) else return false
  bought = sale.items.get(item) else return false
  promotion.categories.size == 0 or promotion.categories.has(bought.category)
}

pub spec fn covers_line(sale: Sale, cart: Visit, turn: Int, at: Int) -> Bool {
  0 <= at < cart.lines.size and covers_item(sale, turn, cart.lines[at].item)
}

pub spec fn covers_a_line(sale: Sale, cart: Visit, turn: Int) -> Bool {
  any at in 0..cart.lines.size { covers_line(sale, cart, turn, at) }
}

pub spec fn are_rivals(sale: Sale, one: Int, other: Int) -> Bool {
  first = sale.promotions.get(one) else return false
  second = sale.promotions.get(other) else return false
  any group in first.exclusive_groups { second.exclusive_groups.has(group) }
}

// Whether a rival of the promotion at `position` has applied before this turn.
pub spec fn is_excluded(sale: Sale, cart: Visit, turn: Int, position: Int) -> Bool {
  opaque

  decreases (max(turn, 0), 0, 0)

  any earlier in 0..turn {
    gift(sale, cart, earlier) > 0 and are_rivals(sale, earlier, position)
  }
}

// What a promotion gives the cart, which is 0 if it doesn't apply.
pub spec fn gift(sale: Sale, cart: Visit, turn: Int) -> Int {
  opaque

  decreases (max(turn, 0), 2, 0)

  promotion = sale.promotions.get(turn) else return 0
  spend = spend_on(sale, cart, turn, cart.lines.size)
  qualifies = is_offered(sale, cart, turn)
    and covers_a_line(sale, cart, turn)
    and spend >= promotion.min_spend.units
    and not is_excluded(sale, cart, turn, turn)

  if not qualifies { return 0 }

  uncapped = match promotion.benefit {
    :percent_off(percent) if promotion.rounds_up => portion_rounded_up(spend, percent.units, 10_000)
    :percent_off(percent) => spend * percent.units / 10_000
    :amount_off(amount) => min(amount.units, spend)
    :free_delivery => delivery_at(sale, cart, turn)
  }

  capped = if promotion.cap is some(cap) { min(uncapped, cap.units) } else { uncapped }
  if promotion.benefit is not :free_delivery and sale.cart_cap is some(cap) {
    min(capped, cap.units - discount_at(sale, cart, turn))
  } else {
    capped
  }
}

pub spec fn is_free_delivery(sale: Sale, turn: Int) -> Bool {
  sale.promotions.get(turn) is some(promotion) and promotion.benefit is :free_delivery
}

// The part of a gift that comes off the items.
pub spec fn off_items(sale: Sale, cart: Visit, turn: Int) -> Int {
  decreases (max(turn, 0), 3, 0)

  if is_free_delivery(sale, turn) { 0 } else { gift(sale, cart, turn) }
}

pub spec fn discount_at(sale: Sale, cart: Visit, turn: Int) -> Int {
  decreases (max(turn, 0), 0, 0)

  if turn <= 0 {
    0
  } else {
    discount_at(sale, cart, turn - 1) + off_items(sale, cart, turn - 1)
  }
}

pub spec fn delivery_at(sale: Sale, cart: Visit, turn: Int) -> Int {
  decreases (max(turn, 0), 0, 0)

  if turn <= 0 { return fee(sale, cart) }
  waived = if is_free_delivery(sale, turn - 1) { gift(sale, cart, turn - 1) } else { 0 }
  delivery_at(sale, cart, turn - 1) - waived
}

// What's left to pay on one line.
pub spec fn left_at(sale: Sale, cart: Visit, turn: Int, at: Int) -> Int {
  opaque

  decreases (max(turn, 0), 0, 0)

  line = cart.lines.get(at) else return 0
  if turn <= 0 { return line_price(sale, line) }
  share = shared_among(sale, cart, turn - 1, at + 1) - shared_among(sale, cart, turn - 1, at)
  left_at(sale, cart, turn - 1, at) - share
}

// What's left on those of the first `count` lines that the promotion covers.
pub spec fn spend_on(sale: Sale, cart: Visit, turn: Int, count: Int) -> Int {
  decreases (max(turn, 0), 1, max(count, 0))

  if count <= 0 { return 0 }
  at = count - 1
  spend_on(sale, cart, turn, at)
    + if covers_line(sale, cart, turn, at) { left_at(sale, cart, turn, at) } else { 0 }
}

// The running total of the first `count` lines' shares of a discount, which is rounded down.
pub spec fn shared_among(sale: Sale, cart: Visit, turn: Int, count: Int) -> Int {
  decreases (max(turn, 0), 4, 0)

  spend = spend_on(sale, cart, turn, cart.lines.size)
  portion(spend_on(sale, cart, turn, count), off_items(sale, cart, turn), spend)
}

pub spec fn portion(amount: Int, part: Int, whole: Int) -> Int {
  opaque

  if whole > 0 { amount * part / whole } else { 0 }
}

// The exact portion, rounded up to a whole rupee, but never more than the amount itself.
pub spec fn portion_rounded_up(amount: Int, part: Int, whole: Int) -> Int {
  opaque

  if whole > 0 { min(100 * (amount * part).ceil_div(100 * whole), amount) } else { 0 }
}

// The promotions that have applied before this turn, in order.
pub spec fn applied_by(sale: Sale, cart: Visit, turn: Int) -> [Int] {
  if turn <= 0 { return [] }
  earlier = applied_by(sale, cart, turn - 1)
  if gift(sale, cart, turn - 1) > 0 { earlier + [turn - 1] } else { earlier }
}

pub spec fn kind_of(sale: Sale, cart: Visit) -> [Int] {
  applied_by(sale, cart, sale.promotions.size)
}

// What the promotions before this turn have given in all.
pub spec fn saved_by(sale: Sale, cart: Visit, turn: Int) -> Int {
  discount_at(sale, cart, turn) + fee(sale, cart) - delivery_at(sale, cart, turn)
}

pub spec fn saved_on(sale: Sale, cart: Visit) -> Int { saved_by(sale, cart, sale.promotions.size) }

pub spec fn total_of(sale: Sale, cart: Visit) -> Int {
  full_price(sale, cart) - saved_on(sale, cart)
}

pub spec fn sells_below_cost(sale: Sale, cart: Visit) -> Bool {
  total_of(sale, cart) < full_cost(sale, cart)
}

// Whether the cart sells below cost with just these promotions.
pub spec fn is_loss(sale: Sale, cart: Visit, promotions: [Size]) -> Bool {
  can_price(sale, cart) and sells_below_cost(sale, cart) and kind_of(sale, cart) == promotions
}

// Whether it's the first of the lines that are paid for furthest below their cost.
pub spec fn is_worst_line(sale: Sale, cart: Visit, at: Int) -> Bool {
  lost = lost_on_line(sale, cart, at)
  lost > 0
    and (every earlier in 0..at { lost_on_line(sale, cart, earlier) < lost })
    and every later in at..cart.lines.size { lost_on_line(sale, cart, later) <= lost }
}

pub spec fn lost_on_line(sale: Sale, cart: Visit, at: Int) -> Int {
  line = cart.lines.get(at) else return 0
  line_cost(sale, line) - left_at(sale, cart, sale.promotions.size, at)
}
