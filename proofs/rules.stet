// What follows from the rules, for the proofs of the three ways to price a cart.

part of rules

// What's left on the first `count` lines, covered or not.
pub spec fn left_on(sale: Sale, cart: Visit, turn: Int, count: Int) -> Int {
  if count <= 0 { return 0 }
  left_on(sale, cart, turn, count - 1) + left_at(sale, cart, turn, count - 1)
}

// Nothing has gone negative or over the cart's cap, and the lines add up.
pub spec fn is_in_bounds(sale: Sale, cart: Visit, turn: Int) -> Bool {
  discount = discount_at(sale, cart, turn)
  subtotal = full_price(sale, cart) - fee(sale, cart)
  (every at, line in cart.lines { 0 <= left_at(sale, cart, turn, at) <= line_price(sale, line) })
    and left_on(sale, cart, turn, cart.lines.size) + discount == subtotal
    and 0 <= delivery_at(sale, cart, turn) <= fee(sale, cart)
    and 0 <= discount <= subtotal
    and if sale.cart_cap is some(cap) { discount <= cap.units }
}

pub proof fn stays_in_bounds(sale: Sale, cart: Visit, turn: Int) {
  require turn >= 0
  decreases turn
  claim is_in_bounds(sale, cart, turn)

  if turn > 0 {
    stays_in_bounds(sale, cart, turn - 1)
    turn_keeps_bounds(sale, cart, turn - 1)
  }
}

proof fn turn_keeps_bounds(sale: Sale, cart: Visit, turn: Int) {
  require turn >= 0, is_in_bounds(sale, cart, turn)
  claim is_in_bounds(sale, cart, turn + 1)

  size = cart.lines.size
  shares_add_up(sale, cart, turn, size)
  prove every at in 0..size {
    0 <= left_at(sale, cart, turn + 1, at) <= left_at(sale, cart, turn, at)
  } by {
    spend_is_part(sale, cart, turn, at, at + 1)
    portion_grows(
      spend_on(sale, cart, turn, at),
      spend_on(sale, cart, turn, at + 1),
      off_items(sale, cart, turn),
      spend_on(sale, cart, turn, size),
    )
  }
}

pub proof fn spend_is_part(sale: Sale, cart: Visit, turn: Int, fewer: Int, count: Int) {
  require 0 <= fewer <= count <= cart.lines.size
  require every at in 0..cart.lines.size { left_at(sale, cart, turn, at) >= 0 }
  decreases count
  claim 0 <= spend_on(sale, cart, turn, fewer) <= spend_on(sale, cart, turn, count)
  claim spend_on(sale, cart, turn, count) <= left_on(sale, cart, turn, count)

  if count > 0 {
    spend_is_part(sale, cart, turn, min(fewer, count - 1), count - 1)
  }
}

proof fn shares_add_up(sale: Sale, cart: Visit, turn: Int, count: Int) {
  require turn >= 0, 0 <= count <= cart.lines.size
  claim left_on(sale, cart, turn + 1, count)
    == left_on(sale, cart, turn, count) - shared_among(sale, cart, turn, count)

  if count > 0 { shares_add_up(sale, cart, turn, count - 1) }
}

// This holds past the cart's last line too, where nothing is left.
pub proof fn takes_its_share(sale: Sale, cart: Visit, turn: Int, at: Int) {
  require turn >= 0, at >= 0
  claim left_at(sale, cart, turn, at) - left_at(sale, cart, turn + 1, at)
    == shared_among(sale, cart, turn, at + 1) - shared_among(sale, cart, turn, at)
}

pub proof fn portion_grows(less: Int, more: Int, part: Int, whole: Int) {
  require 0 <= less <= more, 0 <= part <= whole
  claim 0 <= portion(more, part, whole) - portion(less, part, whole) <= more - less
}

// Rounding up to a paisa and then to a rupee is the same as rounding up to a rupee at once.
pub proof fn rounds_up_in_two_steps(amount: Int, part: Int, whole: Int, paise: Int) {
  require whole > 0, (paise - 1) * whole < amount * part <= paise * whole
  claim portion_rounded_up(amount, part, whole) == min(100 * paise.ceil_div(100), amount)
}

pub proof fn gift_is_in_bounds(sale: Sale, cart: Visit, turn: Int) {
  require turn >= 0
  claim 0 <= off_items(sale, cart, turn) <= spend_on(sale, cart, turn, cart.lines.size)
  claim 0 <= gift(sale, cart, turn) - off_items(sale, cart, turn) <= delivery_at(sale, cart, turn)

  stays_in_bounds(sale, cart, turn)
}

pub proof fn amounts_fit(sale: Sale, cart: Visit) {
  require can_price(sale, cart)
  claim 0 <= total_of(sale, cart) <= full_price(sale, cart) <= Int.max_value()
  claim 0 <= saved_on(sale, cart) <= full_price(sale, cart)
  claim 0 <= full_cost(sale, cart) <= Int.max_value()
  claim every turn in 0..sale.promotions.size {
    0 <= gift(sale, cart, turn) <= Int.max_value()
  } by {
    stays_in_bounds(sale, cart, turn)
    spend_is_part(sale, cart, turn, 0, cart.lines.size)
  }

  stays_in_bounds(sale, cart, sale.promotions.size)
}

pub proof fn applied_are_the_givers(sale: Sale, cart: Visit, turn: Int) {
  spec applied = applied_by(sale, cart, turn)
  claim every position in applied { 0 <= position < turn and gift(sale, cart, position) > 0 }
  claim every position in 0..turn { applied.has(position) == (gift(sale, cart, position) > 0) }
  claim every later in 0..applied.size {
    every earlier in 0..later { applied[earlier] < applied[later] }
  }

  if turn > 0 { applied_are_the_givers(sale, cart, turn - 1) }
}

// Promotions that give nothing can be passed over.
pub proof fn idle_turns(sale: Sale, cart: Visit, start: Int, end: Int) {
  require 0 <= start <= end, every turn in start..end { gift(sale, cart, turn) == 0 }
  decreases end
  claim is_unchanged(sale, cart, start, end)

  if start < end { idle_turns(sale, cart, start, end - 1) }
}

pub proof fn leaves_lines_alone(sale: Sale, cart: Visit, turn: Int) {
  require turn >= 0, off_items(sale, cart, turn) == 0
  claim every at in 0..cart.lines.size {
    left_at(sale, cart, turn + 1, at) == left_at(sale, cart, turn, at)
  }
}

// Whether the cart has the promotion's coupon and card, and no rival has applied before this turn.
pub spec fn is_allowed(sale: Sale, cart: Visit, turn: Int, position: Int) -> Bool {
  is_offered(sale, cart, position) and not is_excluded(sale, cart, turn, position)
}

pub spec fn is_open(sale: Sale, cart: Visit, turn: Int, position: Int) -> Bool {
  is_allowed(sale, cart, turn, position) and covers_a_line(sale, cart, position)
}

// The till and the lanes keep a set of promotions to try. All that it has are open, and it only
// leaves out those that are past, or that will give nothing.
pub spec fn is_queued_right(
  sale: Sale,
  cart: Visit,
  turn: Int,
  position: Int,
  is_queued: Bool,
) -> Bool {
  if is_queued {
    position >= turn and is_open(sale, cart, turn, position)
  } else {
    position < turn or gift(sale, cart, position) == 0
  }
}

pub proof fn closed_gives_nothing(sale: Sale, cart: Visit, turn: Int, position: Int) {
  claim if position >= turn and not is_open(sale, cart, turn, position) {
    gift(sale, cart, position) == 0
  }
}

pub proof fn excludes_its_rivals(sale: Sale, cart: Visit, turn: Int) {
  require turn >= 0
  claim every position: Int {
    is_excluded(sale, cart, turn + 1, position)
      == (is_excluded(sale, cart, turn, position)
        or (gift(sale, cart, turn) > 0 and are_rivals(sale, turn, position)))
  }
}

pub spec fn is_unchanged(sale: Sale, cart: Visit, start: Int, end: Int) -> Bool {
  discount_at(sale, cart, end) == discount_at(sale, cart, start)
    and delivery_at(sale, cart, end) == delivery_at(sale, cart, start)
    and applied_by(sale, cart, end) == applied_by(sale, cart, start)
    and (every at in 0..cart.lines.size {
      left_at(sale, cart, end, at) == left_at(sale, cart, start, at)
    })
    and every position: Int {
      is_excluded(sale, cart, end, position) == is_excluded(sale, cart, start, position)
    }
}

pub proof fn ends_with_the_sale(sale: Sale, cart: Visit, end: Int) {
  require end >= sale.promotions.size
  claim is_unchanged(sale, cart, sale.promotions.size, end)
}

// A line adds to the running price and cost, which never pass the whole cart's.
pub proof fn adds_a_line(sale: Sale, cart: Visit, at: Int) {
  require 0 <= at < cart.lines.size

  spec line = cart.lines[at]
  spec price = cart.lines[..at].sum(each => line_price(sale, each))
  spec cost = cart.lines[..at].sum(each => line_cost(sale, each))
  claim price >= 0
    and sale.delivery_fee.units + price + line_price(sale, line) <= full_price(sale, cart)
  claim cost >= 0
    and sale.delivery_cost.units + cost + line_cost(sale, line) <= full_cost(sale, cart)
}

pub proof fn delivery_is_waived_once(sale: Sale, cart: Visit, turn: Int, later: Int) {
  require 0 <= turn <= later, delivery_at(sale, cart, turn) == 0
  decreases later
  claim delivery_at(sale, cart, later) == 0
  claim if is_free_delivery(sale, later) { gift(sale, cart, later) == 0 }

  if turn < later { delivery_is_waived_once(sale, cart, turn, later - 1) }
}

// The cart at a position, or an empty one if there's none.
pub spec fn cart_at(carts: [Visit], position: Int) -> Visit {
  carts.get(position) else Visit { lines: [] }
}

// The cart has the promotion's coupon, card and minimum spend, and gets no more than its cap.
pub spec fn is_fair(sale: Sale, cart: Visit, turn: Int) -> Bool {
  promotion = sale.promotions.get(turn) else return false
  is_offered(sale, cart, turn)
    and promotion.min_spend.units <= full_price(sale, cart) - fee(sale, cart)
    and if promotion.cap is some(cap) { gift(sale, cart, turn) <= cap.units }
}

pub proof fn gifts_are_fair(sale: Sale, cart: Visit, turn: Size) {
  claim gift(sale, cart, turn) == 0 or is_fair(sale, cart, turn)

  stays_in_bounds(sale, cart, turn)
  spend_is_part(sale, cart, turn, 0, cart.lines.size)
}

// Rounding never costs the shop a rupee, and costs it nothing unless a percentage is set to round
// up. A shopper who's promised whole rupees gets them, and no less than the exact percentage,
// unless the offer reaches a cap or makes the covered items free.
pub proof fn rounding_is_fair(sale: Sale, cart: Visit, turn: Size) {
  require turn < sale.promotions.size

  spec promotion = sale.promotions[turn]
  spec given = gift(sale, cart, turn)
  spec spend = spend_on(sale, cart, turn, cart.lines.size)
  spec is_at_a_limit = given == spend
    or (promotion.cap is some(cap) and given == cap.units)
    or (sale.cart_cap is some(cart_cap) and discount_at(sale, cart, turn) + given == cart_cap.units)
  claim match promotion.benefit {
    :percent_off(percent) if promotion.rounds_up => (given - 100) * 10_000 < spend * percent.units
    :percent_off(percent) => given * 10_000 <= spend * percent.units
    :amount_off(amount) => given <= amount.units
    :free_delivery => given <= sale.delivery_fee.units
  }

  claim if promotion.benefit is :percent_off(percent) and promotion.rounds_up and given > 0 {
    is_at_a_limit or (given % 100 == 0 and given * 10_000 >= spend * percent.units)
  }

  stays_in_bounds(sale, cart, turn)
  spend_is_part(sale, cart, turn, 0, cart.lines.size)
}

// No cart gets two promotions that share a group.
pub proof fn rivals_stay_apart(sale: Sale, cart: Visit) {
  claim every later in 0..sale.promotions.size {
    every earlier in 0..later {
      if gift(sale, cart, earlier) > 0 and gift(sale, cart, later) > 0 {
        not are_rivals(sale, earlier, later)
      }
    }
  }
}

pub proof fn goes_the_same_way(sale: Sale, cart: Visit, kept: Visit, turn: Int) {
  require turn >= 0, kept.lines == cart.lines
  require every position in 0..turn {
    if is_offered(sale, kept, position) {
      is_offered(sale, cart, position)
    } else {
      gift(sale, cart, position) <= 0
    }
  }

  decreases turn
  claim are_level(sale, cart, kept, turn)

  if turn > 0 {
    goes_the_same_way(sale, cart, kept, turn - 1)
    stay_level(sale, cart, kept, turn - 1)
  }
}

spec fn are_level(sale: Sale, cart: Visit, kept: Visit, turn: Int) -> Bool {
  discount_at(sale, kept, turn) == discount_at(sale, cart, turn)
    and delivery_at(sale, kept, turn) == delivery_at(sale, cart, turn)
    and (every at in 0..cart.lines.size {
      left_at(sale, kept, turn, at) == left_at(sale, cart, turn, at)
    })
    and every earlier in 0..turn { gift(sale, kept, earlier) == gift(sale, cart, earlier) }
}

proof fn stay_level(sale: Sale, cart: Visit, kept: Visit, turn: Int) {
  require turn >= 0, kept.lines == cart.lines, are_level(sale, cart, kept, turn)
  require if is_offered(sale, kept, turn) {
    is_offered(sale, cart, turn)
  } else {
    gift(sale, cart, turn) <= 0
  }

  claim are_level(sale, cart, kept, turn + 1)

  gift_is_in_bounds(sale, cart, turn)
  prove every count in 0..=cart.lines.size {
    spend_on(sale, kept, turn, count) == spend_on(sale, cart, turn, count)
  }

  prove is_excluded(sale, kept, turn, turn) == is_excluded(sale, cart, turn, turn)
  prove covers_a_line(sale, kept, turn) == covers_a_line(sale, cart, turn)
}
