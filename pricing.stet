// The plain calculation, which takes one cart through the promotions.

must not panic

part proofs/pricing

import ./rules {
  Visit, alone, applied_by, can_price, covers_a_line, covers_line, delivery_at, discount_at, fee,
  full_cost, full_price, gift, has_known_items, is_excluded, is_offered, left_at, line_price,
  spend_on, total_of, visit_of,
}
import ./sale { Amount, Cart, Promotion, Rupees, Sale }
import ./shares { Paise, fraction_of, rounded_up_fraction_of, share_out }

// A percentage is counted in hundredths.
pub const hundred_percent = 10_000

pub type CartProblem = unknown_item(Size) | too_large

pub CartProblem is Shown {
  fn text(self) -> Text {
    match self {
      :unknown_item(item) => "the sale has no item {item}"
      :too_large => "the cart's price or cost in paise doesn't fit in 64 bits"
    }
  }
}

// A position that the sale's promotions don't reach.
pub data UnknownPromotion { promotion: Size }

pub UnknownPromotion is Shown {
  fn text(self) -> Text { "the sale has no promotion {@promotion}" }
}

// What one promotion gave to a cart. The promotion is a position in the sale's promotions.
pub data Saving { promotion: Size, amount: Amount }

pub data Receipt {
  // The items at their list prices, and what the promotions took off them.
  subtotal: Amount,
  discount: Amount,

  // Each line's part of the discount, in the cart's order.
  item_discounts: List<Amount>,

  // What's left of the delivery fee.
  delivery: Amount,

  // What the shopper pays, and what the items and their delivery cost the shop.
  total: Amount,
  cost: Amount,

  // The promotions that applied, in order.
  savings: List<Saving>,
}

pub fn Receipt.is_below_cost(self) -> Bool { @total < @cost }

pub fn Receipt.promotions(self) -> List<Size> { @savings.map(saving => saving.promotion) }

// Prices one cart, without the promotions whose positions are in `off`.
pub fn price(sale: Sale, cart: Cart, off: [Size] = []) -> Receipt fails CartProblem {
  spec visit = visit_of(cart, off)
  claim succeeds == can_price(sale, visit)
  claim if fails problem { problem.is_true_of(sale, visit) }
  claim terminates
  claim if succeeds { is_receipt_of(sale, visit, result) }
  claim if succeeds { is_sound(sale, visit, result) }

  listed = list_prices(sale, cart)
  var left = copy listed.lines, delivery = listed.delivery
  var discount: Paise = 0, savings = List<Saving>()
  for position, promotion in sale.promotions {
    invariant left.size == listed.lines.size
    invariant every at, amount in left { amount <= listed.lines[at] }
    invariant left.sum() + discount == listed.subtotal and delivery <= listed.delivery
    invariant savings.sum(saving => saving.amount.units) == discount + listed.delivery - delivery
    invariant every saving in savings { saving.promotion < position }
    invariant keeps_exclusions(sale, savings) and keeps_caps(sale, savings)
    invariant if sale.cart_cap is some(cap) { discount <= cap.units }
    invariant every at, amount in left { amount == left_at(sale, visit, position, at) }
    invariant discount == discount_at(sale, visit, position)
    invariant delivery == delivery_at(sale, visit, position)
    invariant lists_gifts(sale, visit, position, savings) and are_earned(sale, visit, savings)

    proof if rules.off_items(sale, visit, position) == 0 {
      rules.leaves_lines_alone(sale, visit, position)
    }

    proof conditions_agree(sale, cart, off, position, savings)
    proof unfold gift(sale, visit, position)

    if not promotion.is_offered_to(cart) { continue }
    if not cart.lines.any(line => promotion.covers(sale.items[line.item])) { continue }
    if off.has(position) { continue }
    if savings.any(saving => promotion.excludes(sale.promotions[saving.promotion])) { continue }

    covered = covered_amounts(sale, cart, promotion, left)
    spend = covered.sum()
    proof sums_to_spend(sale, visit, position, covered, covered.size)
    if spend < promotion.min_spend.units { continue }

    var amount = promotion_worth(promotion, spend, delivery)
    if promotion.benefit is not :free_delivery and sale.cart_cap is some(cap) {
      amount = min(amount, cap.units - discount)
    }

    prove amount == gift(sale, visit, position)

    // A promotion that gives nothing hasn't applied, so it excludes no other.
    if amount == 0 { continue }

    if promotion.benefit is :free_delivery {
      delivery -= amount
    } else {
      subtract(edit left, share_out(amount, covered))
      prove every at, rest in left { rest == left_at(sale, visit, position + 1, at) } by {
        rules.takes_its_share(sale, visit, position, at)
        sums_to_spend(sale, visit, position, covered, at)
        sums_to_spend(sale, visit, position, covered, at + 1)
      }

      discount += amount
    }

    savings.push(Saving { promotion: position, amount: Rupees.units(amount) })
  }

  Receipt {
    subtotal: Rupees.units(listed.subtotal),
    discount: Rupees.units(discount),
    item_discounts: differences(listed.lines, left),
    delivery: Rupees.units(delivery),
    total: Rupees.units(listed.subtotal - discount + delivery),
    cost: Rupees.units(listed.cost),
    savings,
  }
}

// A cart before any promotion.
data Listed { lines: List<Paise>, subtotal: Paise, delivery: Paise, cost: Paise }

fn list_prices(sale: Sale, cart: Cart) -> Listed fails CartProblem {
  spec visit = alone(cart)
  claim succeeds == can_price(sale, visit)
  claim if fails problem { problem.is_true_of(sale, visit) }
  claim if succeeds { result.lines.size == cart.lines.size }
  claim if succeeds {
    every at, line in cart.lines { result.lines[at] == line_price(sale, line) }
  }

  claim if succeeds { result.subtotal == result.lines.sum() }
  claim if succeeds { result.subtotal + result.delivery == full_price(sale, visit) }
  claim if succeeds {
    result.cost == full_cost(sale, visit) and result.delivery == fee(sale, visit)
  }

  is_delivered = not cart.lines.is_empty()
  delivery: Paise = if is_delivered { sale.delivery_fee.units } else { 0 }
  var cost: Paise = if is_delivered { sale.delivery_cost.units } else { 0 }
  spec postage = cost
  var lines = List<Paise>(), total = delivery
  for at, line in cart.lines {
    invariant total == delivery + visit.lines[..at].sum(each => line_price(sale, each))
    invariant cost == postage + visit.lines[..at].sum(each => rules.line_cost(sale, each))

    proof rules.adds_a_line(sale, visit, at)
    item = sale.items.get(line.item) else fail :unknown_item(line.item)
    amount = item.price.units.checked_mul(line.quantity) else fail :too_large
    outlay = item.cost.units.checked_mul(line.quantity) else fail :too_large
    total = total.checked_add(amount) else fail :too_large
    cost = cost.checked_add(outlay) else fail :too_large
    lines.push(amount)
  }

  Listed { lines, subtotal: total - delivery, delivery, cost }
}

// Returns what's left on each line that the promotion covers, and 0 for the other lines.
fn covered_amounts(sale: Sale, cart: Cart, promotion: Promotion, left: [Paise]) -> List<Paise> {
  proved require left.size == cart.lines.size and has_known_items(sale, alone(cart))
  claim result.size == left.size and result.sum() <= left.sum()
  claim every at, amount in result {
    amount == if promotion.covers(sale.items[cart.lines[at].item]) { left[at] } else { 0 }
  }

  var covered = copy left
  for at, line in cart.lines {
    if not promotion.covers(sale.items[line.item]) { covered[at] = 0 }
  }

  covered
}

// Returns what a promotion gives, when the items that it covers come to `spend`.
fn promotion_worth(promotion: Promotion, spend: Paise, delivery: Paise) -> Paise {
  uncapped = match promotion.benefit {
    :percent_off(percent) if promotion.rounds_up =>
      rounded_up_fraction_of(spend, percent.units, hundred_percent)
    :percent_off(percent) => fraction_of(spend, percent.units, hundred_percent)
    :amount_off(amount) => min(amount.units, spend)
    :free_delivery => delivery
  }

  if promotion.cap is some(cap) { min(uncapped, cap.units) } else { uncapped }
}

fn subtract(edit left: [Paise], shares: [Paise]) {
  proved require shares.size == left.size and every at, share in shares { share <= left[at] }
  claim left.sum() == (old left).sum() - shares.sum()
  claim every at, amount in left { amount == (old left)[at] - shares[at] }

  for at, share in shares { left[at] -= share }
}

fn differences(listed: [Paise], left: [Paise]) -> List<Amount> {
  proved require left.size == listed.size and every at, amount in left { amount <= listed[at] }
  claim result.size == left.size and result.sum(each => each.units) == listed.sum() - left.sum()
  claim every at, difference in result { difference.units == listed[at] - left[at] }

  var amounts = List<Amount>()
  for at, amount in left { amounts.push(Rupees.units(listed[at] - amount)) }
  amounts
}

// The claims above are written in terms of rules.stet, and of these definitions.

pub spec fn CartProblem.is_true_of(self, sale: Sale, cart: Visit) -> Bool {
  match self {
    :unknown_item(item) => item >= sale.items.size and any line in cart.lines { line.item == item }
    :too_large => max(full_price(sale, cart), full_cost(sale, cart)) > Int.max_value()
  }
}

// Every number on the receipt is the one that the rules give.
pub spec fn is_receipt_of(sale: Sale, cart: Visit, receipt: Receipt) -> Bool {
  end = sale.promotions.size
  receipt.subtotal.units == full_price(sale, cart) - fee(sale, cart)
    and receipt.discount.units == discount_at(sale, cart, end)
    and receipt.delivery.units == delivery_at(sale, cart, end)
    and receipt.total.units == total_of(sale, cart)
    and receipt.cost.units == full_cost(sale, cart)
    and lists_gifts(sale, cart, end, receipt.savings)
    and receipt.item_discounts.size == cart.lines.size
    and every at, discount in receipt.item_discounts {
      discount.units == line_price(sale, cart.lines[at]) - left_at(sale, cart, end, at)
    }
}

// The savings are of just the promotions that applied before this turn, with what each gave.
pub spec fn lists_gifts(sale: Sale, cart: Visit, turn: Int, savings: [Saving]) -> Bool {
  applied = applied_by(sale, cart, turn)
  savings.size == applied.size and every at, saving in savings {
    saving.promotion == applied[at] and saving.amount.units == gift(sale, cart, saving.promotion)
  }
}

// The shop gives nothing to a shopper who lacks the coupon or the card, or who bought less than the
// minimum spend.
spec fn are_earned(sale: Sale, cart: Visit, savings: [Saving]) -> Bool {
  every saving in savings {
    sale.promotions.get(saving.promotion) is some(promotion)
      and is_offered(sale, cart, saving.promotion)
      and promotion.min_spend.units <= full_price(sale, cart) - fee(sale, cart)
  }
}

// All that SPEC.md asks of a receipt, and the caps.
pub spec fn is_sound(sale: Sale, cart: Visit, receipt: Receipt) -> Bool {
  adds_up(sale, cart, receipt)
    and is_never_negative(sale, cart, receipt)
    and keeps_exclusions(sale, receipt.savings)
    and keeps_caps(sale, receipt.savings)
    and are_earned(sale, cart, receipt.savings)
    and if sale.cart_cap is some(cap) { receipt.discount <= cap }
}

spec fn adds_up(sale: Sale, cart: Visit, receipt: Receipt) -> Bool {
  saved = receipt.savings.sum(saving => saving.amount.units)
  receipt.total.units == full_price(sale, cart) - saved
    and receipt.total.units
      == receipt.subtotal.units - receipt.discount.units + receipt.delivery.units
    and receipt.item_discounts.sum(each => each.units) == receipt.discount.units
    and receipt.cost.units == full_cost(sale, cart)
}

spec fn is_never_negative(sale: Sale, cart: Visit, receipt: Receipt) -> Bool {
  receipt.total >= 0
    and receipt.item_discounts.size == cart.lines.size
    and every at, line in cart.lines {
      0 <= receipt.item_discounts[at].units <= line_price(sale, line)
    }
}

spec fn keeps_exclusions(sale: Sale, savings: [Saving]) -> Bool {
  (every saving in savings { saving.promotion < sale.promotions.size })
    and every later in 0..savings.size {
      every earlier in 0..later {
        every group in sale.promotions[savings[later].promotion].exclusive_groups {
          not sale.promotions[savings[earlier].promotion].exclusive_groups.has(group)
        }
      }
    }
}

// Each promotion applies at most once, and gives no more than its cap.
spec fn keeps_caps(sale: Sale, savings: [Saving]) -> Bool {
  (every at in 1..savings.size { savings[at - 1].promotion < savings[at].promotion })
    and every saving in savings {
      saving.promotion < sale.promotions.size
        and if sale.promotions[saving.promotion].cap is some(cap) { saving.amount <= cap }
    }
}
