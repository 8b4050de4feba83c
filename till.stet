// Prices one cart at a time from a plan, for the work that doesn't suit the lanes.
//
// It gives the answers of pricing.price. But it only tries the promotions that are open to the
// cart, and it keeps its lists from one cart to the next.

import ./plan { Plan }
import ./pricing { CartProblem, Receipt, Saving, hundred_percent }
import ./sale { Cart, Line, Rupees, Sale }
import ./sets { word_bits }
import ./shares { Paise }

// A line's list price, what's left to pay on it, and one word of the promotions that cover it.
data Rung { listed: Paise, left: Int, category: u32, covering: u64 = 0 }

pub type Till {
  lines: List<Rung> = [],
  open: List<u64>,

  // These describe the last cart that was priced.
  subtotal: Paise = 0,
  discount: Int = 0,
  delivery: Int = 0,
  pub readonly cost: Paise = 0,
  pub readonly savings: List<Saving> = [],
  pub readonly applied: List<u64>,
}

pub fn Till.new(plan: Plan) -> Till {
  Till { open: List.filled(plan.words, u64(0)), applied: List.filled(plan.words, u64(0)) }
}

pub fn Till.total(self) -> Int { @subtotal - @discount + @delivery }

pub fn Till.given_by(self, position: Size) -> Int {
  @savings.sum(saving => if saving.promotion == position { saving.amount.units } else { 0 })
}

pub fn Till.receipt(self) -> Receipt {
  Receipt {
    subtotal: Rupees.units(@subtotal),
    discount: Rupees.units(@discount),
    item_discounts: @lines.map(line => Rupees.units(line.listed - line.left)),
    delivery: Rupees.units(@delivery),
    total: Rupees.units(@total()),
    cost: Rupees.units(@cost),
    savings: @savings,
  }
}

pub fn Till.price(edit self, sale: Sale, plan: Plan, cart: Cart) fails CartProblem {
  plan.find_offers(cart, edit @open)
  @ring_up(sale, plan, cart.lines)
  @apply_open(plan)
}

// Prices these lines for a cart that has the coupons and the card for the promotions in `offers`.
pub fn Till.price_lines(edit self, sale: Sale, plan: Plan, lines: [Line], offers: [u64])
    fails CartProblem {
  for word, edit open in @open { open = offers[word] }
  @ring_up(sale, plan, lines)
  @apply_open(plan)
}

inline fn Till.ring_up(edit self, sale: Sale, plan: Plan, lines: [Line]) fails CartProblem {
  delivery: Paise = if lines.is_empty() { 0 } else { sale.delivery_fee.units }
  var total = delivery, cost: Paise = if lines.is_empty() { 0 } else { sale.delivery_cost.units }
  @lines.clear()
  for line in lines {
    goods = plan.goods.get(line.item) else fail :unknown_item(line.item)
    (price, unit_cost) = if goods.is_exact() {
      (Int(goods.price), Int(goods.cost))
    } else {
      (sale.items[line.item].price.units, sale.items[line.item].cost.units)
    }

    amount = price.checked_mul(line.quantity) else fail :too_large
    outlay = unit_cost.checked_mul(line.quantity) else fail :too_large
    total = total.checked_add(amount) else fail :too_large
    cost = cost.checked_add(outlay) else fail :too_large
    @lines.push(Rung { listed: amount, left: amount, category: goods.category })
  }

  (@subtotal, @discount, @delivery, @cost) = (total - delivery, 0, delivery, cost)
}

inline fn Till.apply_open(edit self, plan: Plan) {
  @savings.clear()
  for word in 0..plan.words {
    var covered: u64 = 0
    for edit line in @lines {
      line.covering = plan.categories.sets[line.category * plan.words + word]
      covered |= line.covering
    }

    @applied[word] = 0
    var to_try = @open[word] & covered
    while to_try != 0 {
      position = word * word_bits + to_try.trailing_zeros()
      bit = to_try & ~(to_try - 1)
      to_try ^= bit

      amount = @apply(plan, position, bit)
      if amount == 0 { continue }

      @applied[word] |= bit
      @savings.push(Saving { promotion: position, amount: Rupees.units(amount) })
      for later in word..plan.words { @open[later] &= ~plan.rivals[position * plan.words + later] }
      to_try &= @open[word]
    }
  }
}

// Applies one promotion, and returns what it gave.
inline fn Till.apply(edit self, plan: Plan, position: Size, bit: u64) -> Int {
  rule = plan.rules[position]
  var spend = 0
  for line in @lines { spend += line.covered(bit) }
  if spend < rule.min_spend { return 0 }

  if rule.is_delivery {
    waived = min(@delivery, rule.cap)
    @delivery -= waived
    return waived
  }

  worth = part_of(spend, rule.rate, hundred_percent)
  amount = min(min(worth, rule.cap), plan.cart_cap - @discount)
  if amount == 0 { return 0 }

  @discount += amount
  var so_far = 0, given = 0
  for edit line in @lines {
    so_far += line.covered(bit)
    due = part_of(so_far, amount, spend)
    line.left -= due - given
    given = due
  }

  amount
}

inline fn Rung.covered(self, bit: u64) -> Int { @left * Int((@covering & bit) != 0) }

// Returns amount * part / whole, rounded down, where part <= whole.
inline fn part_of(amount: Int, part: Int, whole: Int) -> Int {
  if amount.checked_mul(part) is some(product) { return product / whole }
  Int(i128(amount) * part / whole)
}
