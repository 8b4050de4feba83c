// Prices one cart at a time from a plan, for the work that doesn't suit the lanes.
//
// It gives the answers of pricing.price. But it only tries the promotions that are open to the
// cart, and it keeps its lists from one cart to the next.

part proofs/till

import ./plan { Plan, are_goods_of, are_offers_to, are_rivals_of }
import ./pricing { CartProblem, Receipt, Saving, hundred_percent, is_receipt_of, lists_gifts }
import ./rules {
  Visit, alone, can_price, covers_a_line, covers_line, delivery_at, discount_at, fee, full_cost,
  full_price, gift, is_allowed, is_open, is_queued_right, is_worst_line, left_at, line_price,
  lost_on_line, portion, shared_among, spend_on,
}
import ./sale { Cart, Line, Rupees, Sale }
import ./sets { set_has, table_has, word_bits }
import ./shares { Paise, rounded_up_fraction_of }

// A line's list price, what's left to pay on it, and one word of the promotions that cover it.
data Rung { listed: Paise, left: Int, category: u32, covering: u64 = 0 }

pub type Till {
  lines: List<Rung> = [],
  open: List<u64>,

  // These describe the last cart that was priced.
  subtotal: Paise = 0,
  discount: Int = 0,
  delivery: Int = 0,
  pub readonly cost: Paise = 0,
  pub readonly savings: List<Saving> = [],
  pub readonly applied: List<u64>,
}

pub fn Till.new(plan: Plan) -> Till {
  claim result.fits(plan)

  Till { open: List.filled(plan.words, u64(0)), applied: List.filled(plan.words, u64(0)) }
}

pub fn Till.total(self) -> Int { @subtotal - @discount + @delivery }

pub fn Till.saved(self) -> Int {
  claim every sale: Sale {
    every cart: Visit {
      if @has_priced(sale, cart) { result == rules.saved_on(sale, cart) }
    }
  } by {
    pricing.savings_add_up(sale, cart, sale.promotions.size, @savings, 0)
  }

  @savings.sum(saving => saving.amount.units)
}

pub fn Till.given_by(self, position: Size) -> Int {
  proved require pricing.given_in(@savings, position) <= Int.max_value()
  claim result == pricing.given_in(@savings, position)
  claim never panics

  @savings.sum(saving => if saving.promotion == position { saving.amount.units } else { 0 })
}

pub fn Till.receipt(self) -> Receipt {
  claim every sale: Sale {
    every cart: Visit {
      if @has_priced(sale, cart) { is_receipt_of(sale, cart, result) }
    }
  }

  Receipt {
    subtotal: Rupees.units(@subtotal),
    discount: Rupees.units(@discount),
    item_discounts: @lines.map(line => Rupees.units(line.listed - line.left)),
    delivery: Rupees.units(@delivery),
    total: Rupees.units(@total()),
    cost: Rupees.units(@cost),
    savings: @savings,
  }
}

// Returns the first of the lines that were paid for furthest below their cost, if any was below it.
pub fn Till.worst_line(
  self,
  sale: Sale,
  plan: Plan,
  lines: [Line],
  cart: ProofOnly<Visit>,
) -> Size? {
  proved require are_goods_of(sale, plan.goods) and lines == cart.lines and @has_priced(sale, cart)
  claim every at in 0..lines.size { is_worst_line(sale, cart, at) == (result == at) }

  var worst: Size? = none, most = 0
  for at, line in lines {
    invariant every done in 0..at { lost_on_line(sale, cart, done) <= most }
    invariant if worst is some(found) {
      found < at
        and 0 < most == lost_on_line(sale, cart, found)
        and every earlier in 0..found { lost_on_line(sale, cart, earlier) < most }
    } else {
      most == 0
    }

    goods = plan.goods[line.item]
    unit_cost = if goods.is_exact() { Int(goods.cost) } else { sale.items[line.item].cost.units }
    lost = unit_cost * line.quantity - @lines[at].left
    if lost > most { (worst, most) = (at, lost) }
  }

  worst
}

pub fn Till.price(edit self, sale: Sale, plan: Plan, cart: Cart) fails CartProblem {
  spec visit = alone(cart)
  proved require plan.is_for(sale) and @fits(plan)
  claim @fits(plan) and succeeds == can_price(sale, visit)
  claim if fails problem { problem.is_true_of(sale, visit) }
  claim if succeeds { @has_priced(sale, visit) }
  claim never panics

  plan.find_offers(cart, edit @open)
  @ring_up(sale, plan, cart.lines, proof_only(visit))
  @apply_open(sale, plan, proof_only(visit))
}

// Prices a cart from its lines, and the promotions that it has the coupons and the card for.
pub fn Till.price_lines(
  edit self,
  sale: Sale,
  plan: Plan,
  lines: [Line],
  offers: [u64],
  cart: ProofOnly<Visit>,
) fails CartProblem {
  proved require plan.is_for(sale) and @fits(plan) and offers.size == plan.words
  proved require lines == cart.lines and are_offers_to(sale, cart, offers)
  claim @fits(plan) and succeeds == can_price(sale, cart)
  claim if fails problem { problem.is_true_of(sale, cart) }
  claim if succeeds { @has_priced(sale, cart) }
  claim never panics

  for word, edit open in @open { open = offers[word] }
  @ring_up(sale, plan, lines, cart)
  @apply_open(sale, plan, cart)
}

inline fn Till.ring_up(edit self, sale: Sale, plan: Plan, lines: [Line], cart: ProofOnly<Visit>)
    fails CartProblem {
  proved require are_goods_of(sale, plan.goods) and lines == cart.lines
  claim succeeds == can_price(sale, cart)
  claim if fails problem { problem.is_true_of(sale, cart) }
  claim if succeeds { @has_rung_up(sale, plan, cart) and @is_at(sale, cart, 0) }

  delivery: Paise = if lines.is_empty() { 0 } else { sale.delivery_fee.units }
  postage: Paise = if lines.is_empty() { 0 } else { sale.delivery_cost.units }
  var total = delivery, cost = postage
  @lines.clear()
  for at, line in lines {
    invariant total == delivery + lines[..at].sum(each => line_price(sale, each))
    invariant cost == postage + lines[..at].sum(each => rules.line_cost(sale, each))
    invariant @lines.size == at and every done, rung in @lines {
      rung.is_for(sale, plan, lines[done]) and rung.left == rung.listed
    }

    proof rules.adds_a_line(sale, cart, at)
    goods = plan.goods.get(line.item) else fail :unknown_item(line.item)
    (price, unit_cost) = if goods.is_exact() {
      (Int(goods.price), Int(goods.cost))
    } else {
      (sale.items[line.item].price.units, sale.items[line.item].cost.units)
    }

    prove price * line.quantity == line_price(sale, line)
      and unit_cost * line.quantity == rules.line_cost(sale, line)
    amount = price.checked_mul(line.quantity) else fail :too_large
    outlay = unit_cost.checked_mul(line.quantity) else fail :too_large
    total = total.checked_add(amount) else fail :too_large
    cost = cost.checked_add(outlay) else fail :too_large
    @lines.push(Rung { listed: amount, left: amount, category: goods.category })
  }

  (@subtotal, @discount, @delivery, @cost) = (total - delivery, 0, delivery, cost)
}

inline fn Till.apply_open(edit self, sale: Sale, plan: Plan, cart: ProofOnly<Visit>) {
  proved require @is_pricing(sale, plan, cart)
    and @is_at(sale, cart, 0)
    and are_offers_to(sale, cart, @open)
  claim @fits(plan) and @has_priced(sale, cart)

  @savings.clear()
  for word in 0..plan.words {
    // The words so far have just the promotions that gave something.
    invariant every position in 0..word * word_bits {
      set_has(@applied, position) == (gift(sale, cart, position) > 0)
    }

    applied = @apply_word(sale, plan, word, cart)
    @applied[word] = applied
  }

  proof rules.ends_with_the_sale(sale, cart, plan.words * word_bits)
}

// Tries the open promotions in one word, and returns those that applied.
inline fn Till.apply_word(
  edit self,
  sale: Sale,
  plan: Plan,
  word: Size,
  cart: ProofOnly<Visit>,
) -> u64 {
  spec first = word * word_bits
  proved require word < plan.words
    and @is_pricing(sale, plan, cart)
    and @has_reached(sale, cart, word, first)
  claim @is_pricing(sale, plan, cart) and @has_reached(sale, cart, word, first + word_bits)
  claim every place in 0..word_bits {
    has_bit(result, place) == (gift(sale, cart, first + place) > 0)
  }

  claim never panics

  covered = @find_covering(sale, plan, word, cart)
  var to_try = @open[word] & covered, applied: u64 = 0
  spec var turn = first
  prove every place in 0..word_bits {
    is_queued_right(sale, cart, turn, first + place, has_bit(to_try, place))
  } by {
    prove set_has(@open, first + place) == has_bit(@open[word], place)
    rules.closed_gives_nothing(sale, cart, turn, first + place)
  }

  while to_try != 0 {
    invariant first <= turn <= first + word_bits and @is_pricing(sale, plan, cart)
    invariant @has_reached(sale, cart, word, turn) and @has_covering(sale, cart, word)
    invariant every place in 0..word_bits {
      is_queued_right(sale, cart, turn, first + place, has_bit(to_try, place))
    }

    invariant every place in 0..word_bits {
      has_bit(applied, place) == (first + place < turn and gift(sale, cart, first + place) > 0)
    }

    decreases first + word_bits - turn

    position = word * word_bits + to_try.trailing_zeros()
    bit = to_try & ~(to_try - 1)
    proof sets.lowest_bit(to_try, to_try.trailing_zeros())
    proof passes_over(sale, cart, first, turn, to_try, position)
    prove @has_reached(sale, cart, word, position)
    spec queued = to_try
    to_try ^= bit
    prove every place in 0..word_bits {
      has_bit(to_try, place) == (has_bit(queued, place) and first + place > position)
    }

    amount = @apply(sale, plan, position, bit, cart)
    spec turn = position + 1
    proof rules.excludes_its_rivals(sale, cart, position)
    if amount == 0 { continue }

    proof set_bit_if(applied, position - first, true)
    applied |= bit
    @savings.push(Saving { promotion: position, amount: Rupees.units(amount) })
    exclude_rivals(edit @open, plan, word, position)
    proof unfold are_rivals_of(sale, plan.words, plan.rivals)
    prove @has_reached(sale, cart, word, turn)
    to_try &= @open[word]
    prove every place in 0..word_bits {
      is_queued_right(sale, cart, turn, first + place, has_bit(to_try, place))
    } by {
      prove set_has(@open, first + place) == has_bit(@open[word], place)
      rules.closed_gives_nothing(sale, cart, turn, first + place)
    }
  }

  proof passes_over(sale, cart, first, turn, to_try, first + word_bits)
  applied
}

// Notes which of a word's promotions cover each line, and returns those that cover any.
inline fn Till.find_covering(
  edit self,
  sale: Sale,
  plan: Plan,
  word: Size,
  cart: ProofOnly<Visit>,
) -> u64 {
  proved require word < plan.words and @is_pricing(sale, plan, cart)
  claim @lines.size == old @lines.size
    and every at, line in @lines { line == Rung { ..(old @lines)[at], covering: line.covering } }
  claim @has_covering(sale, cart, word)
  claim every place in 0..word_bits {
    has_bit(result, place) == covers_a_line(sale, cart, word * word_bits + place)
  }

  var covered: u64 = 0
  for at, edit line in @lines {
    line.covering = plan.categories.sets[line.category * plan.words + word]
    proof looks_up_covering(sale, plan, cart, word, at)
    prove is_covering(sale, cart, word, at, line.covering)
    covered |= line.covering
  }

  covered
}

inline fn exclude_rivals(edit open: [u64], plan: Plan, word: Size, position: Size) {
  proved require open.size == plan.words and (position + 1) * plan.words <= plan.rivals.size
  claim every other in word * word_bits..plan.words * word_bits {
    set_has(open, other)
      == (set_has(old open, other) and not table_has(plan.rivals, plan.words, position, other))
  }

  claim never panics

  for later in word..plan.words { open[later] &= ~plan.rivals[position * plan.words + later] }
}

// Applies one promotion, and returns what it gave.
inline fn Till.apply(
  edit self,
  sale: Sale,
  plan: Plan,
  position: Size,
  bit: u64,
  cart: ProofOnly<Visit>,
) -> Int {
  proved require @is_pricing(sale, plan, cart) and @is_at(sale, cart, position)
  proved require is_open(sale, cart, position, position)
    and marks_covered(sale, cart, position, @lines, bit)
  claim @is_pricing(sale, plan, cart) and @is_at(sale, cart, position + 1)
  claim every at, line in @lines { line.covering == (old @lines)[at].covering }
  claim result == gift(sale, cart, position) and result >= 0
  claim never panics

  proof {
    plan.gives_the_gift(sale, cart, position)
    rules.gift_is_in_bounds(sale, cart, position)
    rules.stays_in_bounds(sale, cart, position)
    rules.stays_in_bounds(sale, cart, position + 1)
    if rules.off_items(sale, cart, position) == 0 { rules.leaves_lines_alone(sale, cart, position) }
  }

  rule = plan.rules[position]
  var spend = 0
  for at, line in @lines {
    invariant spend == spend_on(sale, cart, position, at)

    proof rules.spend_is_part(sale, cart, position, at + 1, @lines.size)
    spend += line.covered(bit)
  }

  if spend < rule.min_spend { return 0 }

  if rule.is_delivery {
    waived = min(@delivery, rule.cap)
    @delivery -= waived
    return waived
  }

  worth = if rule.rounds_up {
    rounded_up_fraction_of(spend, rule.rate, hundred_percent)
  } else {
    part_of(spend, rule.rate, hundred_percent)
  }

  amount = min(min(worth, rule.cap), plan.cart_cap - @discount)
  prove amount == rules.off_items(sale, cart, position)
  if amount == 0 { return 0 }

  @discount += amount
  var so_far = 0, given = 0
  for at, edit line in @lines {
    invariant so_far == spend_on(sale, cart, position, at)
      and so_far >= 0
      and given == shared_among(sale, cart, position, at)
    invariant every other, rung in @lines {
      rung == Rung { ..(old @lines)[other], left: rung.left }
        and rung.left
          == left_at(sale, cart, if other < at { position + 1 } else { position }, other)
    }

    proof rules.takes_its_share(sale, cart, position, at)
    proof rules.spend_is_part(sale, cart, position, at + 1, @lines.size)
    so_far += line.covered(bit)
    due = part_of(so_far, amount, spend)
    line.left -= due - given
    given = due
  }

  amount
}

inline fn Rung.covered(self, bit: u64) -> Int { @left * Int((@covering & bit) != 0) }

// Returns amount * part / whole, rounded down, where part <= whole.
inline fn part_of(amount: Int, part: Int, whole: Int) -> Int {
  proved require amount >= 0 and 0 <= part <= whole and whole > 0
  claim if whole > 0 { result == portion(amount, part, whole) }
  claim never panics

  if amount.checked_mul(part) is some(product) { return product / whole }
  Int(i128(amount) * part / whole)
}
