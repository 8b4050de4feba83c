// Takes a block of carts through the promotions side by side, one in each vector lane.
//
// A lane only gets a cart whose full price is within lane_limit, and amounts only shrink from
// there. So the sums and differences of rows never wrap, and use +% and -% to go without guards.

import ./plan { Plan, Rule, word_bits }
import ./rows { Fraction, Row, lane_count, lane_limit, zeros }
import ./sale { Cart, Sale }

pub type Lane = Int where 0 <= it < lane_count

pub type Block {
  // What's left to pay on each line. A shorter cart has zeros after its last line.
  left: List<Row> = [],
  delivery: Row = zeros,

  // The promotions that cover each line. The first words of all the lines come first.
  covering: List<Row> = [],

  // The promotions that each cart could still get, and those that it has got.
  open: List<Row> = [],
  pub readonly applied: List<Row> = [],

  pub readonly full_price: Row = zeros,
  pub readonly total: Row = zeros,
  pub readonly cost: [Int; lane_count] = [0; lane_count],
}

pub fn Block.new() -> Block { Block {} }

// Empties every lane, and makes room for carts of up to `depth` lines.
pub fn Block.reset(edit self, plan: Plan, depth: Size) {
  refill(edit @left, depth)
  refill(edit @covering, depth * plan.words)
  refill(edit @open, plan.words)
  refill(edit @applied, plan.words)
}

fn refill(edit rows: List<Row>, size: Size) {
  rows.clear()
  rows.grow_to(size, zeros)
}

// Puts a cart in an empty lane. If it's too large for one, or has an unknown item, this returns
// false, and no promotion applies to the lane.
pub fn Block.load(edit self, lane: Lane, sale: Sale, plan: Plan, cart: Cart) -> Bool {
  depth = @left.size
  is_delivered = not cart.lines.is_empty()
  delivery = if is_delivered { sale.delivery_fee.units } else { 0 }
  var full_price: Int = delivery
  var cost: Int = if is_delivered { sale.delivery_cost.units } else { 0 }
  for at, line in cart.lines {
    item = sale.items.get(line.item) else return false
    amount = item.price.units.checked_mul(line.quantity) else return false
    outlay = item.cost.units.checked_mul(line.quantity) else return false
    cost = cost.checked_add(outlay) else return false
    if amount > lane_limit - full_price { return false }

    full_price += amount
    @left[at][lane] = u32(amount)
    for word in 0..plan.words {
      @covering[word * depth + at][lane] = plan.covering[line.item * plan.words + word]
    }
  }

  @delivery[lane] = u32(delivery)
  @full_price[lane] = u32(full_price)
  @cost[lane] = cost
  @open_offers(lane, plan, cart)
  true
}

// Opens the promotions that the cart has the coupon and the card for.
fn Block.open_offers(edit self, lane: Lane, plan: Plan, cart: Cart) {
  for code in cart.coupons {
    start = plan.coupons.start_of(code)
    for word, edit row in @open { row[lane] |= plan.coupons.sets[start + word] }
  }

  start = if cart.card is some(card) { plan.cards.start_of(card) } else { 0 }
  for word, edit row in @open {
    row[lane] = (row[lane] | plan.coupons.sets[word]) & plan.cards.sets[start + word]
  }
}

// Applies the promotions to every lane, and adds what each one gives to its place in `spent`.
pub simd fn Block.run(edit self, plan: Plan, edit spent: [i128]) {
  depth = @left.size
  var total = @full_price, delivery = copy @delivery, room = [plan.cart_cap; lane_count]
  for word in 0..plan.words {
    covering = @covering.chunk(word, depth)
    var to_try = close_uncovered(edit @open[word], covering)
    while to_try != 0 {
      decreases to_try

      position = word * word_bits + to_try.trailing_zeros()
      bit = to_try & ~(to_try - 1)
      to_try &= to_try - 1

      rule = plan.rules[position]
      spend = covered_spend(@left, covering, bit)
      amount = worth(rule, spend, delivery, room, @open[word], bit)
      var given: u64 = 0
      for lane in 0..lane_count { given += amount[lane] }
      if given == 0 { continue }

      if rule.effect is :whole_delivery {
        subtract(edit delivery, amount)
      } else {
        subtract(edit room, amount)
        share_out(edit @left, covering, bit, amount, spend)
      }

      subtract(edit total, amount)
      spent[position] += given
      mark(edit @applied[word], amount, bit)
      for later in word..plan.words {
        close(edit @open[later], amount, plan.rivals[position * plan.words + later])
      }
    }
  }

  @total = total
}

// Closes the promotions that cover none of a cart's lines, and returns those still open in any
// lane.
inline fn close_uncovered(edit open: Row, covering: [Row]) -> u32 {
  var covered = zeros, in_any_lane: u32 = 0
  for line in covering {
    for lane in 0..lane_count { covered[lane] |= line[lane] }
  }

  for lane in 0..lane_count { open[lane] &= covered[lane] }
  for lane in 0..lane_count { in_any_lane |= open[lane] }
  in_any_lane
}

inline fn covered_spend(left: [Row], covering: [Row], bit: u32) -> Row {
  require covering.size == left.size

  var spend = zeros
  for at in 0..left.size { add_if_covered(edit spend, left[at], covering[at], bit) }
  spend
}

inline fn add_if_covered(edit sum: Row, line: Row, covering: Row, bit: u32) {
  for lane in 0..lane_count {
    sum[lane] = sum[lane] +% (if (covering[lane] & bit) != 0 { line[lane] } else { 0 })
  }
}

// Returns what a promotion gives to each cart. `room` is what's left of the cart's cap.
inline fn worth(rule: Rule, spend: Row, delivery: Row, room: Row, open: Row, bit: u32) -> Row {
  var amount = delivery
  match rule.effect {
    :part_of_spend(fraction) => {
      for lane in 0..lane_count { amount[lane] = min(fraction.of(spend[lane]), room[lane]) }
    }
    :whole_spend => {
      for lane in 0..lane_count { amount[lane] = min(spend[lane], room[lane]) }
    }
    :whole_delivery => {}
  }

  for lane in 0..lane_count {
    qualifies = ((open[lane] & bit) != 0) & (spend[lane] >= rule.min_spend)
    amount[lane] = if qualifies { min(amount[lane], rule.cap) } else { 0 }
  }

  amount
}

// Takes a discount off the covered lines, by rounding its running total as shares.share_out does.
inline fn share_out(edit left: [Row], covering: [Row], bit: u32, discount: Row, spend: Row) {
  require covering.size == left.size

  var whole = zeros, ratio = zeros
  for lane in 0..lane_count {
    fraction = Fraction(discount[lane], spend[lane])
    (whole[lane], ratio[lane]) = (fraction.whole, fraction.ratio)
  }

  var so_far = zeros, given = zeros
  for at in 0..left.size {
    var line = left[at]
    add_if_covered(edit so_far, line, covering[at], bit)
    for lane in 0..lane_count {
      fraction = Fraction { part: discount[lane], whole: whole[lane], ratio: ratio[lane] }
      due = fraction.of(so_far[lane])
      line[lane] = line[lane] -% (due -% given[lane])
      given[lane] = due
    }

    left[at] = line
  }
}

inline fn subtract(edit row: Row, amount: Row) {
  for lane in 0..lane_count { row[lane] = row[lane] -% amount[lane] }
}

// Adds a promotion to the set of each cart that it gave something to.
inline fn mark(edit applied: Row, amount: Row, bit: u32) {
  for lane in 0..lane_count {
    applied[lane] |= if amount[lane] != 0 { bit } else { 0 }
  }
}

// Closes a promotion's rivals to each cart that it gave something to.
inline fn close(edit open: Row, amount: Row, rivals: u32) {
  for lane in 0..lane_count {
    open[lane] &= ~(if amount[lane] != 0 { rivals } else { 0 })
  }
}
