// Takes a block of carts through the promotions side by side, one in each vector lane.
//
// At each step, every lane tries the next promotion that's open to its own cart. So a block takes
// about as many steps as a cart has promotions, however many the sale has.
//
// A lane only gets a cart whose full price is within lane_limit, and amounts only shrink from
// there. So the sums and differences of rows never wrap, and use +% and -% to go without guards.

import masks

import ./pages { Page, look_up, page_size }
import ./plan { Plan, for_lanes }
import ./pricing { hundred_percent }
import ./rows { Fraction, Row, lane_count, lane_limit, zeros }
import ./sale { Cart, Sale }

pub type Lane = Int where 0 <= it < lane_count

// One line of each cart: what's left to pay on it, its category, and the promotions on the current
// page that cover it. A shorter cart has zeros after its last line.
data Lines { left: Row = zeros, category: Row = zeros, covering: Row = zeros }

// What the lanes have given for one promotion. The number of carts is in the high bits, and the
// paise are in the low ones. Lanes take turns among the sums, so that one needn't wait for another.
type Given = [u64; 4]

const paise_bits = 47

// The most carts that a block can price before `Given` could overflow.
pub const most_carts = 1 << 16

pub type Block {
  lines: List<Lines> = [],
  line_count: Row = zeros,
  delivery: Row = zeros,

  // The numbers of each cart's coupons and its card, or 0.
  coupons: List<Row> = [],
  card: Row = zeros,

  // For each page, the promotions that each cart is excluded from, and those that it has got.
  excluded: List<Row>,
  applied: List<Row>,

  pub readonly full_price: Row = zeros,
  pub readonly total: Row = zeros,
  pub readonly cost: Row = zeros,

  given: List<[Given; page_size]>,
}

pub fn Block.new(plan: Plan) -> Block {
  Block {
    excluded: List.filled(2 * plan.words, zeros),
    applied: List.filled(2 * plan.words, zeros),
    given: List.filled(plan.pages.size, [[u64(0); 4]; page_size]),
  }
}

// Returns a word of the set of promotions that a lane's cart got.
pub inline fn Block.applied_to(self, lane: Lane, word: Size) -> u64 {
  u64(@applied[2 * word][lane]) | (u64(@applied[2 * word + 1][lane]) << page_size)
}

// Returns how many of all the carts so far got a promotion, and what it gave them in paise.
pub fn Block.given_by(self, position: Size) -> (Size, Int) {
  sums = @given[position / page_size][position % page_size]
  (Size(sums.sum(sum => sum >> paise_bits)), Int(sums.sum(sum => sum % (1 << paise_bits))))
}

// Puts the carts at these places in the lanes. The first has to be the longest. It returns a bit
// for each lane that was left empty, because its cart is too large or has an unknown item.
pub simd fn Block.load(edit self, sale: Sale, plan: Plan, carts: [Cart], places: [u16]) -> u32 {
  require 1 <= places.size <= lane_count

  @lines.clear()
  @lines.grow_to(carts[places[0]].lines.size, Lines {})
  (@line_count, @full_price, @cost) = (zeros, zeros, zeros)

  fee = Int(for_lanes(sale.delivery_fee.units))
  postage = Int(for_lanes(sale.delivery_cost.units))
  var refused: u32 = 0, with_card: u32 = 0, coupon_counts = [0; lane_count]
  for lane, place in places {
    cart = carts[place]
    with_card |= u32(cart.card is not none) << lane
    coupon_counts[lane] = cart.coupons.size
    if cart.lines.is_empty() { continue }

    if load_lines(edit @lines, lane, plan, cart, fee, postage) is some((full_price, cost)) {
      @line_count[lane] = u32(cart.lines.size)
      (@full_price[lane], @cost[lane]) = (full_price, cost)
    } else {
      refused |= u32(1) << lane
    }
  }

  for lane in 0..lane_count {
    @delivery[lane] = if @line_count[lane] != 0 { u32(fee) } else { 0 }
  }

  @load_cards(plan, carts, places, with_card)
  @load_coupons(plan, carts, places, coupon_counts)
  refused
}

// Returns the cart's full price and its cost, if both fit in a lane.
inline fn load_lines(
  edit lines: [Lines],
  lane: Lane,
  plan: Plan,
  cart: Cart,
  fee: Int,
  postage: Int,
) -> (u32, u32)? {
  require cart.lines.size <= lines.size

  var full_price = fee, cost = postage
  for at, line in cart.lines {
    goods = try plan.goods.get(line.item)
    if line.quantity > lane_limit { return none }

    amount = Int(goods.price) * line.quantity
    full_price += amount
    cost += Int(goods.cost) * line.quantity
    if full_price > lane_limit or cost > lane_limit { return none }

    lines[at].left[lane] = u32(amount)
    lines[at].category[lane] = goods.category
  }

  (u32(full_price), u32(cost))
}

// This and load_coupons go through a mask, since a test for each cart would be hard to predict.
inline fn Block.load_cards(edit self, plan: Plan, carts: [Cart], places: [u16], with_card: u32) {
  @card = zeros
  var rest = with_card
  while rest != 0 {
    lane = rest.trailing_zeros()
    rest &= rest - 1
    if carts[places[lane]].card is some(card) { @card[lane] = plan.cards.names.number_of(card) }
  }
}

inline fn Block.load_coupons(
  edit self,
  plan: Plan,
  carts: [Cart],
  places: [u16],
  counts: [Int; lane_count],
) {
  @coupons.clear()
  for at in 0..(counts.max() else 0) {
    var rest = masks.bitmask_x32(lane => counts[lane] > at)
    @coupons.push(zeros)
    edit numbers = @coupons[at]
    while rest != 0 {
      lane = rest.trailing_zeros()
      rest &= rest - 1
      numbers[lane] = plan.coupons.names.number_of(carts[places[lane]].coupons[at])
    }
  }
}

// Applies the promotions to every lane.
pub simd fn Block.run(edit self, plan: Plan) {
  @excluded.fill(zeros)
  var delivery = copy @delivery, total = @full_price, room = [for_lanes(plan.cart_cap); lane_count]
  for number, page in plan.pages {
    var open = @open_on(page, number), applied = zeros
    while is_any_set(open) {
      var bit = zeros, place = zeros
      for lane in 0..lane_count {
        bit[lane] = open[lane] & (0 -% open[lane])
        place[lane] = u32(open[lane].trailing_zeros()) & 31
        open[lane] ^= bit[lane]
      }

      spend = covered_spend(@lines, bit)
      amount = worth(page, place, bit, spend, delivery, room)
      var discount = zeros
      for lane in 0..lane_count {
        discount[lane] = if (bit[lane] & page.free_deliveries) == 0 { amount[lane] } else { 0 }
        delivery[lane] = delivery[lane] -% (amount[lane] -% discount[lane])
        room[lane] = room[lane] -% discount[lane]
        total[lane] = total[lane] -% amount[lane]
        applied[lane] |= if amount[lane] != 0 { bit[lane] } else { 0 }
      }

      if is_any_set(discount) { share_out(edit @lines, bit, discount, spend) }
      for rivals in page.rivals {
        exclude(edit @excluded[rivals.page], amount, look_up(rivals.sets, place))
      }

      for lane in 0..lane_count {
        pointless = if delivery[lane] == 0 { page.free_deliveries } else { 0 }
        open[lane] &= ~(@excluded[number][lane] | pointless)
      }

      record(edit @given[number], place, amount)
    }

    @applied[number] = applied
  }

  @total = total
}

// Works out which of a page's promotions cover each line, and returns those that each cart has an
// item, the coupon and the card for.
inline fn Block.open_on(edit self, page: Page, number: Size) -> Row {
  var covered = zeros, at: u32 = 0
  for edit line in @lines {
    covering = page.categories.sets_for(line.category)
    for lane in 0..lane_count {
      line.covering[lane] = if at < @line_count[lane] { covering[lane] } else { 0 }
      covered[lane] |= line.covering[lane]
    }

    at += 1
  }

  var open = page.coupons.sets_for(zeros)
  for coupon in @coupons {
    sets = page.coupons.sets_for(coupon)
    for lane in 0..lane_count { open[lane] |= sets[lane] }
  }

  by_card = page.cards.sets_for(@card)
  for lane in 0..lane_count {
    open[lane] &= covered[lane] & by_card[lane] & ~@excluded[number][lane]
  }

  open
}

inline fn is_any_set(row: Row) -> Bool {
  var bits: u32 = 0
  for lane in 0..lane_count { bits |= row[lane] }
  bits != 0
}

inline fn covered_spend(lines: [Lines], bit: Row) -> Row {
  var spend = zeros
  for line in lines { add_if_covered(edit spend, line, bit) }
  spend
}

inline fn add_if_covered(edit sum: Row, line: Lines, bit: Row) {
  for lane in 0..lane_count {
    sum[lane] =
      sum[lane] +% (if (line.covering[lane] & bit[lane]) != 0 { line.left[lane] } else { 0 })
  }
}

// Returns what each lane's promotion gives to its cart. `room` is what's left of the cart's cap. A
// lane that has no promotion left has no bit and no spend, so it gets nothing.
inline fn worth(page: Page, place: Row, bit: Row, spend: Row, delivery: Row, room: Row) -> Row {
  rate = look_up(page.rate, place)
  ratio = look_up(page.ratio, place)
  cap = look_up(page.cap, place)
  min_spend = look_up(page.min_spend, place)

  var amount = zeros
  for lane in 0..lane_count {
    fraction = Fraction { part: rate[lane], whole: hundred_percent, ratio: ratio[lane] }
    off_items = min(fraction.of(spend[lane]), room[lane])
    uncapped = if (bit[lane] & page.free_deliveries) == 0 { off_items } else { delivery[lane] }
    amount[lane] = if spend[lane] >= min_spend[lane] { min(uncapped, cap[lane]) } else { 0 }
  }

  amount
}

// Takes a discount off the covered lines, by rounding its running total as shares.share_out does.
inline fn share_out(edit lines: [Lines], bit: Row, discount: Row, spend: Row) {
  var given = zeros
  if lines.size > 1 {
    var whole = zeros, ratio = zeros, so_far = zeros
    for lane in 0..lane_count {
      fraction = Fraction(discount[lane], spend[lane])
      (whole[lane], ratio[lane]) = (fraction.whole, fraction.ratio)
    }

    for edit line in lines[..lines.size - 1] {
      add_if_covered(edit so_far, line, bit)
      for lane in 0..lane_count {
        fraction = Fraction { part: discount[lane], whole: whole[lane], ratio: ratio[lane] }
        due = fraction.of(so_far[lane])
        line.left[lane] = line.left[lane] -% (due -% given[lane])
        given[lane] = due
      }
    }
  }

  // By the last line, the whole discount is due.
  edit last = lines[lines.size - 1].left
  for lane in 0..lane_count { last[lane] = last[lane] -% (discount[lane] -% given[lane]) }
}

// Excludes each cart that got something from its promotion's rivals.
inline fn exclude(edit excluded: Row, amount: Row, rivals: Row) {
  for lane in 0..lane_count {
    excluded[lane] |= if amount[lane] != 0 { rivals[lane] } else { 0 }
  }
}

inline fn record(edit given: [Given; page_size], place: Row, amount: Row) {
  var entries = [u64(0); lane_count]
  for lane in 0..lane_count {
    entries[lane] = u64(amount[lane]) | (u64(min(amount[lane], 1)) << paise_bits)
  }

  for lane in 0..lane_count {
    edit sum = given[Int(place[lane] & 31)][lane % 4]
    sum = sum +% entries[lane]
  }
}
