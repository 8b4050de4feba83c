// Takes a block of carts through the promotions side by side, one in each vector lane.
//
// At each step, every lane tries the next promotion that's open to its own cart. So a block takes
// about as many steps as a cart has promotions, however many the sale has.
//
// A lane only gets a cart whose full price is within lane_limit, and amounts only shrink from
// there. So the sums and differences of rows never wrap, and use +% and -% to go without guards.

import masks
import cpu/simd

import ./baskets { Basket, Baskets, Charge }
import ./batch { Usage }
import ./pages { Page, Rivals, look_up, page_size }
import ./plan { Plan, for_lanes }
import ./pricing { hundred_percent }
import ./rows { Fraction, Row, lane_count, zeros }
import ./sale { Sale }

// One line of each cart: what's left to pay on it, its category, and the promotions on the current
// page that cover it. Nothing covers a shorter cart's lane after its last line.
data Lines { left: Row = zeros, category: Row = zeros, covering: Row = zeros }

// What's left of each cart's total, its delivery fee and its cap.
data Balances { total: Row, delivery: Row, room: Row }

// The promotion that each lane is trying, as a bit and as a place on its page. A lane that has none
// left has no bit, and the place 0.
data Picks { bit: Row = zeros, place: Row = zeros }

// What the lanes have given for each of a page's promotions. The number of carts is in the high
// bits, and the paise are in the low ones. Lanes take turns among a promotion's sums, so that one
// needn't wait for another.
type Given = [u64; page_size * turns]

const turns = 8

// Both parts of a sum have room for 2^16 carts, which is more than a batch has.
const paise_bits = 47

pub type Block {
  // The number of lanes that have a cart. The others have no lines, and pay and cost nothing.
  pub readonly size: Int where 0 <= it <= lane_count = 0,

  // Each cart's place in its batch.
  pub readonly places: [u16; lane_count] = [0; lane_count],
  pub readonly line_count: Row = zeros,
  lines: List<Lines> = [],

  // For each page, the promotions that each cart is offered and isn't yet excluded from, and those
  // that it has got.
  allowed: List<Row>,
  applied: List<Row>,

  fee: u32,
  pub readonly full_price: Row = zeros,
  pub readonly total: Row = zeros,
  pub readonly cost: Row = zeros,

  given: List<Given>,
}

pub fn Block.new(sale: Sale, plan: Plan) -> Block {
  Block {
    allowed: List.filled(2 * plan.words, zeros),
    applied: List.filled(2 * plan.words, zeros),
    fee: for_lanes(sale.delivery_fee.units),
    given: List.filled(plan.pages.size, [u64(0); page_size * turns]),
  }
}

// Returns one word of the set of promotions that each cart got.
pub inline fn Block.applied_in(self, word: Size) -> [u64; lane_count] {
  (low, high) = (@applied[2 * word], @applied[2 * word + 1])
  var sets = [u64(0); lane_count]
  for lane in 0..lane_count { sets[lane] = u64(low[lane]) | (u64(high[lane]) << page_size) }
  sets
}

// Returns a promotion's usage by all of the carts that the block has priced.
pub fn Block.usage_of(self, position: Size) -> Usage {
  sums = @given[position / page_size].chunk(position % page_size, turns)
  Usage {
    carts: Size(sums.sum(sum => sum >> paise_bits)),
    spent: sums.sum(sum => sum % (1 << paise_bits)),
  }
}

// Puts some of a batch's baskets in the lanes.
pub simd fn Block.load(edit self, batch: Baskets, baskets: [Basket], words: Size) {
  require 1 <= baskets.size <= lane_count

  simd.enable_gathers()
  @size = baskets.size
  (@line_count, @full_price, @cost) = (zeros, zeros, zeros)
  var first_line = zeros
  for lane, basket in baskets {
    (@places[lane], @line_count[lane]) = (basket.place, basket.lines)
    (@full_price[lane], @cost[lane]) = (basket.full_price, basket.cost)
    first_line[lane] = basket.first_line
  }

  load_lines(edit @lines, batch.charges, first_line, @line_count)
  load_offers(edit @allowed, batch.offers, baskets, words)
}

// A shorter cart's lane gets the lines that follow its own, which nothing will cover.
inline fn load_lines(edit lines: List<Lines>, charges: [Charge], first_line: Row, line_count: Row) {
  var longest: u32 = 0, next_line = first_line
  for lane in 0..lane_count { longest = max(longest, line_count[lane]) }
  lines.truncate(longest)
  lines.grow_to(longest, Lines {})
  for edit line in lines {
    last = u32(charges.size - 1)
    for lane in 0..lane_count {
      charge = charges[min(next_line[lane], last)]
      (line.left[lane], line.category[lane]) = (charge.amount, charge.category)
    }

    for lane in 0..lane_count { next_line[lane] += 1 }
  }
}

inline fn load_offers(edit allowed: [Row], offers: [u64], baskets: [Basket], words: Size) {
  for word in 0..words {
    edit pages = allowed.chunk(word, 2)
    for lane, basket in baskets {
      offered = offers[basket.place * words + word]
      (pages[0][lane], pages[1][lane]) = (u32.wrap(offered), u32(offered >> page_size))
    }
  }
}

// Applies the promotions to every lane.
pub simd fn Block.run(edit self, plan: Plan) {
  var balances = Balances {
    total: @full_price,
    delivery: zeros,
    room: [for_lanes(plan.cart_cap); lane_count],
  }

  for lane in 0..lane_count {
    balances.delivery[lane] = if @line_count[lane] != 0 { @fee } else { 0 }
  }

  for number, page in plan.pages {
    applied = @run_page(page, number, edit balances)
    @applied[number] = applied
  }

  @total = balances.total
}

// Tries one page's promotions, and returns those that each cart got.
inline fn Block.run_page(edit self, page: Page, number: Size, edit balances: Balances) -> Row {
  var open = find_covering(edit @lines, @line_count, page), applied = zeros
  for lane in 0..lane_count { open[lane] &= @allowed[number][lane] }
  while is_any_set(open) {
    picks = first_of(open)
    amount = give(edit @lines, edit balances, page, picks)
    exclude_rivals(edit @allowed, page.rivals, picks.place, amount)
    for lane in 0..lane_count {
      pointless = if balances.delivery[lane] == 0 { page.free_deliveries } else { 0 }
      open[lane] = (open[lane] ^ picks.bit[lane]) & @allowed[number][lane] & ~pointless
      applied[lane] |= if amount[lane] != 0 { picks.bit[lane] } else { 0 }
    }

    record(edit @given[number], picks.place, amount)
  }

  applied
}

inline fn first_of(open: Row) -> Picks {
  var picks = Picks {}
  for lane in 0..lane_count {
    picks.bit[lane] = open[lane] & (0 -% open[lane])
    picks.place[lane] = u32(open[lane].trailing_zeros()) & 31
  }

  picks
}

// Applies each lane's promotion, and returns what it gave.
inline fn give(edit lines: [Lines], edit balances: Balances, page: Page, picks: Picks) -> Row {
  spend = covered_spend(lines, picks.bit)
  amount = worth(page, picks, spend, balances)
  var discount = zeros
  for lane in 0..lane_count {
    discount[lane] = if (picks.bit[lane] & page.free_deliveries) == 0 { amount[lane] } else { 0 }
    balances.delivery[lane] = balances.delivery[lane] -% (amount[lane] -% discount[lane])
    balances.room[lane] = balances.room[lane] -% discount[lane]
    balances.total[lane] = balances.total[lane] -% amount[lane]
  }

  if is_any_set(discount) { share_out(edit lines, picks.bit, discount, spend) }
  amount
}

// Notes which of a page's promotions cover each line, and returns those that cover any.
inline fn find_covering(edit lines: [Lines], line_count: Row, page: Page) -> Row {
  var covered = zeros, at: u32 = 0
  for edit line in lines {
    covering = page.categories.sets_for(line.category)
    for lane in 0..lane_count {
      line.covering[lane] = if at < line_count[lane] { covering[lane] } else { 0 }
      covered[lane] |= line.covering[lane]
    }

    at += 1
  }

  covered
}

inline fn is_any_set(row: Row) -> Bool { masks.bitmask_x32(lane => row[lane] != 0) != 0 }

inline fn covered_spend(lines: [Lines], bit: Row) -> Row {
  var spend = zeros
  for line in lines { add_if_covered(edit spend, line, bit) }
  spend
}

inline fn add_if_covered(edit sum: Row, line: Lines, bit: Row) {
  for lane in 0..lane_count {
    sum[lane] =
      sum[lane] +% (if (line.covering[lane] & bit[lane]) != 0 { line.left[lane] } else { 0 })
  }
}

// Returns what each lane's promotion gives to its cart. A lane that has no promotion left has no
// bit and no spend, so it gets nothing.
inline fn worth(page: Page, picks: Picks, spend: Row, balances: Balances) -> Row {
  rate = look_up(page.rate, picks.place)
  ratio = look_up(page.ratio, picks.place)
  cap = look_up(page.cap, picks.place)
  min_spend = look_up(page.min_spend, picks.place)

  var amount = zeros
  for lane in 0..lane_count {
    fraction = Fraction { part: rate[lane], whole: hundred_percent, ratio: ratio[lane] }
    off_items = min(fraction.of(spend[lane]), balances.room[lane])
    is_on_items = (picks.bit[lane] & page.free_deliveries) == 0
    uncapped = if is_on_items { off_items } else { balances.delivery[lane] }
    amount[lane] = if spend[lane] >= min_spend[lane] { min(uncapped, cap[lane]) } else { 0 }
  }

  amount
}

// Takes a discount off the covered lines, by rounding its running total as shares.share_out does.
inline fn share_out(edit lines: [Lines], bit: Row, discount: Row, spend: Row) {
  var given = zeros
  if lines.size > 1 {
    var whole = zeros, ratio = zeros, so_far = zeros
    for lane in 0..lane_count {
      fraction = Fraction(discount[lane], spend[lane])
      (whole[lane], ratio[lane]) = (fraction.whole, fraction.ratio)
    }

    for edit line in lines[..lines.size - 1] {
      add_if_covered(edit so_far, line, bit)
      for lane in 0..lane_count {
        fraction = Fraction { part: discount[lane], whole: whole[lane], ratio: ratio[lane] }
        due = fraction.of(so_far[lane])
        line.left[lane] = line.left[lane] -% (due -% given[lane])
        given[lane] = due
      }
    }
  }

  // By the last line, the whole discount is due.
  edit last = lines[lines.size - 1].left
  for lane in 0..lane_count { last[lane] = last[lane] -% (discount[lane] -% given[lane]) }
}

// Excludes each cart that got something from its promotion's rivals.
inline fn exclude_rivals(edit allowed: [Row], tables: [Rivals], place: Row, amount: Row) {
  for rivals in tables {
    exclude(edit allowed[rivals.page], amount, look_up(rivals.sets, place))
  }
}

inline fn exclude(edit allowed: Row, amount: Row, rivals: Row) {
  for lane in 0..lane_count {
    allowed[lane] &= ~(if amount[lane] != 0 { rivals[lane] } else { 0 })
  }
}

inline fn record(edit given: Given, place: Row, amount: Row) {
  var entries = [u64(0); lane_count], sums = [u8(0); lane_count]
  for lane in 0..lane_count {
    entries[lane] = u64(amount[lane]) | (u64(min(amount[lane], 1)) << paise_bits)
  }

  for lane in 0..lane_count {
    sums[lane] = u8((place[lane] & 31) * turns + u32(lane % turns))
  }

  for lane in 0..lane_count { given[sums[lane]] = given[sums[lane]] +% entries[lane] }
}
