// Takes a block of carts through the promotions side by side, one in each vector lane.
//
// At each step, every lane tries the next promotion that's open to its own cart. So a block takes
// about as many steps as a cart has promotions, however many the sale has.
//
// A lane only gets a cart whose full price is within lane_limit, and amounts only shrink from
// there. So `plus` and `minus` need no guards, and each call of them is proved not to wrap.
//
// `stet doc block.stet --code` prints this file without its proofs.

part proofs/block, proofs/lane, proofs/entries

import masks
import cpu/simd

import ./baskets { Basket, Baskets, Charge, fits_a_lane, lists_offers }
import ./batch { Usage }
import ./given as giving {
  Given, entries_for, entry_for, largest_entry, most_carts, nothing_given, record, sum_for,
  usage_in,
}
import ./pages { Page, Rivals, is_part_of_set, look_up, rules_out, page_size }
import ./plan { Plan, for_lanes }
import ./pricing { hundred_percent }
import ./rows { Fraction, Fractions, Row, is_ratio_of, lane_count, lane_limit, minus, plus, zeros }
import ./rules {
  Visit, covers_a_line, covers_line, delivery_at, discount_at, full_cost, gift, is_allowed,
  is_queued_right, left_at, off_items, portion, portion_rounded_up, saved_by, spend_on, total_of,
}
import ./sale { Sale }
import ./sets { word_bits }

// One line of each cart: what's left to pay on it, its category, and the promotions on the current
// page that cover it. Nothing covers a shorter cart's lane after its last line.
data Lines { left: Row = zeros, category: Row = zeros, covering: Row = zeros }

// What's left of each cart's total, its delivery fee and its cap.
data Balances { total: Row, delivery: Row, room: Row }

// The promotion that each lane is trying, as a bit and as a place on its page. A lane that has none
// left has no bit, and the place 0.
data Picks { bit: Row = zeros, place: Row = zeros }

pub type Block {
  // The number of lanes that have a cart. The others have no lines, and pay and cost nothing.
  pub readonly size: Int where 0 <= it <= lane_count = 0,

  // Each cart's place in its batch.
  pub readonly places: [u16; lane_count] = [0; lane_count],
  pub readonly line_count: Row = zeros,
  lines: List<Lines> = [],

  // For each page, the promotions that each cart is offered and isn't yet excluded from, and those
  // that it has got.
  allowed: List<Row>,
  applied: List<Row>,

  fee: u32,
  pub readonly full_price: Row = zeros,
  pub readonly total: Row = zeros,
  pub readonly cost: Row = zeros,

  given: List<Given>,
}

pub fn Block.new(sale: Sale, plan: Plan) -> Block {
  proved require plan.is_for(sale)
  claim result.fits(sale, plan) and result.has_given(sale, plan, [])

  Block {
    allowed: List.filled(2 * plan.words, zeros),
    applied: List.filled(2 * plan.words, zeros),
    fee: for_lanes(sale.delivery_fee.units),
    given: List.filled(plan.pages.size, nothing_given),
  }
}

// Returns one word of the set of promotions that each cart got.
pub inline fn Block.applied_in(self, word: Size) -> [u64; lane_count] {
  claim every lane in 0..lane_count {
    every place in 0..word_bits {
      has_bit(result[lane], place) == has_in(@applied, lane, word * word_bits + place)
    }
  }

  (low, high) = (@applied[2 * word], @applied[2 * word + 1])
  var words = [u64(0); lane_count]
  for lane in 0..lane_count { words[lane] = joined(low[lane], high[lane]) }
  words
}

inline fn joined(low: u32, high: u32) -> u64 {
  claim every place in 0..word_bits {
    has_bit(result, place)
      == if place < page_size { has_bit32(low, place) } else { has_bit32(high, place - page_size) }
  }

  u64(low) | (u64(high) << page_size)
}

// Returns each promotion's usage by all of the carts that the block has priced.
pub fn Block.usage(self, plan: Plan, cargo: ProofOnly<Cargo>) -> List<Usage> {
  proved require @has_given(cargo.sale, plan, cargo.earlier)
  proved require plan.is_for(cargo.sale)
  claim result.size == plan.rules.size
    and every position, each in result { each.is_of(cargo.sale, cargo.earlier, position) }
  claim never panics

  var all = List.filled(plan.rules.size, Usage {})
  for position, edit each in all {
    proof gifts_fit(cargo.sale, cargo.earlier, position)
    proof giving.both_parts_fit(cargo.sale, cargo.earlier, position)
    each = usage_in(@given[position / page_size], position % page_size)
  }

  all
}

// Puts some of a batch's baskets in the lanes.
pub simd fn Block.load(
  edit self,
  batch: Baskets,
  baskets: [Basket],
  words: Size,
  cargo: ProofOnly<Cargo>,
) {
  require 1 <= baskets.size <= lane_count
  proved require cargo.is_in(batch, baskets)
    and @fits(cargo.sale, cargo.plan)
    and words == cargo.plan.words
  claim @holds(cargo) and @is_loaded(cargo)
  claim every lane, basket in baskets { @places[lane] == basket.place }
  claim never panics

  simd.enable_gathers()
  @size = baskets.size
  (@line_count, @full_price, @cost) = (zeros, zeros, zeros)
  var first_line = zeros
  for lane, basket in baskets {
    invariant every done in 0..lane {
      @places[done] == baskets[done].place
        and first_line[done] == baskets[done].first_line
        and @has_cart(cargo, done)
    }

    (@places[lane], @line_count[lane]) = (basket.place, basket.lines)
    (@full_price[lane], @cost[lane]) = (basket.full_price, basket.cost)
    first_line[lane] = basket.first_line
  }

  load_lines(edit @lines, batch.charges, first_line, @line_count)
  load_offers(edit @allowed, batch.offers, baskets, words)
  prove every lane in 0..lane_count {
    cargo.has_lines(lane, @lines)
      and cargo.has_left(lane, 0, @lines)
      and cargo.allows(lane, 0, @allowed, 0)
  } by {
    cargo.starts_right(lane, batch, baskets, @lines, @allowed)
  }
}

// A shorter cart's lane gets the lines that follow its own, which nothing will cover.
inline fn load_lines(edit lines: List<Lines>, charges: [Charge], first_line: Row, line_count: Row) {
  proved require every lane in 0..lane_count {
    first_line[lane] + line_count[lane] <= charges.size < 1 << 31
  }

  claim every lane in 0..lane_count { line_count[lane] <= lines.size }
  claim every at, line in lines {
    every lane in 0..lane_count { line.has_charge(lane, charges, first_line[lane] + at) }
  }

  claim lines.size <= charges.size and every line in lines { line.are_from(charges) }
  claim never panics

  var longest: u32 = 0, next_line = first_line
  for lane in 0..lane_count { longest = max(longest, line_count[lane]) }
  lines.truncate(longest)
  lines.grow_to(longest, Lines {})
  for at, edit line in lines {
    invariant every lane in 0..lane_count { next_line[lane] == first_line[lane] + at }

    line.gather(charges, next_line)
    for lane in 0..lane_count { next_line[lane] += 1 }
  }
}

inline fn Lines.gather(edit self, charges: [Charge], positions: Row) {
  proved require 0 < charges.size < 1 << 31
  claim every lane in 0..lane_count { @has_charge(lane, charges, positions[lane]) }
  claim @are_from(charges)
  claim never panics

  last = u32(charges.size - 1)
  for lane in 0..lane_count {
    charge = charges[min(positions[lane], last)]
    (@left[lane], @category[lane]) = (charge.amount, charge.category)
  }
}

inline fn load_offers(edit allowed: [Row], offers: [u64], baskets: [Basket], words: Size) {
  proved require allowed.size == 2 * words
  proved require baskets.size <= lane_count
    and every basket in baskets { (basket.place + 1) * words <= offers.size }
  claim every page, row in allowed { has_offers(row, offers, words, baskets, page) }
  claim never panics

  for word in 0..words {
    load_word(edit allowed[2 * word], edit allowed[2 * word + 1], offers, baskets, words, word)
  }
}

inline fn load_word(
  edit low: Row,
  edit high: Row,
  offers: [u64],
  baskets: [Basket],
  words: Size,
  word: Size,
) {
  claim has_offers(low, offers, words, baskets, 2 * word)
  claim has_offers(high, offers, words, baskets, 2 * word + 1)

  for lane, basket in baskets {
    offered = offers[basket.place * words + word]
    (low[lane], high[lane]) = (u32.wrap(offered), u32(offered >> page_size))
  }
}

// Applies the promotions to every lane.
pub simd fn Block.run(edit self, plan: Plan, cargo: ProofOnly<Cargo>) {
  proved require identical(plan, cargo.plan) and @holds(cargo) and @is_loaded(cargo)
  proved require @has_given(cargo.sale, plan, cargo.earlier) and cargo.has_room()
  claim @has_priced(cargo) and @has_given(cargo.sale, plan, cargo.earlier + cargo.carts)
  claim never panics
  claim terminates

  var balances = Balances {
    total: @full_price,
    delivery: zeros,
    room: [for_lanes(plan.cart_cap); lane_count],
  }

  for lane in 0..lane_count {
    balances.delivery[lane] = if @line_count[lane] != 0 { @fee } else { 0 }
  }

  for number, page in plan.pages {
    invariant @holds(cargo) and cargo.has_reached(number, @lines, balances, @allowed)

    applied = @run_page(page, number, edit balances, cargo)
    @applied[number] = applied
  }

  @total = balances.total
  prove every lane in 0..lane_count { @has_result(cargo, lane) } by {
    @ends_right(cargo, lane, balances)
  }
}

// Tries one page's promotions, and returns those that each cart got.
inline fn Block.run_page(
  edit self,
  page: Page,
  number: Size,
  edit balances: Balances,
  cargo: ProofOnly<Cargo>,
) -> Row {
  proved require @holds(cargo)
    and cargo.has_page(number, page)
    and cargo.has_reached(number, @lines, balances, @allowed)
  proved require cargo.has_room()
    and number < @given.size
    and are_sums_of(cargo.sale, cargo.earlier, number, @given[number])
  claim @given == (old @given).with_item_at(number, @given[number])
  claim are_sums_of(cargo.sale, cargo.earlier + cargo.carts, number, @given[number])
  claim @holds(cargo) and cargo.has_reached(number + 1, @lines, balances, @allowed)
  claim cargo.got(number, result)
  claim never panics

  proof pages.keeps_to_the_plan(cargo.sale, cargo.plan, number)
  covered = find_covering(edit @lines, @line_count, page)
  var open = zeros, applied = zeros
  for lane in 0..lane_count { open[lane] = covered[lane] & @allowed[number][lane] }
  prove every lane in 0..lane_count {
    cargo.is_waiting(lane, number, open[lane], applied[lane], @lines, balances, @allowed)
  } by {
    cargo.opens_page(lane, number, page, covered[lane], @lines, balances, @allowed)
  }

  spec var steps = 0
  while is_any_set(open) {
    // Every lane holds what the rules give its cart, up to the next promotion that it will try.
    invariant every lane in 0..lane_count {
      cargo.is_waiting(lane, number, open[lane], applied[lane], @lines, balances, @allowed)
    }

    // A step leaves the categories alone, so the next page can look them up too.
    invariant cargo.can_look_up(@lines)

    // Each step takes every lane that's still busy past at least one promotion.
    invariant every lane in 0..lane_count { open[lane].trailing_zeros() >= steps }
    decreases page_size - steps

    @step(page, number, edit open, edit applied, edit balances, cargo)
    spec steps += 1
  }

  proof cargo.ends_with_every_entry(number, applied, @given[number])
  applied
}

// Has every lane try the first of its open promotions.
inline fn Block.step(
  edit self,
  page: Page,
  number: Size,
  edit open: Row,
  edit applied: Row,
  edit balances: Balances,
  cargo: ProofOnly<Cargo>,
) {
  proved require cargo.has_page(number, page) and cargo.has_room() and number < @given.size
  proved require cargo.has_entered(number, applied, @given[number])
  proved require every lane in 0..lane_count {
    cargo.is_waiting(lane, number, open[lane], applied[lane], @lines, balances, @allowed)
  }

  claim every lane in 0..lane_count {
    cargo.is_waiting(lane, number, open[lane], applied[lane], @lines, balances, @allowed)
      and has_moved_on((old open)[lane], open[lane])
  }

  claim @given == (old @given).with_item_at(number, @given[number])
  claim cargo.has_entered(number, applied, @given[number])
  claim differ_only_in_left(old @lines, @lines)
  claim never panics

  picks = first_of(open)
  prove every lane in 0..lane_count {
    cargo.can_give(lane, number, page, picks, @lines, balances)
  } by {
    cargo.picks_right(
      lane,
      number,
      page,
      picks,
      open[lane],
      applied[lane],
      @lines,
      balances,
      @allowed,
    )
  }

  amount = give(edit @lines, edit balances, page, number, picks, cargo)
  proof pages.keeps_to_the_plan(cargo.sale, cargo.plan, number)
  exclude_rivals(edit @allowed, page.rivals, picks.place, amount)
  move_on(edit open, edit applied, page, picks.bit, amount, @allowed[number], balances.delivery)
  prove every lane in 0..lane_count {
    cargo.enters_once(
      lane,
      number,
      (old applied)[lane],
      applied[lane],
      picks.place[lane],
      amount[lane],
    )
  } by {
    unfold cargo.is_waiting(
      lane,
      number,
      (old open)[lane],
      (old applied)[lane],
      old @lines,
      old balances,
      old @allowed,
    )
  }

  proof cargo.has_room_to_enter(number, old applied, @given[number])
  record(edit @given[number], picks.place, amount)
  prove every lane in 0..lane_count {
    cargo.is_waiting(lane, number, open[lane], applied[lane], @lines, balances, @allowed)
      and has_moved_on((old open)[lane], open[lane])
  } by {
    unfold cargo.is_waiting(
      lane,
      number,
      (old open)[lane],
      (old applied)[lane],
      old @lines,
      old balances,
      old @allowed,
    )
    if picks.bit[lane] != 0 {
      cargo.excludes_right(lane, number, picks.place[lane], amount[lane], old @allowed, @allowed)
      cargo.queues_right(
        lane,
        number,
        page,
        (old open)[lane],
        (old applied)[lane],
        picks.place[lane],
        amount[lane],
        @allowed[number][lane],
        balances.delivery[lane],
      )
    }

    cargo.passes_over(
      lane,
      number,
      picks.next_turn(lane, number),
      open[lane],
      applied[lane],
      @lines,
      balances,
      @allowed,
    )
  }
}

inline fn move_on(
  edit open: Row,
  edit applied: Row,
  page: Page,
  bit: Row,
  amount: Row,
  allowed: Row,
  delivery: Row,
) {
  claim every lane in 0..lane_count {
    open[lane] == still_open(
      (old open)[lane],
      bit[lane],
      allowed[lane],
      delivery[lane],
      page.free_deliveries,
    ) and applied[lane] == (old applied)[lane] | (if amount[lane] != 0 { bit[lane] } else { 0 })
  }

  for lane in 0..lane_count {
    open[lane] =
      still_open(open[lane], bit[lane], allowed[lane], delivery[lane], page.free_deliveries)
    applied[lane] |= if amount[lane] != 0 { bit[lane] } else { 0 }
  }
}

// Once delivery is free, there's no point in trying the other offers of it.
inline fn still_open(
  open: u32,
  tried: u32,
  allowed: u32,
  delivery: u32,
  free_deliveries: u32,
) -> u32 {
  (open ^ tried) & allowed & ~(if delivery == 0 { free_deliveries } else { 0 })
}

inline fn first_of(open: Row) -> Picks {
  claim every lane in 0..lane_count { result.is_first_of(lane, open[lane]) }

  var picks = Picks {}
  for lane in 0..lane_count {
    picks.bit[lane] = lowest_bit(open[lane])
    picks.place[lane] = u32(open[lane].trailing_zeros()) % page_size
  }

  picks
}

inline fn lowest_bit(set: u32) -> u32 {
  claim result == if set == 0 { 0 } else { u32(1) << set.trailing_zeros() }

  // This is a negation, so it's meant to wrap.
  set & (0 -% set)
}

// Applies each lane's promotion, and returns what it gave.
inline fn give(
  edit lines: [Lines],
  edit balances: Balances,
  page: Page,
  number: Size,
  picks: Picks,
  cargo: ProofOnly<Cargo>,
) -> Row {
  proved require every lane in 0..lane_count {
    cargo.can_give(lane, number, page, picks, lines, balances)
  }

  claim every lane in 0..lane_count {
    result[lane] == cargo.gift_for(lane, number, picks)
      and cargo.is_at(lane, picks.next_turn(lane, number), lines, balances)
  }

  claim differ_only_in_left(old lines, lines)
  claim never panics

  spend = covered_spend(lines, picks.bit)
  amount = worth(page, picks, spend, balances)
  discount = balances.pay(page, picks, amount)
  if is_any_set(discount) { share_out(edit lines, picks.bit, discount, spend) }
  prove every lane in 0..lane_count {
    cargo.is_at(lane, picks.next_turn(lane, number), lines, balances)
  } by {
    cargo.shares_right(lane, number, page, picks, old lines, old balances, discount[lane], lines)
  }

  amount
}

// Takes what the promotions gave off the balances, and returns the part of it that's off the items.
inline fn Balances.pay(edit self, page: Page, picks: Picks, amount: Row) -> Row {
  proved require every lane in 0..lane_count {
    @can_pay(lane, picks.is_on_items(lane, page), amount[lane])
  }

  claim every lane in 0..lane_count {
    result[lane] == (if picks.is_on_items(lane, page) { amount[lane] } else { 0 })
      and @has_paid(lane, old self, amount[lane], result[lane])
  }

  var discount = zeros
  for lane in 0..lane_count {
    discount[lane] = if (picks.bit[lane] & page.free_deliveries) == 0 { amount[lane] } else { 0 }
    @delivery[lane] = minus(@delivery[lane], minus(amount[lane], discount[lane]))
    @room[lane] = minus(@room[lane], discount[lane])
    @total[lane] = minus(@total[lane], amount[lane])
  }

  discount
}

// Notes which of a page's promotions cover each line, and returns those that cover any.
inline fn find_covering(edit lines: [Lines], line_count: Row, page: Page) -> Row {
  proved require lines.size <= u32.max_value() and every line in lines {
    every lane in 0..lane_count { page.categories.has_set_for(line.category[lane]) }
  }

  claim every at, line in lines {
    line.left == (old lines)[at].left and line.category == (old lines)[at].category
  }

  claim every lane in 0..lane_count {
    is_covered_by(page, lines, lines.size, lane, line_count[lane], result[lane])
  }

  claim never panics

  var covered = zeros
  for at, edit line in lines {
    invariant every lane in 0..lane_count {
      is_covered_by(page, lines, at, lane, line_count[lane], covered[lane])
    }

    line.covering = covering_of(page, line.category, u32(at), line_count)
    covered = union(covered, line.covering)
  }

  covered
}

inline fn covering_of(page: Page, category: Row, at: u32, line_count: Row) -> Row {
  proved require every lane in 0..lane_count { page.categories.has_set_for(category[lane]) }
  claim every lane in 0..lane_count {
    result[lane] == if at < line_count[lane] { page.categories.set_for(category[lane]) } else { 0 }
  }

  var covering = page.categories.sets_for(category)
  for lane in 0..lane_count {
    covering[lane] = if at < line_count[lane] { covering[lane] } else { 0 }
  }

  covering
}

inline fn union(one: Row, other: Row) -> Row {
  claim every lane in 0..lane_count {
    every place in 0..page_size {
      has_bit32(result[lane], place)
        == (has_bit32(one[lane], place) or has_bit32(other[lane], place))
    }
  }

  var both = zeros
  for lane in 0..lane_count { both[lane] = one[lane] | other[lane] }
  both
}

inline fn is_any_set(row: Row) -> Bool {
  claim result == any lane in 0..lane_count { row[lane] != 0 }

  masks.bitmask_x32(lane => row[lane] != 0) != 0
}

inline fn covered_spend(lines: [Lines], bit: Row) -> Row {
  proved require every lane in 0..lane_count {
    covered_sum(lines, lane, bit[lane], lines.size) <= lane_limit
  }

  claim every lane in 0..lane_count {
    result[lane] == covered_sum(lines, lane, bit[lane], lines.size)
  }

  var spend = zeros
  for at, line in lines {
    invariant every lane in 0..lane_count { spend[lane] == covered_sum(lines, lane, bit[lane], at) }

    add_if_covered(edit spend, line, bit)
  }

  spend
}

inline fn add_if_covered(edit sum: Row, line: Lines, bit: Row) {
  proved require every lane in 0..lane_count {
    sum[lane] + line.covered(lane, bit[lane]) <= lane_limit
  }

  claim every lane in 0..lane_count { sum[lane] == (old sum)[lane] + line.covered(lane, bit[lane]) }

  for lane in 0..lane_count {
    is_covered = (line.covering[lane] & bit[lane]) != 0
    sum[lane] = plus(sum[lane], if is_covered { line.left[lane] } else { 0 })
  }
}

// Returns what each lane's promotion gives to its cart. A lane that has no promotion left has no
// bit and no spend, so it gets nothing.
inline fn worth(page: Page, picks: Picks, spend: Row, balances: Balances) -> Row {
  proved require every lane in 0..lane_count {
    spend[lane] <= lane_limit and picks.has_a_ratio(lane, page)
  }

  claim every lane in 0..lane_count {
    result[lane] == worth_in(lane, page, picks, spend[lane], balances)
  }

  percentage = percentage_of(page, picks, spend)
  cap = look_up(page.cap, picks.place)
  min_spend = look_up(page.min_spend, picks.place)

  var amount = zeros
  for lane in 0..lane_count {
    discount = min(percentage[lane], balances.room[lane])
    is_on_items = (picks.bit[lane] & page.free_deliveries) == 0
    uncapped = if is_on_items { discount } else { balances.delivery[lane] }
    amount[lane] = if spend[lane] >= min_spend[lane] { min(uncapped, cap[lane]) } else { 0 }
  }

  amount
}

// Returns each promotion's percentage of its lane's spend, rounded as the promotion asks.
inline fn percentage_of(page: Page, picks: Picks, spend: Row) -> Row {
  proved require every lane in 0..lane_count {
    spend[lane] <= lane_limit and picks.has_a_ratio(lane, page)
  }

  claim every lane in 0..lane_count {
    result[lane] == percentage_in(lane, page, picks, spend[lane])
  }

  rate = look_up(page.rate, picks.place)
  ratio = look_up(page.ratio, picks.place)

  var percentage = zeros
  for lane in 0..lane_count {
    fraction = Fraction { part: rate[lane], whole: hundred_percent, ratio: ratio[lane] }
    percentage[lane] = fraction.of(spend[lane])
  }

  // Lanes work out both sides of a choice, so only a page that rounds up pays for this one.
  if page.rounding_up == 0 { return percentage }

  for lane in 0..lane_count {
    fraction = Fraction { part: rate[lane], whole: hundred_percent, ratio: ratio[lane] }
    rounded_up = fraction.rounded_up_of(spend[lane])
    rounds_up = (picks.bit[lane] & page.rounding_up) != 0
    percentage[lane] = if rounds_up { rounded_up } else { percentage[lane] }
  }

  percentage
}

// Takes a discount off the covered lines, by rounding its running total as shares.share_out does.
inline fn share_out(edit lines: [Lines], bit: Row, discount: Row, spend: Row) {
  proved require every lane in 0..lane_count {
    discount[lane] <= spend[lane] <= lane_limit
      and spend[lane] == covered_sum(lines, lane, bit[lane], lines.size)
  }

  proved require lines.size > 0
  claim differ_only_in_left(old lines, lines)
  claim every at, line in lines {
    every lane in 0..lane_count {
      line.left[lane] == left_after(old lines, lane, bit[lane], discount[lane], at)
    }
  }

  claim never panics

  var given = zeros
  prove every lane in 0..lane_count { due_by(lines, lane, bit[lane], discount[lane], 0) == 0 }
  if lines.size > 1 {
    fractions = Fractions(discount, spend)
    var so_far = zeros
    for at in 0..lines.size - 1 {
      invariant differ_only_in_left(old lines, lines)
        and every rest in at..lines.size { lines[rest].left == (old lines)[rest].left }
      invariant every done in 0..at {
        every lane in 0..lane_count {
          lines[done].left[lane] == left_after(old lines, lane, bit[lane], discount[lane], done)
        }
      }

      invariant every lane in 0..lane_count {
        so_far[lane] == covered_sum(old lines, lane, bit[lane], at)
          and given[lane] == due_by(old lines, lane, bit[lane], discount[lane], at)
      }

      prove every lane in 0..lane_count {
        can_take_share(old lines, lane, bit[lane], discount[lane], at)
      } by {
        share_fits(old lines, lane, bit[lane], discount[lane], at)
      }

      add_if_covered(edit so_far, lines[at], bit)
      due = fractions.of(so_far)
      prove every lane in 0..lane_count {
        due[lane] == due_by(old lines, lane, bit[lane], discount[lane], at + 1)
      }

      take_share(edit lines[at].left, due, given)
      given = due
    }
  }

  // By the last line, the whole discount is due.
  prove every lane in 0..lane_count {
    lines.size == 0 or can_take_share(old lines, lane, bit[lane], discount[lane], lines.size - 1)
  }

  take_share(edit lines[lines.size - 1].left, discount, given)
}

// A line's share is what's due by its end, less what the lines before it were given.
inline fn take_share(edit left: Row, due: Row, given: Row) {
  proved require every lane in 0..lane_count { 0 <= due[lane] - given[lane] <= left[lane] }
  claim every lane in 0..lane_count { left[lane] == (old left)[lane] - (due[lane] - given[lane]) }

  for lane in 0..lane_count {
    left[lane] = minus(left[lane], minus(due[lane], given[lane]))
  }
}

// Excludes each cart that got something from its promotion's rivals.
inline fn exclude_rivals(edit allowed: [Row], tables: [Rivals], place: Row, amount: Row) {
  proved require every lane in 0..lane_count { place[lane] < page_size }
  proved require every rivals in tables { rivals.page < allowed.size }
  claim every lane in 0..lane_count {
    has_excluded(old allowed, allowed, tables, lane, place[lane], amount[lane])
  }

  claim never panics

  for at, rivals in tables {
    invariant every lane in 0..lane_count {
      has_excluded(old allowed, allowed, tables[..at], lane, place[lane], amount[lane])
    }

    exclude(edit allowed[rivals.page], amount, look_up(rivals.sets, place))
  }
}

inline fn exclude(edit allowed: Row, amount: Row, rivals: Row) {
  claim every lane in 0..lane_count {
    every rival in 0..page_size {
      has_bit32(allowed[lane], rival)
        == (has_bit32((old allowed)[lane], rival)
          and not (amount[lane] != 0 and has_bit32(rivals[lane], rival)))
    }
  }

  for lane in 0..lane_count {
    allowed[lane] &= ~(if amount[lane] != 0 { rivals[lane] } else { 0 })
  }
}
