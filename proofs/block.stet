// What a block's rows stand for, in the words of rules.stet, and why each step keeps that true.

part of block

// The carts that are in a block's lanes, those that it priced before them, and their sale.
pub spec data Cargo { sale: Sale, plan: Plan, carts: List<Visit>, earlier: List<Visit> }

type Lane = Int where 0 <= it < lane_count

// A lane that has no cart acts as an empty one.
pub spec fn Cargo.cart(self, lane: Int) -> Visit { rules.cart_at(@carts, lane) }

pub spec fn Cargo.is_in(self, batch: Baskets, loaded: [Basket]) -> Bool {
  @plan.is_for(@sale)
    and batch.charges.size < 1 << 31
    and (every charge in batch.charges { @plan.has_category(charge.category) })
    and loaded.size == @carts.size
    and every lane, basket in loaded {
      (basket.place + 1) * @plan.words <= batch.offers.size
        and basket.is_for(@sale, @plan, batch.charges, @carts[lane])
        and lists_offers(@sale, @carts[lane], batch.offers, @plan.words, basket.place)
    }
}

pub spec fn Block.fits(self, sale: Sale, plan: Plan) -> Bool {
  @fee == min(sale.delivery_fee.units, lane_limit + 1)
    and @allowed.size == 2 * plan.words
    and @applied.size == 2 * plan.words
    and every page in plan.pages.size..@applied.size { @applied[page] == zeros }
}

spec fn Block.has_cart(self, cargo: Cargo, lane: Lane) -> Bool {
  cart = cargo.cart(lane)
  fits_a_lane(cargo.sale, cart)
    and @line_count[lane] == cart.lines.size
    and @full_price[lane] == rules.full_price(cargo.sale, cart)
    and @cost[lane] == full_cost(cargo.sale, cart)
}

pub spec fn Block.holds(self, cargo: Cargo) -> Bool {
  cargo.plan.is_for(cargo.sale)
    and @fits(cargo.sale, cargo.plan)
    and @size == cargo.carts.size
    and every lane in 0..lane_count { @has_cart(cargo, lane) }
}

pub spec fn Block.is_loaded(self, cargo: Cargo) -> Bool {
  cargo.can_look_up(@lines) and every lane in 0..lane_count {
    cargo.has_lines(lane, @lines)
      and cargo.has_left(lane, 0, @lines)
      and cargo.allows(lane, 0, @allowed, 0)
  }
}

// Each lane has the total and the promotions that the rules give its cart.
pub spec fn Block.has_priced(self, cargo: Cargo) -> Bool {
  @holds(cargo) and every lane in 0..lane_count { @has_result(cargo, lane) }
}

spec fn Block.has_result(self, cargo: Cargo, lane: Lane) -> Bool {
  @total[lane] == total_of(cargo.sale, cargo.cart(lane))
    and every position in 0..cargo.plan.words * word_bits {
      has_in(@applied, lane, position) == (gift(cargo.sale, cargo.cart(lane), position) > 0)
    }
}

pub spec fn has_in(by_page: [Row], lane: Lane, position: Int) -> Bool {
  0 <= position < by_page.size * page_size
    and has_bit32(by_page[position / page_size][lane], position % page_size)
}

spec fn Lines.has_charge(self, lane: Lane, charges: [Charge], at: Int) -> Bool {
  if charges.get(at) is some(charge) {
    @left[lane] == charge.amount and @category[lane] == charge.category
  }
}

spec fn Lines.are_from(self, charges: [Charge]) -> Bool {
  every lane in 0..lane_count {
    any charge in charges { charge.category == @category[lane] }
  }
}

spec fn has_offers(row: Row, offers: [u64], words: Int, loaded: [Basket], page: Int) -> Bool {
  loaded.size <= lane_count and every lane, basket in loaded {
    is_part_of_set(row[lane], offers, words, basket.place, page)
  }
}

spec fn Cargo.has_page(self, number: Int, page: Page) -> Bool {
  @plan.is_for(@sale) and 0 <= number < @plan.pages.size and identical(@plan.pages[number], page)
}

spec fn Cargo.has_lines(self, lane: Lane, lines: [Lines]) -> Bool {
  cart = @cart(lane)
  fits_a_lane(@sale, cart) and cart.lines.size <= lines.size and every at, line in cart.lines {
    line.item < @plan.goods.size and lines[at].category[lane] == @plan.goods[line.item].category
  }
}

// Every lane has one of the plan's categories, even after its cart's last line.
spec fn Cargo.can_look_up(self, lines: [Lines]) -> Bool {
  lines.size <= u32.max_value() and every line in lines {
    every lane in 0..lane_count { @plan.has_category(line.category[lane]) }
  }
}

spec fn Cargo.has_covering(self, lane: Lane, number: Int, lines: [Lines]) -> Bool {
  every at, line in lines {
    every place in 0..page_size {
      has_bit32(line.covering[lane], place)
        == covers_line(@sale, @cart(lane), number * page_size + place, at)
    }
  }
}

spec fn Cargo.has_left(self, lane: Lane, turn: Int, lines: [Lines]) -> Bool {
  cart = @cart(lane)
  cart.lines.size <= lines.size
    and every at in 0..cart.lines.size { lines[at].left[lane] == left_at(@sale, cart, turn, at) }
}

spec fn Cargo.is_at(self, lane: Lane, turn: Int, lines: [Lines], balances: Balances) -> Bool {
  cart = @cart(lane)
  @has_left(lane, turn, lines)
    and balances.total[lane] == rules.full_price(@sale, cart) - saved_by(@sale, cart, turn)
    and balances.delivery[lane] == delivery_at(@sale, cart, turn)
    and balances.room[lane] == min(@plan.cart_cap, lane_limit + 1) - discount_at(@sale, cart, turn)
}

// An empty cart gets nothing, so its lane may be left with any offers.
spec fn Cargo.allows(self, lane: Lane, turn: Int, allowed: [Row], number: Size) -> Bool {
  @plan.pages.size <= allowed.size and every page in number..@plan.pages.size {
    @cart(lane).lines.size == 0 or @allows_on(lane, turn, page, allowed[page][lane])
  }
}

spec fn Cargo.allows_on(self, lane: Lane, turn: Int, page: Int, set: u32) -> Bool {
  every place in 0..page_size {
    has_bit32(set, place) == is_allowed(@sale, @cart(lane), turn, page * page_size + place)
  }
}

spec fn Cargo.has_reached(
  self,
  number: Size,
  lines: [Lines],
  balances: Balances,
  allowed: [Row],
) -> Bool {
  @can_look_up(lines) and every lane in 0..lane_count {
    @has_lines(lane, lines)
      and @is_at(lane, number * page_size, lines, balances)
      and @allows(lane, number * page_size, allowed, number)
  }
}

spec fn Cargo.has_queue(self, lane: Lane, number: Int, turn: Int, open: u32) -> Bool {
  every place in 0..page_size {
    is_queued_right(@sale, @cart(lane), turn, number * page_size + place, has_bit32(open, place))
  }
}

spec fn Cargo.has_applied(self, lane: Lane, number: Int, turn: Int, applied: u32) -> Bool {
  every place in 0..page_size {
    has_bit32(applied, place)
      == (number * page_size + place < turn
        and gift(@sale, @cart(lane), number * page_size + place) > 0)
  }
}

spec fn Cargo.got(self, number: Int, applied: Row) -> Bool {
  every lane in 0..lane_count {
    @has_applied(lane, number, (number + 1) * page_size, applied[lane])
  }
}

// All that's known of a lane at a turn on this page.
spec fn Cargo.stands_at(
  self,
  lane: Lane,
  number: Size,
  turn: Int,
  open: u32,
  applied: u32,
  lines: [Lines],
  balances: Balances,
  allowed: [Row],
) -> Bool {
  number * page_size <= turn <= (number + 1) * page_size
    and @has_lines(lane, lines)
    and @has_covering(lane, number, lines)
    and @is_at(lane, turn, lines, balances)
    and @allows(lane, turn, allowed, number)
    and @has_queue(lane, number, turn, open)
    and @has_applied(lane, number, turn, applied)
}

// Between steps, a lane stands at its first open promotion, or else at the end of the page.
spec fn Cargo.is_waiting(
  self,
  lane: Lane,
  number: Size,
  open: u32,
  applied: u32,
  lines: [Lines],
  balances: Balances,
  allowed: [Row],
) -> Bool {
  opaque

  turn = number * page_size + open.trailing_zeros()
  @stands_at(lane, number, turn, open, applied, lines, balances, allowed)
}

spec fn has_moved_on(before: u32, open: u32) -> Bool {
  open.trailing_zeros() >= min(before.trailing_zeros() + 1, page_size)
}

spec fn Picks.is_first_of(self, lane: Lane, open: u32) -> Bool {
  if open == 0 {
    @bit[lane] == 0 and @place[lane] == 0
  } else {
    @place[lane] == open.trailing_zeros()
      and @place[lane] < page_size
      and @bit[lane] == u32(1) << @place[lane]
      and @bit[lane] != 0
  }
}

spec fn Picks.turn(self, lane: Lane, number: Int) -> Int {
  number * page_size + if @bit[lane] == 0 { page_size } else { Int(@place[lane]) }
}

spec fn Picks.next_turn(self, lane: Lane, number: Int) -> Int {
  @turn(lane, number) + Int(@bit[lane] != 0)
}

spec fn Picks.is_on_items(self, lane: Lane, page: Page) -> Bool {
  (@bit[lane] & page.free_deliveries) == 0
}

spec fn Picks.has_a_ratio(self, lane: Lane, page: Page) -> Bool {
  place = @place[lane]
  place < page_size and is_ratio_of(page.ratio[place], page.rate[place], hundred_percent)
}

spec fn Cargo.gift_for(self, lane: Lane, number: Int, picks: Picks) -> Int {
  if picks.bit[lane] == 0 { 0 } else { gift(@sale, @cart(lane), picks.turn(lane, number)) }
}

// The lane's arithmetic gives what the rules do, and the cart has room for it.
spec fn Cargo.can_give(
  self,
  lane: Lane,
  number: Size,
  page: Page,
  picks: Picks,
  lines: [Lines],
  balances: Balances,
) -> Bool {
  spend = covered_sum(lines, lane, picks.bit[lane], lines.size)
  amount = @gift_for(lane, number, picks)
  is_on_items = picks.is_on_items(lane, page)
  @is_picking(lane, number, page, picks, lines, balances)
    and spend <= lane_limit
    and picks.has_a_ratio(lane, page)
    and worth_in(lane, page, picks, spend, balances) == amount
    and balances.can_pay(lane, is_on_items, amount)
    and if is_on_items { amount <= spend }
}

spec fn Cargo.is_picking(
  self,
  lane: Lane,
  number: Size,
  page: Page,
  picks: Picks,
  lines: [Lines],
  balances: Balances,
) -> Bool {
  opaque

  turn = picks.turn(lane, number)
  @is_at(lane, turn, lines, balances)
    and if picks.bit[lane] != 0 {
      picks.is_on_items(lane, page) != rules.is_free_delivery(@sale, turn)
        and @marks_covered(lane, turn, lines, picks.bit[lane])
    }
}

spec fn Cargo.marks_covered(self, lane: Lane, turn: Int, lines: [Lines], bit: u32) -> Bool {
  every at, line in lines {
    ((line.covering[lane] & bit) != 0) == covers_line(@sale, @cart(lane), turn, at)
  }
}

spec fn percentage_in(lane: Lane, page: Page, picks: Picks, spend: Int) -> Int {
  rate = page.rate[picks.place[lane] % page_size]
  if (picks.bit[lane] & page.rounding_up) != 0 {
    portion_rounded_up(spend, rate, hundred_percent)
  } else {
    portion(spend, rate, hundred_percent)
  }
}

spec fn worth_in(lane: Lane, page: Page, picks: Picks, spend: Int, balances: Balances) -> Int {
  place = picks.place[lane] % page_size
  if spend < page.min_spend[place] { return 0 }
  discount = min(percentage_in(lane, page, picks, spend), balances.room[lane])
  min(
    if picks.is_on_items(lane, page) { discount } else { Int(balances.delivery[lane]) },
    page.cap[place],
  )
}

spec fn Balances.can_pay(self, lane: Lane, is_on_items: Bool, amount: Int) -> Bool {
  amount <= @total[lane] and amount <= if is_on_items { @room[lane] } else { @delivery[lane] }
}

spec fn Balances.has_paid(self, lane: Lane, before: Balances, amount: Int, discount: Int) -> Bool {
  @total[lane] == before.total[lane] - amount
    and @room[lane] == before.room[lane] - discount
    and @delivery[lane] == before.delivery[lane] - (amount - discount)
}

// The first `count` lines have their sets from this page, and `covered` is all of those together.
spec fn is_covered_by(
  page: Page,
  lines: [Lines],
  count: Int,
  lane: Lane,
  line_count: Int,
  covered: u32,
) -> Bool {
  count <= lines.size
    and (every at in 0..count {
      lines[at].covering[lane]
        == if at < line_count { page.categories.set_for(lines[at].category[lane]) } else { 0 }
    })
    and every place in 0..page_size {
      has_bit32(covered, place) == any at in 0..count { has_bit32(lines[at].covering[lane], place) }
    }
}

spec fn differ_only_in_left(before: [Lines], after: [Lines]) -> Bool {
  before.size == after.size and every at, line in after {
    line.category == before[at].category and line.covering == before[at].covering
  }
}

spec fn Lines.covered(self, lane: Lane, bit: u32) -> Int {
  if (@covering[lane] & bit) != 0 { @left[lane] } else { 0 }
}

spec fn covered_sum(lines: [Lines], lane: Lane, bit: u32, count: Int) -> Int {
  claim result >= 0 and if bit == 0 { result == 0 }

  if not (0 < count <= lines.size) { return 0 }
  covered_sum(lines, lane, bit, count - 1) + lines[count - 1].covered(lane, bit)
}

spec fn due_by(lines: [Lines], lane: Lane, bit: u32, discount: Int, count: Int) -> Int {
  portion(covered_sum(lines, lane, bit, count), discount, covered_sum(lines, lane, bit, lines.size))
}

spec fn left_after(lines: [Lines], lane: Lane, bit: u32, discount: Int, at: Int) -> Int {
  require 0 <= at < lines.size

  lines[at].left[lane]
    - (due_by(lines, lane, bit, discount, at + 1) - due_by(lines, lane, bit, discount, at))
}

spec fn can_take_share(lines: [Lines], lane: Lane, bit: u32, discount: Int, at: Int) -> Bool {
  0 <= at < lines.size
    and covered_sum(lines, lane, bit, at) + lines[at].covered(lane, bit)
      <= covered_sum(lines, lane, bit, lines.size)
    and 0 <= left_after(lines, lane, bit, discount, at) <= lines[at].left[lane]
    and due_by(lines, lane, bit, discount, lines.size) == discount
}
