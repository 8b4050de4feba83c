// Why each of a block's steps is right for one lane.

part of block

proof fn Cargo.starts_right(
  self,
  lane: Lane,
  batch: Baskets,
  loaded: [Basket],
  lines: [Lines],
  allowed: [Row],
) {
  require @is_in(batch, loaded),
    @cart(lane).lines.size <= lines.size,
    allowed.size == 2 * @plan.words
  require every page, row in allowed { has_offers(row, batch.offers, @plan.words, loaded, page) }
  require lane >= loaded.size or every at, line in lines {
    line.has_charge(lane, batch.charges, loaded[lane].first_line + at)
  }

  claim @has_lines(lane, lines) and @has_left(lane, 0, lines) and @allows(lane, 0, allowed, 0)
}

proof fn Block.ends_right(self, cargo: Cargo, lane: Lane, balances: Balances) {
  spec count = cargo.plan.pages.size

  require @holds(cargo),
    cargo.is_at(lane, count * page_size, @lines, balances),
    @total == balances.total
  require every page in 0..count { cargo.got(page, @applied[page]) }

  claim @has_result(cargo, lane)

  rules.ends_with_the_sale(cargo.sale, cargo.cart(lane), count * page_size)
}

proof fn first_bit(set: u32) {
  spec place = set.trailing_zeros()
  claim if set == 0 { place == page_size } else { place < page_size and has_bit32(set, place) }
  claim every lower in 0..place { not has_bit32(set, lower) }
}

proof fn Cargo.opens_page(
  self,
  lane: Lane,
  number: Size,
  page: Page,
  covered: u32,
  lines: [Lines],
  balances: Balances,
  allowed: [Row],
) {
  spec first = number * page_size

  require @has_page(number, page),
    @has_lines(lane, lines),
    @is_at(lane, first, lines, balances),
    @allows(lane, first, allowed, number)
  require is_covered_by(page, lines, lines.size, lane, @cart(lane).lines.size, covered)

  claim @is_waiting(lane, number, covered & allowed[number][lane], 0, lines, balances, allowed)

  cart = @cart(lane)
  open = covered & allowed[number][lane]
  prove every at, line in lines {
    every place in 0..page_size {
      has_bit32(line.covering[lane], place) == covers_line(@sale, cart, first + place, at)
    }
  } by {
    if at < cart.lines.size {
      pages.covers_the_item(@sale, @plan, number, cart.lines[at].item)
    }
  }

  prove every place in 0..page_size {
    has_bit32(covered, place) == covers_a_line(@sale, cart, first + place)
  }

  prove every place in 0..page_size {
    is_queued_right(@sale, cart, first, first + place, has_bit32(open, place))
  }

  @passes_over(lane, number, first, open, 0, lines, balances, allowed)
}

// Nothing changes on the way to the first open promotion.
proof fn Cargo.passes_over(
  self,
  lane: Lane,
  number: Size,
  turn: Int,
  open: u32,
  applied: u32,
  lines: [Lines],
  balances: Balances,
  allowed: [Row],
) {
  require @stands_at(lane, number, turn, open, applied, lines, balances, allowed)

  spec next = number * page_size + open.trailing_zeros()
  claim @is_waiting(lane, number, open, applied, lines, balances, allowed) and next >= turn
  claim every position in turn..next { gift(@sale, @cart(lane), position) == 0 }

  rules.idle_turns(@sale, @cart(lane), turn, next)
  unfold @is_waiting(lane, number, open, applied, lines, balances, allowed)
}

proof fn Cargo.picks_right(
  self,
  lane: Lane,
  number: Size,
  page: Page,
  picks: Picks,
  open: u32,
  applied: u32,
  lines: [Lines],
  balances: Balances,
  allowed: [Row],
) {
  require @has_page(number, page),
    picks.is_first_of(lane, open),
    @is_waiting(lane, number, open, applied, lines, balances, allowed)
  claim @can_give(lane, number, page, picks, lines, balances)

  (cart, place, turn) = (@cart(lane), Int(picks.place[lane]), picks.turn(lane, number))
  unfold @is_waiting(lane, number, open, applied, lines, balances, allowed)
  pages.has_the_rule(@sale, @plan, number, 0)
  if open != 0 {
    prove rules.is_open(@sale, cart, turn, turn)
    pages.has_the_rule(@sale, @plan, number, place)
    prove ((picks.bit[lane] & page.rounding_up) != 0) == has_bit32(page.rounding_up, place)
    @plan.gives_the_gift(@sale, cart, turn)
    rules.stays_in_bounds(@sale, cart, turn)
    rules.gift_is_in_bounds(@sale, cart, turn)
    rules.spend_is_part(@sale, cart, turn, 0, cart.lines.size)

    @sums_the_spend(lane, turn, lines, picks.bit[lane], lines.size)
  }
}

proof fn Cargo.sums_the_spend(self, lane: Lane, turn: Int, lines: [Lines], bit: u32, count: Int) {
  require 0 <= count <= lines.size,
    @has_left(lane, turn, lines),
    @marks_covered(lane, turn, lines, bit)

  spec cart = @cart(lane)
  claim covered_sum(lines, lane, bit, count)
    == spend_on(@sale, cart, turn, min(count, cart.lines.size))

  if count > 0 { @sums_the_spend(lane, turn, lines, bit, count - 1) }
}

proof fn Cargo.shares_right(
  self,
  lane: Lane,
  number: Size,
  page: Page,
  picks: Picks,
  before: [Lines],
  balances: Balances,
  discount: Int,
  after: [Lines],
) {
  spec turn = picks.turn(lane, number)

  require @is_picking(lane, number, page, picks, before, balances), after.size == before.size
  require discount == if picks.is_on_items(lane, page) { @gift_for(lane, number, picks) } else { 0 }
  require (discount == 0 and after == before) or every at, line in after {
    line.left[lane] == left_after(before, lane, picks.bit[lane], discount, at)
  }

  claim @is_at(lane, turn, before, balances)
    and @has_left(lane, picks.next_turn(lane, number), after)
  claim picks.bit[lane] == 0 or discount == off_items(@sale, @cart(lane), turn)

  (cart, bit) = (@cart(lane), picks.bit[lane])
  prove every at, line in after {
    line.left[lane] == left_after(before, lane, bit, discount, at)
  }

  if bit != 0 {
    @sums_the_spend(lane, turn, before, bit, before.size)
    prove every at in 0..cart.lines.size {
      after[at].left[lane] == left_at(@sale, cart, turn + 1, at)
    } by {
      @sums_the_spend(lane, turn, before, bit, at)
    }
  }
}

proof fn share_fits(lines: [Lines], lane: Lane, bit: u32, discount: Int, at: Int) {
  spec spend = covered_sum(lines, lane, bit, lines.size)

  require 0 <= at < lines.size, 0 <= discount <= spend

  claim can_take_share(lines, lane, bit, discount, at)
}

// A cart that got something has lost the promotions that these tables rule out.
spec fn has_excluded(
  before: [Row],
  after: [Row],
  tables: [Rivals],
  lane: Lane,
  place: Int,
  amount: Int,
) -> Bool {
  before.size == after.size and every page, row in after {
    every rival in 0..page_size {
      has_bit32(row[lane], rival)
        == (has_bit32(before[page][lane], rival)
          and not (amount != 0 and rules_out(tables, place, page, rival)))
    }
  }
}

proof fn Cargo.excludes_right(
  self,
  lane: Lane,
  number: Size,
  place: Int,
  amount: Int,
  before: [Row],
  after: [Row],
) {
  spec turn = number * page_size + place

  require @plan.is_for(@sale),
    0 <= place < page_size,
    number < @plan.pages.size,
    @allows(lane, turn, before, number)
  require amount == gift(@sale, @cart(lane), turn), amount >= 0
  require has_excluded(before, after, @plan.pages[number].rivals, lane, place, amount)

  claim @allows(lane, turn + 1, after, number)

  rules.excludes_its_rivals(@sale, @cart(lane), turn)
  if amount != 0 { pages.rules_out_the_rivals(@sale, @plan, number, place) }
}

proof fn Cargo.queues_right(
  self,
  lane: Lane,
  number: Size,
  page: Page,
  open: u32,
  applied: u32,
  place: Int,
  amount: u32,
  allowed: u32,
  delivery: u32,
) {
  spec turn = number * page_size + place
  spec cart = @cart(lane)

  require @has_page(number, page), place == open.trailing_zeros(), place < page_size
  require @has_queue(lane, number, turn, open), @has_applied(lane, number, turn, applied)
  require amount == gift(@sale, cart, turn), delivery == delivery_at(@sale, cart, turn + 1)
  require cart.lines.size == 0 or @allows_on(lane, turn + 1, number, allowed)

  spec bit = u32(1) << place
  spec rest = still_open(open, bit, allowed, delivery, page.free_deliveries)
  claim @has_queue(lane, number, turn + 1, rest)
  claim @has_applied(lane, number, turn + 1, applied | (if amount != 0 { bit } else { 0 }))

  first_bit(open)
  prove cart.lines.size > 0
  prove every other in 0..page_size {
    is_queued_right(@sale, cart, turn + 1, number * page_size + other, has_bit32(rest, other))
  } by {
    position = number * page_size + other
    prove has_bit32(rest, other)
      == (has_bit32(open, other)
        and other != place
        and has_bit32(allowed, other)
        and not (delivery == 0 and has_bit32(page.free_deliveries, other)))
    rules.closed_gives_nothing(@sale, cart, turn + 1, position)
    if other > place and delivery == 0 and has_bit32(open, other) {
      pages.has_the_rule(@sale, @plan, number, other)
      rules.delivery_is_waived_once(@sale, cart, turn + 1, position)
    }
  }
}
