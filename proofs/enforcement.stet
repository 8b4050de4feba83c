// What a purse holds as it serves the carts, and why a new stop leaves the earlier ones right.

part of enforcement

spec fn Purse.earlier(self, carts: [Cart]) -> [Visit] {
  @stops.visits(carts[..min(@served, carts.size)], 0)
}

spec fn Purse.next(self, carts: [Cart]) -> Visit {
  visit_of(carts.get(@served) else Cart { lines: [] }, @stops.off_at(@served))
}

// The sale is still on, and each stop was needed and came before this turn of the next cart.
spec fn Purse.is_at(self, sale: Sale, plan: Plan, carts: [Cart], turn: Int) -> Bool {
  sale.enforces_budgets
    and @served <= carts.size
    and @stops.whole_sale is none
    and @stops.by_promotion.size == sale.promotions.size
    and @has_set_of_stops(plan)
    and come_before(@stops, @served, turn)
    and (every at in 0..@served { can_price(sale, alone(carts[at])) })
    and @sums.are_of(sale, @earlier(carts))
    and keeps_budgets(sale, @earlier(carts))
    and stop_in_need(sale, carts, @stops)
}

spec fn Purse.is_between_carts(self, sale: Sale, plan: Plan, carts: [Cart]) -> Bool {
  if @stops.whole_sale is none {
    @is_at(sale, plan, carts, 0)
  } else {
    are_the_stops(sale, carts, @stops)
  }
}

spec fn Purse.has_set_of_stops(self, plan: Plan) -> Bool {
  @stopped.size == plan.words and every position in 0..plan.words * word_bits {
    set_has(@stopped, position) == @stops.is_off(position, @served)
  }
}

// The promotions before this turn can pay for the next cart.
spec fn Purse.affords(self, sale: Sale, carts: [Cart], turn: Int) -> Bool {
  keeps_own_budgets(sale, @earlier(carts) + [@next(carts)], turn)
}

spec fn Purse.falls_short(self, sale: Sale, carts: [Cart], account: Account) -> Bool {
  not account.pays_for(sale, @earlier(carts) + [@next(carts)])
}

spec fn come_before(stops: Stops, cart: Int, turn: Int) -> Bool {
  every position, stop in stops.by_promotion {
    stop is none or has_stopped(stops, position, cart, turn)
  }
}

spec fn agree_before(one: Stops, other: Stops, cart: Int, turn: Int) -> Bool {
  one.by_promotion.size == other.by_promotion.size
    and not (has_come(one.whole_sale, cart - 1) or has_come(other.whole_sale, cart - 1))
    and every position, stop in one.by_promotion {
      stop == other.by_promotion[position]
        or not (has_stopped(one, position, cart, turn) or has_stopped(other, position, cart, turn))
    }
}

proof fn adds_visits(stops: Stops, carts: [Cart], start: Int, end: Int) {
  require 0 <= start <= end <= carts.size
  claim stops.visits(carts[..end], 0)
    == stops.visits(carts[..start], 0) + stops.visits(carts[start..end], start)
}

proof fn keeps_the_past(carts: [Cart], before: Stops, after: Stops, at: Int, turn: Int) {
  require 0 <= at < carts.size, agree_before(before, after, at, turn)
  claim after.visits(carts[..at], 0) == before.visits(carts[..at], 0)
  claim on_trial(carts, after, at, turn) == on_trial(carts, before, at, turn)

  all = range_list(0, before.by_promotion.size)
  prove every earlier in 0..at { after.off_at(earlier) == before.off_at(earlier) } by {
    unfold after.off_at(earlier)
    unfold before.off_at(earlier)
    filter_same(
      all,
      position => after.is_off(position, earlier),
      position => before.is_off(position, earlier),
    )
  }

  filter_same(
    all,
    position => has_stopped(after, position, at, turn),
    position => has_stopped(before, position, at, turn),
  )
  prove stopped_before(after, at, turn) == stopped_before(before, at, turn)
}

proof fn keeps_each_trial(
  sale: Sale,
  carts: [Cart],
  before: Stops,
  after: Stops,
  cart: Int,
  turn: Int,
) {
  require agree_before(before, after, cart, turn),
    come_before(before, cart, turn),
    stop_in_need(sale, carts, before)
  claim every position, stop in before.by_promotion {
    if stop is some(at) {
      on_trial(carts, after, at, position) == on_trial(carts, before, at, position)
    }
  } by {
    if stop is some(at) { keeps_the_past(carts, before, after, at, position) }
  }
}

proof fn Purse.has_next_on_trial(self, carts: [Cart], turn: Int) {
  require @served < carts.size, @stops.whole_sale is none, come_before(@stops, @served, turn)
  claim on_trial(carts, @stops, @served, turn) == @earlier(carts) + [@next(carts)]

  prove stopped_before(@stops, @served, turn) == @stops.off_at(@served)
}

// A stop doesn't change what the earlier promotions give.
proof fn keeps_earlier_gifts(
  sale: Sale,
  earlier: [Visit],
  before: Visit,
  after: Visit,
  turn: Size,
) {
  require after == Visit { ..before, off: after.off },
    keeps_own_budgets(sale, earlier + [before], turn)
  require every position in 0..turn { after.off.has(position) == before.off.has(position) }
  claim keeps_own_budgets(sale, earlier + [after], turn)

  rules.goes_the_same_way(sale, before, after, turn)
}

proof fn spends_nothing_after_the_end(sale: Sale, carts: [Cart], stops: Stops, end: Size) {
  require stops.whole_sale == end, end < carts.size, stops.by_promotion.size == sale.promotions.size
  require keeps_budgets(sale, stops.visits(carts[..end], 0))
  claim keeps_budgets(sale, stops.visits(carts, 0))

  later = stops.visits(carts[end..carts.size], end)
  adds_visits(stops, carts, end, carts.size)
  prove carts[..carts.size] == carts
  prove every position in 0..sale.promotions.size {
    every visit in later { gift(sale, visit, position) == 0 }
  }

  prove every visit in later { rules.saved_on(sale, visit) == 0 } by {
    rules.idle_turns(sale, visit, 0, sale.promotions.size)
  }

  prove Account.whole_sale.spent_on(sale, later) == 0
  prove every position in 0..sale.promotions.size {
    Account.promotion(position).spent_on(sale, later) == 0
  }
}

proof fn Purse.has_to_end(self, sale: Sale, plan: Plan, carts: [Cart]) {
  spec turn = sale.promotions.size
  spec ended = Stops { ..@stops, whole_sale: @served }

  require @served < carts.size, @is_at(sale, plan, carts, turn), @affords(sale, carts, turn)
  require @falls_short(sale, carts, :whole_sale)

  claim are_the_stops(sale, carts, ended)

  @has_next_on_trial(carts, turn)
  keeps_the_past(carts, @stops, ended, @served, turn)
  keeps_each_trial(sale, carts, @stops, ended, @served, turn)
  spends_nothing_after_the_end(sale, carts, ended, @served)
}
