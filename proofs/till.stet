// What a till holds as it prices a cart, in the words of rules.stet.

part of till

pub spec fn Till.fits(self, plan: Plan) -> Bool {
  @open.size == plan.words and @applied.size == plan.words
}

pub spec fn Till.has_priced(self, sale: Sale, cart: Visit) -> Bool {
  @subtotal == full_price(sale, cart) - fee(sale, cart)
    and @cost == full_cost(sale, cart)
    and @is_at(sale, cart, sale.promotions.size)
    and (every at, rung in @lines { rung.listed == line_price(sale, cart.lines[at]) })
    and lists_gifts(sale, cart, sale.promotions.size, @savings)
    and sets.is_set_of(sale, cart, @applied)
}

spec fn Rung.is_for(self, sale: Sale, plan: Plan, line: Line) -> Bool {
  line.item < plan.goods.size
    and @category == plan.goods[line.item].category
    and @listed == line_price(sale, line)
}

spec fn Till.has_rung_up(self, sale: Sale, plan: Plan, cart: Visit) -> Bool {
  @subtotal == full_price(sale, cart) - fee(sale, cart)
    and @cost == full_cost(sale, cart)
    and @lines.size == cart.lines.size
    and every at, rung in @lines { rung.is_for(sale, plan, cart.lines[at]) }
}

spec fn Till.is_pricing(self, sale: Sale, plan: Plan, cart: Visit) -> Bool {
  plan.is_for(sale) and @fits(plan) and can_price(sale, cart) and @has_rung_up(sale, plan, cart)
}

spec fn Till.is_at(self, sale: Sale, cart: Visit, turn: Int) -> Bool {
  @discount == discount_at(sale, cart, turn)
    and @delivery == delivery_at(sale, cart, turn)
    and @lines.size == cart.lines.size
    and every at, rung in @lines { rung.left == left_at(sale, cart, turn, at) }
}

spec fn Till.has_reached(self, sale: Sale, cart: Visit, word: Int, turn: Int) -> Bool {
  @is_at(sale, cart, turn)
    and lists_gifts(sale, cart, turn, @savings)
    and every position in word * word_bits..@open.size * word_bits {
      set_has(@open, position) == is_allowed(sale, cart, turn, position)
    }
}

spec fn is_covering(sale: Sale, cart: Visit, word: Int, at: Int, covering: u64) -> Bool {
  every place in 0..word_bits {
    has_bit(covering, place) == covers_line(sale, cart, word * word_bits + place, at)
  }
}

spec fn Till.has_covering(self, sale: Sale, cart: Visit, word: Int) -> Bool {
  every at, rung in @lines { is_covering(sale, cart, word, at, rung.covering) }
}

spec fn marks_covered(sale: Sale, cart: Visit, turn: Int, lines: [Rung], bit: u64) -> Bool {
  every at, rung in lines {
    ((rung.covering & bit) != 0) == covers_line(sale, cart, turn, at)
  }
}

proof fn looks_up_covering(sale: Sale, plan: Plan, cart: Visit, word: Size, at: Size) {
  require plan.is_for(sale),
    word < plan.words,
    at < cart.lines.size,
    cart.lines[at].item < plan.goods.size

  spec category = plan.goods[cart.lines[at].item].category
  claim is_covering(
    sale,
    cart,
    word,
    at,
    sets.table_word(plan.categories.sets, plan.words, category, word),
  )
}

// Nothing changes on the way to the next promotion that's to be tried.
proof fn passes_over(sale: Sale, cart: Visit, first: Int, turn: Int, to_try: u64, next: Int) {
  require 0 <= first <= turn <= next <= first + word_bits
  require every place in 0..word_bits {
    is_queued_right(sale, cart, turn, first + place, has_bit(to_try, place))
  }

  require every place in 0..next - first { not has_bit(to_try, place) }
  claim every position in turn..next { gift(sale, cart, position) == 0 }
  claim rules.is_unchanged(sale, cart, turn, next)
}
