// Why a shrinker's lines keep losing money in the same way.

part of shrinker

pub spec fn Shrinker.fits(self, plan: Plan) -> Bool {
  @till.fits(plan) and @trial.fits(plan) and @kind.size == @offers.size == plan.words
}

spec fn Shrinker.is_ready(self, sale: Sale, plan: Plan) -> Bool {
  plan.is_for(sale) and @fits(plan) and are_offers_to(sale, @shopper, @offers)
}

spec fn Shrinker.cart_with(self, lines: [Line]) -> Visit { Visit { ..@shopper, lines } }

spec fn Shrinker.is_losing(self, sale: Sale, lines: [Line]) -> Bool {
  loses_with(sale, @cart_with(lines), @kind)
}

spec fn loses_with(sale: Sale, cart: Visit, kind: [u64]) -> Bool {
  opaque

  can_price(sale, cart) and sells_below_cost(sale, cart) and is_set_of(sale, cart, kind)
}

// Every step only takes things away, and keeps the loss and the worst line that it was given.
spec fn Shrinker.follows(self, sale: Sale, plan: Plan, before: Shrinker) -> Bool {
  @keeps_the_loss(sale, plan, before) and @worst_item() == before.worst_item()
}

spec fn Shrinker.worst_item(self) -> Size? { @lines.get(try @worst)?.item }

spec fn Shrinker.keeps_the_loss(self, sale: Sale, plan: Plan, before: Shrinker) -> Bool {
  @is_ready(sale, plan)
    and have_no_more(@lines, before.lines)
    and if before.has_a_loss(sale) { @has_a_loss(sale) }
}

spec fn Shrinker.has_a_loss(self, sale: Sale) -> Bool {
  @is_losing(sale, @lines) and @till.has_priced(sale, @cart_with(@lines))
}

spec fn units(lines: [Line]) -> Int { lines.sum(line => line.quantity) }

// `kept` has only coupons and a card of the cart's, but enough of them for these promotions.
spec fn keeps_offers(sale: Sale, cart: Visit, kept: Visit, promotions: [Size]) -> Bool {
  (every code in kept.coupons { cart.coupons.has(code) })
    and (kept.card is none or kept.card == cart.card)
    and every position in promotions { is_offered(sale, kept, position) }
}

proof fn loses_without_idle_offers(sale: Sale, cart: Visit, kept: Visit, promotions: [Size]) {
  require is_loss(sale, cart, promotions), kept.lines == cart.lines, kept.off == cart.off
  require if every position in promotions { is_offered(sale, cart, position) } {
    keeps_offers(sale, cart, kept, promotions)
  }

  claim can_price(sale, kept) and sells_below_cost(sale, kept)
  claim every at: Int {
    rules.lost_on_line(sale, kept, at) == rules.lost_on_line(sale, cart, at)
  }

  claim every position: Int { gift(sale, kept, position) == gift(sale, cart, position) }
  claim every position: Int {
    position < sale.promotions.size or gift(sale, cart, position) == 0
  }

  rules.applied_are_the_givers(sale, cart, sale.promotions.size)
  rules.goes_the_same_way(sale, cart, kept, sale.promotions.size)
}
