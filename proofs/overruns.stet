// How the search narrows down the carts among which each budget runs out.

part of overruns

// The carts from `start` up to `end`, out of all those in `visits`.
spec data Span { sale: Sale, visits: List<Visit>, start: Int, end: Int }

spec fn span_of(sale: Sale, carts: [Cart], start: Int, count: Int) -> Span {
  Span { sale, visits: each_alone(carts), start, end: start + count }
}

spec fn Span.carts(self) -> [Visit] {
  if 0 <= @start <= @end <= @visits.size { @visits[@start..@end] } else { [] }
}

spec fn Span.part_start(self, number: Int, size: Int) -> Int { min(@start + number * size, @end) }

spec fn Span.part(self, number: Int, size: Int) -> Span {
  Span { ..self, start: @part_start(number, size), end: @part_start(number + 1, size) }
}

spec fn Span.has_parts(self, parts: [Sums], size: Int) -> Bool {
  0 <= @start <= @end <= @visits.size
    and size > 0
    and @part_start(parts.size, size) == @end
    and every number, sums in parts { sums.are_of(@sale, @part(number, size).carts()) }
}

spec fn Span.has_postings(self, postings: [Posting], keys: Keys) -> Bool {
  every place, posting in postings {
    posting.cart == @start + place
      and @visits.get(posting.cart) is some(visit)
      and is_posting_of(@sale, visit, posting, keys)
  }
}

spec fn is_posting_of(sale: Sale, visit: Visit, posting: Posting, keys: Keys) -> Bool {
  can_price(sale, visit)
    and posting.paise == saved_on(sale, visit)
    and keys.know(posting.cart, sale.promotions.size)
    and keys.kind(posting.key, posting.cart) == kind_of(sale, visit)
}

spec fn Balance.is_at(self, span: Span, cart: Int) -> Bool {
  @account.limit(span.sale) is not none
    and 0 <= @unspent == @account.left_before(span.sale, span.visits, cart)
}

spec fn Span.overspends(self, account: Account) -> Bool {
  account.left_before(@sale, @visits, @end) < 0
}

spec fn Span.exhausts(self, balances: [Balance]) -> Bool {
  every balance in balances { balance.is_at(self, @start) and @overspends(balance.account) }
}

spec fn has_balance(balances: [Balance], account: Account) -> Bool {
  any balance in balances { balance.account == account }
}

spec fn has_overrun(found: [Overrun], account: Account) -> Bool {
  any overrun in found { overrun.account == account }
}

spec fn Overrun.is_right(self, sale: Sale, visits: [Visit]) -> Bool {
  @account.is_in(sale)
    and @cart < visits.size
    and @account.left_before(sale, visits, @cart + 1)
      < 0
      <= @account.left_before(sale, visits, @cart)
}

// Each overrun is right, and each balance has one.
spec fn settles(sale: Sale, visits: [Visit], found: [Overrun], balances: [Balance]) -> Bool {
  (every overrun in found { overrun.is_right(sale, visits) })
    and every balance in balances { has_overrun(found, balance.account) }
}

// The cart is that of one of the account's overruns, or none if it has none.
spec fn is_noted(found: [Overrun], account: Account, cart: Size?) -> Bool {
  if cart is some(at) {
    found.has(Overrun { account, cart: at })
  } else {
    not has_overrun(found, account)
  }
}

// Each balance that the span exhausts has gone to a part that exhausts it.
spec fn Span.deals(self, balances: [Balance], dealt: [List<Balance>], size: Int) -> Bool {
  (every number, hand in dealt { @part(number, size).exhausts(hand) })
    and every balance in balances {
      if @overspends(balance.account) {
        any hand in dealt { has_balance(hand, balance.account) }
      }
    }
}

proof fn Span.is_charged_to(self, account: Account) {
  require 0 <= @start <= @end <= @visits.size, account.limit(@sale) is not none
  claim account.left_before(@sale, @visits, @end)
    == account.left_before(@sale, @visits, @start) - account.spent_on(@sale, @carts())
  claim account.spent_on(@sale, @carts()) >= 0

  prove every cart in @carts() { account.charge(@sale, cart) >= 0 } by {
    rules.stays_in_bounds(@sale, cart, @sale.promotions.size)
    if account is :promotion(position) { rules.gift_is_in_bounds(@sale, cart, position) }
  }
}
