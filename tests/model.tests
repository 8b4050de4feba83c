// A slow model of a sale, written from README.md's words. It calls none of the package's code.
import ../sale { Amount, Cart, Percent, Sale }

// Amounts are in paise. `spent` has one for every promotion, which is 0 if it didn't apply.
pub data Outcome { total: Int, cost: Int, item_discounts: List<Int>, spent: List<Int> }

pub fn Outcome.applied(self) -> List<Size> {
  var positions = List<Size>()
  for position, amount in @spent {
    if amount > 0 { positions.push(position) }
  }

  positions
}

pub fn outcome(sale: Sale, cart: Cart) -> Outcome {
  var spent = List.filled(sale.promotions.size, 0), off = List.filled(cart.lines.size, 0)
  if cart.lines.is_empty() {
    return Outcome { total: 0, cost: 0, item_discounts: off, spent }
  }

  prices = cart.lines.map(line => sale.items[line.item].price.units * line.quantity)
  var fee: Int = sale.delivery_fee.units, used_groups = Set<Text>()
  for position, promotion in sale.promotions {
    var covered = List<Int>()
    for at, line in cart.lines {
      category = sale.items[line.item].category
      if promotion.categories.size == 0 or promotion.categories.has(category) { covered.push(at) }
    }

    spend = covered.sum(at => prices[at] - off[at])
    qualifies = (promotion.coupon is none or cart.coupons.any(code => promotion.coupon == code))
      and (promotion.cards.size == 0 or promotion.cards.any(card => cart.card == card))
      and promotion.exclusive_groups.all(group => not used_groups.has(group))
      and covered.size > 0
      and spend >= promotion.min_spend.units

    if not qualifies { continue }

    var limits: List<Int> = match promotion.benefit {
      :percent_off(percent) if promotion.rounds_up => [whole_rupees(spend, percent), spend]
      :percent_off(percent) => [Int(i128(spend) * percent.units / 10_000)]
      :amount_off(amount) => [amount.units, spend]
      :free_delivery => [fee]
    }

    is_on_items = promotion.benefit != :free_delivery
    if promotion.cap is some(cap) { limits.push(cap.units) }
    if is_on_items and sale.cart_cap is some(cap) { limits.push(cap.units - off.sum()) }
    given = limits.sorted()[0]
    if given == 0 { continue }

    spent[position] = given
    used_groups.extend(promotion.exclusive_groups)
    if is_on_items {
      var before: i128 = 0
      for at in covered {
        through = before + prices[at] - off[at]
        off[at] += Int(given * through / spend - given * before / spend)
        before = through
      }
    } else {
      fee -= given
    }
  }

  goods = cart.lines.sum(line => sale.items[line.item].cost.units * line.quantity)
  total = prices.sum() - off.sum() + fee
  Outcome { total, cost: goods + sale.delivery_cost.units, item_discounts: off, spent }
}

// The first line whose cost is furthest above what's paid for it, if any is above it.
pub fn Outcome.worst_line(self, sale: Sale, cart: Cart) -> Int? {
  lost = List.filled_by(cart.lines.size, at => {
    (item, quantity) = (sale.items[cart.lines[at].item], cart.lines[at].quantity)
    item.cost.units * quantity - (item.price.units * quantity - @item_discounts[at])
  })

  lost.find_where(amount => amount > 0 and lost.all(other => other <= amount))
}

// The exact percentage is in millionths of a rupee, and any that are left over cost one more rupee.
fn whole_rupees(spend: Int, percent: Percent) -> Int {
  exact = i128(spend) * percent.units
  100 * (Int(exact / 1_000_000) + if exact % 1_000_000 == 0 { 0 } else { 1 })
}

// Takes some promotions out of the sale, and gives the answer by the whole sale's positions.
pub fn outcome_without(sale: Sale, cart: Cart, off: [Size]) -> Outcome {
  kept = positions_in(sale).filter(position => not off.has(position))
  found =
    outcome(Sale { ..sale, promotions: kept.map(position => sale.promotions[position]) }, cart)
  var spent = List.filled(sale.promotions.size, 0)
  for at, position in kept { spent[position] = found.spent[at] }
  Outcome { ..found, spent }
}

fn positions_in(sale: Sale) -> List<Size> { List.filled_by(sale.promotions.size, at => Size(at)) }

// What each cart got and what was off for it, and the cart at which each budget stopped.
pub data Day {
  outcomes: List<Outcome> = [],
  off: List<List<Size>> = [],
  stopped_at: List<Size?>,
  ended_at: Size? = none,
}

pub fn day(sale: Sale, carts: [Cart]) -> Day {
  all = positions_in(sale)
  var found = Day { stopped_at: List<Size?>.filled(all.size, none) }
  var spent = List.filled(all.size, 0), off = List<Size>()
  for at, cart in carts {
    var got = outcome_without(sale, cart, off)
    for position, promotion in sale.promotions {
      if is_too_much(sale, spent[position] + got.spent[position], promotion.budget) {
        found.stopped_at[position] = at
        off.push(position)
        got = outcome_without(sale, cart, off)
      }
    }

    if is_too_much(sale, spent.sum() + got.spent.sum(), sale.budget) {
      (found.ended_at, off) = (at, all)
      got = outcome_without(sale, cart, off)
    }

    for position, amount in got.spent { spent[position] += amount }
    found.outcomes.push(got)
    found.off.push(off.sorted())
  }

  found
}

fn is_too_much(sale: Sale, paise: Int, budget: Amount?) -> Bool {
  sale.enforces_budgets and budget is some(limit) and paise > limit.units
}
