// The plain way to make a report, one cart at a time. The tests compare `run` with it, and nothing
// else calls it.

import ./batch { BadCart }
import ./combinations { Combination }
import ./losses { Loss, are_real, is_real }
import ./plain_shrinker { plain_shrink }
import ./pricing { Receipt, price }
import ./report { Report, Spending, SumTooLarge }
import ./sale { Amount, Cart, Rupees, Sale }

// Sums are in paise.
data Account { carts: Size = 0, spent: i128 = 0, over_budget_at: Size? = none }

// `shortest` is the first of the carts that has the fewest lines.
data Losing { carts: Size = 0, lost: i128 = 0, shortest: Size }

pub fn plain_run(sale: Sale, carts: [Cart]) -> Report fails BadCart | SumTooLarge {
  claim if succeeds { are_real(sale, result.stops(), result.losses) }

  var revenue: i128 = 0, cost: i128 = 0, overall = Account {}
  var by_promotion = List.filled(sale.promotions.size, Account {})
  var by_combination = Map<List<Size>, Account>(), losing = Map<List<Size>, Losing>()
  var off = List<Size>()
  for at, cart in carts {
    var receipt = receipt_of(sale, cart, at, off)
    if sale.enforces_budgets {
      for position, promotion in sale.promotions {
        saving = receipt.savings.first_where(each => each.promotion == position) else continue
        if by_promotion[position].is_short(promotion.budget, saving.amount.units) {
          by_promotion[position].over_budget_at = at
          off.push(position)
          receipt = receipt_of(sale, cart, at, off)
        }
      }

      if overall.is_short(sale.budget, receipt.savings.sum(saving => saving.amount.units)) {
        overall.over_budget_at = at
        off = List.filled_by(sale.promotions.size, position => Size(position))
        receipt = receipt_of(sale, cart, at, off)
      }
    }

    revenue += receipt.total.units
    cost += receipt.cost.units
    for saving in receipt.savings {
      budget = sale.promotions[saving.promotion].budget
      by_promotion[saving.promotion].charge(budget, at, saving.amount.units)
    }

    saved = receipt.savings.sum(saving => saving.amount.units)
    if saved > 0 { overall.charge(sale.budget, at, saved) }
    by_combination.get_or_insert(receipt.promotions(), Account {}).charge(none, at, saved)
    if receipt.is_below_cost() {
      edit kind = losing.get_or_insert(receipt.promotions(), Losing { shortest: at })
      kind.carts += 1
      kind.lost += receipt.cost.units - receipt.total.units
      if cart.lines.size < carts[kind.shortest].lines.size { kind.shortest = at }
    }
  }

  combinations = by_combination.map((promotions, account) => {
    Combination { promotions, carts: account.carts, spent: amount_of(account.spent) }
  })

  report = Report {
    revenue: amount_of(revenue),
    cost: amount_of(cost),
    overall: overall.spending(),
    by_promotion: by_promotion.map(account => account.spending()),
    combinations: combinations.sorted_by(combination => -combination.spent.units),
    losses: [],
    enforces_budgets: sale.enforces_budgets,
  }

  Report { ..report, losses: losses_of(sale, carts, report, losing) }
}

fn receipt_of(sale: Sale, cart: Cart, at: Size, off: [Size]) -> Receipt fails BadCart {
  price(sale, cart, off) catch problem { fail BadCart { cart: at, problem } }
}

fn Account.is_short(self, budget: Amount?, paise: Int) -> Bool {
  budget is some(limit) and paise > limit.units - @spent
}

fn Account.charge(edit self, budget: Amount?, cart: Size, paise: Int) {
  @carts += 1
  @spent += paise
  if @over_budget_at is none and budget is some(limit) and @spent > limit.units {
    @over_budget_at = cart
  }
}

fn Account.spending(self) -> Spending fails SumTooLarge {
  Spending { carts: @carts, spent: amount_of(@spent), over_budget_at: @over_budget_at }
}

fn losses_of(
  sale: Sale,
  carts: [Cart],
  report: Report,
  losing: Map<List<Size>, Losing>,
) -> List<Loss> fails SumTooLarge {
  claim if succeeds { are_real(sale, report.stops(), result) }

  kinds = losing.map((promotions, kind) => (promotions, kind)).sorted_by(((_, kind)) => -kind.lost)
  kinds.map(((promotions, kind)) => loss_of(sale, carts, report, promotions, kind))
}

fn loss_of(sale: Sale, carts: [Cart], report: Report, promotions: [Size], kind: Losing) -> Loss
    fails SumTooLarge {
  claim if succeeds { is_real(sale, report.stops(), result) }

  off = off_by(report, kind.shortest)
  example = plain_shrink(sale, promotions, carts[kind.shortest], kind.shortest, off)
    else panic("the cart sold below cost")
  Loss { promotions, carts: kind.carts, lost: amount_of(kind.lost), example }
}

// Returns the promotions whose enforced budget, or the whole sale's, had run out by this cart.
fn off_by(report: Report, cart: Size) -> List<Size> {
  claim result == report.stops().off_at(cart)

  var off = List<Size>()
  if not report.enforces_budgets { return off }

  for position, spending in report.by_promotion {
    if has_run_out(spending, cart) or has_run_out(report.overall, cart) { off.push(position) }
  }

  off
}

fn has_run_out(spending: Spending, cart: Size) -> Bool {
  spending.over_budget_at is some(at) and at <= cart
}

fn amount_of(paise: i128) -> Amount fails SumTooLarge {
  Rupees.units(Int.of(paise) else fail SumTooLarge {})
}
