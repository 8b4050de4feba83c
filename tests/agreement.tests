// Compares the package with the model, on made-up sales.
import promostack {
  Amount, Cart, Line, Loss, Receipt, Report, Sale, Spending, price, price_without, run, totals,
}
import random

import ./made_up { any_bulk_order, any_carts, any_sale, scales }
import ./model { Outcome }

test "a receipt matches the model" (seed: u32) {
  var rng = random.new(seed)
  for scale in scales {
    sale = any_sale(edit rng, seed % 12, scale)
    for cart in any_carts(edit rng, sale, 8) {
      expect_receipt(price(sale, cart), model.outcome(sale, cart))
    }
  }
}

test "a receipt with promotions off matches a sale that lacks them" (seed: u32) {
  var rng = random.new(seed)
  sale = any_sale(edit rng, 1 + seed % 12, scales[rng.below(4)])
  for cart in any_carts(edit rng, sale, 8) {
    var off = List<Size>()
    for _ in 0..rng.below(6) { off.push(rng.below(sale.promotions.size)) }
    expect_receipt(price_without(sale, cart, off), model.outcome_without(sale, cart, off))
  }
}

fn expect_receipt(receipt: Receipt, expected: Outcome) {
  expect (receipt.total.units, receipt.cost.units) == (expected.total, expected.cost)
  expect receipt.item_discounts.map(amount => amount.units) == expected.item_discounts
  expect receipt.promotions() == expected.applied()
  expect receipt.savings.all(saving => saving.amount.units == expected.spent[saving.promotion])
}

// These are on both sides of the sizes at which a set of promotions needs another page or word.
const promotion_counts = [0, 1, 3, 6, 12, 32, 33, 64, 65, 70]

fn any_sample(seed: u32) -> (Sale, List<Cart>) {
  var rng = random.new(seed)
  sale =
    any_sale(edit rng, promotion_counts[rng.below(promotion_counts.size)], scales[rng.below(4)])
  carts = any_carts(edit rng, sale, rng.below(80))
  (sale, carts)
}

test "the lanes' totals match the model" (seed: u32) {
  (sale, carts) = any_sample(seed)
  expect totals(sale, carts).map(total => total.units)
    == carts.map(cart => model.outcome(sale, cart).total)
}

test "the totals match the model when budgets are enforced" (seed: u32) {
  (sale, carts) = any_sample(seed)
  enforced = Sale { ..sale, enforces_budgets: true }
  expect totals(enforced, carts).map(total => total.units)
    == model.day(enforced, carts).outcomes.map(outcome => outcome.total)
}

test "a report matches the model" (seed: u32) {
  (sale, carts) = any_sample(seed)
  expect_model_report(sale, carts)
}

test "a report matches the model when budgets are enforced" (seed: u32) {
  (sale, carts) = any_sample(seed)
  expect_model_report(Sale { ..sale, enforces_budgets: true }, carts)
}

test "an example matches the model when most parts of its cart would lose too" (seed: u32) {
  var rng = random.new(seed)
  scale = scales[rng.below(4)]
  sale = Sale { ..any_sale(edit rng, rng.below(5), scale), delivery_cost: Amount.units(2 * scale) }
  for _ in 0..4 {
    parts = any_carts(edit rng, sale, 1 + rng.below(4))
    expect_model_report(sale, [Cart { ..parts[0], lines: parts.flat_map(part => part.lines) }])
  }
}

test "an example matches the model when only some quantities lose" (seed: u32) {
  var rng = random.new(seed)
  for _ in 0..4 {
    (sale, cart) = any_bulk_order(edit rng)
    expect_model_report(sale, [cart])
  }
}

test "a report on several batches matches the model" {
  set_time_limit(120s)
  var rng = random.new(each(1, 2))
  sale = any_sale(edit rng, 6, scales[1])
  expect_model_report(sale, any_carts(edit rng, sale, 2100))
}

test "budgets that last for several batches stop where the model's do" {
  set_time_limit(120s)
  var rng = random.new(each(1, 2))
  var sale = Sale { ..any_sale(edit rng, 6, scales[1]), budget: none }
  carts = any_carts(edit rng, sale, 1300)
  for position, spending in run(sale, carts).by_promotion {
    sale.promotions[position].budget = Amount.units(spending.spent.units * (6 - position) / 7)
  }

  expect_model_report(Sale { ..sale, enforces_budgets: true }, carts)
}

test "budgets run out among long carts where the model's do" (seed: u32) {
  set_time_limit(120s)
  var rng = random.new(seed)
  var sale = any_sale(edit rng, 1 + rng.below(6), scales[rng.below(4)])
  carts = any_carts(edit rng, sale, 33 + rng.below(40))
    .map(cart => Cart { ..cart, lines: cart.lines.repeat(5) })
  for position, spending in run(sale, carts).by_promotion {
    sale.promotions[position].budget = Amount.units(rng.below(spending.spent.units + 1))
  }

  expect_model_report(sale, carts)
}

fn expect_model_report(sale: Sale, carts: [Cart]) {
  report = run(sale, carts)
  day = model.day(sale, carts)
  outcomes = day.outcomes
  expect report.revenue.units == outcomes.sum(outcome => outcome.total)
  expect report.cost.units == outcomes.sum(outcome => outcome.cost)
  in_all = outcomes.map(outcome => outcome.spent.sum())
  expect_spending(report.overall, sale.budget, in_all, day.ended_at)
  expect report.by_promotion.size == sale.promotions.size
  for position, spending in report.by_promotion {
    budget = sale.promotions[position].budget
    by_cart = outcomes.map(outcome => outcome.spent[position])
    expect_spending(spending, budget, by_cart, day.stopped_at[position])
  }

  expect_combinations(report, outcomes)
  expect_kinds_of_loss(report, outcomes)
  expect List.filled_by(carts.size, at => report.off_for(at)) == day.off
  for loss in report.losses {
    (source, off) = (carts[loss.example.from_cart], day.off[loss.example.from_cart])
    expect_small_example(sale, source, off, loss)
    expect is_part_of(loss.example.cart, source) and is_of_kind(sale, source, off, loss)
  }
}

// Whether taking lines, units, coupons or the card away from a cart can leave this part.
fn is_part_of(part: Cart, cart: Cart) -> Bool {
  are_part_of(part.lines, cart.lines)
    and part.coupons.all(code => cart.coupons.has(code))
    and (part.card is none or part.card == cart.card)
}

fn are_part_of(part: [Line], lines: [Line]) -> Bool {
  var found: Size = 0
  for line in lines {
    wanted = part.get(found) else break
    if wanted.item == line.item and wanted.quantity <= line.quantity { found += 1 }
  }

  found == part.size
}

// Whether the part's line at `at` can be what's left of the line at `source`.
fn can_come_from(part: [Line], at: Size, lines: [Line], source: Size) -> Bool {
  are_part_of(part[..at], lines[..source])
    and are_part_of([part[at]], [lines[source]])
    and are_part_of(part[at + 1..], lines[source + 1..])
}

fn expect_spending(spending: Spending, budget: Amount?, by_cart: [Int], stopped_at: Size?) {
  expect spending.spent.units == by_cart.sum()
  expect spending.carts == by_cart.count(amount => amount > 0)

  var spent = 0, over_at = stopped_at
  for at, amount in by_cart {
    spent += amount
    if over_at is none and budget is some(limit) and spent > limit.units { over_at = at }
  }

  expect spending.over_budget_at == over_at
}

fn expect_combinations(report: Report, outcomes: [Outcome]) {
  var expected = Map<List<Size>, (Int, Int)>()
  for outcome in outcomes { count_in(edit expected, outcome, outcome.spent.sum()) }
  expect report.combinations.map(each => (each.promotions, Int(each.carts), each.spent.units))
    == largest_first(expected)
}

fn expect_kinds_of_loss(report: Report, outcomes: [Outcome]) {
  var expected = Map<List<Size>, (Int, Int)>()
  for outcome in outcomes {
    if outcome.total < outcome.cost {
      count_in(edit expected, outcome, outcome.cost - outcome.total)
    }
  }

  expect report.losses.size == expected.size
  expect Map.of(report.losses, loss => (loss.promotions, (Int(loss.carts), loss.lost.units)))
    == expected
  expect report.losses.map(loss => -loss.lost.units).is_sorted()
}

fn expect_small_example(sale: Sale, source: Cart, off: [Size], loss: Loss) {
  cart = loss.example.cart
  expect is_of_kind(sale, cart, off, loss)
  expect_receipt(loss.example.receipt, model.outcome_without(sale, cart, off))
  var spare = List<Int>()
  for at, line in cart.lines {
    var shorter = copy cart
    _ = shorter.lines.remove(at)
    if is_of_kind(sale, shorter, off, loss) { spare.push(at) }
    for quantity in Set.of(List.filled_by(20, below => below + 1) + [line.quantity - 1]) {
      if not (1 <= quantity < line.quantity) { continue }
      var fewer = copy cart
      fewer.lines[at].quantity = quantity
      expect not is_of_kind(sale, fewer, off, loss)
    }
  }

  // One line is what's left of the worst, and no other can be spared.
  if model.outcome_without(sale, source, off).worst_line(sale, source) is some(worst) {
    expect any kept in 0..cart.lines.size {
      can_come_from(cart.lines, kept, source.lines, worst) and spare.all(at => at == kept)
    }
  } else {
    expect spare == []
  }

  for at in 0..cart.coupons.size {
    var fewer = copy cart
    _ = fewer.coupons.remove(at)
    expect not is_of_kind(sale, fewer, off, loss)
  }

  expect cart.card is none or not is_of_kind(sale, Cart { ..cart, card: none }, off, loss)
}

fn is_of_kind(sale: Sale, cart: Cart, off: [Size], loss: Loss) -> Bool {
  outcome = model.outcome_without(sale, cart, off)
  outcome.total < outcome.cost and outcome.applied() == loss.promotions
}

// Adds one cart, and an amount, to the entry for the cart's promotions.
fn count_in(edit sums: Map<List<Size>, (Int, Int)>, outcome: Outcome, amount: Int) {
  (carts, sum) = sums.get(outcome.applied()) else (0, 0)
  sums[outcome.applied()] = (carts + 1, sum + amount)
}

fn largest_first(sums: Map<List<Size>, (Int, Int)>) -> List<(List<Size>, Int, Int)> {
  sums.map((promotions, (carts, sum)) => (promotions, carts, sum)).sorted_by(entry => -entry.2)
}
