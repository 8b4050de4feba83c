// Sales that enforce their budgets, with answers that were worked out by hand.
import promostack {
  Amount, BadCart, Cart, Combination, Example, Item, Line, Promotion, Report, Sale, Spending,
  SumTooLarge, price, price_without, run, totals,
}

fn enforcing(take promotions: List<Promotion>) -> Sale {
  Sale {
    items: [
      Item { name: "Kurta", price: 1000, cost: 750 },
      Item { name: "Diya", price: 50, cost: 30 },
      Item { name: "Lamp", price: 100, cost: 120 },
    ],
    promotions,
    enforces_budgets: true,
  }
}

const kurta = Cart { lines: [Line { item: 0 }] }
const diya = Cart { lines: [Line { item: 1 }] }
const lamp = Cart { lines: [Line { item: 2 }] }
const unknown = Cart { lines: [Line { item: 3 }] }

const tenth = Promotion { name: "A", benefit: :percent_off(10) }
const fifty = Promotion { name: "B", benefit: :amount_off(50) }

// Where each promotion's budget ran out, and then the whole sale's.
fn stops_in(report: Report) -> List<Size?> {
  (report.by_promotion + [report.overall]).map(spending => spending.over_budget_at)
}

test "a promotion that stops gives nothing to any later cart, however small" {
  sale = enforcing([Promotion { ..tenth, budget: 250 }])
  carts = [kurta, kurta, kurta, diya]
  expect totals(sale, carts) == [900, 900, 1000, 50]

  report = run(sale, carts)
  expect report.by_promotion == [Spending { carts: 2, spent: 200, over_budget_at: 2 }]
  expect report.off_for(1) == [] and report.off_for(2) == [0] and report.off_for(3) == [0]
  expect report.off_for(carts.size) == [0]
}

test "a budget that isn't enforced stops nothing" {
  sale = Sale { ..enforcing([Promotion { ..tenth, budget: 250 }]), enforces_budgets: false }
  carts = [kurta, kurta, kurta, diya]
  expect totals(sale, carts) == [900, 900, 900, 45]

  report = run(sale, carts)
  expect report.by_promotion == [Spending { carts: 4, spent: 305, over_budget_at: 2 }]
  expect report.off_for(each(0..4)) == []
}

test "a budget that's spent exactly runs out at the next cart that would get something" {
  sale = enforcing([Promotion { ..tenth, budget: 200 }])
  carts = [kurta, kurta, Cart { lines: [] }, diya]
  expect totals(sale, carts) == [900, 900, 0, 50]

  report = run(sale, carts)
  expect stops_in(report) == [3, none] and stops_in(run(sale, carts[..2])) == [none, none]
}

test "a budget of nothing stops at once, but not for a cart that's priced alone" {
  sale = enforcing([Promotion { ..tenth, budget: 0 }])
  expect totals(sale, [kurta, kurta]) == [1000, 1000] and price(sale, kurta).total == 900
  expect run(sale, [kurta, kurta]).by_promotion
    == [Spending { carts: 0, spent: 0, over_budget_at: 0 }]
}

test "a promotion that stops lets its rival in" {
  sale = enforcing([
    Promotion { ..tenth, budget: 150, exclusive_groups: ["one"] },
    Promotion { name: "B", benefit: :amount_off(300), min_spend: 500, exclusive_groups: ["one"] },
  ])

  carts = [kurta, Cart { lines: [Line { item: 0 }, Line { item: 1, quantity: 2 }] }]
  expect totals(sale, carts) == [900, 800]

  report = run(sale, carts)
  expect stops_in(report) == [1, none, none]
  expect price_without(sale, carts[1], report.off_for(1)).item_discounts == [272.72, 27.28]
  [loss] = report.losses else panic("there's one kind of loss")
  expect loss.promotions == [1] and loss.carts == 1 and loss.lost == 10
  receipt = price_without(sale, kurta, [0])
  expect loss.example == Example { cart: kurta, receipt, from_cart: 1 } and report.off_for(1) == [0]
  expect receipt.total == 700 and receipt.cost == 750
}

test "a stop can let a cart reach free delivery, which stops in the same way" {
  free = Promotion { name: "B", benefit: :free_delivery, min_spend: 1000, budget: 60 }
  sale = Sale {
    ..enforcing([Promotion { ..tenth, budget: 100 }, free]),
    delivery_fee: 49,
    delivery_cost: 60,
  }

  carts = [kurta, kurta, kurta]
  expect totals(sale, carts) == [949, 1000, 1049]

  report = run(sale, carts)
  expect report.by_promotion.map(each => each.spent) == [100, 49]
  expect stops_in(report) == [1, 2, none]
}

fn capped(second_budget: Amount) -> Sale {
  first = Promotion { name: "A", benefit: :percent_off(20), cap: 120, budget: 120 }
  second = Promotion { name: "B", benefit: :amount_off(100), budget: second_budget }
  Sale { ..enforcing([first, second]), cart_cap: 150 }
}

test "a budget is judged after the caps, and a stopped promotion uses none of the cart's" {
  (sale, carts) = (capped(130), [kurta, kurta, kurta])
  expect totals(sale, carts) == [850, 900, 1000]
  expect stops_in(run(sale, carts)) == [1, 2, none]
}

test "one stop can cause another at the same cart" {
  (sale, carts) = (capped(129.99), [kurta, kurta, kurta])
  expect totals(sale, carts) == [850, 1000, 1000]
  expect stops_in(run(sale, carts)) == [1, 1, none]
}

test "the sale's end switches every promotion off" {
  (sale, carts) = (Sale { ..enforcing([tenth, fifty]), budget: 250 }, [kurta, kurta, lamp])
  expect totals(sale, carts) == [850, 1000, 100]

  report = run(sale, carts)
  expect report.overall == Spending { carts: 1, spent: 150, over_budget_at: 1 }
  expect stops_in(report) == [none, none, 1] and report.revenue == 1950 and report.cost == 1620
  expect report.combinations == [
    Combination { promotions: [0, 1], carts: 1, spent: 150 },
    Combination { promotions: [], carts: 2, spent: 0 },
  ]
  [loss] = report.losses else panic("there's one kind of loss")
  expect loss.promotions == [] and loss.carts == 1 and loss.lost == 20
  expect loss.example.cart == lamp and loss.example.from_cart == 2 and report.off_for(2) == [0, 1]
}

test "a bad cart is refused, before the sale ends or after" {
  sale = Sale { ..enforcing([tenth, fifty]), budget: each(250, 9000) }
  carts = [kurta, kurta, lamp, unknown, unknown]
  expect run(sale, carts) fails BadCart { cart: 3, problem: :unknown_item(3) }
  expect totals(sale, carts) fails BadCart { cart: 3, problem: :unknown_item(3) }
}

test "the sale's budget is judged after the promotions' own" {
  sale = Sale { ..enforcing([Promotion { ..tenth, budget: 100 }, fifty]), budget: 250 }
  carts = [kurta, kurta, lamp]
  expect totals(sale, carts) == [850, 950, 50]

  report = run(sale, carts)
  expect stops_in(report) == [1, none, none] and report.overall.spent == 250
  [loss] = report.losses else panic("there's one kind of loss")
  expect loss.promotions == [1] and loss.lost == 70
  expect report.off_for(loss.example.from_cart) == [0]
}

test "a promotion can stop at the cart where the sale ends" {
  sale = Sale { ..enforcing([Promotion { ..tenth, budget: 100 }, fifty]), budget: 199.99 }
  carts = [kurta, kurta, lamp]
  expect totals(sale, carts) == [850, 1000, 100]

  report = run(sale, carts)
  expect stops_in(report) == [1, none, 1] and report.by_promotion[1].spent == 50
}

test "a stop can save a later promotion that was short too, by letting its rival in" {
  sale = enforcing([
    Promotion { ..tenth, budget: 0, exclusive_groups: ["one"] },
    Promotion { ..fifty, min_spend: 500, exclusive_groups: ["one", "two"] },
    Promotion { ..tenth, name: "C", budget: 5, exclusive_groups: ["two"] },
  ])

  expect totals(sale, [kurta, diya]) == [950, 45]
}

test "a budget stops at the right cart, at the edges of a batch too" {
  set_time_limit(120s)
  paid_for = each(255, 256, 767, 768, 1023, 1024, 1099)
  budget = Amount(50 * paid_for)
  sale = each(enforcing([Promotion { ..fifty, budget }]), Sale { ..enforcing([fifty]), budget })
  carts = List.filled(1100, kurta)
  expect totals(sale, carts)
    == List.filled_by(1100, at => Amount(if at < paid_for { 950 } else { 1000 }))
}

test "the first bad cart is named, when batches are priced ahead" {
  var carts = List.filled(700, kurta)
  (carts[300], carts[600]) = (unknown, unknown)
  sale = Sale { ..enforcing([fifty]), budget: each(500, 14_000, 90_000) }
  expect totals(sale, carts) fails BadCart { cart: 300, .. }
}

test "only what the carts really got can be too large a sum" {
  most = Amount.units(Int.max_value())
  free = Promotion { name: "Free", benefit: :percent_off(100), budget: most }
  sale = Sale { ..enforcing([free]), items: [Item { name: "Palace", price: most, cost: 0 }] }
  palace = Cart { lines: [Line { item: 0 }] }
  report = run(sale, [palace, palace])
  expect report.revenue == most and report.overall.spent == most and stops_in(report) == [1, none]
  expect run(sale, [palace, palace, palace]) fails SumTooLarge {}
}
