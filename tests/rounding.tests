// Percentages that round up to a whole rupee, with answers that were worked out by hand.
import promostack { Amount, Cart, Item, Line, Percent, Promotion, Sale, price, run, totals }

const kurta = Item { name: "Kurta", category: "clothing", price: 999, cost: 750 }
const diya = Item { name: "Diya", price: 49.50, cost: 30 }

fn item_of(amount: Amount) -> Item { Item { name: "Lamp", price: amount, cost: 0 } }

fn rounded_down(percent: Percent) -> Promotion {
  Promotion { name: "{percent}% off", benefit: :percent_off(percent) }
}

fn rounded_up(percent: Percent) -> Promotion {
  Promotion { ..rounded_down(percent), rounds_up: true }
}

fn one_of_each(sale: Sale) -> Cart {
  Cart { lines: List.filled_by(sale.items.size, item => Line { item }) }
}

// Buys one of each item. The receipt, the totals and the report all have to give these amounts.
fn expect_bill(sale: Sale, given: [Amount], total: Amount) {
  cart = one_of_each(sale)
  (receipt, report) = (price(sale, cart), run(sale, [cart]))
  expect receipt.total == total and totals(sale, [cart]) == [total] and report.revenue == total
  expect receipt.savings.map(saving => saving.amount) == given.filter(amount => amount > 0)
  expect report.by_promotion.map(spending => spending.spent) == given
  expect report.combinations.map(each => each.promotions) == [receipt.promotions()]
}

test "a percentage rounds up only if it's set to" {
  expect_bill(Sale { items: [kurta], promotions: [rounded_up(15)] }, [150], 849)
  expect_bill(Sale { items: [kurta], promotions: [rounded_down(15)] }, [149.85], 849.15)
}

test "less than a paisa counts, but a whole amount stays, and so does nothing" {
  expect_bill(Sale { items: [item_of(1000)], promotions: [rounded_up(10)] }, [100], 900)
  expect_bill(Sale { items: [item_of(1000.01)], promotions: [rounded_up(10)] }, [101], 899.01)
  expect_bill(Sale { items: [item_of(1000.01)], promotions: [rounded_up(0)] }, [0], 1000.01)
}

test "it rounds once, and the lines' shares have paise" {
  sale = Sale { items: List.filled(3, item_of(333.30)), promotions: [rounded_up(10)] }
  expect_bill(sale, [100], 899.90)
  expect price(sale, one_of_each(sale)).item_discounts == [33.33, 33.33, 33.34]
}

test "later promotions see the extra paise, and round in their own way" {
  clothing = Promotion { ..rounded_up(15), categories: ["clothing"] }
  mixed = Sale { items: [kurta, diya], promotions: [clothing, rounded_down(10)] }
  expect_bill(mixed, [150, 89.85], 808.65)

  both = Sale { ..mixed, promotions: [clothing, rounded_up(10)] }
  expect_bill(both, [150, 90], 808.50)
  expect price(both, one_of_each(both)).item_discounts == [235.04, 4.96]
}

test "the extra paise can take a cart under a minimum spend" {
  free = Promotion { name: "Free delivery", benefit: :free_delivery, min_spend: 849.10 }
  sale = Sale { items: [kurta], promotions: [rounded_up(15), free], delivery_fee: 49 }
  expect_bill(sale, [150, 0], 898)
  expect_bill(Sale { ..sale, promotions: [rounded_down(15), free] }, [149.85, 49], 849.15)
}

test "the extra paise can be a loss" {
  shawl = Item { name: "Shawl", price: 999, cost: 849.10 }
  sale = Sale { items: [shawl], promotions: [rounded_up(15)] }
  cart = Cart { lines: [Line { item: 0, quantity: 2 }] }
  report = run(sale, [cart])
  expect totals(sale, [cart]) == [1698] and report.by_promotion[0].spent == 300

  [loss] = report.losses else panic("there's one kind of loss")
  expect loss.promotions == [0] and loss.lost == 0.20
  expect loss.example.cart == one_of_each(sale) and loss.example.receipt.total == 849

  unrounded = run(Sale { ..sale, promotions: [rounded_down(15)] }, [cart])
  expect unrounded.by_promotion[0].spent == 299.70 and unrounded.losses.is_empty()
}

test "rounding up stops at what's left to pay for the covered items" {
  expect_bill(Sale { items: [diya], promotions: [rounded_up(each(99, 100))] }, [49.50], 0)
  expect_bill(Sale { items: [item_of(0.40)], promotions: [rounded_up(0.01)] }, [0.40], 0)

  // The diya and the delivery fee don't make up the rest of the rupee.
  voucher = Promotion { name: "Voucher", benefit: :amount_off(998.70), categories: ["clothing"] }
  clothing = Promotion { ..rounded_up(15), categories: ["clothing"] }
  sale = Sale { items: [kurta, diya], promotions: [voucher, clothing, clothing], delivery_fee: 49 }
  expect_bill(sale, [998.70, 0.30, 0], 98.50)
}

test "rounding up stops at a cap that has paise" {
  capped = Promotion { ..rounded_up(15), cap: 149.90 }
  expect_bill(Sale { items: [kurta], promotions: [capped] }, [149.90], 849.10)

  sale = Sale { items: [kurta], promotions: [rounded_down(15), rounded_up(10)], cart_cap: 234.80 }
  expect_bill(sale, [149.85, 84.95], 764.20)
}

test "amounts off and free delivery are never rounded" {
  promotions: List<Promotion> = [
    Promotion { name: "Voucher", benefit: :amount_off(10.25), rounds_up: true },
    Promotion { name: "Free delivery", benefit: :free_delivery, rounds_up: true },
  ]

  expect_bill(Sale { items: [kurta], promotions, delivery_fee: 49.50 }, [10.25, 49.50], 988.75)
}

test "an offer that only gives something by rounding up excludes its rivals" {
  tiny = Promotion { ..rounded_up(0.01), exclusive_groups: ["one"] }
  rival = Promotion { ..rounded_down(10), exclusive_groups: ["one"] }
  expect_bill(Sale { items: [diya], promotions: [tiny, rival] }, [1, 0], 48.50)
}

test "the extra paise count against either kind of budget" {
  own = Sale { items: [kurta], promotions: [Promotion { ..rounded_up(15), budget: 299.90 }] }
  overall = Sale { items: [kurta], promotions: [rounded_up(15)], budget: 299.90 }
  carts = List.filled(2, one_of_each(own))
  expect run(own, carts).by_promotion[0].over_budget_at == 1
  expect run(overall, carts).overall.over_budget_at == 1
  expect totals(Sale { ..each(own, overall), enforces_budgets: true }, carts) == [849, 999]
}

test "a promotion rounds up wherever it is in a long sale" {
  position = each(0, 31, 32, 63, 64)
  var promotions = List.filled(66, rounded_down(0)), given = List<Amount>.filled(66, 0)
  (promotions[position], given[position]) = (rounded_up(15), 150)
  (promotions[position + 1], given[position + 1]) = (rounded_down(10), 84.90)
  expect_bill(Sale { items: [kurta], promotions }, given, 764.10)
}

test "carts on both sides of the largest that fits a lane round up exactly" {
  sale = Sale { items: [], promotions: [rounded_up(99.99)] }
  expect_bill(Sale { ..sale, items: [item_of(9_999_999.99)] }, [9_999_000], 999.99)
  expect_bill(Sale { ..sale, items: [item_of(10_000_000)] }, [9_999_000], 1000)
  expect_bill(Sale { ..sale, items: [item_of(10_000_000.01)] }, [9_999_001], 999.01)
}

test "the largest cart is priced, though its next rupee doesn't fit in 64 bits" {
  most = Amount.units(Int.max_value())
  expect_bill(Sale { items: [item_of(most)], promotions: [rounded_up(100)] }, [most], 0)
}
