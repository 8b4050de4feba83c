// Sales that enforce their budgets, with answers that were worked out by hand.
import promostack { Amount, BadCart, Cart, Item, Line, Promotion, Sale, price, totals }

fn enforcing(take promotions: List<Promotion>) -> Sale {
  Sale {
    items: [
      Item { name: "Kurta", price: 1000, cost: 750 },
      Item { name: "Diya", price: 50, cost: 30 },
      Item { name: "Lamp", price: 100, cost: 120 },
    ],
    promotions,
    enforces_budgets: true,
  }
}

const kurta = Cart { lines: [Line { item: 0 }] }
const diya = Cart { lines: [Line { item: 1 }] }
const lamp = Cart { lines: [Line { item: 2 }] }
const unknown = Cart { lines: [Line { item: 3 }] }

const tenth = Promotion { name: "A", benefit: :percent_off(10) }
const fifty = Promotion { name: "B", benefit: :amount_off(50) }

test "a promotion that stops gives nothing to any later cart, however small" {
  sale = enforcing([Promotion { ..tenth, budget: 250 }])
  carts = [kurta, kurta, kurta, diya]
  expect totals(sale, carts) == [900, 900, 1000, 50]
}

test "a budget that isn't enforced stops nothing" {
  sale = Sale { ..enforcing([Promotion { ..tenth, budget: 250 }]), enforces_budgets: false }
  carts = [kurta, kurta, kurta, diya]
  expect totals(sale, carts) == [900, 900, 900, 45]
}

test "a budget that's spent exactly runs out at the next cart that would get something" {
  sale = enforcing([Promotion { ..tenth, budget: 200 }])
  carts = [kurta, kurta, Cart { lines: [] }, diya]
  expect totals(sale, carts) == [900, 900, 0, 50]
}

test "a budget of nothing stops at once, but not for a cart that's priced alone" {
  sale = enforcing([Promotion { ..tenth, budget: 0 }])
  expect totals(sale, [kurta, kurta]) == [1000, 1000] and price(sale, kurta).total == 900
}

test "a promotion that stops lets its rival in" {
  sale = enforcing([
    Promotion { ..tenth, budget: 150, exclusive_groups: ["one"] },
    Promotion { name: "B", benefit: :amount_off(300), min_spend: 500, exclusive_groups: ["one"] },
  ])

  carts = [kurta, Cart { lines: [Line { item: 0 }, Line { item: 1, quantity: 2 }] }]
  expect totals(sale, carts) == [900, 800]
}

test "a stop can let a cart reach free delivery, which stops in the same way" {
  free = Promotion { name: "B", benefit: :free_delivery, min_spend: 1000, budget: 60 }
  sale = Sale {
    ..enforcing([Promotion { ..tenth, budget: 100 }, free]),
    delivery_fee: 49,
    delivery_cost: 60,
  }

  carts = [kurta, kurta, kurta]
  expect totals(sale, carts) == [949, 1000, 1049]
}

fn capped(second_budget: Amount) -> Sale {
  first = Promotion { name: "A", benefit: :percent_off(20), cap: 120, budget: 120 }
  second = Promotion { name: "B", benefit: :amount_off(100), budget: second_budget }
  Sale { ..enforcing([first, second]), cart_cap: 150 }
}

test "a budget is judged after the caps, and a stopped promotion uses none of the cart's" {
  (sale, carts) = (capped(130), [kurta, kurta, kurta])
  expect totals(sale, carts) == [850, 900, 1000]
}

test "one stop can cause another at the same cart" {
  (sale, carts) = (capped(129.99), [kurta, kurta, kurta])
  expect totals(sale, carts) == [850, 1000, 1000]
}

test "the sale's end switches every promotion off" {
  (sale, carts) = (Sale { ..enforcing([tenth, fifty]), budget: 250 }, [kurta, kurta, lamp])
  expect totals(sale, carts) == [850, 1000, 100]
}

test "a bad cart is refused, before the sale ends or after" {
  sale = Sale { ..enforcing([tenth, fifty]), budget: each(250, 9000) }
  carts = [kurta, kurta, lamp, unknown, unknown]
  expect totals(sale, carts) fails BadCart { cart: 3, problem: :unknown_item(3) }
}

test "the sale's budget is judged after the promotions' own" {
  sale = Sale { ..enforcing([Promotion { ..tenth, budget: 100 }, fifty]), budget: 250 }
  carts = [kurta, kurta, lamp]
  expect totals(sale, carts) == [850, 950, 50]
}

test "a promotion can stop at the cart where the sale ends" {
  sale = Sale { ..enforcing([Promotion { ..tenth, budget: 100 }, fifty]), budget: 199.99 }
  carts = [kurta, kurta, lamp]
  expect totals(sale, carts) == [850, 1000, 100]
}

test "a stop can save a later promotion that was short too, by letting its rival in" {
  sale = enforcing([
    Promotion { ..tenth, budget: 0, exclusive_groups: ["one"] },
    Promotion { ..fifty, min_spend: 500, exclusive_groups: ["one", "two"] },
    Promotion { ..tenth, name: "C", budget: 5, exclusive_groups: ["two"] },
  ])

  expect totals(sale, [kurta, diya]) == [950, 45]
}
