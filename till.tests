import random

import ./pricing
import ./sale { Item }
import ./tests/made_up { any_carts, any_sale, scales }

test "a till gives the plain calculation's receipts, one cart after another" (seed: u32) {
  var rng = random.new(seed)
  for scale in scales {
    sale = any_sale(edit rng, [3, 12, 70][rng.below(3)], scale)
    plan = Plan(sale)
    var till = Till(plan)
    for cart in any_carts(edit rng, sale, 6) {
      till.price(sale, plan, cart)
      expect till.receipt() == pricing.price(sale, cart)
    }
  }
}

test "it names the first problem in a cart" {
  sale = Sale { items: [Item { name: "Kurta", price: 1000, cost: 750 }], promotions: [] }
  plan = Plan(sale)
  (unknown, vast) = (Line { item: 1 }, Line { item: 0, quantity: 1 << 60 })
  var till = Till(plan)
  expect till.price(sale, plan, Cart { lines: [unknown, vast] }) fails :unknown_item(1)
  expect till.price(sale, plan, Cart { lines: [vast, unknown] }) fails :too_large
}
