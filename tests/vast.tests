// Vast carts have to get their examples quickly, even if rounding lets only a few units be taken
// away at a time.
import promostack { Cart, Item, Line, Promotion, Rupees, Sale, price, run }

fn expect_a_real_example(sale: Sale, cart: Cart) {
  [loss] = run(sale, [cart]).losses else panic("the cart sells below cost")
  receipt = price(sale, loss.example.cart)
  expect receipt.total < receipt.cost and receipt.promotions() == price(sale, cart).promotions()
  expect loss.example.cart.lines.sum(line => line.quantity) < cart.lines.sum(line => line.quantity)
}

test "a cart that only loses with an even quantity gets its example" {
  // Of the amounts that the shrinker tries to take from this quantity, only 2 is even and keeps the
  // minimum spend.
  quantity = 3 << 58
  min_spend = Rupees.units(5 * (quantity - (1 << 29)))
  sale = Sale {
    items: [Item { name: "Pin", price: 0.05, cost: 0.02 }],
    promotions: [
      Promotion { name: "Half off", benefit: :percent_off(50), min_spend },
      Promotion { name: "A fifth off", benefit: :percent_off(20) },
    ],
    delivery_cost: 0.01,
  }

  expect_a_real_example(sale, Cart { lines: [Line { item: 0, quantity }] })
}

test "a cart whose lines can only shrink by turns gets its example" {
  // The last promotion needs a paisa that depends on how the second one's shares are rounded.
  sale = Sale {
    items: [
      Item { name: "Pin", category: "pins", price: 0.06, cost: 0.07 },
      Item { name: "Bead", category: "beads", price: 0.07, cost: 0.07 },
      Item { name: "Tack", category: "tacks", price: 0.02, cost: 0.01 },
      Item { name: "Clip", category: "clips", price: 0.02, cost: 0.01 },
    ],
    promotions: [
      Promotion {
        name: "Beads",
        benefit: :amount_off(29_670_289.57),
        categories: ["beads"],
        min_spend: 128_542_162.47,
      },
      Promotion { name: "Everything", benefit: :amount_off(9_335_568.85) },
      Promotion {
        name: "Pins and tacks",
        benefit: :percent_off(0.01),
        categories: ["pins", "tacks"],
        min_spend: 198_764_985.32,
      },
      Promotion { name: "Clips", benefit: :amount_off(34_539_247.19), categories: ["clips"] },
      Promotion { name: "Tacks", benefit: :percent_off(0.01), categories: ["tacks"] },
    ],
  }

  quantities = [24_255_527_431, 28_225_301_471, 8_837_597_861, 18_334_271_893]
  lines = List.filled_by(quantities.size, item => Line { item, quantity: quantities[item] })
  expect_a_real_example(sale, Cart { lines })
}

// Twenty percent off is a loss, and it takes seven bags to get it.
const rice = Sale {
  items: [Item { name: "Rice", price: 100, cost: 90 }],
  promotions: [Promotion { name: "Bulk", benefit: :percent_off(20), min_spend: 700 }],
}

test "a vast quantity shrinks all the way if nothing is rounded" {
  cart = Cart { lines: [Line { item: 0, quantity: Int.max_value() / 10_000 }] }
  expect run(rice, [cart]).losses[0].example.cart.lines == [Line { item: 0, quantity: 7 }]
}

test "a cart with more lines than the shrinker has cuts shrinks all the way" {
  cart = Cart { lines: List.filled(12_000, Line { item: 0 }) }
  expect run(rice, [cart]).losses[0].example.cart.lines == List.filled(7, Line { item: 0 })
}

test "a vast cart that only loses by rounding up gets its example" {
  // Exactly 15% off would break even, and one quantity in twenty needs no rounding.
  bulk = Promotion {
    name: "Bulk",
    benefit: :percent_off(15),
    rounds_up: true,
    min_spend: 1_000_000_000,
  }

  sale = Sale { items: [Item { name: "Shawl", price: 999, cost: 849.15 }], promotions: [bulk] }
  expect_a_real_example(sale, Cart { lines: [Line { item: 0, quantity: 1 << 46 }] })
}
