import promostack {
  Amount, Cart, CartProblem, Item, Line, Promotion, Sale, Saving, UnknownPromotion, price,
  price_without, totals,
}

const sale = Sale {
  items: [Item { name: "Kurta", price: 1000, cost: 750 }],
  promotions: [
    Promotion { name: "A", benefit: :percent_off(10), exclusive_groups: ["one"], budget: 150 },
    Promotion { name: "B", benefit: :amount_off(300), exclusive_groups: ["one"], min_spend: 500 },
  ],
}

const kurta = Cart { lines: [Line { item: 0 }] }

test "a promotion that's off excludes nothing, and the others keep their positions" {
  receipt = price_without(sale, kurta, [0])
  expect receipt.total == 700 and receipt.savings == [Saving { promotion: 1, amount: 300 }]
  expect price_without(sale, kurta, []) == price(sale, kurta) and price(sale, kurta).total == 900
}

test "order and repeats among the promotions that are off don't matter" {
  expect price_without(sale, kurta, [0, 0]) == price_without(sale, kurta, [0])
  expect price_without(sale, kurta, [1, 0, 1]).total == 1000
}

test "a position that the sale lacks is refused, before the cart is looked at" {
  unknown = Cart { lines: [Line { item: 1 }] }
  expect price_without(sale, each(kurta, unknown), [0, 2]) fails UnknownPromotion { promotion: 2 }
  expect price_without(sale, unknown, [0]) fails CartProblem(:unknown_item(1))
  expect "{UnknownPromotion { promotion: 2 }}" == "the sale has no promotion 2"
}

// Checks what each cart pays, both on its own receipt and in the lanes.
fn expect_bills(shop: Sale, carts: [Cart], bills: [Amount]) {
  expect carts.map(cart => price(shop, cart).total) == bills
  expect totals(shop, carts) == bills
}

const hundred = Promotion { name: "100 off", benefit: :amount_off(100) }

test "a blank coupon only applies to a cart that enters a blank one" {
  shop = Sale { ..sale, promotions: [Promotion { ..hundred, coupon: "" }] }
  carts = [kurta, Cart { ..kurta, coupons: [""] }, Cart { ..kurta, coupons: [" "] }]
  expect_bills(shop, carts, [1000, 900, 1000])
}

fn hundred_in_each(groups: [Text]) -> Sale {
  Sale {
    ..sale,
    promotions: groups.map(group => Promotion { ..hundred, exclusive_groups: [group] }),
  }
}

test "groups whose names only differ in case don't exclude each other" {
  expect_bills(hundred_in_each(["coupon", "Coupon"]), [kurta], [800])
  expect_bills(hundred_in_each(["coupon", "coupon"]), [kurta], [900])
}

test "the order of a cart's lines can decide a minimum spend" {
  shop = Sale {
    items: [
      Item { name: "Shawl", category: "clothing", price: 999, cost: 0 },
      Item { name: "Lamp", price: 1019, cost: 0 },
    ],
    promotions: [
      Promotion { name: "A", benefit: :amount_off(200) },
      Promotion { name: "B", benefit: :amount_off(150), categories: ["clothing"], min_spend: 900 },
    ],
  }

  (shawl, lamp) = (Line { item: 0 }, Line { item: 1 })
  expect_bills(shop, [Cart { lines: [shawl, lamp] }, Cart { lines: [lamp, shawl] }], [1668, 1818])
}
