import ./sale { Item, Line, Promotion }

const shop = Sale {
  items: [Item { name: "Rice", price: 100, cost: 90 }, Item { name: "Pen", price: 10, cost: 9 }],
  promotions: [
    Promotion { name: "Bulk", benefit: :percent_off(20), coupon: "BULK", min_spend: 700 },
    Promotion { name: "Card", benefit: :amount_off(5), cards: ["Lotus"] },
  ],
}

fn rice(quantity: Int) -> Line { Line { item: 0, quantity } }

const pen = Line { item: 1 }

test "a cart shrinks to the least that meets the minimum spend" {
  cart = Cart { lines: [pen, rice(40), pen], coupons: ["OLD", "BULK", "BULK"], card: "Tiger" }
  example = plain_shrink(shop, [0], cart) else panic("the cart sells below cost")
  expect example.cart == Cart { lines: [rice(7)], coupons: ["BULK"] }
  expect example.receipt.total == 560 and example.receipt.cost == 630
}

test "it keeps a promotion that the loss could do without" {
  cart = Cart { lines: [rice(9)], coupons: ["BULK"], card: "Lotus" }
  expect plain_shrink(shop, [0, 1], cart)?.cart == Cart { ..cart, lines: [rice(7)] }
}

test "a vast quantity shrinks in few steps" {
  cart = Cart { lines: [rice(1_000_000_000_000)], coupons: ["BULK"] }
  expect plain_shrink(shop, [0], cart)?.cart == Cart { ..cart, lines: [rice(7)] }
}

test "a long cart shrinks in few steps" {
  cart = Cart { lines: List.filled(2000, rice(1)), coupons: ["BULK"] }
  expect plain_shrink(shop, [0], cart)?.cart == Cart { ..cart, lines: List.filled(7, rice(1)) }
}

test "a cart that makes money, or has other promotions, is no example" {
  expect plain_shrink(shop, [], Cart { lines: [rice(3)] }) is none
  expect plain_shrink(shop, [0, 1], Cart { lines: [rice(9)], coupons: ["BULK"] }) is none
}
