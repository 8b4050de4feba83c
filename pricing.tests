import ./sale { Item, Line }

const kurta = Line { item: 0 }
const novel = Line { item: 1 }

fn shop(take promotions: List<Promotion>) -> Sale {
  Sale {
    items: [
      Item { name: "Kurta", category: "fashion", price: 999.99, cost: 700 },
      Item { name: "Novel", category: "books", price: 300, cost: 200 },
    ],
    promotions,
    delivery_fee: 40,
    delivery_cost: 55,
  }
}

const tenth = Promotion { name: "10% off", benefit: :percent_off(10) }
const hundred = Promotion { name: "100 off", benefit: :amount_off(100) }
const free_delivery = Promotion { name: "Free delivery", benefit: :free_delivery }

test "a stack of promotions matches a receipt that was worked out by hand" {
  sale = shop([hundred, Promotion { ..tenth, categories: ["books"] }, free_delivery])
  expect price(sale, Cart { lines: [kurta, Line { ..novel, quantity: 2 }] }) == Receipt {
    subtotal: 1599.99,
    discount: 156.24,
    item_discounts: [62.49, 93.75],
    delivery: 0,
    total: 1443.75,
    cost: 1155,
    savings: [
      Saving { promotion: 0, amount: 100 },
      Saving { promotion: 1, amount: 56.24 },
      Saving { promotion: 2, amount: 40 },
    ],
  }
}

test "the order of the promotions matters" {
  cart = Cart { lines: [novel] }
  expect price(shop([tenth, hundred]), cart).discount == 130
  expect price(shop([hundred, tenth]), cart).discount == 120
}

test "an earlier discount can take a cart under a minimum spend" {
  cart = Cart { lines: [novel] }
  expect price(shop([hundred, Promotion { ..free_delivery, min_spend: 200 }]), cart).delivery == 0
  expect price(shop([hundred, Promotion { ..free_delivery, min_spend: 200.01 }]), cart).delivery
    == 40
}

test "an amount off stops at what the covered items come to" {
  sale = shop([Promotion { name: "Voucher", benefit: :amount_off(5000), categories: ["books"] }])
  expect price(sale, Cart { lines: [kurta, novel] }).item_discounts == [0, 300]
}

test "a promotion stops at its cap, and item discounts stop at the cart's" {
  promotions = [
    Promotion { ..tenth, cap: 75 },
    hundred,
    tenth,
    Promotion { ..free_delivery, cap: 25 },
  ]
  receipt = price(Sale { ..shop(copy promotions[..]), cart_cap: 120 }, Cart { lines: [kurta] })
  expect receipt.promotions() == [0, 1, 3]
  expect receipt.savings.map(saving => saving.amount) == [75, 45, 25]
}

test "of exclusive promotions, the first that gives something wins" {
  sale = shop([
    Promotion { ..tenth, exclusive_groups: ["one"], min_spend: 500 },
    Promotion { ..tenth, exclusive_groups: ["one"], cap: 0 },
    Promotion { ..hundred, exclusive_groups: ["one", "two"] },
    Promotion { ..free_delivery, exclusive_groups: ["two"] },
  ])

  expect price(sale, Cart { lines: [kurta] }).promotions() == [0, 3]
  expect price(sale, Cart { lines: [novel] }).promotions() == [2]
}

test "free delivery needs a covered item, even one that has become free" {
  giveaway = Promotion { name: "Giveaway", benefit: :percent_off(100) }
  sale = shop([giveaway, Promotion { ..free_delivery, categories: ["books"] }])
  expect price(sale, Cart { lines: [novel] }).total == 0
  expect price(sale, Cart { lines: [kurta] }).total == 40
}

test "an empty cart pays nothing and costs nothing" {
  receipt = price(shop([hundred, free_delivery]), Cart { lines: [] })
  expect receipt.total == 0 and receipt.cost == 0 and receipt.savings.is_empty()
}

test "a cart that can't be priced is refused" {
  expect price(shop([]), Cart { lines: [Line { item: 2 }] }) fails :unknown_item(2)
  expect price(shop([]), Cart { lines: [Line { ..novel, quantity: 1 << 60 }] }) fails :too_large
}
