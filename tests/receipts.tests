import promostack {
  Cart, CartProblem, Item, Line, Promotion, Sale, Saving, UnknownPromotion, price, price_without,
}

const sale = Sale {
  items: [Item { name: "Kurta", price: 1000, cost: 750 }],
  promotions: [
    Promotion { name: "A", benefit: :percent_off(10), exclusive_groups: ["one"], budget: 150 },
    Promotion { name: "B", benefit: :amount_off(300), exclusive_groups: ["one"], min_spend: 500 },
  ],
}

const kurta = Cart { lines: [Line { item: 0 }] }

test "a promotion that's off excludes nothing, and the others keep their positions" {
  receipt = price_without(sale, kurta, [0])
  expect receipt.total == 700 and receipt.savings == [Saving { promotion: 1, amount: 300 }]
  expect price_without(sale, kurta, []) == price(sale, kurta) and price(sale, kurta).total == 900
}

test "order and repeats among the promotions that are off don't matter" {
  expect price_without(sale, kurta, [0, 0]) == price_without(sale, kurta, [0])
  expect price_without(sale, kurta, [1, 0, 1]).total == 1000
}

test "a position that the sale lacks is refused, before the cart is looked at" {
  unknown = Cart { lines: [Line { item: 1 }] }
  expect price_without(sale, each(kurta, unknown), [0, 2]) fails UnknownPromotion { promotion: 2 }
  expect price_without(sale, unknown, [0]) fails CartProblem(:unknown_item(1))
  expect "{UnknownPromotion { promotion: 2 }}" == "the sale has no promotion 2"
}
