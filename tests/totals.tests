import promostack { Amount, BadCart, Cart, Item, Line, Promotion, Sale, totals }

fn third_off(prices: [Amount]) -> Sale {
  Sale {
    items: prices.map(price => Item { name: "Necklace", price, cost: 0 }),
    promotions: [Promotion { name: "A third off", benefit: :percent_off(33.33) }],
    delivery_fee: 1,
  }
}

fn buying(item: Size) -> Cart { Cart { lines: [Line { item }] } }

test "carts on both sides of the largest that fits a lane are exact" {
  sale = third_off([9_999_999, 9_999_999.01, 50_000_000, 100])
  expect totals(sale, [buying(0), buying(1), buying(2), buying(3)])
    == [6_667_000.34, 6_667_000.34, 33_335_001, 67.67]
}

test "totals keep the carts' order from one batch to the next" {
  carts = List.filled_by(1100, at => Cart { lines: List.filled(at % 3, Line { item: 0 }) })
  by_length: [Amount; 3] = [0, 67.67, 134.34]
  expect totals(third_off([100]), carts) == List.filled_by(1100, at => by_length[at % 3])
}

test "long carts share a block with short ones, in any order" {
  carts =
    [100, 1, 32, 0, 300, 31].map(length => Cart { lines: List.filled(length, Line { item: 0 }) })
  expect totals(third_off([100]), carts) == [6668, 67.67, 2134.44, 0, 20_002, 2067.77]
}

test "carts on both sides of the longest that fits a lane are exact" {
  set_time_limit(120s)
  carts = [4097, 2, 4096].map(length => Cart { lines: List.filled(length, Line { item: 0 }) })
  expect totals(third_off([100]), carts) == [273_147.99, 134.34, 273_081.32]
}

test "the first bad cart is the one that's named" {
  var carts = List.filled(1100, buying(0))
  carts[1030].lines.push(Line { item: 7 })
  carts[1040].lines[0].quantity = Int.max_value()
  sale = third_off([100])
  expect totals(sale, carts) fails BadCart { cart: 1030, problem: :unknown_item(7) }
  expect totals(sale, carts[1031..]) fails BadCart { cart: 9, problem: :too_large }
}

test "a refusal's message names the cart and the item" {
  expect "{BadCart { cart: 3, problem: :unknown_item(7) }}"
    == "can't price cart 3: the sale has no item 7"
}

expect totals(third_off([]), []) == []

test "a sale can name more categories, coupons and cards than a page's table holds" {
  names = List.filled_by(each(31, 32, 40), at => "name {at}")
  sale = Sale {
    items: names.map(name => Item { name, category: name, price: 100, cost: 0 }),
    promotions: List.filled_by(names.size, at => Promotion {
      name: names[at],
      benefit: :amount_off(Amount(at + 1)),
      coupon: names[at],
      cards: [names[at]],
      categories: [names[at]],
    }),
  }

  carts = List.filled_by(names.size, at => Cart { ..buying(at), coupons: names, card: names[at] })
  expect totals(sale, carts) == List.filled_by(names.size, at => Amount(99 - at))
}
