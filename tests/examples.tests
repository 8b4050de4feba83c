// What a cart's example keeps and what it loses, with answers that were worked out by hand.
import promostack { Amount, Cart, Item, Line, Promotion, Sale, run }

const fifth = Promotion { name: "A", benefit: :percent_off(20) }

const festival = Sale {
  items: [
    Item { name: "TV", price: 50_000, cost: 45_000 },
    Item { name: "Diya", category: "decor", price: 50, cost: 30 },
  ],
  promotions: [fifth],
  delivery_fee: 49,
  delivery_cost: 60,
}

const tv = Line { item: 0 }
const diya = Line { item: 1 }

fn times(quantity: Int, line: Line) -> Line { Line { ..line, quantity } }

// Returns the lines of one cart's example, and what it pays and costs.
fn example_of(sale: Sale, lines: [Line]) -> (List<Line>, Amount, Amount) {
  [loss] = run(sale, [Cart { lines }]).losses else panic("the cart sells below cost")
  (loss.example.cart.lines, loss.example.receipt.total, loss.example.receipt.cost)
}

test "an example keeps the item that lost the money, though the rest would lose without it" {
  cart = each(Cart { lines: [tv, diya] }, Cart { lines: [diya, tv] })
  [loss] = run(festival, List.filled(1000, cart)).losses else panic("there's one kind of loss")
  expect loss.lost == 5_001_000 and loss.example.cart.lines == [tv]
  expect loss.example.receipt.total == 40_049 and loss.example.receipt.cost == 45_060
}

test "a cart that only loses on its delivery has no worst line" {
  expect example_of(festival, [diya]) == ([diya], 89, 90)

  var at_cost = copy festival
  at_cost.items[0].cost = 40_000
  expect example_of(at_cost, [tv, diya]) == ([diya], 89, 90)
}

test "an example keeps one unit of the worst line, and what its promotions need" {
  decor = Promotion { name: "B", benefit: :percent_off(10), categories: ["decor"] }
  sale = Sale { ..festival, promotions: [fifth, decor] }
  expect example_of(sale, [times(2, tv), times(3, diya)]) == ([tv, diya], 40_085, 45_090)
}

test "the worst line is judged over all its units, and is the first on a tie" {
  sale = Sale {
    items: [Item { name: "X", price: 1000, cost: 900 }, Item { name: "Y", price: 1000, cost: 900 }],
    promotions: [fifth],
  }

  (x, y) = (Line { item: 0 }, Line { item: 1 })
  expect example_of(sale, [x, y]) == ([x], 800, 900)
  expect example_of(sale, [x, times(3, y)]) == ([y], 800, 900)
}

test "the worst line is kept wherever it is in a long cart" {
  var lines = List.filled(21, diya)
  lines[each(0..21)] = tv
  expect example_of(festival, lines) == ([tv], 40_049, 45_060)
}

test "a cart that only loses by rounding up shrinks to the same few units, whatever its quantity" {
  sale = Sale {
    items: [Item { name: "Diya", price: 50, cost: 42.50 }],
    promotions: [
      Promotion { name: "A", benefit: :percent_off(15), rounds_up: true, min_spend: 500 },
    ],
  }

  line = Line { item: 0, quantity: each(31, 127, 1001, 1023) }
  expect example_of(sale, [line]) == ([times(11, line)], 467, 467.50)
}

test "a line is cut to any quantity up to 20, even if none between loses" {
  // A cart only loses if rounding adds 99 paise, which it does when the items come to 101 or 201.
  wanted = each(1..=20)
  card = Item { name: "Card", price: Amount(101 - wanted), cost: Amount.units(99 * (101 - wanted)) }
  sale = Sale {
    items: [Item { name: "Wick", price: 1, cost: 0.99 }, card],
    promotions: [
      Promotion { name: "A", benefit: :percent_off(1), rounds_up: true, min_spend: 101 },
    ],
    delivery_fee: 0.98,
  }

  (wick, other) = (Line { item: 0 }, Line { item: 1 })
  expect example_of(sale, [times(100 + wanted, wick), other]).0 == [times(wanted, wick), other]
}

test "an example comes from the first cart that has the fewest lines, though others lost more" {
  carts = [Cart { lines: [tv, diya] }, Cart { lines: [diya] }, Cart { lines: [tv] }]
  [loss] = run(festival, carts).losses else panic("there's one kind of loss")
  expect loss.carts == 3 and loss.lost == 10_013
  expect loss.example.from_cart == 1 and loss.example.cart.lines == [diya]
  expect loss.example.receipt.total == 89 and loss.example.receipt.cost == 90
}

test "an example has just the coupons that applied, in the sale's order, and no idle card" {
  sale = Sale {
    items: [Item { name: "Kurta", price: 1000, cost: 750 }],
    promotions: [
      Promotion { name: "A", benefit: :amount_off(100), coupon: "A" },
      Promotion { name: "B", benefit: :amount_off(200), coupon: "B" },
    ],
  }

  cart = Cart { lines: [Line { item: 0 }], coupons: ["B", "OLD", "A", "B"], card: "Lotus" }
  [loss] = run(sale, [cart]).losses else panic("the cart sells below cost")
  expect loss.example.cart == Cart { lines: cart.lines, coupons: ["A", "B"], card: none }
  expect loss.example.receipt.total == 700 and loss.example.receipt.cost == 750
}
