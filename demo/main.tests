import promostack { Line }

test "the summary shows a loss by its shrunken cart" {
  sale = festival.sale()
  ghee = Line { item: 15, quantity: 2 }
  kites = Line { item: 13, quantity: 2 }
  lines = summary(sale, promostack.run(sale, [Cart { lines: [kites, ghee], coupons: ["WELCOME"] }]))
  expect lines.last_items(2) == [
    "  toys sale + grocery sale + WELCOME + free delivery: Rs 30.62 lost on 1 cart",
    "    1 x Kite, 2 x Ghee pays Rs 1,031.81 and costs Rs 1,100.00",
  ]
}

test "an enforced sale's summary says what was off for an example" {
  sale = Sale { ..festival.sale(), budget: 0, delivery_cost: 100, enforces_budgets: true }
  lines = summary(sale, promostack.run(sale, [Cart { lines: [Line { item: 13 }] }]))
  expect lines.first_items(2)
    == ["WITH BUDGETS ENFORCED", "Revenue is Rs 128.50, and Rs 1.50 is lost on carts below cost"]

  expect lines.last() == "    from cart 0, with every promotion off"
}
