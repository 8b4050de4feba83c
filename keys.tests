import ./report
import ./sale { Cart, Item, Line, Promotion }
import ./sets { extend_key }

test "two combinations whose sets have the same hash are counted apart" {
  // The set whose words are 1 and `high` has the same key as the empty set.
  high = extend_key(1, 0)
  expect extend_key(extend_key(0, 1), high) == extend_key(extend_key(0, 0), 0)

  sale = Sale {
    items: [Item { name: "Kurta", price: 1000, cost: 1001 }],
    promotions: List.filled_by(2 * word_bits, at => Promotion {
      name: "A rupee off",
      benefit: :amount_off(1),
      coupon: "{at}",
    }),
  }

  promotions = members(1) + members(high).map(place => Size(word_bits + place))
  plain = Cart { lines: [Line { item: 0 }] }
  stacked = Cart { ..plain, coupons: promotions.map(position => "{position}") }
  found = report.run(sale, [plain, stacked, plain, stacked, plain])
  expect found.combinations.map(each => (each.promotions, each.carts)) == [(promotions, 2), ([], 3)]
  expect found.losses.map(loss => (loss.promotions, loss.carts)) == [(promotions, 2), ([], 3)]
}
