// Compares the package with the model, on made-up sales.
import promostack { price, totals }
import random

import ./made_up { any_carts, any_sale, scales }
import ./model

test "a receipt matches the model" (seed: u32) {
  var rng = random.new(seed)
  for scale in scales {
    sale = any_sale(edit rng, seed % 12, scale)
    for cart in any_carts(edit rng, sale, 8) {
      receipt = price(sale, cart)
      expected = model.outcome(sale, cart)
      expect (receipt.total.units, receipt.cost.units) == (expected.total, expected.cost)
      expect receipt.item_discounts.map(amount => amount.units) == expected.item_discounts
      expect receipt.promotions() == expected.applied()
      expect receipt.savings.all(saving => saving.amount.units == expected.spent[saving.promotion])
    }
  }
}

// These are on both sides of the sizes at which a set of promotions needs another word.
const promotion_counts = [0, 1, 3, 6, 12, 32, 33, 70]

test "the lanes' totals match the model" (seed: u32) {
  var rng = random.new(seed)
  sale = any_sale(edit rng, promotion_counts[rng.below(8)], scales[rng.below(4)])
  carts = any_carts(edit rng, sale, rng.below(50))
  expect totals(sale, carts).map(total => total.units)
    == carts.map(cart => model.outcome(sale, cart).total)
}
