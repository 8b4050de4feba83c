// Compares the package with the model, on made-up sales.
import promostack { price }
import random

import ./made_up { any_carts, any_sale, scales }
import ./model

test "a receipt matches the model" (seed: u32) {
  var rng = random.new(seed)
  for scale in scales {
    sale = any_sale(edit rng, seed % 12, scale)
    for cart in any_carts(edit rng, sale, 8) {
      receipt = price(sale, cart)
      expected = model.outcome(sale, cart)
      expect (receipt.total.units, receipt.cost.units) == (expected.total, expected.cost)
      expect receipt.item_discounts.map(amount => amount.units) == expected.item_discounts
      expect receipt.promotions() == expected.applied()
      expect receipt.savings.all(saving => saving.amount.units == expected.spent[saving.promotion])
    }
  }
}
