import random

import ./pricing { price }
import ./tests/made_up { any_carts, any_sale, scales }

test "each cart is priced without the promotions that have stopped by then" (seed: u32) {
  var rng = random.new(seed)
  sale = any_sale(edit rng, [3, 33, 70][rng.below(3)], scales[rng.below(4)])
  carts = any_carts(edit rng, sale, 20)
  var stops = Stops { whole_sale: rng.below(40) }
  for _ in sale.promotions {
    stops.by_promotion.push(if rng.chance(0.7) { rng.below(25) } else { none })
  }

  var off = List<Size>()
  for at, total in totals_with(sale, Plan(sale), carts, stops) {
    for position, stop in stops.by_promotion {
      if stop == at or stops.whole_sale == at { off.push(position) }
    }

    expect total == price(sale, carts[at], off).total
  }
}
