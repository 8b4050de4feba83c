import random

import ./plain_shrinker { plain_shrink }
import ./pricing { price }
import ./tests/made_up { any_bulk_order, any_carts, any_sale, scales }

// These promotions stop at this cart, and the others at the next.
fn stopping(sale: Sale, off: [Size], cart: Size) -> Stops {
  var stops = Stops { by_promotion: List<Size?>.filled(sale.promotions.size, cart + 1) }
  for position in off { stops.by_promotion[position] = cart }
  stops
}

test "it finds the plain shrinker's example, for long carts too" (seed: u32) {
  var rng = random.new(seed)
  var sale = any_sale(edit rng, [0, 4, 12, 66][rng.below(4)], scales[rng.below(4)])
  for edit item in sale.items { item.cost = max(item.cost, item.price) }

  plan = Plan(sale)
  var shrinker = Shrinker(plan)
  for at in 0..4 {
    parts = any_carts(edit rng, sale, 1 + rng.below(4))
    cart = Cart { ..parts[0], lines: parts.flat_map(part => part.lines) }
    for off in [[], price(sale, cart).promotions().filter(position => position % 2 == 0)] {
      receipt = price(sale, cart, off)
      if receipt.is_below_cost() {
        expect shrinker.shrink(sale, plan, receipt.promotions(), cart, at, stopping(sale, off, at))
          == plain_shrink(sale, receipt.promotions(), cart, at, off)
      }
    }
  }
}

test "it finds the plain shrinker's example when only some quantities lose" (seed: u32) {
  var rng = random.new(seed)
  for _ in 0..4 {
    (sale, cart) = any_bulk_order(edit rng)
    (plan, receipt) = (Plan(sale), price(sale, cart))
    var shrinker = Shrinker(plan)
    if receipt.is_below_cost() {
      expect shrinker.shrink(sale, plan, receipt.promotions(), cart, 0, Stops {})
        == plain_shrink(sale, receipt.promotions(), cart)
    }
  }
}
