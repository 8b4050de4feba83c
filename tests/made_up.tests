// Makes up sales and carts for tests. There are few names, so that promotions often meet.
import random { Rng }

import ../sale { Amount, Benefit, Cart, Item, Line, Promotion, Rate, Rupees, Sale }

// The largest amount in a sale, in paise. The first makes ties and odd paise common, the third
// makes carts of about a crore, and the last overflows a 64-bit product.
pub const scales = [12, 200_000, 300_000_000, 1_000_000_000_000]

pub fn any_sale(edit rng: Rng, promotion_count: Size, scale: Int) -> Sale {
  var items = List<Item>(), promotions = List<Promotion>()
  for at in 0..6 {
    price = any_amount(edit rng, scale)
    cost = any_amount(edit rng, price.units + scale / 10)
    items.push(Item { name: "item {at}", category: "category {rng.below(4)}", price, cost })
  }

  // The lanes take another path if nothing rounds up, so that has to be common too.
  may_round_up = rng.chance(0.5)
  for at in 0..promotion_count {
    promotions.push(Promotion {
      name: "promotion {at}",
      benefit: any_benefit(edit rng, scale, 1 + promotion_count / 8),
      rounds_up: may_round_up and rng.chance(0.5),
      coupon: if rng.chance(0.4) { "coupon {rng.below(4)}" } else { none },
      cards: if rng.chance(0.4) { any_names(edit rng, "card", 3) } else { [] },
      categories: any_names(edit rng, "category", 5),
      min_spend: any_limit(edit rng, 2 * scale) else 0,
      cap: any_limit(edit rng, scale),
      exclusive_groups: any_names(edit rng, "group", 3 + promotion_count / 2),
      budget: any_limit(edit rng, 4 * scale),
    })
  }

  Sale {
    items,
    promotions,
    delivery_fee: any_amount(edit rng, scale / 3),
    delivery_cost: any_amount(edit rng, scale / 3),
    cart_cap: any_limit(edit rng, 3 * scale),
    budget: any_limit(edit rng, 40 * scale),
  }
}

pub fn any_carts(edit rng: Rng, sale: Sale, count: Size) -> List<Cart> {
  var carts = List<Cart>()
  for _ in 0..count {
    var lines = List<Line>()
    for _ in 0..rng.below(6) {
      lines.push(Line { item: rng.below(sale.items.size), quantity: 1 + rng.below(4) })
    }

    card: Text? = if rng.chance(0.7) { "card {rng.below(4)}" } else { none }
    carts.push(Cart { lines, coupons: any_names(edit rng, "coupon", 5), card })
  }

  carts
}

// The exact percentage would about break even, so rounding decides which quantities lose.
pub fn any_bulk_order(edit rng: Rng) -> (Sale, Cart) {
  percent = 5 * (1 + rng.below(12))
  var items = List<Item>(), lines = List<Line>()
  for item in 0..1 + rng.below(3) {
    price = (1 + rng.below(99)) * [1, 10, 100][rng.below(3)]
    cost = (price * (100 - percent)).ceil_div(100)
    items.push(Item { name: "item {item}", price: Rupees.units(price), cost: Rupees.units(cost) })
    lines.push(Line { item, quantity: 1 + rng.below([24, 60, 2000][rng.below(3)]) })
  }

  offer = Promotion {
    name: "bulk",
    benefit: :percent_off(Rate(percent)),
    rounds_up: true,
    min_spend: any_amount(edit rng, 24 * items[0].price.units),
  }

  (Sale { items, promotions: [offer], delivery_cost: any_amount(edit rng, 90) }, Cart { lines })
}

// A sale with many promotions divides each one's size, so that the late ones have something left.
fn any_benefit(edit rng: Rng, scale: Int, divisor: Int) -> Benefit {
  match rng.below(5) {
    0 => :free_delivery
    1 | 2 => :amount_off(any_amount(edit rng, scale / divisor))
    else => :percent_off(Rate.units(up_to(edit rng, 10_000 / divisor)))
  }
}

fn any_names(edit rng: Rng, prefix: Str, choices: Int) -> List<Text> {
  var names = List<Text>()
  for _ in 0..rng.below(3) { names.push("{prefix} {rng.below(choices)}") }
  names
}

fn any_limit(edit rng: Rng, most: Int) -> Amount? {
  if rng.chance(0.5) { any_amount(edit rng, most) } else { none }
}

fn any_amount(edit rng: Rng, most: Int) -> Amount { Rupees.units(up_to(edit rng, most)) }

fn up_to(edit rng: Rng, most: Int) -> Int {
  match rng.below(12) {
    0 => 0
    1 => most
    else => rng.below(most + 1)
  }
}
