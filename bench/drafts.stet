// Drafts of a large shop's festival sale, each with 60 promotions, and shoppers for them.
import promostack { Amount, Cart, Item, Line, Percent, Promotion, Rate, Rupees, Sale }
import random { Rng }

pub const draft_count = 20

const item_count = 20_000
const coupon_count = 24

const categories: List<Text> = [
  "phones", "audio", "laptops", "cameras", "appliances", "kitchen", "furniture", "decor",
  "lighting", "menswear", "womenswear", "kidswear", "footwear", "watches", "jewellery", "bags",
  "beauty", "health", "books", "stationery", "toys", "sports", "grocery", "sweets",
]

const cards: List<Text> = [
  "Lotus", "Peacock", "Banyan Platinum", "Tiger", "Ganga Gold", "Himalaya", "Monsoon", "Saffron",
]

pub fn catalogue() -> List<Item> {
  var rng = random.new(1), items = List<Item>()
  for at in 0..item_count {
    rupees = if rng.chance(0.01) { rng.between(5000, 99_999) } else { rng.between(100, 4999) }
    price = 100 * rupees + if rng.chance(0.3) { 99 } else { 0 }
    items.push(Item {
      name: "item {at}",
      category: categories[rng.below(categories.size)],
      price: Rupees.units(price),
      cost: Rupees.units(price * rng.between(50, 85) / 100),
    })
  }

  items
}

// The drafts get more generous as their number goes up.
pub fn draft(items: [Item], number: Size) -> Sale {
  var rng = random.new(100 + number)
  promotions = markdowns(edit rng, number)
    + coupons(edit rng, number)
    + card_offers(edit rng, number)
    + delivery_offers(edit rng)
  Sale {
    items: copy items,
    promotions,
    delivery_fee: 49,
    delivery_cost: 60,
    cart_cap: 25_000,
    budget: 2_000_000_000,
  }
}

// Enforces budgets that run out one after another, all through these carts.
pub fn running_out(take sale: Sale, carts: [Cart]) -> Sale {
  shares = sale.promotions.size + 1
  for position, spending in promostack.run(sale, carts).by_promotion {
    sale.promotions[position].budget = Rupees.units(spending.spent.units * (position + 1) / shares)
  }

  Sale { ..sale, enforces_budgets: true }
}

// Has two promotions in every three round up.
pub fn rounding_up(take sale: Sale) -> Sale {
  for position, edit promotion in sale.promotions { promotion.rounds_up = position % 3 != 0 }
  sale
}

fn markdowns(edit rng: Rng, number: Size) -> List<Promotion> {
  var all = List<Promotion>()
  for category in categories {
    percent = any_percent(edit rng, 4 + number / 2, 11 + number / 2)
    all.push(Promotion {
      name: "{category} sale",
      benefit: :percent_off(percent),
      categories: [category],
    })
  }

  all
}

// A third are for one category, and one in eight can be used beside another coupon.
fn coupons(edit rng: Rng, number: Size) -> List<Promotion> {
  var all = List<Promotion>()
  for at in 0..coupon_count {
    cap = 150 + 10 * number + 50 * rng.below(10)
    all.push(Promotion {
      name: coupon_code(at),
      benefit: if at % 4 == 3 {
        :amount_off(Amount(cap / 2))
      } else {
        :percent_off(any_percent(edit rng, 5, 12))
      },
      coupon: coupon_code(at),
      categories: if at % 3 == 1 { [categories[at]] } else { [] },
      min_spend: Amount(499 + 500 * rng.below(6)),
      cap: Amount(cap),
      exclusive_groups: if at % 8 == 5 { [] } else { ["coupon"] },
      budget: 7_000_000,
    })
  }

  all
}

fn card_offers(edit rng: Rng, number: Size) -> List<Promotion> {
  var all = List<Promotion>()
  for card in cards {
    all.push(Promotion {
      name: "{card} card",
      benefit: :percent_off(any_percent(edit rng, 4, 9)),
      cards: [card],
      min_spend: Amount(1500 + 500 * rng.below(6)),
      cap: Amount(500 + 25 * number + 250 * rng.below(4)),
      exclusive_groups: ["card"],
      budget: 30_000_000,
    })
  }

  all
}

fn delivery_offers(edit rng: Rng) -> List<Promotion> {
  var all = List<Promotion>()
  for category in ["books", "grocery", "sweets"] {
    all.push(Promotion {
      name: "free delivery of {category}",
      benefit: :free_delivery,
      categories: [category],
      min_spend: Amount(299 + 100 * rng.below(4)),
    })
  }

  min_spend = Amount(999 + 500 * rng.below(4))
  all.push(Promotion { name: "free delivery", benefit: :free_delivery, min_spend })
  all
}

// Returns a whole or half percentage.
fn any_percent(edit rng: Rng, low: Int, high: Int) -> Percent {
  Rate.units(50 * rng.between(2 * low, 2 * high))
}

fn coupon_code(at: Size) -> Text {
  prefixes = ["FEST", "DIWALI", "SAVE", "DHAMAKA"]
  "{prefixes[at % 4]}{10 * (at + 1)}"
}

// Returns the same carts every time.
pub fn carts(count: Size) -> List<Cart> {
  codes = List.filled_by(coupon_count, coupon_code)
  var rng = random.new(2027), all = List<Cart>()
  for _ in 0..count { all.push(any_cart(edit rng, codes)) }
  all
}

fn any_cart(edit rng: Rng, codes: [Text]) -> Cart {
  var cart = Cart { lines: [], coupons: rng.sample(codes, rng.below(3)) }
  if rng.chance(0.6) { cart.card = rng.choice(cards) }

  var length = if rng.chance(0.005) { 30 } else { 1 }
  while length < 30 and rng.chance(0.7) { length += 1 }
  for _ in 0..length {
    quantity = if rng.chance(0.85) { 1 } else { 2 + rng.below(3) }
    cart.lines.push(Line { item: rng.below(item_count), quantity })
  }

  cart
}
