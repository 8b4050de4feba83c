// A made-up Diwali sale with 34 promotions, and shoppers for it.
import promostack { Amount, Cart, Item, Line, Percent, Promotion, Sale }
import random { Rng }

const categories: List<Text> = [
  "phones", "audio", "fashion", "home", "beauty", "books", "toys", "grocery",
]

const cards: List<Text> = ["Lotus", "Peacock", "Banyan", "Tiger"]

pub fn sale() -> Sale {
  Sale {
    items: items(),
    promotions: markdowns() + coupons() + card_offers() + delivery_offers(),
    delivery_fee: 49,
    delivery_cost: 60,
    cart_cap: 6000,
    budget: 1_000_000_000,
  }
}

fn items() -> List<Item> {
  [
    Item { name: "Phone", category: "phones", price: 17_999, cost: 15_100 },
    Item { name: "Charger", category: "phones", price: 899, cost: 480 },
    Item { name: "Earbuds", category: "audio", price: 2499, cost: 1650 },
    Item { name: "Speaker", category: "audio", price: 3999, cost: 2700 },
    Item { name: "Kurta", category: "fashion", price: 1299, cost: 620 },
    Item { name: "Saree", category: "fashion", price: 3499, cost: 1800 },
    Item { name: "Diya set", category: "home", price: 349, cost: 170 },
    Item { name: "Mixer", category: "home", price: 3299, cost: 2250 },
    Item { name: "Kajal", category: "beauty", price: 199, cost: 85 },
    Item { name: "Perfume", category: "beauty", price: 1499, cost: 800 },
    Item { name: "Novel", category: "books", price: 399, cost: 250 },
    Item { name: "Atlas", category: "books", price: 799, cost: 510 },
    Item { name: "Carrom board", category: "toys", price: 1899, cost: 1150 },
    Item { name: "Kite", category: "toys", price: 79.50, cost: 30 },
    Item { name: "Kaju katli", category: "grocery", price: 649, cost: 470 },
    Item { name: "Ghee", category: "grocery", price: 612.75, cost: 505 },
  ]
}

fn markdowns() -> List<Promotion> {
  percents: [Percent; 8] = [5, 12.5, 30, 15, 20, 10, 15, 5]
  List.filled_by(categories.size, at => Promotion {
    name: "{categories[at]} sale",
    benefit: :percent_off(percents[at]),
    categories: [categories[at]],
  })
}

// Coupons are meant to exclude each other. WELCOME was left out of the group, as happens.
fn coupons() -> List<Promotion> {
  var all = categories.map(category => Promotion {
    ..percent_coupon(category.upper_ascii(), 10, 500),
    categories: [category],
  })

  all.push(Promotion { ..percent_coupon("DIWALI", 12, 750), budget: 20_000_000 })
  all.push(percent_coupon("APP", 5, 200))
  for (off, min_spend) in [(50, 499), (150, 1499), (400, 3999), (1000, 14_999)] {
    all.push(flat_coupon("FLAT{off}", Amount(off), Amount(min_spend)))
  }

  all.push(Promotion {
    ..flat_coupon("WELCOME", 200, 599),
    exclusive_groups: [],
    budget: 5_000_000,
  })

  all
}

fn percent_coupon(code: Str, percent: Percent, cap: Amount) -> Promotion {
  Promotion {
    name: code,
    benefit: :percent_off(percent),
    coupon: code,
    cap,
    exclusive_groups: ["coupon"],
  }
}

fn flat_coupon(code: Str, off: Amount, min_spend: Amount) -> Promotion {
  Promotion {
    name: code,
    benefit: :amount_off(off),
    coupon: code,
    min_spend,
    exclusive_groups: ["coupon"],
  }
}

fn card_offers() -> List<Promotion> {
  var offers = List<Promotion>()
  for card in cards {
    any_item = Promotion {
      name: "{card} card",
      benefit: :percent_off(7.5),
      cards: [card],
      min_spend: 2500,
      cap: 750,
      exclusive_groups: ["card"],
      budget: 40_000_000,
    }

    offers.push(Promotion {
      ..any_item,
      name: "{card} card on phones",
      categories: ["phones"],
      min_spend: 15_000,
      cap: 1250,
    })

    offers.push(any_item)
  }

  offers
}

fn delivery_offers() -> List<Promotion> {
  [
    Promotion { name: "free delivery", benefit: :free_delivery, min_spend: 999 },
    Promotion {
      name: "free book delivery",
      benefit: :free_delivery,
      categories: ["books"],
      min_spend: 299,
    },
    Promotion { name: "SHIPFREE", benefit: :free_delivery, coupon: "SHIPFREE" },
  ]
}

// Returns the same carts every time.
pub fn carts(offered: Sale, count: Size) -> List<Cart> {
  codes = offered.promotions.filter_map(promotion => promotion.coupon)
  var rng = random.new(2027), all = List<Cart>()
  for _ in 0..count { all.push(any_cart(edit rng, offered.items.size, codes)) }
  all
}

fn any_cart(edit rng: Rng, item_count: Size, codes: [Text]) -> Cart {
  var cart = Cart { lines: [], coupons: rng.sample(codes, rng.below(3)) }
  if rng.chance(0.6) { cart.card = rng.choice(cards) }
  while cart.lines.is_empty() or rng.chance(0.65) {
    quantity = if rng.chance(0.8) { 1 } else { 2 + rng.below(3) }
    cart.lines.push(Line { item: rng.below(item_count), quantity })
  }

  cart
}
