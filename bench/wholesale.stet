// A sale with an offer on each of its categories, and long carts for it.
import promostack { Amount, Cart, Item, Line, Promotion, Sale }
import random

pub const categories = 60

const item_count = 6000

// With this first budget, all 60 run out within 1,000 carts of 4,000 lines.
pub const budget_step = 27_000

pub fn running_out_in_turn() -> (Sale, List<Cart>) { (sale(budget_step), carts(1000, 4000)) }

// The first offer has this budget, the second has twice as much, and so on.
pub fn sale(first_budget: Int) -> Sale {
  Sale {
    items: List.filled_by(item_count, at => Item {
      name: "item {at}",
      category: "category {at % categories}",
      price: 100,
      cost: 50,
    }),
    promotions: List.filled_by(categories, at => Promotion {
      name: "offer {at}",
      benefit: :percent_off(10),
      categories: ["category {at}"],
      budget: Amount(first_budget * (at + 1)),
    }),
  }
}

// Returns the same carts every time.
pub fn carts(count: Size, length: Size) -> List<Cart> {
  var rng = random.new(7), all = List<Cart>()
  for _ in 0..count {
    var lines = List<Line>()
    for _ in 0..length {
      lines.push(Line { item: rng.below(item_count), quantity: 1 + rng.below(4) })
    }

    all.push(Cart { lines })
  }

  all
}
