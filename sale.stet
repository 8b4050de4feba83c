// What the caller describes: the items on sale, the promotions and the carts.

pub type Rupees = Decimal(2)
pub type Amount = Rupees where it >= 0

pub type Rate = Decimal(2)
pub type Percent = Rate where 0 <= it <= 100

pub type Quantity = Int where it >= 1

// The price is what a shopper pays for one before discounts, and the cost is what the shop paid.
pub data Item { name: Text, category: Text = "", price: Amount, cost: Amount }

pub type Benefit = percent_off(Percent) | amount_off(Amount) | free_delivery

pub data Promotion {
  name: Text,
  benefit: Benefit,

  // Whether a percentage is rounded up to a whole rupee, and not down to the paisa. The other
  // benefits ignore it.
  rounds_up: Bool = false,

  // The code that the shopper has to enter, if any.
  coupon: Text? = none,

  // The shopper has to pay with one of these cards. If it's empty, any payment will do.
  cards: List<Text> = [],

  // The promotion covers the items of these categories. If it's empty, it covers every item.
  categories: List<Text> = [],

  // What the covered items have to come to, after the promotions that are earlier in the order.
  min_spend: Amount = 0,

  // The most that it gives to one cart.
  cap: Amount? = none,

  // Promotions that share a group are mutually exclusive, and the first that applies wins.
  exclusive_groups: List<Text> = [],

  // What it may spend over all the carts.
  budget: Amount? = none,
}

pub data Sale {
  items: List<Item>,

  // These are tried on each cart in order.
  promotions: List<Promotion>,

  // What the shopper is charged for a delivery, and what one costs the shop.
  delivery_fee: Amount = 0,
  delivery_cost: Amount = 0,

  // The most that all the promotions together take off one cart's items.
  cart_cap: Amount? = none,

  // What all the promotions together may spend over all the carts.
  budget: Amount? = none,

  // Whether a budget that runs out switches its promotions off. If not, it's only reported.
  enforces_budgets: Bool = false,
}

// The item is a position in the sale's items.
pub data Line { item: Size, quantity: Quantity = 1 }

pub data Cart { lines: List<Line>, coupons: List<Text> = [], card: Text? = none }

// Whether the cart has the coupon and the card that the promotion asks for.
pub fn Promotion.is_offered_to(self, cart: Cart) -> Bool {
  if @coupon is some(code) and not cart.coupons.has(code) { return false }
  @cards.is_empty() or (cart.card is some(card) and @cards.has(card))
}

pub fn Promotion.covers(self, item: Item) -> Bool {
  @categories.is_empty() or @categories.has(item.category)
}

pub fn Promotion.excludes(self, other: Promotion) -> Bool {
  @exclusive_groups.any(group => other.exclusive_groups.has(group))
}
