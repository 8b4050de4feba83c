// A mailing of single-use coupons, each of which sells a kurta below cost.
import promostack { Amount, Cart, Item, Line, Promotion, Sale }

pub fn single_use_coupons(count: Size, worth: Amount) -> List<Promotion> {
  List.filled_by(count, number => Promotion {
    name: "Gift",
    benefit: :amount_off(worth),
    coupon: code(number),
    budget: worth,
  })
}

pub fn sale(coupons: Size) -> Sale {
  Sale {
    items: [Item { name: "Kurta", price: 1000, cost: 750 }],
    promotions: single_use_coupons(coupons, 300),
  }
}

// Returns a sale, and two carts in a row for each of its coupons.
pub fn each_entered_twice(coupons: Size) -> (Sale, List<Cart>) {
  (sale(coupons), List.filled_by(2 * coupons, at => cart([at / 2])))
}

// Returns a cart of one kurta that enters these coupons.
pub fn cart(coupons: [Int]) -> Cart {
  Cart { lines: [Line { item: 0 }], coupons: coupons.map(code) }
}

pub fn code(number: Int) -> Text { "GIFT{number}" }
