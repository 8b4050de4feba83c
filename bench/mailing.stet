// A mailing of single-use coupons, each of which sells a kurta below cost.
import promostack { Cart, Item, Line, Promotion, Sale }

pub fn sale(coupons: Size) -> Sale {
  Sale {
    items: [Item { name: "Kurta", price: 1000, cost: 750 }],
    promotions: List.filled_by(coupons, number => Promotion {
      name: "Gift",
      benefit: :amount_off(300),
      coupon: code(number),
      budget: 300,
    }),
  }
}

// Returns a cart of one kurta that enters these coupons.
pub fn cart(coupons: [Int]) -> Cart {
  Cart { lines: [Line { item: 0 }], coupons: coupons.map(code) }
}

fn code(number: Int) -> Text { "GIFT{number}" }
