const anyone = Promotion { name: "Ten off", benefit: :amount_off(10) }

test "a promotion needs both its coupon and one of its cards" {
  promotion = Promotion { ..anyone, coupon: "TEN", cards: ["Lotus", "Peacock"] }
  expect promotion.is_offered_to(Cart { lines: [], coupons: ["OTHER", "TEN"], card: "Peacock" })
  expect not promotion.is_offered_to(Cart { lines: [], coupons: ["ten"], card: "Peacock" })
  expect not promotion.is_offered_to(Cart { lines: [], coupons: ["TEN"], card: "Tiger" })
  expect not promotion.is_offered_to(Cart { lines: [], coupons: ["TEN"] })
  expect anyone.is_offered_to(Cart { lines: [] })
}

test "a promotion covers its categories, or everything if it names none" {
  kurta = Item { name: "Kurta", category: "fashion", price: 800, cost: 500 }
  expect anyone.covers(kurta)
  expect Promotion { ..anyone, categories: ["books", "fashion"] }.covers(kurta)
  expect not Promotion { ..anyone, categories: ["books"] }.covers(kurta)
}

test "promotions exclude each other only if they share a group" {
  coupon = Promotion { ..anyone, exclusive_groups: ["coupons"] }
  card = Promotion { ..anyone, exclusive_groups: ["cards"] }
  both = Promotion { ..anyone, exclusive_groups: ["cards", "coupons"] }
  expect both.excludes(coupon) and card.excludes(both)
  expect not coupon.excludes(card) and not anyone.excludes(anyone)
}
