import ./keys { SparseSets, members }
import ./sale { Item }

const anyone = Promotion { name: "Ten off", benefit: :amount_off(10) }

test "a coupon's set has its own promotions and those that need no coupon" {
  ten = Promotion { ..anyone, coupon: "TEN" }
  promotions: List<Promotion> = [ten, anyone, Promotion { ..anyone, coupon: "MORE" }, ten]
  gate = Plan(Sale { items: [], promotions }).coupons
  expect members(gate.sets[gate.names.number_of("TEN")]) == [0, 1, 3]
  expect members(gate.sets[gate.names.number_of("EXPIRED")]) == [1]
}

test "sets go on past their first word" {
  var promotions = List.filled(140, Promotion { ..anyone, categories: ["toys"] })
  for position in [63, 64, 139] {
    promotions[position] = Promotion { ..anyone, categories: ["books"], exclusive_groups: ["one"] }
  }

  novel = Item { name: "Novel", category: "books", price: 300, cost: 200 }
  plan = Plan(Sale { items: [novel], promotions })
  expect plan.words == 3
  expect SparseSets(plan.categories.sets, 3).members(plan.goods[0].category) == [63, 64, 139]
  expect SparseSets(plan.rivals, 3).members(63) == [63, 64, 139]
}

test "a minimum that's too large for a lane stays out of reach" {
  plan = Plan(Sale { items: [], promotions: [Promotion { ..anyone, min_spend: 50_000_000 }] })
  expect plan.pages[0].min_spend[0] > lane_limit
}
