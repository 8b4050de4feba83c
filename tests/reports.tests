import promostack {
  BadCart, Cart, Combination, Item, Line, Promotion, Report, Rupees, Sale, SumTooLarge, run, totals,
}

const sale = Sale {
  items: [Item { name: "Kurta", price: 1000, cost: 750 }],
  promotions: [
    Promotion { name: "Coupon", benefit: :percent_off(20), coupon: "FEST" },
    Promotion { name: "Card", benefit: :amount_off(100), cards: ["Lotus"] },
    Promotion { name: "Unused", benefit: :amount_off(1), coupon: "SECRET" },
  ],
}

const plain = Cart { lines: [Line { item: 0 }] }
const with_card = Cart { ..plain, card: "Lotus" }
const with_both = Cart { ..with_card, coupons: ["FEST"] }

test "spending is given for each promotion and each combination" {
  report = run(sale, [plain, with_card, with_both, with_card])
  expect report.revenue == 3500 and report.cost == 3000
  expect report.overall.carts == 3 and report.overall.spent == 500
  expect report.by_promotion.map(spending => spending.carts) == [1, 3, 0]
  expect report.by_promotion.map(spending => spending.spent) == [200, 300, 0]
  expect report.combinations == [
    Combination { promotions: [0, 1], carts: 1, spent: 300 },
    Combination { promotions: [1], carts: 2, spent: 200 },
    Combination { promotions: [], carts: 1, spent: 0 },
  ]
}

test "no carts spend nothing" {
  report = run(sale, [])
  expect report.overall.spent == 0 and report.combinations.is_empty()
  expect report.by_promotion.map(spending => spending.spent) == [0, 0, 0]
}

test "a run with a bad cart, or a sum that's too large, is refused" {
  expect run(sale, [plain, Cart { lines: [Line { item: 1 }] }]) fails BadCart { cart: 1, .. }
  vast = Cart { lines: [Line { item: 0, quantity: Int.max_value() / 100_000 }] }
  expect run(sale, [vast]).overall.spent == 0
  expect run(sale, [vast, vast]) fails SumTooLarge {}
}

fn refusal_of<E: Shown>(call: fn() fails E) -> Text? {
  call() catch refusal { return "{refusal}" }
  none
}

test "a refusal says whether a cart or a sum of carts is past the largest amount" {
  palace = Item { name: "Palace", price: 92_233_720_368_547_758.07, cost: 0 }
  shop = Sale { items: [palace], promotions: [] }
  two = Cart { lines: [Line { item: 0, quantity: 2 }] }
  bad_cart = "can't price cart 1: the cart's price or cost in paise doesn't fit in 64 bits"
  expect refusal_of(() => { _ = totals(shop, [plain, two]) }) == bad_cart
  expect refusal_of(() => { _ = run(shop, [plain, two]) }) == bad_cart

  expect totals(shop, [plain, plain]) == [palace.price, palace.price]
  expect refusal_of(() => { _ = run(shop, [plain, plain]) })
    == "a sum of the carts in paise doesn't fit in 64 bits"
}

type Sum = revenue | cost | spending

// Only one sum is large. If that's the spending, it's in one combination or two.
fn run_with_sum(sum: Sum, are_alike: Bool, first: Int, second: Int) -> Report {
  items = [first, second].map(paise => Item {
    name: "Palace",
    price: Rupees.units(if sum is :cost { 0 } else { paise }),
    cost: Rupees.units(if sum is :cost { paise } else { 0 }),
  })

  free = Promotion { name: "Free", benefit: :percent_off(if sum is :spending { 100 } else { 0 }) }
  other = Cart { lines: [Line { item: 1 }], coupons: if are_alike { [] } else { ["FEST"] } }
  run(Sale { items, promotions: [Promotion { ..free, coupon: "FEST" }, free] }, [plain, other])
}

test "each sum may be as large as fits, and a paisa more is refused" {
  (sum, are_alike, most) = (each(Sum.all), each(false, true), Int.max_value())
  report = run_with_sum(sum, are_alike, most - 1, 1)
  expect [report.revenue, report.cost, report.overall.spent][Int(sum)].units == most
  expect report.combinations.sum(each => each.spent) == report.overall.spent
  expect report.losses.sum(loss => loss.lost) == report.cost
  expect run_with_sum(sum, are_alike, most - 1, 2) fails SumTooLarge {}
}

test "a budget that's spent exactly hasn't run out" {
  carts = [plain, with_card, with_both, plain]
  expect run(Sale { ..sale, budget: 400 }, carts).overall.over_budget_at is none
  expect run(Sale { ..sale, budget: 399.99 }, carts).overall.over_budget_at == 2
  expect run(Sale { ..sale, budget: 0 }, carts).overall.over_budget_at == 1
}

test "a promotion's budget runs out at the right cart, at the edges of a batch too" {
  set_time_limit(120s)
  paid_for = each(0, 700, 1023, 1024, 1025, 1099)
  var limited = copy sale
  limited.promotions[1].budget = Rupees(100 * paid_for)
  report = run(limited, List.filled(1100, with_both))
  expect report.by_promotion.map(spending => spending.over_budget_at) == [none, paid_for, none]
  expect report.by_promotion[1].spent == 110_000 and report.overall.over_budget_at is none
}

test "two promotions that are safe alone are reported as losing together" {
  large = Cart { ..with_both, lines: [Line { item: 0, quantity: 3 }] }
  report = run(sale, [with_card, Cart { ..with_both, card: none }, with_both, large, with_both])
  [loss] = report.losses else panic("there's one kind of loss")
  expect loss.promotions == [0, 1] and loss.carts == 2 and loss.lost == 100
  expect loss.example.cart == with_both and loss.example.receipt.total == 700
  expect loss.example.from_cart == 2 and report.off_for(2).is_empty()
}

test "of two combinations or losses that tie, the one whose first cart is earlier comes first" {
  promotions = ["A", "B"].map(name => Promotion { name, benefit: :amount_off(300), coupon: name })
  carts = ["B", "A"].map(code => Cart { ..plain, coupons: [code] })
  report = run(Sale { ..sale, promotions }, carts)
  expect report.combinations.map(each => (each.promotions, each.spent)) == [([1], 300), ([0], 300)]
  expect report.losses.map(loss => (loss.promotions, loss.lost)) == [([1], 50), ([0], 50)]
}

test "selling at cost isn't a loss, and a paisa less is" {
  two = Cart { ..with_both, lines: [Line { item: 0, quantity: 2 }] }
  expect run(sale, [two]).losses.is_empty()
  expect run(Sale { ..sale, delivery_cost: 0.01 }, [two]).losses.map(loss => loss.lost) == [0.01]
}

test "a cart that loses with no promotion is reported too" {
  [loss] = run(Sale { ..sale, delivery_cost: 300 }, [plain]).losses else panic("there's one kind")
  expect loss.promotions.is_empty() and loss.lost == 50 and loss.example.cart == plain
}

test "budgets run out at the right long carts, together or at the edges of a batch's parts" {
  // Each promotion gives a rupee to every cart, and the last budget pays for them all.
  paid_for: List<Size> = [0, 31, 32, 32, 33, 95, 96, 99, 100]
  promotions = paid_for.map(carts => {
    Promotion { name: "A rupee off", benefit: :amount_off(1), budget: Rupees(carts) }
  })

  long = Cart { lines: List.filled(9, Line { item: 0 }) }
  report = run(Sale { ..sale, promotions, budget: 450 }, List.filled(100, long))
  expect report.by_promotion.map(spending => spending.over_budget_at)
    == [0, 31, 32, 32, 33, 95, 96, 99, none]
  expect report.overall.over_budget_at == 50
}
