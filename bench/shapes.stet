// Times inputs that are unlike main.stet's, so that tuning for that load doesn't slow others.
import promostack { Cart, Item, Line, Promotion, Sale }

import ../demo/festival
import ./drafts
import ./mailing { single_use_coupons }
import ./measure { best_times }

fn main() {
  demo = festival.sale()
  time("2 carts", 2000, demo, festival.carts(demo, 2))
  time("1,000 carts", 200, demo, festival.carts(demo, 1000))
  time("the demo's million carts", 10, demo, festival.carts(demo, 1_000_000))

  sale = drafts.draft(drafts.catalogue(), 10)
  carts = drafts.carts(100_000)
  time("no promotions", 10, Sale { ..sale, promotions: [] }, carts)
  time("120 promotions", 3, Sale { ..sale, promotions: sale.promotions.repeat(2) }, carts)
  time(
    "1,020 promotions",
    3,
    Sale { ..sale, promotions: sale.promotions.repeat(17) },
    carts[..10_000],
  )

  vouchers = single_use_coupons(20_000, 100).map(coupon => Promotion { ..coupon, budget: none })
  time("20,000 coupons", 3, Sale { ..sale, promotions: sale.promotions + vouchers }, carts)
  time("a million items", 3, Sale { ..sale, items: sale.items.repeat(50) }, carts)
  time("every cart loses", 3, Sale { ..sale, delivery_cost: 1_000_000 }, carts)
  time("carts over a crore", 3, sale, carts.map(cart => in_bulk(cart)))
  time("long coupon codes", 10, with_long_codes(sale), carts.map(cart => entering_long_codes(cart)))

  lines = List.filled_by(1_000_000, at => Line { item: at % 2 })
  pins = Item { name: "Pin", category: "stationery", price: 1, cost: 0.50 }
  time("a million lines", 3, Sale { ..sale, items: [pins, pins] }, [Cart { lines }])

  time_stops(sale, drafts.carts(1_000_000))
}

fn time_stops(sale: Sale, carts: [Cart]) {
  time("a draft's million carts", 5, sale, carts)
  time("  with most rounding up", 5, drafts.rounding_up(sale), carts)
  time("  with budgets enforced", 5, Sale { ..sale, enforces_budgets: true }, carts)
  time("  with all stopping", 5, drafts.running_out(sale, carts), carts)

  promotions = List.filled(60, Promotion { name: "For all", benefit: :percent_off(0.1) })
  stacked = Sale { ..sale, promotions }
  time("60 on every cart", 5, stacked, carts)
  time("  with all stopping", 5, drafts.running_out(stacked, carts), carts)

  gifts = Sale { ..sale, promotions: single_use_coupons(10_000, 100) }
  holders = List.filled_by(100_000, at => Cart { ..carts[at], coupons: [mailing.code(at / 10)] })
  time("10,000 single-use coupons", 3, gifts, holders)
  time("  with all stopping", 3, Sale { ..gifts, enforces_budgets: true }, holders)
}

fn in_bulk(cart: Cart) -> Cart {
  Cart { ..cart, lines: cart.lines.map(line => Line { ..line, quantity: 100_000 }) }
}

fn long_code(code: Str) -> Text { "THE-GREAT-FESTIVAL-{code}" }

fn with_long_codes(sale: Sale) -> Sale {
  promotions = sale.promotions.map(promotion => Promotion {
    ..promotion,
    coupon: promotion.coupon.map(code => long_code(code)),
  })

  Sale { ..sale, promotions }
}

fn entering_long_codes(cart: Cart) -> Cart {
  Cart { ..cart, coupons: cart.coupons.map(code => long_code(code)) }
}

fn time(name: Str, rounds: Int, sale: Sale, carts: [Cart]) {
  var revenue = 0, paid = 0
  (run, totals) = best_times(
    rounds,
    () => { revenue = promostack.run(sale, carts).revenue.units },
    () => {
      paid = promostack.totals(sale, carts).sum(total => total.units)
    },
  )

  if revenue != paid { panic("the report's revenue is the sum of the totals") }
  Console.print("{name.pad_end(26)} run {"{run}".pad_start(10)}   totals {totals}")
}
