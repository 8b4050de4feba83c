// Times the lanes against the plain calculation, on the demo's million carts.
import promostack

import ../demo/festival

fn main() {
  sale = festival.sale()
  carts = festival.carts(sale, 1_000_000)
  time("price, on each cart", 2, () => carts.sum(cart => promostack.price(sale, cart).total.units))
  time("totals", 20, () => promostack.totals(sale, carts).sum(total => total.units))
  time("run", 20, () => promostack.run(sale, carts).revenue.units)
}

fn time<E>(name: Str, rounds: Int, revenue: fn() -> Int fails E) fails E {
  var best = 24h, paise = 0
  for _ in 0..rounds {
    start = Clock.monotonic()
    paise = revenue()
    best = min(best, Clock.monotonic() - start)
  }

  Console.print("{name.pad_end(20)} {paise} paise, at best in {best}")
}
