// Enforces the budgets of 30,000 single-use coupons, and checks the report.
import promostack { Sale }

import ../bench/mailing

const coupons = 30_000

fn main() {
  (sale, carts) = mailing.each_entered_twice(coupons)
  check(promostack.run(sale, carts).overall.spent == 18_000_000, "every cart wants its coupon")

  report = promostack.run(Sale { ..sale, enforces_budgets: true }, carts)
  check(report.overall.spent == 9_000_000, "each coupon is used once")
  check(report.losses.size == coupons, "each coupon is a kind of loss")
  check(report.losses.all(loss => loss.carts == 1 and loss.lost == 50), "each kind loses 50")

  loss = report.losses[3]
  check(loss.promotions == [3] and loss.example.from_cart == 6, "an example is of the first use")
  check(report.off_for(loss.example.from_cart) == [0, 1, 2], "the earlier coupons were off for it")
}

fn check(holds: Bool, what: Str) {
  if not holds { panic("expected that {what}") }
}
