// Runs one sale with its budgets reported or enforced, and prints the milliseconds that `run` took
// and the program's peak memory in kilobytes. test/budgets.sh compares the two ways.
import promostack { Cart, Sale }
import random
import unix

import ./mailing

type Shape = coupons_in_order | coupons_at_random | half_spent_already | coupons_that_last
type Way = reported | enforced

const coupons = 10_000
const rounds = 3

fn main() {
  [shape, way] = Env.args() else panic("give a shape, and then `reported` or `enforced`")
  (draft, carts) = sample(Shape.from_name(shape) else panic("there's no such shape"))
  enforces_budgets = (Way.from_name(way) else panic("there's no such way")) is :enforced
  sale = Sale { ..draft, enforces_budgets }

  var best = 24h
  for _ in 0..rounds {
    start = Clock.monotonic()
    report = promostack.run(sale, carts)
    best = min(best, Clock.monotonic() - start)
    if report.overall.spent == 0 { panic("each of these sales spends something") }
  }

  :ok(_, _, bytes) = Process.resource_usage() else panic("the system reports a program's memory")
  Console.print("{best.ms()} {bytes / 1024}")
}

fn sample(shape: Shape) -> (Sale, List<Cart>) {
  match shape {
    :coupons_in_order =>
      (mailing.sale(coupons), List.filled_by(2 * coupons, at => mailing.cart([at / 2])))
    :coupons_at_random => (mailing.sale(coupons), entering_two(2 * coupons))
    :half_spent_already => {
      var sale = mailing.sale(coupons)
      for position in 0..coupons by 2 { sale.promotions[position].budget = 0 }
      (sale, entering_two(2 * coupons))
    }
    :coupons_that_last => {
      var sale = mailing.sale(coupons)
      for edit promotion in sale.promotions { promotion.budget = 1_000_000 }
      (sale, List.filled_by(7 * coupons, at => mailing.cart([at % coupons])))
    }
  }
}

fn entering_two(carts: Size) -> List<Cart> {
  var rng = random.new(1)
  List.filled_by(carts, _ => mailing.cart([rng.below(coupons), rng.below(coupons)]))
}
