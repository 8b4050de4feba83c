// Runs one sale with its budgets reported or enforced, and prints the milliseconds that `run` took
// and the program's peak memory in kilobytes. test/budgets.sh compares the two ways.
import promostack { Cart, Sale }
import random
import unix

import ./mailing
import ./wholesale

type Shape =
  | coupons_in_order
  | coupons_at_random
  | half_spent_already
  | coupons_that_last
  | all_at_the_end
  | all_on_every_line
  | too_long_for_lanes
  | many_batches

type Way = reported | enforced

const coupons = 10_000
const rounds = 3

fn main() {
  [shape, way] = Env.args() else panic("give a shape, and then `reported` or `enforced`")
  (draft, carts) = sample(Shape.from_name(shape) else panic("there's no such shape"))
  enforces_budgets = (Way.from_name(way) else panic("there's no such way")) is :enforced
  sale = Sale { ..draft, enforces_budgets }

  var best = 24h
  for _ in 0..rounds {
    start = Clock.monotonic()
    report = promostack.run(sale, carts)
    best = min(best, Clock.monotonic() - start)
    if report.overall.spent == 0 { panic("each of these sales spends something") }
  }

  :ok(_, _, bytes) = Process.resource_usage() else panic("the system reports a program's memory")
  Console.print("{best.ms()} {bytes / 1024}")
}

fn sample(shape: Shape) -> (Sale, List<Cart>) {
  match shape {
    :coupons_in_order =>
      (mailing.sale(coupons), List.filled_by(2 * coupons, at => mailing.cart([at / 2])))
    :coupons_at_random => (mailing.sale(coupons), entering_two(2 * coupons))
    :half_spent_already => {
      var sale = mailing.sale(coupons)
      for position in 0..coupons by 2 { sale.promotions[position].budget = 0 }
      (sale, entering_two(2 * coupons))
    }
    :coupons_that_last => {
      var sale = mailing.sale(coupons)
      for edit promotion in sale.promotions { promotion.budget = 1_000_000 }
      (sale, List.filled_by(7 * coupons, at => mailing.cart([at % coupons])))
    }
    :all_at_the_end => {
      var sale = wholesale.sale(0)
      for edit promotion in sale.promotions { promotion.budget = 200_000 }
      (sale, wholesale.carts(1000, 500))
    }
    :all_on_every_line => {
      var sale = wholesale.sale(1900)
      for edit promotion in sale.promotions {
        (promotion.benefit, promotion.categories) = (:percent_off(0.1), [])
      }

      (sale, wholesale.carts(1000, 500))
    }
    :too_long_for_lanes => (wholesale.sale(3400), wholesale.carts(100, 5000))
    :many_batches => (wholesale.sale(100_000), wholesale.carts(250_000, 60))
  }
}

fn entering_two(carts: Size) -> List<Cart> {
  var rng = random.new(1)
  List.filled_by(carts, _ => mailing.cart([rng.below(coupons), rng.below(coupons)]))
}
