// Runs one sale with its budgets reported and then enforced, and prints the memory or the time that
// each way took. test/budgets.sh compares the two.
import promostack { Cart, Sale }
import random

import ./mailing
import ./measure { best_times, peak_kilobytes }
import ./wholesale

type Shape =
  | large_mailing
  | coupons_in_order
  | coupons_at_random
  | half_spent_already
  | coupons_that_last
  | one_after_another
  | all_at_the_end
  | all_on_every_line
  | too_long_for_lanes
  | many_batches

type Unit = kilobytes | microseconds

const coupons = 10_000
const rounds = 5

fn main() {
  [unit, shape] = Env.args() else panic("give `kilobytes` or `microseconds`, and then a shape")
  (sale, carts) = sample(Shape.from_name(shape) else panic("there's no such shape"))
  (reported, enforced) = match Unit.from_name(unit) else panic("there's no such unit") {
    :kilobytes => kilobytes_each_way(sale, carts)
    :microseconds => microseconds_each_way(sale, carts)
  }

  Console.print("{reported} {enforced}")
}

// The peak never falls, so this can only show that enforcing takes more, and not that it takes
// less.
fn kilobytes_each_way(sale: Sale, carts: [Cart]) -> (Int, Int) {
  run(sale, carts)
  reported = peak_kilobytes()
  run(Sale { ..sale, enforces_budgets: true }, carts)
  (reported, peak_kilobytes())
}

fn microseconds_each_way(sale: Sale, carts: [Cart]) -> (Int, Int) {
  enforcing = Sale { ..sale, enforces_budgets: true }
  (reported, enforced) = best_times(rounds, () => run(sale, carts), () => run(enforcing, carts))
  (reported.micros(), enforced.micros())
}

fn run(sale: Sale, carts: [Cart]) {
  if promostack.run(sale, carts).overall.spent == 0 {
    panic("each of these sales spends something")
  }
}

fn sample(shape: Shape) -> (Sale, List<Cart>) {
  match shape {
    :large_mailing => mailing.each_entered_twice(3 * coupons)
    :coupons_in_order => mailing.each_entered_twice(coupons)
    :coupons_at_random => (mailing.sale(coupons), entering_two(2 * coupons))
    :half_spent_already => {
      var sale = mailing.sale(coupons)
      for position in 0..coupons by 2 { sale.promotions[position].budget = 0 }
      (sale, entering_two(2 * coupons))
    }
    :coupons_that_last => {
      var sale = mailing.sale(coupons)
      for edit promotion in sale.promotions { promotion.budget = 1_000_000 }
      (sale, List.filled_by(7 * coupons, at => mailing.cart([at % coupons])))
    }
    :one_after_another => wholesale.running_out_in_turn()
    :all_at_the_end => {
      var sale = wholesale.sale(0)
      for edit promotion in sale.promotions { promotion.budget = 200_000 }
      (sale, wholesale.carts(1000, 500))
    }
    :all_on_every_line => {
      var sale = wholesale.sale(1900)
      for edit promotion in sale.promotions {
        (promotion.benefit, promotion.categories) = (:percent_off(0.1), [])
      }

      (sale, wholesale.carts(1000, 500))
    }
    :too_long_for_lanes => (wholesale.sale(3400), wholesale.carts(100, 5000))
    :many_batches => (wholesale.sale(100_000), wholesale.carts(250_000, 60))
  }
}

fn entering_two(carts: Size) -> List<Cart> {
  var rng = random.new(1)
  List.filled_by(carts, _ => mailing.cart([rng.below(coupons), rng.below(coupons)]))
}
