// Runs sample carts through a sale's ordered promotions, to find the combinations that sell below
// cost or exhaust a budget.

pub module

import ./batch
import ./combinations { are_the_combinations_in }
import ./enforcement { are_the_stops }
import ./examples
import ./losses { are_real, are_the_kinds_in }
import ./plain_report { plain_run }
import ./pricing { is_receipt_of, is_sound }
import ./report { sums_fit }
import ./rules { alone, can_price, each_alone, visit_of }
import ./sale as terms
import ./stops
import ./totals as totalling { are_totals_of, totals_of }

pub type Rate = terms.Rate

pub type Rupees = terms.Rupees
pub type Amount = terms.Amount
pub type Percent = terms.Percent
pub type Quantity = terms.Quantity
pub type Item = terms.Item
pub type Benefit = terms.Benefit
pub type Promotion = terms.Promotion
pub type Sale = terms.Sale
pub type Line = terms.Line
pub type Cart = terms.Cart

pub type Receipt = pricing.Receipt
pub type Saving = pricing.Saving
pub type CartProblem = pricing.CartProblem
pub type UnknownPromotion = pricing.UnknownPromotion
pub type BadCart = batch.BadCart

pub type Report = report.Report
pub type Spending = report.Spending
pub type Combination = combinations.Combination
pub type Loss = losses.Loss
pub type Example = examples.Example
pub type SumTooLarge = report.SumTooLarge

// Only the claims use these.
pub type Stops = stops.Stops
pub type Visit = rules.Visit

// Prices one cart, and shows what each promotion gave and how the discount falls on its lines.
// It never looks at budgets.
pub fn price(sale: Sale, cart: Cart) -> Receipt fails CartProblem {
  claim never panics
  claim terminates
  claim succeeds == can_price(sale, alone(cart))
  claim if fails problem { problem.is_true_of(sale, alone(cart)) }
  claim if succeeds {
    is_receipt_of(sale, alone(cart), result) and is_sound(sale, alone(cart), result)
  }

  pricing.price(sale, cart)
}

// Prices one cart with some promotions off. They're positions in the sale's, in any order.
pub fn price_without(sale: Sale, cart: Cart, off: [Size]) -> Receipt
    fails CartProblem | UnknownPromotion {
  spec visit = visit_of(cart, off)
  claim never panics
  claim terminates
  claim succeeds
    == (can_price(sale, visit) and every position in off { position < sale.promotions.size })
  claim if fails CartProblem(problem) { problem.is_true_of(sale, visit) }
  claim if fails UnknownPromotion(unknown) {
    off.has(unknown.promotion) and unknown.promotion >= sale.promotions.size
  }

  claim if succeeds {
    is_receipt_of(sale, visit, result) and is_sound(sale, visit, result)
  }

  claim if succeeds {
    every saving in result.savings { not off.has(saving.promotion) }
  }

  for promotion in off {
    if promotion >= sale.promotions.size { fail UnknownPromotion { promotion } }
  }

  pricing.price(sale, cart, off)
}

// Returns what each cart pays, or fails with the first that can't be priced.
pub fn totals(sale: Sale, carts: [Cart]) -> List<Amount> fails BadCart {
  claim succeeds == every cart in carts { can_price(sale, alone(cart)) }
  claim if succeeds {
    any found: Stops {
      are_the_stops(sale, carts, found) and are_totals_of(sale, found.visits(carts, 0), result)
    }
  }

  claim if succeeds and not sale.enforces_budgets {
    result.size == carts.size and every at, cart in carts {
      if price(sale, cart) returns receipt { result[at] == receipt.total }
    }
  }

  claim if fails bad { bad.is_first_in(sale, carts, 0) }

  totals_of(sale, carts)
}

// Runs every cart through the sale. It reports what the promotions spent, where each budget ran
// out, and a small example of each kind of cart that sold below cost.
pub fn run(sale: Sale, carts: [Cart]) -> Report fails BadCart | SumTooLarge {
  spec can_price_all = every cart in carts { can_price(sale, alone(cart)) }
  claim if not sale.enforces_budgets {
    succeeds == (can_price_all and sums_fit(sale, each_alone(carts)))
  }

  claim if succeeds { result.enforces_budgets == sale.enforces_budgets }
  claim if succeeds { can_price_all and are_the_stops(sale, carts, result.stops()) }
  claim if succeeds { result.has_sums_of(sale, result.visits(carts)) }
  claim if succeeds {
    are_the_combinations_in(sale, result.visits(carts), result.combinations)
  }

  claim if succeeds { are_real(sale, result.stops(), result.losses) }
  claim if succeeds { are_the_kinds_in(sale, carts, result.stops(), result.losses) }
  claim if fails BadCart(bad) { bad.is_first_in(sale, carts, 0) }
  claim if fails SumTooLarge(_) {
    can_price_all and any found: Stops {
      are_the_stops(sale, carts, found) and not sums_fit(sale, found.visits(carts, 0))
    }
  }

  // A caller who prices an example again gets its receipt.
  claim if succeeds {
    every loss in result.losses {
      if price_without(
        sale,
        loss.example.cart,
        result.off_for(loss.example.from_cart),
      ) returns receipt {
        receipt == loss.example.receipt
      }
    }
  }

  // The shop never spends more than a budget that it enforces.
  claim if succeeds and sale.enforces_budgets {
    (if sale.budget is some(budget) { result.overall.spent <= budget })
      and every position, promotion in sale.promotions {
        if promotion.budget is some(budget) { result.by_promotion[position].spent <= budget }
      }
  }

  tested claim same as plain_run

  report.run(sale, carts)
}
