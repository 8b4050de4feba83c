// Finds the cart at which a budget runs out.

import ./batch { BadCart, Batch, batch_size }
import ./plan { Plan }
import ./sale { Amount, Cart, Sale }
import ./tally { Tally }

// What a budget pays for.
pub type Account = whole_sale | promotion(Size)

pub fn Account.budget(self, sale: Sale) -> Amount? {
  match self {
    :whole_sale => sale.budget
    :promotion(position) => sale.promotions[position].budget
  }
}

// Returns the account's part of what each promotion gave.
pub fn Account.charge(self, spent: [i128]) -> i128 {
  match self {
    :whole_sale => spent.sum()
    :promotion(position) => spent[position]
  }
}

// Returns the first cart that takes an account's spending over its budget.
pub fn first_cart_over(
  sale: Sale,
  plan: Plan,
  carts: [Cart],
  tally: Tally,
  account: Account,
) -> Size? fails BadCart {
  var unspent = i128((try account.budget(sale)).units)
  for number, spent in tally.spent_by_batch {
    if account.charge(spent) <= unspent {
      unspent -= account.charge(spent)
      continue
    }

    // The run didn't keep what each cart got. Halving prices about one batch again in all.
    var start = number * batch_size, end = min(start + batch_size, carts.size)
    while end - start > 1 {
      decreases end - start

      middle = (start + end) / 2
      first_half = account.charge(Batch(sale, plan, carts, start, middle).spent)
      if first_half > unspent {
        end = middle
      } else {
        unspent -= first_half
        start = middle
      }
    }

    return start
  }

  none
}
