// Finds the cart at which a budget runs out.

import ./batch { Usage }
import ./plan { Plan }
import ./sale { Amount, Cart, Sale }
import ./tally { Sums, Tally }
import ./till { Till }

// What a budget pays for.
pub type Account = whole_sale | promotion(Size)

pub fn Account.budget(self, sale: Sale) -> Amount? {
  match self {
    :whole_sale => sale.budget
    :promotion(position) => sale.promotions[position].budget
  }
}

pub fn Account.usage(self, sums: Sums) -> Usage {
  match self {
    :whole_sale => sums.overall
    :promotion(position) => sums.by_promotion[position]
  }
}

// Returns the first cart that takes an account's spending over its budget.
pub fn first_cart_over(
  sale: Sale,
  plan: Plan,
  carts: [Cart],
  tally: Tally,
  account: Account,
) -> Size? {
  proved require plan.is_for(sale)

  var unspent = i128((try account.budget(sale)).units), batch: Size = 0
  while account.usage(try tally.sums.get(batch)).spent <= unspent {
    unspent -= account.usage(tally.sums[batch]).spent
    batch += 1
  }

  charged = tally.spent[batch].postings(posting => match account {
    :whole_sale => posting.paise > 0
    :promotion(position) => tally.keys.has(posting.key, posting.cart, position)
  })

  // The run only kept what each cart got in all, so a promotion's carts are priced again.
  var till = Till(plan)
  for posting in charged {
    unspent -= match account {
      :whole_sale => posting.paise
      :promotion(position) => {
        till.price(sale, plan, carts[posting.cart]) catch _ { panic("the run priced this cart") }
        till.given_by(position)
      }
    }

    if unspent < 0 { return posting.cart }
  }

  panic("a batch spends what its carts do")
}
