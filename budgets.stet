// Finds the cart at which a budget runs out.

import ./batch { Usage }
import ./plan { Plan }
import ./rules { gift, saved_on }
import ./sale { Amount, Cart, Sale }
import ./sums { Sums }
import ./tally { Tally }
import ./till { Till }

// What a budget pays for.
pub type Account = whole_sale | promotion(Size)

pub fn Account.budget(self, sale: Sale) -> Amount? {
  match self {
    :whole_sale => sale.budget
    :promotion(position) => sale.promotions[position].budget
  }
}

// What the account pays for one cart.
pub spec fn Account.charge(self, sale: Sale, cart: Cart) -> Int {
  match self {
    :whole_sale => saved_on(sale, cart)
    :promotion(position) => gift(sale, cart, position)
  }
}

pub spec fn Account.spent_on(self, sale: Sale, carts: [Cart]) -> Int {
  carts.sum(cart => @charge(sale, cart))
}

pub spec fn Account.users_in(self, sale: Sale, carts: [Cart]) -> Int {
  carts.count(cart => @charge(sale, cart) > 0)
}

pub spec fn Account.is_in(self, sale: Sale) -> Bool {
  if self is :promotion(position) { position < sale.promotions.size }
}

pub proof fn Account.reads_its_sums(self, sale: Sale, carts: [Cart], sums: Sums) {
  require sums.are_of(sale, carts), @is_in(sale)
  claim @usage(sums).spent == @spent_on(sale, carts)
    and @usage(sums).carts == @users_in(sale, carts)

  cases self
}

pub fn Account.usage(self, sums: Sums) -> Usage {
  match self {
    :whole_sale => sums.overall
    :promotion(position) => sums.by_promotion[position]
  }
}

// Returns the first cart that takes an account's spending over its budget.
pub fn first_cart_over(
  sale: Sale,
  plan: Plan,
  carts: [Cart],
  tally: Tally,
  account: Account,
) -> Size? {
  proved require plan.is_for(sale)

  var unspent = i128((try account.budget(sale)).units), batch: Size = 0
  while account.usage(try tally.sums.get(batch)).spent <= unspent {
    unspent -= account.usage(tally.sums[batch]).spent
    batch += 1
  }

  charged = tally.spent[batch].postings(posting => match account {
    :whole_sale => posting.paise > 0
    :promotion(position) => tally.keys.has(posting.key, posting.cart, position)
  })

  // The run only kept what each cart got in all, so a promotion's carts are priced again.
  var till = Till(plan)
  for posting in charged {
    unspent -= match account {
      :whole_sale => posting.paise
      :promotion(position) => {
        till.price(sale, plan, carts[posting.cart]) catch _ { panic("the run priced this cart") }
        till.given_by(position)
      }
    }

    if unspent < 0 { return posting.cart }
  }

  panic("a batch spends what its carts do")
}
