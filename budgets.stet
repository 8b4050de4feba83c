// Finds the cart at which a budget runs out.

import ./batch { Usage }
import ./keys { Keys }
import ./ledger { Posting }
import ./plan { Plan }
import ./pricing { savings_add_up }
import ./rules { Visit, alone, each_alone, gift, kind_of, saved_on }
import ./sale { Amount, Cart, Sale }
import ./stops { Stops }
import ./sums { Sums }
import ./tally { Tally, adds_a_batch, batch_of, batches_before }
import ./till { Till }

// What a budget pays for.
pub type Account = whole_sale | promotion(Size)

pub fn Account.budget(self, sale: Sale) -> Amount? {
  match self {
    :whole_sale => sale.budget
    :promotion(position) => sale.promotions[position].budget
  }
}

pub fn Account.stop_in(self, stops: Stops) -> Size? {
  match self {
    :whole_sale => stops.whole_sale
    :promotion(position) => stops.by_promotion[position]
  }
}

pub fn Account.usage(self, sums: Sums) -> Usage {
  claim every sale: Sale {
    every carts: List<Visit> {
      if sums.are_of(sale, carts) {
        result.spent == @spent_on(sale, carts) and result.carts == @users_in(sale, carts)
      }
    }
  }

  match self {
    :whole_sale => sums.overall
    :promotion(position) => sums.by_promotion[position]
  }
}

// Returns the first cart that takes an account's spending over its budget.
pub fn first_cart_over(
  sale: Sale,
  plan: Plan,
  carts: [Cart],
  tally: Tally,
  account: Account,
) -> Size? {
  spec visits = each_alone(carts)
  proved require plan.is_for(sale) and tally.is_of(sale, visits) and account.is_in(sale)
  claim account.runs_out_at(sale, visits, result)
  claim terminates

  (budget, size) = ((try account.budget(sale)).units, tally.keys.batch_size)
  var unspent = i128(budget), batch: Size = 0
  while batch < tally.sums.size {
    invariant 0 <= unspent == budget - account.spent_on(sale, batches_before(visits, batch, size))
    decreases tally.sums.size - batch

    proof adds_a_batch(visits, batch, size)
    spent = account.usage(tally.sums[batch]).spent
    if spent > unspent {
      place = first_place_over(sale, plan, carts, tally, account, batch, unspent)
      prove every count in place..=place + 1 {
        visits[..batch * size + count]
          == batches_before(visits, batch, size) + batch_of(visits, batch, size)[..count]
      }

      return batch * size + place
    }

    unspent -= spent
    batch += 1
  }

  none
}

// Returns the place of the first cart that takes a batch's spending over an allowance.
fn first_place_over(
  sale: Sale,
  plan: Plan,
  carts: [Cart],
  tally: Tally,
  account: Account,
  batch: Size,
  allowance: i128,
) -> Size {
  spec visits = each_alone(carts)
  spec its_carts = batch_of(visits, batch, tally.keys.batch_size)
  proved require plan.is_for(sale) and tally.is_of(sale, visits) and account.is_in(sale)
  proved require batch < tally.sums.size and 0 <= allowance < account.spent_on(sale, its_carts)
  claim account.passes_at(sale, its_carts, allowance, result)

  proof tally.has_each_cart(sale, visits, batch)
  sheet = tally.spent[batch]
  entries = sheet.in_order(carts.chunk_up_to(batch, tally.keys.batch_size).size)
  var till = Till(plan), unspent = allowance, place: Size = 0
  loop {
    invariant 0 <= unspent == allowance - account.spent_on(sale, its_carts[..place])
    decreases entries.size - place

    posting = sheet.read(entries[place])
    prove alone(carts[posting.cart]) == its_carts[place]
    unspent -= account.find_charge(sale, plan, carts[posting.cart], posting, tally.keys, edit till)
    if unspent < 0 { return place }
    place += 1
  }
}

// The run only kept what each cart got in all, so a promotion's carts are priced again.
inline fn Account.find_charge(
  self,
  sale: Sale,
  plan: Plan,
  cart: Cart,
  posting: Posting,
  keys: Keys,
  edit till: Till,
) -> Int {
  spec visit = alone(cart)
  proved require plan.is_for(sale) and till.fits(plan) and posting.paise == saved_on(sale, visit)
  proved require keys.kind(posting.key, posting.cart) == kind_of(sale, visit) and @is_in(sale)
  claim till.fits(plan) and result == @charge(sale, visit)

  :promotion(position) = self else return posting.paise
  proof rules.applied_are_the_givers(sale, visit, sale.promotions.size)
  proof rules.gift_is_in_bounds(sale, visit, position)
  if not keys.has(posting.key, posting.cart, position) { return 0 }

  till.price(sale, plan, cart) catch _ { panic("the run priced this cart") }
  proof savings_add_up(sale, visit, sale.promotions.size, till.savings, position)
  till.given_by(position)
}

// The claims above are written in terms of these definitions.

// Either the budget pays for every cart, or it pays for all those before this one but not for this.
pub spec fn Account.runs_out_at(self, sale: Sale, carts: [Visit], cart: Size?) -> Bool {
  budget = @limit(sale) else return cart is none
  if cart is some(at) {
    @passes_at(sale, carts, budget.units, at)
  } else {
    @spent_on(sale, carts) <= budget.units
  }
}

pub spec fn Account.stops_at(self, stops: Stops, cart: Size?) -> Bool {
  match self {
    :whole_sale => cart == stops.whole_sale
    :promotion(position) =>
      position < stops.by_promotion.size and cart == stops.by_promotion[position]
  }
}

pub spec fn Account.pays_for(self, sale: Sale, carts: [Visit]) -> Bool {
  if @limit(sale) is some(budget) { @spent_on(sale, carts) <= budget.units }
}

pub spec fn Account.limit(self, sale: Sale) -> Amount? {
  match self {
    :whole_sale => sale.budget
    :promotion(position) => sale.promotions.get(position)?.budget
  }
}

spec fn Account.passes_at(self, sale: Sale, carts: [Visit], limit: Int, at: Size) -> Bool {
  at < carts.size and @spent_on(sale, carts[..at]) <= limit < @spent_on(sale, carts[..at + 1])
}

// What the account pays for one cart.
pub spec fn Account.charge(self, sale: Sale, cart: Visit) -> Int {
  match self {
    :whole_sale => saved_on(sale, cart)
    :promotion(position) => gift(sale, cart, position)
  }
}

pub spec fn Account.spent_on(self, sale: Sale, carts: [Visit]) -> Int {
  carts.sum(cart => @charge(sale, cart))
}

pub spec fn Account.users_in(self, sale: Sale, carts: [Visit]) -> Int {
  carts.count(cart => @charge(sale, cart) > 0)
}

pub spec fn Account.is_in(self, sale: Sale) -> Bool {
  if self is :promotion(position) { position < sale.promotions.size }
}
