// What a budget pays for, which is the whole sale or one promotion.
//
// enforcement.stet finds where enforced budgets run out, and overruns.stet where reported ones do.

import ./batch { Usage }
import ./rules { Visit, gift, saved_on }
import ./sale { Amount, Sale }
import ./stops { Stops }
import ./sums { Sums }

pub type Account = whole_sale | promotion(Size)

pub fn Account.budget(self, sale: Sale) -> Amount? {
  match self {
    :whole_sale => sale.budget
    :promotion(position) => sale.promotions[position].budget
  }
}

pub fn Account.stop_in(self, stops: Stops) -> Size? {
  match self {
    :whole_sale => stops.whole_sale
    :promotion(position) => stops.by_promotion[position]
  }
}

pub fn Account.usage(self, sums: Sums) -> Usage {
  claim every sale: Sale {
    every carts: List<Visit> {
      if sums.are_of(sale, carts) {
        result.spent == @spent_on(sale, carts) and result.carts == @users_in(sale, carts)
      }
    }
  }

  match self {
    :whole_sale => sums.overall
    :promotion(position) => sums.by_promotion[position]
  }
}

// The claims about budgets are written in terms of these definitions.

// Either the budget pays for every cart, or it pays for all those before this one but not for this.
pub spec fn Account.runs_out_at(self, sale: Sale, carts: [Visit], cart: Size?) -> Bool {
  budget = @limit(sale) else return cart is none
  if cart is some(at) {
    @passes_at(sale, carts, budget.units, at)
  } else {
    @spent_on(sale, carts) <= budget.units
  }
}

pub spec fn Account.stops_at(self, stops: Stops, cart: Size?) -> Bool {
  match self {
    :whole_sale => cart == stops.whole_sale
    :promotion(position) =>
      position < stops.by_promotion.size and cart == stops.by_promotion[position]
  }
}

pub spec fn Account.pays_for(self, sale: Sale, carts: [Visit]) -> Bool {
  if @limit(sale) is some(budget) { @spent_on(sale, carts) <= budget.units }
}

pub spec fn Account.limit(self, sale: Sale) -> Amount? {
  match self {
    :whole_sale => sale.budget
    :promotion(position) => sale.promotions.get(position)?.budget
  }
}

spec fn Account.passes_at(self, sale: Sale, carts: [Visit], limit: Int, at: Size) -> Bool {
  at < carts.size and @spent_on(sale, carts[..at]) <= limit < @spent_on(sale, carts[..at + 1])
}

// What the account pays for one cart.
pub spec fn Account.charge(self, sale: Sale, cart: Visit) -> Int {
  match self {
    :whole_sale => saved_on(sale, cart)
    :promotion(position) => gift(sale, cart, position)
  }
}

pub spec fn Account.spent_on(self, sale: Sale, carts: [Visit]) -> Int {
  carts.sum(cart => @charge(sale, cart))
}

// What's left of the budget after the carts before this one. It's 0 if there's no budget.
pub spec fn Account.left_before(self, sale: Sale, visits: [Visit], cart: Int) -> Int {
  opaque

  budget = @limit(sale) else return 0
  budget.units - @spent_on(sale, visits[..cart.clamp(0, visits.size)])
}

pub spec fn Account.users_in(self, sale: Sale, carts: [Visit]) -> Int {
  carts.count(cart => @charge(sale, cart) > 0)
}

pub spec fn Account.is_in(self, sale: Sale) -> Bool {
  if self is :promotion(position) { position < sale.promotions.size }
}
