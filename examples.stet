// What an example of a loss is, and how far it's shrunk. shrinker.stet does the shrinking.

import ./pricing { Receipt, is_receipt_of, is_sound }
import ./rules { Visit, can_price, is_worst_line, visit_of }
import ./sale { Cart, Line, Sale }

pub data Example {
  cart: Cart,
  receipt: Receipt,

  // The position of the cart that it came from. The report's `off_for` says what was off for it.
  from_cart: Size,
}

// Rounding can let a vast quantity shrink by only a few units at a time, millions of times. So
// after this many cuts to single lines, an example is left as it is.
pub const most_cuts = 10_000

// Rounding can make a quantity lose when those near it don't, so all up to this one are tried.
pub const few_units = 20

// The claims about examples are written in terms of these definitions.

// Whether the receipt is the one that the rules give the cart when those in `off` are off, is below
// cost, and has exactly these promotions.
pub spec fn shows_loss(sale: Sale, promotions: [Size], example: Example, off: [Int]) -> Bool {
  visit = visit_of(example.cart, off)
  can_price(sale, visit)
    and is_receipt_of(sale, visit, example.receipt)
    and is_sound(sale, visit, example.receipt)
    and example.receipt.total < example.receipt.cost
    and example.receipt.savings.map(saving => saving.promotion) == promotions
}

// The part has no more of any item than the cart does, and no coupon or card that it lacks.
pub spec fn is_part_of(part: Cart, cart: Cart) -> Bool {
  have_no_more(part.lines, cart.lines)
    and (every code in part.coupons { cart.coupons.has(code) })
    and (part.card is none or part.card == cart.card)
}

// The part has the item on the cart's worst line, if there is one.
pub spec fn keeps_worst_line(sale: Sale, part: Cart, cart: Visit) -> Bool {
  every at, worst in cart.lines {
    if is_worst_line(sale, cart, at) {
      any line in part.lines { line.item == worst.item }
    }
  }
}

pub spec fn have_no_more(lines: [Line], others: [Line]) -> Bool {
  every item: Int { quantity_in(lines, item) <= quantity_in(others, item) }
}

spec fn quantity_in(lines: [Line], item: Int) -> Int {
  lines.sum(line => if line.item == item { line.quantity } else { 0 })
}
