// A slow model of shrinker.stet, which takes the same steps, but copies each cart that it tries and
// prices it plainly. Only the tests and plain_report.stet call it.

import ./examples { Example, few_units, most_cuts, shows_loss }
import ./pricing { Receipt, price }
import ./sale { Cart, Quantity, Sale }

// Returns a part of the cart from which no line, unit, coupon or card can be taken away without
// ending the loss, changing the promotions or dropping the cart's worst line. Nor can a line be cut
// to `few_units` or fewer. It gives up after `most_cuts`, and may return none if the cart isn't
// such a loss.
pub fn plain_shrink(
  sale: Sale,
  promotions: [Size],
  cart: Cart,
  from_cart: Size = 0,
  off: [Size] = [],
) -> Example? {
  claim if result is some(smallest) { shows_loss(sale, promotions, smallest, off) }
  claim if result is some(smallest) { smallest.from_cart == from_cart }
  claim terminates

  whole = without_idle_offers(sale, promotions, cart)
  var example = try example_of(sale, promotions, whole, from_cart, off)
  var worst = worst_line(sale, example.cart, example.receipt)
  drop_runs_of_lines(sale, promotions, off, edit example, edit worst)

  // Shrinking one line can free another, so this goes round until no line has changed in a lap.
  var at: Size = 0, unchanged = 0, cuts = 0
  while unchanged < example.cart.lines.size and cuts < most_cuts {
    decreases (units(example.cart), example.cart.lines.size - unchanged)

    at %= example.cart.lines.size
    if with_less_of(sale, promotions, off, example, at, worst == at) is some(smaller) {
      if worst is some(kept) and kept > at {
        worst = kept - (example.cart.lines.size - smaller.cart.lines.size)
      }

      (example, unchanged, cuts) = (smaller, 0, cuts + 1)
    } else {
      at += 1
      unchanged += 1
    }
  }

  example
}

fn worst_line(sale: Sale, cart: Cart, receipt: Receipt) -> Size? {
  var worst: Size? = none, most = 0
  for at, line in cart.lines {
    item = sale.items[line.item]
    paid = item.price.units * line.quantity - receipt.item_discounts[at].units
    lost = item.cost.units * line.quantity - paid
    if lost > most { (worst, most) = (at, lost) }
  }

  worst
}

// Keeps only the coupons and the card that the promotions ask for. The others could only let in
// promotions that didn't apply.
fn without_idle_offers(sale: Sale, promotions: [Size], cart: Cart) -> Cart {
  var kept = Cart { lines: cart.lines }
  for position in promotions {
    promotion = sale.promotions[position]
    if promotion.coupon is some(code) and cart.coupons.has(code) { kept.coupons.push_unique(code) }
    if not promotion.cards.is_empty() { kept.card = cart.card }
  }

  kept
}

// Drops many lines at a time, so that a long cart needn't be priced again for each of its lines.
fn drop_runs_of_lines(
  sale: Sale,
  promotions: [Size],
  off: [Size],
  edit example: Example,
  edit worst: Size?,
) {
  proved require shows_loss(sale, promotions, example, off)
  claim shows_loss(sale, promotions, example, off) and example.from_cart == old example.from_cart

  var length = example.cart.lines.size / 2, at: Size = 0
  while length > 1 {
    decreases (length, example.cart.lines.size - at)

    if at + length > example.cart.lines.size {
      (length, at) = (length / 2, 0)
      continue
    }

    if worst is some(kept) and at <= kept < at + length {
      at += length
      continue
    }

    var smaller = copy example.cart
    smaller.lines.remove_range(at, at + length)
    if example_of(sale, promotions, smaller, example.from_cart, off) is some(found) {
      example = found
      if worst is some(kept) and kept > at { worst = kept - length }
    } else {
      at += length
    }
  }
}

// Tries dropping a line, then each small quantity, and then taking away half as many each time.
fn with_less_of(
  sale: Sale,
  promotions: [Size],
  off: [Size],
  example: Example,
  at: Size,
  is_worst: Bool,
) -> Example? {
  require at < example.cart.lines.size
  claim if result is some(found) { shows_loss(sale, promotions, found, off) }
  claim if result is some(found) { found.from_cart == example.from_cart }
  claim if result is some(found) { 0 <= units(found.cart) < units(example.cart) }

  quantity = example.cart.lines[at].quantity
  for left in quantities_below(quantity) {
    if left == 0 and is_worst { continue }

    var smaller = copy example.cart
    if left == 0 { _ = smaller.lines.remove(at) } else { smaller.lines[at].quantity = left }
    if example_of(sale, promotions, smaller, example.from_cart, off) is some(found) { return found }
  }

  none
}

fn quantities_below(quantity: Quantity) -> List<Int> {
  claim every each in result { 0 <= each < quantity }

  var all = List.filled_by(min(quantity, few_units + 1), left => Int(left))
  var removed = (quantity - 1) / 2
  while removed > 0 {
    decreases removed

    all.push(quantity - removed)
    removed /= 2
  }

  all
}

fn example_of(
  sale: Sale,
  promotions: [Size],
  take cart: Cart,
  from_cart: Size,
  off: [Size],
) -> Example? {
  claim if result is some(example) { shows_loss(sale, promotions, example, off) }
  claim if result is some(example) { example.cart == old cart and example.from_cart == from_cart }

  receipt = price(sale, cart, off) catch _ {
    panic("only parts of carts that were priced are tried")
  }

  if receipt.is_below_cost() and receipt.promotions() == promotions {
    Example { cart, receipt, from_cart }
  } else {
    none
  }
}

spec fn units(cart: Cart) -> Int { cart.lines.sum(line => line.quantity) }
