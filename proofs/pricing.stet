// Ties the plain calculation's tests and sums to the rules.

part of pricing

proof fn conditions_agree(sale: Sale, cart: Cart, off: [Size], turn: Size, savings: [Saving]) {
  spec visit = visit_of(cart, off)

  require turn < sale.promotions.size, has_known_items(sale, visit)
  require lists_gifts(sale, visit, turn, savings),
    every saving in savings { saving.promotion < turn }

  spec promotion = sale.promotions[turn]
  claim is_offered(sale, visit, turn) == (promotion.is_offered_to(cart) and not off.has(turn))
  claim covers_a_line(sale, visit, turn)
    == cart.lines.any(line => promotion.covers(sale.items[line.item]))
  claim is_excluded(sale, visit, turn, turn)
    == savings.any(saving => promotion.excludes(sale.promotions[saving.promotion]))

  rules.applied_are_the_givers(sale, visit, turn)
}

proof fn sums_to_spend(sale: Sale, cart: Visit, turn: Int, covered: [Paise], count: Int) {
  require 0 <= count <= covered.size
  require every at, amount in covered {
    amount == if covers_line(sale, cart, turn, at) { left_at(sale, cart, turn, at) } else { 0 }
  }

  claim covered[..count].sum() == spend_on(sale, cart, turn, count)

  if count > 0 { sums_to_spend(sale, cart, turn, covered, count - 1) }
}

pub proof fn savings_add_up(sale: Sale, cart: Visit, turn: Int, savings: [Saving], position: Int) {
  require turn >= 0, lists_gifts(sale, cart, turn, savings)
  decreases turn

  spec given = if 0 <= position < turn { gift(sale, cart, position) } else { 0 }
  claim savings.sum(saving => saving.amount.units) == rules.saved_by(sale, cart, turn)
  claim given_in(savings, position) == given and times_in(savings, position) == Int(given > 0)

  if turn > 0 {
    rules.gift_is_in_bounds(sale, cart, turn - 1)
    earlier = applied_by(sale, cart, turn - 1).size
    savings_add_up(sale, cart, turn - 1, savings[..earlier], position)
  }
}

pub spec fn given_in(savings: [Saving], position: Int) -> Int {
  savings.sum(saving => if saving.promotion == position { saving.amount.units } else { 0 })
}

pub spec fn times_in(savings: [Saving], position: Int) -> Int {
  savings.count(saving => saving.promotion == position)
}

// So the till and the lanes, which follow the rules too, keep SPEC.md's promises.
pub proof fn the_rules_are_sound(sale: Sale, cart: Visit, receipt: Receipt) {
  require is_receipt_of(sale, cart, receipt)
  claim is_sound(sale, cart, receipt)

  (end, savings) = (sale.promotions.size, receipt.savings)
  rules.stays_in_bounds(sale, cart, end)
  rules.applied_are_the_givers(sale, cart, end)
  savings_add_up(sale, cart, end, savings, 0)
  discounts_add_up(sale, cart, receipt, cart.lines.size)
  prove keeps_caps(sale, savings) and are_earned(sale, cart, savings) by {
    prove every saving in savings { rules.is_fair(sale, cart, saving.promotion) } by {
      rules.gifts_are_fair(sale, cart, saving.promotion)
    }
  }

  prove keeps_exclusions(sale, savings) by { rules.rivals_stay_apart(sale, cart) }
}

proof fn discounts_add_up(sale: Sale, cart: Visit, receipt: Receipt, count: Int) {
  require is_receipt_of(sale, cart, receipt), 0 <= count <= cart.lines.size
  claim receipt.item_discounts[..count].sum(each => each.units)
    == cart.lines[..count].sum(line => line_price(sale, line))
      - rules.left_on(sale, cart, sale.promotions.size, count)

  if count > 0 { discounts_add_up(sale, cart, receipt, count - 1) }
}
