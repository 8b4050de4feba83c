// What a plan's tables say about its sale.

part of plan

pub spec fn Plan.is_for(self, sale: Sale) -> Bool {
  1 <= @words <= 1 + sale.promotions.size / word_bits
    and sale.promotions.size <= @words * word_bits
    and @cart_cap == paise_of_cap(sale.cart_cap)
    and @rules.size == sale.promotions.size
    and are_rules_of(sale, @rules)
    and are_goods_of(sale, @goods)
    and are_covers_of(sale, @words, @goods, @categories.sets)
    and are_rivals_of(sale, @words, @rivals)
    and @coupons.is_for(sale, @words, :coupon)
    and @cards.is_for(sale, @words, :card)
    and pages.are_pages_of(self, @pages)
}

pub spec fn Plan.has_category(self, number: Int) -> Bool {
  opaque

  number * @words + @words <= @categories.sets.size
}

pub spec fn are_rules_of(sale: Sale, all: [Rule]) -> Bool {
  opaque

  all.size == sale.promotions.size
    and every position, rule in all { rule.is_for(sale.promotions[position]) }
}

pub spec fn Rule.is_for(self, promotion: Promotion) -> Bool {
  cap = paise_of_cap(promotion.cap)
  rounds_up = promotion.rounds_up and promotion.benefit is :percent_off(_)
  @min_spend == promotion.min_spend.units and @rounds_up == rounds_up and match promotion.benefit {
    :percent_off(percent) => not @is_delivery and @rate == percent.units and @cap == cap
    :amount_off(amount) =>
      not @is_delivery and @rate == hundred_percent and @cap == min(cap, amount.units)
    :free_delivery => @is_delivery and @rate == hundred_percent and @cap == cap
  }
}

pub spec fn are_goods_of(sale: Sale, all: [Goods]) -> Bool {
  opaque

  all.size == sale.items.size and every at, goods in all {
    goods.price == min(sale.items[at].price.units, lane_limit + 1)
      and goods.cost == min(sale.items[at].cost.units, lane_limit + 1)
  }
}

pub spec fn are_covers_of(sale: Sale, words: Int, all: [Goods], sets: [u64]) -> Bool {
  opaque

  every item, goods in all {
    goods.category * words + words <= sets.size and every position in 0..words * word_bits {
      table_has(sets, words, goods.category, position) == covers_item(sale, position, item)
    }
  }
}

pub spec fn are_rivals_of(sale: Sale, words: Int, sets: [u64]) -> Bool {
  opaque

  sets.size == sale.promotions.size * words
    and every position in 0..sale.promotions.size { lists_rivals(sale, words, sets, position) }
}

spec fn lists_rivals(sale: Sale, words: Int, sets: [u64], position: Int) -> Bool {
  every other in 0..words * word_bits {
    table_has(sets, words, position, other) == are_rivals(sale, position, other)
  }
}

pub spec fn are_offers_to(sale: Sale, cart: Visit, offers: [u64]) -> Bool {
  every position in 0..offers.size * word_bits {
    set_has(offers, position) == is_offered(sale, cart, position)
  }
}

spec fn Gate.is_for(self, sale: Sale, words: Int, subject: Subject) -> Bool {
  opaque

  @sets.size == (1 + @names.count()) * words
    and (every position in 0..words * word_bits {
      table_has(@sets, words, 0, position)
        == (sale.promotions.get(position) is some(promotion) and subject.is_ignored_by(promotion))
    })
    and every name: Text {
      every position in 0..words * word_bits {
        table_has(@sets, words, @names.number(name), position)
          == (sale.promotions.get(position) is some(promotion)
            and (subject.is_ignored_by(promotion) or subject.is_named_by(promotion, name)))
      }
    }
}

spec fn Subject.is_ignored_by(self, promotion: Promotion) -> Bool {
  match self {
    :category => promotion.categories.size == 0
    :coupon => promotion.coupon is none
    :card => promotion.cards.size == 0
    :group => promotion.exclusive_groups.size == 0
  }
}

spec fn Subject.is_named_by(self, promotion: Promotion, name: Text) -> Bool {
  match self {
    :category => promotion.categories.has(name)
    :coupon => promotion.coupon == name
    :card => promotion.cards.has(name)
    :group => promotion.exclusive_groups.has(name)
  }
}

// The set is of the promotions that ask for one of these names, or for none.
spec fn Gate.admits(self, names: [Text], set: [u64]) -> Bool {
  every position in 0..set.size * word_bits {
    set_has(set, position)
      == (table_has(@sets, set.size, 0, position)
        or any name in names { table_has(@sets, set.size, @names.number(name), position) })
  }
}

spec fn Gate.are_members(self, names: [Text], set: [u64]) -> Bool {
  every position in 0..set.size * word_bits {
    set_has(set, position) == any name in names { @is_asked_for(set.size, name, position) }
  }
}

spec fn Gate.is_asked_for(self, words: Int, name: Text, position: Int) -> Bool {
  table_has(@sets, words, @names.number(name), position)
    and not table_has(@sets, words, 0, position)
}

spec fn has_number(names: Names, asked_for: [Str], number: Int) -> Bool {
  any name in asked_for { names.number(name) == number }
}

spec fn is_added_under(
  before: [u64],
  after: [u64],
  words: Int,
  names: Names,
  asked_for: [Str],
  position: Int,
) -> Bool {
  every number: Size {
    every other in 0..words * word_bits {
      table_has(after, words, number, other)
        == (table_has(before, words, number, other)
          or (other == position and has_number(names, asked_for, number)))
    }
  }
}

proof fn repeats_as_table(set: [u64], count: Int) {
  require count >= 0
  claim set.repeat(count).size == count * set.size
  claim every number in 0..count {
    every word in 0..set.size {
      table_word(set.repeat(count), set.size, number, word) == set[word]
    }
  }

  if count > 0 { repeats_as_table(set, count - 1) }
}

// What a rule gives to a cart that it's open to. `room` is what's left of the cart's cap.
pub spec fn Rule.worth(self, spend: Int, delivery: Int, room: Int) -> Int {
  if spend < @min_spend { return 0 }
  percentage = if @rounds_up {
    rules.portion_rounded_up(spend, @rate, hundred_percent)
  } else {
    rules.portion(spend, @rate, hundred_percent)
  }

  min(@cap, if @is_delivery { delivery } else { min(percentage, room) })
}

pub proof fn Plan.gives_the_gift(self, sale: Sale, cart: Visit, turn: Int) {
  require @is_for(sale), rules.can_price(sale, cart), rules.is_open(sale, cart, turn, turn)
  claim 0 <= turn < @rules.size and @rules[turn].is_for(sale.promotions[turn])
  claim rules.gift(sale, cart, turn) == @rules[turn].worth(
    rules.spend_on(sale, cart, turn, cart.lines.size),
    rules.delivery_at(sale, cart, turn),
    @cart_cap - rules.discount_at(sale, cart, turn),
  )

  rules.stays_in_bounds(sale, cart, turn)
  rules.spend_is_part(sale, cart, turn, 0, cart.lines.size)
}
