// A sale as tables of numbers, which is how the lanes and the till read it.

part proofs/plan

import parallel

import ./names { Names }
import ./pages { Page, pages_of }
import ./pricing { hundred_percent }
import ./rows { lane_limit }
import ./rules { Visit, alone, are_rivals, covers_item, is_offered }
import ./sale { Amount, Cart, Promotion, Sale }
import ./sets { add_to_set, add_to_table, set_has, table_has, table_word, word_bits }

// Amounts are in paise. The rate is in hundredths of a percent, and an amount off is the whole
// spend with a cap.
pub data Rule { is_delivery: Bool, rate: Int, rounds_up: Bool, min_spend: Int, cap: Int }

// An item, in a fifth of the space. A price or a cost that's over lane_limit is stored as one more
// than the limit, which keeps the item out of the lanes. The category is its number in its gate.
pub data Goods { price: u32, cost: u32, category: u32 }

pub fn Goods.is_exact(self) -> Bool { max(@price, @cost) <= lane_limit }

pub data Plan {
  rules: List<Rule>,
  cart_cap: Int,
  goods: List<Goods>,

  // The number of words in each set.
  words: Size,

  // For each promotion, the ones that it excludes.
  rivals: List<u64>,

  categories: Gate,
  coupons: Gate,
  cards: Gate,

  // The same promotions, laid out for the lanes.
  pages: List<Page> = [],
}

// The promotions that each category, coupon or card lets a cart have, by its name's number. The
// first set is of those that ask for none, and every other set includes it.
pub data Gate { names: Names, sets: List<u64> }

// What a gate's names are the names of.
type Subject = category | coupon | card | group

pub fn Plan.new(sale: Sale) -> Plan {
  claim result.is_for(sale)

  words = max(sale.promotions.size.ceil_div(word_bits), 1)
  categories = Gate(sale, words, :category)
  var plan = Plan {
    rules: sale.promotions.map(Rule.new),
    cart_cap: paise_of_cap(sale.cart_cap),
    goods: goods_of(sale, words, categories),
    words,
    rivals: rivals_in(sale, words),
    categories,
    coupons: Gate(sale, words, :coupon),
    cards: Gate(sale, words, :card),
  }

  plan.pages = pages_of(plan)
  plan
}

fn goods_of(sale: Sale, words: Size, categories: Gate) -> List<Goods> {
  proved require categories.is_for(sale, words, :category)
  claim are_goods_of(sale, result) and are_covers_of(sale, words, result, categories.sets)

  parallel.map(sale.items, item => Goods {
    price: for_lanes(item.price.units),
    cost: for_lanes(item.cost.units),
    category: categories.names.number_of(item.category),
  })
}

// Finds the promotions that a cart has the coupon and the card for.
pub inline fn Plan.find_offers(self, cart: Cart, edit offers: [u64]) {
  claim every sale: Sale {
    if @is_for(sale) and offers.size == @words { are_offers_to(sale, alone(cart), offers) }
  }

  @coupons.admit_anyone(edit offers)
  for at, code in cart.coupons {
    invariant @coupons.admits(cart.coupons[..at], offers)

    @coupons.admit(@coupons.names.number_of(code), edit offers)
  }

  @cards.admit_only(
    if cart.card is some(card) { @cards.names.number_of(card) } else { 0 },
    edit offers,
  )
}

inline fn Gate.admit_anyone(self, edit offers: [u64]) {
  claim @admits([], offers)

  for word, edit offered in offers { offered = @sets[word] }
}

inline fn Gate.admit(self, number: u32, edit offers: [u64]) {
  claim every position in 0..offers.size * word_bits {
    set_has(offers, position)
      == (set_has(old offers, position) or table_has(@sets, offers.size, number, position))
  }

  start = number * offers.size
  for word, edit offered in offers { offered |= @sets[start + word] }
}

inline fn Gate.admit_only(self, number: u32, edit offers: [u64]) {
  claim every position in 0..offers.size * word_bits {
    set_has(offers, position)
      == (set_has(old offers, position) and table_has(@sets, offers.size, number, position))
  }

  start = number * offers.size
  for word, edit offered in offers { offered &= @sets[start + word] }
}

// To a cart in a lane, all amounts that are over the limit are alike.
pub fn for_lanes(paise: Int) -> u32 { u32(min(paise, lane_limit + 1)) }

fn Rule.new(promotion: Promotion) -> Rule {
  claim result.is_for(promotion)

  whole = Rule {
    is_delivery: false,
    rate: hundred_percent,
    rounds_up: false,
    min_spend: promotion.min_spend.units,
    cap: paise_of_cap(promotion.cap),
  }

  match promotion.benefit {
    :percent_off(percent) => Rule { ..whole, rate: percent.units, rounds_up: promotion.rounds_up }
    :amount_off(amount) => Rule { ..whole, cap: min(whole.cap, amount.units) }
    :free_delivery => Rule { ..whole, is_delivery: true }
  }
}

fn paise_of_cap(cap: Amount?) -> Int { cap?.units else Int.max_value() }

fn rivals_in(sale: Sale, words: Size) -> List<u64> {
  proved require sale.promotions.size <= words * word_bits
  claim are_rivals_of(sale, words, result)

  groups = Gate(sale, words, :group)
  var rivals = List.filled(sale.promotions.size * words, u64(0))
  for position, promotion in sale.promotions {
    // Filling one promotion's set leaves the earlier ones alone.
    invariant every done in 0..position { lists_rivals(sale, words, rivals, done) }

    groups.add_members(promotion.exclusive_groups, edit rivals.chunk(position, words))
    prove every other in 0..words * word_bits {
      table_has(rivals, words, position, other) == set_has(rivals.chunk(position, words), other)
    }

    prove lists_rivals(sale, words, rivals, position)
  }

  rivals
}

// Puts the promotions that ask for one of these names in an empty set.
fn Gate.add_members(self, names: [Text], edit members: [u64]) {
  proved require every word in members { word == 0 }
  claim @are_members(names, members)

  for at, name in names {
    invariant @are_members(names[..at], members)

    named = @sets.chunk(@names.number_of(name), members.size)

    // The first set is of the promotions that ask for no name.
    spec before = members
    for word, edit member in members { member |= named[word] & ~@sets[word] }
    prove every position in 0..members.size * word_bits {
      set_has(members, position)
        == (set_has(before, position) or @is_asked_for(members.size, name, position))
    }
  }
}

fn Gate.new(sale: Sale, words: Size, subject: Subject) -> Gate {
  claim result.is_for(sale, words, subject)

  by_promotion = sale.promotions.map(promotion => subject.names_in(promotion))
  var for_anyone = List.filled(words, u64(0))
  for position, asked_for in by_promotion {
    invariant for_anyone.size == words and every other in 0..words * word_bits {
      set_has(for_anyone, other) == (other < position and by_promotion[other].is_empty())
    }

    if asked_for.is_empty() { add_to_set(edit for_anyone, position) }
  }

  names = Names(by_promotion.flatten())
  prove every asked_for in by_promotion {
    every name in asked_for { names.number(name) != 0 }
  }

  var sets = for_anyone.repeat(1 + names.count())
  proof repeats_as_table(for_anyone, 1 + names.count())
  for position, asked_for in by_promotion {
    invariant sets.size == (1 + names.count()) * words
    invariant every number in 0..=names.count() {
      every other in 0..words * word_bits {
        table_has(sets, words, number, other)
          == (set_has(for_anyone, other)
            or (other < position and has_number(names, by_promotion[other], number)))
      }
    }

    add_under_names(edit sets, words, names, asked_for, position)
  }

  prove every name: Text {
    every other: Text {
      names.number(name) != names.number(other) or names.number(name) == 0 or name == other
    }
  }

  Gate { names, sets }
}

// Adds a promotion to the set of each name that it asks for.
fn add_under_names(edit sets: [u64], words: Size, names: Names, asked_for: [Str], position: Size) {
  claim is_added_under(old sets, sets, words, names, asked_for, position)

  for at, name in asked_for {
    invariant is_added_under(old sets, sets, words, names, asked_for[..at], position)

    add_to_table(edit sets, words, names.number_of(name), position)
  }
}

fn Subject.names_in(self, promotion: Promotion) -> List<Str> {
  claim result.is_empty() == @is_ignored_by(promotion)
  claim every name: Text { result.has(name) == @is_named_by(promotion, name) }

  match self {
    :category => borrowed(promotion.categories)
    :coupon => if promotion.coupon is some(code) { [code[..]] } else { [] }
    :card => borrowed(promotion.cards)
    :group => borrowed(promotion.exclusive_groups)
  }
}

fn borrowed(names: [Text]) -> List<Str> { names.map(name => name[..]) }
