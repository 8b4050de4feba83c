// A sale as tables of numbers, which is how the lanes and the till read it.

import parallel

import ./names { Names }
import ./pages { Page, pages_of }
import ./pricing { hundred_percent }
import ./rows { lane_limit }
import ./sale { Amount, Cart, Promotion, Sale }
import ./sets { add_to_set, word_bits }

// Amounts are in paise. The rate is in hundredths of a percent, and an amount off is the whole
// spend with a cap.
pub data Rule { is_delivery: Bool, rate: Int, min_spend: Int, cap: Int }

// An item, in a fifth of the space. A price or a cost that's over lane_limit is stored as one more
// than the limit, which keeps the item out of the lanes. The category is its number in its gate.
pub data Goods { price: u32, cost: u32, category: u32 }

pub fn Goods.is_exact(self) -> Bool { max(@price, @cost) <= lane_limit }

pub data Plan {
  rules: List<Rule>,
  cart_cap: Int,
  goods: List<Goods>,

  // The number of words in each set.
  words: Size,

  // For each promotion, the ones that it excludes.
  rivals: List<u64>,

  categories: Gate,
  coupons: Gate,
  cards: Gate,

  // The same promotions, laid out for the lanes.
  pages: List<Page> = [],
}

// The promotions that each category, coupon or card lets a cart have, by its name's number. The
// first set is of those that ask for none, and every other set includes it.
pub data Gate { names: Names, sets: List<u64> }

pub fn Plan.new(sale: Sale) -> Plan {
  words = max(sale.promotions.size.ceil_div(word_bits), 1)
  categories = Gate(sale, words, promotion => borrowed(promotion.categories))
  var plan = Plan {
    rules: sale.promotions.map(Rule.new),
    cart_cap: paise_of_cap(sale.cart_cap),
    goods: parallel.map(sale.items, item => Goods {
      price: for_lanes(item.price.units),
      cost: for_lanes(item.cost.units),
      category: categories.names.number_of(item.category),
    }),
    words,
    rivals: rivals_in(sale, words),
    categories,
    coupons: Gate(sale, words, promotion => if promotion.coupon is some(code) {
      [code[..]]
    } else {
      []
    }),
    cards: Gate(sale, words, promotion => borrowed(promotion.cards)),
  }

  plan.pages = pages_of(plan)
  plan
}

// Finds the promotions that a cart has the coupon and the card for.
pub inline fn Plan.find_offers(self, cart: Cart, edit offers: [u64]) {
  for word, edit offered in offers { offered = @coupons.sets[word] }
  for code in cart.coupons {
    start = @coupons.names.number_of(code) * offers.size
    for word, edit offered in offers { offered |= @coupons.sets[start + word] }
  }

  start = if cart.card is some(card) { @cards.names.number_of(card) * offers.size } else { 0 }
  for word, edit offered in offers { offered &= @cards.sets[start + word] }
}

// To a cart in a lane, all amounts that are over the limit are alike.
pub fn for_lanes(paise: Int) -> u32 { u32(min(paise, lane_limit + 1)) }

fn Rule.new(promotion: Promotion) -> Rule {
  whole = Rule {
    is_delivery: false,
    rate: hundred_percent,
    min_spend: promotion.min_spend.units,
    cap: paise_of_cap(promotion.cap),
  }

  match promotion.benefit {
    :percent_off(percent) => Rule { ..whole, rate: percent.units }
    :amount_off(amount) => Rule { ..whole, cap: min(whole.cap, amount.units) }
    :free_delivery => Rule { ..whole, is_delivery: true }
  }
}

fn paise_of_cap(cap: Amount?) -> Int { cap?.units else Int.max_value() }

fn rivals_in(sale: Sale, words: Size) -> List<u64> {
  groups = Gate(sale, words, promotion => borrowed(promotion.exclusive_groups))
  var rivals = List.filled(sale.promotions.size * words, u64(0))
  for position, promotion in sale.promotions {
    for name in promotion.exclusive_groups {
      group = groups.sets.chunk(groups.names.number_of(name), words)

      // The gate's first set is of the promotions that are in no group.
      for word in 0..words {
        rivals[position * words + word] |= group[word] & ~groups.sets[word]
      }
    }
  }

  rivals
}

fn Gate.new(sale: Sale, words: Size, accepted: fn(Promotion) -> List<Str>) -> Gate {
  by_promotion = sale.promotions.map(promotion => accepted(promotion))
  var for_anyone = List.filled(words, u64(0))
  for position, asked_for in by_promotion {
    if asked_for.is_empty() { add_to_set(edit for_anyone, position) }
  }

  names = Names(by_promotion.flatten())
  var sets = for_anyone.repeat(1 + names.count())
  for position, asked_for in by_promotion {
    for name in asked_for {
      add_to_set(edit sets.chunk(names.number_of(name), words), position)
    }
  }

  Gate { names, sets }
}

fn borrowed(names: [Text]) -> List<Str> { names.map(name => name[..]) }
