// A sale as tables of numbers, which is how the lanes read it.
//
// A set of promotions has a bit for each, in as many 32-bit words as the sale needs. A table of
// sets has them end to end.

import ./pricing { hundred_percent }
import ./rows { Fraction, lane_limit }
import ./sale { Amount, Promotion, Sale }

pub const word_bits = 32

// An amount off is the whole spend, with a cap.
pub type Effect = part_of_spend(Fraction) | whole_spend | whole_delivery

pub data Rule { effect: Effect, min_spend: u32, cap: u32 }

pub data Plan {
  rules: List<Rule>,
  cart_cap: u32,

  // The number of words in each set.
  words: Size,

  // For each promotion, the ones that it excludes.
  rivals: List<u32>,

  // For each item, the promotions that cover it.
  covering: List<u32>,

  coupons: Gate,
  cards: Gate,
}

// The promotions that each coupon, or each card, lets a cart have. The first set is of those that
// ask for none, and every other set includes it.
pub data Gate { starts: Map<Text, Size>, sets: List<u32> }

pub fn Plan.new(sale: Sale) -> Plan {
  var rivals = List<u32>(), covering = List<u32>(), by_category = Map<Text, List<u32>>()
  for promotion in sale.promotions {
    rivals.extend(set_where(sale, other => promotion.excludes(other)))
  }

  for item in sale.items {
    covering.extend(by_category.get_or_insert_by(item.category, () => {
      set_where(sale, promotion => promotion.covers(item))
    }))
  }

  Plan {
    rules: sale.promotions.map(Rule.new),
    cart_cap: lane_cap(sale.cart_cap),
    words: word_count(sale),
    rivals,
    covering,
    coupons: Gate(sale, promotion => if promotion.coupon is some(code) { [code] } else { [] }),
    cards: Gate(sale, promotion => promotion.cards),
  }
}

fn Rule.new(promotion: Promotion) -> Rule {
  cap = lane_cap(promotion.cap)

  // No cart in a lane reaches a minimum that's over the limit, however far over it is.
  min_spend = u32(min(promotion.min_spend.units, lane_limit + 1))
  match promotion.benefit {
    :percent_off(percent) => {
      Rule { effect: :part_of_spend(Fraction(u32(percent.units), hundred_percent)), min_spend, cap }
    }
    :amount_off(amount) => Rule { effect: :whole_spend, min_spend, cap: min(cap, lane_cap(amount)) }
    :free_delivery => Rule { effect: :whole_delivery, min_spend, cap }
  }
}

// To a cart in a lane, a cap of lane_limit is the same as a higher one, or none.
fn lane_cap(cap: Amount?) -> u32 {
  if cap is some(amount) { u32(min(amount.units, lane_limit)) } else { lane_limit }
}

fn Gate.new(sale: Sale, accepted: fn(Promotion) -> List<Text>) -> Gate {
  for_anyone = set_where(sale, promotion => accepted(promotion).is_empty())
  var starts = Map<Text, Size>(), sets = copy for_anyone
  for position, promotion in sale.promotions {
    for name in accepted(promotion) {
      start = starts.get_or_insert(name, sets.size)
      if start == sets.size { sets.extend(for_anyone) }
      add_to_set(edit sets[start..], position)
    }
  }

  Gate { starts, sets }
}

// Returns where a name's set starts. A name that no promotion asks for gets the first set.
pub fn Gate.start_of(self, name: Str) -> Size { @starts.get(name) else 0 }

fn word_count(sale: Sale) -> Size { sale.promotions.size.ceil_div(word_bits) }

fn set_where(sale: Sale, is_member: fn(Promotion) -> Bool) -> List<u32> {
  var set = List.filled(word_count(sale), u32(0))
  for position, promotion in sale.promotions {
    if is_member(promotion) { add_to_set(edit set, position) }
  }

  set
}

pub fn add_to_set(edit set: [u32], position: Size) {
  set[position / word_bits] |= u32(1) << (position % word_bits)
}

// Returns the positions of a set's promotions, in order.
pub fn members(set: [u32]) -> List<Size> {
  var positions = List<Size>()
  for at, word in set {
    var rest = word
    while rest != 0 {
      positions.push(at * word_bits + rest.trailing_zeros())
      rest &= rest - 1
    }
  }

  positions
}
