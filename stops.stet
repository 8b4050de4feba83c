// Where a run's enforced budgets ran out, and so which promotions are off for each cart.
//
// What's off has to be taken out of a cart's offers. There are three ways, since each is two to
// four times as fast as another on some sales. Choose by the carts that you have:
// - For consecutive carts, use `Stops.withdraw_from_batch`.
// - For a cart from anywhere in the run, such as an example's, use `Stops.withdraw_from_cart`.
// - For the next cart, while the stops are still being found, use `Purse.withdraw_from_next`
//   (enforcement.stet).

part proofs/stops

import ./rules { Visit, alone, can_price, each_alone, visit_of }
import ./sale { Cart, Sale }
import ./sets { add_all, add_to_table, remove_from_table, set_has, table_has, word_bits }

// Each is the position of the cart at which an enforced budget ran out, and switched its promotions
// off. A sale that only reports its budgets has `Stops {}`, which switches nothing off.
pub data Stops { by_promotion: List<Size?> = [], whole_sale: Size? = none }

// Returns the first cart that a promotion is off for.
fn Stops.off_from(self, position: Size) -> Size? {
  proved require position < @by_promotion.size

  stop = @by_promotion[position] else return @whole_sale
  if @whole_sale is some(end) { min(stop, end) } else { stop }
}

// Returns the promotions that are off for a cart, in order.
pub fn Stops.off_for(self, cart: Size) -> List<Size> {
  claim result == @off_at(cart)

  var off = List<Size>()
  for position in 0..@by_promotion.size {
    if @off_from(position) is some(first) and first <= cart { off.push(position) }
  }

  off
}

// Takes the promotions that are off out of one cart's offers. A cart has few of a long sale's
// coupons, so this only reads the stops of the words in which it has an offer.
pub fn Stops.withdraw_from_cart(self, cart: Size, edit offers: [u64]) {
  claim every position in 0..offers.size * word_bits {
    set_has(offers, position) == (set_has(old offers, position) and not @is_off(position, cart))
  }

  for word, edit offered in offers {
    if offered != 0 { offered &= ~@off_in_word(word, cart) }
  }
}

// Returns one word of the set of promotions that are off for a cart.
fn Stops.off_in_word(self, word: Size, cart: Size) -> u64 {
  claim every place in 0..word_bits {
    has_bit(result, place) == @is_off(word * word_bits + place, cart)
  }

  var off: u64 = 0
  for place in 0..min(@by_promotion.size - word * word_bits, word_bits) {
    if @off_from(word * word_bits + place) is some(first) and first <= cart {
      off |= u64(1) << place
    }
  }

  off
}

// Takes the promotions that are off out of the offers to `count` carts, from the one at `start`. It
// reads the stops once for the whole batch, and carries a set of what's off from cart to cart.
pub fn Stops.withdraw_from_batch(self, edit offers: [u64], words: Size, start: Size, count: Size) {
  proved require offers.size == count * words and @by_promotion.size <= words * word_bits
  claim @has_withdrawn(old offers, offers, words, start, count)
  claim never panics

  if @by_promotion.is_empty() or count == 0 { return }

  newly_off = @newly_off(words, start, count)
  var off = List.filled(words, u64(0))
  for place in 0..count {
    invariant @has_withdrawn(old offers, offers, words, start, place)
    invariant off.size == words and every position in 0..words * word_bits {
      set_has(off, position) == (place > 0 and @is_off(position, start + place - 1))
    }

    add_all(edit off, newly_off.chunk(place, words))
    remove_from_table(edit offers, place, off)
  }
}

// Returns a set for each cart of a batch, of the promotions that go off at it. The first cart's
// also has those that were off already.
fn Stops.newly_off(self, words: Size, start: Size, count: Size) -> List<u64> {
  proved require count > 0
    and count * words <= Size.largest()
    and @by_promotion.size <= words * word_bits
  claim @lists_newly_off(result, words, start, count, @by_promotion.size)
  claim never panics

  var sets = List.filled(count * words, u64(0))
  for position in 0..@by_promotion.size {
    if @off_from(position) is some(cart) and cart - start < count {
      add_to_table(edit sets, words, max(cart - start, 0), position)
    }
  }

  sets
}

// The claims are written in terms of these definitions.

// No stop is of a promotion that the sale lacks.
pub spec fn Stops.fit(self, sale: Sale) -> Bool { @by_promotion.size <= sale.promotions.size }

pub spec fn Stops.is_off(self, position: Int, cart: Int) -> Bool {
  0 <= position < @by_promotion.size
    and (has_come(@by_promotion[position], cart) or has_come(@whole_sale, cart))
}

pub spec fn has_come(stop: Size?, cart: Int) -> Bool { stop is some(at) and at <= cart }

pub spec fn Stops.off_at(self, cart: Int) -> [Int] {
  opaque

  claim every position: Int { result.has(position) == @is_off(position, cart) }

  range_list(0, @by_promotion.size).filter(position => @is_off(position, cart))
}

// Each of these carts with what's off for it. They're counted from `start`.
pub spec fn Stops.visits(self, carts: [Cart], start: Int) -> [Visit] {
  opaque

  claim result.size == carts.size
  claim every at, visit in result { visit == visit_of(carts[at], @off_at(start + at)) }

  range_list(0, carts.size).map(at => visit_of(carts[at], @off_at(start + at)))
}
