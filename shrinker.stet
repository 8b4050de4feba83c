// Shrinks a cart that sells below cost to a small one that does so with the same promotions.
//
// This is the shrinker that `run` uses. The tests compare it with a slow model,
// plain_shrinker.stet.

part proofs/shrinker

import ./examples {
  Example, few_units, have_no_more, is_part_of, keeps_worst_line, most_cuts, shows_loss,
}
import ./plan { Plan, are_offers_to }
import ./pricing
import ./rules { Visit, alone, can_price, gift, is_loss, is_offered, sells_below_cost, visit_of }
import ./sale { Cart, Line, Quantity, Sale }
import ./sets { fill_set, is_set_of, same_set_is_same_kind }
import ./stops { Stops }
import ./till { Till }

// The claims limit a line to `most_laps` times `tries_per_lap` tries, which is README.md's 830,000.
// These don't use `most_cuts` and `few_units`, so that raising a limit can't quietly loosen a
// claim.
//
// Only a cut earns another lap of the lines, and the shrinker stops at its 10,000th.
const most_laps = 10_000

// A lap tries dropping the line, then 20 small quantities, and then taking away half as many units
// each time. A quantity is under 2^63, so its half runs out within 62 tries.
const tries_per_lap = 1 + 20 + 62

// It keeps its lists from one cart to the next.
pub type Shrinker {
  // The promotions that the example has to get, and those that its coupons and card let it try.
  kind: List<u64>,
  offers: List<u64>,

  // A cart that has the example's coupons and card, and the same promotions off.
  shopper: ProofOnly<Visit> = proof_only(Visit { lines: [] }),

  // The smallest lines that have lost money so far, and the ones that are being tried.
  lines: List<Line> = [],
  smaller: List<Line> = [],

  // Their receipts.
  till: Till,
  trial: Till,

  // Where the whole cart's worst line now is in `lines`.
  worst: Size? = none,
}

pub fn Shrinker.new(plan: Plan) -> Shrinker {
  claim result.fits(plan)

  nothing = List.filled(plan.words, u64(0))
  Shrinker { kind: nothing, offers: nothing, till: Till(plan), trial: Till(plan) }
}

// The cart has to sell below cost with exactly these promotions, given what the stops have switched
// off.
pub fn Shrinker.shrink(
  edit self,
  sale: Sale,
  plan: Plan,
  promotions: [Size],
  cart: Cart,
  from_cart: Size,
  stops: Stops,
) -> Example {
  spec off = stops.off_at(from_cart)
  spec visit = visit_of(cart, off)
  proved require plan.is_for(sale) and @fits(plan) and is_loss(sale, visit, promotions)
  claim @fits(plan) and shows_loss(sale, promotions, result, off) and is_part_of(result.cart, cart)
  claim keeps_worst_line(sale, result.cart, visit)
  claim result.from_cart == from_cart
  claim terminates

  var small = offers_asked_for(sale, promotions, cart)
  plan.find_offers(small, edit @offers)
  stops.withdraw_from_cart(from_cart, edit @offers)
  @shopper = proof_only(visit_of(small, off))
  fill_set(edit @kind, promotions)
  refill(edit @lines, cart.lines)
  proof {
    rules.applied_are_the_givers(sale, visit, sale.promotions.size)
    loses_without_idle_offers(sale, visit, @cart_with(@lines), promotions)
    prove @is_losing(sale, @lines)
  }

  // The worst line is that of the whole cart, and isn't judged again as the cart shrinks.
  whole: ProofOnly<Visit> = proof_only(@cart_with(cart.lines))
  @till.price_lines(sale, plan, cart.lines, @offers, whole) catch _ {
    panic("the run priced this cart")
  }

  @worst = @till.worst_line(sale, plan, cart.lines, whole)

  @drop_runs_of_lines(sale, plan)
  @take_less_of_each(sale, plan)

  small.lines = @lines
  example = Example { cart: small, receipt: @till.receipt(), from_cart }
  proof {
    same_set_is_same_kind(sale, visit, visit_of(example.cart, off), @kind)
    pricing.the_rules_are_sound(sale, visit_of(example.cart, off), example.receipt)
  }

  example
}

// Returns a cart with no lines, and only the coupons and the card that the promotions ask for.
fn offers_asked_for(sale: Sale, promotions: [Size], cart: Cart) -> Cart {
  spec are_offered = every position in promotions { is_offered(sale, alone(cart), position) }
  claim if are_offered { keeps_offers(sale, alone(cart), alone(result), promotions) }

  var kept = Cart { lines: [] }
  for position in promotions {
    promotion = sale.promotions[position]
    if promotion.coupon is some(code) { kept.coupons.push_unique(code) }
    if not promotion.cards.is_empty() { kept.card = cart.card }
  }

  kept
}

// Drops many lines at a time, so that a long cart needn't be priced again for each of its lines.
fn Shrinker.drop_runs_of_lines(edit self, sale: Sale, plan: Plan) {
  proved require @is_ready(sale, plan)
  claim @follows(sale, plan, old self)

  var length = @lines.size / 2, at: Size = 0
  while length > 1 {
    decreases (length, @lines.size - at)

    if at + length > @lines.size {
      (length, at) = (length / 2, 0)
    } else if not @drop(sale, plan, at, at + length) {
      at += length
    }
  }
}

// Shrinking one line can free another, so this goes round until no line has changed in a lap.
fn Shrinker.take_less_of_each(edit self, sale: Sale, plan: Plan) {
  proved require @is_ready(sale, plan)
  claim @follows(sale, plan, old self)
  claim Shrinker.take_less_of.calls.size <= most_laps * old @lines.size

  var at: Size = 0, unchanged = 0, cuts = 0
  while unchanged < @lines.size and cuts < most_cuts {
    invariant Shrinker.take_less_of.calls.size <= cuts * old @lines.size + unchanged
    invariant @lines.size <= old @lines.size and (cuts < most_cuts or unchanged == 0)
    decreases (units(@lines), @lines.size - unchanged)

    if at >= @lines.size { at = 0 }
    if @take_less_of(sale, plan, at) {
      (unchanged, cuts) = (0, cuts + 1)
    } else {
      at += 1
      unchanged += 1
    }
  }
}

// Tries dropping a line, then each small quantity, and then taking away half as many each time.
fn Shrinker.take_less_of(edit self, sale: Sale, plan: Plan, at: Size) -> Bool {
  proved require @is_ready(sale, plan) and at < @lines.size
  claim @follows(sale, plan, old self)
  claim if result { 0 <= units(@lines) < units(old @lines) } else { @lines == old @lines }
  claim @lines.size <= old @lines.size and Shrinker.keep_smaller.calls.size <= tries_per_lap

  if @drop(sale, plan, at, at + 1) { return true }

  quantity = @lines[at].quantity
  for left in 1..min(quantity, few_units + 1) {
    invariant @follows(sale, plan, old self) and @lines == old @lines
    invariant Shrinker.keep_smaller.calls.size <= left

    if @cut(sale, plan, at, left) { return true }
  }

  var removed: Int = (quantity - 1) / 2
  while removed > 0 {
    invariant @follows(sale, plan, old self) and @lines == old @lines
    invariant removed >= 0
      and Shrinker.keep_smaller.calls.size + u64(removed).bit_width() <= tries_per_lap
    decreases removed

    left = quantity - removed
    if left > few_units and @cut(sale, plan, at, left) { return true }
    removed /= 2
  }

  false
}

// Cuts a line to this quantity, if the lines still lose in the same way.
inline fn Shrinker.cut(edit self, sale: Sale, plan: Plan, at: Size, quantity: Quantity) -> Bool {
  refill(edit @smaller, @lines)
  @smaller[at].quantity = quantity
  @keep_smaller(sale, plan)
}

// Drops the lines from `start` up to `end`, if the rest have the worst and lose in the same way.
fn Shrinker.drop(edit self, sale: Sale, plan: Plan, start: Size, end: Size) -> Bool {
  proved require @is_ready(sale, plan) and start <= end <= @lines.size
  claim @follows(sale, plan, old self)
  claim @lines == if result { (old @lines)[..start] + (old @lines)[end..] } else { old @lines }

  if @worst is some(worst) and start <= worst < end { return false }

  // Most tries take away the only line that some promotion covers, and needn't be priced.
  for word, wanted in @kind {
    var covered: u64 = 0
    for at, line in @lines {
      covering = plan.categories.sets[plan.goods[line.item].category * plan.words + word]
      covered |= if start <= at < end { 0 } else { covering }
    }

    if (wanted & ~covered) != 0 { return false }
  }

  refill(edit @smaller, @lines[..start])
  @smaller.extend(@lines[end..])
  if not @keep_smaller(sale, plan) { return false }

  if @worst is some(worst) and worst >= end { @worst = worst - (end - start) }
  true
}

fn Shrinker.keep_smaller(edit self, sale: Sale, plan: Plan) -> Bool {
  proved require @is_ready(sale, plan) and have_no_more(@smaller, @lines)
  claim @keeps_the_loss(sale, plan, old self)
  claim @lines == if result { old @smaller } else { old @lines }

  if not @loses(sale, plan, @smaller) { return false }
  swap(edit @lines, edit @smaller)
  swap(edit @till, edit @trial)
  true
}

fn Shrinker.loses(edit self, sale: Sale, plan: Plan, lines: [Line]) -> Bool {
  proved require @is_ready(sale, plan)
  claim @is_ready(sale, plan) and result == @is_losing(sale, lines)
  claim @trial.has_priced(sale, @cart_with(lines))

  @trial.price_lines(sale, plan, lines, @offers, proof_only(@cart_with(lines))) catch _ {
    panic("only parts of carts that were priced are tried")
  }

  proof sets.same_members_are_equal(@trial.applied, @kind)
  @trial.total() < @trial.cost and @trial.applied == @kind
}

inline fn refill<T: Copy>(edit list: List<T>, items: [T]) {
  from items

  list.clear()
  list.extend(items)
}
