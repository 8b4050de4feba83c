// Lists the kinds of money-losing cart, each with an example.

import ./examples { Example, is_part_of, keeps_worst_line, shows_loss }
import ./keys { Keys }
import ./ledger { Group, Ledger, Posting }
import ./plan { Plan }
import ./pricing { Receipt }
import ./ranking { rank }
import ./rules { can_price, is_loss, kind_of, sells_below_cost, visit_of }
import ./sale { Amount, Cart, Rupees, Sale }
import ./shrinker { Shrinker }
import ./stops { Stops }
import ./tally { lists_the_losses }

const kinds_per_job = 64

// A kind of money-losing cart: those that got exactly these promotions and sold below cost.
pub data Loss { promotions: List<Size>, carts: Size, lost: Amount, example: Example }

// It frees the ledger's sheets, before the list needs their memory.
pub fn losses_of(
  sale: Sale,
  plan: Plan,
  carts: [Cart],
  stops: Stops,
  edit ledger: Ledger,
) -> List<Loss> {
  proved require plan.is_for(sale) and lists_the_losses(sale, stops.visits(carts, 0), ledger)
  claim are_real(sale, stops, result) and are_the_kinds_in(sale, carts, stops, result)

  kinds = kinds_of_loss(sale, carts, stops, ledger)
  ledger.sheets.clear()

  keys = ledger.keys.value
  var losses = List.filled_by(kinds.size, _ => blank_loss())
  losses.parallel_chunks(kinds_per_job, (start, edit part) => {
    find_examples(sale, plan, carts, stops, keys, kinds[start..start + part.size], edit part)
  })

  prove every at, kind in kinds { is_of_kind(sale, carts, stops, keys, losses[at], kind) }
  losses
}

fn find_examples(
  sale: Sale,
  plan: Plan,
  carts: [Cart],
  stops: Stops,
  keys: Keys,
  kinds: [Group<Shortest>],
  edit losses: [Loss],
) {
  proved require plan.is_for(sale) and losses.size == kinds.size
  proved require every kind in kinds { names_a_loss(sale, carts, stops, keys, kind) }
  claim every at, loss in losses { is_of_kind(sale, carts, stops, keys, loss, kinds[at]) }

  prefetch_shortest(carts, kinds)
  var shrinker = Shrinker(plan)
  for at, kind in kinds {
    promotions = keys.promotions(kind.key, kind.first)
    source = kind.note.cart
    example = shrinker.shrink(sale, plan, promotions, carts[source], source, stops)
    losses[at] = Loss { promotions, carts: kind.carts, lost: Rupees.units(kind.paise), example }
  }
}

// The first of a kind's carts that has the fewest lines.
data Shortest { lines: Size, cart: Size }

Shortest is Ordered

fn shortest_of(posting: Posting) -> Shortest {
  Shortest { lines: posting.lines, cart: posting.cart }
}

fn kinds_of_loss(sale: Sale, carts: [Cart], stops: Stops, ledger: Ledger) -> List<Group<Shortest>> {
  proved require lists_the_losses(sale, stops.visits(carts, 0), ledger)
  claim every kind in result { names_a_loss(sale, carts, stops, ledger.keys, kind) }

  claim every cart in stops.visits(carts, 0) {
    if sells_below_cost(sale, cart) {
      any kind in result { kind.kind(ledger.keys) == kind_of(sale, cart) }
    }
  }

  rank(ledger, shortest_of).list()
}

// The carts are far apart in memory, and it's much quicker to wait for all of them at once.
fn prefetch_shortest(carts: [Cart], kinds: [Group<Shortest>]) {
  for kind in kinds { carts.prefetch(kind.note.cart) }
  for kind in kinds {
    cart = carts[kind.note.cart]
    cart.lines.prefetch(0)
    cart.lines.prefetch(cart.lines.size - 1)
    if cart.card is some(card) { card.bytes.prefetch(0) }
  }
}

inline fn blank_loss() -> Loss {
  receipt = Receipt {
    subtotal: 0,
    discount: 0,
    item_discounts: [],
    delivery: 0,
    total: 0,
    cost: 0,
    savings: [],
  }

  example = Example { cart: Cart { lines: [] }, receipt, from_cart: 0 }
  Loss { promotions: [], carts: 0, lost: 0, example }
}

// The claims above are written in terms of these definitions.

pub spec fn are_real(sale: Sale, stops: Stops, losses: [Loss]) -> Bool {
  every loss in losses { is_real(sale, stops, loss) }
}

pub spec fn is_real(sale: Sale, stops: Stops, loss: Loss) -> Bool {
  shows_loss(sale, loss.promotions, loss.example, stops.off_at(loss.example.from_cart))
}

// Every cart that sells below cost has its kind listed, and every listed kind has such a cart,
// which its example is a part of. That part has the cart's worst line.
pub spec fn are_the_kinds_in(sale: Sale, carts: [Cart], stops: Stops, losses: [Loss]) -> Bool {
  (every cart in stops.visits(carts, 0) {
    if sells_below_cost(sale, cart) {
      any loss in losses { kind_of(sale, cart) == loss.promotions }
    }
  }) and every loss in losses { is_from_its_cart(sale, carts, stops, loss) }
}

spec fn is_from_its_cart(sale: Sale, carts: [Cart], stops: Stops, loss: Loss) -> Bool {
  example = loss.example
  off = stops.off_at(example.from_cart)
  carts.get(example.from_cart) is some(cart)
    and is_loss(sale, visit_of(cart, off), loss.promotions)
    and is_part_of(example.cart, cart)
    and keeps_worst_line(sale, example.cart, visit_of(cart, off))
}

spec fn names_a_loss(
  sale: Sale,
  carts: [Cart],
  stops: Stops,
  keys: Keys,
  group: Group<Shortest>,
) -> Bool {
  stops.visits(carts, 0).get(group.note.cart) is some(cart)
    and can_price(sale, cart)
    and sells_below_cost(sale, cart)
    and kind_of(sale, cart) == group.kind(keys)
}

spec fn is_of_kind(
  sale: Sale,
  carts: [Cart],
  stops: Stops,
  keys: Keys,
  loss: Loss,
  group: Group<Shortest>,
) -> Bool {
  group.kind(keys) == loss.promotions
    and is_real(sale, stops, loss)
    and is_from_its_cart(sale, carts, stops, loss)
}
