// Lists the kinds of money-losing cart, each with an example.

import ./examples { Shrinker }
import ./keys { Keys }
import ./ledger { Group, Posting, Sheet, pile_count_for }
import ./plan { Plan }
import ./pricing { Receipt }
import ./ranking { rank }
import ./report { Loss, SumTooLarge }
import ./sale { Cart, Rupees, Sale }
import ./shrinking { Example }

const kinds_per_job = 64

pub fn losses_of(
  sale: Sale,
  plan: Plan,
  carts: [Cart],
  take sheets: List<Sheet>,
  keys: Keys,
) -> List<Loss> fails SumTooLarge {
  proved require plan.is_for(sale)

  kinds = kinds_of_loss(sheets, pile_count_for(carts.size), keys)
  var losses = List.filled_by(kinds.size, _ => blank_loss())
  losses.parallel_chunks(kinds_per_job, (start, edit part) => {
    some_kinds = kinds[start..start + part.size]
    prefetch_shortest(carts, some_kinds)

    var shrinker = Shrinker(plan)
    for at, kind in some_kinds {
      promotions = keys.promotions(kind.key, kind.first)
      example = shrinker.shrink(sale, plan, promotions, carts[kind.note.cart])
      part[at] = Loss { promotions, carts: kind.carts, lost: Rupees.units(kind.paise), example }
    }
  })

  losses
}

// The first of a kind's carts that has the fewest lines.
data Shortest { lines: Size, cart: Size }

Shortest is Ordered

fn shortest_of(posting: Posting) -> Shortest {
  Shortest { lines: posting.lines, cart: posting.cart }
}

fn kinds_of_loss(take sheets: List<Sheet>, pile_count: Size, keys: Keys) -> List<Group<Shortest>>
    fails SumTooLarge {
  rank(sheets, pile_count, keys, shortest_of).list()
}

// The carts are far apart in memory, and it's much quicker to wait for all of them at once.
fn prefetch_shortest(carts: [Cart], kinds: [Group<Shortest>]) {
  for kind in kinds { carts.prefetch(kind.note.cart) }
  for kind in kinds {
    cart = carts[kind.note.cart]
    cart.lines.prefetch(0)
    cart.lines.prefetch(cart.lines.size - 1)
    if cart.card is some(card) { card.bytes.prefetch(0) }
  }
}

inline fn blank_loss() -> Loss {
  receipt = Receipt {
    subtotal: 0,
    discount: 0,
    item_discounts: [],
    delivery: 0,
    total: 0,
    cost: 0,
    savings: [],
  }

  Loss { promotions: [], carts: 0, lost: 0, example: Example { cart: Cart { lines: [] }, receipt } }
}
