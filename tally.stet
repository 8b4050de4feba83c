// Adds up priced carts, by the combination of promotions that applied to each. Sums are in paise,
// and are wide enough for any number of carts.

import parallel

import ./batch { BadCart, Batch, batch_size }
import ./plan { Plan }
import ./sale { Cart, Sale }

// The batches are added up in this many parts, which cores can take side by side.
const part_count = 16

// The carts that got one combination of promotions.
pub data Group { carts: Size = 0, spent: i128 = 0, losing: Losing? = none }

// Those of a group that sold below cost. `shortest` is the first that has the fewest lines.
pub data Losing { carts: Size, lost: i128, shortest: Size, fewest_lines: Size }

pub data Tally {
  revenue: i128 = 0,
  cost: i128 = 0,

  // The key is the set of promotions.
  groups: Map<List<u32>, Group> = Map(),

  // For each batch in order, what each promotion gave.
  spent_by_batch: List<List<i128>> = [],
}

pub fn Tally.new(sale: Sale, plan: Plan, carts: [Cart]) -> Tally fails BadCart {
  parallel.fold(
    carts.size.ceil_div(batch_size),
    part_count,
    Tally {},
    (edit tally, number) => {
      start = number * batch_size
      tally.add(Batch(sale, plan, carts, start, min(start + batch_size, carts.size)), carts, start)
    },
    (edit tally, take later) => tally.join(later),
  )
}

fn Tally.add(edit self, batch: Batch, carts: [Cart], start: Size) {
  for at, priced in batch.carts {
    @revenue += priced.total
    @cost += priced.cost
    edit group = @groups.get_or_insert(batch.applied_to(at), Group {})
    group.carts += 1
    group.spent += priced.spent
    if priced.total < priced.cost {
      lost = priced.cost - priced.total
      cart = start + at
      group.add_losing(Losing {
        carts: 1,
        lost,
        shortest: cart,
        fewest_lines: carts[cart].lines.size,
      })
    }
  }

  @spent_by_batch.push(batch.spent)
}

fn Tally.join(edit self, take later: Tally) {
  @revenue += later.revenue
  @cost += later.cost
  for set, group in later.groups { @groups.get_or_insert(set, Group {}).join(group) }
  @spent_by_batch.append(later.spent_by_batch)
}

fn Group.join(edit self, later: Group) {
  @carts += later.carts
  @spent += later.spent
  if later.losing is some(losing) { @add_losing(losing) }
}

fn Group.add_losing(edit self, later: Losing) {
  edit losing = @losing else {
    @losing = later
    return
  }

  losing.carts += later.carts
  losing.lost += later.lost
  if later.fewest_lines < losing.fewest_lines {
    (losing.shortest, losing.fewest_lines) = (later.shortest, later.fewest_lines)
  }
}
