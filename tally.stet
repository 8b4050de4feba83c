// Adds up priced carts, by the combination of promotions that applied to each. Sums are in paise,
// and are wide enough for any number of carts.

import parallel

import ./batch { BadCart, Batch, batch_size }
import ./numbering { Numbering }
import ./plan { Plan }
import ./sale { Cart, Sale }
import ./sets { members }

// The batches are added up in this many parts, which cores can take side by side. Each part has a
// table of its own, and one core joins them.
const part_count = 8

// The carts that got one combination of promotions.
pub data Group { carts: Size = 0, spent: i128 = 0 }

// Those of a group that sold below cost. `shortest` is the first that has the fewest lines.
pub data Losing { carts: Size, lost: i128, shortest: Size, fewest_lines: Size }

pub type Tally {
  pub readonly revenue: i128 = 0,
  pub readonly cost: i128 = 0,

  // A combination's number is its position in `groups`, and its key in `losing`.
  combinations: Numbering,
  pub readonly groups: List<Group> = [],
  pub readonly losing: Map<Size, Losing> = Map(),

  // For each batch in order, what each promotion gave.
  pub readonly spent_by_batch: List<List<i128>> = [],
}

pub fn Tally.new(sale: Sale, plan: Plan, carts: [Cart]) -> Tally fails BadCart {
  parallel.fold(
    carts.size.ceil_div(batch_size),
    part_count,
    Tally { combinations: Numbering(plan.words) },
    (edit tally, number) => {
      start = number * batch_size
      tally.add(Batch(sale, plan, carts, start, min(start + batch_size, carts.size)), carts, start)
    },
    (edit tally, take later) => tally.join(later),
  )
}

pub fn Tally.set(self, number: Size) -> [u64] { @combinations.set(number) }

// Returns the promotions in the combination that has this number.
pub fn Tally.promotions(self, number: Size) -> List<Size> { members(@combinations.set(number)) }

fn Tally.add(edit self, batch: Batch, carts: [Cart], start: Size) {
  for at, priced in batch.carts {
    @revenue += priced.total
    @cost += priced.cost
    number = @add_group(batch.applied_to(at), Group { carts: 1, spent: priced.spent })
    if priced.total < priced.cost {
      lost = priced.cost - priced.total
      fewest_lines = carts[start + at].lines.size
      @add_losing(number, Losing { carts: 1, lost, shortest: start + at, fewest_lines })
    }
  }

  @spent_by_batch.push(batch.spent)
}

fn Tally.join(edit self, take later: Tally) {
  @revenue += later.revenue
  @cost += later.cost
  for number, group in later.groups { _ = @add_group(later.combinations.set(number), group) }
  for later_number, losing in later.losing {
    number = @combinations.number_of(later.combinations.set(later_number))
    @add_losing(number, losing)
  }

  @spent_by_batch.append(later.spent_by_batch)
}

// Adds carts to a combination's group, and returns its number.
inline fn Tally.add_group(edit self, set: [u64], later: Group) -> Size {
  number = @combinations.number_of(set)
  if number == @groups.size { @groups.push(Group {}) }
  @groups[number].carts += later.carts
  @groups[number].spent += later.spent
  number
}

fn Tally.add_losing(edit self, number: Size, later: Losing) {
  edit losing = @losing.get_or_insert(number, Losing { ..later, carts: 0, lost: 0 })
  losing.carts += later.carts
  losing.lost += later.lost
  if later.fewest_lines < losing.fewest_lines {
    (losing.shortest, losing.fewest_lines) = (later.shortest, later.fewest_lines)
  }
}
