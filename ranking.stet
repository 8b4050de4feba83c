// Puts groups in order, with the largest amount first, and then the one whose first cart is
// earlier.
//
// Each pile of groups is dealt into bands by amount, and then each band is sorted by itself.

import parallel
import sorted/numbers { sort_u64s }

import ./ledger { Group }
import ./piles { Piles }

// Each doubling of an amount spans 2^band_bits bands.
const band_bits = 4
const most_bands = 64 << band_bits

pub type Ranking<Note: Plain> {
  piles: List<Piles<Group<Note>>>,

  // Where each band starts in the final order, and then where the last one ends.
  bounds: List<Int>,
}

pub inline fn Ranking.new<Note: Plain, E>(
  pile_count: Size,
  groups_in: pure fn(Size) -> List<Group<Note>> fails E,
) -> Ranking<Note> fails E {
  band_count = if pile_count > 1 { most_bands } else { 1 }
  piles = parallel.filled_by(pile_count, pile => {
    Piles<Group<Note>>.new(
      groups_in(pile),
      band_count,
      group => min(band_of(group.paise), band_count - 1),
    )
  })

  var bounds = List.filled(band_count + 1, 0)
  for pile in piles {
    for band, start in pile.starts { bounds[band] += start }
  }

  Ranking { piles, bounds }
}

// A float's high bits are close to its logarithm.
inline fn band_of(paise: Int) -> Size {
  highest = F64(Int.max_value()).bits() >> (52 - band_bits)
  Size(highest - (F64(max(paise, 1)).bits() >> (52 - band_bits)))
}

pub fn Ranking.size(self) -> Size { @bounds[@bounds.size - 1] }

// Fills a list with what `describe` makes of each group, in order.
pub inline fn Ranking.fill<Note: Plain, Item: Owned>(
  self,
  edit items: [Item],
  describe: pure fn(Group<Note>) -> Item,
) {
  parallel.parts(edit items, @bounds, (band, edit part) => {
    if part.is_empty() { return }

    var groups = List<Group<Note>>()
    groups.reserve_exact(part.size)
    for number, pile in @piles {
      if @piles.get(number + 2) is some(later) { later.prefetch(band) }
      groups.extend(pile.pile(band))
    }

    for at, position in order_of(groups) { part[at] = describe(groups[Int(position)]) }
  })
}

// Returns the groups' positions, in their final order.
fn order_of<Note: Plain>(groups: [Group<Note>]) -> List<u64> {
  var most = 0, least = Int.max_value(), latest = 0
  for group in groups {
    (most, least, latest) =
      (max(most, group.paise), min(least, group.paise), max(latest, group.first))
  }

  // Plain numbers sort fastest, so a group's amount, first cart and position go in one if they fit.
  position_bits = u64(groups.size).bit_width()
  low_bits = u64(latest).bit_width() + position_bits
  if u64(most - least).bit_width() + low_bits >= 64 {
    positions = List.filled_by(groups.size, position => u64(position))
    return positions.sorted_by(at => (-groups[Int(at)].paise, groups[Int(at)].first))
  }

  var order = List.filled_by(groups.size, position => {
    group = groups[position]
    (u64(most - group.paise) << low_bits) | (u64(group.first) << position_bits) | u64(position)
  })

  sort_u64s(edit order)
  for edit number in order { number &= (u64(1) << position_bits) - 1 }
  order
}
