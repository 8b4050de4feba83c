// Puts groups in order, with the largest amount first, and then the one whose first cart is
// earlier.
//
// Each pile of groups is dealt into bands by amount, and then each band is sorted by itself.

part proofs/ranking

import parallel
import sorted/numbers { sort_u64s }

import ./keys { Keys }
import ./ledger { Entry, Group, Ledger, Posting, groups_in, have_kinds }
import ./piles { Piles }

// Each doubling of an amount spans 2^band_bits bands.
const band_bits = 4
const most_bands = 64 << band_bits

type Width = Int where 0 <= it < 64

pub type Ranking<Note: Plain> {
  piles: List<Piles<Group<Note>>>,

  // Where each band starts in the final order, and then where the last one ends.
  pub readonly bounds: List<Int>,
}
  claim every pile in @piles { pile.starts.size <= @bounds.size }

// Adds up a ledger by combination, a pile on each core. `note_for` is as for `groups_in`.
pub inline fn rank<Note: Plain + Ordered>(
  ledger: Ledger,
  note_for: pure fn(Posting) -> Note,
) -> Ranking<Note> {
  claim every group: Group<Note> {
    if result.has(group) { group.is_from(ledger, note_for) }
  }

  claim every sheet in ledger.sheets {
    if sheet.pile_count() == ledger.pile_count {
      result.has_kinds(ledger.keys, sheet.start, sheet.all())
    }
  }

  piles = parallel.filled_by(ledger.pile_count, pile => add_up_pile(ledger, pile, note_for))
  ranking = Ranking<Note>.new(piles)
  prove every sheet in ledger.sheets {
    every number in 0..ledger.pile_count {
      ranking.has_kinds(ledger.keys, sheet.start, sheet.pile(number))
    }
  }

  prove every sheet in ledger.sheets {
    if sheet.pile_count() == ledger.pile_count {
      ranking.has_kinds(ledger.keys, sheet.start, sheet.all())
    }
  } by {
    sheet.has_all_in_piles()
  }

  ranking
}

inline fn add_up_pile<Note: Plain + Ordered>(
  ledger: Ledger,
  pile: Size,
  note_for: fn(Posting) -> Note,
) -> Piles<Group<Note>> {
  claim are_groups_of(result.items, ledger, pile, note_for)

  in_bands(groups_in(ledger, pile, note_for), ledger.pile_count)
}

// With only one pile there are few groups, so one band will do.
fn in_bands<Note: Plain>(groups: [Group<Note>], pile_count: Size) -> Piles<Group<Note>> {
  claim is_permutation(result.items, groups)

  band_count = if pile_count > 1 { most_bands } else { 1 }
  Piles<Group<Note>>.new(groups, band_count, group => min(band_of(group.paise), band_count - 1))
}

// The piles all have the same number of bands.
fn Ranking.new<Note: Plain>(take piles: List<Piles<Group<Note>>>) -> Ranking<Note> {
  require piles.size > 0 and piles.all(pile => pile.starts.size == piles[0].starts.size)
  claim identical(result.piles, old piles)

  var bounds = List.filled(piles[0].starts.size, 0)
  for pile in piles {
    for band, start in pile.starts { bounds[band] += start }
  }

  Ranking { piles, bounds }
}

// A float's high bits are close to its logarithm.
inline fn band_of(paise: Int) -> Size {
  highest = F64(Int.max_value()).bits() >> (52 - band_bits)
  Size(highest - (F64(max(paise, 1)).bits() >> (52 - band_bits)))
}

pub fn Ranking.size(self) -> Size { @bounds[@bounds.size - 1] }

// Returns the groups in order.
pub fn Ranking.list<Note: Plain>(self) -> List<Group<Note>> {
  claim every group: Group<Note> { is_among(group, result) == @has(group) }

  bands = parallel.filled_by(@bounds.size - 1, band => in_order(@groups_in_band(band)))
  var all = List<Group<Note>>()
  all.reserve_exact(@size())
  for band, groups in bands {
    invariant every group: Group<Note> {
      is_among(group, all) == any done in 0..band { is_in_band(@piles, done, group) }
    }

    all.extend(groups)
  }

  proof @has_all_in_bands()
  all
}

pub fn Ranking.groups_in_band<Note: Plain>(self, band: Size) -> List<Group<Note>> {
  claim every group: Group<Note> { is_among(group, result) == @has_in(band, group) }

  var groups = List<Group<Note>>()
  groups.reserve_exact(@bounds[band + 1] - @bounds[band])
  for number, pile in @piles {
    if @piles.get(number + 2) is some(later) { later.prefetch(band) }
    groups.extend(pile.pile(band))
  }

  groups
}

fn in_order<Note: Plain>(groups: [Group<Note>]) -> List<Group<Note>> {
  claim every group: Group<Note> { is_among(group, result) == is_among(group, groups) }

  order = order_of(groups)
  var sorted = copy groups
  for at, position in order {
    invariant sorted.size == groups.size and every done in 0..at {
      order[done] < groups.size and identical(sorted[done], groups[Int(order[done])])
    }

    sorted[at] = groups[Int(position)]
  }

  sorted
}

// Returns the groups' positions, in their final order.
pub fn order_of<Note: Plain>(groups: [Group<Note>]) -> List<u64> {
  claim result.size == groups.size and every position, _ in groups {
    any each in result { each == position }
  }

  var most = 0, least = Int.max_value(), latest = 0
  for group in groups {
    (most, least, latest) =
      (max(most, group.paise), min(least, group.paise), max(latest, group.first))
  }

  // Plain numbers sort fastest, so a group's amount, first cart and position go in one if they fit.
  position_bits = u64(groups.size).bit_width()
  first_bits = u64(latest).bit_width()
  if groups.is_empty() or u64(most - least).bit_width() + first_bits + position_bits >= 64 {
    var positions = List.filled_by(groups.size, position => u64(position))
    positions.sort_by(at => (-groups[Int(at)].paise, groups[Int(at)].first))
    return positions
  }

  var order = List.filled(groups.size, u64(0))
  for position, group in groups {
    invariant order.size == groups.size
      and every done in 0..position { low_part(order[done], position_bits) == done }

    standing = (u64(most - group.paise) << first_bits) | u64(group.first)
    order[position] = with_low_part(standing, u64(position), position_bits)
  }

  sort_u64s(edit order)
  for edit number in order { number = low_part(number, position_bits) }

  order
}

inline fn with_low_part(high: u64, low: u64, bits: Width) -> u64 {
  proved require low < u64(1) << bits
  claim low_part(result, bits) == low

  (high << bits) | low
}

inline fn low_part(number: u64, bits: Width) -> u64 { number & ((u64(1) << bits) - 1) }
