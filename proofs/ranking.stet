// Which groups a ranking has. Their order is only tested.

part of ranking

pub spec fn is_among<Note: Plain>(group: Group<Note>, groups: [Group<Note>]) -> Bool {
  any each in groups { identical(each, group) }
}

pub spec fn Ranking.has(self, group: Group<Note>) -> Bool {
  any pile in @piles { is_among(group, pile.items) }
}

// It has a group for each of these entries' combinations.
pub spec fn Ranking.has_kinds(self, keys: Keys, start: Int, entries: [Entry]) -> Bool {
  every entry in entries { @has_kind(keys, keys.kind(entry.key, start + entry.place)) }
}

pub spec fn Ranking.has_kind(self, keys: Keys, kind: [Int]) -> Bool {
  any pile in @piles {
    any group in pile.items { @has(group) and group.kind(keys) == kind }
  }
}

pub spec fn Ranking.has_in(self, band: Int, group: Group<Note>) -> Bool {
  is_in_band(@piles, band, group)
}

spec fn is_in_band<Note: Plain>(all: [Piles<Group<Note>>], band: Int, group: Group<Note>) -> Bool {
  any pile in all { is_among(group, pile.part(band)) }
}

spec fn are_groups_of<Note: Plain>(
  groups: [Group<Note>],
  ledger: Ledger,
  pile: Int,
  note_for: fn(Posting) -> Note,
) -> Bool {
  (every group in groups { group.is_from(ledger, note_for) }) and every sheet in ledger.sheets {
    have_kinds(groups, groups.size, ledger.keys, sheet.start, sheet.pile(pile))
  }
}

pub proof fn Ranking.has_all_in_bands(self) {
  claim every group: Group<Note> {
    @has(group) == any band in 0..@bounds.size - 1 { is_in_band(@piles, band, group) }
  }

  prove every pile in @piles {
    every group in pile.items {
      any band in 0..@bounds.size - 1 { is_among(group, pile.part(band)) }
    }
  }
}
