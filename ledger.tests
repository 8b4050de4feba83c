import random

import ./keys { SparseSets }

// The note is the fewest lines that any of the carts has.
fn all_groups(sheets: [Sheet], pile_count: Size) -> List<Group<Int>> {
  ledger = Ledger { sheets, pile_count, keys: Frozen.of(Keys { words: 1, batch_size: 50 }) }
  var groups = List<Group<Int>>()
  for pile in 0..pile_count {
    groups.append(groups_in(ledger, pile, posting => Int(posting.lines)))
  }

  groups.sorted_by(group => group.first)
}

test "it adds up as a Map does, with entries that are small or large" (seed: u32) {
  var rng = random.new(seed), sheets = List<Sheet>(), model = Map<u64, Group<Int>>()
  pile_count = 1 + rng.below(4)
  for start in 0..150 by 50 {
    var journal = Journal(), postings = List<Posting>()
    for place in 0..rng.below(50) {
      key = u64(rng.below(8)) << (20 * rng.below(4))
      paise = [0, 7, (1 << 32) - 1, 1 << 32, 1 << 50][rng.below(5)]
      lines = [0, 3, 65_534, 65_535, 65_536][rng.below(5)]
      journal.add(key, paise, u16(place), lines)
      postings.push(Posting { key, paise, cart: start + place, lines })

      edit group = model.get_or_insert(key, Group {
        key,
        paise: 0,
        carts: 0,
        first: start + place,
        note: lines,
      })

      group.paise += paise
      group.carts += 1
      group.note = min(group.note, lines)
    }

    rng.shuffle(edit journal.entries)
    sheet = Sheet(journal, start, pile_count)
    expect sheet.in_order(postings.size).map(entry => sheet.read(entry)) == postings
    sheets.push(sheet)
  }

  expect all_groups(sheets, pile_count) == model.values()
}

test "a pile's table grows when it has more keys than expected" {
  keys = 3 * carts_per_pile
  var journal = Journal()
  for place in 0..2 * keys { journal.add(u64(place % keys), 5, u16(place), 1) }
  expect all_groups([Sheet(journal, 0, 1)], 1)
    == List.filled_by(keys, first => Group { key: u64(first), paise: 10, carts: 2, first, note: 1 })
}

test "carts that have the same key but aren't alike stay apart" {
  var journal = Journal()
  for place in 0..5 { journal.add(1, 10, u16(place), 1) }
  sets = SparseSets([1, 0, 1, 4, 1, 0, 1, 4, 1, 0], 2)
  keys = Frozen.of(Keys { words: 2, batch_size: 5, sets_by_batch: [sets] })
  groups = groups_in(Ledger { sheets: [Sheet(journal, 0, 1)], pile_count: 1, keys }, 0, _ => ())
  expect groups.map(group => (group.first, group.paise)) == [(0, 30), (1, 20)]
}
