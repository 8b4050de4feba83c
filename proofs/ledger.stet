// What journals and sheets hold, for the claims about them.

part of ledger

spec fn paise_of(entry: Entry, large: [Large]) -> Int? {
  if entry.lines == see_large { large.get(entry.paise)?.paise } else { Int(entry.paise) }
}

pub spec fn Journal.paise(self, entry: Entry) -> Int? { paise_of(entry, @large) }

pub spec fn Journal.has(self, place: Int) -> Bool {
  any entry in @entries { entry.place == place }
}

pub spec fn Journal.large_count(self) -> Int { @large.size }

pub spec fn Journal.extends(self, before: Journal) -> Bool {
  before.entries.is_prefix_of(@entries) and before.large.is_prefix_of(@large)
}

pub spec fn Sheet.paise(self, entry: Entry) -> Int? { paise_of(entry, @large) }

pub spec fn Sheet.all(self) -> [Entry] { @entries.items }

pub spec fn Sheet.has(self, place: Int) -> Bool {
  any entry in @all() { entry.place == place }
}

pub spec fn Sheet.pile_count(self) -> Int { @entries.starts.size - 1 }

pub spec fn Sheet.pile(self, number: Int) -> [Entry] { @entries.part(number) }

pub proof fn Sheet.has_all_in_piles(self) {
  claim every entry in @all() {
    any number in 0..@pile_count() { @pile(number).has(entry) }
  }
}

pub spec fn is_posted(sheets: [Sheet], posting: Posting) -> Bool {
  opaque

  any sheet in sheets {
    any entry in sheet.all() {
      posting.key == entry.key and posting.cart == sheet.start + entry.place
    }
  }
}

pub spec fn Group.kind(self, keys: Keys) -> [Int] { keys.kind(@key, @first) }

// The group's note is about one of the ledger's carts, which got the group's promotions.
pub spec fn Group.is_from(self, ledger: Ledger, note_for: fn(Posting) -> Note) -> Bool {
  any posting: Posting {
    is_posted(ledger.sheets, posting)
      and @kind(ledger.keys) == ledger.keys.kind(posting.key, posting.cart)
      and identical(@note, note_for(posting))
  }
}

spec fn are_from<Note: Plain>(
  groups: [Group<Note>],
  count: Int,
  ledger: Ledger,
  note_for: fn(Posting) -> Note,
) -> Bool {
  count <= groups.size and every at in 0..count { groups[at].is_from(ledger, note_for) }
}

// Each of these entries' combinations is among the first `count` groups.
pub spec fn have_kinds<Note: Plain>(
  groups: [Group<Note>],
  count: Int,
  keys: Keys,
  start: Int,
  entries: [Entry],
) -> Bool {
  count <= groups.size and every entry in entries {
    any at in 0..count {
      groups[at].kind(keys) == keys.kind(entry.key, start + entry.place)
    }
  }
}
