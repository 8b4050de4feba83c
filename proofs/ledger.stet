// What journals and sheets hold, for the claims about them.

part of ledger

spec fn paise_of(entry: Entry, large: [Large]) -> Int? {
  if entry.lines == see_large { large.get(entry.paise)?.paise } else { Int(entry.paise) }
}

pub spec fn Journal.paise(self, entry: Entry) -> Int? { paise_of(entry, @large) }

pub spec fn Journal.has(self, place: Int) -> Bool {
  any entry in @entries { entry.place == place }
}

pub spec fn Journal.extends(self, before: Journal) -> Bool {
  before.entries.is_prefix_of(@entries) and before.large.is_prefix_of(@large)
}

pub spec fn Sheet.paise(self, entry: Entry) -> Int? { paise_of(entry, @large) }

pub spec fn Sheet.all(self) -> [Entry] { @entries.items }

pub spec fn Sheet.has(self, place: Int) -> Bool {
  any entry in @all() { entry.place == place }
}

pub spec fn Sheet.pile_count(self) -> Int { @entries.starts.size - 1 }
