// What a tally says about the carts, batch by batch.

part of tally

pub spec fn batch_of<T: Exact>(carts: [T], number: Int, size: Int) -> [T] {
  start = (number * size).clamp(0, carts.size)
  carts[start..(start + size).clamp(start, carts.size)]
}

pub spec fn Tally.is_of(self, sale: Sale, carts: [Visit]) -> Bool {
  @keys.batch_size <= largest_batch
    and @sums.size == carts.size.ceil_div(@keys.batch_size)
    and @has_parts_of(sale, carts)
    and every cart in carts { can_price(sale, cart) }
}

spec fn Tally.has_parts_of(self, sale: Sale, carts: [Visit]) -> Bool {
  size = @keys.batch_size
  @sums.size == @spent.size == @lost.size == @keys.sets_by_batch.size
    and every number, each in @sums {
      (batch, sets) = (batch_of(carts, number, size), @keys.sets_by_batch[number])
      each.are_of(sale, batch)
        and @spent[number].start == number * size == @lost[number].start
        and @spent[number].pile_count() == @pile_count == @lost[number].pile_count()
        and lists_spending(sale, batch, sets, @keys.words, @spent[number])
        and lists_losses(sale, batch, sets, @keys.words, @lost[number])
    }
}

spec fn is_outcome_of(
  sale: Sale,
  carts: [Cart],
  visits: [Visit],
  start: Int,
  words: Int,
  pile_count: Int,
  outcome: Outcome<Part>,
) -> Bool {
  match outcome {
    :priced(part) => part.sums.are_of(sale, visits)
      and part.spent.start == start == part.lost.start
      and part.spent.pile_count() == pile_count == part.lost.pile_count()
      and lists_spending(sale, visits, part.sets, words, part.spent)
      and lists_losses(sale, visits, part.sets, words, part.lost)
      and every cart in visits { can_price(sale, cart) }
    :refused(bad) => bad.is_first_in(sale, carts, start)
  }
}

spec fn has_its_kind(
  sale: Sale,
  batch: [Visit],
  sets: SparseSets,
  words: Int,
  entry: Entry,
) -> Bool {
  entry.place < batch.size
    and sets.know(words, entry.place, sale.promotions.size)
    and sets.kind(words, entry.key, entry.place) == kind_of(sale, batch[entry.place])
}

spec fn lists_spending(
  sale: Sale,
  batch: [Visit],
  sets: SparseSets,
  words: Int,
  sheet: Sheet,
) -> Bool {
  opaque

  (every place in 0..batch.size { sheet.has(place) }) and every entry in sheet.all() {
    has_its_kind(sale, batch, sets, words, entry)
      and sheet.paise(entry) is some(paise)
      and paise == saved_on(sale, batch[entry.place])
  }
}

spec fn lists_losses(
  sale: Sale,
  batch: [Visit],
  sets: SparseSets,
  words: Int,
  sheet: Sheet,
) -> Bool {
  opaque

  (every place, cart in batch {
    if sells_below_cost(sale, cart) { sheet.has(place) }
  })
    and every entry in sheet.all() {
      has_its_kind(sale, batch, sets, words, entry) and sells_below_cost(sale, batch[entry.place])
    }
}

pub spec fn batches_before(carts: [Visit], number: Int, size: Int) -> [Visit] {
  carts[..(number * size).clamp(0, carts.size)]
}

pub proof fn adds_a_batch(carts: [Visit], number: Int, size: Int) {
  require number >= 0, size > 0
  claim batches_before(carts, number + 1, size)
    == batches_before(carts, number, size) + batch_of(carts, number, size)
}

pub proof fn Tally.has_each_cart(self, sale: Sale, carts: [Visit], number: Size) {
  require @is_of(sale, carts), number < @sums.size

  spec sheet = @spent[number]
  spec batch = batch_of(carts, number, @keys.batch_size)
  claim every place in 0..batch.size { sheet.has(place) }
  claim every entry in sheet.all() {
    entry.place < batch.size
      and @keys.know(sheet.start + entry.place, sale.promotions.size)
      and @keys.kind(entry.key, sheet.start + entry.place) == kind_of(sale, batch[entry.place])
      and sheet.paise(entry) is some(paise)
      and paise == saved_on(sale, batch[entry.place])
  }
}

spec fn Tally.has_ledger(self, ledger: Ledger, sheets: [Sheet]) -> Bool {
  identical(ledger.sheets, sheets)
    and ledger.pile_count == @pile_count
    and identical(ledger.keys.value, @keys)
}

// The ledger has an entry for every cart that sells below cost, and for no other.
pub spec fn lists_the_losses(sale: Sale, carts: [Visit], ledger: Ledger) -> Bool {
  (every sheet in ledger.sheets {
    sheet.pile_count() == ledger.pile_count and every entry in sheet.all() {
      is_a_loss(sale, carts, ledger.keys, entry.key, sheet.start + entry.place)
    }
  })
    and every at, cart in carts {
      if sells_below_cost(sale, cart) {
        any sheet in ledger.sheets { sheet.has(at - sheet.start) }
      }
    }
}

spec fn is_a_loss(sale: Sale, carts: [Visit], keys: Keys, key: u64, at: Int) -> Bool {
  carts.get(at) is some(cart)
    and can_price(sale, cart)
    and sells_below_cost(sale, cart)
    and kind_of(sale, cart) == keys.kind(key, at)
}

proof fn Tally.has_each_loss(self, sale: Sale, carts: [Visit], ledger: Ledger) {
  require @is_of(sale, carts), @has_ledger(ledger, @lost)
  claim lists_the_losses(sale, carts, ledger)

  size = @keys.batch_size
  prove every number, sheet in @lost {
    every entry in sheet.all() {
      is_a_loss(sale, carts, @keys, entry.key, sheet.start + entry.place)
    }
  } by {
    batch = batch_of(carts, number, size)
    prove @sums[number].are_of(sale, batch)
    unfold lists_losses(sale, batch, @keys.sets_by_batch[number], @keys.words, sheet)
    @keys.find_the_batch(number)
  }

  prove every at, cart in carts {
    if sells_below_cost(sale, cart) {
      any sheet in @lost { sheet.has(at - sheet.start) }
    }
  } by {
    number = at / size
    batch = batch_of(carts, number, size)
    prove number < @sums.size
      and @sums[number].are_of(sale, batch)
      and batch[at - number * size] == cart
    unfold lists_losses(sale, batch, @keys.sets_by_batch[number], @keys.words, @lost[number])
    prove @lost[number].has(at - @lost[number].start)
  }
}

// The ledger has an entry for every cart, with a key for its promotions.
pub spec fn lists_the_kinds(sale: Sale, carts: [Visit], ledger: Ledger) -> Bool {
  (every sheet in ledger.sheets {
    sheet.pile_count() == ledger.pile_count and every entry in sheet.all() {
      is_a_cart(sale, carts, ledger.keys, entry.key, sheet.start + entry.place)
    }
  })
    and every at, _ in carts {
      any sheet in ledger.sheets { sheet.has(at - sheet.start) }
    }
}

spec fn is_a_cart(sale: Sale, carts: [Visit], keys: Keys, key: u64, at: Int) -> Bool {
  carts.get(at) is some(cart) and kind_of(sale, cart) == keys.kind(key, at)
}

proof fn Tally.has_each_kind(self, sale: Sale, carts: [Visit], ledger: Ledger) {
  require @is_of(sale, carts), @has_ledger(ledger, @spent)
  claim lists_the_kinds(sale, carts, ledger)

  size = @keys.batch_size
  prove every number, sheet in @spent {
    every entry in sheet.all() {
      is_a_cart(sale, carts, @keys, entry.key, sheet.start + entry.place)
    }
  } by {
    @has_each_cart(sale, carts, number)
  }

  prove every at in 0..carts.size {
    any sheet in @spent { sheet.has(at - sheet.start) }
  } by {
    number = at / size
    @has_each_cart(sale, carts, number)
  }
}
