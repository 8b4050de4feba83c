// Adds up an amount for each combination of promotions, over any number of carts.
//
// A million carts can have half a million combinations, which is too many for one table to stay in
// the cache. So the carts are dealt into piles by a hash of their combination, and each pile is
// added up by itself.

part proofs/ledger

import ./keys { Keys }
import ./piles { Piles }

// A pile's table stays in one core's cache at this size.
const carts_per_pile = 8192

// With more piles, a sheet's part of each would be too short to be worth fetching.
const most_piles = 256

// The table is mostly empty, so that nearly every key is in the first slot that's tried.
const slots_per_group = 4

// Room for new groups is made once for this many entries.
const entries_per_run = 256

// One cart. The key stands for its combination, and its place counts from the start of its batch.
pub data Entry { key: u64 = 0, paise: u32 = 0, place: u16 = 0, lines: u16 = 0 }

// An entry that has this for its lines is of a large cart, and its paise say which.
const see_large: u16 = 0xffff

// A cart whose amount or number of lines doesn't fit in an entry.
data Large { paise: Int, lines: Size }

// The entries for a batch of carts, in any order.
pub type Journal { pub entries: List<Entry> = [], large: List<Large> = [] }

pub fn Journal.new() -> Journal { Journal {} }

pub inline fn Journal.add(edit self, key: u64, paise: Int, place: u16, lines: Size) {
  claim @entries.size == old @entries.size + 1 and @extends(old self)
  claim @entries.last() is some(entry)
    and entry.key == key
    and entry.place == place
    and @paise(entry) == paise
  claim @large_count() <= (old self).large_count() + 1

  if u32.of(paise) is some(small) and lines < see_large {
    @entries.push(Entry { key, paise: small, place, lines: u16(lines) })
  } else {
    @entries.push(Entry { key, paise: u32(@large.size), place, lines: see_large })
    @large.push(Large { paise, lines })
  }
}

// A journal that has been dealt into piles. `start` is the position of its batch's first cart.
pub type Sheet { pub readonly start: Size, entries: Piles<Entry>, large: List<Large> }

pub fn pile_count_for(carts: Size) -> Size { carts.ceil_div(carts_per_pile).clamp(1, most_piles) }

pub fn Sheet.new(journal: Journal, start: Size, pile_count: Size) -> Sheet {
  claim result.start == start and result.pile_count() == pile_count
  claim is_permutation(result.all(), journal.entries)
  claim every entry in result.all() { result.paise(entry) == journal.paise(entry) }

  entries = Piles<Entry>.new(journal.entries, pile_count, entry => {
    Size((entry.key *% 0x9e37_79b9_7f4a_7c15).mul_high(u64(pile_count)))
  })

  Sheet { start, entries, large: journal.large }
}

// An entry in full. The cart is a position in the caller's list.
pub data Posting { key: u64, paise: Int, cart: Size, lines: Size }

pub inline fn Sheet.read(self, entry: Entry) -> Posting {
  claim result.key == entry.key
    and result.cart == @start + entry.place
    and @paise(entry) == result.paise

  var posting = Posting {
    key: entry.key,
    paise: entry.paise,
    cart: @start + entry.place,
    lines: entry.lines,
  }

  if entry.lines == see_large {
    (posting.paise, posting.lines) = (@large[entry.paise].paise, @large[entry.paise].lines)
  }

  posting
}

// Returns the entries in the carts' order, for a sheet that has one for each cart of its batch.
pub fn Sheet.in_order(self, carts: Size) -> List<Entry> {
  proved require every place in 0..carts { @has(place) }
  proved require every entry in @all() { entry.place < carts }
  claim result.size == carts
    and every place, entry in result { entry.place == place and @all().has(entry) }
  claim never panics

  var by_place = List.filled(carts, Entry {})
  for at, entry in @entries.items {
    invariant by_place.size == carts and every done in 0..at {
      by_place.get(@all()[done].place) is some(kept)
        and kept.place == @all()[done].place
        and @all().has(kept)
    }

    by_place[entry.place] = entry
  }

  by_place
}

// The sheets of all a run's batches, each in the same number of piles, and what their keys stand
// for. A run has two ledgers, which share their keys.
pub data Ledger { sheets: List<Sheet>, pile_count: Size, keys: Frozen<Keys> }

// The carts that have one combination. `first` is the position of the earliest.
pub data Group<Note: Plain> {
  key: u64 = 0,
  paise: Int = 0,
  carts: Size = 0,
  first: Size = 0,
  note: Note,
}

// Adds up one pile of every sheet. A group keeps the least of its carts' notes. The sheets' paise
// have to fit in an Int when they're all added up.
pub inline fn groups_in<Note: Plain + Ordered>(
  ledger: Ledger,
  pile: Size,
  note_for: fn(Posting) -> Note,
) -> List<Group<Note>> {
  claim every group in result { group.is_from(ledger, note_for) }

  claim every sheet in ledger.sheets {
    have_kinds(result, result.size, ledger.keys, sheet.start, sheet.pile(pile))
  }

  sheets = ledger.sheets
  keys = ledger.keys.value
  empty = Group { note: note_for(Posting { key: 0, paise: 0, cart: 0, lines: 0 }) }
  expected = min(sheets.sum(sheet => sheet.entries.pile(pile).size), carts_per_pile)
  var groups = List<Group<Note>>(), count: Size = 0
  var slots = slots_for(groups, expected)
  groups.reserve(expected)
  for number, sheet in sheets {
    part = sheet.entries.pile(pile)
    upcoming = sheets[min(number + 2, sheets.size - 1)].entries.pile(pile)
    for run in 0..part.size.ceil_div(entries_per_run) {
      invariant are_from(groups, count, ledger, note_for)
      invariant every done in 0..number {
        have_kinds(groups, count, keys, sheets[done].start, sheets[done].pile(pile))
      }

      invariant have_kinds(
        groups,
        count,
        keys,
        sheet.start,
        part[..min(run * entries_per_run, part.size)],
      )

      entries = part.chunk_up_to(run, entries_per_run)
      groups.grow_to(count + entries.size, empty)
      if 2 * groups.size > slots.size { slots = slots_for(groups[..count], 2 * groups.size) }

      for at, entry in entries {
        invariant are_from(groups, count, ledger, note_for)
        invariant every done in 0..number {
          have_kinds(groups, count, keys, sheets[done].start, sheets[done].pile(pile))
        }

        invariant have_kinds(groups, count, keys, sheet.start, part[..run * entries_per_run + at])

        upcoming.prefetch(at)
        posting = sheet.read(entry)
        prove is_posted(sheets, posting)
        post(edit groups, edit count, edit slots, keys, posting, note_for(posting))
      }
    }
  }

  groups.truncate(count)
  groups
}

// Adds a cart to its group. There are `count` groups so far, and the list has room for another.
inline fn post<Note: Plain + Ordered>(
  edit groups: [Group<Note>],
  edit count: Size,
  edit slots: [u32],
  keys: Keys,
  posting: Posting,
  note: Note,
) {
  spec kind = keys.kind(posting.key, posting.cart)
  claim old count <= count <= groups.size and any at in 0..count { groups[at].kind(keys) == kind }
  claim every at in 0..old count { groups[at].kind(keys) == (old groups)[at].kind(keys) }
  claim every at in 0..count {
    (at < old count and identical(groups[at].note, (old groups)[at].note))
      or (identical(groups[at].note, note) and groups[at].kind(keys) == kind)
  }

  // Whether a key is new is hard to predict, so a group is made ready for it either way.
  groups[count] = Group { key: posting.key, first: posting.cart, note }
  found = find_or_add(edit slots, groups, count, (one, other) => keys.are_alike(one, other))
  count += Int(found == count)

  edit group = groups[found]
  group.paise += posting.paise
  group.carts += 1
  group.first = min(group.first, posting.cart)
  if note < group.note { group.note = note }
}

// A slot of an open-addressed hash table has a group's position, or else this.
const vacant: u32 = 0xffff_ffff

fn slots_for<Note: Plain>(groups: [Group<Note>], room: Size) -> List<u32> {
  var slots = List.filled(slots_per_group * room, vacant)
  for at in 0..groups.size {
    _ = find_or_add(edit slots, groups, at, (one, other) => one == other)
  }

  slots
}

// Returns the position of the first group that is for the same carts as the one at `latest`.
inline fn find_or_add<Note: Plain>(
  edit slots: [u32],
  groups: [Group<Note>],
  latest: Size,
  are_alike: fn(Size, Size) -> Bool,
) -> Size {
  key = groups[latest].key
  var at = Size((key *% 0xc2b2_ae3d_27d4_eb4f).mul_high(u64(slots.size)))
  loop {
    found = min(slots[at], u32(latest))
    if groups[found].key == key and are_alike(groups[found].first, groups[latest].first) {
      slots[at] = found
      return found
    }

    at = if at + 1 < slots.size { at + 1 } else { 0 }
  }
}
