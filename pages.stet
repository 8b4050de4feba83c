// A plan's promotions in pages of 32. A page's facts are in tables that fit in vector registers, so
// each lane can look up a different promotion.

part proofs/pages

import ./plan { Gate, Plan, Rule, for_lanes }
import ./pricing { hundred_percent }
import ./rows { Fraction, Row, is_ratio_of, lane_count, zeros }
import ./rules { are_rivals, covers_item }
import ./sale { Sale }
import ./sets { table_has, word_bits }

pub const page_size = 32

pub type Table = [u32; page_size]

const blank: Table = [0; page_size]

// A set of the page's promotions is one u32.
pub data Page {
  min_spend: Table = blank,
  cap: Table = blank,

  // The part and the ratio of the Fraction that each promotion gives.
  rate: Table = blank,
  ratio: Table = blank,

  free_deliveries: u32 = 0,
  rounding_up: u32 = 0,

  // This page and the later ones, if they have promotions that this one's exclude.
  rivals: List<Rivals> = [],

  categories: PageGate,
}

// For each promotion, those that it excludes on one page.
pub data Rivals { page: Size, sets: Table }

// A page's part of each of a gate's sets.
pub type PageGate = few(Table) | many(List<u32>)

pub fn pages_of(plan: Plan) -> List<Page> {
  proved require has_room(plan)
  claim are_pages_of(plan, result)

  List.filled_by(plan.rules.size.ceil_div(page_size), number => Page(plan, number))
}

fn Page.new(plan: Plan, number: Size) -> Page {
  proved require has_room(plan) and number * page_size < plan.rules.size
  claim result.is_for(plan, number)

  var page = Page {
    rivals: rivals_of(plan, number),
    categories: part_of_gate(plan, plan.categories, number),
  }

  for at, rule in plan.rules.chunk_up_to(number, page_size) {
    invariant every place in 0..at { page.has_rule(place, plan.rules[number * page_size + place]) }
    invariant every place in at..page_size { not has_bit32(page.free_deliveries, place) }
    invariant every place in at..page_size { not has_bit32(page.rounding_up, place) }

    page.min_spend[at] = for_lanes(rule.min_spend)
    page.cap[at] = for_lanes(rule.cap)
    page.rate[at] = u32(rule.rate)
    page.ratio[at] = Fraction(u32(rule.rate), hundred_percent).ratio
    page.free_deliveries |= if rule.is_delivery { u32(1) << at } else { 0 }
    page.rounding_up |= if rule.rounds_up { u32(1) << at } else { 0 }
  }

  page
}

fn rivals_of(plan: Plan, number: Size) -> List<Rivals> {
  proved require has_room(plan) and number * page_size < plan.rules.size
  claim lists_rivals(plan, number, result, plan.rules.size.ceil_div(page_size))

  var rivals = List<Rivals>()
  for other in number..plan.rules.size.ceil_div(page_size) {
    sets = rivals_on(plan, number, other)
    if sets != blank { rivals.push(Rivals { page: other, sets }) }
  }

  rivals
}

fn rivals_on(plan: Plan, number: Size, other: Size) -> Table {
  claim are_rivals_on(plan, number, other, result)

  var sets = blank
  for at in 0..min(page_size, plan.rules.size - number * page_size) {
    sets[at] = part_of_set(plan.rivals, plan.words, number * page_size + at, other)
  }

  sets
}

fn part_of_gate(plan: Plan, gate: Gate, page: Size) -> PageGate {
  proved require plan.words > 0
  claim result.is_part_of(gate.sets, plan.words, page)

  sets = List.filled_by(
    gate.sets.size / plan.words,
    number => part_of_set(gate.sets, plan.words, number, page),
  )
  if sets.size > page_size { return :many(sets) }

  var table = blank
  table[..sets.size].copy_from(sets)
  :few(table)
}

fn part_of_set(sets: [u64], words: Size, number: Size, page: Size) -> u32 {
  claim is_part_of_set(result, sets, words, number, page)

  word = sets[number * words + page / 2]
  if page % 2 == 0 { u32.wrap(word) } else { u32(word >> page_size) }
}

// Returns the set for each lane's category.
pub inline fn PageGate.sets_for(self, numbers: Row) -> Row {
  proved require every lane in 0..lane_count { @has_set_for(numbers[lane]) }
  claim every lane in 0..lane_count { result[lane] == @set_for(numbers[lane]) }
  claim never panics

  match self {
    :few(table) => look_up(table, numbers)
    :many(sets) => {
      var found = zeros
      for lane in 0..lane_count { found[lane] = sets[numbers[lane]] }
      found
    }
  }
}

pub inline fn look_up(table: Table, places: Row) -> Row {
  claim every lane in 0..lane_count { result[lane] == table[places[lane] % page_size] }

  var found = zeros
  for lane in 0..lane_count { found[lane] = table[Int(places[lane] % page_size)] }
  found
}
