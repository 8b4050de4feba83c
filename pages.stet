// A plan's promotions in pages of 32. A page's facts are in tables that fit in vector registers, so
// each lane can look up a different promotion.

import ./plan { Gate, Plan, for_lanes }
import ./pricing { hundred_percent }
import ./rows { Fraction, Row, lane_count, zeros }

pub const page_size = 32

pub type Table = [u32; page_size]

const blank: Table = [0; page_size]

// A set of the page's promotions is one u32.
pub data Page {
  min_spend: Table = blank,
  cap: Table = blank,

  // The part and the ratio of the Fraction that each promotion gives.
  rate: Table = blank,
  ratio: Table = blank,

  free_deliveries: u32 = 0,

  // This page and the later ones, if they have promotions that this one's exclude.
  rivals: List<Rivals> = [],

  categories: PageGate,
}

// For each promotion, those that it excludes on one page.
pub data Rivals { page: Size, sets: Table }

// A page's part of each of a gate's sets.
pub type PageGate = few(Table) | many(List<u32>)

pub fn pages_of(plan: Plan) -> List<Page> {
  List.filled_by(plan.rules.size.ceil_div(page_size), number => Page(plan, number))
}

fn Page.new(plan: Plan, number: Size) -> Page {
  var page = Page { categories: part_of_gate(plan, plan.categories, number) }
  rules = plan.rules.chunk_up_to(number, page_size)
  for at, rule in rules {
    page.min_spend[at] = for_lanes(rule.min_spend)
    page.cap[at] = for_lanes(rule.cap)
    page.rate[at] = u32(rule.rate)
    page.ratio[at] = Fraction(u32(rule.rate), hundred_percent).ratio
    page.free_deliveries |= u32(rule.is_delivery) << at
  }

  for other in number..plan.rules.size.ceil_div(page_size) {
    var sets = blank
    for at in 0..rules.size {
      sets[at] = part_of_set(plan.rivals.chunk(number * page_size + at, plan.words), other)
    }

    if sets != blank { page.rivals.push(Rivals { page: other, sets }) }
  }

  page
}

fn part_of_gate(plan: Plan, gate: Gate, page: Size) -> PageGate {
  sets = gate.sets.chunks(plan.words).map(set => part_of_set(set, page))
  if sets.size > page_size { return :many(sets) }

  var table = blank
  table[..sets.size].copy_from(sets)
  :few(table)
}

fn part_of_set(set: [u64], page: Size) -> u32 { u32.wrap(set[page / 2] >> (page % 2 * page_size)) }

// Returns the set for each lane's category.
pub inline fn PageGate.sets_for(self, numbers: Row) -> Row {
  match self {
    :few(table) => look_up(table, numbers)
    :many(sets) => {
      var found = zeros
      for lane in 0..lane_count { found[lane] = sets[numbers[lane]] }
      found
    }
  }
}

pub inline fn look_up(table: Table, places: Row) -> Row {
  var found = zeros
  for lane in 0..lane_count { found[lane] = table[Int(places[lane] & 31)] }
  found
}
