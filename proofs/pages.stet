// What a page's tables say about its plan.

part of pages

pub spec fn has_room(plan: Plan) -> Bool {
  plan.words > 0
    and plan.rules.size <= plan.words * word_bits
    and every rule in plan.rules { rule.rate <= hundred_percent }
}

pub spec fn are_pages_of(plan: Plan, all: [Page]) -> Bool {
  all.size == plan.rules.size.ceil_div(page_size)
    and every number, page in all { page.is_for(plan, number) }
}

pub spec fn Page.is_for(self, plan: Plan, number: Int) -> Bool {
  opaque

  plan.words > 0
    and @categories.is_part_of(plan.categories.sets, plan.words, number)
    and lists_rivals(plan, number, @rivals, plan.rules.size.ceil_div(page_size))
    and every place in 0..page_size {
      if plan.rules.get(number * page_size + place) is some(rule) { @has_rule(place, rule) }
    }
}

pub spec fn Page.has_rule(self, place: Int, rule: Rule) -> Bool {
  0 <= place < page_size
    and @min_spend[place] == min(rule.min_spend, rows.lane_limit + 1)
    and @cap[place] == min(rule.cap, rows.lane_limit + 1)
    and @rate[place] == rule.rate
    and is_ratio_of(@ratio[place], @rate[place], hundred_percent)
    and has_bit32(@free_deliveries, place) == rule.is_delivery
    and has_bit32(@rounding_up, place) == rule.rounds_up
}

pub spec fn is_part_of_set(part: u32, sets: [u64], words: Int, number: Int, page: Int) -> Bool {
  every place in 0..page_size {
    has_bit32(part, place) == table_has(sets, words, number, page * page_size + place)
  }
}

spec fn are_rivals_on(plan: Plan, number: Int, other: Int, sets: Table) -> Bool {
  every place in 0..min(page_size, plan.rules.size - number * page_size) {
    is_part_of_set(sets[place], plan.rivals, plan.words, number * page_size + place, other)
  }
}

spec fn lists_rivals(plan: Plan, number: Int, all: [Rivals], end: Int) -> Bool {
  (every rivals in all {
    rivals.page < end and are_rivals_on(plan, number, rivals.page, rivals.sets)
  })
    and every other in number..end {
      are_rivals_on(plan, number, other, blank) or any rivals in all { rivals.page == other }
    }
}

pub spec fn PageGate.set_for(self, number: Int) -> u32 {
  match self {
    :few(table) => table[number.floor_mod(page_size)]
    :many(sets) => sets.get(number) else 0
  }
}

pub spec fn PageGate.has_set_for(self, number: Int) -> Bool {
  if self is :many(sets) { number < sets.size }
}

spec fn PageGate.is_part_of(self, sets: [u64], words: Int, page: Int) -> Bool {
  words > 0 and every number in 0..sets.size / words {
    @has_set_for(number) and is_part_of_set(@set_for(number), sets, words, number, page)
  }
}

// Whether these tables have the promotion at `place` exclude one on a page.
pub spec fn rules_out(all: [Rivals], place: Int, page: Int, rival: Int) -> Bool {
  0 <= place < page_size
    and any rivals in all { rivals.page == page and has_bit32(rivals.sets[place], rival) }
}

pub proof fn rules_out_the_rivals(sale: Sale, plan: Plan, number: Int, place: Int) {
  require plan.is_for(sale),
    number >= 0,
    0 <= place < page_size,
    number * page_size + place < plan.rules.size
  claim every page in number..plan.pages.size {
    every rival in 0..page_size {
      rules_out(plan.pages[number].rivals, place, page, rival)
        == are_rivals(sale, number * page_size + place, page * page_size + rival)
    }
  } by {
    unfold plan.pages[number].is_for(plan, number)
    prove table_has(plan.rivals, plan.words, number * page_size + place, page * page_size + rival)
      == are_rivals(sale, number * page_size + place, page * page_size + rival)
    prove not has_bit32(blank[place], rival)
    cases are_rivals_on(plan, number, page, blank)
  }
}

pub proof fn covers_the_item(sale: Sale, plan: Plan, number: Int, item: Int) {
  require plan.is_for(sale), 0 <= number < plan.pages.size, 0 <= item < plan.goods.size

  spec category = plan.goods[item].category
  claim every place in 0..page_size {
    has_bit32(plan.pages[number].categories.set_for(category), place)
      == covers_item(sale, number * page_size + place, item)
  }

  unfold plan.pages[number].is_for(plan, number)
}

pub proof fn has_the_rule(sale: Sale, plan: Plan, number: Int, place: Int) {
  spec position = number * page_size + place

  require plan.is_for(sale), number >= 0, 0 <= place < page_size, position < plan.rules.size

  claim plan.pages[number].has_rule(place, plan.rules[position])
  claim plan.rules[position].is_for(sale.promotions[position])
}

pub proof fn keeps_to_the_plan(sale: Sale, plan: Plan, number: Int) {
  require plan.is_for(sale), 0 <= number < plan.pages.size

  spec page = plan.pages[number]
  claim every rivals in page.rivals { rivals.page < plan.pages.size }
  claim every category: u32 {
    if plan.has_category(category) { page.categories.has_set_for(category) }
  }
}
