// Finds the cart at which each budget runs out, when they're only reported.
//
// The batches' sums show which batch that's in. The budgets that share a batch are looked for
// together, so that no cart goes through the till once for each of them.
//
// A parallel loop can only be proved to finish if none of its passes can panic. That's why the
// search, and the lanes and the till that it calls, claim that they never do.

part proofs/overruns

import parallel

import ./accounts { Account }
import ./batch { largest_batch }
import ./books { sums_of }
import ./keys { Keys }
import ./ledger { Posting }
import ./plan { Plan }
import ./pricing { savings_add_up }
import ./rows { lane_count }
import ./rules { Visit, alone, can_price, each_alone, kind_of, saved_on }
import ./sale { Cart, Sale }
import ./stops { Stops }
import ./sums { Sums }
import ./tally { Tally, batch_of }
import ./till { Till }

// The lanes price a long cart about this many times as fast as the till does. They gain little on
// one of up to `short_cart` lines.
const lane_speedup = 8
const short_cart = 8

// Each part of a divided batch has sums for every promotion, so there can't be many.
const most_parts = 32

// The first cart that takes each account's spending over its budget. Unlike `Stops`, these switch
// nothing off.
pub type Overruns { by_promotion: List<Size?>, whole_sale: Size? = none }

pub fn Overruns.cart_for(self, account: Account) -> Size? {
  match account {
    :whole_sale => @whole_sale
    :promotion(position) => @by_promotion[position]
  }
}

pub fn find_overruns(sale: Sale, plan: Plan, carts: [Cart], tally: Tally) -> Overruns {
  spec visits = each_alone(carts)
  proved require plan.is_for(sale) and tally.is_of(sale, visits)
  claim are_the_overruns(sale, visits, result)
  claim never panics
  claim terminates

  span: ProofOnly<Span> = proof_only(span_of(sale, carts, 0, carts.size))
  full = full_balances(sale)
  prove every batch in 0..tally.sums.size {
    span.part(batch, tally.keys.batch_size).carts()
      == batch_of(visits, batch, tally.keys.batch_size)
  }

  size: ProofOnly<Int> = proof_only(tally.keys.batch_size)
  found = deal_and_search(full, tally.sums, span, size, (batch, dealt) => {
    search_batch(sale, plan, carts, tally, batch, dealt)
  })

  by_account(sale, found, proof_only(visits))
}

// What's left of a budget, in paise.
data Balance { account: Account, unspent: Int }

// The first cart that a budget couldn't pay for.
data Overrun { account: Account, cart: Size }

fn full_balances(sale: Sale) -> List<Balance> {
  claim every balance in result { balance.account.limit(sale)?.units == balance.unspent }
  claim every account: Account { account.limit(sale) is none or has_balance(result, account) }

  var balances = List<Balance>()
  if sale.budget is some(budget) {
    balances.push(Balance { account: :whole_sale, unspent: budget.units })
  }

  for position, promotion in sale.promotions {
    budget = promotion.budget else continue
    balances.push(Balance { account: :promotion(position), unspent: budget.units })
  }

  balances
}

fn by_account(sale: Sale, found: [Overrun], visits: ProofOnly<List<Visit>>) -> Overruns {
  proved require every overrun in found { overrun.is_right(sale, visits) }
  proved require every account: Account {
    account.left_before(sale, visits, visits.size) >= 0 or has_overrun(found, account)
  }

  claim are_the_overruns(sale, visits, result)
  claim never panics

  var overruns = Overruns { by_promotion: List<Size?>.filled(sale.promotions.size, none) }
  for at, overrun in found {
    invariant overruns.by_promotion.size == sale.promotions.size
    invariant is_noted(found[..at], :whole_sale, overruns.whole_sale)
    invariant every position, cart in overruns.by_promotion {
      is_noted(found[..at], :promotion(position), cart)
    }

    match overrun.account {
      :whole_sale => overruns.whole_sale = overrun.cart
      :promotion(position) => overruns.by_promotion[position] = overrun.cart
    }
  }

  overruns
}

// Searches the parts side by side. `search` gets a part's number, and the balances that run out
// there.
//
// It's proved as part of each caller. A claim or a step here would have to hold whatever `search`
// had captured.
inline fn deal_and_search(
  balances: [Balance],
  parts: [Sums],
  span: ProofOnly<Span>,
  size: ProofOnly<Int>,
  search: pure fn(Size, [Balance]) -> List<Overrun>,
) -> List<Overrun> {
  dealt = deal(balances, parts, span, size)
  found = parallel.filled_by(dealt.size, number => search(number, dealt[number]))
  joined(found, proof_only(balances), proof_only(dealt), span, size)
}

// The parts' overruns, put together, are those of the whole span.
fn joined(
  found: [List<Overrun>],
  balances: ProofOnly<List<Balance>>,
  dealt: ProofOnly<List<List<Balance>>>,
  span: ProofOnly<Span>,
  size: ProofOnly<Int>,
) -> List<Overrun> {
  proved require span.deals(balances, dealt, size) and found.size == dealt.size
  proved require every number, hand in dealt {
    settles(span.sale, span.visits, found[number], hand)
  }

  claim every overrun in result { overrun.is_right(span.sale, span.visits) }
  claim every balance in balances {
    if span.overspends(balance.account) { has_overrun(result, balance.account) }
  }

  claim never panics

  found.flatten()
}

// Spends the balances on the parts in order. For each part, it returns those that run out there, as
// they were at its start.
fn deal(
  balances: [Balance],
  parts: [Sums],
  span: ProofOnly<Span>,
  size: ProofOnly<Int>,
) -> List<List<Balance>> {
  proved require span.has_parts(parts, size)
  proved require every balance in balances { balance.is_at(span, span.start) }
  claim result.size == parts.size and span.deals(balances, result, size)
  claim never panics
  claim terminates

  var dealt = List.filled(parts.size, List<Balance>())
  for at, balance in balances {
    invariant dealt.size == parts.size and span.deals(balances[..at], dealt, size)

    (number, left) = balance.spend_on(parts, span, size) else continue
    spec before = dealt
    dealt[number].push(left)
    prove has_balance(dealt[number], balance.account)
    prove every other, hand in before {
      every each in hand { has_balance(dealt[other], each.account) }
    }
  }

  dealt
}

// Returns the first part that it can't pay for, and what's left by then.
fn Balance.spend_on(
  self,
  parts: [Sums],
  span: ProofOnly<Span>,
  size: ProofOnly<Int>,
) -> (Size, Balance)? {
  proved require span.has_parts(parts, size) and @is_at(span, span.start)
  claim if result is some((number, left)) {
    number < parts.size and left.account == @account and span.part(number, size).exhausts([left])
  } else {
    not span.overspends(@account)
  }

  claim never panics

  var unspent = @unspent
  for number, sums in parts {
    invariant 0
      <= unspent
      == @account.left_before(span.sale, span.visits, span.part_start(number, size))

    proof span.part(number, size).is_charged_to(@account)
    prove sums.are_of(span.sale, span.part(number, size).carts()) and @account.is_in(span.sale)
    spent = @account.usage(sums).spent
    if spent > unspent { return (number, Balance { account: @account, unspent }) }
    unspent -= Int(spent)
  }

  none
}

// Finds the carts for balances that all run out in this batch.
fn search_batch(
  sale: Sale,
  plan: Plan,
  carts: [Cart],
  tally: Tally,
  batch: Size,
  balances: [Balance],
) -> List<Overrun> {
  spec span = span_of(sale, carts, 0, carts.size).part(batch, tally.keys.batch_size)
  proved require plan.is_for(sale) and tally.is_of(sale, span.visits)
  proved require batch < tally.sums.size and span.exhausts(balances)
  claim settles(sale, span.visits, result, balances)
  claim never panics
  claim terminates

  if balances.is_empty() { return [] }

  (start, postings) = (batch * tally.keys.batch_size, postings_of(sale, carts, tally, batch))
  if is_worth_dividing(postings, tally.sums[batch], balances) {
    search_parts(sale, plan, carts, tally.keys, start, postings, balances)
  } else {
    search_at_till(sale, plan, carts, tally.keys, start, postings, balances)
  }
}

// Returns what each of a batch's carts got, in order.
fn postings_of(sale: Sale, carts: [Cart], tally: Tally, batch: Size) -> List<Posting> {
  spec start = batch * tally.keys.batch_size
  proved require tally.is_of(sale, each_alone(carts)) and batch < tally.sums.size
  claim 0 < result.size == min(tally.keys.batch_size, carts.size - start)
  claim span_of(sale, carts, start, result.size).has_postings(result, tally.keys)
  claim never panics
  claim terminates

  proof tally.has_each_cart(sale, each_alone(carts), batch)
  sheet = tally.spent[batch]
  entries = sheet.in_order(carts.chunk_up_to(batch, tally.keys.batch_size).size)
  entries.map(entry => sheet.read(entry))
}

// The lanes have to price the whole batch to divide it, which only pays if the till would otherwise
// get many long carts.
fn is_worth_dividing(postings: [Posting], sums: Sums, balances: [Balance]) -> Bool {
  proved require every balance in balances {
    if balance.account is :promotion(position) { position < sums.by_promotion.size }
  }

  claim never panics

  is_any_popular = balances.any(balance => {
    balance.account is :promotion(position)
      and sums.by_promotion[position].carts > postings.size / lane_speedup
  })

  is_any_popular and postings.sum(posting => i128(posting.lines)) > short_cart * postings.size
}

// Adds up small parts of a batch in the lanes, and then searches them side by side.
fn search_parts(
  sale: Sale,
  plan: Plan,
  carts: [Cart],
  keys: Keys,
  start: Size,
  postings: [Posting],
  balances: [Balance],
) -> List<Overrun> {
  spec span = span_of(sale, carts, start, postings.size)
  proved require plan.is_for(sale) and span.has_postings(postings, keys) and span.exhausts(balances)
  proved require 0 < postings.size <= largest_batch and span.end <= carts.size
  claim settles(sale, span.visits, result, balances)
  claim never panics
  claim terminates

  size = postings.size.ceil_div(most_parts).round_up(lane_count)
  no_stops = Stops {}
  parts = parallel.filled_by(postings.size.ceil_div(size), number => {
    first = start + number * size
    end = min(first + size, start + postings.size)
    prove every at in first..end { can_price(sale, alone(carts[at])) } by {
      prove postings[at - start].cart == at
    }

    proof no_stops.may_be_none(carts[first..end], first)
    sums_of(sale, plan, carts, first, end, no_stops) else panic("the run priced these carts")
  })

  prove every number in 0..parts.size {
    span.part(number, size)
      == span_of(sale, carts, start + number * size, min(size, postings.size - number * size))
  }

  deal_and_search(balances, parts, proof_only(span), proof_only(size), (number, dealt) => {
    part = postings.chunk_up_to(number, size)
    search_at_till(sale, plan, carts, keys, start + number * size, part, dealt)
  })
}

// Spends the balances on one cart at a time, from the one at `start`, until they've all run out.
fn search_at_till(
  sale: Sale,
  plan: Plan,
  carts: [Cart],
  keys: Keys,
  start: Size,
  postings: [Posting],
  balances: [Balance],
) -> List<Overrun> {
  spec span = span_of(sale, carts, start, postings.size)
  proved require plan.is_for(sale) and span.has_postings(postings, keys) and span.exhausts(balances)
  claim settles(sale, span.visits, result, balances)
  claim never panics
  claim terminates

  // More budgets don't mean more pricing.
  claim Till.price.calls.size <= postings.size

  var till = Till(plan), open = copy balances, found = List<Overrun>()
  for place, posting in postings {
    invariant till.fits(plan) and Till.price.calls.size <= place
    invariant every balance in open {
      balance.is_at(span, start + place) and span.overspends(balance.account)
    }

    invariant every overrun in found { overrun.is_right(sale, span.visits) }
    invariant every balance in balances {
      has_balance(open, balance.account) or has_overrun(found, balance.account)
    }

    if open.is_empty() { break }

    cart = start + place
    prove every balance in open {
      balance.account.left_before(sale, span.visits, cart + 1)
        == balance.unspent - balance.account.charge(sale, alone(carts[cart]))
    } by {
      span_of(sale, carts, cart, 1).is_charged_to(balance.account)
    }

    charge_all(sale, plan, carts[cart], posting, keys, edit till, edit open)
    close_overspent(edit open, edit found, cart)
  }

  found
}

// The run only kept what each cart got in all, so one that got any of these promotions is priced
// again.
inline fn charge_all(
  sale: Sale,
  plan: Plan,
  cart: Cart,
  posting: Posting,
  keys: Keys,
  edit till: Till,
  edit balances: [Balance],
) {
  spec visit = alone(cart)
  proved require plan.is_for(sale) and till.fits(plan) and is_posting_of(sale, visit, posting, keys)
  proved require every balance in balances { balance.account.is_in(sale) and balance.unspent >= 0 }
  claim till.fits(plan) and every at, before in old balances {
    balances[at].account == before.account
      and balances[at].unspent == before.unspent - before.account.charge(sale, visit)
  }

  claim never panics

  got_any = balances.any(balance => {
    balance.account is :promotion(position) and keys.has(posting.key, posting.cart, position)
  })

  if got_any {
    till.price(sale, plan, cart) catch _ { panic("the run priced this cart") }
  }

  proof rules.applied_are_the_givers(sale, visit, sale.promotions.size)
  proof rules.amounts_fit(sale, visit)
  for edit balance in balances {
    proof if balance.account is :promotion(position) {
      rules.gift_is_in_bounds(sale, visit, position)
      if got_any {
        savings_add_up(sale, visit, sale.promotions.size, till.savings, position)
      }
    }

    charge = match balance.account {
      :whole_sale => posting.paise
      :promotion(position) => if got_any { till.given_by(position) } else { 0 }
    }

    prove charge == balance.account.charge(sale, visit)
    balance.unspent -= charge
  }
}

inline fn close_overspent(edit open: List<Balance>, edit found: List<Overrun>, cart: Size) {
  claim every balance in open { balance.unspent >= 0 and (old open).has(balance) }
  claim every balance in old open { open.has(balance) or has_overrun(found, balance.account) }
  claim (old found).is_prefix_of(found) and every overrun in found {
    (old found).has(overrun)
      or (overrun.cart == cart
        and any balance in old open { balance.account == overrun.account and balance.unspent < 0 })
  }

  for balance in open {
    if balance.unspent < 0 { found.push(Overrun { account: balance.account, cart }) }
  }

  open.retain(balance => balance.unspent >= 0)
}

// The claims above are written in terms of these definitions.

spec fn are_the_overruns(sale: Sale, carts: [Visit], overruns: Overruns) -> Bool {
  Account.whole_sale.runs_out_at(sale, carts, overruns.whole_sale)
    and overruns.by_promotion.size == sale.promotions.size
    and every position, cart in overruns.by_promotion {
      Account.promotion(position).runs_out_at(sale, carts, cart)
    }
}
