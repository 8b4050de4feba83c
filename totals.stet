// Works out what each cart pays.

import parallel

import ./batch {
  BadCart, Outcome, batch_size_for, block_count, largest_batch, price_alone, price_together,
  read_batch,
}
import ./block { Block }
import ./enforcement { are_the_stops, find_stops }
import ./plan { Plan }
import ./rows { lane_count }
import ./rules { Visit, alone, can_price, each_alone, total_of }
import ./sale { Amount, Cart, Sale }
import ./stops { Stops }
import ./till { Till }

pub fn totals_of(sale: Sale, carts: [Cart]) -> List<Amount> fails BadCart {
  claim succeeds == every cart in carts { can_price(sale, alone(cart)) }
  claim if succeeds {
    any stops: Stops {
      are_the_stops(sale, carts, stops) and are_totals_of(sale, stops.visits(carts, 0), result)
    }
  }

  claim if succeeds and not sale.enforces_budgets { are_totals_of(sale, each_alone(carts), result) }
  claim if fails bad { bad.is_first_in(sale, carts, 0) }

  plan = Plan(sale)
  stops = find_stops(sale, plan, carts)
  proof stops.may_be_none(carts, 0)
  totals_with(sale, plan, carts, stops)
}

fn totals_with(sale: Sale, plan: Plan, carts: [Cart], stops: Stops) -> List<Amount> fails BadCart {
  spec visits = stops.visits(carts, 0)
  proved require plan.is_for(sale) and stops.fit(sale)
  claim succeeds == every cart in carts { can_price(sale, alone(cart)) }
  claim if succeeds { are_totals_of(sale, visits, result) }
  claim if fails bad { bad.is_first_in(sale, carts, 0) }

  size = batch_size_for(carts.size)
  batches = parallel.filled_by(carts.size.ceil_div(size), number => {
    total_batch(sale, plan, carts.chunk_up_to(number, size), number * size, stops)
  })

  proof stops.leave_prices_alone(sale, carts, 0)
  var paid = List<Amount>()
  paid.reserve_exact(carts.size)
  for number, outcome in batches {
    invariant are_totals_of(sale, visits[..min(number * size, carts.size)], paid)

    match outcome {
      :priced(totals) => paid.extend(totals)
      :refused(bad) => fail bad
    }
  }

  paid
}

// `start` is the batch's position in the caller's list.
fn total_batch(
  sale: Sale,
  plan: Plan,
  carts: [Cart],
  start: Size,
  stops: Stops,
) -> Outcome<List<Amount>> {
  spec visits = stops.visits(carts, start)
  proved require plan.is_for(sale) and stops.fit(sale) and carts.size <= largest_batch
  proved require start + carts.size <= Size.largest()
  claim is_outcome_of(sale, carts, visits, start, result)
  claim terminates

  batch = read_batch(sale, plan, carts, start, stops)
  proof stops.leave_prices_alone(sale, carts, start)
  proof batch.has_every_place(sale, plan, visits)
  var paid = List<Amount>.filled(carts.size, 0), block = Block(sale, plan)
  for number in 0..block_count(batch) {
    price_together(edit block, sale, plan, proof_only(visits), batch, number)
    for lane in 0..block.size {
      invariant every at, basket in batch.baskets {
        at >= number * lane_count + lane or is_paid(sale, visits, paid, basket.place)
      }

      paid[block.places[lane]] = Amount.units(block.total[lane])
    }
  }

  var till = Till(plan)
  for at, place in batch.left_out {
    invariant till.fits(plan)
      and every basket in batch.baskets { is_paid(sale, visits, paid, basket.place) }
    invariant every done in 0..at { is_paid(sale, visits, paid, batch.left_out[done]) }

    price_alone(edit till, sale, plan, carts, batch, start, place, proof_only(visits)) catch bad {
      return :refused(bad)
    }

    paid[place] = Amount.units(till.total())
  }

  :priced(paid)
}

spec fn is_outcome_of(
  sale: Sale,
  carts: [Cart],
  visits: [Visit],
  start: Int,
  outcome: Outcome<List<Amount>>,
) -> Bool {
  match outcome {
    :priced(paid) => are_totals_of(sale, visits, paid)
    :refused(bad) => bad.is_first_in(sale, carts, start)
  }
}

pub spec fn are_totals_of(sale: Sale, carts: [Visit], paid: [Amount]) -> Bool {
  paid.size == carts.size and every at, cart in carts {
    can_price(sale, cart) and paid[at].units == total_of(sale, cart)
  }
}

spec fn is_paid(sale: Sale, carts: [Visit], paid: [Amount], place: Int) -> Bool {
  0 <= place < min(carts.size, paid.size)
    and can_price(sale, carts[place])
    and paid[place].units == total_of(sale, carts[place])
}
