// Works out what each cart pays.

import ./batch { BadCart, batch_size_for, price_alone, price_together, read_batch }
import ./block { Block }
import ./plan { Plan }
import ./rows { lane_count }
import ./sale { Amount, Cart, Sale }
import ./till { Till }

pub fn totals_of(sale: Sale, carts: [Cart]) -> List<Amount> fails BadCart {
  plan = Plan(sale)
  var paid = List<Amount>.filled(carts.size, 0)
  paid.parallel_chunks(batch_size_for(carts.size), (start, edit part) => {
    total_batch(sale, plan, carts[start..start + part.size], start, edit part)
  })

  paid
}

// `start` is the batch's position in the caller's list.
fn total_batch(sale: Sale, plan: Plan, carts: [Cart], start: Size, edit paid: [Amount])
    fails BadCart {
  proved require plan.is_for(sale)

  batch = read_batch(sale, plan, carts)
  var block = Block(sale, plan)
  for baskets in batch.baskets.chunks(lane_count) {
    invariant block.fits(sale, plan)

    price_together(edit block, sale, plan, carts, batch, baskets)
    for lane in 0..block.size { paid[block.places[lane]] = Amount.units(block.total[lane]) }
  }

  var till = Till(plan)
  for place in batch.left_out {
    price_alone(edit till, sale, plan, carts[place], start + place)
    paid[place] = Amount.units(till.total())
  }
}
