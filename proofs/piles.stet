// Why dealing loses no item. `piles` has the number of each item's pile.

part of piles

spec fn in_pile(piles: [u16], number: Int) -> Int { piles.count(pile => pile == number) }

spec fn below_pile(piles: [u16], number: Int) -> Int { piles.count(pile => pile < number) }

// Where an item ends up.
spec fn landing(piles: [u16], at: Int) -> Int {
  opaque

  pile = piles.get(at) else return 0
  below_pile(piles, pile) + in_pile(piles[..at], pile)
}

proof fn piles_are_apart(piles: [u16], lower: Int, higher: Int) {
  claim if lower < higher {
    below_pile(piles, lower) + in_pile(piles, lower) <= below_pile(piles, higher)
  }
}

proof fn counts_itself(piles: [u16], at: Int, end: Int) {
  require 0 <= at < end <= piles.size
  claim in_pile(piles[..at], piles[at]) < in_pile(piles[..end], piles[at])
}

proof fn land_apart(piles: [u16], earlier: Int, later: Int) {
  require 0 <= earlier < later < piles.size
  claim landing(piles, earlier) != landing(piles, later)

  counts_itself(piles, earlier, later)
  piles_are_apart(piles, piles[earlier], piles[later])
  piles_are_apart(piles, piles[later], piles[earlier])
}

proof fn moved_is_permutation<T: Exact>(items: [T], moved: [T], places: [Int]) {
  require moved.size == items.size, places.size == items.size
  require every at, place in places {
    0 <= place < moved.size and identical(moved[place], items[at])
  }

  require every later in 0..places.size {
    every earlier in 0..later { places[earlier] != places[later] }
  }

  decreases items.size
  claim is_permutation(moved, items)

  if items.size > 0 {
    last = items.size - 1
    gap = places[last]
    moved_is_permutation(
      items[..last],
      moved.without(gap),
      places[..last].map(place => if place > gap { place - 1 } else { place }),
    )
  }
}

pub spec fn Piles.part(self, number: Int) -> [Item] {
  start = @starts.get(number) else return []
  end = @starts.get(number + 1) else return []
  if start <= end <= @items.size { @items[start..end] } else { [] }
}
