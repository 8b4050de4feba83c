// Deals items into numbered piles, by counting.
//
// This is how work passes between cores. Each job deals out what it has made, and then each job of
// the next stage takes one pile from all of them.

part proofs/piles

// A cache line holds about this many items, or more.
const items_per_fetch = 2

pub type Piles<Item: Plain> { pub readonly items: List<Item>, pub readonly starts: List<Size> }
  // Every item is in a pile.
  claim @starts.size > 0 and @starts[0] == 0 and @starts[@starts.size - 1] == @items.size
  claim every start in @starts { start <= @items.size }

// Each pile keeps its items in the order that they're given.
pub inline fn Piles.new(items: [Item], count: Size, pile_of: fn(Item) -> Size) -> Piles<Item> {
  require count <= 1 << 16
  claim is_permutation(result.items, items) and result.starts.size == count + 1

  var starts = List<Size>.filled(count + 1, 0), piles = List.filled(items.size, u16(0))
  for at, item in items {
    invariant piles.size == items.size
      and starts.size == count + 1
      and every done in 0..at { piles[done] < count }
    invariant every number, size in starts { size == in_pile(piles[..at], number) }

    pile = pile_of(item)
    starts[..count][pile] += 1
    spec before = piles[..at]
    piles[at] = u16(pile)
    prove piles[..at + 1] == before + [u16(pile)]
  }

  add_up(edit starts, proof_only(piles))
  dealt = deal(items, piles, edit starts)
  Piles { items: dealt, starts }
}

// Turns each pile's size into its end.
inline fn add_up(edit sizes: [Size], piles: ProofOnly<List<u16>>) {
  proved require every number, size in sizes { size == in_pile(piles, number) }
  claim every number, end in sizes { end == below_pile(piles, number + 1) }

  for pile in 1..sizes.size {
    // The piles before this one have their ends, and the rest still have their sizes.
    invariant every number, size in sizes {
      size == if number < pile { below_pile(piles, number + 1) } else { in_pile(piles, number) }
    }

    sizes[pile] += sizes[pile - 1]
  }
}

// Fills each pile from its end, which leaves `starts` at their starts.
inline fn deal<Item: Plain>(items: [Item], piles: [u16], edit starts: [Size]) -> List<Item> {
  proved require piles.size == items.size and every pile in piles { pile < starts.size }
  proved require every number, end in starts { end == below_pile(piles, number + 1) }
  claim is_permutation(result, items)
  claim every number, start in starts { start == below_pile(piles, number) }

  var dealt = copy items
  for at, item in reverse items {
    invariant every number, each in starts {
      each == below_pile(piles, number) + in_pile(piles[..at], number)
    }

    prove every done in at + 1..items.size { landing(piles, done) != landing(piles, at) } by {
      land_apart(piles, at, done)
    }

    edit start = starts[piles[at]]
    start -= 1
    dealt[start] = item
  }

  proof moved_is_permutation(items, dealt, range_list(0, items.size).map(at => landing(piles, at)))
  dealt
}

pub inline fn Piles.pile(self, number: Size) -> [Item] {
  claim identical(result, @part(number))

  @items[@starts[number]..@starts[number + 1]]
}

pub inline fn Piles.prefetch(self, number: Size) {
  for at in @starts[number]..@starts[number + 1] by items_per_fetch { @items.prefetch(at) }
}

pub fn Piles.into_items(take self) -> List<Item> { take @items }
