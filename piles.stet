// Deals items into numbered piles, by counting.
//
// This is how work passes between cores. Each job deals out what it has made, and then each job of
// the next stage takes one pile from all of them.

// A cache line holds about this many items, or more.
const items_per_fetch = 2

pub type Piles<Item: Plain> { pub readonly items: List<Item>, pub readonly starts: List<Size> }

// Each pile keeps its items in the order that they're given.
pub inline fn Piles.new(items: [Item], count: Size, pile_of: fn(Item) -> Size) -> Piles<Item> {
  require count <= 1 << 16

  var starts = List<Size>.filled(count + 1, 0)
  piles = items.map(item => {
    pile = pile_of(item)
    starts[pile] += 1
    u16(pile)
  })

  for pile in 1..starts.size { starts[pile] += starts[pile - 1] }

  var dealt = copy items
  for at, item in reverse items {
    edit start = starts[piles[at]]
    start -= 1
    dealt[start] = item
  }

  Piles { items: dealt, starts }
}

pub inline fn Piles.pile(self, number: Size) -> [Item] {
  @items[@starts[number]..@starts[number + 1]]
}

pub inline fn Piles.prefetch(self, number: Size) {
  for at in @starts[number]..@starts[number + 1] by items_per_fetch { @items.prefetch(at) }
}

pub fn Piles.into_items(take self) -> List<Item> { take @items }
