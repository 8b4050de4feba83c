test "each pile has its own items, in order" (items: List<u8>) {
  piles = Piles<u8>.new(items, 5, item => item % 5)
  for number in 0..5 {
    expect piles.pile(number) == items.filter(item => item % 5 == number)
  }
}
