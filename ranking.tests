import random

test "groups come out as a sort would leave them, with ties and vast amounts" (seed: u32) {
  var rng = random.new(seed), groups = List<Group<()>>()
  for at in 0..60 {
    most = [1, 40, 1 << 20, 1 << 54, Int.max_value()][rng.below(5)]
    paise = most - rng.below(if rng.chance(0.5) { 2 } else { 1 + most / 8 })
    groups.push(Group { key: u64(at), paise, carts: 1, first: 1000 * at, note: () })
  }

  rng.shuffle(edit groups)
  pile_count = 1 + rng.below(3)
  ranking =
    Ranking<()>.new(groups.chunks(groups.size / pile_count).map(pile => in_bands(pile, pile_count)))
  expect ranking.list() == groups.sorted_by(group => (-group.paise, group.first))
}
