import random

test "it numbers sets as a Map orders its keys" (seed: u32) {
  words = Int(seed % 4)
  var rng = random.new(seed), numbering = Numbering(words), model = Map<List<u64>, Bool>()
  for _ in 0..200 {
    var set = List<u64>()
    for _ in 0..words { set.push(u64(1) << (8 * rng.below(8))) }
    number = numbering.number_of(set)
    expect number == model.position_or_insert(set, true) and numbering.set(number) == set
  }

  expect numbering.size == model.size
}
