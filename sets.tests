fn key_of(set: [u64]) -> u64 {
  var key: u64 = 0
  for word in set { key = extend_key(key, word) }
  key
}

test "the combinations of promotions 56 to 63 and 88 to 95 have different keys" {
  var keys = Set<u64>()
  for choice in 0..1 << 16 {
    keys.add(key_of([u64(choice % 256) << 56, u64(choice / 256) << 24]))
  }

  expect keys.size == 1 << 16
}
