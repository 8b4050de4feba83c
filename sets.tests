fn key_of(set: [u64]) -> u64 {
  var key: u64 = 0
  for word in set { key = extend_key(key, word) }
  key
}

test "the combinations of promotions 56 to 63 and 88 to 95 have different keys" {
  var keys = Set<u64>()
  for choice in 0..1 << 16 {
    keys.add(key_of([u64(choice % 256) << 56, u64(choice / 256) << 24]))
  }

  expect keys.size == 1 << 16
}

// Carts that share a key are compared one by one, so a run is only quick if few do.
test "combinations have different keys, wherever the promotions that vary stand" {
  last = 3 * word_bits - 4
  for first in 0..=last {
    for second in first + 4..=last {
      var keys = Set<u64>()
      for choice in 0..256 {
        var set = [u64(0); 3]
        for bit in 0..4 {
          if ((choice >> bit) & 1) != 0 { add_to_set(edit set, first + bit) }
          if ((choice >> (4 + bit)) & 1) != 0 { add_to_set(edit set, second + bit) }
        }

        keys.add(key_of(set))
      }

      expect keys.size == 256
    }
  }
}
