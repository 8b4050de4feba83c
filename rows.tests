import random

fn is_exact(amount: Int, part: Int, whole: Int) -> Bool {
  fraction = Fraction(u32(part), u32(whole))
  rupees = (amount * part).ceil_div(100 * whole)
  fraction.of(u32(amount)) == amount * part / whole
    and fraction.rounded_up_of(u32(amount)) == min(100 * rupees, amount)
}

const edges = [1, 2, 3, 9_999, 10_000, 1 << 29, lane_limit / 3, lane_limit - 1, lane_limit]

test "fractions are exact at the ends of their range" {
  for whole in edges {
    for part in [0, 1, whole / 3, whole / 2, whole - 1, whole] {
      expect is_exact(0, part, whole) and edges.all(amount => is_exact(amount, part, whole))
    }
  }
}

test "fractions of large amounts are exact" (seed: u32) {
  var rng = random.new(seed)
  for _ in 0..200 {
    whole = 1 + rng.below(lane_limit >> rng.below(29))
    part = rng.below(whole + 1)
    expect is_exact(lane_limit - rng.below(1000), part, whole)

    // An answer that has no remainder is the likeliest to come out too low.
    expect is_exact(lane_limit / whole * whole, part, whole)
  }
}

expect Fraction(0, 0).of(lane_limit) == 0
