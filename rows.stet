// Exact fractions in vector lanes, which have no integer division.

// This fills two to four vectors, so the processor has other work while one waits for a result.
pub const lane_count = 32

// One number for each lane.
pub type Row = [u32; lane_count]

pub const zeros: Row = [0; lane_count]

// The most paise that a lane holds, which is a crore of rupees. It has to stay under 2^30, or
// `Fraction.of` could be out by one.
pub const lane_limit = 1_000_000_000

// Stands for part / whole, where part <= whole <= lane_limit. The ratio is that in units of 2^-31.
// It's never too high, and is at most about two units too low.
pub data Fraction { part: u32, whole: u32, ratio: u32 }

// A whole of 0 gives the fraction 0, so that an idle lane needs no branch.
pub inline fn Fraction.new(part: u32, whole: u32) -> Fraction {
  divisor = max(whole, 1)

  // Scaling by one less than 2^31 takes off more than the floats' rounding can add.
  ratio = F64(i32.wrap(part)) * 2_147_483_647.0 / F64(i32.wrap(divisor))
  Fraction { part, whole: divisor, ratio: u32(ratio.to_int_clamped(0, 2_147_483_647)) }
}

// Returns this fraction of an amount of at most lane_limit, rounded down.
pub inline fn Fraction.of(self, amount: u32) -> u32 {
  // The guess is right or one too low. So the remainder is under twice the whole, and comes out
  // exactly even though the products wrap.
  guess = u32.wrap((u64(amount <<% 1) * u64(@ratio)) >> 32)
  remainder = amount *% @part -% guess *% @whole
  if remainder >= @whole { guess +% 1 } else { guess }
}
