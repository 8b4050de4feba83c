// Exact fractions in vector lanes, which have no integer division.

import ./rules { portion, portion_rounded_up }
import ./shares { paise_per_rupee }

// This fills two to four vectors, so the processor has other work while one waits for a result.
pub const lane_count = 32

// One number for each lane.
pub type Row = [u32; lane_count]

pub const zeros: Row = [0; lane_count]

// The most paise that a lane holds, which is a crore of rupees. It has to stay under 2^30, or
// `Fraction.of` could be out by one.
pub const lane_limit = 1_000_000_000

// Stands for part / whole, where part <= whole <= lane_limit. The ratio is that in units of 2^-31.
pub data Fraction { part: u32, whole: u32, ratio: u32 }

// The ratio is never too high, and is at most 2.1 units too low.
pub spec fn is_ratio_of(ratio: Int, part: Int, whole: Int) -> Bool {
  opaque

  shortfall = part * (1 << 31) - ratio * whole
  part <= whole and 1 <= whole <= lane_limit and 0 <= 10 * shortfall <= 21 * whole
}

// A whole of 0 gives the fraction 0, so that an idle lane needs no branch.
pub inline fn Fraction.new(part: u32, whole: u32) -> Fraction {
  claim result.part == part and result.whole == max(whole, 1)
  claim if part <= whole <= lane_limit { is_ratio_of(result.ratio, part, result.whole) }

  divisor = max(whole, 1)

  // Scaling by one less than 2^31 takes off more than the floats' rounding can add.
  ratio = F64(i32.wrap(part)) * 2_147_483_647.0 / F64(i32.wrap(divisor))
  Fraction { part, whole: divisor, ratio: u32(ratio.to_int_clamped(0, 2_147_483_647)) }
}

// Returns this fraction of an amount of at most lane_limit, rounded down.
pub inline fn Fraction.of(self, amount: u32) -> u32 {
  spec is_in_range = amount <= lane_limit and is_ratio_of(@ratio, @part, @whole)
  claim if is_in_range { result == portion(amount, @part, @whole) }

  // The guess is right or one too low. So the remainder is under twice the whole, and comes out
  // exactly even though the products wrap.
  guess = u32.wrap((u64(amount <<% 1) * u64(@ratio)) >> 32)
  remainder = amount *% @part -% guess *% @whole
  proof if is_in_range {
    guess_is_close(amount, @part, @whole, @ratio, guess)
    prove remainder == Int(amount) * @part - Int(guess) * @whole
  }

  if remainder >= @whole { guess +% 1 } else { guess }
}

// The same, but rounded up to a whole rupee, or the amount if that's less.
pub inline fn Fraction.rounded_up_of(self, amount: u32) -> u32 {
  proved require amount <= lane_limit and is_ratio_of(@ratio, @part, @whole)
  claim result == portion_rounded_up(amount, @part, @whole)

  // The remainder is under the whole, so it too comes out exactly, and nothing after it wraps.
  rounded_down = @of(amount)
  remainder = amount *% @part -% rounded_down *% @whole
  paise = plus(rounded_down, min(remainder, 1))
  proof rules.rounds_up_in_two_steps(amount, @part, @whole, paise)
  rupees = (paise +% (paise_per_rupee - 1)) / paise_per_rupee
  min(rupees * paise_per_rupee, amount)
}

// A Fraction for each lane.
pub data Fractions { part: Row, whole: Row, ratio: Row }

pub inline fn Fractions.new(part: Row, whole: Row) -> Fractions {
  proved require every lane in 0..lane_count { part[lane] <= whole[lane] <= lane_limit }
  claim result.part == part and every lane in 0..lane_count {
    result.whole[lane] == max(whole[lane], 1)
      and is_ratio_of(result.ratio[lane], part[lane], result.whole[lane])
  }

  var divisor = zeros, ratio = zeros
  for lane in 0..lane_count {
    fraction = Fraction(part[lane], whole[lane])
    (divisor[lane], ratio[lane]) = (fraction.whole, fraction.ratio)
  }

  Fractions { part, whole: divisor, ratio }
}

pub inline fn Fractions.of(self, amount: Row) -> Row {
  proved require every lane in 0..lane_count {
    amount[lane] <= lane_limit and is_ratio_of(@ratio[lane], @part[lane], @whole[lane])
  }

  claim every lane in 0..lane_count {
    result[lane] == portion(amount[lane], @part[lane], @whole[lane])
  }

  var portions = zeros
  for lane in 0..lane_count {
    fraction = Fraction { part: @part[lane], whole: @whole[lane], ratio: @ratio[lane] }
    portions[lane] = fraction.of(amount[lane])
  }

  portions
}

proof fn guess_is_close(amount: Int, part: Int, whole: Int, ratio: Int, guess: Int) {
  require 0 <= amount <= lane_limit, ratio >= 0, is_ratio_of(ratio, part, whole)
  require guess == amount * ratio / (1 << 31)
  claim 0 <= amount * part - guess * whole < 2 * whole
  claim guess <= amount

  shortfall = part * (1 << 31) - ratio * whole
  prove 0 <= amount * shortfall <= lane_limit * shortfall

  // The guess loses less than one to the ratio's shortfall, and less than one to its own rounding.
  dropped = amount * ratio - guess * (1 << 31)
  prove (amount * part - guess * whole) * (1 << 31) == amount * shortfall + dropped * whole
}

// These go without guards, so every caller has to prove that they don't wrap.
pub inline fn plus(one: u32, other: u32) -> u32 {
  proved require one + other <= lane_limit
  claim result == one + other

  one +% other
}

pub inline fn minus(amount: u32, less: u32) -> u32 {
  proved require less <= amount
  claim result == amount - less

  amount -% less
}
