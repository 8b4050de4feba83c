// Takes fractions of amounts in paise, and shares a discount among a cart's lines.

import ./rules { portion, portion_rounded_up }

pub type Paise = Int where it >= 0

pub const paise_per_rupee = 100

// Returns amount * part / whole, rounded down.
pub fn fraction_of(amount: Paise, part: Int, whole: Int) -> Paise {
  require 0 <= part <= whole, whole > 0
  claim result * whole <= amount * part < (result + 1) * whole
  claim result <= amount and result == portion(amount, part, whole)

  amount.mul_div(part, whole, :floor) else never
}

// Returns amount * part / whole, rounded up to a whole rupee, or the amount if that's less.
pub fn rounded_up_fraction_of(amount: Paise, part: Int, whole: Int) -> Paise {
  require 0 <= part <= whole, whole > 0
  claim result <= amount and result == portion_rounded_up(amount, part, whole)

  paise = amount.mul_div(part, whole, :ceiling) else never
  proof rules.rounds_up_in_two_steps(amount, part, whole, paise)

  // The next rupee may not fit in an Int, so the extra paise are limited before they're added.
  paise + min((-paise).floor_mod(paise_per_rupee), amount - paise)
}

// Shares a discount among lines, in proportion to their amounts. It rounds the running total of
// the shares, and not each share, so no paisa is lost and each is within a paisa of exact.
pub fn share_out(discount: Paise, amounts: [Paise]) -> List<Paise> {
  proved require 0 < discount <= amounts.sum() <= Int.max_value()
  claim result.size == amounts.size and result.sum() == discount
  claim every at, share in result { share <= amounts[at] }
  claim every at, share in result {
    is_within_a_paisa(share, amounts[at] * discount, amounts.sum())
  }

  claim every at, share in result { share == share_of(discount, amounts, at) }

  whole = amounts.sum()
  var shares = List<Paise>(), so_far = 0, given = 0
  for at, amount in amounts {
    invariant shares.size == at and so_far == amounts[..at].sum() and given == shares.sum()
    invariant given * whole <= so_far * discount < (given + 1) * whole
    invariant every line, share in shares { share <= amounts[line] }
    invariant every line, share in shares {
      is_within_a_paisa(share, amounts[line] * discount, whole)
    }

    invariant given == portion(so_far, discount, whole)
    invariant every line, share in shares { share == share_of(discount, amounts, line) }

    so_far += amount
    due = fraction_of(so_far, discount, whole)
    shares.push(due - given)
    given = due
  }

  shares
}

spec fn is_within_a_paisa(share: Int, numerator: Int, denominator: Int) -> Bool {
  (share - 1) * denominator < numerator < (share + 1) * denominator
}

spec fn share_of(discount: Int, amounts: [Paise], at: Int) -> Int {
  require 0 <= at < amounts.size

  portion(amounts[..at + 1].sum(), discount, amounts.sum())
    - portion(amounts[..at].sum(), discount, amounts.sum())
}
