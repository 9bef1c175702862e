// The 256-bit products and quotients that a 128-bit reciprocal needs, worked in 64-bit digits.

import u128 { U128, mul_wide }

part proofs/wide

// The high 128 bits of `a * b + addend`.
pub inline fn mul_add_high(a: U128, b: U128, addend: U128) -> U128 {
  claim result.value() == (a.value() * b.value() + addend.value()) / (1 << 128)

  lowest = mul_add(a.low, b.low, addend.low, 0)
  first_middle = mul_add(a.low, b.high, lowest.high, addend.high)
  second_middle = mul_add(a.high, b.low, first_middle.low, 0)
  mul_add(a.high, b.high, first_middle.high, second_middle.high)
}

// `a * b + c + d`, which is at most 2^128 - 1.
inline fn mul_add(a: u64, b: u64, c: u64, d: u64) -> U128 {
  claim result.value() == a * b + c + d

  mul_wide(a, b).wrapping_add(U128 { low: c }).wrapping_add(U128 { low: d })
}

// The first 128 binary places of `numerator / denominator`, by long division.
pub fn fraction(numerator: U128, denominator: U128) -> U128 {
  require numerator < denominator
  claim 0
    <= numerator.value() * (1 << 128) - result.value() * denominator.value()
    < denominator.value()

  if denominator.high == 0 {
    (upper, left) = numerator.low.div_wide(0, denominator.low)
    return U128 { high: upper, low: left.div_wide(0, denominator.low).0 }
  }

  // Once the denominator's top bit is set, the guess at each digit is at most 2 too large.
  spare_bits = denominator.leading_zeros()
  by = denominator.shl(spare_bits)
  scaled = numerator.shl(spare_bits)
  proof normalizing_is_exact(numerator, denominator)
  (high, rest) = next_digit(scaled, by)
  (low, _) = next_digit(rest, by)
  spec digits = high * (1 << 64) + low
  proof common_factor_cancels(numerator.value(), denominator.value(), digits, 1 << spare_bits)
  U128 { high, low }
}

// Divides `rest * 2^64` by `by`, and returns the quotient and the remainder.
fn next_digit(rest: U128, by: U128) -> (u64, U128) {
  require rest < by, by.high > 0
  claim result.0 * by.value() + result.1.value() == rest.value() * (1 << 64) and result.1 < by

  // The guess comes from the divisor's high digit, and is lowered until the low one fits too.
  var digit = if rest.high < by.high {
    rest.high.div_wide(rest.low, by.high).0
  } else {
    u64.max_value()
  }

  loop {
    invariant digit * by.high <= rest.value()
    invariant rest.value() * (1 << 64) < (digit + 1) * by.value()
    decreases digit

    left = rest.wrapping_sub(mul_wide(digit, by.high))
    brought_down = U128 { high: left.low }
    needed = mul_wide(digit, by.low)
    if left.high > 0 or needed <= brought_down { return (digit, brought_down.wrapping_sub(needed)) }
    digit -= 1
  }
}
