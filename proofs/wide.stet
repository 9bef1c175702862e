part of wide

// std's claims about a U128's shifts are written with `pow2`.
pub proof fn pow2_is_power(count: Int) {
  require 0 <= count < 128
  claim u128.pow2(count) == 1 << count
}

pub proof fn mask_keeps_low_bits(x: U128, mask: U128, count: Int) {
  require 0 <= count < 128
  claim if mask.value() == (1 << count) - 1 { x.bit_and(mask).value() == x.value() % (1 << count) }

  if mask.value() != (1 << count) - 1 { return }
  if count < 64 {
    prove mask.high == 0 and mask.low == (1 << count) - 1
  } else {
    shift_of_sum(64, count - 64)
    prove mask.low == (1 << 64) - 1 and mask.high == (1 << (count - 64)) - 1
  }
}

pub proof fn top_bit_bounds(x: U128) {
  require x.value() > 0
  claim 1 <= x.bit_width() <= 128
  claim 1 << (x.bit_width() - 1) <= x.value() < 2 * (1 << (x.bit_width() - 1))

  if x.high > 0 {
    top = x.high.bit_width() - 1
    shift_of_sum(64, top)
  }
}

pub proof fn lowest_bit_is_set(x: U128) {
  require x.value() > 0
  claim 0 <= x.trailing_zeros() < 128
  claim x.value() % (2 * (1 << x.trailing_zeros())) == 1 << x.trailing_zeros()

  if x.low > 0 {
    count = x.low.trailing_zeros()
    prove count < 64 and x.low % (2 * (1 << count)) == 1 << count
    low_digit_decides(x.high, x.low, count + 1)
  } else {
    count = x.high.trailing_zeros()
    prove count < 64 and x.high % (2 * (1 << count)) == 1 << count
    shift_of_sum(64, count)
  }
}

proof fn low_digit_decides(high: Int, low: Int, count: Int) {
  require high >= 0, low >= 0, 0 <= count <= 64
  claim (high * (1 << 64) + low) % (1 << count) == low % (1 << count)

  shift_of_sum(64 - count, count)
}

proof fn normalizing_is_exact(numerator: U128, denominator: U128) {
  require numerator < denominator

  spec count = denominator.leading_zeros()
  claim 0 <= count < 128
  claim numerator.shl(count).value() == numerator.value() * (1 << count)
  claim denominator.shl(count).value() == denominator.value() * (1 << count)
  claim numerator.shl(count) < denominator.shl(count) and denominator.shl(count).high > 0

  top_bit_bounds(denominator)
  pow2_is_power(count)
  scales_to_top(denominator.value(), 1 << (127 - count), 1 << count, 1 << 127)
  prove 0 <= numerator.value() * (1 << count) < denominator.value() * (1 << count)
}

proof fn common_factor_cancels(n: Int, by: Int, q: Int, factor: Int) {
  require factor > 0, 0 <= n * factor * (1 << 128) - q * (by * factor) < by * factor
  claim 0 <= n * (1 << 128) - q * by < by
}

proof fn scales_to_top(n: Int, top: Int, factor: Int, scaled_top: Int) {
  require factor > 0, top <= n < 2 * top, top * factor == scaled_top
  claim scaled_top <= n * factor < 2 * scaled_top
}

pub proof fn sign_keeps_low_bits(x: i128, count: Int) {
  require 0 <= count < 128

  spec by = 1 << count
  claim 1 <= by <= 1 << 127
  claim u128.wrap(x).value() % by == if x % by < 0 { x % by + by } else { x % by }

  shift_of_sum(128 - count, count)
}
