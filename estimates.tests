import random
import ./wide

fn random_digit(edit rng: random.Rng) -> u64 {
  (u64(rng.below(1 << 32)) << 32) | u64(rng.below(1 << 32))
}

fn divide_roughly(x: U128, by: Reciprocal) -> (U128, U128) {
  by.divide(by.length, x, by.length.scale(x, by.multiplier))
}

// A guess only falls as short as it can at a multiple, and then only for a rare one.
fn try_multiples(divisor: U128, count: Size) {
  shift = divisor.bit_width() - 1
  by = Reciprocal.new(divisor, shift, wide.fraction(u128.wrap(1).shl(shift), divisor))
  var rng = random.new(1)
  for _ in 0..count {
    x = U128 { high: random_digit(edit rng), low: random_digit(edit rng) }
    (quotient, rest) = x.divmod(divisor) else panic("a zero divisor")
    expect divide_roughly(x, by) == (quotient, rest)
    expect divide_roughly(x.wrapping_sub(rest), by) == (quotient, u128.zero)
  }
}

test "multiples of the smallest divisors, whose shifts hide the least" {
  for n in 3..32 {
    if not u128.wrap(n).is_power_of_two() { try_multiples(u128.wrap(n), 2_000) }
  }
}

test "multiples of the least and the greatest divisor of each length" {
  for shift in 1..128 {
    try_multiples(u128.wrap(1).shl(shift).bit_or(u128.wrap(1)), 200)
    try_multiples(u128.max_value.shr(127 - shift), 200)
  }
}
