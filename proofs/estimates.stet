part of estimates

// Why `length_of` switches where it does: the shift hides all but `most_missing` of what the
// product and the multiplier lose, and whatever is worked out in one digit fits there.
pub proof fn length_suits_divisor(by: Reciprocal, length: Length) {
  require length == by.length
  claim length.loss() + 1 <= length.most_missing() * (1 << by.shift)
  claim if length.is_narrow() { (length.most_missing() + 1) * by.divisor.value() < 1 << 64 }
  claim if length is :middle | :long { by.divisor.value() > 1 << 64 }
}

// Rounding the multiplier down costs `scaled` less than 1, on top of what the rough product loses.
proof fn guess_is_near(
  x: Int,
  by: Int,
  multiplier: Int,
  power: Int,
  scaled: Int,
  guess: Int,
  loss: Int,
  missing: Int,
) {
  require 0 <= x < 1 << 128, is_reciprocal(by, multiplier, power)
  require 0 <= x * multiplier - scaled * (1 << 128) < loss * (1 << 128)
  require is_floor(guess, scaled, power), loss + 1 <= missing * power
  claim is_near(guess, x, by, missing)

  range = 1 << 128

  // Every step rounds down, so the guess is never too large.
  prove x * multiplier * by <= x * power * range
  prove scaled * range * by <= x * multiplier * by
  prove guess * power * by <= scaled * by <= x * power
  prove guess * by <= x

  prove x * power * range <= x * (multiplier + 1) * by
  prove x * (multiplier + 1) * by < (scaled + loss + 1) * range * by

  // The shift shrinks all that was lost to at most `missing`, and its own rounding costs less
  // than 1.
  prove x * power < (scaled + loss + 1) * by <= (guess + missing + 1) * power * by
}

proof fn high_digits_bound_product(a: Int, b: Int, a_high: Int, b_high: Int) {
  require 0 <= a < 1 << 128, is_floor(a_high, a, 1 << 64)
  require 0 <= b < 1 << 128, is_floor(b_high, b, 1 << 64)
  claim 0 <= a * b - a_high * b_high * (1 << 128) < 2 << 192

  prove a_high * b_high * (1 << 128) <= a_high * (1 << 64) * b <= a * b
}

proof fn high_digit_is_enough(n: U128, shift: Int) {
  require 64 <= shift < 128
  claim is_floor(n.high >> (shift - 64), n.value(), 1 << shift)

  shift_of_sum(64, shift - 64)
}

proof fn quotient_fits(x: Int, by: Int, quotient: Int, rest: Int) {
  require 0 <= x < 1 << 128, is_division(x, by, quotient, rest)
  claim 0 <= quotient <= x
  claim if by > 1 << 64 { quotient < 1 << 64 }
}
