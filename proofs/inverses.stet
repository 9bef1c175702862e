part of divisor

proof fn odd_part_is_left(value: Int, power: Int, odd: Int) {
  require value > 0, power > 0, value % (2 * power) == power, is_floor(odd, value, power)
  claim odd * power == value and odd > 0 and odd % 2 == 1
}

proof fn odd_never_divides(times: Int, odd: Int, exponent: Int) {
  require odd > 0, odd % 2 == 1, exponent >= 0
  decreases exponent
  claim if odd > 1 { times * odd != 1 << exponent }

  if exponent == 0 or times <= 0 { return }
  if times % 2 == 0 { odd_never_divides(times / 2, odd, exponent - 1) }
}

proof fn odd_squares(odd: Int) {
  require odd > 0, odd % 2 == 1
  claim (1 - odd * odd) % 8 == 0
}

// The new error is the square of the old one, give or take what has wrapped.
proof fn newton_step(odd: Int, inverse: Int, error: Int, better: Int, right_bits: Int, bits: Int) {
  require 0 < right_bits < bits

  spec exact_error = 1 - odd * inverse

  require exact_error % (1 << right_bits) == 0
  require (exact_error - error) % (1 << bits) == 0
  require (inverse + inverse * error - better) % (1 << bits) == 0

  claim (1 - odd * better) % (1 << min(2 * right_bits, bits)) == 0

  range = 1 << bits
  right = 1 << right_bits
  units = exact_error / right
  first = (exact_error - error) / range
  second = (inverse + inverse * error - better) / range
  wraps = odd * inverse * first + odd * second

  // This identity is why each step doubles the bits that are right.
  prove 1 - odd * better == exact_error * exact_error + wraps * range
  shift_of_sum(right_bits, right_bits)
  sum_of_multiples(1 - odd * better, units * units, 2 * right_bits, wraps, bits)
}

proof fn sum_of_multiples(n: Int, a: Int, a_bits: Int, b: Int, b_bits: Int) {
  require a_bits >= 0, b_bits >= 0, n == a * (1 << a_bits) + b * (1 << b_bits)
  claim n % (1 << min(a_bits, b_bits)) == 0
}

// `image` is x times the inverse, wrapped.
proof fn inverse_finds_multiples(
  x: Int,
  odd: Int,
  inverse: Int,
  limit: Int,
  image: Int,
  range: Int,
) {
  require 0 <= x < range, 0 <= image < range, odd > 0, odd * inverse % range == 1
  require is_floor(limit, range - 1, odd), (x * inverse - image) % range == 0
  claim (image <= limit) == (x % odd == 0)

  turns = odd * inverse / range
  wraps = (x * inverse - image) / range
  if image <= limit {
    close_and_congruent(image * odd, x, x * turns - wraps * odd, range)
  }

  if x % odd == 0 {
    q = x / odd
    prove image - q == (q * turns - wraps) * range
  }
}

proof fn close_and_congruent(a: Int, b: Int, times: Int, range: Int) {
  require 0 <= a < range, 0 <= b < range, a - b == times * range
  claim a == b
}

// The inverse shows that the odd part has no factor in common with a power of two.
proof fn both_factors_divide(x: Int, odd: Int, inverse: Int, twos: Int, bits: Int) {
  require odd > 0, 0 <= twos < bits, odd * inverse % (1 << bits) == 1

  spec power = 1 << twos
  claim odd * power > 0 and (x % (odd * power) == 0) == (x % power == 0 and x % odd == 0)

  if x % power == 0 and x % odd == 0 {
    shift_of_sum(bits - twos, twos)
    a = x / odd
    b = x / power
    prove x == a * odd and x == b * power
  }
}

proof fn signs_do_not_matter(x: Int, by: Int) {
  require by != 0
  claim (x % by == 0) == (absolute(x) % absolute(by) == 0)
}
