part of divisor

proof fn odd_part_is_left(value: Int, power: Int, odd: Int) {
  require value > 0, power > 0, value % (2 * power) == power, is_floor(odd, value, power)
  claim odd * power == value and odd > 0 and odd % 2 == 1
}

proof fn twos_are_below_top(value: Int, odd: Int, twos: Int, shift: Int) {
  require twos >= 0, shift >= 0, odd > 0, odd % 2 == 1
  require value == odd * (1 << twos), 1 << shift <= value < 2 * (1 << shift)
  claim twos <= shift and 1 << shift == (1 << (shift - twos)) * (1 << twos)
  claim if odd > 1 { value != 1 << shift }
}

// The divisor is `odd * low`, and its highest bit is `high * low`.
proof fn shifting_gives_limit(
  odd: Int,
  reciprocal: Int,
  limit: Int,
  low: Int,
  high: Int,
  range: Int,
) {
  require odd > 0, low > 0, high > 0

  spec is_shifted =
    is_floor(reciprocal, high * low * range, odd * low) and is_floor(limit, reciprocal, high)
  claim if is_shifted { is_floor(limit, range, odd) }

  if not is_shifted { return }
}

proof fn odd_never_divides(times: Int, odd: Int, exponent: Int) {
  require odd > 0, odd % 2 == 1, exponent >= 0
  decreases exponent
  claim if odd > 1 { times * odd != 1 << exponent }

  if exponent == 0 or times <= 0 { return }
  if times % 2 == 0 { odd_never_divides(times / 2, odd, exponent - 1) }
}

// `image` is x times the inverse, wrapped.
proof fn inverse_finds_multiples(
  x: Int,
  odd: Int,
  inverse: Int,
  limit: Int,
  image: Int,
  range: Int,
) {
  require 0 <= x < range, 0 <= image < range, odd > 0, odd * inverse % range == 1
  require is_floor(limit, range - 1, odd), (x * inverse - image) % range == 0
  claim (image <= limit) == (x % odd == 0)

  turns = odd * inverse / range
  wraps = (x * inverse - image) / range
  if image <= limit {
    close_and_congruent(image * odd, x, x * turns - wraps * odd, range)
  }

  if x % odd == 0 {
    q = x / odd
    prove image - q == (q * turns - wraps) * range
  }
}

proof fn close_and_congruent(a: Int, b: Int, times: Int, range: Int) {
  require 0 <= a < range, 0 <= b < range, a - b == times * range
  claim a == b
}

// The inverse shows that the odd part has no factor in common with a power of two.
proof fn both_factors_divide(x: Int, odd: Int, inverse: Int, twos: Int, bits: Int) {
  require odd > 0, 0 <= twos < bits, odd * inverse % (1 << bits) == 1

  spec power = 1 << twos
  claim odd * power > 0 and (x % (odd * power) == 0) == (x % power == 0 and x % odd == 0)

  if x % power == 0 and x % odd == 0 {
    shift_of_sum(bits - twos, twos)
    a = x / odd
    b = x / power
    prove x == a * odd and x == b * power
  }
}

proof fn signs_do_not_matter(x: Int, by: Int) {
  require by != 0
  claim (x % by == 0) == (absolute(x) % absolute(by) == 0)
}
