part of divisor

// Throughout, `range` stands for 2^bits, and `power` for 2^shift.

proof fn reciprocal_fits(by: Int, reciprocal: Int, power: Int, range: Int) {
  require 0 < power < by < 2 * power, by < range, is_floor(reciprocal, power * range, by)
  claim reciprocal + 1 < range
}

proof fn ceiling_is_next(x: Int, by: Int, floor: Int) {
  require by > 0, is_floor(floor, x, by), floor * by != x
  claim -true_remainder(x, by, :ceiling) == (floor + 1) * by - x
}

// Nobody pays for a step that they could do without: if any multiplier at all brings a form within
// its bound, the one that's chosen is no longer.
pub proof fn no_shorter_form_is_allowed(
  form: Form,
  by: Int,
  multiplier: Int,
  power: Int,
  range: Int,
) {
  require by > 0, is_within_bound(form, by, multiplier, power, range)
  claim Int(shortest_form(by, power, range)) <= Int(form)
}

// Scaling and then shifting gives the true quotient, in any form that's within its bound.
proof fn form_is_exact(
  form: Form,
  x: Int,
  by: Int,
  multiplier: Int,
  power: Int,
  range: Int,
  scaled: Int,
  q: Int,
) {
  require 0 <= x < range, by > 0, power > 0, is_floor(q, scaled, power)
  require match form {
    :shift => scaled == x
    :multiply => is_floor(scaled, x * multiplier, range)
    :multiply_with_correction => is_floor(scaled, (x + 1) * multiplier, range)
  }

  claim if is_within_bound(form, by, multiplier, power, range) { q == true_quotient(x, by, :floor) }

  if not is_within_bound(form, by, multiplier, power, range) { return }
  whole = power * range
  if form is :multiply { small_error_is_lost(x, by, x * multiplier, whole, q) }

  if form is :multiply_with_correction {
    small_error_is_lost(x, by, (x + 1) * multiplier, whole, q)
  }
}

// The heart of the method: if `product / whole` is between x / by and (x + 1) / by, no integer can
// lie between it and x / by.
proof fn small_error_is_lost(x: Int, by: Int, product: Int, whole: Int, q: Int) {
  require by > 0,
    whole > 0,
    x * whole <= product * by < (x + 1) * whole,
    is_floor(q, product, whole)
  claim is_floor(q, x, by)

  // Chaining the bounds puts q * by below x + 1, and x below (q + 1) * by.
  prove q * whole * by <= product * by
  prove q * by * whole < (x + 1) * whole
  prove x * whole < (q + 1) * by * whole
}

proof fn ceiling_by_floor(x: Int, by: Int) {
  require by > 0
  claim true_quotient(x, by, :ceiling) == true_quotient(x - 1, by, :floor) + 1
  claim if x >= 0 { 0 <= true_quotient(x, by, :ceiling) <= x }
}

proof fn remainders_are_small(x: Int, by: Int) {
  require by > 0
  claim 0 <= true_remainder(x, by, :floor) < by
    and true_remainder(x, by, :floor) == words.modulo(x, by)
  claim -by < true_remainder(x, by, :ceiling) <= 0
  claim -by < true_remainder(x, by, :toward_zero) < by
}

proof fn shortfall_by_negating(x: Int, by: Int, shift: Int, bits: Int) {
  require by > 0, 0 <= shift < bits, 0 <= x < 1 << bits
  claim if by == 1 << shift { ((1 << bits) - x) % by == -true_remainder(x, by, :ceiling) }

  if by != 1 << shift { return }
  shift_of_sum(bits - shift, shift)
}

// A number between two powers of two doesn't divide any power of two.
proof fn never_divides_evenly(times: Int, by: Int, shift: Int, exponent: Int) {
  require shift >= 0, exponent >= 0, 1 << shift < by < 2 * (1 << shift)
  decreases exponent
  claim times * by != 1 << exponent

  if exponent == 0 or times <= 0 { return }
  if times % 2 == 0 {
    never_divides_evenly(times / 2, by, shift, exponent - 1)
  } else if by % 2 == 0 {
    never_divides_evenly(times, by / 2, shift - 1, exponent - 1)
  }
}

proof fn mask_gives_modulo<T: Word>(x: T, mask: T, count: Int) {
  require 0 <= count < T.bits
  claim if mask.number() == (1 << count) - 1 {
    x.masked(mask).number() == words.modulo(x.number(), 1 << count)
  }
}
