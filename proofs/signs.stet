part of divisor

// Throughout, `range` stands for 2^bits, and `power` for 2^shift.

proof fn rounding_up_is_enough(form: Form, by: Int, multiplier: Int, power: Int, range: Int) {
  require 0 < power <= by < 2 * power,
    by < range,
    is_within_bound(form, by, multiplier, power, range)
  claim if form is :multiply_with_correction {
    multiplier + 1 < range and is_within_signed_bound(:multiply, by, multiplier + 1, power, range)
  }
}

proof fn top_bit_is_set(form: Form, by: Int, multiplier: Int, power: Int, range: Int) {
  require 0 < power <= by < 2 * power, multiplier >= 0
  require is_within_signed_bound(form, by, multiplier, power, range)
  claim if form is :multiply { 2 * multiplier >= range }
}

// The multiplier is a little too large, so a negative x's product falls between x - 1 and x.
proof fn signed_form_is_exact(
  form: Form,
  x: Int,
  by: Int,
  multiplier: Int,
  power: Int,
  range: Int,
  scaled: Int,
  q: Int,
) {
  require -range <= 2 * x <= range, by > 0, power > 0, is_floor(q, scaled, power)
  require is_within_signed_bound(form, by, multiplier, power, range)
  require if form is :multiply { is_floor(scaled, x * multiplier, range) }

  spec lowered = if x < 0 { x - 1 } else { x }
  claim if form is :multiply { q == true_quotient(lowered, by, :floor) }

  if form is not :multiply { return }
  whole = power * range
  small_error_is_lost(lowered, by, x * multiplier, whole, q)
}

// Each way that the code gets another rounding from rounding down.
proof fn roundings_by_floor(x: Int, by: Int) {
  require by > 0

  spec floor = true_quotient(x, by, :floor)
  spec ceiling = true_quotient(x, by, :ceiling)
  claim floor == -1 - true_quotient(-1 - x, by, :floor)
  claim ceiling == true_quotient(x - 1, by, :floor) + 1
  claim ceiling == true_quotient(x + by - 1, by, :floor)
  claim ceiling == floor + if words.modulo(x, by) == 0 { 0 } else { 1 }
  claim true_quotient(x, by, :toward_zero) == if x < 0 { ceiling } else { floor }
  claim words.modulo(-1, by) == by - 1 and words.modulo(0, by) == 0
  claim if by > 1 {
    true_quotient(-2, by, :floor) == -1 and true_quotient(-1, by, :floor) == -1
  }
}

proof fn stepping_rounds(x: Int, by: Int, rounding: Rounding, step: Int) {
  require by > 0, not rounding.is_nearest()
  require step == if rounding is :ceiling or (rounding is :toward_zero and x < 0) { 1 } else { 0 }
  claim true_quotient(x, by, rounding) == true_quotient(x - step, by, :floor) + step
}

proof fn mirroring_is_exact(x: Int, by: Int, rounding: Rounding) {
  require by != 0

  spec mirror = rounding.opposite()
  claim if by < 0 {
    true_quotient(x, by, rounding) == -true_quotient(x, -by, mirror)
  }

  claim if by < 0 {
    true_remainder(x, by, rounding) == true_remainder(x, -by, mirror)
  }
}

proof fn quotient_is_no_larger(x: Int, by: Int, rounding: Rounding) {
  require by > 0

  spec q = true_quotient(x, by, rounding)
  claim if x < 0 { x <= q <= 0 } else { 0 <= q <= x }
  claim if by == 1 { q == x } else { 2 * absolute(q) <= absolute(x) + 1 }
}

// A factor that has wrapped gives a product with the same low bits.
proof fn product_wraps_alike(n: Int, by: Int, factor: Int, product: Int, range: Int) {
  require range > 0, by == factor or by == factor + range, (n * factor - product) % range == 0
  claim (n * by - product) % range == 0
}
