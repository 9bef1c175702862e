part of divisor

proof fn nearest_by_floor(x: Int, by: Int, rounding: Rounding) {
  require by > 0

  spec floor = true_quotient(x, by, :floor)
  spec rest = x - floor * by
  spec is_tie_raised = if rounding is :half_even { floor % 2 != 0 } else { x >= 0 }
  spec is_up = 2 * rest > by or (2 * rest == by and is_tie_raised)
  claim 0 <= rest < by and rest == words.modulo(x, by)
  claim if rounding.is_nearest() {
    true_quotient(x, by, rounding) == (if is_up { floor + 1 } else { floor })
      and true_remainder(x, by, rounding) == if is_up { rest - by } else { rest }
  }
}

proof fn wrapping_keeps_low_bits(x: Int, pattern: Int, shift: Int, bits: Int) {
  require 0 <= shift < bits, pattern == x or pattern == x + (1 << bits)
  claim words.modulo(pattern, 1 << shift) == words.modulo(x, 1 << shift)

  shift_of_sum(bits - shift, shift)
}
