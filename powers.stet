// Divides a 128-bit value by a power of two, which takes just a shift and a mask.

import u128 { U128 }
import ./estimates { is_division }
import ./lanes
import ./wide
import ./words { Word }

// A power of two, as a row needs it.
pub type Power { pub readonly divisor: U128, shift: Int } where 0 <= shift < 128
  claim @divisor.value() == 1 << @shift

pub inline fn Power.new(divisor: U128, shift: Int) -> Power {
  proved require 0 <= shift < 128 and divisor.value() == 1 << shift

  Power { divisor, shift }
}

// Returns the quotient and the remainder.
pub inline fn Power.divide(self, x: U128) -> (U128, U128) {
  claim is_division(x.value(), @divisor.value(), result.0.value(), result.1.value())

  low_bits = lanes.subtract(@divisor, U128 { low: 1 })
  proof wide.mask_keeps_low_bits(x, low_bits, @shift)
  (x.shift_right(@shift), x.bit_and(low_bits))
}
