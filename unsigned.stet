part of divisor

// A prepared divisor of type u8, u16, u32, u64 or U128.
pub type UnsignedDivisor<T: Unsigned> {
  pub readonly value: T,
  pub readonly form: Form,
  shift: Int,     // The position of the divisor's highest bit.
  multiplier: T,  // 2^(bits + shift) / value, rounded as the form needs. A plain shift has none.
} where 0 <= shift < T.bits

// Studies a divisor, and chooses the shortest form whose error bound covers every value of T.
pub fn UnsignedDivisor.new(value: T) -> UnsignedDivisor<T> fails ZeroDivisor {
  if value == zero<T>() { fail ZeroDivisor {} }
  shift = value.top_bit()
  power = one<T>().shift_left(shift)
  if value == power {
    return UnsignedDivisor { value, form: :shift, shift, multiplier: zero<T>() }
  }

  // Rounding the reciprocal up makes `multiplier * value` exceed 2^(bits + shift) by `excess`. No
  // quotient changes while `x * excess` is below that power, and every x is below 2^bits.
  reciprocal = power.fraction(value)
  rounded_up = reciprocal.plus(one<T>())
  excess = rounded_up.times(value)
  if excess <= power {
    return UnsignedDivisor { value, form: :multiply, shift, multiplier: rounded_up }
  }

  // The errors of rounding up and down add up to `value`, which is below `2 * power`, so rounding
  // down is within the bound. Its products fall just short, which multiplying x + 1 corrects.
  UnsignedDivisor { value, form: :multiply_with_correction, shift, multiplier: reciprocal }
}

// Returns x divided by the divisor, rounded down.
pub inline fn UnsignedDivisor.quotient(self, x: T) -> T {
  scaled = match @form {
    :shift => x
    :multiply => x.scale(@multiplier)
    :multiply_with_correction => x.scale_next(@multiplier)
  }

  scaled.shift_right(@shift)
}
