part of divisor

// A prepared divisor of type i8, i16, i32, Int or i128.
pub type SignedDivisor<T: Signed> {
  pub readonly value: T,
  pub readonly form: Form,
  shift: Int,          // The position of the highest bit of the divisor's magnitude.
  multiplier: T.Bits,  // 2^(bits + shift) / magnitude, rounded up. A plain shift has none.
  multiples: MultipleTest<T.Bits>,
} where 0 <= shift < T.bits

// Studies a divisor. No signed value is more than 2^(bits - 1) from zero, which is half as far as
// an unsigned one goes, so the multiply form's error bound always holds.
pub fn SignedDivisor.new(value: T) -> SignedDivisor<T> fails ZeroDivisor {
  claim fails == (value.number() == 0)
  claim if succeeds { result.value == value }

  unsigned = UnsignedDivisor<T.Bits>.new(magnitude(value))
  (form, multiplier) = match unsigned.form {
    :shift | :multiply => (unsigned.form, unsigned.multiplier)
    :multiply_with_correction => (Form.multiply, unsigned.multiplier.plus(one<T.Bits>()))
  }

  SignedDivisor { value, form, shift: unsigned.shift, multiplier, multiples: unsigned.multiples }
}

// Returns x divided by the divisor. It fails only for the least value of T divided by -1.
pub inline fn SignedDivisor.quotient(self, x: T, rounding: Rounding = :toward_zero) -> T
    fails Overflow {
  if @is_minus_one() and x == least<T>() { fail Overflow {} }
  quotient = @by_magnitude(@form, @mirrored(rounding), x)
  if @value < zero<T>() { zero<T>().minus(quotient) } else { quotient }
}

// Returns `x - quotient * divisor`, which fits even where the quotient doesn't. Unless it's 0, it
// has the sign of x for `:toward_zero`, of the divisor for `:floor`, and the other one for
// `:ceiling`.
pub inline fn SignedDivisor.remainder(self, x: T, rounding: Rounding = :toward_zero) -> T {
  @left_over(@form, @mirrored(rounding), x)
}

// Returns whether x is a multiple of the divisor.
pub inline fn SignedDivisor.divides(self, x: T) -> Bool { @multiples.passes(magnitude(x)) }

inline fn least<T: Signed>() -> T { one<T>().shift_left(T.bits - 1) }

inline fn SignedDivisor.is_minus_one(self) -> Bool { @value == zero<T>().minus(one<T>()) }

// A negative divisor's quotient is the negation of its magnitude's, rounded the opposite way.
inline fn SignedDivisor.mirrored(self, rounding: Rounding) -> Rounding {
  match rounding {
    :floor if @value < zero<T>() => :ceiling
    :ceiling if @value < zero<T>() => :floor
    else => rounding
  }
}

// The functions below divide by the divisor's magnitude. They take the divisor's own form as an
// argument, so that a caller who passes literals gets the code for that form and rounding alone.

inline fn SignedDivisor.by_magnitude(self, form: Form, rounding: Rounding, x: T) -> T {
  if form is :shift { @by_shifting(rounding, x) } else { @by_multiplying(rounding, x) }
}

inline fn SignedDivisor.by_shifting(self, rounding: Rounding, x: T) -> T {
  low_bits = one<T>().shift_left(@shift).minus(one<T>())
  match rounding {
    :floor => x.shift_right(@shift)
    :ceiling => x.shift_right(@shift).plus(T.from_bool(x.masked(low_bits) != zero<T>()))
    :toward_zero => x.plus(sign_mask(x).masked(low_bits)).shift_right(@shift)
  }
}

inline fn SignedDivisor.by_multiplying(self, rounding: Rounding, x: T) -> T {
  sign = sign_mask(x)
  match rounding {
    // Flipping every bit of a negative x flips every bit of its quotient.
    :floor => {
      scaled = x.flipped(sign).to_bits().scale(@multiplier)
      T.from_bits(scaled).shift_right(@shift).flipped(sign)
    }
    :ceiling => @estimate(x.minus(sign.plus(one<T>()))).plus(one<T>())
    :toward_zero => @estimate(x).minus(sign)
  }
}

// The quotient rounded toward zero, less 1 if x is negative.
inline fn SignedDivisor.estimate(self, x: T) -> T {
  x.scale_signed(@multiplier).shift_right(@shift)
}

inline fn SignedDivisor.left_over(self, form: Form, rounding: Rounding, x: T) -> T {
  quotient = @by_magnitude(form, rounding, x)

  // The multiple may be past an end of the type, but the difference wraps back.
  if form is :shift { return x.minus(quotient.shift_left(@shift)) }
  x.minus(quotient.times(T.from_bits(magnitude(@value))))
}
