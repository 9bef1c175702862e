part of divisor

// A prepared divisor of type i8, i16, i32, Int or i128.
pub type SignedDivisor<T: Signed> {
  pub readonly value: T,
  pub readonly form: Form,
  shift: Int,          // The position of the highest bit of the divisor's magnitude.
  multiplier: T.Bits,  // 2^(bits + shift) / magnitude, rounded up. A plain shift has none.
  multiples: MultipleTest<T.Bits>,
} where 0 <= shift < T.bits and has_usual_width<T>() and T.Bits.bits == T.bits
  claim 1 << @shift <= absolute(@value.number()) < 2 * (1 << @shift)
  claim @multiples.divisor() == absolute(@value.number())
  claim is_within_signed_bound(
    @form,
    absolute(@value.number()),
    @multiplier.number(),
    1 << @shift,
    1 << T.bits,
  )

// Whether a form's error is small enough for every x within `range / 2` of 0. `power` is 2^shift.
spec fn is_within_signed_bound(
  form: Form,
  by: Int,
  multiplier: Int,
  power: Int,
  range: Int,
) -> Bool {
  match form {
    :shift => by == power
    :multiply => by > power and 0 < multiplier * by - power * range < by < 2 * power
    :multiply_with_correction => false
  }
}

// Studies a divisor. No signed value is more than 2^(bits - 1) from zero, which is half as far as
// an unsigned one goes, so the multiply form's error bound always holds.
pub inline fn SignedDivisor.new(value: T) -> SignedDivisor<T> fails ZeroDivisor {
  claim fails == (value.number() == 0)
  claim if succeeds { result.value == value }

  unsigned = UnsignedDivisor<T.Bits>.new(magnitude(value))
  proof rounding_up_is_enough(
    unsigned.form,
    absolute(value.number()),
    unsigned.multiplier.number(),
    1 << unsigned.shift,
    1 << T.bits,
  )
  (form, multiplier) = match unsigned.form {
    :shift | :multiply => (unsigned.form, unsigned.multiplier)
    :multiply_with_correction => (Form.multiply, unsigned.multiplier.plus(one<T.Bits>()))
  }

  SignedDivisor { value, form, shift: unsigned.shift, multiplier, multiples: unsigned.multiples }
}

// Returns x divided by the divisor. It fails only for the least value of T divided by -1.
pub inline fn SignedDivisor.quotient(self, x: T, rounding: Rounding = :toward_zero) -> T
    fails Overflow {
  claim fails == not @can_divide(x, rounding)
  claim if succeeds {
    result.number() == true_quotient(x.number(), @value.number(), rounding)
  }

  proof mirroring_is_exact(x.number(), @value.number(), rounding)
  proof quotient_is_no_larger(x.number(), absolute(@value.number()), @mirrored(rounding))
  if T.bits > 64 {
    if @is_minus_one() and x == least<T>() { fail Overflow {} }
    quotient = @rounded(@mirrored(rounding), x)
    return if @value < zero<T>() { zero<T>().minus(quotient) } else { quotient }
  }

  // The compiler takes only two levels of tests out of a caller's loop. So -1 shares the first with
  // the nearest roundings, which leaves the second for the form.
  quotient = if not (@is_minus_one() | rounding.is_nearest()) {
    @mirrored_quotient(rounding, x)
  } else if @is_minus_one() {
    if x == least<T>() { fail Overflow {} }
    x
  } else {
    @nearest(@form, :alone, rounding, x, @by_magnitude(@form, :alone, :floor, x)).0
  }

  // Each of these negates it for a negative divisor, in the way that's quickest at that width.
  sign = sign_mask(@value)
  if T.bits < 64 { return quotient.flipped(sign).minus(sign) }
  quotient.times(sign.plus(sign).plus(one<T>()))
}

// Returns `x - quotient * divisor`, which fits even where the quotient doesn't. Unless it's 0, it
// has the sign of x for `:toward_zero`, of the divisor for `:floor`, and the other one for
// `:ceiling`. For a nearest rounding, it's at most half the divisor in size.
pub inline fn SignedDivisor.remainder(self, x: T, rounding: Rounding = :toward_zero) -> T {
  claim result.number() == true_remainder(x.number(), @value.number(), rounding)

  proof mirroring_is_exact(x.number(), @value.number(), rounding)
  if T.bits > 64 { return @minus_multiple(x, @rounded(@mirrored(rounding), x)) }
  if rounding.is_nearest() {
    return @nearest(@form, :alone, rounding, x, @by_magnitude(@form, :alone, :floor, x)).1
  }

  @minus_multiple(x, @mirrored_quotient(rounding, x))
}

// Returns whether x is a multiple of the divisor.
pub inline fn SignedDivisor.divides(self, x: T) -> Bool {
  claim result == (x.number() % @value.number() == 0)

  proof signs_do_not_matter(x.number(), @value.number())
  @multiples.passes(magnitude(x))
}

inline spec fn fits<T: Signed>(n: Int) -> Bool { -(1 << (T.bits - 1)) <= n < 1 << (T.bits - 1) }

inline fn least<T: Signed>() -> T {
  claim result.number() == -(1 << (T.bits - 1))

  one<T>().shift_left(T.bits - 1)
}

inline fn SignedDivisor.is_minus_one(self) -> Bool { @value == zero<T>().minus(one<T>()) }

// A negative divisor's quotient is the negation of its magnitude's, rounded the opposite way. So a
// quotient or a remainder mirrors its rounding before it calls a helper, which divides by the
// magnitude and rounds as it's told.
inline fn SignedDivisor.mirrored(self, rounding: Rounding) -> Rounding {
  rounding.opposite(only_if: @value < zero<T>())
}

// Divides one value by the divisor's magnitude, in the fewest steps that serve every rounding.
inline fn SignedDivisor.rounded(self, rounding: Rounding, x: T) -> T {
  claim result.number() == true_quotient(x.number(), absolute(@value.number()), rounding)

  start = @by_magnitude(@form, :alone, rounding.start(), x)
  if rounding.is_nearest() { @nearest(@form, :alone, rounding, x, start).0 } else { start }
}

// These two are the only helpers that mirror for themselves. They do it without `mirrored`, whose
// branch can make a caller's loop over 64 bits or fewer many times slower.

// Divides by the divisor's magnitude in the mirrored direction, in a way that suits such a loop.
inline fn SignedDivisor.mirrored_quotient(self, direction: Direction, x: T) -> T {
  claim result.number()
    == true_quotient(x.number(), absolute(@value.number()), @mirrored(direction))

  if T.bits <= 32 { return @mirrored_without_branching(direction, x) }

  is_up = (direction is :ceiling) != (@value < zero<T>())
  if @form is :shift { return @mirrored_without_branching(direction, x) }
  if direction is :toward_zero { return @by_magnitude(@form, :alone, :toward_zero, x) }
  if is_up { return @by_magnitude(@form, :alone, :ceiling, x) }
  @by_magnitude(@form, :alone, :floor, x)
}

// The same by steps that don't depend on the direction. A caller's loop over a narrow type can then
// be vectorized, which more than pays for the extra ones.
inline fn SignedDivisor.mirrored_without_branching(self, direction: Direction, x: T) -> T {
  claim result.number()
    == true_quotient(x.number(), absolute(@value.number()), @mirrored(direction))

  // Rounding x up is rounding x - 1 down, and adding 1.
  is_toward_zero = direction is :toward_zero
  always_up = T.from_bool((not is_toward_zero) & ((direction is :ceiling) != (@value < zero<T>())))
  sign = zero<T>().minus(T.from_bool(x < always_up))
  step = sign.masked(T.from_bool(is_toward_zero)).plus(always_up)

  positive = x.minus(step).flipped(sign).to_bits()
  scaled = if @form is :shift { positive } else { positive.scale(@multiplier) }
  quotient = scaled.shift_right(@shift)

  spec by = absolute(@value.number())
  spec lowered = x.number() - step.number()
  prove sign.number() == if lowered < 0 { -1 } else { 0 }
  proof signed_form_is_exact(
    @form,
    positive.number(),
    by,
    @multiplier.number(),
    1 << @shift,
    1 << T.bits,
    scaled.number(),
    quotient.number(),
  )
  prove quotient.number() == true_quotient(positive.number(), by, :floor)
  proof roundings_by_floor(lowered, by)

  // Flipping every bit of a negative value flips every bit of its quotient.
  prove true_quotient(lowered, by, :floor)
    == if lowered < 0 { -1 - quotient.number() } else { quotient.number() }
  proof stepping_rounds(x.number(), by, @mirrored(direction), step.number())
  T.from_bits(quotient).flipped(sign).plus(step)
}

// The functions below divide by the divisor's magnitude. They take the divisor's own form as an
// argument, so that a caller who passes literals gets the code for that form and rounding alone.

inline fn SignedDivisor.by_magnitude(
  self,
  form: Form,
  place: Place,
  direction: Direction,
  x: T,
) -> T {
  claim if form == @form {
    result.number() == true_quotient(x.number(), absolute(@value.number()), direction)
  }

  if form is :shift { @by_shifting(direction, x) } else { @by_multiplying(place, direction, x) }
}

inline fn SignedDivisor.by_shifting(self, direction: Direction, x: T) -> T {
  claim result.number() == true_quotient(x.number(), 1 << @shift, direction)

  proof roundings_by_floor(x.number(), 1 << @shift)
  proof quotient_is_no_larger(x.number(), 1 << @shift, direction)
  low_bits = one<T>().shift_left(@shift).minus(one<T>())
  prove low_bits.number() == (1 << @shift) - 1
  proof mask_gives_modulo(x, low_bits, @shift)
  proof mask_gives_modulo(sign_mask(x), low_bits, @shift)
  match direction {
    :floor => @floor_by_shifting(x)
    :ceiling => @floor_by_shifting(x).plus(T.from_bool(x.masked(low_bits) != zero<T>()))
    else => @floor_by_shifting(x.plus(sign_mask(x).masked(low_bits)))
  }
}

inline fn SignedDivisor.floor_by_shifting(self, x: T) -> T {
  claim result.number() == true_quotient(x.number(), 1 << @shift, :floor)

  x.shift_right(@shift)
}

inline fn SignedDivisor.by_multiplying(self, place: Place, direction: Direction, x: T) -> T {
  claim if @form is :multiply {
    result.number() == true_quotient(x.number(), absolute(@value.number()), direction)
  }

  proof roundings_by_floor(x.number(), absolute(@value.number()))
  sign = sign_mask(x)

  // A vector can't multiply signed 64-bit lanes, so it's quicker there to take the sign off first.
  is_unsigned_quicker = T.bits == 64 and place is :in_row
  match direction {
    // Flipping every bit of a negative x flips every bit of its quotient.
    :floor => @floor_of_size(place, x.flipped(sign).to_bits()).flipped(sign)
    :ceiling if is_unsigned_quicker => {
      size = if x > zero<T>() { x.minus(one<T>()) } else { zero<T>().minus(x) }
      quotient = @floor_of_size(place, size.to_bits())
      if x > zero<T>() { quotient.plus(one<T>()) } else { zero<T>().minus(quotient) }
    }
    :toward_zero if is_unsigned_quicker => {
      quotient = @floor_of_size(place, magnitude(x))
      if x < zero<T>() { zero<T>().minus(quotient) } else { quotient }
    }
    :ceiling => @estimate(x.minus(sign.plus(one<T>()))).plus(one<T>())
    else => @estimate(x).minus(sign)
  }
}

// The same as `estimate` for a value's distance from zero, where an unsigned multiplication will
// do.
inline fn SignedDivisor.floor_of_size(self, place: Place, size: T.Bits) -> T {
  proved require 2 * size.number() <= 1 << T.bits
  claim if @form is :multiply {
    result.number() == true_quotient(size.number(), absolute(@value.number()), :floor)
  }

  scaled = scale(place, size, @multiplier)
  quotient = scaled.shift_right(@shift)
  proof signed_form_is_exact(
    @form,
    size.number(),
    absolute(@value.number()),
    @multiplier.number(),
    1 << @shift,
    1 << T.bits,
    scaled.number(),
    quotient.number(),
  )
  T.from_bits(quotient)
}

// The quotient rounded down, except that it's 1 less for a negative multiple.
inline fn SignedDivisor.estimate(self, x: T) -> T {
  spec lowered = if x.number() < 0 { x.number() - 1 } else { x.number() }
  claim if @form is :multiply {
    result.number() == true_quotient(lowered, absolute(@value.number()), :floor)
  }

  scaled = x.scale_signed(@multiplier)
  quotient = scaled.shift_right(@shift)
  proof top_bit_is_set(
    @form,
    absolute(@value.number()),
    @multiplier.number(),
    1 << @shift,
    1 << T.bits,
  )
  proof signed_form_is_exact(
    @form,
    x.number(),
    absolute(@value.number()),
    @multiplier.number(),
    1 << @shift,
    1 << T.bits,
    scaled.number(),
    quotient.number(),
  )
  quotient
}

inline fn SignedDivisor.left_over(self, form: Form, place: Place, direction: Direction, x: T) -> T {
  claim if form == @form {
    result.number() == true_remainder(x.number(), absolute(@value.number()), direction)
  }

  // Shifting 128 bits down and up again would be slower than a row's multiplication.
  if T.bits > 64 and form is :shift { return @by_masking(direction, x).1 }
  quotient = @by_magnitude(form, place, direction, x)

  // The multiple may be past an end of the type, but the difference wraps back.
  if form is :shift { return x.minus(quotient.shift_left(@shift)) }
  @minus_multiple(x, quotient)
}

// Returns a power of two's multiple, and the remainder that it leaves.
inline fn SignedDivisor.by_masking(self, direction: Direction, x: T) -> (T, T) {
  claim wraps_to(true_multiple(x.number(), 1 << @shift, direction), result.0)
  claim result.1.number() == true_remainder(x.number(), 1 << @shift, direction)

  low_bits = one<T>().shift_left(@shift).minus(one<T>())
  prove low_bits.number() == (1 << @shift) - 1
  proof mask_gives_modulo(sign_mask(x), low_bits, @shift)
  proof roundings_by_floor(x.number(), 1 << @shift)
  bias = match direction {
    :floor => zero<T>()
    :ceiling => low_bits
    else => sign_mask(x).masked(low_bits)
  }

  raised = x.plus(bias)
  spec exact = x.number() + bias.number()
  proof masking_snaps(x.number(), 1 << @shift, direction, exact)
  proof wrapping_keeps_low_bits(raised.number(), exact, @shift, T.bits)
  proof mask_gives_modulo(raised, low_bits, @shift)
  prove raised.masked(low_bits).number() == words.modulo(exact, 1 << @shift)
  (raised.minus(raised.masked(low_bits)), raised.masked(low_bits).minus(bias))
}

// Takes `quotient` times the divisor's magnitude from x.
inline fn SignedDivisor.minus_multiple(self, x: T, quotient: T) -> T {
  spec rest = x.number() - quotient.number() * absolute(@value.number())
  claim if fits<T>(rest) { result.number() == rest }

  factor = T.from_bits(magnitude(@value))
  proof product_wraps_alike(
    quotient.number(),
    absolute(@value.number()),
    factor.number(),
    quotient.times(factor).number(),
    1 << T.bits,
  )
  x.minus(quotient.times(factor))
}
