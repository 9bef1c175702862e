part of divisor

// A prepared divisor of type u8, u16, u32, u64 or U128.
pub type UnsignedDivisor<T: Unsigned> {
  pub readonly value: T,
  pub readonly form: Form,
  shift: Int,     // The position of the divisor's highest bit.
  multiplier: T,  // 2^(bits + shift) / value, rounded as the form needs. A plain shift has none.
  multiples: MultipleTest<T>,
} where 0 <= shift < T.bits and has_usual_width<T>()
  claim 1 << @shift <= @value.number() < 2 * (1 << @shift)
  claim @multiples.divisor() == @value.number()
  claim is_within_bound(@form, @value.number(), @multiplier.number(), 1 << @shift, 1 << T.bits)
  claim @form == shortest_form(@value.number(), 1 << @shift, 1 << T.bits)

// Whether a form's error is small enough for every x below `range`. `power` is 2^shift.
spec fn is_within_bound(form: Form, value: Int, multiplier: Int, power: Int, range: Int) -> Bool {
  match form {
    :shift => value == power
    :multiply => value > power and 0 < multiplier * value - power * range <= power
    :multiply_with_correction => value > power and 0 < power * range - multiplier * value <= power
  }
}

// The first form in README.md's table that a divisor meets the condition for.
spec fn shortest_form(value: Int, power: Int, range: Int) -> Form {
  require value > 0

  if value == power { return :shift }
  excess = -true_remainder(power * range, value, :ceiling)
  if excess <= power { :multiply } else { :multiply_with_correction }
}

// Studies a divisor, and chooses the shortest form whose error bound covers every value of T.
pub inline fn UnsignedDivisor.new(value: T) -> UnsignedDivisor<T> fails ZeroDivisor {
  claim fails == (value.number() == 0)
  claim if succeeds { result.value == value }

  if value == zero<T>() { fail ZeroDivisor {} }
  shift = value.top_bit()
  (form, multiplier) = choose_form(value, shift)
  multiples = MultipleTest<T>.new(value, shift, rounded_down(form, multiplier))
  UnsignedDivisor { value, form, shift, multiplier, multiples }
}

// Returns the form and the multiplier for a divisor whose highest bit is at `shift`.
inline fn choose_form<T: Unsigned>(value: T, shift: Int) -> (Form, T) {
  proved require 0 <= shift < T.bits and 1 << shift <= value.number() < 2 * (1 << shift)
  claim is_within_bound(result.0, value.number(), result.1.number(), 1 << shift, 1 << T.bits)
  claim result.0 == shortest_form(value.number(), 1 << shift, 1 << T.bits)

  power = one<T>().shift_left(shift)
  prove power.number() == 1 << shift
  if value == power { return (:shift, zero<T>()) }

  // Rounding the reciprocal up makes `multiplier * value` exceed 2^(bits + shift) by `excess`. No
  // quotient changes while `x * excess` is below that power, and every x is below 2^bits.
  reciprocal = power.fraction(value)
  proof reciprocal_fits(value.number(), reciprocal.number(), 1 << shift, 1 << T.bits)
  rounded_up = reciprocal.plus(one<T>())
  excess = rounded_up.times(value)
  prove rounded_up.number() == reciprocal.number() + 1
  prove excess.number() == rounded_up.number() * value.number() - (1 << shift) * (1 << T.bits)
  proof shift_of_sum(shift, T.bits)
  proof never_divides_evenly(reciprocal.number(), value.number(), shift, shift + T.bits)
  proof ceiling_is_next((1 << shift) * (1 << T.bits), value.number(), reciprocal.number())
  if excess <= power { return (:multiply, rounded_up) }

  // The errors of rounding up and down add up to `value`, which is below `2 * power`, so rounding
  // down is within the bound. Its products fall just short, which multiplying x + 1 corrects.
  (:multiply_with_correction, reciprocal)
}

inline fn rounded_down<T: Unsigned>(form: Form, multiplier: T) -> T {
  multiplier.minus(T.from_bool(form is :multiply))
}

// Returns x divided by the divisor.
pub inline fn UnsignedDivisor.quotient(self, x: T, rounding: Rounding = :toward_zero) -> T {
  claim result.number() == true_quotient(x.number(), @value.number(), rounding)

  // The compiler takes only two levels of tests out of a caller's loop. These are paired so that a
  // rounding that's chosen at run time doesn't pay for the nearest ones' steps.
  is_nearest = rounding.is_nearest()
  if T.bits <= 32 {
    if not (is_nearest | (@form is :shift)) {
      if @form is :multiply {
        return @floor_or_ceiling(:multiply, :alone, rounding is :ceiling, x)
      }

      return @floor_or_ceiling(:multiply_with_correction, :alone, rounding is :ceiling, x)
    }

    if not is_nearest {
      return @floor_or_ceiling(:shift, :alone, rounding is :ceiling, x)
    }
  } else if T.bits == 64 {
    if not (is_nearest | (rounding is :ceiling)) { return @floor(@form, :alone, x) }
    if not is_nearest { return @ceiling(@form, :alone, x) }
  }

  start = @floor_or_ceiling(@form, :alone, rounding is :ceiling, x)
  if is_nearest { @nearest(@form, :alone, rounding, x, start).0 } else { start }
}

// Returns how far x is above the last multiple of the divisor, as `%` does.
pub inline fn UnsignedDivisor.remainder(self, x: T) -> T {
  claim result.number() == true_remainder(x.number(), @value.number(), :floor)

  @above_multiple(@form, :alone, x)
}

// Returns how far x is below the next multiple of the divisor, or 0 if it's a multiple. Rounding up
// leaves a remainder of minus this much, which an unsigned type can't hold.
pub inline fn UnsignedDivisor.shortfall(self, x: T) -> T {
  claim result.number() == -true_remainder(x.number(), @value.number(), :ceiling)

  @below_multiple(@form, :alone, x)
}

// Returns whether x is a multiple of the divisor.
pub inline fn UnsignedDivisor.divides(self, x: T) -> Bool {
  claim result == (x.number() % @value.number() == 0)

  @multiples.passes(x)
}

// The functions below take the divisor's own form as an argument, so that a caller who passes it as
// a literal gets the code for that form alone.

inline fn UnsignedDivisor.floor(self, form: Form, place: Place, x: T) -> T {
  claim if form == @form {
    result.number() == true_quotient(x.number(), @value.number(), :floor)
  }

  scaled = match form {
    :shift => x
    :multiply => scale(place, x, @multiplier)
    :multiply_with_correction => scale_next(place, x, @multiplier)
  }

  quotient = scaled.shift_right(@shift)
  proof form_is_exact(
    form,
    x.number(),
    @value.number(),
    @multiplier.number(),
    1 << @shift,
    1 << T.bits,
    scaled.number(),
    quotient.number(),
  )
  quotient
}

inline fn UnsignedDivisor.ceiling(self, form: Form, place: Place, x: T) -> T {
  @floor_or_ceiling(form, place, true, x)
}

// The usual `(x + divisor - 1) / divisor` would overflow near the top of the type.
inline fn UnsignedDivisor.floor_or_ceiling(self, form: Form, place: Place, is_up: Bool, x: T) -> T {
  claim if form == @form {
    result.number()
      == true_quotient(x.number(), @value.number(), if is_up { :ceiling } else { :floor })
  }

  // A branch saves a few steps, but it spoils a caller's loop that could have been vectorized.
  if T.bits > 32 and not is_up { return @floor(form, place, x) }

  proof ceiling_by_floor(x.number(), @value.number())
  step = T.from_bool(is_up).unless(x == zero<T>())
  if T.bits > 32 and form is :multiply_with_correction {
    // The correction would only add the step back.
    scaled = scale(place, x, @multiplier)
    below = scaled.shift_right(@shift)
    prove if form == @form and x.number() > 0 {
      below.number() == true_quotient(x.number() - 1, @value.number(), :floor)
    } by {
      form_is_exact(
        form,
        x.number() - 1,
        @value.number(),
        @multiplier.number(),
        1 << @shift,
        1 << T.bits,
        scaled.number(),
        below.number(),
      )
    }

    prove if x.number() == 0 { below.number() == 0 }
    return below.plus(step)
  }

  @floor(form, place, x.minus(step)).plus(step)
}

inline fn UnsignedDivisor.above_multiple(self, form: Form, place: Place, x: T) -> T {
  claim if form == @form {
    result.number() == true_remainder(x.number(), @value.number(), :floor)
  }

  proof mask_gives_modulo(x, @value.minus(one<T>()), @shift)
  if form is :shift { return x.masked(@value.minus(one<T>())) }
  x.minus(@floor(form, place, x).times(@value))
}

inline fn UnsignedDivisor.below_multiple(self, form: Form, place: Place, x: T) -> T {
  claim if form == @form {
    result.number() == -true_remainder(x.number(), @value.number(), :ceiling)
  }

  proof remainders_are_small(x.number(), @value.number())
  proof shortfall_by_negating(x.number(), @value.number(), @shift, T.bits)
  prove zero<T>().minus(x).number() == if x.number() == 0 { 0 } else { (1 << T.bits) - x.number() }
  proof mask_gives_modulo(zero<T>().minus(x), @value.minus(one<T>()), @shift)
  if form is :shift { return zero<T>().minus(x).masked(@value.minus(one<T>())) }

  rest = @above_multiple(form, place, x)
  @value.unless(rest == zero<T>()).minus(rest)
}
