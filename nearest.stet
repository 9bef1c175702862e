part of divisor

// A nearest quotient starts as the one that's rounded down, whose remainder says whether to add 1.
// Adding half the divisor first would overflow near the top of the type.

// Whether to add 1 to a quotient that was rounded down and left `rest`. It takes no branch.
inline fn is_raised<T: Unsigned>(
  rounding: Rounding,
  by: T,
  floor: T,
  rest: T,
  is_negative: Bool,
) -> Bool {
  spec is_tie_raised = if rounding is :half_even {
    floor.number() % 2 == 1
  } else {
    not is_negative
  }

  claim if rest < by {
    result
      == (2 * rest.number() > by.number() or (2 * rest.number() == by.number() and is_tie_raised))
  }

  // Only an even divisor has ties, and adding 1 to the remainder tips one upward.
  has_ties = one<T>().minus(by.masked(one<T>()))
  tip_if_odd = has_ties.masked(T.from_bool(rounding is :half_even))
  tip_if_positive = has_ties.minus(tip_if_odd)
  tip = floor.masked(tip_if_odd).plus(tip_if_positive.masked(T.from_bool(not is_negative)))
  rest.plus(tip) > by.shift_right(1)
}

// A power of two's remainder needs no multiplication, but testing for one slows a caller's loop.
inline fn is_masked(form: Form, place: Place) -> Bool { place is :in_row and form is :shift }

// Returns the nearest quotient and its remainder, given the quotient that's rounded down. A
// negative remainder wraps.
inline fn UnsignedDivisor.nearest(
  self,
  form: Form,
  place: Place,
  rounding: Rounding,
  x: T,
  floor: T,
) -> (T, T) {
  claim if form == @form
      and rounding.is_nearest()
      and floor.number() == true_quotient(x.number(), @value.number(), :floor) {
    result.0.number() == true_quotient(x.number(), @value.number(), rounding)
      and wraps_to(true_remainder(x.number(), @value.number(), rounding), result.1)
  }

  rest = if is_masked(form, place) {
    @above_multiple(:shift, place, x)
  } else {
    x.minus(floor.times(@value))
  }

  proof nearest_by_floor(x.number(), @value.number(), rounding)
  proof quotient_is_no_larger(x.number(), @value.number(), rounding)
  is_up = is_raised(rounding, @value, floor, rest, is_negative: false)
  (floor.plus(T.from_bool(is_up)), rest.minus(@value.unless(not is_up)))
}

// The same by the divisor's magnitude.
inline fn SignedDivisor.nearest(
  self,
  form: Form,
  place: Place,
  rounding: Rounding,
  x: T,
  floor: T,
) -> (T, T) {
  spec size = absolute(@value.number())
  claim if form == @form
      and rounding.is_nearest()
      and floor.number() == true_quotient(x.number(), size, :floor) {
    result.0.number() == true_quotient(x.number(), size, rounding)
      and result.1.number() == true_remainder(x.number(), size, rounding)
  }

  by = magnitude(@value)
  low_bits = by.minus(one<T.Bits>())
  prove by.number() == size and low_bits.number() == size - 1
  rest = if is_masked(form, place) {
    x.to_bits().masked(low_bits)
  } else {
    @minus_multiple(x, floor).to_bits()
  }

  proof nearest_by_floor(x.number(), size, rounding)
  proof quotient_is_no_larger(x.number(), size, rounding)
  proof mask_gives_modulo(x.to_bits(), low_bits, @shift)
  proof wrapping_keeps_low_bits(x.number(), x.to_bits().number(), @shift, T.bits)
  prove if @form is :shift {
    x.to_bits().masked(low_bits).number() == words.modulo(x.number(), size)
  }

  prove if floor.number() == true_quotient(x.number(), size, :floor) {
    @minus_multiple(x, floor).number() == words.modulo(x.number(), size)
  }

  prove (floor.to_bits().number() % 2 == 1) == (floor.number() % 2 != 0)
  is_up = is_raised(rounding, by, floor.to_bits(), rest, is_negative: x < zero<T>())
  (floor.plus(T.from_bool(is_up)), T.from_bits(rest.minus(by.unless(not is_up))))
}

// Slices have their own functions for these roundings, so that the others take no longer to start.

simd fn UnsignedDivisor.nearest_quotients_into(
  self,
  values: [T],
  edit out: [T],
  rounding: Rounding,
) {
  require out.size == values.size
  proved require rounding.is_nearest()
  claim every i, x in values {
    out[i].number() == true_quotient(x.number(), @value.number(), rounding)
  }

  if takes_any_rows(@form, rounding, values) {
    return @answer_in_rows(:nearest(@cutoffs(rounding)), values, edit out)
  }

  @map_by_form(
    values,
    edit out,
    (form, x) => @nearest(form, :in_row, rounding, x, @floor(form, :in_row, x)).0,
  )
}

// Has a loop for each form. `f` gets a value, and its nearest quotient and remainder by the
// magnitude.
inline fn SignedDivisor.map_nearest(
  self,
  values: [T],
  edit out: [T],
  rounding: Rounding,
  f: fn(T, (T, T)) -> T,
) {
  require out.size == values.size

  simd512.enable()
  if @form is :shift {
    map_into(
      values,
      edit out,
      x => f(x, @nearest(:shift, :in_row, rounding, x, @floor_by_shifting(x))),
    )
  } else {
    map_into(
      values,
      edit out,
      x => f(x, @nearest(:multiply, :in_row, rounding, x, @by_multiplying(:in_row, :floor, x))),
    )
  }
}

simd fn SignedDivisor.nearest_quotients_into(self, values: [T], edit out: [T], rounding: Rounding) {
  require out.size == values.size
  proved require rounding.is_nearest()
  claim every i, x in values {
    not @can_divide(x, rounding)
      or out[i].number() == true_quotient(x.number(), @value.number(), rounding)
  }

  prove every x in values {
    true_quotient(x.number(), @value.number(), rounding)
      == (if @value.number() < 0 { -1 } else { 1 })
        * true_quotient(x.number(), absolute(@value.number()), rounding)
  } by {
    mirroring_is_exact(x.number(), @value.number(), rounding)
  }

  if takes_any_rows(@form, rounding, values) {
    return @answer_in_rows(:signed_quotient(@nearest_signs(rounding)), values, edit out)
  }

  sign = sign_mask(@value)
  @map_nearest(values, edit out, rounding, (_, (quotient, _)) => quotient.flipped(sign).minus(sign))
}

simd fn SignedDivisor.nearest_remainders_into(
  self,
  values: [T],
  edit out: [T],
  rounding: Rounding,
) {
  require out.size == values.size
  proved require rounding.is_nearest()
  claim every i, x in values {
    out[i].number() == true_remainder(x.number(), absolute(@value.number()), rounding)
  }

  if takes_any_rows(@form, rounding, values) {
    return @answer_in_rows(:signed_remainder(@nearest_signs(rounding)), values, edit out)
  }

  @map_nearest(values, edit out, rounding, (_, (_, rest)) => rest)
}
