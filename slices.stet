part of divisor

// Has a loop for each form, so that none of them tests the form as it runs.
inline fn UnsignedDivisor.map_by_form(self, values: [T], edit out: [T], f: fn(Form, T) -> T) {
  require out.size == values.size

  simd512.enable()
  match @form {
    :shift => map_into(values, edit out, x => f(:shift, x))
    :multiply => map_into(values, edit out, x => f(:multiply, x))
    :multiply_with_correction => map_into(values, edit out, x => f(:multiply_with_correction, x))
  }
}

// Writes each value's quotient to the same position in `out`.
pub simd fn UnsignedDivisor.quotients_into(
  self,
  values: [T],
  edit out: [T],
  rounding: Rounding = :toward_zero,
) {
  require out.size == values.size
  claim every i, x in values {
    out[i].number() == true_quotient(x.number(), @value.number(), rounding)
  }

  match rounding {
    :half_even | :half_up => @nearest_quotients_into(values, edit out, rounding)
    :ceiling if takes_wide_rows(@form, values) =>
      answer_each(@reciprocal(), :ceiling, values, edit out, n => T.from_u128(n))
    _ if takes_wide_rows(@form, values) =>
      answer_each(@reciprocal(), :floor, values, edit out, n => T.from_u128(n))
    :floor | :toward_zero => @map_by_form(values, edit out, (form, x) => @floor(form, :in_row, x))
    :ceiling => @map_by_form(values, edit out, (form, x) => @ceiling(form, :in_row, x))
  }
}

// Writes each value's remainder to the same position in `out`.
pub simd fn UnsignedDivisor.remainders_into(self, values: [T], edit out: [T]) {
  require out.size == values.size
  claim every i, x in values {
    out[i].number() == true_remainder(x.number(), @value.number(), :floor)
  }

  if takes_wide_rows(@form, values) {
    return answer_each(@reciprocal(), :remainder, values, edit out, n => T.from_u128(n))
  }

  @map_by_form(values, edit out, (form, x) => @above_multiple(form, :in_row, x))
}

// Writes each value's shortfall to the same position in `out`.
pub simd fn UnsignedDivisor.shortfalls_into(self, values: [T], edit out: [T]) {
  require out.size == values.size
  claim every i, x in values {
    out[i].number() == -true_remainder(x.number(), @value.number(), :ceiling)
  }

  if takes_wide_rows(@form, values) {
    return answer_each(@reciprocal(), :shortfall, values, edit out, n => T.from_u128(n))
  }

  @map_by_form(values, edit out, (form, x) => @below_multiple(form, :in_row, x))
}

// Returns each value's quotient, in a new list.
pub fn UnsignedDivisor.quotients(self, values: [T], rounding: Rounding = :toward_zero) -> List<T> {
  claim result.size == values.size
  claim every i, x in values {
    result[i].number() == true_quotient(x.number(), @value.number(), rounding)
  }

  new_list(values, zero<T>(), (piece, edit out) => @quotients_into(piece, edit out, rounding))
}

// Returns each value's remainder, in a new list.
pub fn UnsignedDivisor.remainders(self, values: [T]) -> List<T> {
  claim result.size == values.size
  claim every i, x in values {
    result[i].number() == true_remainder(x.number(), @value.number(), :floor)
  }

  new_list(values, zero<T>(), (piece, edit out) => @remainders_into(piece, edit out))
}

// Returns each value's shortfall, in a new list.
pub fn UnsignedDivisor.shortfalls(self, values: [T]) -> List<T> {
  claim result.size == values.size
  claim every i, x in values {
    result[i].number() == -true_remainder(x.number(), @value.number(), :ceiling)
  }

  new_list(values, zero<T>(), (piece, edit out) => @shortfalls_into(piece, edit out))
}

// Has a loop for each form and direction, which `f` gets as literals.
inline fn SignedDivisor.map_by_case(
  self,
  values: [T],
  edit out: [T],
  direction: Direction,
  f: fn(Form, Direction, T) -> T,
) {
  require out.size == values.size

  simd512.enable()
  match (@form is :shift, direction) {
    (true, :floor) => map_into(values, edit out, x => f(:shift, :floor, x))
    (true, :ceiling) => map_into(values, edit out, x => f(:shift, :ceiling, x))
    (true, _) => map_into(values, edit out, x => f(:shift, :toward_zero, x))
    (false, :floor) => map_into(values, edit out, x => f(:multiply, :floor, x))
    (false, :ceiling) => map_into(values, edit out, x => f(:multiply, :ceiling, x))
    (false, _) => map_into(values, edit out, x => f(:multiply, :toward_zero, x))
  }
}

// Writes each value's quotient to the same position in `out`. If one doesn't fit, it writes
// nothing.
pub fn SignedDivisor.quotients_into(
  self,
  values: [T],
  edit out: [T],
  rounding: Rounding = :toward_zero,
) fails OverflowAt {
  require out.size == values.size
  claim if succeeds { @are_quotients(out, values, rounding) }
  claim if fails OverflowAt { index } { @overflows_at(index, values, rounding) }
  claim if fails { out == old out }

  @refuse_overflow(values)
  @wrapping_quotients_into(values, edit out, rounding)
}

inline fn SignedDivisor.refuse_overflow(self, values: [T]) fails OverflowAt {
  if @is_minus_one() and values.find(least<T>()) is some(index) { fail OverflowAt { index } }
}

// The one quotient that doesn't fit would wrap here, so callers refuse it first.
simd fn SignedDivisor.wrapping_quotients_into(
  self,
  values: [T],
  edit out: [T],
  rounding: Rounding,
) {
  require out.size == values.size
  claim every i, x in values {
    not @can_divide(x, rounding)
      or out[i].number() == true_quotient(x.number(), @value.number(), rounding)
  }

  if rounding.is_nearest() { return @nearest_quotients_into(values, edit out, rounding) }
  direction: Direction = @mirrored(rounding)

  prove every x in values {
    @can_divide(x, rounding) == not (@is_minus_one() and x == least<T>())
      and true_quotient(x.number(), @value.number(), rounding)
        == (if @value.number() < 0 { -1 } else { 1 })
          * true_quotient(x.number(), absolute(@value.number()), @mirrored(rounding))
  } by {
    mirroring_is_exact(x.number(), @value.number(), rounding)
    quotient_is_no_larger(x.number(), absolute(@value.number()), @mirrored(rounding))
  }

  if takes_wide_rows(@form, values) {
    return answer_each(
      @reciprocal(),
      :signed_quotient(@signs(direction)),
      values,
      edit out,
      n => T.from_u128(n),
    )
  }

  if @value < zero<T>() {
    @map_by_case(
      values,
      edit out,
      direction,
      (form, way, x) => zero<T>().minus(@by_magnitude(form, :in_row, way, x)),
    )
  } else {
    @map_by_case(
      values,
      edit out,
      direction,
      (form, way, x) => @by_magnitude(form, :in_row, way, x),
    )
  }
}

// Writes each value's remainder to the same position in `out`.
pub simd fn SignedDivisor.remainders_into(
  self,
  values: [T],
  edit out: [T],
  rounding: Rounding = :toward_zero,
) {
  require out.size == values.size
  claim every i, x in values {
    out[i].number() == true_remainder(x.number(), @value.number(), rounding)
  }

  prove every x in values {
    true_remainder(x.number(), @value.number(), rounding)
      == true_remainder(x.number(), absolute(@value.number()), @mirrored(rounding))
  } by {
    mirroring_is_exact(x.number(), @value.number(), rounding)
  }

  if rounding.is_nearest() { return @nearest_remainders_into(values, edit out, rounding) }
  direction: Direction = @mirrored(rounding)
  if takes_wide_rows(@form, values) {
    return answer_each(
      @reciprocal(),
      :signed_remainder(@signs(direction)),
      values,
      edit out,
      n => T.from_u128(n),
    )
  }

  @map_by_case(values, edit out, direction, (form, way, x) => @left_over(form, :in_row, way, x))
}

// Returns each value's quotient, in a new list.
pub fn SignedDivisor.quotients(self, values: [T], rounding: Rounding = :toward_zero) -> List<T>
    fails OverflowAt {
  claim if succeeds { @are_quotients(result, values, rounding) }
  claim if fails OverflowAt { index } { @overflows_at(index, values, rounding) }

  @refuse_overflow(values)
  prove every x in values { @can_divide(x, rounding) }

  new_list(
    values,
    zero<T>(),
    (piece, edit out) => @wrapping_quotients_into(piece, edit out, rounding),
  )
}

// Returns each value's remainder, in a new list.
pub fn SignedDivisor.remainders(self, values: [T], rounding: Rounding = :toward_zero) -> List<T> {
  claim result.size == values.size
  claim every i, x in values {
    result[i].number() == true_remainder(x.number(), @value.number(), rounding)
  }

  new_list(values, zero<T>(), (piece, edit out) => @remainders_into(piece, edit out, rounding))
}

// Leaves out whichever half of the test every value would pass.
inline fn MultipleTest.test_each<T: Unsigned, V: Word>(
  self,
  values: [V],
  edit out: [Bool],
  magnitude_of: fn(V) -> T,
) {
  require out.size == values.size

  simd512.enable()
  prove if @inverse == one<T>() { @divisor() == 1 << @twos }
  prove if @low_bits == zero<T>() { @divisor() == @odd.number() }
  if @inverse == one<T>() {
    map_into(values, edit out, x => @has_twos(magnitude_of(x)))
  } else if @low_bits == zero<T>() {
    map_into(values, edit out, x => @has_odd_part(magnitude_of(x)))
  } else {
    map_into(values, edit out, x => @passes(magnitude_of(x)))
  }
}

// Writes whether each value is a multiple of the divisor to the same position in `out`.
pub simd fn UnsignedDivisor.divisibility_into(self, values: [T], edit out: [Bool]) {
  require out.size == values.size
  claim every i, x in values { out[i] == (x.number() % @value.number() == 0) }

  if takes_wide_rows(@form, values) {
    return answer_each(@reciprocal(), :remainder, values, edit out, n => lanes.is_zero(n))
  }

  @multiples.test_each(values, edit out, x => x)
}

// Returns whether each value is a multiple of the divisor, in a new list.
pub fn UnsignedDivisor.divisibility(self, values: [T]) -> List<Bool> {
  claim result.size == values.size
  claim every i, x in values { result[i] == (x.number() % @value.number() == 0) }

  new_list(values, false, (piece, edit out) => @divisibility_into(piece, edit out))
}

// Writes whether each value is a multiple of the divisor to the same position in `out`.
pub simd fn SignedDivisor.divisibility_into(self, values: [T], edit out: [Bool]) {
  require out.size == values.size
  claim every i, x in values { out[i] == (x.number() % @value.number() == 0) }

  prove every x in values {
    (x.number() % @value.number() == 0) == (absolute(x.number()) % absolute(@value.number()) == 0)
  }

  if takes_wide_rows(@form, values) {
    prove every x in values {
      true_remainder(x.number(), absolute(@value.number()), :toward_zero)
        == x.number() % @value.number()
    }

    return answer_each(
      @reciprocal(),
      :signed_remainder(@signs(:toward_zero)),
      values,
      edit out,
      n => lanes.is_zero(n),
    )
  }

  @multiples.test_each(values, edit out, x => magnitude(x))
}

// Returns whether each value is a multiple of the divisor, in a new list.
pub fn SignedDivisor.divisibility(self, values: [T]) -> List<Bool> {
  claim result.size == values.size
  claim every i, x in values { result[i] == (x.number() % @value.number() == 0) }

  new_list(values, false, (piece, edit out) => @divisibility_into(piece, edit out))
}
