part of divisor

inline fn map_into<T: Plain, R: Plain>(values: [T], edit out: [R], f: fn(T) -> R) {
  require out.size == values.size

  for i in 0..values.size { out[i] = f(values[i]) }
}

// Has a loop for each form, so that none of them tests the form as it runs.
inline fn UnsignedDivisor.map_by_form(self, values: [T], edit out: [T], f: fn(Form, T) -> T) {
  require out.size == values.size

  match @form {
    :shift => map_into(values, edit out, x => f(:shift, x))
    :multiply => map_into(values, edit out, x => f(:multiply, x))
    :multiply_with_correction => map_into(values, edit out, x => f(:multiply_with_correction, x))
  }
}

// Writes each value's quotient to the same position in `out`.
pub simd fn UnsignedDivisor.quotients_into(
  self,
  values: [T],
  edit out: [T],
  rounding: Rounding = :toward_zero,
) {
  require out.size == values.size

  match rounding {
    :floor | :toward_zero => @map_by_form(values, edit out, (form, x) => @floor(form, x))
    :ceiling => @map_by_form(values, edit out, (form, x) => @ceiling(form, x))
  }
}

// Writes each value's remainder to the same position in `out`.
pub simd fn UnsignedDivisor.remainders_into(self, values: [T], edit out: [T]) {
  require out.size == values.size

  @map_by_form(values, edit out, (form, x) => @above_multiple(form, x))
}

// Writes each value's shortfall to the same position in `out`.
pub simd fn UnsignedDivisor.shortfalls_into(self, values: [T], edit out: [T]) {
  require out.size == values.size

  @map_by_form(values, edit out, (form, x) => @below_multiple(form, x))
}

// Returns each value's quotient, in a new list.
pub fn UnsignedDivisor.quotients(self, values: [T], rounding: Rounding = :toward_zero) -> List<T> {
  var out = List.filled(values.size, zero<T>())
  @quotients_into(values, edit out, rounding)
  out
}

// Returns each value's remainder, in a new list.
pub fn UnsignedDivisor.remainders(self, values: [T]) -> List<T> {
  var out = List.filled(values.size, zero<T>())
  @remainders_into(values, edit out)
  out
}

// Returns each value's shortfall, in a new list.
pub fn UnsignedDivisor.shortfalls(self, values: [T]) -> List<T> {
  var out = List.filled(values.size, zero<T>())
  @shortfalls_into(values, edit out)
  out
}
