part of divisor

// Writes each value's multiple to the same position in `out`. If one doesn't fit, it writes
// nothing.
pub fn UnsignedDivisor.snap_each_into(
  self,
  values: [T],
  edit out: [T],
  rounding: Rounding = :toward_zero,
) fails MultipleOverflowAt {
  require out.size == values.size
  claim if succeeds { @are_multiples(out, values, rounding) }
  claim if fails MultipleOverflowAt { index } { @snap_overflows_at(index, values, rounding) }
  claim if fails { out == old out }

  @limits(rounding).refuse_outside(values, find_outside)
  @wrapping_snap_into(values, edit out, rounding)
}

// Returns each value's multiple, in a new list.
pub fn UnsignedDivisor.snap_each(self, values: [T], rounding: Rounding = :toward_zero) -> List<T>
    fails MultipleOverflowAt {
  claim if succeeds { @are_multiples(result, values, rounding) }
  claim if fails MultipleOverflowAt { index } { @snap_overflows_at(index, values, rounding) }

  @limits(rounding).refuse_outside(values, find_outside_in_pieces)
  prove every x in values { @can_snap(x, rounding) }
  new_list(values, zero<T>(), (piece, edit out) => @wrapping_snap_into(piece, edit out, rounding))
}

// A multiple that doesn't fit would wrap here, so callers refuse it first.
simd fn UnsignedDivisor.wrapping_snap_into(self, values: [T], edit out: [T], rounding: Rounding) {
  require out.size == values.size
  claim every i, x in values {
    not @can_snap(x, rounding)
      or out[i].number() == true_multiple(x.number(), @value.number(), rounding)
  }

  prove every x in values {
    true_multiple(x.number(), @value.number(), rounding)
      == x.number() - true_remainder(x.number(), @value.number(), rounding)
  }

  match rounding {
    _ if takes_any_rows(@form, rounding, values) =>
      @answer_in_rows(:multiple(@cutoffs(rounding)), values, edit out)
    :floor | :toward_zero => @map_by_form(values, edit out, (form, x) => @snap_down(form, x))
    :ceiling => @map_by_form(values, edit out, (form, x) => @snap_up(form, x))
    :half_even | :half_up => @map_by_form(
      values,
      edit out,
      (form, x) => x.minus(@nearest(form, :in_row, rounding, x, @floor(form, :in_row, x)).1),
    )
  }
}

inline fn UnsignedDivisor.snap_down(self, form: Form, x: T) -> T {
  claim if form == @form {
    result.number() == true_multiple(x.number(), @value.number(), :floor)
  }

  if form is :shift { return x.minus(@above_multiple(form, :in_row, x)) }
  @floor(form, :in_row, x).times(@value)
}

inline fn UnsignedDivisor.snap_up(self, form: Form, x: T) -> T {
  claim if form == @form {
    wraps_to(true_multiple(x.number(), @value.number(), :ceiling), result)
  }

  if form is :shift { return x.plus(@below_multiple(form, :in_row, x)) }
  @ceiling(form, :in_row, x).times(@value)
}

// Writes each value's multiple to the same position in `out`. If one doesn't fit, it writes
// nothing.
pub fn SignedDivisor.snap_each_into(
  self,
  values: [T],
  edit out: [T],
  rounding: Rounding = :toward_zero,
) fails MultipleOverflowAt {
  require out.size == values.size
  claim if succeeds { @are_multiples(out, values, rounding) }
  claim if fails MultipleOverflowAt { index } { @snap_overflows_at(index, values, rounding) }
  claim if fails { out == old out }

  @limits(rounding).refuse_outside(values, find_outside)
  @wrapping_snap_into(values, edit out, rounding)
}

// Returns each value's multiple, in a new list.
pub fn SignedDivisor.snap_each(self, values: [T], rounding: Rounding = :toward_zero) -> List<T>
    fails MultipleOverflowAt {
  claim if succeeds { @are_multiples(result, values, rounding) }
  claim if fails MultipleOverflowAt { index } { @snap_overflows_at(index, values, rounding) }

  @limits(rounding).refuse_outside(values, find_outside_in_pieces)
  prove every x in values { @can_snap(x, rounding) }
  new_list(values, zero<T>(), (piece, edit out) => @wrapping_snap_into(piece, edit out, rounding))
}

// A multiple that doesn't fit would wrap here, so callers refuse it first.
simd fn SignedDivisor.wrapping_snap_into(self, values: [T], edit out: [T], rounding: Rounding) {
  require out.size == values.size
  claim every i, x in values {
    not @can_snap(x, rounding)
      or out[i].number() == true_multiple(x.number(), @value.number(), rounding)
  }

  prove every x in values {
    true_multiple(x.number(), @value.number(), rounding)
        == true_multiple(x.number(), absolute(@value.number()), rounding)
      and true_multiple(x.number(), @value.number(), rounding)
        == x.number() - true_remainder(x.number(), absolute(@value.number()), rounding)
  }

  if takes_any_rows(@form, rounding, values) {
    signs = if rounding.is_nearest() { @nearest_signs(rounding) } else { @signs(rounding) }
    prove signs.rounding == rounding
    @answer_in_rows(:signed_multiple(signs), values, edit out)
  } else if not rounding.is_nearest() {
    @map_by_case(values, edit out, rounding, (form, way, x) => @snapped(form, way, x))
  } else {
    @map_nearest(values, edit out, rounding, (x, (_, rest)) => x.minus(rest))
  }
}

inline fn SignedDivisor.snapped(self, form: Form, direction: Direction, x: T) -> T {
  claim if form == @form {
    wraps_to(true_multiple(x.number(), absolute(@value.number()), direction), result)
  }

  prove if @form is :shift { absolute(@value.number()) == 1 << @shift }
  if form is :shift { @by_masking(direction, x).0 } else { @snapped_by_multiplying(direction, x) }
}

inline fn SignedDivisor.snapped_by_multiplying(self, direction: Direction, x: T) -> T {
  claim if @form is :multiply {
    wraps_to(true_multiple(x.number(), absolute(@value.number()), direction), result)
  }

  quotient = @by_multiplying(:in_row, direction, x)
  factor = T.from_bits(magnitude(@value))

  // Without these steps, the proof for i128 fails in some programs that import it.
  prove if @form is :multiply { factor.number() == absolute(@value.number()) }
  proof product_is_multiple(
    x.number(),
    absolute(@value.number()),
    direction,
    quotient.number(),
    factor.number(),
  )
  quotient.times(factor)
}
