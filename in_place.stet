part of divisor

// A value can't be recovered from its answer, so these look through the whole slice for an overflow
// before they replace its first batch.

// Replaces each value with its quotient.
pub fn UnsignedDivisor.quotients_in_place(
  self,
  edit values: [T],
  rounding: Rounding = :toward_zero,
) {
  replace_each(edit values, (batch, edit out) => @quotients_into(batch, edit out, rounding))
}

// Replaces each value with its quotient. If one doesn't fit, it changes nothing.
pub fn SignedDivisor.quotients_in_place(self, edit values: [T], rounding: Rounding = :toward_zero)
    fails OverflowAt {
  @refuse_overflow(values)
  replace_each(
    edit values,
    (batch, edit out) => @wrapping_quotients_into(batch, edit out, rounding),
  )
}

// Replaces each value with its multiple. If one doesn't fit, it changes nothing.
pub fn UnsignedDivisor.snap_each_in_place(self, edit values: [T], rounding: Rounding = :toward_zero)
    fails MultipleOverflowAt {
  @limits(rounding).refuse_outside(values)
  replace_each(edit values, (batch, edit out) => @wrapping_snap_into(batch, edit out, rounding))
}

// Replaces each value with its multiple. If one doesn't fit, it changes nothing.
pub fn SignedDivisor.snap_each_in_place(self, edit values: [T], rounding: Rounding = :toward_zero)
    fails MultipleOverflowAt {
  @limits(rounding).refuse_outside(values)
  replace_each(edit values, (batch, edit out) => @wrapping_snap_into(batch, edit out, rounding))
}
