part of divisor

// A value can't be recovered from its answer, so these look through the whole slice for an overflow
// before they replace its first batch.

// Replaces each value with its quotient.
pub fn UnsignedDivisor.quotients_in_place(
  self,
  edit values: [T],
  rounding: Rounding = :toward_zero,
) {
  claim every i, x in old values {
    values[i].number() == true_quotient(x.number(), @value.number(), rounding)
  }

  replace_each(edit values, (batch, edit out) => @quotients_into(batch, edit out, rounding))
}

// Replaces each value with its quotient. If one doesn't fit, it changes nothing.
pub fn SignedDivisor.quotients_in_place(self, edit values: [T], rounding: Rounding = :toward_zero)
    fails OverflowAt {
  claim if succeeds { @are_quotients(values, old values, rounding) }
  claim if fails OverflowAt { index } { @overflows_at(index, values, rounding) }
  claim if fails { values == old values }

  // Without this step the proof takes a long search, which every importer would repeat.
  prove every x in values {
    @can_divide(x, rounding) == not (@is_minus_one() and x == least<T>())
  } by {
    mirroring_is_exact(x.number(), @value.number(), rounding)
    quotient_is_no_larger(x.number(), absolute(@value.number()), @mirrored(rounding))
  }

  @refuse_overflow(values)
  replace_each(
    edit values,
    (batch, edit out) => @wrapping_quotients_into(batch, edit out, rounding),
  )
}

// Replaces each value with its multiple. If one doesn't fit, it changes nothing.
pub fn UnsignedDivisor.snap_each_in_place(self, edit values: [T], rounding: Rounding = :toward_zero)
    fails MultipleOverflowAt {
  claim if succeeds { @are_multiples(values, old values, rounding) }
  claim if fails MultipleOverflowAt { index } { @snap_overflows_at(index, values, rounding) }
  claim if fails { values == old values }

  @limits(rounding).refuse_outside(values, find_outside)
  replace_each(edit values, (batch, edit out) => @wrapping_snap_into(batch, edit out, rounding))
}

// Replaces each value with its multiple. If one doesn't fit, it changes nothing.
pub fn SignedDivisor.snap_each_in_place(self, edit values: [T], rounding: Rounding = :toward_zero)
    fails MultipleOverflowAt {
  claim if succeeds { @are_multiples(values, old values, rounding) }
  claim if fails MultipleOverflowAt { index } { @snap_overflows_at(index, values, rounding) }
  claim if fails { values == old values }

  @limits(rounding).refuse_outside(values, find_outside)
  replace_each(edit values, (batch, edit out) => @wrapping_snap_into(batch, edit out, rounding))
}
