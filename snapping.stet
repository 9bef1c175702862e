part of divisor

// Rounds x to a multiple of the divisor. It fails if that multiple doesn't fit in T.
pub inline fn UnsignedDivisor.snap(self, x: T, rounding: Rounding = :toward_zero) -> T
    fails MultipleOverflow {
  claim fails == not @can_snap(x, rounding)
  claim if succeeds {
    result.number() == true_multiple(x.number(), @value.number(), rounding)
  }

  quotient = @quotient(x, rounding)
  multiple = quotient.times(@value)

  // A multiple is less than one step past the end of the type, so it wraps to less than one step.
  has_wrapped = (multiple < @value) & (quotient != zero<T>())
  can_go_up = (rounding is :ceiling) | rounding.is_nearest()
  if can_go_up & has_wrapped { fail MultipleOverflow {} }
  multiple
}

// Rounds x to a multiple of the divisor, whose sign makes no difference. It fails if that multiple
// doesn't fit in T.
pub inline fn SignedDivisor.snap(self, x: T, rounding: Rounding = :toward_zero) -> T
    fails MultipleOverflow {
  claim fails == not @can_snap(x, rounding)
  claim if succeeds {
    result.number() == true_multiple(x.number(), @value.number(), rounding)
  }

  // `remainder` mirrors the rounding for a negative divisor, which mirroring it here undoes. It
  // would be plainer not to, but a caller's loop over i16 or i32 then takes up to 40% longer.
  rest = @remainder(x, @mirrored(rounding))
  proof mirroring_is_exact(x.number(), @value.number(), @mirrored(rounding))
  proof multiple_is_near(x.number(), absolute(@value.number()), rounding)
  prove true_multiple(x.number(), @value.number(), rounding) == x.number() - rest.number()
  prove if rounding is :toward_zero { fits<T>(x.number() - rest.number()) }
  multiple = x.minus(rest)
  has_wrapped = (multiple > x) != (rest < zero<T>())
  if (rounding is not :toward_zero) & has_wrapped { fail MultipleOverflow {} }
  multiple
}
