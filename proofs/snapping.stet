part of divisor

proof fn multiple_is_near(x: Int, by: Int, rounding: Rounding) {
  require by > 0

  spec multiple = true_multiple(x, by, rounding)
  claim multiple == x - true_remainder(x, by, rounding) and x - by < multiple < x + by
  claim if x < 0 { multiple <= 0 } else { multiple >= 0 }
}

proof fn product_is_multiple(x: Int, by: Int, rounding: Rounding, quotient: Int, factor: Int) {
  require by > 0
  claim if quotient == true_quotient(x, by, rounding) and factor == by {
    true_multiple(x, by, rounding) == quotient * factor
  }
}

proof fn negating_is_opposite(x: Int, by: Int, rounding: Rounding) {
  require by > 0
  claim true_multiple(x, by, rounding) == -true_multiple(-x, by, rounding.opposite())

  prove true_quotient(x, by, rounding) == -true_quotient(-x, by, rounding.opposite())
}

// The greatest value that isn't snapped past `end`, which has `steps` whole steps in it.
spec fn last_within(rounding: Rounding, by: Int, steps: Int) -> Int {
  steps * by + cutoff_for(rounding, by, steps % 2 == 1)
}

proof fn cutoff_gives_limit(x: Int, by: Int, rounding: Rounding, end: Int, steps: Int) {
  require by > 0, end >= 0, is_floor(steps, end, by)
  claim if x >= 0 {
    (true_multiple(x, by, rounding) <= end) == (x <= last_within(rounding, by, steps))
  }

  if x < 0 { return }

  // Only the values in the last step can go either way, and their remainder decides.
  (quotient, rest) = (x / by, x % by)
  wide_rows.cutoff_decides(x, by, rounding, quotient, rest)
  prove (true_multiple(x, by, rounding) <= end) == (true_quotient(x, by, rounding) <= steps)
  prove 0 <= cutoff_for(rounding, by, steps % 2 == 1) < by
  if quotient < steps {
    prove x < steps * by
  } else if quotient > steps {
    prove x >= steps * by + by
  }
}

// `raised` is x, plus `by - 1` if it's rounded up.
proof fn masking_snaps(x: Int, by: Int, rounding: Rounding, raised: Int) {
  require by > 0, not rounding.is_nearest()
  require raised
    == if rounding is :ceiling or (rounding is :toward_zero and x < 0) { x + by - 1 } else { x }
  claim true_multiple(x, by, rounding) == raised - words.modulo(raised, by)
}
