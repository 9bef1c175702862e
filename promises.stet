part of divisor

// The promise of the nine slice calls that can overflow, which each of them claims in these terms.
// Either a call fails at the first value whose answer doesn't fit, and writes nothing, or every
// answer fits and is right. So it fails exactly when some answer doesn't fit.

// Whether the quotient of x fits in T.
inline spec fn SignedDivisor.can_divide(self, x: T, rounding: Rounding) -> Bool {
  fits<T>(true_quotient(x.number(), @value.number(), rounding))
}

// Whether the multiple that x is rounded to fits in T.
pub spec fn UnsignedDivisor.can_snap(self, x: T, rounding: Rounding) -> Bool {
  0 <= true_multiple(x.number(), @value.number(), rounding) < 1 << T.bits
}

pub spec fn SignedDivisor.can_snap(self, x: T, rounding: Rounding) -> Bool {
  fits<T>(true_multiple(x.number(), @value.number(), rounding))
}

// Whether `index` is the position of the first value that isn't allowed.
inline spec fn is_first_refused<T: Word>(index: Size, values: [T], allows: fn(T) -> Bool) -> Bool {
  index < values.size and not allows(values[index]) and every x in values[..index] { allows(x) }
}

spec fn SignedDivisor.overflows_at(self, i: Size, values: [T], rounding: Rounding) -> Bool {
  is_first_refused(i, values, x => @can_divide(x, rounding))
}

spec fn UnsignedDivisor.snap_overflows_at(self, i: Size, values: [T], rounding: Rounding) -> Bool {
  is_first_refused(i, values, x => @can_snap(x, rounding))
}

spec fn SignedDivisor.snap_overflows_at(self, i: Size, values: [T], rounding: Rounding) -> Bool {
  is_first_refused(i, values, x => @can_snap(x, rounding))
}

// These say that every value's answer fits, and is at the same position in `out`. Without `inline`,
// the 128-bit proofs take a long search, which every importer would repeat.

inline spec fn SignedDivisor.are_quotients(self, out: [T], xs: [T], rounding: Rounding) -> Bool {
  out.size == xs.size and (every x in xs { @can_divide(x, rounding) }) and every i, x in xs {
    out[i].number() == true_quotient(x.number(), @value.number(), rounding)
  }
}

inline spec fn UnsignedDivisor.are_multiples(self, out: [T], xs: [T], rounding: Rounding) -> Bool {
  out.size == xs.size and (every x in xs { @can_snap(x, rounding) }) and every i, x in xs {
    out[i].number() == true_multiple(x.number(), @value.number(), rounding)
  }
}

inline spec fn SignedDivisor.are_multiples(self, out: [T], xs: [T], rounding: Rounding) -> Bool {
  out.size == xs.size and (every x in xs { @can_snap(x, rounding) }) and every i, x in xs {
    out[i].number() == true_multiple(x.number(), @value.number(), rounding)
  }
}
