// Makes every call from generic functions, whose guards a release proves for an unknown type. The
// script no-panics.sh releases it in another project, under `must not panic`.

import divisor { Rounding, Signed, SignedDivisor, Unsigned, UnsignedDivisor }

// As README.md says, a generic function that calls `new` has to be `inline`.
inline fn prepare<T: Signed>(value: T) -> (UnsignedDivisor<T.Bits>, SignedDivisor<T>) {
  (UnsignedDivisor<T.Bits>.new(value.to_bits()), SignedDivisor<T>.new(value))
}

fn use_unsigned<T: Unsigned>(by: UnsignedDivisor<T>, xs: [T], rounding: Rounding) -> List<T> {
  for x in xs {
    _ = (by.quotient(x, rounding), by.remainder(x), by.shortfall(x), by.divides(x))
    _ = by.snap(x, rounding)
  }

  _ = (by.quotients(xs, rounding), by.remainders(xs), by.shortfalls(xs), by.divisibility(xs))
  _ = by.snap_each(xs, rounding)

  var out = copy xs, flags = List.filled(xs.size, false)
  by.quotients_into(xs, edit out, rounding)
  by.remainders_into(xs, edit out)
  by.shortfalls_into(xs, edit out)
  by.divisibility_into(xs, edit flags)
  by.snap_each_into(xs, edit out, rounding)
  by.snap_each_in_place(edit out, rounding)
  by.quotients_in_place(edit out, rounding)
  out
}

fn use_signed<T: Signed>(by: SignedDivisor<T>, xs: [T], rounding: Rounding) -> List<T> {
  for x in xs {
    _ = (by.quotient(x, rounding), by.remainder(x, rounding), by.divides(x), by.snap(x, rounding))
  }

  _ = (by.quotients(xs, rounding), by.remainders(xs, rounding), by.divisibility(xs))
  _ = by.snap_each(xs, rounding)

  var out = copy xs, flags = List.filled(xs.size, false)
  by.quotients_into(xs, edit out, rounding)
  by.remainders_into(xs, edit out, rounding)
  by.divisibility_into(xs, edit flags)
  by.snap_each_into(xs, edit out, rounding)
  by.snap_each_in_place(edit out, rounding)
  by.quotients_in_place(edit out, rounding)
  out
}

fn main() {
  (unsigned, signed) = prepare(i16(60))
  Console.print("{use_unsigned(unsigned, [0, 150, 200], :ceiling)}")
  Console.print("{use_signed(signed, [-61, 59, 90, 120], :floor)}")
}
