// Worked examples of the nearest roundings. The other files compare them with big integers.

import divisor { Overflow, OverflowAt, Rounding, Signed, SignedDivisor, Unsigned, UnsignedDivisor }
import u128 { U128 }

// Each of these tries one value at a time, a new list and a buffer.
fn expect_unsigned<T: Unsigned>(value: T, xs: [T], rounding: Rounding, quotients: [T]) {
  by = UnsignedDivisor<T>.new(value)
  var out = copy xs
  by.quotients_into(xs, edit out, rounding)
  expect out == quotients and by.quotients(xs, rounding) == quotients
  expect xs.map(x => by.quotient(x, rounding)) == quotients
}

fn expect_signed<T: Signed>(
  value: T,
  xs: [T],
  rounding: Rounding,
  quotients: [T],
  remainders: [T],
) {
  by = SignedDivisor<T>.new(value)
  var out = copy xs
  by.quotients_into(xs, edit out, rounding)
  expect out == quotients and by.quotients(xs, rounding) == quotients
  expect xs.map(x => by.quotient(x, rounding)) == quotients

  by.remainders_into(xs, edit out, rounding)
  expect out == remainders and by.remainders(xs, rounding) == remainders
  expect xs.map(x => by.remainder(x, rounding)) == remainders
}

test "the nearest roundings differ only on a tie, and a negative divisor negates the quotient" {
  sign = each(1, -1)
  xs = [14, 15, 25, 26, -15, -25, -17]
  even = [1, 2, 2, 3, -2, -2, -2].map(n => sign * n)
  expect_signed<Int>(sign * 10, xs, :half_even, even, [4, -5, 5, -4, 5, -5, 3])
  up = [1, 2, 3, 3, -2, -3, -2].map(n => sign * n)
  expect_signed<Int>(sign * 10, xs, :half_up, up, [4, -5, -5, -4, 5, 5, 3])
}

test "a nearest quotient is right where adding half the divisor would overflow" {
  expect_unsigned<u8>(200, [99, 100, 101, 255], :half_even, [0, 0, 1, 1])
  expect_unsigned<u8>(200, [99, 100, 101, 255], :half_up, [0, 1, 1, 1])
  expect_unsigned<u8>(2, [253, 255], :half_even, [126, 128])
  expect_unsigned<u8>(2, [253, 255], :half_up, [127, 128])
  expect_unsigned<u8>(255, [127, 128], each(:half_even, :half_up), [0, 1])
}

test "nearest quotients by the least signed value" {
  xs: List<i8> = [-128, -64, 63, 64, 127]
  expect_signed<i8>(-128, xs, :half_even, [1, 0, 0, 0, -1], [0, -64, 63, 64, -1])
  expect_signed<i8>(-128, xs, :half_up, [1, 1, 0, -1, -1], [0, 64, 63, -64, -1])
}

test "the least i128 divided by -1 has no nearest quotient, and leaves 0" {
  (by, least) = (SignedDivisor<i128>.new(-1), i128.min_value())
  rounding = each(Rounding.half_even, Rounding.half_up)
  var out = [i128(99)]
  expect by.quotient(least, rounding) fails Overflow {}
  expect by.quotients([least], rounding) fails OverflowAt { index: 0 }
  expect by.quotients_into([least], edit out, rounding) fails OverflowAt { index: 0 }
  expect out == [99]

  by.remainders_into([least], edit out, rounding)
  expect out == [0] and by.remainders([least], rounding) == [0]
  expect by.remainder(least, rounding) == 0
}

test "the greatest U128 is a tie that goes up in both roundings" {
  count = each(1, 20)
  quotient = u128.wrap(34_028_236_692_093_846_346_337_460_743_176_821_146)
  expect_unsigned<U128>(
    u128.wrap(10),
    List.filled(count, u128.max_value),
    each(:half_even, :half_up),
    List.filled(count, quotient),
  )
}
