// Worked examples of the nearest roundings. The other files compare them with big integers.

import divisor { Rounding, SignedDivisor, UnsignedDivisor }
import u128 { U128 }
import ./ways { expect_overflow, expect_quotients, expect_remainders }

test "the nearest roundings differ only on a tie, and a negative divisor negates the quotient" {
  sign = each(1, -1)
  (by, xs) = (SignedDivisor<Int>.new(sign * 10), [14, 15, 25, 26, -15, -25, -17])
  expect_quotients(by, xs, :half_even, [1, 2, 2, 3, -2, -2, -2].map(n => sign * n))
  expect_remainders(by, xs, :half_even, [4, -5, 5, -4, 5, -5, 3])
  expect_quotients(by, xs, :half_up, [1, 2, 3, 3, -2, -3, -2].map(n => sign * n))
  expect_remainders(by, xs, :half_up, [4, -5, -5, -4, 5, 5, 3])
}

test "a nearest quotient is right where adding half the divisor would overflow" {
  expect_quotients<u8>(UnsignedDivisor<u8>.new(200), [99, 100, 101, 255], :half_even, [0, 0, 1, 1])
  expect_quotients<u8>(UnsignedDivisor<u8>.new(200), [99, 100, 101, 255], :half_up, [0, 1, 1, 1])
  expect_quotients<u8>(UnsignedDivisor<u8>.new(2), [253, 255], :half_even, [126, 128])
  expect_quotients<u8>(UnsignedDivisor<u8>.new(2), [253, 255], :half_up, [127, 128])
  expect_quotients<u8>(UnsignedDivisor<u8>.new(255), [127, 128], each(:half_even, :half_up), [0, 1])
}

test "nearest quotients by the least signed value" {
  by = SignedDivisor<i8>.new(-128)
  xs: List<i8> = [-128, -64, 63, 64, 127]
  expect_quotients(by, xs, :half_even, [1, 0, 0, 0, -1])
  expect_remainders(by, xs, :half_even, [0, -64, 63, 64, -1])
  expect_quotients(by, xs, :half_up, [1, 1, 0, -1, -1])
  expect_remainders(by, xs, :half_up, [0, 64, 63, -64, -1])
}

test "the least i128 divided by -1 has no nearest quotient, and leaves 0" {
  (by, least) = (SignedDivisor<i128>.new(-1), i128.min_value())
  rounding = each(Rounding.half_even, Rounding.half_up)
  expect_overflow(by, [least], rounding, first: 0)
  expect_remainders(by, [least], rounding, [0])
}

test "the greatest U128 is a tie that goes up in both roundings" {
  count = each(1, 20)
  quotient = u128.wrap(34_028_236_692_093_846_346_337_460_743_176_821_146)
  expect_quotients(
    UnsignedDivisor<U128>.new(u128.wrap(10)),
    List.filled(count, u128.max_value),
    each(:half_even, :half_up),
    List.filled(count, quotient),
  )
}
