// Worked examples of 128-bit slices, mostly by a power of two. To round to the nearest by one, 30
// values are taken one at a time and 33 in rows, so the examples try lengths on both sides.

import divisor { Rounding, SignedDivisor, UnsignedDivisor }
import u128 { U128 }
import ./ways {
  expect_multiples, expect_overflow, expect_quotients, expect_remainders, expect_snap_overflow,
}

fn repeated<T: Plain>(values: [T], times: Size) -> List<T> {
  List.filled_by(values.size * times, i => values[i % values.size])
}

// A negative number stands for 2^128 more than it is.
fn wrapped(numbers: [i128], times: Size) -> List<U128> {
  repeated(numbers, times).map(n => u128.wrap(n))
}

test "unsigned ties, and the last value that can be snapped" {
  (by, times) = (UnsignedDivisor<U128>.new(u128.wrap(64)), each(5, 10))
  xs = wrapped([32, 96, 33, -33], times)
  expect_multiples(by, xs, :half_even, wrapped([0, 128, 64, -64], times))
  expect_multiples(by, xs, :half_up, wrapped([64, 128, 64, -64], times))
}

test "the next value's multiple overflows, but its quotient doesn't" {
  (times, rounding) = (each(5, 10), each(Rounding.half_even, Rounding.half_up))
  (by, last) = (UnsignedDivisor<U128>.new(u128.wrap(64)), 4 * times)
  xs = wrapped([32, 96, 33, -33], times) + [u128.wrap(-32)]
  expect_snap_overflow(by, xs, rounding, first: last)
  expect by.quotients(xs, rounding)[last] == u128.wrap(1 << 122)
}

test "signed ties, where a negative divisor negates just the quotients" {
  (times, sign) = (each(5, 10), each(i128(1), i128(-1)))
  by = SignedDivisor<i128>.new(sign * 1_024)
  xs = repeated<i128>([-512, -1_536, 512, i128.min_value()], times)
  even = repeated<i128>([0, -2, 0, -(1 << 117)], times).map(n => sign * n)
  expect_quotients(by, xs, :half_even, even)
  expect_remainders(by, xs, :half_even, repeated<i128>([-512, 512, 512, 0], times))

  up = repeated<i128>([-1, -2, 1, -(1 << 117)], times).map(n => sign * n)
  expect_quotients(by, xs, :half_up, up)
  expect_remainders(by, xs, :half_up, repeated<i128>([512, 512, -512, 0], times))
}

test "ties by the least i128" {
  (times, half) = (each(10, 20), i128(1) << 126)
  by = SignedDivisor<i128>.new(i128.min_value())
  xs = List.filled(times, -half) + List.filled(times, half)
  zeros = List.filled(xs.size, i128(0))
  expect_quotients(by, xs, :half_even, zeros)
  expect_remainders(by, xs, :half_even, xs)
  expect_multiples(by, xs, :half_even, zeros)

  expect_quotients(by, xs, :half_up, List.filled(times, i128(1)) + List.filled(times, i128(-1)))
  expect_remainders(by, xs, :half_up, xs.reversed())
  expect_snap_overflow(by, xs, :half_up, first: times)
}

test "ties by 2^64, whose quotients cross from one digit to the other" {
  (digit, times) = (i128(1) << 64, each(10, 11))
  by = UnsignedDivisor<U128>.new(u128.wrap(digit))
  xs = wrapped([digit / 2, 3 * digit / 2, -1], times)
  expect_quotients(by, xs, :half_even, wrapped([0, 2, digit], times))
  expect_quotients(by, xs, :half_up, wrapped([1, 2, digit], times))
  expect_snap_overflow(by, xs, each(:half_even, :half_up), first: 2)
}

test "remainders by a negative power of two, in every rounding" {
  power = i128(1) << 100
  (by, xs) = (SignedDivisor<i128>.new(-power), repeated<i128>([-1, 1, i128.min_value()], 11))
  expect_remainders(by, xs, :floor, repeated<i128>([-1, 1 - power, 0], 11))
  expect_remainders(by, xs, :ceiling, repeated<i128>([power - 1, 1, 0], 11))
  expect_remainders(
    by,
    xs,
    each(:toward_zero, :half_even, :half_up),
    repeated<i128>([-1, 1, 0], 11),
  )
}

test "every i128 is a multiple of 1 and of -1, but the least has no quotient by -1" {
  (by, rounding) = (SignedDivisor<i128>.new(each(1, -1)), each(Rounding.all))
  xs = repeated<i128>([i128.min_value(), i128.max_value(), -1, 0], 10)
  expect_multiples(by, xs, rounding, xs)
  expect_remainders(by, xs, rounding, List.filled(xs.size, i128(0)))
  expect_quotients(SignedDivisor<i128>.new(1), xs, rounding, xs)
  expect_overflow(SignedDivisor<i128>.new(-1), xs, rounding, first: 0)
}

// The search for an overflow clears a row by its high digits, so these share a limit's.
test "an overflow is found at any position, after a value that only just fits" {
  (at, rounding) = (each(1..27), each(Rounding.half_even, Rounding.half_up))
  var unsigned = wrapped([5], 27)
  (unsigned[at / 2], unsigned[at]) = (u128.wrap(-33), u128.wrap(-32))
  expect_snap_overflow(UnsignedDivisor<U128>.new(u128.wrap(64)), unsigned, rounding, first: at)

  // By 1,000, the last multiples are 727 below the greatest i128 and 728 above the least.
  (fits, overflows) = each(
    (i128.max_value() - 228, i128.max_value() - 226),
    (i128.min_value() + 229, i128.min_value() + 227),
  )
  var signed = repeated<i128>([-5, 0, 5], 9)
  (signed[at / 2], signed[at]) = (fits, overflows)
  expect_snap_overflow(SignedDivisor<i128>.new(1_000), signed, rounding, first: at)
}
