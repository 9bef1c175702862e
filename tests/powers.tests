// Worked examples of rounding 128-bit slices to the nearest, mostly by a power of two. That takes
// 20 values one at a time and 40 in rows, so the examples try both.

import divisor { Rounding, SignedDivisor, UnsignedDivisor }
import u128 { U128 }
import ./ways { expect_multiples, expect_quotients, expect_remainders, expect_snap_overflow }

fn repeated<T: Plain>(values: [T], times: Size) -> List<T> {
  List.filled_by(values.size * times, i => values[i % values.size])
}

// A negative number stands for 2^128 more than it is.
fn wrapped(numbers: [i128], times: Size) -> List<U128> {
  repeated(numbers, times).map(n => u128.wrap(n))
}

test "unsigned ties, and the last value that can be snapped" {
  (by, times) = (UnsignedDivisor<U128>.new(u128.wrap(64)), each(5, 10))
  xs = wrapped([32, 96, 33, -33], times)
  expect_multiples(by, xs, :half_even, wrapped([0, 128, 64, -64], times))
  expect_multiples(by, xs, :half_up, wrapped([64, 128, 64, -64], times))
}

test "the next value's multiple overflows, but its quotient doesn't" {
  (times, rounding) = (each(5, 10), each(Rounding.half_even, Rounding.half_up))
  (by, last) = (UnsignedDivisor<U128>.new(u128.wrap(64)), 4 * times)
  xs = wrapped([32, 96, 33, -33], times) + [u128.wrap(-32)]
  expect_snap_overflow(by, xs, rounding, first: last)
  expect by.quotients(xs, rounding)[last] == u128.wrap(1 << 122)
}

test "signed ties, where a negative divisor negates just the quotients" {
  (times, sign) = (each(5, 10), each(i128(1), i128(-1)))
  by = SignedDivisor<i128>.new(sign * 1_024)
  xs = repeated<i128>([-512, -1_536, 512, i128.min_value()], times)
  even = repeated<i128>([0, -2, 0, -(1 << 117)], times).map(n => sign * n)
  expect_quotients(by, xs, :half_even, even)
  expect_remainders(by, xs, :half_even, repeated<i128>([-512, 512, 512, 0], times))

  up = repeated<i128>([-1, -2, 1, -(1 << 117)], times).map(n => sign * n)
  expect_quotients(by, xs, :half_up, up)
  expect_remainders(by, xs, :half_up, repeated<i128>([512, 512, -512, 0], times))
}

test "ties by the least i128" {
  (times, half) = (each(10, 20), i128(1) << 126)
  by = SignedDivisor<i128>.new(i128.min_value())
  xs = List.filled(times, -half) + List.filled(times, half)
  zeros = List.filled(xs.size, i128(0))
  expect_quotients(by, xs, :half_even, zeros)
  expect_remainders(by, xs, :half_even, xs)
  expect_multiples(by, xs, :half_even, zeros)

  expect_quotients(by, xs, :half_up, List.filled(times, i128(1)) + List.filled(times, i128(-1)))
  expect_remainders(by, xs, :half_up, xs.reversed())
  expect_snap_overflow(by, xs, :half_up, first: times)
}

// The search for an overflow clears a row by its high digits, so these share a limit's.
test "an overflow is found at any position, after a value that only just fits" {
  (at, rounding) = (each(1..27), each(Rounding.half_even, Rounding.half_up))
  var unsigned = wrapped([5], 27)
  (unsigned[at / 2], unsigned[at]) = (u128.wrap(-33), u128.wrap(-32))
  expect_snap_overflow(UnsignedDivisor<U128>.new(u128.wrap(64)), unsigned, rounding, first: at)

  // By 1,000, the last multiples are 727 below the greatest i128 and 728 above the least.
  (fits, overflows) = each(
    (i128.max_value() - 228, i128.max_value() - 226),
    (i128.min_value() + 229, i128.min_value() + 227),
  )
  var signed = repeated<i128>([-5, 0, 5], 9)
  (signed[at / 2], signed[at]) = (fits, overflows)
  expect_snap_overflow(SignedDivisor<i128>.new(1_000), signed, rounding, first: at)
}
