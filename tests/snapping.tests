// Worked examples of snapping. The other files compare it with big integers.

import divisor { MultipleOverflow, MultipleOverflowAt, Rounding, SignedDivisor, UnsignedDivisor }
import u128 { U128 }
import ./ways { expect_multiples, expect_quotients, expect_snap_overflow }

test "the direction is the value's, whatever the divisor's sign" {
  (by, xs) = (SignedDivisor<Int>.new(each(60, -60)), [-61, -30, 0, 59, 90, 150])
  expect_multiples(by, xs, :floor, [-120, -60, 0, 0, 60, 120])
  expect_multiples(by, xs, :ceiling, [-60, 0, 0, 60, 120, 180])
  expect_multiples(by, xs, :toward_zero, [-60, 0, 0, 0, 60, 120])
  expect_multiples(by, xs, :half_even, [-60, 0, 0, 60, 120, 120])
  expect_multiples(by, xs, :half_up, [-60, -60, 0, 60, 120, 180])
}

// The claims hold for whichever rounding is passed, so they say nothing of the defaults.
test "with no rounding given, a signed value is snapped toward zero" {
  by = SignedDivisor<Int>.new(each(60, -60))
  (xs, multiples) = ([-61, -30, 0, 59, 90, 150], [-60, 0, 0, 0, 60, 120])
  var out = [99; 6]
  by.snap_each_into(xs, edit out)
  expect out == multiples and by.snap_each(xs) == multiples and xs.map(x => by.snap(x)) == multiples
}

test "with no rounding given, an unsigned value is snapped down" {
  by = UnsignedDivisor<u8>.new(10)
  var out = [u8(99); 2]
  by.snap_each_into([19, 255], edit out)
  expect out == [10, 250] and by.snap_each([19, 255]) == [10, 250] and by.snap(255) == 250
}

test "a size is aligned up to a page, or refused" {
  (page, last_page) = (UnsignedDivisor<u32>.new(4_096), u32(4_294_963_200))
  expect_multiples<u32>(page, [0, 1, 4_096, last_page], :ceiling, [0, 4_096, 4_096, last_page])
  expect_snap_overflow<u32>(page, [4_294_963_201], :ceiling, first: 0)
}

test "a list that's made in pieces gives the first overflow's position in the whole slice" {
  var sizes = List.filled(1_000_000, u32(1))
  sizes[300_000] = 4_294_963_201
  sizes[900_000] = 4_294_963_201
  expect_snap_overflow(UnsignedDivisor<u32>.new(4_096), sizes, :ceiling, first: 300_000)

  var times = List.filled(140_001, -1)
  times[70_000] = Int.min_value()
  times[140_000] = Int.max_value()
  expect_snap_overflow(SignedDivisor<Int>.new(60), times, :floor, first: 70_000)
  expect_snap_overflow(SignedDivisor<Int>.new(60), times, :ceiling, first: 140_000)
}

test "an overflow is found when it's the only value in the last piece" {
  (by, last_multiple) = (UnsignedDivisor<U128>.new(u128.wrap(10)), u128.wrap(-6))
  xs = List.filled(65_536, last_multiple) + [u128.wrap(-5)]
  expect_snap_overflow(by, xs, :ceiling, first: 65_536)
  expect_multiples(by, xs, :floor, List.filled(xs.size, last_multiple))
}

test "a signed slice can overflow at either end" {
  by = SignedDivisor<i8>.new(10)
  xs: List<i8> = [5, 125, -128, 127]
  expect_multiples(by, xs, :toward_zero, [0, 120, -120, 120])
  expect_snap_overflow(by, xs, each(:floor, :half_even), first: 2)
  expect_snap_overflow(by, xs, each(:ceiling, :half_up), first: 1)
}

test "by the least i8, a snap rounds the opposite way from a quotient" {
  by = SignedDivisor<i8>.new(-128)
  xs: List<i8> = [-101, -100, -1, 100, 127]
  expect_quotients(by, xs, :floor, [0, 0, 0, -1, -1])
  expect_multiples(by, xs, :floor, [-128, -128, -128, 0, 0])
  expect_quotients(by, xs, :ceiling, [1, 1, 1, 0, 0])
  expect_snap_overflow(by, xs, :ceiling, first: 3)
}

test "the least i128 is a multiple of -1 and of itself" {
  least = i128.min_value()
  expect_multiples(SignedDivisor<i128>.new(each(-1, least)), [least], each(Rounding.all), [least])
}

test "ties near the greatest U128" {
  (by, count) = (UnsignedDivisor<U128>.new(u128.wrap(10)), each(1, 20))
  expect_snap_overflow(by, List.filled(count, u128.max_value), each(:half_even, :half_up), first: 0)

  // These wrap to 2^128 - 11, and so on.
  ties = List.filled(count, u128.wrap(-11))
  expect_multiples(by, ties, :half_even, List.filled(count, u128.wrap(-16)))
  expect_multiples(by, ties, :half_up, List.filled(count, u128.wrap(-6)))
}

test "an empty slice has no multiples" {
  rounding = each(Rounding.all)
  expect_multiples<u32>(UnsignedDivisor<u32>.new(7), [], rounding, [])
  expect_multiples<i128>(SignedDivisor<i128>.new(-7), [], rounding, [])
}

test "an overflow's text speaks of a multiple" {
  expect "{MultipleOverflow {}}" == "the multiple doesn't fit in its type"
  expect "{MultipleOverflowAt { index: 2 }}" == "the multiple at index 2 doesn't fit in its type"
}
