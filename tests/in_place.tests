// Worked examples of dividing and snapping in place.

import divisor { MultipleOverflowAt, OverflowAt, Rounding, SignedDivisor, UnsignedDivisor }
import u128 { U128 }
import ./ways { expect_multiples, expect_quotients }

const seconds: List<Int> = [-61, -30, 0, 59, 90, 150]

test "seconds become minutes" {
  expect_quotients(SignedDivisor<Int>.new(60), seconds, :floor, [-2, -1, 0, 0, 1, 2])
  expect_quotients(SignedDivisor<Int>.new(60), seconds, :half_even, [-1, 0, 0, 1, 2, 2])
  expect_quotients(SignedDivisor<Int>.new(-60), seconds, :floor, [1, 0, 0, -1, -2, -3])
}

test "seconds are put on a minute, whatever the divisor's sign" {
  minute = SignedDivisor<Int>.new(each(60, -60))
  expect_multiples(minute, seconds, :ceiling, [-60, 0, 0, 60, 120, 180])
  expect_multiples(minute, seconds, :half_up, [-60, -60, 0, 60, 120, 180])
}

// The claims hold for whichever rounding is passed, so they say nothing of the defaults.
test "with no rounding given, a signed value is replaced toward zero" {
  var quotients = copy seconds, multiples = copy seconds
  SignedDivisor<Int>.new(60).quotients_in_place(edit quotients)
  SignedDivisor<Int>.new(each(60, -60)).snap_each_in_place(edit multiples)
  expect quotients == [-1, 0, 0, 0, 1, 2] and multiples == [-60, 0, 0, 0, 60, 120]
}

test "with no rounding given, an unsigned value is replaced downward" {
  by = UnsignedDivisor<u8>.new(10)
  var quotients: List<u8> = [19, 255], multiples: List<u8> = [19, 255]
  by.quotients_in_place(edit quotients)
  by.snap_each_in_place(edit multiples)
  expect quotients == [1, 25] and multiples == [10, 250]
}

test "only the part of a list that's passed is replaced" {
  page = UnsignedDivisor<u32>.new(4_096)
  var sizes: List<u32> = [1, 4_097, 5_000, 8_192, 9_000]
  page.snap_each_in_place(edit sizes[1..4], :ceiling)
  expect sizes == [1, 8_192, 8_192, 8_192, 9_000]
}

test "an empty part of a list changes nothing" {
  (page, at, rounding) = (UnsignedDivisor<u32>.new(4_096), each(0..6), each(Rounding.all))
  var sizes: List<u32> = [1, 4_097, 5_000, 8_192, 9_000]
  page.quotients_in_place(edit sizes[at..at], rounding)
  page.snap_each_in_place(edit sizes[at..at], rounding)
  expect sizes == [1, 4_097, 5_000, 8_192, 9_000]
}

test "bytes are divided up to the top of their type" {
  by = UnsignedDivisor<u8>.new(7)
  expect_quotients<u8>(by, [0, 3, 4, 200, 255], :ceiling, [0, 1, 1, 29, 37])
  expect_quotients<u8>(by, [0, 3, 4, 200, 255], :half_up, [0, 0, 1, 29, 36])
}

test "128-bit values are replaced in rows" {
  ten = UnsignedDivisor<U128>.new(u128.wrap(10))
  tenth = u128.wrap(i128(34_028_236_692_093_846_346_337_460_743_176_821_146))
  expect_quotients(ten, List.filled(20, u128.max_value), :half_even, List.filled(20, tenth))

  thousand = SignedDivisor<i128>.new(1_000)
  large: i128 = 1_000_000_000_000_000_000_000_000_000_000
  expect_multiples(thousand, List.filled(20, -large - 1), :floor, List.filled(20, -large - 1_000))
}

test "a million ties each go to the even quotient" {
  ties = List.filled_by(1_000_000, i => i * 1_000_000 + 500_000)
  evens = List.filled_by(1_000_000, i => i + i % 2)
  expect_quotients(SignedDivisor<Int>.new(1_000_000), ties, :half_even, evens)
}

test "an overflow in a late batch changes nothing, and its position counts from the part's start" {
  var times = List.filled(5_000, 61)
  times[4_000] = Int.min_value()
  times[4_999] = Int.min_value()
  before = copy times
  expect SignedDivisor<Int>.new(-1)
    .quotients_in_place(edit times[10..], each(Rounding.all)) fails OverflowAt { index: 3_990 }
  expect SignedDivisor<Int>.new(60)
    .snap_each_in_place(edit times[10..], :floor) fails MultipleOverflowAt { index: 3_990 }
  expect times == before

  var bytes = List.filled(5_000, u8(1)) + [u8(251)]
  expect UnsignedDivisor<u8>.new(10)
    .snap_each_in_place(edit bytes[10..], :ceiling) fails MultipleOverflowAt { index: 4_990 }
  expect bytes == List.filled(5_000, u8(1)) + [u8(251)]
}

test "an overflow at the first value changes nothing" {
  var bytes = [u8(255)].list() + List.filled(776, u8(0))
  before = copy bytes
  expect UnsignedDivisor<u8>.new(2)
    .snap_each_in_place(edit bytes, :ceiling) fails MultipleOverflowAt { index: 0 }
  expect bytes == before
}

test "a value outside the part can't overflow" {
  var values: List<i8> = [-128, 5, -128]
  SignedDivisor<i8>.new(-1).quotients_in_place(edit values[1..2])
  SignedDivisor<i8>.new(10).snap_each_in_place(edit values[1..2], :floor)
  expect values == [-128, -10, -128]
}
