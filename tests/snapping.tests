// Worked examples of snapping. The other files compare it with big integers.

import divisor {
  MultipleOverflow, MultipleOverflowAt, Rounding, Signed, SignedDivisor, Unsigned, UnsignedDivisor,
}
import u128 { U128 }

// Each of these tries one value at a time, a new list and a buffer.
fn expect_unsigned<T: Unsigned>(step: T, xs: [T], rounding: Rounding, multiples: [T]) {
  by = UnsignedDivisor<T>.new(step)
  var out = List.filled(xs.size, step)
  by.snap_each_into(xs, edit out, rounding)
  expect out == multiples and by.snap_each(xs, rounding) == multiples
  expect xs.map(x => by.snap(x, rounding)) == multiples
}

fn expect_signed<T: Signed>(step: T, xs: [T], rounding: Rounding, multiples: [T]) {
  by = SignedDivisor<T>.new(step)
  var out = List.filled(xs.size, step)
  by.snap_each_into(xs, edit out, rounding)
  expect out == multiples and by.snap_each(xs, rounding) == multiples
  expect xs.map(x => by.snap(x, rounding)) == multiples
}

fn expect_unsigned_overflow<T: Unsigned>(step: T, xs: [T], rounding: Rounding, first: Size) {
  by = UnsignedDivisor<T>.new(step)
  var out = copy xs
  expect by.snap(xs[first], rounding) fails MultipleOverflow {}
  expect by.snap_each(xs, rounding) fails MultipleOverflowAt { index: first }
  expect by.snap_each_into(xs, edit out, rounding) fails MultipleOverflowAt { index: first }
  expect out == xs
}

fn expect_signed_overflow<T: Signed>(step: T, xs: [T], rounding: Rounding, first: Size) {
  by = SignedDivisor<T>.new(step)
  var out = copy xs
  expect by.snap(xs[first], rounding) fails MultipleOverflow {}
  expect by.snap_each(xs, rounding) fails MultipleOverflowAt { index: first }
  expect by.snap_each_into(xs, edit out, rounding) fails MultipleOverflowAt { index: first }
  expect out == xs
}

test "the direction is the value's, whatever the divisor's sign" {
  (step, xs) = (each(60, -60), [-61, -30, 0, 59, 90, 150])
  expect_signed<Int>(step, xs, :floor, [-120, -60, 0, 0, 60, 120])
  expect_signed<Int>(step, xs, :ceiling, [-60, 0, 0, 60, 120, 180])
  expect_signed<Int>(step, xs, :toward_zero, [-60, 0, 0, 0, 60, 120])
  expect_signed<Int>(step, xs, :half_even, [-60, 0, 0, 60, 120, 120])
  expect_signed<Int>(step, xs, :half_up, [-60, -60, 0, 60, 120, 180])
}

// The claims hold for whichever rounding is passed, so they say nothing of the defaults.
test "with no rounding given, a signed value is snapped toward zero" {
  by = SignedDivisor<Int>.new(each(60, -60))
  (xs, multiples) = ([-61, -30, 0, 59, 90, 150], [-60, 0, 0, 0, 60, 120])
  var out = [99; 6]
  by.snap_each_into(xs, edit out)
  expect out == multiples and by.snap_each(xs) == multiples and xs.map(x => by.snap(x)) == multiples
}

test "with no rounding given, an unsigned value is snapped down" {
  by = UnsignedDivisor<u8>.new(10)
  var out = [u8(99); 2]
  by.snap_each_into([19, 255], edit out)
  expect out == [10, 250] and by.snap_each([19, 255]) == [10, 250] and by.snap(255) == 250
}

test "a size is aligned up to a page, or refused" {
  last_page: u32 = 4_294_963_200
  expect_unsigned<u32>(4_096, [0, 1, 4_096, last_page], :ceiling, [0, 4_096, 4_096, last_page])
  expect_unsigned_overflow<u32>(4_096, [4_294_963_201], :ceiling, 0)
}

test "a list that's made in pieces gives the first overflow's position in the whole slice" {
  var sizes = List.filled(1_000_000, u32(1))
  sizes[300_000] = 4_294_963_201
  sizes[900_000] = 4_294_963_201
  expect_unsigned_overflow<u32>(4_096, sizes, :ceiling, 300_000)

  var times = List.filled(140_001, -1)
  times[70_000] = Int.min_value()
  times[140_000] = Int.max_value()
  expect_signed_overflow<Int>(60, times, :floor, 70_000)
  expect_signed_overflow<Int>(60, times, :ceiling, 140_000)
}

test "a signed slice can overflow at either end" {
  xs: List<i8> = [5, 125, -128, 127]
  expect_signed<i8>(10, xs, :toward_zero, [0, 120, -120, 120])
  expect_signed_overflow<i8>(10, xs, each(:floor, :half_even), 2)
  expect_signed_overflow<i8>(10, xs, each(:ceiling, :half_up), 1)
}

test "the least i128 is a multiple of -1 and of itself" {
  least = i128.min_value()
  expect_signed<i128>(each(-1, least), [least], each(Rounding.all), [least])
}

test "ties near the greatest U128" {
  (ten, count) = (u128.wrap(10), each(1, 20))
  greatest = List.filled(count, u128.max_value)
  expect_unsigned_overflow<U128>(ten, greatest, each(:half_even, :half_up), 0)

  // These wrap to 2^128 - 11, and so on.
  ties = List.filled(count, u128.wrap(-11))
  expect_unsigned<U128>(ten, ties, :half_even, List.filled(count, u128.wrap(-16)))
  expect_unsigned<U128>(ten, ties, :half_up, List.filled(count, u128.wrap(-6)))
}

test "an empty slice has no multiples" {
  rounding = each(Rounding.all)
  expect_unsigned<u32>(7, [], rounding, [])
  expect_signed<i128>(-7, [], rounding, [])
}

test "an overflow's text speaks of a multiple" {
  expect "{MultipleOverflow {}}" == "the multiple doesn't fit in its type"
  expect "{MultipleOverflowAt { index: 2 }}" == "the multiple at index 2 doesn't fit in its type"
}
