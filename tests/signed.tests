import divisor { Overflow, OverflowAt, Rounding, Signed, SignedDivisor, ZeroDivisor }
import ./plain { Sample, plain_divides, plain_quotient, plain_remainder, plain_rounding }
import ./samples {
  Draw, edge_divisors, hard_values, try_batch_lengths, try_each_length, try_each_power,
}
import ./ways { compare_snaps, expect_overflow, expect_quotients, expect_remainders }

fn compare<T: Signed + Sample>(value: T, xs: [T]) {
  by = SignedDivisor<T>.new(value)
  expect by.value == value
  flags = xs.map(x => plain_divides(x, value))
  expect xs.map(x => by.divides(x)) == flags and by.divisibility(xs) == flags

  for rounding in Rounding.all {
    compare_quotients(by, xs, rounding)
    compare_snaps(by, xs, rounding)

    rests = xs.map(x => plain_remainder(x, value, plain_rounding(rounding)))
    expect_remainders(by, xs, rounding, rests.map(n => T.from_exact(n) else panic("too wide")))
  }
}

fn compare_quotients<T: Signed + Sample>(by: SignedDivisor<T>, xs: [T], rounding: Rounding) {
  quotients = xs.map(x => plain_quotient(x, by.value, plain_rounding(rounding)))
  var fitting = List<T>()
  for i, x in xs {
    match quotients[i] {
      some(_) => fitting.push(x)
      none => expect by.quotient(x, rounding) fails Overflow {}
    }
  }

  expect_quotients(by, fitting, rounding, quotients.filter_map(quotient => quotient))
  if quotients.find_where(quotient => quotient is none) is some(first) {
    expect_overflow(by, xs, rounding, first)
  }
}

fn compare_edges<T: Signed + Sample>() {
  for value in edge_divisors<T>() { compare(value, hard_values(value)) }
}

fn compare_drawn<T: Signed + Sample>(by: Draw, xs: [Draw]) {
  value = by.value<T>()
  if value.exact().is_zero() {
    expect SignedDivisor<T>.new(value) fails ZeroDivisor {}
  } else {
    compare(value, hard_values(value) + xs.map(x => x.value<T>()))
  }
}

test "every i8 by every i8" {
  for value in -128..128 {
    if value != 0 { compare(i8(value), List.filled_by(256, x => i8(x - 128))) }
  }
}

test "i16 at its edges" { compare_edges<i16>() }
test "i32 at its edges" { compare_edges<i32>() }
test "Int at its edges" { compare_edges<Int>() }
test "i128 at its edges" { compare_edges<i128>() }

test "random signed values" (by: Draw, xs: [Draw; 4]) {
  compare_drawn<i16>(by, xs)
  compare_drawn<i32>(by, xs)
  compare_drawn<Int>(by, xs)
  compare_drawn<i128>(by, xs)
}

fn divide(x: Int, value: Int, rounding: Rounding) -> (Int, Int) {
  by = SignedDivisor<Int>.new(value)
  (by.quotient(x, rounding), by.remainder(x, rounding))
}

test divide {
  7, 3, :floor        => (2, 1)
  -7, 3, :floor       => (-3, 2)
  7, -3, :floor       => (-3, -2)
  -7, -3, :floor      => (2, -1)
  7, 3, :ceiling      => (3, -2)
  -7, 3, :ceiling     => (-2, -1)
  7, -3, :ceiling     => (-2, 1)
  -7, -3, :ceiling    => (3, 2)
  -7, 3, :toward_zero => (-2, -1)
  7, -3, :toward_zero => (-2, 1)
}

test "with no rounding given, the answers are those of / and %" (x: i32, value: i32) {
  if value == 0 { return }
  by = SignedDivisor<Int>.new(value)
  expect by.quotient(x) == Int(x) / value and by.remainder(x) == Int(x) % value
}

// The claims hold for whichever rounding is passed, so they say nothing of the defaults.
test "with no rounding given, a signed slice rounds toward zero" {
  by = SignedDivisor<Int>.new(3)
  var quotients = [0; 2], remainders = [0; 2]
  by.quotients_into([-7, 7], edit quotients)
  by.remainders_into([-7, 7], edit remainders)
  expect quotients == [-2, 2] and by.quotients([-7, 7]) == [-2, 2]
  expect remainders == [-1, 1] and by.remainders([-7, 7]) == [-1, 1]
}

test "a signed divisor of zero is reported" {
  expect SignedDivisor<i8>.new(0) fails ZeroDivisor {}
  expect SignedDivisor<i128>.new(0) fails ZeroDivisor {}
}

test "the least value divided by -1 has no quotient, but has a remainder" {
  by = SignedDivisor<Int>.new(-1)
  rounding = each(Rounding.all)
  expect by.quotient(Int.min_value(), rounding) fails Overflow {}
  expect by.remainder(Int.min_value(), rounding) == 0
  expect by.quotient(Int.min_value() + 1, rounding) == Int.max_value()
  expect "{Overflow {}}" == "the quotient doesn't fit in its type"
}

test "a signed divisor shifts if it can, and otherwise multiplies" {
  expect [1, -1, 8, -8, -(1 << 31)].all(n => SignedDivisor<i32>.new(i32(n)).form is :shift)
  expect [3, 7, -7, (1 << 31) - 1].all(n => SignedDivisor<i32>.new(i32(n)).form is :multiply)
}

test "an overflow in a slice gives its first position, and writes nothing" {
  var out = [i8(99); 4]
  by = SignedDivisor<i8>.new(-1)
  expect by.quotients_into([5, -127, -128, -128], edit out) fails OverflowAt { index: 2 }
  expect out == [99; 4]
  expect "{OverflowAt { index: 2 }}" == "the quotient at index 2 doesn't fit in its type"
}

test "an empty signed slice has no answers" { compare(i32(each(-1, 4, -7)), []) }

test "a list that's made in pieces has every answer, or the position of an overflow" {
  var xs = List.filled_by(140_001, i => i * 1_000_003 - 70_000_000_000)
  expect SignedDivisor<Int>.new(-7).quotients(xs) == xs.map(x => x / -7)

  xs[139_999] = Int.min_value()
  expect SignedDivisor<Int>.new(-1).quotients(xs) fails OverflowAt { index: 139_999 }
}

test "signed slices of each length" {
  try_each_length<i16>((value, xs) => compare(value, xs))
  try_each_length<Int>((value, xs) => compare(value, xs))
  try_each_length<i128>((value, xs) => compare(value, xs))
}

test "signed slices of more than one batch" {
  try_batch_lengths<i8>((value, xs) => compare(value, xs))
  try_batch_lengths<i16>((value, xs) => compare(value, xs))
  try_batch_lengths<i32>((value, xs) => compare(value, xs))
  try_batch_lengths<Int>((value, xs) => compare(value, xs))
  try_batch_lengths<i128>((value, xs) => compare(value, xs))
}

test "i128 rows by every power of two" { try_each_power<i128>((value, xs) => compare(value, xs)) }

test "i128 quotients fill a buffer" (value: i128, xs: [i128; 20], rounding: Rounding) {
  if value == 0 { return }
  by = SignedDivisor<i128>.new(value)
  var out = [i128(0); 20]
  if value == -1 and xs.find(i128.min_value()) is some(first) {
    expect by.quotients_into(xs, edit out, rounding) fails OverflowAt { index: first }
  } else {
    by.quotients_into(xs, edit out, rounding)
    expect out.list() == xs.map(x => by.quotient(x, rounding))
  }
}
