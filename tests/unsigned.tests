import divisor { Form, Rounding, Unsigned, UnsignedDivisor, ZeroDivisor }
import u128 { U128 }
import ./plain {
  Sample, exact_quotient, plain_divides, plain_quotient, plain_remainder, plain_rounding,
  power_of_two,
}
import ./samples {
  Draw, edge_divisors, hard_values, try_batch_lengths, try_each_length, try_each_power,
}
import ./ways { compare_snaps, expect_quotients }

// README.md's table of forms, on big integers.
fn plain_form<T: Sample>(value: T) -> Form {
  by = value.exact()
  power = power_of_two(by.magnitude.bit_length() - 1)
  if by == power { return :shift }
  whole = power.shl(T.width)
  excess = exact_quotient(whole, by, :ceiling).mul(by).sub(whole)
  if power.sub(excess).negative { :multiply_with_correction } else { :multiply }
}

fn compare<T: Unsigned + Sample>(value: T, xs: [T]) {
  by = UnsignedDivisor<T>.new(value)
  expect by.value == value and by.form == plain_form(value)
  flags = xs.map(x => plain_divides(x, value))
  expect xs.map(x => by.divides(x)) == flags and by.divisibility(xs) == flags

  for x in xs {
    expect by.quotient(x) == plain_quotient(x, value, :floor)
    expect by.remainder(x).exact() == plain_remainder(x, value, :floor)
    expect by.shortfall(x).exact().neg() == plain_remainder(x, value, :ceiling)
  }

  for rounding in Rounding.all {
    quotients =
      xs.map(x => plain_quotient(x, value, plain_rounding(rounding)) else panic("too wide"))
    expect_quotients(by, xs, rounding, quotients)
    compare_snaps(by, xs, rounding)
  }

  expect by.remainders(xs) == xs.map(x => by.remainder(x))
  expect by.shortfalls(xs) == xs.map(x => by.shortfall(x))
}

fn compare_edges<T: Unsigned + Sample>() {
  for value in edge_divisors<T>() { compare(value, hard_values(value)) }
}

fn compare_drawn<T: Unsigned + Sample>(by: Draw, xs: [Draw]) {
  value = by.value<T>()
  if value.exact().is_zero() {
    expect UnsignedDivisor<T>.new(value) fails ZeroDivisor {}
  } else {
    compare(value, hard_values(value) + xs.map(x => x.value<T>()))
  }
}

test "every u8 by every u8" {
  for value in 1..256 { compare(u8(value), List.filled_by(256, x => u8(x))) }
}

test "u16 at its edges" { compare_edges<u16>() }
test "u32 at its edges" { compare_edges<u32>() }
test "u64 at its edges" { compare_edges<u64>() }
test "U128 at its edges" { compare_edges<U128>() }

test "random unsigned values" (by: Draw, xs: [Draw; 4]) {
  compare_drawn<u16>(by, xs)
  compare_drawn<u32>(by, xs)
  compare_drawn<u64>(by, xs)
  compare_drawn<U128>(by, xs)
}

test "an unsigned divisor of zero is reported" {
  expect UnsignedDivisor<u8>.new(0) fails ZeroDivisor {}
  expect UnsignedDivisor<u64>.new(0) fails ZeroDivisor {}
  expect UnsignedDivisor<U128>.new(u128.zero) fails ZeroDivisor {}
  expect "{ZeroDivisor {}}" == "the divisor is zero"
}

test "each form is chosen for the divisors that are known to need it" {
  expect [1, 2, 1 << 31].all(n => UnsignedDivisor<u32>.new(u32(n)).form is :shift)
  expect [3, 5, 10, 641].all(n => UnsignedDivisor<u32>.new(u32(n)).form is :multiply)
  expect [7, 14, 19].all(n => UnsignedDivisor<u32>.new(u32(n)).form is :multiply_with_correction)
}

// These divide 2^bits + 1, so rounding up errs by exactly as much as the bound allows.
test "a divisor that's right at the bound takes no correction" {
  expect UnsignedDivisor<u32>.new(6_700_417).form is :multiply
  expect UnsignedDivisor<u64>.new(274_177).form is :multiply
  expect UnsignedDivisor<U128>.new(u128.wrap(59_649_589_127_497_217)).form is :multiply
}

test "rounding up works where the next multiple doesn't fit" {
  by = UnsignedDivisor<u8>.new(100)
  expect by.quotient(255, :ceiling) == 3
  expect by.shortfall(255) == 45
}

test "an empty slice has no answers" { compare(u32(each(4, 5, 7)), []) }

test "only the part of a buffer that's passed is written" {
  var buffer = [u32(99); 4]
  UnsignedDivisor<u32>.new(7).quotients_into([20, 21], edit buffer[1..3])
  expect buffer == [99, 2, 3, 99]
}

test "unsigned slices of each length" {
  try_each_length<u8>((value, xs) => compare(value, xs))
  try_each_length<u32>((value, xs) => compare(value, xs))
  try_each_length<u64>((value, xs) => compare(value, xs))
  try_each_length<U128>((value, xs) => compare(value, xs))
}

test "unsigned slices of more than one batch" {
  try_batch_lengths<u8>((value, xs) => compare(value, xs))
  try_batch_lengths<u16>((value, xs) => compare(value, xs))
  try_batch_lengths<u32>((value, xs) => compare(value, xs))
  try_batch_lengths<u64>((value, xs) => compare(value, xs))
  try_batch_lengths<U128>((value, xs) => compare(value, xs))
}

test "U128 rows by every power of two" { try_each_power<U128>((value, xs) => compare(value, xs)) }
