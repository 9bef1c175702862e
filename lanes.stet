// Arithmetic on a U128 that a vector can do in two lanes, one for each 64-bit digit. It all wraps.

import u128 { U128 }
import ./halves { high, low }
import ./words { is_floor }

pub inline fn choose(flag: Bool, a: U128, b: U128) -> U128 {
  claim result == if flag { a } else { b }

  U128 { high: if flag { a.high } else { b.high }, low: if flag { a.low } else { b.low } }
}

pub inline fn is_zero(n: U128) -> Bool {
  claim result == (n.value() == 0)

  (n.high | n.low) == 0
}

pub inline fn is_less(a: U128, b: U128) -> Bool {
  claim result == (a.value() < b.value())

  (a.high < b.high) | ((a.high == b.high) & (a.low < b.low))
}

pub inline fn add(a: U128, b: U128) -> U128 {
  claim result.value() == (a.value() + b.value()) % (1 << 128)

  (upper, lower) = (a.high +% b.high, a.low +% b.low)
  U128 { high: if lower < b.low { upper +% 1 } else { upper }, low: lower }
}

pub inline fn subtract(a: U128, b: U128) -> U128 {
  claim result.value() == a.value() - b.value() + if a.value() < b.value() { 1 << 128 } else { 0 }

  upper = a.high -% b.high
  U128 { high: if a.low < b.low { upper -% 1 } else { upper }, low: a.low -% b.low }
}

pub inline fn multiply(a: U128, b: U128) -> U128 {
  claim result.value() == a.value() * b.value() % (1 << 128)

  U128 {
    high: halves.mul_add_high(a.low, b.low, 0) +% a.low *% b.high +% a.high *% b.low,
    low: a.low *% b.low,
  }
}

pub inline fn flip_if(flag: Bool, n: U128) -> U128 {
  claim result.value() == if flag { (1 << 128) - 1 - n.value() } else { n.value() }

  choose(flag, U128 { high: ~n.high, low: ~n.low }, n)
}

// The masks keep each shift within a digit, so that it needs no guard. An importer's
// `must not panic` can't learn that from a `proved require`.
pub inline fn shift_right(n: U128, count: Int) -> U128 {
  proved require 0 < count < 64
  claim is_floor(result.value(), n.value(), 1 << count)

  (down, up) = (count & 63, (0 -% count) & 63)
  U128 { high: n.high >> down, low: (n.low >> down) | (n.high <<% up) }
}

// The high half of `a * b`, or up to 2 less.
pub inline fn rough_high_digit(a: u64, b: u64) -> u64 {
  claim result * (1 << 64) <= a * b < (result + 3) * (1 << 64)

  high(a) * high(b) + high(high(a) * low(b)) + high(low(a) * high(b))
}

// The high half of `a * b`, or up to 6 less.
pub inline fn rough_high_half(a: U128, b: U128) -> U128 {
  claim result.value() * (1 << 128) <= a.value() * b.value() < (result.value() + 7) * (1 << 128)

  highest = U128 { high: halves.mul_add_high(a.high, b.high, 0), low: a.high *% b.high }
  first_middle = U128 { low: rough_high_digit(a.high, b.low) }
  second_middle = U128 { low: rough_high_digit(a.low, b.high) }
  add(add(highest, first_middle), second_middle)
}
