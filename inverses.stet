// Finds the number that an odd one has to be multiplied by to give 1, once the product has wrapped.
//
// A byte's inverse is looked up. Each wider type takes the inverse of its low half, and one step of
// Newton's method doubles the bits that are right.

import u128 { U128 }

// Any odd byte to the power of 64 wraps to 1, so its 63rd power is its inverse.
fn power_63(odd: u8) -> u8 {
  var power: u8 = 1
  for _ in 0..63 { power = power *% odd }
  power
}

const of_odd_bytes: List<u8> = List.filled_by(128, half => power_63(u8(2 * half + 1)))

pub inline fn of_u8(odd: u8) -> u8 {
  claim if odd % 2 == 1 { odd * result % (1 << 8) == 1 }

  of_odd_bytes[odd / 2]
}

pub inline fn of_u16(odd: u16) -> u16 {
  claim if odd % 2 == 1 { odd * result % (1 << 16) == 1 }

  half = u16(of_u8(u8.wrap(odd)))
  factor = 2 -% odd *% half
  proof newton_step(odd, half, factor, half *% factor, 1 << 8)
  half *% factor
}

pub inline fn of_u32(odd: u32) -> u32 {
  claim if odd % 2 == 1 { odd * result % (1 << 32) == 1 }

  half = u32(of_u16(u16.wrap(odd)))
  factor = 2 -% odd *% half
  proof newton_step(odd, half, factor, half *% factor, 1 << 16)
  half *% factor
}

pub inline fn of_u64(odd: u64) -> u64 {
  claim if odd % 2 == 1 { odd * result % (1 << 64) == 1 }

  half = u64(of_u32(u32.wrap(odd)))
  factor = 2 -% odd *% half
  proof newton_step(odd, half, factor, half *% factor, 1 << 32)
  half *% factor
}

pub inline fn of_u128(odd: U128) -> U128 {
  claim if odd.value() % 2 == 1 { odd.value() * result.value() % (1 << 128) == 1 }

  half = U128 { low: of_u64(odd.low) }
  factor = U128 { low: 2 }.wrapping_sub(odd.wrapping_mul(half))
  inverse = half.wrapping_mul(factor)
  proof newton_step(odd.value(), half.value(), factor.value(), inverse.value(), 1 << 64)
  inverse
}

// `half` is right modulo `base`, and `factor` and `better` have wrapped at its square.
proof fn newton_step(odd: Int, half: Int, factor: Int, better: Int, base: Int) {
  require base > 1, odd >= 0, half >= 0, better >= 0
  require (2 - odd * half - factor) % (base * base) == 0
  require (half * factor - better) % (base * base) == 0
  claim if odd % base * half % base == 1 { odd * better % (base * base) == 1 }

  if odd % base * half % base != 1 { return }
  range = base * base
  units = odd / base * half + odd % base * half / base
  first = (2 - odd * half - factor) / range
  second = (half * factor - better) / range
  wraps = -(units * units + odd * half * first + odd * second)

  // The new error is the square of the old one, give or take what has wrapped.
  prove odd * better == wraps * range + 1
  one_is_left(odd * better, wraps, range)
}

proof fn one_is_left(n: Int, times: Int, by: Int) {
  require n >= 0, by > 1, n == times * by + 1
  claim n % by == 1
}
