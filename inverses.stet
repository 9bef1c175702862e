// Finds the number that an odd one has to be multiplied by to give 1, once the product has wrapped.
//
// A byte's inverse is looked up. Each wider type takes the inverse of its low half, and one step of
// Newton's method doubles the bits that are right.

import u128 { U128 }

// Any odd byte to the power of 64 wraps to 1, so its 63rd power is its inverse.
fn power_63(odd: u8) -> u8 {
  var power: u8 = 1
  for _ in 0..63 { power = power *% odd }
  power
}

const of_odd_bytes: List<u8> = List.filled_by(128, half => power_63(u8(2 * half + 1)))

pub inline fn of_u8(odd: u8) -> u8 {
  tested claim if odd % 2 == 1 { odd * result % (1 << 8) == 1 }

  of_odd_bytes[odd / 2]
}

pub inline fn of_u16(odd: u16) -> u16 {
  tested claim if odd % 2 == 1 { odd * result % (1 << 16) == 1 }

  half = u16(of_u8(u8.wrap(odd)))
  half *% (2 -% odd *% half)
}

pub inline fn of_u32(odd: u32) -> u32 {
  tested claim if odd % 2 == 1 { odd * result % (1 << 32) == 1 }

  half = u32(of_u16(u16.wrap(odd)))
  half *% (2 -% odd *% half)
}

pub inline fn of_u64(odd: u64) -> u64 {
  tested claim if odd % 2 == 1 { odd * result % (1 << 64) == 1 }

  half = u64(of_u32(u32.wrap(odd)))
  half *% (2 -% odd *% half)
}

pub inline fn of_u128(odd: U128) -> U128 {
  tested claim if odd.value() % 2 == 1 { odd.value() * result.value() % (1 << 128) == 1 }

  half = U128 { low: of_u64(odd.low) }
  half.wrapping_mul(U128 { low: 2 }.wrapping_sub(odd.wrapping_mul(half)))
}
