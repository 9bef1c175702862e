// A generic function is proved for the types that something calls it with, so this file calls every
// function with every type. It isn't a `pub module`, and the package's users can't import it.

import u128 { U128 }
import ./divisor { Rounding, Signed, SignedDivisor, Unsigned, UnsignedDivisor }

fn use_unsigned<T: Unsigned>(value: T, xs: [T], rounding: Rounding) {
  by = UnsignedDivisor<T>.new(value)
  _ = (by.quotient(value, rounding), by.remainder(value), by.shortfall(value))
  _ = (by.quotients(xs, rounding), by.remainders(xs), by.shortfalls(xs))
  _ = (by.divides(value), by.divisibility(xs))
}

pub fn use_u8(value: u8, xs: [u8], rounding: Rounding) { use_unsigned(value, xs, rounding) }
pub fn use_u16(value: u16, xs: [u16], rounding: Rounding) { use_unsigned(value, xs, rounding) }
pub fn use_u32(value: u32, xs: [u32], rounding: Rounding) { use_unsigned(value, xs, rounding) }
pub fn use_u64(value: u64, xs: [u64], rounding: Rounding) { use_unsigned(value, xs, rounding) }
pub fn use_u128(value: U128, xs: [U128], rounding: Rounding) { use_unsigned(value, xs, rounding) }

fn use_signed<T: Signed>(value: T, xs: [T], rounding: Rounding) {
  by = SignedDivisor<T>.new(value)
  _ = (by.quotient(value, rounding), by.remainder(value, rounding))
  _ = (by.quotients(xs, rounding), by.remainders(xs, rounding))
  _ = (by.divides(value), by.divisibility(xs))
}

pub fn use_i8(value: i8, xs: [i8], rounding: Rounding) { use_signed(value, xs, rounding) }
pub fn use_i16(value: i16, xs: [i16], rounding: Rounding) { use_signed(value, xs, rounding) }
pub fn use_i32(value: i32, xs: [i32], rounding: Rounding) { use_signed(value, xs, rounding) }
pub fn use_int(value: Int, xs: [Int], rounding: Rounding) { use_signed(value, xs, rounding) }
pub fn use_i128(value: i128, xs: [i128], rounding: Rounding) { use_signed(value, xs, rounding) }
