// The arithmetic that a divisor needs from an integer type, so that each algorithm is written once.

import u128 { U128 }
import ./wide

// What signed and unsigned types share. Sums and products wrap.
pub trait Word: Plain + Ordered + Shown {
  const bits: Int
  from_bool(flag: Bool) -> Self
  plus(self, other: Self) -> Self
  minus(self, other: Self) -> Self
  times(self, other: Self) -> Self
  masked(self, mask: Self) -> Self

  shift_left(self, count: Int) -> Self
    require 0 <= count < Self.bits

  shift_right(self, count: Int) -> Self
    require 0 <= count < Self.bits
}

pub inline fn zero<T: Word>() -> T { T.from_bool(false) }
pub inline fn one<T: Word>() -> T { T.from_bool(true) }

pub trait Unsigned: Word {
  // The position of the highest bit that's set.
  top_bit(self) -> Int
    require self != zero<Self>()

  // The high half of `self * factor`.
  scale(self, factor: Self) -> Self

  // The high half of `(self + 1) * factor`, where the sum doesn't wrap.
  scale_next(self, factor: Self) -> Self

  // The first `bits` binary places of the fraction `self / denominator`.
  fraction(self, denominator: Self) -> Self
    require self < denominator
}

pub u8 is Word, Unsigned {
  bits = 8
  inline fn from_bool(flag: Bool) -> u8 { u8(flag) }
  inline fn plus(self, other: u8) -> u8 { self +% other }
  inline fn minus(self, other: u8) -> u8 { self -% other }
  inline fn times(self, other: u8) -> u8 { self *% other }
  inline fn masked(self, mask: u8) -> u8 { self & mask }
  inline fn shift_left(self, count: Int) -> u8 { self <<% count }
  inline fn shift_right(self, count: Int) -> u8 { self >> count }
  inline fn top_bit(self) -> Int { @bit_width() - 1 }
  inline fn scale(self, factor: u8) -> u8 { u8((u16(self) * factor) >> 8) }
  inline fn scale_next(self, factor: u8) -> u8 { u8((u16(self) * factor + factor) >> 8) }
  fn fraction(self, denominator: u8) -> u8 { u8((u16(self) << 8) / denominator) }
}

pub u16 is Word, Unsigned {
  bits = 16
  inline fn from_bool(flag: Bool) -> u16 { u16(flag) }
  inline fn plus(self, other: u16) -> u16 { self +% other }
  inline fn minus(self, other: u16) -> u16 { self -% other }
  inline fn times(self, other: u16) -> u16 { self *% other }
  inline fn masked(self, mask: u16) -> u16 { self & mask }
  inline fn shift_left(self, count: Int) -> u16 { self <<% count }
  inline fn shift_right(self, count: Int) -> u16 { self >> count }
  inline fn top_bit(self) -> Int { @bit_width() - 1 }
  inline fn scale(self, factor: u16) -> u16 { u16((u32(self) * factor) >> 16) }
  inline fn scale_next(self, factor: u16) -> u16 { u16((u32(self) * factor + factor) >> 16) }
  fn fraction(self, denominator: u16) -> u16 { u16((u32(self) << 16) / denominator) }
}

pub u32 is Word, Unsigned {
  bits = 32
  inline fn from_bool(flag: Bool) -> u32 { u32(flag) }
  inline fn plus(self, other: u32) -> u32 { self +% other }
  inline fn minus(self, other: u32) -> u32 { self -% other }
  inline fn times(self, other: u32) -> u32 { self *% other }
  inline fn masked(self, mask: u32) -> u32 { self & mask }
  inline fn shift_left(self, count: Int) -> u32 { self <<% count }
  inline fn shift_right(self, count: Int) -> u32 { self >> count }
  inline fn top_bit(self) -> Int { @bit_width() - 1 }
  inline fn scale(self, factor: u32) -> u32 { u32((u64(self) * factor) >> 32) }
  inline fn scale_next(self, factor: u32) -> u32 { u32((u64(self) * factor + factor) >> 32) }
  fn fraction(self, denominator: u32) -> u32 { u32((u64(self) << 32) / denominator) }
}

pub u64 is Word, Unsigned {
  bits = 64
  inline fn from_bool(flag: Bool) -> u64 { u64(flag) }
  inline fn plus(self, other: u64) -> u64 { self +% other }
  inline fn minus(self, other: u64) -> u64 { self -% other }
  inline fn times(self, other: u64) -> u64 { self *% other }
  inline fn masked(self, mask: u64) -> u64 { self & mask }
  inline fn shift_left(self, count: Int) -> u64 { self <<% count }
  inline fn shift_right(self, count: Int) -> u64 { self >> count }
  inline fn top_bit(self) -> Int { @bit_width() - 1 }
  inline fn scale(self, factor: u64) -> u64 { @mul_high(factor) }

  inline fn scale_next(self, factor: u64) -> u64 {
    u128.mul_wide(self, factor).wrapping_add(U128 { low: factor }).high
  }

  fn fraction(self, denominator: u64) -> u64 { @div_wide(0, denominator).0 }
}

pub U128 is Word, Unsigned {
  bits = 128
  inline fn from_bool(flag: Bool) -> U128 { U128 { low: u64(flag) } }
  inline fn plus(self, other: U128) -> U128 { @wrapping_add(other) }
  inline fn minus(self, other: U128) -> U128 { @wrapping_sub(other) }
  inline fn times(self, other: U128) -> U128 { @wrapping_mul(other) }
  inline fn masked(self, mask: U128) -> U128 { @bit_and(mask) }
  inline fn shift_left(self, count: Int) -> U128 { @shl(count) }
  inline fn shift_right(self, count: Int) -> U128 { @shr(count) }
  inline fn top_bit(self) -> Int { @bit_width() - 1 }
  inline fn scale(self, factor: U128) -> U128 { wide.mul_add_high(self, factor, u128.zero) }
  inline fn scale_next(self, factor: U128) -> U128 { wide.mul_add_high(self, factor, factor) }
  fn fraction(self, denominator: U128) -> U128 { wide.fraction(self, denominator) }
}
