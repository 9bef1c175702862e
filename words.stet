// The arithmetic that a divisor needs from an integer type, so that each algorithm is written once.

import u128 { U128 }
import ./halves
import ./inverses
import ./wide

// What signed and unsigned types share. Sums and products wrap.
pub trait Word: Plain + Ordered + Shown {
  const bits: Int

  // The value as an unbounded integer, for claims.
  spec number(self) -> Int

  pure from_bool(flag: Bool) -> Self
    claim result.number() == if flag { 1 } else { 0 }

  // These two keep as many of the low bits as fit.
  pure to_u128(self) -> U128
  pure from_u128(pattern: U128) -> Self

  pure plus(self, other: Self) -> Self
    claim wraps_to(@number() + other.number(), result)

  pure minus(self, other: Self) -> Self
    claim wraps_to(@number() - other.number(), result)

  pure times(self, other: Self) -> Self
    claim wraps_to(@number() * other.number(), result)

  pure masked(self, mask: Self) -> Self
    claim every count in 0..Self.bits {
      if mask.number() == (1 << count) - 1 { result.number() == modulo(@number(), 1 << count) }
    }

  pure shift_left(self, count: Int) -> Self
    require 0 <= count < Self.bits
    claim wraps_to(@number() * (1 << count), result)

  pure shift_right(self, count: Int) -> Self
    require 0 <= count < Self.bits
    claim is_floor(result.number(), @number(), 1 << count)
}

// This is true of all ten types. Code that's generic over an unknown one has to be told so, or its
// shifts and sizes keep guards that `must not panic` refuses. A range on `Word.bits` would say it
// once, but that stops the slices' loops from being inlined.
pub inline fn has_usual_width<T: Word>() -> Bool { 8 <= T.bits <= 128 }

// Whether n and the word have the same low bits.
pub inline spec fn wraps_to<T: Word>(n: Int, word: T) -> Bool {
  (n - word.number()) % (1 << T.bits) == 0
}

// Whether q is `x / by` rounded down, for a positive `by`.
pub inline spec fn is_floor(q: Int, x: Int, by: Int) -> Bool { q * by <= x < q * by + by }

pub inline spec fn modulo(x: Int, by: Int) -> Int {
  require by > 0

  if x % by < 0 { x % by + by } else { x % by }
}

pub inline fn zero<T: Word>() -> T { T.from_bool(false) }
pub inline fn one<T: Word>() -> T { T.from_bool(true) }

pub trait Unsigned: Word {
  // Zero if the flag is set, and otherwise self. It takes no branch, which data could make costly.
  pure unless(self, flag: Bool) -> Self {
    claim result.number() == if flag { 0 } else { @number() }

    if flag { zero<Self>() } else { self }
  }

  // The position of the highest bit that's set.
  pure top_bit(self) -> Int
    require self != zero<Self>()
    claim 0 <= result < Self.bits and 1 << result <= @number() < 2 * (1 << result)

  // The position of the lowest bit that's set.
  pure lowest_bit(self) -> Int
    require self != zero<Self>()
    claim 0 <= result < Self.bits and @number() % (2 * (1 << result)) == 1 << result

  // What an odd self has to be multiplied by to give 1, once the product has wrapped.
  pure inverse(self) -> Self
    claim if @number() % 2 == 1 { @number() * result.number() % (1 << Self.bits) == 1 }

  // The high half of `self * factor`.
  pure scale(self, factor: Self) -> Self
    claim is_floor(result.number(), @number() * factor.number(), 1 << Self.bits)

  // The high half of `(self + 1) * factor`, where the sum doesn't wrap.
  pure scale_next(self, factor: Self) -> Self
    claim is_floor(result.number(), (@number() + 1) * factor.number(), 1 << Self.bits)

  // The same two, for a row of values that should become vector instructions.
  pure scale_in_row(self, factor: Self) -> Self { @scale(factor) }
  pure scale_next_in_row(self, factor: Self) -> Self { @scale_next(factor) }

  // The first `bits` binary places of the fraction `self / denominator`.
  pure fraction(self, denominator: Self) -> Self
    require self < denominator
    claim is_floor(result.number(), @number() * (1 << Self.bits), denominator.number())
}

// Whether a value is worked on by itself, or in a row that should become vector instructions. The
// answer is the same, but the fastest way to find it may not be.
pub type Place = alone | in_row

pub inline fn scale<T: Unsigned>(place: Place, x: T, factor: T) -> T {
  claim is_floor(result.number(), x.number() * factor.number(), 1 << T.bits)

  if place is :in_row { x.scale_in_row(factor) } else { x.scale(factor) }
}

pub inline fn scale_next<T: Unsigned>(place: Place, x: T, factor: T) -> T {
  claim is_floor(result.number(), (x.number() + 1) * factor.number(), 1 << T.bits)

  if place is :in_row { x.scale_next_in_row(factor) } else { x.scale_next(factor) }
}

pub trait Signed: Word {
  // The unsigned type of the same width.
  type Bits: Unsigned

  pure to_bits(self) -> Self.Bits
    claim wraps_to(@number(), result)

  pure from_bits(pattern: Self.Bits) -> Self
    claim wraps_to(pattern.number(), result)

  pure flipped(self, mask: Self) -> Self
    claim if mask.number() == 0 { result.number() == @number() }
    claim if mask.number() == -1 { result.number() == -1 - @number() }

  // The high half of `self * factor`, for a factor whose top bit is set.
  pure scale_signed(self, factor: Self.Bits) -> Self
    claim if 2 * factor.number() >= 1 << Self.bits {
      is_floor(result.number(), @number() * factor.number(), 1 << Self.bits)
    }
}

// All ones if x is negative, and otherwise zero.
pub inline fn sign_mask<T: Signed>(x: T) -> T {
  claim result.number() == if x.number() < 0 { -1 } else { 0 }

  x.shift_right(T.bits - 1)
}

// The absolute value, which fits even for the least value of T.
pub inline fn magnitude<T: Signed>(x: T) -> T.Bits {
  claim result.number() == if x.number() < 0 { -x.number() } else { x.number() }

  // An `if` becomes one vector instruction up to 64 bits, but an unpredictable branch beyond that.
  if T.bits > 64 { return x.flipped(sign_mask(x)).minus(sign_mask(x)).to_bits() }
  (if x < zero<T>() { zero<T>().minus(x) } else { x }).to_bits()
}

pub u8 is Word, Unsigned {
  bits = 8
  spec fn number(self) -> Int { self }
  inline fn from_bool(flag: Bool) -> u8 { u8(flag) }
  inline fn to_u128(self) -> U128 { u128.wrap(self) }
  inline fn from_u128(pattern: U128) -> u8 { u8.wrap(pattern.low) }
  inline fn plus(self, other: u8) -> u8 { self +% other }
  inline fn minus(self, other: u8) -> u8 { self -% other }
  inline fn times(self, other: u8) -> u8 { self *% other }
  inline fn masked(self, mask: u8) -> u8 { self & mask }
  inline fn shift_left(self, count: Int) -> u8 { self <<% count }
  inline fn shift_right(self, count: Int) -> u8 { self >> count }
  inline fn top_bit(self) -> Int { @bit_width() - 1 }
  inline fn lowest_bit(self) -> Int { @trailing_zeros() }
  inline fn inverse(self) -> u8 { inverses.of_u8(self) }
  inline fn scale(self, factor: u8) -> u8 { u8((u16(self) * factor) >> 8) }
  inline fn scale_next(self, factor: u8) -> u8 { u8((u16(self) * factor + factor) >> 8) }
  fn fraction(self, denominator: u8) -> u8 { u8((u16(self) << 8) / denominator) }
}

pub u16 is Word, Unsigned {
  bits = 16
  spec fn number(self) -> Int { self }
  inline fn from_bool(flag: Bool) -> u16 { u16(flag) }
  inline fn to_u128(self) -> U128 { u128.wrap(self) }
  inline fn from_u128(pattern: U128) -> u16 { u16.wrap(pattern.low) }
  inline fn plus(self, other: u16) -> u16 { self +% other }
  inline fn minus(self, other: u16) -> u16 { self -% other }
  inline fn times(self, other: u16) -> u16 { self *% other }
  inline fn masked(self, mask: u16) -> u16 { self & mask }
  inline fn shift_left(self, count: Int) -> u16 { self <<% count }
  inline fn shift_right(self, count: Int) -> u16 { self >> count }
  inline fn top_bit(self) -> Int { @bit_width() - 1 }
  inline fn lowest_bit(self) -> Int { @trailing_zeros() }
  inline fn inverse(self) -> u16 { inverses.of_u16(self) }
  inline fn scale(self, factor: u16) -> u16 { u16((u32(self) * factor) >> 16) }

  inline fn scale_next(self, factor: u16) -> u16 {
    // Adding the carry keeps a vector in 16-bit lanes, where a 32-bit sum would halve its speed.
    u16((u32(self) * factor) >> 16) +% u16(self *% factor > ~factor)
  }

  fn fraction(self, denominator: u16) -> u16 { u16((u32(self) << 16) / denominator) }
}

pub u32 is Word, Unsigned {
  bits = 32
  spec fn number(self) -> Int { self }
  inline fn from_bool(flag: Bool) -> u32 { u32(flag) }
  inline fn to_u128(self) -> U128 { u128.wrap(self) }
  inline fn from_u128(pattern: U128) -> u32 { u32.wrap(pattern.low) }
  inline fn plus(self, other: u32) -> u32 { self +% other }
  inline fn minus(self, other: u32) -> u32 { self -% other }
  inline fn times(self, other: u32) -> u32 { self *% other }
  inline fn masked(self, mask: u32) -> u32 { self & mask }
  inline fn shift_left(self, count: Int) -> u32 { self <<% count }
  inline fn shift_right(self, count: Int) -> u32 { self >> count }
  inline fn top_bit(self) -> Int { @bit_width() - 1 }
  inline fn lowest_bit(self) -> Int { @trailing_zeros() }
  inline fn inverse(self) -> u32 { inverses.of_u32(self) }
  inline fn scale(self, factor: u32) -> u32 { u32((u64(self) * factor) >> 32) }
  inline fn scale_next(self, factor: u32) -> u32 { u32((u64(self) * factor + factor) >> 32) }
  fn fraction(self, denominator: u32) -> u32 { u32((u64(self) << 32) / denominator) }
}

pub u64 is Word, Unsigned {
  bits = 64
  spec fn number(self) -> Int { self }
  inline fn from_bool(flag: Bool) -> u64 { u64(flag) }
  inline fn to_u128(self) -> U128 { u128.wrap(self) }
  inline fn from_u128(pattern: U128) -> u64 { u64.wrap(pattern.low) }
  inline fn plus(self, other: u64) -> u64 { self +% other }
  inline fn minus(self, other: u64) -> u64 { self -% other }
  inline fn times(self, other: u64) -> u64 { self *% other }
  inline fn masked(self, mask: u64) -> u64 { self & mask }
  inline fn shift_left(self, count: Int) -> u64 { self <<% count }
  inline fn shift_right(self, count: Int) -> u64 { self >> count }
  inline fn top_bit(self) -> Int { @bit_width() - 1 }
  inline fn lowest_bit(self) -> Int { @trailing_zeros() }
  inline fn inverse(self) -> u64 { inverses.of_u64(self) }
  inline fn scale(self, factor: u64) -> u64 { @mul_high(factor) }

  inline fn scale_next(self, factor: u64) -> u64 {
    u128.mul_wide(self, factor).wrapping_add(U128 { low: factor }).high
  }

  inline fn scale_in_row(self, factor: u64) -> u64 { halves.mul_add_high(self, factor, 0) }

  inline fn scale_next_in_row(self, factor: u64) -> u64 {
    halves.mul_add_high(self, factor, factor)
  }

  fn fraction(self, denominator: u64) -> u64 { @div_wide(0, denominator).0 }
}

pub U128 is Word, Unsigned {
  bits = 128
  spec fn number(self) -> Int { @value() }
  inline fn from_bool(flag: Bool) -> U128 { U128 { low: u64(flag) } }
  inline fn to_u128(self) -> U128 { self }
  inline fn from_u128(pattern: U128) -> U128 { pattern }
  inline fn plus(self, other: U128) -> U128 { @wrapping_add(other) }
  inline fn minus(self, other: U128) -> U128 { @wrapping_sub(other) }
  inline fn times(self, other: U128) -> U128 { @wrapping_mul(other) }

  inline fn masked(self, mask: U128) -> U128 {
    prove every count in 0..128 {
      if mask.value() == (1 << count) - 1 { @bit_and(mask).value() == @value() % (1 << count) }
    } by {
      wide.mask_keeps_low_bits(self, mask, count)
    }

    @bit_and(mask)
  }

  inline fn shift_left(self, count: Int) -> U128 {
    proof wide.pow2_is_power(count)
    @shl(count)
  }

  inline fn shift_right(self, count: Int) -> U128 {
    proof wide.pow2_is_power(count)
    @shr(count)
  }

  inline fn top_bit(self) -> Int {
    proof wide.top_bit_bounds(self)
    @bit_width() - 1
  }

  inline fn lowest_bit(self) -> Int {
    proof wide.lowest_bit_is_set(self)
    @trailing_zeros()
  }

  inline fn inverse(self) -> U128 { inverses.of_u128(self) }

  inline fn unless(self, flag: Bool) -> U128 {
    mask = u64(flag) -% 1
    U128 { high: @high & mask, low: @low & mask }
  }

  inline fn scale(self, factor: U128) -> U128 { wide.mul_add_high(self, factor, u128.zero) }
  inline fn scale_next(self, factor: U128) -> U128 { wide.mul_add_high(self, factor, factor) }
  fn fraction(self, denominator: U128) -> U128 { wide.fraction(self, denominator) }
}

// A signed multiplication reads the factor as 2^bits less than it is, which adding self makes up.
pub i8 is Word, Signed {
  bits = 8
  Bits = u8
  spec fn number(self) -> Int { self }
  inline fn from_bool(flag: Bool) -> i8 { i8(flag) }
  inline fn to_u128(self) -> U128 { u128.wrap(self) }
  inline fn from_u128(pattern: U128) -> i8 { i8.wrap(pattern.low) }
  inline fn plus(self, other: i8) -> i8 { self +% other }
  inline fn minus(self, other: i8) -> i8 { self -% other }
  inline fn times(self, other: i8) -> i8 { self *% other }
  inline fn masked(self, mask: i8) -> i8 { self & mask }
  inline fn shift_left(self, count: Int) -> i8 { self <<% count }
  inline fn shift_right(self, count: Int) -> i8 { self >> count }
  inline fn to_bits(self) -> u8 { u8.wrap(self) }
  inline fn from_bits(pattern: u8) -> i8 { i8.wrap(pattern) }
  inline fn flipped(self, mask: i8) -> i8 { self ^ mask }
  inline fn scale_signed(self, factor: u8) -> i8 { i8((i16(self) * i8.wrap(factor)) >> 8) +% self }
}

pub i16 is Word, Signed {
  bits = 16
  Bits = u16
  spec fn number(self) -> Int { self }
  inline fn from_bool(flag: Bool) -> i16 { i16(flag) }
  inline fn to_u128(self) -> U128 { u128.wrap(self) }
  inline fn from_u128(pattern: U128) -> i16 { i16.wrap(pattern.low) }
  inline fn plus(self, other: i16) -> i16 { self +% other }
  inline fn minus(self, other: i16) -> i16 { self -% other }
  inline fn times(self, other: i16) -> i16 { self *% other }
  inline fn masked(self, mask: i16) -> i16 { self & mask }
  inline fn shift_left(self, count: Int) -> i16 { self <<% count }
  inline fn shift_right(self, count: Int) -> i16 { self >> count }
  inline fn to_bits(self) -> u16 { u16.wrap(self) }
  inline fn from_bits(pattern: u16) -> i16 { i16.wrap(pattern) }
  inline fn flipped(self, mask: i16) -> i16 { self ^ mask }
  inline fn scale_signed(self, factor: u16) -> i16 {
    i16((i32(self) * i16.wrap(factor)) >> 16) +% self
  }
}

pub i32 is Word, Signed {
  bits = 32
  Bits = u32
  spec fn number(self) -> Int { self }
  inline fn from_bool(flag: Bool) -> i32 { i32(flag) }
  inline fn to_u128(self) -> U128 { u128.wrap(self) }
  inline fn from_u128(pattern: U128) -> i32 { i32.wrap(pattern.low) }
  inline fn plus(self, other: i32) -> i32 { self +% other }
  inline fn minus(self, other: i32) -> i32 { self -% other }
  inline fn times(self, other: i32) -> i32 { self *% other }
  inline fn masked(self, mask: i32) -> i32 { self & mask }
  inline fn shift_left(self, count: Int) -> i32 { self <<% count }
  inline fn shift_right(self, count: Int) -> i32 { self >> count }
  inline fn to_bits(self) -> u32 { u32.wrap(self) }
  inline fn from_bits(pattern: u32) -> i32 { i32.wrap(pattern) }
  inline fn flipped(self, mask: i32) -> i32 { self ^ mask }
  inline fn scale_signed(self, factor: u32) -> i32 {
    i32((Int(self) * i32.wrap(factor)) >> 32) +% self
  }
}

pub Int is Word, Signed {
  bits = 64
  Bits = u64
  spec fn number(self) -> Int { self }
  inline fn from_bool(flag: Bool) -> Int { Int(flag) }
  inline fn to_u128(self) -> U128 { u128.wrap(self) }
  inline fn from_u128(pattern: U128) -> Int { Int.wrap(pattern.low) }
  inline fn plus(self, other: Int) -> Int { self +% other }
  inline fn minus(self, other: Int) -> Int { self -% other }
  inline fn times(self, other: Int) -> Int { self *% other }
  inline fn masked(self, mask: Int) -> Int { self & mask }
  inline fn shift_left(self, count: Int) -> Int { self <<% count }
  inline fn shift_right(self, count: Int) -> Int { self >> count }
  inline fn to_bits(self) -> u64 { u64.wrap(self) }
  inline fn from_bits(pattern: u64) -> Int { Int.wrap(pattern) }
  inline fn flipped(self, mask: Int) -> Int { self ^ mask }
  inline fn scale_signed(self, factor: u64) -> Int {
    Int((i128(self) * Int.wrap(factor)) >> 64) +% self
  }
}

pub i128 is Word, Signed {
  bits = 128
  Bits = U128
  spec fn number(self) -> Int { self }
  inline fn from_bool(flag: Bool) -> i128 { i128(flag) }
  inline fn to_u128(self) -> U128 { u128.wrap(self) }
  inline fn from_u128(pattern: U128) -> i128 { pattern.wrap_to_i128() }
  inline fn plus(self, other: i128) -> i128 { self +% other }
  inline fn minus(self, other: i128) -> i128 { self -% other }
  inline fn times(self, other: i128) -> i128 { self *% other }

  inline fn masked(self, mask: i128) -> i128 {
    kept = u128.wrap(self).masked(u128.wrap(mask))
    prove every count in 0..128 {
      if mask == (1 << count) - 1 { kept.wrap_to_i128() == modulo(self, 1 << count) }
    } by {
      wide.sign_keeps_low_bits(self, count)
    }

    kept.wrap_to_i128()
  }

  inline fn shift_left(self, count: Int) -> i128 {
    // Without this step the proof takes a long search, which fails in a program that imports it.
    prove self <<% count == i128.wrap(self * (1 << count))
    self <<% count
  }

  inline fn shift_right(self, count: Int) -> i128 { self >> count }
  inline fn to_bits(self) -> U128 { u128.wrap(self) }
  inline fn from_bits(pattern: U128) -> i128 { pattern.wrap_to_i128() }

  inline fn flipped(self, mask: i128) -> i128 {
    u128.wrap(self).bit_xor(u128.wrap(mask)).wrap_to_i128()
  }

  inline fn scale_signed(self, factor: U128) -> i128 {
    // This product is unsigned, so it's a negative self that is misread, as 2^128 more than it is.
    high = wide.mul_add_high(u128.wrap(self), factor, u128.zero)
    sign = u64.wrap(self >> 127)
    excess = factor.bit_and(U128 { high: sign, low: sign })
    prove excess == if self < 0 { factor } else { u128.zero }
    spec exact = high.value() - excess.value()
    prove is_floor(exact, self * factor.value(), 1 << 128)
    prove -(1 << 127) <= exact < 1 << 127
    high.wrapping_sub(excess).wrap_to_i128()
  }
}
