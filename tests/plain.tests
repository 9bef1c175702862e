// The plain version, which divides big integers. It calls nothing of the package's.

import big { Integer, Nat }
import divisor { Rounding }
import u128 { U128 }

// An integer type that converts to and from a big integer.
pub trait Sample: Plain + Ordered + Shown {
  const width: Size
  exact(self) -> Integer
  from_exact(n: Integer) -> Self?
}

pub u8 is Sample {
  width = 8
  fn exact(self) -> Integer { Integer.from_i128(self) }
  fn from_exact(n: Integer) -> u8? { u8.of(try n.to_i128()) }
}

pub u16 is Sample {
  width = 16
  fn exact(self) -> Integer { Integer.from_i128(self) }
  fn from_exact(n: Integer) -> u16? { u16.of(try n.to_i128()) }
}

pub u32 is Sample {
  width = 32
  fn exact(self) -> Integer { Integer.from_i128(self) }
  fn from_exact(n: Integer) -> u32? { u32.of(try n.to_i128()) }
}

pub u64 is Sample {
  width = 64
  fn exact(self) -> Integer { Integer.from_i128(self) }
  fn from_exact(n: Integer) -> u64? { u64.of(try n.to_i128()) }
}

pub U128 is Sample {
  width = 128
  fn exact(self) -> Integer { Nat.from_limbs([@low, @high]).to_integer() }
  fn from_exact(n: Integer) -> U128? {
    if n.negative or n.magnitude.bit_length() > 128 { return none }
    digits = n.magnitude.low_limbs(2)
    U128 { high: digits[1], low: digits[0] }
  }
}

pub i8 is Sample {
  width = 8
  fn exact(self) -> Integer { Integer.from_i128(self) }
  fn from_exact(n: Integer) -> i8? { i8.of(try n.to_i128()) }
}

pub i16 is Sample {
  width = 16
  fn exact(self) -> Integer { Integer.from_i128(self) }
  fn from_exact(n: Integer) -> i16? { i16.of(try n.to_i128()) }
}

pub i32 is Sample {
  width = 32
  fn exact(self) -> Integer { Integer.from_i128(self) }
  fn from_exact(n: Integer) -> i32? { i32.of(try n.to_i128()) }
}

pub Int is Sample {
  width = 64
  fn exact(self) -> Integer { Integer.from_i128(self) }
  fn from_exact(n: Integer) -> Int? { Int.of(try n.to_i128()) }
}

pub i128 is Sample {
  width = 128
  fn exact(self) -> Integer { Integer.from_i128(self) }
  fn from_exact(n: Integer) -> i128? { n.to_i128() }
}

pub table plain_rounding(rounding: Rounding) -> Round {
  :floor       => :floor
  :ceiling     => :ceiling
  :toward_zero => :down
  :half_even   => :half_even
  :half_up     => :half_up
}

// Returns none if the quotient doesn't fit in T.
pub fn plain_quotient<T: Sample>(x: T, by: T, rounding: Round) -> T? {
  T.from_exact(exact_quotient(x.exact(), by.exact(), rounding))
}

// What's left of x after the quotient's multiple is taken away.
pub fn plain_remainder<T: Sample>(x: T, by: T, rounding: Round) -> Integer {
  x.exact().sub(exact_quotient(x.exact(), by.exact(), rounding).mul(by.exact()))
}

// Picks one of the two multiples around x, or none if the right one doesn't fit in T.
pub fn plain_snap<T: Sample>(value: T, by: T, rounding: Rounding) -> T? {
  (x, step) = (value.exact(), by.exact().abs())
  steps_below = exact_quotient(x, step, :floor)
  below = steps_below.mul(step)
  if below == x { return value }

  above = below.add(step)
  (inner, outer) = if x.negative { (above, below) } else { (below, above) }
  past_half = x.sub(below).sub(above.sub(x))
  T.from_exact(match rounding {
    :floor => below
    :ceiling => above
    :toward_zero => inner
    _ if not past_half.is_zero() => if past_half.negative { below } else { above }
    :half_even => if steps_below.shr(1).shl(1) == steps_below { below } else { above }
    :half_up => outer
  })
}

pub fn plain_divides<T: Sample>(x: T, by: T) -> Bool { plain_remainder(x, by, :floor).is_zero() }

pub fn exact_quotient(x: Integer, by: Integer, rounding: Round) -> Integer {
  x.div_rounded(by, rounding) else panic("the plain version was given a zero divisor")
}

pub fn power_of_two(exponent: Size) -> Integer { Integer.from_int(1).shl(exponent) }
