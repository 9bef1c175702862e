// The plain version, which divides big integers, and the values that it's compared on. It calls
// nothing of the package's.

import big { Integer, Nat }
import divisor { Rounding }
import u128 { U128 }

// An integer type that converts to and from a big integer.
pub trait Sample: Plain + Ordered + Shown {
  const width: Size
  exact(self) -> Integer
  from_exact(n: Integer) -> Self?
}

pub u8 is Sample {
  width = 8
  fn exact(self) -> Integer { Integer.from_i128(self) }
  fn from_exact(n: Integer) -> u8? { u8.of(try n.to_i128()) }
}

pub u16 is Sample {
  width = 16
  fn exact(self) -> Integer { Integer.from_i128(self) }
  fn from_exact(n: Integer) -> u16? { u16.of(try n.to_i128()) }
}

pub u32 is Sample {
  width = 32
  fn exact(self) -> Integer { Integer.from_i128(self) }
  fn from_exact(n: Integer) -> u32? { u32.of(try n.to_i128()) }
}

pub u64 is Sample {
  width = 64
  fn exact(self) -> Integer { Integer.from_i128(self) }
  fn from_exact(n: Integer) -> u64? { u64.of(try n.to_i128()) }
}

pub U128 is Sample {
  width = 128
  fn exact(self) -> Integer { Nat.from_limbs([@low, @high]).to_integer() }
  fn from_exact(n: Integer) -> U128? {
    if n.negative or n.magnitude.bit_length() > 128 { return none }
    digits = n.magnitude.low_limbs(2)
    U128 { high: digits[1], low: digits[0] }
  }
}

pub i8 is Sample {
  width = 8
  fn exact(self) -> Integer { Integer.from_i128(self) }
  fn from_exact(n: Integer) -> i8? { i8.of(try n.to_i128()) }
}

pub i16 is Sample {
  width = 16
  fn exact(self) -> Integer { Integer.from_i128(self) }
  fn from_exact(n: Integer) -> i16? { i16.of(try n.to_i128()) }
}

pub i32 is Sample {
  width = 32
  fn exact(self) -> Integer { Integer.from_i128(self) }
  fn from_exact(n: Integer) -> i32? { i32.of(try n.to_i128()) }
}

pub Int is Sample {
  width = 64
  fn exact(self) -> Integer { Integer.from_i128(self) }
  fn from_exact(n: Integer) -> Int? { Int.of(try n.to_i128()) }
}

pub i128 is Sample {
  width = 128
  fn exact(self) -> Integer { Integer.from_i128(self) }
  fn from_exact(n: Integer) -> i128? { n.to_i128() }
}

pub table plain_rounding(rounding: Rounding) -> Round {
  :floor       => :floor
  :ceiling     => :ceiling
  :toward_zero => :down
  :half_even   => :half_even
  :half_up     => :half_up
}

// Returns none if the quotient doesn't fit in T.
pub fn plain_quotient<T: Sample>(x: T, by: T, rounding: Round) -> T? {
  T.from_exact(exact_quotient(x.exact(), by.exact(), rounding))
}

// What's left of x after the quotient's multiple is taken away.
pub fn plain_remainder<T: Sample>(x: T, by: T, rounding: Round) -> Integer {
  x.exact().sub(exact_quotient(x.exact(), by.exact(), rounding).mul(by.exact()))
}

// Picks one of the two multiples around x, or none if the right one doesn't fit in T.
pub fn plain_snap<T: Sample>(value: T, by: T, rounding: Rounding) -> T? {
  (x, step) = (value.exact(), by.exact().abs())
  steps_below = exact_quotient(x, step, :floor)
  below = steps_below.mul(step)
  if below == x { return value }

  above = below.add(step)
  (inner, outer) = if x.negative { (above, below) } else { (below, above) }
  past_half = x.sub(below).sub(above.sub(x))
  T.from_exact(match rounding {
    :floor => below
    :ceiling => above
    :toward_zero => inner
    _ if not past_half.is_zero() => if past_half.negative { below } else { above }
    :half_even => if steps_below.shr(1).shl(1) == steps_below { below } else { above }
    :half_up => outer
  })
}

pub fn plain_divides<T: Sample>(x: T, by: T) -> Bool { plain_remainder(x, by, :floor).is_zero() }

pub fn exact_quotient(x: Integer, by: Integer, rounding: Round) -> Integer {
  x.div_rounded(by, rounding) else panic("the plain version was given a zero divisor")
}

pub fn power_of_two(exponent: Size) -> Integer { Integer.from_int(1).shl(exponent) }

// The values of T that are within 1 of a center, or of its negation.
fn around<T: Sample>(centers: [Integer]) -> List<T> {
  near = centers.flat_map(n => [n.sub_int(1), n, n.add_int(1)].list())
  var values = (near + near.map(n => n.neg())).filter_map(n => T.from_exact(n)).sorted()
  values.dedup()
  values
}

// Small divisors, and those beside each power of two, which include the ends of the type.
pub fn edge_divisors<T: Sample>() -> List<T> {
  powers = List.filled_by(T.width + 1, exponent => power_of_two(exponent))
  others = [6, 11, 20, 641, 1_000_000_007].map(n => Integer.from_int(n))
  around<T>(powers + others).filter(n => not n.exact().is_zero())
}

// The values where a wrong reciprocal shows first. Its error grows with the value, and tips the
// quotient beside a multiple, so these are around the first and last multiples and the type's ends.
// Others are around the ties at each end, where both an even and an odd quotient have one.
pub fn hard_values<T: Sample>(by: T) -> List<T> {
  step = by.exact().abs()
  ends = [power_of_two(T.width - 1), power_of_two(T.width)].list()
  last_multiples = ends.map(end => exact_quotient(end.sub_int(1), step, :floor).mul(step))
  multiples = [Integer.from_int(0), step].list() + last_multiples
  ties = (multiples + last_multiples.map(n => n.sub(step))).map(n => n.add(step.shr(1)))
  around<T>(multiples + ends + ties)
}

// Random bits for a value of any type. Its length is drawn too, or nearly all would be huge.
pub data Draw { high: u64, low: u64, dropped: u8, negative: Bool }

pub fn Draw.value<T: Sample>(self) -> T {
  // Generated numbers lean toward small ones, so they're spread over all the bits.
  limbs = [@low, @high].map(limb => (limb +% 1) *% 0x9e37_79b9_7f4a_7c15)
  n = Nat.from_limbs(limbs).low_bits(T.width).shr(Int(@dropped) % T.width).to_integer()
  signed = if @negative { n.neg() } else { n }
  T.from_exact(signed) else T.from_exact(n) else T.from_exact(signed.shr(1)) else panic("too wide")
}

// Calls `compare` on hard values in slices of every length up to a few rows, since a slice's length
// decides which loops it takes. The divisors are at and beside a few powers of two.
pub fn try_each_length<T: Sample, E>(compare: fn(T, [T]) fails E) fails E {
  exponents = [3, T.width / 2, T.width - 1, T.width]
  for by in around<T>(exponents.map(exponent => power_of_two(exponent))) {
    hard = hard_values(by)
    for size in 0..=max(2 * 512 / T.width + 1, 41) {
      compare(by, List.filled_by(size, i => hard[(i + size) % hard.size]))
    }
  }
}

// The same for lengths at and beside the end of a first or second batch of a call that works in
// place. Seven values past one are too few for a 128-bit row.
pub fn try_batch_lengths<T: Sample, E>(compare: fn(T, [T]) fails E) fails E {
  batch_size = if T.width == 128 { 512 } else { 2_048 * 8 / T.width }
  for by in around<T>([Integer.from_int(7)]) {
    hard = hard_values(by)
    for size in [batch_size - 1, batch_size, batch_size + 1, 2 * batch_size + 7] {
      compare(by, List.filled_by(size, i => hard[(i + i / hard.size) % hard.size]))
    }
  }
}

// The same for every power of two, with a slice that's long enough for a 128-bit one's rows.
pub fn try_each_power<T: Sample, E>(compare: fn(T, [T]) fails E) fails E {
  for exponent in 0..T.width {
    power = power_of_two(exponent)
    for by in [power, power.neg()].filter_map(n => T.from_exact(n)) {
      hard = hard_values(by)
      compare(by, List.filled_by(max(hard.size, 40), i => hard[i % hard.size]))
    }
  }
}
