// Divides slices of 128-bit values, in rows of eight.

import u128 { U128 }
import ./divisor { Rounding, true_quotient, true_remainder }
import ./estimates { Length, Reciprocal, is_division }
import ./lanes { add, choose, flip_if, is_less, is_zero, subtract }
import ./powers { Power }
import ./words { Word }

part proofs/wide_rows

// How far ahead memory is fetched. A row takes two lines of the cache.
const values_ahead = 128

// What's wanted for each value.
pub type Job =
  | floor
  | ceiling
  | nearest(Cutoffs)
  | remainder
  | shortfall
  | multiple(Cutoffs)
  | signed_quotient(Signs)
  | signed_remainder(Signs)
  | signed_multiple(Signs)

// The greatest remainder with which an unsigned quotient is rounded down, by whether it's even.
pub data Cutoffs { if_even: U128, if_odd: U128, rounding: ProofOnly<Rounding> }

pub spec fn cutoff_for(rounding: Rounding, by: Int, is_odd: Bool) -> Int {
  match rounding {
    :floor | :toward_zero => by - 1
    :ceiling => 0
    :half_even if not is_odd => by / 2
    :half_even | :half_up => (by - 1) / 2
  }
}

// A signed value is divided by its size. That's the value plus a bias, with its bits flipped first
// if it's negative. A bias includes the divisor less 1 where the quotient rounds away from zero,
// and half the divisor where it rounds to the nearest.
pub data Signs {
  bias_if_positive: U128,
  bias_if_negative: U128,
  is_divisor_negative: Bool,
  has_ties_to_even: Bool,  // The bias takes every tie away from zero, so half have to come back.
  rounding: ProofOnly<Rounding>,  // How the quotient by the divisor's magnitude is rounded.
}

spec fn bias_for(rounding: Rounding, by: Int, is_below_zero: Bool) -> Int {
  match rounding {
    :floor if is_below_zero => by
    :ceiling if not is_below_zero => by - 1
    :half_even | :half_up => by / 2 + if is_below_zero { 1 } else { 0 }
    else => if is_below_zero { 1 } else { 0 }
  }
}

// Whether the job was made for a divisor whose magnitude is `by`.
pub spec fn Job.suits(self, by: Int) -> Bool {
  match self {
    :signed_quotient(signs) | :signed_remainder(signs) | :signed_multiple(signs) => signs.suit(by)
    :nearest(cutoffs) | :multiple(cutoffs) => cutoffs.suit(by)
    else => true
  }
}

spec fn Signs.suit(self, by: Int) -> Bool {
  @bias_if_positive.value() == bias_for(@rounding, by, false)
    and @bias_if_negative.value() == bias_for(@rounding, by, true)
    and @has_ties_to_even == (@rounding == :half_even and by % 2 == 0)
    and by <= 1 << 127
}

spec fn Cutoffs.suit(self, by: Int) -> Bool {
  @if_even.value() == cutoff_for(@rounding, by, false)
    and @if_odd.value() == cutoff_for(@rounding, by, true)
}

// What true division by `by` gives for x, in two's complement.
pub spec fn Job.true_answer(self, by: Int, x: U128) -> U128 {
  opaque

  require by > 0

  low_bits(match self {
    :floor => true_quotient(x.value(), by, :floor)
    :ceiling => true_quotient(x.value(), by, :ceiling)
    :nearest(cutoffs) => true_quotient(x.value(), by, cutoffs.rounding)
    :remainder => true_remainder(x.value(), by, :floor)
    :shortfall => -true_remainder(x.value(), by, :ceiling)
    :multiple(cutoffs) => x.value() - true_remainder(x.value(), by, cutoffs.rounding)
    :signed_quotient(signs) => {
      quotient = true_quotient(x.wrap_to_i128(), by, signs.rounding)
      if signs.is_divisor_negative { -quotient } else { quotient }
    }
    :signed_remainder(signs) => true_remainder(x.wrap_to_i128(), by, signs.rounding)
    :signed_multiple(signs) =>
      x.wrap_to_i128() - true_remainder(x.wrap_to_i128(), by, signs.rounding)
  })
}

spec fn low_bits(n: Int) -> U128 {
  opaque

  claim if 0 <= n < 1 << 128 { result.value() == n }
  claim if -(1 << 128) <= n < 0 { result.value() == n + (1 << 128) }
  claim if 1 << 128 <= n < 2 << 128 { result.value() == n - (1 << 128) }

  bits = words.modulo(n, 1 << 128)
  U128 { high: u64(bits / (1 << 64)), low: u64(bits % (1 << 64)) }
}

inline fn is_negative(x: U128) -> Bool {
  claim result == (x.value() >= 1 << 127)

  Int.wrap(x.high) < 0
}

// Tells the compiler that a number which is no larger than the divisor has no high digit to find.
// Here and below, `is_narrow` says that twice the divisor fits in one digit.
inline fn fitted(is_narrow: Bool, n: U128) -> U128 {
  claim if not is_narrow or n.value() < 1 << 64 { result == n }

  if is_narrow { U128 { low: n.low } } else { n }
}

// Returns the rounded quotient of x and its multiple, given the quotient that's rounded down.
inline fn Cutoffs.round(
  self,
  is_narrow: Bool,
  by: U128,
  x: U128,
  quotient: U128,
  rest: U128,
) -> (U128, U128) {
  proved require is_division(x.value(), by.value(), quotient.value(), rest.value())
  proved require @suit(by.value()) and (not is_narrow or by.value() < 1 << 63)
  claim result.0 == low_bits(true_quotient(x.value(), by.value(), @rounding))
  claim result.1 == low_bits(x.value() - true_remainder(x.value(), by.value(), @rounding))

  proof cutoff_decides(x.value(), by.value(), @rounding, quotient.value(), rest.value())
  is_odd = (quotient.low & 1) == 1
  prove is_odd == (quotient.value() % 2 == 1)
  is_up = is_less(fitted(is_narrow, choose(is_odd, @if_odd, @if_even)), rest)
  (add(quotient, U128 { low: u64(is_up) }), add(subtract(x, rest), choose(is_up, by, u128.zero)))
}

inline fn Signs.bias(self, is_narrow: Bool, x: U128) -> U128 {
  fitted(is_narrow, choose(is_negative(x), @bias_if_negative, @bias_if_positive))
}

// Returns the quotient of x, given that of its size.
inline fn Signs.quotient(self, x: U128, unsigned: U128) -> U128 {
  claim result == low_bits(
    if is_negative(x) != @is_divisor_negative { -unsigned.value() } else { unsigned.value() }
  )

  negates = is_negative(x) != @is_divisor_negative
  add(flip_if(negates, unsigned), U128 { low: u64(negates) })
}

// Returns the remainder of x, given that of its size.
inline fn Signs.remainder(self, is_narrow: Bool, x: U128, rest: U128) -> U128 {
  spec unbiased = rest.value() - @bias(is_narrow, x).value()
  claim if not is_narrow or -(1 << 63) <= unbiased < 1 << 63 {
    result == low_bits(if is_negative(x) { -1 - unbiased } else { unbiased })
  }

  left = flip_if(is_negative(x), subtract(rest, @bias(is_narrow, x)))
  if not is_narrow { return left }
  U128 { high: u64.wrap(Int.wrap(left.low) >> 63), low: left.low }
}

// Returns the quotient and the remainder of x, given those of its size.
inline fn Signs.round(
  self,
  is_narrow: Bool,
  by: U128,
  x: U128,
  quotient: U128,
  rest: U128,
) -> (U128, U128) {
  spec signed = x.wrap_to_i128()
  proved require is_division(
    biased_size(signed, by.value(), @rounding),
    by.value(),
    quotient.value(),
    rest.value(),
  )
  proved require @suit(by.value()) and (not is_narrow or by.value() < 1 << 63)
  claim result.0 == low_bits(
    (if @is_divisor_negative { -1 } else { 1 }) * true_quotient(signed, by.value(), @rounding)
  )
  claim result.1 == low_bits(true_remainder(signed, by.value(), @rounding))

  proof signed_answers(signed, by.value(), @rounding, quotient.value(), rest.value())
  prove @bias(is_narrow, x).value() == bias_for(@rounding, by.value(), signed < 0)
  is_odd = (quotient.low & 1) == 1
  prove is_odd == (quotient.value() % 2 == 1)
  goes_back = @has_ties_to_even & is_zero(rest) & is_odd
  untied = U128 { ..quotient, low: quotient.low -% u64(goes_back) }
  prove untied.value() == if goes_back { quotient.value() - 1 } else { quotient.value() }
  (@quotient(x, untied), @remainder(is_narrow, x, choose(goes_back, by, rest)))
}

// Returns the unsigned number to divide for x.
inline fn Job.size_of(self, is_narrow: Bool, x: U128) -> U128 {
  match self {
    :signed_quotient(signs) | :signed_remainder(signs) | :signed_multiple(signs) => {
      add(flip_if(is_negative(x), x), signs.bias(is_narrow, x))
    }
    else => x
  }
}

// Returns the answer for x, given the quotient and the remainder of its size.
inline fn Job.answer(self, is_narrow: Bool, by: U128, x: U128, quotient: U128, rest: U128) -> U128 {
  proved require is_division(
    @size_of(is_narrow, x).value(),
    by.value(),
    quotient.value(),
    rest.value(),
  )
  proved require @suits(by.value()) and (not is_narrow or by.value() < 1 << 63)
  claim result == @true_answer(by.value(), x)

  proof unsigned_answers(@size_of(is_narrow, x).value(), by.value(), quotient.value(), rest.value())
  proof if self is :signed_quotient(signs) | :signed_remainder(signs) | :signed_multiple(signs) {
    size_is_biased(self, signs, by.value(), is_narrow, x)
  }

  divisor = fitted(is_narrow, by)
  prove divisor == by
  answer = match self {
    :floor => quotient
    :ceiling => add(quotient, U128 { low: u64(not is_zero(rest)) })
    :nearest(cutoffs) => cutoffs.round(is_narrow, divisor, x, quotient, rest).0
    :remainder => rest
    :shortfall => fitted(is_narrow, choose(is_zero(rest), rest, subtract(by, rest)))
    :multiple(cutoffs) => cutoffs.round(is_narrow, divisor, x, quotient, rest).1
    :signed_quotient(signs) => signs.round(is_narrow, divisor, x, quotient, rest).0
    :signed_remainder(signs) => signs.round(is_narrow, divisor, x, quotient, rest).1
    :signed_multiple(signs) => subtract(x, signs.round(is_narrow, divisor, x, quotient, rest).1)
  }

  // Taken all at once, the jobs are too much for one search.
  spec truth = @true_answer(by.value(), x)
  prove if self is :floor | :remainder { answer == truth }
  prove if self is :ceiling { answer == truth }
  prove if self is :shortfall { answer == truth }
  prove if self is :nearest(_) { answer == truth }
  prove if self is :multiple(_) { answer == truth }
  prove if self is :signed_quotient(_) { answer == truth }
  prove if self is :signed_remainder(_) { answer == truth }
  proof if self is :signed_multiple(signs) {
    remainder_leaves_multiple(x, by.value(), signs.rounding)
  }

  prove if self is :signed_multiple(_) { answer == truth }
  answer
}

// Some U128s, with their digits apart so that a vector can load eight of either.
type Digits<n> { highs: [u64; n], lows: [u64; n] }

inline fn Digits.new<n>() -> Digits<n> { Digits { highs: [0; n], lows: [0; n] } }

inline fn Digits.at<n>(self, i: Int) -> U128 {
  require 0 <= i < n

  U128 { high: @highs[i], low: @lows[i] }
}

inline fn Digits.put<n>(edit self, i: Int, value: U128) {
  require 0 <= i < n
  claim every j in 0..n {
    @at(j) == if j == i { value } else { (old self).at(j) }
  }

  (@highs[i], @lows[i]) = (value.high, value.low)
}

// Writes each value's answer, after `convert`, to the same position in `out`.
pub inline fn answer_each<T: Word, R: Plain + Equal>(
  by: Reciprocal,
  job: Job,
  values: [T],
  edit out: [R],
  convert: fn(U128) -> R,
) {
  require out.size == values.size
  proved require job.suits(by.divisor.value())
  claim every i, x in values {
    out[i] == convert(job.true_answer(by.divisor.value(), x.to_u128()))
  }

  match by.length {
    :tiny => answer_rows(:spread(Spread.new(by, :tiny)), job, values, edit out, convert)
    :short => answer_rows(:spread(Spread.new(by, :short)), job, values, edit out, convert)
    :one_digit => answer_rows(:spread(Spread.new(by, :one_digit)), job, values, edit out, convert)
    :middle => answer_rows(:spread(Spread.new(by, :middle)), job, values, edit out, convert)
    else => answer_rows(:spread(Spread.new(by, :long)), job, values, edit out, convert)
  }
}

// Writes each value's answer by a power of two to the same position in `out`.
pub inline fn answer_each_by_power<T: Word>(by: Power, job: Job, values: [T], edit out: [T]) {
  require out.size == values.size
  proved require job.suits(by.divisor.value())
  claim every i, x in values {
    out[i] == T.from_u128(job.true_answer(by.divisor.value(), x.to_u128()))
  }

  answer_rows(:power(by), job, values, edit out, n => T.from_u128(n))
}

// A vector can't load an i128, so the values pass through a ring of four rows. Each is put there
// three rows early and taken out one row late, since loading what was just stored in pieces of
// another size means a wait.
inline fn answer_rows<T: Word, R: Plain + Equal>(
  by: RowDivisor,
  job: Job,
  values: [T],
  edit out: [R],
  convert: fn(U128) -> R,
) {
  require out.size == values.size
  proved require by.number() > 0 and job.suits(by.number())
  claim every i, x in values { out[i] == convert(job.true_answer(by.number(), x.to_u128())) }

  var ring = Digits<32>.new()
  for i in 0..min(24, values.size) {
    invariant every j in 0..i { ring.at(j) == values[j].to_u128() }

    ring.put(i, values[i].to_u128())
  }

  for row in 0..(values.size + 7) / 8 {
    // The row before this one is answered but still in the ring, which also has the next three.
    invariant every i in 0..row * 8 - 8 {
      out[i] == convert(job.true_answer(by.number(), values[i].to_u128()))
    }

    invariant every i in max(row * 8 - 8, 0)..min(row * 8, values.size) {
      ring.at(i % 32) == job.true_answer(by.number(), values[i].to_u128())
    }

    invariant every i in row * 8..min(row * 8 + 24, values.size) {
      ring.at(i % 32) == values[i].to_u128()
    }

    (at, here, spare) = (row * 8, (row & 3) * 8, ((row + 3) & 3) * 8)
    for ahead in [at + values_ahead, at + values_ahead + 4] {
      values.prefetch(ahead)
      out.prefetch(ahead)
    }

    by.answer_row(job, edit ring, here)
    if row > 0 { store_row(ring, spare, edit out, at - 8, convert) }
    load_row(values, at + 24, edit ring, spare)
  }

  last_row = max(values.size - 1, 0) / 8
  for i in last_row * 8..values.size { out[i] = convert(ring.at(i & 31)) }
}

// Whether the values from `start` to `end` have become their answers, and the rest haven't changed.
spec fn is_answered(
  was: Digits<32>,
  now: Digits<32>,
  job: Job,
  by: Int,
  start: Int,
  end: Int,
) -> Bool {
  by > 0 and every i in 0..32 {
    now.at(i) == if start <= i < end { job.true_answer(by, was.at(i)) } else { was.at(i) }
  }
}

// What the ring's rows are divided by. If the ring took a closure instead, every importer would
// prove it again for each job and length. With a trait, the slice calls would stop inlining small
// helpers.
type RowDivisor = spread(Spread) | power(Power)

spec fn RowDivisor.number(self) -> Int {
  match self {
    :spread(spread) => spread.by.divisor.value()
    :power(power) => power.divisor.value()
  }
}

// Replaces eight values with their answers.
inline fn RowDivisor.answer_row(self, job: Job, edit ring: Digits<32>, at: Size) {
  require at + 8 <= 32
  proved require job.suits(@number())
  claim is_answered(old ring, ring, job, @number(), at, at + 8)

  match self {
    :spread(spread) => spread.answer_row(job, edit ring, at)
    :power(power) => answer_row_by_power(power, job, edit ring, at)
  }
}

// A reciprocal that's spread over the lanes.
type Spread {
  by: Reciprocal,
  length: Length,          // It's given as a literal, so that a loop has just that length's steps.
  multipliers: Digits<8>,  // Without a copy in each lane, the compiler wouldn't use vectors.
}
  claim @length == @by.length and every k in 0..8 { @multipliers.at(k) == @by.multiplier }

inline fn Spread.new(by: Reciprocal, length: Length) -> Spread {
  proved require length == by.length

  var multipliers = Digits<8>.new()
  for k in 0..8 { multipliers.put(k, by.multiplier) }
  Spread { by, length, multipliers }
}

// As one loop, this would get slower multiplications.
inline fn Spread.answer_row(self, job: Job, edit ring: Digits<32>, at: Size) {
  require at + 8 <= 32
  proved require job.suits(@by.divisor.value())
  claim is_answered(old ring, ring, job, @by.divisor.value(), at, at + 8)

  is_narrow = @length.is_narrow()
  proof estimates.length_suits_divisor(@by, @length)
  var sizes = Digits<8>.new(), scaled = Digits<8>.new()
  for k in 0..8 {
    invariant every j in 0..k { sizes.at(j) == job.size_of(is_narrow, ring.at(at + j)) }

    sizes.put(k, job.size_of(is_narrow, ring.at(at + k)))
  }

  for k in 0..8 {
    invariant every j in 0..k { @length.is_close(scaled.at(j), sizes.at(j), @by.multiplier) }

    scaled.put(k, @length.scale(sizes.at(k), @multipliers.at(k)))
  }

  for k in 0..8 {
    invariant is_answered(old ring, ring, job, @by.divisor.value(), at, at + k)

    x = ring.at(at + k)
    (quotient, rest) = @by.divide(@length, job.size_of(is_narrow, x), scaled.at(k))
    ring.put(at + k, job.answer(is_narrow, @by.divisor, x, quotient, rest))
  }
}

inline fn answer_row_by_power(by: Power, job: Job, edit ring: Digits<32>, at: Size) {
  require at + 8 <= 32
  proved require job.suits(by.divisor.value())
  claim is_answered(old ring, ring, job, by.divisor.value(), at, at + 8)

  is_narrow = false  // One loop serves every power.
  for k in 0..8 {
    // The lanes before this one are answered, and the rest of the ring is as it was.
    invariant is_answered(old ring, ring, job, by.divisor.value(), at, at + k)

    x = ring.at(at + k)
    (quotient, rest) = by.divide(job.size_of(is_narrow, x))
    ring.put(at + k, job.answer(is_narrow, by.divisor, x, quotient, rest))
  }
}

// Copies what there is of the row at `at` to `slot` in the ring. A whole row is unrolled.
inline fn load_row<T: Word>(values: [T], at: Size, edit ring: Digits<32>, slot: Size) {
  require slot + 8 <= 32

  if at + 8 <= values.size {
    load(values, at, edit ring, slot, 8)
  } else {
    load(values, at, edit ring, slot, values.size - at)
  }
}

inline fn load<T: Word>(values: [T], at: Size, edit ring: Digits<32>, slot: Size, count: Int) {
  require slot + count <= 32, at + count <= values.size
  claim every i in 0..32 {
    ring.at(i)
      == if slot <= i < slot + count { values[at + i - slot].to_u128() } else { (old ring).at(i) }
  }

  for k in 0..count { ring.put(slot + k, values[at + k].to_u128()) }
}

// Copies the eight answers at `slot` in the ring, after `convert`, to the row at `at`.
inline fn store_row<R: Plain + Equal>(
  ring: Digits<32>,
  slot: Size,
  edit out: [R],
  at: Size,
  convert: fn(U128) -> R,
) {
  require slot + 8 <= 32, at + 8 <= out.size
  claim every i in 0..at { out[i] == (old out)[i] }
  claim every i in at..at + 8 { out[i] == convert(ring.at(slot + i - at)) }

  for k in 0..8 { out[at + k] = convert(ring.at(slot + k)) }
}
