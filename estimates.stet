// Divides a 128-bit value in steps that suit vector lanes, which can only multiply 32 bits by 32.
//
// The whole product of a value and the reciprocal would take 16 such multiplications. This leaves
// out the lowest ones, so its quotient may fall a little short. The remainder shows by how much.

import u128 { U128 }
import ./lanes { add, choose, is_less, subtract }
import ./words { Word, is_floor }

part proofs/estimates

// A divisor that isn't a power of two, as a row needs it.
pub type Reciprocal {
  pub readonly divisor: U128,
  pub readonly shift: Int,        // The position of the divisor's highest bit.
  pub readonly multiplier: U128,  // 2^(128 + shift) / divisor, rounded down.
  pub readonly length: Length,
} where 0 <= shift < 128
  claim @shift > 0 and @length == length_of(@shift)
  claim is_reciprocal(@divisor.value(), @multiplier.value(), 1 << @shift)

// `power` is 2^shift.
pub inline spec fn is_reciprocal(by: Int, multiplier: Int, power: Int) -> Bool {
  power < by < 2 * power and is_floor(multiplier, power * (1 << 128), by)
}

pub inline fn Reciprocal.new(divisor: U128, shift: Int, multiplier: U128) -> Reciprocal {
  proved require 0 < shift < 128 and is_reciprocal(divisor.value(), multiplier.value(), 1 << shift)

  Reciprocal { divisor, shift, multiplier, length: length_of(shift) }
}

// What a divisor's length lets a loop leave out, or makes it add.
pub type Length =
  | tiny   // The shift is too small to hide the product's error, so a guess can be 4 short.
  | short  // Twice the divisor fits in one digit.
  | one_digit
  | middle  // A quotient fits in one digit.
  | long    // The high digits alone give a close guess.

table length_of(shift: Int) -> Length {
  ..3    => :tiny
  3..63  => :short
  63     => :one_digit
  64..67 => :middle
  else   => :long
}

// Whether a remainder can be worked out in its low digit alone.
pub inline fn Length.is_narrow(self) -> Bool { self is :tiny | :short }

// `scale` falls short of the exact product, divided by 2^128, by less than this.
spec fn Length.loss(self) -> Int {
  if self is :long { 5 << 64 } else { 7 }
}

// Whether `scaled` is as close to the high half of x times the multiplier as this length needs.
pub spec fn Length.is_close(self, scaled: U128, x: U128, multiplier: U128) -> Bool {
  0 <= x.value() * multiplier.value() - scaled.value() * (1 << 128) < @loss() * (1 << 128)
}

// The most that a guess can fall short of the quotient.
spec fn Length.most_missing(self) -> Int {
  if self is :tiny { 4 } else { 1 }
}

// Whether a guess at the quotient is no larger than it, and at most `missing` short.
inline spec fn is_near(guess: Int, x: Int, by: Int, missing: Int) -> Bool {
  0 <= x - guess * by < (missing + 1) * by
}

pub inline spec fn is_division(x: Int, by: Int, quotient: Int, rest: Int) -> Bool {
  x == quotient * by + rest and 0 <= rest < by
}

// Returns roughly the high half of x times the multiplier.
pub inline fn Length.scale(self, x: U128, multiplier: U128) -> U128 {
  claim @is_close(result, x, multiplier)

  if self is :long {
    proof high_digits_bound_product(x.value(), multiplier.value(), x.high, multiplier.high)
    return U128 { high: lanes.rough_high_digit(x.high, multiplier.high) }
  }

  lanes.rough_high_half(x, multiplier)
}

// Returns the quotient and the remainder, given what `scale` made of x.
pub inline fn Reciprocal.divide(self, length: Length, x: U128, scaled: U128) -> (U128, U128) {
  proved require length == @length and length.is_close(scaled, x, @multiplier)
  claim is_division(x.value(), @divisor.value(), result.0.value(), result.1.value())

  guess = match length {
    :tiny | :short | :one_digit => lanes.shift_right(scaled, @shift)
    :middle | :long => U128 { low: scaled.high >> (@shift & 63) }
  }

  prove is_floor(guess.value(), scaled.value(), 1 << @shift) by {
    if @shift >= 64 { high_digit_is_enough(scaled, @shift) }
  }

  proof length_suits_divisor(self, length)
  proof guess_is_near(
    x.value(),
    @divisor.value(),
    @multiplier.value(),
    1 << @shift,
    scaled.value(),
    guess.value(),
    length.loss(),
    length.most_missing(),
  )
  (missing, rest) = if length.is_narrow() {
    @settle_in_digit(length, x, guess)
  } else {
    @settle(x, guess)
  }

  proof quotient_fits(x.value(), @divisor.value(), guess.value() + missing, rest.value())
  quotient = add(guess, U128 { low: missing })
  (if length is :middle | :long { U128 { low: quotient.low } } else { quotient }, rest)
}

// Returns how far a guess at the quotient fell short, and the remainder.
inline fn Reciprocal.settle(self, x: U128, guess: U128) -> (u64, U128) {
  proved require is_near(guess.value(), x.value(), @divisor.value(), 1)
  claim is_division(x.value(), @divisor.value(), guess.value() + result.0, result.1.value())

  rest = subtract(x, lanes.multiply(guess, @divisor))
  is_right = is_less(rest, @divisor)
  (u64(not is_right), choose(is_right, rest, subtract(rest, @divisor)))
}

inline fn Reciprocal.settle_in_digit(self, length: Length, x: U128, guess: U128) -> (u64, U128) {
  proved require is_near(guess.value(), x.value(), @divisor.value(), length.most_missing())
  proved require (length.most_missing() + 1) * @divisor.value() <= 1 << 64
  claim is_division(x.value(), @divisor.value(), guess.value() + result.0, result.1.value())

  var missing: u64 = 0, rest = x.low -% guess.low *% @divisor.low

  // What the guess leaves fits in one digit, so nothing was lost by wrapping.
  prove rest == x.value() - guess.value() * @divisor.value()
  if length is :tiny {
    (missing, rest) = take_out(4, @divisor.low, missing, rest)
    (missing, rest) = take_out(2, @divisor.low, missing, rest)
  }

  (missing, rest) = take_out(1, @divisor.low, missing, rest)
  (missing, U128 { low: rest })
}

// Takes `count` times the divisor out of `rest` if it goes, and adds that count to `taken`.
inline fn take_out(count: u64, by: u64, taken: u64, rest: u64) -> (u64, u64) {
  goes = rest >= count *% by
  (if goes { taken +% count } else { taken }, if goes { rest -% count *% by } else { rest })
}
