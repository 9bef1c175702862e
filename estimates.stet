// Divides a 128-bit value in steps that suit vector lanes, which can only multiply 32 bits by 32.
//
// The whole product of a value and the reciprocal would take 16 such multiplications. This leaves
// out the lowest ones, so its quotient may fall a little short. The remainder shows by how much.

import u128 { U128 }
import ./lanes { add, choose, is_less, subtract }

// A divisor that isn't a power of two.
pub data Reciprocal {
  divisor: U128,
  shift: Int,        // The position of the divisor's highest bit.
  multiplier: U128,  // 2^(128 + shift) / divisor, rounded down.
} where 0 < shift < 128

// What a divisor's length lets a loop leave out, or makes it add.
pub type Length =
  | tiny   // The shift is too small to hide the product's error, so a guess can be 4 short.
  | short  // Twice the divisor fits in one digit.
  | one_digit
  | middle  // A quotient fits in one digit.
  | long    // The high digits alone give a close guess.

pub table length_of(shift: Int) -> Length {
  ..3    => :tiny
  3..63  => :short
  63     => :one_digit
  64..67 => :middle
  else   => :long
}

// Whether a remainder can be worked out in its low digit alone.
pub inline fn Length.is_narrow(self) -> Bool { self is :tiny | :short }

// Returns roughly the high half of x times the multiplier.
pub inline fn Length.scale(self, x: U128, multiplier: U128) -> U128 {
  if self is :long {
    return U128 { high: lanes.rough_high_digit(x.high, multiplier.high) }
  }

  lanes.rough_high_half(x, multiplier)
}

// Returns the quotient and the remainder, given what `scale` made of x.
pub inline fn Reciprocal.divide(self, length: Length, x: U128, scaled: U128) -> (U128, U128) {
  guess = match length {
    :tiny | :short | :one_digit => lanes.shift_right(scaled, @shift & 63)
    :middle | :long => U128 { low: scaled.high >> (@shift & 63) }
  }

  (missing, rest) = if length.is_narrow() {
    @settle_in_digit(length, x, guess)
  } else {
    @settle(x, guess)
  }

  quotient = add(guess, U128 { low: missing })
  (if length is :middle | :long { U128 { low: quotient.low } } else { quotient }, rest)
}

// Returns how far a guess at the quotient fell short, and the remainder.
inline fn Reciprocal.settle(self, x: U128, guess: U128) -> (u64, U128) {
  rest = subtract(x, lanes.multiply(guess, @divisor))
  is_right = is_less(rest, @divisor)
  (u64(not is_right), choose(is_right, rest, subtract(rest, @divisor)))
}

inline fn Reciprocal.settle_in_digit(self, length: Length, x: U128, guess: U128) -> (u64, U128) {
  var missing: u64 = 0, rest = x.low -% guess.low *% @divisor.low
  if length is :tiny {
    (missing, rest) = take_out(4, @divisor.low, missing, rest)
    (missing, rest) = take_out(2, @divisor.low, missing, rest)
  }

  (missing, rest) = take_out(1, @divisor.low, missing, rest)
  (missing, U128 { low: rest })
}

// Takes `count` times the divisor out of `rest` if it goes, and adds that count to `taken`.
inline fn take_out(count: u64, by: u64, taken: u64, rest: u64) -> (u64, u64) {
  goes = rest >= count *% by
  (if goes { taken +% count } else { taken }, if goes { rest -% count *% by } else { rest })
}
