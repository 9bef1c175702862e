// Divides many values by one number that's only known at run time. The divisor is studied once, and
// after that each division is a multiplication and a shift.

pub module

import cpu/simd512
import ./batches { replace_each }
import ./cores { new_list }
import ./estimates { Reciprocal }
import ./lanes
import ./powers { Power }
import ./rows { map_into }
import ./search { find_outside, find_outside_in_pieces }
import ./wide_rows { Cutoffs, Job, Signs, answer_each, answer_each_by_power, cutoff_for }
import ./words {
  Place, Word, has_usual_width, is_floor, magnitude, one, scale, scale_next, sign_mask, wraps_to,
  zero,
}

part directions
part promises
part unsigned
part signed
part nearest
part snapping
part limits
part multiples
part slices
part snapped_slices
part in_place
part wide_slices
part proofs/reciprocals
part proofs/signs
part proofs/inverses
part proofs/nearest
part proofs/snapping

// The types that each kind of divisor takes, for generic code to name.
pub trait Unsigned = words.Unsigned
pub trait Signed = words.Signed

// Which way an inexact quotient goes, or a value that's snapped to a multiple.
pub type Rounding =
  | floor        // Toward minus infinity.
  | ceiling      // Toward plus infinity.
  | toward_zero  // As `/` does.
  | half_even    // To the nearest, and on a tie to the even one.
  | half_up      // To the nearest, and on a tie away from zero.

// How a divisor finds its quotients, from the shortest form to the longest.
pub type Form = shift | multiply | multiply_with_correction

pub data ZeroDivisor {}

ZeroDivisor is Shown {
  fn text(self) -> LogLine { "the divisor is zero" }
}

// The least value of a signed type was divided by -1.
pub data Overflow {}

Overflow is Shown {
  fn text(self) -> LogLine { "the quotient doesn't fit in its type" }
}

// The same for a slice, with the position of the first such value.
pub data OverflowAt { index: Size }

OverflowAt is Shown {
  fn text(self) -> LogLine { "the quotient at index {@index} doesn't fit in its type" }
}

// A value was snapped to a multiple that's past an end of its type.
pub data MultipleOverflow {}

MultipleOverflow is Shown {
  fn text(self) -> LogLine { "the multiple doesn't fit in its type" }
}

// The same for a slice, with the position of the first such value.
pub data MultipleOverflowAt { index: Size }

MultipleOverflowAt is Shown {
  fn text(self) -> LogLine { "the multiple at index {@index} doesn't fit in its type" }
}

// True division, on unbounded integers. The claims compare every answer with this.
pub spec fn true_quotient(x: Int, by: Int, rounding: Rounding) -> Int {
  require by != 0

  is_exact = x % by == 0
  is_negative = (x < 0) != (by < 0)
  match rounding {
    :floor if is_negative and not is_exact => x / by - 1
    :ceiling if not is_negative and not is_exact => x / by + 1
    :half_even | :half_up => nearest_quotient(x, by, rounding)
    else => x / by
  }
}

spec fn nearest_quotient(x: Int, by: Int, rounding: Rounding) -> Int {
  opaque

  require by != 0

  inner = x / by
  outer = if (x < 0) != (by < 0) { inner - 1 } else { inner + 1 }
  twice_left = 2 * absolute(x % by)
  if twice_left < absolute(by) { return inner }
  if twice_left > absolute(by) { return outer }
  if rounding is :half_even and inner % 2 == 0 { inner } else { outer }
}

pub spec fn true_remainder(x: Int, by: Int, rounding: Rounding) -> Int {
  require by != 0

  x - true_quotient(x, by, rounding) * by
}

// The multiple of `step` that x is rounded to.
pub spec fn true_multiple(x: Int, step: Int, rounding: Rounding) -> Int {
  require step != 0

  true_quotient(x, absolute(step), rounding) * absolute(step)
}

inline spec fn absolute(n: Int) -> Int {
  if n < 0 { -n } else { n }
}
