part of divisor

// A rounding that isn't to the nearest. A helper that takes one of these can't round any other way.
// A match doesn't know that, so its `else` arm stands for `:toward_zero`.
type Direction = Rounding where it is :floor | :ceiling | :toward_zero

// As one pattern, this would be two branches in a caller's loop.
inline fn Rounding.is_nearest(self) -> Bool { (self is :half_even) | (self is :half_up) }

// The direction of the quotient that this rounding starts from.
inline fn Rounding.start(self) -> Direction {
  if (self is :ceiling) | (self is :toward_zero) { self } else { :floor }
}

// Rounding a number is negating it, rounding that the opposite way, and negating it back.
// The condition is tested in each arm, since an `if` around the call slows a caller's loop.
inline fn Rounding.opposite(self, only_if: Bool = true) -> Rounding {
  match self {
    :floor if only_if => :ceiling
    :ceiling if only_if => :floor
    else => self
  }
}
