part of divisor

// The least and the greatest value whose multiple fits. A slice is compared with these before it's
// snapped, which takes no multiplication for each value.
type Limits<T: Word> {
  low: T,
  high: T,
  is_whole_type: Bool,  // If so, there's no need to read the slice.
}
  claim @low.number() <= 0 <= @high.number()

spec fn Limits.allow(self, x: T) -> Bool {
  @is_whole_type or @low.number() <= x.number() <= @high.number()
}

// `first_index` is the position of `values` in the slice that the caller passed.
inline fn Limits.refuse_outside(self, values: [T], first_index: Size) fails MultipleOverflowAt {
  if not @is_whole_type and find_outside(values, @low, @high) is some(i) {
    fail MultipleOverflowAt { index: first_index + i }
  }
}

inline fn UnsignedDivisor.limits(self, rounding: Rounding) -> Limits<T> {
  claim every x: T { result.allow(x) == @can_snap(x, rounding) }

  greatest = zero<T>().minus(one<T>())
  high = furthest(rounding, @value, greatest, @floor(@form, :alone, greatest))
  Limits { low: zero<T>(), high, is_whole_type: high == greatest }
}

inline fn SignedDivisor.limits(self, rounding: Rounding) -> Limits<T> {
  claim every x: T { result.allow(x) == @can_snap(x, rounding) }

  greatest = least<T>().minus(one<T>())
  low = zero<T>().minus(T.from_bits(@furthest_size(rounding.opposite(), least<T>().to_bits())))
  high = T.from_bits(@furthest_size(rounding, greatest.to_bits()))
  Limits { low, high, is_whole_type: low == least<T>() and high == greatest }
}

// How the size of a negative value is rounded.
inline fn Rounding.opposite(self) -> Rounding {
  match self {
    :floor => :ceiling
    :ceiling => :floor
    else => self
  }
}

inline fn SignedDivisor.furthest_size(self, rounding: Rounding, end: T.Bits) -> T.Bits {
  steps = if @form is :shift {
    end.shift_right(@shift)
  } else {
    @floor_of_size(:alone, end).to_bits()
  }

  furthest(rounding, magnitude(@value), end, steps)
}

// The greatest value up to `end` that isn't snapped past it. `steps` is `end / by`, rounded down.
inline fn furthest<T: Unsigned>(rounding: Rounding, by: T, end: T, steps: T) -> T {
  last_multiple = steps.times(by)
  most = cutoff(rounding, by, is_odd: steps.masked(one<T>()) == one<T>())
  if most < end.minus(last_multiple) { last_multiple.plus(most) } else { end }
}

// The greatest remainder with which an unsigned quotient is rounded down.
inline fn cutoff<T: Unsigned>(rounding: Rounding, by: T, is_odd: Bool) -> T {
  claim if by.number() > 0 { result.number() == cutoff_for(rounding, by.number(), is_odd) }

  match rounding {
    :floor | :toward_zero => by.minus(one<T>())
    :ceiling => zero<T>()
    :half_even if not is_odd => by.shift_right(1)
    :half_even | :half_up => by.minus(one<T>()).shift_right(1)
  }
}
