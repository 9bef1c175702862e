part of divisor

// The least and the greatest value whose multiple fits. A slice is compared with these before it's
// snapped, which takes no multiplication for each value.
type Limits<T: Word> {
  low: T,
  high: T,
  is_whole_type: Bool,  // If so, there's no need to read the slice.
}
  claim @low.number() <= 0 <= @high.number()

spec fn Limits.allow(self, x: T) -> Bool {
  @is_whole_type or @low.number() <= x.number() <= @high.number()
}

// `find` is `find_outside`, or `find_outside_in_pieces` for a call that may use every core.
inline fn Limits.refuse_outside(self, values: [T], find: fn([T], T, T) -> Size?)
    fails MultipleOverflowAt {
  claim if succeeds {
    every x in values { @allow(x) }
  }

  claim if fails MultipleOverflowAt { index } { is_first_refused(index, values, x => @allow(x)) }

  if @is_whole_type { return }
  if find(values, @low, @high) is some(index) { fail MultipleOverflowAt { index } }
}

inline fn UnsignedDivisor.limits(self, rounding: Rounding) -> Limits<T> {
  claim every x: T { result.allow(x) == @can_snap(x, rounding) }

  greatest = zero<T>().minus(one<T>())
  high = furthest(rounding, @value, greatest, @floor(@form, :alone, greatest))
  prove greatest.number() == (1 << T.bits) - 1
  prove every x: T { (x.number() <= high.number()) == @can_snap(x, rounding) } by {
    multiple_is_near(x.number(), @value.number(), rounding)
  }

  Limits { low: zero<T>(), high, is_whole_type: high == greatest }
}

inline fn SignedDivisor.limits(self, rounding: Rounding) -> Limits<T> {
  claim every x: T { result.allow(x) == @can_snap(x, rounding) }

  greatest = least<T>().minus(one<T>())
  below = @furthest_size(rounding.opposite(), least<T>().to_bits())
  above = @furthest_size(rounding, greatest.to_bits())
  (low, high) = (zero<T>().minus(T.from_bits(below)), T.from_bits(above))
  prove least<T>().to_bits().number() == 1 << (T.bits - 1)
  prove greatest.to_bits().number() == (1 << (T.bits - 1)) - 1
  prove low.number() == -below.number() and high.number() == above.number()
  prove every x: T {
    (low.number() <= x.number() <= high.number()) == @can_snap(x, rounding)
  } by {
    multiple_is_near(x.number(), absolute(@value.number()), rounding)
    negating_is_opposite(x.number(), absolute(@value.number()), rounding)
    prove true_multiple(x.number(), @value.number(), rounding)
      == true_multiple(x.number(), absolute(@value.number()), rounding)
  }

  Limits { low, high, is_whole_type: low == least<T>() and high == greatest }
}

inline fn SignedDivisor.furthest_size(self, rounding: Rounding, end: T.Bits) -> T.Bits {
  proved require 2 * end.number() <= 1 << T.bits
  claim is_furthest(result.number(), rounding, absolute(@value.number()), end.number())

  steps = if @form is :shift {
    end.shift_right(@shift)
  } else {
    @floor_of_size(:alone, end).to_bits()
  }

  furthest(rounding, magnitude(@value), end, steps)
}

// Whether `limit` is the greatest value from 0 to `end` that isn't snapped past `end`.
spec fn is_furthest(limit: Int, rounding: Rounding, by: Int, end: Int) -> Bool {
  by > 0
    and 0 <= limit <= end
    and every x in 0..end + 1 { (true_multiple(x, by, rounding) <= end) == (x <= limit) }
}

// `steps` is `end / by`, rounded down.
inline fn furthest<T: Unsigned>(rounding: Rounding, by: T, end: T, steps: T) -> T {
  proved require by.number() > 0 and is_floor(steps.number(), end.number(), by.number())
  claim is_furthest(result.number(), rounding, by.number(), end.number())

  spec limit = last_within(rounding, by.number(), steps.number())
  prove every x in 0..end.number() + 1 {
    (true_multiple(x, by.number(), rounding) <= end.number()) == (x <= limit)
  } by {
    cutoff_gives_limit(x, by.number(), rounding, end.number(), steps.number())
  }

  last_multiple = steps.times(by)
  prove last_multiple.number() == steps.number() * by.number()
  proof mask_gives_modulo(steps, one<T>(), 1)
  is_odd = steps.masked(one<T>()) == one<T>()
  prove is_odd == (steps.number() % 2 == 1)
  most = cutoff(rounding, by, is_odd)
  prove limit == last_multiple.number() + most.number()
  room = end.minus(last_multiple)
  prove room.number() == end.number() - last_multiple.number()
  last = if most < room { last_multiple.plus(most) } else { end }
  prove last.number() == min(limit, end.number())
  last
}

// The greatest remainder with which an unsigned quotient is rounded down.
inline fn cutoff<T: Unsigned>(rounding: Rounding, by: T, is_odd: Bool) -> T {
  claim if by.number() > 0 { result.number() == cutoff_for(rounding, by.number(), is_odd) }

  match rounding {
    :floor | :toward_zero => by.minus(one<T>())
    :ceiling => zero<T>()
    :half_even if not is_odd => by.shift_right(1)
    :half_even | :half_up => by.minus(one<T>()).shift_right(1)
  }
}
