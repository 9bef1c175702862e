part of divisor

// Recognizes the multiples of a divisor without finding their quotients. The divisor is a power of
// two times an odd number, and a multiple has to pass the test for each.
type MultipleTest<T: Unsigned> {
  low_bits: T,  // The power of two, less 1.
  inverse: T,   // The odd part times this is 1, once the product has wrapped.
  limit: T,     // The largest quotient that the odd part can give.
}

fn MultipleTest.new(value: T) -> MultipleTest<T> {
  require value != zero<T>()

  twos = value.lowest_bit()
  odd = value.shift_right(twos)
  low_bits = one<T>().shift_left(twos).minus(one<T>())

  // An odd number above 1 doesn't divide 2^bits, so it goes into that as often as into the maximum.
  limit = if odd == one<T>() { zero<T>().minus(odd) } else { one<T>().fraction(odd) }
  MultipleTest { low_bits, inverse: inverse_of(odd), limit }
}

// Newton's method. An odd number is its own inverse in the low three bits, and each step doubles
// the number of bits that are right.
fn inverse_of<T: Unsigned>(odd: T) -> T {
  var inverse = odd, right_bits = 3
  while right_bits < T.bits {
    error = one<T>().minus(odd.times(inverse))
    inverse = inverse.plus(inverse.times(error))
    right_bits *= 2
  }

  inverse
}

inline fn MultipleTest.has_twos(self, x: T) -> Bool { x.masked(@low_bits) == zero<T>() }

// Multiplying by the inverse permutes the values of T, and takes each multiple to its quotient.
// That uses up every result from 0 to the limit, so the other values all land above it.
inline fn MultipleTest.has_odd_part(self, x: T) -> Bool { x.times(@inverse) <= @limit }

inline fn MultipleTest.passes(self, x: T) -> Bool { @has_twos(x) & @has_odd_part(x) }
