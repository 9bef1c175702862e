part of divisor

// Recognizes the multiples of a divisor without finding their quotients. The divisor is a power of
// two times an odd number, and a multiple has to pass the test for each.
type MultipleTest<T: Unsigned> {
  low_bits: T,  // The power of two, less 1.
  inverse: T,   // The odd part times this is 1, once the product has wrapped.
  limit: T,     // The largest quotient that the odd part can give.
  twos: ProofOnly<Int>,
  odd: ProofOnly<T>,
}
  claim 0 <= @twos < T.bits and @low_bits.number() == (1 << @twos) - 1
  claim @odd.number() > 0 and @odd.number() * @inverse.number() % (1 << T.bits) == 1
  claim is_floor(@limit.number(), (1 << T.bits) - 1, @odd.number())

spec fn MultipleTest.divisor(self) -> Int { @odd.number() * (1 << @twos) }

// `reciprocal` is 2^(bits + shift) / value rounded down, which a power of two doesn't need.
inline fn MultipleTest.new(value: T, shift: Int, reciprocal: T) -> MultipleTest<T> {
  proved require 0 <= shift < T.bits and 1 << shift <= value.number() < 2 * (1 << shift)
  proved require value.number() == 1 << shift
    or is_floor(reciprocal.number(), (1 << shift) * (1 << T.bits), value.number())
  claim result.divisor() == value.number()

  twos = value.lowest_bit()
  odd = value.shift_right(twos)
  proof odd_part_is_left(value.number(), 1 << twos, odd.number())
  prove one<T>().shift_left(twos).number() == 1 << twos
  low_bits = one<T>().shift_left(twos).minus(one<T>())

  proof twos_are_below_top(value.number(), odd.number(), twos, shift)

  // An odd number above 1 doesn't divide 2^bits, so it goes into that as often as into the maximum.
  limit = if odd == one<T>() { zero<T>().minus(odd) } else { reciprocal.shift_right(shift - twos) }
  proof shifting_gives_limit(
    odd.number(),
    reciprocal.number(),
    limit.number(),
    1 << twos,
    1 << (shift - twos),
    1 << T.bits,
  )
  proof odd_never_divides(limit.number(), odd.number(), T.bits)
  MultipleTest {
    low_bits,
    inverse: odd.inverse(),
    limit,
    twos: proof_only(twos),
    odd: proof_only(odd),
  }
}

inline fn MultipleTest.has_twos(self, x: T) -> Bool {
  claim result == (x.number() % (1 << @twos) == 0)

  proof mask_gives_modulo(x, @low_bits, @twos)
  x.masked(@low_bits) == zero<T>()
}

// Multiplying by the inverse permutes the values of T, and takes each multiple to its quotient.
// That uses up every result from 0 to the limit, so the other values all land above it.
inline fn MultipleTest.has_odd_part(self, x: T) -> Bool {
  claim result == (x.number() % @odd.number() == 0)

  proof inverse_finds_multiples(
    x.number(),
    @odd.number(),
    @inverse.number(),
    @limit.number(),
    x.times(@inverse).number(),
    1 << T.bits,
  )
  x.times(@inverse) <= @limit
}

inline fn MultipleTest.passes(self, x: T) -> Bool {
  claim result == (x.number() % @divisor() == 0)

  proof both_factors_divide(x.number(), @odd.number(), @inverse.number(), @twos, T.bits)
  @has_twos(x) & @has_odd_part(x)
}
