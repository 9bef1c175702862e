// The divisors, values and lengths on which the package is compared with the plain version.

import big { Integer, Nat }
import ../batches { replace_each }
import ../words { Word, zero }
import ./plain { Sample, exact_quotient, power_of_two }

// The values of T that are within 1 of a center, or of its negation.
fn around<T: Sample>(centers: [Integer]) -> List<T> {
  near = centers.flat_map(n => [n.sub_int(1), n, n.add_int(1)].list())
  var values = (near + near.map(n => n.neg())).filter_map(n => T.from_exact(n)).sorted()
  values.dedup()
  values
}

// Small divisors, and those beside each power of two, which include the ends of the type.
pub fn edge_divisors<T: Sample>() -> List<T> {
  powers = List.filled_by(T.width + 1, exponent => power_of_two(exponent))
  others = [6, 11, 20, 641, 1_000_000_007].map(n => Integer.from_int(n))
  around<T>(powers + others).filter(n => not n.exact().is_zero())
}

// The values where a wrong reciprocal shows first. Its error grows with the value, and tips the
// quotient beside a multiple, so these are around the first and last multiples and the type's ends.
// Others are around the ties at each end, where both an even and an odd quotient have one.
pub fn hard_values<T: Sample>(by: T) -> List<T> {
  step = by.exact().abs()
  ends = [power_of_two(T.width - 1), power_of_two(T.width)].list()
  last_multiples = ends.map(end => exact_quotient(end.sub_int(1), step, :floor).mul(step))
  multiples = [Integer.from_int(0), step].list() + last_multiples
  ties = (multiples + last_multiples.map(n => n.sub(step))).map(n => n.add(step.shr(1)))
  around<T>(multiples + ends + ties)
}

// Random bits for a value of any type. Its length is drawn too, or nearly all would be huge.
pub data Draw { high: u64, low: u64, dropped: u8, negative: Bool }

pub fn Draw.value<T: Sample>(self) -> T {
  // Generated numbers lean toward small ones, so they're spread over all the bits.
  limbs = [@low, @high].map(limb => (limb +% 1) *% 0x9e37_79b9_7f4a_7c15)
  n = Nat.from_limbs(limbs).low_bits(T.width).shr(Int(@dropped) % T.width).to_integer()
  signed = if @negative { n.neg() } else { n }
  T.from_exact(signed) else T.from_exact(n) else T.from_exact(signed.shr(1)) else panic("too wide")
}

// Calls `compare` on hard values in slices of every length up to a few rows, since a slice's length
// decides which loops it takes. The divisors are at and beside a few powers of two.
pub fn try_each_length<T: Sample, E>(compare: fn(T, [T]) fails E) fails E {
  exponents = [3, T.width / 2, T.width - 1, T.width]
  for by in around<T>(exponents.map(exponent => power_of_two(exponent))) {
    hard = hard_values(by)
    for size in 0..=max(2 * 512 / T.width + 1, 41) {
      compare(by, List.filled_by(size, i => hard[(i + size) % hard.size]))
    }
  }
}

// The same for lengths at and beside the end of a first or second batch of a call that works in
// place. Seven values past one are too few for a 128-bit row.
pub fn try_batch_lengths<T: Word + Sample, E>(compare: fn(T, [T]) fails E) fails E {
  batch_size = measure_batch<T>()
  for by in around<T>([Integer.from_int(7)]) {
    hard = hard_values(by)
    for size in [batch_size - 1, batch_size, batch_size + 1, 2 * batch_size + 7] {
      compare(by, List.filled_by(size, i => hard[(i + i / hard.size) % hard.size]))
    }
  }
}

// Returns how many values the package replaces at a time, by watching it go through a long slice.
fn measure_batch<T: Word>() -> Size {
  var values = List.filled(100_000, zero<T>()), sizes = List<Size>()
  replace_each(edit values, (batch, edit _) => sizes.push(batch.size))
  expect sizes.size > 2
  sizes[0]
}

// Calls `compare` for every power of two, with a slice that's long enough for a 128-bit one's rows.
pub fn try_each_power<T: Sample, E>(compare: fn(T, [T]) fails E) fails E {
  for exponent in 0..T.width {
    power = power_of_two(exponent)
    for by in [power, power.neg()].filter_map(n => T.from_exact(n)) {
      hard = hard_values(by)
      compare(by, List.filled_by(max(hard.size, 40), i => hard[i % hard.size]))
    }
  }
}
