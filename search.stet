// Finds the first value of a slice that's outside some limits, which is where a snap would
// overflow.

import parallel
import cpu/simd512
import ./cores
import ./rows { rows_ahead }
import ./words { Word, has_usual_width, one, zero }

pub inline spec fn is_within<T: Word>(x: T, low: T, high: T) -> Bool {
  low.number() <= x.number() <= high.number()
}

spec fn is_first_outside<T: Word>(found: Int?, values: [T], low: T, high: T) -> Bool {
  match found {
    none => every x in values { is_within(x, low, high) }
    some(index) => 0 <= index < values.size
      and not is_within(values[index], low, high)
      and every x in values[..index] { is_within(x, low, high) }
  }
}

// Returns the position of the first value that's below `low` or above `high`.
pub simd fn find_outside<T: Word>(values: [T], low: T, high: T) -> Size? {
  require has_usual_width<T>()
  proved require low.number() <= 0 <= high.number()
  claim is_first_outside(result, values, low, high)

  simd512.enable()

  // An offset that takes `low` to the least value of T leaves one comparison for each value.
  top_bit = one<T>().shift_left(T.bits - 1)
  offset = if top_bit < zero<T>() { low.minus(top_bit) } else { low }
  most = high.minus(offset)
  if T.bits <= 64 { return values.find_where(x => x.minus(offset) > most) }

  var at: Size = 0
  while at + 8 <= values.size {
    invariant every i in 0..at { is_within(values[i], low, high) }

    for ahead in [at + 8 * rows_ahead, at + 8 * rows_ahead + 4] { values.prefetch(ahead) }
    if not is_well_within(values, at, low, high) {
      if values[at..at + 8].any(x => x.minus(offset) > most) { break }
    }

    at += 8
  }

  at + try values[at..].find_where(x => x.minus(offset) > most)
}

// Whether the high digits of eight 128-bit values show that they're all within the limits. They do
// unless one is outside, or within 2^64 of a limit.
inline fn is_well_within<T: Word>(values: [T], at: Size, low: T, high: T) -> Bool {
  require at + 8 <= values.size
  proved require T.bits == 128 and low.number() <= 0 <= high.number()
  claim if result {
    every i in at..at + 8 { is_within(values[i], low, high) }
  }

  first = low.to_u128().high +% u64(low.to_u128().low != 0)
  var furthest: u64 = 0
  for k in 0..8 {
    furthest = max(furthest, values[at + k].to_u128().high -% first)
  }

  furthest < high.to_u128().high -% first
}

const searched_piece_size = 65_536

// The same as `find_outside`, but a slice that `new_list` would share among the cores is shared.
pub fn find_outside_in_pieces<T: Word>(values: [T], low: T, high: T) -> Size? {
  require has_usual_width<T>()
  proved require low.number() <= 0 <= high.number()
  claim is_first_outside(result, values, low, high)

  if not cores.are_worth_using(values) { return find_outside(values, low, high) }
  count = (values.size + searched_piece_size - 1) / searched_piece_size
  are_within = parallel.filled_by(count, piece => is_piece_within(values, piece, low, high))
  if are_within.has(false) { return find_outside(values, low, high) }

  prove every piece in 0..count { are_within[piece] }
  prove every i in 0..values.size { is_within(values[i], low, high) } by {
    prove are_within[i / searched_piece_size]
    prove is_piece_within(values, i / searched_piece_size, low, high)
  }

  none
}

inline fn is_piece_within<T: Word>(values: [T], piece: Int, low: T, high: T) -> Bool {
  require 0 <= piece * searched_piece_size <= values.size
  proved require low.number() <= 0 <= high.number()
  claim if result {
    every i, x in values { i / searched_piece_size != piece or is_within(x, low, high) }
  }

  at = piece * searched_piece_size
  find_outside(values[at..min(at + searched_piece_size, values.size)], low, high) is none
}
