// The loops that every slice call runs.

import parallel
import cpu/simd512
import ./words { Word, one, zero }

// A column seldom fits in the nearest caches, and the processor doesn't fetch far enough ahead by
// itself. Near the end of a batch, this fetches the start of the next one.
const rows_ahead = 32

// Writes `f` of each value to the same position in `out`. It takes a row of 64 bytes at a time,
// which is one line of the cache and the widest vector, and may call `f` on other values too.
pub inline fn map_into<T: Word, R: Plain + Equal>(values: [T], edit out: [R], f: fn(T) -> R) {
  require out.size == values.size
  claim every i in 0..values.size { out[i] == f(values[i]) }

  match T.bits {
    8 => map_rows<T, R, 64>(values, edit out, f)
    16 => map_rows<T, R, 32>(values, edit out, f)
    32 => map_rows<T, R, 16>(values, edit out, f)
    64 => map_rows<T, R, 8>(values, edit out, f)
    else => map_rows<T, R, 4>(values, edit out, f)
  }
}

inline fn map_rows<T: Word, R: Plain + Equal, lanes>(values: [T], edit out: [R], f: fn(T) -> R) {
  require out.size == values.size
  claim every i in 0..values.size { out[i] == f(values[i]) }

  // A short buffer is likely to be one that's reused, and so in the cache already.
  out_ahead = if values.size > 1_024 * lanes { rows_ahead * lanes } else { 0 }
  var at: Size = 0
  while at + lanes < values.size {
    values.prefetch(at + rows_ahead * lanes)
    out.prefetch(at + out_ahead)
    map_row<T, R, lanes>(values, edit out, at, f)
    at += lanes
  }

  if T.bits > 64 {
    for i in at..values.size { out[i] = f(values[i]) }
    return
  }

  // The last row overlaps the one before, since a caller has to wait to read a partly written one.
  if values.size > lanes {
    return map_row<T, R, lanes>(values, edit out, values.size - lanes, f)
  }

  // AVX-512 copies part of a row with one instruction, so a short slice takes no loop.
  left = values.size - at
  var row = [zero<T>(); lanes], answers = [f(zero<T>()); lanes]
  row[..left].copy_from(values[at..])
  for k in 0..lanes { answers[k] = f(row[k]) }

  out[at..].copy_from(answers[..left])
}

inline fn map_row<T: Word, R: Plain + Equal, lanes>(
  values: [T],
  edit out: [R],
  at: Size,
  f: fn(T) -> R,
) {
  require out.size == values.size, at + lanes <= values.size
  proved require every i in 0..at { out[i] == f(values[i]) }
  claim every i in 0..at + lanes { out[i] == f(values[i]) }

  for k in 0..lanes { out[at + k] = f(values[at + k]) }
}

// Replaces the values with the answers that `fill` writes for them. A batch of answers at a time
// goes to the stack and is copied back, while its values are still in the nearest cache.
pub inline fn replace_each<T: Word>(edit values: [T], fill: fn([T], edit [T])) {
  // A batch is as far as `map_into` fetches ahead. 128-bit rows are slow to start, so they get
  // more.
  match T.bits {
    8 => replace_batches<T, 2_048>(edit values, fill)
    16 => replace_batches<T, 1_024>(edit values, fill)
    32 => replace_batches<T, 512>(edit values, fill)
    64 => replace_batches<T, 256>(edit values, fill)
    else => replace_batches<T, 512>(edit values, fill)
  }
}

inline fn replace_batches<T: Word, batch_size>(edit values: [T], fill: fn([T], edit [T])) {
  var answers = [zero<T>(); batch_size], at: Size = 0
  while at < values.size {
    count = min(batch_size, values.size - at)
    fill(values[at..at + count], edit answers[..count])
    values[at..at + count].copy_from(answers[..count])
    at += count
  }
}

pub inline spec fn is_within<T: Word>(x: T, low: T, high: T) -> Bool {
  low.number() <= x.number() <= high.number()
}

spec fn is_first_outside<T: Word>(found: Int?, values: [T], low: T, high: T) -> Bool {
  match found {
    none => every x in values { is_within(x, low, high) }
    some(index) => 0 <= index < values.size
      and not is_within(values[index], low, high)
      and every x in values[..index] { is_within(x, low, high) }
  }
}

// Returns the position of the first value that's below `low` or above `high`.
pub simd fn find_outside<T: Word>(values: [T], low: T, high: T) -> Size? {
  require 8 <= T.bits <= 128
  proved require low.number() <= 0 <= high.number()
  claim is_first_outside(result, values, low, high)

  simd512.enable()

  // An offset that takes `low` to the least value of T leaves one comparison for each value.
  top_bit = one<T>().shift_left(T.bits - 1)
  offset = if top_bit < zero<T>() { low.minus(top_bit) } else { low }
  most = high.minus(offset)
  if T.bits <= 64 { return values.find_where(x => x.minus(offset) > most) }

  var at: Size = 0
  while at + 8 <= values.size {
    invariant every i in 0..at { is_within(values[i], low, high) }

    for ahead in [at + 8 * rows_ahead, at + 8 * rows_ahead + 4] { values.prefetch(ahead) }
    if not is_well_within(values, at, low, high) {
      if values[at..at + 8].any(x => x.minus(offset) > most) { break }
    }

    at += 8
  }

  at + try values[at..].find_where(x => x.minus(offset) > most)
}

// Whether the high digits of eight 128-bit values show that they're all within the limits. They do
// unless one is outside, or within 2^64 of a limit.
inline fn is_well_within<T: Word>(values: [T], at: Size, low: T, high: T) -> Bool {
  require at + 8 <= values.size
  proved require T.bits == 128 and low.number() <= 0 <= high.number()
  claim if result {
    every i in at..at + 8 { is_within(values[i], low, high) }
  }

  first = low.to_u128().high +% u64(low.to_u128().low != 0)
  var furthest: u64 = 0
  for k in 0..8 {
    furthest = max(furthest, values[at + k].to_u128().high -% first)
  }

  furthest < high.to_u128().high -% first
}

// Threads only pay once the answers would no longer stay in the caller's own cache.
const least_bytes_for_threads = 1 << 20

// Threads that fill the same huge page of a new list wait for each other while it's mapped.
const huge_page_bytes = 2 << 20

// Returns a list of the answers that `fill` writes for the values. A long one is cut into pieces,
// which are shared among the cores.
pub inline fn new_list<T: Word, R: Plain>(
  values: [T],
  blank: R,
  fill: pure fn([T], edit [R]),
) -> List<R> {
  require 8 <= T.bits <= 128

  value_bytes = T.bits / 8
  var out = List.filled(values.size, blank)
  if values.size < least_bytes_for_threads / value_bytes {
    fill(values, edit out)
  } else {
    fill_in_pieces(values, edit out, min(values.size / 16, huge_page_bytes / value_bytes), fill)
  }

  out
}

inline fn fill_in_pieces<T: Word, R: Plain>(
  values: [T],
  edit out: [R],
  piece_size: Size,
  fill: pure fn([T], edit [R]),
) {
  require out.size == values.size

  // The runtime may divide as it hands out a piece, so that mustn't come to once for each value.
  proved require piece_size >= 4_096

  out.parallel_chunks(piece_size, (at, edit piece) => fill(values[at..at + piece.size], edit piece))
}

const searched_piece_size = 65_536

// The same as `find_outside`, but a slice that `new_list` would share among the cores is shared.
pub fn find_outside_in_pieces<T: Word>(values: [T], low: T, high: T) -> Size? {
  require 8 <= T.bits <= 128
  proved require low.number() <= 0 <= high.number()
  claim is_first_outside(result, values, low, high)

  if values.size < least_bytes_for_threads / (T.bits / 8) { return find_outside(values, low, high) }
  count = (values.size + searched_piece_size - 1) / searched_piece_size
  are_within = parallel.filled_by(count, piece => is_piece_within(values, piece, low, high))
  if are_within.has(false) { return find_outside(values, low, high) }

  prove every piece in 0..count { are_within[piece] }
  prove every i in 0..values.size { is_within(values[i], low, high) } by {
    prove are_within[i / searched_piece_size]
    prove is_piece_within(values, i / searched_piece_size, low, high)
  }

  none
}

inline fn is_piece_within<T: Word>(values: [T], piece: Int, low: T, high: T) -> Bool {
  require 0 <= piece * searched_piece_size <= values.size
  proved require low.number() <= 0 <= high.number()
  claim if result {
    every i, x in values { i / searched_piece_size != piece or is_within(x, low, high) }
  }

  at = piece * searched_piece_size
  find_outside(values[at..min(at + searched_piece_size, values.size)], low, high) is none
}
