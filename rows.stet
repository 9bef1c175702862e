// Maps a slice to its answers, in loops that become vector instructions. Most long slices of
// 128-bit values take the loops in wide_rows.stet instead.

import ./words { Word, zero }

// A column seldom fits in the nearest caches, and the processor doesn't fetch far enough ahead by
// itself. Near the end of a batch, this fetches the start of the next one.
pub const rows_ahead = 32

// Writes `f` of each value to the same position in `out`. It takes a row of 64 bytes at a time,
// which is one line of the cache and the widest vector, and may call `f` on other values too.
pub inline fn map_into<T: Word, R: Plain + Equal>(values: [T], edit out: [R], f: fn(T) -> R) {
  require out.size == values.size
  claim every i in 0..values.size { out[i] == f(values[i]) }

  match T.bits {
    8 => map_rows<T, R, 64>(values, edit out, f)
    16 => map_rows<T, R, 32>(values, edit out, f)
    32 => map_rows<T, R, 16>(values, edit out, f)
    64 => map_rows<T, R, 8>(values, edit out, f)
    else => map_rows<T, R, 4>(values, edit out, f)
  }
}

inline fn map_rows<T: Word, R: Plain + Equal, lanes>(values: [T], edit out: [R], f: fn(T) -> R) {
  require out.size == values.size
  claim every i in 0..values.size { out[i] == f(values[i]) }

  // A short buffer is likely to be one that's reused, and so in the cache already.
  out_ahead = if values.size > 1_024 * lanes { rows_ahead * lanes } else { 0 }
  var at: Size = 0
  while at + lanes < values.size {
    values.prefetch(at + rows_ahead * lanes)
    out.prefetch(at + out_ahead)
    map_row<T, R, lanes>(values, edit out, at, f)
    at += lanes
  }

  if T.bits > 64 {
    for i in at..values.size { out[i] = f(values[i]) }
    return
  }

  // The last row overlaps the one before, since a caller has to wait to read a partly written one.
  if values.size > lanes {
    return map_row<T, R, lanes>(values, edit out, values.size - lanes, f)
  }

  // AVX-512 copies part of a row with one instruction, so a short slice takes no loop.
  left = values.size - at
  var row = [zero<T>(); lanes], answers = [f(zero<T>()); lanes]
  row[..left].copy_from(values[at..])
  for k in 0..lanes { answers[k] = f(row[k]) }

  out[at..].copy_from(answers[..left])
}

inline fn map_row<T: Word, R: Plain + Equal, lanes>(
  values: [T],
  edit out: [R],
  at: Size,
  f: fn(T) -> R,
) {
  require out.size == values.size, at + lanes <= values.size
  proved require every i in 0..at { out[i] == f(values[i]) }
  claim every i in 0..at + lanes { out[i] == f(values[i]) }

  for k in 0..lanes { out[at + k] = f(values[at + k]) }
}
