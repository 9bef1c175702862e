// The loop that every slice call runs. It takes a row of 64 bytes at a time, which is one line of
// the cache and the widest vector.

import ./words { Word, zero }

// A column seldom fits in the nearest caches, and the processor doesn't fetch far enough ahead by
// itself. Near the end of a batch, this fetches the start of the next one.
const rows_ahead = 32

// Writes `f` of each value to the same position in `out`. `f` may be called on other values too.
pub inline fn map_into<T: Word, R: Plain>(values: [T], edit out: [R], f: fn(T) -> R) {
  require out.size == values.size

  match T.bits {
    8 => map_rows<T, R, 64>(values, edit out, f)
    16 => map_rows<T, R, 32>(values, edit out, f)
    32 => map_rows<T, R, 16>(values, edit out, f)
    64 => map_rows<T, R, 8>(values, edit out, f)
    else => map_rows<T, R, 4>(values, edit out, f)
  }
}

inline fn map_rows<T: Word, R: Plain, lanes>(values: [T], edit out: [R], f: fn(T) -> R) {
  require out.size == values.size

  var at: Size = 0
  while at + lanes < values.size {
    values.prefetch(at + rows_ahead * lanes)
    for k in 0..lanes { out[at + k] = f(values[at + k]) }
    at += lanes
  }

  if T.bits > 32 {
    for i in at..values.size { out[i] = f(values[i]) }
    return
  }

  // AVX-512 copies part of a row with one instruction, so the last few values take no branch.
  left = values.size - at
  var row = [zero<T>(); lanes], answers = [f(zero<T>()); lanes]
  row[..left].copy_from(values[at..])
  for k in 0..lanes { answers[k] = f(row[k]) }
  out[at..].copy_from(answers[..left])
}
