// Works on a slice in place, by way of a call that fills a buffer.

import ./words { Word, zero }

// Replaces the values with the answers that `fill` writes for them. A batch of answers at a time
// goes to the stack and is copied back, while its values are still in the nearest cache.
pub inline fn replace_each<T: Word>(edit values: [T], fill: fn([T], edit [T])) {
  // A batch is as far as `map_into` fetches ahead. 128-bit rows are slow to start, so they get
  // more.
  match T.bits {
    8 => replace_batches<T, 2_048>(edit values, fill)
    16 => replace_batches<T, 1_024>(edit values, fill)
    32 => replace_batches<T, 512>(edit values, fill)
    64 => replace_batches<T, 256>(edit values, fill)
    else => replace_batches<T, 512>(edit values, fill)
  }
}

inline fn replace_batches<T: Word, batch_size>(edit values: [T], fill: fn([T], edit [T])) {
  var answers = [zero<T>(); batch_size], at: Size = 0
  while at < values.size {
    count = min(batch_size, values.size - at)
    fill(values[at..at + count], edit answers[..count])
    values[at..at + count].copy_from(answers[..count])
    at += count
  }
}
