// Shares the work of making a long new list among the cores.

import ./words { Word, has_usual_width }

// Threads only pay once the answers would no longer stay in the caller's own cache.
const least_bytes_for_threads = 1 << 20

// Threads that fill the same huge page of a new list wait for each other while it's mapped.
const huge_page_bytes = 2 << 20

// Whether a slice is long enough to be shared among the cores.
pub inline fn are_worth_using<T: Word>(values: [T]) -> Bool {
  require has_usual_width<T>()

  values.size >= least_bytes_for_threads / (T.bits / 8)
}

// Returns a list of the answers that `fill` writes for the values. A long one is cut into pieces,
// which are shared among the cores.
pub inline fn new_list<T: Word, R: Plain>(
  values: [T],
  blank: R,
  fill: pure fn([T], edit [R]),
) -> List<R> {
  require has_usual_width<T>()

  var out = List.filled(values.size, blank)
  if not are_worth_using(values) {
    fill(values, edit out)
  } else {
    fill_in_pieces(values, edit out, min(values.size / 16, huge_page_bytes / (T.bits / 8)), fill)
  }

  out
}

inline fn fill_in_pieces<T: Word, R: Plain>(
  values: [T],
  edit out: [R],
  piece_size: Size,
  fill: pure fn([T], edit [R]),
) {
  require out.size == values.size

  // The runtime may divide as it hands out a piece, so that mustn't come to once for each value.
  proved require piece_size >= 4_096

  out.parallel_chunks(piece_size, (at, edit piece) => fill(values[at..at + piece.size], edit piece))
}
