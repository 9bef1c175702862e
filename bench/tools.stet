// What the benchmarks share: their values, how long they run and how they print a row.

import random
import u128
import extra/timing
import ../words

// Any of the ten types. A program can't import words.stet itself, so it gets the name from here.
pub trait Word = words.Word

pub const options = timing.Options { time_per_case: 50ms, rounds: 10 }

// Keeps as many of the number's low bits as fit in T.
pub fn wrapped<T: Word>(n: i128) -> T { T.from_u128(u128.wrap(n)) }

pub fn random_value<T: Word>(edit rng: random.Rng) -> T {
  var bits: i128 = 0
  for _ in 0..4 { bits = (bits <<% 32) | rng.below(1 << 32) }
  wrapped<T>(bits)
}

// Returns the same values on every run.
pub fn random_values<T: Word>(count: Size) -> List<T> {
  var rng = random.new(1)
  List.filled_by(count, _ => random_value<T>(edit rng))
}

// These are at most half way to an end of a signed type, so that no snap overflows.
pub fn moderate_values<T: Word>(count: Size) -> List<T> {
  random_values<T>(count).map(x => x.shift_right(1))
}

// Prints each case's nanoseconds for one of `count` values, after a title of the given width.
pub fn print_row(title: Str, report: timing.Report, count: Size, width: Size = 6) {
  cells = report.cases.map(case => "{case.name} {(case.median() / F64(count)).to_fixed(3)}")
  Console.print("{title.pad_end(width)}{cells.join("  ")}")
}
