// Times the 128-bit slice calls that take a rounding, by 60 and by some powers of two. It exits
// with 1 if a power of two is much slower, since that has the shortest form.

import divisor { Rounding, SignedDivisor, UnsignedDivisor }
import u128 { U128 }
import extra/timing
import ./tools { moderate_values }

const count = 100_000
const divisors: List<i128> = [60, 64, -1_024, 1 << 100]
const options = timing.Options { time_per_case: 60ms, rounds: 40 }

// A nearest snap by a power of two can always overflow, so it reads the values twice. By 60 it
// can't.
const most_slowdown = 1.25

fn time_unsigned(values: [U128], rounding: Rounding) -> timing.Report {
  var out = copy values, column = copy values
  timing.run(options, (edit bench) => {
    for value in divisors {
      by = timing.inputs([UnsignedDivisor<U128>.new(u128.wrap(value.abs()))])
      bench.time("{value}/snap into", by, d => d.snap_each_into(values, edit out, rounding))
      bench.time("{value}/snap list", by, d => d.snap_each(values, rounding))
      bench.time("{value}/snap in place", by, d => d.snap_each_in_place(edit column, rounding))
      bench.time("{value}/quotients into", by, d => d.quotients_into(values, edit out, rounding))
      bench.time("{value}/quotients list", by, d => d.quotients(values, rounding))
      bench.time("{value}/quotients in place", by, d => d.quotients_in_place(edit out, rounding))
    }
  })
}

fn time_signed(values: [i128], rounding: Rounding) -> timing.Report {
  var out = copy values, column = copy values
  timing.run(options, (edit bench) => {
    for value in divisors {
      by = timing.inputs([SignedDivisor<i128>.new(value)])
      bench.time("{value}/snap into", by, d => d.snap_each_into(values, edit out, rounding))
      bench.time("{value}/snap list", by, d => d.snap_each(values, rounding))
      bench.time("{value}/snap in place", by, d => d.snap_each_in_place(edit column, rounding))
      bench.time("{value}/quotients into", by, d => d.quotients_into(values, edit out, rounding))
      bench.time("{value}/quotients list", by, d => d.quotients(values, rounding))
      bench.time("{value}/quotients in place", by, d => d.quotients_in_place(edit out, rounding))
      bench.time("{value}/remainders into", by, d => d.remainders_into(values, edit out, rounding))
      bench.time("{value}/remainders list", by, d => d.remainders(values, rounding))
    }
  })
}

// Prints a row for each call, and returns how many of them are too slow by a power of two.
fn print_rows(title: Str, report: timing.Report) -> Int {
  var slow_rows = 0
  for case in report.cases {
    call = case.name.strip_prefix("60/") else continue
    times = report.cases
      .filter(other => other.name.ends_with("/{call}"))
      .map(other => other.best() / F64(count))
    is_slow = times.any(time => time > most_slowdown * times[0])
    cells = times.map(time => time.to_fixed(2).pad_start(7)).join("")
    Console.print("{"{title} {call}".pad_end(36)}{cells}{if is_slow { "  slow" } else { "" }}")
    slow_rows += Int(is_slow)
  }

  slow_rows
}

fn main() -> u8 {
  signed = moderate_values<i128>(count)
  unsigned = signed.map(x => u128.wrap(x).shr(1))
  Console.print("Nanoseconds for each of {count.with_commas()} values, by 60, 64, ±1,024 and 2^100")
  var slow_rows = 0
  for rounding in Rounding.all {
    slow_rows += print_rows("U128 {rounding.name}", time_unsigned(unsigned, rounding))
    slow_rows += print_rows("i128 {rounding.name}", time_signed(signed, rounding))
  }

  u8(slow_rows > 0)
}
