// Times the calls that work in place, each beside the call that fills a buffer. No loop's time
// depends on its values, so a column isn't put back between calls. A checked snap is in a rounding
// that could overflow, so it reads the values twice.

import divisor { Signed, SignedDivisor, Unsigned, UnsignedDivisor }
import extra/timing
import ./tools { options, print_row, wrapped }

fn time_unsigned<T: Unsigned>(name: Str, count: Size) {
  values = List.filled_by(count, i => wrapped<T>(i % 100))
  var column = copy values, out = copy values
  input = timing.inputs([UnsignedDivisor<T>.new(wrapped<T>(60))])
  report = timing.run(options, (edit bench) => {
    bench.time("quotient", input, d => d.quotients_in_place(edit column))
    bench.time("into", input, d => d.quotients_into(values, edit out))
    bench.time("snap", input, d => d.snap_each_in_place(edit column))
    bench.time("snap into", input, d => d.snap_each_into(values, edit out))
    bench.time("checked", input, d => d.snap_each_in_place(edit column, :ceiling))
    bench.time("checked into", input, d => d.snap_each_into(values, edit out, :ceiling))
  })

  print_row(name, report, count)
}

fn time_signed<T: Signed>(name: Str, count: Size) {
  values = List.filled_by(count, i => wrapped<T>(i % 100 - 50))
  var column = copy values, out = copy values
  input = timing.inputs([SignedDivisor<T>.new(wrapped<T>(60))])
  report = timing.run(options, (edit bench) => {
    bench.time("quotient", input, d => d.quotients_in_place(edit column))
    bench.time("into", input, d => d.quotients_into(values, edit out))
    bench.time("snap", input, d => d.snap_each_in_place(edit column))
    bench.time("snap into", input, d => d.snap_each_into(values, edit out))
    bench.time("checked", input, d => d.snap_each_in_place(edit column, :floor))
    bench.time("checked into", input, d => d.snap_each_into(values, edit out, :floor))
  })

  print_row(name, report, count)
}

fn time_width<T: Signed>(unsigned_name: Str, signed_name: Str, count: Size) {
  time_unsigned<T.Bits>(unsigned_name, count)
  time_signed<T>(signed_name, count)
}

fn main() {
  for count in [1_000, 100_000, 10_000_000] {
    Console.print("Nanoseconds for each of {count.with_commas()} values, with a divisor of 60")
    time_width<i8>("u8", "i8", count)
    time_width<i16>("u16", "i16", count)
    time_width<i32>("u32", "i32", count)
    time_width<Int>("u64", "Int", count)
    time_width<i128>("U128", "i128", count)
  }
}
