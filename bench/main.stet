// Times each call beside a loop that uses the language's own division.

import divisor { Signed, SignedDivisor, Unsigned, UnsignedDivisor }
import u128 { U128 }
import extra/timing
import ./tools { options, print_row, random_values, wrapped }

// A type's own division.
trait Native: Plain + Equal + Shown { divided_by(self, by: Self) -> Self }

u8 is Native {
  inline fn divided_by(self, by: u8) -> u8 { self / by }
}

u16 is Native {
  inline fn divided_by(self, by: u16) -> u16 { self / by }
}

u32 is Native {
  inline fn divided_by(self, by: u32) -> u32 { self / by }
}

u64 is Native {
  inline fn divided_by(self, by: u64) -> u64 { self / by }
}

i8 is Native {
  inline fn divided_by(self, by: i8) -> i8 { self / by }
}

i16 is Native {
  inline fn divided_by(self, by: i16) -> i16 { self / by }
}

i32 is Native {
  inline fn divided_by(self, by: i32) -> i32 { self / by }
}

Int is Native {
  inline fn divided_by(self, by: Int) -> Int { self / by }
}

i128 is Native {
  inline fn divided_by(self, by: i128) -> i128 { self / by }
}

U128 is Native {
  inline fn divided_by(self, by: U128) -> U128 { (@divmod(by) else panic("a zero divisor")).0 }
}

simd fn divide_natively<T: Native>(values: [T], edit out: [T], by: T) {
  require out.size == values.size

  for i in 0..values.size { out[i] = values[i].divided_by(by) }
}

fn time_unsigned<T: Unsigned + Native>(name: Str, count: Size) {
  values = random_values<T>(count)
  var out = copy values, flags = List.filled(count, false)
  for n in [16, 10, 7] {
    by = UnsignedDivisor<T>.new(wrapped<T>(n))
    input = timing.inputs([by])
    report = timing.run(options, (edit bench) => {
      bench.time("native", input, d => divide_natively(values, edit out, d.value))
      bench.time("floor", input, d => d.quotients_into(values, edit out))
      bench.time("ceiling", input, d => d.quotients_into(values, edit out, :ceiling))
      bench.time("nearest", input, d => d.quotients_into(values, edit out, :half_even))
      bench.time("remainder", input, d => d.remainders_into(values, edit out))
      bench.time("divides", input, d => d.divisibility_into(values, edit flags))
    })

    print_row("{name} / {n}, {by.form}", report, count, width: 36)
  }
}

fn time_signed<T: Signed + Native>(name: Str, count: Size) {
  values = random_values<T>(count)
  var out = copy values, flags = List.filled(count, false)
  for n in [16, 7, -7] {
    by = SignedDivisor<T>.new(wrapped<T>(n))
    input = timing.inputs([by])
    report = timing.run(options, (edit bench) => {
      bench.time("native", input, d => divide_natively(values, edit out, d.value))
      bench.time("floor", input, d => d.quotients_into(values, edit out, :floor))
      bench.time("ceiling", input, d => d.quotients_into(values, edit out, :ceiling))
      bench.time("nearest", input, d => d.quotients_into(values, edit out, :half_even))
      bench.time("remainder", input, d => d.remainders_into(values, edit out))
      bench.time("divides", input, d => d.divisibility_into(values, edit flags))
      bench.time("toward zero", input, d => d.quotients_into(values, edit out))
    })

    print_row("{name} / {n}, {by.form}", report, count, width: 36)
  }
}

fn main() {
  for count in [1_000, 10_000_000] {
    Console.print("Nanoseconds for each of {count.with_commas()} values")
    time_unsigned<u8>("u8", count)
    time_unsigned<u16>("u16", count)
    time_unsigned<u32>("u32", count)
    time_unsigned<u64>("u64", count)
    time_unsigned<U128>("U128", count)
    time_signed<i8>("i8", count)
    time_signed<i16>("i16", count)
    time_signed<i32>("i32", count)
    time_signed<Int>("Int", count)
    time_signed<i128>("i128", count)
  }
}
