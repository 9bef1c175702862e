// Times the nearest quotients and the snaps, each beside the same work done by hand with the other
// calls, in `simd` loops. "Wrapping" is by hand with no test for an overflow. A checked snap is in
// a rounding that could overflow, so it reads the values twice.

import divisor { Signed, SignedDivisor, Unsigned, UnsignedDivisor }
import extra/timing
import ./tools { moderate_values, options, print_row, wrapped }

simd fn update<T: Plain>(edit out: [T], f: fn(Size, T) -> T) {
  for i in 0..out.size { out[i] = f(i, out[i]) }
}

// Multiplies each quotient back, and returns 1 if any multiple has wrapped.
simd fn multiply_back<T: Plain>(
  values: [T],
  edit out: [T],
  multiply: fn(T) -> T,
  has_wrapped: fn(T, T) -> Bool,
) -> u8 {
  require out.size == values.size

  var found: u8 = 0
  for i in 0..out.size {
    out[i] = multiply(out[i])
    found |= u8(has_wrapped(values[i], out[i]))
  }

  found
}

fn time_unsigned<T: Unsigned>(name: Str, values: [T]) {
  var out = copy values, rests = copy values
  (step, half) = (wrapped<T>(60), wrapped<T>(30))
  input = timing.inputs([UnsignedDivisor<T>.new(step)])
  report = timing.run(options, (edit bench) => {
    bench.time("nearest", input, d => d.quotients_into(values, edit out, :half_up))
    bench.time("nearest by hand", input, d => {
      d.quotients_into(values, edit out)
      d.remainders_into(values, edit rests)
      update(edit out, (i, n) => n.plus(T.from_bool(rests[i] >= half)))
    })

    bench.time("snap", input, d => d.snap_each_into(values, edit out))
    bench.time("checked snap", input, d => d.snap_each_into(values, edit out, :ceiling))
    bench.time("by hand", input, d => {
      d.quotients_into(values, edit out, :ceiling)
      multiply_back(values, edit out, n => n.times(d.value), (x, multiple) => multiple < x)
    })

    bench.time("wrapping", input, d => {
      d.quotients_into(values, edit out, :ceiling)
      update(edit out, (_, n) => n.times(d.value))
    })

    bench.time("list", input, d => d.snap_each(values, :ceiling))
    bench.time("list by hand", input, d => {
      var list = d.quotients(values, :ceiling)
      multiply_back(values, edit list, n => n.times(d.value), (x, multiple) => multiple < x)
    })
  })

  print_row(name, report, values.size)
}

fn time_signed<T: Signed>(name: Str, values: [T]) {
  var out = copy values, rests = copy values
  (step, half) = (wrapped<T>(60), wrapped<T>(30))
  input = timing.inputs([SignedDivisor<T>.new(step)])
  report = timing.run(options, (edit bench) => {
    bench.time("nearest", input, d => d.quotients_into(values, edit out, :half_up))
    bench.time("nearest by hand", input, d => {
      d.quotients_into(values, edit out, :floor)
      d.remainders_into(values, edit rests, :floor)
      update(edit out, (i, n) => {
        is_negative = n < T.from_bool(false)
        n.plus(T.from_bool(rests[i].minus(T.from_bool(is_negative)) >= half))
      })
    })

    bench.time("snap", input, d => d.snap_each_into(values, edit out))
    bench.time("checked snap", input, d => d.snap_each_into(values, edit out, :floor))
    bench.time("by hand", input, d => {
      d.quotients_into(values, edit out, :floor)
      multiply_back(values, edit out, n => n.times(d.value), (x, multiple) => multiple > x)
    })

    bench.time("wrapping", input, d => {
      d.quotients_into(values, edit out, :floor)
      update(edit out, (_, n) => n.times(d.value))
    })

    bench.time("list", input, d => d.snap_each(values, :floor))
    bench.time("list by hand", input, d => {
      var list = d.quotients(values, :floor)
      multiply_back(values, edit list, n => n.times(d.value), (x, multiple) => multiple > x)
    })
  })

  print_row(name, report, values.size)
}

fn time_width<T: Signed>(unsigned_name: Str, signed_name: Str, count: Size) {
  values = moderate_values<T>(count)
  time_unsigned(unsigned_name, values.map(x => x.to_bits().shift_right(1)))
  time_signed(signed_name, values)
}

fn main() {
  for count in [1_000, 4_000_000] {
    Console.print("Nanoseconds for each of {count.with_commas()} values, with a step of 60")
    time_width<i8>("u8", "i8", count)
    time_width<i16>("u16", "i16", count)
    time_width<i32>("u32", "i32", count)
    time_width<Int>("u64", "Int", count)
    time_width<i128>("U128", "i128", count)
  }
}
