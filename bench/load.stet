// Times the work of a program that buckets columns of numbers, for each type and way of calling.
// Arguments such as `u64` or `batches` choose which to run. Two builds should print the same
// checksums.

import divisor { Rounding, Signed, SignedDivisor, Unsigned, UnsignedDivisor }
import random
import u128 { U128 }
import ./tools { Word, random_value, wrapped }

const column_size = 4_000_000
const batch_size = 2_048

table Way | passes: Int {
  batches | 6
  buffer  | 1
  list    | 1
  singly  | 1
  groups  | 1
}

// What an answer adds to a checksum.
inline fn digest<T: Word>(answer: T) -> Int {
  bits = answer.to_u128()
  Int.wrap(if T.bits > 64 { bits.low ^ bits.high } else { bits.low })
}

type Job = quotients(Rounding) | remainders(Rounding) | shortfalls | divisibility

// The load stays the same from one version to the next. steps.stet times the nearest roundings.
const roundings: List<Rounding> = [:floor, :ceiling, :toward_zero]

const unsigned_jobs: List<Job> = roundings.map(rounding => Job.quotients(rounding))
  + [:remainders(:floor), :shortfalls, :divisibility]

const signed_jobs: List<Job> = roundings.map(rounding => Job.quotients(rounding))
  + roundings.map(rounding => Job.remainders(rounding))
  + [:divisibility]

// The buffers that are reused for answers.
type Buffers<T: Word> { numbers: List<T>, flags: List<Bool> }

// Each of these does a job for some values in one way, and returns a checksum of its answers.
trait Prepared: Plain {
  type Value: Word
  prepare(value: Self.Value) -> Self
  into_buffer(self, job: Job, xs: [Self.Value], edit out: Buffers<Self.Value>) -> Int
  into_list(self, job: Job, xs: [Self.Value]) -> Int
  singly(self, job: Job, xs: [Self.Value]) -> Int
}

fn last<T: Word>(answers: [T]) -> Int { digest(answers[answers.size - 1]) }

inline fn total<T: Plain, E>(xs: [T], f: fn(T) -> Int fails E) -> Int fails E {
  var sum = 0
  for x in xs { sum = sum +% f(x) }
  sum
}

UnsignedDivisor<T: Unsigned> is Prepared {
  Value = T

  fn prepare(value: T) -> UnsignedDivisor<T> {
    UnsignedDivisor<T>.new(value) catch e { panic("{e}") }
  }

  fn into_buffer(self, job: Job, xs: [T], edit out: Buffers<T>) -> Int {
    match job {
      :quotients(rounding) => @quotients_into(xs, edit out.numbers[..xs.size], rounding)
      :remainders(_) => @remainders_into(xs, edit out.numbers[..xs.size])
      :shortfalls => @shortfalls_into(xs, edit out.numbers[..xs.size])
      :divisibility => {
        @divisibility_into(xs, edit out.flags[..xs.size])
        return Int(out.flags[xs.size - 1])
      }
    }

    last(out.numbers[..xs.size])
  }

  fn into_list(self, job: Job, xs: [T]) -> Int {
    match job {
      :quotients(rounding) => last(@quotients(xs, rounding))
      :remainders(_) => last(@remainders(xs))
      :shortfalls => last(@shortfalls(xs))
      :divisibility => Int(@divisibility(xs)[xs.size - 1])
    }
  }

  fn singly(self, job: Job, xs: [T]) -> Int {
    match job {
      :quotients(rounding) => total(xs, x => digest(@quotient(x, rounding)))
      :remainders(_) => total(xs, x => digest(@remainder(x)))
      :shortfalls => total(xs, x => digest(@shortfall(x)))
      :divisibility => total(xs, x => Int(@divides(x)))
    }
  }
}

SignedDivisor<T: Signed> is Prepared {
  Value = T

  fn prepare(value: T) -> SignedDivisor<T> {
    SignedDivisor<T>.new(value) catch e { panic("{e}") }
  }

  fn into_buffer(self, job: Job, xs: [T], edit out: Buffers<T>) -> Int {
    match job {
      :quotients(rounding) => {
        @quotients_into(xs, edit out.numbers[..xs.size], rounding) catch e { panic("{e}") }
      }
      :remainders(rounding) => @remainders_into(xs, edit out.numbers[..xs.size], rounding)
      :shortfalls => panic("a signed divisor has no shortfalls")
      :divisibility => {
        @divisibility_into(xs, edit out.flags[..xs.size])
        return Int(out.flags[xs.size - 1])
      }
    }

    last(out.numbers[..xs.size])
  }

  fn into_list(self, job: Job, xs: [T]) -> Int {
    match job {
      :quotients(rounding) => last(@quotients(xs, rounding)) catch e { panic("{e}") }
      :remainders(rounding) => last(@remainders(xs, rounding))
      :shortfalls => panic("a signed divisor has no shortfalls")
      :divisibility => Int(@divisibility(xs)[xs.size - 1])
    }
  }

  fn singly(self, job: Job, xs: [T]) -> Int {
    match job {
      :quotients(rounding) => {
        total(xs, x => digest(@quotient(x, rounding))) catch e { panic("{e}") }
      }
      :remainders(rounding) => total(xs, x => digest(@remainder(x, rounding)))
      :shortfalls => panic("a signed divisor has no shortfalls")
      :divisibility => total(xs, x => Int(@divides(x)))
    }
  }
}

// Small and large, odd and even, and powers of two. If T is signed, a third of them are negative.
fn a_dozen_divisors<T: Word>(is_signed: Bool) -> List<T> {
  half = i128(1) << (T.bits / 2)
  large = i128(1) << (T.bits - 2)
  sizes = [3, 7, 10, 14, 60, 101, 16, large, half + 3, half * 6 + 2, large + large / 3, large - 2]
  List.filled_by(12, i => wrapped<T>(if is_signed and i % 3 == 1 { -sizes[i] } else { sizes[i] }))
}

type Column<T: Word> { values: List<T>, divisors: List<T>, group_sizes: List<Size> }

// Does a job for the whole column, with the divisor at position `first`. Groups only start with it.
fn pass<D: Prepared>(
  column: Column<D.Value>,
  way: Way,
  job: Job,
  first: Size,
  edit out: Buffers<D.Value>,
) -> Int {
  by = D.prepare(column.divisors[first])
  var sum = 0
  match way {
    :buffer => sum = by.into_buffer(job, column.values, edit out)
    :list => sum = by.into_list(job, column.values)
    :singly => sum = by.singly(job, column.values)
    :batches => {
      for batch in column.values.chunks(batch_size) {
        sum = sum +% by.into_buffer(job, batch, edit out)
      }
    }
    :groups => {
      var at = 0, number = first
      while at < column_size {
        end = min(at + column.group_sizes[number % 4_096], column_size)
        group_by = D.prepare(column.divisors[number % 12])
        sum = sum +% group_by.into_buffer(job, column.values[at..end], edit out)
        (at, number) = (end, number + 1)
      }
    }
  }

  sum
}

// Returns how long each way took.
fn time_type<D: Prepared>(name: Str, jobs: [Job], ways: [Way]) -> List<Duration> {
  var rng = random.new(1)
  column = Column<D.Value> {
    values: List.filled_by(column_size, _ => random_value<D.Value>(edit rng)),
    divisors: a_dozen_divisors<D.Value>(is_signed: jobs == signed_jobs),
    group_sizes: List.filled_by(4_096, _ => 5 + rng.below(96)),
  }

  var out = Buffers<D.Value> {
    numbers: List.filled(column_size, wrapped<D.Value>(0)),
    flags: List.filled(column_size, false),
  }

  uses_of_column = if D.Value.bits is 32 | 64 { 4 } else { 1 }
  var sum = 0, times = List<Duration>(), row = name.pad_end(6)
  for way in ways {
    start = Clock.monotonic()
    repeats = way.passes * uses_of_column
    for _ in 0..repeats {
      for first in 0..12 {
        for job in jobs {
          sum = sum *% 31 +% pass<D>(column, way, job, first, edit out)
        }
      }
    }

    time = Clock.monotonic() - start
    each_value = time.float_seconds() * 1e9 / F64(repeats * 12 * jobs.size * column_size)
    row.add("  {way} {each_value.to_fixed(3)}")
    times.push(time)
  }

  Console.print("{row}  checksum {sum}")
  times
}

fn main() {
  names = Env.args().map(argument => "{argument}")
  chosen = names.filter_map(name => Way.from_name(name))
  ways = if chosen.is_empty() { Way.all.list() } else { chosen }
  types = names.filter(name => Way.from_name(name) is none)

  Console.print("Nanoseconds for each value")
  var totals = List.filled(ways.size, 0s)
  for name in ["u8", "u16", "u32", "u64", "U128", "i8", "i16", "i32", "Int", "i128"] {
    if not types.is_empty() and not types.has(name) { continue }
    times = match name {
      "u8" => time_type<UnsignedDivisor<u8>>(name, unsigned_jobs, ways)
      "u16" => time_type<UnsignedDivisor<u16>>(name, unsigned_jobs, ways)
      "u32" => time_type<UnsignedDivisor<u32>>(name, unsigned_jobs, ways)
      "u64" => time_type<UnsignedDivisor<u64>>(name, unsigned_jobs, ways)
      "U128" => time_type<UnsignedDivisor<U128>>(name, unsigned_jobs, ways)
      "i8" => time_type<SignedDivisor<i8>>(name, signed_jobs, ways)
      "i16" => time_type<SignedDivisor<i16>>(name, signed_jobs, ways)
      "i32" => time_type<SignedDivisor<i32>>(name, signed_jobs, ways)
      "Int" => time_type<SignedDivisor<Int>>(name, signed_jobs, ways)
      else => time_type<SignedDivisor<i128>>(name, signed_jobs, ways)
    }

    for i, time in times { totals[i] += time }
  }

  for i, way in ways { Console.print("{way}: {totals[i].ms()} ms") }
  Console.print("in all: {totals.sum(time => time.ms())} ms")
}
