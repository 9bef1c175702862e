// Prints the answers of every unsigned call. The script no-panics.sh releases it in another
// project, under `must not panic` and with each type in turn as `Value`. Its arguments are a
// rounding, a divisor and the values, so the compiler knows none of them.

import divisor { Rounding, Unsigned, UnsignedDivisor }
import u128

type Value = u8

fn print_row<T: Shown>(title: Str, answers: [T]) {
  Console.print("{title} {answers.map(answer => "{answer}").join(" ")}")
}

fn print_quotients(by: UnsignedDivisor<Value>, xs: [Value], rounding: Rounding) {
  var out = copy xs, column = copy xs
  by.quotients_into(xs, edit out, rounding)
  by.quotients_in_place(edit column, rounding)
  for answers in [xs.map(x => by.quotient(x, rounding)), by.quotients(xs, rounding), out, column] {
    print_row("quotients", answers)
  }
}

fn print_remainders(by: UnsignedDivisor<Value>, xs: [Value]) {
  var out = copy xs
  by.remainders_into(xs, edit out)
  for answers in [xs.map(x => by.remainder(x)), by.remainders(xs), out] {
    print_row("remainders", answers)
  }
}

fn print_shortfalls(by: UnsignedDivisor<Value>, xs: [Value]) {
  var out = copy xs
  by.shortfalls_into(xs, edit out)
  for answers in [xs.map(x => by.shortfall(x)), by.shortfalls(xs), out] {
    print_row("shortfalls", answers)
  }
}

fn print_divisibility(by: UnsignedDivisor<Value>, xs: [Value]) {
  var out = List.filled(xs.size, false)
  by.divisibility_into(xs, edit out)
  for answers in [xs.map(x => by.divides(x)), by.divisibility(xs), out] {
    print_row("divisibility", answers)
  }
}

fn print_multiples(by: UnsignedDivisor<Value>, xs: [Value], rounding: Rounding) {
  var out = copy xs, column = copy xs
  by.snap_each_in_place(edit column, rounding) catch e { return print_row("{e}:", column) }

  by.snap_each_into(xs, edit out, rounding)
  for answers in [xs.map(x => by.snap(x, rounding)), by.snap_each(xs, rounding), out, column] {
    print_row("multiples", answers)
  }
}

fn from_int<T: Unsigned>(n: Int) -> T { T.from_u128(u128.wrap(n)) }

fn main() -> u8 {
  args = Env.args()
  [name, ..] = args else return 2
  rounding = Rounding.from_name(name) else return 2
  numbers = args.filter_map(arg => arg.to_int()).map(n => from_int<Value>(n))
  by = UnsignedDivisor<Value>.new(numbers.first() else return 2)
  xs = numbers[1..]
  print_quotients(by, xs, rounding)
  print_remainders(by, xs)
  print_shortfalls(by, xs)
  print_divisibility(by, xs)
  print_multiples(by, xs, rounding)
  0
}
