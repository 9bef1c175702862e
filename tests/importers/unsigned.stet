// A program that relies on the answer of every unsigned call. The script prove.sh proves it in
// another project, with each type in turn as `Value`.

import divisor { Rounding, Unsigned, UnsignedDivisor, true_multiple, true_quotient, true_remainder }

type Value = u8

data Answers<T: Unsigned> { quotient: T, remainder: T, shortfall: T, divides: Bool }

spec fn Answers.are_right(self, x: T, by: T, rounding: Rounding) -> Bool {
  by.number() != 0
    and @quotient.number() == true_quotient(x.number(), by.number(), rounding)
    and @remainder.number() == true_remainder(x.number(), by.number(), :floor)
    and @shortfall.number() == -true_remainder(x.number(), by.number(), :ceiling)
    and @divides == (x.number() % by.number() == 0)
}

fn answer_three_ways<T: Unsigned>(
  value: T,
  xs: [T],
  i: Size,
  rounding: Rounding,
) -> [Answers<T>; 3] {
  require i < xs.size
  claim never panics
  claim terminates
  claim fails == (value.number() == 0)
  claim if succeeds {
    every answers in result { answers.are_right(xs[i], value, rounding) }
  }

  by = UnsignedDivisor<T>.new(value)
  var quotients = copy xs, remainders = copy xs, shortfalls = copy xs
  var flags = List.filled(xs.size, false)
  by.quotients_into(xs, edit quotients, rounding)
  by.remainders_into(xs, edit remainders)
  by.shortfalls_into(xs, edit shortfalls)
  by.divisibility_into(xs, edit flags)
  [
    Answers {
      quotient: quotients[i],
      remainder: remainders[i],
      shortfall: shortfalls[i],
      divides: flags[i],
    },
    Answers {
      quotient: by.quotients(xs, rounding)[i],
      remainder: by.remainders(xs)[i],
      shortfall: by.shortfalls(xs)[i],
      divides: by.divisibility(xs)[i],
    },
    Answers {
      quotient: by.quotient(xs[i], rounding),
      remainder: by.remainder(xs[i]),
      shortfall: by.shortfall(xs[i]),
      divides: by.divides(xs[i]),
    },
  ]
}

fn divide_in_place<T: Unsigned>(by: UnsignedDivisor<T>, xs: [T], i: Size, rounding: Rounding) -> T {
  require i < xs.size
  claim never panics
  claim terminates
  claim result.number() == true_quotient(xs[i].number(), by.value.number(), rounding)

  var column = copy xs
  by.quotients_in_place(edit column, rounding)
  column[i]
}

fn snap_four_ways<T: Unsigned>(
  by: UnsignedDivisor<T>,
  xs: [T],
  i: Size,
  rounding: Rounding,
) -> [T; 4] {
  require i < xs.size
  claim never panics
  claim terminates
  claim fails == any x in xs { not by.can_snap(x, rounding) }
  claim if succeeds {
    every multiple in result {
      multiple.number() == true_multiple(xs[i].number(), by.value.number(), rounding)
    }
  }

  var multiples = copy xs, column = copy xs
  by.snap_each_into(xs, edit multiples, rounding)
  by.snap_each_in_place(edit column, rounding)
  [multiples[i], column[i], by.snap_each(xs, rounding)[i], by.snap(xs[i], rounding)]
}

fn main() {
  xs = List<Value>()
  for i, x in xs {
    _ = answer_three_ways(x, xs, i, :floor)
    _ = divide_in_place(UnsignedDivisor<Value>.new(x), xs, i, :ceiling)
    _ = snap_four_ways(UnsignedDivisor<Value>.new(x), xs, i, :half_even)
  }
}
