// A program that relies on the answer of every signed call. The script prove.sh proves it in
// another project, with each type in turn as `Value`.

import divisor { Rounding, Signed, SignedDivisor, true_multiple, true_quotient, true_remainder }

type Value = i8

data Answers<T: Signed> { quotient: T, remainder: T, divides: Bool }

spec fn Answers.are_right(self, x: T, by: T, rounding: Rounding) -> Bool {
  by.number() != 0
    and @quotient.number() == true_quotient(x.number(), by.number(), rounding)
    and @remainder.number() == true_remainder(x.number(), by.number(), rounding)
    and @divides == (x.number() % by.number() == 0)
}

fn answer_three_ways<T: Signed>(value: T, xs: [T], i: Size, rounding: Rounding) -> [Answers<T>; 3] {
  require i < xs.size
  claim never panics
  claim terminates
  claim if fails { value.number() == 0 or value.number() == -1 }
  claim if succeeds {
    every answers in result { answers.are_right(xs[i], value, rounding) }
  }

  by = SignedDivisor<T>.new(value)
  var quotients = copy xs, remainders = copy xs, flags = List.filled(xs.size, false)
  by.quotients_into(xs, edit quotients, rounding)
  by.remainders_into(xs, edit remainders, rounding)
  by.divisibility_into(xs, edit flags)
  [
    Answers { quotient: quotients[i], remainder: remainders[i], divides: flags[i] },
    Answers {
      quotient: by.quotients(xs, rounding)[i],
      remainder: by.remainders(xs, rounding)[i],
      divides: by.divisibility(xs)[i],
    },
    Answers {
      quotient: by.quotient(xs[i], rounding),
      remainder: by.remainder(xs[i], rounding),
      divides: by.divides(xs[i]),
    },
  ]
}

fn divide_in_place<T: Signed>(by: SignedDivisor<T>, xs: [T], i: Size, rounding: Rounding) -> T {
  require i < xs.size
  claim never panics
  claim terminates
  claim if fails { by.value.number() == -1 }
  claim if succeeds {
    result.number() == true_quotient(xs[i].number(), by.value.number(), rounding)
  }

  var column = copy xs
  by.quotients_in_place(edit column, rounding)
  column[i]
}

fn snap_four_ways<T: Signed>(by: SignedDivisor<T>, xs: [T], i: Size, rounding: Rounding) -> [T; 4] {
  require i < xs.size
  claim never panics
  claim terminates
  claim fails == any x in xs { not by.can_snap(x, rounding) }
  claim if succeeds {
    every multiple in result {
      multiple.number() == true_multiple(xs[i].number(), by.value.number(), rounding)
    }
  }

  var multiples = copy xs, column = copy xs
  by.snap_each_into(xs, edit multiples, rounding)
  by.snap_each_in_place(edit column, rounding)
  [multiples[i], column[i], by.snap_each(xs, rounding)[i], by.snap(xs[i], rounding)]
}

fn main() {
  xs = List<Value>()
  for i, x in xs {
    _ = answer_three_ways(x, xs, i, :floor)
    _ = divide_in_place(SignedDivisor<Value>.new(x), xs, i, :ceiling)
    _ = snap_four_ways(SignedDivisor<Value>.new(x), xs, i, :half_even)
  }
}
