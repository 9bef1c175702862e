// Makes a call in each way that it can be made: for one value at a time, for a new list, into a
// buffer and in place. Every way has to give what the test expects.

import big { Integer }
import divisor {
  MultipleOverflow, MultipleOverflowAt, Overflow, OverflowAt, Rounding, Signed, SignedDivisor,
  Unsigned, UnsignedDivisor,
}
import ./plain { Sample, plain_snap }

pub fn expect_quotients<T: Sample>(by: any Divisor<T>, xs: [T], rounding: Rounding, answers: [T]) {
  var out = buffer_for(xs)
  by.quotients_into(xs, edit out, rounding)
  expect out == answers and by.quotients(xs, rounding) == answers
  expect xs.map(x => by.quotient(x, rounding)) == answers
  expect replaced(xs, (edit part) => by.quotients_in_place(edit part, rounding)) == answers
}

pub fn expect_remainders<T: Signed + Sample>(
  by: SignedDivisor<T>,
  xs: [T],
  rounding: Rounding,
  answers: [T],
) {
  var out = buffer_for(xs)
  by.remainders_into(xs, edit out, rounding)
  expect out == answers and by.remainders(xs, rounding) == answers
  expect xs.map(x => by.remainder(x, rounding)) == answers
}

pub fn expect_multiples<T: Sample>(by: any Divisor<T>, xs: [T], rounding: Rounding, answers: [T]) {
  var out = buffer_for(xs)
  by.snap_each_into(xs, edit out, rounding)
  expect out == answers and by.snap_each(xs, rounding) == answers
  expect xs.map(x => by.snap(x, rounding)) == answers
  expect replaced(xs, (edit part) => by.snap_each_in_place(edit part, rounding)) == answers
}

// These two expect the first overflow to be at `first`, and nothing to be written.
pub fn expect_overflow<T: Sample>(by: any Divisor<T>, xs: [T], rounding: Rounding, first: Size) {
  var out = buffer_for(xs), column = copy xs
  expect by.quotient(xs[first], rounding) fails Overflow {}
  expect by.quotients(xs, rounding) fails OverflowAt { index: first }
  expect by.quotients_into(xs, edit out, rounding) fails OverflowAt { index: first }
  expect by.quotients_in_place(edit column, rounding) fails OverflowAt { index: first }
  expect out == buffer_for(xs) and column == xs
}

pub fn expect_snap_overflow<T: Sample>(
  by: any Divisor<T>,
  xs: [T],
  rounding: Rounding,
  first: Size,
) {
  var out = buffer_for(xs), column = copy xs
  expect by.snap(xs[first], rounding) fails MultipleOverflow {}
  expect by.snap_each(xs, rounding) fails MultipleOverflowAt { index: first }
  expect by.snap_each_into(xs, edit out, rounding) fails MultipleOverflowAt { index: first }
  expect by.snap_each_in_place(edit column, rounding) fails MultipleOverflowAt { index: first }
  expect out == buffer_for(xs) and column == xs
}

// Compares the snaps with the plain version's, whether or not their multiples fit.
pub fn compare_snaps<T: Sample>(by: any Divisor<T>, xs: [T], rounding: Rounding) {
  multiples = xs.map(x => plain_snap(x, by.step(), rounding))
  var fitting = List<T>()
  for i, x in xs {
    match multiples[i] {
      some(_) => fitting.push(x)
      none => expect by.snap(x, rounding) fails MultipleOverflow {}
    }
  }

  expect_multiples(by, fitting, rounding, multiples.filter_map(multiple => multiple))
  if multiples.find_where(multiple => multiple is none) is some(first) {
    expect_snap_overflow(by, xs, rounding, first)
  }
}

// This is seldom an answer, and nearly any divisor would change it by dividing or snapping it.
fn filler<T: Sample>() -> T {
  T.from_exact(Integer.from_int(101)) else panic("every type holds it")
}

fn buffer_for<T: Sample>(xs: [T]) -> List<T> { List.filled(xs.size, filler<T>()) }

// Returns what `replace` makes of the values, as the middle of a list whose ends mustn't change.
fn replaced<T: Sample, E>(values: [T], replace: fn(edit [T]) fails E) -> List<T> fails E {
  neighbor = filler<T>()
  var list = [neighbor].list() + values + [neighbor]
  replace(edit list[1..values.size + 1])
  expect list[0] == neighbor and list[values.size + 1] == neighbor
  copy list[1..values.size + 1]
}

// The calls that both kinds of divisor have, so that each helper above is written once.
pub trait Divisor<T>: Plain {
  step(self) -> T
  quotient(self, x: T, rounding: Rounding) -> T fails Overflow
  quotients(self, xs: [T], rounding: Rounding) -> List<T> fails OverflowAt
  quotients_into(self, xs: [T], edit out: [T], rounding: Rounding) fails OverflowAt
  quotients_in_place(self, edit xs: [T], rounding: Rounding) fails OverflowAt
  snap(self, x: T, rounding: Rounding) -> T fails MultipleOverflow
  snap_each(self, xs: [T], rounding: Rounding) -> List<T> fails MultipleOverflowAt
  snap_each_into(self, xs: [T], edit out: [T], rounding: Rounding) fails MultipleOverflowAt
  snap_each_in_place(self, edit xs: [T], rounding: Rounding) fails MultipleOverflowAt
}

pub UnsignedDivisor<T: Unsigned> is Divisor<T> {
  fn step(self) -> T { @value }
  fn quotient(self, x: T, rounding: Rounding) -> T { @quotient(x, rounding) }
  fn quotients(self, xs: [T], rounding: Rounding) -> List<T> { @quotients(xs, rounding) }

  fn quotients_into(self, xs: [T], edit out: [T], rounding: Rounding) {
    @quotients_into(xs, edit out, rounding)
  }

  fn quotients_in_place(self, edit xs: [T], rounding: Rounding) {
    @quotients_in_place(edit xs, rounding)
  }

  fn snap(self, x: T, rounding: Rounding) -> T { @snap(x, rounding) }
  fn snap_each(self, xs: [T], rounding: Rounding) -> List<T> { @snap_each(xs, rounding) }

  fn snap_each_into(self, xs: [T], edit out: [T], rounding: Rounding) {
    @snap_each_into(xs, edit out, rounding)
  }

  fn snap_each_in_place(self, edit xs: [T], rounding: Rounding) {
    @snap_each_in_place(edit xs, rounding)
  }
}

pub SignedDivisor<T: Signed> is Divisor<T> {
  fn step(self) -> T { @value }
  fn quotient(self, x: T, rounding: Rounding) -> T { @quotient(x, rounding) }
  fn quotients(self, xs: [T], rounding: Rounding) -> List<T> { @quotients(xs, rounding) }

  fn quotients_into(self, xs: [T], edit out: [T], rounding: Rounding) {
    @quotients_into(xs, edit out, rounding)
  }

  fn quotients_in_place(self, edit xs: [T], rounding: Rounding) {
    @quotients_in_place(edit xs, rounding)
  }

  fn snap(self, x: T, rounding: Rounding) -> T { @snap(x, rounding) }
  fn snap_each(self, xs: [T], rounding: Rounding) -> List<T> { @snap_each(xs, rounding) }

  fn snap_each_into(self, xs: [T], edit out: [T], rounding: Rounding) {
    @snap_each_into(xs, edit out, rounding)
  }

  fn snap_each_in_place(self, edit xs: [T], rounding: Rounding) {
    @snap_each_in_place(edit xs, rounding)
  }
}
