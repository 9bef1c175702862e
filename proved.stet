// Laws that the package's own claims don't state.
//
// A generic function is proved for the types that something calls it with, so this file calls every
// function with every type. It isn't a `pub module`, and the package's users can't import it.

import u128 { U128 }
import ./divisor {
  Rounding, Signed, SignedDivisor, Unsigned, UnsignedDivisor, true_multiple, true_quotient,
  true_remainder,
}

// Every answer is claimed to equal `true_quotient` or `true_remainder`, so a slip in those would go
// unseen. This says what a caller counts on, without using `/` or `%`: nothing is lost, less than
// one divisor is left over, and the quotient errs only on the side that was asked for.
pub proof fn true_division_is_sound(x: Int, by: Int, rounding: Rounding) {
  require by != 0

  spec quotient = true_quotient(x, by, rounding)
  spec rest = true_remainder(x, by, rounding)
  spec is_tie = 2 * max(rest, -rest) == max(by, -by)
  claim quotient * by + rest == x
  claim max(rest, -rest) < max(by, -by)
  claim rest == 0 or match rounding {
    :floor => (rest > 0) == (by > 0)
    :ceiling => (rest > 0) != (by > 0)
    :toward_zero => x != 0 and (rest > 0) == (x > 0)
    :half_even => 2 * max(rest, -rest) < max(by, -by) or (is_tie and quotient % 2 == 0)
    :half_up => 2 * max(rest, -rest) < max(by, -by) or (is_tie and x != 0 and (rest > 0) != (x > 0))
  }
}

// No whole number is closer to x / by than a nearest quotient, and one that's as close has lost the
// tie fairly. Both distances are multiplied by the divisor, to keep them whole.
pub proof fn no_quotient_is_closer(x: Int, by: Int, rounding: Rounding, other: Int) {
  require by != 0, rounding is :half_even | :half_up

  spec quotient = true_quotient(x, by, rounding)
  claim distance(quotient * by, x) <= distance(other * by, x)
  claim if other != quotient and distance(quotient * by, x) == distance(other * by, x) {
    if rounding is :half_even {
      quotient % 2 == 0
    } else {
      distance(quotient, 0) > distance(other, 0)
    }
  }
}

// The same for `true_multiple`. It's a multiple that's less than one step from x, and no other
// multiple, `count * step`, suits the rounding better.
pub proof fn true_multiple_is_sound(x: Int, step: Int, rounding: Rounding, count: Int) {
  require step != 0

  spec multiple = true_multiple(x, step, rounding)
  spec other = count * step
  claim multiple % step == 0 and distance(multiple, x) < distance(step, 0)
  claim multiple == true_multiple(x, -step, rounding)
  claim if other == x { multiple == x }
  claim match rounding {
    :floor => multiple <= x and not (multiple < other <= x)
    :ceiling => x <= multiple and not (x <= other < multiple)
    :toward_zero => distance(multiple, 0) <= distance(x, 0)
      and (distance(other, 0) > distance(x, 0) or distance(multiple, x) <= distance(other, x))
    :half_even | :half_up => distance(multiple, x) <= distance(other, x)
  }

  claim if other != multiple and distance(other, x) == distance(multiple, x) {
    match rounding {
      :half_even => multiple / step % 2 == 0
      :half_up => distance(multiple, 0) > distance(other, 0)
      else => true
    }
  }

  size = distance(step, 0)
  steps = true_quotient(x, size, rounding)
  prove multiple / step == if step < 0 { -steps } else { steps }
  if rounding is :half_even | :half_up {
    no_quotient_is_closer(x, size, rounding, if step < 0 { -count } else { count })
  }
}

inline spec fn distance(a: Int, b: Int) -> Int { max(a - b, b - a) }

// In place, each value of the part that's given becomes what the call for one value returns. The
// rest of the list is left alone, and so is all of it if the call is refused.
fn divide_unsigned_part<T: Unsigned>(
  by: UnsignedDivisor<T>,
  edit list: [T],
  start: Size,
  end: Size,
  rounding: Rounding,
) {
  require start <= end <= list.size
  claim every i, x in old list {
    list[i] == if start <= i < end { by.quotient(x, rounding) } else { x }
  }

  by.quotients_in_place(edit list[start..end], rounding)
}

fn snap_unsigned_part<T: Unsigned>(
  by: UnsignedDivisor<T>,
  edit list: [T],
  start: Size,
  end: Size,
  rounding: Rounding,
) {
  require start <= end <= list.size
  claim every i, x in old list {
    list[i] == if succeeds and start <= i < end { by.snap(x, rounding) } else { x }
  }

  by.snap_each_in_place(edit list[start..end], rounding)
}

fn divide_signed_part<T: Signed>(
  by: SignedDivisor<T>,
  edit list: [T],
  start: Size,
  end: Size,
  rounding: Rounding,
) {
  require start <= end <= list.size
  claim every i, x in old list {
    list[i] == if succeeds and start <= i < end { by.quotient(x, rounding) } else { x }
  }

  by.quotients_in_place(edit list[start..end], rounding)
}

fn snap_signed_part<T: Signed>(
  by: SignedDivisor<T>,
  edit list: [T],
  start: Size,
  end: Size,
  rounding: Rounding,
) {
  require start <= end <= list.size
  claim every i, x in old list {
    list[i] == if succeeds and start <= i < end { by.snap(x, rounding) } else { x }
  }

  by.snap_each_in_place(edit list[start..end], rounding)
}

// The calls that write to a slice. The functions below make just one of them, on any slice, since
// a second would only be proved for what the first had left there.
type Writer =
  | quotients_into
  | remainders_into
  | shortfalls_into
  | divisibility_into
  | snap_each_into
  | quotients_in_place
  | snap_each_in_place

// Makes every call that doesn't return a list. A parallel loop counts as allocating, so this also
// keeps them on the caller's thread.
fn use_unsigned_without_a_heap<T: Unsigned>(
  value: T,
  xs: [T],
  rounding: Rounding,
  writer: Writer,
  edit out: [T],
  edit flags: [Bool],
) {
  require out.size == xs.size, flags.size == xs.size
  claim never panics
  claim terminates
  claim never allocates

  by = UnsignedDivisor<T>.new(value)
  for x in xs {
    _ = (by.quotient(x, rounding), by.remainder(x), by.shortfall(x), by.divides(x))
    _ = by.snap(x, rounding) catch _ { x }
  }

  match writer {
    :quotients_into => by.quotients_into(xs, edit out, rounding)
    :remainders_into => by.remainders_into(xs, edit out)
    :shortfalls_into => by.shortfalls_into(xs, edit out)
    :divisibility_into => by.divisibility_into(xs, edit flags)
    :snap_each_into => by.snap_each_into(xs, edit out, rounding)
    :quotients_in_place => divide_unsigned_part(by, edit out, 0, out.size, rounding)
    :snap_each_in_place => snap_unsigned_part(by, edit out, 0, out.size, rounding)
  }
}

fn use_unsigned<T: Unsigned>(value: T, xs: [T], rounding: Rounding) {
  claim never panics
  claim terminates

  var out = copy xs, flags = List.filled(xs.size, false)
  for writer in Writer.all {
    use_unsigned_without_a_heap(value, xs, rounding, writer, edit out, edit flags) catch _ {}
  }

  by = UnsignedDivisor<T>.new(value)
  _ = (by.quotients(xs, rounding), by.remainders(xs), by.shortfalls(xs), by.divisibility(xs))
  _ = by.snap_each(xs, rounding)
}

pub fn use_u8(value: u8, xs: [u8], rounding: Rounding) { use_unsigned(value, xs, rounding) }
pub fn use_u16(value: u16, xs: [u16], rounding: Rounding) { use_unsigned(value, xs, rounding) }
pub fn use_u32(value: u32, xs: [u32], rounding: Rounding) { use_unsigned(value, xs, rounding) }
pub fn use_u64(value: u64, xs: [u64], rounding: Rounding) { use_unsigned(value, xs, rounding) }
pub fn use_u128(value: U128, xs: [U128], rounding: Rounding) { use_unsigned(value, xs, rounding) }

fn use_signed_without_a_heap<T: Signed>(
  value: T,
  xs: [T],
  rounding: Rounding,
  writer: Writer,
  edit out: [T],
  edit flags: [Bool],
) {
  require out.size == xs.size, flags.size == xs.size
  claim never panics
  claim terminates
  claim never allocates

  by = SignedDivisor<T>.new(value)
  for x in xs {
    _ = (by.remainder(x, rounding), by.divides(x))
    _ = by.quotient(x, rounding) catch _ { x }
    _ = by.snap(x, rounding) catch _ { x }
  }

  match writer {
    :quotients_into => by.quotients_into(xs, edit out, rounding)
    :remainders_into => by.remainders_into(xs, edit out, rounding)
    :shortfalls_into => {}  // A signed divisor has none.
    :divisibility_into => by.divisibility_into(xs, edit flags)
    :snap_each_into => by.snap_each_into(xs, edit out, rounding)
    :quotients_in_place => divide_signed_part(by, edit out, 0, out.size, rounding)
    :snap_each_in_place => snap_signed_part(by, edit out, 0, out.size, rounding)
  }
}

fn use_signed<T: Signed>(value: T, xs: [T], rounding: Rounding) {
  claim never panics
  claim terminates

  var out = copy xs, flags = List.filled(xs.size, false)
  for writer in Writer.all {
    use_signed_without_a_heap(value, xs, rounding, writer, edit out, edit flags) catch _ {}
  }

  by = SignedDivisor<T>.new(value)
  _ = (by.remainders(xs, rounding), by.divisibility(xs))
  _ = by.snap_each(xs, rounding) catch _ { [] }
  _ = by.quotients(xs, rounding)
}

pub fn use_i8(value: i8, xs: [i8], rounding: Rounding) { use_signed(value, xs, rounding) }
pub fn use_i16(value: i16, xs: [i16], rounding: Rounding) { use_signed(value, xs, rounding) }
pub fn use_i32(value: i32, xs: [i32], rounding: Rounding) { use_signed(value, xs, rounding) }
pub fn use_int(value: Int, xs: [Int], rounding: Rounding) { use_signed(value, xs, rounding) }
pub fn use_i128(value: i128, xs: [i128], rounding: Rounding) { use_signed(value, xs, rounding) }
