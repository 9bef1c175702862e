// Checks the optimized calls, whose vector instructions the tests don't run. With the
// argument `all`, it also tries every pair of 16-bit values, and every u32 and i32 as a dividend.

import divisor { MultipleOverflowAt, Rounding, Signed, SignedDivisor, Unsigned, UnsignedDivisor }
import parallel
import random
import u128 { U128 }

// A type that an i128 can hold, so that an answer can be checked by multiplying.
trait Narrow: Plain + Equal + Shown {
  wide(self) -> i128
  from_low_bits(n: Int) -> Self
}

u8 is Narrow {
  fn wide(self) -> i128 { self }
  fn from_low_bits(n: Int) -> u8 { u8.wrap(n) }
}

u16 is Narrow {
  fn wide(self) -> i128 { self }
  fn from_low_bits(n: Int) -> u16 { u16.wrap(n) }
}

u32 is Narrow {
  fn wide(self) -> i128 { self }
  fn from_low_bits(n: Int) -> u32 { u32.wrap(n) }
}

u64 is Narrow {
  fn wide(self) -> i128 { self }
  fn from_low_bits(n: Int) -> u64 { u64.wrap(n) }
}

i8 is Narrow {
  fn wide(self) -> i128 { self }
  fn from_low_bits(n: Int) -> i8 { i8.wrap(n) }
}

i16 is Narrow {
  fn wide(self) -> i128 { self }
  fn from_low_bits(n: Int) -> i16 { i16.wrap(n) }
}

i32 is Narrow {
  fn wide(self) -> i128 { self }
  fn from_low_bits(n: Int) -> i32 { i32.wrap(n) }
}

Int is Narrow {
  fn wide(self) -> i128 { self }
  fn from_low_bits(n: Int) -> Int { n }
}

// Only true division leaves a remainder that adds up, is smaller than the divisor, and has the sign
// or the size that the rounding calls for.
inline fn check(x: i128, by: i128, rounding: Rounding, quotient: i128, rest: i128, divides: Bool) {
  past_half = 2 * rest.abs() - by.abs()
  suits_rounding = match rounding {
    :floor => (rest < 0) == (by < 0)
    :ceiling => (rest < 0) == (by > 0)
    :toward_zero => (rest < 0) == (x < 0)
    :half_even => past_half < 0 or (past_half == 0 and quotient % 2 == 0)
    :half_up => past_half < 0 or (past_half == 0 and (rest < 0) == (x > 0))
  }

  is_right = quotient * by + rest == x
    and rest.abs() < by.abs()
    and divides == (rest == 0)
    and (rest == 0 or suits_rounding)
  if not is_right {
    panic("{x} / {by}, {rounding}, gave {quotient}, {rest} and {divides}")
  }
}

// Compares the snaps of a divisor with the right multiples, which are none where they don't fit.
fn check_snaps<T: Plain + Equal + Shown>(
  title: Str,
  xs: [T],
  multiples: [T?],
  snap: fn(T) -> T?,
  snap_each: fn([T]) -> List<T> fails MultipleOverflowAt,
  snap_each_into: fn([T], edit [T]) fails MultipleOverflowAt,
  snap_each_in_place: fn(edit [T]) fails MultipleOverflowAt,
) {
  if xs.map(snap) != multiples { panic("snapping single values to {title} went wrong") }

  var fitting = List<T>(), out = copy xs
  for i, x in xs {
    if multiples[i] is not none { fitting.push(x) }
  }

  first = multiples.find_where(multiple => multiple is none)
  if first is not none {
    is_refused = overflow_in(() => { _ = snap_each(xs) }) == first
      and overflow_in(() => snap_each_into(xs, edit out)) == first
      and overflow_in(() => snap_each_in_place(edit out)) == first
      and out == xs
    if not is_refused { panic("an overflow in snapping to {title} went wrong") }
  }

  out.truncate(fitting.size)
  snap_each_into(fitting, edit out)
  if out != multiples.filter_map(multiple => multiple) or snap_each(fitting) != out {
    panic("snapping a slice to {title} went wrong")
  }

  if not is_replaced(fitting, out, snap_each_in_place) {
    panic("snapping in place to {title} went wrong")
  }
}

// Whether `replace` turns the values into their answers, and leaves their neighbors in a list
// alone.
fn is_replaced<T: Plain + Equal, E>(
  values: [T],
  answers: [T],
  replace: fn(edit [T]) fails E,
) -> Bool fails E {
  ends = values.first_items(3)
  var list = ends + values + ends
  replace(edit list[ends.size..ends.size + values.size])
  list == ends + answers + ends
}

fn overflow_in(call: fn() fails MultipleOverflowAt) -> Int? {
  call() catch e { return e.index }
  none
}

fn check_unsigned_snaps<T: Unsigned>(
  by: UnsignedDivisor<T>,
  xs: [T],
  rounding: Rounding,
  multiples: [T?],
) {
  check_snaps(
    "{by.value}, {rounding},",
    xs,
    multiples,
    x => some(by.snap(x, rounding)) catch _ { none },
    values => by.snap_each(values, rounding),
    (values, edit out) => by.snap_each_into(values, edit out, rounding),
    (edit values) => by.snap_each_in_place(edit values, rounding),
  )
}

fn check_signed_snaps<T: Signed>(
  by: SignedDivisor<T>,
  xs: [T],
  rounding: Rounding,
  multiples: [T?],
) {
  check_snaps(
    "{by.value}, {rounding},",
    xs,
    multiples,
    x => some(by.snap(x, rounding)) catch _ { none },
    values => by.snap_each(values, rounding),
    (values, edit out) => by.snap_each_into(values, edit out, rounding),
    (edit values) => by.snap_each_in_place(edit values, rounding),
  )
}

inline fn narrowed<T: Narrow>(n: i128) -> T? {
  low_bits = T.from_low_bits(Int.wrap(n))
  if low_bits.wide() == n { low_bits } else { none }
}

// A divisor's sign makes no difference to a snap, but swaps a quotient's floor and ceiling.
table for_negative_divisor(rounding: Rounding) -> Rounding {
  :floor   => :ceiling
  :ceiling => :floor
  else     => rounding
}

fn check_unsigned<T: Unsigned + Narrow>(value: T, xs: [T]) {
  if value.wide() == 0 { return }
  by = UnsignedDivisor<T>.new(value)
  (floors, remainders) = (by.quotients(xs), by.remainders(xs))
  (ceilings, shortfalls) = (by.quotients(xs, :ceiling), by.shortfalls(xs))
  flags = by.divisibility(xs)
  for i, x in xs {
    check(x.wide(), value.wide(), :floor, floors[i].wide(), remainders[i].wide(), flags[i])
    check(x.wide(), value.wide(), :ceiling, ceilings[i].wide(), -shortfalls[i].wide(), flags[i])
  }

  is_the_same_singly = xs.map(x => by.quotient(x)) == floors
    and xs.map(x => by.quotient(x, :ceiling)) == ceilings
    and xs.map(x => by.remainder(x)) == remainders
    and xs.map(x => by.shortfall(x)) == shortfalls
    and xs.map(x => by.divides(x)) == flags
  if not is_the_same_singly { panic("single values by {value} went wrong") }

  for rounding in Rounding.all {
    quotients = by.quotients(xs, rounding)
    for i, x in xs {
      rest = x.wide() - quotients[i].wide() * value.wide()
      check(x.wide(), value.wide(), rounding, quotients[i].wide(), rest, flags[i])
    }

    if xs.map(x => by.quotient(x, rounding)) != quotients {
      panic("single values by {value}, {rounding}, went wrong")
    }

    if not is_replaced(xs, quotients, (edit part) => by.quotients_in_place(edit part, rounding)) {
      panic("dividing in place by {value}, {rounding}, went wrong")
    }

    multiples = quotients.map(quotient => narrowed<T>(quotient.wide() * value.wide()))
    check_unsigned_snaps(by, xs, rounding, multiples)
  }
}

fn check_signed<T: Signed + Narrow>(value: T, values: [T]) {
  if value.wide() == 0 { return }
  by = SignedDivisor<T>.new(value)

  // The least value is the negative one that's its own negation, and -1 is refused for it.
  xs = if value.wide() != -1 {
    copy values
  } else {
    values.filter(x => x.wide() >= 0 or T.from_low_bits(Int.wrap(-x.wide())) != x)
  }

  flags = by.divisibility(xs)
  for rounding in Rounding.all {
    (quotients, remainders) = (by.quotients(xs, rounding), by.remainders(xs, rounding))
    for i, x in xs {
      check(x.wide(), value.wide(), rounding, quotients[i].wide(), remainders[i].wide(), flags[i])
    }

    is_the_same_singly = xs.map(x => by.quotient(x, rounding)) == quotients
      and xs.map(x => by.remainder(x, rounding)) == remainders
      and xs.map(x => by.divides(x)) == flags
    if not is_the_same_singly { panic("single values by {value}, {rounding}, went wrong") }

    if not is_replaced(xs, quotients, (edit part) => by.quotients_in_place(edit part, rounding)) {
      panic("dividing in place by {value}, {rounding}, went wrong")
    }

    multiples = quotients.map(quotient => narrowed<T>(quotient.wide() * value.wide()))
    way = if value.wide() < 0 { for_negative_divisor(rounding) } else { rounding }
    check_signed_snaps(by, xs, way, multiples)
  }
}

// A number of any length and sign, which is often beside a power of two.
fn random_number(edit rng: random.Rng) -> Int {
  count = rng.below(64)
  if rng.below(4) == 0 { return (1 <<% count) +% rng.below(3) -% 1 }
  ((rng.below(1 << 32) <<% 32) | rng.below(1 << 32)) >> count
}

// Slices of each length and alignment, so that every loop's vector body and its tail both run.
fn try_random_slices<T: Narrow, E>(check_slice: fn(T, [T]) fails E) fails E {
  var rng = random.new(1)
  for round in 0..10_000 {
    value = random_number(edit rng)
    xs = List.filled_by(round % 601, _ => {
      n = random_number(edit rng)
      center = n *% value +% rng.below(2) * (value / 2)  // A multiple, or a tie.
      T.from_low_bits(if rng.below(3) == 0 { n } else { center +% rng.below(3) -% 1 })
    })

    check_slice(T.from_low_bits(value), xs[min(round % 7, xs.size)..])
  }

  // This one is shared among the cores, and its last piece is short.
  long = List.filled_by(1_100_003, _ => T.from_low_bits(random_number(edit rng)))
  for value in [-1, 7, 16] { check_slice(T.from_low_bits(value), long) }
}

// An i128 can't hold these products, so the answers are compared with the language's own division.
fn try_128_bits() {
  var rng = random.new(2)
  for round in 0..2_000 {
    value = random_wide(edit rng)
    xs = List.filled_by(if round % 500 == 0 { 100_003 } else { round % 101 }, i => {
      n = random_wide(edit rng)
      if i % 2 == 0 { n } else { n *% value }
    })

    if value == 0 { continue }
    check_u128(u128.wrap(value), xs.map(x => u128.wrap(x)))
    check_i128(value, xs)
  }
}

// A 128-bit row starts from a rough product, which loses most on the largest values, and whose loss
// shows first beside a multiple. How it's made up for depends on the divisor's length.
fn try_128_bit_multiples() {
  var rng = random.new(3)
  for shift in 0..128 {
    power = u128.wrap(1).shl(shift)
    for round in 0..=100 {
      below_power = match round {
        0 => u128.wrap(1)
        1 => u128.wrap(-1)
        2 => u128.zero
        else => random_bits(edit rng)
      }

      value = power.bit_or(below_power.bit_and(power.wrapping_sub(u128.wrap(1))))
      check_u128(value, List.filled_by(300, _ => beside_multiple(edit rng, value, 128)))

      signed = List.filled_by(300, i => {
        n = beside_multiple(edit rng, value, 127).wrap_to_i128()
        if i % 2 == 0 { n } else { 0 -% n }
      })

      check_i128(value.wrap_to_i128(), signed)
      if shift > 0 { check_i128(0 -% value.wrap_to_i128(), signed) }
    }
  }
}

fn random_bits(edit rng: random.Rng) -> U128 {
  var bits: i128 = 0
  for _ in 0..4 { bits = (bits <<% 32) | rng.below(1 << 32) }
  u128.wrap(bits)
}

// A number that's within 1 of a multiple of `value` or of a tie, and has up to `width` bits.
fn beside_multiple(edit rng: random.Rng, value: U128, width: Size) -> U128 {
  n = random_bits(edit rng).shr(128 - width)
  (_, rest) = n.divmod(value) else panic("a zero divisor")
  offset = if rng.below(3) == 0 { value.shr(1) } else { u128.zero }
  n.wrapping_sub(rest).wrapping_add(offset).wrapping_add(u128.wrap(rng.below(3) - 1))
}

fn random_wide(edit rng: random.Rng) -> i128 {
  (i128(random_number(edit rng)) <<% rng.below(128)) +% random_number(edit rng)
}

fn check_u128(value: U128, xs: [U128]) {
  by = UnsignedDivisor<U128>.new(value)
  pairs = xs.map(x => x.divmod(value) else panic("a zero divisor"))
  rounded_up = pairs.map(((quotient, rest)) => {
    if rest == u128.zero { return (quotient, rest) }
    (quotient.wrapping_add(u128.wrap(1)), value.wrapping_sub(rest))
  })

  is_right = by.quotients(xs) == pairs.map(pair => pair.0)
    and by.remainders(xs) == pairs.map(pair => pair.1)
    and by.quotients(xs, :ceiling) == rounded_up.map(pair => pair.0)
    and by.shortfalls(xs) == rounded_up.map(pair => pair.1)
    and by.divisibility(xs) == pairs.map(pair => pair.1 == u128.zero)
    and xs.map(x => (by.quotient(x), by.remainder(x))) == pairs
    and xs.map(x => (by.quotient(x, :ceiling), by.shortfall(x))) == rounded_up
  if not is_right { panic("dividing {xs} by {value} went wrong") }

  for rounding in Rounding.all {
    quotients = pairs.map(((floor, rest)) => round_u128(floor, rest, value, rounding))
    if by.quotients(xs, rounding) != quotients
        or xs.map(x => by.quotient(x, rounding)) != quotients
        or not is_replaced(
          xs,
          quotients,
          (edit part) => by.quotients_in_place(edit part, rounding),
        ) {
      panic("dividing {xs} by {value}, {rounding}, went wrong")
    }

    check_unsigned_snaps(by, xs, rounding, quotients.map(quotient => quotient.checked_mul(value)))
  }
}

fn round_u128(floor: U128, rest: U128, by: U128, rounding: Rounding) -> U128 {
  to_next = by.wrapping_sub(rest)
  goes_up = match rounding {
    :floor | :toward_zero => false
    :ceiling => rest != u128.zero
    :half_even => rest > to_next or (rest == to_next and floor.low % 2 == 1)
    :half_up => rest >= to_next
  }

  floor.wrapping_add(U128 { low: u64(goes_up) })
}

fn check_i128(value: i128, values: [i128]) {
  xs = values.filter(x => value != -1 or x != i128.min_value())
  by = SignedDivisor<i128>.new(value)
  for (rounding, round) in [
    (Rounding.floor, Round.floor),
    (:ceiling, :ceiling),
    (:toward_zero, :down),
    (:half_even, :half_even),
    (:half_up, :half_up),
  ] {
    quotients = xs.map(x => x.div_round(value, round) else panic("an overflow"))
    remainders = List.filled_by(xs.size, i => xs[i] -% quotients[i] *% value)
    is_right = by.quotients(xs, rounding) == quotients
      and by.remainders(xs, rounding) == remainders
      and by.divisibility(xs) == remainders.map(rest => rest == 0)
      and xs.map(x => by.quotient(x, rounding)) == quotients
      and xs.map(x => by.remainder(x, rounding)) == remainders
      and is_replaced(xs, quotients, (edit part) => by.quotients_in_place(edit part, rounding))
    if not is_right { panic("dividing {xs} by {value}, {rounding}, went wrong") }

    way = if value < 0 { for_negative_divisor(rounding) } else { rounding }
    check_signed_snaps(by, xs, way, quotients.map(quotient => quotient.checked_mul(value)))
  }
}

fn try_every_pair<T: Narrow, E>(width: Size, check_slice: pure fn(T, [T]) fails E) fails E {
  xs = List.filled_by(1 << width, n => T.from_low_bits(n))
  parallel.each_index(xs.size, i => check_slice(xs[i], xs))
}

fn try_every_32_bit_dividend() {
  parallel.each_index(1 << 20, block => {
    start = block << 12
    check_unsigned(u32(7), List.filled_by(1 << 12, i => u32(start + i)))
    check_signed(i32(-7), List.filled_by(1 << 12, i => i32.wrap(start + i)))
  })
}

fn main() {
  try_random_slices<u8>((value, xs) => check_unsigned(value, xs))
  try_random_slices<u16>((value, xs) => check_unsigned(value, xs))
  try_random_slices<u32>((value, xs) => check_unsigned(value, xs))
  try_random_slices<u64>((value, xs) => check_unsigned(value, xs))
  try_random_slices<i8>((value, xs) => check_signed(value, xs))
  try_random_slices<i16>((value, xs) => check_signed(value, xs))
  try_random_slices<i32>((value, xs) => check_signed(value, xs))
  try_random_slices<Int>((value, xs) => check_signed(value, xs))
  try_128_bits()
  try_128_bit_multiples()
  try_every_pair<u8>(8, (value, xs) => check_unsigned(value, xs))
  try_every_pair<i8>(8, (value, xs) => check_signed(value, xs))
  if Env.args() is ["all"] {
    try_every_pair<u16>(16, (value, xs) => check_unsigned(value, xs))
    try_every_pair<i16>(16, (value, xs) => check_signed(value, xs))
    try_every_32_bit_dividend()
  }

  Console.print("every answer was right")
}
