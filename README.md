# divisor
Divides many values by one number that's only known at run time. It studies the divisor once, and
after that each quotient, remainder and divisibility test takes only multiplications and shifts. So
does snapping a value to a multiple of that number.

Add it with `stet add DIR you/divisor`, where DIR is this folder.

```stet
import you/divisor { SignedDivisor, UnsignedDivisor }

fn main() {
  page = UnsignedDivisor<u32>.new(100)  // This fails with ZeroDivisor for 0.
  Console.print("{page.quotients([0, 250, 300], :ceiling)}")  // [0, 3, 3]
  Console.print("{page.divisibility([0, 250, 300])}")  // [true, false, true]

  week = SignedDivisor<Int>.new(7)
  Console.print("{week.quotient(-1, :floor)} {week.remainder(-1, :floor)}")  // -1 6

  // In a hot loop, reuse one buffer. It must be as long as the input.
  var weeks = [0; 3]
  week.quotients_into([-8, 6, 700], edit weeks)
  Console.print("{weeks}")  // [-1, 0, 100]

  minute = SignedDivisor<Int>.new(60)
  Console.print("{minute.quotients([-100, 90, 150], :half_even)}")  // [-2, 2, 2]

  // Snapping gives the multiple itself. Here, that's where each second's minute starts.
  Console.print("{minute.snap_each([-61, 0, 59, 150], :floor)}")  // [-120, 0, 0, 120]
  Console.print("{page.snap(250, :ceiling)}")  // 300
  _ = page.snap(4_294_967_201, :ceiling) catch e {
    Console.print("{e}")  // the multiple doesn't fit in its type
  }

  // If the old values aren't wanted, replace them in place, in a whole list or a part of one.
  var times: List<Int> = [-61, 59, 90, 150]
  minute.snap_each_in_place(edit times[..2], :floor)
  Console.print("{times}")  // [-120, 0, 90, 150]
  minute.quotients_in_place(edit times)
  Console.print("{times}")  // [-2, 0, 1, 2]
}
```

demo/main.stet is a longer example: `stet build demo/main.stet -o tmp/demo && tmp/demo 900`.

## Calls
`UnsignedDivisor<T>` takes u8, u16, u32, u64 and `u128.U128`. `SignedDivisor<T>` takes i8, i16, i32,
Int and i128.

| One value | A slice | The answer |
|-|-|-|
| `quotient(x, rounding)` | `quotients` | x divided by the divisor |
| `remainder(x, rounding)` | `remainders` | `x - quotient * divisor`. An unsigned one takes no rounding, and is that of `%` |
| `shortfall(x)` | `shortfalls` | Unsigned only: how far x is below the next multiple, or 0. Rounding up leaves minus this much |
| `divides(x)` | `divisibility` | Whether x is a multiple of the divisor |
| `snap(x, rounding)` | `snap_each` | x rounded to a multiple of the divisor |

- A rounding is `:floor` (down), `:ceiling` (up) or `:toward_zero`, which is the default, as for `/`.
  `:half_even` and `:half_up` go to the nearest. On a tie, the first takes the even quotient, and
  the second the one that's further from zero. They leave at most half the divisor, either way.
- A snap rounds in the value's own direction, whatever the divisor's sign, so `:floor` gives the
  greatest multiple that isn't above x. On a tie, `:half_even` takes the multiple that's an even
  number of steps from zero.
- A slice call returns a new list. Add `_into` to its name to fill a buffer of yours. A buffer of
  another length is a bug, and panics.
- `quotients_in_place(edit values, rounding)` and `snap_each_in_place` replace each value with its
  answer, and need no second column. They fail as the other slice calls do, and then every value is
  as it was. Use them instead of passing one list twice to an `_into` call, which copies it first.
- The only quotient that overflows is the least signed value's by -1. `quotient` then fails with
  `Overflow`, and the slice calls with `OverflowAt { index }`, before they write anything. Its
  remainder is 0.
- A multiple can be past either end of the type, signed or unsigned. `snap` then fails with
  `MultipleOverflow`, and the slice calls with `MultipleOverflowAt { index }`, before they write
  anything. Snapping toward zero never fails.
- A program that says `must not panic` can make every call. It only has to show that each buffer is
  as long as its input, and follow the next section if it's generic.

## Generic code
Generic code can ask for `T: Unsigned` or `T: Signed`. But the proofs only hold for those ten types,
so a release fails, with unproved claims in this package, if it has to try them on an unknown one.
To avoid that, call each such function with one of the ten, from code that isn't a test.
- A call from `main` counts, and so does one from any function in the same file, even if that never
  runs. A generic caller needs such a call too.
- A call in a `test`, an `expect` or a .tests file doesn't count. If those are the only ones, move
  the generic function to the .tests file, or add a caller beside it, as `use_u32` is here.
- If it's a library's `pub fn`, also give it a claim, such as `claim terminates`, and put the call
  in the library's proved.stet.
- Under `must not panic`, also mark it `inline` if it calls `new`.

```stet
import you/divisor { Unsigned, UnsignedDivisor }

fn slots<T: Unsigned>(keys: [T], count: T) -> List<T> {
  UnsignedDivisor<T>.new(count).remainders(keys)
}

expect slots<u32>([9], 4) == [1]

// Nothing has to call this. It gives the release a type to prove `slots` for.
pub fn use_u32(keys: [u32], count: u32) { _ = slots(keys, count) }

fn main() { Console.print("released") }
```

## Forms
A divisor's `form` says which of these it chose. T has N bits, and s is the position of the
divisor's highest bit.

| Form | x / d | Chosen when |
|-|-|-|
| `:shift` | `x >> s` | d is a power of two |
| `:multiply` | `x * m >> (N + s)`, where m is 2^(N + s) / d rounded up | `m * d` exceeds 2^(N + s) by at most 2^s, which is too little to change any quotient |
| `:multiply_with_correction` | `(x + 1) * m >> (N + s)`, with m rounded down | otherwise |

A signed divisor never needs the last, since its values are only half as far from zero.

A slice of eight or more 128-bit values treats the last two forms alike. It leaves out the lowest
parts of each product, and corrects the quotient by its remainder, which suits vectors better.
From 32 values, the nearest roundings by a power of two use those vectors too, with no product.

## Speed
Nanoseconds for each quotient by 7, on one core of a shared Xeon with AVX-512, whose times vary by a
quarter or more. A slice of 1,000 values stays in the cache, and one of 10 million doesn't.

| Type | `/` in a loop | 1,000 values | 10 million values |
|-|-:|-:|-:|
| u8, i8 | 0.3 | 0.08, 0.11 | 0.11, 0.11 |
| u16, i16 | 0.3 | 0.06, 0.05 | 0.20, 0.20 |
| u32, i32 | 2.6, 0.9 | 0.16, 0.16 | 0.7, 0.5 |
| u64, Int | 4.4 | 0.6, 0.6 | 1.3, 1.2 |
| U128, i128 | 8.6, 13 | 2.8, 4.2 | 2.7, 4.3 |

These are nanoseconds for each of 4 million values, with a divisor of 60, into a buffer unless it
says otherwise. In brackets is the time to do the same by hand, with the other calls and a `simd`
loop.

| Type | Nearest quotient | Snap toward zero | Checked snap | Checked snap, new list |
|-|-:|-:|-:|-:|
| u8, i8 | 0.08, 0.15 (0.3) | 0.08, 0.09 | 0.12 (0.15) | 0.08 (0.14) |
| u16, i16 | 0.17 (0.7, 0.9) | 0.16 | 0.23 (0.32) | 0.16 (0.28) |
| u32, i32 | 0.4 (1.5) | 0.36 | 0.5 (1.5) | 0.36 (1.4) |
| u64, Int | 1.0, 1.3 (3.5, 4.6) | 0.9, 1.3 | 1.3, 2.0 (2.4, 3.1) | 1.5 (2.7) |
| U128, i128 | 3.2, 4.0 (10, 12) | 3.1, 4.1 | 5.2, 6.0 (7.8, 8.6) | 2.7 (6.3) |

These are nanoseconds for each of 10 million values in place, with a divisor of 60. In brackets is
the time to fill a buffer.

| Type | Quotient | Snap toward zero | Checked snap |
|-|-:|-:|-:|
| u8, i8 | 0.05, 0.08 (0.09) | 0.07, 0.10 (0.09) | 0.13 (0.13) |
| u16, i16 | 0.09 (0.18) | 0.10 (0.18) | 0.18 (0.26) |
| u32, i32 | 0.20 (0.42) | 0.19 (0.43) | 0.36 (0.63) |
| u64, Int | 0.7 (1.2) | 0.7 (1.2) | 1.4 (1.8) |
| U128, i128 | 1.8, 2.4 (2.4, 2.5) | 2.1, 2.8 (2.4, 2.6) | 3.4, 4.6 (3.7, 4.4) |

These are nanoseconds for each of 100,000 values of 128 bits, in `:half_even`, into a buffer.

| Call | U128 by 60 | U128 by 64 | i128 by 60 | i128 by 64 |
|-|-:|-:|-:|-:|
| Snap | 1.9 | 1.6 | 2.7 | 2.3 |
| Quotients | 1.9 | 1.2 | 2.6 | 1.6 |
| Remainders | | | 2.5 | 1.6 |

- A checked snap is one whose rounding could overflow, so it looks through the values before it
  writes. These are `:ceiling` for the unsigned types and `:floor` for the signed. Multiplying back
  by hand with no check at all is a little slower at this size, but up to a sixth quicker on 1,000
  values of 8 or 16 bits.
- A nearest snap by 2 or a greater power of two is always checked. So at 128 bits, a long new list
  takes about as long by one of those as by 60, or up to a quarter longer.
- A call that returns a new list shares its work among the cores once its input takes 1 MiB.
  `STET_CORES=1` stops that, and Stet keeps it on one core in a server's request. Such a call does a
  few divisions to count its pieces and share them out, but none for each value.
- An `_into` call stays on your thread, and doesn't allocate or divide.
- The same goes for an `_in_place` call. Its answers pass through 2 KiB of the stack, or 8 KiB for
  128 bits, so dividing 50 million 64-bit values takes just their own 381 MiB. On a slice that stays
  in the cache, it takes up to a quarter longer than filling a buffer, plus 10 to 70 ns a call.
- Even a slice of two values takes 15 to 25 ns, so use the calls for one value on so few.
- The loops were tuned for AVX-512. With only AVX2, 64-bit and 128-bit slices take about half as
  long again. No other processor has been timed.

To time the calls on your machine: `stet build bench/main.stet -o tmp/bench && tmp/bench`.
bench/steps.stet makes the second table, bench/in_place.stet the third and bench/powers.stet the
fourth. bench/load.stet times a whole program that buckets columns of numbers.

## What's proved
For all ten types, every divisor and every value:
- Each quotient, remainder and shortfall equals that of true division on unbounded integers, in each
  rounding, and a value is called divisible exactly when it's a multiple. That holds for one value,
  and for each position of a slice of any length.
- No whole number is closer to the true quotient than a nearest one, and a tie goes as you asked.
- A snapped value is a multiple that's less than one step from the value, and the one that the
  rounding calls for, whatever the divisor's sign. That also holds for each position of a slice.
- A value that's replaced in place becomes just what the call for one value gives for it, and
  nothing outside the slice changes.
- A form is only chosen if its error is too small to change the quotient of any value of the type.
  A 128-bit slice's rougher first guess is always corrected to the exact quotient.
- An unsigned divisor takes the first form under Forms whose condition holds, and no other
  multiplier would let a shorter form meet its error bound. A signed one shifts if its magnitude is
  a power of two, and otherwise multiplies with no correction.
- `new` fails exactly for zero, and a quotient or a snap exactly when its answer doesn't fit. A
  slice's failure gives the first such position, and leaves the buffer or the slice as it was.
- No call loops forever, or panics unless a buffer has the wrong length or memory runs out. That
  holds for any slice, whether it's accepted or refused, and in place too.
- `new`, the calls for one value and the `_into` and `_in_place` calls don't allocate, and stay on
  your thread.

The proofs are about the source, and trust the compiler and std's own claims. The last two rules in
the list cover just the calls that proved.stet makes, which today are all of those under Calls. If
you add a call, add it to proved.stet, tests/divisions/calls.stet and tests/importers/ too.
test/crashes.sh plants crashes in a copy of the package, to check that the proofs notice them.

That a buffer is as long as the input is checked at run time, on every `_into` call.

## What's only tested
- The optimized machine code. test/sweep.sh and test/sweep-no-avx512.sh check its answers with and
  without AVX-512, and slow/sweep-all.sh on every pair of 16-bit values. The tests also compare
  every type with big integers. None of them runs the copy for processors without AVX2, or a build
  for another machine.
- That no division is done for each value. test/divisions.py follows the optimized x86-64 code of
  every call, for all ten types and in each processor's copy, and allows only the divisions that
  count a long new list's pieces. It doesn't read the runtime's code for memory, threads and
  panics, which may divide as it hands out a piece. The size that's chosen for the pieces is proved
  to be at least 4,096 values, and those that are searched for an overflow have 65,536. The script
  needs Python, and is skipped without x86-64 Linux and objdump.
- That the default rounding is toward zero, and that a buffer of another length panics.
- That the proofs also pass in your project, whose release repeats those that it depends on, for the
  types that it uses. The import scripts in test/ try the 128-bit types, and slow/import-all.sh all
  ten.
- That a program which says `must not panic` is released, since that release proves it for itself.
  The no-panics scripts in test/ make every call with u8 and the 128-bit types, and
  slow/no-panics-all.sh with all ten and from generic functions.
- That no 128-bit slice call which takes a rounding is much slower by a power of two than by 60.
  slow/powers.sh times them, and test/inlined.sh checks that no slice call has grown too large to
  inline its loops.
