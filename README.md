# divisor
This package divides many integers by one number that's only known at run time, such as a page size
or the length of a time window. It studies that divisor once. After that, each quotient, remainder
and divisibility test takes only multiplications and shifts, which on a slice is several times
quicker than `/`. It can also snap a value to a multiple of the divisor. The answers are proved to
be exact, for signed and unsigned integers of 8 to 128 bits.

## A first program
Start a project and add the package to it. Here, the package is in a folder called divisor, beside
the new project.

```sh
stet new minutes tool empty
cd minutes
stet add ../divisor you/divisor
```

Put this in src/main.stet. It finds the minute that each of some seconds falls in.

```stet
import you/divisor { SignedDivisor }

fn main() {
  minute = SignedDivisor<Int>.new(60)  // This fails with ZeroDivisor for 0.
  seconds = [-61, 59, 90, 150]
  Console.print("minutes {minute.quotients(seconds, :floor)}")
  Console.print("seconds {minute.remainders(seconds, :floor)}")
}
```

Then run it.

```sh
stet run
```

It prints this.

```text
minutes [-2, 0, 1, 2]
seconds [59, 59, 30, 30]
```

`stet run` doesn't optimize, so use `stet build` or `stet release` when speed matters.

## Calls
Prepare a divisor once with `new`, and use it for as many values as you like. `UnsignedDivisor<T>`
takes u8, u16, u32, u64 and `u128.U128`. `SignedDivisor<T>` takes i8, i16, i32, Int and i128.

| One value | A slice | The answer |
|-|-|-|
| `quotient(x, rounding)` | `quotients` | x divided by the divisor |
| `remainder(x, rounding)` | `remainders` | `x - quotient * divisor`. An unsigned one takes no rounding, and is that of `%` |
| `shortfall(x)` | `shortfalls` | Unsigned only: how far x is below the next multiple, or 0. Rounding up leaves minus this much |
| `divides(x)` | `divisibility` | Whether x is a multiple of the divisor |
| `snap(x, rounding)` | `snap_each` | x rounded to a multiple of the divisor |

### Roundings
A rounding is `:floor` (down), `:ceiling` (up) or `:toward_zero`, which is the default, as for `/`.
`:half_even` and `:half_up` go to the nearest, so they leave at most half the divisor, either way.
On a tie, the first takes the even quotient, and the second the one that's further from zero.

A snap rounds in the value's own direction, whatever the divisor's sign, so `:floor` gives the
greatest multiple that isn't above x. On a tie, `:half_even` takes the multiple that's an even
number of steps from zero.

### Where a slice's answers go
A slice call returns a new list. Add `_into` to its name to fill a buffer of yours instead. The
buffer has to be as long as the input. One of another length is a bug, and panics.

`quotients_in_place` and `snap_each_in_place` replace each value with its answer, in a whole list or
a part of one. Use them instead of passing one list twice to an `_into` call, which copies it first.

```stet
import you/divisor { UnsignedDivisor }

fn main() {
  page = UnsignedDivisor<u32>.new(100)
  var sizes: List<u32> = [0, 250, 300], counts = List.filled(3, u32(0))
  page.quotients_into(sizes, edit counts, :ceiling)
  Console.print("{counts}")  // [0, 3, 3]

  page.snap_each_in_place(edit sizes, :half_even)
  Console.print("{sizes}")  // [0, 200, 300]

  _ = page.snap(4_294_967_201, :ceiling) catch e {
    Console.print("{e}")  // the multiple doesn't fit in its type
  }
}
```

### Overflow
A call fails if its answer doesn't fit in the type. A slice call gives the position of the first
such value and writes nothing, so your buffer or your slice stays as it was.
- The only quotient that overflows is the least signed value's by -1. `quotient` then fails with
  `Overflow`, and the slice calls with `OverflowAt { index }`. That value's remainder is 0.
- A multiple can be past either end of the type, signed or unsigned. `snap` then fails with
  `MultipleOverflow`, and the slice calls with `MultipleOverflowAt { index }`. Snapping toward zero
  never fails.

A program that says `must not panic` can make every call. It only has to show that each buffer is as
long as its input, and follow the advice under Generic code if it's generic.

## What's proved
These are proved for all ten types, every divisor and every value.
- Each quotient, remainder and shortfall equals that of true division on unbounded integers, in each
  rounding, and a value is called divisible exactly when it's a multiple. That holds for one value,
  and for each position of a slice of any length.
- No whole number is closer to the true quotient than a nearest one, and a tie goes as you asked.
- A snapped value is a multiple that's less than one step from the value, and the one that the
  rounding calls for, whatever the divisor's sign. That also holds for each position of a slice.
- A value that's replaced in place becomes just what the call for one value gives for it, and
  nothing outside the slice changes.
- A form is only chosen if its error is too small to change the quotient of any value of the type.
  A 128-bit slice's rougher first guess is always corrected to the exact quotient.
- An unsigned divisor takes the first form under Forms whose condition holds, and no other
  multiplier would let a shorter form meet its error bound. A signed one shifts if its magnitude is
  a power of two, and otherwise multiplies with no correction.
- `new` fails exactly for zero, and a quotient or a snap exactly when its answer doesn't fit. A
  slice's failure gives the first such position, and leaves the buffer or the slice as it was.
- No call loops forever, or panics unless a buffer has the wrong length or memory runs out. That
  holds for any slice, whether it's accepted or refused, and in place too.
- `new`, the calls for one value and the `_into` and `_in_place` calls don't allocate, and stay on
  your thread.

The proofs are about the source, and trust the compiler and std's own claims. The last two rules are
proved call by call, and today that covers every call above. That a buffer is as long as its input
isn't proved for you, but is checked at run time on every `_into` call.

## What's only tested
- The optimized machine code is tested, with and without AVX-512, and a slower run tries every pair
  of 16-bit values. Other tests compare every type with big integers. No test runs the code for
  processors without AVX2, or a build for another machine.
- A test reads the optimized x86-64 code of every call, to check that no division is done for each
  value. It doesn't read Stet's own code for memory, threads and panics, which may divide as it
  hands a piece of a long list to a core. The size that's chosen for those pieces is proved to be at
  least 4,096 values, and the pieces that are searched for an overflow have 65,536.
- Tests check that the default rounding is toward zero, and that a buffer of another length panics.
- Your own release repeats the proofs that it depends on, for the types that it uses. That they pass
  there is tested from another project, for each of the ten types.
- So is the release of a program that says `must not panic`, since that release proves it for
  itself.
- Speed is only measured. One timed test checks that no 128-bit slice call which takes a rounding is
  much slower by a power of two than by 60.

## Generic code
Generic code can ask for `T: Unsigned` or `T: Signed`. But the proofs only hold for those ten types,
so a release fails, with unproved claims in this package, if it has to try them on an unknown one.
To avoid that, call each such function with one of the ten, from code that isn't a test.
- A call from `main` counts, and so does one from any function in the same file, even if that never
  runs. A generic caller needs such a call too.
- A call in a `test`, an `expect` or a .tests file doesn't count. If those are the only ones, move
  the generic function to the .tests file, or add a caller beside it, as `use_u32` is here.
- If it's a library's `pub fn`, also give it a claim, such as `claim terminates`, and put the call
  in the library's proved.stet.
- Under `must not panic`, also mark it `inline` if it calls `new`. Such a program can get
  `not-inlined` warnings from this package, and is still released.

```stet
import you/divisor { Unsigned, UnsignedDivisor }

fn slots<T: Unsigned>(keys: [T], count: T) -> List<T> {
  UnsignedDivisor<T>.new(count).remainders(keys)
}

expect slots<u32>([9], 4) == [1]

// Nothing has to call this. It gives the release a type to prove `slots` for.
pub fn use_u32(keys: [u32], count: u32) { _ = slots(keys, count) }

fn main() { Console.print("released") }
```

## Speed
These times are from one core of a shared Xeon with AVX-512, and vary by a quarter or more. The
loops were tuned for AVX-512. With only AVX2, 64-bit and 128-bit slices take about half as long
again. No other processor has been timed.

The first table gives nanoseconds for each quotient by 7, into a buffer. A slice of 1,000 values
stays in the cache, and one of 10 million doesn't.

| Type | `/` in a loop | 1,000 values | 10 million values |
|-|-:|-:|-:|
| u8, i8 | 0.3 | 0.06, 0.07 | 0.10, 0.18 |
| u16, i16 | 0.3 | 0.04 | 0.27, 0.36 |
| u32, i32 | 2.8, 0.9 | 0.13, 0.17 | 0.5, 0.7 |
| u64, Int | 4.6 | 0.4, 0.5 | 1.2 |
| U128, i128 | 9.2 | 2.0, 2.8 | 3.2, 3.1 |

A snap is called checked when its rounding could overflow, since it then looks through the values
before it writes. A snap toward zero is never checked. The second table gives nanoseconds for each
of 10 million values by 60, into a buffer, with the time in place in brackets. Its checked snaps are
`:ceiling` for the unsigned types and `:floor` for the signed.

| Type | Quotient | Snap toward zero | Checked snap |
|-|-:|-:|-:|
| u8, i8 | 0.13 (0.08) | 0.14 (0.10) | 0.24 (0.20) |
| u16, i16 | 0.28 (0.17) | 0.28 (0.17) | 0.45 (0.31) |
| u32, i32 | 0.55 (0.39) | 0.55 (0.40) | 0.9 (0.75) |
| u64, Int | 1.1 (0.8) | 1.1 (0.9) | 1.8 (1.5) |
| U128, i128 | 2.3, 2.6 (2.1, 2.7) | 2.3, 2.9 (2.4, 3.2) | 3.8, 4.4 (3.7, 4.6) |

- A nearest quotient takes up to about three times as long as the others on a slice in the cache,
  and about as long on one that isn't.
- Multiplying back by hand, with no check at all, is about as quick as a checked snap on a long
  slice. It can be up to a sixth quicker on 1,000 values of 8 or 16 bits.
- A nearest snap by 2 or a greater power of two is always checked. So at 128 bits, a long new list
  takes about as long by one of those as by 60, or up to a quarter longer. Into a buffer, the power
  of two is the quicker.
- A call that returns a new list shares its work among the cores once its input takes 1 MiB.
  `STET_CORES=1` stops that, and Stet keeps it on one core in a server's request. Such a call does a
  few divisions to count its pieces and share them out, but none for each value.
- An `_into` call stays on your thread, and doesn't allocate or divide.
- The same goes for an `_in_place` call. Its answers pass through 2 KiB of the stack, or 8 KiB for
  128 bits, so dividing 50 million 64-bit values takes just their own 381 MiB. On a slice that stays
  in the cache, it takes up to a quarter longer than filling a buffer, plus 10 to 70 ns a call.
- Even a slice of two values can take 15 to 25 ns, so use the calls for one value on so few.

## Forms
A divisor's `form` says how it finds its quotients. You don't need it to use the package. Here, T
has N bits, d is the divisor, and s is the position of its highest bit.

| Form | x / d | Chosen when |
|-|-|-|
| `:shift` | `x >> s` | d is a power of two |
| `:multiply` | `x * m >> (N + s)`, where m is 2^(N + s) / d rounded up | `m * d` exceeds 2^(N + s) by at most 2^s, which is too little to change any quotient |
| `:multiply_with_correction` | `(x + 1) * m >> (N + s)`, with m rounded down | otherwise |

A signed divisor never needs the last, since its values are only half as far from zero.

## For maintainers
NOTES.md has the rules that must always hold. A change has to pass `stet prove --thorough` and
`stet test --thorough --scripts`. Run the scripts in slow/ too, from this folder.

### The code
| Files | What they hold |
|-|-|
| divisor.stet | The public types, and the true division that every answer is compared with |
| unsigned.stet, signed.stet, nearest.stet, snapping.stet, multiples.stet | Preparing a divisor, and the answers for one value |
| directions.stet | The roundings that aren't to the nearest, which most helpers take |
| slices.stet, snapped_slices.stet, in_place.stet | The slice calls |
| promises.stet, limits.stet | What those calls promise about an overflow, and which values can be snapped |
| rows.stet, batches.stet, search.stet, cores.stet | The loops that map a slice, work in place, look for an overflow and use every core |
| wide_slices.stet, wide_rows.stet, estimates.stet, powers.stet, lanes.stet | The rows for 128-bit slices |
| words.stet, wide.stet, halves.stet, inverses.stet | The arithmetic of the ten types |
| proved.stet, proofs/ | The laws that span several calls, and the lemmas |

A slice of eight or more 128-bit values treats the two multiplying forms alike. It leaves out the
lowest parts of each product, and corrects the quotient by its remainder, which suits vectors
better. From 32 values, the nearest roundings by a power of two use vectors too, with no product.

If you add a call, add it to proved.stet, tests/divisions/calls.stet and tests/importers/ too. The
proofs that no call panics or allocates cover just the calls that proved.stet makes.

Every importer repeats the proofs without proofs/found/, so a proof has to be quick as well as pass.
That's why some steps stay that `stet prove --prune` would remove.

### The scripts
| In test/ | In slow/ | What they check |
|-|-|-|
| sweep.sh, sweep-no-avx512.sh | sweep-all.sh | The optimized code's answers are right |
| divisions.py | | No call divides for each value. It needs Python, and is skipped without x86-64 Linux and objdump |
| inlined.sh | | No slice call has grown too large to inline its loops |
| crashes.sh | | The proofs notice crashes that are planted in a copy of the package |
| readme.sh, import.sh | | This page's examples run, and programs that import the package are released |
| import-i128.sh, import-u128.sh | import-all.sh | Every answer is proved from another project |
| no-panics.sh, and one each for u8, U128 and i128 | no-panics-all.sh | Every call is released under `must not panic`. The slow one tries all ten types and generic code |
| | powers.sh | A power of two isn't much slower than 60, at 128 bits |

### The benchmarks
Time the calls with `stet build bench/main.stet -o tmp/bench && tmp/bench`, which makes the first
table under Speed. bench/in_place.stet makes the second. bench/steps.stet compares the nearest
quotients and the snaps with doing them by hand, bench/powers.stet times powers of two, and
bench/load.stet times a whole program that buckets columns of numbers.

demo/main.stet is a small command that uses the package:
`stet build demo/main.stet -o tmp/demo && tmp/demo 900`.
