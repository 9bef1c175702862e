# Reviews

## 2027-01-07, at ce17115
I found no wrong answer, lost value, undocumented panic or slow case.

### For the owner to decide
1. **A program that says `must not panic` can't be released if it makes a slice call,** though
   README.md says that no call panics. With that line at the top, and a `main` that prints
   `UnsignedDivisor<u32>.new(100).quotients([0, 250, 300])`, `stet release` fails with "`quotients`
   may panic … It reaches an unproved guard at deps/you.divisor/estimates.stet:28". So it does with
   `--thorough`, for i8, Int, i128 and U128, and for the `_into` and `_in_place` calls in README.md's
   example. `quotient(250)` is released, and so is the slice call under `must only panic explicitly`
   or `claim never panics`. Nothing promises that `must not panic` works, so I don't count it as a
   bug. Should it work?
2. **A library's generic `pub fn` over `T: Unsigned` can't be released without a claim.** README.md
   says so, and gives a way around it. Without that, the release fails with five unproved claims in
   this package's own files, which looks like a broken dependency.
3. **proved.stet's `never panics` and `terminates` leave out some slices of the `_in_place` calls.**
   It divides what a snap left in the buffer, and then snaps those quotients, so an in-place snap is
   never refused there. In a copy, I made the unsigned one panic on a slice that starts with 255 and
   a divisor above 1, and those claims were still proved for u8. tests/importers/ caught that slip,
   but never reaches a refused in-place snap either. Today's code is sound: in a scratch project,
   both claims were proved for any slice, for both calls and all ten types. Should proved.stet say
   that too?

### What I tried
- From another project, I compared every call with Python's integers, for all ten types, the five
  roundings and the default. That covered forms, failures, their positions, and the values on either
  side of a buffer.
  - The inputs were every 8-bit pair, divisors beside each power of two, ties, multiples, the ends
    of each type, and lengths around a row and a batch. One list was also passed as both arguments.
  - Each of these builds got 8,000 or more slices: plain, release, `--dev`, `--min`, `--no-avx512`,
    JavaScript, Wasm, and the copy for processors without AVX2, forced in a debugger. This machine
    couldn't build for arm64.
- Lists around the 1 MiB at which work is shared, on one core and four, with late overflows. A list
  of 2^32 + 77 bytes, whose overflow was reported at the right position.
- 50 million Ints in place in a record's field, a Map's value and parallel chunks, each in 382 MiB.
  Eight tasks snapping one list at once. A buffer of the wrong length, which panics as documented.
- README.md's example, the demo and the in-place benchmark, which did as README.md says.
- 59 importers of one type and one call each, which were all released from an empty cache.

## 2027-01-07, a second review, at 8b2a500
I found no bug. I looked at the ways of calling the package that the review above didn't try. Its
three questions are still open, since the code hasn't changed.

### For the owner to decide
1. **A generic function that only a test calls stops a program's release.** README.md says to "call
   each such function with one of the ten", but not that a test's call doesn't count. Take
   `fn slots<T: Unsigned>(xs: [T], n: T) -> List<T> { UnsignedDivisor<T>.new(n).remainders(xs) }`,
   whose only caller is `expect slots<u32>([9], 4) == [1]`. `stet test` passes, and `stet release`
   fails with five unproved claims in this package. Adding an unused `pub fn` that calls it with u32
   gets it released. This is the gap in question 2 above. Should README.md mention tests?
2. **A 128-bit slice is rounded to the nearest more slowly by a power of two than by 60,** though
   `:shift` is the shortest form. With `:half_even` and 100,000 random values, `snap_each_into` took
   about 9 ns a value by 64 or 1,024, and 3 by 60, for U128. For i128 it took 9 to 11, and 4 to 5.
   Quotients took about 1.6 times as long. The answers are right, and README.md only gives times for
   7 and 60. Is it worth tuning?

### What I tried
- A release for C with all ten types, against a model in C, on 1.3 billion values.
  - Slices began or ended at a page that can't be read, and each call that should be refused got
    read-only memory. Nothing outside a slice was touched there, and no refused call wrote.
  - The calls for one value were inlined in a caller's plain and `simd` loops, with each rounding as
    a literal and as a variable.
  - Four threads with 128 KiB stacks called at once, also on lists long enough to be shared among
    the cores. So did a child after a fork. Valgrind found nothing in a shorter run.
- The same library as generated Go, against Go's big integers, on over 250,000 slices. A smaller one
  was released for Python, Rust, Go, JavaScript and Wasm, and I called the Python one in place.
- Long lists in a canceled task, past a deadline, inside another parallel loop, after work that a
  CPU or memory limit had stopped, and in 200 requests to a server, eight at a time.
- Divisors and lists computed at build time, and a divisor in a Map or a stored function. Working in
  place left a list's earlier copy, and a shared `Frozen`, as they were. The compiler refuses
  overlapping parts of one list, and a list of a ranged type in place.
- 52 generated importers, each with up to three types, a mix of calls and its own claims, such as
  `never panics`. All were released with `--fresh`. I also released a program that gets the package
  through a generic library. `stet prove deps` and `stet publish` passed.
- Times for seven of the types, over divisors of many lengths, all five roundings and three kinds of
  data. The slowest was 16 ns a value. The first two tables under Speed are about right.
