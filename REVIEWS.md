# Reviews

## 2027-01-07, at ce17115
I found no wrong answer, lost value, undocumented panic or slow case.

### For the owner to decide
1. **A program that says `must not panic` can't be released if it makes a slice call,** though
   README.md says that no call panics. With that line at the top, and a `main` that prints
   `UnsignedDivisor<u32>.new(100).quotients([0, 250, 300])`, `stet release` fails with "`quotients`
   may panic … It reaches an unproved guard at deps/you.divisor/estimates.stet:28". So it does with
   `--thorough`, for i8, Int, i128 and U128, and for the `_into` and `_in_place` calls in README.md's
   example. `quotient(250)` is released, and so is the slice call under `must only panic explicitly`
   or `claim never panics`. Nothing promises that `must not panic` works, so I don't count it as a
   bug. Should it work?
2. **A library's generic `pub fn` over `T: Unsigned` can't be released without a claim.** README.md
   says so, and gives a way around it. Without that, the release fails with five unproved claims in
   this package's own files, which looks like a broken dependency.
3. **proved.stet's `never panics` and `terminates` leave out some slices of the `_in_place` calls.**
   It divides what a snap left in the buffer, and then snaps those quotients, so an in-place snap is
   never refused there. In a copy, I made the unsigned one panic on a slice that starts with 255 and
   a divisor above 1, and those claims were still proved for u8. tests/importers/ caught that slip,
   but never reaches a refused in-place snap either. Today's code is sound: in a scratch project,
   both claims were proved for any slice, for both calls and all ten types. Should proved.stet say
   that too?

### What I tried
- From another project, I compared every call with Python's integers, for all ten types, the five
  roundings and the default. That covered forms, failures, their positions, and the values on either
  side of a buffer.
  - The inputs were every 8-bit pair, divisors beside each power of two, ties, multiples, the ends
    of each type, and lengths around a row and a batch. One list was also passed as both arguments.
  - Each of these builds got 8,000 or more slices: plain, release, `--dev`, `--min`, `--no-avx512`,
    JavaScript, Wasm, and the copy for processors without AVX2, forced in a debugger. This machine
    couldn't build for arm64.
- Lists around the 1 MiB at which work is shared, on one core and four, with late overflows. A list
  of 2^32 + 77 bytes, whose overflow was reported at the right position.
- 50 million Ints in place in a record's field, a Map's value and parallel chunks, each in 382 MiB.
  Eight tasks snapping one list at once. A buffer of the wrong length, which panics as documented.
- README.md's example, the demo and the in-place benchmark, which did as README.md says.
- 59 importers of one type and one call each, which were all released from an empty cache.
