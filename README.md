# divisor
Divides many values by one number that's only known at run time. It studies the divisor once, and
after that each quotient, remainder and divisibility test takes only multiplications and shifts.

Add it with `stet add DIR you/divisor`, where DIR is this folder.

```stet
import you/divisor { SignedDivisor, UnsignedDivisor }

fn main() {
  page = UnsignedDivisor<u32>.new(100)  // This fails with ZeroDivisor for 0.
  Console.print("{page.quotients([0, 250, 300], :ceiling)}")  // [0, 3, 3]
  Console.print("{page.divisibility([0, 250, 300])}")  // [true, false, true]

  week = SignedDivisor<Int>.new(7)
  Console.print("{week.quotient(-1, :floor)} {week.remainder(-1, :floor)}")  // -1 6

  // In a hot loop, reuse one buffer. It must be as long as the input.
  var weeks = [0; 3]
  week.quotients_into([-8, 6, 700], edit weeks)
  Console.print("{weeks}")  // [-1, 0, 100]
}
```

demo/main.stet is a longer example: `stet build demo/main.stet -o tmp/demo && tmp/demo 900`.

## Calls
`UnsignedDivisor<T>` takes u8, u16, u32, u64 and `u128.U128`. `SignedDivisor<T>` takes i8, i16, i32,
Int and i128. Generic code can ask for `T: Unsigned` or `T: Signed`.

| One value | A slice | The answer |
|-|-|-|
| `quotient(x, rounding)` | `quotients` | x divided by the divisor |
| `remainder(x, rounding)` | `remainders` | `x - quotient * divisor`. An unsigned one takes no rounding, and is that of `%` |
| `shortfall(x)` | `shortfalls` | Unsigned only: how far x is below the next multiple, or 0. Rounding up leaves minus this much |
| `divides(x)` | `divisibility` | Whether x is a multiple of the divisor |

- A rounding is `:floor` (down), `:ceiling` (up) or `:toward_zero`, which is the default, as for `/`.
- A slice call returns a new list. Add `_into` to its name to fill a buffer of yours. A buffer of
  another length is a bug, and panics.
- Only the least signed value divided by -1 overflows. `quotient` then fails with `Overflow`, and the
  slice calls with `OverflowAt { index }`, before they write anything. Its remainder is 0.

## Forms
A divisor's `form` says which of these it chose. T has N bits, and s is the position of the
divisor's highest bit.

| Form | x / d | Chosen when |
|-|-|-|
| `:shift` | `x >> s` | d is a power of two |
| `:multiply` | `x * m >> (N + s)`, where m is 2^(N + s) / d rounded up | `m * d` exceeds 2^(N + s) by at most 2^s, which is too little to change any quotient |
| `:multiply_with_correction` | `(x + 1) * m >> (N + s)`, with m rounded down | otherwise |

A signed divisor never needs the last, since its values are only half as far from zero.
