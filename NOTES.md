# Notes

## Rules that must always hold
1. Every quotient is the one that true division gives, rounded as I asked, even at the ends of the
   type.
2. Every remainder is what's left after that quotient: value = quotient × divisor + remainder.
3. A value is called divisible exactly when it's a multiple of the divisor.
4. I only get a shorter form if it's right for every value of the type, and I get the shortest one
   whose error bound says so.
5. A zero divisor, and a quotient or a snapped value that doesn't fit, are reported, and nothing
   else is refused.
6. A slice gets the same answers as its values would one at a time, and a call that's refused leaves
   my output as it was. In place, my output is the slice that I gave.
7. Once a divisor is prepared, no division is done for each value. A call that makes a long new list
   does a few, to count its pieces and share them out. A call for one value, an `_into` call or an
   `_in_place` call does none.
8. A snapped value is the very multiple that I asked for, less than one step from my value. It's
   refused exactly when that multiple doesn't fit.
9. No whole number is closer to the true quotient than a nearest one, and ties go as I asked, even
   at the ends of the type.
10. A value that's replaced in place becomes just what the call for one value gives for it.
11. Working in place takes no memory that grows with the column, and touches nothing outside the
    slice that I gave.
12. A program that forbids panics can be released with every call, for all ten types.
13. No call panics or loops forever, on any slice, unless a buffer has the wrong length or memory
    runs out.

## Other rules
- The spec's "down" and "up" are toward minus and plus infinity. They're called `:floor` and
  `:ceiling`, because in Stet's own `Round`, `:down` and `:up` mean toward and away from zero.
- A snap's overflow has its own failures, `MultipleOverflow` and `MultipleOverflowAt`. Catching a
  quotient's `Overflow` doesn't catch them.
