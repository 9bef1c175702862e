# Notes

## Rules that must always hold
1. Every quotient is the one that true division gives, rounded as I asked, even at the ends of the
   type. No whole number is closer to the true quotient than a nearest one, and ties go as I asked.
2. Every remainder is what's left after that quotient: value = quotient × divisor + remainder.
3. A value is called divisible exactly when it's a multiple of the divisor.
4. A snapped value is the very multiple that I asked for, less than one step from my value.
5. I only get a shorter form if it's right for every value of the type, and I get the shortest one
   whose error bound says so.
6. A call is refused exactly when the divisor is zero, or a quotient or a snapped value that I asked
   for doesn't fit.
7. A slice gets the same answers as its values would one at a time, in a new list, in a buffer or in
   place. A call that's refused leaves my buffer or my slice as it was.
8. Once a divisor is prepared, no division is done for each value. A call that makes a long new list
   does a few, to count its pieces and share them out. A call for one value, an `_into` call or an
   `_in_place` call does none.
9. Working in place takes no memory that grows with the column, and touches nothing outside the
   slice that I gave.
10. No call panics or loops forever, on any slice, unless a buffer has the wrong length or memory
    runs out. A program that forbids panics can be released with every call, for all ten types.

## Other rules
- The spec's "down" and "up" are called `:floor` and `:ceiling`, because in Stet's own `Round`,
  `:down` and `:up` mean toward and away from zero.
- Catching a quotient's `Overflow` or `OverflowAt` doesn't catch a snap's overflow.
