# Notes

## Open questions
- **What is an unsigned remainder when the quotient is rounded up?** It's zero or negative, so its
  type can't hold it. Wrapping it or dropping its sign would give a number that isn't the remainder.
  So an unsigned `remainder` takes no rounding, and `shortfall` gives the size of the other one: 17
  is 3 short of the next multiple of 5.
- **Should a library be able to wrap this one generically, with no extra lines?** The spec only
  speaks of programs. Today such a library needs a claim and one concrete call, as README.md says.
  The alternative is for the traits in words.stet to state each type's width, range and order, and
  to redo the proofs for an unknown type, which each such library would then repeat.

## Rules that must always hold
1. Every quotient is the one that true division gives, rounded as I asked, even at the ends of the
   type.
2. Every remainder is what's left after that quotient: value = quotient × divisor + remainder.
3. A value is called divisible exactly when it's a multiple of the divisor.
4. I only get a shorter form if it's right for every value of the type, and I get the shortest one
   whose error bound says so.
5. A zero divisor and a quotient that doesn't fit are reported, and nothing else is refused.
6. A slice gets the same answers as its values would one at a time, and a call that's refused leaves
   my output as it was.
7. Once a divisor is prepared, no division is done for each value. A call that makes a long new list
   does a few, to count its pieces and share them out. A call for one value or an `_into` call does
   none.

## Other rules
- The spec's "down" and "up" are toward minus and plus infinity. They're called `:floor` and
  `:ceiling`, because in Stet's own `Round`, `:down` and `:up` mean toward and away from zero.
