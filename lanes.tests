import ./tests/plain { Sample }

// Digits at which a carry is likeliest to go wrong, or a rough product to lose the most.
const digits: List<u64> = [
  0,
  1,
  0xffff_ffff,
  1 << 32,
  1 << 63,
  u64.max_value() - 1,
  u64.max_value(),
]

fn compare(a: U128, b: U128) {
  expect add(a, b) == a.wrapping_add(b) and subtract(a, b) == a.wrapping_sub(b)
  expect multiply(a, b) == a.wrapping_mul(b) and is_less(a, b) == (a < b)
  expect [1, 31, 63].all(count => shift_right(a, count) == a.shr(count))
  expect a.low.mul_high(b.low) - rough_high_digit(a.low, b.low) <= 2

  lost = a.exact().mul(b.exact()).shr(128).sub(rough_high_half(a, b).exact())
  expect lost.to_i128() is some(0..=6)
}

test "arithmetic on awkward digits" {
  awkward = digits.flat_map(upper => digits.map(lower => U128 { high: upper, low: lower }))
  for a in awkward {
    for b in awkward { compare(a, b) }
  }
}

test "arithmetic on any digits" (a: U128, b: U128) { compare(a, b) }
