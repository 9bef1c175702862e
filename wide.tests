import ./tests/plain { Sample }

// Digits at which a carry or a guess is likeliest to go wrong.
const digits: List<u64> = [0, 1, 0x7fff_ffff_ffff_ffff, 1 << 63, (1 << 63) + 1, u64.max_value()]

fn awkward() -> List<U128> {
  digits.flat_map(high => digits.map(low => U128 { high, low }))
}

fn compare(a: U128, b: U128) {
  product = a.exact().mul(b.exact())
  expect mul_add_high(a, b, u128.zero).exact() == product.shr(128)
  expect mul_add_high(a, b, b).exact() == product.add(b.exact()).shr(128)
  if a < b {
    expect fraction(a, b).exact() == a.exact().shl(128).div_rounded(b.exact(), :floor)
  }
}

test "wide products and fractions of awkward digits" {
  for a in awkward() {
    for b in awkward() { compare(a, b) }
  }
}

test "wide products and fractions of any digits" (a: U128, b: U128) { compare(a, b) }
