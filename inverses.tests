test "every odd byte has its inverse" {
  for odd in 1..256 by 2 { expect u8(odd) *% of_u8(u8(odd)) == 1 }
}

// Each width starts from the one below, so this tries them all.
test "any odd U128 has its inverse" (high: u64, low: u64) {
  odd = U128 { high, low: low | 1 }
  expect odd.wrapping_mul(of_u128(odd)) == U128 { low: 1 }
}
