// Halves at which a carry is likeliest to be lost.
const edges: List<u64> = [0, 1, 0x7fff_ffff, 1 << 31, 0xffff_fffe, 0xffff_ffff]

fn compare(a: u64, b: u64, addend: u64) {
  carry = u64(a *% b > u64.max_value() - addend)
  expect mul_add_high(a, b, addend) == a.mul_high(b) + carry
}

test "products of awkward halves" {
  awkward = edges.flat_map(upper => edges.map(lower => (upper << 32) | lower))
  for a in awkward {
    for b in awkward {
      for addend in awkward { compare(a, b, addend) }
    }
  }
}

test "products of any halves" (a: u64, b: u64, addend: u64) { compare(a, b, addend) }
