// A 128-bit product from 32-bit halves, which are the widest that vectors can multiply in full.

// The high 64 bits of `a * b + addend`.
pub inline fn mul_add_high(a: u64, b: u64, addend: u64) -> u64 {
  claim result == (a * b + addend) / (1 << 64)

  lowest = low(a) * low(b) + low(addend)
  first_middle = high(a) * low(b) + high(lowest) + high(addend)
  middle = low(a) * high(b) +% first_middle
  highest = high(a) * high(b) + high(middle)
  if middle < first_middle { highest +% (1 << 32) } else { highest }
}

pub inline fn high(n: u64) -> u64 { n >> 32 }

// A mask would be plainer, but the compiler then gives one of the products a slower instruction.
pub inline fn low(n: u64) -> u64 { (n <<% 32) >> 32 }
