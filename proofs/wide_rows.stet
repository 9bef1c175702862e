part of wide_rows

proof fn unsigned_answers(x: Int, by: Int, quotient: Int, rest: Int) {
  require x >= 0, is_division(x, by, quotient, rest)
  claim true_quotient(x, by, :floor) == quotient and true_remainder(x, by, :floor) == rest
  claim true_quotient(x, by, :ceiling) == if rest == 0 { quotient } else { quotient + 1 }
  claim true_remainder(x, by, :ceiling) == if rest == 0 { 0 } else { rest - by }
  claim true_quotient(x, by, :ceiling) <= x
}

spec fn biased_size(x: Int, by: Int, rounding: Rounding) -> Int {
  (if x < 0 { -1 - x } else { x }) + bias_for(rounding, by, x < 0)
}

// Neither a bias nor a size loses any bits.
proof fn size_is_biased(job: Job, signs: Signs, by: Int, length: Length, x: U128) {
  require job is :signed_quotient(own) | :signed_remainder(own) | :signed_multiple(own)
    and identical(own, signs)
  require by > 0, job.suits(by), not length.is_narrow() or by < 1 << 64
  claim signs.bias(length, x).value() == bias_for(signs.rounding, by, x.wrap_to_i128() < 0)
  claim job.size_of(length, x).value() == biased_size(x.wrap_to_i128(), by, signs.rounding)
}

// Dividing the biased size of x gives its quotient and its remainder in any rounding.
proof fn signed_answers(x: Int, by: Int, rounding: Rounding, quotient: Int, rest: Int) {
  require is_division(biased_size(x, by, rounding), by, quotient, rest)

  spec left = rest - bias_for(rounding, by, x < 0)
  claim true_quotient(x, by, rounding) == if x < 0 { -quotient } else { quotient }
  claim true_remainder(x, by, rounding) == if x < 0 { -1 - left } else { left }
}
