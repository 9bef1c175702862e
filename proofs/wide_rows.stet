part of wide_rows

proof fn unsigned_answers(x: Int, by: Int, quotient: Int, rest: Int) {
  require x >= 0, is_division(x, by, quotient, rest)
  claim true_quotient(x, by, :floor) == quotient and true_remainder(x, by, :floor) == rest
  claim true_quotient(x, by, :ceiling) == if rest == 0 { quotient } else { quotient + 1 }
  claim true_remainder(x, by, :ceiling) == if rest == 0 { 0 } else { rest - by }
  claim true_quotient(x, by, :ceiling) <= x
}

// A remainder above the cutoff is what takes an unsigned quotient up.
pub proof fn cutoff_decides(x: Int, by: Int, rounding: Rounding, quotient: Int, rest: Int) {
  require x >= 0, is_division(x, by, quotient, rest)

  spec is_up = rest > cutoff_for(rounding, by, quotient % 2 == 1)
  claim true_quotient(x, by, rounding) == if is_up { quotient + 1 } else { quotient }
  claim true_remainder(x, by, rounding) == if is_up { rest - by } else { rest }
  claim 0 <= true_quotient(x, by, rounding) <= x and rest <= x
}

spec fn biased_size(x: Int, by: Int, rounding: Rounding) -> Int {
  (if x < 0 { -1 - x } else { x }) + bias_for(rounding, by, x < 0)
}

// Neither a bias nor a size loses any bits.
proof fn size_is_biased(job: Job, signs: Signs, by: Int, is_narrow: Bool, x: U128) {
  require job is :signed_quotient(own) | :signed_remainder(own) | :signed_multiple(own)
    and identical(own, signs)
  require by > 0, job.suits(by), not is_narrow or by < 1 << 64
  claim signs.bias(is_narrow, x).value() == bias_for(signs.rounding, by, x.wrap_to_i128() < 0)
  claim job.size_of(is_narrow, x).value() == biased_size(x.wrap_to_i128(), by, signs.rounding)
}

// Dividing the biased size of x gives its quotient and its remainder in any rounding, once a tie to
// even has been taken back.
proof fn signed_answers(x: Int, by: Int, rounding: Rounding, quotient: Int, rest: Int) {
  require is_division(biased_size(x, by, rounding), by, quotient, rest)

  spec goes_back = rounding is :half_even and by % 2 == 0 and rest == 0 and quotient % 2 == 1
  spec size = if goes_back { quotient - 1 } else { quotient }
  spec left = (if goes_back { by } else { rest }) - bias_for(rounding, by, x < 0)
  claim true_quotient(x, by, rounding) == if x < 0 { -size } else { size }
  claim true_remainder(x, by, rounding) == if x < 0 { -1 - left } else { left }
}

proof fn remainder_leaves_multiple(x: U128, by: Int, rounding: Rounding) {
  require 0 < by <= 1 << 127

  spec rest = true_remainder(x.wrap_to_i128(), by, rounding)
  claim subtract(x, low_bits(rest)) == low_bits(x.wrap_to_i128() - rest)

  prove -by < rest < by
}
