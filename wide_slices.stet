part of divisor

// Whether a slice's values are 128 bits long and have to be multiplied, which wide_rows.stet does.
// Less than a row is quicker one value at a time.
inline fn takes_wide_rows<T: Word>(form: Form, values: [T]) -> Bool {
  T.bits > 64 and form is not :shift and values.size >= 8
}

// The same for a power of two. One value is quicker there, so it takes four rows to make up for
// their slow start.
inline fn takes_power_rows<T: Word>(form: Form, values: [T]) -> Bool {
  T.bits > 64 and form is :shift and values.size >= 32
}

// Whether a slice is for `answer_in_rows`. Only the nearest roundings gain from a power's rows.
inline fn takes_any_rows<T: Word>(form: Form, rounding: Rounding, values: [T]) -> Bool {
  takes_wide_rows(form, values) or (rounding.is_nearest() and takes_power_rows(form, values))
}

// These only write to a slice that takes one kind of row or the other. That can't be a requirement,
// since a narrower type could never meet it. Testing the length here also starts the rows sooner.

inline fn UnsignedDivisor.answer_in_rows(self, job: Job, values: [T], edit out: [T]) {
  require out.size == values.size
  proved require job.suits(@value.number())
  claim if takes_wide_rows(@form, values) or takes_power_rows(@form, values) {
    every i, x in values {
      out[i] == T.from_u128(job.true_answer(@value.number(), x.to_u128()))
    }
  }

  if takes_wide_rows(@form, values) {
    answer_each(@reciprocal(), job, values, edit out, n => T.from_u128(n))
  } else if takes_power_rows(@form, values) {
    answer_each_by_power(@power(), job, values, edit out)
  }
}

inline fn SignedDivisor.answer_in_rows(self, job: Job, values: [T], edit out: [T]) {
  require out.size == values.size
  proved require job.suits(absolute(@value.number()))
  claim if takes_wide_rows(@form, values) or takes_power_rows(@form, values) {
    every i, x in values {
      out[i] == T.from_u128(job.true_answer(absolute(@value.number()), x.to_u128()))
    }
  }

  if takes_wide_rows(@form, values) {
    answer_each(@reciprocal(), job, values, edit out, n => T.from_u128(n))
  } else if takes_power_rows(@form, values) {
    answer_each_by_power(@power(), job, values, edit out)
  }
}

fn UnsignedDivisor.reciprocal(self) -> Reciprocal {
  proved require T.bits == 128 and @form is not :shift

  Reciprocal.new(@value.to_u128(), @shift, rounded_down(@form, @multiplier).to_u128())
}

fn SignedDivisor.reciprocal(self) -> Reciprocal {
  proved require T.bits == 128 and @form is not :shift

  Reciprocal.new(magnitude(@value).to_u128(), @shift, @multiplier.minus(one<T.Bits>()).to_u128())
}

inline fn UnsignedDivisor.power(self) -> Power {
  proved require T.bits == 128 and @form is :shift

  Power.new(@value.to_u128(), @shift)
}

inline fn SignedDivisor.power(self) -> Power {
  proved require T.bits == 128 and @form is :shift

  Power.new(magnitude(@value).to_u128(), @shift)
}

inline fn UnsignedDivisor.cutoffs(self, rounding: Rounding) -> Cutoffs {
  Cutoffs {
    if_even: cutoff(rounding, @value, is_odd: false).to_u128(),
    if_odd: cutoff(rounding, @value, is_odd: true).to_u128(),
    rounding: proof_only(rounding),
  }
}

// This is apart from `nearest_signs`, so that its loops leave out the steps for ties.
inline fn SignedDivisor.signs(self, direction: Direction) -> Signs {
  size = magnitude(@value)
  Signs {
    bias_if_positive: size.minus(one<T.Bits>()).unless(direction is not :ceiling).to_u128(),
    bias_if_negative: (if direction is :floor { size } else { one<T.Bits>() }).to_u128(),
    is_divisor_negative: @value < zero<T>(),
    has_ties_to_even: false,
    rounding: proof_only(direction),
  }
}

inline fn SignedDivisor.nearest_signs(self, rounding: Rounding) -> Signs {
  proved require rounding.is_nearest()

  half = magnitude(@value).shift_right(1)
  Signs {
    bias_if_positive: half.to_u128(),
    bias_if_negative: half.plus(one<T.Bits>()).to_u128(),
    is_divisor_negative: @value < zero<T>(),
    has_ties_to_even: (rounding is :half_even) & (half.plus(half) == magnitude(@value)),
    rounding: proof_only(rounding),
  }
}
