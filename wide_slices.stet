part of divisor

// Whether a slice's values are 128 bits long and have to be multiplied, which wide_rows.stet does.
// Less than a row is quicker one value at a time.
inline fn takes_wide_rows<T: Word>(form: Form, values: [T]) -> Bool {
  T.bits > 64 and form is not :shift and values.size >= 8
}

fn UnsignedDivisor.reciprocal(self) -> Reciprocal {
  proved require T.bits == 128 and @form is not :shift

  Reciprocal.new(@value.to_u128(), @shift, rounded_down(@form, @multiplier).to_u128())
}

fn SignedDivisor.reciprocal(self) -> Reciprocal {
  proved require T.bits == 128 and @form is not :shift

  Reciprocal.new(magnitude(@value).to_u128(), @shift, @multiplier.minus(one<T.Bits>()).to_u128())
}

inline fn SignedDivisor.signs(self, rounding: Rounding) -> Signs {
  size = magnitude(@value)
  way = @mirrored(rounding)
  Signs {
    bias_if_positive: size.minus(one<T.Bits>()).unless(way is not :ceiling).to_u128(),
    bias_if_negative: (if way is :floor { size } else { one<T.Bits>() }).to_u128(),
    is_divisor_negative: @value < zero<T>(),
    rounding: proof_only(way),
  }
}
