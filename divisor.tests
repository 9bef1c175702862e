// The rest of the tests are in tests/.
test "i128 quotients fill a buffer" (value: i128, xs: [i128; 20], rounding: Rounding) {
  if value == 0 { return }
  by = SignedDivisor<i128>.new(value)
  var out = [i128(0); 20]
  if value == -1 and xs.find(i128.min_value()) is some(first) {
    expect by.quotients_into(xs, edit out, rounding) fails OverflowAt { index: first }
  } else {
    by.quotients_into(xs, edit out, rounding)
    expect out.list() == xs.map(x => by.quotient(x, rounding))
  }
}
