// The claims only cover a buffer of the right length, so they don't say what any other one does.

import divisor { OverflowAt, SignedDivisor, UnsignedDivisor }
import sim
import tasks

type Call =
  | unsigned_quotients
  | unsigned_remainders
  | unsigned_shortfalls
  | unsigned_divisibility
  | unsigned_multiples
  | signed_quotients
  | signed_remainders
  | signed_divisibility
  | signed_multiples

fn Call.fill(self, value_count: Size, buffer_size: Size) {
  (unsigned, signed) = (UnsignedDivisor<u32>.new(7), SignedDivisor<i32>.new(-7))
  (naturals, integers) = (List.filled(value_count, u32(50)), List.filled(value_count, i32(-50)))
  var natural_out = List.filled(buffer_size, u32(0)), integer_out = List.filled(buffer_size, i32(0))
  var flags = List.filled(buffer_size, false)
  match self {
    :unsigned_quotients => unsigned.quotients_into(naturals, edit natural_out)
    :unsigned_remainders => unsigned.remainders_into(naturals, edit natural_out)
    :unsigned_shortfalls => unsigned.shortfalls_into(naturals, edit natural_out)
    :unsigned_divisibility => unsigned.divisibility_into(naturals, edit flags)
    :unsigned_multiples => unsigned.snap_each_into(naturals, edit natural_out)
    :signed_quotients => signed.quotients_into(integers, edit integer_out)
    :signed_remainders => signed.remainders_into(integers, edit integer_out)
    :signed_divisibility => signed.divisibility_into(integers, edit flags)
    :signed_multiples => signed.snap_each_into(integers, edit integer_out)
  }
}

fn Call.panics_with(self, value_count: Size, buffer_size: Size) -> Bool {
  tasks.isolated(() => @fill(value_count, buffer_size)) catch tasks.StopReport(_) { return true }
  false
}

test "every _into call panics exactly when its buffer has another length" {
  sim.allow_panics(1)
  (value_count, buffer_size) = (each(0, 1, 20), each(0, 1, 19, 20, 21))
  expect each(Call.all).panics_with(value_count, buffer_size) == (buffer_size != value_count)
}

fn divide_least_by_minus_one(buffer_size: Size) {
  var out = List.filled(buffer_size, i8(0))
  SignedDivisor<i8>.new(-1).quotients_into([-128], edit out)
}

test "a buffer of another length panics before an overflow is reported" {
  sim.allow_panics(1)
  expect divide_least_by_minus_one(1) fails OverflowAt { index: 0 }
  expect tasks.isolated(() => divide_least_by_minus_one(2)) fails tasks.StopReport { .. }
}

test "one list can be both the values and the buffer" {
  var times: List<Int> = [-61, 59, 90, 150]
  SignedDivisor<Int>.new(60).remainders_into(times, edit times, :floor)
  expect times == [59, 59, 30, 30]
}
