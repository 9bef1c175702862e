// Makes every call with every type, so that test/divisions.py can read their machine code. It's
// built as a library and never run. Its inputs come from the host and its answers are kept, so the
// compiler can't leave out any path.

import divisor { Rounding, Signed, SignedDivisor, Unsigned, UnsignedDivisor }
import u128 { U128 }

type UnsignedColumn<T: Unsigned> {
  by: UnsignedDivisor<T>,
  values: List<T>,
  quotients: List<T>,
  remainders: List<T>,
  shortfalls: List<T>,
  multiples: List<T>,
  flags: List<Bool>,
}

fn UnsignedColumn.fill_buffers(edit self, rounding: Rounding) {
  @by.quotients_into(@values, edit @quotients, rounding)
  @by.remainders_into(@values, edit @remainders)
  @by.shortfalls_into(@values, edit @shortfalls)
  @by.divisibility_into(@values, edit @flags)
  @by.snap_each_into(@values, edit @multiples, rounding)
}

fn UnsignedColumn.work_in_place(edit self, rounding: Rounding) {
  @by.quotients_in_place(edit @quotients, rounding)
  @by.snap_each_in_place(edit @multiples, rounding)
}

fn UnsignedColumn.answer_singly(edit self, rounding: Rounding) {
  for i, x in @values {
    @quotients[i] = @by.quotient(x, rounding)
    @remainders[i] = @by.remainder(x)
    @shortfalls[i] = @by.shortfall(x)
    @multiples[i] = @by.snap(x, rounding)
    @flags[i] = @by.divides(x)
  }
}

fn UnsignedColumn.make_lists(edit self, rounding: Rounding) {
  @quotients = @by.quotients(@values, rounding)
  @remainders = @by.remainders(@values)
  @shortfalls = @by.shortfalls(@values)
  @flags = @by.divisibility(@values)
  @multiples = @by.snap_each(@values, rounding)
}

type SignedColumn<T: Signed> {
  by: SignedDivisor<T>,
  values: List<T>,
  quotients: List<T>,
  remainders: List<T>,
  multiples: List<T>,
  flags: List<Bool>,
}

fn SignedColumn.fill_buffers(edit self, rounding: Rounding) {
  @by.quotients_into(@values, edit @quotients, rounding)
  @by.remainders_into(@values, edit @remainders, rounding)
  @by.divisibility_into(@values, edit @flags)
  @by.snap_each_into(@values, edit @multiples, rounding)
}

fn SignedColumn.work_in_place(edit self, rounding: Rounding) {
  @by.quotients_in_place(edit @quotients, rounding)
  @by.snap_each_in_place(edit @multiples, rounding)
}

fn SignedColumn.answer_singly(edit self, rounding: Rounding) {
  for i, x in @values {
    @quotients[i] = @by.quotient(x, rounding)
    @remainders[i] = @by.remainder(x, rounding)
    @multiples[i] = @by.snap(x, rounding)
    @flags[i] = @by.divides(x)
  }
}

fn SignedColumn.make_lists(edit self, rounding: Rounding) {
  @quotients = @by.quotients(@values, rounding)
  @remainders = @by.remainders(@values, rounding)
  @flags = @by.divisibility(@values)
  @multiples = @by.snap_each(@values, rounding)
}

pub type Columns {
  of_u8: UnsignedColumn<u8>,
  of_u16: UnsignedColumn<u16>,
  of_u32: UnsignedColumn<u32>,
  of_u64: UnsignedColumn<u64>,
  of_u128: UnsignedColumn<U128>,
  of_i8: SignedColumn<i8>,
  of_i16: SignedColumn<i16>,
  of_i32: SignedColumn<i32>,
  of_int: SignedColumn<Int>,
  of_i128: SignedColumn<i128>,
}

export fn Columns.answer_singly(edit self, rounding: Rounding)
    fails divisor.Overflow | divisor.MultipleOverflow {
  @of_u8.answer_singly(rounding)
  @of_u16.answer_singly(rounding)
  @of_u32.answer_singly(rounding)
  @of_u64.answer_singly(rounding)
  @of_u128.answer_singly(rounding)
  @of_i8.answer_singly(rounding)
  @of_i16.answer_singly(rounding)
  @of_i32.answer_singly(rounding)
  @of_int.answer_singly(rounding)
  @of_i128.answer_singly(rounding)
}

export fn Columns.fill_buffers(edit self, rounding: Rounding)
    fails divisor.OverflowAt | divisor.MultipleOverflowAt {
  @of_u8.fill_buffers(rounding)
  @of_u16.fill_buffers(rounding)
  @of_u32.fill_buffers(rounding)
  @of_u64.fill_buffers(rounding)
  @of_u128.fill_buffers(rounding)
  @of_i8.fill_buffers(rounding)
  @of_i16.fill_buffers(rounding)
  @of_i32.fill_buffers(rounding)
  @of_int.fill_buffers(rounding)
  @of_i128.fill_buffers(rounding)
}

export fn Columns.work_in_place(edit self, rounding: Rounding)
    fails divisor.OverflowAt | divisor.MultipleOverflowAt {
  @of_u8.work_in_place(rounding)
  @of_u16.work_in_place(rounding)
  @of_u32.work_in_place(rounding)
  @of_u64.work_in_place(rounding)
  @of_u128.work_in_place(rounding)
  @of_i8.work_in_place(rounding)
  @of_i16.work_in_place(rounding)
  @of_i32.work_in_place(rounding)
  @of_int.work_in_place(rounding)
  @of_i128.work_in_place(rounding)
}

export fn Columns.make_lists(edit self, rounding: Rounding)
    fails divisor.OverflowAt | divisor.MultipleOverflowAt {
  @of_u8.make_lists(rounding)
  @of_u16.make_lists(rounding)
  @of_u32.make_lists(rounding)
  @of_u64.make_lists(rounding)
  @of_u128.make_lists(rounding)
  @of_i8.make_lists(rounding)
  @of_i16.make_lists(rounding)
  @of_i32.make_lists(rounding)
  @of_int.make_lists(rounding)
  @of_i128.make_lists(rounding)
}

// This one does divide, which shows that the script can tell.
export fn Columns.prepare(edit self) fails divisor.ZeroDivisor {
  @of_u128.by = UnsignedDivisor<U128>.new(@of_u128.values[0])
}
