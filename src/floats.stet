// Small helpers for vector code.
import masks
import ./optics { lanes }

// A number for each lane.
pub type Row = [F32; lanes]

pub const zeros: Row = [0.0; lanes]

// Unlike `min` and `max`, each is a single instruction, because it makes no promise about a NaN.
pub inline fn lesser(a: F32, b: F32) -> F32 {
  if b < a { b } else { a }
}

pub inline fn greater(a: F32, b: F32) -> F32 {
  if b > a { b } else { a }
}

pub inline fn least(row: Row) -> F32 { fold(row, lesser) }
pub inline fn greatest(row: Row) -> F32 { fold(row, greater) }

inline fn fold(row: Row, choose: fn(F32, F32) -> F32) -> F32 {
  halve(halve(halve(halve(row, 8, choose), 4, choose), 2, choose), 1, choose)[0]
}

inline fn halve(row: Row, apart: Int, choose: fn(F32, F32) -> F32) -> Row {
  require 0 < apart < lanes

  var result = row
  for lane in 0..lanes { result[lane] = choose(row[lane], row[lane ^ apart]) }
  result
}

// Calls `visit` with each lane whose bit is set, from the lowest.
pub inline fn each_lane(mask: u64, visit: fn(Int)) {
  var left = mask
  while left != 0 {
    visit(masks.first_set_bit(left))
    left = masks.clear_first_set_bit(left)
  }
}

test "the least and the greatest are found in any lane" (numbers: [i8; lanes]) {
  var row = [F32(0); lanes]
  for lane in 0..lanes { row[lane] = F32(numbers[lane]) }
  expect row.min() == least(row) and row.max() == greatest(row)
}
