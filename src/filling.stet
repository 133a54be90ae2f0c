// Inks a solid piece of a mat from the landings of its corners.
import vectors { Vec2 }
import ./area { Area }
import ./floats { greater, lesser }
import ./optics { lanes }
import ./sheet { Sheet }

// In pixels. Its sides are `across` and `down`.
pub data Parallelogram { middle: Vec2<F32>, across: Vec2<F32>, down: Vec2<F32> }

// Inks every pixel of a sheet that's within `spare` of a shape, both across and down, and is inside
// the margins.
pub simd fn fill(edit sheet: Sheet, shape: Parallelogram, spare: F32) {
  claim sheet.adds_inside(old sheet)

  _ = all_spans(shape, spare, Area.inside(sheet), (row, start, end) => {
    invariant sheet.adds_inside(old sheet)

    sheet.ink_span(row, start, end)
    true
  })
}

// Whether `fill` would change nothing.
pub simd fn is_filled(sheet: Sheet, shape: Parallelogram, spare: F32) -> Bool {
  all_spans(shape, spare, Area.inside(sheet), (row, start, end) => sheet.has_span(row, start, end))
}

// Passes `visit` each row's run of those pixels in an area, until it returns false.
inline fn all_spans(
  shape: Parallelogram,
  spare: F32,
  area: Area,
  visit: fn(Int, u16, u16) -> Bool,
) -> Bool {
  Parallelogram { middle, across, down } = shape
  half_height = (across.y.abs() + down.y.abs()) * 0.5 + spare
  top = max((middle.y - half_height).to_int_clamped(0, 65_535), area.top)
  end = min((middle.y + half_height).to_int_clamped(0, 65_535) + 1, area.end)

  // Those pixels have their middles in three strips: an upright one, and one along each side.
  reach = spare + 0.5
  half_width = (across.x.abs() + down.x.abs()) * 0.5 + reach
  (first, second) = (Strip.along(across, down, reach), Strip.along(down, across, reach))
  for row in top..end by lanes {
    var starts = [i32(0); lanes], ends = [i32(0); lanes]
    for lane in 0..lanes {
      y = F32(row) + 0.5 - middle.y + F32(lane)
      (first_x, second_x) = (first.slope * y, second.slope * y)
      left = greater(greater(first_x - first.half, second_x - second.half), -half_width)
      right = lesser(lesser(first_x + first.half, second_x + second.half), half_width)
      starts[lane] = area.column_at(middle.x + left + 0.5)
      ends[lane] = area.column_at(middle.x + greater(left, right) + 0.5)
    }

    for lane in 0..min(end - row, lanes) {
      if not visit(row + lane, u16(starts[lane]), u16(ends[lane])) { return false }
    }
  }

  true
}

// The places within `half` of x = slope * y, measured along a row from the shape's middle.
data Strip { slope: F32, half: F32 }

inline fn Strip.along(side: Vec2<F32>, other: Vec2<F32>, reach: F32) -> Strip {
  // A level side is tilted by far less than any `spare`, so that it has a slope.
  rise = if side.y.abs() < 0.001 { 0.001 } else { side.y }
  width = (side.x * other.y - rise * other.x).abs() * 0.5 + reach * (side.x.abs() + rise.abs())
  per_rise = 1.0 / rise
  Strip { slope: side.x * per_rise, half: width * per_rise.abs() }
}
