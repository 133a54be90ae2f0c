// Rectangles of a mat's pixels.
import masks
import vectors { Vec2 }
import ./optics { lanes }
import ./paper { Grid }
import ./sheet { Sheet }

// The columns `left..right` of the rows `top..end`, so neither `right` nor `end` is in it.
pub data Area { left: u16, right: u16, top: u16, end: u16 } where left <= right

// The pixels under a rectangle on the table, which has to be on the paper.
pub fn Area.under(low: Vec2<F64>, high: Vec2<F64>, grid: Grid) -> Area {
  first = grid.locate(F32(low.x), F32(high.y))
  last = grid.locate(F32(high.x), F32(low.y))
  Area {
    left: pixel_at(first.x),
    right: pixel_at(last.x) + 1,
    top: pixel_at(first.y),
    end: pixel_at(last.y) + 1,
  }
}

fn pixel_at(place: F32) -> u16 {
  u16(place.floor().to_int(0, 65_535) else panic("it's on the paper"))
}

// Those of a sheet's pixels that are inside the margins.
pub inline fn Area.inside(sheet: Sheet) -> Area {
  Grid { columns, rows, margin, .. } = sheet.grid
  Area {
    left: margin,
    right: columns - margin,
    top: max(sheet.start, margin),
    end: min(sheet.end, rows - margin),
  }
}

pub inline fn Area.column_at(self, x: F32) -> i32 {
  claim @left <= result <= @right

  max(min(i32(x.to_int_clamped(0, 65_535)), i32(@right)), i32(@left))
}

// Whether it overlaps a box, whose corners are in pixels.
pub fn Area.overlaps(self, low: Vec2<F32>, high: Vec2<F32>) -> Bool {
  low.x < F32(@right) and F32(@left) <= high.x and low.y < F32(@end) and F32(@top) <= high.y
}

// Inks each of its pixels whose middle `covers` accepts. It may try a few more on the right.
pub inline fn Area.ink_where(self, edit sheet: Sheet, covers: fn(F32, F32) -> Bool) {
  grid = sheet.grid
  (top, end) = (max(@top, sheet.start), min(@end, sheet.end))
  if top >= end { return }
  for column in Int(@left)..Int(@right) by lanes {
    // The lanes run from right to left, as a sheet's bits do.
    var xs = [F32(0); lanes]
    for lane in 0..lanes {
      xs[lane] = grid.middle_x(F32(column) + F32(lanes - 1 - lane))
    }

    for row in top..end {
      y = grid.middle_y(F32(row))
      pixels = masks.bitmask_x16(lane => covers(xs[lane], y))
      sheet.ink_pixels(row, u16(column), u32(pixels) << 16)
    }
  }
}
