// Examines the pieces of a smooth patch from where their corners land, with a piece in each lane.
import masks
import vectors { Vec2, vec2 }
import ./filling { Parallelogram }
import ./floats { Row, greater, lesser, zeros }
import ./optics { lanes }
import ./patches { Cut, Patch, View, longest_step, most_pieces, smallest_side }
import ./sheet { Sheet }
import ./smoothness { Smoothness }

// Where the corners of a patch's pieces land, in pixels, row after row. A piece has the number of
// its first corner, so no piece has the last number in a row.
pub data Corners { stride: Int, count: Int, xs: [F32; corner_room], ys: [F32; corner_room] }

const corner_room = (most_pieces + 1) * (most_pieces + 1) + lanes

pub inline fn Corners.trace(patch: Patch, cut: Cut, view: View) -> Corners {
  stride = Int(cut.across) + 1
  count = stride * (cut.down + 1)
  size = patch.piece_size(cut)
  var corners = Corners { stride, count, xs: [0.0; corner_room], ys: [0.0; corner_room] }
  for first in 0..count by lanes {
    var (xs, ys) = columns_and_rows(first, stride)
    for lane in 0..lanes {
      (xs[lane], ys[lane]) =
        (patch.corner.x + size.x * xs[lane], patch.corner.y + size.y * ys[lane])
    }

    landings = view.trace(xs, ys)
    for lane in 0..lanes {
      place = view.grid.locate(landings.x[lane], landings.y[lane])
      (corners.xs[first + lane], corners.ys[first + lane]) = (place.x, place.y)
    }
  }

  corners
}

inline fn columns_and_rows(first: Int, stride: Int) -> (Row, Row) {
  var columns = [F32(0); lanes], rows = columns
  per_stride = 1.0 / F32(stride)
  for lane in 0..lanes {
    number = F32(first) + F32(lane)
    rows[lane] = ((number + 0.5) * per_stride).floor()
    columns[lane] = number - rows[lane] * F32(stride)
  }

  (columns, rows)
}

// Up to sixteen pieces of a patch, in the lanes that are set in `used`. `xs` and `ys` are where
// their corners land: the lower left one in the picture, lower right, upper left and upper right.
pub data Batch { used: u16, columns: Row, rows: Row, xs: [Row; 4], ys: [Row; 4] }

pub inline fn Batch.of(corners: Corners, first: Int) -> Batch {
  (columns, rows) = columns_and_rows(first, corners.stride)
  (across, left) = (F32(corners.stride - 1), F32(corners.count - corners.stride - first))
  used = masks.bitmask_x16(lane => (columns[lane] < across) & (F32(lane) < left))
  var xs = [columns; 4], ys = xs
  for corner in 0..4 {
    at = first + corner % 2 + corner / 2 * corners.stride
    (from_xs, from_ys) = (corners.xs[at..at + lanes], corners.ys[at..at + lanes])
    for lane in 0..lanes {
      (xs[corner][lane], ys[corner][lane]) = (from_xs[lane], from_ys[lane])
    }
  }

  Batch { used, columns, rows, xs, ys }
}

// Returns the pieces whose lines may land on a sheet.
pub inline fn Batch.reaching(self, sheet: Sheet, tolerance: F32) -> u16 {
  (top, end) = (F32(sheet.top) - tolerance, F32(sheet.end) + tolerance)
  @used & masks.bitmask_x16(lane => {
    (a, b, c, d) = (@ys[0][lane], @ys[1][lane], @ys[2][lane], @ys[3][lane])
    (greater(greater(a, b), greater(c, d)) >= top) & (lesser(lesser(a, b), lesser(c, d)) < end)
  })
}

inline fn Batch.corner(self, corner: Int, lane: Int) -> Vec2<F32> {
  vec2(@xs[corner][lane], @ys[corner][lane])
}

pub inline fn Batch.parallelogram(self, lane: Int) -> Parallelogram {
  (a, b, c, d) = (@corner(0, lane), @corner(1, lane), @corner(2, lane), @corner(3, lane))
  Parallelogram {
    middle: a + ((b - a) + (c - a) + (d - a)).scale(0.25),
    across: ((b - a) + (d - c)).scale(0.5),
    down: ((c - a) + (d - b)).scale(0.5),
  }
}

// The longer of each piece's two sides, across and down, in a straight line from corner to corner.
pub data Sides { across: Row, down: Row }

pub inline fn Batch.sides(self) -> Sides {
  var sides = Sides { across: zeros, down: zeros }
  for lane in 0..lanes {
    (a, b, c, d) = (@corner(0, lane), @corner(1, lane), @corner(2, lane), @corner(3, lane))
    sides.across[lane] = greater((b - a).length_squared(), (d - c).length_squared()).sqrt()
    sides.down[lane] = greater((c - a).length_squared(), (d - b).length_squared()).sqrt()
  }

  sides
}

// The furthest apart in the picture that lines can be when their patch is too small to cut.
const widest_last_spacing = 2.0 * smallest_side / F32(lanes - 1)

// Returns the pieces in which, and for `margin` around which, cutting is sure to go on until no
// step is over `longest_step`. Every pixel there is reached by some line.
pub inline fn without_gaps(
  sides: Sides,
  size: Vec2<F32>,
  margin: Vec2<F32>,
  smoothness: Smoothness,
) -> u16 {
  Smoothness { bend, twist, noise, .. } = smoothness
  more_across = bend.x * (size.x * 0.5 + margin.x) + twist * margin.y + noise / size.x
  more_down = bend.y * (size.y * 0.5 + margin.y) + twist * margin.x + noise / size.y
  most_stretch = (longest_step - noise) / widest_last_spacing
  masks.bitmask_x16(lane => {
    (sides.across[lane] <= (most_stretch - more_across) * size.x)
      & (sides.down[lane] <= (most_stretch - more_down) * size.y)
  })
}
