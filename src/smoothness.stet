// Measures how evenly a patch's sight lines land, so that something can be said about the lines
// between them without tracing those. Lengths on the mat are in pixels.
//
// The bounds come from differences between the traced lines, with room to spare. They're estimates,
// and it's the tests that show they leave every mat just as it would be with all its lines traced.
import masks
import vectors { Vec2, vec2 }
import ./floats { Row, greater, greatest, least, lesser, zeros }
import ./optics { lanes }
import ./paper { Rows }
import ./patches { Lattice, Patch, View }

// It holds throughout a patch. `bend` and `twist` bound the second derivatives of a line's landing
// by its place in the picture. `noise` bounds what rounding adds to the distance between landings.
pub data Smoothness { bend: Vec2<F32>, twist: F32, noise: F32 }

// A patch is smooth if one step differs from the next by at most this share. That keeps it a few of
// its own widths away from a cone's tip and a mirror's edge.
const most_change: F32 = 0.02
const most_roughness: F32 = 2.0

// The bend between two lines may be greater than it is at them.
const bend_allowance: F32 = 1.5

// Lines are traced this share of a patch's size outside it, to see that the mirror doesn't end.
const halo_share: F32 = 0.25

// Returns the smoothness, and the rows that the patch can ink, or none if the patch isn't smooth or
// may not land wholly on the paper. `steps` are its longest, across and down.
pub simd fn measure(
  patch: Patch,
  rows: Lattice,
  steps: Vec2<F32>,
  view: View,
) -> (Smoothness, Rows)? {
  (low, high) = try bounds(rows, view)
  found = differences(rows, view.grid.dots_per_mm())
  second = max(found.across, found.down)
  is_even = second <= most_change * max(steps.x, steps.y) + found.fourth
  if not (is_even and found.fourth <= most_roughness) { return none }

  // Fourth differences are nearly all rounding, and magnify it about threefold. They can miss
  // rounding that's the same from one line to the next, so the worst of that is added.
  spacing = patch.size.scale(1.0 / F32(lanes - 1))
  slip = view.placement.slip(view.scene, patch.corner, patch.corner + patch.size)
  noise = found.fourth * 0.5 + steps.x * slip.x / spacing.x + steps.y * slip.y / spacing.y + 0.003

  spare = second + 2.0 * noise + 1.0
  (outer_low, outer_high) = (low - vec2(spare, spare), high + vec2(spare, spare))
  if not (view.grid.holds(outer_low) and view.grid.holds(outer_high)) { return none }
  if not halo_lands(patch, patch.size.scale(halo_share), view) { return none }

  smoothness = Smoothness {
    bend: vec2(found.across / (spacing.x * spacing.x), found.down / (spacing.y * spacing.y))
      .scale(bend_allowance),
    twist: found.both / (spacing.x * spacing.y) * bend_allowance,
    noise,
  }

  (smoothness, Rows.between(outer_low.y, outer_high.y))
}

// How far a line of a patch of this size may land from where its corners' lines suggest.
pub inline fn Smoothness.tolerance(self, size: Vec2<F32>) -> F32 {
  (@bend.x * size.x * size.x + @bend.y * size.y * size.y + 2.0 * @twist * size.x * size.y) / 8.0
    + @noise
    + pixel_rounding
}

// An F32 holds a place on the largest mat to about 1/256 of a pixel.
const pixel_rounding: F32 = 0.01

// Returns the corners of the box around a patch's landings, or none if a line doesn't land.
inline fn bounds(rows: Lattice, view: View) -> (Vec2<F32>, Vec2<F32>)? {
  var left = rows[0].x
  var right = rows[0].x
  var near = rows[0].y
  var far = rows[0].y
  var landed = rows[0].landed
  for row in rows {
    for lane in 0..lanes {
      (left[lane], right[lane]) =
        (lesser(left[lane], row.x[lane]), greater(right[lane], row.x[lane]))
      (near[lane], far[lane]) = (lesser(near[lane], row.y[lane]), greater(far[lane], row.y[lane]))
      landed[lane] &= row.landed[lane]
    }
  }

  if masks.bitmask_x16(lane => landed[lane] == 0) != 0 { return none }
  (view.grid.locate(least(left), greatest(far)), view.grid.locate(greatest(right), least(near)))
}

// The largest second differences in a row, in a column and across both, and the largest fourth one.
data Differences { across: F32, down: F32, both: F32, fourth: F32 }

inline fn differences(rows: Lattice, scale: F32) -> Differences {
  var across = zeros, down = zeros, both = zeros, fourth = zeros
  for row in 0..lanes {
    (x, y) = (along(rows[row].x, 2), along(rows[row].y, 2))
    note_length(x, y, edit across)
    note_length(along(x, 4), along(y, 4), edit fourth)
  }

  var x = rows[0].x, y = rows[0].y, older_x = x, older_y = y, oldest_x = x, oldest_y = y
  for row in 2..lanes {
    (oldest_x, oldest_y, older_x, older_y) = (older_x, older_y, x, y)
    x = second(rows[row - 2].x, rows[row - 1].x, rows[row].x)
    y = second(rows[row - 2].y, rows[row - 1].y, rows[row].y)
    note_length(x, y, edit down)
    if row >= 4 {
      note_length(second(oldest_x, older_x, x), second(oldest_y, older_y, y), edit fourth)
    }
  }

  for row in 1..lanes {
    note_length(twist(rows[row - 1].x, rows[row].x), twist(rows[row - 1].y, rows[row].y), edit both)
  }

  Differences {
    across: greatest(across).sqrt() * scale,
    down: greatest(down).sqrt() * scale,
    both: greatest(both).sqrt() * scale,
    fourth: greatest(fourth).sqrt() * scale,
  }
}

inline fn second(first: Row, middle: Row, last: Row) -> Row {
  var result = first
  for lane in 0..lanes {
    result[lane] = (last[lane] - middle[lane]) - (middle[lane] - first[lane])
  }

  result
}

// The second differences along a row. The last `spare` lanes have none, and repeat the one before.
inline fn along(row: Row, spare: Int) -> Row {
  require 2 <= spare <= 4

  var first = row, middle = row, last = row
  for lane in 0..lanes {
    at = min(lane, lanes - 1 - spare)
    (first[lane], middle[lane], last[lane]) = (row[at], row[at + 1], row[at + 2])
  }

  second(first, middle, last)
}

inline fn twist(above: Row, below: Row) -> Row {
  var step = above, result = above
  for lane in 0..lanes { step[lane] = below[lane] - above[lane] }
  for lane in 0..lanes { result[lane] = step[min(lane + 1, lanes - 1)] - step[lane] }
  result
}

// Keeps each lane's longest vector, squared.
inline fn note_length(x: Row, y: Row, edit longest: Row) {
  for lane in 0..lanes {
    longest[lane] = greater(longest[lane], x[lane] * x[lane] + y[lane] * y[lane])
  }
}

// Sixteen points around a square from -1 to 1.
const ring_xs: Row = [
  -1.0, -0.5, 0.0, 0.5, 1.0, 1.0, 1.0, 1.0, 1.0, 0.5, 0.0, -0.5, -1.0, -1.0, -1.0, -1.0,
]

const ring_ys: Row = [
  -1.0, -1.0, -1.0, -1.0, -1.0, -0.5, 0.0, 0.5, 1.0, 1.0, 1.0, 1.0, 1.0, 0.5, 0.0, -0.5,
]

inline fn halo_lands(patch: Patch, width: Vec2<F32>, view: View) -> Bool {
  half = patch.size.scale(0.5)
  var xs = ring_xs, ys = ring_ys
  for lane in 0..lanes {
    xs[lane] = patch.corner.x + half.x + ring_xs[lane] * (half.x + width.x)
    ys[lane] = patch.corner.y + half.y + ring_ys[lane] * (half.y + width.y)
  }

  landings = view.trace(xs, ys)
  masks.bitmask_x16(lane => landings.landed[lane] == 0) == 0
}
