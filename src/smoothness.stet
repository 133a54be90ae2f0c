// Measures how evenly a patch's sight lines land, so that something can be said about the lines
// between them without tracing those. Lengths on the mat are in pixels.
//
// The bounds come from differences between the traced lines, with room to spare. They're estimates,
// and it's the tests that show they leave every mat just as it would be with all its lines traced.
import masks
import vectors { Vec2, vec2 }
import ./floats { Row, greater, greatest, least, lesser, zeros }
import ./optics { lanes }
import ./paper { Rows }
import ./patches { Cut, Lattice, Patch, View, most_pieces }
import ./picture { cell_side }

// It holds throughout a patch. `bend` and `twist` bound the second derivatives of a line's landing
// by its place in the picture. `noise` bounds what rounding adds to the distance between landings.
//
// `pixel` bounds how far apart in the picture two lines are if they land within a pixel of each
// other. All of this also holds for `halo` beyond the patch.
pub data Smoothness { bend: Vec2<F32>, twist: F32, noise: F32, pixel: Vec2<F32>, halo: Vec2<F32> }

// A patch is smooth if one step differs from the next by at most this share. That keeps it a few of
// its own widths away from a cone's tip and a mirror's edge.
const most_change: F32 = 0.02

// A patch's roughness is its largest fourth difference.
const usual_roughness: F32 = 0.02
const most_roughness: F32 = 2.0

// This covers the rounding of the landings themselves.
const least_noise: F32 = 0.003

// The share by which the stretch may change across a halo.
const most_halo_change: F32 = 0.15

// The bend between two lines may be greater than it is at them.
const bend_allowance: F32 = 1.5

// And the picture may be squeezed more between two lines than it is at them.
const pixel_allowance: F32 = 1.1

// A piece isn't filled if its lines may land further than this from a parallelogram.
const most_tolerance: F32 = 1.0

// Returns the smoothness, and the rows that the patch can ink, or none if the patch isn't smooth or
// may not land wholly on the paper. `steps` are its longest, across and down.
pub simd fn measure(
  patch: Patch,
  rows: Lattice,
  steps: Vec2<F32>,
  view: View,
) -> (Smoothness, Rows)? {
  (low, high) = try bounds(rows, view)
  found = differences(rows, view.grid.dots_per_mm())
  second = max(found.across, found.down)
  is_even = second <= most_change * max(steps.x, steps.y) + found.fourth
  if not (is_even and found.fourth <= most_roughness) { return none }

  // Fourth differences are nearly all rounding, and magnify it about threefold. They can miss
  // rounding that's the same from one line to the next, so the worst of that is added. Large ones
  // may mean that a cone's tip is near, and are taken at their full size.
  rounding = max(found.fourth * 0.5, found.fourth - usual_roughness)
  spacing = patch.size.scale(1.0 / F32(lanes - 1))
  slip = view.placement.slip(view.scene, patch.corner, patch.corner + patch.size)
  noise = rounding + steps.x * slip.x / spacing.x + steps.y * slip.y / spacing.y + least_noise

  spare = second + 2.0 * noise + 3.0 * most_tolerance + 1.0
  (outer_low, outer_high) = (low - vec2(spare, spare), high + vec2(spare, spare))
  if not (view.grid.holds(outer_low) and view.grid.holds(outer_high)) { return none }

  // Lines are traced outside the patch, to see that the mirror doesn't end there.
  if trace_ring(patch, patch.size.scale(0.25), view).landed != all_lanes { return none }

  bend = vec2(found.across / (spacing.x * spacing.x), found.down / (spacing.y * spacing.y))
  twisting = found.both / (spacing.x * spacing.y)
  pixel = squeeze(rows).times(spacing).scale(pixel_allowance / view.grid.dots_per_mm())

  // The halo is as wide as a fill can need, if the stretch changes little over that distance.
  stretch = max(steps.x / spacing.x, steps.y / spacing.y)
  steady = most_halo_change * stretch / max(max(bend.x, bend.y), twisting)
  halo = pixel.scale(1.0 + 2.0 * most_tolerance).min(vec2(steady, steady))

  // Its pixels are inked by the lines of neighbouring patches. Those are only cut as they should be
  // if their own lines land, which may be as far apart as a whole cell's.
  beyond = halo.scale(1.3) + vec2(cell_side, cell_side).scale(1.0 / F32(lanes - 1))
  has_halo = trace_ring(patch, beyond, view).on_paper == all_lanes

  smoothness = Smoothness {
    bend: bend.scale(bend_allowance),
    twist: twisting * bend_allowance,
    noise,
    pixel,
    halo: if has_halo { halo } else { vec2(0.0, 0.0) },
  }

  (smoothness, Rows.between(outer_low.y, outer_high.y))
}

// How far a line of a patch of this size may land from where its corners' lines suggest.
pub inline fn Smoothness.tolerance(self, size: Vec2<F32>) -> F32 {
  (@bend.x * size.x * size.x + @bend.y * size.y * size.y + 2.0 * @twist * size.x * size.y) / 8.0
    + @noise
    + pixel_rounding
}

// Returns how much shorter than a fifteenth of its longer side the longest step in a piece of this
// size may be, and how much longer, across and down.
pub inline fn Smoothness.step_allowances(self, size: Vec2<F32>) -> (F32, Vec2<F32>) {
  per_step: F32 = 1.0 / F32(lanes - 1)
  in_side = (@noise + pixel_rounding) * per_step
  bent = @bend.times(size).times(size).scale(0.5 * per_step)
  (in_side, bent + vec2(in_side + @noise, in_side + @noise))
}

// How to cut a solid piece of this size so that the parts are within `most_tolerance`, if it can
// be.
pub inline fn Smoothness.fill_cut(self, size: Vec2<F32>) -> Cut {
  flat = @tolerance(vec2(0.0, 0.0))
  wanted = ((@tolerance(size) - flat) / (most_tolerance - flat)).sqrt().ceil()
  count = u8(wanted.to_int_clamped(1, most_pieces))
  Cut { across: count, down: count }
}

// Returns how far beyond a piece of this size there has to be ink, for each pixel that's within the
// tolerance of its parallelograms to be reached by inked lines alone. It's none if that isn't
// known.
pub inline fn Smoothness.fill_margin(self, size: Vec2<F32>, cut: Cut) -> Vec2<F32>? {
  tolerance = @tolerance(size.scale(1.0 / F32(cut.across)))
  margin = @pixel.scale(1.0 + 2.0 * tolerance)
  if tolerance <= most_tolerance and margin.x <= @halo.x and margin.y <= @halo.y {
    margin
  } else {
    none
  }
}

// An F32 holds a place on the largest mat to about 1/256 of a pixel.
const pixel_rounding: F32 = 0.01

// Returns the corners of the box around a patch's landings, or none if a line doesn't land.
inline fn bounds(rows: Lattice, view: View) -> (Vec2<F32>, Vec2<F32>)? {
  var left = rows[0].x
  var right = rows[0].x
  var near = rows[0].y
  var far = rows[0].y
  var landed = rows[0].landed
  for row in rows {
    for lane in 0..lanes {
      (left[lane], right[lane]) =
        (lesser(left[lane], row.x[lane]), greater(right[lane], row.x[lane]))
      (near[lane], far[lane]) = (lesser(near[lane], row.y[lane]), greater(far[lane], row.y[lane]))
      landed[lane] &= row.landed[lane]
    }
  }

  if masks.bitmask_x16(lane => landed[lane] == 0) != 0 { return none }
  (view.grid.locate(least(left), greatest(far)), view.grid.locate(greatest(right), least(near)))
}

// The largest second differences in a row, in a column and across both, and the largest fourth one.
data Differences { across: F32, down: F32, both: F32, fourth: F32 }

inline fn differences(rows: Lattice, scale: F32) -> Differences {
  var across = zeros, down = zeros, both = zeros, fourth = zeros
  for row in 0..lanes {
    (x, y) = (along(rows[row].x, 2), along(rows[row].y, 2))
    note_length(x, y, edit across)
    note_length(along(x, 4), along(y, 4), edit fourth)
  }

  var x = rows[0].x, y = rows[0].y, older_x = x, older_y = y, oldest_x = x, oldest_y = y
  for row in 2..lanes {
    (oldest_x, oldest_y, older_x, older_y) = (older_x, older_y, x, y)
    x = second(rows[row - 2].x, rows[row - 1].x, rows[row].x)
    y = second(rows[row - 2].y, rows[row - 1].y, rows[row].y)
    note_length(x, y, edit down)
    if row >= 4 {
      note_length(second(oldest_x, older_x, x), second(oldest_y, older_y, y), edit fourth)
    }
  }

  for row in 1..lanes {
    note_length(twist(rows[row - 1].x, rows[row].x), twist(rows[row - 1].y, rows[row].y), edit both)
  }

  Differences {
    across: greatest(across).sqrt() * scale,
    down: greatest(down).sqrt() * scale,
    both: greatest(both).sqrt() * scale,
    fourth: greatest(fourth).sqrt() * scale,
  }
}

inline fn second(first: Row, middle: Row, last: Row) -> Row {
  var result = first
  for lane in 0..lanes {
    result[lane] = (last[lane] - middle[lane]) - (middle[lane] - first[lane])
  }

  result
}

// The second differences along a row. The last `spare` lanes have none, and repeat the one before.
inline fn along(row: Row, spare: Int) -> Row {
  require 2 <= spare <= 4

  var first = row, middle = row, last = row
  for lane in 0..lanes {
    at = min(lane, lanes - 1 - spare)
    (first[lane], middle[lane], last[lane]) = (row[at], row[at + 1], row[at + 2])
  }

  second(first, middle, last)
}

inline fn twist(above: Row, below: Row) -> Row {
  var step = above, result = above
  for lane in 0..lanes { step[lane] = below[lane] - above[lane] }
  for lane in 0..lanes { result[lane] = step[min(lane + 1, lanes - 1)] - step[lane] }
  result
}

// Keeps each lane's longest vector, squared.
inline fn note_length(x: Row, y: Row, edit longest: Row) {
  for lane in 0..lanes {
    longest[lane] = greater(longest[lane], x[lane] * x[lane] + y[lane] * y[lane])
  }
}

// The most steps, across and down, between two lines that land within 1 mm of each other each way.
inline fn squeeze(rows: Lattice) -> Vec2<F32> {
  var across = zeros, down = zeros
  for row in [0, 7, 14] {
    (here, above) = (rows[row], rows[row + 1])
    for lane in 0..lanes {
      (from, to) = (min(lane, lanes - 2), min(lane + 1, lanes - 1))
      (across_x, across_y) = (here.x[to] - here.x[from], here.y[to] - here.y[from])
      (down_x, down_y) = (above.x[lane] - here.x[lane], above.y[lane] - here.y[lane])
      per_area = 1.0 / greater((across_x * down_y - across_y * down_x).abs(), 1e-20)
      across[lane] = greater(across[lane], (down_x.abs() + down_y.abs() + 1e-10) * per_area)
      down[lane] = greater(down[lane], (across_x.abs() + across_y.abs() + 1e-10) * per_area)
    }
  }

  vec2(greatest(across), greatest(down))
}

// Sixteen points around a square from -1 to 1.
const ring_xs: Row = [
  -1.0, -0.5, 0.0, 0.5, 1.0, 1.0, 1.0, 1.0, 1.0, 0.5, 0.0, -0.5, -1.0, -1.0, -1.0, -1.0,
]

const ring_ys: Row = [
  -1.0, -1.0, -1.0, -1.0, -1.0, -0.5, 0.0, 0.5, 1.0, 1.0, 1.0, 1.0, 1.0, 0.5, 0.0, -0.5,
]

const all_lanes: u16 = 0xffff

// Which of the lines around a patch land, and which of those are on the paper.
data Ring { landed: u16, on_paper: u16 }

inline fn trace_ring(patch: Patch, width: Vec2<F32>, view: View) -> Ring {
  half = patch.size.scale(0.5)
  var xs = ring_xs, ys = ring_ys
  for lane in 0..lanes {
    xs[lane] = patch.corner.x + half.x + ring_xs[lane] * (half.x + width.x)
    ys[lane] = patch.corner.y + half.y + ring_ys[lane] * (half.y + width.y)
  }

  landings = view.trace(xs, ys)
  landed = masks.bitmask_x16(lane => landings.landed[lane] != 0)
  held =
    masks.bitmask_x16(lane => view.grid.holds(view.grid.locate(landings.x[lane], landings.y[lane])))
  Ring { landed, on_paper: landed & held }
}
