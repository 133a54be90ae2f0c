// Examines the pieces of a smooth patch from where their corners land, with a piece in each lane.
import masks
import vectors { Vec2, vec2 }
import ./filling { Parallelogram }
import ./floats { Row, greater, lesser, zeros }
import ./marks { Mark }
import ./optics { lanes }
import ./paper { Rows }
import ./patches {
  Cut, Patch, View, count_pieces, last_spacing, longest_step, most_pieces, smallest_side,
}
import ./pixels { Pixels }
import ./sheet { Sheet }
import ./smoothness { Smoothness }
import ./tile { Window }

// `xs` and `ys` are where the pieces' corners land, in pixels, row after row. A piece has the
// number of its first corner, so no piece has the last number in a row.
pub type Pieces {
  patch: Patch,
  smoothness: Smoothness,
  pub readonly size: Vec2<F32>,
  pub readonly tolerance: F32,
  pub readonly fill_cut: Cut,
  fill_margin: Vec2<F32>?,
  pub readonly corner_count: u8,
  stride: u8,
  xs: [F32; corner_room] = [0.0; corner_room],
  ys: [F32; corner_room] = [0.0; corner_room],
}

const corner_room = (most_pieces + 1) * (most_pieces + 1) + lanes - 1

// Returns none if a corner's line misses the mirror or the paper, so the patch isn't smooth after
// all.
pub simd fn Pieces.of(patch: Patch, cut: Cut, smoothness: Smoothness, view: View) -> Pieces? {
  claim if result is some(pieces) {
    pieces.corner_count == (cut.across + 1) * (cut.down + 1)
      and every number in 0..Int(pieces.corner_count) { pieces.has_corner(number, view) }
  }

  size = patch.piece_size(cut)
  fill_cut = smoothness.fill_cut(size)
  var pieces = Pieces {
    patch,
    smoothness,
    size,
    tolerance: smoothness.tolerance(size),
    fill_cut,
    fill_margin: smoothness.fill_margin(size, fill_cut),
    corner_count: (cut.across + 1) * (cut.down + 1),
    stride: cut.across + 1,
  }

  var first = 0
  while first < pieces.corner_count {
    invariant first % lanes == 0 and 0 <= first
    invariant every number in 0..min(first, pieces.corner_count) { pieces.has_corner(number, view) }

    (xs, ys) = pieces.points(first, 0.0)
    places = try land_all(xs, ys, min(pieces.corner_count - first, lanes), view)
    for lane in 0..lanes {
      (pieces.xs[first + lane], pieces.ys[first + lane]) = (places.0[lane], places.1[lane])
    }

    first += lanes
  }

  pieces
}

// Whether the plain version lands a corner's line on the paper, just where the corner is kept.
pub spec fn Pieces.has_corner(self, number: Int, view: View) -> Bool {
  0 <= number < corner_room
    and lands_at(
      @point(F32(number / lanes * lanes) + F32(number % lanes), 0.0),
      @corner(number),
      view,
    )
}

spec fn lands_at(point: Vec2<F32>, place: Vec2<F32>, view: View) -> Bool {
  landing = view.trace_one(point.x, point.y)
  view.grid.dot_under(landing) is not none
    and landing is some(on_table)
    and identical(place, view.grid.locate(on_table.x, on_table.y))
}

// Returns where some lines land, in pixels, or none if one of the first `count` isn't on the paper.
inline fn land_all(xs: Row, ys: Row, count: Int, view: View) -> (Row, Row)? {
  require 0 < count <= lanes
  claim if result is some(places) {
    every lane in 0..count {
      lands_at(vec2(xs[lane], ys[lane]), vec2(places.0[lane], places.1[lane]), view)
    }
  }

  landings = view.trace(xs, ys)
  wanted = u16((u32(1) << count) - 1)
  marked = Pixels.of(landings, wanted, view.grid).marked
  if marked != wanted { return none }
  var across = zeros, down = zeros
  for lane in 0..lanes {
    place = view.grid.locate(landings.x[lane], landings.y[lane])
    (across[lane], down[lane]) = (place.x, place.y)
  }

  (across, down)
}

pub fn Pieces.number(self, column: Int, row: Int) -> Int { row * @stride + column }

// Every piece's number is below this.
pub fn Pieces.end(self) -> Int { Int(@corner_count) - @stride - 1 }

inline fn Pieces.column_and_row(self, number: F32) -> (F32, F32) {
  row = ((number + 0.5) * (1.0 / F32(@stride))).floor()
  (number - row * F32(@stride), row)
}

// The point that's `share` of the way across and down a piece.
inline fn Pieces.point(self, number: F32, share: F32) -> Vec2<F32> {
  (column, row) = @column_and_row(number)
  vec2(@patch.corner.x + @size.x * (column + share), @patch.corner.y + @size.y * (row + share))
}

// The same for each piece in a batch.
inline fn Pieces.points(self, first: Int, share: F32) -> (Row, Row) {
  claim every lane in 0..lanes {
    identical(vec2(result.0[lane], result.1[lane]), @point(F32(first) + F32(lane), share))
  }

  var xs = zeros, ys = zeros
  for lane in 0..lanes {
    point = @point(F32(first) + F32(lane), share)
    (xs[lane], ys[lane]) = (point.x, point.y)
  }

  (xs, ys)
}

pub inline fn Pieces.piece(self, number: Int) -> Patch {
  (column, row) = @column_and_row(F32(number))
  @patch.piece(@size, column, row)
}

// Where a piece's corners land: its lower left in the picture, lower right, upper left, upper
// right.
data Corners { a: Vec2<F32>, b: Vec2<F32>, c: Vec2<F32>, d: Vec2<F32> }

pub inline fn Pieces.corner(self, number: Int) -> Vec2<F32> { vec2(@xs[number], @ys[number]) }

inline fn Pieces.corners(self, number: Int) -> Corners {
  above = number + @stride
  Corners { a: @corner(number), b: @corner(number + 1), c: @corner(above), d: @corner(above + 1) }
}

inline fn Corners.top(self) -> F32 { lesser(lesser(@a.y, @b.y), lesser(@c.y, @d.y)) }
inline fn Corners.bottom(self) -> F32 { greater(greater(@a.y, @b.y), greater(@c.y, @d.y)) }

pub inline fn Pieces.parallelogram(self, number: Int) -> Parallelogram {
  Corners { a, b, c, d } = @corners(number)
  Parallelogram {
    middle: a + ((b - a) + (c - a) + (d - a)).scale(0.25),
    across: ((b - a) + (d - c)).scale(0.5),
    down: ((c - a) + (d - b)).scale(0.5),
  }
}

pub inline fn Pieces.window(self, number: Int) -> Window {
  corners = @corners(number)
  left = lesser(lesser(corners.a.x, corners.b.x), lesser(corners.c.x, corners.d.x))
  Window {
    column: u16((left - @tolerance).to_int_clamped(0, 65_535)),
    rows: Rows.between(corners.top() - @tolerance, corners.bottom() + @tolerance),
  }
}

// What to do with sixteen pieces. Those in `solid` can be filled, and those in `partial` may have
// some ink. The rest have none for this sheet. Those in `deep` are all ink, whether solid or not.
pub type Batch {
  pub readonly solid: u16 = 0,
  pub readonly partial: u16 = 0,
  deep: u16 = 0,
  forecast: Forecast = Forecast {},
}

// What's known of a piece that can't be filled.
pub type Kind =
  | close      // It's uncut, because its lines land close together.
  | scattered  // It's uncut, because it's too small to cut.
  | sliver     // It's uncut, and all ink.
  | cut(Cut)
  | unknown  // Only tracing it will tell whether it's cut.

pub inline fn Batch.kind(self, lane: Int) -> Kind {
  require 0 <= lane < lanes

  bit = u16(1) << lane
  if (@forecast.close & ~@deep & bit) != 0 { return :close }
  if (@forecast.known & bit) == 0 { return :unknown }
  cut = Cut { across: u8(@forecast.across[lane]), down: u8(@forecast.down[lane]) }
  if not cut.is_whole() { :cut(cut) } else if (@deep & bit) != 0 { :sliver } else { :scattered }
}

// Examines the pieces from `first` on, and notes which of them each mark may touch.
pub simd fn Pieces.examine(
  self,
  first: Int,
  sheet: Sheet,
  marks: [Mark],
  edit touches: [u16],
) -> Batch {
  require 0 <= first <= corner_room - 2 * lanes, @stride < lanes, touches.size == marks.size

  (top, end) = (F32(sheet.start) - @tolerance, F32(sheet.end) + @tolerance)
  (across, last) = (F32(@stride - 1), F32(@end()))
  wanted = masks.bitmask_x16(lane => {
    number = F32(first) + F32(lane)
    corners = @corners(first + lane)
    is_piece = (@column_and_row(number).0 < across) & (number < last)
    is_piece & (corners.bottom() >= top) & (corners.top() < end)
  })

  if wanted == 0 { return Batch {} }

  (xs, ys) = @points(first, 0.5)
  half = @size.scale(0.5)
  wide_half = half + (@fill_margin else half)
  var touched: u16 = 0, deep: u16 = 0
  for i, mark in marks {
    touching = masks.bitmask_x16(lane => mark.may_touch(xs[lane], ys[lane], half))
    touches[i] = touching
    touched |= touching
    deep |= masks.bitmask_x16(lane => mark.fills(xs[lane], ys[lane], wide_half))
  }

  sides = @sides(first)
  solid = if @fill_margin is some(width) {
    @without_gaps(first, wanted & deep, sides, width)
  } else {
    0
  }

  Batch {
    solid,
    deep,
    partial: wanted & touched & ~solid,
    forecast: Forecast.of(sides, @size, @smoothness),
  }
}

// The longer of each piece's two sides, across and down, in a straight line from corner to corner.
data Sides { across: Row, down: Row }

inline fn Pieces.sides(self, first: Int) -> Sides {
  var sides = Sides { across: zeros, down: zeros }
  for lane in 0..lanes {
    Corners { a, b, c, d } = @corners(first + lane)
    sides.across[lane] = greater((b - a).length_squared(), (d - c).length_squared()).sqrt()
    sides.down[lane] = greater((c - a).length_squared(), (d - b).length_squared()).sqrt()
  }

  sides
}

// What the pieces' longest steps would turn out to be. `across` and `down` say how a piece is cut
// if it's in `known`. Those in `close` are sure to have no step over `longest_step`.
type Forecast {
  known: u16 = 0,
  close: u16 = 0,
  across: [i32; lanes] = [1; lanes],
  down: [i32; lanes] = [1; lanes],
}

// A side's steps can't all be shorter than a fifteenth of it, or be much longer.
inline fn Forecast.of(sides: Sides, size: Vec2<F32>, smoothness: Smoothness) -> Forecast {
  (less, more) = smoothness.step_allowances(size)
  var across = [i32(0); lanes], down = [i32(0); lanes]
  per_step: F32 = 1.0 / F32(lanes - 1)
  for lane in 0..lanes {
    across[lane] = count_pieces(sides.across[lane] * per_step + more.x, size.x)
    down[lane] = count_pieces(sides.down[lane] * per_step + more.y, size.y)
  }

  known = masks.bitmask_x16(lane => {
    (across[lane] == count_pieces(sides.across[lane] * per_step - less, size.x))
      & (down[lane] == count_pieces(sides.down[lane] * per_step - less, size.y))
  })

  close = masks.bitmask_x16(lane => {
    (sides.across[lane] * per_step + more.x <= longest_step)
      & (sides.down[lane] * per_step + more.y <= longest_step)
  })

  Forecast { known, close, across, down }
}

// Returns those `deep` pieces in which, and for `margin` around which, every pixel is reached by
// some line once all the cutting is done.
inline fn Pieces.without_gaps(self, first: Int, deep: u16, sides: Sides, margin: Vec2<F32>) -> u16 {
  Smoothness { bend, twist, noise, .. } = @smoothness

  // A stretch is in pixels to a unit of the picture. This is how far it can be from a side's.
  reach = @size.scale(0.5) + margin
  spread = vec2(
    bend.x * reach.x + twist * reach.y + noise / @size.x,
    bend.y * reach.y + twist * reach.x + noise / @size.y,
  )
  per_size = vec2(1.0 / @size.x, 1.0 / @size.y)

  // Nearly everywhere, cutting goes on until no step is over `longest_step`.
  most_stretch = (longest_step - noise) / widest_last_spacing
  closed = masks.bitmask_x16(lane => {
    (sides.across[lane] * per_size.x + spread.x <= most_stretch)
      & (sides.down[lane] * per_size.y + spread.y <= most_stretch)
  })

  if (deep & ~closed) == 0 { return deep }

  // Around a cone's tip it stops short. But there a patch lands as a sliver, with its rows almost
  // on top of each other, so it's enough that the steps along them are short. Or along its columns.
  finest = vec2(last_spacing(@size.x), last_spacing(@size.y))
  covered = masks.bitmask_x16(lane => {
    Parallelogram { across, down, .. } = @parallelogram(first + lane)
    area = across.cross(down).abs() + noise * (sides.across[lane] + sides.down[lane])
    swell = area * per_size.x * per_size.y * swell_allowance
    rows = Strands {
      least: across.length_squared().sqrt() * per_size.x - spread.x,
      most: sides.across[lane] * per_size.x + spread.x,
      most_square: square_length(across) * per_size.x + spread.x,
      finest: finest.x,
    }

    columns = Strands {
      least: down.length_squared().sqrt() * per_size.y - spread.y,
      most: sides.down[lane] * per_size.y + spread.y,
      most_square: square_length(down) * per_size.y + spread.y,
      finest: finest.y,
    }

    rows.cover(columns, swell, noise) | columns.cover(rows, swell, noise)
  })

  deep & (closed | covered)
}

// The furthest apart in the picture that lines can be when their patch is too small to cut.
const widest_last_spacing = 2.0 * smallest_side / F32(lanes - 1)

// A piece's area on the mat isn't spread quite evenly.
const swell_allowance: F32 = 1.3

// How far a vector goes across or down, whichever is more.
inline fn square_length(vector: Vec2<F32>) -> F32 { greater(vector.x.abs(), vector.y.abs()) }

// A patch's rows of lines, or its columns: the least and the most that they're stretched along
// their length, and the spacing of their lines if they're cut as far as can be. `most_square` is by
// `square_length`.
data Strands { least: F32, most: F32, most_square: F32, finest: F32 }

// Whether every pixel has a line from one of these strands. `swell` is the pixels to a unit of
// area.
inline fn Strands.cover(self, crossing: Strands, swell: F32, noise: F32) -> Bool {
  // A cut that was meant to be the last can leave a step a little too long, and too small to cut.
  settled = longest_step * 1.02 + 2.0 * noise
  step = greater(settled, @most * @finest) + noise
  gap = greater(crossing.finest, settled / crossing.least) * swell / @least

  // A pixel's middle is within a whole gap of a strand, even where two patches meet, and within
  // half a step of a line from there. That line has to be in the pixel's square, or the circle
  // inside it.
  radius = 0.49 - noise
  in_square = 0.5 * (greater(settled, @most_square * @finest) + noise) + gap <= radius
  in_circle = 0.25 * step * step + gap * gap <= radius * radius.abs()
  (@least > 0.0) & (crossing.least > 0.0) & (in_square | in_circle)
}
