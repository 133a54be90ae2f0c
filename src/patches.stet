// Says which sight lines make up a mat.
//
// The picture is divided into patches of 16 by 16 lines. Where neighbouring lines land far enough
// apart to skip a pixel, the patch is cut into smaller ones, which take its place. So gaps are
// closed by more sight lines. A mat has ink just where the lines of the uncut patches put it.
import vectors { Vec2, vec2 }
import ./clipping
import ./fit { Placement }
import ./floats { lesser }
import ./marks { Mark, covered }
import ./optics { Landings, Scene, lanes }
import ./paper { Dot, Grid }
import ./pixels { Pixels }

// In pixels. A lattice whose steps are under 1/√2 has a point in every pixel, however it's turned.
pub const longest_step: F32 = 0.7

// The stretch is endless at a cone's tip and a mirror's edge, so cutting has to stop somewhere.
// This side puts lines a millionth of the picture apart, which an F32 can still tell apart well.
pub const smallest_side: F32 = 1.5e-5

// Stretch varies within a patch, so it's measured again after a cut into this many.
pub const most_pieces = 8

// Areas are shares of the picture's square. `lost_area` is that of the lines in ink that left no
// mark. `is_clipped` says whether any of the drawing is left off, which may be too little to
// measure.
pub data Tally {
  lines: Int = 0,
  ink_area: F64 = 0.0,
  lost_area: F64 = 0.0,
  is_clipped: Bool = false,
}

pub fn Tally.add(edit self, other: Tally) {
  claim @is_clipped == (old @is_clipped or other.is_clipped)

  @lines += other.lines
  @ink_area += other.ink_area
  @lost_area += other.lost_area
  @is_clipped = @is_clipped or other.is_clipped
}

// Returns about what share of the ink was left off, or none if none was.
pub fn Tally.lost_share(self) -> F64? {
  claim (result is not none) == @is_clipped

  if @is_clipped { @lost_area / @ink_area } else { none }
}

pub fn area_of_line(patch_size: Vec2<F32>) -> F64 {
  F64(patch_size.x) * F64(patch_size.y) / F64(lanes * lanes)
}

pub data View { scene: Scene, placement: Placement, grid: Grid }

pub spec fn View.trace_one(self, x: F32, y: F32) -> Vec2<F32>? {
  @placement.trace_one(@scene, x, y)
}

pub inline fn View.trace(self, xs: [F32; lanes], ys: [F32; lanes]) -> Landings {
  claim every lane in 0..lanes { identical(result.get(lane), @trace_one(xs[lane], ys[lane])) }

  @placement.trace(@scene, xs, ys)
}

// A rectangle within one of the picture's cells. Its outer lines are on its edges, so it shares
// them with its neighbours, and no step between two patches goes unmeasured.
pub data Patch { corner: Vec2<F32>, size: Vec2<F32> }

// Where a patch's lines land, row by row.
pub type Lattice = [Landings; lanes]

// How far across a patch each of its lines is, from 0 to 1.
pub const shares = even_shares()

fn even_shares() -> [F32; lanes] {
  var spread = [F32(0); lanes]
  for lane in 0..lanes { spread[lane] = F32(lane) / F32(lanes - 1) }
  spread
}

// Where the line in one of a patch's columns and rows goes through the picture.
pub spec fn Patch.point(self, column: Int, row: Int) -> Vec2<F32> {
  vec2(
    @corner.x + @size.x * (shares.get(column) else 0.0),
    @corner.y + @size.y * (shares.get(row) else 0.0),
  )
}

// Where the plain version lands that line.
pub spec fn Patch.landing(self, column: Int, row: Int, view: View) -> Vec2<F32>? {
  view.trace_one(@point(column, row).x, @point(column, row).y)
}

// The pixel that it marks if it's in ink, or none if it misses the mirror or the paper.
pub spec fn Patch.dot(self, column: Int, row: Int, view: View) -> Dot? {
  view.grid.dot_under(@landing(column, row, view))
}

pub spec fn Patch.is_in_ink(self, column: Int, row: Int, marks: [Mark]) -> Bool {
  any mark in marks { mark.covers(@point(column, row).x, @point(column, row).y) }
}

// Whether a line of the patch goes through ink and lands on a pixel.
pub spec fn Patch.inks(self, dot: Dot, marks: [Mark], view: View) -> Bool {
  any row in 0..lanes { @row_inks(row, dot, marks, view) }
}

pub spec fn Patch.row_inks(self, row: Int, dot: Dot, marks: [Mark], view: View) -> Bool {
  opaque

  any column in 0..lanes {
    @is_in_ink(column, row, marks) and @dot(column, row, view) == dot
  }
}

// Whether a lattice has the plain version's landing for each of a patch's lines.
pub spec fn Patch.is_traced(self, rows: Lattice, view: View) -> Bool {
  every row in 0..lanes {
    every column in 0..lanes {
      identical(rows[row].get(column), @landing(column, row, view))
    }
  }
}

pub inline fn Patch.xs(self) -> [F32; lanes] {
  claim every column in 0..lanes { identical(result[column], @point(column, 0).x) }

  var xs = shares
  for lane in 0..lanes { xs[lane] = @corner.x + @size.x * shares[lane] }
  xs
}

pub inline fn Patch.y(self, row: Int) -> F32 {
  claim identical(result, @point(0, row).y)

  @corner.y + @size.y * shares[row]
}

pub simd fn Patch.trace(self, view: View, edit rows: Lattice) {
  claim @is_traced(rows, view)

  xs = @xs()
  for row in 0..lanes {
    invariant every done in 0..row {
      every column in 0..lanes {
        identical(rows[done].get(column), @landing(column, done, view))
      }
    }

    rows[row] = view.trace(xs, [@y(row); lanes])
  }
}

// Returns the furthest apart, in pixels, that two neighbours land: in a row, and in a column.
pub simd fn longest_steps(rows: Lattice, grid: Grid) -> Vec2<F32> {
  var across = [F32(0); lanes], down = [F32(0); lanes]
  for row in 0..lanes {
    here = rows[row]
    var beside = here
    for lane in 0..lanes {
      next = min(lane + 1, lanes - 1)
      beside.x[lane] = here.x[next]
      beside.y[lane] = here.y[next]
      beside.landed[lane] = here.landed[next]
    }

    note_steps(here, beside, grid, edit across)
    note_steps(here, rows[max(row - 1, 0)], grid, edit down)
  }

  var longest = vec2(F32(0), F32(0))
  for lane in 0..lanes {
    longest = vec2(max(longest.x, across[lane]), max(longest.y, down[lane]))
  }

  longest.map(squared => squared.sqrt() * grid.dots_per_mm())
}

// Keeps each lane's longest step, squared. One counts if both lines land, and either is on paper.
inline fn note_steps(from: Landings, to: Landings, grid: Grid, edit longest: [F32; lanes]) {
  for lane in 0..lanes {
    (dx, dy) = (to.x[lane] - from.x[lane], to.y[lane] - from.y[lane])
    squared = dx * dx + dy * dy
    both_land = (from.landed[lane] & to.landed[lane]) != 0
    on_paper = grid.holds(grid.locate(from.x[lane], from.y[lane]))
      | grid.holds(grid.locate(to.x[lane], to.y[lane]))
    longest[lane] = if both_land & on_paper & (squared > longest[lane]) {
      squared
    } else {
      longest[lane]
    }
  }
}

// How a patch is cut. One piece each way leaves it whole.
pub data Cut { across: Count, down: Count }
type Count = u8 where 1 <= it <= most_pieces

pub fn Cut.is_whole(self) -> Bool { @across == 1 and @down == 1 }

pub fn Patch.cut_for(self, steps: Vec2<F32>) -> Cut {
  Cut { across: u8(count_pieces(steps.x, @size.x)), down: u8(count_pieces(steps.y, @size.y)) }
}

// How many pieces to cut a side into. A little is added, so that they seldom need a second cut.
pub inline fn count_pieces(step: F32, side: F32) -> i32 {
  wanted = if step <= longest_step { 1.0 } else { (step * 1.02 / longest_step).ceil() }
  i32(lesser(wanted, side / smallest_side).to_int_clamped(1, most_pieces))
}

// How far apart the lines along a side are once it's been cut as far as it can be.
pub fn last_spacing(side: F32) -> F32 {
  var last = side
  while last / smallest_side >= 2.0 { last /= F32(count_pieces(F32.max_value(), last)) }
  last / F32(lanes - 1)
}

pub inline fn Patch.piece_size(self, cut: Cut) -> Vec2<F32> {
  vec2(@size.x / F32(cut.across), @size.y / F32(cut.down))
}

pub inline fn Patch.piece(self, size: Vec2<F32>, column: F32, row: F32) -> Patch {
  Patch { corner: @corner + size.times(vec2(column, row)), size }
}

// Replaces `dots` with those of an uncut patch, and returns the areas of its ink and of what's
// lost.
pub simd fn Patch.find_dots(
  self,
  rows: Lattice,
  marks: [Mark],
  view: View,
  edit dots: List<Dot>,
) -> Tally {
  proved require @is_traced(rows, view)

  // No other line leaves a mark, and none of those lines is skipped.
  claim every dot: Dot { dots.has(dot) == @inks(dot, marks, view) }
  claim every dot in dots { view.grid.is_inside(dot) }
  claim result.is_clipped == clipping.loses_ink(self, marks, view)

  xs = @xs()
  dots.clear()
  var inked = 0
  for row in 0..lanes {
    invariant every dot: Dot {
      dots.has(dot) == any done in 0..row { @row_inks(done, dot, marks, view) }
    }

    inked += @add_row(row, xs, rows[row], marks, view, edit dots).count_ones()
  }

  area = area_of_line(@size)
  Tally {
    ink_area: F64(inked) * area,
    lost_area: F64(inked - dots.size) * area,
    is_clipped: clipping.is_clipped(self, rows, marks, view),
  }
}

// Adds the dots of one row, and returns a bit for each of its lines that's in ink.
inline fn Patch.add_row(
  self,
  row: Int,
  xs: [F32; lanes],
  landings: Landings,
  marks: [Mark],
  view: View,
  edit dots: List<Dot>,
) -> u16 {
  proved require every column in 0..lanes {
    identical(xs[column], @point(column, 0).x)
      and identical(landings.get(column), @landing(column, row, view))
  }

  claim every dot: Dot {
    dots.has(dot) == ((old dots).has(dot) or @row_inks(row, dot, marks, view))
  }

  in_ink = covered(marks, xs, [@y(row); lanes])
  pixels = Pixels.of(landings, in_ink, view.grid)
  prove every dot: Dot {
    every column in 0..lanes {
      pixels.marks(column, dot)
        == (@is_in_ink(column, row, marks) and @dot(column, row, view) == dot)
    }
  }

  pixels.add_to(edit dots)
  in_ink
}
