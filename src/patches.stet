// Says which sight lines make up a mat.
//
// The picture is divided into patches of 16 by 16 lines. Where neighbouring lines land far enough
// apart to skip a pixel, the patch is cut into smaller ones, which take its place. So gaps are
// closed by more sight lines. A mat has ink just where the lines of the uncut patches put it.
import masks
import vectors { Vec2, vec2 }
import ./fit { Placement }
import ./floats { lesser }
import ./marks { Mark }
import ./optics { Landings, Scene, lanes }
import ./paper { Dot, Grid }
import ./picture { cell_side }

// In pixels. A lattice whose steps are under 1/√2 has a point in every pixel, however it's turned.
pub const longest_step: F32 = 0.7

// The stretch is endless at a cone's tip and a mirror's edge, so cutting has to stop somewhere.
// This side puts lines a millionth of the picture apart, which an F32 can still tell apart well.
pub const smallest_side: F32 = 1.5e-5

// Stretch varies within a patch, so it's measured again after a cut into this many.
pub const most_pieces = 8

// Areas are shares of the picture's square. `lost_area` is the ink that left no mark.
pub data Tally { lines: Int = 0, ink_area: F64 = 0.0, lost_area: F64 = 0.0 }

pub fn Tally.add(edit self, other: Tally) {
  @lines += other.lines
  @ink_area += other.ink_area
  @lost_area += other.lost_area
}

// Returns the share of the ink that left no mark, or none if it all did. The few lines that are
// too close to a cone's tip to have a direction add up to far less than one line of a whole cell.
pub fn Tally.lost_share(self) -> F64? {
  if @lost_area < area_of_line(vec2(cell_side, cell_side)) / 2.0 {
    none
  } else {
    @lost_area / @ink_area
  }
}

pub fn area_of_line(patch_size: Vec2<F32>) -> F64 {
  F64(patch_size.x) * F64(patch_size.y) / F64(lanes * lanes)
}

pub data View { scene: Scene, placement: Placement, grid: Grid }

pub inline fn View.trace(self, xs: [F32; lanes], ys: [F32; lanes]) -> Landings {
  @placement.trace(@scene, xs, ys)
}

// A rectangle within one of the picture's cells. Its outer lines are on its edges, so it shares
// them with its neighbours, and no step between two patches goes unmeasured.
pub data Patch { corner: Vec2<F32>, size: Vec2<F32> }

// Where a patch's lines land, row by row.
pub type Lattice = [Landings; lanes]

// How far across a patch each of its lines is, from 0 to 1.
pub const shares = even_shares()

fn even_shares() -> [F32; lanes] {
  var spread = [F32(0); lanes]
  for lane in 0..lanes { spread[lane] = F32(lane) / F32(lanes - 1) }
  spread
}

pub inline fn Patch.xs(self) -> [F32; lanes] {
  var xs = shares
  for lane in 0..lanes { xs[lane] = @corner.x + @size.x * shares[lane] }
  xs
}

pub inline fn Patch.y(self, row: Int) -> F32 { @corner.y + @size.y * shares[row] }

pub simd fn Patch.trace(self, view: View, edit rows: Lattice) {
  xs = @xs()
  for row in 0..lanes { rows[row] = view.trace(xs, [@y(row); lanes]) }
}

// Returns the furthest apart, in pixels, that two neighbours land: in a row, and in a column.
pub simd fn longest_steps(rows: Lattice, grid: Grid) -> Vec2<F32> {
  var across = [F32(0); lanes], down = [F32(0); lanes]
  for row in 0..lanes {
    here = rows[row]
    var beside = here
    for lane in 0..lanes {
      next = min(lane + 1, lanes - 1)
      beside.x[lane] = here.x[next]
      beside.y[lane] = here.y[next]
      beside.landed[lane] = here.landed[next]
    }

    note_steps(here, beside, grid, edit across)
    note_steps(here, rows[max(row - 1, 0)], grid, edit down)
  }

  var longest = vec2(F32(0), F32(0))
  for lane in 0..lanes {
    longest = vec2(max(longest.x, across[lane]), max(longest.y, down[lane]))
  }

  longest.map(squared => squared.sqrt() * grid.dots_per_mm())
}

// Keeps each lane's longest step, squared. One counts if both lines land, and either is on paper.
inline fn note_steps(from: Landings, to: Landings, grid: Grid, edit longest: [F32; lanes]) {
  for lane in 0..lanes {
    (dx, dy) = (to.x[lane] - from.x[lane], to.y[lane] - from.y[lane])
    squared = dx * dx + dy * dy
    both_land = (from.landed[lane] & to.landed[lane]) != 0
    on_paper = grid.holds(grid.locate(from.x[lane], from.y[lane]))
      | grid.holds(grid.locate(to.x[lane], to.y[lane]))
    longest[lane] = if both_land & on_paper & (squared > longest[lane]) {
      squared
    } else {
      longest[lane]
    }
  }
}

// How a patch is cut. One piece each way leaves it whole.
pub data Cut { across: Count, down: Count }
type Count = u8 where 1 <= it <= most_pieces

pub fn Cut.is_whole(self) -> Bool { @across == 1 and @down == 1 }

pub fn Patch.cut_for(self, steps: Vec2<F32>) -> Cut {
  Cut { across: u8(count_pieces(steps.x, @size.x)), down: u8(count_pieces(steps.y, @size.y)) }
}

// How many pieces to cut a side into. A little is added, so that they seldom need a second cut.
pub inline fn count_pieces(step: F32, side: F32) -> i32 {
  wanted = if step <= longest_step { 1.0 } else { (step * 1.02 / longest_step).ceil() }
  i32(lesser(wanted, side / smallest_side).to_int_clamped(1, most_pieces))
}

// How far apart the lines along a side are once it's been cut as far as it can be.
pub fn last_spacing(side: F32) -> F32 {
  var last = side
  while last / smallest_side >= 2.0 { last /= F32(count_pieces(F32.max_value(), last)) }
  last / F32(lanes - 1)
}

pub inline fn Patch.piece_size(self, cut: Cut) -> Vec2<F32> {
  vec2(@size.x / F32(cut.across), @size.y / F32(cut.down))
}

pub inline fn Patch.piece(self, size: Vec2<F32>, column: F32, row: F32) -> Patch {
  Patch { corner: @corner + size.times(vec2(column, row)), size }
}

// Replaces `dots` with those of an uncut patch, and returns the areas of its ink and of what's
// lost.
pub simd fn Patch.find_dots(
  self,
  rows: Lattice,
  marks: [Mark],
  grid: Grid,
  edit dots: List<Dot>,
) -> Tally {
  xs = @xs()
  dots.clear()
  var inked = 0
  for row in 0..lanes {
    y = @y(row)
    var in_ink: u16 = 0
    for mark in marks {
      in_ink |= masks.bitmask_x16(lane => mark.covers(xs[lane], y))
    }

    inked += in_ink.count_ones()
    add_dots(rows[row], in_ink, grid, edit dots)
  }

  area = area_of_line(@size)
  Tally { ink_area: F64(inked) * area, lost_area: F64(inked - dots.size) * area }
}

// Adds a dot for each line that goes through ink and lands on the paper. `in_ink` has a bit a lane.
inline fn add_dots(landings: Landings, in_ink: u16, grid: Grid, edit dots: List<Dot>) {
  // No other line leaves a mark, and none of those lines is skipped.
  claim dots.size >= (old dots).size and dots[..(old dots).size] == old dots
  claim every i in (old dots).size..dots.size {
    any lane in 0..lanes {
      has_bit(in_ink, lane) and lands_on(landings.get(lane), grid, dots[i])
    }
  }

  claim every lane in 0..lanes {
    if has_bit(in_ink, lane) and reaches_paper(landings.get(lane), grid) {
      any i in (old dots).size..dots.size { lands_on(landings.get(lane), grid, dots[i]) }
    }
  }

  var columns = [i32(0); lanes], rows = [i32(0); lanes]
  for lane in 0..lanes {
    place = grid.locate(landings.x[lane], landings.y[lane])
    columns[lane] = i32(place.x.to_int_clamped(0, 65_535))
    rows[lane] = i32(place.y.to_int_clamped(0, 65_535))
  }

  on_paper = masks.bitmask_x16(lane => {
    (landings.landed[lane] != 0) & grid.holds(grid.locate(landings.x[lane], landings.y[lane]))
  })

  var left = u64(in_ink & on_paper)
  spec var from = 0
  while left != 0 {
    invariant every k in 0..64 {
      has_bit(left, k)
        == (from <= k < lanes and has_bit(in_ink, k) and reaches_paper(landings.get(k), grid))
    }

    invariant every k in 0..from {
      if has_bit(in_ink, k) and reaches_paper(landings.get(k), grid) {
        any i in (old dots).size..dots.size { lands_on(landings.get(k), grid, dots[i]) }
      }
    }

    lane = masks.first_set_bit(left)
    spec from = lane + 1
    dots.push(Dot { column: u16(columns[lane]), row: u16(rows[lane]) })
    left = masks.clear_first_set_bit(left)
  }
}

spec fn reaches_paper(landing: Vec2<F32>?, grid: Grid) -> Bool {
  landing is some(place) and grid.holds(grid.locate(place.x, place.y))
}

spec fn lands_on(landing: Vec2<F32>?, grid: Grid, dot: Dot) -> Bool {
  place = landing else return false
  pixel = grid.locate(place.x, place.y)
  grid.holds(pixel)
    and dot.column == pixel.x.to_int_clamped(0, 65_535)
    and dot.row == pixel.y.to_int_clamped(0, 65_535)
}
