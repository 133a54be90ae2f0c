// Inks the places on one band of a mat where the sight lines through a picture's strokes land.
import masks
import vectors { Vec2, vec2 }
import ./floats { Row, greater, lesser }
import ./optics { Landings, lanes }
import ./paper { Dot }
import ./patches { Cut, Lattice, Patch, Tally, View, longest_steps, most_pieces }
import ./picture { Mark, Picture }
import ./plan { Job, Plan }
import ./sheet { Sheet }
import ./smoothness { Smoothness }

// A patch can reach into several bands. Its areas are in the tally of the one where its first line
// lands.
pub fn ink(edit sheet: Sheet, plan: Plan, picture: Picture, view: View) -> Tally {
  var inker = Inker { view }
  for jobs in plan.jobs {
    for job in jobs {
      if job.rows.first < sheet.end and job.rows.last >= sheet.top {
        inker.work(job, picture, edit sheet)
      }
    }
  }

  inker.tally
}

// `marks` is a stack, with those of the patch in hand on top. `touches` has a bit for each piece in
// a batch that the mark at the same index may touch. `lattice` and `dots` are only scratch space.
type Inker {
  view: View,
  tally: Tally = Tally {},
  marks: List<Mark> = [],
  touches: List<u16> = [],
  lattice: Lattice = [Landings.none_landed(); lanes],
  dots: List<Dot> = [],
}

fn Inker.work(edit self, job: Job, picture: Picture, edit sheet: Sheet) {
  picture.marks_near(job.cell, job.patch.corner, job.patch.size, edit @marks)
  marks = Span { start: 0, end: @marks.size }
  if job.smoothness is some(smoothness) and not job.cut.is_whole() {
    @split(job.patch, job.cut, marks, smoothness, edit sheet)
  } else {
    @trace(job.patch)
    first_y = @view.grid.locate(@lattice[0].x[0], @lattice[0].y[0]).y
    @ink_traced(job.patch, marks, job.smoothness is not none and sheet.owns(first_y), edit sheet)
  }
}

// A run of the stack of marks.
data Span { start: Size, end: Size }

fn Inker.trace(edit self, patch: Patch) {
  patch.trace(@view, edit @lattice)
  @tally.lines += lanes * lanes
}

// Inks the uncut patch that was traced last.
fn Inker.ink_traced(edit self, patch: Patch, marks: Span, is_counted: Bool, edit sheet: Sheet) {
  areas = patch.find_dots(@lattice, @marks[marks.start..marks.end], @view.grid, edit @dots)
  if is_counted { @tally.add(areas) }
  for dot in @dots {
    if sheet.top <= dot.row < sheet.end { sheet.ink(dot) }
  }
}

// Inks the pieces of a smooth patch. They're examined in batches, with a piece in each lane.
simd fn Inker.split(
  edit self,
  patch: Patch,
  cut: Cut,
  marks: Span,
  smoothness: Smoothness,
  edit sheet: Sheet,
) {
  size = patch.piece_size(cut)
  tolerance = smoothness.tolerance(size)
  corners = Corners.trace(patch, cut, @view)
  @tally.lines += corners.count
  @touches.grow_to(marks.end, 0)
  for first in 0..corners.count - corners.stride - 1 by lanes {
    batch = Batch.of(corners, first)
    wanted = batch.reaching(sheet, tolerance)
    if wanted == 0 { continue }

    var xs = [F32(0); lanes], ys = [F32(0); lanes]
    for lane in 0..lanes {
      xs[lane] = patch.corner.x + size.x * (batch.columns[lane] + 0.5)
      ys[lane] = patch.corner.y + size.y * (batch.rows[lane] + 0.5)
    }

    var touched: u16 = 0
    for i in marks.start..marks.end {
      mark = @marks[i]
      touches = masks.bitmask_x16(lane => mark.may_touch(xs[lane], ys[lane], size.scale(0.5)))
      @touches[i] = touches
      touched |= touches
    }

    var left = u64(wanted & touched)
    while left != 0 {
      lane = masks.first_set_bit(left)
      left = masks.clear_first_set_bit(left)
      piece = patch.piece(size, batch.columns[lane], batch.rows[lane])
      near = @stack_touching(marks, lane)
      @trace(piece)
      piece_cut = piece.cut_for(longest_steps(@lattice, @view.grid))
      if piece_cut.is_whole() {
        @ink_traced(piece, near, sheet.owns(batch.ys[0][lane]), edit sheet)
      } else {
        @split(piece, piece_cut, near, smoothness, edit sheet)
      }
    }
  }
}

// Stacks those of `marks` that may touch one piece of a batch, above them.
inline fn Inker.stack_touching(edit self, marks: Span, lane: Int) -> Span {
  require 0 <= lane < lanes

  @marks.grow_to(2 * marks.end - marks.start, @marks[marks.start])
  var end = marks.end
  for i in marks.start..marks.end {
    @marks[end] = @marks[i]
    end += (@touches[i] >> lane) & 1
  }

  Span { start: marks.end, end }
}

// Where the corners of a patch's pieces land, in pixels, row after row. A piece has the number of
// its first corner, so no piece has the last number in a row.
data Corners { stride: Int, count: Int, xs: [F32; corner_room], ys: [F32; corner_room] }

const corner_room = (most_pieces + 1) * (most_pieces + 1) + lanes

inline fn Corners.trace(patch: Patch, cut: Cut, view: View) -> Corners {
  stride = Int(cut.across) + 1
  count = stride * (cut.down + 1)
  size = patch.piece_size(cut)
  var corners = Corners { stride, count, xs: [0.0; corner_room], ys: [0.0; corner_room] }
  for first in 0..count by lanes {
    var (xs, ys) = columns_and_rows(first, stride)
    for lane in 0..lanes {
      (xs[lane], ys[lane]) =
        (patch.corner.x + size.x * xs[lane], patch.corner.y + size.y * ys[lane])
    }

    landings = view.trace(xs, ys)
    for lane in 0..lanes {
      place = view.grid.locate(landings.x[lane], landings.y[lane])
      (corners.xs[first + lane], corners.ys[first + lane]) = (place.x, place.y)
    }
  }

  corners
}

inline fn columns_and_rows(first: Int, stride: Int) -> (Row, Row) {
  var columns = [F32(0); lanes], rows = columns
  per_stride = 1.0 / F32(stride)
  for lane in 0..lanes {
    number = F32(first) + F32(lane)
    rows[lane] = ((number + 0.5) * per_stride).floor()
    columns[lane] = number - rows[lane] * F32(stride)
  }

  (columns, rows)
}

// Up to sixteen pieces of a patch, in the lanes that are set in `used`. `xs` and `ys` are where
// their corners land: the lower left one in the picture, lower right, upper left and upper right.
data Batch { used: u16, columns: Row, rows: Row, xs: [Row; 4], ys: [Row; 4] }

inline fn Batch.of(corners: Corners, first: Int) -> Batch {
  (columns, rows) = columns_and_rows(first, corners.stride)
  (across, left) = (F32(corners.stride - 1), F32(corners.count - corners.stride - first))
  used = masks.bitmask_x16(lane => (columns[lane] < across) & (F32(lane) < left))
  var xs = [columns; 4], ys = xs
  for corner in 0..4 {
    at = first + corner % 2 + corner / 2 * corners.stride
    (from_xs, from_ys) = (corners.xs[at..at + lanes], corners.ys[at..at + lanes])
    for lane in 0..lanes {
      (xs[corner][lane], ys[corner][lane]) = (from_xs[lane], from_ys[lane])
    }
  }

  Batch { used, columns, rows, xs, ys }
}

// Returns the pieces whose lines may land on a sheet.
inline fn Batch.reaching(self, sheet: Sheet, tolerance: F32) -> u16 {
  (top, end) = (F32(sheet.top) - tolerance, F32(sheet.end) + tolerance)
  @used & masks.bitmask_x16(lane => {
    (a, b, c, d) = (@ys[0][lane], @ys[1][lane], @ys[2][lane], @ys[3][lane])
    (greater(greater(a, b), greater(c, d)) >= top) & (lesser(lesser(a, b), lesser(c, d)) < end)
  })
}
