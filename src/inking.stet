// Inks the places on one band of a mat where the sight lines through a picture's strokes land.
//
// A piece that's deep inside a stroke would ink every pixel that it touches, so it's filled from
// its corners. Only those along a stroke's edge have their lines traced.
import masks
import ./filling
import ./floats { zeros }
import ./optics { Landings, lanes }
import ./paper { Dot }
import ./patches { Cut, Lattice, Patch, Tally, View, longest_steps }
import ./picture { Mark, Picture }
import ./pieces { Batch, Corners, without_gaps }
import ./plan { Job, Plan }
import ./sheet { Sheet }
import ./smoothness { Smoothness }

// A patch can reach into several bands. Its areas are in the tally of the one where its first line
// lands.
pub fn ink(edit sheet: Sheet, plan: Plan, picture: Picture, view: View) -> Tally {
  var inker = Inker { view }
  for jobs in plan.jobs {
    for job in jobs {
      if job.rows.first < sheet.end and job.rows.last >= sheet.top {
        inker.work(job, picture, edit sheet)
      }
    }
  }

  inker.tally
}

// `marks` is a stack, with those of the patch in hand on top. `touches` has a bit for each piece in
// a batch that the mark at the same index may touch. `lattice` and `dots` are only scratch space.
type Inker {
  view: View,
  tally: Tally = Tally {},
  marks: List<Mark> = [],
  touches: List<u16> = [],
  lattice: Lattice = [Landings.none_landed(); lanes],
  dots: List<Dot> = [],
}

fn Inker.work(edit self, job: Job, picture: Picture, edit sheet: Sheet) {
  picture.marks_near(job.cell, job.patch.corner, job.patch.size, edit @marks)
  marks = Span { start: 0, end: @marks.size }
  if job.smoothness is some(smoothness) and not job.cut.is_whole() {
    @split(job.patch, job.cut, marks, smoothness, edit sheet)
  } else {
    @trace(job.patch)
    first_y = @view.grid.locate(@lattice[0].x[0], @lattice[0].y[0]).y
    @ink_traced(job.patch, marks, job.smoothness is not none and sheet.owns(first_y), edit sheet)
  }
}

// A run of the stack of marks.
data Span { start: Size, end: Size }

fn Inker.trace(edit self, patch: Patch) {
  patch.trace(@view, edit @lattice)
  @tally.lines += lanes * lanes
}

// Inks the uncut patch that was traced last.
fn Inker.ink_traced(edit self, patch: Patch, marks: Span, is_counted: Bool, edit sheet: Sheet) {
  areas = patch.find_dots(@lattice, @marks[marks.start..marks.end], @view.grid, edit @dots)
  if is_counted { @tally.add(areas) }
  for dot in @dots {
    if sheet.top <= dot.row < sheet.end { sheet.ink(dot) }
  }
}

// Inks the pieces of a smooth patch. They're examined in batches, with a piece in each lane.
simd fn Inker.split(
  edit self,
  patch: Patch,
  cut: Cut,
  marks: Span,
  smoothness: Smoothness,
  edit sheet: Sheet,
) {
  size = patch.piece_size(cut)
  tolerance = smoothness.tolerance(size)
  margin = smoothness.fill_margin(size)
  corners = Corners.trace(patch, cut, @view)
  @tally.lines += corners.count
  @touches.grow_to(marks.end, 0)
  for first in 0..corners.count - corners.stride - 1 by lanes {
    batch = Batch.of(corners, first)
    wanted = batch.reaching(sheet, tolerance)
    if wanted == 0 { continue }

    var xs = zeros, ys = zeros
    for lane in 0..lanes {
      xs[lane] = patch.corner.x + size.x * (batch.columns[lane] + 0.5)
      ys[lane] = patch.corner.y + size.y * (batch.rows[lane] + 0.5)
    }

    half = size.scale(0.5)
    wide_half = half + (margin else half)
    var touched: u16 = 0, deep: u16 = 0
    for i in marks.start..marks.end {
      mark = @marks[i]
      touches = masks.bitmask_x16(lane => mark.may_touch(xs[lane], ys[lane], half))
      @touches[i] = touches
      touched |= touches
      deep |= masks.bitmask_x16(lane => mark.fills(xs[lane], ys[lane], wide_half))
    }

    sides = batch.sides()
    solid = if margin is some(width) {
      deep & without_gaps(sides, size, width, smoothness)
    } else {
      0
    }

    var left = u64(wanted & solid)
    while left != 0 {
      lane = masks.first_set_bit(left)
      left = masks.clear_first_set_bit(left)
      filling.fill(edit sheet, batch.parallelogram(lane), tolerance)
      if sheet.owns(batch.ys[0][lane]) { @tally.ink_area += F64(size.x) * F64(size.y) }
    }

    left = u64(wanted & touched & ~solid)
    while left != 0 {
      lane = masks.first_set_bit(left)
      left = masks.clear_first_set_bit(left)
      piece = patch.piece(size, batch.columns[lane], batch.rows[lane])
      near = @stack_touching(marks, lane)
      @trace(piece)
      piece_cut = piece.cut_for(longest_steps(@lattice, @view.grid))
      if piece_cut.is_whole() {
        @ink_traced(piece, near, sheet.owns(batch.ys[0][lane]), edit sheet)
      } else {
        @split(piece, piece_cut, near, smoothness, edit sheet)
      }
    }
  }
}

// Stacks those of `marks` that may touch one piece of a batch, above them.
inline fn Inker.stack_touching(edit self, marks: Span, lane: Int) -> Span {
  require 0 <= lane < lanes

  @marks.grow_to(2 * marks.end - marks.start, @marks[marks.start])
  var end = marks.end
  for i in marks.start..marks.end {
    @marks[end] = @marks[i]
    end += (@touches[i] >> lane) & 1
  }

  Span { start: marks.end, end }
}
