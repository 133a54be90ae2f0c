// Inks the places on one band of a mat where the sight lines through a picture's strokes land.
//
// A piece that's deep inside a stroke would ink every pixel that it touches, so it's filled from
// its corners. Only those along a stroke's edge have their lines traced.
import masks
import vectors { vec2 }
import ./edges { Counts, Tracer }
import ./filling { Parallelogram }
import ./floats { each_lane }
import ./marks { Mark }
import ./optics { Landings, lanes }
import ./paper { Dot }
import ./patches { Cut, Lattice, Patch, Tally, View, area_of_line, longest_steps }
import ./picture { Picture }
import ./pieces { Pieces }
import ./plan { Job, Plan }
import ./sheet { Sheet }
import ./smoothness { Smoothness }

// A patch can reach into several bands. Its areas are in the tally of the one where its first line
// lands.
pub fn ink(edit sheet: Sheet, plan: Plan, picture: Picture, view: View) -> Tally {
  proved require sheet.grid == view.grid and plan.keeps_inside(view.grid)

  // Whatever the estimates say, no ink is lost from the sheet, and none goes in a margin.
  claim sheet.adds_inside(old sheet)

  var inker = Inker { view }
  for dots in plan.dots { dots.ink(edit sheet) }
  for jobs in plan.jobs {
    for job in jobs {
      if job.rows.first < sheet.end and job.rows.last >= sheet.start {
        inker.work(job, picture, edit sheet)
      }
    }
  }

  inker.ink_slivers(edit sheet)
  inker.tally
}

// `marks` is a stack, with those of the patch in hand on top. `touches` has a bit for each piece in
// a batch that the mark at the same index may touch. The rest is only scratch space.
type Inker {
  view: View,
  tally: Tally = Tally {},
  slivers: List<Sliver> = [],
  marks: List<Mark> = [],
  touches: List<u16> = [],
  lattice: Lattice = [Landings.none_landed(); lanes],
  dots: List<Dot> = [],
  tracer: Tracer = Tracer(),
}

fn Inker.work(edit self, job: Job, picture: Picture, edit sheet: Sheet) {
  proved require sheet.grid == @view.grid
  claim sheet.adds_inside(old sheet)

  picture.marks_near(job.cell, job.patch.corner, job.patch.size, edit @marks)
  marks = Span { start: 0, end: @marks.size }
  @split(job.patch, job.cut, marks, job.smoothness, sheet.owns(F32(job.rows.first)), edit sheet)
}

// A run of the stack of marks.
data Span { start: Size, end: Size }

fn Inker.trace(edit self, patch: Patch) {
  claim patch.is_traced(@lattice, @view)

  patch.trace(@view, edit @lattice)
  @tally.lines += lanes * lanes
}

// Inks the uncut patch that was traced last.
fn Inker.ink_traced(edit self, patch: Patch, marks: Span, is_counted: Bool, edit sheet: Sheet) {
  proved require patch.is_traced(@lattice, @view)
  proved require sheet.grid == @view.grid
  claim sheet.adds_inside(old sheet)
  claim every dot: Dot {
    sheet.has_ink(dot)
      == ((old sheet).has_ink(dot)
        or sheet.holds(dot) and patch.inks(dot, @marks[marks.start..marks.end], @view))
  }

  areas = patch.find_dots(@lattice, @marks[marks.start..marks.end], @view, edit @dots)
  @tally.add(if is_counted { areas } else { Tally { is_clipped: areas.is_clipped } })
  for i, dot in @dots {
    invariant every other: Dot {
      sheet.has_ink(other)
        == ((old sheet).has_ink(other) or sheet.holds(other) and @dots[..i].has(other))
    }

    if sheet.start <= dot.row < sheet.end { sheet.ink(dot) }
  }
}

// Inks a patch by tracing all of its lines, and all of its pieces'. It's for one that was taken to
// be smooth, and then turned out to have a line that misses.
fn Inker.trace_all(edit self, patch: Patch, marks: Span, is_counted: Bool, edit sheet: Sheet) {
  proved require sheet.grid == @view.grid
  claim sheet.adds_inside(old sheet)

  @trace(patch)
  cut = patch.cut_for(longest_steps(@lattice, @view.grid))
  if cut.is_whole() { return @ink_traced(patch, marks, is_counted, edit sheet) }
  size = patch.piece_size(cut)
  for row in 0..cut.down {
    for column in 0..cut.across {
      @trace_all(patch.piece(size, F32(column), F32(row)), marks, is_counted, edit sheet)
    }
  }
}

// Inks the pieces of a smooth patch. `is_owned` says whether this band would count it as a whole.
fn Inker.split(
  edit self,
  patch: Patch,
  cut: Cut,
  marks: Span,
  smoothness: Smoothness,
  is_owned: Bool,
  edit sheet: Sheet,
) {
  proved require sheet.grid == @view.grid
  claim sheet.adds_inside(old sheet)

  parts = Pieces.of(patch, cut, smoothness, @view)
    else return @trace_all(patch, marks, is_owned, edit sheet)
  @tally.lines += parts.corner_count
  @touches.grow_to(marks.end + 32, 0)
  for first in 0..parts.end() by lanes {
    invariant sheet.adds_inside(old sheet)

    (start, end) = (marks.start, marks.end)
    batch = parts.examine(first, sheet, @marks[start..end], edit @touches[start..end])
    each_lane(batch.solid, lane => {
      invariant sheet.adds_inside(old sheet)

      piece = parts.piece(first + lane)
      @count(all_ink, piece, sheet.owns(parts.corner(first + lane).y))
      if parts.fill_cut.is_whole() {
        filling.fill(edit sheet, parts.parallelogram(first + lane), parts.tolerance)
      } else {
        @fill(piece, parts.fill_cut, marks, smoothness, edit sheet)
      }
    })

    each_lane(batch.partial, lane => {
      invariant sheet.adds_inside(old sheet)

      piece = parts.piece(first + lane)
      near = @stack_touching(marks, lane)
      is_counted = sheet.owns(parts.corner(first + lane).y)
      match batch.kind(lane) {
        :close => {
          window = parts.window(first + lane)
          counts = @tracer.ink_close(piece, window, @marks[near.start..near.end], @view, edit sheet)
          @count(counts, piece, is_counted)
        }
        :scattered => {
          counts = @tracer.ink_scattered(piece, @marks[near.start..near.end], @view, edit sheet)
          @count(counts, piece, is_counted)
        }
        :sliver => {
          shape = parts.parallelogram(first + lane)
          @slivers.push(Sliver { patch: piece, shape, tolerance: parts.tolerance })
          @count(all_ink, piece, is_counted)
          if @slivers.size == most_slivers { @ink_slivers(edit sheet) }
        }
        :cut(known) => @split(piece, known, near, smoothness, is_counted, edit sheet)
        :unknown => {
          @trace(piece)
          measured = piece.cut_for(longest_steps(@lattice, @view.grid))
          if measured.is_whole() {
            @ink_traced(piece, near, is_counted, edit sheet)
          } else {
            @split(piece, measured, near, smoothness, is_counted, edit sheet)
          }
        }
      }
    })
  }
}

const all_ink = Counts { traced: 0, inked: lanes * lanes, lost: 0 }

inline fn Inker.count(edit self, counts: Counts, patch: Patch, is_counted: Bool) {
  @tally.lines += counts.traced
  if counts.lost > 0 { @tally.is_clipped = true }
  if is_counted {
    @tally.ink_area += F64(counts.inked) * area_of_line(patch.size)
    @tally.lost_area += F64(counts.lost) * area_of_line(patch.size)
  }
}

// Inks a smooth patch that's solid, in pieces small enough to land as parallelograms.
fn Inker.fill(
  edit self,
  patch: Patch,
  cut: Cut,
  marks: Span,
  smoothness: Smoothness,
  edit sheet: Sheet,
) {
  proved require sheet.grid == @view.grid
  claim sheet.adds_inside(old sheet)

  parts =
    Pieces.of(patch, cut, smoothness, @view) else return @trace_all(patch, marks, false, edit sheet)
  @tally.lines += parts.corner_count
  for row in 0..cut.down {
    for column in 0..cut.across {
      filling.fill(edit sheet, parts.parallelogram(parts.number(column, row)), parts.tolerance)
    }
  }
}

// Close to a cone's tip, a patch that's all ink may still leave pinholes. It lands as a sliver far
// thinner than a pixel, though, so most are put off until others have inked all that they could.
data Sliver { patch: Patch, shape: Parallelogram, tolerance: F32 }

const most_slivers = 2048

const everywhere: [Mark; 1] = [
  Mark { from: vec2(0.0, 0.0), along: vec2(0.0, 0.0), per_length_squared: 0.0, radius: 2.0 },
]

// Taken in order, each would reach a few pixels beyond the last. So they're taken spread out.
const sliver_turns = [0, 4, 2, 6, 1, 5, 3]

fn Inker.ink_slivers(edit self, edit sheet: Sheet) {
  proved require sheet.grid == @view.grid
  claim sheet.adds_inside(old sheet)

  for turn in sliver_turns {
    for i in turn..@slivers.size by sliver_turns.size {
      Sliver { patch, shape, tolerance } = @slivers[i]
      if not filling.is_filled(sheet, shape, tolerance) {
        counts = @tracer.ink_scattered(patch, everywhere, @view, edit sheet)
        @count(counts, patch, is_counted: false)  // That was done when it was put off.
      }
    }
  }

  @slivers.clear()
}

// Stacks those of `marks` that may touch one piece of a batch, above them.
inline fn Inker.stack_touching(edit self, marks: Span, lane: Int) -> Span {
  require 0 <= lane < lanes

  @marks.grow_to(2 * marks.end - marks.start, @marks[marks.start])
  var end = marks.end
  for first in marks.start..marks.end by 32 {
    touches = @touches[first..first + 32]
    touching = masks.bitmask_x32(k => (touches[k] & (u16(1) << lane)) != 0)
    each_lane(touching & ((u64(1) << min(marks.end - first, 32)) - 1), k => {
      @marks[end] = @marks[first + k]
      end += 1
    })
  }

  Span { start: marks.end, end }
}
