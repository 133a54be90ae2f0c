// Divides a picture into jobs whose rows on the mat are known, so that each band of the mat can be
// inked by itself. A patch that turns out to need no cut on the way is finished there and then.
import parallel
import vectors { vec2 }
import ./dots { Dots, Gatherer }
import ./marks { Mark }
import ./optics { Landings, lanes }
import ./paper { Dot, Grid, Rows }
import ./patches { Cut, Patch, Tally, View, longest_steps }
import ./picture { Picture, cell_side }
import ./smoothness { Smoothness }

// A smooth patch, and its first cut.
pub data Job { rows: Rows, cell: u16, patch: Patch, cut: Cut, smoothness: Smoothness }

// The jobs and the dots are in several lists just because that's how the cores made them. The
// tally is of the patches that made the dots.
pub data Plan { jobs: List<List<Job>>, dots: List<Dots>, tally: Tally }

pub spec fn Plan.keeps_inside(self, grid: Grid) -> Bool {
  every dots in @dots { are_inside(dots.by_row, grid) }
}

spec fn are_inside(dots: [Dot], grid: Grid) -> Bool {
  every dot in dots { grid.is_inside(dot) }
}

// Roughly how many of a job's pieces a stroke's edges cross, which is where its time goes.
fn Job.work(self) -> Int { Int(@cut.across) + @cut.down }

// Rows `start..end` of a mat, and roughly the work of inking them.
pub data Band { start: Int, end: Int, work: Int }

// Returns the bands of a mat that has `rows` rows, from the top down.
pub fn Plan.bands(self, rows: Int, rows_per_band: Int) -> List<Band> {
  require rows_per_band > 0

  var bands = List.filled_by(rows.ceil_div(rows_per_band), k => {
    Band { start: k * rows_per_band, end: min((k + 1) * rows_per_band, rows), work: 0 }
  })

  for jobs in @jobs {
    for job in jobs {
      bands[(Int(job.rows.first) + job.rows.last) / 2 / rows_per_band].work += job.work()
    }
  }

  bands
}

// Patches are surveyed on all cores, a round at a time, which bounds those that are waiting.
const patches_per_round = 4096
const patches_per_batch = 64

pub fn Plan.new(picture: Picture, view: View) -> Plan {
  claim result.keeps_inside(view.grid)

  var plan = Plan { jobs: [], dots: [], tally: Tally {} }
  var pending = List.filled_by(picture.cells.size, cell => {
    (u16(cell), Patch { corner: picture.cells[cell].corner, size: vec2(cell_side, cell_side) })
  })

  while not pending.is_empty() {
    invariant plan.keeps_inside(view.grid)

    round = pending.split_off(max(pending.size - patches_per_round, 0))
    batches = round.chunks(patches_per_batch).list()
    surveys = parallel.map(batches, batch => survey(batch, picture, view))
    for found in take surveys {
      pending.extend(found.pieces)
      plan.tally.add(found.tally)
      if not found.jobs.is_empty() { plan.jobs.push(found.jobs) }
      if not found.dots.by_row.is_empty() { plan.dots.push(found.dots) }
    }
  }

  plan
}

data Survey { jobs: List<Job>, dots: Dots, pieces: List<(u16, Patch)>, tally: Tally }

fn survey(patches: [(u16, Patch)], picture: Picture, view: View) -> Survey {
  claim are_inside(result.dots.by_row, view.grid)
  claim every Patch.find_dots returned found {
    if found.is_clipped { result.tally.is_clipped }
  }

  var jobs = List<Job>(), pieces = List<(u16, Patch)>(), tally = Tally {}, gatherer = Gatherer()
  var near = List<Mark>(), dots = List<Dot>()
  var lattice = [Landings.none_landed(); lanes]
  for (cell, patch) in patches {
    invariant every dot: Dot {
      if gatherer.kept.has(dot) { view.grid.is_inside(dot) }
    }

    if not picture.may_have_ink(cell, patch.corner, patch.size) { continue }
    patch.trace(view, edit lattice)
    tally.lines += lanes * lanes

    steps = longest_steps(lattice, view.grid)
    cut = patch.cut_for(steps)
    if cut.is_whole() {
      picture.marks_near(cell, patch.corner, patch.size, edit near)
      tally.add(patch.find_dots(lattice, near, view, edit dots))
      gatherer.add(dots)
    } else if smoothness.measure(patch, lattice, steps, view) is some((measured, rows)) {
      jobs.push(Job { rows, cell, patch, cut, smoothness: measured })
    } else {
      size = patch.piece_size(cut)
      for row in 0..cut.down {
        for column in 0..cut.across {
          pieces.push((cell, patch.piece(size, F32(column), F32(row))))
        }
      }
    }
  }

  Survey { jobs, dots: gatherer.finish(), pieces, tally }
}
