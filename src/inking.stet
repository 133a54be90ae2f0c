// Inks the places where the sight lines through a picture's strokes land.
import parallel
import vectors { vec2 }
import ./optics { Landings, lanes }
import ./paper { Dot }
import ./patches { Patch, Tally, View, longest_steps }
import ./picture { Mark, Picture, cell_side, select_marks }
import ./sheet { Sheet }

// Patches are traced on all cores, a round at a time, which bounds the dots that wait to be inked.
const patches_per_round = 4096
const patches_per_job = 32

pub fn ink(edit sheet: Sheet, picture: Picture, view: View) -> Tally {
  var tally = Tally {}
  var pending = List.filled_by(picture.cells.size, cell => {
    (cell, Patch { corner: picture.cells[cell].corner, size: vec2(cell_side, cell_side) })
  })

  while not pending.is_empty() {
    round = pending.split_off(max(pending.size - patches_per_round, 0))
    jobs = round.chunks(patches_per_job).list()
    for outcome in parallel.map(jobs, patches => trace_patches(patches, picture, view)) {
      for dot in outcome.dots { sheet.ink(dot) }
      pending.extend(outcome.pieces)
      tally.add(outcome.tally)
    }
  }

  tally
}

data Outcome { dots: List<Dot> = [], pieces: List<(Int, Patch)> = [], tally: Tally = Tally {} }

fn trace_patches(patches: [(Int, Patch)], picture: Picture, view: View) -> Outcome {
  var outcome = Outcome {}, near = List<Mark>(), rows = [Landings.none_landed(); lanes]
  var dots = List<Dot>()
  for (cell, patch) in patches {
    select_marks(picture.cells[cell].marks, patch.corner, patch.size, edit near)
    if near.is_empty() { continue }
    patch.trace(view, edit rows)
    outcome.tally.lines += lanes * lanes

    cut = patch.cut_for(longest_steps(rows, view.grid))
    if cut.is_whole() {
      outcome.tally.add(patch.find_dots(rows, near, view.grid, edit dots))
      outcome.dots.extend(dots)
    } else {
      size = patch.piece_size(cut)
      for row in 0..cut.down {
        for column in 0..cut.across {
          outcome.pieces.push((cell, patch.piece(size, F32(column), F32(row))))
        }
      }
    }
  }

  outcome
}
