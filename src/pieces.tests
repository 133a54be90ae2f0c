import sim
import ./fit { Placement }
import /test/model { Example }
import ./optics { Landings, Scene }
import ./paper { Dpi, Grid, Paper }
import ./patches { longest_steps, shares }
import ./picture { cell_side }

// Traces every piece of a smooth patch in full, to check what was said of it from its corners.
fn audit(patch: Patch, cut: Cut, measured: Smoothness, view: View) {
  parts = Pieces.of(patch, cut, measured, view) else panic("a smooth patch's corners land")
  var lattice = [Landings.none_landed(); lanes]
  for row in 0..cut.down {
    for column in 0..cut.across {
      number = parts.number(column, row)
      piece = parts.piece(number)
      expect piece == patch.piece(parts.size, F32(column), F32(row))
      piece.trace(view, edit lattice)

      steps = longest_steps(lattice, view.grid)
      forecast = Forecast.of(parts.sides(number / lanes * lanes), parts.size, measured)
      match Batch { forecast }.kind(number % lanes) {
        :close => expect steps.x <= longest_step and steps.y <= longest_step
        :scattered | :sliver => expect piece.cut_for(steps).is_whole()
        :cut(foretold) => expect piece.cut_for(steps) == foretold
        :unknown => {}
      }

      Parallelogram { middle, across, down } = parts.parallelogram(number)
      for y in 0..lanes by 3 {
        for x in 0..lanes by 3 {
          landing = lattice[y].get(x) else panic("every line of a smooth patch lands")
          guess = middle + across.scale(shares[x] - 0.5) + down.scale(shares[y] - 0.5)
          expect square_length(view.grid.locate(landing.x, landing.y) - guess) <= parts.tolerance
        }
      }
    }
  }
}

// Cuts a cell as a plan does, following one piece at random, and audits the first smooth patch.
fn audit_within(cell: Patch, view: View) -> Bool {
  var patch = cell, lattice = [Landings.none_landed(); lanes]
  loop {
    patch.trace(view, edit lattice)
    steps = longest_steps(lattice, view.grid)
    cut = patch.cut_for(steps)
    if cut.is_whole() { return false }
    if smoothness.measure(patch, lattice, steps, view) is some((measured, _)) {
      audit(patch, cut, measured, view)
      return true
    }

    patch = patch.piece(patch.piece_size(cut), F32(Sim.below(cut.across)), F32(Sim.below(cut.down)))
  }
}

fn view_of(example: Example, lift: F32, dpi: Dpi) -> View {
  View {
    scene: Scene(example.mirror, example.eye),
    placement: Placement { size: 50.0, lift },
    grid: Grid(Paper { width: 900.0, height: 900.0 }, dpi),
  }
}

fn cell_at(column: Int, row: Int) -> Patch {
  Patch { corner: vec2(F32(column), F32(row)).scale(cell_side), size: vec2(cell_side, cell_side) }
}

test "a piece lands and is cut as foretold" (example: Example, column: i8, row: i8, dpi: Dpi) {
  _ = audit_within(cell_at(column % 32, row % 32), view_of(example, -15.0, dpi))
}

test "so is one beside a cone's tip" (column: i8, row: i8, dpi: Dpi) {
  cone = sim.one_of([Example.cone_from_above, Example.cone_from_the_side])
  tip = Scene(cone.mirror, cone.eye).top() else panic("it's in front of the eye")
  _ = audit_within(cell_at(column % 3, row % 3), view_of(cone, tip, dpi))
}

test "an ordinary cell is smooth" {
  expect audit_within(cell_at(5, -8), view_of(each(Example.all), -15.0, 600))
}
