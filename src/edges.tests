import ./drawing { Stroke }
import ./fit { Placement }
import /test/model { Example }
import ./optics { Landings, Scene }
import ./paper { Grid, Rows }

const grid = Grid { columns: 297, rows: 210, margin: 12, dots_per_metre: 1000 }

// Inks a band by both of the tracer's ways, and compares them with tracing the patch in full. The
// window is around the patch's first dot, whether or not the others are in it.
fn expect_same_as_traced(patch: Patch, marks: [Mark], view: View) -> Counts {
  var lattice = [Landings.none_landed(); lanes], dots = List<Dot>()
  patch.trace(view, edit lattice)
  _ = patch.find_dots(lattice, marks, view, edit dots)
  var wanted = Sheet.band(grid, 60, 190), close = copy wanted, scattered = copy wanted
  for dot in dots.filter(dot => 60 <= dot.row < 190) { wanted.ink(dot) }

  near = dots.first() else Dot { column: 99, row: 99 }
  window = Window {
    column: near.column - 12,
    rows: Rows { first: near.row - 12, last: near.row + 12 },
  }

  var tracer = Tracer()
  counts = tracer.ink_close(patch, window, marks, view, edit close)
  again = tracer.ink_scattered(patch, marks, view, edit scattered)
  expect counts.inked - counts.lost == dots.size
  expect (again.inked, again.lost) == (counts.inked, counts.lost)
  for row in 60..190 {
    expect close.row(row) == wanted.row(row) and scattered.row(row) == wanted.row(row)
  }

  counts
}

fn view_of(example: Example) -> View {
  View {
    scene: Scene(example.mirror, example.eye),
    placement: Placement { size: 100.0, lift: 0.0 },
    grid,
  }
}

// A stroke across a patch, from one corner to the middle of the far side.
fn mark_across(patch: Patch, radius: F64) -> Mark {
  (corner, size) = (patch.corner.to_f64(), patch.size.to_f64())
  Mark.of(Stroke { from: corner, to: corner + vec2(size.x, size.y / 2.0), radius: radius * size.x })
}

test "an edge patch has the dots of one that's traced in full, wherever it is" (
  example: Example,
  place: (i8, i8),
  side: u8,
  width: u8,
) {
  patch = Patch {
    corner: vec2(F32(place.0), F32(place.1)).scale(1.0 / 256.0),
    size: vec2(F32(side) + 1.0, F32(side % 64) + 1.0).scale(1.0 / 1024.0),
  }

  marks = [mark_across(patch, F64(width) / 256.0 + 0.01)]
  _ = expect_same_as_traced(patch, marks, view_of(example))
}

test "an edge patch's lines leave no mark if they miss the mirror or the paper" {
  // These cross the mirror's foot, the paper's edge and the mirror's side.
  (x, y) = each((0.0, -0.65), (0.0, -0.3), (0.33, -0.35))
  patch = Patch { corner: vec2(x, y).to_f32(), size: vec2(0.1, 0.1) }
  counts = expect_same_as_traced(patch, [mark_across(patch, 2.0)], view_of(:mug))
  expect counts.inked == lanes * lanes and 0 < counts.lost < counts.inked
}

test "an edge patch's blank blocks aren't traced" {
  // The spot is on the patch's first line, and reaches no other.
  patch = Patch { corner: vec2(0.0, -0.4), size: vec2(0.01, 0.01) }
  spot = Stroke { from: patch.corner.to_f64(), to: patch.corner.to_f64(), radius: 0.0001 }
  counts = expect_same_as_traced(patch, [Mark.of(spot)], view_of(:mug))
  expect (counts.traced, counts.inked) == (lanes, 1)
}
