import sim
import vectors { Vec2, vec2 }
import ./drawing
import ./fit { Placement }
import /test/model { Example }
import ./optics { Eye, Mirror, Scene }
import ./paper { Grid, Rows }
import ./picture { cell_side }
import /test/plain_inking
import /test/plain_picture

// A4 at 3 dots to the millimetre, which is quick, and still fine enough that patches are cut.
const grid = Grid { columns: 891, rows: 630, margin: 36, dots_per_metre: 3000 }

fn inked(source: Str, example: Example, placement: Placement) -> (Sheet, Tally) {
  var sheet = Sheet.blank(grid)
  picture = Picture(drawing.parse(source))
  view = View { scene: Scene(example.mirror, example.eye), placement, grid }
  plan = Plan(picture, view)
  var tally = copy plan.tally
  tally.add(ink(edit sheet, plan, picture, view))
  (sheet, tally)
}

fn place_of(dot: Dot) -> Vec2<F64> {
  vec2(F64(dot.column) + 0.5 - 445.5, 315.0 - F64(dot.row) - 0.5).scale(1.0 / 3.0)
}

fn dot_under(place: Vec2<F64>) -> Dot? {
  Dot {
    column: u16(try (445.5 + place.x * 3.0).floor().to_int(0, 890)),
    row: u16(try (315.0 - place.y * 3.0).floor().to_int(0, 629)),
  }
}

fn for_each_dot(visit: fn(Dot)) {
  for row in 0..grid.rows {
    for column in 0..grid.columns { visit(Dot { column: u16(column), row: u16(row) }) }
  }
}

// A letter F, which looks different if it's turned or flipped. It fills a square of 100.
const letter_f = "pen 14\nline 7 7  7 93  93 93\nline 7 50  57 50"

// How far a point of that square is from the lines that the pen followed.
fn distance_from_f(x: F64, y: F64) -> F64 {
  stem = (x - 7.0).hypot(y - y.clamp(7.0, 93.0))
  top = (x - x.clamp(7.0, 93.0)).hypot(y - 93.0)
  bar = (x - x.clamp(7.0, 57.0)).hypot(y - 50.0)
  min(stem, min(top, bar))
}

test "the model sees the drawing in the mirror, the right way round" {
  example = each(Example.all)
  scene = Scene(example.mirror, example.eye)
  placement = fit.largest(Picture(drawing.parse(letter_f)), example.mirror, scene, grid)
    else panic("it should fit")
  (sheet, tally) = inked(letter_f, example, placement)
  expect tally.lost_share() is none

  for y in 1..100 by 4 {
    for x in 1..100 by 4 {
      u = F64(x - 50) / 100.0 * F64(placement.size)
      v = F64(y - 50) / 100.0 * F64(placement.size) + F64(placement.lift)
      sees_ink = model.seen_at(example.mirror, example.eye, u, v) is some(place)
        and dot_under(place) is some(dot)
        and sheet.is_inked(dot)

      // A pixel on a stroke's edge may go either way.
      distance = distance_from_f(F64(x), F64(y))
      if (distance - 7.0).abs() > 2.0 { expect sees_ink == (distance < 7.0) }
    }
  }
}

test "a spot over a cone's tip becomes a solid ring, with nothing inside or outside it" {
  set_time_limit(120s)
  cone = Example.cone_from_above
  (sheet, tally) = inked("dot 0 0 1", cone, Placement { size: 20.0, lift: 0.0 })
  radius_for = [9.975, 0.001].map(u => model.seen_at(cone.mirror, cone.eye, u, 0.0)?.x else 0.0)
  (inner, outer) = (radius_for[0], radius_for[1])
  expect (outer - inner).is_near(19.45, 0.01) and tally.lost_share() is none
  for_each_dot(dot => {
    radius = place_of(dot).length()
    if inner + 0.25 < radius < outer - 0.25 { expect sheet.is_inked(dot) }
    if not (inner - 0.25 < radius < outer + 0.25) { expect not sheet.is_inked(dot) }
  })
}

test "a hairline lands in one piece" {
  source = "pen 0.001\nline 0 0  100 3  97 60"
  example = each(Example.all)
  scene = Scene(example.mirror, example.eye)
  placement = fit.largest(Picture(drawing.parse(source)), example.mirror, scene, grid)
    else panic("it should fit")
  (sheet, _) = inked(source, example, placement)
  var apart = List<Dot>()
  for_each_dot(dot => if sheet.is_inked(dot) { apart.push(dot) })
  expect apart.size > 100

  var reached = apart.split_off(apart.size - 1)
  while reached.pop() is some(dot) {
    reached.extend(apart.filter(other => touch(dot, other)))
    apart.retain(other => not touch(dot, other))
  }

  expect apart == []
}

fn touch(a: Dot, b: Dot) -> Bool {
  (Int(a.column) - b.column).abs() <= 1 and (Int(a.row) - b.row).abs() <= 1
}

test "a picture that overflows the mirror stays out of the margins and from under the cup" {
  set_time_limit(120s)
  example = each(Example.all)
  (sheet, tally) = inked("pen 3\nline -50 0  50 0\nline 2 -50  2 50", example, Placement {
    size: 200.0,
    lift: -15.0,
  })

  expect tally.lost_share() is some(share) and 0.5 < share < 1.0
  for_each_dot(dot => if sheet.is_inked(dot) {
    place = place_of(dot)
    expect place.x.abs() < 136.5 and place.y.abs() < 93.0
    expect place.length() > example.mirror.base_radius - 0.25
  })
}

test "ink that's beside the mirror, in its mouth, or lands beyond the paper leaves no mark" {
  (source, lift) =
    each(("dot -45 0 1\ndot 45 0 1", -20.0), ("line -5 0 5 0", 35.0), ("line -5 0 5 0", 0.0))
  size = if lift < 0.0 { 92.0 } else { 10.0 }
  (sheet, tally) = inked(source, :mug, Placement { size: F32(size), lift: F32(lift) })
  expect tally.lost_share() == 1.0
  expect every row in 0..grid.rows { sheet.row(row).all(byte => byte == 0) }
}

// Returns the two tallies.
fn expect_same_as_plain(source: Str, view: View) -> (Tally, Tally) {
  picture = Picture(drawing.parse(source))
  var plain_sheet = Sheet.blank(view.grid)
  plain = plain_inking.ink(edit plain_sheet, plain_picture.Picture(drawing.parse(source)), view)

  plan = Plan(picture, view)
  var tally = copy plan.tally
  for start in 0..Int(view.grid.rows) by 97 {
    var sheet = Sheet.band(view.grid, start, min(start + 97, view.grid.rows))
    tally.add(ink(edit sheet, plan, picture, view))
    for row in sheet.start..sheet.end { expect sheet.row(row) == plain_sheet.row(row) }
  }

  expect tally.ink_area.is_near(plain.ink_area, plain.ink_area * 1e-6)
  expect tally.lost_area.is_near(plain.lost_area, plain.lost_area * 1e-9)
  (tally, plain)
}

test "a sample has just the ink of the plain version" {
  set_time_limit(120s)
  (sample, example) = each(
    (drawing.Sample.cat, Example.mug),
    (drawing.Sample.fish, Example.flared_cup),
    (drawing.Sample.flower, Example.cone_from_above),
  )
  scene = Scene(example.mirror, example.eye)
  placement =
    fit.largest(Picture(sample.drawing()), example.mirror, scene, grid) else panic("it should fit")
  _ = expect_same_as_plain(sample.source, View { scene, placement, grid })
}

fn between(low: F64, high: F64) -> F64 { low + (high - low) * F64(Sim.below(1001)) / 1000.0 }

// A few strokes in a small part of the square, so that the plain version can afford a fine grid.
fn any_drawing() -> Text {
  var source = "pen 0.01\nline -50 -50 -50 -50\nline 50 50 50 50\n"
  (x, y) = (between(-45.0, 45.0), between(-45.0, 45.0))
  for _ in 0..=Sim.below(3) {
    points = List.filled_by(3, _ => "{x + between(-2.0, 2.0)} {y + between(-2.0, 2.0)}")
    source.add("pen {between(0.1, 3.0)}\n{sim.one_of(["line", "curve"])} {points.join(" ")}\n")
  }

  source
}

test "any drawing in any mirror has just the ink of the plain version" (
  example: Example,
  seed: u8,
) {
  set_time_limit(120s)
  mirror = Mirror { ..example.mirror, height: example.mirror.height * between(0.9, 1.5) }
  eye = Eye { ..example.eye, height: example.eye.height * between(0.9, 2.0) }
  placement = Placement { size: F32(between(15.0, 70.0)), lift: F32(between(-25.0, 5.0)) }
  fine = Grid(paper.Paper { width: 297.0, height: 250.0 }, 150 + seed)
  source = any_drawing()
  trace(source)
  _ = expect_same_as_plain(source, View { scene: Scene(mirror, eye), placement, grid: fine })
}

test "ink isn't filled into a cell that has too few lines on the mirror to be cut" {
  set_time_limit(120s)
  cone = Example.cone_from_above
  _ = expect_same_as_plain(
    "pen 0.1\nline -64 -64 -64 -64\nline 64 64 64 64\ndot 0.3 2.1 0.2",
    View {
      scene: Scene(cone.mirror, cone.eye),
      placement: Placement { size: 1500.0, lift: each(2.5, 2.8) },
      grid: Grid(paper.a4, 600),
    },
  )
}

test "a thick stroke on a fine grid is filled, and has just the ink of the plain version" {
  set_time_limit(120s)
  source = "pen 0.1\nline 0 0 0 0\nline 99 99 99 99\ndot 70 20 3"
  example = each(Example.all)
  (scene, fine) = (Scene(example.mirror, example.eye), Grid(paper.a4, 900))
  placement = fit.at_size(20.0, Picture(drawing.parse(source)), example.mirror, scene, fine)
  (fast, plain) = expect_same_as_plain(source, View { scene, placement, grid: fine })
  expect fast.lines < plain.lines * 3 / 4
}

test "a spot over a cone's tip has just the plain version's ink, pinholes and all" {
  set_time_limit(120s)
  (example, lift) = (Example.cone_from_above, each(0.0, 3.3))
  source = "pen 0.1\nline -50 -50 -50 -50\nline 50 50 50 50\ndot 0 {-lift} 0.13"
  _ = expect_same_as_plain(source, View {
    scene: Scene(example.mirror, example.eye),
    placement: Placement { size: 100.0, lift: F32(lift) },
    grid: Grid(paper.a4, 400),
  })
}

test "a job that was wrongly taken to be smooth leaves no mark for the lines that miss" {
  // These cells are cut, and cross the mirror's foot and the paper's edge.
  corner = vec2(0.0, each(-0.171875, 0.21875)).to_f32()
  mug = Example.mug
  view = View {
    scene: Scene(mug.mirror, mug.eye),
    placement: Placement { size: 100.0, lift: -45.0 },
    grid: Grid(paper.a4, 300),
  }

  (picture, patch) =
    (Picture(drawing.parse("dot 0 0 1")), Patch { corner, size: vec2(cell_side, cell_side) })
  cell = picture.cells.find_where(cell => cell.corner == corner) else panic("it's in the dot")
  var lattice = [Landings.none_landed(); lanes]
  patch.trace(view, edit lattice)
  cut = patch.cut_for(longest_steps(lattice, view.grid))
  flat = Smoothness {
    bend: vec2(0.0, 0.0),
    twist: 0.0,
    noise: 0.0,
    pixel: vec2(0.0, 0.0),
    halo: vec2(1.0, 1.0),
  }

  job = Job {
    rows: Rows { first: 0, last: view.grid.rows - 1 },
    cell: u16(cell),
    patch,
    cut,
    smoothness: flat,
  }

  var sheet = Sheet.blank(view.grid), plain_sheet = Sheet.blank(view.grid)
  tally = ink(edit sheet, Plan { jobs: [[job]], dots: [], tally: Tally {} }, picture, view)

  one_cell = plain_picture.Picture {
    cells: [plain_picture.Cell { corner, marks: copy everywhere[..] }],
    width: 1.0,
    height: 1.0,
  }

  plain = plain_inking.ink(edit plain_sheet, one_cell, view)
  expect not cut.is_whole() and 0.0 < plain.lost_area < plain.ink_area
  expect tally.lost_area.is_near(plain.lost_area, plain.lost_area * 1e-9)
  for row in 0..view.grid.rows { expect sheet.row(row) == plain_sheet.row(row) }
}

// Returns the v, between two others, at which the model stops seeing paper in the mirror.
fn edge_of_view(mirror: Mirror, eye: Eye, inside: F64, outside: F64) -> F64 {
  if (outside - inside).abs() < 1e-7 { return inside }
  middle = (inside + outside) / 2.0
  if model.seen_at(mirror, eye, 0.0, middle) is some(place) and place.y.abs() < 93.0 {
    edge_of_view(mirror, eye, middle, outside)
  } else {
    edge_of_view(mirror, eye, inside, middle)
  }
}

test "a sliver of ink that's left off is noticed, and ink that's just clear of an edge isn't" {
  // The edges are the mirror's foot, the paper's margin, and a cone's rim.
  (example, inside, outside) = each(
    (Example.mug, -40.0, -70.0),
    (Example.mug, -40.0, 0.0),
    (Example.cone_from_above, 9.0, 40.0),
  )
  edge = edge_of_view(example.mirror, example.eye, inside, outside)

  // It's a share of the picture, and a cell's lines are 0.001 of that apart.
  beyond = each(0.00002, 0.0001, 0.0006, -0.004)
  lift = edge - (outside - inside).sign() * (0.49875 - beyond) * 10.0
  (_, tally) = inked("dot 0 0 1", example, Placement { size: 10.0, lift: F32(lift) })
  expect (tally.lost_share() is not none) == (beyond > 0.0)
}

test "a picture on a turned plane has just the ink of the plain version" {
  set_time_limit(120s)
  (mirror, eye) = each(
    (
      Mirror { base_radius: 33.0, top_radius: 33.0, height: 297.0 },
      Eye { distance: 150.0, height: 300.0 },
    ),
    (
      Mirror { base_radius: 45.0, top_radius: 0.0, height: 100.0 },
      Eye { distance: 40.0, height: 130.0 },
    ),
  )
  fine = Grid(paper.a4, 300)
  (scene, placement) =
    fit.place(none, Picture(drawing.parse(letter_f)), mirror, eye, fine) else panic("it should fit")
  expect scene.middle.y != 0.0
  _ = expect_same_as_plain(letter_f, View { scene, placement, grid: fine })
}
