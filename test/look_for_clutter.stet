// Makes mats at random, and looks all over each picture's box in the model's mirror. If it shows
// a margin's ink, the table or the room, there should be a warning. If there's a warning, the model
// should see clutter where the program says that it is.
//
// It takes the first seed and how many to try. slow/more_mats.sh tries more.
import parallel
import random { Rng }
import vectors { Vec2, vec2 }
import /src/drawing
import /src/guides { Guides }
import /src/mat { Design }
import /src/outlines { Box }
import /src/paper { Dot }
import /src/patches { View }
import /src/picture { Picture }
import /src/sheet { Sheet }
import ./generate { between }
import ./model

// The picture's box goes from minus `half` to `half`. The sheet has only the guides.
data Table { design: Design, view: View, half: Vec2<F64>, sheet: Sheet }

fn Table.lay(picture: Picture, design: Design) -> Table {
  view = design.view(picture)
  var sheet = Sheet.blank(view.grid)
  Guides(design.mirror, design.eye, design.paper, view.grid).draw(edit sheet)
  Table { design, view, half: vec2(picture.width, picture.height).scale(0.5), sheet }
}

table Sight  | is_clutter: Bool {
  no_mirror  | false
  paper      | false
  margin     | false
  margin_ink | true
  bare_table | true
  room       | true
}

fn Table.look_at(self, point: Vec2<F64>) -> Sight {
  Design { mirror, eye, .. } = @design
  View { scene, placement, grid } = @view
  on_plane = point.scale(F64(placement.size)) + vec2(0.0, F64(placement.lift))
  direction = model.sight_line(eye, scene.middle.to_f64(), on_plane.x, on_plane.y)
  place = model.seen_along(mirror, eye, direction) else {
    return if model.hit_along(mirror, eye, direction) is none { :no_mirror } else { :room }
  }

  half = vec2(F64(grid.columns), F64(grid.rows)).scale(0.5)
  offset = place.scale(F64(grid.dots_per_metre) / 1000.0)
  from_edge = min(half.x - offset.x.abs(), half.y - offset.y.abs())
  if from_edge <= 0.0 { return :bare_table }
  if from_edge > F64(grid.margin) { return :paper }
  dot = Dot { column: whole(half.x + offset.x), row: whole(half.y - offset.y) }
  if @sheet.is_inked(dot) { :margin_ink } else { :margin }
}

fn whole(pixels: F64) -> u16 { u16(pixels.to_int() else panic("it's on the paper")) }

// Some points are on the box's edges. It lingers wherever it sees a margin, whose ink is thin.
fn Table.sees_clutter(self, edit rng: Rng) -> Bool {
  var middle = vec2(0.0, 0.0), reach = 1.1
  for _ in 0..3000 {
    step = vec2(between(edit rng, -reach, reach), between(edit rng, -reach, reach))
    point = (middle + step.times(@half)).max(@half.scale(-1.0)).min(@half)
    sight = @look_at(point)
    if sight.is_clutter { return true }
    if sight == :margin { (middle, reach) = (point, 0.05) }
    if rng.chance(0.1) { (middle, reach) = (vec2(0.0, 0.0), 1.1) }
  }

  false
}

// Half of them have a box that's larger than their ink, as an SVG with covered paint has.
fn any_picture(edit rng: Rng) -> Picture {
  drawn = drawing.parse(generate.drawing(edit rng)) catch _ { panic("the drawing is valid") }
  if rng.chance(0.5) { return Picture(drawn) }
  corner = vec2(between(edit rng, 150.0, 250.0), between(edit rng, 150.0, 250.0))
  Picture.in_box(drawn, Box { low: vec2(100.0, 100.0) - corner, high: corner })
}

// Rounding may move what's seen by a little.
fn Table.has_clutter_at(self, point: Vec2<F64>) -> Bool {
  around = List.filled_by(9, i => point + vec2(F64(i % 3 - 1), F64(i / 3 - 1)).scale(1e-5))
  point.x.abs() < @half.x + 1e-6
    and point.y.abs() < @half.y + 1e-6
    and around.any(near => @look_at(near).is_clutter)
}

type Outcome = refused | clipped | clean | warned | unwarned | false_alarm

const faults = [Outcome.unwarned, :false_alarm]

fn try_mat(seed: Int) -> Outcome {
  var rng = random.new(seed)
  design = generate.design(edit rng, [150, 300][seed % 2], 350.0)
  picture = any_picture(edit rng)
  made = mat.make(picture, design) catch _ { return :refused }
  if made.tally.is_clipped { return :clipped }
  table = Table.lay(picture, design) catch _ { panic("it made a mat") }
  match made.clutter {
    :not_searched => panic("a mat with its whole drawing is searched")
    :found(point) => if table.has_clutter_at(point.to_f64()) { :warned } else { :false_alarm }
    :clean => if table.sees_clutter(edit rng) { :unwarned } else { :clean }
  }
}

fn main() -> u8 {
  numbers = Env.args().filter_map(argument => argument.to_int())
  (first, count) = (numbers.get(0) else 0, numbers.get(1) else 300)
  outcomes = parallel.filled_by(count, i => try_mat(first + i))
  for i, outcome in outcomes {
    if faults.has(outcome) { Console.print("Seed {first + i}: {outcome}") }
  }

  totals = Outcome.all.map(kind => (kind, outcomes.count(outcome => outcome == kind)))
  Console.print("In {count} tries: {totals}")
  has_enough = [Outcome.clean, :warned].all(kind => totals[Int(kind)].1 >= count / 20)
  if has_enough and not outcomes.any(outcome => faults.has(outcome)) { 0 } else { 1 }
}
