// Makes mats at random, and looks all over each picture's box in the model's mirror. If it shows
// a margin's ink, the table or the room, there should be a warning. If there's a warning, the model
// should see clutter where the program says that it is.
//
// It takes the first seed and how many to try. slow/more_mats.sh tries more.
import parallel
import random { Rng }
import vectors { Vec2, vec2 }
import /src/drawing
import /src/guides { Guides }
import /src/mat { Design }
import /src/outlines { Box }
import /src/picture { Picture }
import ./generate { between }
import ./model
import ./tabletop { Table }

// Its sheet has only the guides.
fn lay_guides(picture: Picture, design: Design) -> Table {
  var table = Table.lay(picture, design)
  Guides(design.mirror, design.eye, design.paper, table.view.grid).draw(edit table.sheet)
  table
}

table Sight  | is_clutter: Bool {
  no_mirror  | false
  paper      | false
  margin     | false
  margin_ink | true
  bare_table | true
  room       | true
}

fn look_at(table: Table, point: Vec2<F64>) -> Sight {
  pixel = table.pixel_seen_at(point) else {
    hit = model.hit_along(table.design.mirror, table.design.eye, table.sight_line(point))
    return if hit is none { :no_mirror } else { :room }
  }

  if table.inside_edge(pixel) <= 0.0 { return :bare_table }
  if not table.is_near_edge(pixel) { return :paper }
  if table.is_black(pixel) { :margin_ink } else { :margin }
}

// Some points are on the box's edges. It lingers wherever it sees a margin, whose ink is thin.
fn sees_clutter(table: Table, edit rng: Rng) -> Bool {
  var middle = vec2(0.0, 0.0), reach = 1.1
  for _ in 0..3000 {
    step = vec2(between(edit rng, -reach, reach), between(edit rng, -reach, reach))
    point = (middle + step.times(table.half)).max(table.half.scale(-1.0)).min(table.half)
    sight = look_at(table, point)
    if sight.is_clutter { return true }
    if sight == :margin { (middle, reach) = (point, 0.05) }
    if rng.chance(0.1) { (middle, reach) = (vec2(0.0, 0.0), 1.1) }
  }

  false
}

// Half of them have a box that's larger than their ink, as an SVG with covered paint has.
fn any_picture(edit rng: Rng) -> Picture {
  drawn = drawing.parse(generate.drawing(edit rng)) catch _ { panic("the drawing is valid") }
  if rng.chance(0.5) { return Picture(drawn) }
  corner = vec2(between(edit rng, 150.0, 250.0), between(edit rng, 150.0, 250.0))
  Picture.in_box(drawn, Box { low: vec2(100.0, 100.0) - corner, high: corner })
}

// Rounding may move what's seen by a little.
fn has_clutter_at(table: Table, point: Vec2<F64>) -> Bool {
  around = List.filled_by(9, i => point + vec2(F64(i % 3 - 1), F64(i / 3 - 1)).scale(1e-5))
  point.x.abs() < table.half.x + 1e-6
    and point.y.abs() < table.half.y + 1e-6
    and around.any(near => look_at(table, near).is_clutter)
}

type Outcome = refused | clipped | clean | warned | unwarned | false_alarm

const faults = [Outcome.unwarned, :false_alarm]

fn try_mat(seed: Int) -> Outcome {
  var rng = random.new(seed)
  design = generate.design(edit rng, [150, 300][seed % 2], 350.0)
  picture = any_picture(edit rng)
  made = mat.make(picture, design) catch _ { return :refused }
  if made.tally.is_clipped { return :clipped }
  table = lay_guides(picture, design) catch _ { panic("it made a mat") }
  match made.clutter {
    :not_searched => panic("a mat with its whole drawing is searched")
    :found(point) => if has_clutter_at(table, point.to_f64()) { :warned } else { :false_alarm }
    :clean => if sees_clutter(table, edit rng) { :unwarned } else { :clean }
  }
}

fn main() -> u8 {
  numbers = Env.args().filter_map(argument => argument.to_int())
  (first, count) = (numbers.get(0) else 0, numbers.get(1) else 300)
  outcomes = parallel.filled_by(count, i => try_mat(first + i))
  for i, outcome in outcomes {
    if faults.has(outcome) { Console.print("Seed {first + i}: {outcome}") }
  }

  totals = Outcome.all.map(kind => (kind, outcomes.count(outcome => outcome == kind)))
  Console.print("In {count} tries: {totals}")
  has_enough = [Outcome.clean, :warned].all(kind => totals[Int(kind)].1 >= count / 20)
  if has_enough and not outcomes.any(outcome => faults.has(outcome)) { 0 } else { 1 }
}
