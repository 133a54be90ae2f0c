// Inks mats at random, for any measurements that the options allow, and looks at each in the
// model's mirror. It should show the drawing, solid, in proportion and the right way round, with
// nothing else. If it can't show some of the drawing, there should be a warning.
//
// It takes the first seed and how many to try, and hatches a quarter as many paintings too.
// slow/more_mats.sh tries more.
import parallel
import random { Rng }
import vectors { Vec2, vec2 }
import /src/drawing { Stroke }
import /src/hatching
import /src/inking
import /src/mat { Design }
import /src/picture { Picture }
import /src/plan { Plan }
import /src/svg/unpainted
import ./generate { between }
import ./plain_painting { Painting }
import ./plain_picture { Fitted }
import ./tabletop { Table }

// `strokes` are in the picture's units, in which its longer side is 1. If they were hatched from a
// painting, it's the painting that should be seen.
data Trial { table: Table, is_warned: Bool, strokes: List<Stroke>, painting: Painting? }

fn Trial.new(
  picture: Picture,
  take strokes: List<Stroke>,
  take painting: Painting?,
  design: Design,
) -> Trial {
  var table = Table.lay(picture, design)
  plan = Plan(picture, table.view)
  var tally = copy plan.tally
  tally.add(inking.ink(edit table.sheet, plan, picture, table.view))
  Trial { table, is_warned: tally.lost_share() is not none, strokes, painting }
}

// How far a point of the picture is inside the ink. It's negative outside.
fn Trial.depth(self, point: Vec2<F64>) -> F64 {
  if @painting is some(painting) {
    // It's 399/400 of the picture's square. Ink may go 1/400 beyond it, and a light pen may be
    // widened by half of that.
    depth = painting.depth(point.scale(400.0 / 399.0))
    return if depth > 0.0 { max(depth - 1.0 / 800.0, 0.0) } else { min(depth + 1.0 / 400.0, 0.0) }
  }

  depths = @strokes.map(stroke => {
    along = stroke.to - stroke.from
    share = (point - stroke.from).dot(along) / max(along.length_squared(), 1e-30)
    stroke.radius - (point - stroke.from - along.scale(share.clamp(0.0, 1.0))).length()
  })

  depths.max() else panic("a drawing has strokes")
}

// Whether a small square at the picture's middle looks as high as it's wide, to within 1%.
fn Trial.is_in_proportion(self) -> Bool {
  width = @table.sight_line(vec2(0.001, 0.0)) - @table.sight_line(vec2(-0.001, 0.0))
  height = @table.sight_line(vec2(0.0, 0.001)) - @table.sight_line(vec2(0.0, -0.001))
  (height.length() / width.length()).is_near(1.0, 0.01)
}

// The place inside the margins that's seen at a point of the picture, in pixels.
fn Trial.seen_at(self, point: Vec2<F64>) -> Vec2<F64>? {
  pixel = try @table.pixel_seen_at(point)
  if @table.is_near_edge(pixel) { none } else { pixel }
}

type Sight = ink | blank | left_off | unclear | hole | stray_ink | no_warning

// A cell's sight lines are about this far apart.
const line_spacing = 0.00105

fn Trial.look_at(self, point: Vec2<F64>) -> Sight {
  depth = @depth(point)
  if @seen_around(point, 2e-5).is_empty() {
    return if depth < 1e-5 { :unclear } else if @is_warned { :left_off } else { :no_warning }
  }

  // Within a cell's step of an edge, the ink may be left off.
  place = @seen_at(point) else return :unclear
  if @seen_around(point, line_spacing).size < 4 { return :unclear }

  // Gaps are only closed until the lines are a millionth or two of the picture apart.
  [a, b, c, d] = @seen_around(point, 1e-6) else return :unclear
  if max((b - a).length(), (d - c).length()) > 0.6 { return :unclear }

  // A pixel on a stroke's edge may go either way. This is about how large one looks here.
  pixel = 2e-6 * ((b - a).length() + (d - c).length()) / (b - a).cross(d - c).abs()
  if depth.abs() < 2.0 * pixel + line_spacing { return :unclear }

  is_black = @table.is_black(place)
  match (depth > 0.0, is_black) {
    (true, true) => :ink
    (true, false) => :hole
    (false, true) => :stray_ink
    (false, false) => :blank
  }
}

// What's seen to the left of a point, to the right, below and above, if anything is.
fn Trial.seen_around(self, point: Vec2<F64>, apart: F64) -> List<Vec2<F64>> {
  ways = [vec2(-1.0, 0.0), vec2(1.0, 0.0), vec2(0.0, -1.0), vec2(0.0, 1.0)]
  ways.filter_map(way => @seen_at(point + way.scale(apart)))
}

// Most points are in or beside a stroke.
fn Trial.any_point(self, edit rng: Rng) -> Vec2<F64> {
  stroke = @strokes[rng.below(@strokes.size)]
  near = if @painting is none { 1.2 * stroke.radius } else { 0.01 }
  reach = if rng.chance(0.75) { near } else { 0.2 }
  stroke.from.mix(stroke.to, rng.float())
    + vec2(between(edit rng, -reach, reach), between(edit rng, -reach, reach))
}

const faults = [Sight.hole, :stray_ink, :no_warning]

// Returns how many there were of each sight, and a report of the first fault.
fn try_mat(seed: Int, is_painted: Bool) -> (List<Int>, Text?) {
  var rng = random.new(seed), counts = List.filled(Sight.all.size, 0)
  design = generate.design(edit rng, [150, 300, 600, 1200][seed % 4], 600.0)
  var source = "a painting", painting: Painting? = none
  (picture, fitted) = if is_painted {
    coats = generate.coats(edit rng)
    painting = Painting(coats)
    hatched = hatching.hatch(unpainted.trim(coats)) else return (counts, none)
    in_box = Fitted.in_box(hatched.drawing, hatched.box)
    (hatched.into_picture(), in_box)
  } else {
    source = generate.drawing(edit rng)
    drawn = drawing.parse(source)
    (Picture(drawn), Fitted.around_ink(drawn))
  }

  trial = Trial(picture, fitted.strokes, painting, design) catch mat.Refusal(_) {
    return (counts, none)
  }

  if not trial.is_in_proportion() {
    return (counts, "Seed {seed}: out of proportion, {(source, design)}")
  }

  for _ in 0..400 {
    point = trial.any_point(edit rng)
    sight = trial.look_at(point)
    counts[Int(sight)] += 1
    if faults.has(sight) {
      return (counts, "Seed {seed}: {sight} at {point} of {(source, design)}")
    }
  }

  (counts, none)
}

fn main() -> u8 {
  numbers = Env.args().filter_map(argument => argument.to_int())
  (first, count) = (numbers.get(0) else 0, numbers.get(1) else 100)
  results = [passes(first, count, is_painted: false), passes(first, count / 4, is_painted: true)]
  if results.has(false) { 1 } else { 0 }
}

fn passes(first: Int, count: Int, is_painted: Bool) -> Bool {
  results = parallel.filled_by(count, i => try_mat(first + i, is_painted) catch _ {
    panic("the drawing is valid")
  })

  reports = results.filter_map(result => result.1)
  for report in reports { Console.print(report) }

  totals = Sight.all.map(sight => (sight, results.sum(result => result.0[Int(sight)])))
  Console.print("In {count} tries: {totals}")
  has_enough = [Sight.ink, :blank, :left_off].all(sight => totals[Int(sight)].1 >= 5 * count)
  reports.is_empty() and has_enough
}
