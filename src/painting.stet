// Coats of dark and light paint, one over another, and where they leave a line across them dark.
import parallel
import vectors { vec2 }
import ./outlines { Box, Care, Outline, Point }
import ./runs { Run, Runs }

pub data Coat { outlines: List<Outline>, brush: Brush, is_dark: Bool }

// A pen is round, and this is its radius.
pub type Brush = fill(FillRule) | pen(F64)

pub type FillRule = nonzero | evenodd

fn FillRule.is_inside(self, winding: Int) -> Bool {
  match self {
    :nonzero => winding != 0
    :evenodd => winding % 2 != 0
  }
}

pub fn Coat.radius(self) -> F64 {
  if @brush is :pen(radius) { radius } else { 0.0 }
}

// The same paint on just some of its outlines.
pub fn Coat.only(self, indexes: [Int]) -> Coat {
  Coat { outlines: indexes.map(i => @outlines[i]), brush: @brush, is_dark: @is_dark }
}

// `box` is around the dark paint, covered or not. Its middle is (0, 0), and its longer side is 1.
// A fill's runs that are shorter than `shortest` are taken for rounding.
pub type Painting { pub readonly box: Box, layers: List<Layer>, shortest: Int }

// A coat in straight steps. It paints the inside of its paths, if it has a rule, and everything
// within `radius` of them.
data Layer { paths: List<Polyline>, rule: FillRule?, radius: F64, is_dark: Bool }

data Polyline { points: List<Point>, box: Box }

fn Polyline.of(take points: List<Point>) -> Polyline {
  Polyline { box: Box.around(points, 0.0), points }
}

// How far a step may be from its curve, as a share of the picture.
const tolerance = 1e-5

// Light paint reaches this much further, so that it covers dark paint that has the same edge.
const straight_overlap = 1e-7
const curved_overlap = 2.0 * tolerance + straight_overlap

// A dark pen is at least this wide each way, so that it isn't taken for rounding.
const least_radius = 1e-9

// Lengths can't be squared if they're much smaller than this.
const least_size = 1e-100

// Rounding is judged against the size of the coats alone, or of a picture that they're only part
// of, whose longer side is given.
pub type Judged = alone | in_picture(F64)

// Returns none if there's no dark paint.
pub fn Painting.of(coats: [Coat], judged: Judged = :alone) -> Painting? {
  dark = coats.filter(coat => coat.is_dark).flat_map(coat => {
    coat.outlines.map(outline => Box.around(outlines.samples(outline), coat.radius()))
  })

  rough = try Box.of_all(dark)
  if rough.longer_side() < least_size { return none }
  view = Box.around([rough.low, rough.high], rough.longer_side())
  followed = parallel.map(coats, coat => {
    care = Care { tolerance: tolerance * rough.longer_side(), radius: coat.radius(), view }
    coat.outlines.map(outline => outlines.follow(outline, care))
  })

  var boxes: List<Box> = [rough]
  for i, coat in coats {
    if coat.is_dark {
      boxes.extend(followed[i].map(points => Box.around(points, coat.radius())))
    }
  }

  box = try Box.of_all(boxes)
  (middle, scale) = (box.middle(), 1.0 / box.longer_side())
  picture_side = match judged {
    :alone => 1.0
    :in_picture(side) => max(side * scale, 1.0)
  }

  Painting {
    box: Box { low: (box.low - middle).scale(scale), high: (box.high - middle).scale(scale) },
    layers: parallel.filled_by(coats.size, i => Layer.of(coats[i], followed[i], middle, scale)),
    shortest: (least_length * picture_side).to_int_clamped(0, 1 << 48),
  }
}

fn Layer.of(coat: Coat, followed: [List<Point>], middle: Point, scale: F64) -> Layer {
  rule: FillRule? = if coat.brush is :fill(rule) { rule } else { none }
  paths = followed.map(points => {
    var placed = points.map(point => (point - middle).scale(scale))
    if rule is not none { placed.push(placed[0]) }
    Polyline.of(placed)
  })

  is_straight = coat.outlines.all(outline => outline.all(curve => curve.course is :straight))
  radius = if not coat.is_dark {
    coat.radius() * scale + if is_straight { straight_overlap } else { curved_overlap }
  } else if rule is none {
    max(coat.radius() * scale, least_radius)
  } else {
    0.0
  }

  Layer { paths, rule, radius, is_dark: coat.is_dark }
}

// The same with x and y swapped, so that its rows are this one's columns.
pub fn Painting.transposed(self) -> Painting {
  Painting {
    box: Box { low: transpose(@box.low), high: transpose(@box.high) },
    layers: parallel.map(@layers, layer => Layer {
      paths: layer.paths.map(path => Polyline.of(path.points.map(point => transpose(point)))),
      rule: layer.rule,
      radius: layer.radius,
      is_dark: layer.is_dark,
    }),
    shortest: @shortest,
  }
}

pub fn transpose(point: Point) -> Point { vec2(point.y, point.x) }

// Returns none if no light pen is thinner than this radius.
pub fn Painting.with_light_pens_widened(self, radius: F64) -> Painting? {
  if not @layers.any(layer => layer.is_light_pen_under(radius)) { return none }
  var layers = @layers
  for edit layer in layers {
    if layer.is_light_pen_under(radius) { layer.radius = radius }
  }

  Painting { box: @box, layers, shortest: @shortest }
}

fn Layer.is_light_pen_under(self, radius: F64) -> Bool {
  not @is_dark and @rule is none and @radius < radius
}

// The boxes around the outlines whose paint is smaller than this each way.
pub fn Painting.boxes_under(self, side: F64) -> List<Box> {
  @layers.flat_map(layer => {
    boxes = layer.paths.map(path => Box.around([path.box.low, path.box.high], layer.radius))
    boxes.filter(box => box.longer_side() < side)
  })
}

// A run's ends are whole numbers, with this many to the picture's longer side.
pub const places_across = 1e14

// Paint that's beyond the picture covers nothing, so it's all alike.
pub fn place_of(x: F64) -> Int { (x * places_across).to_int_clamped(-(1 << 47), 1 << 47) }

// A fill that's narrower than this is an outline that goes out and back along itself.
const least_length = 1000.0

// Returns the dark runs of the rows at some heights, which are in order.
pub fn Painting.rows(self, heights: [F64]) -> List<Runs> {
  var rows = List.filled(heights.size, Runs())
  var crossings = List.filled(heights.size, List<Crossing>())
  for layer in @layers {
    var is_near = false
    for path in layer.paths {
      if path.box.high.y + layer.radius < heights[0] { continue }
      if path.box.low.y - layer.radius > heights[heights.size - 1] { continue }
      is_near = true
      layer.follow(path.points, heights, edit rows, edit crossings)
    }

    if is_near and layer.rule is some(rule) {
      for i, edit row in rows { @fill(edit row, edit crossings[i], rule, layer.is_dark) }
    }
  }

  rows
}

// Where an outline crosses a row, and 1 if it's going up or -1 if it's going down.
data Crossing { place: Int, winding: Int }

// Paints what's within the radius of a path, and notes its crossings if it's to be filled.
fn Layer.follow(
  self,
  points: [Point],
  heights: [F64],
  edit rows: [Runs],
  edit crossings: [List<Crossing>],
) {
  for step in 1..points.size {
    (from, to) = (points[step - 1], points[step])
    (bottom, top) = (min(from.y, to.y) - @radius, max(from.y, to.y) + @radius)
    if top < heights[0] or bottom > heights[heights.size - 1] { continue }
    side = (to - from).normalize_or_zero().perpendicular().scale(@radius)
    for i in heights.partition_point(y => y < bottom)..heights.partition_point(y => y <= top) {
      if @rule is not none and crossing(from, to, heights[i]) is some(x) {
        crossings[i].push(Crossing {
          place: place_of(x),
          winding: if to.y > from.y { 1 } else { -1 },
        })
      }

      if @radius > 0.0 and under_pen(from, to, side, @radius, heights[i]) is some(run) {
        rows[i].paint(run, @is_dark)
      }
    }
  }
}

// A point that's level with the row counts as below it, so two steps that meet there cross it once.
inline fn crossing(from: Point, to: Point, y: F64) -> F64? {
  if (from.y > y) == (to.y > y) { return none }

  // It's the same in either direction, to the last bit.
  (low, high) = if from.y < to.y { (from, to) } else { (to, from) }
  low.x + (high.x - low.x) * ((y - low.y) / (high.y - low.y))
}

// The part of a row that one step of a pen paints. Its edge is two circles and two straight sides.
inline fn under_pen(from: Point, to: Point, side: Point, radius: F64, y: F64) -> Run? {
  var left = F64.infinity(), right = -F64.infinity()
  for end in [from, to] {
    off = (end.y - y).abs()
    if off < radius {
      half = ((radius - off) * (radius + off)).sqrt()
      (left, right) = (min(left, end.x - half), max(right, end.x + half))
    }
  }

  for offset in [side, side.scale(-1.0)] {
    if crossing(from + offset, to + offset, y) is some(x) {
      (left, right) = (min(left, x), max(right, x))
    }
  }

  (start, end) = (place_of(left), place_of(right))
  if start < end { Run { start, end } } else { none }
}

// Paints a row wherever its crossings put it inside, and uses them up.
fn Painting.fill(
  self,
  edit row: Runs,
  edit crossings: List<Crossing>,
  rule: FillRule,
  is_dark: Bool,
) {
  crossings.sort_by_int(crossing => crossing.place)
  var winding = 0, start = 0
  for crossing in crossings {
    was_inside = rule.is_inside(winding)
    winding += crossing.winding
    if not was_inside {
      start = crossing.place
    } else if not rule.is_inside(winding) and crossing.place - start >= @shortest {
      row.paint(Run { start, end: crossing.place }, is_dark)
    }
  }

  crossings.clear()
}
