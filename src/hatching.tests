import random
import /test/generate
import ./outlines { Curve, Outline, Point, Transform, arc_between }
import ./painting { Brush }
import /test/plain_painting
import ./svg/unpainted

// How far a point is inside the strokes. It's negative outside.
fn depth(drawing: Drawing, point: Point) -> F64 {
  var deepest = -1.0
  for stroke in drawing.strokes {
    nearest = point.max(stroke.from).min(stroke.to)  // Each goes to the right, or up.
    deepest = max(deepest, stroke.radius - (point - nearest).length())
  }

  deepest
}

// They're trimmed first, as an SVG's are, so these tests also show that trimming loses no paint.
fn hatched(coats: [Coat]) -> Drawing {
  hatch(unpainted.trim(coats))?.drawing else panic("some dark paint shows")
}

fn through(points: [Point]) -> Outline {
  List.filled_by(points.size - 1, i => Curve {
    from: points[i],
    to: points[i + 1],
    course: :straight,
  })
}

fn rectangle(left: F64, bottom: F64, right: F64, top: F64) -> Outline {
  through([vec2(left, bottom), vec2(right, bottom), vec2(right, top), vec2(left, top)])
}

fn turned(outline: Outline, degrees: F64) -> Outline {
  outlines.moved(outline, Transform.turn(degrees))
}

fn half_disc(radius: F64, degrees: F64) -> Outline {
  (from, to) = (vec2(radius, 0.0), vec2(-radius, 0.0))
  course = arc_between(from, to, vec2(radius, radius), 0.0, false, true)
  turned([Curve { from, to, course }], degrees)
}

fn disc(radius: F64, degrees: F64) -> Outline {
  half_disc(radius, degrees) + half_disc(radius, degrees + 180.0)
}

fn dark(outline: Outline, brush: Brush = :fill(:nonzero)) -> Coat {
  Coat { outlines: [outline], brush, is_dark: true }
}

fn light(outline: Outline, brush: Brush = :fill(:nonzero)) -> Coat {
  Coat { outlines: [outline], brush, is_dark: false }
}

// It makes the coats' units the picture's.
const square = rectangle(-0.5, -0.5, 0.5, 0.5)

test "the strokes cover what's dark, and stay within 1/400 of it" {
  set_time_limit(120s)
  var rng = random.new(each(0..12))
  coats = generate.coats(edit rng)
  (plain, drawing) = (plain_painting.Painting(coats), hatched(coats))

  // Only a light pen may take ink away, by being widened. The rest is the plain version's error.
  has_light_pen = coats.any(coat => not coat.is_dark and coat.brush is :pen(_))
  deepest_gap = if has_light_pen { 1.0 / 800.0 } else { 1e-4 }
  for _ in 0..60 {
    // Half of the points are by a stroke's end.
    end = drawing.strokes[rng.below(drawing.strokes.size)].to
    point = if rng.chance(0.5) {
      end + generate.point(edit rng).scale(1e-4)
    } else {
      generate.point(edit rng).scale(0.01)
    }

    (is_inked, inside) = (depth(drawing, point) >= 0.0, plain.depth(point))
    expect if is_inked { inside > -1.0 / 400.0 } else { inside < deepest_gap }
  }
}

test "a sliver is as wide as the thinnest pen, at any slope and however it was made" {
  (degrees, width) = each((0.0, 1e-9), (90.0, 1e-4), (0.1, 1e-6), (45.0, 1e-6), (63.0, 0.001))
  sliver = turned(rectangle(-0.4, -width / 2.0, 0.4, width / 2.0), degrees)
  half_gap = max(width, 1e-6) / 2.0
  below = light(turned(rectangle(-2.0, -2.0, 2.0, -half_gap), degrees))
  above = light(turned(rectangle(-2.0, half_gap, 2.0, 2.0), degrees))
  drawing = hatched(match each(0..3) {
    0 => [dark(square), light(square), dark(sliver)][..]
    1 => [
      dark(square),
      light(square),
      dark(turned(through([vec2(-0.4, 0.0), vec2(0.4, 0.0)]), degrees), :pen(width / 2.0)),
    ][..]
    else => [dark(square), below, above][..]
  })

  // The spots are 0.00125 in radius, and one is within 0.00018 of each point.
  for step in -10..=10 {
    along = F64(step) * 0.0391
    expect depth(drawing, Transform.turn(degrees).apply(vec2(along, 0.0))) > 0.00107
    expect depth(drawing, Transform.turn(degrees).apply(vec2(along, 0.0025))) < 0.0
  }
}

test "a speck isn't lost between the rows, unless it's covered" {
  speck = dark(rectangle(0.1, 0.2, 0.100_001, 0.200_001))
  expect depth(hatched([dark(square), light(square), speck]), vec2(0.1, 0.2)) > 0.0012
  expect hatch([dark(square), speck, light(square)]) is none
}

test "a corner isn't swollen, and a thin light gap stays open" {
  diamond = through([vec2(-0.5, 0.0), vec2(0.0, -0.5), vec2(0.5, 0.0), vec2(0.0, 0.5)])
  drawing = hatched([dark(diamond), light(rectangle(0.1, -1.0, 0.101, 1.0))])
  expect depth(drawing, vec2(0.0, 0.4999)) > 0.0 and depth(drawing, vec2(0.0, 0.5003)) < 0.0
  expect depth(drawing, vec2(0.1005, 0.0)) < -0.0003
}

test "a light hairline is widened, but not over a dark sliver" {
  hairline = light(through([vec2(-1.0, 0.1), vec2(1.0, 0.1)]), :pen(1e-6))
  expect depth(hatched([dark(square), hairline]), vec2(0.0, 0.1)) < -0.001
  sliver = dark(rectangle(-0.5, 0.0995, 0.5, 0.1005))
  expect depth(hatched([dark(square), light(square), sliver, hairline]), vec2(0.0, 0.1)) > 0.0
}

test "covered paint leaves no rim or seam" {
  degrees = each(0.0, 33.3)
  halves = [rectangle(-0.5, -0.5, 0.1 + 0.2, 0.5), rectangle(0.3 + 1e-16, -0.5, 0.5, 0.5)]
  expect hatch([dark(turned(square, degrees))] + halves.map(half => light(turned(half, degrees))))
    is none

  round = dark(disc(0.5, 10.0))
  expect hatch([round, light(half_disc(0.5, degrees)), light(half_disc(0.5, degrees + 180.0))])
    is none
  expect hatch([round, light(disc(0.25, degrees), :pen(0.25))]) is none
}

test "a fill that goes out and back along itself leaves no line" {
  points = [vec2(-0.5, -0.5), vec2(0.5, 0.5), vec2(0.1, 0.1), vec2(-0.3, -0.3), vec2(-0.3, -0.5)]
  expect depth(hatched([dark(through(points))]), vec2(0.2, 0.2)) < -0.1
}

test "a fill paints something, however thin or small, unless it only retraces itself" {
  degrees = each(0.0, 33.3, 90.0)
  retraced = through([vec2(-0.5, -0.5), vec2(0.5, -0.5), vec2(0.5, 0.5), vec2(0.5, -0.5)])
  (outlines, is_painted) = each(
    ([retraced].list(), false),
    ([square, square].list(), false),
    ([retraced, rectangle(0.1, 0.2, 0.100_001, 0.200_001)].list(), true),
    ([rectangle(-0.5, 0.0, 0.5, 1e-6)].list(), true),
  )
  placed = outlines.map(outline => turned(outline, degrees))
  coat = Coat { outlines: placed, brush: :fill(:evenodd), is_dark: each(true, false) }
  expect unpainted.paints_anything(coat, :alone) == is_painted
}
