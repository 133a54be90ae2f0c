fn strokes(text: Str) -> List<Stroke> {
  drawing = parse(text)
  drawing.strokes
    + drawing.bends.flat_map(bend => List.filled_by(strokes_per_bend, step => bend.stroke(step)))
}

fn passes_through(drawing: [Stroke], x: F64, y: F64) -> Bool {
  drawing.any(stroke => stroke.from == vec2(x, y) or stroke.to == vec2(x, y))
}

fn is_unbroken(drawing: [Stroke]) -> Bool {
  every i in 1..drawing.size { drawing[i - 1].to == drawing[i].from }
}

fn complaint(text: Str) -> Text {
  _ = parse(text) catch mistake { return "{mistake}" }
  ""
}

test "a line joins its points, with the latest pen" {
  expect strokes("line 0 0 1 0\r\n\n# a comment\n  pen 4 # thick\nline 1 2\t3 4 -5 6.5\ndot 7 8 9")
    == [
      Stroke { from: vec2(0.0, 0.0), to: vec2(1.0, 0.0), radius: 0.5 },
      Stroke { from: vec2(1.0, 2.0), to: vec2(3.0, 4.0), radius: 2.0 },
      Stroke { from: vec2(3.0, 4.0), to: vec2(-5.0, 6.5), radius: 2.0 },
      Stroke { from: vec2(7.0, 8.0), to: vec2(7.0, 8.0), radius: 9.0 },
    ]
}

test "a curve or a shape goes through its points without a break" (points: List<(i8, i8)>) {
  if points.size < 3 { return }
  word = each("curve", "shape")
  drawing = strokes("{word} {points.map(((x, y)) => "{x} {y}").join(" ")}")
  expect is_unbroken(drawing)
  expect points.all(((x, y)) => passes_through(drawing, F64(x), F64(y)))
  if word == "shape" { expect drawing[drawing.size - 1].to == drawing[0].from }
}

test "a shape has no corners" {
  drawing = strokes("shape 10 0  0 10  -10 0  0 -10")
  for i, stroke in drawing {
    next = drawing[(i + 1) % drawing.size]
    turn =
      (stroke.to - stroke.from).normalize_or_zero().cross((next.to - next.from).normalize_or_zero())
    expect 0.0 < turn < 0.3
  }
}

test "a curve through three points is an even arc, and through two it's straight" {
  for stroke in strokes("curve -1 1  0 0  1 1") {
    expect stroke.to.y.is_near(stroke.to.x.powi(2), 1e-9)
  }

  for stroke in strokes("curve 0 0  2 1") { expect stroke.to.y.is_near(stroke.to.x / 2.0, 1e-9) }
}

test "a circle is round and closed" {
  drawing = strokes("circle 3 4 10")
  expect is_unbroken(drawing) and drawing[drawing.size - 1].to == drawing[0].from
  for stroke in drawing {
    expect (stroke.from.mix(stroke.to, 0.5) - vec2(3.0, 4.0)).length().is_near(10.0, 0.01)
  }
}

test "a mistake is reported with its line" {
  expect complaint("") == "nothing is drawn"
  expect complaint("pen 2\n# line 0 0 1 1") == "nothing is drawn"
  expect complaint("\nsquare 1") == "line 2: expected one of pen, line, curve, shape, circle, dot"
  expect complaint("line 0 0") == "line 1: line takes two or more points, each an x and a y"
  expect parse("line 0 0 1 1 2") fails :at_line(1, :wrong_count(:line))
  expect parse("shape 0 0 1 1") fails :at_line(1, :wrong_count(:shape))
  expect parse("circle 0 0") fails :at_line(1, :wrong_count(:circle))
  expect parse("pen") fails :at_line(1, :wrong_count(:pen))
  expect parse(each("pen 0", "dot 0 0 -1", "circle 0 0 1e-9")) fails :at_line(1, :too_small)
  expect parse("dot 0 {each("1,5", "nan", "inf", "2e9", "1e999")} 1") fails :at_line(
    1,
    :not_a_number,
  )
}

test "a byte-order mark is ignored" { expect strokes("\u{feff}dot 0 0 1").size == 1 }

test "any text is read or refused" (text: Text) { _ = complaint(text) }

test "every sample can be read" { expect strokes(each(Sample.all).source).size > 100 }

test "a comment ends at a lone carriage return" {
  expect strokes("dot 0 0 1 # an eye\rdot 5 0 1\r").size == 2
}

table Ending | letters: Str {
  unix       | "\n"
  windows    | "\r\n"
  macintosh  | "\r"
}

test "every line is drawn and counted, however the lines end" (lines: List<(Ending, Bool)>) {
  var text = "dot 0 0 1\n"
  for (ending, has_comment) in lines {
    text.add("dot 1 2 3" + if has_comment { " # a spot" } else { "" })
    text.add(ending.letters)
  }

  expect strokes(text).size == lines.size + 1
  expect complaint(text + "pen") == "line {lines.size + 2}: pen takes a width"
}

test "a point that's written twice makes no spur" {
  for stroke in strokes("curve 0 0  0 0  50 0  50 0  100 0") {
    expect 0.0 <= stroke.from.x < stroke.to.x <= 100.0 and stroke.to.y == 0.0
  }
}

fn command(word: Str, points: [Point]) -> Text {
  "{word} {points.map(point => "{point.x} {point.y}").join("  ")}"
}

// There are few places, so that a path often comes back to one.
type Place = Int where -2 <= it <= 2
type Times = Int where 1 <= it <= 3

test "repeating points never changes a curve or a shape" (visits: List<(Place, Place, Times)>) {
  (word, fewest) = each(("curve", 2), ("shape", 3))
  if visits.size < fewest { return }
  once = visits.map(((x, y, _)) => vec2(F64(x), F64(y)))
  repeated = visits.flat_map(((x, y, times)) => List.filled(times, vec2(F64(x), F64(y))))
  expect parse(command(word, repeated)) == parse(command(word, once))
  if word == "shape" {
    expect parse(command(word, repeated + [once[0]])) == parse(command(word, once))
  }
}

test "a point is repeated however its numbers are spelt" {
  expect parse("curve 0 1  -0 1.0  5 5  9 0") == parse("curve 0 1  5 5  9 0")
}

test "a curve or a shape that stays at one point is a spot as wide as the pen" {
  expect strokes("pen 3\n{each("curve", "curve 5 6", "shape 5 6")}  5 6  5 6")
    == [Stroke { from: vec2(5.0, 6.0), to: vec2(5.0, 6.0), radius: 1.5 }]
}

fn straddles(a: Stroke, b: Stroke) -> Bool {
  (a.to - a.from).cross(b.from - a.from) * (a.to - a.from).cross(b.to - a.from) < 0.0
}

test "close points between far ones make no loop" {
  drawing = strokes(
    each("shape 0 2  2 0  98 0  100 2  100 48  98 50  2 50  0 48", "curve 0 0  48 60  52 60  100 0")
  )
  expect not drawing.any(a => drawing.any(b => straddles(a, b) and straddles(b, a)))
  expect drawing.all(stroke => stroke.to.y <= 60.0 + 4.0 / 3.0)
}

test "a short first or last stretch makes no hook" {
  for stroke in strokes("curve 0 0  {each("5 0", "5 3", "95 0", "95 3")}  100 0") {
    expect 0.0 <= stroke.from.x < stroke.to.x <= 100.0
  }
}

// A stretch of a path may be a million times as long as the next.
type Magnitude = Int where -3 <= it <= 3

fn scaled(number: i8, magnitude: Magnitude) -> F64 { F64(number) * 10.0.powi(magnitude) }

// Returns the points that a path visits, and the strokes from each to the next. A shape ends where
// it began.
fn stretches_of(word: Str, written: [Point]) -> (List<Point>, List<List<Stroke>>) {
  var points = written.list()
  if word == "shape" { points.push(written[0]) }
  points.dedup()
  drawn = strokes(command(word, written))
  (points, drawn.chunks(strokes_per_bend).map(stretch => stretch.list()))
}

fn expect_no_overshoot(from: Point, to: Point, stretch: [Stroke]) {
  expect stretch[0].from == from and stretch[stretch.size - 1].to == to and is_unbroken(stretch)
  chord = to - from
  for stroke in stretch {
    expect (stroke.to - stroke.from).dot(chord) > 0.0
    expect (stroke.to - from).cross(chord).abs() <= chord.length_squared() / 3.0
  }
}

// The way that a stretch leaves the first of these four points. It's exact for any cubic.
fn heading(a: Point, b: Point, c: Point, d: Point) -> Point {
  ((b - a).scale(18.0) - (c - a).scale(9.0) + (d - a).scale(2.0)).normalize_or_zero()
}

fn expect_no_corner(before: [Stroke], after: [Stroke]) {
  (last, point) = (before.size - 1, after[0].from)
  way_in = (point - before[0].from).normalize_or_zero()
  way_out = (after[after.size - 1].to - point).normalize_or_zero()
  if (way_in + way_out).length() < 1e-6 { return }  // The points turn straight back.

  back = heading(point, before[last].from, before[last - 1].from, before[last - 2].from)
  expect back.dot(heading(point, after[0].to, after[1].to, after[2].to)) < -0.9999

  // Up to a right angle, the turn is also wide enough for the short strokes to follow it.
  if way_in.dot(way_out) >= 0.0 {
    arriving = (point - before[last].from).normalize_or_zero()
    expect arriving.dot((after[0].to - point).normalize_or_zero()) > 30.0.to_radians().cos()
  }
}

fn expect_well_drawn(word: Str, written: [Point]) {
  (points, stretches) = stretches_of(word, written)
  if points.size == 1 { return }
  expect stretches.size == points.size - 1
  for i, stretch in stretches {
    expect_no_overshoot(points[i], points[i + 1], stretch)
    if i > 0 { expect_no_corner(stretches[i - 1], stretch) }
  }

  if word == "shape" {
    expect_no_corner(stretches[stretches.size - 1], stretches[0])
  }
}

test "a curve or a shape is smooth and never overshoots, however its points are spaced" (
  steps: List<(i8, i8, Magnitude)>,
) {
  (word, fewest) = each(("curve", 2), ("shape", 3))
  var points = [vec2(0.0, 0.0)].list()
  for (x, y, magnitude) in steps {
    points.push(points[points.size - 1] + vec2(scaled(x, magnitude), scaled(y, magnitude)))
  }

  if points.size >= fewest { expect_well_drawn(word, points) }
}

test "a curve or a shape is smooth and never overshoots, however sharply it turns" {
  (word, length) = (each("curve", "shape"), each(0.01, 0.3, 0.6, 1.0, 2.0, 100.0))
  for degrees in 0..180 {
    angle = F64(degrees).to_radians()
    expect_well_drawn(word, [
      vec2(-1.0, 0.0),
      vec2(0.0, 0.0),
      vec2(angle.cos(), angle.sin()).scale(length),
    ])
  }
}

test "points in a row give a straight line that goes no further than they do" (
  way: (Place, Place),
  places: List<(i8, Magnitude)>,
) {
  (word, fewest) = each(("curve", 2), ("shape", 3))
  if places.size < fewest { return }
  along = vec2(F64(way.0), F64(way.1))
  points = places.map(((place, magnitude)) => along.scale(scaled(place, magnitude)))
  for stroke in strokes(command(word, points)) {
    expect stroke.to.cross(along).is_near(0.0, 1e-9)
    expect points.any(point => point.dot(along) <= stroke.to.dot(along))
    expect points.any(point => point.dot(along) >= stroke.to.dot(along))
  }
}

test "points that are too close to measure between still make a curve" {
  gap = each("1e-160", "1e-200", "5e-324")
  for stroke in strokes("curve -1e9 0  0 0  {gap} 0  {gap} {gap}  0 1e9") {
    expect stroke.to.is_finite()
  }
}
