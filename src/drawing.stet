// Reads a line drawing. Each line of the text is a word and its numbers, as README.md describes.
import math { tau }
import vectors { Vec2, vec2 }
import ./optics { lanes }
import ./outlines { Point }

// A straight stroke of a round pen: every point within `radius` of the line between its ends.
pub data Stroke { from: Vec2<F64>, to: Vec2<F64>, radius: F64 }

// A cubic from one point of a curve to the next. `leaving` and `arriving` are its tangents there.
// It's drawn as short straight strokes.
pub data Bend {
  start: Vec2<F64>,
  end: Vec2<F64>,
  leaving: Vec2<F64>,
  arriving: Vec2<F64>,
  radius: F64,
}

// It's in its own units, with y running up.
pub data Drawing { strokes: List<Stroke>, bends: List<Bend> } where strokes.size + bends.size > 0

pub type Mistake = at_line(Int, Problem) | nothing_drawn

pub type Problem = unknown_word | not_a_number | too_small | wrong_count(Word)

pub table Word | takes: Str {
  pen          | "a width"
  line         | "two or more points, each an x and a y"
  curve        | "two or more points, each an x and a y"
  shape        | "three or more points, each an x and a y"
  circle       | "an x, a y and a radius"
  dot          | "an x, a y and a radius"
}

Mistake is Shown {
  fn text(self) -> Text {
    :at_line(number, problem) = self else return "nothing is drawn"
    "line {number}: " + match problem {
      :unknown_word => "expected one of {Word.all.map(word => word.name).join(", ")}"
      :not_a_number => "expected numbers from -{max_number} to {max_number}, with spaces between"
      :too_small => "a width or a radius has to be at least {min_size}"
      :wrong_count(word) => "{word.name} takes {word.takes}"
    }
  }
}

// Between these, squaring and scaling a drawing's numbers can't overflow or lose a stroke.
pub const max_number = 1_000_000_000
const min_size = 0.000001

const default_pen_width = 1.0

// A bend has a stroke for each lane, so that they're all worked out at once.
const strokes_per_bend = lanes
const strokes_per_circle = 128

pub fn parse(text: Str) -> Drawing {
  var pen = Pen {}
  lines = text.trim_prefix("\u{feff}").lines().flat_map(line => line.split('\r').list())
  for index, line in lines {
    (command, _) = line.cut('#')
    pen.obey(command.words().list()) catch problem { fail Mistake.at_line(index + 1, problem) }
  }

  if pen.strokes.is_empty() and pen.bends.is_empty() { fail Mistake.nothing_drawn }
  Drawing { strokes: pen.strokes, bends: pen.bends }
}

type Pen { width: F64 = default_pen_width, strokes: List<Stroke> = [], bends: List<Bend> = [] }

fn Pen.obey(edit self, words: [Str]) {
  name = words.first() else return
  word = Word.from_name(name) else fail Problem.unknown_word
  numbers = words[1..].map(number => parse_number(number))
  match word {
    :pen => {
      [width] = numbers else fail Problem.wrong_count(word)
      @width = as_size(width)
    }
    :line => @join(as_points(word, numbers, 2))
    :curve => @smooth(as_points(word, numbers, 2), is_closed: false)
    :shape => @smooth(as_points(word, numbers, 3), is_closed: true)
    :circle => {
      [x, y, radius] = numbers else fail Problem.wrong_count(word)
      @join(around(vec2(x, y), as_size(radius)))
    }
    :dot => {
      [x, y, radius] = numbers else fail Problem.wrong_count(word)
      @strokes.push(Stroke { from: vec2(x, y), to: vec2(x, y), radius: as_size(radius) })
    }
  }
}

fn Pen.join(edit self, points: [Point]) {
  for i in 1..points.size {
    @strokes.push(Stroke { from: points[i - 1], to: points[i], radius: @width / 2.0 })
  }
}

fn parse_number(text: Str) -> F64 {
  number = text.to_float() else fail Problem.not_a_number
  if not (number.abs() <= F64(max_number)) { fail Problem.not_a_number }
  number
}

fn as_size(number: F64) -> F64 {
  if number < min_size { fail Problem.too_small }
  number
}

fn as_points(word: Word, numbers: [F64], fewest: Int) -> List<Point> {
  if numbers.size % 2 != 0 or numbers.size / 2 < fewest { fail Problem.wrong_count(word) }
  List.filled_by(numbers.size / 2, i => vec2(numbers[2 * i], numbers[2 * i + 1]))
}

fn around(center: Point, radius: F64) -> List<Point> {
  List.filled_by(strokes_per_circle + 1, i => {
    angle = tau * F64(i % strokes_per_circle) / F64(strokes_per_circle)
    center + vec2(angle.cos(), angle.sin()).scale(radius)
  })
}

// A point that's repeated straight away counts once. A closed path's first point follows its last.
fn without_repeats(written: [Point], is_closed: Bool) -> List<Point> {
  var points = written.list()
  points.dedup()
  if is_closed and points.size > 1 and points.last() == points.first() { _ = points.pop() }
  points
}

// Draws the spline that goes through the points.
fn Pen.smooth(edit self, written: [Point], is_closed: Bool) {
  points = without_repeats(written, is_closed)
  if points.size == 1 { return @join([points[0], points[0]]) }

  count = if is_closed { points.size } else { points.size - 1 }
  for i in 0..count {
    (start, end) = (points[i], points[(i + 1) % points.size])
    chord = end - start
    leaving = neighbour(points, i - 1, is_closed).map(before => tangent(chord, start - before))
    arriving = neighbour(points, i + 2, is_closed).map(after => tangent(chord, after - end))
    @bends.push(Bend {
      start,
      end,
      leaving: leaving else free_tangent(chord, arriving),
      arriving: arriving else free_tangent(chord, leaving),
      radius: @width / 2.0,
    })
  }
}

// Beyond its ends, a closed path starts again, and an open one has nothing.
fn neighbour(points: [Point], index: Int, is_closed: Bool) -> Point? {
  if is_closed { points[index.floor_mod(points.size)] } else { points.get(index) }
}

// As a multiple of its bend's chord. With two such tangents, or one and a free end, a bend strays
// from its chord by up to a quarter of this, and a third is allowed.
const longest_tangent = 1.25

// A bend's tangent where it meets another, given their chords. It's a Catmull-Rom spline's, unless
// that would overshoot. The other bend's points the same way, so there's no corner.
fn tangent(chord: Point, other: Point) -> Point {
  forward = not_against(not_against((chord + other).scale(0.5), chord), other)
  (length, limit) = (forward.length(), longest_tangent * chord.length())
  if length > limit { forward.scale(limit / length) } else { forward }
}

// Removes any part of a vector that goes backward along a chord.
fn not_against(vector: Point, chord: Point) -> Point {
  way = chord.normalize_or_zero()
  vector - way.scale(min(vector.dot(way), 0.0))
}

// The tangent at a curve's first or last point. It makes the bend a parabola, or a straight line if
// its other end is free too.
fn free_tangent(chord: Point, at_other_end: Point?) -> Point {
  chord.scale(2.0) - (at_other_end else chord)
}

// Where one of a bend's strokes starts.
pub inline fn Bend.point(self, step: Int) -> Vec2<F64> {
  t = F64(step) / F64(strokes_per_bend)
  leaving = @leaving.scale(t * (1.0 - t) * (1.0 - t))
  arriving = @arriving.scale(t * t * (1.0 - t))
  @start.mix(@end, t * t * (3.0 - 2.0 * t)) + leaving - arriving
}

pub inline fn Bend.stroke(self, step: Int) -> Stroke {
  next = @point(step + 1)
  is_last = step == strokes_per_bend - 1
  to = vec2(if is_last { @end.x } else { next.x }, if is_last { @end.y } else { next.y })
  Stroke { from: @point(step), to, radius: @radius }
}

pub table Sample | source: Str {
  cat            | cat_source
  fish           | fish_source
  flower         | flower_source
}

const cat_source: Str = embed "../samples/cat.txt"
const fish_source: Str = embed "../samples/fish.txt"
const flower_source: Str = embed "../samples/flower.txt"

pub fn Sample.drawing(self) -> Drawing {
  parse(@source) catch _ { panic("the samples are valid drawings") }
}
