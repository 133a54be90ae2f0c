// The curves that shapes are made of, and how to follow one in straight steps.
import math { pi, tau }
import vectors { Vec2, vec2 }

pub type Point = Vec2<F64>

pub data Box { low: Point, high: Point }

pub fn Box.around(points: [Point], margin: F64) -> Box {
  var low = points[0], high = points[0]
  for point in points { (low, high) = (low.min(point), high.max(point)) }
  Box { low: low - vec2(margin, margin), high: high + vec2(margin, margin) }
}

pub fn Box.of_all(boxes: [Box]) -> Box? {
  if boxes.is_empty() { return none }
  Box.around(boxes.flat_map(box => [box.low, box.high]), 0.0)
}

pub fn Box.widened(self, margin: F64) -> Box { Box.around([@low, @high], margin) }
pub fn Box.holds(self, other: Box) -> Bool { Box.of_all([self, other]) == self }

pub fn Box.middle(self) -> Point { @low.mix(@high, 0.5) }
pub fn Box.longer_side(self) -> F64 { (@high - @low).max_abs_component() }

// It takes (1, 0) to `x` and (0, 1) to `y`, and then moves them by `shift`.
pub data Transform {
  x: Point = vec2(1.0, 0.0),
  y: Point = vec2(0.0, 1.0),
  shift: Point = vec2(0.0, 0.0),
}

pub fn Transform.stretch(self, way: Point) -> Point { @x.scale(way.x) + @y.scale(way.y) }
pub fn Transform.apply(self, point: Point) -> Point { @stretch(point) + @shift }

// The square root of how it scales area.
pub fn Transform.scale(self) -> F64 { @x.cross(@y).abs().sqrt() }

pub fn Transform.after(self, inner: Transform) -> Transform {
  Transform { x: @stretch(inner.x), y: @stretch(inner.y), shift: @apply(inner.shift) }
}

pub fn Transform.turn(degrees: F64) -> Transform {
  angle = (degrees % 360.0).to_radians()
  Transform { x: vec2(angle.cos(), angle.sin()), y: vec2(-angle.sin(), angle.cos()) }
}

pub data Curve { from: Point, to: Point, course: Course }

pub type Course = straight | cubic(Point, Point) | arc(Arc)

// Part of an ellipse. `outward` goes from its centre to the curve's start, and `onward` to the
// point a quarter of a turn later.
pub data Arc { outward: Point, onward: Point, angle: F64 }

// An arc as SVG gives one. Its ends differ, and its radii aren't 0, but grow if they can't reach.
pub fn arc_between(
  from: Point,
  to: Point,
  radii: Point,
  degrees: F64,
  is_long: Bool,
  is_positive: Bool,
) -> Course {
  // It's worked out on a circle of radius 1, whose chord is twice `half`.
  chord = Transform.turn(-degrees).stretch(to - from).over(radii)
  reach = chord.x.hypot(chord.y) / 2.0
  if reach == 0.0 { return :straight }
  (way, half) = (vec2(chord.x / reach, chord.y / reach).scale(0.5), min(reach, 1.0))
  side = if is_long == is_positive { -1.0 } else { 1.0 }
  outward = way.scale(-half) - way.perpendicular().scale(side * (1.0 - half * half).sqrt())
  onward = outward.perpendicular().scale(if is_positive { 1.0 } else { -1.0 })

  (turn, grown) = (Transform.turn(degrees), radii.scale(max(reach, 1.0)))
  :arc(Arc {
    outward: turn.stretch(outward.times(grown)),
    onward: turn.stretch(onward.times(grown)),
    angle: if is_long { tau - 2.0 * half.asin() } else { 2.0 * half.asin() },
  })
}

fn Curve.moved(self, by: Transform) -> Curve {
  course: Course = match @course {
    :straight => :straight
    :cubic(first, second) => :cubic(by.apply(first), by.apply(second))
    :arc(arc) =>
      :arc(Arc { ..arc, outward: by.stretch(arc.outward), onward: by.stretch(arc.onward) })
  }

  Curve { from: by.apply(@from), to: by.apply(@to), course }
}

// Where it is at a time from 0 to 1.
pub fn Curve.point(self, t: F64) -> Point {
  if t == 1.0 { return @to }
  @from + match @course {
    :straight => (@to - @from).scale(t)
    :cubic(first, second) => {
      pull = (first - @from).scale(1.0 - t) + (second - @from).scale(t)
      pull.scale(3.0 * t * (1.0 - t)) + (@to - @from).scale(t * t * t)
    }
    :arc(arc) => {
      angle = t * arc.angle
      arc.onward.scale(angle.sin()) - arc.outward.scale(2.0 * (angle / 2.0).sin().powi(2))
    }
  }
}

// A part of it that takes time t strays from its chord by at most this times t squared.
fn Curve.bulge(self) -> F64 {
  match @course {
    :straight => 0.0
    :cubic(first, second) => {
      (early, middle, late) = (first - @from, second - first, @to - second)
      0.75 * max((middle - early).length(), (late - middle).length())
    }
    :arc(arc) => arc.angle * arc.angle * arc.outward.length().hypot(arc.onward.length()) / 8.0
  }
}

// Each curve starts where the last one ended.
pub type Outline = List<Curve> where it.size > 0

pub fn moved(outline: Outline, by: Transform) -> Outline { outline.map(curve => curve.moved(by)) }

// The least rounding of a half turn's ends moves its middle by far more, so the same one can differ
// on the way back. This makes any that's within a hair of a half turn just that.
pub fn with_exact_half_turns(outline: Outline) -> Outline {
  outline.map(curve => match curve.course {
    :arc(arc) if arc.angle.is_near(pi, 1e-5) => {
      onward =
        arc.outward.scale((arc.angle / 2.0).cos()) + arc.onward.scale((arc.angle / 2.0).sin())
      Curve {
        ..curve,
        course: :arc(Arc { outward: (curve.from - curve.to).scale(0.5), onward, angle: pi }),
      }
    }
    else => curve
  })
}

// Enough of an outline's points to tell roughly how large it is, and whether it's all on one line.
pub fn samples(outline: Outline) -> List<Point> {
  outline.flat_map(curve => List.filled_by(5, i => curve.point(F64(i) / 4.0)))
}

// How far an outline can be from the lines between its samples.
pub fn beyond_samples(outline: Outline) -> F64 {
  (outline.map(curve => curve.bulge()).max() else 0.0) / 16.0
}

// It allows for rounding.
pub fn is_on_one_line(outline: Outline) -> Bool {
  points = samples(outline)
  first = points[0]
  furthest = points.max_by(point => (point - first).length_squared()) else first
  way = (furthest - first).normalize_or_zero()
  rounding = 1e-14 * max(first.max_abs_component(), furthest.max_abs_component())
  not points.any(point => way.cross(point - first).abs() > rounding)
}

// How closely to follow an outline: to within `tolerance`, where the edge of a pen of this radius
// could be seen in `view`. Elsewhere it's rough, so that a vast shape costs no more than a small
// one.
pub data Care { tolerance: F64, radius: F64, view: Box }

// Returns points along an outline, from its start to its end.
pub fn follow(outline: Outline, care: Care) -> List<Point> {
  var points: List<Point> = [outline[0].from]
  for curve in outline {
    // More care than this would be lost in rounding, or in the pen's own width.
    finest = max(curve.bulge() * 1e-15, care.radius * 1e-7)
    curve.follow(0.0, 1.0, Care { ..care, tolerance: max(care.tolerance, finest) }, edit points)
  }

  points
}

const most_even_steps = 32

fn Curve.follow(self, start: F64, end: F64, care: Care, edit points: List<Point>) {
  stray = @bulge() * (end - start) * (end - start)
  if stray <= care.tolerance or not care.may_see(@point(start), @point(end), stray) {
    return points.push(@point(end))
  }

  if (stray / care.tolerance).sqrt().ceil().to_int(1, most_even_steps) is some(steps) {
    for i in 1..steps {
      points.push(@point(start + (end - start) * F64(i) / F64(steps)))
    }

    points.push(@point(end))
  } else {
    @follow(start, (start + end) / 2.0, care, edit points)
    @follow((start + end) / 2.0, end, care, edit points)
  }
}

// Whether the pen's edge could come into view, along a curve that's within `stray` of a chord.
fn Care.may_see(self, from: Point, to: Point, stray: F64) -> Bool {
  (way, offset) = ((to - from).normalize_or_zero(), @view.middle() - from)
  distance = (offset - way.scale(offset.dot(way).clamp(0.0, (to - from).length()))).length()
  (distance - @radius).abs() <= stray + @view.longer_side()
}
