import random
import /test/generate

fn is_at(point: Point, x: F64, y: F64) -> Bool { (point - vec2(x, y)).length() < 1e-6 }

fn arc(
  from: Point,
  to: Point,
  radii: Point,
  degrees: F64,
  is_long: Bool,
  is_positive: Bool,
) -> Curve {
  Curve { from, to, course: arc_between(from, to, radii, degrees, is_long, is_positive) }
}

test "an arc's flags choose among the four ways between its ends" {
  (is_long, is_positive, y) =
    each((false, true, -2.0), (false, false, 2.0), (true, true, -8.0), (true, false, 8.0))
  curve = arc(vec2(0.0, 0.0), vec2(8.0, 0.0), vec2(5.0, 5.0), 0.0, is_long, is_positive)
  expect is_at(curve.point(0.5), 4.0, y)
}

test "an arc's ellipse is turned, and grows if it's too small" {
  curve = arc(vec2(0.0, 0.0), vec2(8.0, 0.0), vec2(3.0, 1.0), 90.0, false, true)
  expect is_at(curve.point(0.5), 4.0, -12.0)
  slanted = arc(vec2(0.0, 0.0), vec2(8.0, 8.0), vec2(2.0, 1.0), 45.0, false, true)
  expect is_at(slanted.point(0.5), 6.0, 2.0)
}

test "a curve reaches its end, and moves with a transform" (seed: u32) {
  var rng = random.new(seed)
  curve = generate.curve(edit rng, generate.point(edit rng))
  expect is_at(curve.point(1.0 - 1e-12), curve.to.x, curve.to.y)
  by = Transform {
    x: generate.point(edit rng),
    y: generate.point(edit rng),
    shift: generate.point(edit rng),
  }

  t = rng.float()
  expect (curve.moved(by).point(t) - by.apply(curve.point(t))).length() < 1e-6
}

fn distance_from(points: [Point], point: Point) -> F64 {
  distances = List.filled_by(points.size - 1, i => {
    along = points[i + 1] - points[i]
    share = (point - points[i]).dot(along) / max(along.length_squared(), 1e-30)
    (point - points[i] - along.scale(share.clamp(0.0, 1.0))).length()
  })

  distances.min() else panic("there are two points")
}

test "a curve is followed to within the tolerance" (seed: u32) {
  var rng = random.new(seed)
  curve = generate.curve(edit rng, generate.point(edit rng))
  points =
    follow([curve], Care { tolerance: 0.01, radius: 0.0, view: Box.around(samples([curve]), 0.0) })
  for _ in 0..20 {
    expect distance_from(points, curve.point(rng.float())) <= 0.01
  }
}

test "a vast curve is only followed closely where it's in view" {
  curve = arc(vec2(-1e9, 0.0), vec2(1e9, 0.0), vec2(1e9, 1e9), 0.0, false, true)
  seen = curve.point(0.3)
  points = follow([curve], Care { tolerance: 1e-5, radius: 0.0, view: Box.around([seen], 0.5) })
  expect points.size < 100 and distance_from(points, seen) <= 1e-5
}

test "an outline is found to be all on one line, however it's turned" {
  (y, expected) = each((0.0, true), (1e-6, false))
  curve = Curve {
    from: vec2(1.0, 0.0),
    to: vec2(90.0, 0.0),
    course: :cubic(vec2(7.0, y), vec2(200.0, 0.0)),
  }

  expect is_on_one_line([curve.moved(Transform.turn(F64(each(0..90))))]) == expected
}
