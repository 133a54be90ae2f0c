// The plain way to tell whether a point of some coats is dark: try each coat there, from the top.
// It shares the points of a curve with the program, and no more.
import vectors { vec2 }
import /src/outlines { Point }
import /src/painting { Brush, Coat }

// It's in units in which the box around the dark paint has its middle at (0, 0), and a longer side
// of 1. `size` is that box's.
pub data Painting { layers: List<Layer>, size: Point }

pub data Layer { paths: List<List<Point>>, brush: Brush, is_dark: Bool }

// With these, a step of a generated curve is within 1/10,000 of the picture of it.
const steps = 256

pub fn Painting.new(coats: [Coat]) -> Painting {
  var low = vec2(F64.infinity(), F64.infinity()), high = low.scale(-1.0)
  for coat in coats.filter(coat => coat.is_dark) {
    radius = if coat.brush is :pen(radius) { radius } else { 0.0 }
    for point in paths_of(coat).join([]) {
      (low, high) = (low.min(point - vec2(radius, radius)), high.max(point + vec2(radius, radius)))
    }
  }

  scale = 1.0 / max(high.x - low.x, high.y - low.y)
  layers = coats.map(coat => Layer {
    paths: paths_of(coat).map(path => path.map(point => (point - low.mix(high, 0.5)).scale(scale))),
    brush: if coat.brush is :pen(radius) { :pen(radius * scale) } else { coat.brush },
    is_dark: coat.is_dark,
  })

  Painting { layers, size: (high - low).scale(scale) }
}

fn paths_of(coat: Coat) -> List<List<Point>> {
  coat.outlines.map(outline => {
    var path: List<Point> = [outline[0].from]
    for curve in outline {
      count = if curve.course is :straight { 1 } else { steps }
      for i in 1..=count { path.push(curve.point(F64(i) / F64(count))) }
    }

    if coat.brush is :fill(_) { path.push(outline[0].from) }
    path
  })
}

// How far a point is inside the dark, at least. It's negative outside.
pub fn Painting.depth(self, point: Point) -> F64 {
  var depth = -F64.infinity()
  for layer in @layers {
    depth = if layer.is_dark {
      max(depth, layer.depth(point))
    } else {
      min(depth, -layer.depth(point))
    }
  }

  depth
}

fn Layer.depth(self, point: Point) -> F64 {
  var nearest = F64.infinity(), winding = 0
  for path in @paths {
    for i in 1..path.size {
      (from, to) = (path[i - 1] - point, path[i] - point)
      share = -from.dot(to - from) / max((to - from).length_squared(), 1e-60)
      nearest = min(nearest, from.mix(to, share.clamp(0.0, 1.0)).length_squared())
      if from.x <= 0.0 < to.x and from.cross(to) < 0.0 { winding += 1 }
      if to.x <= 0.0 < from.x and from.cross(to) > 0.0 { winding -= 1 }
    }
  }

  match @brush {
    :pen(radius) => radius - nearest.sqrt()
    :fill(:nonzero) => if winding != 0 { nearest.sqrt() } else { -nearest.sqrt() }
    :fill(:evenodd) => if winding % 2 != 0 { nearest.sqrt() } else { -nearest.sqrt() }
  }
}
