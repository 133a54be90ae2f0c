// Draws measurements and drawings at random, for tests.
import random { Rng }
import vectors { vec2 }
import /src/mat { Design }
import /src/optics { Eye, Mirror }
import /src/outlines { Curve, Outline, Point, arc_between }
import /src/painting { Brush, Coat }
import /src/paper { Dpi, Paper }

pub fn between(edit rng: Rng, low: F64, high: F64) -> F64 { low + (high - low) * rng.float() }

// Each order of magnitude is as likely as the next, and the two ends come up often.
fn spread(edit rng: Rng, low: F64, high: F64) -> F64 {
  (low * (high / low).pow(between(edit rng, -0.1, 1.1))).clamp(low, high)
}

// Any mirror and eye that the options allow, so long as the eye is outside the mirror. Half of them
// could be on a café's table.
pub fn mirror_and_eye(edit rng: Rng) -> (Mirror, Eye) {
  loop {
    (mirror, eye) = if rng.chance(0.5) { everyday(edit rng) } else { extreme(edit rng) }
    if not mirror.encloses(eye) { return (mirror, eye) }
  }
}

fn everyday(edit rng: Rng) -> (Mirror, Eye) {
  base = between(edit rng, 20.0, 50.0)
  tops = [base, 0.0, base * between(edit rng, 0.5, 1.5)]
  top = tops[rng.below(tops.size)]
  distance = if top == 0.0 and rng.chance(0.7) { 0.0 } else { between(edit rng, 100.0, 500.0) }
  mirror = Mirror { base_radius: base, top_radius: top, height: between(edit rng, 60.0, 150.0) }
  (mirror, Eye { distance, height: between(edit rng, 150.0, 600.0) })
}

fn extreme(edit rng: Rng) -> (Mirror, Eye) {
  base = spread(edit rng, 2.5, 487.0)  // A wider one doesn't fit on any paper.
  tops = [base, 0.0, spread(edit rng, 0.001, 2500.0), base * between(edit rng, 0.5, 1.5)]
  distances = [0.0, spread(edit rng, 0.001, 5000.0), spread(edit rng, base, 5000.0)]
  mirror = Mirror {
    base_radius: base,
    top_radius: tops[rng.below(tops.size)],
    height: spread(edit rng, 5.0, 5000.0),
  }

  (mirror, Eye { distance: distances[min(rng.below(4), 2)], height: spread(edit rng, 5.0, 5000.0) })
}

// Half of these have a `size`, which is often too large for the mirror.
pub fn design(edit rng: Rng, dpi: Dpi, longest_paper: F64) -> Design {
  (mirror, eye) = mirror_and_eye(edit rng)
  paper = Paper {
    width: between(edit rng, 148.0, longest_paper),
    height: between(edit rng, 148.0, longest_paper),
  }

  size = (mirror.base_radius * spread(edit rng, 0.3, 4.0)).clamp(5.0, 5000.0)
  Design { mirror, eye, paper, dpi, size: if rng.chance(0.5) { size } else { none } }
}

// It has strokes right across it, from hairlines to broad bands, and dots up to half of its width.
pub fn drawing(edit rng: Rng) -> Text {
  var source = ""
  for _ in 0..=rng.below(6) {
    source.add("pen {spread(edit rng, 0.1, 20.0)}\n")
    source.add(match rng.below(6) {
      0 => "line {points(edit rng, 3)}\n"
      1 => "curve {points(edit rng, 5)}\n"
      2 => "shape {points(edit rng, 4)}\n"
      3 => "circle {points(edit rng, 1)} {spread(edit rng, 1.0, 40.0)}\n"
      else => "dot {points(edit rng, 1)} {spread(edit rng, 1.0, 25.0)}\n"
    })
  }

  source
}

fn points(edit rng: Rng, count: Int) -> Text {
  List.filled_by(2 * count, _ => "{rng.between(0, 100)}").join(" ")
}

// Fills and strokes of any kind, over each other. The first is dark.
pub fn coats(edit rng: Rng) -> List<Coat> {
  List.filled_by(1 + rng.below(4), i => {
    brushes: [Brush; 3] = [:fill(:nonzero), :fill(:evenodd), :pen(spread(edit rng, 0.001, 10.0))]
    Coat {
      outlines: List.filled_by(1 + rng.below(2), _ => outline(edit rng)),
      brush: brushes[rng.below(3)],
      is_dark: i == 0 or rng.chance(0.5),
    }
  })
}

fn outline(edit rng: Rng) -> Outline {
  var curves: List<Curve> = [curve(edit rng, point(edit rng))]
  for i in 0..=rng.below(3) { curves.push(curve(edit rng, curves[i].to)) }
  curves
}

pub fn curve(edit rng: Rng, from: Point) -> Curve {
  (to, other) = (point(edit rng), point(edit rng))
  (radii, degrees) = (other.abs() + vec2(20.0, 20.0), between(edit rng, -400.0, 400.0))
  match rng.below(3) {
    0 => Curve { from, to, course: :straight }
    1 => Curve { from, to, course: :cubic(other, point(edit rng)) }
    else => Curve {
      from,
      to,
      course: arc_between(from, to, radii, degrees, rng.chance(0.5), rng.chance(0.5)),
    }
  }
}

pub fn point(edit rng: Rng) -> Point {
  vec2(between(edit rng, -50.0, 50.0), between(edit rng, -50.0, 50.0))
}
