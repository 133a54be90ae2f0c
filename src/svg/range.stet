// Refuses a shape whose numbers are too large once it's been transformed. Those that are written
// too large are refused as they're read, in numbers.stet.
import /src/drawing { max_number }
import /src/outlines { Curve, Outline, Point }
import ./refusal { Refusal }
import ./xml { Element }

pub fn check_outlines(placed: [Outline], element: Element) {
  if not placed.all(outline => outline.all(curve => is_curve_allowed(curve))) {
    fail too_large(element)
  }
}

pub fn check_width(width: F64, element: Element) {
  if not is_allowed(width) { fail too_large(element) }
}

fn is_curve_allowed(curve: Curve) -> Bool {
  is_point_allowed(curve.from) and is_point_allowed(curve.to) and match curve.course {
    :straight => true
    :cubic(first, second) => is_point_allowed(first) and is_point_allowed(second)
    :arc(arc) => [arc.outward, arc.onward, curve.point(0.5)].all(point => is_point_allowed(point))
  }
}

fn is_point_allowed(point: Point) -> Bool { is_allowed(point.x) and is_allowed(point.y) }

// It allows for rounding, and is false of a NaN.
fn is_allowed(number: F64) -> Bool { number.abs() <= F64(max_number) + 0.001 }

fn too_large(element: Element) -> Refusal {
  Refusal {
    line: element.line,
    reason: "<{element.name}> has a number that comes to beyond a billion",
  }
}
