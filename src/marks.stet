// Strokes in single precision, and tests of what they cover.
import masks
import vectors { Vec2, vec2 }
import ./drawing { Stroke }
import ./floats { Row, zeros }
import ./optics { lanes }

// A stroke, ready for measuring distances.
pub data Mark { from: Vec2<F32>, along: Vec2<F32>, per_length_squared: F32, radius: F32 }

pub inline fn Mark.of(stroke: Stroke) -> Mark {
  along = (stroke.to - stroke.from).to_f32()
  Mark {
    from: stroke.from.to_f32(),
    along,
    // A dot has no length.
    per_length_squared: vectors.reciprocal(along.length_squared()) else 0.0,
    radius: F32(stroke.radius),
  }
}

// The way to a point from the nearest place on the line that the pen followed.
inline fn Mark.offset(self, x: F32, y: F32) -> (F32, F32) {
  (dx, dy) = (x - @from.x, y - @from.y)
  share = (dx * @along.x + dy * @along.y) * @per_length_squared
  nearest = if share < 0.0 { 0.0 } else if share > 1.0 { 1.0 } else { share }
  (dx - nearest * @along.x, dy - nearest * @along.y)
}

pub inline fn Mark.distance_squared(self, x: F32, y: F32) -> F32 {
  (off_x, off_y) = @offset(x, y)
  off_x * off_x + off_y * off_y
}

pub inline fn Mark.covers(self, x: F32, y: F32) -> Bool {
  @distance_squared(x, y) <= @radius * @radius
}

// Returns a bit for each lane whose point is in ink.
pub inline fn covered(marks: [Mark], xs: Row, ys: Row) -> u16 {
  claim every lane in 0..lanes {
    has_bit(result, lane) == any mark in marks { mark.covers(xs[lane], ys[lane]) }
  }

  var in_ink: u16 = 0
  for i, mark in marks {
    invariant every lane in 0..lanes {
      has_bit(in_ink, lane) == any k in 0..i { marks[k].covers(xs[lane], ys[lane]) }
    }

    in_ink |= masks.bitmask_x16(lane => mark.covers(xs[lane], ys[lane]))
  }

  in_ink
}

// More than rounding can move a mark's edge, anywhere in a cell.
const edge_allowance: F32 = 4e-6

// Returns false only if the mark covers nothing within `half` of a point, across and up. That's so
// if the rectangle is beyond the tangent to the mark that faces the point.
pub inline fn Mark.may_touch(self, x: F32, y: F32, half: Vec2<F32>) -> Bool {
  (off_x, off_y) = @offset(x, y)
  squared = off_x * off_x + off_y * off_y
  gap = squared - (off_x.abs() * half.x + off_y.abs() * half.y)  // It's scaled by the distance.
  radius = @radius + edge_allowance
  gap * gap.abs() <= radius * radius * squared
}

// Returns true only if the mark covers everything within `half` of a point, across and up. That's
// so if the pen did when it was nearest to the point.
pub inline fn Mark.fills(self, x: F32, y: F32, half: Vec2<F32>) -> Bool {
  (off_x, off_y) = @offset(x, y)
  (far_x, far_y) = (off_x.abs() + half.x, off_y.abs() + half.y)
  radius = @radius - edge_allowance
  far_x * far_x + far_y * far_y <= radius * radius
}

// A mark in each lane.
pub type Bundle {
  from_x: Row = zeros,
  from_y: Row = zeros,
  along_x: Row = zeros,
  along_y: Row = zeros,
  per_length_squared: Row = zeros,
  radius: Row = zeros,
}

pub inline fn Bundle.of(stroke: fn(Int) -> Stroke) -> Bundle {
  var bundle = Bundle {}
  for lane in 0..lanes {
    mark = Mark.of(stroke(lane))
    (bundle.from_x[lane], bundle.from_y[lane]) = (mark.from.x, mark.from.y)
    (bundle.along_x[lane], bundle.along_y[lane]) = (mark.along.x, mark.along.y)
    (bundle.per_length_squared[lane], bundle.radius[lane]) = (mark.per_length_squared, mark.radius)
  }

  bundle
}

pub inline fn Bundle.mark(self, lane: Int) -> Mark {
  Mark {
    from: vec2(@from_x[lane], @from_y[lane]),
    along: vec2(@along_x[lane], @along_y[lane]),
    per_length_squared: @per_length_squared[lane],
    radius: @radius[lane],
  }
}
