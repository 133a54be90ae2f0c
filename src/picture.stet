// A drawing scaled to a square from -0.5 to 0.5, and sorted into cells so that it's quick to ask
// where it has ink.
import parallel
import vectors { Vec2, vec2 }
import ./drawing { Drawing, Stroke }

const cells_across = 64
pub const cell_side: F32 = 1.0 / F32(cells_across)

// A thinner pen is widened to this, so that its stroke can't slip between two sight lines.
pub const thinnest_radius: F32 = 1.0 / 800.0

// A stroke, ready for measuring distances.
pub data Mark { from: Vec2<F32>, along: Vec2<F32>, per_length_squared: F32, radius: F32 }

// `corner` is the lower left one. `marks` covers all of the cell's ink.
pub data Cell { corner: Vec2<F32>, marks: List<Mark> }

// It has only the cells with ink in or near them. The longer of `width` and `height` is about 1.
pub data Picture { cells: List<Cell>, width: F64, height: F64 }

pub fn Picture.new(drawing: Drawing) -> Picture {
  (low, high) = bounds(drawing)
  extent = high - low
  scale = (1.0 - 2.0 * F64(thinnest_radius)) / max(extent.x, extent.y)
  middle = low.mix(high, 0.5)
  marks = drawing.map(stroke => Mark.of(Stroke {
    from: (stroke.from - middle).scale(scale),
    to: (stroke.to - middle).scale(scale),
    radius: max(stroke.radius * scale, F64(thinnest_radius)),
  }))

  rows = parallel.filled_by(cells_across, row => cells_in_row(marks, row))
  Picture { cells: rows.join([]), width: extent.x * scale, height: extent.y * scale }
}

fn bounds(drawing: Drawing) -> (Vec2<F64>, Vec2<F64>) {
  var low = drawing[0].from, high = drawing[0].from
  for stroke in drawing {
    for end in [stroke.from, stroke.to] {
      low = vec2(min(low.x, end.x - stroke.radius), min(low.y, end.y - stroke.radius))
      high = vec2(max(high.x, end.x + stroke.radius), max(high.y, end.y + stroke.radius))
    }
  }

  (low, high)
}

fn cells_in_row(marks: [Mark], row: Int) -> List<Cell> {
  bottom = F32(row) * cell_side - 0.5
  in_row = marks.filter(mark => {
    (mark.from.y + mark.along.y * 0.5 - (bottom + cell_side * 0.5)).abs()
      <= mark.along.y.abs() * 0.5 + mark.radius + cell_side
  })

  var cells = List<Cell>(), near = List<Mark>()
  for column in 0..cells_across {
    corner = vec2(F32(column) * cell_side - 0.5, bottom)
    select_marks(in_row, corner, vec2(cell_side, cell_side), edit near)
    if not near.is_empty() { cells.push(Cell { corner, marks: near }) }
  }

  cells
}

// Replaces `near` with enough of a cell's marks to cover all of the ink in a rectangle within it.
pub fn Picture.marks_near(
  self,
  cell: Int,
  corner: Vec2<F32>,
  size: Vec2<F32>,
  edit near: List<Mark>,
) {
  select_marks(@cells[cell].marks, corner, size, edit near)
}

// Replaces `near` with enough of `marks` to cover all of their ink in a rectangle.
pub fn select_marks(marks: [Mark], corner: Vec2<F32>, size: Vec2<F32>, edit near: List<Mark>) {
  center = corner + size.scale(0.5)
  reach = size.length() * 0.5 + rounding_allowance
  near.clear()
  for mark in marks {
    distance = mark.distance_squared(center.x, center.y).sqrt()
    if distance > mark.radius + reach { continue }
    fills_it = distance + reach <= mark.radius
    if fills_it { near.clear() }
    near.push(mark)
    if fills_it { return }
  }
}

const rounding_allowance: F32 = 1e-6

pub fn Mark.of(stroke: Stroke) -> Mark {
  along = (stroke.to - stroke.from).to_f32()
  Mark {
    from: stroke.from.to_f32(),
    along,
    // A dot has no length.
    per_length_squared: vectors.reciprocal(along.length_squared()) else 0.0,
    radius: F32(stroke.radius),
  }
}

// The way to a point from the nearest place on the line that the pen followed.
inline fn Mark.offset(self, x: F32, y: F32) -> (F32, F32) {
  (dx, dy) = (x - @from.x, y - @from.y)
  share = (dx * @along.x + dy * @along.y) * @per_length_squared
  nearest = if share < 0.0 { 0.0 } else if share > 1.0 { 1.0 } else { share }
  (dx - nearest * @along.x, dy - nearest * @along.y)
}

inline fn Mark.distance_squared(self, x: F32, y: F32) -> F32 {
  (off_x, off_y) = @offset(x, y)
  off_x * off_x + off_y * off_y
}

pub inline fn Mark.covers(self, x: F32, y: F32) -> Bool {
  @distance_squared(x, y) <= @radius * @radius
}

// More than rounding can move a mark's edge, anywhere in a cell.
const edge_allowance: F32 = 4e-6

// Returns false only if the mark covers nothing within `half` of a point, across and up. That's so
// if the rectangle is beyond the tangent to the mark that faces the point.
pub inline fn Mark.may_touch(self, x: F32, y: F32, half: Vec2<F32>) -> Bool {
  (off_x, off_y) = @offset(x, y)
  squared = off_x * off_x + off_y * off_y
  gap = squared - (off_x.abs() * half.x + off_y.abs() * half.y)  // It's scaled by the distance.
  radius = @radius + edge_allowance
  gap * gap.abs() <= radius * radius * squared
}

// Returns true only if the mark covers everything within `half` of a point, across and up. That's
// so if the pen did when it was nearest to the point.
pub inline fn Mark.fills(self, x: F32, y: F32, half: Vec2<F32>) -> Bool {
  (off_x, off_y) = @offset(x, y)
  (far_x, far_y) = (off_x.abs() + half.x, off_y.abs() + half.y)
  radius = @radius - edge_allowance
  far_x * far_x + far_y * far_y <= radius * radius
}
