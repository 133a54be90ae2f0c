// The plain way to turn a drawing into cells, one stroke at a time. Tests compare the fast way with
// it.
import vectors { Vec2, vec2 }
import /src/drawing { Bend, Drawing, Stroke }
import /src/marks { Mark }
import /src/outlines { Box }

const cells_across = 64
const cell_side: F32 = 1.0 / 64.0
const thinnest_radius: F32 = 1.0 / 800.0

// Returns a drawing's straight strokes, and then those that make up its bends.
pub fn strokes_of(drawing: Drawing) -> List<Stroke> {
  drawing.strokes + drawing.bends.flat_map(bend => {
    path = path_of(bend)
    List.filled_by(16, i => Stroke { from: path[i], to: path[i + 1], radius: bend.radius })
  })
}

fn path_of(bend: Bend) -> List<Vec2<F64>> {
  Bend { start, end, .. } = bend
  var path = List<Vec2<F64>>()
  for step in 0..16 {
    t = F64(step) / 16.0
    leaving = bend.leaving.scale(t * (1.0 - t) * (1.0 - t))
    arriving = bend.arriving.scale(t * t * (1.0 - t))
    path.push(start.mix(end, t * t * (3.0 - 2.0 * t)) + leaving - arriving)
  }

  path.push(end)
  path
}

// `corner` is the lower left one. `marks` covers all of the cell's ink.
pub data Cell { corner: Vec2<F32>, marks: List<Mark> }

// It has only the cells with ink in or near them. The longer of `width` and `height` is about 1.
pub data Picture { cells: List<Cell>, width: F64, height: F64 }

pub fn Picture.new(drawing: Drawing) -> Picture { Picture.of(Fitted.around_ink(drawing)) }

pub fn Picture.of(fitted: Fitted) -> Picture {
  marks = fitted.strokes.map(stroke => Mark.of(stroke))
  rows = List.filled_by(cells_across, row => cells_in_row(marks, row))
  Picture { cells: rows.join([]), width: fitted.size.x, height: fitted.size.y }
}

// A drawing's strokes in the picture's units, and the picture's width and height.
pub data Fitted { strokes: List<Stroke>, size: Vec2<F64> }

// Thin pens are widened.
pub fn Fitted.around_ink(drawing: Drawing) -> Fitted {
  (low, high) = bounds(strokes_of(drawing))
  var fitted = Fitted.in_box(drawing, Box { low, high })
  for edit stroke in fitted.strokes { stroke.radius = max(stroke.radius, F64(thinnest_radius)) }
  fitted
}

pub fn Fitted.in_box(drawing: Drawing, box: Box) -> Fitted {
  extent = box.high - box.low
  scale = (1.0 - 2.0 * F64(thinnest_radius)) / max(extent.x, extent.y)
  middle = box.low.mix(box.high, 0.5)
  strokes = strokes_of(drawing).map(stroke => Stroke {
    from: (stroke.from - middle).scale(scale),
    to: (stroke.to - middle).scale(scale),
    radius: stroke.radius * scale,
  })

  Fitted { strokes, size: extent.scale(scale) }
}

fn bounds(strokes: [Stroke]) -> (Vec2<F64>, Vec2<F64>) {
  var low = strokes[0].from, high = strokes[0].from
  for stroke in strokes {
    for end in [stroke.from, stroke.to] {
      low = vec2(min(low.x, end.x - stroke.radius), min(low.y, end.y - stroke.radius))
      high = vec2(max(high.x, end.x + stroke.radius), max(high.y, end.y + stroke.radius))
    }
  }

  (low, high)
}

fn cells_in_row(marks: [Mark], row: Int) -> List<Cell> {
  bottom = F32(row) * cell_side - 0.5
  in_row = marks.filter(mark => {
    (mark.from.y + mark.along.y * 0.5 - (bottom + cell_side * 0.5)).abs()
      <= mark.along.y.abs() * 0.5 + mark.radius + cell_side
  })

  var cells = List<Cell>(), near = List<Mark>()
  for column in 0..cells_across {
    corner = vec2(F32(column) * cell_side - 0.5, bottom)
    select_marks(in_row, corner, vec2(cell_side, cell_side), edit near)
    if not near.is_empty() { cells.push(Cell { corner, marks: near }) }
  }

  cells
}

// Replaces `near` with enough of `marks` to cover all of their ink in a rectangle.
pub fn select_marks(marks: [Mark], corner: Vec2<F32>, size: Vec2<F32>, edit near: List<Mark>) {
  center = corner + size.scale(0.5)
  reach = size.length() * 0.5 + rounding_allowance
  near.clear()
  for mark in marks {
    distance = mark.distance_squared(center.x, center.y).sqrt()
    if distance > mark.radius + reach { continue }
    fills_it = distance + reach <= mark.radius
    if fills_it { near.clear() }
    near.push(mark)
    if fills_it { return }
  }
}

const rounding_allowance: F32 = 1e-6
