// Strokes that are drawn straight on the paper, and not warped: a title, or the guides' lettering
// and ruler. It also tells where their ink is, for the checks on a title's room and on clutter.
import vectors { Vec2, vec2 }
import ./area { Area }
import ./drawing { Stroke }
import ./marks { Mark }
import ./paper { Grid }
import ./sheet { Sheet }

// Each mark has the pixels around it.
pub type Writing { strokes: List<(Area, Mark)> }

pub fn Writing.new(strokes: [Stroke], grid: Grid) -> Writing {
  Writing { strokes: strokes.map(stroke => place_stroke(stroke, grid)) }
}

// A blank band of just the rows that it's drawn on, or none if it has no strokes.
pub fn Writing.band(self, grid: Grid) -> Sheet? {
  top = try @strokes.map(((area, _)) => area.top).min()
  end = try @strokes.map(((area, _)) => area.end).max()
  Sheet.band(grid, top, end)
}

// Whether it has ink within `radius` of the mat's middle.
pub fn Writing.comes_within(self, radius: F64) -> Bool {
  @strokes.any(((_, mark)) => mark.distance_squared(0.0, 0.0).sqrt() - mark.radius <= radius)
}

pub fn Writing.is_empty(self) -> Bool { @strokes.is_empty() }

// Those of its strokes that may have ink in a box, whose corners are in pixels.
pub fn Writing.near(self, low: Vec2<F32>, high: Vec2<F32>) -> Writing {
  Writing { strokes: @strokes.filter(((area, _)) => area.overlaps(low, high)) }
}

// Whether it blackens the pixel under a place, which is in pixels.
pub fn Writing.inks(self, place: Vec2<F32>, grid: Grid) -> Bool {
  (x, y) = (grid.middle_x(place.x.floor()), grid.middle_y(place.y.floor()))
  @strokes.any(((_, mark)) => mark.covers(x, y))
}

pub simd fn Writing.draw(self, edit sheet: Sheet) {
  for (area, mark) in @strokes { area.ink_where(edit sheet, (x, y) => mark.covers(x, y)) }
}

pub fn place_stroke(stroke: Stroke, grid: Grid) -> (Area, Mark) {
  // A stroke that's thinner than a pixel would break up.
  radius = max(stroke.radius, 0.55 / F64(grid.dots_per_mm()))
  low = vec2(min(stroke.from.x, stroke.to.x) - radius, min(stroke.from.y, stroke.to.y) - radius)
  high = vec2(max(stroke.from.x, stroke.to.x) + radius, max(stroke.from.y, stroke.to.y) + radius)
  (Area.under(low, high, grid), Mark.of(Stroke { ..stroke, radius }))
}
