// A mat on the table, and the way from a point of its picture to the pixel that's seen there. It
// goes by the model of the mirror, and uses none of the program's arithmetic.
import vectors { Vec2, Vec3, vec2 }
import /src/mat { Design }
import /src/paper { Dot }
import /src/patches { View }
import /src/picture { Picture }
import /src/sheet { Sheet }
import ./model

// The picture's box goes from minus `half` to `half`, in units in which its longer side is about 1.
pub data Table { design: Design, view: View, half: Vec2<F64>, sheet: Sheet }

// Its sheet is blank, so that a test can put on it just the ink that it's looking for.
pub fn Table.lay(picture: Picture, design: Design) -> Table {
  view = design.view(picture)
  half = vec2(picture.width, picture.height).scale(0.5)
  Table { design, view, half, sheet: Sheet.blank(view.grid) }
}

// The way that the eye looks to see a point of the picture.
pub fn Table.sight_line(self, point: Vec2<F64>) -> Vec3<F64> {
  (size, lift) = (F64(@view.placement.size), F64(@view.placement.lift))
  middle = @view.scene.middle.to_f64()
  model.sight_line(@design.eye, middle, point.x * size, point.y * size + lift)
}

// The place on the table that's seen at a point of the picture, in millimetres.
pub fn Table.place_seen_at(self, point: Vec2<F64>) -> Vec2<F64>? {
  model.seen_along(@design.mirror, @design.eye, @sight_line(point))
}

// The same in the sheet's pixels. It may be beyond the paper.
pub fn Table.pixel_seen_at(self, point: Vec2<F64>) -> Vec2<F64>? {
  grid = @view.grid
  in_pixels(try @place_seen_at(point), grid.columns, grid.rows, grid.dots_per_metre)
}

// How far a place is inside the paper's nearest edge, in pixels. It's negative outside.
pub fn Table.inside_edge(self, pixel: Vec2<F64>) -> F64 {
  (width, height) = (F64(@view.grid.columns), F64(@view.grid.rows))
  min(min(pixel.x, width - pixel.x), min(pixel.y, height - pixel.y))
}

// Whether a place is in a margin, or beyond it.
pub fn Table.is_near_edge(self, pixel: Vec2<F64>) -> Bool {
  @inside_edge(pixel) <= F64(@view.grid.margin)
}

pub fn Table.is_black(self, pixel: Vec2<F64>) -> Bool {
  @sheet.is_inked(Dot { column: whole(pixel.x), row: whole(pixel.y) })
}

// Where a place on the table is in an image, counted from its far left corner.
pub fn in_pixels(place: Vec2<F64>, columns: Int, rows: Int, dots_per_metre: Int) -> Vec2<F64> {
  offset = place.scale(F64(dots_per_metre) / 1000.0)
  vec2(F64(columns) / 2.0 + offset.x, F64(rows) / 2.0 - offset.y)
}

pub fn whole(pixels: F64) -> u16 { u16(pixels.to_int() else panic("it's on the paper")) }
