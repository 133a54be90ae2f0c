// The size of a mat, and how places on the table map to its pixels.
import vectors { Vec2, vec2 }

// The top of each range keeps a pixel's column and row within 16 bits. A smaller or coarser mat
// couldn't hold its caption.
pub type Dpi = Int where 150 <= it <= 1200, "has to be from 150 to 1200"
type Side = F64 where 148.0 <= it <= 1000.0

// In millimetres. The viewer sits at an edge that's `width` long.
pub data Paper { width: Side, height: Side }

table Standard | width: Side | height: Side {
  a4           | 297.0       | 210.0
  a3           | 420.0       | 297.0
  letter       | 279.4       | 215.9
  tabloid      | 431.8       | 279.4
}

pub const a4 = Paper { width: Standard.a4.width, height: Standard.a4.height }

pub Paper is Shown {
  fn text(self) -> Text { "{@width}x{@height}" }
}

pub Paper is FromText {
  misfit = "must be a4, a3, letter, tabloid or WIDTHxHEIGHT, each from 148 to 1000 mm"

  fn read(text: Str) -> Paper? {
    name = text.lower_ascii()
    if Standard.from_name(name) is some(size) {
      return Paper { width: size.width, height: size.height }
    }

    (width, some(height)) = name.cut('x') else return none
    Paper { width: try Side.of(try width.to_float()), height: try Side.of(try height.to_float()) }
  }
}

// The picture stays this far from each edge, which leaves room for the caption and the printer.
pub const margin_mm = 12.0

// A pixel, counted from the far left corner of the mat.
pub data Dot { column: u16, row: u16 }

// Some rows of pixels, which include both of these.
pub data Rows { first: u16, last: u16 }

// The rows from one place on the paper down to another, in pixels.
pub fn Rows.between(top: F32, bottom: F32) -> Rows {
  Rows { first: u16(top.to_int_clamped(0, 65_535)), last: u16(bottom.to_int_clamped(0, 65_535)) }
}

// The pixels of a mat whose middle is under the mirror.
pub data Grid { columns: u16, rows: u16, margin: u16 where it > 0, dots_per_metre: u16 }

pub fn Grid.new(paper: Paper, dpi: Dpi) -> Grid {
  // A PNG states a whole number of dots per metre, so every length is worked out from that.
  dots_per_metre = (dpi * 10_000 + 127) / 254
  Grid {
    columns: count_dots(paper.width, dots_per_metre),
    rows: count_dots(paper.height, dots_per_metre),
    margin: count_dots(margin_mm, dots_per_metre),
    dots_per_metre: u16(dots_per_metre),
  }
}

fn count_dots(mm: F64, dots_per_metre: Int) -> u16 {
  dots = (mm * F64(dots_per_metre) / 1000.0).round()
  u16(dots.to_int(0, 65_535) else panic("Side and Dpi keep a mat within 16 bits"))
}

pub fn Grid.dots_per_mm(self) -> F32 { F32(@dots_per_metre) / 1000.0 }

// Converts a place on the table to pixels. Dot (c, r) covers the square from there to (c + 1, r +
// 1).
pub inline fn Grid.locate(self, x: F32, y: F32) -> Vec2<F32> {
  vec2(F32(@columns) * 0.5 + x * @dots_per_mm(), F32(@rows) * 0.5 - y * @dots_per_mm())
}

// The x on the table that's under the middle of a column of pixels, and the y under a row's.
pub inline fn Grid.middle_x(self, column: F32) -> F32 {
  (column + 0.5 - F32(@columns) * 0.5) / @dots_per_mm()
}

pub inline fn Grid.middle_y(self, row: F32) -> F32 {
  (F32(@rows) * 0.5 - row - 0.5) / @dots_per_mm()
}

// Whether a place, in pixels, is anywhere on the paper.
pub fn Grid.is_on_paper(self, place: Vec2<F32>) -> Bool {
  0.0 <= place.x < F32(@columns) and 0.0 <= place.y < F32(@rows)
}

// Whether a place, in pixels, is on the paper and inside its margins.
pub inline fn Grid.holds(self, place: Vec2<F32>) -> Bool {
  margin = F32(@margin)
  (place.x >= margin)
    & (place.x < F32(@columns) - margin)
    & (place.y >= margin)
    & (place.y < F32(@rows) - margin)
}

// The same for a pixel.
pub inline fn Grid.holds_pixel(self, column: i32, row: i32) -> Bool {
  margin = i32(@margin)
  (column >= margin)
    & (column < i32(@columns) - margin)
    & (row >= margin)
    & (row < i32(@rows) - margin)
}

pub spec fn Grid.is_inside(self, dot: Dot) -> Bool {
  @margin <= dot.column < @columns - @margin and @margin <= dot.row < @rows - @margin
}

// The pixel that a sight line marks, or none if it doesn't land, or lands off the paper.
pub spec fn Grid.dot_under(self, landing: Vec2<F32>?) -> Dot? {
  on_table = try landing
  place = @locate(on_table.x, on_table.y)
  dot = Dot {
    column: u16(place.x.to_int_clamped(0, 65_535)),
    row: u16(place.y.to_int_clamped(0, 65_535)),
  }

  if @is_inside(dot) { dot } else { none }
}

// That's the pixel under the landing when the mat is printed at its stated size, with the mirror in
// the middle and the viewer at the bottom. Rounding moves it by less than a twentieth of a pixel.
pub proof fn dot_is_under_landing(grid: Grid, landing: Vec2<F32>) {
  require landing.x.abs() <= 1000.0, landing.y.abs() <= 1000.0
  claim if grid.dot_under(landing) is some(dot) {
    per_mm = F64(grid.dots_per_metre) / 1000.0
    across = F64(grid.columns) / 2.0 + F64(landing.x) * per_mm - F64(dot.column)
    down = F64(grid.rows) / 2.0 - F64(landing.y) * per_mm - F64(dot.row)
    -0.05 < across < 1.05 and -0.05 < down < 1.05
  }
}
