import ./paper { Dot, Dpi }
import /test/model { Example }

// Returns where the guides' ink is, in millimetres from the middle, by the density in the PNG.
fn guide_ink(mirror: Mirror, eye: Eye, size: Paper) -> List<Vec2<F64>> {
  grid = Grid(size, 150)
  var sheet = Sheet.blank(grid), places = List<Vec2<F64>>()
  Guides(mirror, eye, size, grid).draw(edit sheet)
  for row in 0..grid.rows {
    for at, byte in sheet.row(row) {
      if byte == 0 { continue }
      for column in at * 8..at * 8 + 8 {
        if column < grid.columns and sheet.is_inked(Dot { column: u16(column), row: u16(row) }) {
          offset = vec2(F64(2 * column + 1 - grid.columns), F64(grid.rows - 2 * Int(row) - 1))
          places.push(offset.scale(500.0 / F64(grid.dots_per_metre)))
        }
      }
    }
  }

  places
}

test "the circle is whole, and exactly as wide as the mirror's base" {
  example = each(Example.mug, Example.cone_from_above, Example.flared_cup)
  radius = example.mirror.base_radius
  ink = guide_ink(example.mirror, example.eye, paper.a4).filter(place => place.y.abs() < 93.0)
  expect ink.all(place => place.length() <= radius + 1e-4)
  rim = ink.filter(place => place.length() > radius - 1.0)
  for degrees in 0..360 by 3 {
    angle = F64(degrees).to_radians()
    expect rim.any(place => (place - vec2(angle.cos(), angle.sin()).scale(radius)).length() < 0.25)
  }
}

test "at any dpi, on any paper, the circle prints as wide as the mirror's base" (
  size: Paper,
  dpi: Dpi,
  share: u8,
  turn: u8,
) {
  widest = min(size.width, size.height) / 2.0 - 12.01
  mirror = Mirror {
    base_radius: 2.5 + (widest - 2.5) * F64(share) / 255.0,
    top_radius: 0.0,
    height: 50.0,
  }

  (grid, radius) = (Grid(size, dpi), mirror.base_radius)
  guides = Guides(mirror, Example.mug.eye, size, grid)
  pixel = 1000.0 / F64(grid.dots_per_metre)

  // The pixels around two opposite points of the circle are black just inside it, and nowhere else.
  for side in [-radius, radius] {
    column = (F64(grid.columns) / 2.0 + side * F64(turn).cos() / pixel).to_int_clamped(0, 65_535)
    row = (F64(grid.rows) / 2.0 + side * F64(turn).sin() / pixel).to_int_clamped(0, 65_535)
    var sheet = Sheet.band(grid, row - 4, row + 5)
    guides.draw(edit sheet)
    for y in row - 4..=row + 4 {
      for x in column - 4..=column + 4 {
        beyond =
          F64(2 * x + 1 - grid.columns).hypot(F64(2 * y + 1 - grid.rows)) * pixel / 2.0 - radius
        if min(beyond.abs(), (beyond + 0.4).abs()) > 0.001 {
          expect sheet.is_inked(Dot { column: u16(x), row: u16(y) }) == (-0.4 < beyond < 0.0)
        }
      }
    }
  }
}

test "the longest caption on the smallest paper keeps to the margins that a printer can reach" {
  mirror = Mirror { base_radius: each(2.5, 61.85), top_radius: 2499.95, height: 4999.9 }
  size = Paper { width: 148.1, height: 148.1 }
  for place in guide_ink(mirror, Eye { distance: 4999.9, height: 4999.9 }, size) {
    expect place.length() <= mirror.base_radius + 1e-4 or place.y.abs() > 74.05 - 12.0
    expect place.x.abs() < 74.05 - 6.0 and place.y.abs() < 74.05 - 6.0
  }
}

test "the ruler has a tick every 10 mm, for 50 mm" {
  mug = Example.mug
  ticks = guide_ink(mug.mirror, mug.eye, paper.a4)
    .filter(place => { place.x > 89.0 and -97.0 < place.y < -95.0 })
  spots = [90.0, 100.0, 110.0, 120.0, 130.0, 140.0]
  expect spots.all(x => ticks.any(place => place.x.is_near(x, 0.15)))
  expect ticks.all(place => spots.any(x => place.x.is_near(x, 0.15)))
}

test "the caption states the print size and the measurements" {
  expect caption(Example.mug.mirror, Eye { distance: -0.0, height: 350.26 }, paper.a4)
    == "Print at 100%: 297 x 210 mm.   Mirror: 80 mm across, 95 high.   Eye: 0 mm back, 350.3 up."
  expect caption(Example.flared_cup.mirror, Example.flared_cup.eye, paper.a4)
    .contains("Mirror: 56 to 84 mm across, 90 high.")
}

// The plain version, which tries one pixel at a time, and every one in the circle's square.
fn plain_draw(edit sheet: Sheet, mirror: Mirror, eye: Eye, size: Paper) {
  radius = mirror.base_radius
  (outer, inner) = (F32(radius * radius), F32((radius - line_width).powi(2)))
  square = Area.under(vec2(-radius, -radius), vec2(radius, radius), sheet.grid)
  plain_fill(edit sheet, square, (x, y) => inner <= x * x + y * y <= outer)
  for stroke in all_strokes(mirror, eye, size) {
    (area, mark) = writing.place_stroke(stroke, sheet.grid)
    plain_fill(edit sheet, area, (x, y) => mark.covers(x, y))
  }
}

fn plain_fill(edit sheet: Sheet, area: Area, covers: fn(F32, F32) -> Bool) {
  for row in area.top..area.end {
    for column in area.left..area.right {
      if covers(sheet.grid.middle_x(F32(column)), sheet.grid.middle_y(F32(row))) {
        sheet.ink(Dot { column: u16(column), row: u16(row) })
      }
    }
  }
}

test "any band has the plain version's guides" (width: u8, dpi: u8, start: u16) {
  mirror = Mirror { base_radius: 2.5 + F64(width) * 0.23, top_radius: 0.0, height: 50.0 }
  (eye, size) = (Example.mug.eye, Paper { width: 160.3, height: 148.0 })
  grid = Grid(size, 150 + dpi % 64)
  var plain = Sheet.blank(grid), band = Sheet.band(grid, start % 800, grid.rows - start % 70)
  plain_draw(edit plain, mirror, eye, size)
  Guides(mirror, eye, size, grid).draw(edit band)
  for row in band.start..band.end { expect band.row(row) == plain.row(row) }
}
