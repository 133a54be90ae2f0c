import vectors { vec2 }
import ./paper { Dot, Grid }

test "a fill has the pixels that a shape touches, and none that it doesn't come near" (
  sides: (i8, i8, i8, i8),
  shift: u8,
) {
  // The shape may be flat, or have a level side.
  across = vec2(F32(sides.0) / 2.0, F32(sides.1 % 64) / 8.0)
  down = vec2(F32(sides.2) / 3.0, F32(sides.3) / 7.0)
  middle = vec2(60.0 + F32(shift) / 50.0, 20.0 + F32(shift) / 70.0)
  var sheet = Sheet.band(Grid { columns: 129, rows: 41, margin: 1, dots_per_metre: 1000 }, 8, 40)
  shape = Parallelogram { middle, across, down }
  expect not is_filled(sheet, shape, 0.02)
  fill(edit sheet, shape, 0.02)
  expect is_filled(sheet, shape, 0.02) and not is_filled(sheet, shape, 1.02)

  var is_near = List.filled(128 * 40, false)
  for s in -128..=128 {
    for t in -96..=96 {
      place = middle + across.scale(F32(s) / 256.0) + down.scale(F32(t) / 192.0)
      dot = dot_at(place)
      if dot.row >= sheet.start { expect sheet.is_inked(dot) }
      for nudge in [vec2(-0.3, -0.3), vec2(-0.3, 0.3), vec2(0.3, -0.3), vec2(0.3, 0.3)] {
        beside = dot_at(place + nudge.to_f32())
        is_near[beside.row * 128 + beside.column] = true
      }
    }
  }

  for row in sheet.start..40 {
    for column in 0..128 {
      if sheet.is_inked(Dot { column: u16(column), row }) { expect is_near[row * 128 + column] }
    }
  }
}

test "a fill stops at the margins" {
  grid = Grid { columns: 100, rows: 30, margin: 7, dots_per_metre: 1000 }
  var sheet = Sheet.blank(grid)
  fill(
    edit sheet,
    Parallelogram { middle: vec2(50.0, 15.0), across: vec2(300.0, 0.0), down: vec2(0.0, 90.0) },
    0.1,
  )
  for row in 0..grid.rows {
    for column in 0..grid.columns {
      expect sheet.is_inked(Dot { column, row }) == (7 <= column < 93 and 7 <= row < 23)
    }
  }
}

fn dot_at(place: Vec2<F32>) -> Dot {
  Dot { column: u16(place.x.to_int(0, 127) else 0), row: u16(place.y.to_int(0, 39) else 0) }
}
