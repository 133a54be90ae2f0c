import sim
import ./drawing

fn Picture.has_ink(self, x: F32, y: F32) -> Bool {
  @cells.any(cell => {
    0.0 <= x - cell.corner.x <= cell_side
      and 0.0 <= y - cell.corner.y <= cell_side
      and cell.marks.any(mark => mark.covers(x, y))
  })
}

test "a drawing is centred and keeps its shape, whatever its units" {
  picture = Picture(
    drawing.parse(
      each(
        "pen 2\nline 1 49  1 1  99 1",
        "pen 0.002\nline 5000.001 0.049  5000.001 0.001  5000.099 0.001",
      )
    )
  )
  expect picture.width.is_near(1.0, 0.01) and picture.height.is_near(0.5, 0.01)
  expect picture.has_ink(-0.49, 0.2) and picture.has_ink(0.45, -0.24)
  expect not picture.has_ink(0.49, 0.2) and not picture.has_ink(0.0, 0.0)
}

test "a hairline is widened" {
  picture = Picture(drawing.parse("pen 0.000001\nline 0 0 1000 0"))
  expect picture.has_ink(0.1, 0.001) and not picture.has_ink(0.1, 0.002)
}

test "the cells have all of the strokes' ink" (ends: List<(i8, i8, i8, i8, u8)>) {
  marks = ends.first_items(4).map(((x, y, to_x, to_y, width)) => Mark.of(Stroke {
    from: vec2(F64(x), F64(y)).scale(1.0 / 256.0),
    to: vec2(F64(to_x), F64(to_y)).scale(1.0 / 256.0),
    radius: 0.002 + F64(width) / 2000.0,
  }))

  row = Sim.below(cells_across)
  picture = Picture { cells: cells_in_row(marks, row), width: 1.0, height: 1.0 }
  y = (F32(row) + F32(Sim.below(9)) / 8.0) * cell_side - 0.5
  for step in 0..=256 {
    x = F32(step) / 256.0 - 0.5
    expect picture.has_ink(x, y) == marks.any(mark => mark.covers(x, y))
  }
}
