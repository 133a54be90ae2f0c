import sim
import /test/plain_picture

fn Picture.has_ink(self, x: F32, y: F32) -> Bool {
  var near = List<Mark>()
  for index, cell in @cells {
    if 0.0 <= x - cell.corner.x <= cell_side and 0.0 <= y - cell.corner.y <= cell_side {
      @marks_near(index, cell.corner, vec2(cell_side, cell_side), edit near)
      if near.any(mark => mark.covers(x, y)) { return true }
    }
  }

  false
}

test "a drawing is centred and keeps its shape, whatever its units" {
  picture = Picture(
    drawing.parse(
      each(
        "pen 2\nline 1 49  1 1  99 1",
        "pen 0.002\nline 5000.001 0.049  5000.001 0.001  5000.099 0.001",
      )
    )
  )
  expect picture.width.is_near(1.0, 0.01) and picture.height.is_near(0.5, 0.01)
  expect picture.has_ink(-0.49, 0.2) and picture.has_ink(0.45, -0.24)
  expect not picture.has_ink(0.49, 0.2) and not picture.has_ink(0.0, 0.0)
}

test "a hairline is widened" {
  picture = Picture(drawing.parse("pen 0.000001\nline 0 0 1000 0"))
  expect picture.has_ink(0.1, 0.001) and not picture.has_ink(0.1, 0.002)
}

fn any_drawing(ends: [(i8, i8, i8, i8, u8)]) -> Drawing {
  lines = ends.first_items(4).map(((x, y, to_x, to_y, width)) => {
    word = sim.one_of(["line", "curve", "shape 9 -5"])
    "pen {0.01 + F64(width) / 4.0}\n{word} {x} {y} {to_x} {to_y}\n"
  })

  drawing.parse(lines.join("") + "dot 3 4 0.5")
}

test "the cells have all of the strokes' ink" (ends: List<(i8, i8, i8, i8, u8)>) {
  picture = Picture(any_drawing(ends))
  all_marks = picture.bundles.flat_map(bundle => List.filled_by(lanes, lane => bundle.mark(lane)))
  y = (F32(Sim.below(cells_across)) + F32(Sim.below(9)) / 8.0) * cell_side - 0.5
  for step in 0..=256 {
    x = F32(step) / 256.0 - 0.5
    expect picture.has_ink(x, y) == all_marks.any(mark => mark.covers(x, y))
  }
}

fn expect_same_as_plain(source: Drawing) {
  (picture, plain) = (Picture(source), plain_picture.Picture(source))
  expect (picture.width, picture.height) == (plain.width, plain.height)
  expect picture.cells.map(cell => cell.corner) == plain.cells.map(cell => cell.corner)
  for index, cell in picture.cells {
    bundles = picture.entries[cell.start..cell.end].map(entry => picture.bundles[entry.bundle])
    found = bundles.flat_map(bundle => List.filled_by(lanes, lane => bundle.mark(lane)))
    middle = cell.corner + vec2(cell_side, cell_side).scale(0.5)
    expect plain.cells[index].marks.all(
      mark => found.has(mark) or not mark.covers(middle.x, middle.y)
    )
  }
}

test "a sample has the plain version's cells and marks" {
  expect_same_as_plain(each(drawing.Sample.all).drawing())
}

test "any drawing has the plain version's cells and marks" (ends: List<(i8, i8, i8, i8, u8)>) {
  expect_same_as_plain(any_drawing(ends))
}

test "a solid picture has ink all over the box, and none well beyond it" (
  width: u8,
  height: u8,
  x: i8,
  y: i8,
) {
  picture = Picture(drawing.parse("pen 0.01\nline 0 0  {width} {height}"))
  solid = picture.solid()
  (right, top) = (F32(picture.width / 2.0), F32(picture.height / 2.0))
  (across, up) = (right * F32(x) / 128.0, top * F32(y) / 128.0)
  expect solid.has_ink(across, up)
  expect solid.has_ink(right + 0.001, up) and solid.has_ink(across, -top - 0.001)
  expect not solid.has_ink(right + 0.0015, up) and not solid.has_ink(across, -top - 0.0015)
}
