test "a paper size is a name, or a width and a height" {
  expect Paper.read("A4") == a4
  expect Paper.read("letter") == Paper { width: 279.4, height: 215.9 }
  expect Paper.read("450x300.5") == Paper { width: 450.0, height: 300.5 }
  expect Paper.read(each("", "a9", "300", "300x", "147x300", "300x1001", "nanx300")) is none
}

test "A4 at 300 dpi has the usual number of pixels" {
  expect Grid(a4, 300) == Grid { columns: 3508, rows: 2480, margin: 142, dots_per_metre: 11_811 }
}

test "a mat prints within half a pixel of its size" (paper: Paper, dpi: Dpi) {
  grid = Grid(paper, dpi)
  pixel = 1000.0 / F64(grid.dots_per_metre)
  expect (25.4 / pixel).is_near(F64(dpi), 0.02)
  expect (F64(grid.columns) * pixel).is_near(paper.width, pixel * 0.501)
  expect (F64(grid.rows) * pixel).is_near(paper.height, pixel * 0.501)
}

test "the mirror is in the middle, and the viewer is below the bottom row" {
  grid = Grid(Paper { width: 300.0, height: 200.0 }, 254)
  expect grid.locate(0.0, 0.0) == vec2(F32(1500), F32(1000))
  expect grid.locate(10.0, -20.0) == vec2(F32(1600), F32(1200))
  expect grid.holds(grid.locate(each(-137.9, 137.9), each(-87.9, 87.9)))
  expect not grid.holds(grid.locate(each(-138.1, 138.1, F32.nan(), F32.infinity()), 0.0))
  expect not grid.holds(grid.locate(0.0, each(-88.1, 88.1)))
}
