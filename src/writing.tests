test "its band has the rows of its ink, and there's none if it has no strokes" {
  grid = Grid(paper.a4, 254)
  stroke = Stroke { from: vec2(0.0, 0.0), to: vec2(9.0, 5.0), radius: 0.25 }
  band = Writing([stroke], grid).band(grid) else panic("it has a stroke")
  expect (band.start, band.end) == (997, 1053)
  expect Writing([], grid).band(grid) is none
}
