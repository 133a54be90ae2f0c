import /test/images { file_of }
import ./paper { Dot }
import ./png_reader

test "a PNG holds the sheet's pixels and its print size" (width: u8, places: List<(u8, u8)>) {
  columns = u16(width) + 1
  dots = places.map(((column, row)) => Dot { column: column % columns, row: row % 4 })
  grid = Grid { columns, rows: 4, margin: 1, dots_per_metre: 11_811 }
  stripes = each([(0, 1), (1, 4)][..], [(0, 2), (2, 3), (3, 4)][..]).map(((start, end)) => {
    var sheet = Sheet.band(grid, start, end)
    for dot in dots.filter(dot => sheet.start <= dot.row < sheet.end) { sheet.ink(dot) }
    compress(sheet)
  })

  image = png_reader.read(file_of(Image.join(grid, stripes)))
  expect (image.columns, image.rows.size, image.dots_per_metre) == (Int(columns), 4, 11_811)
  for row in 0..4 {
    for column in 0..columns {
      expect image.is_black(column, row) == dots.has(Dot { column: u16(column), row: u16(row) })
    }
  }
}
