// A black and white image of a mat.
import ./paper { Dot, Grid }

// Each row takes a whole number of bytes. A pixel is one bit, highest first, which is 1 for ink.
pub type Sheet { pub readonly grid: Grid, bits: List<u8> }

fn row_bytes(grid: Grid) -> Int { (Int(grid.columns) + 7) / 8 }

pub fn Sheet.blank(grid: Grid) -> Sheet {
  Sheet { grid, bits: List.filled(row_bytes(grid) * Int(grid.rows), u8(0)) }
}

pub fn Sheet.ink(edit self, dot: Dot) {
  require dot.column < @grid.columns, dot.row < @grid.rows

  @bits[Int(dot.row) * row_bytes(@grid) + dot.column / 8] |= u8(128) >> (dot.column % 8)
}

pub fn Sheet.is_inked(self, dot: Dot) -> Bool {
  require dot.column < @grid.columns, dot.row < @grid.rows

  (@row(dot.row)[dot.column / 8] & (u8(128) >> (dot.column % 8))) != 0
}

pub fn Sheet.row(self, row: Int) -> [u8] {
  require 0 <= row < @grid.rows

  @bits[row * row_bytes(@grid)..(row + 1) * row_bytes(@grid)]
}

test "a sheet has ink just where it was put" (places: List<(u8, u8)>) {
  dots = places.map(((column, row)) => Dot { column: column % 19, row: row % 5 })
  var sheet = Sheet.blank(Grid { columns: 19, rows: 5, margin: 0, dots_per_metre: 1000 })
  for dot in dots { sheet.ink(dot) }
  for row in 0..5 {
    for column in 0..19 {
      dot = Dot { column: u16(column), row: u16(row) }
      expect sheet.is_inked(dot) == dots.has(dot)
    }
  }
}
