// A black and white image of a mat, or of a band of its rows.
import ./paper { Dot, Grid }

// Its rows are `start..end`, and each takes a whole number of bytes. A pixel is one bit, highest
// first, which is 1 for ink.
pub type Sheet {
  pub readonly grid: Grid,
  pub readonly start: u16,
  pub readonly end: u16,
  row_bytes: u16 where it <= 8191,
  bits: List<u8>,
}

pub fn Sheet.blank(grid: Grid) -> Sheet { Sheet.band(grid, 0, grid.rows) }

pub fn Sheet.band(grid: Grid, start: Int, end: Int) -> Sheet {
  require 0 <= start < end <= grid.rows

  row_bytes = Int(grid.columns).ceil_div(8)
  Sheet {
    grid,
    start: u16(start),
    end: u16(end),
    row_bytes: u16(row_bytes),
    bits: List.filled(row_bytes * (end - start) + 8, u8(0)),  // Ink is added a word at a time.
  }
}

// Whether a place that's `y` pixels down the mat is in the sheet's rows.
pub inline fn Sheet.owns(self, y: F32) -> Bool { F32(@start) <= y < F32(@end) }

inline fn Sheet.offset(self, row: Int) -> Int {
  require @start <= row < @end

  (row - @start) * @row_bytes
}

pub inline fn Sheet.ink(edit self, dot: Dot) {
  require dot.column < @grid.columns

  @bits[@offset(dot.row) + dot.column / 8] |= u8(128) >> (dot.column % 8)
}

// A pixel's number, counting along each row in turn. One that isn't wanted, or isn't on the sheet,
// gets a number past the last row, which can be inked with no effect.
pub inline fn Sheet.address(self, column: u16, row: u16, is_wanted: Bool) -> u32 {
  is_held = is_wanted & (row >= @start) & (row < @end) & (column < @grid.columns)
  rows_down = if is_held { max(row, @start) - @start } else { @end - @start }
  u32(rows_down) * (u32(@row_bytes) * 8) + if is_held { column } else { 0 }
}

pub inline fn Sheet.ink_addresses(edit self, addresses: [u32]) {
  edit bits = @bits[..]
  for address in addresses { bits[address / 8] |= u8(128) >> (address % 8) }
}

// Inks up to 32 pixels of a row. The highest bit of `pixels` is the one at `column`.
pub inline fn Sheet.ink_pixels(edit self, row: Int, column: u16, pixels: u32) {
  at = @offset(row) + column / 8
  @bits.store_be64(at, @bits.load_be64(at) | (u64(pixels) << (32 - column % 8)))
}

// Inks a row from `start` up to `end`.
pub inline fn Sheet.ink_span(edit self, row: Int, start: u16, end: u16) {
  require start <= end <= @grid.columns

  var at = @offset(row) + start / 8
  var left = Int(end - start / 8 * 8)
  var pixels = ~u64(0) >> (start % 8)
  while left >= 64 {
    @bits.store_be64(at, @bits.load_be64(at) | pixels)
    (at, left, pixels) = (at + 8, left - 64, ~u64(0))
  }

  @bits.store_be64(at, @bits.load_be64(at) | (pixels & ~(~u64(0) >> left)))
}

// Whether a row is inked all the way from `start` up to `end`.
pub inline fn Sheet.has_span(self, row: Int, start: u16, end: u16) -> Bool {
  require start <= end <= @grid.columns

  var at = @offset(row) + start / 8
  var left = Int(end - start / 8 * 8)
  var pixels = ~u64(0) >> (start % 8)
  while left >= 64 {
    if (pixels & ~@bits.load_be64(at)) != 0 { return false }
    (at, left, pixels) = (at + 8, left - 64, ~u64(0))
  }

  (pixels & ~(~u64(0) >> left) & ~@bits.load_be64(at)) == 0
}

pub fn Sheet.is_inked(self, dot: Dot) -> Bool {
  require dot.column < @grid.columns

  (@row(dot.row)[dot.column / 8] & (u8(128) >> (dot.column % 8))) != 0
}

pub fn Sheet.row(self, row: Int) -> [u8] { @bits[@offset(row)..@offset(row) + @row_bytes] }

test "a sheet has ink just where it was put" (places: List<(u8, u8)>) {
  dots = places.map(((column, row)) => Dot { column: column % 19, row: row % 5 })
  var sheet = Sheet.blank(Grid { columns: 19, rows: 5, margin: 0, dots_per_metre: 1000 })
  for dot in dots { sheet.ink(dot) }
  for row in 0..5 {
    for column in 0..19 {
      dot = Dot { column: u16(column), row: u16(row) }
      expect sheet.is_inked(dot) == dots.has(dot)
    }
  }
}

test "pixels are inked from the highest bit, in a band's own rows" (column: u8, pixels: u32) {
  var sheet = Sheet.band(Grid { columns: 288, rows: 9, margin: 0, dots_per_metre: 1000 }, 3, 6)
  sheet.ink_pixels(5, column, pixels)
  for at in 0..288 {
    k = at - column
    expect sheet.is_inked(Dot { column: u16(at), row: 5 })
      == (0 <= k < 32 and ((pixels >> (31 - k)) & 1) == 1)
  }

  expect sheet.row(each(3, 4)).all(byte => byte == 0)
}
