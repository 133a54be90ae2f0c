// A black and white image of a mat, or of a band of its rows.
import ./bitmap { bits_before, is_set, set_bit, set_bits }
import ./paper { Dot, Grid }

// Its rows are `start..end`, and each takes a whole number of bytes. A pixel is one bit, highest
// first, which is 1 for ink.
pub type Sheet {
  pub readonly grid: Grid,
  pub readonly start: u16,
  pub readonly end: u16,
  row_bytes: u16 where it <= 8191,
  bits: List<u8>,
}
  claim @start < @end <= @grid.rows and @row_bytes == Int(@grid.columns).ceil_div(8)
  claim @bits.size == @row_bytes * (@end - @start) + 8

pub spec fn Sheet.holds(self, dot: Dot) -> Bool {
  @start <= dot.row < @end and dot.column < @grid.columns
}

// Whether a pixel is on the sheet, and is black.
pub spec fn Sheet.has_ink(self, dot: Dot) -> Bool { @holds(dot) and is_set(@bits, @number(dot)) }

// Whether two sheets are of the same rows of the same mat.
pub spec fn Sheet.is_like(self, other: Sheet) -> Bool {
  @grid == other.grid and @start == other.start and @end == other.end
}

// Whether a sheet has all the ink that it had before, and any more is inside the paper's margins.
pub spec fn Sheet.adds_inside(self, before: Sheet) -> Bool {
  @is_like(before) and every dot: Dot {
    if @has_ink(dot) != before.has_ink(dot) { @has_ink(dot) and @grid.is_inside(dot) }
  }
}

// A pixel's number, counting along each row in turn.
spec fn Sheet.number(self, dot: Dot) -> Int { (dot.row - @start) * @row_bytes * 8 + dot.column }

pub fn Sheet.blank(grid: Grid) -> Sheet { Sheet.band(grid, 0, grid.rows) }

pub fn Sheet.band(grid: Grid, start: Int, end: Int) -> Sheet {
  require 0 <= start < end <= grid.rows
  claim result.grid == grid and result.start == start and result.end == end
  claim every dot: Dot { not result.has_ink(dot) }

  row_bytes = Int(grid.columns).ceil_div(8)
  Sheet {
    grid,
    start: u16(start),
    end: u16(end),
    row_bytes: u16(row_bytes),
    bits: List.filled(row_bytes * (end - start) + 8, u8(0)),  // Ink is added a word at a time.
  }
}

// Whether a place that's `y` pixels down the mat is in the sheet's rows.
pub inline fn Sheet.owns(self, y: F32) -> Bool { F32(@start) <= y < F32(@end) }

inline fn Sheet.offset(self, row: Int) -> Int {
  require @start <= row < @end

  (row - @start) * @row_bytes
}

pub inline fn Sheet.ink(edit self, dot: Dot) {
  require dot.column < @grid.columns
  claim @is_like(old self)
  claim every other: Dot {
    @has_ink(other) == ((old self).has_ink(other) or other == dot)
  }

  set_bit(edit @bits, @offset(dot.row) * 8 + dot.column)
}

// A pixel's number. One that isn't wanted, or isn't on the sheet, gets a number past the last row,
// which can be inked with no effect.
pub inline fn Sheet.address(self, column: u16, row: u16, is_wanted: Bool) -> u32 {
  claim every dot: Dot {
    @is_at(dot, result) == (is_wanted and @holds(dot) and dot.column == column and dot.row == row)
  }

  is_held = is_wanted & (row >= @start) & (row < @end) & (column < @grid.columns)
  rows_down = if is_held { max(row, @start) - @start } else { @end - @start }
  u32(rows_down) * (u32(@row_bytes) * 8) + if is_held { column } else { 0 }
}

pub spec fn Sheet.is_at(self, dot: Dot, address: u32) -> Bool {
  @holds(dot) and @number(dot) == address
}

pub inline fn Sheet.ink_addresses(edit self, addresses: [u32]) {
  claim @is_like(old self)
  claim every dot: Dot {
    @has_ink(dot)
      == ((old self).has_ink(dot) or any address in addresses { (old self).is_at(dot, address) })
  }

  edit bits = @bits[..]
  for address in addresses { set_bit(edit bits, address) }
}

// Inks up to 32 pixels of a row. The highest bit of `pixels` is the one at `column`.
pub inline fn Sheet.ink_pixels(edit self, row: Int, column: u16, pixels: u32) {
  claim @is_like(old self)

  // Any that were past the row's end would come out in the next.
  claim if every k in 0..32 {
    if has_bit(pixels, 31 - k) { column + k < @grid.columns }
  } {
    every dot: Dot {
      @has_ink(dot)
        == ((old self).has_ink(dot)
          or dot.row == row and has_bit(pixels, 31 - (dot.column - column)))
    }
  }

  set_bits(edit @bits, @offset(row) + column / 8, u64(pixels) << (32 - column % 8))
}

// Inks a row from `start` up to `end`.
pub inline fn Sheet.ink_span(edit self, row: Int, start: u16, end: u16) {
  require start <= end <= @grid.columns
  claim @is_like(old self)
  claim every dot: Dot {
    @has_ink(dot) == ((old self).has_ink(dot) or dot.row == row and start <= dot.column < end)
  }

  var at = @offset(row) + start / 8
  var left = Int(end - start / 8 * 8)
  var pixels = ~u64(0) >> (start % 8)
  spec first = @offset(row) * 8 + start
  spec beyond = @offset(row) * 8 + end
  while left >= 64 {
    invariant every k in 0..64 { has_bit(pixels, 63 - k) == (8 * at + k >= first) }
    invariant every n: Int {
      is_set(@bits, n) == (is_set(old @bits, n) or first <= n < 8 * at)
    }

    set_bits(edit @bits, at, pixels)
    (at, left, pixels) = (at + 8, left - 64, ~u64(0))
  }

  proof bits_before(pixels, left)
  set_bits(edit @bits, at, pixels & ~(~u64(0) >> left))

  // The bits from `first` up to `beyond` are now set, and those are the span's pixels.
  prove every n: Int {
    is_set(@bits, n) == (is_set(old @bits, n) or first <= n < beyond)
  }

  prove every dot: Dot {
    if @holds(dot) {
      (first <= @number(dot) < beyond) == (dot.row == row and start <= dot.column < end)
    }
  }
}

// Whether a row is inked all the way from `start` up to `end`.
pub inline fn Sheet.has_span(self, row: Int, start: u16, end: u16) -> Bool {
  require start <= end <= @grid.columns

  var at = @offset(row) + start / 8
  var left = Int(end - start / 8 * 8)
  var pixels = ~u64(0) >> (start % 8)
  while left >= 64 {
    if (pixels & ~@bits.load_be64(at)) != 0 { return false }
    (at, left, pixels) = (at + 8, left - 64, ~u64(0))
  }

  (pixels & ~(~u64(0) >> left) & ~@bits.load_be64(at)) == 0
}

pub fn Sheet.is_inked(self, dot: Dot) -> Bool {
  require dot.column < @grid.columns
  claim result == @has_ink(dot)

  (@row(dot.row)[dot.column / 8] & (u8(128) >> (dot.column % 8))) != 0
}

// Whether a pixel is black on both sheets.
pub fn Sheet.overlaps(self, other: Sheet) -> Bool {
  require @grid == other.grid, @start == other.start, @end == other.end
  claim result or every dot: Dot { not (@has_ink(dot) and other.has_ink(dot)) }

  for i, byte in @bits {
    if (byte & other.bits[i]) != 0 { return true }
  }

  false
}

// A row as a PNG has it.
pub fn Sheet.row(self, row: Int) -> [u8] {
  claim every dot: Dot {
    if dot.row == row and @holds(dot) { is_set(result, dot.column) == @has_ink(dot) }
  }

  @bits[@offset(row)..@offset(row) + @row_bytes]
}

test "a sheet has ink just where it was put" (places: List<(u8, u8)>) {
  dots = places.map(((column, row)) => Dot { column: column % 19, row: row % 5 })
  var sheet = Sheet.blank(Grid { columns: 19, rows: 5, margin: 1, dots_per_metre: 1000 })
  for dot in dots { sheet.ink(dot) }
  for row in 0..5 {
    for column in 0..19 {
      dot = Dot { column: u16(column), row: u16(row) }
      expect sheet.is_inked(dot) == dots.has(dot)
    }
  }
}

test "pixels are inked from the highest bit, in a band's own rows" (column: u8, pixels: u32) {
  var sheet = Sheet.band(Grid { columns: 288, rows: 9, margin: 1, dots_per_metre: 1000 }, 3, 6)
  sheet.ink_pixels(5, column, pixels)
  for at in 0..288 {
    k = at - column
    expect sheet.is_inked(Dot { column: u16(at), row: 5 })
      == (0 <= k < 32 and ((pixels >> (31 - k)) & 1) == 1)
  }

  expect sheet.row(each(3, 4)).all(byte => byte == 0)
}
