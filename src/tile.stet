// Puts the pixels that sight lines mark onto a sheet.
import masks
import ./optics { lanes }
import ./paper { Dot, Rows }
import ./pixels { Pixels }
import ./sheet { Sheet }

// Thirty steps of 0.7 pixels fit well within this.
const side = 32
const area = side * side

// The most sets of pixels that are inked at once.
pub const most_sets = 16

// Where some pixels are expected: in `rows`, and within a tile's side of `column`.
pub data Window { column: u16, rows: Rows }

// A byte for each pixel of a window, since lines can store those without waiting for each other.
// Lines that mark nothing go to a last byte, past the window. The other arrays are scratch space.
pub type Tile {
  bytes: [u8; area + 1] = [0; area + 1],
  spots: [[Spot; lanes]; most_sets] = [[0; lanes]; most_sets],
  addresses: [[u32; lanes]; most_sets] = [[0; lanes]; most_sets],
}
  // No ink is left over from one patch to the next.
  claim every at in 0..area { @bytes[at] == 0 }

type Spot = u32 where it <= area

pub fn Tile.new() -> Tile { Tile {} }

pub spec fn has_dot(sets: [Pixels], dot: Dot) -> Bool {
  any pixels in sets {
    any lane in 0..lanes { pixels.marks(lane, dot) }
  }
}

// Whether a sheet has gained just those of the marked pixels that are on it.
pub spec fn has_gained(sheet: Sheet, before: Sheet, sets: [Pixels]) -> Bool {
  sheet.is_like(before) and every dot: Dot {
    sheet.has_ink(dot) == (before.has_ink(dot) or before.holds(dot) and has_dot(sets, dot))
  }
}

// Inks pixels that may be anywhere.
pub inline fn Tile.ink_scattered(edit self, sets: [Pixels], edit sheet: Sheet) {
  require sets.size <= most_sets
  claim has_gained(sheet, old sheet, sets)

  for i, pixels in sets {
    invariant every k in 0..i { has_addresses(@addresses[k], sets[k], sheet) }

    @addresses[i] = addresses_of(pixels, sheet)
  }

  for i, addresses in @addresses[..sets.size] {
    invariant has_gained(sheet, old sheet, sets[..i])

    sheet.ink_addresses(addresses)
  }
}

spec fn has_addresses(addresses: [u32; lanes], pixels: Pixels, sheet: Sheet) -> Bool {
  every lane in 0..lanes {
    every dot: Dot {
      sheet.is_at(dot, addresses[lane]) == (sheet.holds(dot) and pixels.marks(lane, dot))
    }
  }
}

inline fn addresses_of(pixels: Pixels, sheet: Sheet) -> [u32; lanes] {
  claim has_addresses(result, pixels, sheet)

  var addresses = [u32(0); lanes]
  for lane in 0..lanes {
    addresses[lane] =
      sheet.address(u16(pixels.columns[lane]), u16(pixels.rows[lane]), pixels.is_marked(lane))
  }

  addresses
}

// Inks pixels that are expected in a window. If one isn't there, it only takes longer.
pub inline fn Tile.ink_close(edit self, sets: [Pixels], window: Window, edit sheet: Sheet) {
  require sets.size <= most_sets
  claim has_gained(sheet, old sheet, sets)

  frame = Frame {
    left: window.column,
    top: window.rows.first,
    height: u8((Int(window.rows.last) - window.rows.first + 1).clamp(0, side)),
  }

  var strays: u16 = 0
  for i, pixels in sets {
    invariant if strays == 0 {
      every k in 0..i { frame.has_spots(@spots[k], sets[k]) }
    }

    (spots, outside) = frame.spots_of(pixels)
    @spots[i] = spots
    strays |= outside
  }

  if strays != 0 or Int(frame.left) + side > sheet.grid.columns {
    return @ink_scattered(sets, edit sheet)
  }

  stamp(edit @bytes, @spots[..sets.size])
  spec stamped = @bytes
  prove every dot: Dot { has_dot(sets, dot) == frame.shows(stamped, dot) }
  frame.empty(edit @bytes, edit sheet)
}

// The pixels that a tile stands for.
data Frame { left: u16, top: u16, height: u8 where it <= side }

spec fn Frame.holds(self, dot: Dot) -> Bool {
  @left <= dot.column < @left + side and @top <= dot.row < @top + @height
}

// A row's bytes run from right to left, as a sheet's bits do.
spec fn Frame.spot(self, dot: Dot) -> Int {
  (dot.row - @top) * side + side - 1 - (dot.column - @left)
}

spec fn Frame.shows(self, bytes: [u8; area + 1], dot: Dot) -> Bool {
  @holds(dot) and bytes[@spot(dot)] >= 0x80
}

spec fn Frame.is_spot(self, spot: Spot, pixels: Pixels, lane: Int) -> Bool {
  require 0 <= lane < lanes

  if not has_bit(pixels.marked, lane) { return spot == area }
  dot = Dot { column: u16(pixels.columns[lane]), row: u16(pixels.rows[lane]) }
  @holds(dot) and spot == @spot(dot)
}

spec fn Frame.has_spots(self, spots: [Spot; lanes], pixels: Pixels) -> Bool {
  every lane in 0..lanes { @is_spot(spots[lane], pixels, lane) }
}

// Returns each lane's byte in the tile, and a bit for each marked pixel that's outside it.
inline fn Frame.spots_of(self, pixels: Pixels) -> ([Spot; lanes], u16) {
  claim if result.1 == 0 { @has_spots(result.0, pixels) }

  var spots: [Spot; lanes] = [0; lanes]
  for lane in 0..lanes {
    (across, down) = (pixels.columns[lane] -% @left, pixels.rows[lane] -% @top)
    spots[lane] = if pixels.is_marked(lane) {
      down % side * side + (side - 1 - across % side)
    } else {
      area
    }
  }

  inside = masks.bitmask_x16(lane => {
    (pixels.columns[lane] -% @left < side) & (pixels.rows[lane] -% @top < @height)
  })

  (spots, pixels.marked & ~inside)
}

inline fn stamp(edit bytes: [u8; area + 1], sets: [[Spot; lanes]]) {
  claim every at in 0..area {
    bytes[at] == if has_spot(sets, at) { 0xff } else { (old bytes)[at] }
  }

  for spots in sets {
    spec before = bytes
    for lane in 0..lanes {
      invariant every at in 0..area {
        bytes[at] == if (any k in 0..lane { spots[k] == at }) { 0xff } else { before[at] }
      }

      bytes[spots[lane]] = 0xff
    }
  }
}

spec fn has_spot(sets: [[Spot; lanes]], at: Int) -> Bool {
  any spots in sets {
    any lane in 0..lanes { spots[lane] == at }
  }
}

// Moves a tile's ink to the sheet.
inline fn Frame.empty(self, edit bytes: [u8; area + 1], edit sheet: Sheet) {
  proved require @left + side <= sheet.grid.columns
  claim every at in 0..area {
    bytes[at] == if at < @height * side { 0 } else { (old bytes)[at] }
  }

  claim sheet.is_like(old sheet)
  claim every dot: Dot {
    sheet.has_ink(dot) == ((old sheet).has_ink(dot) or sheet.holds(dot) and @shows(old bytes, dot))
  }

  for down in 0..Int(@height) {
    invariant every at in 0..area {
      bytes[at] == if at < down * side { 0 } else { (old bytes)[at] }
    }

    invariant every dot: Dot {
      sheet.has_ink(dot)
        == ((old sheet).has_ink(dot)
          or sheet.holds(dot) and dot.row < @top + down and @shows(old bytes, dot))
    }

    (row, at) = (@top + down, down * side)
    pixels = masks.bitmask_x32(k => bytes[at + k] >= 0x80)
    for k in 0..side { bytes[at + k] = 0 }
    if sheet.start <= row < sheet.end { sheet.ink_pixels(row, @left, pixels) }
  }
}
