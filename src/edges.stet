// Inks an uncut patch that can't be filled, and whose lines are known to land on the paper.
//
// Its lines are taken in square blocks, since an edge crosses fewer of those than it does rows.
import masks
import ./floats { Row, each_lane, zeros }
import ./marks { Mark }
import ./optics { Hits, lanes }
import ./paper { Rows }
import ./patches { Patch, View, shares }
import ./sheet { Sheet }

const block_side = 4
const blocks = 16

// How far across a patch, and how far down it, each lane's line is in each column or row of blocks.
const across_shares: [Row; block_side] = block_shares(lane => lane % block_side)
const down_shares: [Row; block_side] = block_shares(lane => lane / block_side)

fn block_shares(place_in_block: fn(Int) -> Int) -> [Row; block_side] {
  var table = [zeros; block_side]
  for block in 0..block_side {
    for lane in 0..lanes {
      table[block][lane] = shares[block * block_side + place_in_block(lane)]
    }
  }

  table
}

// With a block in each lane, how far across a patch and down it the block's middle is.
const middles: [Row; 2] = block_middles()

fn block_middles() -> [Row; 2] {
  var table = [zeros; 2]
  for block in 0..blocks {
    table[0][block] = (F32(block % block_side * block_side) + 1.5) / F32(lanes - 1)
    table[1][block] = (F32(block / block_side * block_side) + 1.5) / F32(lanes - 1)
  }

  table
}

// Thirty steps of 0.7 pixels fit well within this.
const tile_side = 32

// A byte for each pixel, since lines can store those without waiting for each other. It wraps
// around both ways, and is blank between patches. Lines that aren't in ink go to a last byte, past
// the tile.
type Tile = [u8; tile_side * tile_side + 1]
type Spot = u32 where it <= tile_side * tile_side

// `skips_blank` says whether blocks with no ink go untraced. The arrays are only scratch space.
pub type Tracer {
  skips_blank: Bool,
  tile: Tile = [0; tile_side * tile_side + 1],
  in_ink: [u16; blocks] = [0; blocks],
  hits: [Hits; blocks] = [Hits(); blocks],
  hits_in_ink: [u16; blocks] = [0; blocks],
  spots: [[Spot; lanes]; blocks] = [[0; lanes]; blocks],
  addresses: [[u32; lanes]; blocks] = [[0; lanes]; blocks],
}

pub fn Tracer.new(skips_blank: Bool) -> Tracer { Tracer { skips_blank } }

// The pixels that a patch can reach are in `rows`, and within a tile's side of `column`.
pub data Window { column: u16, rows: Rows }

// How many of a patch's lines were traced, and how many of those were in ink.
pub data Counts { traced: Int, inked: Int }

// Inks a patch that has no step over `longest_step`.
pub simd fn Tracer.ink_close(
  edit self,
  patch: Patch,
  window: Window,
  marks: [Mark],
  view: View,
  edit sheet: Sheet,
) -> Counts {
  with_ink = @find_ink(patch, marks)
  if with_ink == 0 { return Counts { traced: 0, inked: 0 } }
  counts = @strike(patch, if @skips_blank { with_ink } else { 0xffff }, view)
  count = counts.traced / lanes
  for i in 0..count {
    (columns, rows) = pixels_of(@hits[i], view)
    in_ink = u32(@hits_in_ink[i])
    for lane in 0..lanes {
      (column, row) = (columns[lane], rows[lane])
      @spots[i][lane] = if (in_ink & (u32(1) << lane)) != 0 {
        row % tile_side * tile_side + ~column % tile_side  // A sheet's bits run the other way.
      } else {
        tile_side * tile_side
      }
    }
  }

  for spots in @spots[..count] {
    for lane in 0..lanes { @tile[spots[lane]] = 0xff }
  }

  @empty_tile(window, edit sheet)
  counts
}

// Does the same for a patch that's too small to cut, whose lines may land far apart.
pub simd fn Tracer.ink_scattered(
  edit self,
  patch: Patch,
  marks: [Mark],
  view: View,
  edit sheet: Sheet,
) -> Counts {
  counts = @strike(patch, @find_ink(patch, marks), view)
  count = counts.traced / lanes
  for i in 0..count {
    (columns, rows) = pixels_of(@hits[i], view)
    in_ink = u32(@hits_in_ink[i])
    for lane in 0..lanes {
      is_wanted = (in_ink & (u32(1) << lane)) != 0
      @addresses[i][lane] = sheet.address(u16(columns[lane]), u16(rows[lane]), is_wanted)
    }
  }

  for addresses in @addresses[..count] { sheet.ink_addresses(addresses) }
  counts
}

// Traces some blocks as far as the mirror, and puts them at the start of `hits`.
inline fn Tracer.strike(edit self, patch: Patch, chosen: u16, view: View) -> Counts {
  var count = 0, inked = 0
  each_lane(chosen, block => {
    (xs, ys) = lines_of(patch, block)
    (us, vs) = view.placement.on_plane(xs, ys)
    @hits[count] = view.scene.strike(us, vs)
    @hits_in_ink[count] = @in_ink[block]
    inked += @in_ink[block].count_ones()
    count += 1
  })

  Counts { traced: count * lanes, inked }
}

// Traces a block the rest of the way, and returns the columns and rows of its pixels.
inline fn pixels_of(hits: Hits, view: View) -> ([u32; lanes], [u32; lanes]) {
  landings = view.scene.bounce(hits)
  var columns = [u32(0); lanes], rows = [u32(0); lanes]
  for lane in 0..lanes {
    place = view.grid.locate(landings.x[lane], landings.y[lane])
    columns[lane] = u32(place.x.to_int_clamped(0, 65_535))
    rows[lane] = u32(place.y.to_int_clamped(0, 65_535))
  }

  (columns, rows)
}

inline fn lines_of(patch: Patch, block: Int) -> (Row, Row) {
  require 0 <= block < blocks

  var xs = zeros, ys = zeros
  for lane in 0..lanes {
    xs[lane] = patch.corner.x + patch.size.x * across_shares[block % block_side][lane]
    ys[lane] = patch.corner.y + patch.size.y * down_shares[block / block_side][lane]
  }

  (xs, ys)
}

// Notes which lines are in ink, and returns the blocks that have any.
inline fn Tracer.find_ink(edit self, patch: Patch, marks: [Mark]) -> u16 {
  var xs = zeros, ys = zeros
  for block in 0..blocks {
    xs[block] = patch.corner.x + patch.size.x * middles[0][block]
    ys[block] = patch.corner.y + patch.size.y * middles[1][block]
  }

  half = patch.size.scale(1.5 / F32(lanes - 1))
  var touched: u16 = 0, full: u16 = 0
  for mark in marks {
    touched |= masks.bitmask_x16(block => mark.may_touch(xs[block], ys[block], half))
    full |= masks.bitmask_x16(block => mark.fills(xs[block], ys[block], half))
  }

  for block in 0..blocks {
    @in_ink[block] = if (full & (u16(1) << block)) != 0 { 0xffff } else { 0 }
  }

  var inked = full
  each_lane(touched & ~full, block => {
    (line_xs, line_ys) = lines_of(patch, block)
    var in_ink: u16 = 0
    for mark in marks {
      in_ink |= masks.bitmask_x16(lane => mark.covers(line_xs[lane], line_ys[lane]))
    }

    @in_ink[block] = in_ink
    inked |= u16(in_ink != 0) << block
  })

  inked
}

inline fn Tracer.empty_tile(edit self, window: Window, edit sheet: Sheet) {
  for row in window.rows.first..=window.rows.last {
    at = row % tile_side * tile_side
    pixels = masks.bitmask_x32(k => @tile[at + k] >= 0x80)
    for k in 0..tile_side { @tile[at + k] = 0 }
    if sheet.start <= row < sheet.end {
      sheet.ink_pixels(row, window.column, pixels.rotate_left(window.column % tile_side))
    }
  }
}
