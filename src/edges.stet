// Inks an uncut patch that can't be filled.
//
// Its lines are taken in square blocks, since an edge crosses fewer of those than it does rows.
part proofs/edges

import masks
import vectors { Vec2, vec2 }
import ./floats { Row, zeros }
import ./marks { Mark, covered }
import ./optics { Hits, lanes }
import ./paper { Dot }
import ./patches { Patch, View, shares }
import ./pixels { Pixels }
import ./sheet { Sheet }
import ./tile { Tile, Window, has_dot }

const block_side = 4
const blocks = 16
type Block = Int where 0 <= it < blocks

// How far across a patch, and how far down it, each lane's line is in each column or row of blocks.
const across_shares: [Row; block_side] = block_shares(lane => lane % block_side)
const down_shares: [Row; block_side] = block_shares(lane => lane / block_side)

fn block_shares(place_in_block: fn(Int) -> Int) -> [Row; block_side] {
  var table = [zeros; block_side]
  for block in 0..block_side {
    for lane in 0..lanes {
      table[block][lane] = shares[block * block_side + place_in_block(lane)]
    }
  }

  table
}

// With a block in each lane, how far across a patch and down it the block's middle is.
const middles: [Row; 2] = block_middles()

fn block_middles() -> [Row; 2] {
  var table = [zeros; 2]
  for block in 0..blocks {
    table[0][block] = (F32(block % block_side * block_side) + 1.5) / F32(lanes - 1)
    table[1][block] = (F32(block / block_side * block_side) + 1.5) / F32(lanes - 1)
  }

  table
}

// It's only scratch space.
pub type Tracer {
  tile: Tile = Tile(),
  in_ink: [u16; blocks] = [0; blocks],
  order: [Block; blocks] = [0; blocks],
  hits: [Hits; blocks] = [Hits(); blocks],
  pixels: [Pixels; blocks] = [Pixels {}; blocks],
}

pub fn Tracer.new() -> Tracer { Tracer {} }

// How many of a patch's lines were traced, how many of those were in ink, and how many of those
// missed the mirror or the paper.
pub data Counts { traced: Int, inked: Int, lost: Int }

// Whether a sheet has gained the pixel of each line that's in ink and lands on it, and no other.
pub spec fn has_gained(
  sheet: Sheet,
  before: Sheet,
  patch: Patch,
  marks: [Mark],
  view: View,
) -> Bool {
  sheet.is_like(before) and every dot: Dot {
    sheet.has_ink(dot)
      == (before.has_ink(dot) or before.holds(dot) and inks(patch, dot, marks, view))
  }
}

pub spec fn inks(patch: Patch, dot: Dot, marks: [Mark], view: View) -> Bool {
  opaque

  any row in 0..lanes {
    any column in 0..lanes {
      seems_in_ink(patch, column, row, marks) and patch.dot(column, row, view) == dot
    }
  }
}

// A line isn't tried by itself if its whole block is inside a mark, or is clear of them all.
pub spec fn seems_in_ink(patch: Patch, column: Int, row: Int, marks: [Mark]) -> Bool {
  opaque

  block = row / block_side * block_side + column / block_side
  is_full(patch, block, marks)
    or is_touched(patch, block, marks) and patch.is_in_ink(column, row, marks)
}

spec fn is_full(patch: Patch, block: Int, marks: [Mark]) -> Bool {
  any mark in marks {
    mark.fills(middle_of(patch, block).x, middle_of(patch, block).y, half_block(patch))
  }
}

spec fn is_touched(patch: Patch, block: Int, marks: [Mark]) -> Bool {
  any mark in marks {
    mark.may_touch(middle_of(patch, block).x, middle_of(patch, block).y, half_block(patch))
  }
}

spec fn middle_of(patch: Patch, block: Int) -> Vec2<F32> {
  vec2(
    patch.corner.x + patch.size.x * (middles[0].get(block) else 0.0),
    patch.corner.y + patch.size.y * (middles[1].get(block) else 0.0),
  )
}

inline fn half_block(patch: Patch) -> Vec2<F32> { patch.size.scale(1.5 / F32(lanes - 1)) }

// Inks a patch that has no step over `longest_step`.
pub simd fn Tracer.ink_close(
  edit self,
  patch: Patch,
  window: Window,
  marks: [Mark],
  view: View,
  edit sheet: Sheet,
) -> Counts {
  claim has_gained(sheet, old sheet, patch, marks, view)
  claim if sheet.grid == view.grid { sheet.adds_inside(old sheet) }

  chosen = @find_ink(patch, marks)
  counts = @trace(patch, chosen, view)
  proof inks_by_block(patch, marks, view, @in_ink, chosen)
  if counts.traced == 0 { return counts }
  @tile.ink_close(@pixels[..counts.traced / lanes], window, edit sheet)
  counts
}

// Does the same for a patch that's too small to cut, whose lines may land far apart.
pub simd fn Tracer.ink_scattered(
  edit self,
  patch: Patch,
  marks: [Mark],
  view: View,
  edit sheet: Sheet,
) -> Counts {
  claim has_gained(sheet, old sheet, patch, marks, view)
  claim if sheet.grid == view.grid { sheet.adds_inside(old sheet) }

  chosen = @find_ink(patch, marks)
  counts = @trace(patch, chosen, view)
  proof inks_by_block(patch, marks, view, @in_ink, chosen)
  @tile.ink_scattered(@pixels[..counts.traced / lanes], edit sheet)
  counts
}

// Traces some blocks, and puts what they mark at the start of `pixels`. They all go as far as the
// mirror before any goes on to the table.
inline fn Tracer.trace(edit self, patch: Patch, chosen: u16, view: View) -> Counts {
  claim 0 <= result.traced / lanes <= blocks and @in_ink == old @in_ink
  claim every dot: Dot {
    has_dot(@pixels[..result.traced / lanes], dot) == blocks_ink(patch, chosen, @in_ink, view, dot)
  }

  count = @strike(patch, chosen, view)
  var inked = 0, marked = 0
  for i in 0..count {
    invariant every k in 0..i {
      has_block(@pixels[k], patch, @order[k], @in_ink[@order[k]], view)
    }

    in_ink = @in_ink[@order[i]]
    @pixels[i] = Pixels.of(view.scene.bounce(@hits[i]), in_ink, view.grid)
    inked += in_ink.count_ones()
    marked += @pixels[i].marked.count_ones()
  }

  Counts { traced: count * lanes, inked, lost: inked - marked }
}

// Puts the chosen blocks at the start of `order`, and their hits at the start of `hits`.
inline fn Tracer.strike(edit self, patch: Patch, chosen: u16, view: View) -> Int {
  claim 0 <= result <= blocks and @in_ink == old @in_ink
  claim every i in 0..result {
    has_bit(chosen, @order[i]) and are_hits(@hits[i], patch, @order[i], view)
  }

  claim every block in 0..blocks {
    if has_bit(chosen, block) {
      any i in 0..result { @order[i] == block }
    }
  }

  var count = 0, left = u64(chosen)
  spec var from = 0
  while left != 0 {
    invariant every k in 0..64 {
      has_bit(left, k) == (from <= k < blocks and has_bit(chosen, k))
    }

    invariant every block in 0..from {
      if has_bit(chosen, block) {
        any i in 0..count { @order[i] == block }
      }
    }

    block = masks.first_set_bit(left)
    spec from = block + 1
    @hits[count] = strike_block(patch, block, view)
    @order[count] = block
    count += 1
    left = masks.clear_first_set_bit(left)
  }

  count
}

inline fn strike_block(patch: Patch, block: Block, view: View) -> Hits {
  claim are_hits(result, patch, block, view)

  (xs, ys) = lines_of(patch, block)
  view.placement.strike(view.scene, xs, ys)
}

inline fn lines_of(patch: Patch, block: Block) -> (Row, Row) {
  claim every lane in 0..lanes {
    point = patch.point(column_of(block, lane), row_of(block, lane))
    identical(result.0[lane], point.x) and identical(result.1[lane], point.y)
  }

  var xs = zeros, ys = zeros
  for lane in 0..lanes {
    xs[lane] = patch.corner.x + patch.size.x * across_shares[block % block_side][lane]
    ys[lane] = patch.corner.y + patch.size.y * down_shares[block / block_side][lane]
  }

  (xs, ys)
}

// Notes which lines are in ink, and returns the blocks that have any.
inline fn Tracer.find_ink(edit self, patch: Patch, marks: [Mark]) -> u16 {
  claim every block in 0..blocks {
    has_ink_of(@in_ink[block], patch, block, marks)
      and has_bit(result, block) == (@in_ink[block] != 0)
  }

  (touched, full) = sort_blocks(patch, marks)
  for block in 0..blocks {
    @in_ink[block] = if (full & (u16(1) << block)) != 0 { 0xffff } else { 0 }
  }

  var inked = full, left = u64(touched & ~full)
  spec var from = 0
  while left != 0 {
    invariant every k in 0..64 {
      has_bit(left, k) == (from <= k < blocks and has_bit(touched, k) and not has_bit(full, k))
    }

    invariant every k in 0..blocks {
      has_bit(inked, k) == (@in_ink[k] != 0)
        and if has_bit(left, k) { @in_ink[k] == 0 } else { has_ink_of(@in_ink[k], patch, k, marks) }
    }

    block = masks.first_set_bit(left)
    spec from = block + 1
    (xs, ys) = lines_of(patch, block)
    @in_ink[block] = covered(marks, xs, ys)
    inked |= u16(@in_ink[block] != 0) << block
    left = masks.clear_first_set_bit(left)
  }

  inked
}

// Returns the blocks that some mark may touch, and those that one of them fills.
inline fn sort_blocks(patch: Patch, marks: [Mark]) -> (u16, u16) {
  claim every block in 0..blocks {
    has_bit(result.0, block) == is_touched(patch, block, marks)
      and has_bit(result.1, block) == is_full(patch, block, marks)
  }

  var xs = zeros, ys = zeros
  for block in 0..blocks {
    xs[block] = patch.corner.x + patch.size.x * middles[0][block]
    ys[block] = patch.corner.y + patch.size.y * middles[1][block]
  }

  half = half_block(patch)
  var touched: u16 = 0, full: u16 = 0
  for i, mark in marks {
    invariant every block in 0..blocks {
      has_bit(touched, block) == (any k in 0..i { marks[k].may_touch(xs[block], ys[block], half) })
        and has_bit(full, block) == (any k in 0..i { marks[k].fills(xs[block], ys[block], half) })
    }

    touched |= masks.bitmask_x16(block => mark.may_touch(xs[block], ys[block], half))
    full |= masks.bitmask_x16(block => mark.fills(xs[block], ys[block], half))
  }

  (touched, full)
}
