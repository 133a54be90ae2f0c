// What each stage of tracing a patch in blocks has done, and why the blocks add up to the patch.
part of edges

// Where a lane of a block is in its patch.
spec fn column_of(block: Int, lane: Int) -> Int {
  block % block_side * block_side + lane % block_side
}

spec fn row_of(block: Int, lane: Int) -> Int { block / block_side * block_side + lane / block_side }

spec fn has_ink_of(in_ink: u16, patch: Patch, block: Int, marks: [Mark]) -> Bool {
  every lane in 0..lanes {
    has_bit(in_ink, lane) == seems_in_ink(patch, column_of(block, lane), row_of(block, lane), marks)
  }
}

// Whether these hits go on to land where the plain version lands a block's lines.
spec fn are_hits(hits: Hits, patch: Patch, block: Int, view: View) -> Bool {
  every lane in 0..lanes {
    identical(
      view.scene.bounce(hits).get(lane),
      patch.landing(column_of(block, lane), row_of(block, lane), view),
    )
  }
}

spec fn block_inks(patch: Patch, block: Int, in_ink: u16, view: View, dot: Dot) -> Bool {
  any lane in 0..lanes {
    has_bit(in_ink, lane) and patch.dot(column_of(block, lane), row_of(block, lane), view) == dot
  }
}

spec fn has_block(pixels: Pixels, patch: Patch, block: Int, in_ink: u16, view: View) -> Bool {
  every dot: Dot {
    (any lane in 0..lanes { pixels.marks(lane, dot) })
      == block_inks(patch, block, in_ink, view, dot)
  }
}

spec fn blocks_ink(patch: Patch, chosen: u16, in_ink: [u16; blocks], view: View, dot: Dot) -> Bool {
  any block in 0..blocks {
    has_bit(chosen, block) and block_inks(patch, block, in_ink[block], view, dot)
  }
}

// The blocks have each of a patch's lines.
proof fn inks_by_block(
  patch: Patch,
  marks: [Mark],
  view: View,
  in_ink: [u16; blocks],
  chosen: u16,
) {
  require every block in 0..blocks {
    has_ink_of(in_ink[block], patch, block, marks)
      and (has_bit(chosen, block) or in_ink[block] == 0)
  }

  claim every dot: Dot {
    blocks_ink(patch, chosen, in_ink, view, dot) == inks(patch, dot, marks, view)
  }

  prove every dot: Dot {
    every row in 0..lanes {
      every column in 0..lanes {
        if seems_in_ink(patch, column, row, marks) and patch.dot(column, row, view) == dot {
          blocks_ink(patch, chosen, in_ink, view, dot)
        }
      }
    }
  } by {
    block = row / block_side * block_side + column / block_side
    lane = row % block_side * block_side + column % block_side
    prove column_of(block, lane) == column and row_of(block, lane) == row
  }
}
