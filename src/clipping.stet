// Notices when some of a drawing is left off the mat.
//
// The edge of the mirror or the paper passes between a line that lands and one that doesn't.
// Nothing is traced in that gap, so any ink there is left off, even if neither line is in ink.
import masks
import vectors { Vec2 }
import ./fit { Placement }
import ./marks { Mark }
import ./optics { Landings, lanes }
import ./patches { Lattice, Patch, View }
import ./pixels { Pixels }

// Whether a line of a patch misses the mirror or the paper, and has ink on it or within a step of
// it.
pub spec fn loses_ink(patch: Patch, marks: [Mark], view: View) -> Bool {
  any row in 0..lanes { row_loses_ink(patch, row, marks, view) }
}

pub spec fn row_loses_ink(patch: Patch, row: Int, marks: [Mark], view: View) -> Bool {
  opaque

  any column in 0..lanes {
    point = patch.point(column, row)
    patch.dot(column, row, view) is none
      and not is_at_tip(point.x, point.y, view.scene.top(), view.placement)
      and any mark in marks { is_beside(mark, point.x, point.y, step_of(patch)) }
  }
}

pub simd fn is_clipped(patch: Patch, rows: Lattice, marks: [Mark], view: View) -> Bool {
  proved require patch.is_traced(rows, view)
  claim result == loses_ink(patch, marks, view)

  for row in 0..lanes {
    if is_row_clipped(patch, row, rows[row], marks, view) { return true }
  }

  false
}

inline fn is_row_clipped(
  patch: Patch,
  row: Int,
  landings: Landings,
  marks: [Mark],
  view: View,
) -> Bool {
  proved require every column in 0..lanes {
    identical(landings.get(column), patch.landing(column, row, view))
  }

  claim result == row_loses_ink(patch, row, marks, view)

  landed = Pixels.of(landings, 0xffff, view.grid).marked
  prove every column in 0..lanes {
    has_bit(landed, column) == (patch.dot(column, row, view) is not none)
  }

  if landed == 0xffff { return false }
  (xs, y) = (patch.xs(), patch.y(row))
  tip = view.scene.top()
  lost = masks.bitmask_x16(
    lane => (((landed >> lane) & 1) == 0) & (not is_at_tip(xs[lane], y, tip, view.placement))
  )
  for i, mark in marks {
    invariant every k in 0..i {
      every lane in 0..lanes {
        not (has_bit(lost, lane) and is_beside(marks[k], xs[lane], y, step_of(patch)))
      }
    }

    beside = masks.bitmask_x16(lane => is_beside(mark, xs[lane], y, step_of(patch)))
    if (lost & beside) != 0 { return true }
  }

  false
}

inline fn step_of(patch: Patch) -> Vec2<F32> { patch.size.scale(1.0 / F32(lanes - 1)) }

inline fn is_beside(mark: Mark, x: F32, y: F32, step: Vec2<F32>) -> Bool {
  mark.covers(x, y) | mark.may_touch(x, y, step)
}

// In millimetres. Rounding can make a line that's this close to a cone's tip miss it. Its
// neighbours still ink the tip's ring, so nothing is lost.
const tip_radius: F32 = 0.001

pub inline fn is_at_tip(x: F32, y: F32, tip: F32?, placement: Placement) -> Bool {
  Placement { size, lift } = placement
  ((x * size).abs() < tip_radius)
    & ((y * size + lift - (tip else F32.infinity())).abs() < tip_radius)
}
