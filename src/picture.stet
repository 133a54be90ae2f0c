// A drawing scaled to a square from -0.5 to 0.5, and sorted into cells so that it's quick to ask
// where it has ink.
import masks
import parallel
import vectors { Vec2, vec2 }
import ./drawing { Drawing, Stroke }
import ./floats { each_lane, greater, greatest, least, lesser, zeros }
import ./marks { Bundle, Mark }
import ./optics { lanes }
import ./outlines { Box }

const cells_across = 64
pub const cell_side: F32 = 1.0 / F32(cells_across)

// A thinner pen is widened to this, so that its stroke can't slip between two sight lines.
pub const thinnest_radius: F32 = 1.0 / 800.0

// `corner` is the lower left one. The picture's entries from `start` to `end` cover the cell's ink.
pub data Cell { corner: Vec2<F32>, start: Size, end: Size }

// Some of a bundle's marks, with a bit for each.
data Entry { bundle: u32, chosen: u16, cell: u16 }

// It has only the cells with ink in or near them, row by row from the bottom. The longer of `width`
// and `height` is about 1.
pub type Picture {
  pub readonly cells: List<Cell>,
  pub readonly width: F64,
  pub readonly height: F64,
  bundles: List<Bundle>,
  entries: List<Entry>,
}

const bundles_per_batch = 128

// It's as large as the drawing's ink, and any pen that's too thin is widened.
pub fn Picture.new(take drawing: Drawing) -> Picture {
  (low, high) = bounds(drawing)
  framed(drawing, Box { low, high }, least_radius: F64(thinnest_radius))
}

// It's as large as `box`, and no pen is widened. That suits strokes that overlap to make solid ink,
// whose edges would swell.
pub fn Picture.in_box(take drawing: Drawing, box: Box) -> Picture {
  framed(drawing, box, least_radius: 0.0)
}

fn framed(take drawing: Drawing, box: Box, least_radius: F64) -> Picture {
  extent = box.high - box.low
  scale = (1.0 - 2.0 * F64(thinnest_radius)) / max(extent.x, extent.y)
  frame = Frame { middle: box.middle(), scale, least_radius }
  count = drawing.bends.size + drawing.strokes.size.ceil_div(lanes)
  bundles = parallel.filled_by(count, index => make_bundle(drawing, index, frame))
  found = parallel.filled_by(count.ceil_div(bundles_per_batch), batch => {
    start = batch * bundles_per_batch
    find_cells(bundles, start, min(start + bundles_per_batch, count))
  })

  (cells, entries) = sort_by_cell(found)
  Picture { cells, width: extent.x * scale, height: extent.y * scale, bundles, entries }
}

// A picture of the same size that's all ink, out to as far as a widened hairline can reach. It's
// made of frames that get thicker inward, since the inside of a thick stroke is filled and not
// traced.
pub fn Picture.solid(self) -> Picture {
  half = vec2(@width, @height).scale(0.5)
  var strokes = List<Stroke>(), radius = F64(thinnest_radius), depth = 0.0
  while depth <= min(half.x, half.y) {
    Vec2 { x, y } = half - vec2(depth, depth)
    corners = [vec2(x, y), vec2(-x, y), vec2(-x, -y), vec2(x, -y)]
    for i, from in corners {
      strokes.push(Stroke { from, to: corners[(i + 1) % 4], radius })
    }

    (depth, radius) = (depth + radius, 2.0 * radius)
  }

  Picture.in_box(Drawing { strokes, bends: [] }, Box { low: half.scale(-1.0), high: half })
}

simd fn bounds(drawing: Drawing) -> (Vec2<F64>, Vec2<F64>) {
  var left = [F64.infinity(); lanes], right = [-F64.infinity(); lanes]
  var bottom = [F64.infinity(); lanes], top = [-F64.infinity(); lanes]
  for bend in drawing.bends {
    for lane in 0..lanes {
      point = bend.point(lane)
      widen(edit left[lane], edit right[lane], point.x, bend.radius)
      widen(edit bottom[lane], edit top[lane], point.y, bend.radius)
    }
  }

  var low = vec2(left.min() else 0.0, bottom.min() else 0.0)
  var high = vec2(right.max() else 0.0, top.max() else 0.0)
  for bend in drawing.bends {
    widen(edit low.x, edit high.x, bend.end.x, bend.radius)
    widen(edit low.y, edit high.y, bend.end.y, bend.radius)
  }

  for stroke in drawing.strokes {
    for end in [stroke.from, stroke.to] {
      widen(edit low.x, edit high.x, end.x, stroke.radius)
      widen(edit low.y, edit high.y, end.y, stroke.radius)
    }
  }

  (low, high)
}

inline fn widen(edit low: F64, edit high: F64, place: F64, radius: F64) {
  low = if place - radius < low { place - radius } else { low }
  high = if place + radius > high { place + radius } else { high }
}

// How the drawing's units become the picture's.
data Frame { middle: Vec2<F64>, scale: F64, least_radius: F64 }

inline fn Frame.place(self, stroke: Stroke) -> Stroke {
  Stroke {
    from: (stroke.from - @middle).scale(@scale),
    to: (stroke.to - @middle).scale(@scale),
    radius: max(stroke.radius * @scale, @least_radius),
  }
}

// Each bend is a bundle, and the straight strokes follow. The last of those is repeated to fill
// one.
simd fn make_bundle(drawing: Drawing, index: Int, frame: Frame) -> Bundle {
  if drawing.bends.get(index) is some(bend) {
    return Bundle.of(lane => frame.place(bend.stroke(lane)))
  }

  strokes = drawing.strokes[(index - drawing.bends.size) * lanes..]
  Bundle.of(lane => frame.place(strokes[min(lane, strokes.size - 1)]))
}

// A mark is near a cell if it comes within the circle through the cell's corners.
const cell_reach = vec2(cell_side, cell_side).length() * 0.5 + 1e-6

// Returns an entry for each cell that each of these bundles is near.
simd fn find_cells(bundles: [Bundle], start: Int, end: Int) -> List<Entry> {
  var entries = List<Entry>()
  entries.reserve(8 * (end - start))
  for index in start..end {
    bundle = bundles[index]
    var lefts = zeros, rights = zeros, bottoms = zeros, tops = zeros
    for lane in 0..lanes {
      Mark { from, along, radius, .. } = bundle.mark(lane)
      reach = radius + cell_reach + 1e-5
      lefts[lane] = from.x + lesser(along.x, 0.0) - reach
      rights[lane] = from.x + greater(along.x, 0.0) + reach
      bottoms[lane] = from.y + lesser(along.y, 0.0) - reach
      tops[lane] = from.y + greater(along.y, 0.0) + reach
    }

    for row in cells_below(least(bottoms))..cells_below(greatest(tops)) {
      y = middle_of(row)
      var row_lefts = zeros, row_rights = zeros
      for lane in 0..lanes {
        is_in_row = (bottoms[lane] <= y) & (y <= tops[lane])
        row_lefts[lane] = if is_in_row { lefts[lane] } else { 1.0 }
        row_rights[lane] = if is_in_row { rights[lane] } else { -1.0 }
      }

      for column in cells_below(least(row_lefts))..cells_below(greatest(row_rights)) {
        x = middle_of(column)
        half = vec2(cell_side, cell_side).scale(0.5)
        near = masks.bitmask_x16(lane => {
          mark = bundle.mark(lane)
          mark.distance_squared(x, y).sqrt() <= mark.radius + cell_reach
        })

        chosen = near & masks.bitmask_x16(lane => bundle.mark(lane).may_touch(x, y, half))
        if near != 0 {
          entries.push(Entry { bundle: u32(index), chosen, cell: u16(row * cells_across + column) })
        }
      }
    }
  }

  entries
}

inline fn middle_of(column: Int) -> F32 { (F32(column) + 0.5) * cell_side - 0.5 }

// How many columns have their middles to the left of an x, or rows below a y.
inline fn cells_below(place: F32) -> Int {
  ((place + 0.5) * F32(cells_across) + 0.5).to_int_clamped(0, cells_across)
}

// Returns the cells that have entries, and those of the entries that have any marks chosen.
fn sort_by_cell(found: [List<Entry>]) -> (List<Cell>, List<Entry>) {
  var counts = [0; cells_across * cells_across], is_near = [false; cells_across * cells_across]
  for batch in found {
    for entry in batch {
      is_near[entry.cell] = true
      counts[entry.cell] += Int(entry.chosen != 0)
    }
  }

  // Each count becomes the place for the cell's next entry.
  var cells = List<Cell>(), total = 0
  cells.reserve(is_near.count(near => near))
  for cell, near in is_near {
    if not near { continue }
    corner = vec2(F32(cell % cells_across), F32(cell / cells_across)).map(n => n * cell_side - 0.5)
    cells.push(Cell { corner, start: total, end: total + counts[cell] })
    (counts[cell], total) = (total, total + counts[cell])
  }

  var entries = List.filled(total, Entry { bundle: 0, chosen: 0, cell: 0 })
  for batch in found {
    for entry in batch {
      if entry.chosen == 0 { continue }
      entries[counts[entry.cell]] = entry
      counts[entry.cell] += 1
    }
  }

  (cells, entries)
}

// Returns false only if a rectangle within a cell has no ink.
pub simd fn Picture.may_have_ink(self, cell: Int, corner: Vec2<F32>, size: Vec2<F32>) -> Bool {
  half = size.scale(0.5)
  Vec2 { x, y } = corner + half
  for entry in @entries[@cells[cell].start..@cells[cell].end] {
    bundle = @bundles[entry.bundle]
    if masks.bitmask_x16(lane => bundle.mark(lane).may_touch(x, y, half)) != 0 { return true }
  }

  false
}

// Replaces `near` with enough marks to cover all of the ink in a rectangle within a cell.
pub simd fn Picture.marks_near(
  self,
  cell: Int,
  corner: Vec2<F32>,
  size: Vec2<F32>,
  edit near: List<Mark>,
) {
  half = size.scale(0.5)
  Vec2 { x, y } = corner + half
  near.clear()
  for entry in @entries[@cells[cell].start..@cells[cell].end] {
    bundle = @bundles[entry.bundle]
    touching = masks.bitmask_x16(lane => bundle.mark(lane).may_touch(x, y, half))

    // One mark is enough if it reaches well beyond the rectangle, as a fill needs it to.
    filling = masks.bitmask_x16(lane => bundle.mark(lane).fills(x, y, size))
    if filling != 0 {
      near.clear()
      near.push(bundle.mark(masks.first_set_bit(filling)))
      return
    }

    each_lane(touching, lane => near.push(bundle.mark(lane)))
  }
}
