// The pixels that sixteen sight lines mark.
import masks
import ./optics { Landings, lanes }
import ./paper { Dot, Grid }

// A lane's column and row mean nothing unless it has a bit in `marked`.
pub data Pixels {
  columns: [Place; lanes] = [0; lanes],
  rows: [Place; lanes] = [0; lanes],
  marked: u16 = 0,
}

// It's as wide as an F32, so that a row of them is one vector.
type Place = u32 where it <= 65_535

pub inline fn Pixels.is_marked(self, lane: Int) -> Bool {
  require 0 <= lane < lanes
  claim result == has_bit(@marked, lane)

  (u32(@marked) & (u32(1) << lane)) != 0
}

pub spec fn Pixels.marks(self, lane: Int, dot: Dot) -> Bool {
  0 <= lane < lanes
    and has_bit(@marked, lane)
    and @columns[lane] == dot.column
    and @rows[lane] == dot.row
}

// `in_ink` has a bit for each line that goes through ink.
pub inline fn Pixels.of(landings: Landings, in_ink: u16, grid: Grid) -> Pixels {
  // A line marks the pixel that it lands on. One that misses, or lands off the paper, marks none.
  claim every lane in 0..lanes {
    dot = grid.dot_under(landings.get(lane))
    has_bit(result.marked, lane) == (has_bit(in_ink, lane) and dot is not none)
      and if dot is some(found) {
        result.columns[lane] == found.column and result.rows[lane] == found.row
      }
  }

  var pixels = Pixels {}
  for lane in 0..lanes {
    place = grid.locate(landings.x[lane], landings.y[lane])
    pixels.columns[lane] = u32(place.x.to_int_clamped(0, 65_535))
    pixels.rows[lane] = u32(place.y.to_int_clamped(0, 65_535))
  }

  pixels.marked = in_ink & masks.bitmask_x16(lane => {
    (landings.landed[lane] != 0)
      & grid.holds_pixel(i32(pixels.columns[lane]), i32(pixels.rows[lane]))
  })

  pixels
}

pub inline fn Pixels.add_to(self, edit dots: List<Dot>) {
  claim every dot: Dot {
    dots.has(dot) == ((old dots).has(dot) or any lane in 0..lanes { @marks(lane, dot) })
  }

  var left = u64(@marked)
  spec var from = 0
  while left != 0 {
    invariant every k in 0..64 {
      has_bit(left, k) == (from <= k < lanes and has_bit(@marked, k))
    }

    invariant every dot: Dot {
      dots.has(dot) == ((old dots).has(dot) or any k in 0..from { @marks(k, dot) })
    }

    lane = masks.first_set_bit(left)
    spec from = lane + 1
    dots.push(Dot { column: u16(@columns[lane]), row: u16(@rows[lane]) })
    left = masks.clear_first_set_bit(left)
  }
}
