// The plain way to ink a picture, which traces every line of every patch onto one whole sheet.
// Tests compare the fast way with it. It shares the tracer and the shape of a stroke, and no more.
import vectors { Vec2, vec2 }
import /src/marks { Mark }
import /src/optics { Landings, lanes }
import /src/paper { Dot, Grid }
import /src/patches { Tally, View }
import /src/picture { cell_side }
import ./plain_picture { Picture, select_marks }
import /src/sheet { Sheet }

data Patch { cell: Int, corner: Vec2<F32>, size: Vec2<F32> }

pub fn ink(edit sheet: Sheet, picture: Picture, view: View) -> Tally {
  var tally = Tally {}, near = List<Mark>(), rows = [Landings.none_landed(); lanes]
  var pending = List.filled_by(picture.cells.size, cell => {
    Patch { cell, corner: picture.cells[cell].corner, size: vec2(cell_side, cell_side) }
  })

  while pending.pop() is some(patch) {
    select_marks(picture.cells[patch.cell].marks, patch.corner, patch.size, edit near)
    if near.is_empty() { continue }
    xs = patch.xs()
    for row in 0..lanes { rows[row] = view.trace(xs, [patch.y(row); lanes]) }
    tally.lines += lanes * lanes

    across = count_pieces(longest_step(rows, view.grid, 1, 0), patch.size.x)
    down = count_pieces(longest_step(rows, view.grid, 0, 1), patch.size.y)
    if across * down > 1 {
      patch.cut(across, down, edit pending)
    } else {
      patch.mark(rows, near, edit sheet, edit tally)
    }
  }

  tally
}

fn Patch.xs(self) -> [F32; lanes] {
  var xs = [F32(0); lanes]
  for lane in 0..lanes { xs[lane] = @corner.x + @size.x * (F32(lane) / 15.0) }
  xs
}

fn Patch.y(self, row: Int) -> F32 { @corner.y + @size.y * (F32(row) / 15.0) }

// A step counts if both lines land, and either is on the paper.
fn longest_step(rows: [Landings; lanes], grid: Grid, across: Int, down: Int) -> F32 {
  var longest = F32(0)
  for row in down..lanes {
    for lane in across..lanes {
      from = rows[row - down].get(lane - across) else continue
      to = rows[row].get(lane) else continue
      squared = (to.x - from.x) * (to.x - from.x) + (to.y - from.y) * (to.y - from.y)
      if squared > longest
          and (grid.holds(grid.locate(from.x, from.y)) or grid.holds(grid.locate(to.x, to.y))) {
        longest = squared
      }
    }
  }

  longest.sqrt() * grid.dots_per_mm()
}

fn count_pieces(step: F32, side: F32) -> Int {
  if step <= 0.7 { return 1 }
  min((step * 1.02 / 0.7).ceil(), side / 1.5e-5).to_int_clamped(1, 8)
}

fn Patch.cut(self, across: Int, down: Int, edit pieces: List<Patch>) {
  size = vec2(@size.x / F32(across), @size.y / F32(down))
  for row in 0..down {
    for column in 0..across {
      pieces.push(Patch {
        cell: @cell,
        corner: @corner + size.times(vec2(F32(column), F32(row))),
        size,
      })
    }
  }
}

fn Patch.mark(self, rows: [Landings; lanes], marks: [Mark], edit sheet: Sheet, edit tally: Tally) {
  xs = @xs()
  var inked = 0, lost = 0
  for row in 0..lanes {
    for lane in 0..lanes {
      if not marks.any(mark => mark.covers(xs[lane], @y(row))) { continue }
      inked += 1
      place = rows[row].get(lane).map(landing => sheet.grid.locate(landing.x, landing.y))
      if place is some(pixel) and sheet.grid.holds(pixel) {
        sheet.ink(Dot {
          column: u16(pixel.x.to_int() else panic("it's on the paper")),
          row: u16(pixel.y.to_int() else panic("it's on the paper")),
        })
      } else {
        lost += 1
      }
    }
  }

  area = F64(@size.x) * F64(@size.y) / 256.0
  tally.ink_area += F64(inked) * area
  tally.lost_area += F64(lost) * area
}
