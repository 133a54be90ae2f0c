// Keeps dots until the band that they're in is inked.
import ./paper { Dot }
import ./sheet { Sheet }

const recent_side = 64

// It's in a margin, so no line marks it.
const no_dot = Dot { column: 0, row: 0 }

// Many lines land on the same pixel. `recent` has the last dot from each place in a repeating tile.
pub type Gatherer { pub readonly kept: List<Dot> = [], recent: List<Dot> = [] }
  claim every dot in @recent { dot == no_dot or @kept.has(dot) }

pub fn Gatherer.new() -> Gatherer { Gatherer {} }

pub fn Gatherer.add(edit self, dots: [Dot]) {
  proved require every dot in dots { dot.row > 0 }

  // Only repeats are dropped.
  claim every dot: Dot { @kept.has(dot) == ((old @kept).has(dot) or dots.has(dot)) }

  @recent.grow_to(recent_side * recent_side, no_dot)
  for dot in dots {
    edit last = @recent[dot.row % recent_side * recent_side + dot.column % recent_side]
    if last != dot { @kept.push(dot) }
    last = dot
  }
}

pub fn Gatherer.finish(take self) -> Dots {
  claim every dot: Dot { result.by_row.has(dot) == (old @kept).has(dot) }

  var by_row = take @kept
  by_row.sort_by_int(dot => Int(dot.row))
  Dots { by_row }
}

pub type Dots { pub readonly by_row: List<Dot> }
  claim every j in 0..@by_row.size {
    every i in 0..j { @by_row[i].row <= @by_row[j].row }
  }

pub fn Dots.ink(self, edit sheet: Sheet) {
  // A band gets every dot in its rows, and no other.
  claim sheet.is_like(old sheet)
  claim every dot: Dot {
    sheet.has_ink(dot) == ((old sheet).has_ink(dot) or sheet.holds(dot) and @by_row.has(dot))
  }

  first = @by_row.partition_point(dot => dot.row < sheet.start)
  for i in first..@by_row.size {
    if @by_row[i].row >= sheet.end { break }
    sheet.ink(@by_row[i])
  }
}
