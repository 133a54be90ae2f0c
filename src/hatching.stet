// Turns what's dark in a painting into strokes, so that a mat is made from it as from any drawing.
//
// It's hatched along rows and along columns, so closely that the strokes overlap. Each ends just
// where the dark does, so the columns give a level edge its place, and the rows an upright one.
// Anything that's dark crosses some row or column, however thin it is, unless it's a mere speck.
import parallel
import vectors { vec2 }
import ./drawing { Drawing, Stroke }
import ./outlines { Box }
import ./painting { Coat, Painting, place_of, places_across, transpose }
import ./picture { Picture }
import ./runs { Run, Runs }

// Lengths are shares of the picture's longer side.
const row_count = 4096
const pitch = 1.0 / F64(row_count)

// Every point is within 1/√2 of the pitch of where an edge through it crosses a row or a column.
const hatch_radius = 0.75 * pitch

const thinnest_radius = F64(picture.thinnest_radius)

// Rows are this far into their strips, which is at no round number, as a level edge often is.
const offset = 0.487_136_529

const rows_per_batch = 32

// `box` is around the dark paint, covered or not, so the strokes needn't reach its edges.
pub data Hatched { drawing: Drawing, box: Box }

pub fn Hatched.into_picture(take self) -> Picture { Picture.in_box(take @drawing, @box) }

// Returns none if no dark paint is left showing.
pub fn hatch(take coats: List<Coat>) -> Hatched? {
  painted = try Painting.of(coats)
  drop(coats)  // They can be as large as the painting, and hatching needs memory of its own.
  hatch_painting(painted)
}

fn hatch_painting(painted: Painting) -> Hatched? {
  var strokes = hatch_rows(painted)
  for stroke in hatch_rows(painted.transposed()) {
    strokes.push(Stroke { ..stroke, from: transpose(stroke.from), to: transpose(stroke.to) })
  }

  strokes.extend(spots_for_specks(painted))
  if strokes.is_empty() { return none }
  Hatched { drawing: Drawing { strokes, bends: [] }, box: painted.box }
}

// Whether hatching it would make any stroke. A few of the rows are nearly always enough to tell.
pub fn leaves_ink(painted: Painting) -> Bool {
  few = List.filled_by(rows_per_batch, i => height_of(i * row_count / rows_per_batch))
  painted.rows(few).any(row => not row.dark.is_empty()) or hatch_painting(painted) is not none
}

fn height_of(row: Int) -> F64 { (F64(row) + offset) * pitch - 0.5 }
fn x_of(place: Int) -> F64 { F64(place) / places_across }

fn hatch_rows(painted: Painting) -> List<Stroke> {
  widened = painted.with_light_pens_widened(thinnest_radius)
  batches = List.filled_by(row_count, row => height_of(row))
  rows = parallel
    .map(batches.chunks(rows_per_batch).list(), heights => {
      exact = painted.rows(heights)
      var inked = widened?.rows(heights) else return exact

      // A light pen that's widened mustn't wipe out the thin dark beside it.
      for i, row in exact {
        for run in row.dark {
          if x_of(run.length()) < 4.0 * thinnest_radius { inked[i].paint(run, is_dark: true) }
        }
      }

      inked
    })
    .join([])

  parallel.filled_by(row_count, row => strokes_along(rows, row)).join([])
}

fn strokes_along(rows: [Runs], row: Int) -> List<Stroke> {
  y = height_of(row)
  var strokes = List<Stroke>()
  for run in rows[row].dark {
    stroke = if is_sliver(rows, row, run) {
      spot(run, y)
    } else {
      Stroke { from: vec2(x_of(run.start), y), to: vec2(x_of(run.end), y), radius: hatch_radius }
    }

    // Strokes that overlap are joined, which bounds how many a row can have.
    if edit strokes.last() is some(last)
        and last.radius == stroke.radius
        and stroke.from.x - last.to.x < 2.0 * stroke.radius {
      last.to = stroke.to
    } else {
      strokes.push(stroke)
    }
  }

  strokes
}

// A spot of the thinnest pen, which takes the place of a run that's too short to be sure of.
fn spot(run: Run, y: F64) -> Stroke {
  middle = vec2(x_of(run.middle()), y)
  Stroke { from: middle, to: middle, radius: thinnest_radius }
}

fn fits_in_spot(run: Run) -> Bool { x_of(run.length()) < 2.0 * (thinnest_radius - hatch_radius) }

// This many rows are about the thinnest pen's radius.
const rows_to_corner = 5

// A short run isn't a sliver if it only clips the corner of something wide, which a spot would
// swell.
fn is_sliver(rows: [Runs], row: Int, run: Run) -> Bool {
  fits_in_spot(run) and not [row - rows_to_corner, row + rows_to_corner].any(other => {
    rows.get(other)?.around(run.middle()) is some(beside) and not fits_in_spot(beside)
  })
}

// An outline that could fit between the rows and the columns gets a row of its own.
fn spots_for_specks(painted: Painting) -> List<Stroke> {
  specks = painted.boxes_under(2.0 * pitch).sorted_by(box => box.low.mix(box.high, offset).y)
  parallel
    .map(specks.chunks(rows_per_batch).list(), boxes => {
      heights = boxes.map(box => box.low.mix(box.high, offset).y)
      var spots = List<Stroke>()
      for i, row in painted.rows(heights) {
        (left, right) = (place_of(boxes[i].low.x), place_of(boxes[i].high.x))
        for run in row.dark {
          if fits_in_spot(run) and left <= run.middle() <= right {
            spots.push(spot(run, heights[i]))
          }
        }
      }

      spots
    })
    .join([])
}
