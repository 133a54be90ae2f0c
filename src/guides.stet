// Draws what isn't the picture: the mirror's circle, the captions and a ruler. They're all under
// the mirror or in the margins, where the picture never is. Lengths are in millimetres.
import vectors { Vec2, vec2 }
import ./drawing { Stroke }
import ./lettering
import ./optics { Eye, Mirror }
import ./paper { Dot, Paper }
import ./picture { Mark }
import ./sheet { Sheet }

const line_width = 0.4
const letter_height = 2.4
const ruler_length = 50.0

// From the paper's edge to the middle of a caption. Most printers can't reach the outer 6 mm.
const caption_inset = 8.5

pub fn draw(edit sheet: Sheet, mirror: Mirror, eye: Eye, paper: Paper) {
  draw_circle(edit sheet, mirror.base_radius)
  for stroke in label(mirror) + far_margin(mirror, eye, paper) + near_margin(paper) {
    draw_stroke(edit sheet, stroke)
  }
}

// The line is inside the radius, so a mirror that's placed well covers it and doesn't reflect it.
fn draw_circle(edit sheet: Sheet, radius: F64) {
  (outer, inner) = (F32(radius * radius), F32((radius - line_width).powi(2)))
  fill(
    edit sheet,
    vec2(-radius, -radius),
    vec2(radius, radius),
    (x, y) => inner <= x * x + y * y <= outer,
  )
}

fn label(mirror: Mirror) -> List<Stroke> {
  text = if mirror.top_radius == 0.0 { "Cone here" } else { "Cup here" }
  lettering.write(text, vec2(0.0, 0.0), mirror.base_radius / 7.0)
}

fn far_margin(mirror: Mirror, eye: Eye, paper: Paper) -> List<Stroke> {
  text = caption(mirror, eye, paper)
  room = paper.width - 2.0 * caption_inset
  height = min(letter_height, room / lettering.width(text, 1.0))
  lettering.write(text, vec2(0.0, paper.height / 2.0 - caption_inset), height)
}

fn caption(mirror: Mirror, eye: Eye, paper: Paper) -> Text {
  base = tenths(mirror.base_radius * 2.0)
  across = if mirror.top_radius == mirror.base_radius or mirror.top_radius == 0.0 {
    base
  } else {
    "{base} to {tenths(mirror.top_radius * 2.0)}"
  }

  [
    "Print at 100%: {tenths(paper.width)} x {tenths(paper.height)} mm.",
    "Mirror: {across} mm across, {tenths(mirror.height)} high.",
    "Eye: {tenths(eye.distance)} mm back, {tenths(eye.height)} up.",
  ].join("   ")
}

// No length is negative, but one may have been typed as -0.
fn tenths(mm: F64) -> Text { "{mm.abs().round_to(1)}" }

// The middle of this margin is left bare, since a cup would reflect it just above the picture.
fn near_margin(paper: Paper) -> List<Stroke> {
  y = caption_inset - paper.height / 2.0
  edge = paper.width / 2.0 - caption_inset
  sit = "Sit at this edge"
  length = "{ruler_length} mm"
  sit_x = lettering.width(sit, letter_height) / 2.0 - edge
  length_x = edge - ruler_length - 2.0 - lettering.width(length, letter_height) / 2.0
  lettering.write(sit, vec2(sit_x, y), letter_height)
    + lettering.write(length, vec2(length_x, y), letter_height)
    + ruler(vec2(edge - ruler_length, y - letter_height / 2.0))
}

// A printer that has rescaled the page gives itself away here.
fn ruler(start: Vec2<F64>) -> List<Stroke> {
  radius = line_width / 3.0
  var strokes: List<Stroke> = [Stroke { from: start, to: start + vec2(ruler_length, 0.0), radius }]
  for tick in 0..=5 {
    foot = start + vec2(F64(tick) * ruler_length / 5.0, 0.0)
    strokes.push(Stroke { from: foot, to: foot + vec2(0.0, letter_height), radius })
  }

  strokes
}

fn draw_stroke(edit sheet: Sheet, stroke: Stroke) {
  // A stroke that's thinner than a pixel would break up.
  radius = max(stroke.radius, 0.55 / F64(sheet.grid.dots_per_mm()))
  mark = Mark.of(Stroke { ..stroke, radius })
  low = vec2(min(stroke.from.x, stroke.to.x) - radius, min(stroke.from.y, stroke.to.y) - radius)
  high = vec2(max(stroke.from.x, stroke.to.x) + radius, max(stroke.from.y, stroke.to.y) + radius)
  fill(edit sheet, low, high, (x, y) => mark.covers(x, y))
}

// Inks each pixel of a rectangle on the table whose middle `covers` accepts.
fn fill(edit sheet: Sheet, low: Vec2<F64>, high: Vec2<F64>, covers: fn(F32, F32) -> Bool) {
  grid = sheet.grid
  first = pixel_at(grid.locate(F32(low.x), F32(high.y)))
  last = pixel_at(grid.locate(F32(high.x), F32(low.y)))
  for row in first.row..=last.row {
    for column in first.column..=last.column {
      dot = Dot { column: u16(column), row: u16(row) }
      middle = grid.middle_of(dot)
      if covers(middle.x, middle.y) { sheet.ink(dot) }
    }
  }
}

fn pixel_at(place: Vec2<F32>) -> Dot {
  Dot {
    column: u16(place.x.floor().to_int(0, 65_535) else panic("the guides are on the paper")),
    row: u16(place.y.floor().to_int(0, 65_535) else panic("the guides are on the paper")),
  }
}
