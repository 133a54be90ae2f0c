// Draws what isn't the picture: the mirror's circle, the captions and a ruler. They're all under
// the mirror or in the margins, where the picture has no ink. Lengths are in millimetres.
import vectors { Vec2, vec2 }
import ./area { Area }
import ./drawing { Stroke }
import ./lettering
import ./optics { Eye, Mirror }
import ./paper { Grid, Paper }
import ./sheet { Sheet }
import ./writing { Writing }

const line_width = 0.4
const letter_height = 2.4
const ruler_length = 50.0

// From the paper's edge to the middle of a caption. Most printers can't reach the outer 6 mm.
const caption_inset = 8.5

// The circle's line lies between the two radii, which are squared. `arcs` are boxes that cover it.
pub type Guides { inner: F32, outer: F32, arcs: List<Area>, writing: Writing }

pub fn Guides.new(mirror: Mirror, eye: Eye, paper: Paper, grid: Grid) -> Guides {
  // The line is inside the radius, so a well-placed mirror covers it and doesn't reflect it.
  (outer, inner) = (mirror.base_radius, mirror.base_radius - line_width)
  Guides {
    inner: F32(inner.powi(2)),
    outer: F32(outer * outer),
    arcs: cover_ring(inner, outer, grid),
    writing: Writing(all_strokes(mirror, eye, paper), grid),
  }
}

pub simd fn Guides.draw(self, edit sheet: Sheet) {
  for area in @arcs {
    area.ink_where(edit sheet, (x, y) => (@inner <= x * x + y * y) & (x * x + y * y <= @outer))
  }

  @writing.draw(edit sheet)
}

const slices_per_half_ring = 64

// Cuts a ring into slices from top to bottom, and returns a box around each end of each slice.
fn cover_ring(inner: F64, outer: F64, grid: Grid) -> List<Area> {
  pixel = 1.0 / F64(grid.dots_per_mm())
  var areas = List<Area>()
  for slice in 0..slices_per_half_ring {
    near = outer * F64(slice) / F64(slices_per_half_ring)
    far = outer * F64(slice + 1) / F64(slices_per_half_ring)
    from = max(inner * inner - (far + pixel).powi(2), 0.0).sqrt()
    to = (outer * outer - max(near - pixel, 0.0).powi(2)).sqrt()
    for (left, right) in [(-to, -from), (from, to)] {
      areas.push(Area.under(vec2(left, near), vec2(right, far), grid))
      areas.push(Area.under(vec2(left, -far), vec2(right, -near), grid))
    }
  }

  areas
}

fn all_strokes(mirror: Mirror, eye: Eye, paper: Paper) -> List<Stroke> {
  label(mirror) + in_margins(mirror, eye, paper)
}

// The captions and the ruler.
pub fn in_margins(mirror: Mirror, eye: Eye, paper: Paper) -> List<Stroke> {
  far_margin(mirror, eye, paper) + near_margin(paper)
}

fn label(mirror: Mirror) -> List<Stroke> {
  text = if mirror.top_radius == 0.0 { "Cone here" } else { "Cup here" }
  lettering.write(text, vec2(0.0, 0.0), mirror.base_radius / 7.0)
}

fn far_margin(mirror: Mirror, eye: Eye, paper: Paper) -> List<Stroke> {
  text = caption(mirror, eye, paper)
  room = paper.width - 2.0 * caption_inset
  height = min(letter_height, room / lettering.width(text, 1.0))
  lettering.write(text, vec2(0.0, paper.height / 2.0 - caption_inset), height)
}

fn caption(mirror: Mirror, eye: Eye, paper: Paper) -> Text {
  base = tenths(mirror.base_radius * 2.0)
  across = if mirror.top_radius == mirror.base_radius or mirror.top_radius == 0.0 {
    base
  } else {
    "{base} to {tenths(mirror.top_radius * 2.0)}"
  }

  [
    "Print at 100%: {tenths(paper.width)} x {tenths(paper.height)} mm.",
    "Mirror: {across} mm across, {tenths(mirror.height)} high.",
    "Eye: {tenths(eye.distance)} mm back, {tenths(eye.height)} up.",
  ].join("   ")
}

// No length is negative, but one may have been typed as -0.
fn tenths(mm: F64) -> Text { "{mm.abs().round_to(1)}" }

// The middle of this margin is left bare, since a cup would reflect it just above the picture.
fn near_margin(paper: Paper) -> List<Stroke> {
  y = caption_inset - paper.height / 2.0
  edge = paper.width / 2.0 - caption_inset
  sit = "Sit at this edge"
  length = "{ruler_length} mm"
  sit_x = lettering.width(sit, letter_height) / 2.0 - edge
  length_x = edge - ruler_length - 2.0 - lettering.width(length, letter_height) / 2.0
  lettering.write(sit, vec2(sit_x, y), letter_height)
    + lettering.write(length, vec2(length_x, y), letter_height)
    + ruler(vec2(edge - ruler_length, y - letter_height / 2.0))
}

// A printer that has rescaled the page gives itself away here.
fn ruler(start: Vec2<F64>) -> List<Stroke> {
  radius = line_width / 3.0
  var strokes: List<Stroke> = [Stroke { from: start, to: start + vec2(ruler_length, 0.0), radius }]
  for tick in 0..=5 {
    foot = start + vec2(F64(tick) * ruler_length / 5.0, 0.0)
    strokes.push(Stroke { from: foot, to: foot + vec2(0.0, letter_height), radius })
  }

  strokes
}
