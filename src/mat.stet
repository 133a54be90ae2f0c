// Makes a whole mat from a picture and the measurements.
import parallel
import vectors { Vec2 }
import ./clutter
import ./fit
import ./guides { Guides }
import ./inking
import ./optics { Eye, Mirror }
import ./paper { Dpi, Grid, Paper, margin_mm }
import ./patches { Tally, View }
import ./picture { Picture }
import ./plan { Plan }
import ./png
import ./sheet { Sheet }
import ./title { Title }
import ./writing { Writing }

// `size` is the picture's longer side in mm, or none for the largest that fits.
pub data Design {
  mirror: Mirror,
  eye: Eye,
  paper: Paper,
  dpi: Dpi,
  size: F64?,
  title: Title? = none,
}

// `width` and `height` are the picture's, in mm, as if it were as far off as the mirror's middle.
pub data Mat { image: png.Image, width: F64, height: F64, tally: Tally, clutter: Clutter }

// A mat is only searched if none of its drawing is left off. What's found is a point of the picture
// that shows a margin's ink, the table or the room.
pub type Clutter = not_searched | clean | found(Vec2<F32>)

pub table Refusal    | message: Str {
  eye_in_mirror      | "the eye is inside the mirror"
  mirror_too_wide    | "the mirror's base doesn't fit inside the paper's margins"
  no_fit             | "the mirror doesn't show enough of the paper from there. Try larger paper, another place for the eye, or a steeper cone"
  nothing_lands      | "none of the drawing lands on the paper. Try another --size, or leave it out"
  title_under_mirror | "--title: the mirror would stand on it. Try a shorter title, or larger paper"
  title_in_picture   | "--title: it would show in the picture. Try a shorter title, larger paper, or a smaller --size"
}

// Chooses where the picture goes.
pub fn Design.view(self, picture: Picture) -> View {
  Design { eye, paper, dpi, size, .. } = self
  mirror = @mirror.useful_part(eye)
  if mirror.encloses(eye) { fail Refusal.eye_in_mirror }
  if 2.0 * (mirror.base_radius + margin_mm) >= min(paper.width, paper.height) {
    fail Refusal.mirror_too_wide
  }

  grid = Grid(paper, dpi)
  (scene, placement) = fit.place(size, picture, mirror, eye, grid) else fail Refusal.no_fit
  View { scene, placement, grid }
}

pub fn make(picture: Picture, design: Design) -> Mat {
  // Only the drawing's own ink earns a warning, and not the solid picture that tests a title.
  claim if succeeds { ink_mat returned _ }
  claim every ink_mat returned inked {
    if succeeds { result.tally.is_clipped == inked.tally.is_clipped }
  }

  // A mat with a title is only made once the title has been found to have room.
  claim if succeeds and design.title is not none {
    Writing.comes_within returned false and shows_in_picture returned false
  }

  // A mat is searched for clutter just when it has its whole drawing, and keeps what's found.
  claim if succeeds { (result.clutter is :not_searched) == result.tally.is_clipped }
  claim if succeeds and not result.tally.is_clipped { clutter.find returned _ }
  claim every clutter.find returned point {
    if succeeds { (result.clutter is :found(_)) == (point is not none) }
  }

  view = design.view(picture)
  title_ink = design.title.map(name => Writing(name.strokes(design.paper), view.grid))
  Inked { image, tally } = ink_mat(picture, view, design, title_ink)
  if title_ink is some(written) {
    if written.comes_within(design.mirror.base_radius) { fail Refusal.title_under_mirror }
    if shows_in_picture(written, picture, view) { fail Refusal.title_in_picture }
  }

  side = F64(view.placement.size)
  Mat {
    image,
    width: picture.width * side,
    height: picture.height * side,
    tally,
    clutter: if tally.is_clipped {
      :not_searched
    } else {
      search_for_clutter(picture, view, design)
    },
  }
}

data Inked { image: png.Image, tally: Tally }

fn ink_mat(picture: Picture, view: View, design: Design, title_ink: Writing?) -> Inked {
  claim every Plan.new returned plan {
    if succeeds and plan.tally.is_clipped { result.tally.is_clipped }
  }

  grid = view.grid
  plan = Plan(picture, view)
  if plan.jobs.is_empty() and plan.dots.is_empty() { fail Refusal.nothing_lands }
  printed = Guides(design.mirror, design.eye, design.paper, grid)

  // There's never a whole sheet. Each core inks a band, and compresses it while it's in its cache.
  // The slowest bands go first, so that no core is left working alone at the end.
  bands = plan.bands(grid.rows, rows_per_band).sorted_by(band => -band.work)
  var made = parallel.map(bands, band => {
    var sheet = Sheet.band(grid, band.start, band.end)
    inked = inking.ink(edit sheet, plan, picture, view)
    printed.draw(edit sheet)
    if title_ink is some(written) { written.draw(edit sheet) }
    (png.compress(sheet), inked)
  })

  made.sort_by(((stripe, _)) => stripe.start)
  var tally = plan.tally, stripes = List<png.Stripe>()
  for (stripe, inked) in take made {
    stripes.push(stripe)
    tally.add(inked)
  }

  if tally.lost_area >= tally.ink_area { fail Refusal.nothing_lands }
  Inked { image: png.Image.join(grid, stripes), tally }
}

const rows_per_band = 192

// Whether some writing is reflected anywhere in the picture's box, be it blank there or inked.
// That's so if it's on a pixel that a solid picture would ink.
fn shows_in_picture(writing: Writing, picture: Picture, view: View) -> Bool {
  var written = writing.band(view.grid) else return false
  var reflected = copy written
  solid = picture.solid()
  writing.draw(edit written)
  _ = inking.ink(edit reflected, Plan(solid, view), solid, view)
  written.overlaps(reflected)
}

fn search_for_clutter(picture: Picture, view: View, design: Design) -> Clutter {
  margins = Writing(guides.in_margins(design.mirror, design.eye, design.paper), view.grid)
  match clutter.find(picture, view, design.mirror, margins) {
    some(point) => :found(point)
    none => :clean
  }
}
