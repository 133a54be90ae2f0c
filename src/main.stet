// The command: reads the options and the drawing, makes the mat, and saves it.
import cli
import io
import system
import ./drawing { Sample }
import ./mat { Design, Mat }
import ./optics { Eye, Mirror }
import ./paper { Dpi, Paper }
import ./picture { Picture }
import ./png
import ./svg/document as svg
import ./title { Title }

// Warps a line drawing into a placemat, whose picture comes together in a shiny cylinder or cone.
// Lengths are in millimetres.
data Options {
  drawing: cli.File?,          // typed, or SVG. With none, it draws a sample
  out: cli.File,               // where to save the mat, as a PNG
  sample: Sample?,             // which sample to draw, if not the cat
  mirror: Shape = :cylinder,   // the mirror's shape
  diameter: Length?,           // across the mirror's base (66 by default, or 60 if it's pointed)
  top_diameter: Span?,         // across a cone's top, for a tapered cup (0 by default)
  height: Length?,             // of the mirror (100 by default, or 65 if it's pointed)
  eye_distance: Span?,         // back from the mirror's axis (300 by default, or 0 if it's pointed)
  eye_height: Length = 350.0,  // above the table
  paper: Paper = paper.a4,     // a4, a3, letter, tabloid, or WIDTHxHEIGHT
  dpi: Dpi = 600,              // pixels to the inch
  size: Length?,               // of the picture's longer side (the largest that fits, by default)
  title: cli.AnyText?,         // a name to print in the far left corner, of up to 30 characters
}
  where drawing is none or sample is none, "give a drawing or --sample, but not both",
    top_diameter is none or mirror == :cone, "--top-diameter needs --mirror cone"

Options is cli.Cli {
  drawing as "DRAWING"
  out as "-o --out FILE"
  sample as "--sample"
  mirror as "--mirror"
  diameter as "--diameter MM"
  top_diameter as "--top-diameter MM"
  height as "--height MM"
  eye_distance as "--eye-distance MM"
  eye_height as "--eye-height MM"
  paper as "--paper SIZE"
  size as "--size MM"
  title as "--title TEXT"
}

// The ranges are far wider than a table needs. They catch a length that's given in metres, and keep
// the tracer's single-precision arithmetic accurate.
type Length = F64 where 5.0 <= it <= 5000.0, "has to be from 5 to 5000 mm"
type Span = F64 where 0.0 <= it <= 5000.0, "has to be from 0 to 5000 mm"

type Shape = cylinder | cone

// A pointed cone is looked at from above, and a cup from a seat.
table Usual | diameter: F64 | height: F64 | eye_distance: F64 {
  cup       | 66.0          | 100.0       | 300.0
  pointed   | 60.0          | 65.0        | 0.0
}

fn Options.design(self) -> Design {
  cone_top = @top_diameter else 0.0
  usual: Usual = if @mirror == :cone and cone_top == 0.0 { :pointed } else { :cup }
  diameter = @diameter else usual.diameter
  top_diameter = match @mirror {
    :cylinder => diameter
    :cone => cone_top
  }

  Design {
    mirror: Mirror {
      base_radius: diameter / 2.0,
      top_radius: top_diameter / 2.0,
      height: @height else usual.height,
    },
    eye: Eye { distance: @eye_distance else usual.eye_distance, height: @eye_height },
    paper: @paper,
    dpi: @dpi,
    size: @size,
    title: @read_title(),
  }
}

fn Options.read_title(self) -> Title? {
  typed = try @title
  title.parse(typed.text()) catch mistake { fail Failure.bad_input("--title: {mistake}") }
}

// Each case holds the message for the user.
type Failure = bad_input(Text) | not_saved(Text)

data Source {
  picture: Picture,
  has_light_colours: Bool = false,
  has_two_dark_colours: Bool = false,
}

// It uses no port, so it can't open anything that an SVG names.
fn parse(text: Str) -> Source uses nothing {
  claim every svg.parse returned artwork {
    if succeeds {
      result.has_light_colours == artwork.has_light_colours()
        and result.has_two_dark_colours == artwork.has_two_dark_colours()
    }
  }

  if not svg.is_svg(text) { return Source { picture: Picture(drawing.parse(text)) } }
  artwork = svg.parse(text)
  Source {
    picture: artwork.hatch().into_picture(),
    has_light_colours: artwork.has_light_colours(),
    has_two_dark_colours: artwork.has_two_dark_colours(),
  }
}

fn read_drawing(options: Options) -> Source {
  // A drawing is only accepted once it's known not to be the file that the mat will replace.
  claim if succeeds and options.drawing is some(file) {
    io.is_same_file(file.path(), options.out.path()) returned false
  }

  file = options.drawing
    else return Source { picture: Picture((options.sample else Sample.cat).drawing()) }
  text = io.read_text(file.path()) catch e { fail Failure.bad_input("{e}") }
  is_output = io.is_same_file(file.path(), options.out.path()) catch e {
    fail Failure.not_saved("{e}")
  }

  if is_output {
    fail Failure.bad_input("the mat would overwrite the drawing")
  }

  parse(text) catch mistake { fail Failure.bad_input("{file.text()}: {mistake}") }
}

// A mat is added to one of these, and replaces nothing, even if the shell has sent it to a file.
const streams = "/dev/stdout /dev/stderr /dev/fd/1 /dev/fd/2 /proc/self/fd/1 /proc/self/fd/2"

fn is_stream(out: cli.File) -> Bool { streams.words().has(out.text()) }

// Whether it's new, empty or not an ordinary file, or begins as a PNG does.
fn may_replace(path: Path) -> Bool {
  claim never uses files except [files.read]
  claim if succeeds { io.stat(path) returned _ }
  claim every io.stat returned found {
    every contents: List<u8> {
      if succeeds and io.holds(path.display(), contents) {
        result
          == if found is some(stat) and stat.kind == :file and stat.size != 0 {
            contents.starts_with([137, 80, 78, 71, 13, 10, 26, 10])
          } else {
            true
          }
      }
    }
  }

  stat = io.stat(path) else return true
  if stat.kind != :file or stat.size == 0 { return true }
  io.open(path).read_exact(0, png.signature.size) is some(start) and start == png.signature
}

fn save(image: png.Image, out: cli.File) {
  {
    if not (is_stream(out) or may_replace(out.path())) {
      fail Failure.bad_input("{out.text()}: it isn't a PNG, so it wasn't replaced")
    }

    io.save_or_print(out.path(), add => image.write(add))
  } catch io.Error(e) {
    fail Failure.not_saved("{e}")
  }
}

fn run(options: Options) {
  // No file is touched unless the drawing and the measurements have made a mat.
  claim before io.save_or_print(_, _) { read_drawing returned _ and mat.make returned _ }
  claim never uses files except [files.read, io.save_or_print]

  // Nor is one that has something other than a PNG in it.
  claim before io.save_or_print(_, _) {
    is_stream(options.out) or may_replace(options.out.path()) returned true
  }

  // It saves to the file that was asked for and no other, and only succeeds if that worked.
  claim io.save_or_print.calls.size <= 1
  claim if io.save_or_print called { io.save_or_print(options.out.path(), _) called }
  claim if succeeds { io.save_or_print returned _ }

  // A mat that's saved with part of the drawing left off gets a warning, and no other does.
  claim every mat.make returned made {
    if succeeds { (warn called) == made.tally.is_clipped }
  }

  // Any other gets the warning on clutter just when some was found in it.
  claim every mat.make returned made {
    if succeeds { (warn_of_clutter called) == (made.clutter is not none) }
  }

  claim not (warn called and warn_of_clutter called)

  // Likewise, it gets each note just when its drawing was found to have such colours.
  claim every read_drawing returned source {
    if succeeds { (note_light_colours called) == source.has_light_colours }
  }

  claim every read_drawing returned source {
    if succeeds { (note_dark_colours called) == source.has_two_dark_colours }
  }

  design = options.design()
  Source { picture, has_light_colours, has_two_dark_colours } = read_drawing(options)
  made = mat.make(picture, design) catch refusal { fail Failure.bad_input(refusal.message) }
  save(made.image, options.out)

  // These go to standard error, because the mat may be going down a pipe.
  io.print_error(summary(design, made))
  if has_light_colours { note_light_colours() }
  if has_two_dark_colours { note_dark_colours() }
  if made.tally.lost_share() is some(share) { warn(share) }
  if made.clutter is not none { warn_of_clutter() }
}

fn note_light_colours() {
  claim io.print_error called

  io.print_error("Note: light colours were left as paper.")
}

fn note_dark_colours() {
  claim io.print_error called

  io.print_error("Note: dark colours all became black, so any edge between them is lost.")
}

fn warn(lost_share: F64) {
  claim io.print_error called

  percent = max((lost_share * 100.0).ceil(), 1.0)
  io.print_error("Warning: up to {percent}% of the drawing misses the mirror or the paper.")
}

fn warn_of_clutter() {
  claim io.print_error called

  io.print_error("Warning: the captions, the ruler or the table will show inside the picture.")
}

fn summary(design: Design, made: Mat) -> Text {
  """
    Print at 100%, on {design.paper.width} x {design.paper.height} mm paper ({design.dpi} dpi).
    The picture will look {made.width.round()} x {made.height.round()} mm. Traced {made.tally.lines.with_commas()} sight lines.
    """
}

fn main() -> u8 {
  options = cli.read<Options>("mirror-mat") catch e { return cli.report(e) }
  run(options) catch failure {
    (code, message) = match failure {
      :bad_input(message) => (u8(2), message)
      :not_saved(message) => (u8(3), message)
    }

    return io.report(code, "mirror-mat: {system.unquoted_line(message)}")
  }

  0
}
