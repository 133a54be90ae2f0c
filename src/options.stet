// The command line, and the design of the mat that it asks for. The comments on Options are --help.
import cli
import ./drawing { Sample }
import ./failure { Failure }
import ./mat { Design }
import ./optics { Eye, Mirror }
import ./paper { Dpi, Paper }
import ./title { Title }

// Warps a line drawing into a placemat, whose picture comes together in a shiny cylinder or cone.
// Lengths are in millimetres.
pub data Options {
  drawing: cli.File?,          // typed, or SVG. With none, it draws a sample
  out: cli.File,               // where to save the mat, as a PNG
  sample: Sample?,             // which sample to draw, if not the cat
  mirror: Shape = :cylinder,   // the mirror's shape
  diameter: Length?,           // across the mirror's base (66 by default, or 60 if it's pointed)
  top_diameter: Span?,         // across a cone's top, for a tapered cup (0 by default)
  height: Length?,             // of the mirror (100 by default, or 65 if it's pointed)
  eye_distance: Span?,         // back from the mirror's axis (300 by default, or 0 if it's pointed)
  eye_height: Length = 350.0,  // above the table
  paper: Paper = paper.a4,     // a4, a3, letter, tabloid, or WIDTHxHEIGHT
  dpi: Dpi = 600,              // pixels to the inch
  size: Length?,               // of the picture's longer side (the largest that fits, by default)
  title: cli.AnyText?,         // a name to print in the far left corner, of up to 30 characters
}
  where drawing is none or sample is none, "give a drawing or --sample, but not both",
    top_diameter is none or mirror == :cone, "--top-diameter needs --mirror cone"

pub Options is cli.Cli {
  drawing as "DRAWING"
  out as "-o --out FILE"
  sample as "--sample"
  mirror as "--mirror"
  diameter as "--diameter MM"
  top_diameter as "--top-diameter MM"
  height as "--height MM"
  eye_distance as "--eye-distance MM"
  eye_height as "--eye-height MM"
  paper as "--paper SIZE"
  size as "--size MM"
  title as "--title TEXT"
}

// The ranges are far wider than a table needs. They catch a length that's given in metres, and keep
// the tracer's single-precision arithmetic accurate.
type Length = F64 where 5.0 <= it <= 5000.0, "has to be from 5 to 5000 mm"
type Span = F64 where 0.0 <= it <= 5000.0, "has to be from 0 to 5000 mm"

type Shape = cylinder | cone

// A pointed cone is looked at from above, and a cup from a seat.
table Usual | diameter: F64 | height: F64 | eye_distance: F64 {
  cup       | 66.0          | 100.0       | 300.0
  pointed   | 60.0          | 65.0        | 0.0
}

pub fn Options.design(self) -> Design {
  cone_top = @top_diameter else 0.0
  usual: Usual = if @mirror == :cone and cone_top == 0.0 { :pointed } else { :cup }
  diameter = @diameter else usual.diameter
  top_diameter = match @mirror {
    :cylinder => diameter
    :cone => cone_top
  }

  Design {
    mirror: Mirror {
      base_radius: diameter / 2.0,
      top_radius: top_diameter / 2.0,
      height: @height else usual.height,
    },
    eye: Eye { distance: @eye_distance else usual.eye_distance, height: @eye_height },
    paper: @paper,
    dpi: @dpi,
    size: @size,
    title: @read_title(),
  }
}

fn Options.read_title(self) -> Title? {
  typed = try @title
  title.parse(typed.text()) catch mistake { fail Failure.bad_input("--title: {mistake}") }
}
