// What's said once a mat has been saved. It all goes to standard error, because the mat may be
// going down a pipe.
import io
import ./mat { Design, Mat }

pub fn summarize(design: Design, made: Mat) {
  io.print_error("""
    Print at 100%, on {design.paper.width} x {design.paper.height} mm paper ({design.dpi} dpi).
    The picture will look {made.width.round()} x {made.height.round()} mm. Traced {made.tally.lines.with_commas()} sight lines.
    """)
}

// Each note and warning is a function of its own so that the claims of `run`, in main.stet, can
// name it and say just when it's given. Its own claim says that calling it does print something.

pub fn note_light_colours() {
  claim io.print_error called

  io.print_error("Note: light colours were left as paper.")
}

pub fn note_dark_colours() {
  claim io.print_error called

  io.print_error("Note: dark colours all became black, so any edge between them is lost.")
}

pub fn warn_of_lost_ink(lost_share: F64) {
  claim io.print_error called

  percent = max((lost_share * 100.0).ceil(), 1.0)
  io.print_error("Warning: up to {percent}% of the drawing misses the mirror or the paper.")
}

pub fn warn_of_clutter() {
  claim io.print_error called

  io.print_error("Warning: the captions, the ruler or the table will show inside the picture.")
}
