// The command: reads the options and the drawing, makes the mat, and saves it.
import cli
import io
import system
import ./failure { Failure }
import ./input
import ./mat
import ./messages
import ./options { Options }
import ./output

fn run(options: Options) {
  // No file is touched unless the drawing and the measurements have made a mat.
  claim before io.save_or_print(_, _) { input.read_drawing returned _ and mat.make returned _ }
  claim never uses files except [files.read, io.save_or_print]

  // Nor is one that has something other than a PNG in it.
  claim before io.save_or_print(_, _) {
    output.is_stream(options.out) or output.may_replace(options.out.path()) returned true
  }

  // It saves to the file that was asked for and no other, and only succeeds if that worked.
  claim io.save_or_print.calls.size <= 1
  claim if io.save_or_print called { io.save_or_print(options.out.path(), _) called }
  claim if succeeds { io.save_or_print returned _ }

  // A mat that's saved with part of the drawing left off gets a warning, and no other does.
  claim every mat.make returned made {
    if succeeds { (messages.warn_of_lost_ink called) == made.tally.is_clipped }
  }

  // Any other gets the warning on clutter just when some was found in it.
  claim every mat.make returned made {
    if succeeds {
      (messages.warn_of_clutter called) == (made.clutter is :found(_))
    }
  }

  claim not (messages.warn_of_lost_ink called and messages.warn_of_clutter called)

  // Likewise, it gets each note just when its drawing was found to have such colours.
  claim every input.read_drawing returned source {
    if succeeds {
      (messages.note_light_colours called) == source.has_light_colours
    }
  }

  claim every input.read_drawing returned source {
    if succeeds {
      (messages.note_dark_colours called) == source.has_two_dark_colours
    }
  }

  design = options.design()
  source = input.read_drawing(options)
  made = mat.make(source.picture, design) catch refusal { fail Failure.bad_input(refusal.message) }
  output.save(made.image, options.out)

  messages.summarize(design, made)
  if source.has_light_colours { messages.note_light_colours() }
  if source.has_two_dark_colours { messages.note_dark_colours() }
  if made.tally.lost_share() is some(share) { messages.warn_of_lost_ink(share) }
  if made.clutter is :found(_) { messages.warn_of_clutter() }
}

fn main() -> u8 {
  options = cli.read<Options>("mirror-mat") catch e { return cli.report(e) }
  run(options) catch failure {
    (code, message) = match failure {
      :bad_input(message) => (u8(2), message)
      :not_saved(message) => (u8(3), message)
    }

    return io.report(code, "mirror-mat: {system.unquoted_line(message)}")
  }

  0
}
