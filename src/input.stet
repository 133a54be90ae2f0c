// Reads the drawing that the options name, be it typed, an SVG or a sample.
import io
import ./drawing { Sample }
import ./failure { Failure }
import ./options { Options }
import ./picture { Picture }
import ./svg/document as svg

pub data Source {
  picture: Picture,
  has_light_colours: Bool = false,
  has_two_dark_colours: Bool = false,
}

// It uses no port, so it can't open anything that an SVG names.
fn parse(text: Str) -> Source uses nothing {
  claim every svg.parse returned artwork {
    if succeeds {
      result.has_light_colours == artwork.has_light_colours()
        and result.has_two_dark_colours == artwork.has_two_dark_colours()
    }
  }

  if not svg.is_svg(text) { return Source { picture: Picture(drawing.parse(text)) } }
  artwork = svg.parse(text)
  Source {
    picture: artwork.hatch().into_picture(),
    has_light_colours: artwork.has_light_colours(),
    has_two_dark_colours: artwork.has_two_dark_colours(),
  }
}

pub fn read_drawing(options: Options) -> Source {
  // A drawing is only accepted once it's known not to be the file that the mat will replace.
  claim if succeeds and options.drawing is some(file) {
    io.is_same_file(file.path(), options.out.path()) returned false
  }

  file = options.drawing
    else return Source { picture: Picture((options.sample else Sample.cat).drawing()) }
  text = io.read_text(file.path()) catch e { fail Failure.bad_input("{e}") }
  is_output = io.is_same_file(file.path(), options.out.path()) catch e {
    fail Failure.not_saved("{e}")
  }

  if is_output {
    fail Failure.bad_input("the mat would overwrite the drawing")
  }

  parse(text) catch mistake { fail Failure.bad_input("{file.text()}: {mistake}") }
}
