// These tests run the real main on a simulated machine.
import random
import server/scenarios { CommandResult, read_file, read_file_bytes, run_command, write_file }
import /test/logos
import ./drawing { Sample }
import ./png_reader

pub const png_start: [u8; 8] = [137, 80, 78, 71, 13, 10, 26, 10]
pub const old_mat = concat([png_start, "old"])

pub fn with_tool(scene: fn()) {
  files = [
    ("tick.txt", "pen 0.1\nline 0 2  1 0  4 6\n".bytes),
    ("bad.txt", "pen 2\nline 0 0\n".bytes),
    ("old.png", old_mat[..]),
  ]
  scenarios.run(main, autostart: false, files: files, scene)
}

// Returns the message of a run that has to be refused, and has to leave the old mat alone.
pub fn refusal(arguments: Str) -> Text {
  result = run_command("-o old.png --dpi 150 {arguments}")
  expect result.exit_code == 2 and result.stdout == "" and read_file_bytes("old.png") == old_mat
  result.stderr
}

test "a drawing becomes a PNG of the size that's stated" with scenarios {
  with_tool(() => {
    result = run_command("tick.txt -o old.png --paper 254x203.2 --dpi 150 --size 20")
    expect result.exit_code == 0 and result.stdout == ""
    expect result.stderr.starts_with(
      "Print at 100%, on 254 x 203.2 mm paper (150 dpi).\nThe picture will look 13 x 20 mm."
    )
    expect not result.stderr.contains("Warning")
    image = png_reader.read(read_file_bytes("old.png") else [])
    expect (image.columns, image.rows.size, image.dots_per_metre) == (1500, 1200, 5906)
  })
}

test "each sample fits each usual mirror whole" with scenarios {
  sample = each(Sample.all)
  mirror = each("cylinder", "cone", "cone --top-diameter 80")
  with_tool(() => {
    result = run_command("--sample {sample.name} --mirror {mirror} --dpi 150 -o mat.png")
    expect result.exit_code == 0 and not result.stderr.contains("Warning")
  })
}

test "a curve is no larger than its points say" with scenarios {
  (source, size) = each(
    ("shape 0 2  2 0  98 0  100 2  100 48  98 50  2 50  0 48", "50 x"),
    ("curve 0 0  48 60  52 60  100 0\nline 0 63  100 63", "50 x 32 mm"),
    ("curve 0 0  5 0  100 0\nline 0 0  0 100", "50 x 50 mm"),
    ("curve 0 0  95 0  100 0\nline 0 0  0 100", "50 x 50 mm"),
    ("curve 0 0  0 0  50 0  50 0  100 0\nline 0 0  0 100", "50 x 50 mm"),
    ("shape 0 0  100 0  0 0\nline 0 0  0 100", "50 x 50 mm"),
    ("curve 5 5  5 5  5 5", "50 x 50 mm"),
  )
  with_tool(() => {
    write_file("d.txt", source)
    result = run_command("d.txt --size 50 --paper a3 --dpi 150 -o mat.png")
    expect result.exit_code == 0 and result.stderr.contains("will look {size}")
  })
}

test "a shape that's written with two points is refused" with scenarios {
  with_tool(() => {
    write_file("d.txt", "shape 0 0  100 0")
    expect refusal("d.txt --size 50 --paper a3").contains("three")
  })
}

test "a picture that's too large gets a mat and a warning" with scenarios {
  with_tool(() => {
    result = run_command("tick.txt -o mat.png --dpi 150 --size 120")
    expect result.exit_code == 0 and read_file_bytes("mat.png") is not none
    expect result.stderr.contains("% of the drawing misses the mirror or the paper.")
  })
}

test "the warning says how much of the drawing is lost" with scenarios {
  set_time_limit(120s)
  with_tool(() => {
    write_file("spot.txt", "dot 0 0 1\n")
    result = run_command("spot.txt --mirror cone --size 120 -o mat.png")
    expect result.exit_code == 0 and result.stdout == ""
    expect result.stderr.ends_with(
      "Warning: up to 80% of the drawing misses the mirror or the paper.\n"
    )
  })
}

test "ink that's lost in a cone's small flat top gets a warning, and at a point it doesn't"
    with scenarios {
  (top, is_lost) = each((0.02, true), (0.0, false))
  with_tool(() => {
    write_file("cross.txt", "pen 0.2\nline -9 0 9 0\nline 0 -9 0 9")
    result = run_command(
      "cross.txt -o mat.png --dpi 150 --mirror cone --top-diameter {top} --eye-distance 0 --height 65 --diameter 60 --size 40"
    )
    expect result.exit_code == 0
    expect result.stderr.ends_with(
      if is_lost {
        "Warning: up to 1% of the drawing misses the mirror or the paper.\n"
      } else {
        " sight lines.\n"
      }
    )
  })
}

test "a drawing that can't be used is refused" with scenarios {
  with_tool(() => {
    expect refusal("gone.txt") == "mirror-mat: \"gone.txt\": no such file or folder\n"
    expect refusal("bad.txt")
      == "mirror-mat: bad.txt: line 2: line takes two or more points, each an x and a y\n"
    write_file("face.txt", "# A face\npen 3\ncircle 50 50\n")
    expect refusal("face.txt")
      == "mirror-mat: face.txt: line 3: circle takes an x, a y and a radius\n"
    expect run_command(each("./tick.txt -o tick.txt", "tick.txt -o ./tick.txt"))
      == CommandResult { exit_code: 2, stderr: "mirror-mat: the mat would overwrite the drawing\n" }
    expect read_file("tick.txt") == "pen 0.1\nline 0 2  1 0  4 6\n"
    expect refusal("tick.txt --sample cat").contains("not both")
  })
}

const sign_svg = """
  <?xml version="1.0" encoding="UTF-8"?>
  <!-- A sign -->
  <svg xmlns="http://www.w3.org/2000/svg" xmlns:sodipodi="http://sodipodi.sourceforge.net/DTD/sodipodi-0.dtd" width="210mm" height="297mm" viewBox="0 0 210 297">
  <title>Tea &amp; cake</title>
  <sodipodi:namedview pagecolor="#ffffff"/>
  <defs><linearGradient id="unused"/></defs>
  <rect width="210" height="297" fill="white"/>
  <rect x="20" y="30" width="100" height="40" rx="8"/>
  <circle cx="70" cy="50" r="12" style="fill:#fff;fill-opacity:1"/>
  </svg>
  """

const corner_svg = """
  <svg xmlns="http://www.w3.org/2000/svg">
  <g transform="translate(60 10) rotate(90)" stroke="navy" fill="none">
  <g transform="scale(2)" stroke-width="5"><path d="M0 0h45v15"/></g>
  </g>
  </svg>
  """

const arch_svg = """
  <svg xmlns="http://www.w3.org/2000/svg">
  <path d="M0 0a50 50 0 01100 0z"/>
  <polygon points="0,0 100,0 100,10 0,10"/>
  </svg>
  """

const smile_svg = """
  <svg xmlns="http://www.w3.org/2000/svg">
  <defs><style>.a, .b \{ fill: none; stroke: #231f20; stroke-width: 10px }</style></defs>
  <path class="b" stroke-width="40" d="M0,0C0,40 90,40 90,0"/>
  <g style="display:none"><text>Draft</text><rect width="500" height="500"/></g>
  </svg>
  """

const frame_svg = """
  <svg xmlns="http://www.w3.org/2000/svg">
  <circle r="80" fill="#ffd700"/>
  <path fill-rule="evenodd" d="M-50-30H50V30H-50ZM-20-10H20V10H-20Z"/>
  </svg>
  """

const covered_svg = """
  <svg xmlns="http://www.w3.org/2000/svg">
  <circle cx="50" cy="50" r="20"/>
  <rect width="100" height="100" fill="#fff"/>
  </svg>
  """

const lettered_svg = """
  <svg xmlns="http://www.w3.org/2000/svg">
  <circle cx="50" cy="50" r="20"/>
  <text x="10" y="95">Open daily</text>
  </svg>
  """

const broken_svg = """
  <svg xmlns="http://www.w3.org/2000/svg">
  <path d="M0 0L100 0 100 40C50 60 20"/>
  </svg>
  """

test "an SVG becomes a mat of its dark paint's size, whatever it's called" with scenarios {
  set_time_limit(120s)
  (name, source, size, is_noted) = each(
    ("logo.svg", sign_svg, "50 x 20 mm", false),
    ("corner.txt", corner_svg, "20 x 50 mm", false),
    ("logo.svg", arch_svg, "50 x 30 mm", false),
    ("logo.svg", smile_svg, "50 x 20 mm", false),
    ("logo.svg", frame_svg, "50 x 30 mm", true),
  )
  with_tool(() => {
    write_file(name, source)
    result = run_command("{name} --size 50 --paper a3 --dpi 150 -o mat.png")
    expect result.exit_code == 0 and result.stdout == "" and result.stderr.contains(size)
    expect result.stderr.contains("\nNote: light colours were left as paper.\n") == is_noted
  })
}

const advice = "nothing is drawn: light colours are left as paper, so use a darker one"

test "an SVG that can't be used is refused" with scenarios {
  (source, message) = each(
    ("<svg><circle cx='50' cy='50' r='50' fill='#d4af37'/></svg>", advice),
    ("<svg><path d='M0 0h40v10H12v40H0z' fill='#fff'/></svg>", advice),
    (covered_svg, advice),
    ("<svg><circle r='1' fill='yellow'/><path d='M0 0L9 9'/></svg>", advice),
    ("<svg><circle cx='50' cy='50' r='50' fill='none'/></svg>", "nothing is drawn"),
    (lettered_svg, "line 3: text isn't supported: convert it to paths"),
    (broken_svg, "line 2: broken path data, at its end"),
  )
  with_tool(() => {
    write_file("logo.svg", source)
    expect refusal("logo.svg --size 50 --paper a3") == "mirror-mat: logo.svg: {message}\n"
  })
}

test "filled ink that's left off gets the warning, and covered ink doesn't" with scenarios {
  set_time_limit(120s)
  (cover, is_warned) = each(("none", true), ("white", false))
  with_tool(() => {
    write_file(
      "bar.svg",
      "<svg><path d='M0 0H99V4H0'/><path d='M0 0H45V4H0M55 0H99V4H55' fill='{cover}'/></svg>",
    )
    result = run_command("bar.svg --size 120 --dpi 150 -o mat.png")
    expect result.exit_code == 0 and result.stderr.contains("will look 120 x 5 mm")
    expect result.stderr.contains("Warning") == is_warned
  })
}

const sample_logo: Str = embed "../samples/logo.svg"

test "the sample logo fits a cup whole" with scenarios {
  set_time_limit(120s)
  mirror = each("cylinder", "cone --top-diameter 80")
  with_tool(() => {
    write_file("logo.svg", sample_logo)
    result = run_command("logo.svg --mirror {mirror} --dpi 150 -o mat.png")
    expect result.exit_code == 0 and result.stderr.ends_with(" sight lines.\n")
  })
}

pub const light_note = "Note: light colours were left as paper.\n"
const dark_note = "Note: dark colours all became black, so any edge between them is lost.\n"

// `remarks` is the part of `stderr` that follows the summary.
data Made { stderr: Text, remarks: Text, file: List<u8>? }

// Runs the command on an SVG that has to make a mat.
fn mat_of(body: Str, options: Str) -> Made {
  write_file("logo.svg", "<svg xmlns='http://www.w3.org/2000/svg'>\n{body}\n</svg>\n")
  result = run_command("logo.svg {options} --dpi 150 -o mat.png")
  expect result.exit_code == 0 and result.stdout == ""
  remarks = result.stderr.cut_text(" sight lines.\n").1 else panic("a mat has a summary")
  Made { stderr: result.stderr, remarks, file: read_file_bytes("mat.png") }
}

const red_f_on_disc = """
  <circle cx="50" cy="50" r="50" fill="#1b1b1b"/>
  <path d="M30 25h40v10H42v10h22v10H42v20H30z" fill="#e63946"/>
  """

const green_around_black = """
  <g stroke="green" stroke-width="8"><rect width="80" height="40"/></g>
  """

const spots_on_navy = """
  <style>.a \{ fill: navy }</style>
  <circle cx="50" cy="50" r="50" class="a"/>
  <circle cx="30" cy="50" r="10" fill="#fc0"/>
  <circle cx="70" cy="50" r="10" fill="maroon"/>
  """

const only_black_is_painted = """
  <circle cx="50" cy="50" r="50"/>
  <rect width="20" height="20" fill="rgb(0, 0, 0)" stroke="red" stroke-width="0"/>
  <path d="M90 10L50 50" fill="blue" stroke="currentColor"/>
  <circle cx="50" cy="50" r="9" fill="red" display="none"/>
  """

test "two dark colours get a note, after the one on light colours" with scenarios {
  set_time_limit(120s)
  (body, notes) = each(
    (red_f_on_disc, dark_note),
    (green_around_black, dark_note),
    (spots_on_navy, light_note + dark_note),
    (only_black_is_painted, ""),
    ("<circle r='9'/><circle r='4' fill='currentColor' color='red'/>", dark_note),
  )
  with_tool(() => { expect mat_of(body, "--size 50 --paper a3").remarks == notes })
}

test "the notes on colours come before a warning" with scenarios {
  set_time_limit(120s)
  with_tool(() => {
    body = "<path d='M0 0H99V4H0' stroke='red'/><circle r='1' fill='yellow'/>"
    expect mat_of(body, "--size 120").remarks.starts_with("{light_note}{dark_note}Warning: ")
  })
}

test "no colour is lost in silence, and the note on dark ones needs two" with scenarios {
  set_time_limit(120s)
  var rng = random.new(each(0..120))
  logo = logos.logo(edit rng)
  if not logo.shows_dark { return }
  has_light = logo.painted.any(colour => not colour.is_dark and colour != :white)
  dark_count = logo.painted.count(colour => colour.is_dark)
  with_tool(() => {
    remarks = mat_of(logo.body, "--size 5").remarks
    expect remarks.contains(dark_note) == (dark_count >= 2)
    expect remarks.contains(light_note) or not has_light
  })
}

test "a logo that leaves no ink gets advice just when it has light paint" with scenarios {
  set_time_limit(120s)
  var rng = random.new(each(0..300))
  logo = logos.logo(edit rng)
  if logo.shows_dark { return }
  message = if logo.painted.any(colour => not colour.is_dark) { advice } else { "nothing is drawn" }
  with_tool(() => {
    write_file("logo.svg", "<svg>{logo.body}</svg>")
    expect refusal("logo.svg") == "mirror-mat: logo.svg: {message}\n"
  })
}

const clutter_warning =
  "Warning: the captions, the ruler or the table will show inside the picture.\n"

const outlined_ring = "<svg><circle r='40' fill='none' stroke='#000' stroke-width='4'/></svg>"
const outlined_u = "<svg><path d='M0 0v100h60V0' fill='none' stroke='#000' stroke-width='4'/></svg>"
const typed_u = "pen 4\nline 0 100  0 0  60 0  60 100\n"

test "a ring and a U are warned of clutter on A4, and not on A3" with scenarios {
  set_time_limit(120s)
  (source, mirror) =
    each((outlined_ring, "--mirror cone --diameter 80"), (outlined_u, ""), (typed_u, ""))
  (paper, ending) = each(("a4", clutter_warning), ("a3", ""))
  with_tool(() => {
    write_file("drawing", source)
    result = run_command("drawing {mirror} --paper {paper} --dpi 150 -o mat.png")
    expect result.exit_code == 0 and read_file_bytes("mat.png") is not none
    expect result.stderr.ends_with(" sight lines.\n{ending}")
  })
}

test "the warning on clutter comes last, and never with the other warning" with scenarios {
  set_time_limit(120s)
  body = "<path d='M0 0v100h60V0' fill='yellow' stroke='#000' stroke-width='4'/>"
  with_tool(() => {
    expect mat_of(body, "").remarks == light_note + clutter_warning
    clipped = mat_of(body, "--size 120").remarks
    expect clipped.contains("% of the drawing misses") and not clipped.contains(clutter_warning)
  })
}

fn ring_with_font(address: Str, colour: Str) -> Text {
  """
    <style>@font-face\{src:url({address})}.a\{fill:{colour}}</style>
    <circle r="40"/><circle class="a" r="20"/>
    """
}

test "a /* in a font's address doesn't hide the rules after it" with scenarios {
  set_time_limit(120s)
  (colour, options) = each(("#fff", ""), ("#fc0", "--size 50 --paper a3"))
  with_tool(() => {
    ring = mat_of(ring_with_font("fonts/*.woff", colour), options)
    expect ring == mat_of(ring_with_font("fonts/a.woff", colour), options)
    expect ring.stderr.contains(light_note) == (colour == "#fc0")
  })
}

test "a path that only goes back over itself doesn't shrink the picture" with scenarios {
  set_time_limit(120s)
  (options, size) = each(("", "40 x 40 mm."), ("--size 50 --paper a3", "50 x 50 mm."))
  with_tool(() => {
    made = mat_of("<circle r='40'/><path d='M400 0h60v60v-60z'/>", options)
    expect made.stderr.contains("The picture will look {size}")
    expect made == mat_of("<circle r='40'/>", options)
  })
}

test "a spur on an outline that paints counts toward the picture's size" with scenarios {
  set_time_limit(120s)
  with_tool(() => {
    made = mat_of("<path d='M0 0h50v20h50h-50H0z'/>", "--size 50 --paper a3")
    expect made.stderr.contains("The picture will look 50 x 10 mm.")
  })
}

test "a shape with no paint and text with no words are skipped" with scenarios {
  set_time_limit(120s)
  rect = "<rect width='100%' height='100%' fill='none'/>"
  before = each(
    rect,
    "<text x='1' y='1'><tspan x='1' y='1'></tspan></text>",
    "{rect}\n<text x='1' y='1'><tspan x='1' y='1'> </tspan></text>",
  )
  (disc, options) = ("<circle cx='50' cy='50' r='40'/>", "--size 50 --paper a3")
  with_tool(() => {
    made = mat_of("{before}\n{disc}", options)
    expect made.stderr.contains("The picture will look 50 x 50 mm.")
      and made == mat_of(disc, options)
  })
}
