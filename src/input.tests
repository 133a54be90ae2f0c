// These tests run the command on typed drawings, and then on SVGs.
import random
import server/scenarios { CommandResult, read_file, run_command, write_file }
import /test/logos
import ./main { light_note, mat_of, refusal, with_tool }

test "a curve is no larger than its points say" with scenarios {
  (source, size) = each(
    ("shape 0 2  2 0  98 0  100 2  100 48  98 50  2 50  0 48", "50 x"),
    ("curve 0 0  48 60  52 60  100 0\nline 0 63  100 63", "50 x 32 mm"),
    ("curve 0 0  5 0  100 0\nline 0 0  0 100", "50 x 50 mm"),
    ("curve 0 0  95 0  100 0\nline 0 0  0 100", "50 x 50 mm"),
    ("curve 0 0  0 0  50 0  50 0  100 0\nline 0 0  0 100", "50 x 50 mm"),
    ("shape 0 0  100 0  0 0\nline 0 0  0 100", "50 x 50 mm"),
    ("curve 5 5  5 5  5 5", "50 x 50 mm"),
  )
  with_tool(() => {
    write_file("d.txt", source)
    result = run_command("d.txt --size 50 --paper a3 --dpi 150 -o mat.png")
    expect result.exit_code == 0 and result.stderr.contains("will look {size}")
  })
}

test "a shape that's written with two points is refused" with scenarios {
  with_tool(() => {
    write_file("d.txt", "shape 0 0  100 0")
    expect refusal("d.txt --size 50 --paper a3").contains("three")
  })
}

test "a drawing that can't be used is refused" with scenarios {
  with_tool(() => {
    expect refusal("gone.txt") == "mirror-mat: \"gone.txt\": no such file or folder\n"
    expect refusal("bad.txt")
      == "mirror-mat: bad.txt: line 2: line takes two or more points, each an x and a y\n"
    write_file("face.txt", "# A face\npen 3\ncircle 50 50\n")
    expect refusal("face.txt")
      == "mirror-mat: face.txt: line 3: circle takes an x, a y and a radius\n"
    expect run_command(each("./tick.txt -o tick.txt", "tick.txt -o ./tick.txt"))
      == CommandResult { exit_code: 2, stderr: "mirror-mat: the mat would overwrite the drawing\n" }
    expect read_file("tick.txt") == "pen 0.1\nline 0 2  1 0  4 6\n"
    expect refusal("tick.txt --sample cat").contains("not both")
  })
}

const sign_svg = """
  <?xml version="1.0" encoding="UTF-8"?>
  <!-- A sign -->
  <svg xmlns="http://www.w3.org/2000/svg" xmlns:sodipodi="http://sodipodi.sourceforge.net/DTD/sodipodi-0.dtd" width="210mm" height="297mm" viewBox="0 0 210 297">
  <title>Tea &amp; cake</title>
  <sodipodi:namedview pagecolor="#ffffff"/>
  <defs><linearGradient id="unused"/></defs>
  <rect width="210" height="297" fill="white"/>
  <rect x="20" y="30" width="100" height="40" rx="8"/>
  <circle cx="70" cy="50" r="12" style="fill:#fff;fill-opacity:1"/>
  </svg>
  """

const corner_svg = """
  <svg xmlns="http://www.w3.org/2000/svg">
  <g transform="translate(60 10) rotate(90)" stroke="navy" fill="none">
  <g transform="scale(2)" stroke-width="5"><path d="M0 0h45v15"/></g>
  </g>
  </svg>
  """

const arch_svg = """
  <svg xmlns="http://www.w3.org/2000/svg">
  <path d="M0 0a50 50 0 01100 0z"/>
  <polygon points="0,0 100,0 100,10 0,10"/>
  </svg>
  """

const smile_svg = """
  <svg xmlns="http://www.w3.org/2000/svg">
  <defs><style>.a, .b \{ fill: none; stroke: #231f20; stroke-width: 10px }</style></defs>
  <path class="b" stroke-width="40" d="M0,0C0,40 90,40 90,0"/>
  <g style="display:none"><text>Draft</text><rect width="500" height="500"/></g>
  </svg>
  """

const frame_svg = """
  <svg xmlns="http://www.w3.org/2000/svg">
  <circle r="80" fill="#ffd700"/>
  <path fill-rule="evenodd" d="M-50-30H50V30H-50ZM-20-10H20V10H-20Z"/>
  </svg>
  """

test "an SVG becomes a mat of its dark paint's size, whatever it's called" with scenarios {
  set_time_limit(120s)
  (name, source, size, is_noted) = each(
    ("logo.svg", sign_svg, "50 x 20 mm", false),
    ("corner.txt", corner_svg, "20 x 50 mm", false),
    ("logo.svg", arch_svg, "50 x 30 mm", false),
    ("logo.svg", smile_svg, "50 x 20 mm", false),
    ("logo.svg", frame_svg, "50 x 30 mm", true),
  )
  with_tool(() => {
    write_file(name, source)
    result = run_command("{name} --size 50 --paper a3 --dpi 150 -o mat.png")
    expect result.exit_code == 0 and result.stdout == "" and result.stderr.contains(size)
    expect result.stderr.contains("\nNote: light colours were left as paper.\n") == is_noted
  })
}

const covered_svg = """
  <svg xmlns="http://www.w3.org/2000/svg">
  <circle cx="50" cy="50" r="20"/>
  <rect width="100" height="100" fill="#fff"/>
  </svg>
  """

const lettered_svg = """
  <svg xmlns="http://www.w3.org/2000/svg">
  <circle cx="50" cy="50" r="20"/>
  <text x="10" y="95">Open daily</text>
  </svg>
  """

const broken_svg = """
  <svg xmlns="http://www.w3.org/2000/svg">
  <path d="M0 0L100 0 100 40C50 60 20"/>
  </svg>
  """

const advice = "nothing is drawn: light colours are left as paper, so use a darker one"

test "an SVG that can't be used is refused" with scenarios {
  (source, message) = each(
    ("<svg><circle cx='50' cy='50' r='50' fill='#d4af37'/></svg>", advice),
    ("<svg><path d='M0 0h40v10H12v40H0z' fill='#fff'/></svg>", advice),
    (covered_svg, advice),
    ("<svg><circle r='1' fill='yellow'/><path d='M0 0L9 9'/></svg>", advice),
    ("<svg><circle cx='50' cy='50' r='50' fill='none'/></svg>", "nothing is drawn"),
    (lettered_svg, "line 3: text isn't supported: convert it to paths"),
    (broken_svg, "line 2: broken path data, at its end"),
  )
  with_tool(() => {
    write_file("logo.svg", source)
    expect refusal("logo.svg --size 50 --paper a3") == "mirror-mat: logo.svg: {message}\n"
  })
}

test "a logo that leaves no ink gets advice just when it has light paint" with scenarios {
  set_time_limit(120s)
  var rng = random.new(each(0..300))
  logo = logos.logo(edit rng)
  if logo.shows_dark { return }
  message = if logo.painted.any(colour => not colour.is_dark) { advice } else { "nothing is drawn" }
  with_tool(() => {
    write_file("logo.svg", "<svg>{logo.body}</svg>")
    expect refusal("logo.svg") == "mirror-mat: logo.svg: {message}\n"
  })
}

fn ring_with_font(address: Str, colour: Str) -> Text {
  """
    <style>@font-face\{src:url({address})}.a\{fill:{colour}}</style>
    <circle r="40"/><circle class="a" r="20"/>
    """
}

test "a /* in a font's address doesn't hide the rules after it" with scenarios {
  set_time_limit(120s)
  (colour, options) = each(("#fff", ""), ("#fc0", "--size 50 --paper a3"))
  with_tool(() => {
    ring = mat_of(ring_with_font("fonts/*.woff", colour), options)
    expect ring == mat_of(ring_with_font("fonts/a.woff", colour), options)
    expect ring.stderr.contains(light_note) == (colour == "#fc0")
  })
}

test "a shape with no paint and text with no words are skipped" with scenarios {
  set_time_limit(120s)
  rect = "<rect width='100%' height='100%' fill='none'/>"
  before = each(
    rect,
    "<text x='1' y='1'><tspan x='1' y='1'></tspan></text>",
    "{rect}\n<text x='1' y='1'><tspan x='1' y='1'> </tspan></text>",
  )
  (disc, options) = ("<circle cx='50' cy='50' r='40'/>", "--size 50 --paper a3")
  with_tool(() => {
    made = mat_of("{before}\n{disc}", options)
    expect made.stderr.contains("The picture will look 50 x 50 mm.")
      and made == mat_of(disc, options)
  })
}

test "a path that only goes back over itself doesn't shrink the picture" with scenarios {
  set_time_limit(120s)
  (options, size) = each(("", "40 x 40 mm."), ("--size 50 --paper a3", "50 x 50 mm."))
  with_tool(() => {
    made = mat_of("<circle r='40'/><path d='M400 0h60v60v-60z'/>", options)
    expect made.stderr.contains("The picture will look {size}")
    expect made == mat_of("<circle r='40'/>", options)
  })
}

test "a spur on an outline that paints counts toward the picture's size" with scenarios {
  set_time_limit(120s)
  with_tool(() => {
    made = mat_of("<path d='M0 0h50v20h50h-50H0z'/>", "--size 50 --paper a3")
    expect made.stderr.contains("The picture will look 50 x 10 mm.")
  })
}
