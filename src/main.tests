// These tests run the real main on a simulated machine.
import random
import shlex
import server/scenarios { CommandResult, read_file, read_file_bytes, run_command, write_file }
import /test/logos
import ./drawing { Sample }
import ./png_reader

const png_start: [u8; 8] = [137, 80, 78, 71, 13, 10, 26, 10]
const old_mat = concat([png_start, "old"])

fn with_tool(scene: fn()) {
  files = [
    ("tick.txt", "pen 0.1\nline 0 2  1 0  4 6\n".bytes),
    ("bad.txt", "pen 2\nline 0 0\n".bytes),
    ("old.png", old_mat[..]),
  ]
  scenarios.run(main, autostart: false, files: files, scene)
}

// Returns the message of a run that has to be refused, and has to leave the old mat alone.
fn refusal(arguments: Str) -> Text {
  result = run_command("-o old.png --dpi 150 {arguments}")
  expect result.exit_code == 2 and result.stdout == "" and read_file_bytes("old.png") == old_mat
  result.stderr
}

test "a drawing becomes a PNG of the size that's stated" with scenarios {
  with_tool(() => {
    result = run_command("tick.txt -o old.png --paper 254x203.2 --dpi 150 --size 20")
    expect result.exit_code == 0 and result.stdout == ""
    expect result.stderr.starts_with(
      "Print at 100%, on 254 x 203.2 mm paper (150 dpi).\nThe picture will look 13 x 20 mm."
    )
    expect not result.stderr.contains("Warning")
    image = png_reader.read(read_file_bytes("old.png") else [])
    expect (image.columns, image.rows.size, image.dots_per_metre) == (1500, 1200, 5906)
  })
}

test "a tapered cup gets a mat of the paper, dpi and size that were asked for" with scenarios {
  cup = "--mirror cone --diameter 58 --top-diameter 80"
  with_tool(() => {
    write_file("spot.txt", "dot 0 0 1\n")
    result = run_command("spot.txt {cup} --paper 450x300 --dpi 300 --size 30 -o mat.png")
    expect result.exit_code == 0 and result.stdout == ""
    expect result.stderr.starts_with(
      "Print at 100%, on 450 x 300 mm paper (300 dpi).\nThe picture will look 30 x 30 mm."
    )
  })
}

test "each sample fits each usual mirror whole" with scenarios {
  sample = each(Sample.all)
  mirror = each("cylinder", "cone", "cone --top-diameter 80")
  with_tool(() => {
    result = run_command("--sample {sample.name} --mirror {mirror} --dpi 150 -o mat.png")
    expect result.exit_code == 0 and not result.stderr.contains("Warning")
  })
}

test "a curve is no larger than its points say" with scenarios {
  (source, size) = each(
    ("shape 0 2  2 0  98 0  100 2  100 48  98 50  2 50  0 48", "50 x"),
    ("curve 0 0  48 60  52 60  100 0\nline 0 63  100 63", "50 x 32 mm"),
    ("curve 0 0  5 0  100 0\nline 0 0  0 100", "50 x 50 mm"),
    ("curve 0 0  95 0  100 0\nline 0 0  0 100", "50 x 50 mm"),
    ("curve 0 0  0 0  50 0  50 0  100 0\nline 0 0  0 100", "50 x 50 mm"),
    ("shape 0 0  100 0  0 0\nline 0 0  0 100", "50 x 50 mm"),
    ("curve 5 5  5 5  5 5", "50 x 50 mm"),
  )
  with_tool(() => {
    write_file("d.txt", source)
    result = run_command("d.txt --size 50 --paper a3 --dpi 150 -o mat.png")
    expect result.exit_code == 0 and result.stderr.contains("will look {size}")
  })
}

test "a shape that's written with two points is refused" with scenarios {
  with_tool(() => {
    write_file("d.txt", "shape 0 0  100 0")
    expect refusal("d.txt --size 50 --paper a3").contains("three")
  })
}

test "a picture that's too large gets a mat and a warning" with scenarios {
  with_tool(() => {
    result = run_command("tick.txt -o mat.png --dpi 150 --size 120")
    expect result.exit_code == 0 and read_file_bytes("mat.png") is not none
    expect result.stderr.contains("% of the drawing misses the mirror or the paper.")
  })
}

test "the warning says how much of the drawing is lost" with scenarios {
  set_time_limit(120s)
  with_tool(() => {
    write_file("spot.txt", "dot 0 0 1\n")
    result = run_command("spot.txt --mirror cone --size 120 -o mat.png")
    expect result.exit_code == 0 and result.stdout == ""
    expect result.stderr.ends_with(
      "Warning: up to 80% of the drawing misses the mirror or the paper.\n"
    )
  })
}

test "ink that's lost in a cone's small flat top gets a warning, and at a point it doesn't"
    with scenarios {
  (top, is_lost) = each((0.02, true), (0.0, false))
  with_tool(() => {
    write_file("cross.txt", "pen 0.2\nline -9 0 9 0\nline 0 -9 0 9")
    result = run_command(
      "cross.txt -o mat.png --dpi 150 --mirror cone --top-diameter {top} --eye-distance 0 --height 65 --diameter 60 --size 40"
    )
    expect result.exit_code == 0
    expect result.stderr.ends_with(
      if is_lost {
        "Warning: up to 1% of the drawing misses the mirror or the paper.\n"
      } else {
        " sight lines.\n"
      }
    )
  })
}

test "a drawing that can't be used is refused" with scenarios {
  with_tool(() => {
    expect refusal("gone.txt") == "mirror-mat: \"gone.txt\": no such file or folder\n"
    expect refusal("bad.txt")
      == "mirror-mat: bad.txt: line 2: line takes two or more points, each an x and a y\n"
    write_file("face.txt", "# A face\npen 3\ncircle 50 50\n")
    expect refusal("face.txt")
      == "mirror-mat: face.txt: line 3: circle takes an x, a y and a radius\n"
    expect run_command(each("./tick.txt -o tick.txt", "tick.txt -o ./tick.txt"))
      == CommandResult { exit_code: 2, stderr: "mirror-mat: the mat would overwrite the drawing\n" }
    expect read_file("tick.txt") == "pen 0.1\nline 0 2  1 0  4 6\n"
    expect refusal("tick.txt --sample cat").contains("not both")
  })
}

test "measurements that can't work are refused" with scenarios {
  with_tool(() => {
    expect refusal("--diameter 0.08").contains("has to be from 5 to 5000 mm")
    expect refusal("--eye-distance -1").contains("has to be from 0 to 5000 mm")
    expect refusal("--height nan").contains("--height")
    expect refusal("--dpi 1201").contains("has to be from 150 to 1200")
    expect refusal("--paper a9").contains("WIDTHxHEIGHT")
    expect refusal("--top-diameter 80").contains("needs --mirror cone")
    expect refusal("--eye-distance 10 --eye-height 50").contains("the eye is inside the mirror")
    expect refusal("--eye-distance 20 --eye-height 80").contains("the eye is inside the mirror")
    expect refusal("--diameter 190").contains("doesn't fit inside the paper's margins")
    expect refusal("--eye-distance 0").contains("doesn't show enough of the paper")
    expect refusal("--mirror cone --height 20").contains("doesn't show enough of the paper")
    expect refusal("tick.txt --eye-distance 0 --size 30").contains("none of the drawing lands")
  })
}

test "an eye that touches a cone's tip is refused" with scenarios {
  options = each(
    "--diameter 110.0826 --height 5000 --eye-height 5000",
    "--diameter 105.8 --height 310.05 --eye-height 309.99 --eye-distance 0.011",
    "--eye-height 65.001",
  )
  with_tool(() => {
    expect refusal("--mirror cone {options}") == "mirror-mat: the eye is inside the mirror\n"
  })
}

test "a mat that can't be saved is reported" with scenarios {
  source = each("tick.txt", "--sample flower")
  with_tool(() => {
    expect run_command("{source} --dpi 150 -o nowhere/mat.png") == CommandResult {
      exit_code: 3,
      stderr: "mirror-mat: \"nowhere/mat.png\": no such file or folder\n",
    }
  })
}

test "a logo that's named as the output isn't replaced" with scenarios {
  logo = "<svg xmlns=\"http://www.w3.org/2000/svg\">\n<circle r=\"40\"/>\n</svg>\n"
  with_tool(() => {
    write_file("logo.svg", logo)
    expect run_command("--dpi 150 -o logo.svg") == CommandResult {
      exit_code: 2,
      stderr: "mirror-mat: logo.svg: it isn't a PNG, so it wasn't replaced\n",
    }

    expect read_file("logo.svg") == logo
  })
}

// Saves a mat over a file, which has to be replaced or else to be left alone with the message.
fn is_replaced(name: Str, contents: [u8]) -> Bool {
  write_file(name, contents)
  result = run_command("tick.txt --size 5 --paper 148x148 --dpi 150 -o {name}")
  if read_file_bytes(name) != contents {
    expect result.exit_code == 0 and png_reader.read(read_file_bytes(name) else []).columns == 874
    return true
  }

  message = "mirror-mat: {name}: it isn't a PNG, so it wasn't replaced\n"
  expect result == CommandResult { exit_code: 2, stderr: message }
  false
}

test "a file is replaced just if it's empty or begins as a PNG does, whatever its name"
    with scenarios {
  set_time_limit(120s)
  var rng = random.new(each(0..4))
  matching = each(0..=png_start.size)
  rest = List.filled_by(rng.below(2) * rng.below(99), _ => u8(rng.below(256)))
  contents = concat([png_start[..matching], rest])
  name = ["mat.png", "logo.svg", "mat"][rng.below(3)]
  with_tool(() => {
    expect is_replaced(name, contents) == (contents.is_empty() or contents.starts_with(png_start))
  })
}

test "a file that's one bit away from a PNG's start is left alone" with scenarios {
  var contents = copy old_mat
  contents[each(0..png_start.size)] ^= 1
  with_tool(() => { expect not is_replaced("mat.png", contents) })
}

test "a mat is saved over an earlier one" with scenarios {
  set_time_limit(120s)
  with_tool(() => {
    write_file("logo.svg", "<svg><circle r='40'/></svg>")
    expect run_command("logo.svg --dpi 150 -o mat").stderr.contains("will look 40 x 40 mm.")
    disc = read_file_bytes("mat")
    result = run_command("--sample fish --dpi 150 -o mat")
    expect result.exit_code == 0 and result.stderr.contains("will look 50 x 36 mm.")
    expect read_file_bytes("mat") != disc
  })
}

test "a file that can't be read is left alone" with scenarios {
  with_tool(() => {
    scenarios.main_host().edit_disk(disk => { disk.denied = ["old.png"] })
    expect run_command("--dpi 150 -o old.png")
      == CommandResult { exit_code: 3, stderr: "mirror-mat: \"old.png\": access is denied\n" }
    scenarios.main_host().edit_disk(disk => { disk.denied = [] })
    expect read_file_bytes("old.png") == old_mat
  })
}

test "any other mistake is reported before an output that isn't a PNG" with scenarios {
  mistake = each(
    "gone.txt",
    "--title ''",
    "--diameter 190",
    "--diameter 170 --size 10 --title {"W".repeat(30)}",
  )
  with_tool(() => {
    expect run_command("{mistake} --dpi 150 -o bad.txt")
      == CommandResult { exit_code: 2, stderr: refusal(mistake) }
  })
}

test "a tapered cup has a cup's defaults, and a pointed cone has its own" with scenarios {
  (short, long) = each(
    ("--top-diameter 80", "--top-diameter 80 --diameter 66 --height 100 --eye-distance 300"),
    ("", "--top-diameter 0 --diameter 60 --height 65 --eye-distance 0"),
  )
  with_tool(() => {
    expect run_command("tick.txt --dpi 150 --mirror cone -o a.png {short}").exit_code == 0
    expect run_command("tick.txt --dpi 150 --mirror cone -o b.png {long}").exit_code == 0
    expect read_file_bytes("a.png") == read_file_bytes("b.png")
  })
}

const sign_svg = """
  <?xml version="1.0" encoding="UTF-8"?>
  <!-- A sign -->
  <svg xmlns="http://www.w3.org/2000/svg" xmlns:sodipodi="http://sodipodi.sourceforge.net/DTD/sodipodi-0.dtd" width="210mm" height="297mm" viewBox="0 0 210 297">
  <title>Tea &amp; cake</title>
  <sodipodi:namedview pagecolor="#ffffff"/>
  <defs><linearGradient id="unused"/></defs>
  <rect width="210" height="297" fill="white"/>
  <rect x="20" y="30" width="100" height="40" rx="8"/>
  <circle cx="70" cy="50" r="12" style="fill:#fff;fill-opacity:1"/>
  </svg>
  """

const corner_svg = """
  <svg xmlns="http://www.w3.org/2000/svg">
  <g transform="translate(60 10) rotate(90)" stroke="navy" fill="none">
  <g transform="scale(2)" stroke-width="5"><path d="M0 0h45v15"/></g>
  </g>
  </svg>
  """

const arch_svg = """
  <svg xmlns="http://www.w3.org/2000/svg">
  <path d="M0 0a50 50 0 01100 0z"/>
  <polygon points="0,0 100,0 100,10 0,10"/>
  </svg>
  """

const smile_svg = """
  <svg xmlns="http://www.w3.org/2000/svg">
  <defs><style>.a, .b \{ fill: none; stroke: #231f20; stroke-width: 10px }</style></defs>
  <path class="b" stroke-width="40" d="M0,0C0,40 90,40 90,0"/>
  <g style="display:none"><text>Draft</text><rect width="500" height="500"/></g>
  </svg>
  """

const frame_svg = """
  <svg xmlns="http://www.w3.org/2000/svg">
  <circle r="80" fill="#ffd700"/>
  <path fill-rule="evenodd" d="M-50-30H50V30H-50ZM-20-10H20V10H-20Z"/>
  </svg>
  """

const covered_svg = """
  <svg xmlns="http://www.w3.org/2000/svg">
  <circle cx="50" cy="50" r="20"/>
  <rect width="100" height="100" fill="#fff"/>
  </svg>
  """

const lettered_svg = """
  <svg xmlns="http://www.w3.org/2000/svg">
  <circle cx="50" cy="50" r="20"/>
  <text x="10" y="95">Open daily</text>
  </svg>
  """

const broken_svg = """
  <svg xmlns="http://www.w3.org/2000/svg">
  <path d="M0 0L100 0 100 40C50 60 20"/>
  </svg>
  """

test "an SVG becomes a mat of its dark paint's size, whatever it's called" with scenarios {
  set_time_limit(120s)
  (name, source, size, is_noted) = each(
    ("logo.svg", sign_svg, "50 x 20 mm", false),
    ("corner.txt", corner_svg, "20 x 50 mm", false),
    ("logo.svg", arch_svg, "50 x 30 mm", false),
    ("logo.svg", smile_svg, "50 x 20 mm", false),
    ("logo.svg", frame_svg, "50 x 30 mm", true),
  )
  with_tool(() => {
    write_file(name, source)
    result = run_command("{name} --size 50 --paper a3 --dpi 150 -o mat.png")
    expect result.exit_code == 0 and result.stdout == "" and result.stderr.contains(size)
    expect result.stderr.contains("\nNote: light colours were left as paper.\n") == is_noted
  })
}

const advice = "nothing is drawn: light colours are left as paper, so use a darker one"

test "an SVG that can't be used is refused" with scenarios {
  (source, message) = each(
    ("<svg><circle cx='50' cy='50' r='50' fill='#d4af37'/></svg>", advice),
    ("<svg><path d='M0 0h40v10H12v40H0z' fill='#fff'/></svg>", advice),
    (covered_svg, advice),
    ("<svg><circle r='1' fill='yellow'/><path d='M0 0L9 9'/></svg>", advice),
    ("<svg><circle cx='50' cy='50' r='50' fill='none'/></svg>", "nothing is drawn"),
    (lettered_svg, "line 3: text isn't supported: convert it to paths"),
    (broken_svg, "line 2: broken path data, at its end"),
  )
  with_tool(() => {
    write_file("logo.svg", source)
    expect refusal("logo.svg --size 50 --paper a3") == "mirror-mat: logo.svg: {message}\n"
  })
}

test "filled ink that's left off gets the warning, and covered ink doesn't" with scenarios {
  set_time_limit(120s)
  (cover, is_warned) = each(("none", true), ("white", false))
  with_tool(() => {
    write_file(
      "bar.svg",
      "<svg><path d='M0 0H99V4H0'/><path d='M0 0H45V4H0M55 0H99V4H55' fill='{cover}'/></svg>",
    )
    result = run_command("bar.svg --size 120 --dpi 150 -o mat.png")
    expect result.exit_code == 0 and result.stderr.contains("will look 120 x 5 mm")
    expect result.stderr.contains("Warning") == is_warned
  })
}

const sample_logo: Str = embed "../samples/logo.svg"

test "the sample logo fits a cup whole" with scenarios {
  set_time_limit(120s)
  mirror = each("cylinder", "cone --top-diameter 80")
  with_tool(() => {
    write_file("logo.svg", sample_logo)
    result = run_command("logo.svg --mirror {mirror} --dpi 150 -o mat.png")
    expect result.exit_code == 0 and result.stderr.ends_with(" sight lines.\n")
  })
}

const light_note = "Note: light colours were left as paper.\n"
const dark_note = "Note: dark colours all became black, so any edge between them is lost.\n"

// `remarks` is the part of `stderr` that follows the summary.
data Made { stderr: Text, remarks: Text, file: List<u8>? }

// Runs the command on an SVG that has to make a mat.
fn mat_of(body: Str, options: Str) -> Made {
  write_file("logo.svg", "<svg xmlns='http://www.w3.org/2000/svg'>\n{body}\n</svg>\n")
  result = run_command("logo.svg {options} --dpi 150 -o mat.png")
  expect result.exit_code == 0 and result.stdout == ""
  remarks = result.stderr.cut_text(" sight lines.\n").1 else panic("a mat has a summary")
  Made { stderr: result.stderr, remarks, file: read_file_bytes("mat.png") }
}

const red_f_on_disc = """
  <circle cx="50" cy="50" r="50" fill="#1b1b1b"/>
  <path d="M30 25h40v10H42v10h22v10H42v20H30z" fill="#e63946"/>
  """

const green_around_black = """
  <g stroke="green" stroke-width="8"><rect width="80" height="40"/></g>
  """

const spots_on_navy = """
  <style>.a \{ fill: navy }</style>
  <circle cx="50" cy="50" r="50" class="a"/>
  <circle cx="30" cy="50" r="10" fill="#fc0"/>
  <circle cx="70" cy="50" r="10" fill="maroon"/>
  """

const only_black_is_painted = """
  <circle cx="50" cy="50" r="50"/>
  <rect width="20" height="20" fill="rgb(0, 0, 0)" stroke="red" stroke-width="0"/>
  <path d="M90 10L50 50" fill="blue" stroke="currentColor"/>
  <circle cx="50" cy="50" r="9" fill="red" display="none"/>
  """

test "two dark colours get a note, after the one on light colours" with scenarios {
  set_time_limit(120s)
  (body, notes) = each(
    (red_f_on_disc, dark_note),
    (green_around_black, dark_note),
    (spots_on_navy, light_note + dark_note),
    (only_black_is_painted, ""),
    ("<circle r='9'/><circle r='4' fill='currentColor' color='red'/>", dark_note),
  )
  with_tool(() => { expect mat_of(body, "--size 50 --paper a3").remarks == notes })
}

test "the notes on colours come before a warning" with scenarios {
  set_time_limit(120s)
  with_tool(() => {
    body = "<path d='M0 0H99V4H0' stroke='red'/><circle r='1' fill='yellow'/>"
    expect mat_of(body, "--size 120").remarks.starts_with("{light_note}{dark_note}Warning: ")
  })
}

test "no colour is lost in silence, and the note on dark ones needs two" with scenarios {
  set_time_limit(120s)
  var rng = random.new(each(0..120))
  logo = logos.logo(edit rng)
  if not logo.shows_dark { return }
  has_light = logo.painted.any(colour => not colour.is_dark and colour != :white)
  dark_count = logo.painted.count(colour => colour.is_dark)
  with_tool(() => {
    remarks = mat_of(logo.body, "--size 5").remarks
    expect remarks.contains(dark_note) == (dark_count >= 2)
    expect remarks.contains(light_note) or not has_light
  })
}

test "a logo that leaves no ink gets advice just when it has light paint" with scenarios {
  set_time_limit(120s)
  var rng = random.new(each(0..300))
  logo = logos.logo(edit rng)
  if logo.shows_dark { return }
  message = if logo.painted.any(colour => not colour.is_dark) { advice } else { "nothing is drawn" }
  with_tool(() => {
    write_file("logo.svg", "<svg>{logo.body}</svg>")
    expect refusal("logo.svg") == "mirror-mat: logo.svg: {message}\n"
  })
}

test "a title that can't be printed is refused" with scenarios {
  (typed, message) = each(
    ("The Little Tea Room on the Hill", "has to be from 1 to 30 characters"),
    ("   ", "has to be from 1 to 30 characters"),
    ("", "has to be from 1 to 30 characters"),
    ("Café Niño?", "can't print \"ñ\""),
    ("Café\nRosa", "can't print \"\\x0a\""),
  )
  with_tool(() => {
    expect refusal(shlex.join(["--title", typed])) == "mirror-mat: --title: {message}\n"
  })
}

// The ink that a title adds to a mat, in millimetres from the left and far edges.
data Added { left: F64, right: F64, top: F64, foot: F64, stderr: Text }

// Makes a mat with a title and without, and checks that no ink is lost and no message changes.
fn added_by(typed: Str, options: Str) -> Added {
  plain = run_command("{options} --dpi 150 -o plain.png")
  titled = run_command("{options} --dpi 150 {shlex.join(["--title", typed])} -o mat.png")
  expect titled == plain and titled.exit_code == 0 and titled.stdout == ""
  before = png_reader.read(read_file_bytes("plain.png") else [])
  after = png_reader.read(read_file_bytes("mat.png") else [])
  pixel = 1000.0 / F64(after.dots_per_metre)
  var added = Added { left: 9999.0, right: 0.0, top: 9999.0, foot: 0.0, stderr: titled.stderr }
  for row, bytes in after.rows {
    if bytes == before.rows[row] { continue }
    for column in 0..after.columns {
      if after.is_black(column, row) == before.is_black(column, row) { continue }
      expect after.is_black(column, row)
      (added.left, added.right) =
        (min(added.left, F64(column) * pixel), max(added.right, F64(column + 1) * pixel))
      (added.top, added.foot) =
        (min(added.top, F64(row) * pixel), max(added.foot, F64(row + 1) * pixel))
    }
  }

  added
}

const ring_svg = """
  <svg xmlns="http://www.w3.org/2000/svg">
  <circle cx="50" cy="50" r="50" fill="navy"/>
  <circle cx="50" cy="50" r="20" fill="#fc0"/>
  </svg>
  """

test "a title is added in the far left corner, and nothing else changes" with scenarios {
  set_time_limit(120s)
  (typed, options, message, top, right, foot) = each(
    ("Café Rosa", "", "The picture will look 50 x 43 mm.", 12.6, 74.4, 23.0),
    ("Tom & Jo's Tea-Room!", "logo.svg --size 40 --paper a3", light_note, 15.0, 146.0, 23.0),
    (
      "  Le Petit Café du MarchÉ, 10:30 ",
      "--sample fish --paper 210x297",
      "The picture will look 56 x 41 mm.",
      12.8,
      195.0,
      22.2,
    ),
    ("-Jo-", "tick.txt --size 120", "Warning: ", 15.0, 38.4, 23.0),
  )
  with_tool(() => {
    write_file("logo.svg", ring_svg)
    added = added_by(typed, options)
    expect added.stderr.contains(message)
    expect added.left.is_near(15.0, 0.25) and added.right.is_near(right, 0.25)
    expect added.top.is_near(top, 0.25) and added.foot.is_near(foot, 0.25)
  })
}

const in_picture =
  "it would show in the picture. Try a shorter title, larger paper, or a smaller --size"

const under_mirror = "the mirror would stand on it. Try a shorter title, or larger paper"

test "a title with no room is refused, and a shorter one is printed" with scenarios {
  set_time_limit(120s)

  // The spot's ink would swallow letters, and they'd be seen in the blank middle of the ring.
  (options, message) = each(
    ("spot.txt --mirror cone --diameter 68 --height 70", in_picture),
    ("logo.svg --mirror cone --diameter 68 --height 70", in_picture),
    ("tick.txt --diameter 170 --size 10", under_mirror),
    ("--diameter 180 --size 10", under_mirror),
  )
  with_tool(() => {
    write_file("spot.txt", "dot 0 0 1")
    write_file("logo.svg", ring_svg)
    expect refusal("{options} --title 'The Old Harbour Tea Room'")
      == "mirror-mat: --title: {message}\n"
    expect added_by("Jo", options).left.is_near(15.0, 0.25)
  })
}

test "the longest title has room beside each usual mirror" with scenarios {
  set_time_limit(120s)
  sample = each(Sample.all)
  mirror = each("cylinder", "cone", "cone --top-diameter 80")
  with_tool(() => {
    options = "--sample {sample.name} --mirror {mirror} --title {"W".repeat(30)}"
    expect run_command("{options} --dpi 150 -o mat.png").exit_code == 0
  })
}

const clutter_warning =
  "Warning: the captions, the ruler or the table will show inside the picture.\n"

const outlined_ring = "<svg><circle r='40' fill='none' stroke='#000' stroke-width='4'/></svg>"
const outlined_u = "<svg><path d='M0 0v100h60V0' fill='none' stroke='#000' stroke-width='4'/></svg>"
const typed_u = "pen 4\nline 0 100  0 0  60 0  60 100\n"

test "a ring and a U are warned of clutter on A4, and not on A3" with scenarios {
  set_time_limit(120s)
  (source, mirror) =
    each((outlined_ring, "--mirror cone --diameter 80"), (outlined_u, ""), (typed_u, ""))
  (paper, ending) = each(("a4", clutter_warning), ("a3", ""))
  with_tool(() => {
    write_file("drawing", source)
    result = run_command("drawing {mirror} --paper {paper} --dpi 150 -o mat.png")
    expect result.exit_code == 0 and read_file_bytes("mat.png") is not none
    expect result.stderr.ends_with(" sight lines.\n{ending}")
  })
}

test "the warning on clutter comes last, and never with the other warning" with scenarios {
  set_time_limit(120s)
  body = "<path d='M0 0v100h60V0' fill='yellow' stroke='#000' stroke-width='4'/>"
  with_tool(() => {
    expect mat_of(body, "").remarks == light_note + clutter_warning
    clipped = mat_of(body, "--size 120").remarks
    expect clipped.contains("% of the drawing misses") and not clipped.contains(clutter_warning)
  })
}

fn ring_with_font(address: Str, colour: Str) -> Text {
  """
    <style>@font-face\{src:url({address})}.a\{fill:{colour}}</style>
    <circle r="40"/><circle class="a" r="20"/>
    """
}

test "a /* in a font's address doesn't hide the rules after it" with scenarios {
  set_time_limit(120s)
  (colour, options) = each(("#fff", ""), ("#fc0", "--size 50 --paper a3"))
  with_tool(() => {
    ring = mat_of(ring_with_font("fonts/*.woff", colour), options)
    expect ring == mat_of(ring_with_font("fonts/a.woff", colour), options)
    expect ring.stderr.contains(light_note) == (colour == "#fc0")
  })
}

test "a path that only goes back over itself doesn't shrink the picture" with scenarios {
  set_time_limit(120s)
  (options, size) = each(("", "40 x 40 mm."), ("--size 50 --paper a3", "50 x 50 mm."))
  with_tool(() => {
    made = mat_of("<circle r='40'/><path d='M400 0h60v60v-60z'/>", options)
    expect made.stderr.contains("The picture will look {size}")
    expect made == mat_of("<circle r='40'/>", options)
  })
}

test "a spur on an outline that paints counts toward the picture's size" with scenarios {
  set_time_limit(120s)
  with_tool(() => {
    made = mat_of("<path d='M0 0h50v20h50h-50H0z'/>", "--size 50 --paper a3")
    expect made.stderr.contains("The picture will look 50 x 10 mm.")
  })
}

test "a shape with no paint and text with no words are skipped" with scenarios {
  set_time_limit(120s)
  rect = "<rect width='100%' height='100%' fill='none'/>"
  before = each(
    rect,
    "<text x='1' y='1'><tspan x='1' y='1'></tspan></text>",
    "{rect}\n<text x='1' y='1'><tspan x='1' y='1'> </tspan></text>",
  )
  (disc, options) = ("<circle cx='50' cy='50' r='40'/>", "--size 50 --paper a3")
  with_tool(() => {
    made = mat_of("{before}\n{disc}", options)
    expect made.stderr.contains("The picture will look 50 x 50 mm.")
      and made == mat_of(disc, options)
  })
}
