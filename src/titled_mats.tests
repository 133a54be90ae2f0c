// These tests run the command with --title. title.tests checks the text of a title, and mat.tests
// its pixels.
import shlex
import server/scenarios { read_file_bytes, run_command, write_file }
import ./drawing { Sample }
import ./main { light_note, refusal, with_tool }
import ./png_reader

test "a title that can't be printed is refused" with scenarios {
  (typed, message) = each(
    ("The Little Tea Room on the Hill", "has to be from 1 to 30 characters"),
    ("   ", "has to be from 1 to 30 characters"),
    ("", "has to be from 1 to 30 characters"),
    ("Café Niño?", "can't print \"ñ\""),
    ("Café\nRosa", "can't print \"\\x0a\""),
  )
  with_tool(() => {
    expect refusal(shlex.join(["--title", typed])) == "mirror-mat: --title: {message}\n"
  })
}

// The ink that a title adds to a mat, in millimetres from the left and far edges.
data Added { left: F64, right: F64, top: F64, foot: F64, stderr: Text }

// Makes a mat with a title and without, and checks that no ink is lost and no message changes.
fn added_by(typed: Str, options: Str) -> Added {
  plain = run_command("{options} --dpi 150 -o plain.png")
  titled = run_command("{options} --dpi 150 {shlex.join(["--title", typed])} -o mat.png")
  expect titled == plain and titled.exit_code == 0 and titled.stdout == ""
  before = png_reader.read(read_file_bytes("plain.png") else [])
  after = png_reader.read(read_file_bytes("mat.png") else [])
  pixel = 1000.0 / F64(after.dots_per_metre)
  var added = Added { left: 9999.0, right: 0.0, top: 9999.0, foot: 0.0, stderr: titled.stderr }
  for row, bytes in after.rows {
    if bytes == before.rows[row] { continue }
    for column in 0..after.columns {
      if after.is_black(column, row) == before.is_black(column, row) { continue }
      expect after.is_black(column, row)
      (added.left, added.right) =
        (min(added.left, F64(column) * pixel), max(added.right, F64(column + 1) * pixel))
      (added.top, added.foot) =
        (min(added.top, F64(row) * pixel), max(added.foot, F64(row + 1) * pixel))
    }
  }

  added
}

const ring_svg = """
  <svg xmlns="http://www.w3.org/2000/svg">
  <circle cx="50" cy="50" r="50" fill="navy"/>
  <circle cx="50" cy="50" r="20" fill="#fc0"/>
  </svg>
  """

test "a title is added in the far left corner, and nothing else changes" with scenarios {
  set_time_limit(120s)
  (typed, options, message, top, right, foot) = each(
    ("Café Rosa", "", "The picture will look 50 x 43 mm.", 12.6, 74.4, 23.0),
    ("Tom & Jo's Tea-Room!", "logo.svg --size 40 --paper a3", light_note, 15.0, 146.0, 23.0),
    (
      "  Le Petit Café du MarchÉ, 10:30 ",
      "--sample fish --paper 210x297",
      "The picture will look 56 x 41 mm.",
      12.8,
      195.0,
      22.2,
    ),
    ("-Jo-", "tick.txt --size 120", "Warning: ", 15.0, 38.4, 23.0),
  )
  with_tool(() => {
    write_file("logo.svg", ring_svg)
    added = added_by(typed, options)
    expect added.stderr.contains(message)
    expect added.left.is_near(15.0, 0.25) and added.right.is_near(right, 0.25)
    expect added.top.is_near(top, 0.25) and added.foot.is_near(foot, 0.25)
  })
}

const in_picture =
  "it would show in the picture. Try a shorter title, larger paper, or a smaller --size"

const under_mirror = "the mirror would stand on it. Try a shorter title, or larger paper"

test "a title with no room is refused, and a shorter one is printed" with scenarios {
  set_time_limit(120s)

  // The spot's ink would swallow letters, and they'd be seen in the blank middle of the ring.
  (options, message) = each(
    ("spot.txt --mirror cone --diameter 68 --height 70", in_picture),
    ("logo.svg --mirror cone --diameter 68 --height 70", in_picture),
    ("tick.txt --diameter 170 --size 10", under_mirror),
    ("--diameter 180 --size 10", under_mirror),
  )
  with_tool(() => {
    write_file("spot.txt", "dot 0 0 1")
    write_file("logo.svg", ring_svg)
    expect refusal("{options} --title 'The Old Harbour Tea Room'")
      == "mirror-mat: --title: {message}\n"
    expect added_by("Jo", options).left.is_near(15.0, 0.25)
  })
}

test "the longest title has room beside each usual mirror" with scenarios {
  set_time_limit(120s)
  sample = each(Sample.all)
  mirror = each("cylinder", "cone", "cone --top-diameter 80")
  with_tool(() => {
    options = "--sample {sample.name} --mirror {mirror} --title {"W".repeat(30)}"
    expect run_command("{options} --dpi 150 -o mat.png").exit_code == 0
  })
}
