// These tests run the command, to see which notes and warnings follow a mat.
import random
import server/scenarios { read_file_bytes, run_command, write_file }
import /test/logos
import ./main { light_note, mat_of, with_tool }

const dark_note = "Note: dark colours all became black, so any edge between them is lost.\n"

const red_f_on_disc = """
  <circle cx="50" cy="50" r="50" fill="#1b1b1b"/>
  <path d="M30 25h40v10H42v10h22v10H42v20H30z" fill="#e63946"/>
  """

const green_around_black = """
  <g stroke="green" stroke-width="8"><rect width="80" height="40"/></g>
  """

const spots_on_navy = """
  <style>.a \{ fill: navy }</style>
  <circle cx="50" cy="50" r="50" class="a"/>
  <circle cx="30" cy="50" r="10" fill="#fc0"/>
  <circle cx="70" cy="50" r="10" fill="maroon"/>
  """

const only_black_is_painted = """
  <circle cx="50" cy="50" r="50"/>
  <rect width="20" height="20" fill="rgb(0, 0, 0)" stroke="red" stroke-width="0"/>
  <path d="M90 10L50 50" fill="blue" stroke="currentColor"/>
  <circle cx="50" cy="50" r="9" fill="red" display="none"/>
  """

test "two dark colours get a note, after the one on light colours" with scenarios {
  set_time_limit(120s)
  (body, notes) = each(
    (red_f_on_disc, dark_note),
    (green_around_black, dark_note),
    (spots_on_navy, light_note + dark_note),
    (only_black_is_painted, ""),
    ("<circle r='9'/><circle r='4' fill='currentColor' color='red'/>", dark_note),
  )
  with_tool(() => { expect mat_of(body, "--size 50 --paper a3").remarks == notes })
}

test "no colour is lost in silence, and the note on dark ones needs two" with scenarios {
  set_time_limit(120s)
  var rng = random.new(each(0..120))
  logo = logos.logo(edit rng)
  if not logo.shows_dark { return }
  has_light = logo.painted.any(colour => not colour.is_dark and colour != :white)
  dark_count = logo.painted.count(colour => colour.is_dark)
  with_tool(() => {
    remarks = mat_of(logo.body, "--size 5").remarks
    expect remarks.contains(dark_note) == (dark_count >= 2)
    expect remarks.contains(light_note) or not has_light
  })
}

test "the notes on colours come before a warning" with scenarios {
  set_time_limit(120s)
  with_tool(() => {
    body = "<path d='M0 0H99V4H0' stroke='red'/><circle r='1' fill='yellow'/>"
    expect mat_of(body, "--size 120").remarks.starts_with("{light_note}{dark_note}Warning: ")
  })
}

test "a picture that's too large gets a mat and a warning" with scenarios {
  with_tool(() => {
    result = run_command("tick.txt -o mat.png --dpi 150 --size 120")
    expect result.exit_code == 0 and read_file_bytes("mat.png") is not none
    expect result.stderr.contains("% of the drawing misses the mirror or the paper.")
  })
}

test "the warning says how much of the drawing is lost" with scenarios {
  set_time_limit(120s)
  with_tool(() => {
    write_file("spot.txt", "dot 0 0 1\n")
    result = run_command("spot.txt --mirror cone --size 120 -o mat.png")
    expect result.exit_code == 0 and result.stdout == ""
    expect result.stderr.ends_with(
      "Warning: up to 80% of the drawing misses the mirror or the paper.\n"
    )
  })
}

test "ink that's lost in a cone's small flat top gets a warning, and at a point it doesn't"
    with scenarios {
  (top, is_lost) = each((0.02, true), (0.0, false))
  with_tool(() => {
    write_file("cross.txt", "pen 0.2\nline -9 0 9 0\nline 0 -9 0 9")
    result = run_command(
      "cross.txt -o mat.png --dpi 150 --mirror cone --top-diameter {top} --eye-distance 0 --height 65 --diameter 60 --size 40"
    )
    expect result.exit_code == 0
    expect result.stderr.ends_with(
      if is_lost {
        "Warning: up to 1% of the drawing misses the mirror or the paper.\n"
      } else {
        " sight lines.\n"
      }
    )
  })
}

test "filled ink that's left off gets the warning, and covered ink doesn't" with scenarios {
  set_time_limit(120s)
  (cover, is_warned) = each(("none", true), ("white", false))
  with_tool(() => {
    write_file(
      "bar.svg",
      "<svg><path d='M0 0H99V4H0'/><path d='M0 0H45V4H0M55 0H99V4H55' fill='{cover}'/></svg>",
    )
    result = run_command("bar.svg --size 120 --dpi 150 -o mat.png")
    expect result.exit_code == 0 and result.stderr.contains("will look 120 x 5 mm")
    expect result.stderr.contains("Warning") == is_warned
  })
}

const clutter_warning =
  "Warning: the captions, the ruler or the table will show inside the picture.\n"

const outlined_ring = "<svg><circle r='40' fill='none' stroke='#000' stroke-width='4'/></svg>"
const outlined_u = "<svg><path d='M0 0v100h60V0' fill='none' stroke='#000' stroke-width='4'/></svg>"
const typed_u = "pen 4\nline 0 100  0 0  60 0  60 100\n"

test "a ring and a U are warned of clutter on A4, and not on A3" with scenarios {
  set_time_limit(120s)
  (source, mirror) =
    each((outlined_ring, "--mirror cone --diameter 80"), (outlined_u, ""), (typed_u, ""))
  (paper, ending) = each(("a4", clutter_warning), ("a3", ""))
  with_tool(() => {
    write_file("drawing", source)
    result = run_command("drawing {mirror} --paper {paper} --dpi 150 -o mat.png")
    expect result.exit_code == 0 and read_file_bytes("mat.png") is not none
    expect result.stderr.ends_with(" sight lines.\n{ending}")
  })
}

test "the warning on clutter comes last, and never with the other warning" with scenarios {
  set_time_limit(120s)
  body = "<path d='M0 0v100h60V0' fill='yellow' stroke='#000' stroke-width='4'/>"
  with_tool(() => {
    expect mat_of(body, "").remarks == light_note + clutter_warning
    clipped = mat_of(body, "--size 120").remarks
    expect clipped.contains("% of the drawing misses") and not clipped.contains(clutter_warning)
  })
}
