// These tests run the real main on a simulated machine. The helpers are shared with the other tests
// that do, in options.tests, input.tests, output.tests, messages.tests and titled_mats.tests.
import server/scenarios { read_file_bytes, run_command, write_file }
import ./drawing { Sample }
import ./png_reader

pub const png_start: [u8; 8] = [137, 80, 78, 71, 13, 10, 26, 10]
pub const old_mat = concat([png_start, "old"])
pub const light_note = "Note: light colours were left as paper.\n"

pub fn with_tool(scene: fn()) {
  files = [
    ("tick.txt", "pen 0.1\nline 0 2  1 0  4 6\n".bytes),
    ("bad.txt", "pen 2\nline 0 0\n".bytes),
    ("old.png", old_mat[..]),
  ]
  scenarios.run(main, autostart: false, files: files, scene)
}

// Returns the message of a run that has to be refused, and has to leave the old mat alone.
pub fn refusal(arguments: Str) -> Text {
  result = run_command("-o old.png --dpi 150 {arguments}")
  expect result.exit_code == 2 and result.stdout == "" and read_file_bytes("old.png") == old_mat
  result.stderr
}

// `remarks` is the part of `stderr` that follows the summary.
pub data Made { stderr: Text, remarks: Text, file: List<u8>? }

// Runs the command on an SVG that has to make a mat.
pub fn mat_of(body: Str, options: Str) -> Made {
  write_file("logo.svg", "<svg xmlns='http://www.w3.org/2000/svg'>\n{body}\n</svg>\n")
  result = run_command("logo.svg {options} --dpi 150 -o mat.png")
  expect result.exit_code == 0 and result.stdout == ""
  remarks = result.stderr.cut_text(" sight lines.\n").1 else panic("a mat has a summary")
  Made { stderr: result.stderr, remarks, file: read_file_bytes("mat.png") }
}

test "a drawing becomes a PNG of the size that's stated" with scenarios {
  with_tool(() => {
    result = run_command("tick.txt -o old.png --paper 254x203.2 --dpi 150 --size 20")
    expect result.exit_code == 0 and result.stdout == ""
    expect result.stderr.starts_with(
      "Print at 100%, on 254 x 203.2 mm paper (150 dpi).\nThe picture will look 13 x 20 mm."
    )
    expect not result.stderr.contains("Warning")
    image = png_reader.read(read_file_bytes("old.png") else [])
    expect (image.columns, image.rows.size, image.dots_per_metre) == (1500, 1200, 5906)
  })
}

test "each sample fits each usual mirror whole" with scenarios {
  sample = each(Sample.all)
  mirror = each("cylinder", "cone", "cone --top-diameter 80")
  with_tool(() => {
    result = run_command("--sample {sample.name} --mirror {mirror} --dpi 150 -o mat.png")
    expect result.exit_code == 0 and not result.stderr.contains("Warning")
  })
}

const sample_logo: Str = embed "../samples/logo.svg"

test "the sample logo fits a cup whole" with scenarios {
  set_time_limit(120s)
  mirror = each("cylinder", "cone --top-diameter 80")
  with_tool(() => {
    write_file("logo.svg", sample_logo)
    result = run_command("logo.svg --mirror {mirror} --dpi 150 -o mat.png")
    expect result.exit_code == 0 and result.stderr.ends_with(" sight lines.\n")
  })
}
