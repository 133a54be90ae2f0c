// These tests run the command, to see which files it saves a mat over.
import random
import server/scenarios { CommandResult, read_file, read_file_bytes, run_command, write_file }
import ./main { old_mat, png_start, refusal, with_tool }
import ./png_reader

test "a mat that can't be saved is reported" with scenarios {
  source = each("tick.txt", "--sample flower")
  with_tool(() => {
    expect run_command("{source} --dpi 150 -o nowhere/mat.png") == CommandResult {
      exit_code: 3,
      stderr: "mirror-mat: \"nowhere/mat.png\": no such file or folder\n",
    }
  })
}

test "a mat is saved over an earlier one" with scenarios {
  set_time_limit(120s)
  with_tool(() => {
    write_file("logo.svg", "<svg><circle r='40'/></svg>")
    expect run_command("logo.svg --dpi 150 -o mat").stderr.contains("will look 40 x 40 mm.")
    disc = read_file_bytes("mat")
    result = run_command("--sample fish --dpi 150 -o mat")
    expect result.exit_code == 0 and result.stderr.contains("will look 50 x 36 mm.")
    expect read_file_bytes("mat") != disc
  })
}

test "a logo that's named as the output isn't replaced" with scenarios {
  logo = "<svg xmlns=\"http://www.w3.org/2000/svg\">\n<circle r=\"40\"/>\n</svg>\n"
  with_tool(() => {
    write_file("logo.svg", logo)
    expect run_command("--dpi 150 -o logo.svg") == CommandResult {
      exit_code: 2,
      stderr: "mirror-mat: logo.svg: it isn't a PNG, so it wasn't replaced\n",
    }

    expect read_file("logo.svg") == logo
  })
}

// Saves a mat over a file, which has to be replaced or else to be left alone with the message.
fn is_replaced(name: Str, contents: [u8]) -> Bool {
  write_file(name, contents)
  result = run_command("tick.txt --size 5 --paper 148x148 --dpi 150 -o {name}")
  if read_file_bytes(name) != contents {
    expect result.exit_code == 0 and png_reader.read(read_file_bytes(name) else []).columns == 874
    return true
  }

  message = "mirror-mat: {name}: it isn't a PNG, so it wasn't replaced\n"
  expect result == CommandResult { exit_code: 2, stderr: message }
  false
}

test "a file is replaced just if it's empty or begins as a PNG does, whatever its name"
    with scenarios {
  set_time_limit(120s)
  var rng = random.new(each(0..4))
  matching = each(0..=png_start.size)
  rest = List.filled_by(rng.below(2) * rng.below(99), _ => u8(rng.below(256)))
  contents = concat([png_start[..matching], rest])
  name = ["mat.png", "logo.svg", "mat"][rng.below(3)]
  with_tool(() => {
    expect is_replaced(name, contents) == (contents.is_empty() or contents.starts_with(png_start))
  })
}

test "a file that's one bit away from a PNG's start is left alone" with scenarios {
  var contents = copy old_mat
  contents[each(0..png_start.size)] ^= 1
  with_tool(() => { expect not is_replaced("mat.png", contents) })
}

test "a file that can't be read is left alone" with scenarios {
  with_tool(() => {
    scenarios.main_host().edit_disk(disk => { disk.denied = ["old.png"] })
    expect run_command("--dpi 150 -o old.png")
      == CommandResult { exit_code: 3, stderr: "mirror-mat: \"old.png\": access is denied\n" }
    scenarios.main_host().edit_disk(disk => { disk.denied = [] })
    expect read_file_bytes("old.png") == old_mat
  })
}

test "any other mistake is reported before an output that isn't a PNG" with scenarios {
  mistake = each(
    "gone.txt",
    "--title ''",
    "--diameter 190",
    "--diameter 170 --size 10 --title {"W".repeat(30)}",
  )
  with_tool(() => {
    expect run_command("{mistake} --dpi 150 -o bad.txt")
      == CommandResult { exit_code: 2, stderr: refusal(mistake) }
  })
}
