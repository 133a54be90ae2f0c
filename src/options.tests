// These tests run the command, with measurements that work and others that don't.
import server/scenarios { read_file_bytes, run_command, write_file }
import ./main { refusal, with_tool }

test "a tapered cup gets a mat of the paper, dpi and size that were asked for" with scenarios {
  cup = "--mirror cone --diameter 58 --top-diameter 80"
  with_tool(() => {
    write_file("spot.txt", "dot 0 0 1\n")
    result = run_command("spot.txt {cup} --paper 450x300 --dpi 300 --size 30 -o mat.png")
    expect result.exit_code == 0 and result.stdout == ""
    expect result.stderr.starts_with(
      "Print at 100%, on 450 x 300 mm paper (300 dpi).\nThe picture will look 30 x 30 mm."
    )
  })
}

test "a tapered cup has a cup's defaults, and a pointed cone has its own" with scenarios {
  (short, long) = each(
    ("--top-diameter 80", "--top-diameter 80 --diameter 66 --height 100 --eye-distance 300"),
    ("", "--top-diameter 0 --diameter 60 --height 65 --eye-distance 0"),
  )
  with_tool(() => {
    expect run_command("tick.txt --dpi 150 --mirror cone -o a.png {short}").exit_code == 0
    expect run_command("tick.txt --dpi 150 --mirror cone -o b.png {long}").exit_code == 0
    expect read_file_bytes("a.png") == read_file_bytes("b.png")
  })
}

test "measurements that can't work are refused" with scenarios {
  with_tool(() => {
    expect refusal("--diameter 0.08").contains("has to be from 5 to 5000 mm")
    expect refusal("--eye-distance -1").contains("has to be from 0 to 5000 mm")
    expect refusal("--height nan").contains("--height")
    expect refusal("--dpi 1201").contains("has to be from 150 to 1200")
    expect refusal("--paper a9").contains("WIDTHxHEIGHT")
    expect refusal("--top-diameter 80").contains("needs --mirror cone")
    expect refusal("--eye-distance 10 --eye-height 50").contains("the eye is inside the mirror")
    expect refusal("--eye-distance 20 --eye-height 80").contains("the eye is inside the mirror")
    expect refusal("--diameter 190").contains("doesn't fit inside the paper's margins")
    expect refusal("--eye-distance 0").contains("doesn't show enough of the paper")
    expect refusal("--mirror cone --height 20").contains("doesn't show enough of the paper")
    expect refusal("tick.txt --eye-distance 0 --size 30").contains("none of the drawing lands")
  })
}

test "an eye that touches a cone's tip is refused" with scenarios {
  options = each(
    "--diameter 110.0826 --height 5000 --eye-height 5000",
    "--diameter 105.8 --height 310.05 --eye-height 309.99 --eye-distance 0.011",
    "--eye-height 65.001",
  )
  with_tool(() => {
    expect refusal("--mirror cone {options}") == "mirror-mat: the eye is inside the mirror\n"
  })
}
