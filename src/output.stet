// Saves a mat, but never over a file that has something other than a PNG in it.
import cli
import io
import ./failure { Failure }
import ./png

// A mat is added to one of these, and replaces nothing, even if the shell has sent it to a file.
const streams = "/dev/stdout /dev/stderr /dev/fd/1 /dev/fd/2 /proc/self/fd/1 /proc/self/fd/2"

pub fn is_stream(out: cli.File) -> Bool { streams.words().has(out.text()) }

// Whether it's new, empty or not an ordinary file, or begins as a PNG does.
fn may_replace(path: Path) -> Bool {
  claim never uses files except [files.read]
  claim if succeeds { io.stat(path) returned _ }
  claim every io.stat returned found {
    every contents: List<u8> {
      if succeeds and io.holds(path.display(), contents) {
        result
          == if found is some(stat) and stat.kind == :file and stat.size != 0 {
            contents.starts_with([137, 80, 78, 71, 13, 10, 26, 10])
          } else {
            true
          }
      }
    }
  }

  stat = io.stat(path) else return true
  if stat.kind != :file or stat.size == 0 { return true }
  io.open(path).read_exact(0, png.signature.size) is some(start) and start == png.signature
}

pub fn save(image: png.Image, out: cli.File) {
  {
    if not (is_stream(out) or may_replace(out.path())) {
      fail Failure.bad_input("{out.text()}: it isn't a PNG, so it wasn't replaced")
    }

    io.save_or_print(out.path(), add => image.write(add))
  } catch io.Error(e) {
    fail Failure.not_saved("{e}")
  }
}
