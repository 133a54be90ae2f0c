// Writes a sheet as a black and white PNG that says how large to print it.
import crc
import ./paper { Grid }
import ./sheet { Sheet }
import ./zlib

const signature: [u8; 8] = [0x89, 'P', 'N', 'G', '\r', '\n', 0x1a, '\n']
const one_bit_with_palette: [u8; 5] = [1, 3, 0, 0, 0]
const white_then_black: [u8; 6] = [255, 255, 255, 0, 0, 0]
const unit_is_metre: [u8; 1] = [1]
const filter_up: u8 = 2

// `parts` are the mat's compressed bands, from the top down.
pub fn encode(grid: Grid, parts: [zlib.Part]) -> List<u8> {
  width = u32(grid.columns).be_bytes()
  height = u32(grid.rows).be_bytes()
  density = u32(grid.dots_per_metre).be_bytes()

  var file = copy signature[..]
  add_chunk(edit file, "IHDR", concat([width, height, one_bit_with_palette]))
  add_chunk(edit file, "PLTE", white_then_black)
  add_chunk(edit file, "pHYs", concat([density, density, unit_is_metre]))
  write_chunk(edit file, "IDAT", (edit out) => zlib.join(parts, edit out))
  add_chunk(edit file, "IEND", [])
  file
}

fn add_chunk(edit file: List<u8>, kind: Str, contents: [u8]) {
  write_chunk(edit file, kind, (edit out) => out.extend(contents))
}

// `append` adds the chunk's contents straight to the file.
fn write_chunk(edit file: List<u8>, kind: Str, append: fn(edit List<u8>)) {
  start = file.size
  file.put_be32(0)
  file.extend(kind)
  append(edit file)
  file.store_be32(start, u32(file.size - start - 8))
  file.put_be32(crc.crc32(0, file[start + 4..]))
}

// Each row is stored as its difference from the one above, which is nearly all zeros.
pub fn compress(sheet: Sheet) -> zlib.Part {
  var part = zlib.Part(), difference = copy sheet.row(sheet.start)
  for row in sheet.start..sheet.end {
    if row > 0 {
      subtract(sheet.row(row), sheet.row(row - 1), edit difference)
    }

    part.add(filter_up, difference)
  }

  part
}

simd fn subtract(row: [u8], above: [u8], edit difference: [u8]) {
  require above.size == row.size, difference.size == row.size

  for i in 0..row.size { difference[i] = row[i] -% above[i] }
}
