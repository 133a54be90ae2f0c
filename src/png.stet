// Writes a sheet as a black and white PNG that says how large to print it.
import crc
import ./sheet { Sheet }
import ./zlib

const signature: [u8; 8] = [0x89, 'P', 'N', 'G', '\r', '\n', 0x1a, '\n']
const one_bit_with_palette: [u8; 5] = [1, 3, 0, 0, 0]
const white_then_black: [u8; 6] = [255, 255, 255, 0, 0, 0]
const unit_is_metre: [u8; 1] = [1]
const filter_up: u8 = 2

pub fn encode(sheet: Sheet) -> List<u8> {
  width = u32(sheet.grid.columns).be_bytes()
  height = u32(sheet.grid.rows).be_bytes()
  density = u32(sheet.grid.dots_per_metre).be_bytes()

  var file = copy signature[..]
  add_chunk(edit file, "IHDR", concat([width, height, one_bit_with_palette]))
  add_chunk(edit file, "PLTE", white_then_black)
  add_chunk(edit file, "pHYs", concat([density, density, unit_is_metre]))
  add_chunk(edit file, "IDAT", compress_rows(sheet))
  add_chunk(edit file, "IEND", [])
  file
}

fn add_chunk(edit file: List<u8>, kind: Str, contents: [u8]) {
  file.put_be32(u32(contents.size))
  file.extend(kind)
  file.extend(contents)
  file.put_be32(crc.crc32(crc.crc32(0, kind), contents))
}

// Each row is stored as its difference from the one above, which is nearly all zeros.
fn compress_rows(sheet: Sheet) -> List<u8> {
  var compressor = zlib.Compressor(), difference = copy sheet.row(0)
  for row in 0..sheet.grid.rows {
    if row > 0 {
      subtract(sheet.row(row), sheet.row(row - 1), edit difference)
    }

    compressor.add([filter_up])
    compressor.add(difference)
  }

  compressor.finish()
}

fn subtract(row: [u8], above: [u8], edit difference: [u8]) {
  require above.size == row.size, difference.size == row.size

  for i in 0..row.size { difference[i] = row[i] -% above[i] }
}
