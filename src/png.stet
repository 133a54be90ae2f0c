// Writes a sheet as a black and white PNG that says how large to print it.
import crc
import ./paper { Grid }
import ./sheet { Sheet }
import ./zlib

const signature: [u8; 8] = [0x89, 'P', 'N', 'G', '\r', '\n', 0x1a, '\n']
const one_bit_with_palette: [u8; 5] = [1, 3, 0, 0, 0]
const white_then_black: [u8; 6] = [255, 255, 255, 0, 0, 0]
const unit_is_metre: [u8; 1] = [1]
const filter_up: u8 = 2

// `parts` are the mat's compressed bands, from the top down.
pub data Image { grid: Grid, parts: List<zlib.Part> }

// Passes the file to `add` in pieces, so that it's never all in memory a second time.
pub fn Image.write<E>(self, add: fn([u8]) fails E) {
  width = u32(@grid.columns).be_bytes()
  height = u32(@grid.rows).be_bytes()
  density = u32(@grid.dots_per_metre).be_bytes()

  add(signature)
  add(chunk("IHDR", concat([width, height, one_bit_with_palette])))
  add(chunk("PLTE", white_then_black))
  add(chunk("pHYs", concat([density, density, unit_is_metre])))

  add(concat([u32(zlib.stream_size(@parts)).be_bytes(), "IDAT"]))
  var checksum = crc.crc32(0, "IDAT")
  zlib.write_stream(@parts, piece => {
    checksum = crc.crc32(checksum, piece)
    add(piece)
  })

  add(checksum.be_bytes())
  add(chunk("IEND", []))
}

fn chunk(kind: Str, contents: [u8]) -> List<u8> {
  checksum = crc.crc32(crc.crc32(0, kind), contents)
  concat([u32(contents.size).be_bytes(), kind, contents, checksum.be_bytes()])
}

// Each row is stored as its difference from the one above, which is nearly all zeros.
pub fn compress(sheet: Sheet) -> zlib.Part {
  var part = zlib.Part(), difference = copy sheet.row(sheet.start)
  for row in sheet.start..sheet.end {
    if row > 0 {
      subtract(sheet.row(row), sheet.row(row - 1), edit difference)
    }

    part.add(filter_up, difference)
  }

  part.trimmed()
}

simd fn subtract(row: [u8], above: [u8], edit difference: [u8]) {
  require above.size == row.size, difference.size == row.size

  for i in 0..row.size { difference[i] = row[i] -% above[i] }
}
