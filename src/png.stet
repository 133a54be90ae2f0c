// Writes a sheet as a black and white PNG that says how large to print it.
import crc
import ./paper { Grid }
import ./sheet { Sheet }
import ./zlib

pub const signature: [u8; 8] = [0x89, 'P', 'N', 'G', '\r', '\n', 0x1a, '\n']
const one_bit_with_palette: [u8; 5] = [1, 3, 0, 0, 0]
const white_then_black: [u8; 6] = [255, 255, 255, 0, 0, 0]
const unit_is_metre: [u8; 1] = [1]
const filter_up: u8 = 2

// `parts` are the mat's compressed bands, from the top down.
pub type Image { grid: Grid, parts: List<zlib.Part> }

// Passes the file to `add` in pieces, so that it's never all in memory a second time.
pub fn Image.write<E>(self, add: fn([u8]) fails E) {
  width = u32(@grid.columns).be_bytes()
  height = u32(@grid.rows).be_bytes()
  density = u32(@grid.dots_per_metre).be_bytes()

  add(signature)
  add(chunk("IHDR", concat([width, height, one_bit_with_palette])))
  add(chunk("PLTE", white_then_black))
  add(chunk("pHYs", concat([density, density, unit_is_metre])))

  add(concat([u32(zlib.stream_size(@parts)).be_bytes(), "IDAT"]))
  var checksum = crc.crc32(0, "IDAT")
  zlib.write_stream(@parts, piece => {
    checksum = crc.crc32(checksum, piece)
    add(piece)
  })

  add(checksum.be_bytes())
  add(chunk("IEND", []))
}

fn chunk(kind: Str, contents: [u8]) -> List<u8> {
  checksum = crc.crc32(crc.crc32(0, kind), contents)
  concat([u32(contents.size).be_bytes(), kind, contents, checksum.be_bytes()])
}

// A band of an image. Each row is stored as its change from the one above, which is nearly all
// zeros. So the first row can't be compressed until the band above has been made.
pub type Stripe {
  pub readonly start: u16,
  pub readonly end: u16,
  first: List<u8>,
  rest: zlib.Part,
  last: List<u8>,
}

pub fn compress(sheet: Sheet) -> Stripe {
  // The rows after the first are all there, in order.
  claim (result.start, result.end) == (sheet.start, sheet.end)
  claim result.first == sheet.row(sheet.start) and result.last == sheet.row(sheet.end - 1)
  claim result.rest.lines.size == sheet.end - sheet.start - 1
  claim every k, line in result.rest.lines {
    turns_into(line, sheet.row(sheet.start + k), sheet.row(sheet.start + k + 1))
  }

  var rest = zlib.Part(), change = copy sheet.row(sheet.start)
  for row in Int(sheet.start) + 1..sheet.end {
    add_row(edit rest, sheet.row(row - 1), sheet.row(row), edit change)
  }

  Stripe {
    start: sheet.start,
    end: sheet.end,
    first: sheet.row(sheet.start),
    rest: rest.trimmed(),
    last: sheet.row(sheet.end - 1),
  }
}

// Puts a mat's bands together, from the top down.
pub fn Image.join(grid: Grid, take stripes: List<Stripe>) -> Image {
  require stripes.size > 0, stripes[0].start == 0, stripes[stripes.size - 1].end == grid.rows
  require every i in 1..stripes.size { stripes[i].start == stripes[i - 1].end }

  // Each band's first row comes out as it was inked, whatever the band above it holds.
  claim result.grid == grid and result.parts.size == 2 * (old stripes).size
  claim has_stripes(result.parts, old stripes, (old stripes).size)

  var parts = List<zlib.Part>()
  var above = List.filled(stripes[0].first.size, u8(0)), change = copy above
  for i, stripe in take stripes {
    invariant parts.size == 2 * i and has_stripes(parts, old stripes, i)
    invariant above == row_above(old stripes, i)

    Stripe { first, rest, last, .. } = take stripe
    var join = zlib.Part()
    add_row(edit join, above, first, edit change)
    parts.push(join.trimmed())
    parts.push(rest)
    above = last
  }

  Image { grid, parts }
}

// `change` is only scratch space.
simd fn add_row(edit part: zlib.Part, above: [u8], row: [u8], edit change: [u8]) {
  require above.size == row.size, change.size == row.size
  claim part.lines == (old part).lines + [[filter_up] + change]
  claim turns_into([filter_up] + change, above, row)

  for i in 0..row.size { change[i] = row[i] -% above[i] }
  part.add(filter_up, change)
}

// Whether a PNG reader that has just decoded the row `above` makes `row` of the next line.
spec fn turns_into(line: [u8], above: [u8], row: [u8]) -> Bool {
  line.size == row.size + 1
    and above.size == row.size
    and line[0] == 2
    and every i in 0..row.size { (above[i] + line[i + 1]) % 256 == row[i] }
}

// Whether the parts begin with the first `count` stripes, as two parts each.
spec fn has_stripes(parts: [zlib.Part], stripes: [Stripe], count: Int) -> Bool {
  count <= stripes.size and 2 * count <= parts.size and every i in 0..count {
    parts[2 * i].lines.size == 1
      and turns_into(parts[2 * i].lines[0], row_above(stripes, i), stripes[i].first)
      and identical(parts[2 * i + 1], stripes[i].rest)
  }
}

// A reader takes the row above the image to be blank.
spec fn row_above(stripes: [Stripe], i: Int) -> [u8] {
  require 0 <= i <= stripes.size, stripes.size > 0

  if i == 0 { repeated_byte(0, stripes[0].first.size) } else { stripes[i - 1].last }
}
