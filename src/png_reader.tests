// Reads back the kind of PNG that the program writes, for tests. It follows the RFCs' own tables.
import crc
import cursor/low_bits

const run_lengths = [
  3, 4, 5, 6, 7, 8, 9, 10, 11, 13, 15, 17, 19, 23, 27, 31, 35, 43, 51, 59, 67, 83, 99, 115, 131,
  163, 195, 227, 258,
]

const extra_bits = [
  0, 0, 0, 0, 0, 0, 0, 0, 1, 1, 1, 1, 2, 2, 2, 2, 3, 3, 3, 3, 4, 4, 4, 4, 5, 5, 5, 5, 0,
]

fn read_symbol(edit bits: low_bits.Reader) -> Int {
  var code = 0
  for _ in 0..7 { code = code * 2 + bits.unsigned(1) }
  if code <= 0b0010111 { return 256 + code }
  code = code * 2 + bits.unsigned(1)
  if code <= 0b10111111 { return code - 0b00110000 }
  if code <= 0b11000111 { return 280 + code - 0b11000000 }
  144 + code * 2 + bits.unsigned(1) - 0b110010000
}

pub fn inflate(stream: [u8]) -> List<u8> {
  var bits = low_bits.reader(stream[2..]), bytes = List<u8>()
  expect stream.be16(0) == 0x7801 and bits.unsigned(3) == 0b011
  loop {
    symbol = read_symbol(edit bits)
    if symbol == 256 { break }
    if symbol < 256 {
      bytes.push(u8(symbol))
    } else {
      length = run_lengths[symbol - 257] + bits.unsigned(extra_bits[symbol - 257])
      expect bits.unsigned(5) == 0
      bytes.grow_by(length, bytes[bytes.size - 1])
    }
  }

  var low = 1, high = 0
  for byte in bytes {
    low = (low + byte) % 65_521
    high = (high + low) % 65_521
  }

  _ = bits.align()
  expect bits.remaining() == 32 and stream.be32(stream.size - 4) == u32(high * 65_536 + low)
  bytes
}

pub data Image { columns: Int, rows: List<List<u8>>, dots_per_metre: Int }

pub fn Image.is_black(self, column: Int, row: Int) -> Bool {
  ((@rows[row][column / 8] >> (7 - column % 8)) & 1) == 1
}

pub fn read(file: [u8]) -> Image {
  expect file.be64(0) == 0x8950_4e47_0d0a_1a0a
  var chunks = Map<Text, List<u8>>(), at = 8
  while at < file.size {
    end = at + 8 + file.load_be32(at)
    expect file.load_be32(end) == crc.crc32(0, file[at + 4..end])
    chunks[file[at + 4..at + 8].utf8_lossy()] = copy file[at + 8..end]
    at = end + 4
  }

  expect chunks.keys() == ["IHDR", "PLTE", "pHYs", "IDAT", "IEND"]
  header = chunks["IHDR"]
  density = chunks["pHYs"]
  expect header[8..] == [1, 3, 0, 0, 0] and chunks["PLTE"] == [255, 255, 255, 0, 0, 0]
  expect density[..4] == density[4..8] and density[8] == 1

  columns = Int(header.load_be32(0))
  var rows = List<List<u8>>(), pixels = List.filled(columns.ceil_div(8), u8(0))
  filtered = inflate(chunks["IDAT"])
  for line in filtered.chunks(pixels.size + 1) {
    expect line[0] == 2
    for i in 0..pixels.size { pixels[i] = pixels[i] +% line[i + 1] }
    rows.push(pixels)
  }

  expect rows.size == header.load_be32(4)
  Image { columns, rows, dots_per_metre: density.load_be32(0) }
}
