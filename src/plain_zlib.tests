// The plain compressor, which works out each code as it goes. Tests compare the fast one with it.
import cursor/low_bits

const shortest_run = 3
const longest_run = 258
const end_of_block = 256

pub type Compressor { bits: low_bits.Writer, checksum: Adler = Adler {} }

pub fn Compressor.new() -> Compressor {
  var bits = low_bits.Writer.append_to([0x78, 0x01])
  bits.put(0b011, 3)  // There's one block, which is the last, and has fixed codes.
  Compressor { bits }
}

pub fn Compressor.add(edit self, bytes: [u8]) {
  var at = 0
  while at < bytes.size {
    byte = bytes[at]
    count = run_length(bytes[at..])
    @add_run(byte, count)
    at += count
  }
}

pub fn Compressor.finish(take self) -> List<u8> {
  @put_symbol(end_of_block)
  checksum = u32(@checksum.high * 65_536 + @checksum.low)
  var stream = @bits.finish()
  stream.put_be32(checksum)
  stream
}

// How many bytes at the start are the same as the first.
fn run_length(bytes: [u8]) -> Int {
  require bytes.size > 0

  eight = u64(bytes[0]) * 0x0101_0101_0101_0101
  var count = 1
  while count + 8 <= bytes.size and bytes.load_le64(count) == eight { count += 8 }
  while count < bytes.size and bytes[count] == bytes[0] { count += 1 }
  count
}

fn Compressor.add_run(edit self, byte: u8, count: Int) {
  @checksum.add_run(byte, count)
  @put_symbol(byte)
  var left = count - 1
  while left >= shortest_run {
    length = min(left, longest_run)
    @put_repeat(length)
    left -= length
  }

  for _ in 0..left { @put_symbol(byte) }
}

// Writes a copy of `length` bytes, from one byte back.
fn Compressor.put_repeat(edit self, length: Int) {
  require shortest_run <= length <= longest_run

  if length == longest_run {
    @put_symbol(285)
  } else {
    // After the first eight lengths, each four symbols take one more extra bit.
    beyond = length - shortest_run
    extra_bits = max(u8(beyond).bit_width() - 3, 0)
    @put_symbol(257 + 4 * extra_bits + (beyond >> extra_bits))
    @bits.put(beyond % (1 << extra_bits), extra_bits)
  }

  @bits.put(0, 5)
}

fn Compressor.put_symbol(edit self, symbol: Int) {
  (code, width) = match symbol {
    0..=143 => (0x30 + symbol, 8)
    144..=255 => (0x190 + symbol - 144, 9)
    256..=279 => (symbol - 256, 7)
    else => (0xc0 + symbol - 280, 8)
  }

  // A Huffman code goes highest bit first, unlike everything else in the stream.
  @bits.put(u16(code).reverse_bits() >> (16 - width), width)
}

type Adler { low: Int = 1, high: Int = 0 }

const adler_modulus = 65_521

fn Adler.add_run(edit self, byte: u8, count: Int) {
  @high = (@high + count * @low + count * (count + 1) / 2 * byte) % adler_modulus
  @low = (@low + count * byte) % adler_modulus
}
