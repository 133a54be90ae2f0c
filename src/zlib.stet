// Compresses bytes as a zlib stream (RFC 1950 and 1951). It only shortens runs of one byte, and
// uses the fixed Huffman codes. That's enough for a mat, which is mostly blank.
import masks
import cursor/low_bits

const shortest_run = 3
const longest_run = 258
const end_of_block = 256

// A stretch of a stream. Parts don't refer to each other, so each can be made on its own core.
// `lines` is what it has been given to compress, for proofs about that.
pub type Part {
  bits: Bits = Bits {},
  checksum: Adler = Adler {},
  pub readonly lines: ProofOnly<List<List<u8>>> = proof_only([]),
}

pub fn Part.new() -> Part { Part {} }

// Gives up a finished part's spare room.
pub fn Part.trimmed(self) -> Part {
  Bits { at, word, count, .. } = @bits
  bytes = copy @bits.bytes.first_items(at + 8)
  Part { bits: Bits { bytes, at, word, count }, checksum: @checksum, lines: @lines }
}

// The stream's header, and then that of its one block, which is the last and has fixed codes.
const header = [Code { bits: 0x0178, width: 16 }, Code { bits: 0b011, width: 3 }]

// The number of bytes in the stream that `parts` make up.
pub fn stream_size(parts: [Part]) -> Int {
  framing = header.sum(code => Int(code.width)) + code_of(end_of_block).width
  (framing + parts.sum(part => 8 * part.bits.at + part.bits.count)).ceil_div(8) + 4
}

// Passes that stream to `add`, a part at a time.
pub fn write_stream<E>(parts: [Part], add: fn([u8]) fails E) {
  var bits = Bits {}, checksum = Adler {}
  for code in header { bits.put(code) }
  for part in parts {
    bits.append(part.bits)
    checksum.append(part.checksum)
    add(bits.bytes[..bits.at])
    bits.at = 0
  }

  bits.put(code_of(end_of_block))
  bits.put(Code { bits: 0, width: 7 })  // This finishes the last byte.
  add(bits.bytes[..bits.at])
  add(checksum.value().be_bytes())
}

// How many bytes are searched at once for the ends of runs.
const block = 64

// Adds one byte that's kept out of any run, and then `bytes`.
pub simd fn Part.add(edit self, lead: u8, bytes: [u8]) {
  claim @lines == old @lines + [[lead] + bytes]

  @lines = proof_only(@lines + [[lead] + bytes])
  @bits.make_room(2 * (bytes.size + 1))  // No byte takes more than nine bits.

  // These are copied out so that they stay in registers.
  var at = @bits.at, word = @bits.word, count = @bits.count
  edit out = @bits.bytes[..]
  put_run(lead, 1, edit out, edit at, edit word, edit count)
  var sum = Int(lead), twice_weighted = 2 * Int(lead) * (bytes.size + 1), start = 0
  for first in 0..bytes.size by block {
    var ends = run_ends(bytes, first)
    while ends != 0 {
      end = first + masks.first_set_bit(ends) + 1
      ends = masks.clear_first_set_bit(ends)
      byte = bytes[start]
      put_run(byte, end - start, edit out, edit at, edit word, edit count)
      sum += byte * (end - start)
      twice_weighted += byte * (end - start) * (2 * bytes.size + 1 - start - end)
      start = end
    }
  }

  (@bits.at, @bits.word, @bits.count) = (at, word, count)
  @checksum.append(Adler { size: bytes.size + 1, sum, weighted: twice_weighted / 2 })
}

// Returns a bit for each byte of the block at `first` that's the last of its run.
inline fn run_ends(bytes: [u8], first: Int) -> u64 {
  require 0 <= first < bytes.size

  if first + block < bytes.size { return changes(bytes[first..=first + block]) }
  left = bytes.size - first
  var ends = u64(1) << (left - 1)
  if bytes.size > block {
    return ends | (changes(bytes[bytes.size - block - 1..]) >> 1 >> (block - left))
  }

  for k in 0..left - 1 { ends |= u64(bytes[first + k] != bytes[first + k + 1]) << k }
  ends
}

inline fn changes(bytes: [u8]) -> u64 {
  require bytes.size == block + 1

  masks.bitmask_x64(k => bytes[k] != bytes[k + 1])
}

inline fn put_run(
  byte: u8,
  length: Int,
  edit out: [u8],
  edit at: Int,
  edit word: u64,
  edit count: Int,
) {
  require length > 0

  literal = literals[byte]
  low_bits.add_bits(edit word, edit count, literal[1].bits, literal[1].width)
  var left = length - 1
  while left > longest_run {
    low_bits.add_bits(edit word, edit count, repeats[longest_run].bits, repeats[longest_run].width)
    low_bits.flush_bytes(edit out, edit at, edit word, edit count)
    left -= longest_run
  }

  // The rest is a repeat or up to two literals. Whichever doesn't apply is empty.
  (repeat, again) = (repeats[left], literal[min(left, shortest_run)])
  low_bits.add_bits(edit word, edit count, repeat.bits | again.bits, repeat.width | again.width)
  low_bits.flush_bytes(edit out, edit at, edit word, edit count)
}

// Some bits, in the order that they're written, which is lowest first.
data Code { bits: u32 = 0, width: u8 where it <= 18 = 0 }

fn Code.then(self, next: Code) -> Code {
  Code { bits: @bits | (next.bits << @width), width: @width + next.width }
}

// For each byte, the codes for having it 0, 1 and 2 times. Three times is a repeat's job.
const literals: List<[Code; 4]> = List.filled_by(256, byte => {
  [Code {}, code_of(byte), code_of(byte).then(code_of(byte)), Code {}]
})

// For each length, the code for a copy of that many bytes from one byte back.
const repeats: List<Code> = List.filled_by(longest_run + 1, length => repeat_code(length))

fn repeat_code(length: Int) -> Code {
  one_back = Code { bits: 0, width: 5 }
  if length < shortest_run { return Code {} }
  if length == longest_run { return code_of(285).then(one_back) }

  // After the first eight lengths, each four symbols take one more extra bit.
  beyond = length - shortest_run
  extra_bits = max(u8(beyond).bit_width() - 3, 0)
  code_of(257 + 4 * extra_bits + (beyond >> extra_bits))
    .then(Code { bits: u32(beyond % (1 << extra_bits)), width: u8(extra_bits) })
    .then(one_back)
}

fn code_of(symbol: Int) -> Code {
  (code, width) = match symbol {
    0..=143 => (0x30 + symbol, 8)
    144..=255 => (0x190 + symbol - 144, 9)
    256..=279 => (symbol - 256, 7)
    else => (0xc0 + symbol - 280, 8)
  }

  // A Huffman code goes highest bit first, unlike everything else in the stream.
  Code { bits: u16(code).reverse_bits() >> (16 - width), width: u8(width) }
}

// The bytes before `at` are finished, and `count` more bits wait in `word`.
type Bits { bytes: List<u8> = [], at: Int = 0, word: u64 = 0, count: Int = 0 }

// A flush stores a whole word, however few bytes it finishes.
fn Bits.make_room(edit self, size: Int) { @bytes.grow_to(@at + size + 8, 0) }

fn Bits.put(edit self, code: Code) {
  @make_room(4)
  @put_word(code.bits, code.width)
}

inline fn Bits.put_word(edit self, value: u64, width: Int) {
  low_bits.add_bits(edit @word, edit @count, value, width)
  low_bits.flush_bytes(edit @bytes, edit @at, edit @word, edit @count)
}

fn Bits.append(edit self, other: Bits) {
  @make_room(other.at + 1)
  for at in 0..other.at by 7 {
    @put_word(other.bytes.load_le64(at), 8 * min(other.at - at, 7))
  }

  @put_word(other.word, other.count)
}

// `weighted` counts the last byte once, the one before it twice, and so on.
type Adler { size: Int = 0, sum: Int = 0, weighted: Int = 0 }

const adler_modulus = 65_521

fn Adler.append(edit self, next: Adler) {
  @weighted = (@weighted + next.size * @sum + next.weighted) % adler_modulus
  @sum = (@sum + next.sum) % adler_modulus
  @size += next.size
}

fn Adler.value(self) -> u32 {
  u32((@weighted + @size) % adler_modulus * 65_536 + (@sum + 1) % adler_modulus)
}
