import ./png_reader { inflate }

fn compress(pieces: [List<u8>]) -> List<u8> {
  var compressor = Compressor()
  for piece in pieces { compressor.add(piece) }
  compressor.finish()
}

test "the stream is the one that zlib makes for a short text" {
  expect compress([copy "abc".bytes])
    == [0x78, 0x01, 0x4b, 0x4c, 0x4a, 0x06, 0x00, 0x02, 0x4d, 0x01, 0x27]
}

test "a run of any length reads back" {
  for count in 0..=530 {
    run = List.filled(count, u8(200))
    expect inflate(compress([run])) == run
  }
}

test "any pieces read back" (runs: List<(u8, u8)>, noise: List<u8>) {
  bytes = runs.flat_map(((byte, count)) => List.filled(count, byte))
  expect inflate(compress([bytes, noise, bytes])) == bytes + noise + bytes
}
