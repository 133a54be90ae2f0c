import ./plain_zlib
import ./png_reader { inflate }

fn join(parts: [Part]) -> List<u8> {
  var stream = List<u8>()
  write_stream(parts, piece => stream.extend(piece))
  expect stream.size == stream_size(parts)
  stream
}

// Each piece's first byte is its lead, and each piece is a part.
fn compress(pieces: [List<u8>]) -> List<u8> {
  parts = pieces.map(piece => {
    var part = Part()
    if piece.first() is some(lead) { part.add(lead, piece[1..]) }
    part
  })

  join(parts)
}

test "the stream is the one that zlib makes for a short text" {
  expect compress([copy "abc".bytes])
    == [0x78, 0x01, 0x4b, 0x4c, 0x4a, 0x06, 0x00, 0x02, 0x4d, 0x01, 0x27]
}

test "a run of any length reads back" {
  for count in 0..=530 {
    run = List.filled(count, u8(200))
    expect inflate(compress([run])) == run
  }
}

test "any pieces read back" (runs: List<(u8, u8)>, noise: List<u8>) {
  bytes = runs.flat_map(((byte, count)) => List.filled(count, byte))
  expect inflate(compress([bytes, noise, bytes])) == bytes + noise + bytes
}

test "the stream is the plain compressor's" (shape: List<List<List<(u8, u8)>>>) {
  var plain = plain_zlib.Compressor(), parts = List<Part>()
  for rows in shape.first_items(4) {
    var part = Part()
    for runs in rows.first_items(4) {
      row = runs.flat_map(
        ((byte, n)) => List.filled(if n < 200 { n % 5 } else { 3 * Int(n) }, byte)
      )
      part.add(2, row)
      plain.add([2])
      plain.add(row)
    }

    parts.push(part.trimmed())
  }

  expect join(parts) == plain.finish()
}
