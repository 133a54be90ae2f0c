// Bytes as a row of bits, which are numbered from the highest bit of the first byte.

pub spec fn is_set(bytes: [u8], number: Int) -> Bool {
  0 <= number < 8 * bytes.size and has_bit(bytes[number / 8], 7 - number % 8)
}

pub inline fn set_bit(edit bytes: [u8], number: Size) {
  claim every n: Int { is_set(bytes, n) == (is_set(old bytes, n) or n == number) }

  bytes[number / 8] |= u8(128) >> (number % 8)
}

// Sets those of the 64 bits from byte `at` that are set in `word`, highest first.
pub inline fn set_bits(edit bytes: [u8], at: Int, word: u64) {
  claim every n: Int {
    is_set(bytes, n) == (is_set(old bytes, n) or has_bit(word, 63 - (n - 8 * at)))
  }

  bytes.store_be64(at, bytes.load_be64(at) | word)
  prove every n in 8 * at..8 * at + 64 {
    is_set(bytes, n) == (is_set(old bytes, n) or has_bit(word, 63 - (n - 8 * at)))
  } by {
    word_has_bytes(old bytes, at, n)
    word_has_bytes(bytes, at, n)
    bit_of_either((old bytes).load_be64(at), word, 63 - (n - 8 * at))
  }
}

pub proof fn bits_before(word: u64, end: Int) {
  require 0 <= end < 64
  claim every k in 0..64 {
    has_bit(word & ~(~u64(0) >> end), 63 - k) == (has_bit(word, 63 - k) and k < end)
  }
}

proof fn bit_of_either(a: u64, b: u64, k: Int) {
  claim has_bit(a | b, k) == (has_bit(a, k) or has_bit(b, k))
}

proof fn word_has_bytes(bytes: [u8], at: Int, n: Int) {
  require 0 <= at, at + 8 <= bytes.size, 8 * at <= n < 8 * at + 64
  claim is_set(bytes, n) == has_bit(bytes.load_be64(at), 63 - (n - 8 * at))

  word = bytes.load_be64(at)
  place = n / 8 - at
  prove bytes[n / 8] == (word >> (56 - 8 * place)) & 255
  bit_of_byte(word, place, n % 8)
}

proof fn bit_of_byte(word: u64, place: Int, k: Int) {
  require 0 <= place < 8, 0 <= k < 8
  claim has_bit((word >> (56 - 8 * place)) & 255, 7 - k) == has_bit(word, 63 - (8 * place + k))
}
