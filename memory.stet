// A region's bytes, seen as lines, as words and as bits.

pub const line_size = 64
pub const word_size = 8
pub const bits_per_line = line_size * 8

pub fn line_bytes(words: [u64; 8]) -> [u8; line_size] {
  claim every i in 0..8 { result.load_le64(i * word_size) == words[i] }

  var bytes = [u8(0); line_size]
  for i in 0..8 { bytes.store_le64(i * word_size, words[i]) }
  bytes
}

pub fn line_words(image: [u8], line: Int) -> [u64; 8] {
  require 0 <= line < image.size / line_size

  claim every i in 0..8 {
    result[i] == image.load_le64(line * line_size + i * word_size)
  }

  var words = [u64(0); 8]
  for i in 0..8 { words[i] = image.load_le64(line * line_size + i * word_size) }
  words
}

pub fn with_bit(word: u64, bit: Int, is_set: Bool) -> u64 {
  require 0 <= bit < 64

  claim every other in 0..64 {
    has_bit(result, other) == if other == bit { is_set } else { has_bit(word, other) }
  }

  if is_set { word | (u64(1) << bit) } else { word & ~(u64(1) << bit) }
}

pub fn has_bit(word: u64, bit: Int) -> Bool {
  require 0 <= bit < 64

  ((word >> bit) & 1) == 1
}

pub spec fn is_same_outside(now: [u8], was: [u8], from: Int, to: Int) -> Bool {
  now.size == was.size and every at in 0..now.size { from <= at < to or now[at] == was[at] }
}

// Bits are numbered from the lowest of the first byte.
pub spec fn bit_of(image: [u8], bit: Int) -> Bool {
  0 <= bit < 8 * image.size and ((image[bit / 8] >> (bit % 8)) & 1) == 1
}

// Whether two bits now have that value, and no others have changed.
pub spec fn has_bits_written(now: [u8], was: [u8], first: Int, last: Int, is_set: Bool) -> Bool {
  every bit in 0..8 * now.size {
    bit_of(now, bit) == if bit == first or bit == last { is_set } else { bit_of(was, bit) }
  }
}

pub proof fn same_words(a: [u8], b: [u8], line: Int) {
  require a.size == b.size, 0 <= line < a.size / line_size
  require every at in line * line_size..(line + 1) * line_size { a[at] == b[at] }

  claim line_words(a, line) == line_words(b, line)
}

pub proof fn bits_of_word(image: [u8], at: Int) {
  require 0 <= at <= image.size - word_size

  claim every bit in 8 * at..8 * at + 64 {
    bit_of(image, bit) == has_bit(image.load_le64(at), bit - 8 * at)
  } by {
    bit_of_byte(image.load_le64(at), bit / 8 - at, bit % 8)
  }
}

proof fn bit_of_byte(word: u64, byte: Int, bit: Int) {
  require 0 <= byte < 8, 0 <= bit < 8

  claim has_bit(word, 8 * byte + bit) == (((byte_of(word, byte) >> bit) & 1) == 1)
}

pub proof fn storing_a_bit(now: [u8], was: [u8], bit: Size, is_set: Bool) {
  spec at = bit / 64 * word_size

  require at + word_size <= was.size, is_same_outside(now, was, at, at + word_size)
  require now.load_le64(at) == with_bit(was.load_le64(at), bit % 64, is_set)

  claim has_bits_written(now, was, bit, bit, is_set)

  bits_of_word(now, at)
  bits_of_word(was, at)
}

pub proof fn same_bits(a: [u8], b: [u8]) {
  require a.size == b.size, every bit in 0..8 * a.size { bit_of(a, bit) == bit_of(b, bit) }

  claim a == b

  prove every at in 0..a.size { a[at] == b[at] } by {
    prove every bit in 0..8 { bit_of(a, 8 * at + bit) == bit_of(b, 8 * at + bit) }
  }
}
