// The allocation bitmap, which is the durable record of what's in use.
//
// Each line of the region has two bits: one says that a block starts there, and the next that a
// block ends there. So a block of any size is allocated or freed by changing just two bits, and the
// bitmap alone gives every block's size.
part bitmap_terms

import ./free_space { Extent, FreeSpace }
import ./layout { Damaged, Layout, lines_per_bitmap_line }
import ./memory { bit_of, bits_of_word, bits_per_line, has_bit, line_size, word_size }
import ./region { Region }

fn start_bit(extent: Extent) -> Int { 2 * extent.first }
fn end_bit(extent: Extent) -> Int { 2 * extent.end() - 1 }

// Whether that bit of the region is one of the two that mark the block.
pub spec fn is_mark(layout: Layout, extent: Extent, bit: Int) -> Bool {
  position = bit - layout.bitmap_line * bits_per_line
  position == 2 * extent.first or position == 2 * (extent.first + extent.lines) - 1
}

// Returns the part of a region's bytes that is its bitmap.
pub fn bitmap_of(image: [u8], layout: Layout) -> [u8] {
  require layout.first_block_line * line_size <= image.size

  image[layout.bitmap_line * line_size..layout.first_block_line * line_size]
}

// Sets or clears a block's two bits, and flushes them. Doing so again changes nothing.
pub fn mark(edit region: Region, layout: Layout, extent: Extent, is_allocated: Bool) {
  claim region.flushes <= old region.flushes + 2 and region.fences == old region.fences

  start = layout.bitmap_line * bits_per_line + start_bit(extent)
  end = layout.bitmap_line * bits_per_line + end_bit(extent)
  region.write_bits(start, end, is_allocated)
}

fn is_set(bitmap: [u8], bit: Size) -> Bool {
  claim result == bit_of(bitmap, bit)

  proof if bit / 64 * word_size + word_size <= bitmap.size {
    bits_of_word(bitmap, bit / 64 * word_size)
  }

  has_bit(bitmap.load_le64(bit / 64 * word_size), bit % 64)
}

fn lines_covered(bitmap: [u8]) -> Int { bitmap.size / line_size * lines_per_bitmap_line }

// Whether a block starts at that line.
pub fn starts_block(image: [u8], layout: Layout, line: Size) -> Bool {
  require byte_for(layout, line) < image.size

  ((image[byte_for(layout, line)] >> (line % 4 * 2)) & 1) == 1
}

// Returns the offset in the region of the byte that has a line's bits.
pub fn byte_for(layout: Layout, line: Size) -> Int { layout.bitmap_line * line_size + line / 4 }

// Whether the extent is exactly one allocated block.
pub fn is_block(bitmap: [u8], extent: Extent) -> Bool {
  require extent.end() <= lines_covered(bitmap)

  claim result == has_block(bitmap, extent)

  is_set(bitmap, start_bit(extent))
    and next_set_bit(bitmap, start_bit(extent) + 1) == end_bit(extent)
}

fn next_set_bit(bitmap: [u8], from: Size) -> Int? {
  claim if result is some(bit) { bit >= from and bit_of(bitmap, bit) }
  claim is_clear(bitmap, from, result else (bitmap.size / word_size * 64))

  var wanted = u64.max_value() <<% (from % 64)
  for word in from / 64..bitmap.size / word_size {
    invariant is_clear(bitmap, from, word * 64)
    invariant every bit in 0..64 { has_bit(wanted, bit) == (word * 64 + bit >= from) }

    proof bits_of_word(bitmap, word * word_size)
    found = bitmap.load_le64(word * word_size) & wanted
    prove every bit in word * 64..word * 64 + 64 {
      has_bit(found, bit - word * 64) == (bit >= from and bit_of(bitmap, bit))
    }

    prove every bit in 0..found.trailing_zeros() { not has_bit(found, bit) }
    if found != 0 { return word * 64 + found.trailing_zeros() }
    wanted = u64.max_value()
  }

  none
}

// Rebuilds the free lists from the gaps between blocks, and counts the blocks. It's given only the
// bitmap, so it can't look at what they hold.
pub fn scan(bitmap: [u8], layout: Layout) -> (FreeSpace, Int) fails Damaged {
  require bitmap.size % word_size == 0

  // The free lines are just those that are for blocks, and aren't in one.
  claim succeeds == is_sound(bitmap, layout)
  claim if succeeds { has_gaps(result.0, bitmap, layout, layout.line_count) }

  spec var done: Int = 0  // The bit after the latest one that was found set.
  var space = FreeSpace.new(layout.line_count), blocks = 0
  var gap_start = layout.first_block_line, is_in_block = false
  for word in 0..bitmap.size / word_size {
    invariant 0 <= done <= word * 64, is_clear(bitmap, done, word * 64)

    var bits = bitmap.load_le64(word * word_size)
    proof bits_of_word(bitmap, word * word_size)
    while bits != 0 {
      invariant every bit in word * 64..word * 64 + 64 {
        has_bit(bits, bit - word * 64) == (bit >= done and bit_of(bitmap, bit))
      }

      invariant has_scanned(bitmap, layout, done, gap_start, is_in_block, space)
      decreases bits

      bit = word * 64 + bits.trailing_zeros()
      prove bit >= done, bit_of(bitmap, bit), is_clear(bitmap, done, bit)
      proof skipping_clear_bits(bitmap, done, bit)
      spec done = bit + 1
      bits &= bits - 1
      line = bit / 2
      is_end = bit % 2 == 1
      if is_end != is_in_block or not (gap_start <= line < layout.line_count) {
        fail Damaged.bitmap
      }

      if is_end {
        gap_start = line + 1
        blocks += 1
      } else {
        release_gap(edit space, gap_start, line)
      }

      is_in_block = not is_end
    }
  }

  proof skipping_clear_bits(bitmap, done, 2 * layout.line_count)
  if is_in_block { fail Damaged.bitmap }
  release_gap(edit space, gap_start, layout.line_count)
  (space, blocks)
}

fn release_gap(edit space: FreeSpace, first: Int, end: Int) {
  proved require every line in first..end { not space.has(line) }

  if first < end { space.release(Extent { first, lines: end - first }) }
}
