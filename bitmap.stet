// The allocation bitmap, which is the durable record of what's in use.
//
// Each line of the region has two bits: one says that a block starts there, and the next that a
// block ends there. So a block of any size is allocated or freed by changing just two bits, and the
// bitmap alone gives every block's size.
import ./free_space { Extent, FreeSpace }
import ./layout { Damaged, Layout, lines_per_bitmap_line }
import ./memory { has_bit }
import ./region { Region, bits_per_line, line_size, word_size }

fn start_bit(extent: Extent) -> Int { 2 * extent.first }
fn end_bit(extent: Extent) -> Int { 2 * extent.end() - 1 }

// Whether that bit of the region is one of the two that mark the block.
pub spec fn is_mark(layout: Layout, extent: Extent, bit: Int) -> Bool {
  position = bit - layout.bitmap_line * bits_per_line
  position == 2 * extent.first or position == 2 * (extent.first + extent.lines) - 1
}

// Returns the part of a region's bytes that is its bitmap.
pub fn bitmap_of(image: [u8], layout: Layout) -> [u8] {
  require layout.first_block_line * line_size <= image.size

  image[layout.bitmap_line * line_size..layout.first_block_line * line_size]
}

// Sets or clears a block's two bits, and flushes them. Doing so again changes nothing.
pub fn mark(edit region: Region, layout: Layout, extent: Extent, is_allocated: Bool) {
  claim region.flushes <= old region.flushes + 2 and region.fences == old region.fences

  start = layout.bitmap_line * bits_per_line + start_bit(extent)
  end = layout.bitmap_line * bits_per_line + end_bit(extent)
  region.write_bits(start, end, is_allocated)
}

fn is_set(bitmap: [u8], bit: Size) -> Bool {
  has_bit(bitmap.load_le64(bit / 64 * word_size), bit % 64)
}

fn lines_covered(bitmap: [u8]) -> Int { bitmap.size / line_size * lines_per_bitmap_line }

// Whether a block starts at that line.
pub fn starts_block(image: [u8], layout: Layout, line: Size) -> Bool {
  require byte_for(layout, line) < image.size

  ((image[byte_for(layout, line)] >> (line % 4 * 2)) & 1) == 1
}

// Returns the offset in the region of the byte that has a line's bits.
pub fn byte_for(layout: Layout, line: Size) -> Int { layout.bitmap_line * line_size + line / 4 }

// Whether the extent is exactly one allocated block.
pub fn is_block(bitmap: [u8], extent: Extent) -> Bool {
  require extent.end() <= lines_covered(bitmap)

  is_set(bitmap, start_bit(extent))
    and next_set_bit(bitmap, start_bit(extent) + 1) == end_bit(extent)
}

fn next_set_bit(bitmap: [u8], from: Size) -> Int? {
  var wanted = u64.max_value() <<% (from % 64)
  for word in from / 64..bitmap.size / word_size {
    found = bitmap.load_le64(word * word_size) & wanted
    if found != 0 { return word * 64 + found.trailing_zeros() }
    wanted = u64.max_value()
  }

  none
}

// Rebuilds the free lists from the gaps between blocks, and counts the blocks. It's given only the
// bitmap, so it can't look at what they hold.
pub fn scan(bitmap: [u8], layout: Layout) -> (FreeSpace, Int) fails Damaged {
  var space = FreeSpace.new(layout.line_count), blocks = 0
  var gap_start = layout.first_block_line, is_in_block = false
  for word in 0..bitmap.size / word_size {
    var bits = bitmap.load_le64(word * word_size)
    while bits != 0 {
      decreases bits

      bit = word * 64 + bits.trailing_zeros()
      bits &= bits - 1
      line = bit / 2
      is_end = bit % 2 == 1
      if is_end != is_in_block or not (gap_start <= line < layout.line_count) {
        fail Damaged.bitmap
      }

      if is_end {
        gap_start = line + 1
        blocks += 1
      } else {
        release_gap(edit space, gap_start, line)
      }

      is_in_block = not is_end
    }
  }

  if is_in_block { fail Damaged.bitmap }
  release_gap(edit space, gap_start, layout.line_count)
  (space, blocks)
}

fn release_gap(edit space: FreeSpace, first: Int, end: Int) {
  if first < end { space.release(Extent { first, lines: end - first }) }
}
