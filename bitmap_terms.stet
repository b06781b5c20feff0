// What a bitmap means, for claims.
part of bitmap

// Whether an odd number of the bits before this one are set.
spec fn is_inside(bitmap: [u8], bit: Int) -> Bool {
  bit > 0 and is_inside(bitmap, bit - 1) != bit_of(bitmap, bit - 1)
}

// Whether the line is in a block.
pub spec fn is_used(bitmap: [u8], line: Int) -> Bool { is_inside(bitmap, 2 * line + 1) }

// Whether starts and ends take turns, among the lines that are for blocks.
pub spec fn is_sound(bitmap: [u8], layout: Layout) -> Bool {
  is_paired(bitmap, layout, 8 * bitmap.size) and not is_inside(bitmap, 2 * layout.line_count)
}

spec fn is_paired(bitmap: [u8], layout: Layout, end: Int) -> Bool {
  every bit in 0..end {
    if bit_of(bitmap, bit) {
      is_inside(bitmap, bit) == (bit % 2 == 1)
        and layout.first_block_line <= bit / 2 < layout.line_count
    }
  }
}

spec fn is_clear(bitmap: [u8], from: Int, to: Int) -> Bool {
  every bit in from..to { not bit_of(bitmap, bit) }
}

pub spec fn has_block(bitmap: [u8], extent: Extent) -> Bool {
  (start, end) = (2 * extent.first, 2 * (extent.first + extent.lines) - 1)
  start < end and bit_of(bitmap, start) and is_clear(bitmap, start + 1, end) and bit_of(bitmap, end)
}

// Whether the free lines are just the unused ones, from the first that's for blocks up to `end`.
pub spec fn has_gaps(space: FreeSpace, bitmap: [u8], layout: Layout, end: Int) -> Bool {
  every line: Int {
    space.has(line) == (layout.first_block_line <= line < end and not is_used(bitmap, line))
  }
}

// What `scan` knows when it has dealt with the bits before `done`.
spec fn has_scanned(
  bitmap: [u8],
  layout: Layout,
  done: Int,
  gap_start: Int,
  is_in_block: Bool,
  space: FreeSpace,
) -> Bool {
  is_paired(bitmap, layout, done)
    and done <= 2 * layout.line_count
    and is_in_block == is_inside(bitmap, done)
    and is_in_block == (done % 2 == 1)
    and layout.first_block_line <= gap_start
    and (if is_in_block {
      gap_start <= done / 2
    } else {
      gap_start == max(done / 2, layout.first_block_line)
    })
    and has_gaps(space, bitmap, layout, done / 2)
}

proof fn skipping_clear_bits(bitmap: [u8], from: Int, to: Int) {
  require is_clear(bitmap, from, to)
  decreases to - from

  claim every bit in from..=to { is_inside(bitmap, bit) == is_inside(bitmap, from) }

  if from < to { skipping_clear_bits(bitmap, from, to - 1) }
}

pub spec fn bitmap_in(image: [u8], layout: Layout) -> [u8] {
  end = layout.first_block_line * line_size
  if end <= image.size { image[layout.bitmap_line * line_size..end] } else { [] }
}

// An extent of no lines has no bits.
spec fn is_edge(extent: Extent, bit: Int) -> Bool {
  extent.lines > 0 and (bit == 2 * extent.first or bit == 2 * (extent.first + extent.lines) - 1)
}

spec fn is_within(extent: Extent, bit: Int) -> Bool {
  2 * extent.first < bit < 2 * (extent.first + extent.lines)
}

// Whether the only change is that one block's bits are set, and another's are cleared.
pub spec fn is_remarked(was: [u8], now: [u8], allocated: Extent, freed: Extent) -> Bool {
  every bit in 0..8 * now.size {
    bit_of(now, bit) == ((bit_of(was, bit) or is_edge(allocated, bit)) and not is_edge(freed, bit))
  }
}

pub proof fn a_block_is_used(bitmap: [u8], layout: Layout, extent: Extent) {
  require is_sound(bitmap, layout), has_block(bitmap, extent)

  claim every bit in 2 * extent.first + 1..2 * extent.end() { is_inside(bitmap, bit) }
  claim every line in extent.first..extent.end() { is_used(bitmap, line) }
}

// Allocating unused lines and freeing a block change what's used by just those lines.
pub proof fn remarking(was: [u8], now: [u8], layout: Layout, allocated: Extent, freed: Extent) {
  require is_sound(was, layout), now.size == was.size, layout.line_count <= 4 * was.size
  require is_remarked(was, now, allocated, freed)
  require allocated.lines == 0 or layout.has_block_lines(allocated.first, allocated.lines)
  require every line in allocated.first..allocated.end() { not is_used(was, line) }
  require freed.lines == 0 or has_block(was, freed)

  claim is_sound(now, layout)
  claim every line in 0..layout.line_count {
    is_used(now, line) == ((is_used(was, line) or allocated.has(line)) and not freed.has(line))
  }

  claim every line in freed.first..freed.end() { is_used(was, line) }

  if freed.lines > 0 { a_block_is_used(was, layout, freed) }
  prove every bit in 2 * allocated.first..2 * allocated.end() {
    not bit_of(was, bit) and not is_inside(was, bit)
  } by {
    prove not is_used(was, bit / 2)
  }

  // Flipping a block's two bits flips what's inside between them, and nowhere else.
  prove every bit in 0..=8 * now.size {
    is_inside(now, bit)
      == (is_inside(was, bit) != (is_within(allocated, bit) != is_within(freed, bit)))
  }
}

pub spec fn is_unused(bitmap: [u8], extent: Extent) -> Bool {
  every line in extent.first..extent.first + extent.lines { not is_used(bitmap, line) }
}

// A block shares no line with unused ones, or with a block that starts somewhere else.
pub proof fn a_block_is_apart(bitmap: [u8], layout: Layout, block: Extent, other: Extent) {
  require is_sound(bitmap, layout), has_block(bitmap, block)

  claim if is_unused(bitmap, other) and (other.lines > 0 or other.first == 0) {
    block.is_apart(other)
  }

  claim if has_block(bitmap, other) and other.first != block.first { block.is_apart(other) }

  a_block_is_used(bitmap, layout, block)
}

// What was a block, or has been allocated, is a block afterward unless it's the one that's freed.
pub proof fn staying_a_block(
  was: [u8],
  now: [u8],
  layout: Layout,
  allocated: Extent,
  freed: Extent,
  block: Extent,
) {
  require is_sound(was, layout), now.size == was.size, layout.line_count <= 4 * was.size
  require is_remarked(was, now, allocated, freed), is_unused(was, allocated)
  require allocated.lines == 0 or layout.has_block_lines(allocated.first, allocated.lines)

  claim if block.lines > 0
      and block.is_apart(freed)
      and (has_block(was, block) or block == allocated) {
    has_block(now, block)
  }

  if has_block(was, block) { a_block_is_apart(was, layout, block, allocated) }
  prove every bit in 2 * allocated.first..2 * allocated.end() { not bit_of(was, bit) } by {
    prove not is_used(was, bit / 2)
  }
}
