// What a bitmap means, for claims.
part of bitmap

// Whether an odd number of the bits before this one are set.
spec fn is_inside(bitmap: [u8], bit: Int) -> Bool {
  bit > 0 and is_inside(bitmap, bit - 1) != bit_of(bitmap, bit - 1)
}

// Whether the line is in a block.
pub spec fn is_used(bitmap: [u8], line: Int) -> Bool { is_inside(bitmap, 2 * line + 1) }

// Whether starts and ends take turns, among the lines that are for blocks.
pub spec fn is_sound(bitmap: [u8], layout: Layout) -> Bool {
  is_paired(bitmap, layout, 8 * bitmap.size) and not is_inside(bitmap, 2 * layout.line_count)
}

spec fn is_paired(bitmap: [u8], layout: Layout, end: Int) -> Bool {
  every bit in 0..end {
    if bit_of(bitmap, bit) {
      is_inside(bitmap, bit) == (bit % 2 == 1)
        and layout.first_block_line <= bit / 2 < layout.line_count
    }
  }
}

spec fn is_clear(bitmap: [u8], from: Int, to: Int) -> Bool {
  every bit in from..to { not bit_of(bitmap, bit) }
}

pub spec fn has_block(bitmap: [u8], extent: Extent) -> Bool {
  (start, end) = (2 * extent.first, 2 * (extent.first + extent.lines) - 1)
  start < end and bit_of(bitmap, start) and is_clear(bitmap, start + 1, end) and bit_of(bitmap, end)
}

// Whether the free lines are just the unused ones, from the first that's for blocks up to `end`.
pub spec fn has_gaps(space: FreeSpace, bitmap: [u8], layout: Layout, end: Int) -> Bool {
  every line: Int {
    space.has(line) == (layout.first_block_line <= line < end and not is_used(bitmap, line))
  }
}

// What `scan` knows when it has dealt with the bits before `done`.
spec fn has_scanned(
  bitmap: [u8],
  layout: Layout,
  done: Int,
  gap_start: Int,
  is_in_block: Bool,
  space: FreeSpace,
) -> Bool {
  is_paired(bitmap, layout, done)
    and done <= 2 * layout.line_count
    and is_in_block == is_inside(bitmap, done)
    and is_in_block == (done % 2 == 1)
    and layout.first_block_line <= gap_start
    and (if is_in_block {
      gap_start <= done / 2
    } else {
      gap_start == max(done / 2, layout.first_block_line)
    })
    and has_gaps(space, bitmap, layout, done / 2)
}

proof fn skipping_clear_bits(bitmap: [u8], from: Int, to: Int) {
  require is_clear(bitmap, from, to)
  decreases to - from

  claim every bit in from..=to { is_inside(bitmap, bit) == is_inside(bitmap, from) }

  if from < to { skipping_clear_bits(bitmap, from, to - 1) }
}
