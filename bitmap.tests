import ./layout { Schema, format }

// A pool of 600 lines, whose blocks can use those from 8 on. Its bitmap takes three lines.
fn empty_pool() -> (Region, Layout) {
  var region = Region.new(600 * line_size)
  format(edit region, Schema { roots: ["notes"], fields: [] })
  (region, Layout.read(region.bytes))
}

test "a scan finds the gaps between blocks" {
  (empty, layout) = empty_pool()
  var region = copy empty
  for (first, lines) in [(8, 1), (9, 23), (40, 500), (550, 2), (599, 1)] {
    mark(edit region, layout, Extent { first, lines }, true)
  }

  mark(edit region, layout, Extent { first: 550, lines: 2 }, false)
  (found, blocks) = scan(bitmap_of(region.bytes, layout), layout)
  var space = copy found
  expect blocks == 4 and space.lines == 67
  expect space.allocate(59) == Extent { first: 540, lines: 59 }
  expect space.allocate(8) == Extent { first: 32, lines: 8 }
}

test "marking flushes each line that it changes, once" {
  (empty, layout) = empty_pool()
  var region = copy empty
  (lines, flushes) = each((1, 1), (248, 1), (249, 2), (592, 2))
  mark(edit region, layout, Extent { first: 8, lines }, true)
  region.fence()
  expect region.flushes - empty.flushes == flushes and region.lines_at_risk().is_empty()
}

test "two neighbors aren't taken for one block" {
  (empty, layout) = empty_pool()
  var region = copy empty
  mark(edit region, layout, Extent { first: 8, lines: 40 }, true)
  mark(edit region, layout, Extent { first: 48, lines: 1 }, true)
  bitmap = bitmap_of(region.bytes, layout)
  expect is_block(bitmap, Extent { first: 8, lines: 40 })
  expect is_block(bitmap, Extent { first: 48, lines: 1 })
  expect not is_block(bitmap, Extent { first: each(8, 9), lines: each(39, 41) })
  expect starts_block(region.bytes, layout, 48) and not starts_block(region.bytes, layout, 47)
}

test "bits that don't pair up, or are outside the blocks' lines, are damage" {
  (empty, layout) = empty_pool()
  var region = copy empty
  bits: List<Int> = each([20], [21], [20, 22, 23], [14, 17], [1198, 1201])
  for bit in bits {
    at = layout.bitmap_line * bits_per_line + bit
    region.write_bits(at, at, true)
  }

  expect scan(bitmap_of(region.bytes, layout), layout) fails Damaged.bitmap
}
