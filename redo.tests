import xxh

import ./layout { Schema, format }

const block = Extent { first: 10, lines: 3 }

fn empty_pool() -> (Region, Layout) {
  var region = Region.new(4096)
  format(edit region, Schema { roots: ["notes"], fields: [] })
  (region, Layout.read(region.bytes))
}

fn publication(layout: Layout, extent: Extent) -> Change {
  Change { link: Relink { at: layout.roots_at, target: extent.first }, allocated: extent }
}

// Whether the root leads to the block, and whether the block is allocated.
fn state(region: Region, layout: Layout) -> (Bool, Bool) {
  is_allocated = bitmap.is_block(bitmap.bitmap_of(region.bytes, layout), block)
  (region.word(layout.roots_at) == u64(block.first), is_allocated)
}

// A line's words by name. Unlike a `Record` or a `LogEntry`, it can hold any nonsense.
data PlainLine {
  number: Size,  // A record's own, or that of a log's next line.
  link_at: Size,
  target: Size,
  allocated: Extent = no_block,
  freed: Extent = no_block,
  source: Relink = no_relink,
  along: Relink = no_relink,
}

fn plain_publication(layout: Layout) -> PlainLine {
  PlainLine { number: 1, link_at: layout.roots_at, target: block.first, allocated: block }
}

fn plain_encode(line: PlainLine) -> [u8; line_size] {
  var bytes = [u8(0); line_size]
  bytes.store_le64(0, u64(line.number))
  bytes.store_le64(8, u64(line.link_at))
  bytes.store_le64(16, u64(line.target))
  bytes.store_le64(24, u64(line.allocated.first))
  bytes.store_le64(32, u64(line.allocated.lines))
  bytes.store_le64(40, u64(line.freed.first))
  bytes.store_le64(48, u64(line.freed.lines))
  bytes.store_le64(checksum_at, xxh.xxh64(bytes[..checksum_at]) | 1)
  bytes
}

// Checks both ways between the bytes and the content, as a record and as a log's entry.
fn check_encoding(bytes: [u8; line_size], number: Size, wanted: Content?) {
  words = line_words(bytes, 0)
  record = wanted.map(content => Record { sequence: number, content })
  entry = wanted.map(content => LogEntry { next_line: number, content })
  expect Record.decode(words) == record and LogEntry.decode(words) == entry
  if wanted is not none {
    expect record?.encode() == words and entry?.encode() == words
  }

  expect line_bytes(words) == bytes
}

test "a record reads back" (number: Size, link_at: Size, target: Size, sizes: [Size; 4]) {
  allocated = each(no_block, Extent { first: sizes[0], lines: sizes[1] })
  freed = each(no_block, Extent { first: sizes[2], lines: sizes[3] })
  wanted: Content? = if link_at != no_link {
    Content.change(Change { link: Relink { at: link_at, target }, allocated, freed })
  } else if allocated == no_block and freed == no_block {
    Content.marker(Marker { log_line: target })
  } else {
    none
  }

  line = PlainLine { number, link_at, target, allocated, freed }
  check_encoding(plain_encode(line), number, wanted)
}

test "a commit is replayed if its link and bits were lost" {
  var (region, layout) = empty_pool()
  commit_change(edit region, layout, 1, publication(layout, block))
  region = region.after_crash(:lose_all)
  expect state(region, layout) == (false, false)
  expect replay(edit region, layout) == 1
  expect state(region.after_crash(:lose_all), layout) == (true, true)
}

test "two records are replayed in order, even if only the newer one's line survived" {
  var (region, layout) = empty_pool()
  commit_change(edit region, layout, 1, publication(layout, block))
  region.cut_power_after(1)
  freeing = Change { link: Relink { at: layout.roots_at, target: 0 }, freed: block }
  expect commit_change(edit region, layout, 2, freeing) fails PowerLost {}

  region = region.after_crash(:keep_lines(Set.of([line_for(2)])))
  expect replay(edit region, layout) == 2 and state(region, layout) == (false, false)
}

test "a marker uses up a number, and changes nothing else" {
  var (region, layout) = empty_pool()
  commit_change(edit region, layout, 1, publication(layout, block))
  before = copy region.bytes
  commit_marker(edit region, layout, 2)

  region = region.after_crash(:lose_all)
  expect replay(edit region, layout) == 2 and state(region, layout) == (true, true)
  expect region.bytes[..line_size] == before[..line_size]
  expect region.bytes[records_end..] == before[records_end..]
}

test "a second torn record can't complete the first" {
  var (region, layout) = empty_pool()
  at = line_for(1) * line_size

  // Everything but the sequence number survives the first crash, and only that survives the second.
  region.store(at + word_size, plain_encode(plain_publication(layout))[word_size..])
  region = region.after_crash(:keep_all)
  expect replay(edit region, layout) == 0

  region = region.after_crash(:lose_all)
  region.store_word(at, 1)
  region = region.after_crash(:keep_all)
  expect replay(edit region, layout) == 0 and state(region, layout) == (false, false)
}

test "a whole record that makes no sense is refused before anything is written" {
  var (region, layout) = empty_pool()
  good = plain_publication(layout)
  bad = each(
    PlainLine { ..good, link_at: 0 },
    PlainLine { number: 1, link_at: no_link, target: 0, freed: block },
    PlainLine { number: 1, link_at: no_link, target: 1 },
    PlainLine { number: 1, link_at: no_link, target: 64 },
    PlainLine { ..good, link_at: 4096 },
    PlainLine { ..good, link_at: 4092 },
    PlainLine { ..good, allocated: Extent { first: 63, lines: 2 } },
    PlainLine { ..good, freed: Extent { first: 1, lines: 1 } },
    PlainLine { ..good, number: 2 },
    PlainLine { ..good, number: 5 },
  )

  region.store(line_for(2) * line_size, plain_encode(PlainLine { ..good, number: 2 }))
  region.store(line_for(1) * line_size, plain_encode(bad))
  before = copy region.bytes
  expect replay(edit region, layout) fails Damaged.record
  expect region.bytes == before
}

fn plain_encode_move(line: PlainLine) -> [u8; line_size] {
  var bytes = plain_encode(line)
  bytes[15] |= 0x80
  bytes.store_le64(24, u64(line.source.at))
  bytes.store_le64(32, u64(line.source.target))
  bytes.store_le64(40, u64(line.along.at))
  bytes.store_le64(48, u64(line.along.target))
  bytes.store_le64(checksum_at, xxh.xxh64(bytes[..checksum_at]) | 1)
  bytes
}

test "a move's record reads back" (number: Size, link: Relink, source: Relink, along: Relink) {
  is_move = source != no_relink or along != no_relink
  wanted: Content? = if link.at != no_link {
    Content.change(Change { link, source, along })
  } else if is_move {
    none
  } else {
    Content.marker(Marker { log_line: link.target })
  }

  line = PlainLine { number, link_at: link.at, target: link.target, source, along }
  check_encoding(if is_move { plain_encode_move(line) } else { plain_encode(line) }, number, wanted)
}

test "a move is replayed if its links were lost" {
  var (region, layout) = empty_pool()
  links = [layout.roots_at, 720, 656]
  commit_change(edit region, layout, 1, Change {
    link: Relink { at: layout.roots_at, target: 10 },
    source: Relink { at: 720, target: 12 },
    along: Relink { at: 656, target: 11 },
  })

  region = region.after_crash(:lose_all)
  expect links.map(at => region.word(at)) == [0, 0, 0]
  expect replay(edit region, layout) == 1

  region = region.after_crash(:lose_all)
  expect links.map(at => region.word(at)) == [10, 12, 11]
}

test "a move that names a stray link, or one link twice, is refused before anything is written" {
  var (region, layout) = empty_pool()
  good = PlainLine {
    number: 1,
    link_at: layout.roots_at,
    target: 10,
    source: Relink { at: 720, target: 12 },
    along: Relink { at: 656, target: 11 },
  }

  stray = Relink { at: each(no_link, 8, 721, 4096), target: 10 }
  bad = each(
    PlainLine { ..good, link_at: stray.at },
    PlainLine { ..good, source: stray },
    PlainLine { ..good, along: stray },
    PlainLine { ..good, link_at: good.source.at },
    PlainLine { ..good, link_at: good.along.at },
    PlainLine { ..good, along: good.source },
  )

  region.store(line_for(1) * line_size, plain_encode_move(bad))
  before = copy region.bytes
  expect replay(edit region, layout) fails Damaged.record
  expect region.bytes == before
}

const other_block = Extent { first: 20, lines: 1 }
const log_lines: List<Size> = [40, 30]

// The second change replaces the first one's block, so their order matters.
fn two_changes(layout: Layout) -> List<Change> {
  [publication(layout, other_block), Change { ..publication(layout, block), freed: other_block }]
}

test "a batch is recovered whole from the moment when its marker is durable" {
  var (region, layout) = empty_pool()
  fences = region.fences
  region.cut_power_after(each(0..30))
  commit_batch(edit region, layout, 1, two_changes(layout), log_lines) catch PowerLost(_) {}

  has_happened = region.fences >= fences + 2
  region = region.after_crash(:lose_all)
  expect recover(edit region, layout) == if has_happened { 2 } else { 0 }
  expect state(region.after_crash(:lose_all), layout) == (has_happened, has_happened)
  expect not bitmap.starts_block(region.bytes, layout, other_block.first)
}

test "a log isn't read again once its commit has returned" {
  var (region, layout) = empty_pool()
  commit_batch(edit region, layout, 1, two_changes(layout), log_lines)
  region = region.after_crash(:lose_all)
  for line in log_lines { region.store_word(line * line_size, 99) }
  expect recover(edit region, layout) == 2 and state(region, layout) == (true, true)
}

test "a log that makes no sense is refused before any of it is applied" {
  var (region, layout) = empty_pool()
  good = plain_publication(layout)
  var flipped = plain_encode(PlainLine { ..good, number: 0 })
  flipped[16] ^= 1
  second = each(
    flipped,
    [u8(0); line_size],
    plain_encode(PlainLine { ..good, number: 0, link_at: 8 }),
    plain_encode(PlainLine { ..good, number: 1 }),
    plain_encode(PlainLine { ..good, number: 64 }),
    plain_encode(PlainLine { ..good, number: 40 }),
  )

  region.store(40 * line_size, plain_encode(PlainLine { ..good, number: 30 }))
  region.store(30 * line_size, second)
  commit_marker(edit region, layout, 1, 40)
  before = copy region.bytes
  expect recover(edit region, layout) fails Damaged.record
  expect region.bytes == before
}

test "a log whose marker has the last number there is can't be closed" {
  var (region, layout) = empty_pool()
  write_log(edit region, two_changes(layout), log_lines)
  commit_marker(edit region, layout, 1 << 56, log_lines[0])
  expect recover(edit region, layout) fails Damaged.record
}

test "a marker in a log is skipped" {
  var (region, layout) = empty_pool()
  region.store(40 * line_size, plain_encode(PlainLine { number: 30, link_at: no_link, target: 0 }))
  region.store(30 * line_size, plain_encode(PlainLine { ..plain_publication(layout), number: 0 }))
  commit_marker(edit region, layout, 1, 40)
  expect recover(edit region, layout) == 2 and state(region, layout) == (true, true)
}
