test "stale copies are dropped, and a line that stays dirty keeps its first contents" {
  var image = List.filled(8192, u8(1)), log = UndoLog.new(image.size)
  for round in 2..200 {
    log.make_dirty(image, 0, 128)
    image.fill(u8(round))
    log.make_clean(0, 70)
    log.make_clean(71, 128)
    expect log.copies.buffer.size <= compaction_size + 2 * image.size
  }

  var originals = List<(Int, List<u8>)>()
  log.each_original((at, original) => originals.push((at, copy original)))
  expect originals == [(70 * line_size, List.filled(line_size, u8(1)))]
}

test "a long store's copy doesn't go on top of one that was kept, and has since gone stale" {
  image = List.filled(4 * compaction_size, u8(1))
  lines = image.size / line_size
  var log = UndoLog.new(image.size)
  log.make_dirty(image, 1, lines)
  log.make_dirty(image, 0, 1)
  log.make_clean(0, lines)
  log.make_dirty(image, 0, lines)
  expect log.copies.buffer.size == image.size
}

test "rolling back restores the image, returns the newest bytes and leaves the log empty" {
  var image = List.filled(3 * line_size, u8(1)), log = UndoLog.new(image.size)
  for line in [2, 0] {
    log.make_dirty(image, line, line + 1)
    image[line * line_size] = u8(10 + line)
  }

  latest = log.roll_back(edit image)
  expect image.all(byte => byte == 1)
  expect latest.parts.map(part => (part.at, latest.bytes_of(part)[0])) == [(0, 10), (128, 12)]
  expect log.dirty_lines().is_empty() and log.dirty_bytes() == 0 and log.copies.buffer.is_empty()
}
