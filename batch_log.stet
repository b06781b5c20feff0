// The log that makes a batch's changes happen together.
//
// A batch writes nothing but its new blocks until it's committed. Then its changes go in a log, a
// line each, in lines that are free. The batch happens at the moment when a marker that leads to
// the log becomes durable. The changes are then applied, and once that's durable, a second marker
// closes the log. Recovery only reads a log whose marker is the newest record, so from then on its
// lines can be written over.
//
// A log's line is like a record's, but in place of a number it has the next line, or 0 at the end.
part of redo

// Makes all of the changes, with two records, of which the first has the next number in the
// sequence. The log goes in `lines`, which nothing else may be using.
pub fn commit_batch(
  edit region: Region,
  layout: Layout,
  sequence: Size,
  changes: [Record],
  lines: [Size],
) fails PowerLost {
  require lines.size == changes.size, not changes.is_empty()

  write_log(edit region, changes, lines)
  flush_blocks(edit region, changes)
  region.fence()
  commit_marker(edit region, layout, sequence, lines[0])
  finish_batch(edit region, layout, sequence + 1, changes)
}

// Finishes all that a crash interrupted, and returns the last record's number, or 0.
pub fn recover(edit region: Region, layout: Layout) -> Size fails Damaged | PowerLost {
  sequence = replay(edit region, layout)
  first_line = open_log(whole_records(region.bytes, layout)) else return sequence
  closing = Size.of(sequence + 1) else fail Damaged.record
  finish_batch(edit region, layout, closing, read_log(region.bytes, layout, first_line))
  closing
}

// Returns the first line of the log that the newest record leads to, if it does.
pub fn open_log(records: [Record]) -> Size? {
  newest = try records.last()
  if newest.link_at == no_link and newest.target != 0 { newest.target } else { none }
}

fn write_log(edit region: Region, changes: [Record], lines: [Size]) {
  for position, change in changes {
    entry = Record { ..change, sequence: lines.get(position + 1) else 0 }
    region.store(lines[position] * line_size, line_bytes(encode(entry)))
    region.flush(lines[position])
  }
}

fn flush_blocks(edit region: Region, changes: [Record]) {
  for change in changes {
    if change.allocated != no_block { region.flush(change.allocated.first, change.allocated.lines) }
  }
}

// The log was durable before its marker was written, so no crash can have torn it.
fn read_log(image: [u8], layout: Layout, first_line: Size) -> List<Record> fails Damaged {
  var changes = List<Record>(), line = first_line
  while line != 0 {
    decreases layout.line_count - changes.size

    // A log that's longer than the region has a loop.
    if not layout.has_block_lines(line, 1) or changes.size >= layout.line_count {
      fail Damaged.record
    }

    words = line_words(image, line)
    entry = decode(words) else fail Damaged.record
    if not is_whole(words) or not entry.fits(layout) { fail Damaged.record }
    changes.push(entry)
    line = entry.sequence
  }

  changes
}

// Unlike a single change, this waits for what it applies, since the log won't be there to redo it.
fn finish_batch(edit region: Region, layout: Layout, closing: Size, changes: [Record])
    fails PowerLost {
  apply_all(edit region, layout, changes)
  region.fence()
  commit_marker(edit region, layout, closing)
}
