// The log that makes a batch's changes happen together.
//
// A batch writes nothing but its new blocks until it's committed. Then its changes go in a log, a
// line each, in lines that are free. The batch happens at the moment when a marker that leads to
// the log becomes durable. The changes are then applied, and once that's durable, a second marker
// closes the log. Recovery only reads a log whose marker is the newest record, so from then on its
// lines can be written over.
part of redo

// Makes all of the changes, with two records, of which the first has the next number in the
// sequence. The log goes in `lines`, which nothing else may be using.
pub fn commit_batch(
  edit region: Region,
  layout: Layout,
  sequence: Size,
  changes: [Change],
  lines: [Size],
) fails PowerLost {
  require lines.size == changes.size, not changes.is_empty()
  proved require every change in changes { change.fits(layout) }
  proved require are_different(lines), every line in lines { layout.has_block_lines(line, 1) }

  // The blocks and the log are durable before the batch happens, and nothing is applied until then.
  claim before commit_marker(_, _, _, _) { save_batch returned _ }
  claim before finish_batch(saved, _, _, _) {
    if has_durable_records(old region, layout, sequence - 1) {
      has_durable_records(saved, layout, sequence) and open_log(records_in(saved.bytes)) == lines[0]
    }
  }

  claim succeeds == region.has_power
  claim if succeeds and has_durable_records(old region, layout, sequence - 1) {
    needs_only_replay(region, layout, sequence + 1)
  }

  claim if succeeds { keeps_header(old region, region, layout) }
  claim if succeeds and can_apply(changes, layout, old region.bytes) {
    have_marked(
      changes,
      changes.size,
      layout,
      bitmap.bitmap_in(old region.bytes, layout),
      bitmap.bitmap_in(region.bytes, layout),
    )
  }

  claim region.bytes.size == old region.bytes.size
  claim every at in layout.first_block_line * line_size..region.bytes.size {
    region.bytes[at] == (old region.bytes)[at] or is_in_lines(lines, at) or is_in_links(changes, at)
  }

  claim region.flushes <= old region.flushes + own_lines(changes) + 6 * changes.size + 2
  claim region.fences <= old region.fences + 4

  save_batch(edit region, layout, changes, lines)
  proof if has_durable_records(old region, layout, sequence - 1) {
    same_record_lines(old region.bytes, region.bytes)
  }

  commit_marker(edit region, layout, sequence, lines[0])
  prove bitmap.bitmap_in(region.bytes, layout) == bitmap.bitmap_in(old region.bytes, layout)
  finish_batch(edit region, layout, sequence + 1, changes)
}

// Finishes all that a crash interrupted, and returns the last record's number, or 0.
pub fn recover(edit region: Region, layout: Layout) -> Size fails Damaged | PowerLost {
  spec found = records_in(old region.bytes)

  claim has_same_header(old region.bytes, region.bytes, layout)
  claim region.openings == old region.openings, fails or (old region.has_power and region.has_power)
  claim if succeeds {
    is_recovered(region.bytes, layout)
      and not has_open_log(region.bytes)
      and region.has_fenced(old region)
  }

  claim if succeeds { result == (records_in(region.bytes).last()?.sequence else 0) }

  // No number is ever used again, so no later block is taken for an earlier one.
  claim if succeeds { result >= (found.last()?.sequence else 0) }

  // Unless there's a batch to finish, it's just the replay.
  claim if not has_open_log(old region.bytes) {
    (fails Damaged(_)) == not is_sound(old region.bytes, layout)
      and if succeeds { records_in(region.bytes) == found }
      and if succeeds and is_recovered(old region.bytes, layout) {
        region.bytes == old region.bytes
      }
  }

  sequence = replay(edit region, layout)
  first_line = open_log(whole_records(region.bytes, layout)) else return sequence
  closing = Size.of(sequence + 1) else fail Damaged.record
  finish_batch(edit region, layout, closing, read_log(region.bytes, layout, first_line))
  closing
}

// Returns the first line of the log that the newest record leads to, if it does.
pub fn open_log(records: [Record]) -> Size? {
  newest = try records.last()
  :marker(Marker { log_line }) = newest.content else return none
  if log_line == no_line { none } else { log_line }
}

// Makes the log and the new blocks durable.
fn save_batch(edit region: Region, layout: Layout, changes: [Change], lines: [Size])
    fails PowerLost {
  proved require lines.size == changes.size, are_different(lines)
  proved require every line in lines { layout.has_block_lines(line, 1) }
  proved require every change in changes { change.fits(layout) }

  claim if succeeds {
    every position, change in changes {
      change.has_durable_block(region)
        and region.is_durable(lines[position])
        and has_entry(region.bytes, changes, lines, position)
    }
  }

  claim succeeds == region.has_power, keeps_front(old region, region, layout)
  claim region.bytes.size == old region.bytes.size
  claim every at in 0..region.bytes.size {
    region.bytes[at] == (old region.bytes)[at] or is_in_lines(lines, at)
  }

  claim region.flushes <= old region.flushes + own_lines(changes) + changes.size
  claim region.fences <= old region.fences + 1

  write_log(edit region, changes, lines)
  spec written = region
  flush_blocks(edit region, changes)
  spec flushed = region
  region.fence()

  // Power doesn't come back, so every flush did happen, and the fence has made its lines durable.
  prove flushed.has_power, written.has_power, region.bytes == written.bytes
}

fn write_log(edit region: Region, changes: [Change], lines: [Size]) {
  proved require lines.size == changes.size, are_different(lines)

  claim only_wrote_lines(old region, region, lines)
  claim region.flushes <= old region.flushes + changes.size
  claim if region.has_power {
    every i in 0..changes.size {
      region.is_flushed(lines[i]) and has_entry(region.bytes, changes, lines, i)
    }
  }

  for position, change in changes {
    invariant only_wrote_lines(old region, region, lines)
    invariant if region.has_power {
      every i in 0..position {
        region.is_flushed(lines[i]) and has_entry(region.bytes, changes, lines, i)
      }
    }

    entry = LogEntry { next_line: lines.get(position + 1) else no_line, content: :change(change) }
    spec was = region.bytes
    region.store(lines[position] * line_size, line_bytes(entry.encode()))
    region.flush(lines[position])
    prove if region.has_power { line_words(region.bytes, lines[position]) == entry.encode() }
    prove every i in 0..position { entry_in(region.bytes, lines[i]) == entry_in(was, lines[i]) }
  }
}

fn flush_blocks(edit region: Region, changes: [Change]) {
  claim region.flushes <= old region.flushes + own_lines(changes)
  claim region.stays_flushed(old region), old region.has_power or not region.has_power
  claim every line: Int {
    allocates(changes, line) or region.is_as_safe(old region, line)
  }

  claim if region.has_power {
    every line: Int {
      if allocates(changes, line) { region.is_flushed(line) }
    }
  }

  for done, change in changes {
    invariant region.flushes <= old region.flushes + own_lines(changes[..done])
    invariant if region.has_power {
      every i in 0..done {
        every line in changes[i].allocated.first..changes[i].allocated.end() {
          region.is_flushed(line)
        }
      }
    }

    if change.allocated != no_block { region.flush(change.allocated.first, change.allocated.lines) }
  }
}

// The log was durable before its marker was written, so no crash can have torn it.
fn read_log(image: [u8], layout: Layout, first_line: Size) -> List<Change> fails Damaged {
  claim if succeeds {
    every change in result { change.fits(layout) }
  }

  var changes = List<Change>(), line = first_line
  for _ in 0..layout.line_count {
    if not layout.has_block_lines(line, 1) { fail Damaged.record }
    words = line_words(image, line)
    entry = LogEntry.decode(words) else fail Damaged.record
    if not is_whole(words) or not entry.content.fits(layout) { fail Damaged.record }
    if entry.content is :change(change) { changes.push(change) }
    if entry.next_line == no_line { return changes }
    line = entry.next_line
  }

  fail Damaged.record  // A log that's longer than the region has a loop.
}

// Unlike a single change, this waits for what it applies, since the log won't be there to redo it.
fn finish_batch(edit region: Region, layout: Layout, closing: Size, changes: [Change])
    fails PowerLost {
  proved require every change in changes { change.fits(layout) }

  // The log isn't closed until all of its changes have been made, and are durable.
  claim before commit_marker(saved, _, _, _) {
    are_applied(changes, layout, saved.bytes) and saved.has_fenced(old region)
  }

  claim succeeds == region.has_power, has_same_header(old region.bytes, region.bytes, layout)
  claim if succeeds {
    keeps_header(old region, region, layout) and region.has_fenced(old region)
  }

  claim if succeeds and is_sound_up_to(old region.bytes, layout, closing - 1) {
    is_sound_up_to(region.bytes, layout, closing)
      and not has_open_log(region.bytes)
      and if has_open_log(old region.bytes) { is_recovered(region.bytes, layout) }
  }

  claim if succeeds and can_apply(changes, layout, old region.bytes) {
    have_marked(
      changes,
      changes.size,
      layout,
      bitmap.bitmap_in(old region.bytes, layout),
      bitmap.bitmap_in(region.bytes, layout),
    )
  }

  claim every at in layout.first_block_line * line_size..region.bytes.size {
    region.bytes[at] == (old region.bytes)[at] or is_in_links(changes, at)
  }

  claim region.flushes <= old region.flushes + 5 * changes.size + 1
  claim region.fences <= old region.fences + 2

  apply_all(edit region, layout, changes)
  region.fence()
  spec applied = region.bytes
  proof if records_end <= applied.size { same_record_lines(old region.bytes, applied) }
  commit_marker(edit region, layout, closing)
  prove bitmap.bitmap_in(region.bytes, layout) == bitmap.bitmap_in(applied, layout)
  proof if is_sound_up_to(old region.bytes, layout, closing - 1)
      and has_open_log(old region.bytes) {
    markers_are_applied(records_in(region.bytes), layout, region.bytes)
  }
}
