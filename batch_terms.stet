// The words in which claims describe a batch's changes, and the log that holds them.
part of redo

pub spec fn allocates(changes: [Change], line: Int) -> Bool {
  any change in changes { change.allocated.has(line) }
}

pub spec fn frees(changes: [Change], line: Int) -> Bool {
  any change in changes { change.freed.has(line) }
}

pub spec fn own_lines(changes: [Change]) -> Int { changes.sum(change => change.allocated.lines) }

// Whether no line is allocated twice, or freed twice.
pub spec fn are_distinct(changes: [Change]) -> Bool {
  every j, later in changes {
    every i in 0..j {
      changes[i].allocated.is_apart(later.allocated) and changes[i].freed.is_apart(later.freed)
    }
  }
}

// Whether each change from the one at `from` on allocates only unused lines, and frees only a whole
// block, which is in the bitmap or is allocated before it.
pub spec fn suit_bitmap(changes: [Change], from: Int, bits: [u8]) -> Bool {
  every j, change in changes {
    if j >= from {
      bitmap.is_unused(bits, change.allocated)
        and (change.freed == no_block
          or bitmap.has_block(bits, change.freed)
          or any i in 0..j { i >= from and changes[i].allocated == change.freed })
    }
  }
}

pub spec fn can_apply(changes: [Change], layout: Layout, image: [u8]) -> Bool {
  layout.line_count * line_size <= image.size
    and bitmap.is_sound(bitmap.bitmap_in(image, layout), layout)
    and are_distinct(changes)
    and suit_bitmap(changes, 0, bitmap.bitmap_in(image, layout))
}

// Whether the bitmap is sound, and has changed just as the first `count` changes say.
pub spec fn have_marked(
  changes: [Change],
  count: Int,
  layout: Layout,
  was: [u8],
  now: [u8],
) -> Bool {
  bitmap.is_sound(now, layout) and every line in 0..layout.line_count {
    bitmap.is_used(now, line)
      == ((bitmap.is_used(was, line)
          or any i, change in changes { i < count and change.allocated.has(line) })
        and not any i, change in changes { i < count and change.freed.has(line) })
  }
}

// Whether the newest record leads to a log, which recovery would apply.
pub spec fn has_open_log(image: [u8]) -> Bool {
  records_in(image).last() is some(newest)
    and newest.content is :marker(marker)
    and marker.log_line != no_line
}

// Whether all that recovery reads first is durable and sound, and leaves it no batch to finish.
pub spec fn needs_only_replay(region: Region, layout: Layout, sequence: Int) -> Bool {
  has_durable_records(region, layout, sequence) and not has_open_log(region.bytes)
}

pub spec fn is_in_links(changes: [Change], at: Int) -> Bool {
  any change in changes { change.writes(at) }
}

pub spec fn is_in_lines(lines: [Size], at: Int) -> Bool {
  any line in lines { line == at / line_size }
}

// Whether no other byte has changed, and no other line has been put at risk.
spec fn only_wrote_lines(was: Region, now: Region, lines: [Size]) -> Bool {
  now.bytes.size == was.bytes.size
    and (was.has_power or not now.has_power)
    and (every at in 0..now.bytes.size { now.bytes[at] == was.bytes[at] or is_in_lines(lines, at) })
    and every line: Int {
      is_in_lines(lines, line * line_size) or now.is_as_safe(was, line)
    }
}

// Whether no line before the roots has been put at risk.
pub spec fn keeps_front(was: Region, now: Region, layout: Layout) -> Bool {
  every line in 0..layout.roots_at / line_size { now.is_as_safe(was, line) }
}

pub spec fn keeps_header(was: Region, now: Region, layout: Layout) -> Bool {
  has_same_header(was.bytes, now.bytes, layout) and keeps_front(was, now, layout)
}

// Whether a line of the log holds its change, and leads to the next line.
spec fn has_entry(image: [u8], changes: [Change], lines: [Size], position: Int) -> Bool {
  changes.get(position) is some(change)
    and lines.get(position) is some(line)
    and entry_in(image, line)
      == LogEntry { next_line: lines.get(position + 1) else no_line, content: :change(change) }
}

spec fn entry_in(image: [u8], line: Int) -> LogEntry? {
  if has_whole_line(image, line) { LogEntry.decode(line_words(image, line)) } else { none }
}

// Making one change leaves the bitmap fit for those after it.
proof fn marking_next(
  changes: [Change],
  done: Int,
  layout: Layout,
  first: [u8],
  was: [u8],
  now: [u8],
) {
  require 0 <= done < changes.size, every change in changes { change.fits(layout) }
  require now.size == was.size, layout.line_count <= 4 * was.size
  require are_distinct(changes), suit_bitmap(changes, done, was)
  require every i in 0..done { changes[i].freed.is_apart(changes[done].allocated) }
  require have_marked(changes, done, layout, first, was)
  require bitmap.is_remarked(was, now, changes[done].allocated, changes[done].freed)

  claim suit_bitmap(changes, done + 1, now)
  claim have_marked(changes, done + 1, layout, first, now)

  spec next = changes[done]
  bitmap.remarking(was, now, layout, next.allocated, next.freed)
  prove every j in done + 1..changes.size {
    if changes[j].freed != no_block
        and (bitmap.has_block(was, changes[j].freed) or changes[j].freed == next.allocated) {
      bitmap.has_block(now, changes[j].freed)
    }
  } by {
    bitmap.staying_a_block(was, now, layout, next.allocated, next.freed, changes[j].freed)
  }
}

// No change allocates a line that an earlier one freed.
proof fn freed_lines_are_not_reused(changes: [Change], layout: Layout, bits: [u8], later: Int) {
  require 0 <= later < changes.size, bitmap.is_sound(bits, layout)
  require every change in changes { change.fits(layout) }
  require are_distinct(changes), suit_bitmap(changes, 0, bits)

  claim every i in 0..later { changes[i].freed.is_apart(changes[later].allocated) } by {
    if changes[i].freed != no_block and bitmap.has_block(bits, changes[i].freed) {
      bitmap.a_block_is_apart(bits, layout, changes[i].freed, changes[later].allocated)
    }
  }
}

pub proof fn freed_lines_are_taken(changes: [Change], layout: Layout, bits: [u8]) {
  require bitmap.is_sound(bits, layout), suit_bitmap(changes, 0, bits)

  claim every line: Int {
    if frees(changes, line) { bitmap.is_used(bits, line) or allocates(changes, line) }
  }

  prove every change in changes {
    if bitmap.has_block(bits, change.freed) {
      every line in change.freed.first..change.freed.first + change.freed.lines {
        bitmap.is_used(bits, line)
      }
    }
  }
}

// A change can come next if it allocates lines that nothing has, and frees a block that's still
// there.
pub proof fn appending(changes: [Change], next: Change, layout: Layout, bits: [u8]) {
  require bitmap.is_sound(bits, layout), are_distinct(changes), suit_bitmap(changes, 0, bits)
  require next.fits(layout), every change in changes { change.fits(layout) }
  require bitmap.is_unused(bits, next.allocated)
  require every change in changes { change.allocated.is_apart(next.allocated) }
  require next.freed == no_block
    or bitmap.has_block(bits, next.freed)
    or any change in changes { change.allocated == next.freed }
  require every change in changes {
    change.freed == no_block or change.freed.first != next.freed.first
  }

  claim are_distinct(changes + [next]), suit_bitmap(changes + [next], 0, bits)
  claim every change in changes { change.freed.is_apart(next.allocated) }

  prove every change in changes {
    change.freed.is_apart(next.allocated) and change.freed.is_apart(next.freed)
  } by {
    if bitmap.has_block(bits, change.freed) {
      bitmap.a_block_is_apart(bits, layout, change.freed, next.allocated)
      bitmap.a_block_is_apart(bits, layout, change.freed, next.freed)
    }

    if bitmap.has_block(bits, next.freed) {
      bitmap.a_block_is_apart(bits, layout, next.freed, change.freed)
    }
  }
}

proof fn markers_are_applied(records: [Record], layout: Layout, image: [u8]) {
  require every record in records { record.content is :marker(_) }

  claim are_applied(changes_in(records), layout, image)

  if not records.is_empty() {
    markers_are_applied(records[..records.size - 1], layout, image)
  }
}
