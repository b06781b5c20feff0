// The words in which claims say what a crash can lose. They get their meaning from `after_crash`,
// which is proved to leave every durable line as it is.
part of region

// Whether the region remembers no other contents for the line than those that a program sees.
pub spec fn Region.is_durable(self, line: Int) -> Bool {
  not @undo.has(line)
    and not @unfenced.copied.covers(line)
    and not have_line(@unfenced.uncopied, line)
    and every overwrite in @unfenced.overwrites { overwrite.line != line }
}

// Whether the image has what the region has in each of its durable lines.
pub spec fn Region.survives_in(self, image: [u8]) -> Bool {
  image.size == @bytes.size and every at in 0..image.size {
    if @is_durable(at / line_size) { image[at] == @bytes[at] }
  }
}

// Whether the line has been flushed since it was last written, so that it needs at most a fence.
pub spec fn Region.is_flushed(self, line: Int) -> Bool {
  have_line(@unfenced.uncopied, line) or @is_clean_after_copies(line)
}

spec fn Region.is_clean_after_copies(self, line: Int) -> Bool {
  ends_clean(@bytes, @unfenced.copied, @unfenced.copied.parts.size, line, not @undo.has(line))
}

spec fn have_line(flushes: [Flush], line: Int) -> Bool {
  any flush in flushes { flush.first <= line < flush.end }
}

// Whether the line is clean once a fence has gone through the first `count` flushes.
spec fn ends_clean(image: [u8], flushes: Copies, count: Int, line: Int, was_clean: Bool) -> Bool {
  claim flushes.covers(line) or result == was_clean

  flush = flushes.parts.get(count - 1) else return was_clean
  if not flush.covers(line) {
    return ends_clean(image, flushes, count - 1, line, was_clean)
  }

  flush.from + flush.size <= flushes.buffer.size
    and is_copied(
      image,
      line,
      flushes.buffer[flush.from..flush.from + flush.size],
      flush.at / line_size,
    )
}

// Each flush starts on a line, and has its bytes.
spec fn are_flushes(flushes: Copies) -> Bool {
  every flush in flushes.parts {
    flush.at % line_size == 0 and flush.size > 0 and flush.from + flush.size <= flushes.buffer.size
  }
}

pub spec fn Region.is_as_safe(self, was: Region, line: Int) -> Bool {
  (@is_durable(line) or not was.is_durable(line))
    and (@is_flushed(line) or not was.is_flushed(line))
}

// Whether the line has any of the bytes from `from` up to `to`.
pub spec fn is_touched(line: Int, from: Int, to: Int) -> Bool {
  from < (line + 1) * line_size and line * line_size < to
}

// Whether none of these bytes is in a line that counts as durable.
pub spec fn Region.has_risked(self, from: Int, to: Int) -> Bool {
  every at in from..to { not @is_durable(at / line_size) }
}

// Whether no other byte has changed, and no other line has been put at risk.
pub spec fn Region.only_wrote(self, was: Region, from: Int, to: Int) -> Bool {
  is_same_outside(@bytes, was.bytes, from, to)
    and (was.has_power or not @has_power)
    and every line: Int { is_touched(line, from, to) or @is_as_safe(was, line) }
}

// Whether all that's been written since has been flushed too, unless the power has been cut.
pub spec fn Region.stays_flushed(self, was: Region) -> Bool {
  not @has_power or every line: Int {
    if was.is_flushed(line) { @is_flushed(line) }
  }
}

// Whether every line that had been flushed is now durable.
pub spec fn Region.has_fenced(self, was: Region) -> Bool {
  every line: Int {
    if was.is_flushed(line) { @is_durable(line) }
  }
}

internal spec fn Region.is_next_opening(self, was: Region) -> Bool {
  @openings == was.openings + 1 and @bytes.size == was.bytes.size
}

// Only a line's own bytes and flushes decide whether it ends clean.
proof fn still_ends_clean(was: Region, now: Region, count: Int, line: Int) {
  require 0 <= count <= now.unfenced.copied.parts.size
  require leaves_alone(was, now, line)
  require ends_clean(
    was.bytes,
    was.unfenced.copied,
    min(count, was.unfenced.copied.parts.size),
    line,
    not was.undo.has(line),
  )

  claim ends_clean(now.bytes, now.unfenced.copied, count, line, not now.undo.has(line))

  if count > 0 and not now.unfenced.copied.parts[count - 1].covers(line) {
    still_ends_clean(was, now, count - 1, line)
  }
}

spec fn leaves_alone(was: Region, now: Region, line: Int) -> Bool {
  now.bytes.size == was.bytes.size
    and (every at in 0..now.bytes.size { at / line_size != line or now.bytes[at] == was.bytes[at] })
    and (was.undo.has(line) or not now.undo.has(line))
    and was.unfenced.copied.parts.is_prefix_of(now.unfenced.copied.parts)
    and was.unfenced.copied.buffer.is_prefix_of(now.unfenced.copied.buffer)
    and every i in was.unfenced.copied.parts.size..now.unfenced.copied.parts.size {
      not now.unfenced.copied.parts[i].covers(line)
    }
}

proof fn others_stay_flushed(was: Region, now: Region, from: Int, to: Int) {
  require was.unfenced.uncopied.is_empty()
  require every line: Int { is_touched(line, from, to) or leaves_alone(was, now, line) }

  claim every line: Int {
    if was.is_flushed(line) and not is_touched(line, from, to) { now.is_flushed(line) }
  } by {
    still_ends_clean(was, now, now.unfenced.copied.parts.size, line)
  }
}
