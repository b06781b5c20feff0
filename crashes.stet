// What a crash could lose, and what one leaves of a region.
part of region

// What a crash does to the stores that weren't yet certain to survive.
pub type Crash =
  | lose_all
  | keep_all
  | keep_lines(Set<Int>)  // Keeps the lines that have these numbers, and loses the others.
  | tear(Int)             // Keeps or loses each word at random, from this seed.

// Returns the numbers of the lines whose latest stores a crash could lose. Even a line that's back
// to what's durable is at risk, if a flush caught it in between.
pub fn Region.lines_at_risk(self) -> List<Int> {
  claim every line in result { not @is_durable(line) }

  var lines = List<Int>()
  @undo.each_original((at, original) => lines.append(@lines_unlike(at, original)))

  for overwrite in @unfenced.overwrites {
    lines.append(@lines_unlike(overwrite.line * line_size, overwrite.before))
  }

  for flush in @unfenced.copied.parts {
    invariant every line in lines { not @is_durable(line) }

    lines.append(@lines_unlike(flush.at, @unfenced.copied.bytes_of(flush)))
  }

  lines.sort()
  lines.dedup()
  lines
}

// Returns the lines that differ from an earlier copy of them, which starts at the offset `at`.
fn Region.lines_unlike(self, at: Size, earlier: [u8]) -> List<Int> {
  claim every line in result { is_touched(line, at, at + earlier.size) }

  var lines = List<Int>()
  for offset in 0..earlier.size by line_size {
    end = min(offset + line_size, earlier.size)
    if earlier[offset..end] != @bytes[at + offset..at + end] {
      lines.push((at + offset) / line_size)
    }
  }

  lines
}

// Returns the region that a program would find if the machine crashed now and started again. Its
// memory is reused if the caller owns this region and has finished with it. Otherwise the whole of
// it may be copied, which `blockpool.reopen` never does.
pub fn Region.after_crash(take self, crash: Crash) -> Region {
  // No crash changes a durable line.
  claim (old self).survives_in(result.bytes)
  claim result.has_power, every line: Int { result.is_durable(line) }
  claim result.openings == old @openings

  match crash {
    :keep_all => {}
    :lose_all => _ = @roll_back()
    :keep_lines(lines) => {
      RolledBack { latest, .. } = @roll_back()
      write_back(edit @bytes, latest, latest.parts, at => lines.has(at / line_size))
    }
    :tear(seed) => {
      // A word may be left as it was at any of its flushes, as well as at its latest store.
      var rng = random.new(seed)
      RolledBack { overwritten, latest } = @roll_back()
      write_back(edit @bytes, overwritten, overwritten.parts, _ => rng.below(4) == 0)
      write_back(edit @bytes, @unfenced.copied, @unfenced.copied.parts, _ => rng.below(4) == 0)
      for Flush { first, end } in @unfenced.uncopied {
        write_back(edit @bytes, latest, parts_in(latest.parts, first, end), _ => rng.below(4) == 0)
      }

      write_back(edit @bytes, latest, latest.parts, _ => rng.below(2) == 0)
    }
  }

  Region {
    ..Region.holding(take @bytes, @blank_from, @has_small_pages),
    most_dirty_bytes: @most_dirty_bytes,
    openings: @openings,
  }
}

// What a region had that wasn't durable, any of which a crash may keep.
type RolledBack {
  overwritten: Copies,  // The overwrites' lines as they were flushed, oldest first.
  latest: Copies,       // The lines as a program last saw them, in the region's order.
}

// Leaves only what's durable in `bytes`, and returns the rest.
fn Region.roll_back(edit self) -> RolledBack {
  claim (old self).survives_in(@bytes)
  claim every line: Int {
    if result.overwritten.covers(line) or result.latest.covers(line) {
      not (old self).is_durable(line)
    }
  }

  for Overwrite { line, .. } in @unfenced.overwrites {
    invariant every dirty: Int {
      if @undo.has(dirty) { not (old self).is_durable(dirty) }
    }

    @undo.make_dirty(@bytes, line, line + 1)
  }

  latest = @undo.roll_back(edit @bytes)

  var newest_first = List<(Size, List<u8>)>(), overwritten = Copies.new()
  for Overwrite { line, before } in reverse @unfenced.overwrites {
    invariant every (at, bytes) in newest_first {
      at % line_size == 0 and bytes.size == line_size and not (old self).is_durable(at / line_size)
    }

    edit place = @bytes.chunk(line, line_size)
    newest_first.push((line * line_size, copy place))
    place.copy_from(before)
  }

  for (at, bytes) in reverse newest_first { overwritten.add(at, bytes) }
  RolledBack { overwritten, latest }
}

// Copies each word of those parts that differs into the image, if `survives` says so for its
// offset.
fn write_back(edit image: [u8], newer: Copies, parts: [Part], survives: fn(Int) -> Bool) {
  claim cover_changes(parts, old image, image)

  for part in parts {
    for offset in 0..part.size by word_size {
      word = newer.bytes_of(part)[offset..min(offset + word_size, part.size)]
      edit place = image[part.at + offset..][..word.size]
      if place != word and survives(part.at + offset) { place.copy_from(word) }
    }
  }
}
