// The redo records, which make a link and the bitmap change together, or the links of a move.
//
// A change happens at the moment when its record becomes durable. It's then applied and flushed,
// but nothing waits for those flushes: the next change's fence does that. So the last two records
// are kept, in two lines that take turns, and recovery applies both. Records are never erased, and
// applying one only writes fixed values, so doing that again is harmless.
//
// The older record may write a link in a block that the newer one freed. That's harmless too, since
// publishing those lines again takes a third record, which overwrites the older one.
//
// batch_log.stet builds on this to make several changes together.
part batch_log, batch_terms, records, redo_terms

import ./bitmap
import ./free_space { Extent, are_different }
import ./layout { Damaged, Layout, first_record_line, has_same_header }
import ./memory {
  bit_of, bits_of_word, line_bytes, line_size, line_words, same_bits, same_words, word_size,
}
import ./record_hash { hash_seven_words }
import ./region { PowerLost, Region }

const records_end = (first_record_line + 2) * line_size

// Makes the change. If this returns, it will survive any crash. Its record has to have the next
// number in the sequence, and a block that it allocates has to be durable already.
pub fn commit_change(edit region: Region, layout: Layout, sequence: Size, change: Change)
    fails PowerLost {
  proved require change.has_durable_block(region)

  spec record = Record { sequence, content: :change(change) }

  // Nothing is applied until the record is durable, along with all that was flushed before it.
  claim before apply(saved, _, _) {
    Region.persist_line(line: line_for(sequence)) returned _
      and saved.is_durable(line_for(sequence))
      and record_in(saved.bytes, line_for(sequence)) == record
      and saved.has_fenced(old region)
  }

  claim if succeeds and change.fits(layout) {
    region.is_durable(line_for(sequence)) and record_in(region.bytes, line_for(sequence)) == record
  }

  claim if succeeds
      and change.fits(layout)
      and has_durable_records(old region, layout, sequence - 1) {
    has_durable_records(region, layout, sequence)
      and records_in(region.bytes) == records_in(old region.bytes).last_items(1) + [record]
  }

  claim if region.has_power and change.fits(layout) {
    change.has_marked(layout, old region.bytes, region.bytes)
  }

  claim if change.fits(layout) { change.spares_blocks(layout, old region.bytes, region.bytes) }
  claim if region.has_power { succeeds and old region.has_power }
  claim if succeeds { region.stays_flushed(old region) }
  claim if succeeds and change.fits(layout) {
    has_same_header(old region.bytes, region.bytes, layout)
      and every line in 0..layout.roots_at / line_size { region.is_as_safe(old region, line) }
  }

  claim region.flushes
    <= old region.flushes + 2 + 2 * change.blocks_changed() + change.other_links()
  claim region.fences <= old region.fences + 1

  region.persist_line(line_for(sequence), Record { sequence, content: :change(change) }.encode())
  spec saved = region.bytes
  apply(edit region, layout, change)
  proof if change.fits(layout) {
    if region.has_power {
      applying_marks(change, layout, old region.bytes, saved, region.bytes)
    }

    same_words(saved, region.bytes, line_for(sequence))
    if records_end <= region.bytes.size {
      same_words(old region.bytes, region.bytes, other_line(line_for(sequence)))
    }
  }
}

// Writes a marker, and waits for it and for all that was flushed before it. It leads to the
// batch's log that starts at `log_line`, if there is one.
pub fn commit_marker(edit region: Region, layout: Layout, sequence: Size, log_line: Size = no_line)
    fails PowerLost {
  proved require log_line == no_line or layout.has_block_lines(log_line, 1)

  spec marker = Record { sequence, content: :marker(Marker { log_line }) }

  claim succeeds == region.has_power
  claim region.only_wrote(
    old region,
    line_for(sequence) * line_size,
    (line_for(sequence) + 1) * line_size,
  )
  claim if succeeds {
    region.has_fenced(old region) and keeps_header(old region, region, layout)
  }

  claim if succeeds { region.is_durable(line_for(sequence)) }
  claim if succeeds and is_sound_up_to(old region.bytes, layout, sequence - 1) {
    is_sound_up_to(region.bytes, layout, sequence)
      and not is_torn(line_words(region.bytes, line_for(sequence)))
      and line_words(region.bytes, other_line(line_for(sequence)))
        == line_words(old region.bytes, other_line(line_for(sequence)))
      and records_in(region.bytes) == records_in(old region.bytes).last_items(1) + [marker]
  }

  claim region.flushes <= old region.flushes + 1 and region.fences <= old region.fences + 1

  region.persist_line(
    line_for(sequence),
    Record { sequence, content: :marker(Marker { log_line }) }.encode(),
  )
  prove record_in(region.bytes, line_for(sequence)) == marker
  proof if records_end <= region.bytes.size {
    same_words(old region.bytes, region.bytes, other_line(line_for(sequence)))
  }
}

// Finishes the changes whose records are whole, and returns the last one's number, or 0.
pub fn replay(edit region: Region, layout: Layout) -> Size fails Damaged | PowerLost {
  spec found = records_in(old region.bytes)

  claim has_same_header(old region.bytes, region.bytes, layout)
  claim region.openings == old region.openings, fails or old region.has_power
  claim (fails Damaged(_)) == not is_sound(old region.bytes, layout)
  claim if succeeds {
    records_in(region.bytes) == found and result == (found.last()?.sequence else 0)
  }

  // Beyond the records' own lines, it changes just the bits that they name.
  claim if succeeds {
    every bit in 8 * records_end..8 * region.bytes.size {
      bit_of(region.bytes, bit)
        == replayed(changes_in(found), layout, bit, bit_of(old region.bytes, bit))
    }
  }

  // Replaying once leaves nothing for a second time to change.
  claim if succeeds {
    is_recovered(region.bytes, layout) and region.has_fenced(old region)
  }

  claim if succeeds and is_recovered(old region.bytes, layout) { region.bytes == old region.bytes }

  records = whole_records(region.bytes, layout)
  changes = records.filter_map(record => record.change())
  prove changes == changes_in(found)  // Without this, the proof needs the longer search.
  apply_all(edit region, layout, changes)
  spec applied = region.bytes
  proof same_record_lines(old region.bytes, applied)
  void_if_torn(edit region, first_record_line)
  void_if_torn(edit region, first_record_line + 1)
  region.fence()
  prove has_same_records(region.bytes, old region.bytes)
  prove records_in(region.bytes) == records
  proof stay_applied(changes, layout, applied, region.bytes)
  records.last()?.sequence else 0
}

fn whole_records(image: [u8], layout: Layout) -> List<Record> fails Damaged {
  require records_end <= image.size

  claim succeeds == is_sound(image, layout)
  claim if succeeds {
    result == records_in(image) and every record in result { record.content.fits(layout) }
  }

  match (
    read_record(image, layout, first_record_line),
    read_record(image, layout, first_record_line + 1),
  ) {
    (none, none) => []
    (some(only), none) | (none, some(only)) => [only]
    (some(even), some(odd)) if even.sequence + 1 == odd.sequence => [even, odd]
    (some(even), some(odd)) if odd.sequence + 1 == even.sequence => [odd, even]
    else => fail Damaged.record
  }
}

fn read_record(image: [u8], layout: Layout, line: Int) -> Record? fails Damaged {
  claim succeeds == is_sound_line(image, layout, line)
  claim if succeeds { result == record_in(image, line) }

  words = line_words(image, line)
  if not is_whole(words) { return none }
  record = Record.decode(words) else fail Damaged.record
  if line_for(record.sequence) != line or not record.content.fits(layout) { fail Damaged.record }
  record
}

fn apply_all(edit region: Region, layout: Layout, changes: [Change]) {
  proved require every change in changes { change.fits(layout) }

  claim region.only_wrote(old region, layout.roots_at, region.bytes.size)
  claim region.stays_flushed(old region)
  claim if region.has_power { is_replay(changes, layout, old region.bytes, region.bytes) }
  claim if region.has_power { are_applied(changes, layout, region.bytes) }
  claim if region.has_power and are_applied(changes, layout, old region.bytes) {
    region.bytes == old region.bytes
  }

  claim region.flushes <= old region.flushes + 5 * changes.size
  claim every at in layout.first_block_line * line_size..region.bytes.size {
    region.bytes[at] == (old region.bytes)[at] or is_in_links(changes, at)
  }

  claim if region.has_power and can_apply(changes, layout, old region.bytes) {
    have_marked(
      changes,
      changes.size,
      layout,
      bitmap.bitmap_in(old region.bytes, layout),
      bitmap.bitmap_in(region.bytes, layout),
    )
  }

  for done, change in changes {
    invariant if region.has_power {
      is_replay(changes[..done], layout, old region.bytes, region.bytes)
    }

    invariant if region.has_power and can_apply(changes, layout, old region.bytes) {
      suit_bitmap(changes, done, bitmap.bitmap_in(region.bytes, layout))
        and have_marked(
          changes,
          done,
          layout,
          bitmap.bitmap_in(old region.bytes, layout),
          bitmap.bitmap_in(region.bytes, layout),
        )
    }

    spec was = region.bytes
    apply(edit region, layout, change)
    proof if region.has_power and can_apply(changes, layout, old region.bytes) {
      applying_marks(change, layout, was, was, region.bytes)
      freed_lines_are_not_reused(changes, layout, bitmap.bitmap_in(old region.bytes, layout), done)
      marking_next(
        changes,
        done,
        layout,
        bitmap.bitmap_in(old region.bytes, layout),
        bitmap.bitmap_in(was, layout),
        bitmap.bitmap_in(region.bytes, layout),
      )
    }
  }

  proof if region.has_power {
    replaying_settles(changes, layout, old region.bytes, region.bytes)
  }
}

// The next record will go where the torn one is, with the same number. If a crash tore that one
// too, its words could complete the first, whose block may have been overwritten by then.
fn void_if_torn(edit region: Region, line: Int) {
  require records_end <= region.bytes.size, first_record_line <= line <= first_record_line + 1

  claim region.only_wrote(old region, line * line_size, (line + 1) * line_size)
  claim region.stays_flushed(old region)
  claim if region.has_power {
    not is_torn(line_words(region.bytes, line)) and has_same_records(region.bytes, old region.bytes)
  }

  claim line_words(region.bytes, other_line(line)) == line_words(old region.bytes, other_line(line))
  claim is_torn(line_words(old region.bytes, line)) or region.bytes == old region.bytes

  if not is_torn(line_words(region.bytes, line)) { return }
  region.store_word(line * line_size + checksum_at, 0)
  region.flush(line)
  proof same_words(region.bytes, old region.bytes, other_line(line))
}

fn apply(edit region: Region, layout: Layout, change: Change) {
  claim if change.fits(layout) {
    region.only_wrote(old region, layout.roots_at, region.bytes.size)
  }

  claim if change.fits(layout) { change.spares_blocks(layout, old region.bytes, region.bytes) }
  claim region.flushes
    <= old region.flushes + 1 + 2 * change.blocks_changed() + change.other_links()
  claim if region.has_power {
    every bit in 0..8 * region.bytes.size {
      bit_of(region.bytes, bit) == change.applied(layout, bit, bit_of(old region.bytes, bit))
    }
  }

  claim region.stays_flushed(old region)

  write_link(edit region, change.link)
  write_link(edit region, change.source)
  write_link(edit region, change.along)
  if change.allocated != no_block { bitmap.mark(edit region, layout, change.allocated, true) }
  if change.freed != no_block { bitmap.mark(edit region, layout, change.freed, false) }
}

inline fn write_link(edit region: Region, link: Relink) {
  claim if region.has_power {
    every bit in 0..8 * region.bytes.size {
      bit_of(region.bytes, bit) == link.applied(bit, bit_of(old region.bytes, bit))
    }
  }

  claim region.only_wrote(old region, link.at, link.at + word_size)
  claim region.stays_flushed(old region)

  if link.at == no_link { return }
  region.write_word(link.at, u64(link.target))
  proof bits_of_word(region.bytes, link.at)
}

fn line_for(sequence: Size) -> Int { first_record_line + sequence % 2 }
