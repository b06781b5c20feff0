// The words in which redo.stet's claims describe the two record lines, and what they lead to.
part of redo

// The record that recovery would find in one of the two lines.
pub spec fn record_in(image: [u8], line: Int) -> Record? {
  if has_whole_line(image, line) { Record.decode(line_words(image, line)) } else { none }
}

// The records that it would find in both, oldest first.
pub spec fn records_in(image: [u8]) -> [Record] {
  match (record_in(image, first_record_line), record_in(image, first_record_line + 1)) {
    (none, none) => []
    (some(only), none) | (none, some(only)) => [only]
    (some(a), some(b)) => if a.sequence < b.sequence { [a, b] } else { [b, a] }
  }
}

pub spec fn changes_in(records: [Record]) -> [Change] {
  last = records.last() else return []
  earlier = changes_in(records[..records.size - 1])
  if last.content is :change(change) { earlier + [change] } else { earlier }
}

// Whether each whole record makes sense, and they're numbered one after the other.
pub spec fn is_sound(image: [u8], layout: Layout) -> Bool {
  records_end <= image.size
    and is_sound_line(image, layout, first_record_line)
    and is_sound_line(image, layout, first_record_line + 1)
    and if records_in(image) is [older, newer] { older.sequence + 1 == newer.sequence }
}

// Whether the records are sound, and the newest has that number, which is 0 for none.
pub spec fn is_sound_up_to(image: [u8], layout: Layout, sequence: Int) -> Bool {
  is_sound(image, layout) and (records_in(image).last()?.sequence else 0) == sequence
}

// Whether they're durable too.
pub spec fn has_durable_records(region: Region, layout: Layout, sequence: Int) -> Bool {
  is_sound_up_to(region.bytes, layout, sequence)
    and region.is_durable(first_record_line)
    and region.is_durable(first_record_line + 1)
}

spec fn is_sound_line(image: [u8], layout: Layout, line: Int) -> Bool {
  record = record_in(image, line) else return not has_whole_line(image, line)
  line_for(record.sequence) == line and record.content.fits(layout)
}

spec fn has_whole_line(image: [u8], line: Int) -> Bool {
  0 <= line < image.size / line_size and is_whole(line_words(image, line))
}

// Whether no record is torn, and those that are whole have been applied.
pub spec fn is_recovered(image: [u8], layout: Layout) -> Bool {
  is_sound(image, layout)
    and not is_torn(line_words(image, first_record_line))
    and not is_torn(line_words(image, first_record_line + 1))
    and are_applied(changes_in(records_in(image)), layout, image)
}

pub spec fn are_applied(changes: [Change], layout: Layout, image: [u8]) -> Bool {
  is_replay(changes, layout, image, image)
}

// Whether applying the changes in order turns one image into the other.
spec fn is_replay(changes: [Change], layout: Layout, was: [u8], now: [u8]) -> Bool {
  every bit in 0..8 * now.size {
    bit_of(now, bit) == replayed(changes, layout, bit, bit_of(was, bit))
  }
}

spec fn replayed(changes: [Change], layout: Layout, bit: Int, was_set: Bool) -> Bool {
  last = changes.last() else return was_set
  last.applied(layout, bit, replayed(changes[..changes.size - 1], layout, bit, was_set))
}

pub spec fn Change.blocks_changed(self) -> Int {
  Int(@allocated != no_block) + Int(@freed != no_block)
}

pub spec fn Change.other_links(self) -> Int { Int(@source != no_relink) + Int(@along != no_relink) }

pub spec fn Change.has_durable_block(self, region: Region) -> Bool {
  every line in @allocated.first..@allocated.end() { region.is_durable(line) }
}

// What a bit of the region is once the change has been applied.
spec fn Change.applied(self, layout: Layout, bit: Int, was_set: Bool) -> Bool {
  if @freed != no_block and bitmap.is_mark(layout, @freed, bit) { return false }
  if @allocated != no_block and bitmap.is_mark(layout, @allocated, bit) { return true }
  @along.applied(bit, @source.applied(bit, @link.applied(bit, was_set)))
}

spec fn Relink.applied(self, bit: Int, was_set: Bool) -> Bool {
  if @at != no_link and 0 <= bit - 8 * @at < 64 {
    has_bit(u64(@target), bit - 8 * @at)
  } else {
    was_set
  }
}

// Whether the byte at that offset is in one of the change's links.
pub spec fn Change.writes(self, at: Int) -> Bool {
  @link.writes(at) or @source.writes(at) or @along.writes(at)
}

spec fn Relink.writes(self, at: Int) -> Bool { @at != no_link and 0 <= at - @at < word_size }

pub spec fn Relink.is_made(self, image: [u8]) -> Bool {
  @at == no_link or (@at + word_size <= image.size and image.load_le64(@at) == @target)
}

// Whether the bitmap has changed just as the change says.
pub spec fn Change.has_marked(self, layout: Layout, was: [u8], now: [u8]) -> Bool {
  bitmap.is_remarked(
    bitmap.bitmap_in(was, layout),
    bitmap.bitmap_in(now, layout),
    @allocated,
    @freed,
  )
}

// Whether nothing has changed in the area for blocks, except perhaps the change's links.
pub spec fn Change.spares_blocks(self, layout: Layout, was: [u8], now: [u8]) -> Bool {
  now.size == was.size and every at in layout.first_block_line * line_size..now.size {
    @writes(at) or now[at] == was[at]
  }
}

spec fn other_line(line: Int) -> Int { 2 * first_record_line + 1 - line }

spec fn has_same_records(a: [u8], b: [u8]) -> Bool {
  every line in first_record_line..first_record_line + 2 {
    has_whole_line(a, line) == has_whole_line(b, line) and record_in(a, line) == record_in(b, line)
  }
}

proof fn replaying_settles(changes: [Change], layout: Layout, was: [u8], now: [u8]) {
  require was.size == now.size, is_replay(changes, layout, was, now)

  claim are_applied(changes, layout, now)
  claim if are_applied(changes, layout, was) { now == was } by { same_bits(now, was) }

  prove every bit in 0..8 * now.size {
    bit_of(now, bit) == replayed(changes, layout, bit, bit_of(now, bit))
  } by {
    replaying_twice(changes, layout, bit, bit_of(was, bit))
  }
}

// Each bit is either left alone, or given a value that doesn't depend on what it was.
proof fn replaying_twice(changes: [Change], layout: Layout, bit: Int, was_set: Bool) {
  spec once = replayed(changes, layout, bit, was_set)

  claim replayed(changes, layout, bit, once) == once
}

pub proof fn same_record_lines(a: [u8], b: [u8]) {
  require records_end <= a.size,
    a.size == b.size,
    every at in first_record_line * line_size..records_end { a[at] == b[at] }

  claim has_same_records(a, b)
  claim every line in first_record_line..first_record_line + 2 {
    line_words(a, line) == line_words(b, line)
  }

  same_words(a, b, first_record_line)
  same_words(a, b, first_record_line + 1)
}

proof fn stay_applied(changes: [Change], layout: Layout, was: [u8], now: [u8]) {
  require every change in changes { change.fits(layout) }
  require are_applied(changes, layout, was), memory.is_same_outside(now, was, 0, records_end)

  claim are_applied(changes, layout, now)

  prove every bit in 0..8 * records_end {
    replayed(changes, layout, bit, bit_of(now, bit)) == bit_of(now, bit)
  }
}

pub proof fn last_is_applied(records: [Record], last: Change, layout: Layout, image: [u8]) {
  require records.last()?.content == Content.change(last),
    are_applied(changes_in(records), layout, image)

  claim are_applied([last], layout, image)
}

pub proof fn links_are_made(change: Change, layout: Layout, image: [u8]) {
  require change.fits(layout), are_applied([change], layout, image)
  require layout.line_count * line_size <= image.size

  claim change.link.is_made(image), change.source.is_made(image), change.along.is_made(image)

  // The change fits, so none of its links is written over another.
  link_is_made(change.link, image)
  link_is_made(change.source, image)
  link_is_made(change.along, image)  // This one is written last.
}

proof fn link_is_made(link: Relink, image: [u8]) {
  require link.at + word_size <= image.size
  require every bit in 0..8 * image.size {
    bit_of(image, bit) == link.applied(bit, bit_of(image, bit))
  }

  claim link.is_made(image)

  if link.at != no_link { bits_of_word(image, link.at) }
}

proof fn applying_marks(change: Change, layout: Layout, was: [u8], saved: [u8], now: [u8]) {
  require change.fits(layout),
    memory.is_same_outside(saved, was, 0, records_end),
    now.size == was.size
  require every bit in 0..8 * now.size {
    bit_of(now, bit) == change.applied(layout, bit, bit_of(saved, bit))
  }

  claim change.has_marked(layout, was, now)
}
