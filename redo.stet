// The redo records, which make a link and the bitmap change together.
//
// A change happens at the moment when its record becomes durable. It's then applied and flushed,
// but nothing waits for those flushes: the next change's fence does that. So the last two records
// are kept, in two lines that take turns, and recovery applies both. Records are never erased, and
// applying one only writes fixed values, so doing that again is harmless.
//
// The older record may write a link in a block that the newer one freed. That's harmless too, since
// publishing those lines again takes a third record, which overwrites the older one.
import ./bitmap
import ./free_space { Extent }
import ./layout { Damaged, Layout, first_record_line }
import ./memory { bit_of, bits_of_word, line_words, same_words }
import ./record_hash { hash_seven_words }
import ./region { PowerLost, Region, line_size, word_size }

// A record's line has seven words, and then a checksum that shows whether it was written whole.
const checksum_word = 7
const checksum_at = checksum_word * word_size

// Stands for no block, in a link or a record. Line 0 is the header.
pub const no_block = Extent { first: 0, lines: 0 }

pub data Record {
  sequence: Size,  // Counts the changes since the region was formatted, from 1.
  link_at: Size,
  target: Size,  // The first line of the block that the link will lead to.
  allocated: Extent = no_block,
  freed: Extent = no_block,
}

pub spec fn Record.blocks_changed(self) -> Int {
  Int(@allocated != no_block) + Int(@freed != no_block)
}

// What a bit of the region is once the record has been applied.
spec fn Record.applied(self, layout: Layout, bit: Int, was_set: Bool) -> Bool {
  if @freed != no_block and bitmap.is_mark(layout, @freed, bit) { return false }
  if @allocated != no_block and bitmap.is_mark(layout, @allocated, bit) { return true }
  if 0 <= bit - 8 * @link_at < 64 { has_bit(u64(@target), bit - 8 * @link_at) } else { was_set }
}

// The record that recovery would find in one of the two lines.
pub spec fn record_in(image: [u8], line: Int) -> Record? {
  if not (0 <= line < image.size / line_size) { return none }
  words = line_words(image, line)
  if is_whole(words) { decode(words) } else { none }
}

// Makes the change. If this returns, it will survive any crash. The record has to have the next
// number in the sequence, and a block that it allocates has to be durable already.
pub fn commit(edit region: Region, layout: Layout, record: Record) fails PowerLost {
  proved require every line in record.allocated.first..record.allocated.end() {
    region.is_durable(line)
  }

  // Nothing is applied until the record is durable, along with all that was flushed before it.
  claim before apply(saved, _, _) {
    Region.persist_line(line: line_for(record.sequence)) returned _
      and saved.is_durable(line_for(record.sequence))
      and record_in(saved.bytes, line_for(record.sequence)) == record
      and saved.has_fenced(old region)
  }

  claim if succeeds and record.fits(layout) {
    region.is_durable(line_for(record.sequence))
      and record_in(region.bytes, line_for(record.sequence)) == record
  }

  claim region.flushes <= old region.flushes + 2 + 2 * record.blocks_changed()
  claim region.fences <= old region.fences + 1

  region.persist_line(line_for(record.sequence), encode(record))
  spec saved = region.bytes
  apply(edit region, layout, record)
  proof if record.fits(layout) { same_words(saved, region.bytes, line_for(record.sequence)) }
}

// Finishes the changes whose records are whole, and returns the last one's number, or 0.
pub fn replay(edit region: Region, layout: Layout) -> Size fails Damaged | PowerLost {
  var records = List<Record>(), torn_lines = List<Int>()
  for line in first_record_line..first_record_line + 2 {
    words = line_words(region.bytes, line)
    if is_whole(words) {
      record = decode(words) else fail Damaged.record
      if line_for(record.sequence) != line or not record.fits(layout) { fail Damaged.record }
      records.push(record)
    } else if words[checksum_word] != 0 {
      torn_lines.push(line)
    }
  }

  records.sort_by(record => record.sequence)
  if records is [older, newer] and older.sequence + 1 != newer.sequence { fail Damaged.record }
  for record in records { apply(edit region, layout, record) }

  // The next record will go where the torn one is, with the same number. If a crash tore that one
  // too, its words could complete the first, whose block may have been overwritten by then.
  for line in torn_lines {
    region.store_word(line * line_size + checksum_at, 0)
    region.flush(line)
  }

  region.fence()
  records.last()?.sequence else 0
}

fn apply(edit region: Region, layout: Layout, record: Record) {
  claim if record.fits(layout) {
    region.only_wrote(old region, layout.roots_at, region.bytes.size)
  }

  claim region.flushes <= old region.flushes + 1 + 2 * record.blocks_changed()
  claim if region.has_power {
    every bit in 0..8 * region.bytes.size {
      bit_of(region.bytes, bit) == record.applied(layout, bit, bit_of(old region.bytes, bit))
    }
  }

  claim if region.has_power {
    every line: Int {
      if (old region).is_flushed(line) { region.is_flushed(line) }
    }
  }

  region.write_word(record.link_at, u64(record.target))
  proof bits_of_word(region.bytes, record.link_at)
  if record.allocated != no_block { bitmap.mark(edit region, layout, record.allocated, true) }
  if record.freed != no_block { bitmap.mark(edit region, layout, record.freed, false) }
}

fn line_for(sequence: Size) -> Int { first_record_line + sequence % 2 }

// It's never 0, so a line that's blank or has been voided is never taken for a record.
inline fn checksum(words: [u64; 8]) -> u64 {
  claim result != 0

  hash_seven_words(words) | 1
}

fn is_whole(words: [u64; 8]) -> Bool { words[checksum_word] == checksum(words) }

inline fn encode(record: Record) -> [u64; 8] {
  // A record reads back as it was written.
  claim is_whole(result), decode(result) == record

  var words = [
    u64(record.sequence),
    u64(record.link_at),
    u64(record.target),
    u64(record.allocated.first),
    u64(record.allocated.lines),
    u64(record.freed.first),
    u64(record.freed.lines),
    0,
  ]

  words[checksum_word] = checksum(words)
  words
}

fn decode(words: [u64; 8]) -> Record? {
  Record {
    sequence: try Size.of(words[0]),
    link_at: try Size.of(words[1]),
    target: try Size.of(words[2]),
    allocated: Extent { first: try Size.of(words[3]), lines: try Size.of(words[4]) },
    freed: Extent { first: try Size.of(words[5]), lines: try Size.of(words[6]) },
  }
}

// Whether the record would write only where a link or a block's bits can be.
fn Record.fits(self, layout: Layout) -> Bool {
  is_root = 0 <= @link_at - layout.roots_at < layout.schema.roots.size * word_size
  @link_at % word_size == 0
    and (is_root or layout.has_block_lines(@link_at / line_size, 1))
    and [@allocated, @freed].all(
      extent => extent == no_block or layout.has_block_lines(extent.first, extent.lines)
    )
}
