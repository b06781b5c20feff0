// What a region's dirty lines held before they were written, so that a crash can put it back. All
// other lines are durable as they stand, so the region needs no second copy of them.
//
// A line is copied as it becomes dirty. Making it clean only clears its bit, and its copy stays in
// the log until that's compacted. So only the newest copy of a dirty line counts.
import ./copies { Copies, Part, line_size, lines_of }

// Most copies are soon stale, so new ones are compacted while they're still in the processor's
// cache, whenever they've reached this many bytes.
const batch_size = 32 << 10

pub type UndoLog {
  dirty: List<u64>,  // A bit for each line.
  dirty_count: Int = 0,
  copies: Copies = Copies.new(),

  // How many parts and bytes the last compaction left.
  kept_parts: Size = 0,
  kept_bytes: Size = 0,
}

pub fn UndoLog.new(region_size: Size) -> UndoLog {
  UndoLog { dirty: List.filled(region_size.ceil_div(64 * line_size), u64(0)) }
}

pub fn UndoLog.is_dirty(self, line: Size) -> Bool { ((@dirty[line / 64] >> (line % 64)) & 1) == 1 }

pub fn UndoLog.prefetch(self, line: Int) { @dirty.prefetch(line >> 6) }

// Call this before writing to the lines from `first` up to `end`.
pub inline fn UndoLog.make_dirty(edit self, image: [u8], first: Size, end: Size) {
  if @copies.buffer.size - @kept_bytes > batch_size { @compact() }
  each_word(first, end, (word, mask) => {
    clean = mask & ~@dirty[word]
    @dirty[word] |= mask
    each_run(word, clean, (from, to) => {
      @copies.add(from * line_size, lines_of(image, from, to))
      @dirty_count += to - from
    })
  })
}

// Records that the lines from `first` up to `end` are durable as they stand.
pub inline fn UndoLog.make_clean(edit self, first: Size, end: Size) {
  each_word(first, end, (word, mask) => {
    @dirty_count -= (@dirty[word] & mask).count_ones()
    @dirty[word] &= ~mask
  })
}

// Records that those lines are durable as they were flushed. Some may have been written since.
pub fn UndoLog.make_durable(edit self, image: [u8], first: Size, end: Size, flushed: [u8]) {
  if flushed == lines_of(image, first, end) { return @make_clean(first, end) }
  @make_dirty(image, first, end)
  @copies.add(first * line_size, flushed)
}

// Visits what each dirty line would go back to, once, with its offset. They come in runs of lines,
// in no particular order.
pub fn UndoLog.each_original(self, visit: fn(Size, [u8])) {
  var unseen = copy @dirty
  for part in newest_copies(@copies.parts, edit unseen) { visit(part.at, @copies.bytes_of(part)) }
}

// What earlier compactions kept is only looked at again when most of it is stale.
fn UndoLog.compact(edit self) {
  start = if @kept_bytes > 2 * @dirty_count * line_size { 0 } else { @kept_parts }
  live = newest_copies(@copies.parts[start..], edit @dirty)
  for part in live {
    each_word(part.first_line(), part.end_line(), (word, mask) => { @dirty[word] |= mask })
  }

  @copies.keep_only(start, live)
  (@kept_parts, @kept_bytes) = (@copies.parts.size, @copies.buffer.size)
}

// Finds the newest copy of each line whose bit is set, and clears the bit. They're returned in the
// log's order.
fn newest_copies(parts: [Part], edit wanted: [u64]) -> List<Part> {
  var found = List<Part>()
  for part in reverse parts {
    start = found.size
    each_word(part.first_line(), part.end_line(), (word, mask) => {
      each_run(word, wanted[word] & mask, (from, to) => found.push(part.narrowed(from, to)))
      wanted[word] &= ~mask
    })

    found[start..].reverse()
  }

  found.reverse()
  found
}

// Visits each word of bits that the lines from `first` up to `end` are in, with a mask of them.
inline fn each_word(first: Size, end: Size, visit: fn(Size, u64)) {
  require first < end

  last = (end - 1) / 64
  var mask = u64.max_value() <<% (first % 64)
  for word in first / 64..last {
    visit(word, mask)
    mask = u64.max_value()
  }

  visit(last, mask & (u64.max_value() >> (63 - (end - 1) % 64)))
}

// Visits each run of set bits in a word, as its first line and the line after its last.
inline fn each_run(word: Size, bits: u64, visit: fn(Size, Size)) {
  var left = bits
  while left != 0 {
    decreases left

    carried = (left | (left - 1)) +% 1  // The lowest run is cleared, and the bit above it set.
    visit(word * 64 + left.trailing_zeros(), word * 64 + carried.trailing_zeros())
    left &= carried
  }
}
