// What a region's dirty lines held before they were written, so that a crash can put it back. All
// other lines are durable as they stand, so the region needs no second copy of them.
//
// A line is copied as it becomes dirty. Making it clean only clears its bit, and its copy stays in
// the log until that's compacted. So only the newest copy of a dirty line counts.
import ./copies { Copies, Part, cover_changes, is_copied, lines_of }
import ./memory { line_size }

// Most copies are soon stale, so new ones are compacted while they're still in the processor's
// cache, before they pass this many bytes.
const compaction_size = 32 << 10

pub type UndoLog {
  dirty: List<u64>,  // A bit for each line.
  dirty_count: Int = 0,
  copies: Copies = Copies.new(),

  // How many parts and bytes the last compaction left.
  kept_parts: Size = 0,
  kept_bytes: Size = 0,
}

spec fn has_line(bits: [u64], line: Int) -> Bool {
  0 <= line < 64 * bits.size and has_bit(bits[line / 64], line % 64)
}

// Whether the line is dirty.
pub spec fn UndoLog.has(self, line: Int) -> Bool { has_line(@dirty, line) }

pub fn UndoLog.new(region_size: Size) -> UndoLog {
  claim every line: Int { not result.has(line) }

  UndoLog { dirty: List.filled(region_size.ceil_div(64 * line_size), u64(0)) }
}

pub fn UndoLog.is_dirty(self, line: Size) -> Bool {
  claim result == @has(line)

  ((@dirty[line / 64] >> (line % 64)) & 1) == 1
}

pub fn UndoLog.dirty_lines(self) -> List<Int> {
  claim every line: Int { result.has(line) == @has(line) }

  var lines = List<Int>()
  for word in 0..@dirty.size {
    if @dirty[word] == 0 { continue }
    for next in 64 * word..64 * (word + 1) {
      invariant every line: Int { lines.has(line) == (@has(line) and line < next) }

      if @is_dirty(next) { lines.push(next) }
    }
  }

  lines
}

pub fn UndoLog.dirty_bytes(self) -> Int { @dirty_count * line_size }

pub fn UndoLog.prefetch(self, line: Int) { @dirty.prefetch(line >> 6) }

// Call this before writing to the lines from `first` up to `end`.
pub inline fn UndoLog.make_dirty(edit self, image: [u8], first: Size, end: Size) {
  require first < end, (end - 1) * line_size < image.size

  claim every line in first..end { @has(line) }
  claim every line: Int {
    if @has(line) { (old self).has(line) or first <= line < end }
  }

  if @copies.buffer.size - @kept_bytes + (end - first) * line_size > compaction_size { @compact() }
  spec var done: Int = first / 64
  each_word(first, end, (word, mask) => {
    invariant every line in first..min(end, 64 * done) { @has(line) }
    invariant every line: Int {
      if @has(line) { (old self).has(line) or first <= line < end }
    }

    prove word == done
    spec done += 1
    clean = mask & ~@dirty[word]
    @dirty[word] |= mask
    each_run(word, clean, (from, to) => {
      @copies.add(from * line_size, lines_of(image, from, to))
      @dirty_count += to - from
    })
  })
}

// Records that the lines from `first` up to `end` are durable as they stand.
pub inline fn UndoLog.make_clean(edit self, first: Size, end: Size) {
  claim every line: Int {
    @has(line) == ((old self).has(line) and not (first <= line < end))
  }

  spec var done: Int = first / 64
  each_word(first, end, (word, mask) => {
    invariant every line: Int {
      @has(line) == ((old self).has(line) and not (first <= line < min(end, 64 * done)))
    }

    prove word == done
    proof clearing_bits(@dirty, word, mask)
    spec done += 1
    @dirty_count -= (@dirty[word] & mask).count_ones()
    @dirty[word] &= ~mask
  })
}

// Records that those lines are durable as they were flushed. Some may have been written since.
pub fn UndoLog.make_durable(edit self, image: [u8], first: Size, end: Size, flushed: [u8]) {
  // One that hasn't been written since is clean afterward, and no other line becomes dirty.
  claim every line in first..end {
    if is_copied(image, line, flushed, first) { not @has(line) }
  }

  claim every line: Int {
    if @has(line) { (old self).has(line) or first <= line < end }
  }

  if flushed == lines_of(image, first, end) { return @make_clean(first, end) }
  @make_dirty(image, first, end)
  @copies.add(first * line_size, flushed)
  for line in first..end {
    if lines_of(flushed, line - first, line - first + 1) == lines_of(image, line, line + 1) {
      @make_clean(line, line + 1)
    }
  }
}

// Visits what each dirty line would go back to, once, with its offset. They come in runs of lines,
// in no particular order.
pub fn UndoLog.each_original(self, visit: fn(Size, [u8])) {
  for part in @live_parts() { visit(part.at, @copies.bytes_of(part)) }
}

// Puts back what each dirty line held, and leaves the log empty. Returns what those lines had
// instead, in the region's order. That reuses the log's memory, so a crash makes no third copy.
pub fn UndoLog.roll_back(edit self, edit image: [u8]) -> Copies {
  claim cover_changes(result.parts, old image, image)
  claim every line: Int {
    if result.covers(line) or @has(line) { (old self).has(line) }
  }

  var live = newest_copies(@copies.parts, edit @dirty)
  live.sort_by_int(part => part.at)
  (@dirty_count, @kept_parts, @kept_bytes) = (0, 0, 0)
  replace(edit @copies, Copies.new()).swap_into(edit image, live)
}

// Drops every stale copy, and gives its memory back.
pub fn UndoLog.shrink(edit self) {
  @copies.keep_only(0, @live_parts())
  @copies.shrink_to_fit()
  (@kept_parts, @kept_bytes) = (@copies.parts.size, @copies.buffer.size)
}

fn UndoLog.live_parts(self) -> List<Part> {
  var unseen = copy @dirty
  newest_copies(@copies.parts, edit unseen)
}

// What earlier compactions kept is only looked at again when most of it is stale.
fn UndoLog.compact(edit self) {
  claim every line: Int {
    if @has(line) { (old self).has(line) }
  }

  start = if @kept_bytes > 2 * @dirty_bytes() { 0 } else { @kept_parts }
  live = newest_copies(@copies.parts[start..], edit @dirty)
  for part in live {
    invariant every line: Int {
      if @has(line) { (old self).has(line) }
    }

    each_word(part.first_line(), part.end_line(), (word, mask) => {
      invariant every line: Int {
        if @has(line) { (old self).has(line) }
      }

      @dirty[word] |= mask
    })
  }

  @copies.keep_only(start, live)
  (@kept_parts, @kept_bytes) = (@copies.parts.size, @copies.buffer.size)
}

// Whether the lines of these parts, and those that have these bits, all have bits in `all`.
spec fn is_among(parts: [Part], bits: [u64], all: [u64]) -> Bool {
  (every line: Int {
    if has_line(bits, line) { has_line(all, line) }
  })
    and every part in parts {
      every line: Int {
        if part.covers(line) { has_line(all, line) }
      }
    }
}

// Finds the newest copy of each line whose bit is set, and clears the bit. They're returned in the
// log's order.
fn newest_copies(parts: [Part], edit wanted: [u64]) -> List<Part> {
  claim is_among(result, wanted, old wanted)

  var found = List<Part>()
  for part in reverse parts {
    start = found.size
    each_word(part.first_line(), part.end_line(), (word, mask) => {
      each_run(word, wanted[word] & mask, (from, to) => {
        invariant is_among(found, wanted, old wanted)

        prove every line in from..to { has_line(wanted, line) }
        found.push(part.narrowed(from, to))
      })

      wanted[word] &= ~mask
    })

    found[start..].reverse()
  }

  found.reverse()
  found
}

spec fn masks_lines(mask: u64, word: Int, first: Int, end: Int) -> Bool {
  every bit in 0..64 { has_bit(mask, bit) == (first <= word * 64 + bit < end) }
}

proof fn clearing_bits(bits: [u64], word: Int, mask: u64) {
  claim if 0 <= word < bits.size {
    every line: Int {
      has_line(bits.with_item_at(word, bits[word] & ~mask), line)
        == (has_line(bits, line) and not has_bit(mask, line - word * 64))
    }
  }
}

// Visits each word of bits that the lines from `first` up to `end` are in, with a mask of them.
inline fn each_word(first: Size, end: Size, visit: fn(Size, u64)) {
  require first < end

  last = (end - 1) / 64
  var mask = u64.max_value() <<% (first % 64)
  for word in first / 64..last {
    invariant masks_lines(mask, word, first, (word + 1) * 64)

    visit(word, mask)
    mask = u64.max_value()
  }

  visit(last, mask & (u64.max_value() >> (63 - (end - 1) % 64)))
}

// Visits each run of set bits in a word, as its first line and the line after its last.
inline fn each_run(word: Size, bits: u64, visit: fn(Size, Size)) {
  var left = bits
  while left != 0 {
    invariant every bit in 0..64 {
      if has_bit(left, bit) { has_bit(bits, bit) }
    }

    decreases left

    carried = (left | (left - 1)) +% 1  // The lowest run is cleared, and the bit above it set.
    prove every bit in left.trailing_zeros()..carried.trailing_zeros() { has_bit(left, bit) }
    visit(word * 64 + left.trailing_zeros(), word * 64 + carried.trailing_zeros())
    left &= carried
  }
}
