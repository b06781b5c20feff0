// A simulated region of persistent memory.
//
// A store only reaches the cache. It's certain to survive a crash once its line has been flushed
// and a fence has followed. Until then each aligned word of it may survive or vanish, since a real
// cache writes lines back whenever it likes.
//
// This file has the stores, flushes and fences, and counts them down to a power cut.
part crashes, huge_pages, region_terms, shortcuts

import random

import ./copies { Copies, Part, cover_changes, is_copied, lines_of, parts_in }
import ./memory {
  bits_per_line, has_bits_written, is_same_outside, line_bytes, line_size, storing_a_bit, with_bit,
  word_size,
}
import ./undo_log { UndoLog }

// The power has been cut. Nothing more reaches the region, so go on from `Region.after_crash`.
pub data PowerLost {}

pub PowerLost is Shown {
  fn text(self) -> Text { "the region has lost power" }
}

// A clean line that was written and flushed in one go, and what it held before.
type Overwrite { line: Size, before: [u8; line_size] }

// The lines from `first` up to `end`, which were flushed in one step.
type Flush { first: Size, end: Size }
  claim @first < @end

// The flushes since the last fence. They came in the order of these fields.
type Unfenced {
  overwrites: List<Overwrite> = [],
  copied: Copies = Copies.new(),  // A store has followed these, so their lines are kept as flushed.
  uncopied: List<Flush> = [],     // These came after the latest store, so they need no copy yet.
}

pub type Region {
  // What a program sees when it reads, including the stores that a crash could still lose.
  pub readonly bytes: List<u8>,
  blank_from: Size,  // The lines from this offset on have never been written or flushed.
  internal readonly has_small_pages: Bool,
  most_dirty_bytes: Int = 0,  // The most that the undo log has had to hold, while in small pages.

  // What's durable is `bytes`, with the undo log rolled back, and then the overwrites.
  undo: UndoLog,
  unfenced: Unfenced = Unfenced {},

  steps_left: Size? = none,
  pub readonly has_power: Bool = true,

  // How many lines have been flushed, and how many fences there have been.
  pub readonly flushes: Int = 0,
  pub readonly fences: Int = 0,

  // How many pools have been opened on it. A crash keeps this, though it isn't in `bytes`.
  internal readonly openings: Int = 0,
}
  // The blank bytes are zeros, and would be after any crash.
  claim every at in @blank_from..@bytes.size { @bytes[at] == 0 }
  claim every at in @blank_from..@bytes.size { @is_durable(at / line_size) }
  claim are_flushes(@unfenced.copied)
  claim every flush in @unfenced.uncopied { (flush.end - 1) * line_size < @bytes.size }

// Makes a region of `size` bytes, all zero.
pub fn Region.new(size: Size) -> Region {
  Region.holding(List.filled(size, u8(0)), 0, size > small_pages_above)
}

// Makes a region that already holds an image, such as the `bytes` of an earlier one.
pub fn Region.from_bytes(image: [u8]) -> Region { Region.holding(image, image.size, false) }

fn Region.holding(take bytes: List<u8>, blank_from: Size, has_small_pages: Bool) -> Region {
  proved require every at in blank_from..bytes.size { bytes[at] == 0 }

  claim every line: Int { result.is_durable(line) }

  Region { undo: UndoLog.new(bytes.size), bytes, blank_from, has_small_pages }
}

internal fn Region.count_opening(edit self) { @openings += 1 }

pub fn Region.word(self, at: Int) -> u64 {
  require 0 <= at <= @bytes.size - word_size

  @bytes.load_le64(at)
}

pub fn Region.store_word(edit self, at: Int, value: u64) {
  require 0 <= at <= @bytes.size - word_size

  claim if @has_power {
    @bytes.load_le64(at) == value and @has_risked(at, at + word_size)
  }

  claim @only_wrote(old self, at, at + word_size)

  @store_by(at, at + word_size, (edit place) => place.store_le64(0, value))
}

pub fn Region.store(edit self, at: Int, bytes: [u8]) {
  require 0 <= at <= @bytes.size - bytes.size

  claim if @has_power {
    @bytes[at..at + bytes.size] == bytes and @has_risked(at, at + bytes.size)
  }

  claim @only_wrote(old self, at, at + bytes.size)

  @store_by(at, at + bytes.size, (edit place) => place.copy_from(bytes))
}

// Takes a store's step, and keeps what a crash will need. Then `write` is given the bytes from `at`
// up to `end`.
inline fn Region.store_by(edit self, at: Size, end: Size, write: fn(edit [u8])) {
  proved require at <= end <= @bytes.size

  if not @take_step() or at == end { return }
  if not @unfenced.uncopied.is_empty() { @copy_flushes() }
  spec copied = self
  (first, last) = (at / line_size, (end - 1) / line_size)
  @use_lines_before(last + 1)
  if first != last or not @undo.is_dirty(first) { @make_dirty(first, last + 1) }
  write(edit @bytes[at..end])
  proof others_stay_flushed(copied, self, at, end)
}

// A fence usually follows a flush before any store does, so a large note's is never copied.
fn Region.copy_flushes(edit self) {
  claim @unfenced.uncopied.is_empty(), every line: Int { @is_as_safe(old self, line) }

  for done, flush in @unfenced.uncopied {
    invariant every line: Int {
      if have_line(@unfenced.uncopied[..done], line) or (old self).is_clean_after_copies(line) {
        @is_clean_after_copies(line)
      }
    }

    @unfenced.copied.add(flush.first * line_size, lines_of(@bytes, flush.first, flush.end))
  }

  @unfenced.uncopied.clear()
}

fn Region.make_dirty(edit self, first: Size, end: Size) {
  proved require @blank_from >= min(end * line_size, @bytes.size)

  claim every line in first..end { @undo.has(line) }

  @undo.make_dirty(@bytes, first, end)
  if @has_small_pages { @consider_huge_pages() }
}

fn Region.use_lines_before(edit self, end: Size) {
  @blank_from = max(@blank_from, min(end * line_size, @bytes.size))
}

// Starts loading what the simulation will need when that line is written.
internal fn Region.prefetch_to_write(self, line: Int) { @undo.prefetch(line) }

// Starts writing back `count` lines, from the one numbered `first`. The next fence waits for them.
pub fn Region.flush(edit self, first: Int, count: Int = 1) {
  require 0 <= first, 1 <= count, (first + count - 1) * line_size < @bytes.size

  claim @flushes == old @flushes + if @has_power { count } else { 0 }
  claim if @has_power {
    every line in first..first + count { @is_flushed(line) }
  }

  claim every line: Int { first <= line < first + count or @is_as_safe(old self, line) }

  if not @take_step() { return }
  @use_lines_before(first + count)
  @unfenced.uncopied.push(Flush { first, end: first + count })
  @flushes += count
}

// Flushes whichever lines may need it, so that the next fence leaves the whole region durable.
internal fn Region.flush_all(edit self) {
  claim @bytes == old @bytes, @openings == old @openings
  claim if @has_power {
    every line: Int { @is_flushed(line) }
  }

  @copy_flushes()
  lines = @undo.dirty_lines() + @unfenced.copied.lines()
  for done, next in lines {
    invariant if @has_power {
      every line: Int { @is_flushed(line) or lines[done..].has(line) }
    }

    @flush(next)
  }
}

// Makes every earlier flush durable. Stores and flushes are ignored once the power is off, and this
// is where a program finds out.
pub fn Region.fence(edit self) fails PowerLost {
  claim @fences == old @fences + if succeeds { 1 } else { 0 }
  claim if succeeds { @has_fenced(old self) and @stays_flushed(old self) }
  claim every line: Int { @is_as_safe(old self, line) }
  claim succeeds == @has_power

  if not @take_step() { fail PowerLost {} }
  for done, flush in @unfenced.copied.parts {
    invariant every line: Int {
      if ends_clean(@bytes, @unfenced.copied, done, line, not (old self).undo.has(line)) {
        not @undo.has(line)
      }
    }

    @undo.make_durable(
      @bytes,
      flush.first_line(),
      flush.end_line(),
      @unfenced.copied.bytes_of(flush),
    )
  }

  for flush in @unfenced.uncopied { @undo.make_clean(flush.first, flush.end) }
  @unfenced.uncopied.clear()
  @unfenced.copied.clear()
  @unfenced.overwrites.clear()
  @fences += 1
}

// Lets `steps` more stores, flushes and fences happen, and cuts the power just before the next.
pub fn Region.cut_power_after(edit self, steps: Size) { @steps_left = steps }

internal fn Region.cut_power(edit self) { @has_power = false }

fn Region.take_step(edit self) -> Bool {
  if @steps_left is some(steps) {
    if steps == 0 { @has_power = false } else { @steps_left = steps - 1 }
  }

  @has_power
}
