// A simulated region of persistent memory.
//
// A store only reaches the cache. It's certain to survive a crash once its line has been flushed
// and a fence has followed. Until then each aligned word of it may survive or vanish, since a real
// cache writes lines back whenever it likes.
part region_terms, shortcuts

import random

import ./copies { Copies, Part, cover, cover_changes, is_copied, lines_of, parts_in }
import ./memory {
  bits_per_line, has_bits_written, is_same_outside, line_bytes, line_size, storing_a_bit, with_bit,
  word_size,
}
import ./undo_log { UndoLog }

// Stet leaves a list of zeros that's longer than this in small pages of memory.
const small_pages_above = 64 << 20

// The move to huge pages may raise the peak of memory by this much, and otherwise it waits.
const move_allowance = 64 << 20

// The power has been cut. Nothing more reaches the region, so go on from `Region.after_crash`.
pub data PowerLost {}

pub PowerLost is Shown {
  fn text(self) -> Text { "the region has lost power" }
}

// What a crash does to the stores that weren't yet certain to survive.
pub type Crash =
  | lose_all
  | keep_all
  | keep_lines(Set<Int>)  // Keeps the lines that have these numbers, and loses the others.
  | tear(Int)             // Keeps or loses each word at random, from this seed.

// A clean line that was written and flushed in one go, and what it held before.
type Overwrite { line: Size, before: [u8; line_size] }

// The lines from `first` up to `end`, which were flushed in one step.
type Flush { first: Size, end: Size }
  claim @first < @end

pub type Region {
  // What a program sees when it reads, including the stores that a crash could still lose.
  pub readonly bytes: List<u8>,
  blank_from: Size,  // The lines from this offset on have never been written or flushed.
  internal readonly has_small_pages: Bool,
  most_dirty_bytes: Int = 0,  // The most that the undo log has had to hold, while in small pages.

  // What's durable is `bytes`, with the undo log rolled back, and then the overwrites.
  undo: UndoLog,

  // The flushes since the last fence. The overwrites came first, and then those that have copies of
  // their lines as they were flushed. The rest came after the latest store, so they need none yet.
  overwrites: List<Overwrite> = [],
  unfenced: Copies = Copies.new(),
  uncopied: List<Flush> = [],
  steps_left: Size? = none,
  pub readonly has_power: Bool = true,

  // How many lines have been flushed, and how many fences there have been.
  pub readonly flushes: Int = 0,
  pub readonly fences: Int = 0,

  // How many pools have been opened on it. A crash keeps this, though it isn't in `bytes`.
  internal readonly openings: Int = 0,
}
  // The blank bytes are zeros, and would be after any crash.
  claim every at in @blank_from..@bytes.size { @bytes[at] == 0 }
  claim every at in @blank_from..@bytes.size { @is_durable(at / line_size) }
  claim are_flushes(@unfenced)
  claim every flush in @uncopied { (flush.end - 1) * line_size < @bytes.size }

// Makes a region of `size` bytes, all zero.
pub fn Region.new(size: Size) -> Region {
  Region.holding(List.filled(size, u8(0)), 0, size > small_pages_above)
}

// Makes a region that already holds an image, such as the `bytes` of an earlier one.
pub fn Region.from_bytes(image: [u8]) -> Region { Region.holding(image, image.size, false) }

fn Region.holding(take bytes: List<u8>, blank_from: Size, has_small_pages: Bool) -> Region {
  proved require every at in blank_from..bytes.size { bytes[at] == 0 }

  claim every line: Int { result.is_durable(line) }

  Region { undo: UndoLog.new(bytes.size), bytes, blank_from, has_small_pages }
}

internal fn Region.count_opening(edit self) { @openings += 1 }

pub fn Region.word(self, at: Int) -> u64 {
  require 0 <= at <= @bytes.size - word_size

  @bytes.load_le64(at)
}

pub fn Region.store_word(edit self, at: Int, value: u64) {
  require 0 <= at <= @bytes.size - word_size

  claim if @has_power {
    @bytes.load_le64(at) == value and @has_risked(at, at + word_size)
  }

  claim @only_wrote(old self, at, at + word_size)

  if not @take_step() { return }
  if not @uncopied.is_empty() { @copy_flushes() }
  spec copied = self
  @prepare_to_store(at, at + word_size)
  @bytes.store_le64(at, value)
  proof others_stay_flushed(copied, self, at, at + word_size)
}

pub fn Region.store(edit self, at: Int, bytes: [u8]) {
  require 0 <= at <= @bytes.size - bytes.size

  claim if @has_power {
    @bytes[at..at + bytes.size] == bytes and @has_risked(at, at + bytes.size)
  }

  claim @only_wrote(old self, at, at + bytes.size)

  if not @take_step() or bytes.is_empty() { return }
  if not @uncopied.is_empty() { @copy_flushes() }
  spec copied = self
  @prepare_to_store(at, at + bytes.size)
  @bytes[at..at + bytes.size].copy_from(bytes)
  proof others_stay_flushed(copied, self, at, at + bytes.size)
}

// A fence usually follows a flush before any store does, so a large note's is never copied.
fn Region.copy_flushes(edit self) {
  claim @uncopied.is_empty(), every line: Int { @is_as_safe(old self, line) }

  for Flush { first, end } in @uncopied {
    @unfenced.add(first * line_size, lines_of(@bytes, first, end))
  }

  @uncopied.clear()
}

inline fn Region.prepare_to_store(edit self, at: Size, end: Size) {
  proved require at < end

  (first, last) = (at / line_size, (end - 1) / line_size)
  @use_lines_before(last + 1)
  if first != last or not @undo.is_dirty(first) { @make_dirty(first, last + 1) }
}

fn Region.make_dirty(edit self, first: Size, end: Size) {
  proved require @blank_from >= min(end * line_size, @bytes.size)

  claim every line in first..end { @undo.has(line) }

  @undo.make_dirty(@bytes, first, end)
  if not @has_small_pages { return }
  @most_dirty_bytes = max(@most_dirty_bytes, @undo.dirty_bytes())
  if @is_well_used() and @has_room_to_move() { @move_to_huge_pages() }
}

fn Region.use_lines_before(edit self, end: Size) {
  @blank_from = max(@blank_from, min(end * line_size, @bytes.size))
}

// Neither one store far into the region, nor many near its start, would make the move worthwhile.
fn Region.is_well_used(self) -> Bool {
  min(@blank_from / line_size, @flushes) >= @bytes.size / line_size / 32
}

// The move holds the used bytes twice. That has to fit in what the whole region and its undo log
// take at other times.
fn Region.has_room_to_move(self) -> Bool {
  2 * @blank_from + @undo.dirty_bytes() <= @bytes.size + @most_dirty_bytes + move_allowance
}

// Scattered reads are about a fifth faster in huge pages, which a list gets if its room is
// reserved. But then the blank bytes take memory too, so a region doesn't start that way.
fn Region.move_to_huge_pages(edit self) {
  claim @bytes == old @bytes

  @undo.shrink()
  size = @bytes.size
  var moved = List<u8>()
  moved.reserve_exact(size)
  moved.extend(@bytes[..@blank_from])
  @bytes = take moved
  @bytes.grow_to(size, 0)
  @has_small_pages = false
}

// Starts loading what the simulation will need when that line is written.
internal fn Region.prefetch_to_write(self, line: Int) { @undo.prefetch(line) }

// Starts writing back `count` lines, from the one numbered `first`. The next fence waits for them.
pub fn Region.flush(edit self, first: Int, count: Int = 1) {
  require 0 <= first, 1 <= count, (first + count - 1) * line_size < @bytes.size

  claim @flushes == old @flushes + if @has_power { count } else { 0 }
  claim if @has_power {
    every line in first..first + count { @is_flushed(line) }
  }

  claim every line: Int { first <= line < first + count or @is_as_safe(old self, line) }

  if not @take_step() { return }
  @use_lines_before(first + count)
  @uncopied.push(Flush { first, end: first + count })
  @flushes += count
}

// Flushes whichever lines may need it, so that the next fence leaves the whole region durable.
internal fn Region.flush_all(edit self) {
  claim @bytes == old @bytes, @openings == old @openings
  claim if @has_power {
    every line: Int { @is_flushed(line) }
  }

  @copy_flushes()
  lines = @undo.dirty_lines() + @unfenced.lines()
  for done, next in lines {
    invariant if @has_power {
      every line: Int { @is_flushed(line) or lines[done..].has(line) }
    }

    @flush(next)
  }
}

// Makes every earlier flush durable. Stores and flushes are ignored once the power is off, and this
// is where a program finds out.
pub fn Region.fence(edit self) fails PowerLost {
  claim @fences == old @fences + if succeeds { 1 } else { 0 }
  claim if succeeds { @has_fenced(old self) and @stays_flushed(old self) }
  claim every line: Int { @is_as_safe(old self, line) }
  claim succeeds == @has_power

  if not @take_step() { fail PowerLost {} }
  for done, flush in @unfenced.parts {
    invariant every line: Int {
      if ends_clean(@bytes, @unfenced, done, line, not (old self).undo.has(line)) {
        not @undo.has(line)
      }
    }

    @undo.make_durable(@bytes, flush.first_line(), flush.end_line(), @unfenced.bytes_of(flush))
  }

  for flush in @uncopied { @undo.make_clean(flush.first, flush.end) }
  @uncopied.clear()
  @unfenced.clear()
  @overwrites.clear()
  @fences += 1
}

// Lets `steps` more stores, flushes and fences happen, and cuts the power just before the next.
pub fn Region.cut_power_after(edit self, steps: Size) { @steps_left = steps }

internal fn Region.cut_power(edit self) { @has_power = false }

fn Region.take_step(edit self) -> Bool {
  if @steps_left is some(steps) {
    if steps == 0 { @has_power = false } else { @steps_left = steps - 1 }
  }

  @has_power
}

// Returns the numbers of the lines whose latest stores a crash could lose. Even a line that's back
// to what's durable is at risk, if a flush caught it in between.
pub fn Region.lines_at_risk(self) -> List<Int> {
  claim every line in result { not @is_durable(line) }

  var lines = List<Int>()
  @undo.each_original((at, original) => lines.append(@lines_unlike(at, original)))

  for overwrite in @overwrites {
    lines.append(@lines_unlike(overwrite.line * line_size, overwrite.before))
  }

  for flush in @unfenced.parts {
    invariant every line in lines { not @is_durable(line) }

    lines.append(@lines_unlike(flush.at, @unfenced.bytes_of(flush)))
  }

  lines.sort()
  lines.dedup()
  lines
}

// Returns the lines that differ from an earlier copy of them, which starts at the offset `at`.
fn Region.lines_unlike(self, at: Size, earlier: [u8]) -> List<Int> {
  claim every line in result { is_touched(line, at, at + earlier.size) }

  var lines = List<Int>()
  for offset in 0..earlier.size by line_size {
    end = min(offset + line_size, earlier.size)
    if earlier[offset..end] != @bytes[at + offset..at + end] {
      lines.push((at + offset) / line_size)
    }
  }

  lines
}

// Returns the region that a program would find if the machine crashed now and started again. Its
// memory is reused if the caller owns this region and has finished with it. Otherwise the whole of
// it may be copied, which `blockpool.reopen` never does.
pub fn Region.after_crash(take self, crash: Crash) -> Region {
  // No crash changes a durable line.
  claim (old self).survives_in(result.bytes)
  claim result.has_power, every line: Int { result.is_durable(line) }
  claim result.openings == old @openings

  match crash {
    :keep_all => {}
    :lose_all => _ = @roll_back()
    :keep_lines(lines) => {
      (_, latest) = @roll_back()
      write_back(edit @bytes, @undo.copies, latest, at => lines.has(at / line_size))
    }
    :tear(seed) => {
      // A word may be left as it was at any of its flushes, as well as at its latest store.
      var rng = random.new(seed)
      (overwritten, latest) = @roll_back()
      write_back(edit @bytes, overwritten, overwritten.parts, _ => rng.below(4) == 0)
      write_back(edit @bytes, @unfenced, @unfenced.parts, _ => rng.below(4) == 0)
      for Flush { first, end } in @uncopied {
        write_back(edit @bytes, @undo.copies, parts_in(latest, first, end), _ => rng.below(4) == 0)
      }

      write_back(edit @bytes, @undo.copies, latest, _ => rng.below(2) == 0)
    }
  }

  Region {
    ..Region.holding(take @bytes, @blank_from, @has_small_pages),
    most_dirty_bytes: @most_dirty_bytes,
    openings: @openings,
  }
}

// Leaves only what's durable in `bytes`, and what was there in the undo log's copies. Returns the
// overwrites' lines as they were flushed, and those copies' parts in the region's order.
fn Region.roll_back(edit self) -> (Copies, List<Part>) {
  claim (old self).survives_in(@bytes)
  claim every line: Int {
    if result.0.covers(line) or cover(result.1, line) { not (old self).is_durable(line) }
  }

  for Overwrite { line, .. } in @overwrites {
    invariant every dirty: Int {
      if @undo.has(dirty) { not (old self).is_durable(dirty) }
    }

    @undo.make_dirty(@bytes, line, line + 1)
  }

  latest = @undo.swap_with(edit @bytes)

  var newest_first = List<(Size, List<u8>)>(), flushed = Copies.new()
  for Overwrite { line, before } in reverse @overwrites {
    invariant every (at, bytes) in newest_first {
      at % line_size == 0 and bytes.size == line_size and not (old self).is_durable(at / line_size)
    }

    edit place = @bytes.chunk(line, line_size)
    newest_first.push((line * line_size, copy place))
    place.copy_from(before)
  }

  for (at, bytes) in reverse newest_first { flushed.add(at, bytes) }
  (flushed, latest)
}

// Copies each word of those parts that differs into the image, if `survives` says so for its
// offset.
fn write_back(edit image: [u8], newer: Copies, parts: [Part], survives: fn(Int) -> Bool) {
  claim cover_changes(parts, old image, image)

  for part in parts {
    for offset in 0..part.size by word_size {
      word = newer.bytes_of(part)[offset..min(offset + word_size, part.size)]
      edit place = image[part.at + offset..][..word.size]
      if place != word and survives(part.at + offset) { place.copy_from(word) }
    }
  }
}
