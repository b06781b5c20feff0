// The plain simulation that region.stet has to agree with. It keeps a whole second image, of what's
// durable.
import random

import ./region { Crash, PowerLost }

const line_size = 64
const word_size = 8

// Some whole lines, as they were when they were flushed. Their bytes are in
// `PlainRegion.flushed_bytes`.
type Flush { at: Size, size: Size }

pub type PlainRegion {
  // What a program sees when it reads, including the stores that a crash could still lose.
  pub readonly bytes: List<u8>,
  durable: List<u8>,
  unfenced: List<Flush> = [],
  flushed_bytes: List<u8> = [],
  steps_left: Size? = none,
  pub readonly has_power: Bool = true,

  // How many lines have been flushed, and how many fences there have been.
  pub readonly flushes: Int = 0,
  pub readonly fences: Int = 0,
}

// Makes a region of `size` bytes, all zero.
pub fn PlainRegion.new(size: Size) -> PlainRegion {
  PlainRegion { bytes: List.filled(size, u8(0)), durable: List.filled(size, u8(0)) }
}

pub fn PlainRegion.word(self, at: Int) -> u64 {
  require 0 <= at <= @bytes.size - word_size

  @bytes.load_le64(at)
}

pub fn PlainRegion.store_word(edit self, at: Int, value: u64) {
  require 0 <= at <= @bytes.size - word_size

  if @take_step() { @bytes.store_le64(at, value) }
}

pub fn PlainRegion.store(edit self, at: Int, bytes: [u8]) {
  require 0 <= at <= @bytes.size - bytes.size

  if @take_step() { @bytes[at..at + bytes.size].copy_from(bytes) }
}

// Starts writing back `count` lines, from the one numbered `first`. The next fence waits for them.
pub fn PlainRegion.flush(edit self, first: Int, count: Int = 1) {
  require 0 <= first, 1 <= count, (first + count - 1) * line_size < @bytes.size

  if not @take_step() { return }
  at = first * line_size
  size = min(count * line_size, @bytes.size - at)  // The region's last line may be short.
  @unfenced.push(Flush { at, size })
  @flushed_bytes.extend(@bytes[at..at + size])
  @flushes += count
}

// Makes every earlier flush durable. Stores and flushes are ignored once the power is off, and this
// is where a program finds out.
pub fn PlainRegion.fence(edit self) fails PowerLost {
  if not @take_step() { fail PowerLost {} }
  var from = 0
  for flush in @unfenced {
    @durable[flush.at..flush.at + flush.size].copy_from(@flushed_bytes[from..from + flush.size])
    from += flush.size
  }

  @unfenced.clear()
  @flushed_bytes.clear()
  @fences += 1
}

// Lets `steps` more stores, flushes and fences happen, and cuts the power just before the next.
pub fn PlainRegion.cut_power_after(edit self, steps: Size) { @steps_left = steps }

fn PlainRegion.take_step(edit self) -> Bool {
  if @steps_left is some(steps) {
    if steps == 0 { @has_power = false } else { @steps_left = steps - 1 }
  }

  @has_power
}

// Returns the numbers of the lines whose latest stores a crash could lose.
pub fn PlainRegion.lines_at_risk(self) -> List<Int> {
  var lines = List<Int>()
  for at in 0..@bytes.size by line_size {
    end = min(at + line_size, @bytes.size)
    if @bytes[at..end] != @durable[at..end] { lines.push(at / line_size) }
  }

  var from = 0
  for flush in @unfenced {
    for at in flush.at..flush.at + flush.size {
      if @flushed_bytes[from] != @bytes[at] { lines.push(at / line_size) }
      from += 1
    }
  }

  Set.of(lines).keys().sorted()
}

// Returns the region that a program would find if the machine crashed now and started again.
pub fn PlainRegion.after_crash(self, crash: Crash) -> PlainRegion {
  var image = copy @durable
  match crash {
    :lose_all => {}
    :keep_all => image.copy_from(@bytes)
    :keep_lines(lines) => copy_words(edit image, @bytes, at => lines.has(at / line_size))
    :tear(seed) => {
      // A word may be left as it was at any of its flushes, as well as at its latest store.
      var rng = random.new(seed), from = 0
      for flush in @unfenced {
        flushed = @flushed_bytes[from..from + flush.size]
        copy_words(edit image[flush.at..flush.at + flush.size], flushed, _ => rng.below(4) == 0)
        from += flush.size
      }

      copy_words(edit image, @bytes, _ => rng.below(2) == 0)
    }
  }

  PlainRegion { bytes: copy image, durable: image }
}

// Copies each word that differs, if `survives` says so for its offset.
fn copy_words(edit image: [u8], newer: [u8], survives: fn(Int) -> Bool) {
  require image.size == newer.size

  for at in 0..image.size by word_size {
    end = min(at + word_size, image.size)
    if image[at..end] != newer[at..end] and survives(at) {
      image[at..end].copy_from(newer[at..end])
    }
  }
}
