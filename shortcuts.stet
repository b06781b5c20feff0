// The sequences of stores, flushes and fences that a pool makes all the time.
//
// Each leaves the region just as its steps would. But if the power is going to last, no crash can
// come between the steps, so it skips the copies that only such a crash would need.
part of region

// Stores `words` words, one at a time, from the start of line `first`. Then it flushes `count`
// lines from there, and fences. `word` is given the region's bytes and each word's position.
internal inline fn Region.persist_words(
  edit self,
  first: Size,
  count: Size,
  words: Size,
  word: fn([u8], Size) -> u64,
) fails PowerLost {
  require 1 <= words, words * word_size <= count * line_size
  require (first + count) * line_size <= @bytes.size

  claim if succeeds {
    @flushes == old @flushes + count and @fences == old @fences + 1
  }

  claim if succeeds {
    @has_fenced(old self) and every line in first..first + count { @is_durable(line) }
  }

  claim is_same_outside(
    @bytes,
    old @bytes,
    first * line_size,
    first * line_size + words * word_size,
  )
  claim succeeds == @has_power, succeeds or @fences == old @fences

  at = first * line_size
  if @take_shortcut(words + 2) {
    @use_lines_before(first + count)
    for i in 0..words {
      invariant is_same_outside(@bytes, old @bytes, at, at + words * word_size)

      value = word(@bytes, i)
      @bytes.store_le64(at + i * word_size, value)
    }

    return @finish_persisting(first, count)
  }

  for i in 0..words {
    invariant @only_wrote(old self, at, at + words * word_size)

    @store_word(at + i * word_size, word(@bytes, i))
  }

  @flush(first, count)
  @fence()
}

// Stores a whole line in one step, flushes it and fences.
internal inline fn Region.persist_line(edit self, line: Size, words: [u64; 8]) fails PowerLost {
  require (line + 1) * line_size <= @bytes.size

  claim if succeeds { @flushes == old @flushes + 1 and @fences == old @fences + 1 }
  claim if fails { @flushes <= old @flushes + 1 and @fences == old @fences }
  claim if succeeds { @has_fenced(old self) and @is_durable(line) }
  claim if succeeds {
    every i in 0..8 { @word(line * line_size + i * word_size) == words[i] }
  }

  claim @only_wrote(old self, line * line_size, (line + 1) * line_size)
  claim succeeds == @has_power

  if @take_shortcut(3) {
    @use_lines_before(line + 1)
    for i in 0..8 {
      @bytes.store_le64(line * line_size + i * word_size, words[i])
    }

    return @finish_persisting(line, 1)
  }

  @store(line * line_size, line_bytes(words))
  @flush(line)
  @fence()
}

// Stores an aligned word, and flushes its line.
internal inline fn Region.write_word(edit self, at: Size, value: u64) {
  require at % word_size == 0, (at / line_size + 1) * line_size <= @bytes.size

  claim if @has_power { @word(at) == value and @is_flushed(at / line_size) }
  claim @only_wrote(old self, at, at + word_size)

  line = at / line_size
  if not @undo.is_dirty(line) and @take_shortcut(2) {
    @start_overwrite(line)
    return @bytes.store_le64(at, value)
  }

  @store_word(at, value)
  @flush(line)
}

// Sets or clears two of the region's bits, with a store for each, and flushes their line or lines.
internal fn Region.write_bits(edit self, first: Size, last: Size, is_set: Bool) {
  require first <= last, (last / bits_per_line + 1) * line_size <= @bytes.size

  claim if @has_power { has_bits_written(@bytes, old @bytes, first, last, is_set) }
  claim if @has_power {
    @is_flushed(first / bits_per_line) and @is_flushed(last / bits_per_line)
  }

  claim @stays_flushed(old self)

  claim @only_wrote(old self, first / 64 * word_size, (last / 64 + 1) * word_size)

  (first_line, last_line) = (first / bits_per_line, last / bits_per_line)
  if not @undo.is_dirty(first_line)
      and not @undo.is_dirty(last_line)
      and @take_shortcut(if last_line != first_line { 4 } else { 3 }) {
    @start_overwrite(first_line)
    if last_line != first_line { @start_overwrite(last_line) }
    @bytes.store_le64(first / 64 * word_size, @word_with_bit(first, is_set))
    spec halfway = @bytes
    @bytes.store_le64(last / 64 * word_size, @word_with_bit(last, is_set))
    proof storing_a_bit(halfway, old @bytes, first, is_set)
    proof storing_a_bit(@bytes, halfway, last, is_set)
    return
  }

  @store_word(first / 64 * word_size, @word_with_bit(first, is_set))
  spec halfway = @bytes
  @store_word(last / 64 * word_size, @word_with_bit(last, is_set))
  proof if @has_power {
    storing_a_bit(halfway, old @bytes, first, is_set)
    storing_a_bit(@bytes, halfway, last, is_set)
  }

  @flush(first_line)
  if last_line != first_line { @flush(last_line) }
}

fn Region.word_with_bit(self, bit: Size, is_set: Bool) -> u64 {
  with_bit(@word(bit / 64 * word_size), bit % 64, is_set)
}

// Takes all of the steps or none. There's no shortcut after a plain flush, which has to be fenced
// line by line, and has to stay after all the overwrites.
inline fn Region.take_shortcut(edit self, steps: Size) -> Bool {
  if not @has_power or not @unfenced.copied.parts.is_empty() or not @unfenced.uncopied.is_empty() {
    return false
  }

  left = @steps_left else return true
  if left >= steps { @steps_left = left - steps }
  left >= steps
}

// Does what a flush of these lines and a fence would.
inline fn Region.finish_persisting(edit self, first: Size, count: Size) {
  @undo.make_clean(first, first + count)
  @unfenced.overwrites.clear()
  @flushes += count
  @fences += 1
}

inline fn Region.start_overwrite(edit self, line: Size) {
  @use_lines_before(line + 1)
  @unfenced.overwrites.push(Overwrite {
    line,
    before: copy @bytes[line * line_size..][..line_size],
  })

  @flushes += 1
}
