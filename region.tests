import random { Rng }

import ./plain_region { PlainRegion }

test "a store is durable only after a flush and then a fence" {
  var region = Region.new(128)
  region.store_word(64, 7)
  region.fence()
  expect region.word(64) == 7 and region.after_crash(:lose_all).word(64) == 0

  region.flush(1)
  expect region.after_crash(:lose_all).word(64) == 0 and region.lines_at_risk() == [1]

  region.fence()
  expect region.after_crash(:lose_all).word(64) == 7 and region.lines_at_risk().is_empty()
  expect region.flushes == 1 and region.fences == 2
}

test "a flush doesn't cover a later store" {
  var region = Region.new(64)
  region.store_word(0, 1)
  region.flush(0)
  region.store_word(0, 2)
  expect Set.of(List.filled_by(64, seed => region.after_crash(:tear(seed)).word(0))).size == 3

  region.fence()
  expect region.after_crash(:lose_all).word(0) == 1 and region.after_crash(:keep_all).word(0) == 2
}

test "lines survive in any order, even if they were never flushed" {
  var region = Region.new(128)
  region.store_word(0, 1)
  region.store_word(64, 2)
  restarted = region.after_crash(:keep_lines(Set.of([1])))
  expect restarted.word(0) == 0 and restarted.word(64) == 2
}

test "a line tears between words, and never inside one" {
  var region = Region.new(16)
  region.store(0, "aaaaaaaabbbbbbbb")
  expect Set.of(List.filled_by(64, seed => region.after_crash(:tear(seed)).bytes)).size == 4
}

test "the last line may be short" {
  var region = Region.new(67)
  region.store(62, "hello")
  expect region.after_crash(:keep_lines(Set.of([1]))).bytes[64..] == "llo".bytes

  region.flush(0, 2)
  region.fence()
  expect region.after_crash(:lose_all).bytes[62..] == "hello".bytes
}

test "nothing reaches a region after its power is cut" {
  var region = Region.new(64)
  region.cut_power_after(2)
  region.store_word(0, 1)
  region.flush(0)
  expect region.has_power
  expect region.fence() fails PowerLost {}

  region.cut_power_after(9)
  region.store_word(0, 2)
  expect not region.has_power and region.after_crash(:lose_all).word(0) == 0
  expect region.after_crash(:keep_all).word(0) == 1 and region.after_crash(:keep_all).has_power
}

// Does the same random thing to both regions. Values repeat often, so that a store may put back
// what was there before.
fn random_step(edit rng: Rng, edit region: Region, edit plain: PlainRegion) {
  size = region.bytes.size
  line = rng.below(size.ceil_div(line_size))
  count = 1 + rng.below(min(size.ceil_div(line_size) - line, 1 << rng.below(11)))
  match rng.below(5) {
    0 | 1 => {
      at = rng.below(size + 1)
      bytes = List.filled(rng.below(min(size - at, 1 << rng.below(17)) + 1), u8(rng.below(3)))
      region.store(at, bytes)
      plain.store(at, bytes)
    }
    2 => {
      (at, value) = (rng.below(size - 7), u64(rng.below(3)) * 0x0101_0101_0101_0101)
      region.store_word(at, value)
      plain.store_word(at, value)
    }
    3 => {
      region.flush(line, count)
      plain.flush(line, count)
    }
    else => expect loses_power(() => region.fence()) == loses_power(() => plain.fence())
  }
}

// Takes a shortcut in the region, and its steps one by one in the plain one.
fn random_shortcut(edit rng: Rng, edit region: Region, edit plain: PlainRegion) {
  whole_lines = region.bytes.size / line_size
  line = rng.below(whole_lines)
  (at, value) = (line * line_size, u64(rng.below(3)) * 0x0101_0101_0101_0101)
  match rng.below(8) {
    0 => {
      count = 1 + rng.below(min(whole_lines - line, 1 << rng.below(9)))
      words = 1 + rng.below(min(8 * count, 20))
      for i in 0..words { plain.store_word(at + i * word_size, plain.word(0) ^ u64(i)) }
      plain.flush(line, count)
      expect loses_power(() => plain.fence()) == loses_power(() => {
        region.persist_words(line, count, words, (image, i) => image.load_le64(0) ^ u64(i))
      })
    }
    1 => {
      plain.store(at, value.le_bytes().repeat(8))
      plain.flush(line)
      expect loses_power(() => plain.fence())
        == loses_power(() => region.persist_line(line, [value; 8]))
    }
    2..=4 => {
      word_at = at + rng.below(8) * word_size
      region.write_word(word_at, value)
      plain.store_word(word_at, value)
      plain.flush(line)
    }
    else => {
      first = 8 * at + rng.below(512)
      last = first + rng.below(min(512 * whole_lines - first, 1 << rng.below(12)))
      region.write_bits(first, last, value != 0)
      for bit in [first, last] {
        plain.store_word(bit / 64 * 8, with_bit(plain.word(bit / 64 * 8), bit % 64, value != 0))
      }

      plain.flush(line)
      if last / 512 != line { plain.flush(last / 512) }
    }
  }
}

fn loses_power(action: fn() fails PowerLost) -> Bool {
  action() catch _ { return true }
  false
}

fn compare_with_plain(seed: Int, size: Size, steps_per_check: Size) {
  var rng = random.new(seed), region = Region.new(size), plain = PlainRegion.new(size)
  for _ in 0..8 {
    region.has_small_pages = true  // It will switch, as a large one would.
    if rng.chance(0.2) {
      steps = rng.below(2 * steps_per_check)
      region.cut_power_after(steps)
      plain.cut_power_after(steps)
    }

    for _ in 0..steps_per_check {
      if rng.chance(0.5) {
        random_step(edit rng, edit region, edit plain)
      } else {
        random_shortcut(edit rng, edit region, edit plain)
      }
    }

    expect region.bytes == plain.bytes and region.lines_at_risk() == plain.lines_at_risk()
    expect region.flushes == plain.flushes and region.fences == plain.fences
    expect region.has_power == plain.has_power
    expect region.bytes[region.blank_from..].all(byte => byte == 0)

    kept = Set.of(List.filled_by(size / 100, _ => rng.below(size / line_size + 2)))
    crashes: List<Crash> = [:lose_all, :keep_all, :keep_lines(kept), :tear(rng.below(1000))]
    for crash in crashes {
      expect region.after_crash(crash).bytes == plain.after_crash(crash).bytes
    }

    if rng.chance(if region.has_power { 0.1 } else { 0.7 }) {
      crash = crashes[rng.below(crashes.size)]
      region = region.after_crash(crash)
      plain = plain.after_crash(crash)
    }
  }
}

test "a few lines agree with the plain simulation" (seed: u32, size: u8, steps: u8) {
  compare_with_plain(seed, 64 + 3 * Int(size), 1 + steps % 8)
}

test "many lines agree with the plain simulation, through many compactions of the undo log" {
  set_time_limit(120s)
  compare_with_plain(each(0..4), each(4096, 40_003), 1500)
}

test "a crash only changes lines that were listed as at risk" (seed: u32, size: u8) {
  var rng = random.new(seed), region = Region.new(64 + Int(size))
  var plain = PlainRegion.new(region.bytes.size)
  for _ in 0..60 {
    if rng.chance(0.5) {
      random_step(edit rng, edit region, edit plain)
    } else {
      random_shortcut(edit rng, edit region, edit plain)
    }

    at_risk = region.lines_at_risk()
    for crash in [Crash.lose_all, :keep_lines(Set.of([rng.below(5)])), :tear(rng.below(1000))] {
      for at, byte in region.after_crash(crash).bytes {
        expect byte == region.bytes[at] or at_risk.has(at / line_size)
      }
    }
  }
}

test "a large region keeps each kind of write when it switches to huge pages" {
  set_time_limit(120s)
  var region = Region.new(small_pages_above + line_size)
  far = region.bytes.size / line_size / 16
  region.flush(0, far)
  region.fence()

  // Nothing is written beyond this word, so the switch only keeps it if this write says to.
  at = (far + 1) * line_size - word_size
  match each(0..6) {
    0 => region.store_word(at, 1)
    1 => region.store(at, [1])
    2 => region.write_word(at, 1)
    3 => region.write_bits(8 * (at - line_size), 8 * at, true)
    4 => region.persist_line(far, [1; 8])
    else => region.persist_words(far - 1, 2, 16, (_, _) => 1)
  }

  region.store_word(0, 2)
  expect not region.has_small_pages and region.bytes.size == small_pages_above + line_size
  expect region.word(at) == 1 and region.word(0) == 2
}

test "huge pages wait until a large write is durable, and keep what's still at risk" {
  set_time_limit(120s)
  var region = Region.new(70 << 20)
  lines = (69 << 20) / line_size
  region.store(0, List.filled(lines * line_size, u8(1)))
  region.flush(0, lines)
  region.store_word(lines * line_size, 2)
  expect region.has_small_pages

  region.fence()
  region.store_word(0, 3)
  expect not region.has_small_pages and region.lines_at_risk() == [0, lines]
  region = region.after_crash(:keep_lines(Set.of([lines])))
  expect region.bytes[0] == 1 and region.word(lines * line_size) == 2
}
