test "a store is durable only after a flush and then a fence" {
  var region = Region.new(128)
  region.store_word(64, 7)
  region.fence()
  expect region.word(64) == 7 and region.after_crash(:lose_all).word(64) == 0

  region.flush(1)
  expect region.after_crash(:lose_all).word(64) == 0 and region.lines_at_risk() == [1]

  region.fence()
  expect region.after_crash(:lose_all).word(64) == 7 and region.lines_at_risk().is_empty()
  expect region.flushes == 1 and region.fences == 2
}

test "a flush doesn't cover a later store" {
  var region = Region.new(64)
  region.store_word(0, 1)
  region.flush(0)
  region.store_word(0, 2)
  expect Set.of(List.filled_by(64, seed => region.after_crash(:tear(seed)).word(0))).size == 3

  region.fence()
  expect region.after_crash(:lose_all).word(0) == 1 and region.after_crash(:keep_all).word(0) == 2
}

test "lines survive in any order, even if they were never flushed" {
  var region = Region.new(128)
  region.store_word(0, 1)
  region.store_word(64, 2)
  restarted = region.after_crash(:keep_lines(Set.of([1])))
  expect restarted.word(0) == 0 and restarted.word(64) == 2
}

test "a line tears between words, and never inside one" {
  var region = Region.new(16)
  region.store(0, "aaaaaaaabbbbbbbb")
  expect Set.of(List.filled_by(64, seed => region.after_crash(:tear(seed)).bytes)).size == 4
}

test "the last line may be short" {
  var region = Region.new(67)
  region.store(62, "hello")
  expect region.after_crash(:keep_lines(Set.of([1]))).bytes[64..] == "llo".bytes

  region.flush(0, 2)
  region.fence()
  expect region.after_crash(:lose_all).bytes[62..] == "hello".bytes
}

test "nothing reaches a region after its power is cut" {
  var region = Region.new(64)
  region.cut_power_after(2)
  region.store_word(0, 1)
  region.flush(0)
  expect region.has_power
  expect region.fence() fails PowerLost {}

  region.cut_power_after(9)
  region.store_word(0, 2)
  expect not region.has_power and region.after_crash(:lose_all).word(0) == 0
  expect region.after_crash(:keep_all).word(0) == 1 and region.after_crash(:keep_all).has_power
}
