// Cuts the power at every step of a batch, and of its recovery, and checks what a restart finds.
import blockpool { Crash, Pool, PowerLost, Region }

import ./batches { Entry, expect_entry, in_batch, index, new_pool, notes, write, write_entry }
import ./crashes { all_crashes, recovers, reopened }

// The words that aren't 0 in a pool with the entry's notes, as saved before there were batches.
const saved_words: List<(Int, u64)> = [
  (0, 0x31304c4f4f504b42),
  (8, 0x531d174218e14bc6),
  (16, 0x1000),
  (24, 0x21),
  (64, 4),
  (72, 0x108),
  (80, 9),
  (88, 9),
  (96, 1),
  (120, 0xecb47bc8e73731eb),
  (128, 3),
  (136, 0x198),
  (144, 8),
  (152, 8),
  (160, 1),
  (184, 0x517760be99d0c527),
  (192, 2),
  (200, 0x69057365746f6e05),
  (208, 0x78656e047865646e),
  (216, 0x6b72616d65720774),
  (224, 0x73),
  (256, 6),
  (264, 9),
  (320, 0xff000),
  (384, 1),
  (392, 1),
  (408, 8),
  (416, 'A'),
  (448, 1),
  (456, 2),
  (480, 'R'),
  (512, 1),
  (520, 3),
  (528, 7),
  (544, 'S'),
  (576, 1),
  (584, 4),
  (608, 'I'),
]

fn saved_pool() -> (Pool, Entry) {
  var image = List.filled(4096, u8(0))
  for (at, word) in saved_words { image.store_le64(at, word) }
  pool = Pool.open(Region.from_bytes(image))
  a = pool.follow(notes) else panic("A is missing")
  s = pool.follow(:field(a, "remarks")) else panic("S is missing")
  r = pool.follow(:field(s, "next")) else panic("R is missing")
  i = pool.follow(index) else panic("I is missing")
  (pool, Entry { a, r, s, i })
}

fn batched_pool() -> (Pool, Entry) {
  var pool = new_pool()
  entry = in_batch(edit pool, :commit, (edit inside) => write_entry(edit inside))
  (pool, entry)
}

fn revises(edit pool: Pool) -> Bool {
  in_batch(edit pool, :commit, (edit inside) => {
    b = write(edit inside, notes, "B", :replacing)
    inside.free(:field(b, "remarks"), keeping: "next")
    _ = write(edit inside, index, "J", :replacing)
  }) catch PowerLost(_) {
    return false
  }

  true
}

// Checks that the pool holds the whole revision or none of it, and returns which.
fn is_revised(pool: Pool, entry: Entry) -> Bool {
  b = pool.follow(notes) else panic("the note is missing")
  if b == entry.a {
    expect_entry(pool, entry)
    expect pool.free_bytes() == 3456
    return false
  }

  j = pool.follow(index) else panic("the index is missing")
  expect pool.follow(:field(b, "remarks")) == entry.r
    and pool.follow(:field(entry.r, "next")) is none
  expect [b, entry.r, j].map(block => pool.read(block).utf8_lossy()).join("") == "BRJ"
  for block in [entry.a, entry.s, entry.i] { expect pool.read(block) fails :freed_block }
  expect pool.block_count == 3 and pool.free_bytes() == 3520
  true
}

// However a recovery is interrupted, the next one has to leave the notes that it would have.
fn check_every_cut_in_recovery(crashed: Region, entry: Entry, wanted: Bool) {
  for steps in 0..100 {
    var region = copy crashed
    region.cut_power_after(steps)
    if recovers(edit region) { return }
    for crash in all_crashes(region) {
      expect is_revised(reopened(region.after_crash(crash)), entry) == wanted
    }
  }

  panic("the recovery never finished")
}

test "a cut anywhere in a batch, and again in its recovery, leaves all of it or none" {
  set_time_limit(120s)
  (pool, entry) = if each(false, true) { saved_pool() } else { batched_pool() }
  for steps in 0..100 {
    var trial = copy pool
    trial.cut_power_after(steps)
    has_returned = revises(edit trial)
    for crash in all_crashes(trial.region) {
      crashed = trial.region.after_crash(crash)
      has_happened = is_revised(reopened(crashed), entry)
      expect has_happened or not has_returned
      expect not has_happened or trial.region.fences >= pool.region.fences + 2
      check_every_cut_in_recovery(crashed, entry, has_happened)
    }

    if has_returned { return }
  }

  panic("the batch never finished")
}

test "the space that a batch frees or borrows comes back at its end, and can be written over" {
  var pool = new_pool()
  first = write(edit pool, notes, "x".repeat(2528))
  expect pool.free_bytes() == 1152
  in_batch(edit pool, :commit, (edit inside) => {
    inside.free(notes)
    expect write(edit inside, notes, "x".repeat(2528)) fails :out_of_space
  })

  expect pool.free_bytes() == 3712
  text = "y".repeat(3680)
  for steps in 0..100 {
    var trial = copy pool
    trial.cut_power_after(steps)
    _ = write(edit trial, notes, text) catch PowerLost(_) {}
    some_lines = Set.of(trial.region.lines_at_risk().filter(line => line % 2 == steps % 2))
    for crash in [Crash.lose_all, :keep_all, :keep_lines(some_lines), :tear(steps)] {
      found = reopened(trial.region.after_crash(crash))
      expect found.read(first) fails :freed_block
      if found.follow(notes) is some(note) {
        expect found.read(note) == text.bytes and found.free_bytes() == 0
      } else {
        expect found.free_bytes() == 3712 and not trial.region.has_power
      }
    }

    if trial.region.has_power { return }
  }

  panic("the publication never finished")
}
