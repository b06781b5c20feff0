// Cuts the power at every step of an operation, and checks what a restart finds.
import random

import blockpool { Crash, Pool, PowerLost, Refusal }

import ./helpers { new_pool }
import ./model { Notes, Step, after, linked_notes, perform, random_change, wide_schema }
import ./power_cuts {
  all_crashes, completes, each_cut, each_cut_in_recovery, recovers, reopened, reopened_despite_cuts,
}

fn check_every_crash(pool: Pool, step: Step, capacity: Int) {
  before = linked_notes(pool, capacity)
  wanted = after(before, step) else panic("the step should be allowed")
  each_cut(
    pool,
    (edit trial) => perform(edit trial, step),
    cut => {
      for crash in all_crashes(cut.region) {
        found = linked_notes(reopened(cut.region.after_crash(crash)), capacity)
        expect found == wanted or (found == before and not cut.has_returned)
      }
    },
  )
}

// One of each kind of step, with a block that has others on both sides of it.
const kinds: List<Step> = [
  Step { action: :publish, path: "archive", text: "a note that's long enough to take two lines" },
  Step { action: :push("next"), path: "notes/next", text: "pushed" },
  Step { action: :replace, path: "notes", text: "a replacement, which also takes two lines" },
  Step { action: :free, path: "notes/remarks" },
  Step { action: :splice("next"), path: "notes/next" },
]

fn add_sample_notes(edit pool: Pool) {
  for path in ["notes", "notes/next", "notes/next/next", "notes/remarks"] {
    perform(edit pool, Step { action: :publish, path, text: path })
  }
}

// A step's link and bits are still at risk during the next one, so steps are tried in pairs.
test "every crash in every pair of steps leaves all of the step or none of it" {
  set_time_limit(120s)
  var pool = new_pool(1536)
  capacity = pool.free_bytes()
  add_sample_notes(edit pool)
  perform(edit pool, kinds[each(0..kinds.size)])

  step = kinds[each(0..kinds.size)]
  if after(linked_notes(pool, capacity), step) is not none {
    check_every_crash(pool, step, capacity)
  }
}

test "a crash leaves all of a step or none, when its two bits are in different lines" {
  set_time_limit(120s)
  var pool = new_pool(262 * 64)
  capacity = pool.free_bytes()

  // This leaves lines 255 to 261, and the bitmap's second line starts at 256.
  perform(edit pool, Step {
    action: :publish,
    path: "archive",
    text: "x".repeat(capacity - 7 * 64 - 32),
  })

  pool = Pool.open(pool.region)
  publish = Step { action: :publish, path: "notes", text: "y".repeat(40) }
  flushes = pool.region.flushes
  check_every_crash(pool, publish, capacity)
  perform(edit pool, publish)
  expect pool.region.flushes - flushes == 2 + 4
  check_every_crash(pool, Step { action: :free, path: "notes" }, capacity)
}

test "a recovery that's interrupted anywhere ends with the same notes" {
  set_time_limit(120s)
  var pool = new_pool(1536)
  capacity = pool.free_bytes()
  add_sample_notes(edit pool)
  pool.cut_power_after(each(0..18))
  step = kinds[each(2, 4)]
  perform(edit pool, step) catch PowerLost(_) {}
  crashed = pool.region.after_crash(each(Crash.lose_all, Crash.tear(1)))
  wanted = linked_notes(reopened(crashed), capacity)
  each_cut_in_recovery(crashed, found => { expect linked_notes(found, capacity) == wanted })
}

// The pool is small, so that lines are reused all the time, and space often runs out.
test "a long life with many crashes loses nothing and leaks nothing" (seed: u32, may_move: Bool) {
  set_time_limit(120s)
  live_through_crashes(new_pool(2048), seed, may_move)
}

// With seven fields or more, a link can be where a later block has its size or its number.
test "crashes lose nothing and leak nothing when fields reach beyond a block's first line" (
  seed: u32,
  unused: u8,
  may_move: Bool,
) {
  set_time_limit(120s)
  live_through_crashes(new_pool(3072, wide_schema(5 + unused % 10)), seed, may_move)
}

fn live_through_crashes(take pool: Pool, seed: Int, may_move: Bool) {
  var rng = random.new(seed), notes = Notes()
  capacity = pool.free_bytes()
  for _ in 0..150 {
    step = random_change(edit rng, notes, 250, may_move)
    wanted = after(notes, step) else continue
    will_crash = rng.chance(0.3)
    if will_crash { pool.cut_power_after(rng.below(20)) }
    has_returned = completes(() => perform(edit pool, step)) catch Refusal(:out_of_space) {
      pool = reopened(pool.region.after_crash(:tear(rng.below(1000))))
      expect linked_notes(pool, capacity) == notes
      continue
    }

    if will_crash {
      scribble(edit pool, rng.below(200))
      crashed = pool.region.after_crash(:tear(rng.below(1000)))
      pool = reopened_despite_cuts(edit rng, crashed, chance: 0.3, steps: 15)
    }

    found = linked_notes(pool, capacity)
    expect found == wanted or (found == notes and not has_returned)
    notes = found
  }
}

// Fills a reservation that's never published, if there's the space and the power for it.
fn scribble(edit pool: Pool, size: Size) {
  reservation = pool.reserve(size) catch _ { return }
  pool.fill(reservation, List.filled(size, u8(0xff)))
  pool.cancel(take reservation)
}

test "reservations can be held and filled side by side, and published in any order" {
  var pool = new_pool(1024)
  capacity = pool.free_bytes()
  first = pool.reserve(4)
  second = pool.reserve(4) catch e {
    pool.cancel(take first)
    fail e
  }

  pool.fill(first, "fi")
  pool.fill(second, "seco")
  pool.fill(first, "rs")
  _ = pool.publish(take second, :root("archive")) catch e {
    pool.cancel(take first)
    fail e
  }

  midway = pool.region.after_crash(each(Crash.lose_all, Crash.keep_all))
  _ = pool.publish(take first, :root("notes"))
  expect linked_notes(reopened(midway), capacity) == Map.of_pairs([("archive", "seco")])
  expect linked_notes(pool, capacity) == Map.of_pairs([("notes", "firs"), ("archive", "seco")])
}

// Replaying a publication and then its free sets the link and the bits, and clears them again.
test "a line that a recovery changes and changes back is at risk until the fence" {
  var pool = new_pool(1024)
  perform(edit pool, Step { action: :publish, path: "notes" })
  perform(edit pool, Step { action: :free, path: "notes" })
  var region = pool.region.after_crash(:keep_all)
  region.cut_power_after(10)
  expect not recovers(edit region) and region.bytes == pool.region.bytes
  expect List
    .filled_by(50, seed => region.after_crash(:tear(seed)).bytes)
    .any(torn => torn != region.bytes)
  expect region.lines_at_risk() == [4, 5]
}
