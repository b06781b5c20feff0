// Cuts the power at every step of a move, of its recovery and of what follows it, and checks what a
// restart finds.

import ./helpers { SavedLine, archive, in_batch, next, notes, outline, remarks, saved_pool, write }
import ./power_cuts { each_cut_in_work_and_recovery, reopened }
import ./samples { Sample, expect_sample, sample_in, sample_outline, sample_pool }

// A pool with the sample's notes, as saved before there were moves. C and R are in a batch whose
// log was still open.
const saved_lines: List<SavedLine> = [
  (0, [0x31304c4f4f504b42, 0x1183f3fe2104609f, 0x1000, 35, 0, 0, 0, 0]),
  (1, [4, 0, 10, 0, 0, 0, 0, 0x4e4853d8dcffd7cf]),
  (2, [3, 0, 0, 0, 0, 0, 0, 0x739b26856dcc1d9]),
  (3, [2, 0x61077365746f6e05, 0x6e04657669686372, 0x616d657207747865, 0x736b72, 0, 0, 0]),
  (4, [6, 0, 0, 0, 0, 0, 0, 0]),
  (5, [0xf000, 0, 0, 0, 0, 0, 0, 0]),
  (6, [1, 1, 7, 0, 65, 0, 0, 0]),
  (7, [1, 2, 0, 0, 66, 0, 0, 0]),
  (8, [1, 3, 0, 0, 67, 0, 0, 0]),
  (9, [1, 3, 0, 0, 82, 0, 0, 0]),
  (10, [11, 464, 8, 8, 1, 0, 0, 0x62270cab0cda61dd]),
  (11, [0, 472, 9, 9, 1, 0, 0, 0x562fefd5c723155d]),
]

test "a cut anywhere in a move, and again in its recovery, leaves all of it or none" {
  set_time_limit(120s)
  saved = saved_pool(saved_lines)
  (pool, sample) = if each(false, true) { (saved, sample_in(saved)) } else { sample_pool() }
  each_cut_in_work_and_recovery(
    pool,
    (edit trial) => trial.move(next(sample.a), archive, along: "next"),
    (found, cut) => {
      has_happened = cut.has_returned or found.follow(archive) is not none
      expect_sample(found, sample, if has_happened { "AC | B(R)" } else { sample_outline })
    },
  )
}

// The first move's links are still at risk, and the second changes them again.
test "a cut in a move that comes straight after another leaves all of it or none" {
  set_time_limit(120s)
  var (pool, sample) = sample_pool()
  pool.move(notes, archive, along: "next")
  each_cut_in_work_and_recovery(
    pool,
    (edit trial) => trial.move(notes, archive, along: "next"),
    (found, cut) => {
      has_happened = cut.has_returned or found.follow(archive) != sample.a
      expect_sample(found, sample, if has_happened { "C | B(R)A" } else { "B(R)C | A" })
    },
  )
}

test "a cut in a batch that has moves leaves all of it or none" {
  set_time_limit(120s)
  pool = saved_pool(saved_lines)
  sample = sample_in(pool)
  each_cut_in_work_and_recovery(
    pool,
    (edit trial) => in_batch(edit trial, :commit, (edit inside) => {
      d = write(edit inside, archive, "D")
      inside.move(next(sample.a), next(d), along: "next")
      inside.move(remarks(sample.b), remarks(sample.a))
    }),
    (found, cut) => {
      if cut.has_returned or found.block_count != 4 {
        expect outline(found) == "A(R)C | DB"
        expect found.block_count == 5 and found.free_bytes() == 3392
      } else {
        expect_sample(found, sample, sample_outline)
      }
    },
  )
}

test "a move succeeds, and is durable, just if the power lasts through its fence" {
  var (pool, sample) = sample_pool()
  before = copy pool.region
  pool.cut_power_after(each(0..10))
  has_returned = pool.move(notes, archive) succeeds
  expect has_returned == (pool.region.fences > before.fences)
  found = reopened(pool.region.after_crash(:lose_all))
  expect_sample(found, sample, if has_returned { " | AB(R)C" } else { sample_outline })
}

// The move's record names a link in B, whose line is the only one that the new note can have.
test "a move works in a full pool, and its record spoils no later note" {
  set_time_limit(120s)
  var (pool, sample) = sample_pool()
  Sample { a, b, c, r } = sample
  for _ in 0..54 { _ = write(edit pool, archive, "N", :before("next")) }
  expect pool.free_bytes() == 0
  pool.move(remarks(b), remarks(a))
  each_cut_in_work_and_recovery(
    pool,
    (edit trial) => trial.free(next(a), keeping: "next"),
    (found, cut) => {
      expect found.follow(remarks(a)) == r
      expect found.follow(next(a)) == c
        or (found.follow(remarks(b)) is none and not cut.has_returned)
    },
  )

  pool.free(next(a), keeping: "next")
  text = "x".repeat(32)
  each_cut_in_work_and_recovery(
    pool,
    (edit trial) => { _ = write(edit trial, next(c), text) },
    (found, cut) => {
      ending = if cut.has_returned or found.free_bytes() == 0 { text[..] } else { "" }
      expect outline(found) == "A(R)C{ending} | {"N".repeat(54)}"
    },
  )
}
