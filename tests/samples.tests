// The small sets of notes that many tests start from.
import blockpool { Block, Pool }

import ./helpers { archive, new_pool, next, note_at, notes, outline, remarks, write }

// The list A, B, C, and B's remark R.
pub data Sample { a: Block, b: Block, c: Block, r: Block }

pub const sample_outline = "AB(R)C | "

pub fn sample_pool() -> (Pool, Sample) {
  var pool = new_pool()
  a = write(edit pool, notes, "A")
  b = write(edit pool, next(a), "B")
  c = write(edit pool, next(b), "C")
  r = write(edit pool, remarks(b), "R")
  (pool, Sample { a, b, c, r })
}

pub fn sample_in(pool: Pool) -> Sample {
  a = note_at(pool, notes)
  b = note_at(pool, next(a))
  Sample { a, b, c: note_at(pool, next(b)), r: note_at(pool, remarks(b)) }
}

// Checks where the four notes are, and that nothing else about them has changed.
pub fn expect_sample(pool: Pool, sample: Sample, wanted: Str) {
  Sample { a, b, c, r } = sample
  expect outline(pool) == wanted
  expect [a, b, c, r].map(block => pool.read(block).utf8_lossy()).join("") == "ABCR"
  expect pool.block_count == 4 and pool.free_bytes() == 3456
}

// The note A, its remarks S and R, and its line in an index, I, which is at the second root.
pub data Entry { a: Block, r: Block, s: Block, i: Block }

// It's "archive", except in the pool that was saved before there were batches.
pub fn second_root(pool: Pool) -> Text { pool.schema().roots[1] }

pub fn write_entry(edit pool: Pool) -> Entry {
  a = write(edit pool, notes, "A")
  r = write(edit pool, remarks(a), "R", :before("next"))
  s = write(edit pool, remarks(a), "S", :before("next"))
  Entry { a, r, s, i: write(edit pool, archive, "I") }
}

pub fn entry_in(pool: Pool) -> Entry {
  a = note_at(pool, notes)
  s = note_at(pool, remarks(a))
  Entry { a, r: note_at(pool, next(s)), s, i: note_at(pool, :root(second_root(pool))) }
}

pub fn expect_entry(pool: Pool, entry: Entry) {
  Entry { a, r, s, i } = entry
  expect pool.block_count == 4 and entry_in(pool) == entry
  expect [a, r, s, i].map(block => pool.read(block).utf8_lossy()).join("") == "ARSI"
}

// It has 29 notes at "notes", and no two of its free lines touch.
pub fn scattered_pool() -> Pool {
  var pool = new_pool()
  for _ in 0..29 {
    for link in [notes, archive] { _ = write(edit pool, link, "N", :before("next")) }
  }

  expect pool.free_bytes() == 0
  for _ in 0..29 { pool.free(archive, keeping: "next") }
  pool
}
