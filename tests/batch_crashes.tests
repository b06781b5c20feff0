// Cuts the power at every step of a batch, and of its recovery, and checks what a restart finds.
import blockpool { Crash, Pool }

import ./helpers { SavedLine, in_batch, new_pool, next, note_at, notes, remarks, saved_pool, write }
import ./power_cuts { each_cut, each_cut_in_work_and_recovery, reopened }
import ./samples { Entry, entry_in, expect_entry, second_root, write_entry }

// A pool with the entry's notes, as saved before there were batches. Its second root is "index".
const saved_lines: List<SavedLine> = [
  (0, [0x31304c4f4f504b42, 0x531d174218e14bc6, 0x1000, 0x21, 0, 0, 0, 0]),
  (1, [4, 0x108, 9, 9, 1, 0, 0, 0xecb47bc8e73731eb]),
  (2, [3, 0x198, 8, 8, 1, 0, 0, 0x517760be99d0c527]),
  (3, [2, 0x69057365746f6e05, 0x78656e047865646e, 0x6b72616d65720774, 0x73, 0, 0, 0]),
  (4, [6, 9, 0, 0, 0, 0, 0, 0]),
  (5, [0xff000, 0, 0, 0, 0, 0, 0, 0]),
  (6, [1, 1, 0, 8, 'A', 0, 0, 0]),
  (7, [1, 2, 0, 0, 'R', 0, 0, 0]),
  (8, [1, 3, 7, 0, 'S', 0, 0, 0]),
  (9, [1, 4, 0, 0, 'I', 0, 0, 0]),
]

fn saved_entry() -> (Pool, Entry) {
  pool = saved_pool(saved_lines)
  (pool, entry_in(pool))
}

fn batched_entry() -> (Pool, Entry) {
  var pool = new_pool()
  entry = in_batch(edit pool, :commit, (edit inside) => write_entry(edit inside))
  (pool, entry)
}

fn revise(edit pool: Pool) {
  index = second_root(pool)
  in_batch(edit pool, :commit, (edit inside) => {
    b = write(edit inside, notes, "B", :replacing)
    inside.free(remarks(b), keeping: "next")
    _ = write(edit inside, :root(index), "J", :replacing)
  })
}

// Checks that the pool holds the whole revision or none of it, and returns which.
fn is_revised(pool: Pool, entry: Entry) -> Bool {
  b = note_at(pool, notes)
  if b == entry.a {
    expect_entry(pool, entry)
    expect pool.free_bytes() == 3456
    return false
  }

  j = note_at(pool, :root(second_root(pool)))
  expect pool.follow(remarks(b)) == entry.r and pool.follow(next(entry.r)) is none
  expect [b, entry.r, j].map(block => pool.read(block).utf8_lossy()).join("") == "BRJ"
  for block in [entry.a, entry.s, entry.i] { expect pool.read(block) fails :freed_block }
  expect pool.block_count == 3 and pool.free_bytes() == 3520
  true
}

test "a cut anywhere in a batch, and again in its recovery, leaves all of it or none" {
  set_time_limit(120s)
  (pool, entry) = if each(false, true) { saved_entry() } else { batched_entry() }
  each_cut_in_work_and_recovery(pool, revise, (found, cut) => {
    has_happened = is_revised(found, entry)
    expect has_happened or not cut.has_returned
    expect not has_happened or cut.region.fences >= pool.region.fences + 2
    expect cut.has_returned == cut.region.has_power
  })
}

test "the space that a batch frees or borrows comes back at its end, and can be written over" {
  var pool = new_pool()
  first = write(edit pool, notes, "x".repeat(2528))
  expect pool.free_bytes() == 1152
  in_batch(edit pool, :commit, (edit inside) => {
    inside.free(notes)
    expect write(edit inside, notes, "x".repeat(2528)) fails :out_of_space
  })

  expect pool.free_bytes() == 3712
  text = "y".repeat(3680)
  each_cut(
    pool,
    (edit trial) => { _ = write(edit trial, notes, text) },
    cut => {
      some_lines = Set.of(cut.region.lines_at_risk().filter(line => line % 2 == cut.steps % 2))
      for crash in [Crash.lose_all, :keep_all, :keep_lines(some_lines), :tear(cut.steps)] {
        found = reopened(cut.region.after_crash(crash))
        expect found.read(first) fails :freed_block
        if found.follow(notes) is some(note) {
          expect found.read(note) == text.bytes and found.free_bytes() == 0
        } else {
          expect found.free_bytes() == 3712 and not cut.region.has_power
        }
      }
    },
  )
}
