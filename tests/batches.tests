// What a batch's calls answer, and what its end leaves.
import blockpool { Crash, PowerLost }

import ./helpers {
  Ending, archive, in_batch, new_pool, next, notes, remarks, reserve_and_cancel, restarted, write,
}
import ./samples {
  expect_entry, expect_sample, sample_outline, sample_pool, scattered_pool, write_entry,
}

test "an entry is written in one batch" {
  var pool = new_pool()
  entry = in_batch(edit pool, :commit, (edit inside) => {
    written = write_entry(edit inside)
    expect_entry(inside, written)
    written
  })

  pool = each(copy pool, restarted(pool))
  expect_entry(pool, entry)
  expect pool.free_bytes() == 3456
}

test "an abandoned batch puts everything back, and leaves a reservation open" {
  var pool = new_pool()
  entry = in_batch(edit pool, :commit, (edit inside) => write_entry(edit inside))
  kept = pool.reserve(10)
  {
    in_batch(edit pool, :abandon, (edit inside) => {
      for _ in 0..2 { inside.free(remarks(entry.a), keeping: "next") }
      inside.free(notes)
      _ = write(edit inside, notes, "C")
      expect inside.read(entry.a) fails :freed_block
      expect inside.block_count == 2
    })

    expect_entry(pool, entry)
    expect pool.free_bytes() == 3392
  } catch _ {
    panic("no call should be refused")
  }

  pool.fill(kept, "0123456789")
  late = pool.publish(take kept, next(entry.a))
  expect restarted(pool).read(late) == "0123456789".bytes
}

test "a handle from a batch that was abandoned or lost never leads to another note" {
  var pool = new_pool()
  (x, during) = in_batch(edit pool, :abandon, (edit inside) => {
    (write(edit inside, notes, "X"), copy inside)
  })

  crashes: List<Crash> = [:lose_all, :keep_all, :keep_lines(Set.of([6])), :tear(1), :tear(2)]
  if each(false, true) { pool = restarted(during, crashes[each(0..crashes.size)]) }
  expect pool.read(x) fails :freed_block
  y = if each(false, true) {
    in_batch(edit pool, :commit, (edit inside) => write(edit inside, notes, "Y"))
  } else {
    write(edit pool, notes, "Y")
  }

  pool = each(copy pool, restarted(pool))
  expect pool.read(x) fails :freed_block
  expect pool.read(y) == "Y".bytes and pool.free_bytes() == 3648
}

test "a refused call leaves the batch open, with its earlier changes" {
  var pool = new_pool()
  (a, r, s) = in_batch(edit pool, :commit, (edit inside) => {
    owner = write(edit inside, notes, "A")
    expect write(edit inside, notes, "B") fails :occupied_link
    remark = write(edit inside, remarks(owner), "R")
    expect inside.free(notes) fails :owns_blocks
    expect in_batch(edit inside, :abandon, (edit _) => {}) fails :batch_is_open
    (owner, remark, write(edit inside, remarks(owner), "S", :replacing))
  })

  pool = each(copy pool, restarted(pool))
  expect pool.follow(notes) == a and pool.follow(remarks(a)) == s
  expect pool.read(a) == "A".bytes and pool.read(s) == "S".bytes
  expect pool.read(r) fails :freed_block
  expect pool.block_count == 2 and pool.free_bytes() == 3584
}

test "a note that's published, moved and freed in one batch leaves nothing behind" {
  var (pool, sample) = sample_pool()
  d = in_batch(edit pool, :commit, (edit inside) => {
    note = write(edit inside, archive, "D")
    inside.move(archive, next(sample.c))
    inside.free(next(sample.c))
    expect inside.block_count == 4 and inside.free_bytes() == 3392
    note
  })

  pool = each(copy pool, restarted(pool))
  expect_sample(pool, sample, sample_outline)
  expect pool.read(d) fails :freed_block
}

test "a batch works in scattered space" {
  var pool = scattered_pool()
  expect pool.free_bytes() == 1856
  expect reserve_and_cancel(edit pool, 33) fails :out_of_space

  in_batch(edit pool, :commit, (edit inside) => {
    for _ in 0..20 { inside.free(notes, keeping: "next") }
  })

  pool = each(copy pool, restarted(pool))
  expect pool.block_count == 9 and pool.free_bytes() == 3136
}

test "a commit needs a free line for each change, and abandons the batch if it's refused" {
  var pool = new_pool()
  entry = write_entry(edit pool)
  _ = write(edit pool, next(entry.i), "x".repeat(3456 - 3 * 64 - 32))
  expect in_batch(edit pool, :commit, (edit inside) => {
    _ = write(edit inside, notes, "B", :before("next"))
    for _ in 0..2 { inside.free(remarks(entry.a), keeping: "next") }
  }) fails :out_of_space

  pool = each(copy pool, restarted(pool, :keep_all))
  expect pool.follow(notes) == entry.a and pool.read(entry.s) == "S".bytes
  expect pool.block_count == 5 and pool.free_bytes() == 3 * 64
  in_batch(edit pool, :commit, (edit inside) => {
    for _ in 0..2 { inside.free(remarks(entry.a), keeping: "next") }
    inside.free(notes)
  })

  expect pool.block_count == 2 and pool.free_bytes() == 6 * 64
}

test "an empty batch changes no note, even in a full pool" {
  var pool = new_pool()
  note = write(edit pool, notes, "x".repeat(3680))
  in_batch(edit pool, each(Ending.all), (edit _) => {})
  pool = each(copy pool, restarted(pool))
  expect pool.follow(notes) == note and pool.read(note) == "x".repeat(3680).bytes
  pool.free(notes)
  expect pool.free_bytes() == 3712
}

test "a reservation from before a batch can be published in it, or outlast its commit" {
  var pool = new_pool()
  early = pool.reserve(1)
  late = pool.reserve(2) catch _ { panic("the test has left room") }
  pool.fill(early, "E")
  pool.fill(late, "L")
  batch = pool.begin_batch() catch _ { panic("the batch should begin") }
  first = pool.publish(take early, notes) catch _ { panic("the link is empty") }
  pool.commit_batch(take batch) catch _ { panic("the batch should commit") }
  pool.fill(late, "!")
  second = pool.publish(take late, next(first))

  pool = restarted(pool)
  expect pool.read(first) == "E".bytes and pool.read(second) == "L!".bytes
}

test "with the power off, a batch can be abandoned, but not begun or committed" {
  var pool = new_pool()
  entry = write_entry(edit pool)
  ending = each(Ending.all)
  has_returned = {
    in_batch(edit pool, ending, (edit inside) => {
      _ = write(edit inside, notes, "B", :before("next"))
      inside.cut_power_after(0)
      _ = write(edit inside, archive, "J", :replacing) catch PowerLost(_) {}
    })

    true
  } catch PowerLost(_) {
    false
  }

  expect has_returned == (ending == :abandon)
  expect pool.block_count == 4 and pool.free_bytes() == 3456
  expect in_batch(edit pool, :abandon, (edit _) => {}) fails PowerLost {}
  expect_entry(restarted(pool, :keep_all), entry)
}
