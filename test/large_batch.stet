// Publishes many notes in one batch, and frees them in another after a crash. It checks what each
// costs, and prints how long it took. To scale that up, pass a factor.
import blockpool { Damaged, Pool, PowerLost, Refusal }

import ./helpers { new_pool, note_at, notes, time_limit, write }

// Makes a batch of `count` changes, each with `own_lines` lines of new blocks.
fn measure(
  edit pool: Pool,
  name: Str,
  count: Size,
  own_lines: Size,
  change: fn(edit Pool) fails Refusal | Damaged | PowerLost,
) {
  (flushes_before, fences_before) = (pool.region.flushes, pool.region.fences)
  start = Clock.monotonic()
  batch = pool.begin_batch()
  for _ in 0..count {
    change(edit pool) catch e {
      pool.abandon_batch(take batch)
      fail e
    }
  }

  pool.commit_batch(take batch)
  time = Clock.monotonic() - start
  (flushes, fences) = (pool.region.flushes - flushes_before, pool.region.fences - fences_before)
  Console.print("{name}: {time}, {flushes} flushes and {fences} fences")
  if fences > 6 or flushes > (own_lines + 8) * count + 8 { panic("a batch did too much work") }
  if time > time_limit(count) { panic("a batch took too long") }
}

fn main() {
  scale = Env.args().first()?.to_int() else 1
  count = 200_000 * scale
  var pool = new_pool((64 << 20) * scale)
  capacity = pool.free_bytes()
  if scale == 1 and capacity != 66_846_400 { panic("the pool has the wrong capacity") }

  measure(edit pool, "publish", count, 1, (edit inside) => {
    _ = write(edit inside, notes, "N", :before("next"))
  })

  if pool.free_bytes() != capacity - 64 * count { panic("the batch kept what it borrowed") }
  blockpool.reopen(edit pool, :lose_all)
  if pool.free_bytes() != capacity - 64 * count { panic("the batch was lost") }

  measure(edit pool, "free", count, 0, (edit inside) => {
    note = note_at(inside, notes)
    if inside.read(note) != "N".bytes { panic("a note is wrong") }
    inside.free(notes, keeping: "next")
  })

  if pool.free_bytes() != capacity { panic("some space didn't come back") }
  blockpool.reopen(edit pool, :lose_all)
  if pool.free_bytes() != capacity or pool.follow(notes) is not none { panic("a note is left") }
}
