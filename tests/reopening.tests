// What opening a pool does about all that came before it.
import runtime
import sim
import tasks

import blockpool { Batch, Crash, Pool, PowerLost, Region, Reservation }

import ./helpers { in_batch, new_pool }
import ./model { Step, perform }

const wrong_pool = "the reservation is from another pool"

// These can't fail, so they can be called while a reservation is held.
fn reserved(edit pool: Pool, size: Size) -> Reservation {
  pool.reserve(size) catch _ { panic("the test has left room") }
}

fn begun(edit pool: Pool) -> Batch {
  pool.begin_batch() catch _ { panic("no batch is open") }
}

fn opened(take region: Region) -> Pool {
  Pool.open(region) catch _ { panic("the pool should open") }
}

fn panic_in<E: Copy>(action: concurrent fn() fails E) -> Text? fails E {
  sim.allow_panics(1)
  tasks.isolated(() => action()) catch tasks.StopReport(_) { return runtime.last_stop()?.message }
  none
}

fn cancel_across_crash() {
  var pool = new_pool(4096)
  stale = reserved(edit pool, 4)
  pool = opened(pool.region.after_crash(:lose_all))
  _fresh = reserved(edit pool, 4)
  pool.cancel(take stale)
  panic("it was accepted")
}

test "a reservation from before a crash can't cancel one from after it" {
  expect panic_in(() => cancel_across_crash()) == wrong_pool
}

type Restart = reopen | reformat | crash(Crash) | in_place(Crash)
type Restarts = List<Restart> where 1 <= it.size <= 3
type Use = unfilled | fill | cancel | publish

fn restarted(pool: Pool, restart: Restart) -> Pool {
  var region = copy pool.region
  match restart {
    :reopen => {}
    :reformat => blockpool.format(edit region, pool.schema()) catch _ { panic("it should format") }
    :crash(crash) => region = region.after_crash(crash)
    :in_place(crash) => {
      var later = copy pool
      blockpool.reopen(edit later, crash) catch _ { panic("the pool should open") }
      return later
    }
  }

  opened(region)
}

// Both pools make the same reservation, so the two have the same lines. One pool gets the other's.
fn use_in_wrong_pool(restarts: Restarts, size: Size, use: Use, is_in_older: Bool) {
  var other = new_pool(4096)
  var reservation = reserved(edit other, size), pool = copy other
  for restart in restarts { pool = restarted(pool, restart) }
  var own = reserved(edit pool, size)
  if is_in_older {
    swap(edit pool, edit other)
    swap(edit reservation, edit own)
  }

  match use {
    :unfilled => _ = pool.unfilled(reservation)
    :fill => pool.fill(reservation, List.filled(size, u8(1)))
    :cancel => pool.cancel(take reservation)
    :publish => _ = pool.publish(take reservation, :root("notes")) catch _ {}
  }

  panic("it was accepted")
}

test "no opening of a region accepts another's reservation" (
  restarts: Restarts,
  size: u8,
  use: Use,
  is_in_older: Bool,
) {
  expect panic_in(() => use_in_wrong_pool(restarts, size, use, is_in_older)) == wrong_pool
}

fn end_batch_in_wrong_pool(restarts: Restarts, is_committed: Bool, has_own: Bool) {
  var pool = new_pool(4096)
  stale = begun(edit pool)
  for restart in restarts { pool = restarted(pool, restart) }
  _own = if has_own { some(begun(edit pool)) } else { none }
  if is_committed {
    pool.commit_batch(take stale) catch _ {}
  } else {
    pool.abandon_batch(take stale)
  }

  panic("it was accepted")
}

test "no later opening of a region accepts a batch" (
  restarts: Restarts,
  is_committed: Bool,
  has_own: Bool,
) {
  expect panic_in(() => end_batch_in_wrong_pool(restarts, is_committed, has_own))
    == "the batch is from another pool"
}

test "a publication survives in a pool that was restored by a plain store" {
  var region = Region.new(4096)
  if each(false, true) { region.flush(0, 2) }  // This catches the lines while they're still blank.
  region.store(0, new_pool(4096).region.bytes)
  var pool = Pool.open(region)
  note = pool.publish(pool.reserve(0), :root("notes"))
  expect Pool.open(pool.region.after_crash(:lose_all)).follow(:root("notes")) == note
}

type Shelf { pool: Pool, others: List<Pool> }

fn restart_in_helper(edit pool: Pool, crash: Crash) { blockpool.reopen(edit pool, crash) }

test "no restart copies the region, wherever the pool is kept" (
  crash: Crash,
  steps: u8,
  is_in_list: Bool,
) {
  size = 1 << 20
  var shelf = Shelf { pool: new_pool(size), others: [new_pool(size)] }
  edit pool = if is_in_list { shelf.others[0] } else { shelf.pool }
  pool.cut_power_after(steps % 20)
  perform(edit pool, Step { action: :publish, path: "notes", text: "A" }) catch _ {}
  expect sim.bytes_allocated(() => restart_in_helper(edit pool, crash) catch _ {}) < size / 16
  expect pool.follow(:root("notes")) succeeds
}

test "reopening in place leaves just what a crash and an opening would" (crash: Crash, steps: u8) {
  var pool = new_pool(4096)
  pool.cut_power_after(steps % 50)
  {
    perform(edit pool, Step { action: :publish, path: "notes", text: "A".repeat(100) })
    in_batch(edit pool, :commit, (edit inside) => {
      perform(edit inside, Step { action: :replace, path: "notes", text: "B" })
    })
  } catch PowerLost(_) {}

  wanted = Pool.open(pool.region.after_crash(crash))
  blockpool.reopen(edit pool, crash)
  expect pool.region.bytes == wanted.region.bytes and pool.region.lines_at_risk().is_empty()
  expect pool.region.flushes == wanted.region.flushes and pool.region.fences == wanted.region.fences
  expect pool.block_count == wanted.block_count and pool.free_bytes() == wanted.free_bytes()
}
