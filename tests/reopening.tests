// What opening a pool does about all that came before it.
import runtime
import sim
import tasks

import blockpool { Pool, Region, Reservation }

import ./model { new_pool }

const wrong_pool = "the reservation is from another pool"

// These two can't fail, so they can be called while a reservation is held.
fn reserved(edit pool: Pool, size: Size) -> Reservation {
  pool.reserve(size) catch _ { panic("the test has left room") }
}

fn opened(take region: Region) -> Pool {
  Pool.open(region) catch _ { panic("the pool should open") }
}

fn panic_in<E: Copy>(action: concurrent fn() fails E) -> Text? fails E {
  sim.allow_panics(1)
  tasks.isolated(() => action()) catch tasks.StopReport(_) { return runtime.last_stop()?.message }
  none
}

fn cancel_across_crash() {
  var pool = new_pool(4096)
  stale = reserved(edit pool, 4)
  pool = opened(pool.region.after_crash(:lose_all))
  _fresh = reserved(edit pool, 4)
  pool.cancel(take stale)
  panic("it was accepted")
}

test "a reservation from before a crash can't cancel one from after it" {
  expect panic_in(() => cancel_across_crash()) == wrong_pool
}
