// Reverses a long list by moving each note, and then moves the whole list. It checks what each move
// costs, and prints how long they took. To scale that up, pass a factor.
import blockpool { Block, Link, Pool, Refusal }

import ./helpers { archive, new_pool, notes, time_limit, write }

fn checked_move(edit pool: Pool, source: Link, destination: Link, along: Str? = none) {
  (flushes, fences, free_bytes) = (pool.region.flushes, pool.region.fences, pool.free_bytes())
  pool.move(source, destination, along)
  if pool.region.flushes > flushes + 6 or pool.region.fences > fences + 2 {
    panic("a move did too much work")
  }

  if pool.free_bytes() != free_bytes { panic("a move changed the free space") }
}

fn check_list(pool: Pool, head: Link, wanted: [Block]) {
  var link = copy head
  for note in wanted {
    if pool.follow(link) != note { panic("a note is out of place") }
    link = :field(note, "next")
  }

  if pool.follow(link) is not none { panic("the list is too long") }
}

fn main() {
  scale = Env.args().first()?.to_int() else 1
  count = 200_000 * scale
  var pool = new_pool((64 << 20) * scale), oldest_first = List<Block>()
  for _ in 0..count {
    oldest_first.push(write(edit pool, notes, "N", :before("next")))
  }

  if scale == 1 and pool.free_bytes() != 54_046_400 { panic("the pool has the wrong free space") }

  var start = Clock.monotonic()
  for _ in 0..count { checked_move(edit pool, notes, archive, along: "next") }
  checked_move(edit pool, archive, notes)
  time = Clock.monotonic() - start
  Console.print("reverse the list, and move it to a root: {time}")
  if time > time_limit(count) { panic("the moves took too long") }

  // These two have to read every link in the list.
  shelf = Link.field(write(edit pool, archive, "N", :before("next")), "remarks")
  start = Clock.monotonic()
  checked_move(edit pool, notes, shelf)
  Console.print("move it to a field: {Clock.monotonic() - start}")
  pool.move(shelf, :field(oldest_first[count - 1], "next")) catch Refusal(:into_itself) {}

  blockpool.reopen(edit pool, :lose_all)
  check_list(pool, shelf, oldest_first)
}
