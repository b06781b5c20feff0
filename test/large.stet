// Runs a pool at a large size, checks what it holds after a crash, and prints how long each part
// took. Build it to get times that mean something.
import random

import blockpool { Pool, Schema }

import ./helpers { new_pool, note_at, notes, write }

const note_count = 1_000_000
const region_size = 256 << 20

// Runs one operation for each note, and prints what it cost on average.
fn measure<E>(edit pool: Pool, name: Str, operation: fn(edit Pool, Int) fails E) fails E {
  flushes = pool.region.flushes
  start = Clock.monotonic()
  for number in 0..note_count { operation(edit pool, number) }
  nanoseconds = (Clock.monotonic() - start).micros() * 1000 / note_count
  each_flushes = F64(pool.region.flushes - flushes) / F64(note_count)
  Console.print("{name}: {nanoseconds} ns and {each_flushes.to_fixed(2)} flushes each")
}

fn restart(edit pool: Pool) {
  start = Clock.monotonic()
  blockpool.reopen(edit pool, :lose_all)
  Console.print("reopen with {pool.block_count} blocks: {Clock.monotonic() - start}")
}

fn main() {
  var pool = new_pool(region_size, Schema { roots: ["notes"], fields: ["next"] })
  var rng = random.new(1)
  var text = rng.bytes(200)
  var link = copy notes
  capacity = pool.free_bytes()

  measure(edit pool, "publish", (edit measured, number) => {
    text.store_le64(0, u64(number))
    _ = write(edit measured, notes, text[..rng.between(8, 200)], :before("next"))
  })

  // New sizes leave holes all over the region, for the next opening to find.
  measure(edit pool, "replace", (edit measured, _) => {
    text[..8].copy_from(measured.read(note_at(measured, link))[..8])
    _ = write(edit measured, link, text[..rng.between(8, 200)], :replacing)
    link = :field(note_at(measured, link), "next")
  })

  restart(edit pool)
  measure(edit pool, "free", (edit measured, number) => {
    note = note_at(measured, notes)
    if measured.read(note).le_i64(0) != note_count - 1 - number { panic("a note is wrong") }
    measured.free(notes, keeping: "next")
  })

  // This fits only if every line has come back, and they've all merged.
  whole = List.filled(capacity - 24, u8(7))
  _ = write(edit pool, notes, whole, :into_empty)
  restart(edit pool)
  block = note_at(pool, notes)
  if pool.read(block) != whole { panic("the largest block is wrong") }
}
