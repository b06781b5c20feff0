// Runs a pool at a large size, checks what it holds after a crash, and prints how long each part
// took. Build it to get times that mean something.
import random

import blockpool { Link, Placement, Pool, Region, Schema }

const note_count = 1_000_000
const region_size = 256 << 20
const notes = Link.root("notes")

fn write(edit pool: Pool, link: Link, placement: Placement, bytes: [u8]) {
  reservation = pool.reserve(bytes.size)
  pool.fill(reservation, bytes)
  _ = pool.publish(take reservation, link, placement)
}

// Runs one operation for each note, and prints what it cost on average.
fn measure<E>(edit pool: Pool, name: Str, operation: fn(edit Pool, Int) fails E) fails E {
  flushes = pool.region.flushes
  start = Clock.monotonic()
  for number in 0..note_count { operation(edit pool, number) }
  nanoseconds = (Clock.monotonic() - start).micros() * 1000 / note_count
  each_flushes = F64(pool.region.flushes - flushes) / F64(note_count)
  Console.print("{name}: {nanoseconds} ns and {each_flushes.to_fixed(2)} flushes each")
}

fn restarted(take pool: Pool) -> Pool {
  crashed = pool.region.after_crash(:lose_all)
  start = Clock.monotonic()
  reopened = Pool.open(crashed)
  Console.print("open with {reopened.block_count} blocks: {Clock.monotonic() - start}")
  reopened
}

fn main() {
  var region = Region.new(region_size)
  blockpool.format(edit region, Schema { roots: ["notes"], fields: ["next"] })
  var pool = Pool.open(region), rng = random.new(1), text = rng.bytes(200), link = copy notes
  capacity = pool.free_bytes()

  measure(edit pool, "publish", (edit measured, number) => {
    text.store_le64(0, u64(number))
    write(edit measured, notes, :before("next"), text[..rng.between(8, 200)])
  })

  // New sizes leave holes all over the region, for the next opening to find.
  measure(edit pool, "replace", (edit measured, _) => {
    text[..8].copy_from(measured.read(measured.follow(link) else panic("a note is missing"))[..8])
    write(edit measured, link, :replacing, text[..rng.between(8, 200)])
    link = :field(measured.follow(link) else panic("a note is missing"), "next")
  })

  pool = restarted(pool)
  measure(edit pool, "free", (edit measured, number) => {
    note = measured.follow(notes) else panic("a note is missing")
    if measured.read(note).le_i64(0) != note_count - 1 - number { panic("a note is wrong") }
    measured.free(notes, keeping: "next")
  })

  // This fits only if every line has come back, and they've all merged.
  whole = List.filled(capacity - 24, u8(7))
  write(edit pool, notes, :into_empty, whole)
  pool = restarted(pool)
  block = pool.follow(notes) else panic("the largest block is missing")
  if pool.read(block) != whole { panic("the largest block is wrong") }
}
