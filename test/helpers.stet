// What the scripts in this folder share. It has no main, so it isn't run as one.
import unix { Process }

import blockpool { Block, Link, Placement, Pool, Region, Schema }

const usual_schema = Schema { roots: ["notes", "archive"], fields: ["next", "remarks"] }

pub const notes = Link.root("notes")
pub const archive = Link.root("archive")

pub fn new_pool(size: Size, schema: Schema = usual_schema) -> Pool {
  var region = Region.new(size)
  blockpool.format(edit region, schema)
  Pool.open(region)
}

pub fn write(edit pool: Pool, link: Link, bytes: [u8], placement: Placement) -> Block {
  reservation = pool.reserve(bytes.size)
  pool.fill(reservation, bytes)
  pool.publish(take reservation, link, placement)
}

pub fn note_at(pool: Pool, link: Link) -> Block {
  pool.follow(link) else panic("a note is missing")
}

// The owner asked that 200,000 moves, or a batch of as many changes, take at most two seconds. They
// need a small part of that, unless each one's time has come to grow with the pool or the batch.
pub fn time_limit(changes: Size) -> Duration { 2s * changes / 200_000 }

// The most bytes that this process has had in memory so far.
pub fn peak_memory() -> Int {
  :ok(_, _, peak) = Process.resource_usage() else panic("the peak of memory isn't known")
  peak
}
