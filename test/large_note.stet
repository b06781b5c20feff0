// Writes a note that nearly fills its region, and checks that the peak of memory is at most the
// region's size plus the note's, and 150 MiB more.
import random
import unix { Process }

import blockpool { Block, Link, Pool, Region, Reservation, Schema }

const mib = 1 << 20
const notes = Link.root("notes")
const archive = Link.root("archive")

// A note's data, which is one piece over and over.
type Note { size: Size, piece: List<u8> }

fn Note.new(size: Size, piece_size: Size = mib) -> Note {
  var rng = random.new(size)
  Note { size, piece: rng.bytes(min(size, piece_size)) }
}

fn Note.fill(self, edit pool: Pool) -> Reservation {
  reservation = pool.reserve(@size)
  while pool.unfilled(reservation) > 0 {
    pool.fill(reservation, @piece.first_items(pool.unfilled(reservation)))
  }

  reservation
}

fn Note.write(self, edit pool: Pool, link: Link) {
  reservation = @fill(edit pool)
  _ = pool.publish(take reservation, link)
}

fn Note.check(self, pool: Pool, link: Link) {
  bytes = pool.read(pool.follow(link) else panic("a note is missing"))
  if bytes.size != @size or not bytes.chunks(@piece.size).all(part => @piece.starts_with(part)) {
    panic("a note is wrong")
  }
}

fn new_pool(size: Size) -> Pool {
  var region = Region.new(size)
  blockpool.format(edit region, Schema { roots: ["notes", "archive"], fields: ["next", "remarks"] })
  Pool.open(region)
}

fn check_peak(name: Str, region_size: Size, note_size: Size) {
  :ok(_, _, peak) = Process.resource_usage() else panic("the peak of memory isn't known")
  Console.print("{note_size / mib} MiB in {region_size / mib}, {name}: {peak / mib} MiB so far")
  if peak > region_size + note_size + 150 * mib { panic("a note took too much memory") }
}

fn publish_large_and_small() {
  (large, small) = (Note.new(1000 * mib), Note.new(1))
  var pool = new_pool(1024 * mib)
  large.write(edit pool, notes)
  small.write(edit pool, archive)
  if pool.block_count != 2 or pool.free_bytes() != 20_971_072 { panic("the counts are wrong") }

  blockpool.reopen(edit pool, :lose_all)
  large.check(pool, notes)
  small.check(pool, archive)
  check_peak("published", 1024 * mib, large.size)
}

fn main() { publish_large_and_small() }
