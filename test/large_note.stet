// Writes large notes in many ways, and checks that the peak of memory is at most the region's size
// plus the note's, and 150 MiB more. The peak never falls, so the limits come in rising order. To
// see one way's own peak, pass its name.
import random

import blockpool { Link, Pool, PowerLost, Reservation }

import ./helpers { archive, new_pool, note_at, notes, peak_memory }

const mib = 1 << 20

// A note's data, which is one piece over and over.
type Note { size: Size, piece: List<u8> }

fn Note.new(size: Size, piece_size: Size = mib) -> Note {
  var rng = random.new(size)
  Note { size, piece: rng.bytes(min(size, piece_size)) }
}

fn Note.fill(self, edit pool: Pool) -> Reservation {
  reservation = pool.reserve(@size)
  while pool.unfilled(reservation) > 0 {
    pool.fill(reservation, @piece.first_items(pool.unfilled(reservation)))
  }

  reservation
}

fn Note.write(self, edit pool: Pool, link: Link) {
  reservation = @fill(edit pool)
  _ = pool.publish(take reservation, link)
}

fn Note.check(self, pool: Pool, link: Link) {
  bytes = pool.read(note_at(pool, link))
  if bytes.size != @size or not bytes.chunks(@piece.size).all(part => @piece.starts_with(part)) {
    panic("a note is wrong")
  }
}

fn check_peak(name: Str, region_size: Size, note_size: Size) {
  peak = peak_memory()
  Console.print("{note_size / mib} MiB in {region_size / mib}, {name}: {peak / mib} MiB so far")
  if peak > region_size + note_size + 150 * mib { panic("a note took too much memory") }
}

type Way =
  | plain
  | in_tiny_pieces
  | in_batch
  | over_freed_note
  | around_other_note
  | across_crash
  | cut_before_fence
  | torn

fn write_large(edit pool: Pool, size: Size, way: Way) -> Note {
  note = Note.new(size, if way == :in_tiny_pieces { 50 } else { mib })
  match way {
    :plain | :in_tiny_pieces => note.write(edit pool, notes)
    :in_batch => {
      batch = pool.begin_batch()
      note.write(edit pool, notes) catch _ { panic("the note should fit") }
      pool.commit_batch(take batch)
    }
    :over_freed_note => {
      Note.new(size - 1).write(edit pool, notes)
      pool.free(notes)
      note.write(edit pool, notes)
    }
    :around_other_note => {
      // The other note is enough to make the switch to huge pages due.
      reservation = note.fill(edit pool)
      {
        Note.new(pool.region.bytes.size / 30).write(edit pool, archive)
        pool.free(archive)
        Note.new(1).write(edit pool, archive)
        pool.free(archive)
      } catch _ {
        panic("the notes should fit")
      }

      _ = pool.publish(take reservation, notes)
    }
    :across_crash => {
      note.write(edit pool, notes)
      blockpool.reopen(edit pool, :lose_all)
      Note.new(min(size, pool.free_bytes() - mib)).write(edit pool, archive)
      pool.free(archive)
    }
    :cut_before_fence | :torn => {
      reservation = note.fill(edit pool)
      pool.cut_power_after(5)  // The header's four words and the flush.
      _ = pool.publish(take reservation, notes) catch PowerLost(_) {}
      if pool.region.has_power or pool.region.flushes < size / 64 { panic("the cut was misplaced") }
      blockpool.reopen(
        edit pool,
        if way == :torn { :tear(1) } else { :keep_lines(Set.of([size / 128])) },
      )
      note.write(edit pool, notes)
    }
  }

  note
}

fn publish_large_and_small(region_size: Size, note_size: Size, way: Way) -> Pool {
  var pool = new_pool(region_size)
  (large, small) = (write_large(edit pool, note_size, way), Note.new(1))
  small.write(edit pool, archive)
  if pool.block_count != 2 { panic("the count of blocks is wrong") }

  blockpool.reopen(edit pool, :lose_all)
  large.check(pool, notes)
  small.check(pool, archive)
  check_peak(way.name, region_size, note_size)
  pool
}

fn main() {
  ways = Way.all.filter(way => Env.args().all(name => name == way.name))
  for note_size in [270 * mib, 480 * mib] {
    for way in ways { _ = publish_large_and_small(512 * mib, note_size, way) }
  }

  pool = publish_large_and_small(1024 * mib, 1000 * mib, :plain)
  if pool.free_bytes() != 20_971_072 { panic("the free space is wrong") }
}
