// What a pool says when it has no room, and how a caller keeps some back.
import blockpool { Damaged, Pool, PowerLost, Refusal, Schema }

import ./helpers {
  archive, in_batch, new_pool, next, notes, outline, remarks, reserve_and_cancel, write,
}
import ./samples { Sample, sample_outline, sample_pool }

const no_room = "the pool has no room: a reservation needs one free run, and a commit 64 free bytes for each change"

fn add_to_archive(edit pool: Pool, count: Size) {
  for _ in 0..count { _ = write(edit pool, archive, "N", :before("next")) }
}

fn free_b(edit pool: Pool, sample: Sample) {
  pool.free(remarks(sample.b))
  pool.free(next(sample.a), keeping: "next")
}

// Returns the text of the call's refusal for space, or none if it succeeds.
fn reason_for(call: fn() fails Refusal | Damaged | PowerLost) -> Text? {
  call() catch Refusal(refusal) {
    expect refusal == :out_of_space
    return refusal.text()
  }

  none
}

test "a commit and a reservation that have no room are refused alike" {
  var (pool, sample) = sample_pool()
  add_to_archive(edit pool, 53)
  expect reason_for(
    () => in_batch(edit pool, :commit, (edit inside) => free_b(edit inside, sample))
  ) == no_room
  expect outline(pool) == sample_outline + "N".repeat(53)
  expect pool.block_count == 57 and pool.free_bytes() == 64
  expect reason_for(() => reserve_and_cancel(edit pool, 33)) == no_room
}

test "a refusal for space names what the call lacked" (holes: u8, changes: u8, size: u8) {
  var (pool, sample) = sample_pool()
  for _ in 0..27 {
    for link in [archive, next(sample.c)] { _ = write(edit pool, link, "N", :before("next")) }
  }

  // No two free lines touch, so the longest run holds 32 bytes of data.
  for _ in 0..holes % 8 { pool.free(next(sample.c), keeping: "next") }
  free_bytes = pool.free_bytes()
  for_reservation = reason_for(() => reserve_and_cancel(edit pool, size % 64))
  expect (for_reservation is none) == (free_bytes > 0 and size % 64 <= 32)
  if for_reservation is some(text) { expect text.contains("free run") }

  for_commit = reason_for(() => in_batch(edit pool, :commit, (edit inside) => {
    for _ in 0..changes % 8 { inside.free(archive, keeping: "next") }
  }))

  expect (for_commit is none) == (free_bytes >= 64 * Int(changes % 8))
  if for_commit is some(text) { expect text.contains("64 free bytes for each change") }
}

test "a reservation that's canceled just before a commit leaves it room" {
  var (pool, sample) = sample_pool()
  spare = pool.reserve(96)
  add_to_archive(edit pool, 52) catch _ { panic("the notes should fit") }
  free_when_full = pool.free_bytes()
  batch = pool.begin_batch() catch _ { panic("the batch should begin") }
  free_b(edit pool, sample) catch _ { panic("a free needs no room") }
  pool.cancel(take spare)
  pool.commit_batch(take batch)
  expect free_when_full == 0 and outline(pool) == "AC | " + "N".repeat(52)
  expect pool.block_count == 54 and pool.free_bytes() == 256
}

test "a pool with seven fields can have a free line, and no room for a block" {
  schema = Schema { roots: ["notes"], fields: ["a", "b", "c", "d", "e", "f", "g"] }
  var pool = new_pool(448, schema)
  expect pool.free_bytes() == 64
  expect reserve_and_cancel(edit pool, 0) fails :out_of_space

  pool = new_pool(512, schema)
  expect reserve_and_cancel(edit pool, 57) fails :out_of_space
  _ = write(edit pool, notes, "x".repeat(56))
  expect pool.free_bytes() == 0
}
