// What a move answers, and what it leaves.
import blockpool { Crash, Link, Pool, PowerLost, Schema }

import ./helpers { archive, in_batch, new_pool, next, notes, outline, remarks, restarted, write }
import ./samples { Sample, expect_sample, sample_outline, sample_pool }

test "notes are archived with their remarks, and keep their handles" {
  var (pool, sample) = sample_pool()
  pool.move(next(sample.a), archive, along: "next")
  expect_sample(pool, sample, "AC | B(R)")
  pool.move(notes, archive, along: "next")
  expect_sample(each(copy pool, restarted(pool)), sample, "C | AB(R)")
}

test "a plain move takes a whole list" {
  var (pool, sample) = sample_pool()
  before = copy pool.region
  pool.move(notes, archive)
  expect_sample(pool, sample, " | AB(R)C")
  expect pool.follow(archive) == sample.a and pool.region.flushes == before.flushes + 3
}

test "a note moves up or down its own list" {
  var (pool, sample) = sample_pool()
  pool.move(next(sample.b), notes, along: "next")
  expect_sample(pool, sample, "CAB(R) | ")
  pool.move(notes, next(sample.a), along: "next")
  expect_sample(pool, sample, "ACB(R) | ")
  pool.move(next(sample.a), next(sample.a), along: "next")
  expect_sample(pool, sample, "ACB(R) | ")
}

test "a move to the link that the block is in writes nothing" {
  var (pool, sample) = sample_pool()
  before = copy pool.region
  link = each(notes, next(sample.a), remarks(sample.b))
  pool.move(link, link)
  pool.move(link, link, along: each("next", "remarks"))
  expect pool.region.bytes == before.bytes and pool.region.fences == before.fences
}

fn move_each_to_where_it_is(edit pool: Pool, sample: Sample) {
  Sample { a, b, c, .. } = sample
  pool.move(next(b), next(c), along: "next")
  pool.move(next(a), next(b), along: "next")
  pool.move(notes, next(a), along: "next")
  pool.move(next(a), remarks(b), along: "remarks")
}

test "a move along a field, to that same field of the block, writes nothing" {
  var (pool, sample) = sample_pool()
  before = copy pool.region
  move_each_to_where_it_is(edit pool, sample)
  expect pool.region.bytes == before.bytes
  expect pool.region.flushes == before.flushes and pool.region.fences == before.fences
}

test "a batch of moves that leave each note where it is commits in a full pool" {
  var (pool, sample) = sample_pool()
  for _ in 0..54 { _ = write(edit pool, archive, "N", :before("next")) }
  expect pool.free_bytes() == 0
  in_batch(edit pool, :commit, (edit inside) => move_each_to_where_it_is(edit inside, sample))
  expect outline(pool) == sample_outline + "N".repeat(54) and pool.block_count == 58
}

test "a move to the block's own field is refused, unless it's along that field" {
  var (pool, sample) = sample_pool()
  Sample { a, b, c, r } = sample
  before = copy pool.region
  expect pool.move(next(b), next(c)) fails :into_itself
  expect pool.move(next(a), remarks(b), along: "next") fails :into_itself
  expect pool.move(next(a), next(r), along: "next") fails :into_itself
  expect pool.move(next(a), next(b)) fails :occupied_link
  expect pool.region.bytes == before.bytes
}

test "a move is refused as other calls are, and then changes nothing" {
  var (pool, sample) = sample_pool()
  Sample { b, c, .. } = sample
  before = copy pool.region
  expect pool.move(archive, next(c)) fails :empty_link
  expect pool.move(archive, archive) fails :empty_link
  expect pool.move(remarks(b), notes) fails :occupied_link
  expect pool.move(notes, next(b)) fails :occupied_link
  expect pool.move(notes, archive, along: "later") fails :unknown_name("later")
  expect pool.move(notes, notes, along: "later") fails :unknown_name("later")
  expect pool.move(:root("next"), archive) fails :unknown_name("next")
  expect pool.move(notes, :field(b, "archive")) fails :unknown_name("archive")
  expect pool.region.bytes == before.bytes

  pool.free(next(b))
  without_c = copy pool.region.bytes
  expect pool.move(remarks(b), remarks(c)) fails :freed_block
  expect pool.move(remarks(c), archive) fails :freed_block
  expect pool.region.bytes == without_c and outline(pool) == "AB(R) | "
}

test "a move checks its source, then its destination, and then its field" {
  var (pool, sample) = sample_pool()
  Sample { b, c, .. } = sample
  pool.free(next(b))
  before = copy pool.region
  expect pool.move(:field(c, "x"), :root("y"), along: "z") fails :freed_block
  expect pool.move(:root("x"), :field(c, "y"), along: "z") fails :unknown_name("x")
  expect pool.move(archive, :field(c, "y"), along: "z") fails :freed_block
  expect pool.move(archive, :root("y"), along: "z") fails :unknown_name("y")
  expect pool.move(archive, notes, along: "z") fails :unknown_name("z")
  expect pool.region.bytes == before.bytes
}

test "a move tells a root from a field that has the same name" {
  var pool = new_pool(schema: Schema { roots: ["next"], fields: ["next"] })
  root = Link.root("next")
  a = write(edit pool, root, "A")
  b = write(edit pool, next(a), "B")
  pool.move(next(a), root, along: "next")
  blockpool.reopen(edit pool, :lose_all)
  expect pool.follow(root) == b and pool.follow(next(b)) == a and pool.follow(next(a)) is none
  expect pool.block_count == 2 and pool.free_bytes() == 3584
}

test "a block can't move into itself, or into what goes with it" {
  var (pool, sample) = sample_pool()
  Sample { a, b, c, r } = sample
  before = copy pool.region
  for link in [remarks(a), next(c), next(r)] { expect pool.move(notes, link) fails :into_itself }
  for link in [remarks(b), next(r), remarks(r)] {
    expect pool.move(next(a), link, along: "next") fails :into_itself
  }

  expect pool.region.bytes == before.bytes

  // R is under the field that A leaves behind.
  pool.move(notes, next(r), along: "next")
  expect_sample(pool, sample, "B(RA)C | ")
}

test "with the power off, even a move that would change nothing fails" {
  var (pool, sample) = sample_pool()
  pool.cut_power_after(0)
  expect pool.move(notes, archive) fails PowerLost {}
  expect pool.move(notes, notes) fails PowerLost {}
  expect pool.move(notes, next(sample.a), along: "next") fails PowerLost {}
  expect pool.move(archive, notes) fails PowerLost {}
}

fn archive_after_new_note(edit pool: Pool, sample: Sample) {
  d = write(edit pool, archive, "D")
  pool.move(next(sample.a), next(d), along: "next")
  pool.move(remarks(sample.b), remarks(sample.a))

  // Only the batch's changes have put B under D.
  expect pool.move(archive, remarks(sample.b)) fails :into_itself
  expect outline(pool) == "A(R)C | DB"
}

test "a batch's moves are kept by its commit" {
  var (pool, sample) = sample_pool()
  in_batch(edit pool, :commit, (edit inside) => archive_after_new_note(edit inside, sample))
  pool = each(copy pool, restarted(pool))
  expect outline(pool) == "A(R)C | DB" and pool.block_count == 5 and pool.free_bytes() == 3392
}

test "a batch's moves are gone if it's abandoned or lost" {
  var (pool, sample) = sample_pool()
  during = in_batch(edit pool, :abandon, (edit inside) => {
    archive_after_new_note(edit inside, sample)
    copy inside
  })

  expect_sample(pool, sample, sample_outline)
  crash = each(Crash.lose_all, Crash.keep_all, Crash.tear(1))
  expect_sample(restarted(during, crash), sample, sample_outline)
}

test "a commit borrows one line for a move, and none for one that changes nothing" {
  var (pool, sample) = sample_pool()
  _ = write(edit pool, remarks(sample.c), "x".repeat(3456 - 64 - 32))
  expect pool.free_bytes() == 64
  in_batch(edit pool, :commit, (edit inside) => {
    inside.move(notes, archive, along: "next")
    inside.move(notes, notes)
  })

  expect in_batch(edit pool, :commit, (edit inside) => {
    for _ in 0..2 { inside.move(notes, archive, along: "next") }
  }) fails :out_of_space

  expect pool.follow(archive) == sample.a and pool.follow(notes) == sample.b
  expect pool.free_bytes() == 64
}
