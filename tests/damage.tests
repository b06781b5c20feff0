// Damage is outside what a crash can do, so nothing is promised but that it never causes a panic.
import xxh

import blockpool { Damaged, Link, Pool, Region }

import ./helpers { archive, in_batch, new_pool, next, note_at, notes, remarks }
import ./model { Step, perform }

fn sample_image(size: Size = 1024) -> List<u8> {
  var pool = new_pool(size)
  for path in ["notes", "notes/next", "notes/remarks", "notes/next/next", "archive"] {
    perform(edit pool, Step { action: :publish, path, text: path.repeat(3) })
  }

  pool.region.bytes
}

// Reads, replaces and frees what it can reach. A damaged link may make a loop, so the depth is
// limited.
fn use_up(edit pool: Pool, link: Link, depth: Size) {
  block = pool.follow(link) else return
  _ = pool.read(block)
  if depth > 0 {
    for field in ["next", "remarks"] { use_up(edit pool, :field(block, field), depth - 1) }
  }

  _ = pool.publish(pool.reserve(0), link, :replacing)
  pool.free(link, keeping: "next")
}

fn open_and_use_up(image: [u8]) -> Int {
  var pool = Pool.open(Region.from_bytes(image))
  for root in ["notes", "archive"] { use_up(edit pool, :root(root), 3) }
  pool.block_count
}

fn open_and_use_up_in_batch(image: [u8]) -> Int {
  var pool = Pool.open(Region.from_bytes(image))
  in_batch(edit pool, :commit, (edit inside) => {
    for root in ["notes", "archive"] { use_up(edit inside, :root(root), 3) }
  })

  pool.block_count
}

// Flips each bit of the image's first `size` bytes in turn. The work may fail, but mustn't panic.
fn each_flipped_bit<E>(take image: List<u8>, size: Size, work: fn([u8]) fails E) {
  for bit in 0..size * 8 {
    image[bit / 8] ^= u8(1) << (bit % 8)
    work(image) catch _ {}
    image[bit / 8] ^= u8(1) << (bit % 8)
  }
}

test "no flipped bit causes a panic" {
  set_time_limit(120s)
  image = sample_image()
  expect open_and_use_up(image) == 0
  each_flipped_bit(image, image.size, flipped => { _ = open_and_use_up(flipped) })
}

test "no flipped bit causes a panic in a batch" {
  set_time_limit(120s)
  image = sample_image(2048)
  expect open_and_use_up_in_batch(image) == 0

  // The second half is free space.
  each_flipped_bit(image, 1024, flipped => { _ = open_and_use_up_in_batch(flipped) })
}

fn open_and_move(image: [u8]) {
  var pool = Pool.open(Region.from_bytes(image))
  archived = pool.follow(archive) else return
  pool.move(notes, remarks(archived), along: "next")
  pool.move(notes, next(archived))
  pool.move(next(archived), archive, along: "next")
  _ = Pool.open(pool.region)
}

test "no flipped bit causes a panic in a move" {
  set_time_limit(120s)
  image = sample_image()
  expect open_and_move(image) succeeds
  each_flipped_bit(image, image.size, flipped => open_and_move(flipped))
}

test "a move reports a loop among the links that it reads" {
  var image = sample_image()
  image.store_le64(10 * 64 + 16, each(6, 7, 10))  // The last note's "next" leads to a note again.
  var pool = Pool.open(Region.from_bytes(image))
  archived = note_at(pool, archive)
  expect pool.move(notes, next(archived)) fails Damaged.block
  expect pool.region.bytes == image
}

test "a move reports a block that owns itself" {
  var image = sample_image()
  image.store_le64(6 * 64 + 16, 6)  // The first note's "next".
  var pool = Pool.open(Region.from_bytes(image))
  note = note_at(pool, notes)
  expect pool.move(next(note), archive, along: "next") fails Damaged.block
  expect pool.region.bytes == image
}

test "no overwritten words cause a panic" (words: List<(u8, u64)>) {
  var image = sample_image()
  for (position, value) in words { image.store_le64(Int(position) % 128 * 8, value) }
  _ = open_and_use_up(image) catch _ { 0 }
}

test "a link that leads outside the blocks is reported" {
  var image = sample_image()
  image.store_le64(4 * 64, each(1, 15, 16, u64.max_value()))  // The first root.
  expect Pool.open(Region.from_bytes(image)).follow(notes) fails Damaged.block
}

// Leaves one record with the right checksum, as a file that was made by another program might.
fn image_with_record(words: [u64; 7]) -> List<u8> {
  var image = sample_image()
  image[64..3 * 64].fill(0)
  edit line = image.chunk(1 + Int(words[0] % 2), 64)
  for position, word in words { line.store_le64(position * 8, word) }
  line.store_le64(56, xxh.xxh64(line[..56]) | 1)
  image
}

test "a record whose number has no next is reported when a change needs one" {
  // Its link is the second root, and its target is the note that's there.
  var pool = Pool.open(Region.from_bytes(image_with_record([1 << 56, 4 * 64 + 8, 12, 0, 0, 0, 0])))
  expect pool.free(archive) fails Damaged.record
  expect pool.publish(pool.reserve(0), archive, :replacing) fails Damaged.record
  expect pool.follow(archive)?.size == 21
}

test "a batch isn't begun unless there are numbers left for its commit" {
  left = each(0..4)
  var pool = Pool.open(Region.from_bytes(image_with_record([
    (1 << 56) - u64(left),
    4 * 64 + 8,
    12,
    0,
    0,
    0,
    0,
  ])))
  if left < 3 {
    expect in_batch(edit pool, :commit, (edit _) => {}) fails Damaged.record
  } else {
    in_batch(edit pool, :commit, (edit inside) => inside.free(archive))
    expect Pool.open(pool.region).follow(archive) is none
  }
}

test "no two words of a whole record cause a panic, at any of their limits" {
  set_time_limit(120s)
  limits: List<u64> = [
    0,
    1,
    5,
    6,
    15,
    16,
    256,
    1016,
    1024,
    (1 << 56) - 1,
    1 << 56,
    (1 << 56) + 1,
    u64.max_value(),
  ]
  sound: [u64; 7] = [5, 4 * 64 + 8, 12, 12, 1, 0, 0]
  expect open_and_use_up(image_with_record(sound)) == 0
  for second in 0..7 {
    for first in 0..second {
      for a in limits {
        for b in limits {
          var words = copy sound
          (words[first], words[second]) = (a, b)
          _ = open_and_use_up(image_with_record(words)) catch _ { 0 }
        }
      }
    }
  }
}
