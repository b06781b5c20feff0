// What a saved pool gives away, if it's made ready to pass on as README.md says.
import random { Rng }

import blockpool { Link, Pool, PowerLost, Refusal, Region }

import ./helpers { archive, in_batch, new_pool, next, outline, write }
import ./model { Step, linked_notes, perform, random_change }
import ./samples { expect_sample, sample_outline, sample_pool, scattered_pool }

// test/importer.sh checks that this is just what README.md shows.
fn clean_copy(pool: Pool) -> Pool {
  var region = Region.new(pool.region.bytes.size)
  blockpool.format(edit region, pool.schema())
  var clean = Pool.open(region)
  var links = pool.schema().roots.map(name => (Link.root(name), Link.root(name)))
  while links.pop() is some((old_link, new_link)) {
    note = pool.follow(old_link) else continue
    bytes = pool.read(note)
    reservation = clean.reserve(bytes.size)
    clean.fill(reservation, bytes)
    new_note = clean.publish(take reservation, new_link)
    for name in pool.schema().fields { links.push((:field(note, name), :field(new_note, name))) }
  }

  clean
}

fn bytes_to_pass_on(pool: Pool) -> List<u8> { clean_copy(pool).region.bytes }

test "a pool that's passed on has its live notes, and not a freed one" {
  var (pool, _) = sample_pool()
  _ = write(edit pool, archive, "secret")
  pool.free(archive)

  saved = bytes_to_pass_on(pool)
  expect saved.size == 4096 and not saved.contains("secret")
  loaded = Pool.open(Region.from_bytes(saved))
  expect outline(loaded) == sample_outline
  expect loaded.block_count == 4 and loaded.free_bytes() == 3456
}

test "a clean copy that's made during a batch has its changes, even if it's then abandoned" {
  var (pool, sample) = sample_pool()
  var clean = in_batch(edit pool, :abandon, (edit inside) => {
    inside.move(next(sample.a), archive, along: "next")
    clean_copy(inside) catch _ { panic("the copy should be made") }
  })

  expect_sample(pool, sample, sample_outline)
  blockpool.reopen(edit clean, :lose_all)
  expect outline(clean) == "AC | B(R)" and clean.block_count == 4 and clean.free_bytes() == 3456
}

test "a clean copy of a pool with scattered space has it all in one run" {
  var pool = scattered_pool(), clean = clean_copy(pool)
  expect pool.block_count == 29 and pool.free_bytes() == 1856
  expect clean.block_count == 29 and clean.free_bytes() == 1856
  expect write(edit pool, archive, "x".repeat(33)) fails :out_of_space
  _ = write(edit clean, archive, "x".repeat(1824))
  expect clean.block_count == 30 and clean.free_bytes() == 0
}

// Makes the change, or leaves its text behind in one of the ways that don't publish it.
fn make_or_drop(edit rng: Rng, edit pool: Pool, step: Step) {
  match rng.below(8) {
    0 => {
      reservation = pool.reserve(step.text.size)
      pool.fill(reservation, step.text)
      pool.cancel(take reservation)
    }
    1 => in_batch(edit pool, :abandon, (edit inside) => perform(edit inside, step))
    2 => {
      pool.cut_power_after(rng.below(12))
      perform(edit pool, step) catch PowerLost(_) | Refusal(_) {}
      pool = Pool.open(pool.region.after_crash(:tear(rng.below(1000))))
    }
    else => perform(edit pool, step)
  }
}

test "what's passed on depends only on the live notes, and has them all" (seed: u32) {
  var rng = random.new(seed), pool = new_pool(2048)
  capacity = pool.free_bytes()
  for _ in 0..60 {
    step = random_change(edit rng, linked_notes(pool, capacity), 200, may_move: true)
    make_or_drop(edit rng, edit pool, step) catch Refusal(_) {}
  }

  notes = linked_notes(pool, capacity)
  var without_past = new_pool(2048)
  for path in notes.keys().sorted() {
    perform(edit without_past, Step { action: :publish, path, text: notes[path] })
  }

  saved = bytes_to_pass_on(pool)
  expect saved == bytes_to_pass_on(without_past)
  expect linked_notes(Pool.open(Region.from_bytes(saved)), capacity) == notes
}
