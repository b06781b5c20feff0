// Pins all that a caller can see of some long histories: each byte of the region, the lines at
// risk, the counts of flushes and fences, and the step at which the power fails. The digests were
// taken before the package was tuned, so they also show that its regions still open.
import random { Rng }
import xxh { Xxh64 }

import blockpool { Crash, Pool, Schema }

import ./helpers { new_pool }
import ./model { Notes, after, linked_notes, perform, random_step }

// The digests cover the names too.
const schema = Schema { roots: ["notes", "drafts"], fields: ["next", "remarks"] }

fn observe(edit digest: Xxh64, pool: Pool) {
  region = pool.region
  digest.add(region.bytes)
  digest.add("{region.lines_at_risk()} {region.flushes} {region.fences} {region.has_power}")
  digest.add("{pool.block_count} {pool.free_bytes()}")
}

fn random_crash(edit rng: Rng, pool: Pool) -> Crash {
  match rng.below(5) {
    0 => :lose_all
    1 => :keep_all
    2 => :keep_lines(Set.of(pool.region.lines_at_risk().filter(_ => rng.chance(0.5))))
    else => :tear(rng.below(1000))
  }
}

fn fill_and_cancel(edit pool: Pool, bytes: [u8]) {
  reservation = pool.reserve(bytes.size) catch _ { return }
  for piece in bytes.chunks(100) { pool.fill(reservation, piece) }
  pool.cancel(take reservation)
}

fn history(seed: Int, region_size: Size, max_size: Size) -> u64 {
  var rng = random.new(seed), pool = new_pool(region_size, schema)
  var notes = Notes(), digest = Xxh64.new()
  capacity = pool.free_bytes()
  for _ in 0..400 {
    step = random_step(edit rng, notes, max_size, schema.roots)
    if rng.chance(0.1) { pool.cut_power_after(rng.below(40)) }
    if rng.chance(0.2) { fill_and_cancel(edit pool, rng.bytes(rng.below(max_size))) }
    notes = {
      perform(edit pool, step)
      after(notes, step) else panic("the step should have been refused")
    } catch _ {
      notes
    }

    observe(edit digest, pool)
    if not pool.region.has_power or rng.chance(0.05) {
      crashed = pool.region.after_crash(random_crash(edit rng, pool))
      digest.add(crashed.bytes)
      pool = Pool.open(crashed)
      notes = linked_notes(pool, capacity)
    }
  }

  digest.digest()
}

test "histories with crashes leave the same regions as they always have" {
  set_time_limit(120s)
  expect history(1, 2048, 200) == 12961936736309728062
  expect history(2, 5003, 300) == 13963243997233856199
  expect history(3, 40_000, 6000) == 416042462047974844
}
