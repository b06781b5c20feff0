// What a saved pool gives away, if it's made ready to pass on as README.md says.
import blockpool { Pool, Region }

import ./batches { write }
import ./moves { archive, outline, sample_outline, sample_pool }

fn bytes_to_pass_on(pool: Pool) -> List<u8> { pool.region.bytes }

test "a pool that's passed on has its live notes, and not a freed one" {
  (start, _) = sample_pool()
  var pool = copy start
  _ = write(edit pool, archive, "secret")
  pool.free(archive)

  saved = bytes_to_pass_on(pool)
  expect saved.size == 4096 and not saved.contains("secret")
  loaded = Pool.open(Region.from_bytes(saved))
  expect outline(loaded) == sample_outline
  expect loaded.block_count == 4 and loaded.free_bytes() == 3456
}
