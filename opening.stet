// Formatting a region, recovering it, and opening the pool that it holds.
part of blockpool

// Makes the region an empty pool, whatever it held before.
pub fn format(edit region: Region, schema: Schema) fails FormatError | PowerLost {
  layout.format(edit region, schema)
}

// Finishes what a crash interrupted. `Pool.open` does this too, so it's only needed in order to
// watch a recovery, or to cut the power during one.
pub fn recover(edit region: Region) fails NotFormatted | Damaged | PowerLost {
  _ = redo.recover(edit region, Layout.read(region.bytes))
}

// Recovers a formatted region, and rebuilds its free lists from the bitmap. Any stores that the
// caller hasn't made durable are made so now, since publications will depend on them.
pub fn Pool.open(take region: Region) -> Pool fails NotFormatted | Damaged | PowerLost {
  claim if succeeds {
    result.is_newly_opened() and result.region.is_next_opening(old region)
  }

  open_pool(edit region)
}

// Crashes the pool's region and opens it again, in place, so that the region is never copied.
// Cancel any reservations and abandon any batch first. If the opening fails, the pool keeps the
// crashed region, as far as it was recovered, with the power off.
pub fn reopen(edit pool: Pool, crash: Crash) fails NotFormatted | Damaged | PowerLost {
  claim succeeds == pool.region.has_power
  claim pool.region.is_next_opening(old pool.region)
  claim if succeeds { pool.is_newly_opened() }

  var region = replace(edit pool.region, Region.new(0)).after_crash(crash)
  pool = open_pool(edit region) catch e {
    region.cut_power()  // The old free lists don't match it, so no call may use them.
    pool.region = take region
    fail e
  }
}

// Opens a pool, which takes the region. If this fails, the caller still has the region.
fn open_pool(edit region: Region) -> Pool fails NotFormatted | Damaged | PowerLost {
  claim if succeeds { result.is_newly_opened() }
  claim if succeeds {
    result.region.is_next_opening(old region)
  } else {
    region.is_next_opening(old region)
  }

  region.count_opening()
  found = Layout.read(region.bytes)
  region.flush_all()  // Recovery ends with a fence.
  last_sequence = redo.recover(edit region, found)
  proof layout.same_layout((old region).bytes, region.bytes, found)
  (space, block_count) = bitmap.scan(bitmap.bitmap_of(region.bytes, found), found)
  Pool {
    region: replace(edit region, Region.new(0)),
    layout: found,
    space,
    last_sequence,
    block_count,
  }
}
