// Rules about several calls, each stated on a function that makes them. Nothing imports this file.
import ./blockpool { Pool, recover }
import ./layout { Damaged, Layout, NotFormatted, same_layout }
import ./redo { Change }
import ./region { Crash, Region }

// Once a crashed region has been recovered, another crash and another recovery change no byte, and
// find no damage.
pub fn recover_twice(take region: Region, first: Crash, second: Crash) -> Bool {
  claim if succeeds { result }
  claim never fails Damaged(_), not fails NotFormatted(_)

  region = region.after_crash(first)
  spec crashed = region.bytes
  recover(edit region) catch _ { return true }
  once = copy region.bytes
  proof same_layout(crashed, once, Layout.read(crashed))

  region = region.after_crash(second)
  prove region.bytes == once
  recover(edit region)
  region.bytes == once
}

// If a commit has returned, then whatever a crash does, the replay finds it last and applies it.
pub fn commit_and_crash(
  edit region: Region,
  layout: Layout,
  sequence: Size,
  change: Change,
  crash: Crash,
) {
  proved require change.fits(layout), redo.has_durable_records(region, layout, sequence - 1)
  proved require change.has_durable_block(region)

  claim if succeeds { redo.are_applied([change], layout, region.bytes) }
  claim never fails Damaged(_)

  redo.commit_change(edit region, layout, sequence, change)
  spec committed = region.bytes
  region = region.after_crash(crash)
  proof redo.same_record_lines(committed, region.bytes)
  _ = redo.replay(edit region, layout)
  proof redo.last_is_applied(redo.records_in(region.bytes), change, layout, region.bytes)
}

// Whatever a crash does, recovery accepts the pool's records, and makes the last one's change to
// its links and its bits. `publish`, `free` and `move` claim that the last record is theirs if they
// return from making a change outside a batch.
pub fn crash_and_recover(pool: Pool, crash: Crash) -> Region {
  proved require pool.is_recoverable()

  claim never fails Damaged(_), not fails NotFormatted(_)
  claim if succeeds and pool.last_change() is some(change) {
    redo.are_applied([change], Layout.read(pool.region.bytes), result.bytes)
  }

  claim if succeeds and pool.last_change() is some(change) {
    change.link.is_made(result.bytes)
      and change.source.is_made(result.bytes)
      and change.along.is_made(result.bytes)
  }

  spec layout = Layout.read(pool.region.bytes)
  prove if pool.last_change() is some(change) { change.fits(layout) }

  var region = pool.region.after_crash(crash)
  proof redo.same_record_lines(pool.region.bytes, region.bytes)
  proof same_layout(pool.region.bytes, region.bytes, layout)
  prove redo.records_in(region.bytes) == redo.records_in(pool.region.bytes)
  prove redo.is_sound(region.bytes, layout), not redo.has_open_log(region.bytes)
  recover(edit region)
  prove region.bytes.size == pool.region.bytes.size
  proof if pool.last_change() is some(change) {
    redo.last_is_applied(redo.records_in(region.bytes), change, layout, region.bytes)
    redo.links_are_made(change, layout, region.bytes)
  }

  region
}
