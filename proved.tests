// The claims in proved.stet are about calls that succeed, so this shows that real ones do.
import ./layout { Schema }

test "a pool with a note gets through each function of proved.stet" {
  var region = Region.new(4096)
  blockpool.format(edit region, Schema { roots: ["notes"], fields: [] })
  var pool = Pool.open(region)
  _ = pool.publish(pool.reserve(0), :root("notes"))
  crash = each(Crash.lose_all, Crash.tear(1))
  expect crash_and_recover(pool, crash).bytes == pool.region.bytes
  expect recover_twice(pool.region, crash, :lose_all)

  region = pool.region
  layout = Layout.read(region.bytes)
  commit_and_crash(
    edit region,
    layout,
    2,
    Change { link: redo.Relink { at: layout.roots_at, target: 0 } },
    crash,
  )
  expect Pool.open(region).follow(:root("notes")) is none
}
