// Crashes and reopens a large pool many times, in a helper whose caller catches a failure. A copy
// of the region would show in the time and in the peak of memory.
import unix { Process }

import blockpool { Block, Pool, Region, Schema }

type Notebook { pool: Pool, notes: List<Block> = [], failures: Int = 0 }

fn Notebook.write(edit self, text: Str) {
  reservation = @pool.reserve(text.size)
  @pool.fill(reservation, text)
  @notes.push(@pool.publish(take reservation, :root("notes"), :before("next")))
}

fn Notebook.restart(edit self) { blockpool.reopen(edit @pool, :lose_all) }

fn main() {
  start = Clock.monotonic()
  var region = Region.new(1 << 30)
  blockpool.format(edit region, Schema { roots: ["notes", "archive"], fields: ["next", "remarks"] })
  var notebook = Notebook { pool: Pool.open(region) }
  for round in 0..500 {
    notebook.write(if round == 0 { "A" } else { "N" })
    notebook.restart() catch _ { notebook.failures += 1 }
    :ok(_, _, peak) = Process.resource_usage() else panic("the peak of memory isn't known")
    if peak >= 100 << 20 { panic("reopening took too much memory") }
  }

  time = Clock.monotonic() - start
  Console.print("500 restarts: {time}")
  if time >= 5s { panic("reopening took too long") }
  if notebook.failures != 0 or notebook.pool.block_count != 500 { panic("a note was lost") }
  if notebook.pool.read(notebook.notes[0]) != "A".bytes { panic("the first note is wrong") }
}
