// Crashes and reopens a large pool many times, in a helper whose caller catches a failure. A copy
// of the region would show in the time and in the peak of memory.
import blockpool { Block, Pool }

import ./helpers { new_pool, notes, peak_memory, write }

type Notebook { pool: Pool, notes: List<Block> = [], failures: Int = 0 }

fn Notebook.restart(edit self) { blockpool.reopen(edit @pool, :lose_all) }

fn main() {
  start = Clock.monotonic()
  var notebook = Notebook { pool: new_pool(1 << 30) }
  for round in 0..500 {
    text = if round == 0 { "A" } else { "N" }
    notebook.notes.push(write(edit notebook.pool, notes, text, :before("next")))
    notebook.restart() catch _ { notebook.failures += 1 }
    if peak_memory() >= 100 << 20 { panic("reopening took too much memory") }
  }

  time = Clock.monotonic() - start
  Console.print("500 restarts: {time}")
  if time >= 5s { panic("reopening took too long") }
  if notebook.failures != 0 or notebook.pool.block_count != 500 { panic("a note was lost") }
  if notebook.pool.read(notebook.notes[0]) != "A".bytes { panic("the first note is wrong") }
}
