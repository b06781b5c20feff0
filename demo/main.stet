// A researcher's notebook, kept directly in a persistent region. Its notes are a linked list,
// newest first, and each note has its own list of remarks.
import blockpool { Block, Link, Placement, Pool, PowerLost, Region, Schema }

const notes = Link.root("notes")

fn write(edit pool: Pool, link: Link, placement: Placement, text: Str) -> Block {
  reservation = pool.reserve(text.size)
  pool.fill(reservation, text)
  pool.publish(take reservation, link, placement)
}

fn list(pool: Pool, head: Link) -> List<Block> {
  var blocks = List<Block>(), next = pool.follow(head)
  while next is some(block) {
    blocks.push(block)
    next = pool.follow(:field(block, "next"))
  }

  blocks
}

fn print_notebook(pool: Pool, title: Str) {
  Console.print("{title} ({pool.block_count} blocks, {pool.free_bytes()} bytes free)")
  for note in list(pool, notes) {
    Console.print("  {pool.read(note).utf8_lossy()}")
    for remark in list(pool, :field(note, "remarks")) {
      Console.print("    - {pool.read(remark).utf8_lossy()}")
    }
  }
}

// Corrects the newest note, with the power failing after some steps, and then restarts.
fn correct_during_outage(edit pool: Pool, steps: Size) {
  pool.cut_power_after(steps)
  _ = write(edit pool, notes, :replacing, "Sample B melts at 47 C") catch PowerLost(_) {}
  blockpool.reopen(edit pool, :lose_all)
}

// Writes a note and its remarks as one step.
fn write_entry(edit pool: Pool, text: Str, remarks: [Str]) {
  batch = pool.begin_batch()
  {
    note = write(edit pool, notes, :before("next"), text)
    for remark in remarks {
      _ = write(edit pool, :field(note, "remarks"), :before("next"), remark)
    }
  } catch e {
    pool.abandon_batch(take batch)
    fail e
  }

  pool.commit_batch(take batch)
}

// Writes an entry, with the power failing after some steps, and then restarts.
fn write_entry_during_outage(edit pool: Pool, steps: Size) {
  pool.cut_power_after(steps)
  write_entry(edit pool, "Sample C glows", ["Only when wet", "Green"]) catch PowerLost(_) {}
  blockpool.reopen(edit pool, :lose_all)
}

fn main() {
  var region = Region.new(4096)
  blockpool.format(edit region, Schema { roots: ["notes"], fields: ["next", "remarks"] })
  var pool = Pool.open(region)

  first = write(edit pool, notes, :before("next"), "Sample A is inert")
  _ = write(edit pool, notes, :before("next"), "Buy more gloves")
  pool.free(notes, keeping: "next")
  second = write(edit pool, notes, :before("next"), "Sample B melts at 74 C")
  _ = write(edit pool, :field(first, "remarks"), :before("next"), "Even in acid")
  _ = write(edit pool, :field(second, "remarks"), :before("next"), "Check the thermometer")
  print_notebook(pool, "The notebook")

  correct_during_outage(edit pool, 9)
  print_notebook(pool, "After a crash just before a correction's record was durable")

  correct_during_outage(edit pool, 10)
  print_notebook(pool, "After a crash one step later")

  write_entry_during_outage(edit pool, 30)
  print_notebook(pool, "After a crash just before a batch of three notes was durable")

  write_entry_during_outage(edit pool, 31)
  print_notebook(pool, "After a crash one step later")
}
