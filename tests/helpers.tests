// Makes pools, writes notes and describes them, for all of the tests in this folder. Like those, it
// uses only what a user of the package can.
import blockpool {
  Block, Crash, Damaged, Link, Placement, Pool, PowerLost, Refusal, Region, Schema,
}

pub const usual_schema = Schema { roots: ["notes", "archive"], fields: ["next", "remarks"] }
pub const notes = Link.root("notes")
pub const archive = Link.root("archive")

pub fn next(block: Block) -> Link { :field(block, "next") }
pub fn remarks(block: Block) -> Link { :field(block, "remarks") }

// By default it has 3,712 bytes free, and a note of one letter takes 64.
pub fn new_pool(size: Size = 4096, schema: Schema = usual_schema) -> Pool {
  var region = Region.new(size)
  blockpool.format(edit region, schema)
  Pool.open(region)
}

// A line's number, and its words.
pub type SavedLine = (Int, [u64; 8])

// Opens a pool of 4,096 bytes that an earlier version saved, from its lines that aren't blank.
pub fn saved_pool(lines: [SavedLine]) -> Pool {
  var image = List.filled(4096, u8(0))
  for (line, words) in lines {
    for position, word in words { image.store_le64(line * 64 + position * 8, word) }
  }

  Pool.open(Region.from_bytes(image))
}

// Returns what a crash would leave, and leaves this pool as it is.
pub fn restarted(pool: Pool, crash: Crash = :lose_all) -> Pool {
  Pool.open(pool.region.after_crash(crash))
}

pub fn write(edit pool: Pool, link: Link, text: Str, placement: Placement = :into_empty) -> Block {
  reservation = pool.reserve(text.size)
  pool.fill(reservation, text)
  pool.publish(take reservation, link, placement)
}

pub fn reserve_and_cancel(edit pool: Pool, size: Size) { pool.cancel(pool.reserve(size)) }

pub type Ending = commit | abandon

// Begins a batch, does the work and ends the batch. If the work fails, the batch is abandoned.
pub fn in_batch<R>(
  edit pool: Pool,
  ending: Ending,
  work: fn(edit Pool) -> R fails Refusal | Damaged | PowerLost,
) -> R {
  batch = pool.begin_batch()
  outcome = work(edit pool) catch e {
    pool.abandon_batch(take batch)
    fail e
  }

  match ending {
    :commit => pool.commit_batch(take batch)
    :abandon => pool.abandon_batch(take batch)
  }

  outcome
}

pub fn note_at(pool: Pool, link: Link) -> Block {
  pool.follow(link) else panic("a note is missing")
}

// Returns the list at each root, with each note's remarks after it in parentheses.
pub fn outline(pool: Pool) -> Text {
  pool.schema().roots.map(root => list_at(pool, :root(root))).join(" | ")
}

fn list_at(pool: Pool, link: Link) -> Text {
  note = pool.follow(link) else return ""
  var text = pool.read(note).utf8_lossy()
  if pool.follow(remarks(note)) is not none { text.add("({list_at(pool, remarks(note))})") }
  text + list_at(pool, next(note))
}
