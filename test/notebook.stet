// The load that the package is tuned for: a researcher's notebook in a region of 1 GiB. It writes a
// million notes, and makes five million scattered changes. After each million it cuts the power,
// reopens the pool and reads everything back.
//
// It prints what it found, and logs how long each part took. To scale all of that down or up, pass
// another number of notes.
import random { Rng }

import blockpool { Block, Link, Placement, Pool, PowerLost, Reservation, Schema }

import ./helpers { new_pool }

const roots: List<Text> = ["experiments", "ideas", "reading", "meetings"]
const fields: List<Text> = ["next", "remarks", "figure"]
const largest_note = 64 << 10
const piece_size = 4096
const open_at_once = 4

// A note that's been reserved, and has had its first piece.
type Draft { reservation: Reservation, number: Int, size: Size }

// Each note and remark starts with its number. The rest is a part of `prose` that the number picks.
type Notebook {
  rng: Rng,
  prose: List<u8>,
  first_piece: List<u8>,
  notes: List<Block?> = [],  // By their numbers. Remarks aren't listed.
  spare_numbers: List<Int> = [],
}

fn Notebook.prose_for(self, number: Int, size: Size) -> [u8] { @prose[number % 256..][..size] }

fn Notebook.start(edit self, edit pool: Pool, number: Int, size: Size) -> Draft {
  reservation = pool.reserve(size)
  edit piece = @first_piece[..min(size, piece_size)]
  piece.copy_from(@prose[number % 256..][..piece.size])
  piece.store_le64(0, u64(number))
  pool.fill(reservation, piece)
  Draft { reservation, number, size }
}

fn Notebook.finish(self, edit pool: Pool, take draft: Draft, link: Link, how: Placement) -> Block {
  Draft { reservation, number, size } = take draft
  for at in piece_size..size by piece_size {
    pool.fill(reservation, @prose_for(number, size)[at..min(at + piece_size, size)])
  }

  pool.publish(take reservation, link, how)
}

// Tops up the open drafts, and returns any one of them. One in twenty is canceled instead.
fn Notebook.next_draft(edit self, edit pool: Pool, edit drafts: List<Draft>) -> Draft {
  loop {
    while drafts.size < open_at_once {
      is_large = @rng.below(100) == 0
      size = if is_large { @rng.between(4 << 10, largest_note) } else { @rng.between(20, 400) }
      number = @spare_numbers.pop() else {
        @notes.push(none)
        @notes.size - 1
      }

      drafts.push(@start(edit pool, number, size))
    }

    draft = drafts.swap_remove(@rng.below(drafts.size))
    if @rng.below(20) != 0 { return draft }
    @cancel(edit pool, take draft)
  }
}

fn Notebook.cancel(edit self, edit pool: Pool, take draft: Draft) {
  @spare_numbers.push(draft.number)
  pool.cancel(take draft.reservation)
}

fn Notebook.write(
  edit self,
  edit pool: Pool,
  edit drafts: List<Draft>,
  link: Link,
  how: Placement,
) -> Block {
  draft = @next_draft(edit pool, edit drafts)
  number = draft.number
  note = @finish(edit pool, take draft, link, how)
  @notes[number] = note
  note
}

// One new note in ten gets a few remarks.
fn Notebook.insert(edit self, edit pool: Pool, edit drafts: List<Draft>, link: Link) {
  note = @write(edit pool, edit drafts, link, :before("next"))
  if @rng.below(10) != 0 { return }
  for number in 0..@rng.between(1, 3) {
    remark = @start(edit pool, number, @rng.between(20, 120))
    _ = @finish(edit pool, take remark, :field(note, "remarks"), :before("next"))
  }
}

// Picks any note, reads the one after it, and then inserts, replaces or frees a note there.
fn Notebook.change(edit self, edit pool: Pool, edit drafts: List<Draft>) {
  link = Link.field(@any_note(), "next")
  note = pool.follow(link) else return @insert(edit pool, edit drafts, link)
  number = @read(pool, note)
  match @rng.below(3) {
    0 => return @insert(edit pool, edit drafts, link)
    1 => _ = @write(edit pool, edit drafts, link, :replacing)
    else => {
      remarks = Link.field(note, "remarks")
      while pool.follow(remarks) is not none { pool.free(remarks, keeping: "next") }
      pool.free(link, keeping: "next")
    }
  }

  @notes[number] = none
  @spare_numbers.push(number)
}

fn Notebook.any_note(edit self) -> Block {
  loop {
    if @notes[@rng.below(@notes.size)] is some(note) { return note }
  }
}

// Checks every byte of a note or a remark, and returns its number.
fn Notebook.read(self, pool: Pool, block: Block) -> Int {
  bytes = pool.read(block)
  number = Int(bytes.load_le64(0))
  if bytes[8..] != @prose_for(number, bytes.size)[8..] { panic("a note is wrong") }
  number
}

// Reads all that's linked, and lists the notes again. Only the change that the crash interrupted
// may make the new list differ from the old one.
fn Notebook.read_back(edit self, pool: Pool) {
  var is_linked = List.filled(@notes.size, false), blocks = 0, bytes = 0, differences = 0
  for root in roots {
    var link = Link.root(root)
    while pool.follow(link) is some(note) {
      number = @read(pool, note)
      differences += Int(@notes[number] != note)
      (@notes[number], is_linked[number]) = (note, true)
      (blocks, bytes) = (blocks + 1, bytes + note.size)

      link = :field(note, "remarks")
      while pool.follow(link) is some(remark) {
        _ = @read(pool, remark)
        (blocks, bytes) = (blocks + 1, bytes + remark.size)
        link = :field(remark, "next")
      }

      link = :field(note, "next")
    }
  }

  @spare_numbers.clear()
  for number in 0..@notes.size {
    if is_linked[number] { continue }
    differences += Int(@notes[number].take() is not none)
    @spare_numbers.push(number)
  }

  if differences > 2 { panic("a completed change was lost") }
  if blocks != pool.block_count { panic("a block has leaked") }
  Console.print("{blocks} blocks hold {bytes} bytes, and {pool.free_bytes()} bytes are free")
}

// Writes some notes, makes some changes, and goes on until the power fails in the middle of one.
fn Notebook.work_until_outage(edit self, edit pool: Pool, new_notes: Size, changes: Size) {
  var drafts = List<Draft>()
  @work(edit pool, edit drafts, new_notes, changes) catch e {
    if e is not PowerLost(_) { panic("the pool refused a change") }
  }

  for draft in take drafts { @cancel(edit pool, take draft) }
}

fn Notebook.work(
  edit self,
  edit pool: Pool,
  edit drafts: List<Draft>,
  new_notes: Size,
  changes: Size,
) {
  var start = Clock.monotonic()
  for _ in 0..new_notes {
    @insert(edit pool, edit drafts, :root(roots[@rng.below(roots.size)]))
  }

  if new_notes > 0 { log_time("write", edit start) }
  for _ in 0..changes { @change(edit pool, edit drafts) }
  log_time("change", edit start)

  pool.cut_power_after(@rng.below(40))
  loop { @change(edit pool, edit drafts) }
}

fn log_time(part: LogLine, edit start: MonotonicTime) {
  now = Clock.monotonic()
  Log.line("{part}: {(now - start).ms()} ms")
  start = now
}

fn main() {
  count = Env.args().first()?.to_int() else 1_000_000
  var pool = new_pool(max((1 << 30) * count / 1_000_000, 1 << 20), Schema { roots, fields })
  var rng = random.new(1)
  prose = rng.bytes(largest_note + 256)
  var notebook = Notebook { rng, prose, first_piece: List.filled(piece_size, u8(0)) }

  for round in 0..5 {
    notebook.work_until_outage(edit pool, if round == 0 { count } else { 0 }, count)
    Console.print("{pool.region.flushes} flushes and {pool.region.fences} fences")
    var start = Clock.monotonic()
    blockpool.reopen(edit pool, if round == 2 { :tear(round) } else { :lose_all })
    log_time("reopen", edit start)
    notebook.read_back(pool)
    log_time("read back", edit start)
  }
}
