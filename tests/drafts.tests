// Long random runs in which partly filled reservations stay open while other notes are published
// and freed, until the power fails.
import random { Rng }

import blockpool { Crash, Pool, PowerLost, Refusal, Reservation }

import ./helpers { new_pool }
import ./model {
  Notes, Step, after, footprint, link_at, linked_notes, perform, placement_for, random_step,
}

const open_at_once = 4

type Draft { reservation: Reservation, text: Text, filled: Size = 0, started_at: Int }

type Writer {
  rng: Rng,
  capacity: Int,
  notes: Notes = Notes(),
  wanted: Notes = Notes(),  // What the notes will be if the step that's under way happens.
  changes: Int = 0,
  late_publications: Int = 0,  // Of drafts that were still partly filled after two other changes.
}

// Its letters are random, so that a piece in the wrong place or from another draft shows.
fn Writer.start(edit self, edit pool: Pool, edit drafts: List<Draft>) {
  var text = ""
  for _ in 0..@rng.below(250) { text.push_char(Char(u8(@rng.between('a', 'z')))) }
  reservation = pool.reserve(text.size) catch Refusal(:out_of_space) { return }
  drafts.push(Draft { reservation, text, started_at: @changes })
}

fn Draft.fill(edit self, edit pool: Pool, size: Size) {
  expect pool.unfilled(@reservation) == @text.size - @filled
  pool.fill(@reservation, @text[@filled..@filled + size])
  @filled += size
}

fn Writer.publish(edit self, edit pool: Pool, edit drafts: List<Draft>, step: Step) {
  link = link_at(pool, step.path)
  var draft = drafts.pop() else panic("there should be a draft")
  @late_publications += Int(0 < draft.filled < draft.text.size and @changes >= draft.started_at + 2)
  draft.fill(edit pool, draft.text.size - draft.filled)
  _ = pool.publish(take draft.reservation, link, placement_for(step.action))
}

// Frees a note, or finishes and publishes any one of the drafts.
fn Writer.change(edit self, edit pool: Pool, edit drafts: List<Draft>) {
  var step = random_step(edit @rng, @notes, 0)
  is_free = step.action is :free | :splice(_)
  if not drafts.is_empty() { drafts.push(drafts.swap_remove(@rng.below(drafts.size))) }
  if not is_free { step.text = drafts.last()?.text else return }
  @wanted = after(@notes, step) else return
  if is_free { perform(edit pool, step) } else { @publish(edit pool, edit drafts, step) }
  @notes = @wanted
  @changes += 1
}

fn Writer.work(edit self, edit pool: Pool, edit drafts: List<Draft>) {
  while pool.region.has_power {
    reserved = drafts.sum(draft => footprint(pool, draft.text))
    expect linked_notes(pool, @capacity - reserved) == @notes

    if drafts.size < open_at_once { @start(edit pool, edit drafts) }
    for edit draft in drafts {
      if @rng.chance(0.5) {
        draft.fill(edit pool, @rng.below((draft.text.size - draft.filled) / 2 + 1))
      }
    }

    if @rng.chance(0.1) {
      if drafts.pop() is some(draft) { pool.cancel(take draft.reservation) }
    }

    @change(edit pool, edit drafts)
  }
}

// The crash comes while the drafts are still open. They're only canceled in the pool that has died.
fn Writer.work_until_crash(edit self, take pool: Pool, crash: Crash) -> Pool {
  var drafts = List<Draft>()
  pool.cut_power_after(@rng.below(300))
  @work(edit pool, edit drafts) catch e { expect e is PowerLost(_) }
  crashed = pool.region.after_crash(crash)
  for draft in take drafts { pool.cancel(take draft.reservation) }
  Pool.open(crashed)
}

test "drafts that outlast other changes spoil no note, and a crash frees them" (seed: u32) {
  set_time_limit(120s)
  var pool = new_pool(3072)
  var writer = Writer { rng: random.new(seed), capacity: pool.free_bytes() }
  for round in 0..20 {
    crashes: List<Crash> = [:tear(writer.rng.below(1000)), :lose_all, :keep_all]
    pool = writer.work_until_crash(pool, crashes[round % crashes.size])
    found = linked_notes(pool, writer.capacity)
    expect found == writer.notes or found == writer.wanted
    (writer.notes, writer.wanted) = (found, found)
  }

  expect writer.late_publications > 0
}
