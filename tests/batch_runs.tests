// Long random runs of batches and single changes, with crashes, compared with the plain model. In
// the model, a batch is a copy of the notes that's either kept or thrown away.
import random { Rng }

import blockpool { Block, Crash, Pool, PowerLost, Refusal }

import ./helpers { Ending, in_batch, new_pool, note_at }
import ./model {
  Notes, after, footprint, link_at, linked_notes, perform, random_change, stays, wide_schema,
}
import ./power_cuts { reopened_despite_cuts }

type Run {
  rng: Rng,
  capacity: Int,
  may_move: Bool,
  notes: Notes = Notes(),
  wanted: Notes = Notes(),  // What the notes will be if the work that's under way happens.
  handles: List<(Block, Text)> = [],  // The blocks that have been published, and their texts.
  gone: List<Block> = [],  // Those that have been found unlinked, and have to stay so.

  // What the latest batch has done.
  changes: Int = 0,
  own_lines: Int = 0,
}

fn block_at(pool: Pool, path: Str) -> Block { note_at(pool, link_at(pool, path)) }

// Tries a step, which has to be refused if the model refuses it. Any other may run out of space.
fn Run.change(edit self, edit pool: Pool) {
  step = random_change(edit @rng, @wanted, 150, @may_move)
  before = copy @wanted
  @wanted = after(before, step) else {
    perform(edit pool, step) catch Refusal(_) { return }
    panic("the step should have been refused")
  }

  perform(edit pool, step) catch Refusal(:out_of_space) {
    @wanted = before
    return
  }

  if step.action is :move(move) and stays(step.path, move) { return }
  @changes += 1
  if step.action is :free | :splice(_) | :move(_) { return }
  block = block_at(pool, step.path)
  @own_lines += footprint(pool, step.text) / 64
  @handles.push((block, step.text))
}

fn Run.batch(edit self, edit pool: Pool, ending: Ending) {
  (flushes, fences) = (pool.region.flushes, pool.region.fences)
  free_before = pool.free_bytes()
  in_batch(edit pool, ending, (edit inside) => {
    for _ in 0..@rng.below(15) {
      @change(edit inside)
      expect inside.free_bytes() == free_before - @own_lines * 64
      if not inside.region.has_power { return }

      // What the batch has freed is neither linked nor free.
      linked_bytes = @wanted.values().sum(text => footprint(inside, text))
      expect linked_notes(inside, inside.free_bytes() + linked_bytes) == @wanted
    }
  }) catch Refusal(:out_of_space) {
    expect free_before - @own_lines * 64 < @changes * 64
    @wanted = @notes
  }

  if ending == :abandon { @wanted = @notes }
  @notes = @wanted
  expect pool.region.fences - fences <= 6
  expect pool.region.flushes - flushes <= @own_lines + 8 * @changes + 8
}

// Writes over as much of the free space as it can, which is where the last log was.
fn scribble(edit pool: Pool) {
  reservation = pool.reserve(64) catch _ {
    pool.reserve(0) catch _ { return }
  }

  pool.fill(reservation, List.filled(pool.unfilled(reservation), u8(0xff)))
  scribble(edit pool)
  pool.cancel(take reservation)
}

fn Run.restarted(edit self, pool: Pool) -> Pool {
  crashes: List<Crash> = [:lose_all, :keep_all, :tear(@rng.below(1000)), :tear(@rng.below(1000))]
  crashed = pool.region.after_crash(crashes[@rng.below(crashes.size)])
  reopened_despite_cuts(edit @rng, crashed, chance: 0.4, steps: 60)
}

// A handle reads its own text if its block is linked, and is refused for good otherwise.
fn Run.check_handles(edit self, pool: Pool) {
  linked = @notes.keys().map(path => block_at(pool, path))
  for (block, text) in @handles {
    if linked.has(block) { expect pool.read(block) == text.bytes } else { @gone.push(block) }
  }

  @handles.retain(((block, _)) => linked.has(block))
  for block in @gone { expect pool.read(block) fails :freed_block }
}

fn Run.round(edit self, edit pool: Pool) {
  (@changes, @own_lines) = (0, 0)
  will_crash = @rng.chance(0.4)
  if will_crash { pool.cut_power_after(@rng.below(100)) }
  kind = @rng.below(4)
  {
    if kind == 0 {
      @change(edit pool)
      @notes = @wanted
    } else {
      @batch(edit pool, if kind == 1 { :abandon } else { :commit })
    }
  } catch e {
    expect e is PowerLost(_)
  }

  if will_crash {
    scribble(edit pool)
    pool = @restarted(pool)
  }

  found = linked_notes(pool, @capacity)
  expect found == @notes or (found == @wanted and kind != 1)
  (@notes, @wanted) = (found, found)
  @check_handles(pool)
}

test "a long life with batches and crashes agrees with the model" (
  seed: u32,
  is_wide: Bool,
  may_move: Bool,
) {
  set_time_limit(120s)
  var pool = if is_wide { new_pool(4096, wide_schema(7)) } else { new_pool(2560) }
  var run = Run { rng: random.new(seed), capacity: pool.free_bytes(), may_move }
  for _ in 0..40 { run.round(edit pool) }
}
