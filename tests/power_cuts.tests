// Cuts the power at every step of some work, or of a recovery, and tries the crashes that can
// follow.
import random { Rng }

import blockpool { Crash, Damaged, NotFormatted, Pool, PowerLost, Refusal, Region }

import ./helpers { outline }

// No test's work takes this many.
const most_steps = 100

// What some work left, when the power was to be cut after that many of its steps.
pub data Cut { steps: Size, region: Region, has_returned: Bool }

// Every choice of which lines survive, and some crashes that tear lines.
pub fn all_crashes(region: Region) -> List<Crash> {
  lines = region.lines_at_risk()
  var choices: List<List<Int>> = [[]]
  for line in lines { choices.append(choices.map(kept => kept + [line])) }
  var crashes: List<Crash> = choices.map(kept => Crash.keep_lines(Set.of(kept)))
  if not lines.is_empty() { crashes.append(List.filled_by(4, seed => Crash.tear(seed))) }
  crashes
}

// Opens a crashed region, and checks that a second recovery would change nothing.
pub fn reopened(crashed: Region) -> Pool {
  pool = Pool.open(crashed)
  expect pool.region.lines_at_risk().is_empty()

  var again = pool.region.after_crash(:lose_all)
  blockpool.recover(edit again)
  expect again.bytes == pool.region.bytes
  pool
}

// Returns false if the work fails for lack of power.
pub fn completes(work: fn() fails Refusal | Damaged | NotFormatted | PowerLost) -> Bool {
  work() catch PowerLost(_) { return false }
  true
}

pub fn recovers(edit region: Region) -> Bool { completes(() => blockpool.recover(edit region)) }

// Does the work in a copy of the pool for each cut, up to one that comes too late to touch it.
pub fn each_cut<E>(
  pool: Pool,
  work: fn(edit Pool) fails Refusal | Damaged | PowerLost,
  check: fn(Cut) fails E,
) {
  for steps in 0..most_steps {
    var trial = copy pool
    trial.cut_power_after(steps)
    has_returned = completes(() => work(edit trial))
    check(Cut { steps, region: trial.region, has_returned })
    if trial.region.has_power { return }
  }

  panic("the work never finished")
}

// Gives `check` each pool that can be opened once a cut and a crash have interrupted the recovery.
pub fn each_cut_in_recovery<E>(crashed: Region, check: fn(Pool) fails E) {
  for steps in 0..most_steps {
    var region = copy crashed
    region.cut_power_after(steps)
    if recovers(edit region) { return }
    for crash in all_crashes(region) { check(reopened(region.after_crash(crash))) }
  }

  panic("the recovery never finished")
}

// Gives `check` each pool that a cut in the work can leave, with or without another in the
// recovery. However a recovery is interrupted, the next one has to leave the notes that it would
// have.
pub fn each_cut_in_work_and_recovery(
  pool: Pool,
  work: fn(edit Pool) fails Refusal | Damaged | PowerLost,
  check: fn(Pool, Cut) fails Refusal | Damaged | PowerLost,
) {
  each_cut(pool, work, cut => {
    for crash in all_crashes(cut.region) + [:lose_all, :keep_all] {
      crashed = cut.region.after_crash(crash)
      wanted = reopened(crashed)
      check(wanted, cut)
      wanted_outline = outline(wanted)
      each_cut_in_recovery(crashed, found => {
        expect outline(found) == wanted_outline
        expect found.block_count == wanted.block_count and found.free_bytes() == wanted.free_bytes()
        check(found, cut)
      })
    }
  })
}

// Opens a crashed region. Each attempt has that chance of being torn after fewer than `steps`
// steps.
pub fn reopened_despite_cuts(edit rng: Rng, take region: Region, chance: F64, steps: Size) -> Pool {
  while rng.chance(chance) {
    region.cut_power_after(rng.below(steps))
    _ = recovers(edit region)
    region = region.after_crash(:tear(rng.below(1000)))
  }

  reopened(region)
}
