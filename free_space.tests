import random

import ./plain_free_space { PlainFreeSpace }

fn all_free(line_count: Size) -> FreeSpace {
  var space = FreeSpace.new(line_count)
  space.release(Extent { first: 1, lines: line_count - 1 })
  space
}

fn allocated(edit space: FreeSpace, lines: Size) -> Extent {
  space.allocate(lines) else panic("the test has left room")
}

test "runs merge with both of their neighbors" {
  var space = all_free(10)
  thirds = List.filled_by(3, _ => allocated(edit space, 3))
  space.release(thirds[0])
  space.release(thirds[2])
  expect space.lines == 6 and space.allocate(4) is none

  space.release(thirds[1])
  expect space.allocate(9) == Extent { first: 1, lines: 9 }
}

test "a run that fits is found behind a shorter one of its class" {
  var space = FreeSpace.new(300)
  space.release(Extent { first: 1, lines: 70 })
  space.release(Extent { first: 100, lines: 65 })
  expect class_of(65) == class_of(70)
  expect space.allocate(71) is none and space.allocate(70) == Extent { first: 1, lines: 70 }
}

test "lines are lent from scattered runs, and stay free" {
  var space = FreeSpace.new(20)
  for (first, lines) in [(2, 1), (5, 3), (12, 1)] { space.release(Extent { first, lines }) }
  expect space.lend(6) is none and space.lend(0)?.size == 0
  expect space.lend(5)?.sorted() == [2, 5, 6, 7, 12]
  expect space.lines == 5 and space.allocate(3) == Extent { first: 5, lines: 3 }
}

test "the largest request is refused" { expect all_free(10).allocate(1 << 56) is none }

fn longest_run(is_free: [Bool]) -> Int {
  var longest = 0, run = 0
  for free in is_free {
    run = if free { run + 1 } else { 0 }
    longest = max(longest, run)
  }

  longest
}

test "it agrees with a flag for each line" (seed: u32) {
  var rng = random.new(seed), space = all_free(3000), held = List<Extent>()
  var is_free = List.filled_by(3000, line => line > 0)
  for _ in 0..200 {
    if rng.below(5) < 2 and not held.is_empty() {
      extent = held.swap_remove(rng.below(held.size))
      space.release(extent)
      is_free[extent.first..extent.end()].fill(true)
      continue
    }

    lines = 1 + rng.below(1 << rng.below(12))
    if space.allocate(lines) is some(extent) {
      expect extent.lines == lines and is_free[extent.first..extent.end()].all(free => free)
      is_free[extent.first..extent.end()].fill(false)
      held.push(extent)
    } else {
      expect longest_run(is_free) < lines
    }
  }

  expect space.lines == is_free.count(free => free)
}

test "it picks the same lines as the plain free lists" (seed: u32, widest: u8) {
  var rng = random.new(seed), space = all_free(1024), held = List<Extent>()
  var plain = PlainFreeSpace.new(1024)
  plain.release(Extent { first: 1, lines: 1023 })
  for step in 0..1200 {
    // Space fills and empties in turn, which leaves many short runs in each zone.
    if rng.chance(if step / 200 % 2 == 0 { 0.2 } else { 0.8 }) and not held.is_empty() {
      extent = held.swap_remove(rng.below(held.size))
      space.release(extent)
      plain.release(extent)
    } else {
      lines = 1 + rng.below(1 << rng.below(1 + widest % 9))
      found = space.allocate(lines)
      expect found == plain.allocate(lines)
      if found is some(extent) { held.push(extent) }
    }

    expect space.lines == plain.lines
  }
}

// Makes runs of these sizes that don't touch. The last one is first on its list.
fn with_runs(sizes: [Size]) -> FreeSpace {
  var space = FreeSpace.new(1 + sizes.sum(lines => lines + 1)), first = 1
  for lines in sizes {
    space.release(Extent { first, lines })
    first += lines + 1
  }

  space
}

// This many requests take well under a second. If each searched as many runs they'd take minutes,
// and the test would reach its limit on steps.
const crowd = 300_000

test "runs that fit are found quickly behind a crowd of shorter ones" {
  var space = with_runs(List.filled(crowd, Size(17)) + List.filled(crowd, Size(16)))
  for _ in 0..crowd { expect space.allocate(17) is not none }
}

// All the runs and requests are in one class, and few of the runs are longer than its least size.
fn churn_in_class(seed: Int, least: Size, count: Size) {
  width = least / 8
  var rng = random.new(seed), held = List<Extent>()
  sizes =
    List.filled_by(count, _ => Size(least + if rng.chance(0.1) { rng.below(width) } else { 0 }))
  var space = with_runs(sizes), free_runs = List.filled(least + width, 0)
  var size_at = Map<Int, Size>(), first = 1
  for lines in sizes {
    size_at[first] = lines
    free_runs[lines] += 1
    first += lines + 1
  }

  for _ in 0..max(count, 5000) {
    if rng.chance(0.3) and not held.is_empty() {
      extent = held.swap_remove(rng.below(held.size))
      space.release(extent)
      free_runs[size_at[extent.first]] += 1
      continue
    }

    lines = least + 1 + rng.below(width - 1)
    found = space.allocate(lines)
    expect (found is none) == (free_runs[lines..].sum() == 0)
    extent = found else continue
    expect size_at[extent.first] >= lines
    free_runs[size_at[extent.first]] -= 1
    held.push(extent)
  }
}

test "in a crowded class, a request is refused only if no run fits" (
  seed: u32,
  shift: u8,
  count: u8,
) {
  churn_in_class(seed, 16 << (shift % 6), 2 * Int(count))
}

test "requests and refusals stay quick in a crowded class, as runs come and go" {
  churn_in_class(1, each(16, 64), crowd)
}
