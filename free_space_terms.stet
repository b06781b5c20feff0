// What's always true of the free lists. It's enough to show that a list only ever leads to runs
// that are in use. That every such run is on its lists is only tested.
part of free_space

spec fn Run.extent(self) -> Extent { Extent { first: @first, lines: @lines } }

spec fn is_run(runs: [Run], id: Int) -> Bool { 0 <= id < runs.size and runs[id].lines > 0 }
spec fn is_link(runs: [Run], id: Int) -> Bool { id == no_run or is_run(runs, id) }

spec fn is_in_run(runs: [Run], line: Int) -> Bool {
  any id in 0..runs.size { runs[id].extent().has(line) }
}

spec fn is_apart(runs: [Run], first: Int, lines: Int) -> Bool {
  every run in runs {
    run.lines == 0 or run.first + run.lines <= first or first + lines <= run.first
  }
}

spec fn are_apart(runs: [Run]) -> Bool {
  every i, a in runs {
    every j, b in runs {
      i == j
        or a.lines == 0
        or b.lines == 0
        or a.first + a.lines <= b.first
        or b.first + b.lines <= a.first
    }
  }
}

// The dummy leads nowhere, and no spare run is in use or is listed twice.
spec fn are_spare(runs: [Run], spares: [RunId]) -> Bool {
  runs.size >= 1
    and runs[no_run] == Run { previous: runs[no_run].previous }
    and (every id in spares { no_run < id < runs.size and runs[id].lines == 0 })
    and every j in 0..spares.size {
      every i in 0..j { spares[i] != spares[j] }
    }
}

// Each link stays within a class, and is matched by one that comes back.
spec fn are_listed_by_class(runs: [Run], heads: [RunId]) -> Bool {
  (every class, id in heads {
    id == no_run
      or (is_run(runs, id) and runs[id].previous == no_run and class_of(runs[id].lines) == class)
  })
    and every id, run in runs {
      if run.lines > 0 {
        (run.previous == no_run or (is_run(runs, run.previous) and runs[run.previous].next == id))
          and (run.next == no_run
            or (is_run(runs, run.next)
              and runs[run.next].previous == id
              and class_of(runs[run.next].lines) == class_of(run.lines)))
      }
    }
}

spec fn are_in_use(classes: [u64; class_count / 64], heads: [RunId; class_count]) -> Bool {
  every class in 0..class_count {
    if has_bit(classes[class / 64], class % 64) { heads[class] != no_run }
  }
}

// Each link stays within a zone, and no two lead to the same run.
spec fn are_listed_by_start(runs: [Run], zones: [Zone]) -> Bool {
  (every at, zone in zones {
    zone.starting == no_run
      or (is_run(runs, zone.starting) and runs[zone.starting].first / zone_size == at)
  })
    and every id, run in runs {
      next = run.next_starting
      if run.lines > 0 and next != no_run {
        is_run(runs, next)
          and runs[next].first / zone_size == run.first / zone_size
          and (every zone in zones { zone.starting != next })
          and every other in 0..runs.size {
            other == id or runs[other].lines == 0 or runs[other].next_starting != next
          }
      }
    }
}

spec fn Run.last_zone(self) -> Int { (@first + @lines - 1) / zone_size }

spec fn are_listed_by_end(runs: [Run], zones: [Zone]) -> Bool {
  (every at, zone in zones {
    zone.ending == no_run or (is_run(runs, zone.ending) and runs[zone.ending].last_zone() == at)
  })
    and every id, run in runs {
      next = run.next_ending
      if run.lines > 0 and next != no_run {
        is_run(runs, next)
          and runs[next].last_zone() == run.last_zone()
          and (every zone in zones { zone.ending != next })
          and every other in 0..runs.size {
            other == id or runs[other].lines == 0 or runs[other].next_ending != next
          }
      }
    }
}

pub spec fn are_different(lines: [Size]) -> Bool {
  every j in 0..lines.size {
    every i in 0..j { lines[i] != lines[j] }
  }
}
