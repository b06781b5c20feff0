// The plain free lists, whose choices free_space.stet has to repeat unless it cuts a search short.
// They have an entry for every line, and merge a run as soon as it's released.
import ./free_space { Extent }

// Sizes below 16 lines have a class each. After that there are 8 classes for each doubling.
const class_count = 448

type Class = Int where 0 <= it < class_count

// A position in `PlainFreeSpace.runs`. The run at `no_run` is a dummy, which ends every list and
// absorbs the writes to a neighbor that isn't there.
type RunId = u32

const no_run: RunId = 0

type Run { first: Int = 0, lines: Size = 0, previous: RunId = no_run, next: RunId = no_run }

pub type PlainFreeSpace {
  runs: List<Run> = [Run {}],
  spare_runs: List<RunId> = [],

  // For the first and last line of each run, that run. It's `no_run` for all other lines, and has
  // one more entry than there are lines.
  edges: List<RunId>,
  heads: [RunId; class_count] = [no_run; class_count],
  classes_in_use: [u64; class_count / 64] = [u64(0); class_count / 64],
  pub readonly lines: Int = 0,
}

// Starts with nothing free, for a region of `line_count` lines.
pub fn PlainFreeSpace.new(line_count: Size) -> PlainFreeSpace {
  PlainFreeSpace { edges: List.filled(line_count + 1, no_run) }
}

// Takes that many consecutive lines. Returns none only if no run is long enough.
pub fn PlainFreeSpace.allocate(edit self, lines: Size) -> Extent? {
  require lines >= 1

  id = try @find_run(lines)
  run = @runs[id]
  @remove_run(id)
  if run.lines > lines { @add_run(run.first + lines, run.lines - lines) }
  @lines -= lines
  Extent { first: run.first, lines }
}

// Adds lines that aren't free now. Line 0 is never free, so there's always a line before them.
pub fn PlainFreeSpace.release(edit self, extent: Extent) {
  require extent.first >= 1, extent.lines >= 1

  var first = extent.first, end = extent.end()
  before = @edges[first - 1]
  if before != no_run {
    first = @runs[before].first
    @remove_run(before)
  }

  after = @edges[end]
  if after != no_run {
    end += @runs[after].lines
    @remove_run(after)
  }

  @add_run(first, end - first)
  @lines += extent.lines
}

fn class_of(lines: Size) -> Class {
  shift = max(lines.bit_width() - 4, 0)
  shift * 8 + (lines >> shift)
}

fn PlainFreeSpace.find_run(self, lines: Size) -> RunId? {
  class = class_of(lines)
  var id = @heads[class]
  if @runs[id].lines >= lines { return id }
  if @next_class_in_use(class) is some(larger) { return @heads[larger] }

  // Space is short. Only now is it worth searching the one list whose runs may or may not fit.
  while id != no_run {
    if @runs[id].lines >= lines { return id }
    id = @runs[id].next
  }

  none
}

fn PlainFreeSpace.next_class_in_use(self, class: Class) -> Class? {
  var wanted = ~u64(1) <<% (class % 64)
  for word in class / 64..@classes_in_use.size {
    found = @classes_in_use[word] & wanted
    if found != 0 { return word * 64 + found.trailing_zeros() }
    wanted = u64.max_value()
  }

  none
}

fn PlainFreeSpace.add_run(edit self, first: Int, lines: Size) {
  id = @spare_runs.pop() else {
    @runs.push(Run {})
    RunId(@runs.size - 1)
  }

  class = class_of(lines)
  next = @heads[class]
  @runs[id] = Run { first, lines, next }
  @runs[next].previous = id
  @heads[class] = id
  @classes_in_use[class / 64] |= u64(1) << (class % 64)
  @edges[first] = id
  @edges[first + lines - 1] = id
}

fn PlainFreeSpace.remove_run(edit self, id: RunId) {
  run = @runs[id]
  @runs[run.next].previous = run.previous
  if run.previous != no_run {
    @runs[run.previous].next = run.next
  } else {
    class = class_of(run.lines)
    @heads[class] = run.next
    if run.next == no_run { @classes_in_use[class / 64] &= ~(u64(1) << (class % 64)) }
  }

  @edges[run.first] = no_run
  @edges[run.first + run.lines - 1] = no_run
  @spare_runs.push(id)
}
