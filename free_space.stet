// The quick free lists, which live only in ordinary memory and are rebuilt on opening.
//
// Free lines are kept as runs, and runs that touch are always merged. Each run is on the list for
// its size class, and a bit mask says which lists have any, so a search needn't visit them all.
part free_space_terms

// Sizes below 16 lines have a class each. After that there are 8 classes for each doubling.
const class_count = 448

type Class = Int where 0 <= it < class_count

// Some consecutive lines of the region.
pub data Extent { first: Size, lines: Size }

pub fn Extent.end(self) -> Int { @first + @lines }

pub spec fn Extent.has(self, line: Int) -> Bool { @first <= line < @first + @lines }

pub spec fn Extent.is_apart(self, other: Extent) -> Bool {
  @first + @lines <= other.first or other.first + other.lines <= @first
}

// A position in `FreeSpace.runs`. The run at `no_run` is a dummy, which ends every list and absorbs
// the writes to a neighbor that isn't there.
type RunId = u32

const no_run: RunId = 0

type Run {
  first: Size = 0,
  lines: Size = 0,  // It's 0 in a spare run.

  // Its neighbors on the list for its class.
  previous: RunId = no_run,
  next: RunId = no_run,

  // What follows it on each of its zones' lists.
  next_starting: RunId = no_run,
  next_ending: RunId = no_run,
}

fn Run.last(self) -> Size { @first + @lines - 1 }

// To find the runs beside an extent, the region is divided into zones of this many lines.
const zone_size = 16

type Zone {
  edges: u16 = 0,  // A bit for each line that's the first or last of a run.

  // The lists of the runs that start here, and that end here. Each has at most 8.
  starting: RunId = no_run,
  ending: RunId = no_run,
}

fn edge_bit(line: Size) -> u16 { u16(1) << (line % zone_size) }

// If this many runs on a list are too short, the longest run is tried in place of the rest.
const longest_search = 64

// A run's place in `FreeSpace.by_size`. It's stale if the run no longer has that size.
type Rank { lines: Size, id: RunId }

fn is_longer(a: Rank, b: Rank) -> Bool { (a.lines, a.id) > (b.lines, b.id) }

pub type FreeSpace {
  runs: List<Run> = [Run {}],
  spare_runs: List<RunId> = [],
  zones: List<Zone>,  // They cover one more line than there is.
  heads: [RunId; class_count] = [no_run; class_count],
  classes_in_use: [u64; class_count / 64] = [u64(0); class_count / 64],
  pub readonly lines: Int = 0,

  // The latest release. It's merged by the next call, when its zones have reached the cache.
  unmerged: Extent? = none,

  // It's empty until a search needs it. Then it has every run, until it's mostly stale and dropped.
  by_size: Heap<Rank> = Heap(),
}
  // No line is free twice over, so none can be handed out twice.
  claim are_apart(@runs)
  claim if @unmerged is some(extent) {
    extent.lines >= 1 and is_apart(@runs, extent.first, extent.lines)
  }
  claim are_spare(@runs, @spare_runs)
  claim are_listed_by_class(@runs, @heads)
  claim are_in_use(@classes_in_use, @heads)
  claim are_listed_by_start(@runs, @zones)
  claim are_listed_by_end(@runs, @zones)

pub spec fn FreeSpace.has(self, line: Int) -> Bool {
  is_in_run(@runs, line) or (@unmerged is some(extent) and extent.has(line))
}

// Starts with nothing free, for a region of `line_count` lines.
pub fn FreeSpace.new(line_count: Size) -> FreeSpace {
  claim every line: Int { not result.has(line) }

  FreeSpace { zones: List.filled(line_count / zone_size + 1, Zone {}) }
}

// Takes that many consecutive lines. Returns none only if no run is long enough.
pub fn FreeSpace.allocate(edit self, lines: Size) -> Extent? {
  require lines >= 1

  claim if result is some(extent) {
    extent.lines == lines and every line in extent.first..extent.end() { (old self).has(line) }
  }

  claim every line: Int {
    @has(line) == ((old self).has(line) and not (result is some(extent) and extent.has(line)))
  }

  @merge_latest()
  id = try @find_run(lines)
  run = @runs[id]
  @remove_run(id)
  if run.lines > lines { @add_run(run.first + lines, run.lines - lines) }
  @lines -= lines
  Extent { first: run.first, lines }
}

// Adds lines that aren't free now. Line 0 is never free, so there's always a line before them.
pub fn FreeSpace.release(edit self, extent: Extent) {
  require extent.first >= 1, extent.lines >= 1
  proved require every line in extent.first..extent.end() { not @has(line) }

  claim every line: Int { @has(line) == ((old self).has(line) or extent.has(line)) }

  @zones.prefetch((extent.first - 1) / zone_size)
  @zones.prefetch(extent.end() / zone_size)
  @merge_latest()

  // If two extents overlap, they share the later of their first lines.
  prove every run in @runs {
    not (run.extent().has(max(run.first, extent.first))
      and extent.has(max(run.first, extent.first)))
  }

  @unmerged = extent
  @lines += extent.lines
}

// Picks that many free lines, from any runs, for a use that ends before the next allocation. They
// stay free. Returns none only if there aren't enough.
pub fn FreeSpace.lend(edit self, count: Size) -> List<Size>? {
  claim every line: Int { @has(line) == (old self).has(line) }
  claim if result is some(lines) {
    lines.size == count and are_different(lines) and every line in lines { @has(line) }
  }

  if @lines < count { return none }
  var lent = List<Size>()
  for done in 0..count {
    invariant lent.size == done, are_different(lent), every line in lent { (old self).has(line) }
    invariant every line: Int {
      @has(line) == ((old self).has(line) and not any i in 0..lent.size { lent[i] == line })
    }

    taken = @allocate(1) else panic("the count of free lines is wrong")
    lent.push(taken.first)
  }

  for done, first in lent {
    invariant every line: Int {
      @has(line) == ((old self).has(line) and not any i in done..lent.size { lent[i] == line })
    }

    @release(Extent { first, lines: 1 })
  }

  lent
}

inline fn FreeSpace.merge_latest(edit self) {
  claim @unmerged is none, every line: Int { @has(line) == (old self).has(line) }

  if @unmerged.take() is some(extent) { @merge(extent) }
}

fn FreeSpace.merge(edit self, extent: Extent) {
  proved require extent.lines >= 1, @unmerged is none, is_apart(@runs, extent.first, extent.lines)

  claim every line: Int {
    is_in_run(@runs, line) == (is_in_run(old @runs, line) or extent.has(line))
  }

  var first: Size = extent.first, end: Size = extent.end()
  if @is_edge(first - 1) {
    var before = @zones[(first - 1) / zone_size].ending
    while @runs[before].last() != first - 1 {
      invariant is_link(@runs, before)

      before = @runs[before].next_ending
    }

    first = @runs[before].first
    @remove_run(before)
  }

  if @is_edge(end) {
    var after = @zones[end / zone_size].starting
    while @runs[after].first != end {
      invariant is_link(@runs, after)

      after = @runs[after].next_starting
    }

    end += @runs[after].lines
    @remove_run(after)
  }

  @add_run(first, end - first)
}

fn FreeSpace.is_edge(self, line: Size) -> Bool {
  (@zones[line / zone_size].edges & edge_bit(line)) != 0
}

fn class_of(lines: Size) -> Class {
  shift = max(lines.bit_width() - 4, 0)
  shift * 8 + (lines >> shift)
}

fn FreeSpace.find_run(edit self, lines: Size) -> RunId? {
  proved require lines >= 1

  claim if result is some(id) { is_run(@runs, id) and @runs[id].lines >= lines }

  class = class_of(lines)
  var id = @heads[class]
  if @runs[id].lines >= lines { return id }
  if @next_class_in_use(class) is some(larger) {
    proof a_larger_class_always_fits(@runs[@heads[larger]].lines, lines)
    return @heads[larger]
  }

  // Space is short. Only now is it worth searching the one list whose runs may or may not fit.
  for _ in 0..longest_search {
    if id == no_run { return none }
    if @runs[id].lines >= lines { return id }
    id = @runs[id].next
  }

  longest = find_longest(edit @by_size, @runs)
  if @runs[longest].lines >= lines { longest } else { none }
}

fn find_longest(edit by_size: Heap<Rank>, runs: [Run]) -> RunId {
  if by_size.is_empty() {
    ranks = List.filled_by(runs.size, id => Rank { lines: runs[id].lines, id: RunId(id) })
    by_size = Heap.of(ranks, is_longer)
  }

  loop {
    decreases by_size.size

    top = by_size.peek() else panic("the dummy's rank is never stale")
    if runs[top.id].lines == top.lines { return top.id }
    by_size.pop(is_longer)
  }
}

fn FreeSpace.next_class_in_use(self, class: Class) -> Class? {
  claim if result is some(larger) { larger > class and @heads[larger] != no_run }

  var wanted = ~u64(1) <<% (class % 64)
  for word in class / 64..@classes_in_use.size {
    invariant every bit in 0..64 {
      if has_bit(wanted, bit) { word * 64 + bit > class }
    }

    found = @classes_in_use[word] & wanted
    if found != 0 { return word * 64 + found.trailing_zeros() }
    wanted = u64.max_value()
  }

  none
}

fn FreeSpace.add_run(edit self, first: Size, lines: Size) {
  proved require lines >= 1, @unmerged is none, is_apart(@runs, first, lines)

  claim every line: Int {
    is_in_run(@runs, line) == (is_in_run(old @runs, line) or first <= line < first + lines)
  }

  id = @spare_runs.pop() else {
    @runs.push(Run {})
    RunId(@runs.size - 1)
  }

  class = class_of(lines)
  next = @heads[class]
  last: Size = first + lines - 1
  next_starting = replace(edit @zones[first / zone_size].starting, id)
  next_ending = replace(edit @zones[last / zone_size].ending, id)
  @runs[id] = Run { first, lines, next, next_starting, next_ending }
  @runs[next].previous = id
  @heads[class] = id
  @classes_in_use[class / 64] |= u64(1) << (class % 64)
  @zones[first / zone_size].edges |= edge_bit(first)
  @zones[last / zone_size].edges |= edge_bit(last)
  if not @by_size.is_empty() {
    @by_size.push(Rank { lines, id }, is_longer)
    if @by_size.size > 2 * @runs.size { @by_size.clear() }
  }
}

fn FreeSpace.remove_run(edit self, id: RunId) {
  proved require is_run(@runs, id)

  claim @runs.size == old @runs.size, @runs[id].lines == 0
  claim every other in 0..@runs.size {
    other == id or @runs[other].extent() == (old @runs)[other].extent()
  }

  run = @runs[id]
  @runs[run.next].previous = run.previous
  if run.previous != no_run {
    @runs[run.previous].next = run.next
  } else {
    class = class_of(run.lines)
    @heads[class] = run.next
    if run.next == no_run { @classes_in_use[class / 64] &= ~(u64(1) << (class % 64)) }
  }

  edit start = @zones[run.first / zone_size]
  start.edges &= ~edge_bit(run.first)
  if start.starting == id {
    start.starting = run.next_starting
  } else {
    var other = start.starting
    while @runs[other].next_starting != id {
      invariant is_link(@runs, other)

      other = @runs[other].next_starting
    }

    @runs[other].next_starting = run.next_starting
  }

  edit end = @zones[run.last() / zone_size]
  end.edges &= ~edge_bit(run.last())
  if end.ending == id {
    end.ending = run.next_ending
  } else {
    var other = end.ending
    while @runs[other].next_ending != id {
      invariant is_link(@runs, other)

      other = @runs[other].next_ending
    }

    @runs[other].next_ending = run.next_ending
  }

  @runs[id].lines = 0
  @spare_runs.push(id)
}

// `find_run` takes any run of a larger class without looking at its size.
pub proof fn a_larger_class_always_fits(run: Size, wanted: Size) {
  claim if class_of(run) > class_of(wanted) { run > wanted }
}
