// When a large region's bytes go into huge pages of the host's memory. It only affects speed and
// memory, and never what the region holds.
part of region

// Stet leaves a list of zeros that's longer than this in small pages of memory.
const small_pages_above = 64 << 20

// The switch to huge pages may raise the peak of memory by this much, and otherwise it waits.
const peak_allowance = 64 << 20

// Call this whenever more lines have become dirty, while the region is in small pages.
inline fn Region.consider_huge_pages(edit self) {
  @most_dirty_bytes = max(@most_dirty_bytes, @undo.dirty_bytes())
  if @is_well_used() and @can_afford_huge_pages() { @switch_to_huge_pages() }
}

// Neither one store far into the region, nor many near its start, would make the switch worthwhile.
fn Region.is_well_used(self) -> Bool {
  min(@blank_from / line_size, @flushes) >= @bytes.size / line_size / 32
}

// The switch holds the used bytes twice. That has to fit in what the whole region and its undo log
// take at other times.
fn Region.can_afford_huge_pages(self) -> Bool {
  2 * @blank_from + @undo.dirty_bytes() <= @bytes.size + @most_dirty_bytes + peak_allowance
}

// Scattered reads are about a fifth faster in huge pages, which a list gets if its room is
// reserved. But then the blank bytes take memory too, so a region doesn't start that way.
fn Region.switch_to_huge_pages(edit self) {
  claim @bytes == old @bytes

  @undo.shrink()
  size = @bytes.size
  var in_huge_pages = List<u8>()
  in_huge_pages.reserve_exact(size)
  in_huge_pages.extend(@bytes[..@blank_from])
  @bytes = take in_huge_pages
  @bytes.grow_to(size, 0)
  @has_small_pages = false
}
