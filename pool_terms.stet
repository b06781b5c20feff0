// The words in which a pool's claims say who has each line, and what recovery would find.
part of blockpool

spec fn Pool.bits(self) -> [u8] { bitmap.bitmap_in(@region.bytes, @layout) }

spec fn Pool.is_published(self, line: Int) -> Bool { bitmap.is_used(@bits(), line) }

spec fn Pool.is_reserved(self, line: Int) -> Bool {
  any draft in @drafts { draft.has(@layout, line) }
}

// The changes of the batch that's open, if one is.
spec fn Pool.changes(self) -> [Change] {
  if @pending is some(pending) { pending.changes } else { [] }
}

// Whether the open batch has published the line. The bitmap won't show that until the commit.
spec fn Pool.is_in_batch(self, line: Int) -> Bool { redo.allocates(@changes(), line) }

spec fn Pool.holds(self, reservation: Reservation, line: Int) -> Bool {
  @drafts.get(reservation.slot) is some(draft) and draft.has(@layout, line)
}

spec fn Draft.has(self, layout: Layout, line: Int) -> Bool {
  @first != 0 and @first <= line < @end(layout)
}

spec fn Draft.end(self, layout: Layout) -> Int {
  @first + (fields_offset + layout.schema.fields.size * word_size + @size).ceil_div(line_size)
}

// Whether each open reservation is in the area for blocks, and is clear of the others.
spec fn Pool.are_drafts_apart(self) -> Bool {
  every i, a in @drafts {
    if a.first != 0 {
      @layout.first_block_line <= a.first
        and a.end(@layout) <= @layout.line_count
        and every j, b in @drafts {
          i == j or b.first == 0 or a.end(@layout) <= b.first or b.end(@layout) <= a.first
        }
    }
  }
}

spec fn Pool.are_slots_spare(self) -> Bool {
  every j, slot in @spare_slots {
    slot < @drafts.size and @drafts[slot].first == 0 and every i in 0..j { @spare_slots[i] != slot }
  }
}

// Once the power is off the bitmap may be half changed, and it's for the next opening to count.
spec fn Pool.has_no_leak(self) -> Bool {
  not @region.has_power or every line in @layout.first_block_line..@layout.line_count {
    @space.has(line) or @is_reserved(line) or @is_published(line) or @is_in_batch(line)
  }
}

// Whether nothing has these lines, as when a reservation has been closed but not yet published.
spec fn Pool.is_set_aside(self, extent: Extent) -> Bool {
  (extent == no_block or @layout.has_block_lines(extent.first, extent.lines))
    and every line in extent.first..extent.end() {
      not @space.has(line)
        and not @is_reserved(line)
        and not (@region.has_power and @is_published(line))
    }
}

// Whether the change has the right number, would be accepted by recovery, and frees nothing but a
// whole block.
spec fn Pool.can_commit(self, plan: Plan) -> Bool {
  @region.has_power
    and plan.sequence == @last_sequence + Int(@pending is none)
    and plan.change.fits(@layout)
    and (plan.change.freed == no_block or @has_block(plan.change.freed))
}

// Whether the extent is a whole block, of the bitmap's or the open batch's, that hasn't been freed.
spec fn Pool.has_block(self, extent: Extent) -> Bool {
  (bitmap.has_block(@bits(), extent) or any change in @changes() { change.allocated == extent })
    and every change in @changes() {
      change.freed == no_block or change.freed.first != extent.first
    }
}

// Whether nothing else has the changes' new blocks, and they could all be made, one after another.
spec fn Pool.can_commit_all(self, changes: [Change]) -> Bool {
  (every change in changes { change.fits(@layout) and @is_set_aside(change.allocated) })
    and redo.are_distinct(changes)
    and if @region.has_power { redo.suit_bitmap(changes, 0, @bits()) }
}

// Whether all that recovery reads is durable and sound: the header, the schema and the records.
internal spec fn Pool.is_recoverable(self) -> Bool {
  layout.describes(@region.bytes, @layout)
    and redo.needs_only_replay(@region, @layout, @last_sequence)
    and every line in 0..@layout.roots_at / line_size { @region.is_durable(line) }
}

// Whatever was reserved, each line is now either published or free, and no crash can take away
// anything that the pool starts with.
spec fn Pool.is_newly_opened(self) -> Bool {
  @region.has_power
    and @has_no_leak()
    and @pending is none
    and (every line: Int { not @is_reserved(line) })
    and @is_recoverable()
    and every line: Int { @region.is_durable(line) }
}

internal spec fn Pool.last_record(self) -> Record? { redo.records_in(@region.bytes).last() }

internal spec fn Pool.last_change(self) -> Change? {
  if @last_record() is some(record) and record.content is :change(change) { change } else { none }
}

proof fn writing_blocks(was: Pool, now: Pool) {
  spec blocks_line = was.layout.first_block_line

  require identical(now.layout, was.layout), now.last_sequence == was.last_sequence
  require memory.is_same_outside(
    now.region.bytes,
    was.region.bytes,
    blocks_line * line_size,
    was.region.bytes.size,
  )
  require every line in 0..blocks_line {
    if was.region.is_durable(line) { now.region.is_durable(line) }
  }

  claim now.last_record() == was.last_record()
  claim if was.is_recoverable() { now.is_recoverable() } by {
    layout.same_layout(was.region.bytes, now.region.bytes, was.layout)
  }

  redo.same_record_lines(was.region.bytes, now.region.bytes)
}

// Whether the batch is gone, with nothing written, and just the lines that it published set free.
spec fn Pool.has_abandoned(self, was: Pool) -> Bool {
  @pending is none
    and identical(@region, was.region)
    and @last_sequence == was.last_sequence
    and every line: Int {
      @space.has(line) == (was.space.has(line) or was.is_in_batch(line))
    }
}

spec fn Pool.can_add(self, change: Change) -> Bool {
  @can_commit_all(@changes() + [change])
    and every earlier in @changes() { earlier.freed.is_apart(change.allocated) }
}

proof fn adding(pool: Pool, plan: Plan) {
  spec change = plan.change

  require pool.can_commit(plan), pool.is_set_aside(change.allocated)
  require every earlier in pool.changes() { earlier.allocated.is_apart(change.allocated) }

  claim pool.can_add(change)

  redo.appending(pool.changes(), change, pool.layout, pool.bits())
}
