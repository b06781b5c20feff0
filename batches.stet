// Batches, which make several changes as one crash-safe step.
part of blockpool

// Begins a batch, to which every change belongs until it ends. Calls are checked and answered as if
// its changes had been made, but the space that it frees can't be reserved yet.
pub fn Pool.begin_batch(edit self) -> Batch fails Refusal | Damaged | PowerLost {
  claim if fails Refusal(_) { identical(self, old self) }
  claim identical(@space, old @space), @block_count == old @block_count
  claim @region.flushes <= old @region.flushes + 1 and @region.fences <= old @region.fences + 1
  claim memory.is_same_outside(@region.bytes, old @region.bytes, line_size, @layout.roots_at)

  // If it returns, a record with the batch's number is durable.
  claim if succeeds {
    old @pending is none
      and @pending is not none
      and @changes().is_empty()
      and @last_sequence == old @last_sequence + 1
      and if (old self).is_recoverable() { @is_recoverable() }
  }

  @check_power()
  if @pending is not none { fail Refusal.batch_is_open }

  // All of the batch's blocks get this number, which tells them apart since none shares a line with
  // another. It's used up first, so that no later block can have it, even if the batch is lost.
  sequence = @next_sequence()
  if Size.of(sequence + 2) is none { fail Damaged.record }  // The commit takes two more.
  redo.commit_marker(edit @region, @layout, sequence)
  prove @bits() == (old self).bits()
  proof if (old self).is_recoverable() {
    layout.same_layout(old @region.bytes, @region.bytes, @layout)
  }

  @last_sequence = sequence
  @pending = Pending.new()
  Batch { opening: @region.openings }
}

// Makes all of the batch's changes, in one step. If this returns, they survive every later crash.
// It needs a free line for each change while it runs, and if it's refused, the batch is abandoned.
pub fn Pool.commit_batch(edit self, take batch: Batch) fails Refusal | PowerLost {
  spec made = (old self).changes()

  claim @pending is none
  claim if fails Refusal(_) { @has_abandoned(old self) }

  // If it returns, what's published and what's free have changed just as the batch's changes say.
  claim if succeeds {
    @region.has_power and every line in 0..@layout.line_count {
      @is_published(line)
          == (((old self).is_published(line) or (old self).is_in_batch(line))
            and not redo.frees(made, line))
        and @space.has(line) == ((old self).space.has(line) or redo.frees(made, line))
    }
  }

  // Of the bytes that blocks can have, it only changes the batch's links, and lines that were free.
  claim every at in @layout.first_block_line * line_size..@region.bytes.size {
    @region.bytes[at] == (old @region).bytes[at]
      or redo.is_in_links(made, at)
      or (old self).space.has(at / line_size)
  }

  claim @region.flushes <= old @region.flushes + redo.own_lines(made) + 6 * made.size + 2
  claim @region.fences <= old @region.fences + 4

  changes = @close_batch(take batch)
  log_lines = @borrow_lines(changes.size) catch e {
    @take_back(changes)
    fail e
  }

  if changes.is_empty() { return }
  redo.commit_batch(edit @region, @layout, @last_sequence + 1, changes, log_lines)
  proof if (old self).is_recoverable() {
    layout.same_layout(old @region.bytes, @region.bytes, @layout)
  }

  @last_sequence += 2
  proof redo.freed_lines_are_taken(changes, @layout, (old self).bits())
  release_freed(edit @space, changes)
}

fn release_freed(edit space: FreeSpace, changes: [Change]) {
  proved require redo.are_distinct(changes)
  proved require every line: Int { not (space.has(line) and redo.frees(changes, line)) }

  claim every line: Int {
    space.has(line) == ((old space).has(line) or redo.frees(changes, line))
  }

  for done, change in changes {
    invariant every line: Int {
      space.has(line) == ((old space).has(line) or any i in 0..done { changes[i].freed.has(line) })
    }

    if change.freed != no_block { space.release(change.freed) }
  }
}

// Puts back every link and block, and frees what the batch published. This writes nothing to the
// region, so it works with the power off.
pub fn Pool.abandon_batch(edit self, take batch: Batch) {
  claim @has_abandoned(old self)

  @take_back(@close_batch(take batch))
}

fn Pool.close_batch(edit self, take batch: Batch) -> List<Change> {
  claim result == (old self).changes(), @pending is none

  Batch { opening } = take batch
  if opening == @region.openings and @pending.take() is some(pending) { return pending.changes }
  panic("the batch is from another pool")
}

fn Pool.borrow_lines(edit self, count: Size) -> List<Size> {
  @check_power()
  @space.lend(count) else fail Refusal.out_of_space
}

fn Pool.take_back(edit self, changes: [Change]) {
  proved require @pending is none, @can_commit_all(changes)

  claim every line: Int {
    @space.has(line) == ((old self).space.has(line) or redo.allocates(changes, line))
  }

  for done, change in changes {
    invariant every line: Int {
      @space.has(line)
        == ((old self).space.has(line) or any i in 0..done { changes[i].allocated.has(line) })
    }

    @block_count -= change.blocks_gained()
    if change.allocated != no_block { @space.release(change.allocated) }
  }
}

// Adds the change to the open batch. For a publication, it first completes the new block.
inline fn Pool.add_to_batch(edit self, plan: Plan, new_block: Draft?) {
  proved require if new_block is some(draft) { draft.first >= @layout.first_block_line }
  proved require @can_commit(plan), @is_set_aside(plan.change.allocated)
  proved require every earlier in @changes() { earlier.allocated.is_apart(plan.change.allocated) }

  spec at = (new_block?.first else 0) * line_size

  claim @bits() == (old self).bits()
  claim if new_block is none { identical(@region, old @region) }
  claim memory.is_same_outside(@region.bytes, old @region.bytes, at, at + @data_offset())
  claim @region.flushes == old @region.flushes and @region.fences == old @region.fences
  claim if (old self).is_recoverable() { @is_recoverable() }
  claim @pending is not none, @changes() == (old self).changes() + [plan.change]
  claim every line: Int {
    @is_in_batch(line) == ((old self).is_in_batch(line) or plan.change.allocated.has(line))
  }

  proof adding(self, plan)
  if new_block is some(draft) { @write_header(draft, plan) }
  @add_pending(plan.change)
}

fn Pool.add_pending(edit self, change: Change) {
  proved require @can_add(change)

  claim @pending is not none, @changes() == (old self).changes() + [change]

  edit pending = @pending else panic("no batch is open")
  pending.add(change)
  @block_count += change.blocks_gained()
}
