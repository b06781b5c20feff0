// Batches, which make several changes as one crash-safe step.
part of blockpool

// A pool's open batch. It has to be committed or abandoned, in the pool that it came from, and not
// in a later opening of the same region. A crash abandons it.
pub unique type Batch { opening: Int } must finish

// Begins a batch, to which every publication and free belongs until it ends. Calls are checked and
// answered as if its changes had been made, but the space that it frees can't be reserved yet.
pub fn Pool.begin_batch(edit self) -> Batch fails Refusal | Damaged | PowerLost {
  @check_power()
  if @pending is not none { fail Refusal.batch_is_open }

  // All of the batch's blocks get this number, which tells them apart since none shares a line with
  // another. It's used up first, so that no later block can have it, even if the batch is lost.
  sequence = @next_sequence()
  if Size.of(sequence + 2) is none { fail Damaged.record }  // The commit takes two more.
  redo.commit_marker(edit @region, @layout, sequence)
  @last_sequence = sequence
  @pending = Pending.new()
  Batch { opening: @region.openings }
}

// Makes all of the batch's changes, in one step. If this returns, they survive every later crash.
// It needs a free line for each change while it runs, and if it's refused, the batch is abandoned.
pub fn Pool.commit_batch(edit self, take batch: Batch) fails Refusal | PowerLost {
  changes = @close_batch(take batch)
  log_lines = @borrow_lines(changes.size) catch e {
    @take_back(changes)
    fail e
  }

  if changes.is_empty() { return }
  redo.commit_batch(edit @region, @layout, @last_sequence + 1, changes, log_lines)
  @last_sequence += 2
  for change in changes {
    if change.freed != no_block { @space.release(change.freed) }
  }
}

// Puts back every link and block, and frees what the batch published. This writes nothing to the
// region, so it works with the power off.
pub fn Pool.abandon_batch(edit self, take batch: Batch) { @take_back(@close_batch(take batch)) }

fn Pool.close_batch(edit self, take batch: Batch) -> List<Record> {
  Batch { opening } = take batch
  if opening == @region.openings and @pending.take() is some(pending) { return pending.changes }
  panic("the batch is from another pool")
}

fn Pool.borrow_lines(edit self, count: Size) -> List<Size> {
  @check_power()
  @space.lend(count) else fail Refusal.out_of_space
}

fn Pool.take_back(edit self, changes: [Record]) {
  for change in changes {
    @block_count -= change.blocks_gained()
    if change.allocated != no_block { @space.release(change.allocated) }
  }
}

// Completes a new block. It's flushed when the batch is committed.
fn Pool.write_header(edit self, draft: Draft, plan: Publication) {
  for position in 0..@data_offset() / word_size {
    word = plan.header_word(draft, position, link_at => @link_word(link_at))
    @region.store_word(draft.first * line_size + position * word_size, word)
  }
}

fn Pool.add_to_batch(edit self, change: Record) {
  edit pending = @pending else panic("no batch is open")
  pending.add(change)
  @block_count += change.blocks_gained()
}
