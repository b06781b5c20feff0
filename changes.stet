// What publications, frees and moves share. Each is first planned, which makes every check and
// changes nothing, and is then carried out.
part of blockpool

// A publication, a free or a move that has passed its checks.
type Plan {
  sequence: Size,  // The number of its record, or of its batch.
  change: Change,
  pushed_to: Int? = none,  // The field of a new block that gets the link's old target.
}

// A batch's changes share the number that it took when it began.
fn Pool.sequence_for_change(self) -> Size {
  if @pending is none { @next_sequence() } else { @last_sequence }
}

// No pool lasts long enough to use up the numbers, so only a damaged record can have the last one.
fn Pool.next_sequence(self) -> Size { Size.of(@last_sequence + 1) else fail Damaged.record }

// Makes the change durable, or adds it to the batch if one is open.
inline fn Pool.carry_out(edit self, plan: Plan, new_block: Draft? = none) {
  if @pending is not none { return @add_to_batch(plan, new_block) }
  if new_block is some(draft) { @save_block(draft, plan) }
  @commit_change(plan)
}

fn Pool.commit_change(edit self, plan: Plan) {
  proved require plan.change.has_durable_block(@region)
  proved require @pending is none, @can_commit(plan), @is_set_aside(plan.change.allocated)

  claim if succeeds and (old self).is_recoverable() {
    @is_recoverable()
      and @last_record() == Record { sequence: plan.sequence, content: :change(plan.change) }
  }

  claim succeeds or not @region.has_power
  claim @region.fences <= old @region.fences + 1
  claim plan.change.spares_blocks(@layout, old @region.bytes, @region.bytes)
  claim if @region.has_power {
    every line in 0..@layout.line_count {
      @is_published(line)
          == (((old self).is_published(line) or plan.change.allocated.has(line))
            and not plan.change.freed.has(line))
        and @space.has(line) == ((old self).space.has(line) or plan.change.freed.has(line))
    }
  }

  redo.commit_change(edit @region, @layout, plan.sequence, plan.change)
  proof if @region.has_power {
    bitmap.remarking(
      (old self).bits(),
      bitmap.bitmap_in(@region.bytes, @layout),
      @layout,
      plan.change.allocated,
      plan.change.freed,
    )
  }

  proof if plan.change.freed != no_block {
    bitmap.a_block_is_used((old self).bits(), @layout, plan.change.freed)
  }

  proof if (old self).is_recoverable() {
    layout.same_layout(old @region.bytes, @region.bytes, @layout)
  }

  @last_sequence = plan.sequence
  if plan.change.allocated != no_block { @block_count += 1 }
  if plan.change.freed != no_block {
    @block_count -= 1
    @space.release(plan.change.freed)
  }
}
