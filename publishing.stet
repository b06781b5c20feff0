// Publications, which allocate a filled reservation and link it.
part of blockpool

// Allocates a filled reservation and makes the link lead to it, in one step. If this returns, the
// block survives every later crash, though in a batch that waits for the commit. If it's refused,
// the reservation is canceled.
pub fn Pool.publish(
  edit self,
  take reservation: Reservation,
  link: Link,
  placement: Placement = :into_empty,
) -> Block fails Refusal | Damaged | PowerLost {
  claim if fails Refusal(_) { identical(@region, old @region) }
  claim if succeeds { (old self).unfilled(old reservation) <= 0 }
  claim every line: Int {
    if (old self).holds(old reservation, line) {
      if fails Refusal(_) {
        @space.has(line)
      } else if succeeds and @region.has_power {
        if @pending is none { @is_published(line) } else { @is_in_batch(line) }
      }
    }
  }

  // A block's number is new, or is its batch's, and the records have already used it up.
  claim if succeeds {
    result.sequence == @last_sequence
      and @last_sequence == old @last_sequence + Int(old @pending is none)
  }

  // In a batch, it's the next change, and nothing is written but its own lines.
  claim if old @pending is not none {
    @region.flushes == old @region.flushes
      and @region.fences == old @region.fences
      and every at in 0..@region.bytes.size {
        @region.bytes[at] == (old @region).bytes[at]
          or (old self).holds(old reservation, at / line_size)
      }
  }

  claim (@pending is none) == (old @pending is none)
  claim if fails Refusal(_) { @changes() == (old self).changes() }
  claim if succeeds and old @pending is not none {
    @changes().last() is some(change)
      and @changes() == (old self).changes() + [change]
      and change.link.at == (old self).locate(link)
      and change.link.target == result.first
      and change.allocated == @extent_of(result.first, result.size)
      and change.freed.first
        == if placement is :replacing { (old self).link_word(change.link.at) } else { 0 }
  }

  // Otherwise if it returns, its record is durable, even if the power has since been cut.
  claim if succeeds and (old self).is_recoverable() and old @pending is none {
    @is_recoverable()
      and @last_change() is some(change)
      and change.link.at == (old self).locate(link)
      and change.link.target == result.first
      and change.allocated == @extent_of(result.first, result.size)
      and change.freed.first
        == if placement is :replacing { (old @region).word(change.link.at) } else { 0 }
  }

  // Of the bytes that blocks can have, it only changes its own and the link's.
  claim if (old self).locate(link) returns link_at {
    every at in @layout.first_block_line * line_size..@region.bytes.size {
      @region.bytes[at] == (old @region).bytes[at]
        or 0 <= at - link_at < word_size
        or (old self).holds(old reservation, at / line_size)
    }
  }

  claim if succeeds {
    @region.flushes
      <= old @region.flushes + @lines_for(result.size) + if placement is :replacing { 6 } else { 4 }
  }

  claim @region.fences <= old @region.fences + 2
  claim before redo.commit_change(_, _, _, _) { Pool.save_block returned _ }

  draft = @close_reservation(take reservation)
  plan = @plan_publication(draft, link, placement) catch e {
    @space.release(@extent_of(draft.first, draft.size))
    fail e
  }

  @carry_out(plan, new_block: draft)
  Block { first: draft.first, sequence: u64(plan.sequence), size: draft.size }
}

// Makes every check, and changes nothing.
fn Pool.plan_publication(self, draft: Draft, link: Link, placement: Placement) -> Plan {
  proved require @layout.has_block_lines(draft.first, @lines_for(draft.size))

  claim if succeeds {
    @can_commit(result) and result.change.allocated == @extent_of(draft.first, draft.size)
  }

  claim if succeeds {
    result.change.freed.first
      == if placement is :replacing { @link_word(result.change.link.at) } else { 0 }
  }

  link_at = @locate(link)
  @region.prefetch_to_write(link_at / line_size)
  if draft.filled < draft.size { fail Refusal.not_filled }
  sequence = @sequence_for_change()
  change = Change {
    link: Relink { at: link_at, target: draft.first },
    allocated: @extent_of(draft.first, draft.size),
  }

  match placement {
    :into_empty => {
      if @link_word(link_at) != 0 { fail Refusal.occupied_link }
      Plan { sequence, change }
    }
    :before(name) => Plan { sequence, change, pushed_to: position_of(@layout.schema.fields, name) }
    :replacing => Plan { sequence, change: Change { ..change, freed: @extent_to_free(link_at) } }
  }
}

// Completes a new block and makes it durable, which has to happen before its record is written.
fn Pool.save_block(edit self, draft: Draft, plan: Plan) {
  proved require draft.first >= @layout.first_block_line

  claim @bits() == (old self).bits()
  claim @region.fences <= old @region.fences + 1
  claim if succeeds and (old self).is_recoverable() { @is_recoverable() }
  claim memory.is_same_outside(
    @region.bytes,
    old @region.bytes,
    draft.first * line_size,
    draft.first * line_size + @data_offset(),
  )
  claim if succeeds {
    Region.persist_words(first: draft.first, count: (old self).lines_for(draft.size)) returned _
  }

  claim if succeeds {
    every line in draft.first..draft.first + @lines_for(draft.size) { @region.is_durable(line) }
  }

  (lines, words) = (@lines_for(draft.size), @data_offset() / word_size)
  @region.persist_words(draft.first, lines, words, (image, position) => {
    plan.header_word(draft, position, link_at => image.load_le64(link_at))
  })

  proof writing_blocks(old self, self)
}

// Completes a new block in a batch. It's flushed when the batch is committed.
fn Pool.write_header(edit self, draft: Draft, plan: Plan) {
  proved require draft.first >= @layout.first_block_line

  spec at = draft.first * line_size

  claim @bits() == (old self).bits()
  claim @region.only_wrote(old @region, at, at + @data_offset())
  claim @region.flushes == old @region.flushes and @region.fences == old @region.fences
  claim if (old self).is_recoverable() { @is_recoverable() }

  for position in 0..@data_offset() / word_size {
    invariant @region.only_wrote(old @region, at, at + @data_offset())
    invariant @bits() == (old self).bits()

    word = plan.header_word(draft, position, link_at => @link_word(link_at))
    @region.store_word(draft.first * line_size + position * word_size, word)
  }

  proof writing_blocks(old self, self)
}
