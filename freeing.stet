// Frees, which unlink a block and give its lines back.
part of blockpool

// Frees the block that a link leads to and unlinks it, in one step. If `keeping` names one of its
// fields, the link takes over what that field leads to, as when a note leaves the middle of a list.
// Its other fields have to be empty.
pub fn Pool.free(edit self, link: Link, keeping: Str? = none) fails Refusal | Damaged | PowerLost {
  claim if fails Refusal(_) { identical(self, old self) }
  claim @region.flushes <= old @region.flushes + 4 and @region.fences <= old @region.fences + 1

  // In a batch, it's the next change, and nothing is written or can be reserved yet.
  claim (@pending is none) == (old @pending is none)
  claim if old @pending is not none {
    identical(@region, old @region) and identical(@space, old @space)
  }

  claim if succeeds and old @pending is not none {
    @changes().last() is some(change)
      and @changes() == (old self).changes() + [change]
      and change.link.at == (old self).locate(link)
      and not change.is_move()
      and change.allocated == no_block
      and change.freed.first == (old self).link_word(change.link.at)
  }

  // Otherwise if it returns, its record is durable, even if the power has since been cut.
  claim if succeeds and (old self).is_recoverable() and old @pending is none {
    @is_recoverable()
      and @last_change() is some(change)
      and change.link.at == (old self).locate(link)
      and change.allocated == no_block
      and change.freed.first == (old @region).word(change.link.at)
      and bitmap.has_block((old self).bits(), change.freed)
  }

  // Of the bytes that blocks can have, it only changes the link's.
  claim if (old self).locate(link) returns link_at {
    every at in @layout.first_block_line * line_size..@region.bytes.size {
      @region.bytes[at] == (old @region).bytes[at] or 0 <= at - link_at < word_size
    }
  }

  @carry_out(@plan_free(link, keeping))
}

fn Pool.plan_free(self, link: Link, keeping: Str?) -> Plan {
  claim if succeeds { @can_commit(result) and result.change.allocated == no_block }
  claim if succeeds {
    result.change.link.at == @locate(link)
      and result.change.freed.first == @link_word(result.change.link.at)
      and result.change.freed != no_block
  }

  link_at = @locate(link)
  @region.prefetch_to_write(link_at / line_size)
  kept_field = keeping.map(name => position_of(@layout.schema.fields, name))
  freed = @extent_to_free(link_at)
  var heir = 0
  for field in 0..@layout.schema.fields.size {
    owned = @target_of(field_at(freed.first, field)) else continue
    if kept_field != field { fail Refusal.owns_blocks }
    heir = owned.first
  }

  change = Change { link: Relink { at: link_at, target: heir }, freed }
  Plan { sequence: @sequence_for_change(), change }
}

// A block's own size is checked against the bitmap, so that a damaged one can't free its neighbors.
fn Pool.extent_to_free(self, link_at: Int) -> Extent {
  claim if succeeds {
    @layout.has_block_lines(result.first, result.lines) and @has_block(result)
  }

  block = @target_of(link_at) else fail Refusal.empty_link
  @region.prefetch_to_write(block.first)  // Freed lines are the first to be reserved again.
  extent = @extent_of(block.first, block.size)
  if not @is_block(extent) { fail Damaged.block }
  extent
}
