// A persistent allocator that allocates a block and links it from its owner in one crash-safe step.
//
// Reserve a block, fill it, and publish it into a named link. Each block is owned by exactly one
// link, which is either one of the pool's roots or a field of another block, and it can move to
// another link. To make several changes as one step, put them in a batch.

pub module

part batches, blocks, links, move_terms, moves, opening, pool_terms, reservations

import ./bitmap
import ./free_space { Extent, FreeSpace }
import ./layout { Layout }
import ./memory { line_size, word_size }
import ./pending { Pending }
import ./redo { Change, Record, Relink, no_block, no_relink }
import ./region

pub type Region = region.Region
pub type Crash = region.Crash
pub type PowerLost = region.PowerLost
pub type Schema = layout.Schema
pub type FormatError = layout.FormatError
pub type NotFormatted = layout.NotFormatted
pub type Damaged = layout.Damaged

// Refers to a published block. It stays good across crashes, and once the block is freed it's
// refused, even if another block has taken its place. Use it only with the pool that it came from.
pub type Block { first: Size, sequence: u64, pub readonly size: Size }

pub Block is Equal

// A place that can own a block, by its name in the schema.
pub type Link = root(Str) | field(Block, Str)

// What a publication does about a block that the link already leads to.
pub type Placement =
  | into_empty   // There mustn't be one.
  | before(Str)  // It moves, if there is one, to this field of the new block, as in a list.
  | replacing    // There has to be one. It's freed, and the new block takes over its fields.

// Space that's set aside but not yet durable. It has to be published or canceled, in the pool that
// it came from, and not in a later opening of the same region. A crash frees it.
pub unique type Reservation { first: Size, slot: Size, opening: Int } must finish
  claim @first >= 1

// Why a call was refused. A refused call changes no block and no link.
pub type Refusal =
  | out_of_space
  | unknown_name(Text)
  | freed_block
  | not_filled
  | occupied_link
  | empty_link
  | owns_blocks
  | batch_is_open
  | into_itself

pub Refusal is Shown {
  fn text(self) -> Text {
    match self {
      :out_of_space => "the pool has no room: a reservation needs one free run, and a commit 64 free bytes for each change"
      :unknown_name(name) => "the schema has no such link as {name}"
      :freed_block => "the block has been freed"
      :not_filled => "the reservation hasn't been filled to its end"
      :occupied_link => "the link already leads to a block"
      :empty_link => "the link doesn't lead to a block"
      :owns_blocks => "the block still owns others, which would be left with no link"
      :batch_is_open => "the pool already has a batch that hasn't ended"
      :into_itself => "the block would own itself, and no root would lead to it"
    }
  }
}

// A publication, a free or a move that has passed its checks.
type Plan {
  sequence: Size,  // The number of its record, or of its batch.
  change: Change,
  pushed_to: Int? = none,  // The field of a new block that gets the link's old target.
}

pub type Pool {
  pub readonly region: Region,
  layout: Layout,
  space: FreeSpace,
  drafts: List<Draft> = [],
  spare_slots: List<Size> = [],  // Positions in `drafts`.
  last_sequence: Size,
  pending: Pending? = none,  // The open batch's changes.
  pub readonly block_count: Int,
}
  // No line is in two reservations, or is two of free, reserved and published.
  claim @are_drafts_apart()
  claim every line: Int { not (@space.has(line) and @is_reserved(line)) }
  claim if @region.has_power {
    every line: Int {
      if @space.has(line) or @is_reserved(line) { not @is_published(line) }
    }
  }
  claim every line: Int {
    if @space.has(line) { @layout.has_block_lines(line, 1) }
  }
  claim @layout.line_count * line_size <= @region.bytes.size
  claim if @region.has_power { bitmap.is_sound(@bits(), @layout) }
  claim @are_slots_spare()
  // A line that the open batch has published is none of those, and is in just one of its blocks.
  claim if @pending is some(pending) { @can_commit_all(pending.changes) }
  // Between calls, each line for blocks is one of the four.
  claim every pub method {
    if (old self).has_no_leak() { @has_no_leak() }
  }
  // No number is used again, so an old handle never matches a later block.
  claim every pub method { @last_sequence >= old @last_sequence }
  // No call that has the power to finish puts the header or the records at risk.
  claim every pub method {
    if (old self).is_recoverable() and @region.has_power { @is_recoverable() }
  }

pub fn Pool.schema(self) -> read Schema { @layout.schema }

// The bytes that are neither in a block nor reserved. They may be in several runs.
pub fn Pool.free_bytes(self) -> Int { @space.lines * line_size }

// Lets `steps` more stores, flushes and fences happen, and then cuts the region's power. The call
// that fails with PowerLost may or may not have made its change, but it never makes part of it.
// One that gets through its last fence succeeds, and is durable, even if the cut comes during it.
pub fn Pool.cut_power_after(edit self, steps: Size) { @region.cut_power_after(steps) }

// Allocates a filled reservation and makes the link lead to it, in one step. If this returns, the
// block survives every later crash, though in a batch that waits for the commit. If it's refused,
// the reservation is canceled.
pub fn Pool.publish(
  edit self,
  take reservation: Reservation,
  link: Link,
  placement: Placement = :into_empty,
) -> Block fails Refusal | Damaged | PowerLost {
  claim if fails Refusal(_) { identical(@region, old @region) }
  claim if succeeds { (old self).unfilled(old reservation) <= 0 }
  claim every line: Int {
    if (old self).holds(old reservation, line) {
      if fails Refusal(_) {
        @space.has(line)
      } else if succeeds and @region.has_power {
        if @pending is none { @is_published(line) } else { @is_in_batch(line) }
      }
    }
  }

  // A block's number is new, or is its batch's, and the records have already used it up.
  claim if succeeds {
    result.sequence == @last_sequence
      and @last_sequence == old @last_sequence + Int(old @pending is none)
  }

  // In a batch, it's the next change, and nothing is written but its own lines.
  claim if old @pending is not none {
    @region.flushes == old @region.flushes
      and @region.fences == old @region.fences
      and every at in 0..@region.bytes.size {
        @region.bytes[at] == (old @region).bytes[at]
          or (old self).holds(old reservation, at / line_size)
      }
  }

  claim (@pending is none) == (old @pending is none)
  claim if fails Refusal(_) { @changes() == (old self).changes() }
  claim if succeeds and old @pending is not none {
    @changes().last() is some(change)
      and @changes() == (old self).changes() + [change]
      and change.link.at == (old self).locate(link)
      and change.link.target == result.first
      and change.allocated == @extent_of(result.first, result.size)
      and change.freed.first
        == if placement is :replacing { (old self).link_word(change.link.at) } else { 0 }
  }

  // Otherwise if it returns, its record is durable, even if the power has since been cut.
  claim if succeeds and (old self).is_recoverable() and old @pending is none {
    @is_recoverable()
      and @last_change() is some(change)
      and change.link.at == (old self).locate(link)
      and change.link.target == result.first
      and change.allocated == @extent_of(result.first, result.size)
      and change.freed.first
        == if placement is :replacing { (old @region).word(change.link.at) } else { 0 }
  }

  // Of the bytes that blocks can have, it only changes its own and the link's.
  claim if (old self).locate(link) returns link_at {
    every at in @layout.first_block_line * line_size..@region.bytes.size {
      @region.bytes[at] == (old @region).bytes[at]
        or 0 <= at - link_at < word_size
        or (old self).holds(old reservation, at / line_size)
    }
  }

  claim if succeeds {
    @region.flushes
      <= old @region.flushes + @lines_for(result.size) + if placement is :replacing { 6 } else { 4 }
  }

  claim @region.fences <= old @region.fences + 2
  claim before redo.commit(_, _, _, _) { Pool.save_block returned _ }

  draft = @close(take reservation)
  plan = @plan_publication(draft, link, placement) catch e {
    @space.release(@extent_of(draft.first, draft.size))
    fail e
  }

  if @pending is none {
    @save_block(draft, plan)
    @commit(plan)
  } else {
    @publish_in_batch(draft, plan)
  }

  Block { first: draft.first, sequence: u64(plan.sequence), size: draft.size }
}

// Frees the block that a link leads to and unlinks it, in one step. If `keeping` names one of its
// fields, the link takes over what that field leads to, as when a note leaves the middle of a list.
// Its other fields have to be empty.
pub fn Pool.free(edit self, link: Link, keeping: Str? = none) fails Refusal | Damaged | PowerLost {
  claim if fails Refusal(_) { identical(self, old self) }
  claim @region.flushes <= old @region.flushes + 4 and @region.fences <= old @region.fences + 1

  // In a batch, it's the next change, and nothing is written or can be reserved yet.
  claim (@pending is none) == (old @pending is none)
  claim if old @pending is not none {
    identical(@region, old @region) and identical(@space, old @space)
  }

  claim if succeeds and old @pending is not none {
    @changes().last() is some(change)
      and @changes() == (old self).changes() + [change]
      and change.link.at == (old self).locate(link)
      and not change.is_move()
      and change.allocated == no_block
      and change.freed.first == (old self).link_word(change.link.at)
  }

  // Otherwise if it returns, its record is durable, even if the power has since been cut.
  claim if succeeds and (old self).is_recoverable() and old @pending is none {
    @is_recoverable()
      and @last_change() is some(change)
      and change.link.at == (old self).locate(link)
      and change.allocated == no_block
      and change.freed.first == (old @region).word(change.link.at)
      and bitmap.has_block((old self).bits(), change.freed)
  }

  // Of the bytes that blocks can have, it only changes the link's.
  claim if (old self).locate(link) returns link_at {
    every at in @layout.first_block_line * line_size..@region.bytes.size {
      @region.bytes[at] == (old @region).bytes[at] or 0 <= at - link_at < word_size
    }
  }

  plan = @plan_free(link, keeping)
  proof adding(self, plan)
  if @pending is none { @commit(plan) } else { @add_to_batch(plan.change) }
}

// Makes every check, and changes nothing.
fn Pool.plan_publication(self, draft: Draft, link: Link, placement: Placement) -> Plan {
  proved require @layout.has_block_lines(draft.first, @lines_for(draft.size))

  claim if succeeds {
    @can_commit(result) and result.change.allocated == @extent_of(draft.first, draft.size)
  }

  claim if succeeds {
    result.change.freed.first
      == if placement is :replacing { @link_word(result.change.link.at) } else { 0 }
  }

  link_at = @locate(link)
  @region.prefetch_to_write(link_at / line_size)
  if draft.filled < draft.size { fail Refusal.not_filled }
  sequence = @sequence_for_change()
  change = Change {
    link: Relink { at: link_at, target: draft.first },
    allocated: @extent_of(draft.first, draft.size),
  }

  match placement {
    :into_empty => {
      if @link_word(link_at) != 0 { fail Refusal.occupied_link }
      Plan { sequence, change }
    }
    :before(name) => Plan { sequence, change, pushed_to: position_of(@layout.schema.fields, name) }
    :replacing => Plan { sequence, change: Change { ..change, freed: @extent_to_free(link_at) } }
  }
}

fn Pool.plan_free(self, link: Link, keeping: Str?) -> Plan {
  claim if succeeds { @can_commit(result) and result.change.allocated == no_block }
  claim if succeeds {
    result.change.link.at == @locate(link)
      and result.change.freed.first == @link_word(result.change.link.at)
      and result.change.freed != no_block
  }

  link_at = @locate(link)
  @region.prefetch_to_write(link_at / line_size)
  kept_field = keeping.map(name => position_of(@layout.schema.fields, name))
  freed = @extent_to_free(link_at)
  var heir = 0
  for field in 0..@layout.schema.fields.size {
    owned = @target_of(field_at(freed.first, field)) else continue
    if kept_field != field { fail Refusal.owns_blocks }
    heir = owned.first
  }

  change = Change { link: Relink { at: link_at, target: heir }, freed }
  Plan { sequence: @sequence_for_change(), change }
}

// A batch's changes share the number that it took when it began.
fn Pool.sequence_for_change(self) -> Size {
  if @pending is none { @next_sequence() } else { @last_sequence }
}

// No pool lasts long enough to use up the numbers, so only a damaged record can have the last one.
fn Pool.next_sequence(self) -> Size { Size.of(@last_sequence + 1) else fail Damaged.record }

// A block's own size is checked against the bitmap, so that a damaged one can't free its neighbors.
fn Pool.extent_to_free(self, link_at: Int) -> Extent {
  claim if succeeds {
    @layout.has_block_lines(result.first, result.lines) and @has_block(result)
  }

  block = @target_of(link_at) else fail Refusal.empty_link
  @region.prefetch_to_write(block.first)  // Freed lines are the first to be reserved again.
  extent = @extent_of(block.first, block.size)
  if not @is_block(extent) { fail Damaged.block }
  extent
}

// Completes a new block and makes it durable, which has to happen before its record is written.
fn Pool.save_block(edit self, draft: Draft, plan: Plan) {
  proved require draft.first >= @layout.first_block_line

  claim @bits() == (old self).bits()
  claim @region.fences <= old @region.fences + 1
  claim if succeeds and (old self).is_recoverable() { @is_recoverable() }
  claim memory.is_same_outside(
    @region.bytes,
    old @region.bytes,
    draft.first * line_size,
    draft.first * line_size + @data_offset(),
  )
  claim if succeeds {
    Region.persist_words(first: draft.first, count: (old self).lines_for(draft.size)) returned _
  }

  claim if succeeds {
    every line in draft.first..draft.first + @lines_for(draft.size) { @region.is_durable(line) }
  }

  (lines, words) = (@lines_for(draft.size), @data_offset() / word_size)
  @region.persist_words(draft.first, lines, words, (image, position) => {
    plan.header_word(draft, position, link_at => image.load_le64(link_at))
  })

  proof writing_blocks(old self, self)
}

fn Pool.commit(edit self, plan: Plan) {
  proved require plan.change.has_durable_block(@region)
  proved require @pending is none, @can_commit(plan), @is_set_aside(plan.change.allocated)

  claim if succeeds and (old self).is_recoverable() {
    @is_recoverable()
      and @last_record() == Record { sequence: plan.sequence, content: :change(plan.change) }
  }

  claim succeeds or not @region.has_power
  claim @region.fences <= old @region.fences + 1
  claim plan.change.spares_blocks(@layout, old @region.bytes, @region.bytes)
  claim if @region.has_power {
    every line in 0..@layout.line_count {
      @is_published(line)
          == (((old self).is_published(line) or plan.change.allocated.has(line))
            and not plan.change.freed.has(line))
        and @space.has(line) == ((old self).space.has(line) or plan.change.freed.has(line))
    }
  }

  redo.commit(edit @region, @layout, plan.sequence, plan.change)
  proof if @region.has_power {
    bitmap.remarking(
      (old self).bits(),
      bitmap.bitmap_in(@region.bytes, @layout),
      @layout,
      plan.change.allocated,
      plan.change.freed,
    )
  }

  proof if plan.change.freed != no_block {
    bitmap.a_block_is_used((old self).bits(), @layout, plan.change.freed)
  }

  proof if (old self).is_recoverable() {
    layout.same_layout(old @region.bytes, @region.bytes, @layout)
  }

  @last_sequence = plan.sequence
  if plan.change.allocated != no_block { @block_count += 1 }
  if plan.change.freed != no_block {
    @block_count -= 1
    @space.release(plan.change.freed)
  }
}

// Once the power is off, a change may be only half applied, so nothing more can be read either.
fn Pool.check_power(self) {
  if not @region.has_power { fail PowerLost {} }
}
