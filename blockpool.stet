// A persistent allocator that allocates a block and links it from its owner in one crash-safe step.
//
// Reserve a block, fill it, and publish it into a named link. Each block is owned by exactly one
// link, which is either one of the pool's roots or a field of another block, and it can move to
// another link. To make several changes as one step, put them in a batch.
//
// This file has the public types. The calls are in its parts, each of which has one job.

pub module

part batches, blocks, changes, freeing, links, moves, opening, publishing, reservations
part move_terms, pool_terms

import ./bitmap
import ./free_space { Extent, FreeSpace }
import ./layout { Layout }
import ./memory { line_size, word_size }
import ./pending { Pending }
import ./redo { Change, Record, Relink, no_block, no_relink }
import ./region

pub type Region = region.Region
pub type Crash = region.Crash
pub type PowerLost = region.PowerLost
pub type Schema = layout.Schema
pub type FormatError = layout.FormatError
pub type NotFormatted = layout.NotFormatted
pub type Damaged = layout.Damaged

// Refers to a published block. It stays good across crashes, and once the block is freed it's
// refused, even if another block has taken its place. Use it only with the pool that it came from.
pub type Block { first: Size, sequence: u64, pub readonly size: Size }

pub Block is Equal

// A place that can own a block, by its name in the schema.
pub type Link = root(Str) | field(Block, Str)

// What a publication does about a block that the link already leads to.
pub type Placement =
  | into_empty   // There mustn't be one.
  | before(Str)  // It moves, if there is one, to this field of the new block, as in a list.
  | replacing    // There has to be one. It's freed, and the new block takes over its fields.

// Space that's set aside but not yet durable. It has to be published or canceled, in the pool that
// it came from, and not in a later opening of the same region. A crash frees it.
pub unique type Reservation { first: Size, slot: Size, opening: Int } must finish
  claim @first >= 1

// A pool's open batch. It has to be committed or abandoned, in the pool that it came from, and not
// in a later opening of the same region. A crash abandons it.
pub unique type Batch { opening: Int } must finish

// Why a call was refused. A refused call changes no block and no link.
pub type Refusal =
  | out_of_space
  | unknown_name(Text)
  | freed_block
  | not_filled
  | occupied_link
  | empty_link
  | owns_blocks
  | batch_is_open
  | into_itself

pub Refusal is Shown {
  fn text(self) -> Text {
    match self {
      :out_of_space => "the pool has no room: a reservation needs one free run, and a commit 64 free bytes for each change"
      :unknown_name(name) => "the schema has no such link as {name}"
      :freed_block => "the block has been freed"
      :not_filled => "the reservation hasn't been filled to its end"
      :occupied_link => "the link already leads to a block"
      :empty_link => "the link doesn't lead to a block"
      :owns_blocks => "the block still owns others, which would be left with no link"
      :batch_is_open => "the pool already has a batch that hasn't ended"
      :into_itself => "the block would own itself, and no root would lead to it"
    }
  }
}

pub type Pool {
  pub readonly region: Region,
  layout: Layout,
  space: FreeSpace,
  drafts: List<Draft> = [],
  spare_slots: List<Size> = [],  // Positions in `drafts`.
  last_sequence: Size,
  pending: Pending? = none,  // The open batch's changes.
  pub readonly block_count: Int,
}
  // No line is in two reservations, or is two of free, reserved and published.
  claim @are_drafts_apart()
  claim every line: Int { not (@space.has(line) and @is_reserved(line)) }
  claim if @region.has_power {
    every line: Int {
      if @space.has(line) or @is_reserved(line) { not @is_published(line) }
    }
  }
  claim every line: Int {
    if @space.has(line) { @layout.has_block_lines(line, 1) }
  }
  claim @layout.line_count * line_size <= @region.bytes.size
  claim if @region.has_power { bitmap.is_sound(@bits(), @layout) }
  claim @are_slots_spare()
  // A line that the open batch has published is none of those, and is in just one of its blocks.
  claim if @pending is some(pending) { @can_commit_all(pending.changes) }
  // Between calls, each line for blocks is one of the four.
  claim every pub method {
    if (old self).has_no_leak() { @has_no_leak() }
  }
  // No number is used again, so an old handle never matches a later block.
  claim every pub method { @last_sequence >= old @last_sequence }
  // No call that has the power to finish puts the header or the records at risk.
  claim every pub method {
    if (old self).is_recoverable() and @region.has_power { @is_recoverable() }
  }

pub fn Pool.schema(self) -> read Schema { @layout.schema }

// The bytes that are neither in a block nor reserved. They may be in several runs.
pub fn Pool.free_bytes(self) -> Int { @space.lines * line_size }

// Lets `steps` more stores, flushes and fences happen, and then cuts the region's power. The call
// that fails with PowerLost may or may not have made its change, but it never makes part of it.
// One that gets through its last fence succeeds, and is durable, even if the cut comes during it.
pub fn Pool.cut_power_after(edit self, steps: Size) { @region.cut_power_after(steps) }

// Once the power is off, a change may be only half applied, so nothing more can be read either.
fn Pool.check_power(self) {
  if not @region.has_power { fail PowerLost {} }
}
