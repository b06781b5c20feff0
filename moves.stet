// Moves, which take a published block from one link to another. Only links change.
part of blockpool

// Moves the block that `source` leads to, with all that it owns, to `destination`, in one step. The
// destination has to be empty, unless the move is `along` one of the block's fields, as in a list.
// Then the source takes over what that field led to, and the field takes over what the destination
// led to. A move to the link that the block is already in changes nothing, and nor does one along a
// field to that same field of the block.
//
// Otherwise the destination can't be in the block, or in what goes with it. To see to that, a move
// to a field reads the links of all that goes with the block.
pub fn Pool.move(edit self, source: Link, destination: Link, along: Str? = none)
    fails Refusal | Damaged | PowerLost {
  spec stays = (old self).is_in_place(source, destination, along)

  claim if stays or fails Refusal(_) { identical(self, old self) }
  claim @region.flushes <= old @region.flushes + 4 and @region.fences <= old @region.fences + 1

  // It's only refused as going into itself if the destination is a link that goes with the block.
  claim if fails Refusal(:into_itself) { (old self).goes_with_block(source, destination, along) }

  // It needs no space, and allocates and frees nothing.
  claim never fails Refusal(:out_of_space)
  claim identical(@space, old @space), @block_count == old @block_count
  claim if @region.has_power {
    every line in 0..@layout.line_count { @is_published(line) == (old self).is_published(line) }
  }

  // In a batch, it's the next change, and nothing is written yet.
  claim (@pending is none) == (old @pending is none)
  claim if old @pending is not none { identical(@region, old @region) }
  claim if succeeds and not stays and old @pending is not none {
    @changes().last() is some(change)
      and @changes() == (old self).changes() + [change]
      and (old self).is_move_for(change, source, destination, along)
  }

  // Otherwise if it returns, its record is durable, even if the power has since been cut.
  claim if succeeds and not stays and (old self).is_recoverable() and old @pending is none {
    @is_recoverable()
      and @last_change() is some(change)
      and (old self).is_move_for(change, source, destination, along)
  }

  // Of the bytes that blocks can have, it only changes those of its links.
  claim if (old self).locate(source) returns source_at
      and (old self).locate(destination) returns destination_at {
    every at in @layout.first_block_line * line_size..@region.bytes.size {
      @region.bytes[at] == (old @region).bytes[at]
        or 0 <= at - source_at < word_size
        or 0 <= at - destination_at < word_size
        or 0 <= at - (old self).along_at(source_at, along) < word_size
    }
  }

  plan = @plan_move(source, destination, along) else return
  @carry_out(plan)
}

// Makes every check, and changes nothing. Returns none if the block is already there.
fn Pool.plan_move(self, source: Link, destination: Link, along: Str?) -> Plan? {
  claim never fails Refusal(:out_of_space)
  claim if fails Refusal(:into_itself) { @goes_with_block(source, destination, along) }
  claim if succeeds { (result is none) == @is_in_place(source, destination, along) }
  claim if succeeds and result is some(plan) {
    @can_commit(plan) and @is_move_for(plan.change, source, destination, along)
  }

  source_at = @locate(source)
  destination_at = @locate(destination)
  field = along.map(name => position_of(@layout.schema.fields, name))
  block = @target_of(source_at) else fail Refusal.empty_link
  if source_at == destination_at { return none }
  if destination is :field(owner, name) and owner.first == block.first and along == name {
    return none
  }

  var at_source = Relink { at: source_at, target: 0 }, at_field = no_relink
  if field is some(position) {
    at = field_at(block.first, position)
    at_source.target = @target_of(at)?.first else 0
    at_field = Relink { at, target: @target_of(destination_at)?.first else 0 }
  } else if @link_word(destination_at) != 0 {
    fail Refusal.occupied_link
  }

  if destination is :field(owner, _) and @leads_to(block.first, owner.first, except: at_field.at) {
    fail Refusal.into_itself
  }

  // The block already owns itself, or overlaps another. Recovery would refuse such a record.
  if at_field.at == source_at or at_field.at == destination_at { fail Damaged.block }
  link = Relink { at: destination_at, target: block.first }
  change = Change { link, source: at_source, along: at_field }
  Plan { sequence: @sequence_for_change(), change }
}

// Whether the block at the line `wanted` is the one at `top`, or is reached from it by any links
// but the one at the offset `except`. No block records its owner, so this has to search downward.
fn Pool.leads_to(self, top: Size, wanted: Size, except: Size) -> Bool {
  claim if succeeds { result != @never_reaches(top, wanted, except) }

  var unvisited: List<Size> = [top]
  for seen in 0..@block_count + 1 {
    invariant every block in unvisited { @reaches_within(top, block, except, seen) }
    invariant if @none_reaches(unvisited, wanted, except) { @never_reaches(top, wanted, except) }

    first = unvisited.pop() else return false
    if first == wanted { return true }
    spec others = unvisited
    for field in 0..@layout.schema.fields.size {
      invariant every block in unvisited { @reaches_within(top, block, except, seen + 1) }
      invariant if @none_reaches(unvisited, wanted, except) {
        @none_reaches(others, wanted, except)
          and every done in 0..field { @is_dead_end(first, done, wanted, except) }
      }

      at = field_at(first, field)
      if at != except and @target_of(at) is some(owned) {
        prove every steps in 0..seen + 1 {
          if @reaches(top, first, except, steps) { @reaches(top, owned.first, except, steps + 1) }
        } by {
          one_link_further(self, top, first, field, except, steps)
        }

        unvisited.push(owned.first)
      }
    }

    proof if @none_reaches(unvisited, wanted, except) { all_dead_ends(self, first, wanted, except) }
  }

  fail Damaged.block  // It has seen more blocks than there are, so some links meet or make a loop.
}
