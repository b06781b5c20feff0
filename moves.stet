// Moves, which take a published block from one link to another. Only links change.
part of blockpool

// Moves the block that `source` leads to, with all that it owns, to `destination`, in one step. The
// destination has to be empty, unless the move is `along` one of the block's fields, as in a list.
// Then the source takes over what that field led to, and the field takes over what the destination
// led to. A move to the link that the block is already in changes nothing.
//
// The destination can't be in the block, or in what goes with it. To see to that, a move to a field
// reads the links of all that goes with the block.
pub fn Pool.move(edit self, source: Link, destination: Link, along: Str? = none)
    fails Refusal | Damaged | PowerLost {
  record = @plan_move(source, destination, along) else return
  if @pending is none { @commit(record) } else { @add_to_batch(record) }
}

// Makes every check, and changes nothing. Returns none if the block is already there.
fn Pool.plan_move(self, source: Link, destination: Link, along: Str?) -> Record? {
  source_at = @locate(source)
  destination_at = @locate(destination)
  field = along.map(name => position_of(@layout.schema.fields, name))
  block = @target_of(source_at) else fail Refusal.empty_link
  if source_at == destination_at { return none }

  var at_source = Relink { at: source_at, target: 0 }, at_field = no_relink
  if field is some(position) {
    at = field_at(block.first, position)
    at_source.target = @target_of(at)?.first else 0
    at_field = Relink { at, target: @target_of(destination_at)?.first else 0 }
  } else if @link_word(destination_at) != 0 {
    fail Refusal.occupied_link
  }

  if destination is :field(owner, _) and @leads_to(block.first, owner.first, except: at_field.at) {
    fail Refusal.into_itself
  }

  // The block already owns itself, or overlaps another. Recovery would refuse such a record.
  if at_field.at == source_at or at_field.at == destination_at { fail Damaged.block }
  Record {
    sequence: @sequence_for_change(),
    link_at: destination_at,
    target: block.first,
    second: at_source,
    third: at_field,
  }
}

// Whether the block at the line `wanted` is the one at `top`, or is reached from it by any links
// but the one at the offset `except`. No block records its owner, so this has to search downward.
fn Pool.leads_to(self, top: Size, wanted: Size, except: Size) -> Bool {
  var unvisited: List<Size> = [top]
  for _ in 0..@block_count + 1 {
    first = unvisited.pop() else return false
    if first == wanted { return true }
    for field in 0..@layout.schema.fields.size {
      at = field_at(first, field)
      if at != except and @target_of(at) is some(owned) { unvisited.push(owned.first) }
    }
  }

  fail Damaged.block  // It has seen more blocks than there are, so some links meet or make a loop.
}
