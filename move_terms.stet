// The words in which claims describe a move, and what a block owns.
part of blockpool

// Whether the move asks for the block to be where it is.
spec fn Pool.is_in_place(self, source: Link, destination: Link, along: Str?) -> Bool {
  @locate(source) returns source_at
    and @locate(destination) returns destination_at
    and (destination_at == source_at
      or (destination is :field(owner, name)
        and owner.first == @target_at(source_at)
        and along == name))
}

// The offset of the field that a move from that link goes along, or `no_link` for a plain move.
spec fn Pool.along_at(self, source_at: Int, along: Str?) -> Int {
  name = along else return redo.no_link
  field = @layout.schema.fields.find_where(known => known == name) else return redo.no_link
  offset_of_field(@target_at(source_at), field)
}

spec fn offset_of_field(first: Int, field: Int) -> Int {
  first * line_size + fields_offset + field * word_size
}

spec fn Pool.target_at(self, at: Int) -> Int {
  if at < 0 or at > Int.max_value() { return 0 }
  if @pending is some(pending) and pending.changed_target(at) is some(target) { return target }
  if at <= @region.bytes.size - word_size { Int(@region.word(at)) } else { 0 }
}

// Whether the change makes just that move, and doesn't put the block under itself. A plain move's
// `along` has no target, so its destination has to be empty.
spec fn Pool.is_move_for(
  self,
  change: Change,
  source: Link,
  destination: Link,
  along: Str?,
) -> Bool {
  @locate(source) returns source_at
    and @locate(destination) returns destination_at
    and change.allocated == no_block
    and change.freed == no_block
    and change.link.at == destination_at
    and change.link.target == @target_at(source_at)
    and change.link.target != 0
    and change.source.at == source_at
    and change.source.target == (if along is none { 0 } else { @target_at(change.along.at) })
    and change.along.at == @along_at(source_at, along)
    and change.along.target == @target_at(destination_at)
    and (along is none) == (change.along == no_relink)
    and if destination is :field(owner, _) {
      @never_reaches(change.link.target, owner.first, change.along.at)
    }
}

// Whether the destination is a link that the move would take along with the block.
spec fn Pool.goes_with_block(self, source: Link, destination: Link, along: Str?) -> Bool {
  @locate(source) returns source_at
    and destination is :field(owner, name)
    and not (owner.first == @target_at(source_at) and along == name)
    and not @never_reaches(@target_at(source_at), owner.first, @along_at(source_at, along))
}

// Whether that many links lead from one block to another, without the one at the offset `except`.
spec fn Pool.reaches(self, from: Int, to: Int, except: Int, steps: Int) -> Bool {
  if steps <= 0 { return from == to }
  any field in 0..@layout.schema.fields.size {
    at = offset_of_field(from, field)
    at != except and @target_at(at) != 0 and @reaches(@target_at(at), to, except, steps - 1)
  }
}

spec fn Pool.never_reaches(self, from: Int, to: Int, except: Int) -> Bool {
  every steps: Int { not @reaches(from, to, except, steps) }
}

spec fn Pool.none_reaches(self, blocks: [Size], to: Int, except: Int) -> Bool {
  every from in blocks { @never_reaches(from, to, except) }
}

spec fn Pool.is_dead_end(self, from: Int, field: Int, to: Int, except: Int) -> Bool {
  at = offset_of_field(from, field)
  at == except or @target_at(at) == 0 or @never_reaches(@target_at(at), to, except)
}

proof fn all_dead_ends(pool: Pool, from: Int, to: Int, except: Int) {
  require from != to
  require every field in 0..pool.layout.schema.fields.size {
    pool.is_dead_end(from, field, to, except)
  }

  claim pool.never_reaches(from, to, except)
}

spec fn Pool.reaches_within(self, from: Int, to: Int, except: Int, most: Int) -> Bool {
  any steps in 0..most + 1 { @reaches(from, to, except, steps) }
}

proof fn one_link_further(pool: Pool, from: Int, owner: Int, field: Int, except: Int, steps: Int) {
  spec at = offset_of_field(owner, field)

  require 0 <= field < pool.layout.schema.fields.size, at != except, pool.target_at(at) != 0
  require steps >= 0

  claim if pool.reaches(from, owner, except, steps) {
    pool.reaches(from, pool.target_at(at), except, steps + 1)
  }

  if steps == 0 { return }
  prove every first in 0..pool.layout.schema.fields.size {
    next = pool.target_at(offset_of_field(from, first))
    if pool.reaches(next, owner, except, steps - 1) {
      pool.reaches(next, pool.target_at(at), except, steps)
    }
  } by {
    one_link_further(
      pool,
      pool.target_at(offset_of_field(from, first)),
      owner,
      field,
      except,
      steps - 1,
    )
  }
}
