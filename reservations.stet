// Reservations, which set space aside for a block while its data is written.
part of blockpool

// What the pool knows of an open reservation. In a spare slot `first` is 0, as no block's is.
type Draft { first: Size, size: Size, filled: Size = 0 }

// Sets aside a block for `size` bytes of data. This writes nothing to the region.
pub fn Pool.reserve(edit self, size: Size) -> Reservation fails Refusal | PowerLost {
  claim identical(@region, old @region)
  claim if succeeds { @unfilled(result) == size }

  @check_power()
  extent = @space.allocate(@lines_for(size)) else fail Refusal.out_of_space

  // If two extents overlap, they share the later of their first lines.
  prove every draft in @drafts {
    draft.first == 0 or draft.end(@layout) <= extent.first or extent.end() <= draft.first
  } by {
    shared = max(draft.first, extent.first)
    prove not ((old self).space.has(shared) and (old self).is_reserved(shared))
  }

  prove (old self).space.has(extent.first), (old self).space.has(extent.end() - 1)
  @region.prefetch_to_write(extent.first)
  @prefetch_block(u64(extent.first), 1)
  slot = @spare_slots.pop() else {
    @drafts.push(Draft { first: 0, size: 0 })
    @drafts.size - 1
  }

  @drafts[slot] = Draft { first: extent.first, size }
  Reservation { first: extent.first, slot, opening: @region.openings }
}

// How many more bytes the reservation needs before it can be published.
pub fn Pool.unfilled(self, reservation: Reservation) -> Int {
  draft = @draft_for(reservation)
  draft.size - draft.filled
}

// Writes the next bytes of a reservation's data.
pub fn Pool.fill(edit self, reservation: Reservation, bytes: [u8]) {
  require bytes.size <= @unfilled(reservation)

  spec start =
    reservation.first * line_size + old @data_offset() + (old @drafts)[reservation.slot].filled

  claim if @region.has_power { @region.bytes[start..start + bytes.size] == bytes }
  claim @unfilled(reservation) == (old self).unfilled(reservation) - bytes.size
  claim @last_record() == (old self).last_record()

  // It changes no byte outside the reservation, and so no other note.
  claim every at in 0..@region.bytes.size {
    @region.bytes[at] == (old @region).bytes[at] or @holds(reservation, at / line_size)
  }

  data_at = reservation.first * line_size + @data_offset()
  edit draft = @drafts[reservation.slot]
  @region.store(data_at + draft.filled, bytes)
  draft.filled += bytes.size
  prove @bits() == (old self).bits()
  proof writing_blocks(old self, self)
}

// Returns a reservation to free space.
pub fn Pool.cancel(edit self, take reservation: Reservation) {
  claim identical(@region, old @region)
  claim every line: Int {
    @space.has(line) == ((old self).space.has(line) or (old self).holds(old reservation, line))
  }

  draft = @close_reservation(take reservation)
  @space.release(@extent_of(draft.first, draft.size))
}

fn Pool.close_reservation(edit self, take reservation: Reservation) -> Draft {
  claim @is_set_aside(@extent_of(result.first, result.size))
  claim every change in @changes() {
    change.allocated.is_apart(@extent_of(result.first, result.size))
  }

  draft = @draft_for(reservation)
  Reservation { slot, .. } = take reservation
  prove every change in @changes() {
    change.allocated.is_apart(@extent_of(draft.first, draft.size))
  } by {
    shared = max(change.allocated.first, draft.first)
    prove not (change.allocated.has(shared) and @is_reserved(shared))
  }

  @drafts[slot].first = 0
  @spare_slots.push(slot)
  draft
}

// A reopened pool is likely to pick the same slot and lines again, so those aren't enough to go by.
fn Pool.draft_for(self, reservation: Reservation) -> Draft {
  if reservation.opening == @region.openings
      and @drafts.get(reservation.slot) is some(draft)
      and draft.first == reservation.first {
    return draft
  }

  panic("the reservation is from another pool")
}
