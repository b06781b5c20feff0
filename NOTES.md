# Notes

## Open questions about the spec
- **What may a crash do to an unflushed line?** The spec says that it may vanish. We assume worse: it may also survive, or survive in part, in aligned words of 8 bytes. A flush counts only once a fence has followed it.
- **May a block have two owners?** We say no, since "free and unlinked" couldn't be kept without finding every link to a block. Blocks form trees. To cite another note, put its title or number in the data.
- **What is a "named" link field?** We take it literally: the names are given when a region is formatted, and are stored in it.
- **How few are "few flushes"?** We take it as the block's own lines, plus a small number that doesn't depend on the size of the block or the pool.
- **Must a pool survive a damaged redo record?** The spec only speaks of crashes, so we take a damaged record for a torn one. If it's the newest, recovery replays the one before it alone, and so undoes part of a finished change without a word. One flipped bit can then leave a link to free lines, which later shows another note. A second copy of each record would prevent that, for a new format and one more flush in each change.
- **Must a handle from another region be noticed?** We say no. A `Block` or a reservation is taken for this pool's own if its place and numbers happen to match, and then reads or changes the wrong note. That goes for a copy of a pool too, for a reservation that's kept across `Region.from_bytes`, and for a `Block` that's kept across `format`. Telling them apart needs an id from the caller, or a random one, for which every importer would have to grant a port.

## Rules that must always hold
1. After a crash, a block is either allocated, filled and linked, or free and unlinked.
2. A publication or a free that has returned survives every later crash.
3. A reservation that isn't published always returns to free space.
4. Recovering a second time changes nothing further, even if the first was interrupted.
5. No two blocks or reservations share a byte, so writing one note never spoils another.
6. Each operation needs only a few flushes beyond the block's own lines.
7. Opening reads the bitmap, and never walks the notes.

## Other rules
- A publication is refused unless its reservation has been filled to the end, so a block never shows an earlier one's bytes.
- A refused publication cancels its reservation.
- Published data isn't edited in place. To change a note, publish its replacement.
- A block that still owns others can't be freed, unless they're all under the one field that's kept.
- A `Block` stays good across crashes. Once it's freed or replaced it's refused, even if its lines have been reused.
- A `Block` or a reservation is only for the pool that it came from. Using a reservation in an earlier or later opening of its region panics, so after a crash, cancel it in the old pool.
- Once the power is cut, later calls of `reserve`, `publish`, `free`, `follow` and `read` all fail with `PowerLost`. `fill` and `cancel` never fail.
- Blocks never move, so a reservation can be refused while enough bytes are free in separate runs.
- `format` erases any pool that's there, but not the old notes' bytes. If a crash interrupts it, the region holds the old contents, no pool, or the new pool.
- `format` accepts any region that leaves a line for blocks. With seven fields or more even an empty block takes several, so such a pool may have room for none.
- A schema can't repeat a name among its roots, or among its fields. Neither the schema nor the region's size can change after formatting.
- Damage that no crash could cause is reported as `Damaged` where it's noticed, but it isn't always noticed or repaired. Notes have no checksum.
