# Notes

## Open questions about the spec
None.

## Rules that must always hold
1. After a crash, a block is either allocated, filled and linked, or free and unlinked.
2. A publication, a free or a move that has returned survives every later crash. In a batch, that's once the commit has returned.
3. A reservation that isn't published always returns to free space.
4. Recovering a second time changes nothing further, even if the first was interrupted.
5. No two blocks or reservations share a byte, so writing one note never spoils another.
6. Each operation needs only a few flushes beyond the block's own lines, however large the block or the pool is. A whole batch takes at most six fences, and flushes at most its blocks' own lines, eight more for each change, and another eight.
7. Opening reads the bitmap and what the latest batch recorded, and never walks the notes.
8. After any crash, even one during recovery, a batch has happened whole or not at all, and whole if its commit returned, whatever is done afterwards.
9. A batch that's abandoned or lost spoils no note and costs no space, and its handles never lead to another note.
10. After any crash, a move has happened whole or not at all.
11. A move changes no note's data, spoils no handle, and leaves the count of blocks and the free bytes as they were.
12. Saving time or memory changes nothing about what a crash keeps or loses.
13. After any move, with or without a crash, a root still leads to every block.
14. A move that leaves a block where it is writes nothing.

## Other rules
- In a crash, an unflushed line may vanish, survive, or survive in part, in aligned words of 8 bytes. A flush counts only once a fence has followed it.
- A block never has two owners, so blocks form trees. To cite another note, put its title or number in the data.
- The links' names are given when a region is formatted, and are stored in it.
- A pool needn't survive a damaged record. A damaged redo record is taken for a torn one.
- A pool needn't notice a handle from another region.
- A publication is refused unless its reservation has been filled to the end, so a block never shows an earlier one's bytes.
- A refused publication cancels its reservation.
- Published data isn't edited in place. To change a note, publish its replacement.
- A block that still owns others can't be freed, unless they're all under the one field that's kept.
- A `Block` stays good across crashes. Once it's freed or replaced it's refused, even if its lines have been reused, unless that was in a batch which is then abandoned or lost.
- A `Block`, a reservation or a batch is only for the pool that it came from. Using a reservation or a batch in an earlier or later opening of its region panics, so cancel or abandon it in the old pool, and before `reopen`, which counts as an opening even if it fails.
- Once the power is cut, later calls of `reserve`, `publish`, `free`, `move`, `follow`, `read`, `begin_batch` and `commit_batch` all fail with `PowerLost`. `fill`, `cancel` and `abandon_batch` never fail.
- A block keeps its lines, even in a move, so a reservation can be refused while enough bytes are free in separate runs.
- Freeing stays cheap, so it doesn't erase, and nor does replacing or canceling. Only a copy of the live notes in a new region is free of deleted text.
- `format` erases any pool that's there, but not the old notes' bytes. If a crash interrupts it, the region holds the old contents, no pool, or the new pool.
- `format` accepts any region that leaves a line for blocks. With seven fields or more even an empty block takes several, so such a pool may have room for none.
- A schema can't repeat a name among its roots, or among its fields. Neither the schema nor the region's size can change after formatting.
- Damage that no crash could cause is reported as `Damaged` where it's noticed, but it isn't always noticed or repaired. Notes have no checksum.
- A pool has one batch at a time, and every change made meanwhile belongs to it. Beginning another is refused, and leaves the first open.
- In a batch, each call is checked and answered as if the earlier changes had been made. A refused call leaves the batch open, with those changes.
- A reservation can be made before a batch and published in it, or stay open past its end. One that's canceled in a batch is free at once.
- Space that a batch frees can't be reserved until it ends, and `free_bytes` leaves it out until then.
- Only free space limits a batch. It may borrow 64 bytes for each change and 128 more, in any runs, until it ends. A commit that can't borrow enough is refused for space, and abandons the batch.
- A reservation and a commit get the same refusal for space, `:out_of_space`, whose text says what each of them needs.
- A batch's time grows in proportion to its size, apart from what its moves have to read.
- Outside a batch, a free works in a full pool.
- Pools that were saved before there were batches open, and take batches.
- A plain move takes a block and all that it owns to an empty link, and leaves the source empty.
- In a move along a field, the source takes over what that field led to, and the field takes over what the destination led to. What's under the block's other fields goes with it.
- A move to the link that the block is already in succeeds and writes nothing. So does a move along a field to that same field of the block, wherever it is in its list. Neither is one of a batch's changes, and any other move is one.
- Every other move into the block, or into what goes with it, is refused with `:into_itself`.
- A move checks the source's block and name, the destination's, and then the field's name. Then it's refused for an empty source, for a plain move's occupied destination, and for going into itself, in that order.
- A move to a block's field reads the links of all that goes with the moved block, so its time grows with that, in a batch too. A move to a root doesn't. There's no index of owners.
- Outside a batch, a move works in a full pool, and takes at most six flushes and two fences, however much the block owns.
- Pools that were saved before there were moves open, and take moves.
