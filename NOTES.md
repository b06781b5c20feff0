# Notes

## Open questions about the spec
None.

## Rules that must always hold
1. After any crash, even one during recovery, each publication, free, move or batch has happened whole or not at all. With or without a crash, it leaves every block either allocated, filled and reached from a root, or free and unlinked.
2. A change that has returned survives every later crash, whatever is done afterwards. In a batch, that's once the commit has returned.
3. A reservation that isn't published, or a batch that's abandoned or lost, costs no space and spoils no note. Such a batch's handles never lead to another note.
4. Recovering a second time changes nothing further, even if the first was interrupted.
5. No two blocks or reservations share a byte, so writing one note never spoils another.
6. Each operation needs only a few flushes beyond the block's own lines, however large the block or the pool is. A move takes at most six flushes and two fences, however much the block owns. A whole batch takes at most six fences, and flushes at most its blocks' own lines, eight more for each change, and another eight.
7. Opening reads the bitmap and what the latest batch recorded, and never walks the notes.
8. A move changes no note's data, spoils no handle, and leaves the count of blocks and the free bytes as they were. One that leaves a block where it is writes nothing.
9. A crash keeps each line that has been flushed and then fenced. Any other may vanish, survive, or survive in part, in aligned words of 8 bytes, whatever the simulation does to save time or memory.

## Other rules
These are the ones that neither SPEC.md nor README.md gives.

**Formatting**
- The schema is stored in the region, and can't repeat a name among its roots, or among its fields. Neither it nor the region's size can change after formatting.
- `format` erases any pool that's there. If a crash interrupts it, the region holds the old contents, no pool, or the new pool.
- `format` accepts any region that leaves a line for blocks. With seven fields or more even an empty block takes several, so such a pool may have room for none.

**Blocks and handles**
- A publication is refused unless its reservation has been filled to the end, so a block never shows an earlier one's bytes. A refused publication cancels its reservation.
- Once a block is freed or replaced, its handle is refused, even if its lines have been reused, unless that was in a batch which is then abandoned or lost.
- A `Block`, a reservation or a batch is only for the pool that it came from, and a pool in another region needn't notice the mistake. Using a reservation or a batch in an earlier or later opening of its own region panics, and `reopen` counts as an opening even if it fails.

**Failures**
- Once the power is cut, `reserve`, `publish`, `free`, `move`, `follow`, `read`, `begin_batch` and `commit_batch` all fail with `PowerLost`. `fill`, `cancel` and `abandon_batch` never fail.
- Damage that no crash could cause is reported as `Damaged` where it's noticed, and needn't be repaired.
- The text of `:out_of_space` says both what a reservation needs and what a commit needs.
- A move checks the source's block and name, the destination's, and then the field's name. Then it's refused for an empty source, for a plain move's occupied destination, and for going into itself, in that order.

**Batches**
- A pool has one batch at a time. Beginning another is refused, and leaves the first open.
- A reservation can be made before a batch and published in it, or stay open past its end. One that's canceled in a batch is free at once.
- `free_bytes` leaves out the space that a batch has freed, until the batch ends.
- Only free space limits a batch. It may borrow 64 bytes for each change and 128 more, until it ends.
- A batch's time grows in proportion to its size, apart from what its moves have to read.
