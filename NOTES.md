# Notes

## Open questions about the spec
- **What may a crash do to an unflushed line?** The spec says that it may vanish. We assume worse: it may also survive, or survive in part, in aligned words of 8 bytes. A flush counts only once a fence has followed it.
- **May a block have two owners?** We say no, since "free and unlinked" couldn't be kept without finding every link to a block. Blocks form trees. To cite another note, put its title or number in the data.
- **What is a "named" link field?** We take it literally: the names are given when a region is formatted, and are stored in it.
- **How few are "few flushes"?** We take it as the block's own lines, plus a small number that doesn't depend on the size of the block or the pool.

## Rules that must always hold
1. After a crash, a block is either allocated, filled and linked, or free and unlinked.
2. A publication or a free that has returned survives every later crash.
3. A reservation that isn't published always returns to free space.
4. Recovering a second time changes nothing further, even if the first was interrupted.
5. No two blocks or reservations share a byte, so writing one note never spoils another.
6. Each operation needs only a few flushes beyond the block's own lines.
7. Opening reads the bitmap, and never walks the notes.
