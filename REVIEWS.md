# Reviews
Gaps 2, 7 and 8 below have since been mended, and README.md now warns of 10. The owner has accepted the others as limits.

## 2027-01-08, at 4a1bbf4 (after moves were added)
**No bug found.** Five known gaps could hurt a user, and are listed below for the owner.

### What was tried
- 50,000 random runs against a new model, with 11 million publications, frees and moves, in and out of batches, and 1.6 million reopenings. They had every kind of crash, cuts during recovery, full pools, reservations left open, 0 to 15 fields, odd names and regions that end partway through a line. Links, data, old handles, the kind of each refusal, the counts and a move's flushes all agreed.
- Pools that the version before moves saved after a crash at each step of a batch. All opened and took moves.
- A saved pool cut short at every length, which is always refused, and one kept inside a note of another. Flipping each bit of a small pool's used lines caused no panic or hang.
- The ticket's case 8 (10 ms), and two million moves in one batch, with a crash and a reopening (1.5 s).
- Speed against the version before moves. test/notebook.stet is no slower, and test/large_batch.stet is about 3% slower.

### Known gaps, for the owner to decide
README.md or NOTES.md names each of these, and each was seen. "The ticket's pool" has 4,096 bytes, with A, B and C published in that order as a list at "notes", and then R at B's "remarks".

1. **Moving a large tree to a field again and again can take minutes.** In 64 MiB, publish a note at "notes". Then repeat: publish a note at "archive", move "notes" to its "remarks", and move "archive" to "notes". 20,000 rounds take 1 s, 40,000 take 4 s, and 200,000 take 102 s. Reordering a note with 200,000 remarks takes 1 ms a move, against 0.2 µs with none. The ticket limits only a move's flushes and fences, but the one for batches asked that a batch's time grow in proportion to its size. It's an open question in NOTES.md.
2. **Moving a note to the end of its list is refused if it's already last.** In the ticket's pool, a move from B's "next" to C's "next", along "next", fails with `:into_itself`. Nothing is lost, but a caller has to allow for that case. It's an open question in NOTES.md.
3. **A full pool takes a move, but not a batch of one move.** Fill the ticket's pool with 54 more notes, and in a batch move B's "remarks" to A's "remarks". The move succeeds, and then the commit is refused for space and undoes it. The tickets allow that.
4. **Damage can lose a note without a word.** In the ticket's pool, move A's "next" and then "notes" to "archive", both along "next", and reopen it. Flip the lowest bit of byte 64, in the newest record, and open those bytes. No damage is reported and there are still 4 blocks, but no link leads to A. The owner has accepted this for records. Flipped bits elsewhere can go unnoticed too, since notes have no checksum.
5. **After going back to a saved copy, a later handle can read another note.** Save the ticket's pool's bytes, and publish D at "archive". Open the saved bytes, and publish E there. D's handle reads "E". The owner has accepted this for another region, and restoring a backup counts as one.

### What README.md calls proved
In a scratch copy, each of these slips gave wrong answers and still left every claim proved. The committed code has none of them, and README.md now says that these jobs are only tested.
- `commit_batch` drops a batch that has only moves, and returns as if it had committed.
- A move outside a batch writes its record, but not its links.
- `Pool.open` doesn't apply the records, unless there's a batch to finish.

## 2027-01-08, at da49b33 (a second look at the same code)
**No bug found.** The five gaps above still stand, and six more are listed below for the owner.

### What was tried
All of it was run from another project that imports the package.
- The simulated region by itself, against a new model: 20,000 random runs, compared at 1.1 million points under every kind of crash. They had regions of 0 to 300,000 bytes, unaligned and overlapping stores, stores between a flush and its fence, power cuts, and extreme seeds and line numbers. The bytes and `lines_at_risk` always agreed.
- Formatting over a pool that's in use, with the same schema and with others, cut at every step: 59,400 crashes. Each left the old pool, no pool or a working new one.
- Opening and recovering a region that hadn't crashed, just after each kind of change and with a batch open.
- 2,880 crashes around the move to huge pages, in and out of batches.
- A note of over 4 GiB, with notes, a batch and a move beyond it. Also a note of 100 MB filled a byte at a time (0.7 s), a million reservations open at once (1.2 s), and a field's name of 5 MB.
- A pool with 500,000 holes that are just too short and one that fits, through 500,000 rounds of a reservation, a refusal and a batch (0.5 s). Five million abandoned batches and canceled reservations lost no space, and ran in 2 MiB.

### Gaps, for the owner to decide
Each was seen. README.md or NOTES.md names 6, 9 and 10, and doesn't warn of the others. Unless it says otherwise, a pool has the ticket's names.

6. **A handle or a reservation that's kept too long can reach another note.** Publish A in a new pool, format its region, open it and publish B. A's handle reads "B". Or reserve 3 bytes in a new pool, open `Region.from_bytes` of its bytes, and reserve 3 there. Filling the old reservation in the new pool fills the new one, which then publishes with that data. Both are accepted limits, like gap 5.
7. **Reopening in a helper can copy the whole region.** Write `fn restart(edit pool: Pool) { pool = Pool.open(pool.region.after_crash(:lose_all)) }`, and have its caller catch a failure and go on. In 1 GiB, 500 rounds of a publication and a restart take 44 s and 2 GiB. With a helper that takes the pool and returns the new one, they take 0.5 s and 32 MiB. One program that kept its pool in a record made the copy even with no `catch`, though smaller ones didn't. README.md says that the memory is reused "if you don't use the old pool again", so this is the nearest thing to a bug. It isn't counted as one, since Stet keeps an `edit` argument in case the call fails, and `stet check` warns the caller of that copy.
8. **A very large note needs about three times its size in memory.** In 1 GiB, fill a note of 1,000 MiB in pieces of 1 MiB, and publish it and then a small one. The peak is 3,027 MiB, where README.md's notebook takes 1,085 MiB in a region of that size.
9. **A half-empty pool can refuse a short note.** In 4,096 bytes, publish 58 notes of one letter by turns at "notes" and "archive", and free those at "archive". 1,856 bytes are free, but reserving 33 is refused, even after a reopening.
10. **A saved pool still holds deleted text.** Publish "secret" and free it. `region.bytes` still contains it, and does after `format` too. NOTES.md says so of `format` alone. That matters if the file is passed on.
11. **A call's time grows with the number of roots.** With 10,000 roots, publishing a note at each and reading it back takes 0.14 s. With 100,000 it takes 14 s. The tickets only ask for a few roots.
