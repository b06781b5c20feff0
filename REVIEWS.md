# Reviews

## 2027-01-08, at 4a1bbf4 (after moves were added)
**No bug found.** Five known gaps could hurt a user, and are listed below for the owner.

### What was tried
- 50,000 random runs against a new model, with 11 million publications, frees and moves, in and out of batches, and 1.6 million reopenings. They had every kind of crash, cuts during recovery, full pools, reservations left open, 0 to 15 fields, odd names and regions that end partway through a line. Links, data, old handles, the kind of each refusal, the counts and a move's flushes all agreed.
- Pools that the version before moves saved after a crash at each step of a batch. All opened and took moves.
- A saved pool cut short at every length, which is always refused, and one kept inside a note of another. Flipping each bit of a small pool's used lines caused no panic or hang.
- The ticket's case 8 (10 ms), and two million moves in one batch, with a crash and a reopening (1.5 s).
- Speed against the version before moves. test/notebook.stet is no slower, and test/large_batch.stet is about 3% slower.

### Known gaps, for the owner to decide
README.md or NOTES.md names each of these, and each was seen. "The ticket's pool" has 4,096 bytes, with A, B and C published in that order as a list at "notes", and then R at B's "remarks".

1. **Moving a large tree to a field again and again can take minutes.** In 64 MiB, publish a note at "notes". Then repeat: publish a note at "archive", move "notes" to its "remarks", and move "archive" to "notes". 20,000 rounds take 1 s, 40,000 take 4 s, and 200,000 take 102 s. Reordering a note with 200,000 remarks takes 1 ms a move, against 0.2 µs with none. The ticket limits only a move's flushes and fences, but the one for batches asked that a batch's time grow in proportion to its size. It's an open question in NOTES.md.
2. **Moving a note to the end of its list is refused if it's already last.** In the ticket's pool, a move from B's "next" to C's "next", along "next", fails with `:into_itself`. Nothing is lost, but a caller has to allow for that case. It's an open question in NOTES.md.
3. **A full pool takes a move, but not a batch of one move.** Fill the ticket's pool with 54 more notes, and in a batch move B's "remarks" to A's "remarks". The move succeeds, and then the commit is refused for space and undoes it. The tickets allow that.
4. **Damage can lose a note without a word.** In the ticket's pool, move A's "next" and then "notes" to "archive", both along "next", and reopen it. Flip the lowest bit of byte 64, in the newest record, and open those bytes. No damage is reported and there are still 4 blocks, but no link leads to A. The owner has accepted this for records. Flipped bits elsewhere can go unnoticed too, since notes have no checksum.
5. **After going back to a saved copy, a later handle can read another note.** Save the ticket's pool's bytes, and publish D at "archive". Open the saved bytes, and publish E there. D's handle reads "E". The owner has accepted this for another region, and restoring a backup counts as one.

### What README.md calls proved
In a scratch copy, each of these slips gave wrong answers and still left every claim proved. The committed code has none of them, and README.md now says that these jobs are only tested.
- `commit_batch` drops a batch that has only moves, and returns as if it had committed.
- A move outside a batch writes its record, but not its links.
- `Pool.open` doesn't apply the records, unless there's a batch to finish.
