# Notes

## Open questions
- Should `decode` save a checksum in a bookmark that has none, even with nothing new to decode? Only
  builds from before `mirror` checked its whole copy left such a bookmark. The store's marks are
  right, but resuming with them reads the whole feed until `decode` finds one more commit.

## Rules that must always hold
1. Applying the feed to a plain copy gives exactly the committed table.
2. A row that only moved, or that ends a transaction as it began, produces no event.
3. Work that was rolled back, or never committed, shows neither in the table nor in the feed.
4. A kill or a power cut never makes the feed repeat or skip a transaction.
5. Log that the decoder or the store still needs is never discarded.
6. A transaction that was reported as committed is never lost.
7. A damaged file is reported, and never turned into wrong rows.
8. A consumer that resumes with its mark ends up with exactly the decoded table, or is refused.
9. A mark that the feed printed is accepted for as long as the table as of that transaction is the
   same. So the way that a mark is worked out can never change.
10. Wherever a script is cut, no part of a statement is committed.
11. A reader never sees a record that its writer may still take back.

## Other rules
- A row is a key and a value, so one that's given another key is a deletion and an insert.
- A log that has lost a reported or decoded commit is damaged, and every command that needs that
  part of it says so. A torn record after those is dropped as uncommitted.
- That rests on `store/last_commit`, which is written at each commit but only synced when the
  script ends. If it's missing or can't be read, that's no error, and the next writer mends it. So
  if a power cut or damage sets it back, *and* the end of the log is damaged before the next `run`
  or `decode`, the commits there that it no longer covers are dropped unnoticed.
- After a crash or a disk error, `run` or `decode` may first have to copy one segment, and needs room
  for it. If a sync has failed, a power cut before then can take back a commit that `get`, `scan` or
  `status` showed, but never one that was reported or is in the feed.
- A file from another store is damage. Stores that were made before there were ids all have the same
  one, so they can't be told apart, and a value that's made to look like a record can make their torn
  log look damaged.
- Files from two copies of one store aren't told apart. One's log is taken for the other's if its
  commits fit the bookmark, and the feed is then wrong.
- A store that an earlier build made can be used as it is, but that build can't use it afterward.
- `decode` reports it as damage if the bookmark is older than the decoder's page file, or if the log
  has too many or too few commits to fit the bookmark.
- A writer that's killed or fails may have committed one more transaction than it reported.
  `status` tells.
- Every commit takes the next number, even if it changed no row, so the feed's numbers have gaps.
- A transaction's events, and the rows of `scan` and `mirror`, are in the byte order of their keys.
- Deleting or moving a row that doesn't exist does nothing.
- Blank lines in a script, and those that begin with `#`, are skipped. A line may end in CR LF.
- A mistake stops a script. Earlier commits stay, and an open transaction is never committed. The
  same goes for input that ends inside a transaction, which is also what's reported if it's cut there
  partway through a `put`, `delete` or `move`.
- A second writer, decoder or mirror waits for the first. Readers don't wait for them to finish.
- The log grows for as long as the decoder isn't run. Nothing trims the feed.
- Resuming the feed after a transaction that hasn't been decoded is an error. With a mark, the
  message says that the store may have been restored. A right mark is accepted again once the
  restored store has been decoded that far.
- The empty table's mark is 0000000000000000. `--mark` without `--after` is checked against that.
- A mark has 64 bits, and guards against accidents. Rows could be crafted to give two tables the
  same one.
- `mirror` leaves its file alone if it isn't a copy, or wouldn't end up as the decoded table. Remove
  the file to start afresh. It can't be in the store's log/, store/ or decoder/.
- `init` replaces an empty folder with a new one, which keeps its mode but not its group or ACL. So
  it can't be given `.`, a link or a mount point.
- Freed space is used again, but page files never shrink.
