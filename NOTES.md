# Notes

## Open questions
- Should `mirror` and `init` refuse a place in *another* store's log/, store/ or decoder/? They'd have
  to look at folders that the command line doesn't name, which package.stet doesn't allow, so they
  don't. That store passes over what they leave, unless it's in log/ and named as a segment is, with
  ten digits or more. Then it's reported as damaged until that's removed.

## Rules that must always hold
1. Applying the feed to a plain copy gives exactly the committed table. Once the feed has been
   trimmed, that copy starts from a snapshot.
2. A row that only moved, or that ends a transaction as it began, produces no event.
3. Work that was rolled back, or never committed, shows neither in the table nor in the feed.
4. A kill or a power cut never makes the feed repeat or skip a transaction.
5. Log that the decoder or the store still needs is never discarded.
6. A transaction that was reported as committed is never lost.
7. A damaged file is reported, and never turned into wrong rows.
8. A consumer that resumes with its mark ends up with exactly the decoded table, or is refused.
9. A mark that the feed printed is accepted for as long as the table as of that transaction is the
   same, and no later line has been trimmed. So the way that a mark is worked out can never change.
10. Wherever a script is cut, no part of a statement is committed.
11. A reader never sees a record that its writer may still take back.
12. Once an `ack` is reported, no line that it needs is discarded until that consumer is moved or
    forgotten.
13. A snapshot, with the feed after it applied, gives exactly the decoded table.
14. No trim ever makes a reader skip a line without being told.
15. After a kill or a power cut, a `trim`, `ack` or `forget` has happened wholly or not at all.
16. `feed` never splits a transaction, and never succeeds with nothing printed while a line is left.
    So its portions, end to end, are exactly the feed.
17. A portion has at most `--limit` changes, unless it's a single transaction.
18. A number or mark that's refused without `--limit` is refused in the same way with it.
19. A command stays with the store that it began with, or exits 3, wherever that store's path comes
    to lead. So a reported commit is in that store, and no other store is harmed.
20. A portion's time doesn't grow in step with the feed that's left after it, apart from lines that
    were decoded before there were signposts.

## Other rules
- A row is a key and a value, so one that's given another key is a deletion and an insert.
- A log that has lost a reported or decoded commit is damaged, and every command that needs that
  part of it says so. A torn record after those is dropped as uncommitted.
- That rests on `store/last_commit`, which is written at each commit but only synced when the
  script ends. If it's missing or can't be read, that's no error, and the next writer mends it. So
  if a power cut or damage sets it back, *and* the end of the log is damaged before the next `run`
  or `decode`, the commits there that it no longer covers are dropped unnoticed.
- After a crash or a disk error, `run` or `decode` may first have to copy one segment, and needs room
  for it. If a sync has failed, a power cut before then can take back a commit that `get`, `scan` or
  `status` showed, but never one that was reported or is in the feed.
- A file from another store is damage. Stores that were made before there were ids all have the same
  one, so they can't be told apart, and a value that's made to look like a record can make their torn
  log look damaged.
- Files from two copies of one store aren't told apart. One's log is taken for the other's if its
  commits fit the bookmark, and the feed is then wrong. Nor is an older record of consumers noticed,
  if it's put back.
- A store that an earlier build made can be used as it is, but that build can't use it afterward.
- `decode` reports it as damage if the bookmark is older than the decoder's page file or the last
  trim, or if the log has too many or too few commits to fit the bookmark.
- A writer that's killed or fails may have committed one more transaction than it reported.
  `status` tells.
- Every commit takes the next number, even if it changed no row, so the feed's numbers have gaps.
- A transaction's events, and the rows of `scan` and `mirror`, are in the byte order of their keys.
- Deleting or moving a row that doesn't exist does nothing.
- Blank lines in a script, and those that begin with `#`, are skipped. A line may end in CR LF.
- A mistake stops a script. Earlier commits stay, and an open transaction is never committed. The
  same goes for input that ends inside a transaction, which is also what's reported if it's cut there
  partway through a `put`, `delete` or `move`.
- A second writer, decoder or mirror waits for the first. Readers don't wait for them to finish,
  and however many readers there are, a commit only waits for those that are already reading.
- `trim`, `ack` and `forget` take turns with each other, so an `ack` may wait for a long `trim`.
- If the record of consumers is damaged or lost, `ack`, `forget` and `consumers` exit 4 as `trim`
  does, until the store is restored. There's no way to start the record afresh.
- The log grows for as long as the decoder isn't run. Only `trim` discards any of the feed.
- `trim` copies the lines that it keeps, and needs room for them meanwhile. If it's killed, the next
  one removes what it left. The space comes back once the readers that began before it are done.
- A consumer only holds a trim back if there's a line after its number. Transactions that changed no
  row don't count.
- `snapshot`, and a new `mirror` of a trimmed store, read the decoder's page file and the log as well
  as the feed, and report damage there.
- If a trim overtakes `mirror --ack` after it has saved its copy, the copy stays, and it exits 1 as
  "trimmed". That can't happen to a name that's already at or before the copy's transaction.
- A bookmark from before `mirror` checked its whole copy has no checksum until the next commit is
  decoded. Until then, marks and snapshots read all of the feed that's kept.
- Resuming the feed after a transaction that hasn't been decoded is an error. With a mark, the
  message says that the store may have been restored. A right mark is accepted again once the
  restored store has been decoded that far.
- A portion ends before the first line that doesn't fit, even if a later one would. `--limit` may be
  as large as you like.
- `feed --limit` stops reading once its portion is complete, so damage further on may only be
  reported by a later portion. Without a limit, the lines before the damage may be printed first.
  `ack` reads as much as a portion of one line does.
- The empty table's mark is 0000000000000000. `--mark` without `--after` is checked against that.
- A mark has 64 bits, and guards against accidents. Rows could be crafted to give two tables the
  same one.
- `mirror` leaves its file alone if it isn't a copy, or wouldn't end up as the decoded table. Remove
  the file to start afresh. It can't be in the store's log/, store/ or decoder/, even through links.
  A link into a folder that doesn't exist exits 3, wherever that would be.
- If its store is moved or switched before the copy is saved, `mirror` exits 3 and saves nothing.
- A store's log/, store/ and decoder/ may be links to other places in its folder. No other name in
  it can be a link.
- `init` replaces an empty folder with a new one, which keeps its mode but not its group or ACL. So
  it can't be given `.`, a link or a mount point.
- Freed space is used again, but page files never shrink.
