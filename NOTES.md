# Notes

README.md explains the terms that are used here.

## Rules that must always hold
1. Applying the feed to a plain copy gives exactly the committed table, as far as that's been decoded.
   The copy may start from a snapshot, and has to once the feed has been trimmed.
2. A row that only moved, or that ends a transaction as it began, produces no event.
3. Work that was rolled back or never committed shows neither in the table nor in the feed. Nor does
   a part of a statement in a script that was cut, or a record that its writer may still take back.
4. A kill or a power cut never loses a commit that was reported, and never makes the feed repeat or
   skip a transaction. After one, a `trim`, `ack` or `forget` has happened wholly or not at all.
5. Log that the decoder or the store still needs is never discarded.
6. A damaged file is reported, and never turned into wrong rows.
7. A consumer that resumes with its mark ends up with exactly the decoded table, or is refused. A
   mark that the feed printed is accepted for as long as the table as of that transaction is the
   same, and no later line has been trimmed. So the way that a mark is worked out can never change.
8. No trim makes a reader skip a line without being told. Once an `ack` is reported, no line that it
   needs is discarded until that consumer is moved or forgotten.
9. `--limit` only cuts the feed into portions, and has no bearing on whether or how a number or mark
   is refused. A portion is whole transactions with at most that many changes, or else a single one.
   It's never empty while a line is left, so the portions, end to end, are exactly the feed.
10. A portion's time doesn't grow in step with the feed that's left after it, apart from lines that
    were decoded before there were signposts.
11. A command stays with the store that it began with, or exits 3, wherever that store's path comes
    to lead. So a reported commit is in that store, and no other store is harmed.

## Other rules

### Rows and scripts
- A row that's given another key is a deletion and an insert.
- A transaction's events, and the rows of `scan` and `mirror`, are in the byte order of their keys.
- Deleting or moving a row that doesn't exist does nothing.
- A mistake stops a script. Earlier commits stay, and an open transaction is never committed. The
  same goes for input that ends inside a transaction, which is also what's reported if it's cut there
  partway through a `put`, `delete` or `move`.

### Commands that run at the same time
- A second writer, decoder or mirror waits for the first. Readers don't wait for them to finish,
  and however many readers there are, a commit only waits for those that are already reading.
- `trim`, `ack` and `forget` take turns with each other, so an `ack` may wait for a long `trim`.
- If a trim overtakes `mirror --ack` after it has saved its copy, the copy stays, and it exits 1 as
  "trimmed". That can't happen to a name that's already at or before the copy's transaction.
- If its store is moved or switched before the copy is saved, `mirror` exits 3 and saves nothing.

### Crashes and damage
- A writer that's killed or fails may have committed one more transaction than it reported.
  `status` tells.
- After a crash or a disk error, `run` or `decode` may first have to copy one segment, and needs room
  for it. If a sync has failed, a power cut before then can take back a commit that `get`, `scan` or
  `status` showed, but never one that was reported or is in the feed.
- A log that has lost a reported or decoded commit is damaged, and every command that needs that
  part of it says so. A torn record after those is dropped as uncommitted.
- That rests on `store/last_commit`, which is written at each commit but only synced when the
  script ends. If it's missing or can't be read, that's no error, and the next writer mends it. So
  if a power cut or damage sets it back, *and* the end of the log is damaged before the next `run`
  or `decode`, the commits there that it no longer covers are dropped unnoticed.
- A file from another store is damage, but one from another copy of the same store may not be
  noticed. That copy's log is accepted if its commits fit the bookmark, and the feed is then wrong.
  An older record of consumers is accepted too.
- `decode` reports it as damage if the bookmark is older than the decoder's page file or the last
  trim, or if the log has too many or too few commits to fit the bookmark.
- If the record of consumers is damaged or lost, `trim`, `ack`, `forget` and `consumers` exit 4 and
  change nothing, until the store is restored. There's no way to start the record afresh.
- `snapshot`, and a new `mirror` of a trimmed store, read the decoder's page file and the log as well
  as the feed, and report damage there.
- `feed --limit` stops reading once its portion is complete, so damage further on may only be
  reported by a later portion. Without a limit, the lines before the damage may be printed first.
  `ack` reads as much as a portion of one line does.

### Consumers and copies
- `--mark` without `--after` is checked against the empty table's mark. `--limit` may be as large as
  you like.
- A mark has 64 bits, and guards against accidents. Rows could be crafted to give two tables the
  same one.
- A consumer only holds a trim back if there's a line after its number. Transactions that changed no
  row don't count.
- `mirror` leaves its file alone if it isn't a copy, or wouldn't end up as the decoded table. Remove
  the file to start afresh.

### Folders and space
- `mirror`'s file can't be in the store's log/, store/ or decoder/, even through links. A link into a
  folder that doesn't exist exits 3, wherever that would be.
- That check is limited to the store that's named: `mirror` and `init` don't refuse a place in
  *another* store's log/, store/ or decoder/. That store passes over what they leave, unless it's in
  log/ and named as a segment is, with ten digits or more. Then it's reported as damaged until that's
  removed.
- A store's log/, store/ and decoder/ may be links to other places in its folder. No other name in
  it can be a link.
- `init` replaces an empty folder with a new one, which keeps its mode but not its group or ACL. So
  it can't be given `.`, a link or a mount point.
- `trim` needs room for a copy of the lines that it keeps. If it's killed, the next one removes what
  it left. The space comes back once the readers that began before it are done.
- Freed space in pages is used again, but page files never shrink.

### Stores from earlier builds
- Such a store can be used as it is, but a build that wrote an older format can't use it afterward.
- Stores that were made before there were ids all have the same one, so their files can't be told
  apart, and a value that's made to look like a record can make their torn log look damaged.
- A bookmark from before there were marks has no checksum until the next commit is decoded. Until
  then, marks and snapshots read all of the feed that's kept.
