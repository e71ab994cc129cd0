# rowfeed

A small table store whose log holds only byte changes to pages, and a decoder that turns that log
back into row inserts, updates and deletions. A row that only moved makes no event, and neither does
rolled-back work. Build it with `stet build -o rowfeed`, and put that on your PATH.

```sh
rowfeed init fund
rowfeed run fund <<'END'
put m1 Ann,41000
move m1
begin
delete m1
rollback
begin
put m1 Ann,43500
put m2 Bo,38000
commit
END
rowfeed decode fund
rowfeed feed fund
rowfeed mirror fund members.txt
```

`feed` prints a line for each transaction that changed a row. Transaction 2 only moved one.

```json
{"transaction":1,"changes":[{"op":"insert","key":"m1","before":null,"after":"Ann,41000"}]}
{"transaction":3,"changes":[{"op":"update","key":"m1","before":"Ann,41000","after":"Ann,43500"},{"op":"insert","key":"m2","before":null,"after":"Bo,38000"}]}
```

## Commands

| Command | What it does |
|-|-|
| `init STORE` | Makes a store in a new or empty folder. It takes `--page-size` (4096) and `--segment-size` (4194304), in bytes |
| `run STORE` | Runs statements from standard input, and prints `committed N` as each commit becomes durable |
| `get STORE KEY`, `scan STORE` | Print one committed value, or every row as `KEY VALUE` |
| `decode STORE` | Adds new commits to the feed, from its bookmark on. With `--follow`, it goes on until it's stopped |
| `feed STORE` | Prints the feed. `--after N` starts after transaction N. `--marks` and `--mark M` are for consumers, as below |
| `mirror STORE FILE` | Brings a plain copy of the table up to date, from the feed alone |
| `status STORE` | Prints how far the store and the decoder have got |

The statements are `begin`, `commit`, `rollback`, `put KEY VALUE`, `delete KEY`, `move KEY`, which
relocates a row, and `tidy`, which packs every page. Outside `begin`, each is a transaction of its
own. A key has no spaces, and the value is the rest of the line. Both are UTF-8, of any length.

A `put`, `delete` or `move` needs a newline after it, even on the last line, since it may otherwise
have been cut short. Without one it's a mistake, and isn't carried out. A carriage return alone isn't
a newline. The other statements don't need one.

The exit code is 1 for a mistake in the input, a missing row or a refused mark, 2 for a wrong command
line, 3 if a file can't be used, and 4 if one is damaged.

## Consuming the feed

Start with `feed STORE --marks`. Each line then ends with a `mark` of 16 hexadecimal digits, which is
a checksum of the whole table after that transaction, and depends on those rows alone.

```json
{"transaction":1,"changes":[{"op":"insert","key":"a","before":null,"after":"1"}],"mark":"fdbaac19ed354597"}
```

Save each line's `transaction` and `mark` together with what you did with it, and resume with
`feed STORE --after N --mark M`. Ignore a last line that has no newline.

If the table as of N doesn't have mark M, `feed` prints nothing and exits with 1. The store may have
been restored from a backup, after which it uses its numbers again. Run `decode` and try once more,
since the restored feed may just be behind. If you're still refused, your copy has work that the
store has lost. Keep it if you need that work, and build a new one from `feed STORE --marks`, or go
back to an earlier copy of yours whose number and mark are accepted. Don't get past a refusal by
leaving out `--mark`, since `--after` alone can't notice a restore.

## Restoring a store

There's no repair command, so a damaged store has to be restored from a backup. Restore only a whole
folder: stop the commands that use the store, move its folder away, and put the backup in its place.
Never copy single files back, or a backup over what's there, since files from two copies of one store
aren't told apart. Then run `decode` before the consumers resume.

## How it works

- **The store** (`heap`, `store`) cuts rows into fragments in slotted pages. It logs the bytes that
  differ, and whether each transaction was committed or rolled back. No record says what a row is.
- **The decoder** (`decoder`, `row_diff`) replays that log on its own page images. At a commit, it
  reassembles the rows whose cells differ, before and after, and compares them by key.
- **The feed** (`feed`) is synced first, and then published by saving the bookmark. Readers stop at
  the bookmark, so a kill between the two steps shows nothing twice.
- **The last commit** (`last_commit`) is also noted outside the log, so that a log that has lost its
  end is reported, and isn't taken for one that a crash tore. If the log goes beyond that note, its
  last segment is saved again before anything is built on it, in case a sync of it failed.
- **Log is discarded** (`retention`) once the store's and the decoder's page files are both past it.

Both keep their pages in memory, and load them at each start. A transaction has to fit in memory
too, along with a segment of log and as much again of the feed. With a million rows (180 MB),
loading them takes about 1.5 s, decoding that takes about 1 s and 800 MB, and opening the store
takes about 0.4 s.

## What's proved

Each of these is about one step, and none says that the step can't panic. That they add up across
restarts, crashes and other processes is only tested.

**Commits**
- `committed N` is printed only after a record that says "commit N" has been written at the
  writer's place in the log, and synced. N is one more than the commit before.
- That record reads back as it was written, and replaying it gives exactly the pages that the table
  was reading. Finding the records in the log's files, and where they end, is only tested.
- A commit makes the working pages the committed ones. No other record changes those, and a
  rollback leaves nothing behind in the pages. A writer never starts inside an earlier writer's
  transaction.
- The store only commits at `commit`, or after a statement that's outside a transaction. Reading the
  statements is only tested.
- A line with no newline never puts, deletes or moves a row. Finding the newline is only tested.
- A segment of the log is read only through a handle that has taken its lock, and hasn't let go. That
  the lock keeps a writer out is only tested.
- Before a writer starts, or the bookmark moves, the note has been read and covers the log that far,
  or else a segment has been saved again. That it's the right segment is only tested.

**Rows**
- Tidying a page keeps every cell in its slot with the same bytes. Making, filling or freeing a cell
  leaves the others alone. That's for a well-formed page, which a blank one is and each of those
  edits keeps. That `put`, `delete` and `move` make the right edits is only tested.
- If the pages hold one table before a transaction and another after it, there's exactly one event,
  with the right values, for each row that differs, and none for any other. So a row that only moved
  makes no event. That the store's pages hold the table that they should, with no key twice, is
  only tested.
- Applying those events to the old table succeeds, and gives exactly the new one.

**The feed**
- For every commit that the bookmark passes, the decoder compares the rows. The batch that it writes
  has just the commits that changed one, each once, in order and under its own number.
- A batch goes where the published feed ends, and is synced before its bookmark is saved. Its rows
  come to less than a segment, apart from its last transaction's. Measuring them is only tested.
- The decoder starts from the bookmark that it read, and goes on from the one that it saved. Each
  one that it saves is further on in the log, and its transaction and feed size are no lower.
- Reading the feed back, `--after`, the JSON and `mirror`'s file are only tested.

**Marks**
- The table's checksum depends on its rows alone. Adding a transaction's events to it gives the next
  table's, and taking them off gives the one before.
- With `--mark`, `feed` prints a line or succeeds only if that's the mark that it worked out for
  `--after`. It calls a mark wrong only if it worked out another, or the feed doesn't reach that far.
  That it works the mark out from the right transactions, and prints the right ones, is only tested.

**Discarding log**
- Only the decoder saves the decoder's page file, and never with a position beyond its bookmark. A
  segment is removed only if it's before the positions just read from both the store's and the
  decoder's page file. The files' names, and the pages in them, are only tested.

## What's only tested

- The table, the feed and the plain copy agree with a simple model, on generated work.
- A consumer that resumes with its mark is refused if its table wasn't the store's, and otherwise ends
  up with the decoded table. That's tried on generated work before and after a restore.
- A script that's cut at any byte has just its whole statements carried out.
- No transaction is lost, repeated or skipped. That's tried with a simulated kill, power cut or disk
  error at each file operation, with a kill and then a failed sync, with several commands at once,
  and with real kills.
- The locks. A writer, a decoder, a mirror and a reader are each held up at every file operation
  while others overtake them, and a reader is held up at each while a writer adds a record whose
  sync then fails.
- A changed byte, a cut file or a lost segment is either reported or makes no difference, whether or
  not the log has been decoded. So is a file from another store, or a page from an earlier save.
  NOTES.md has the cases that aren't covered.
- A store that the first build wrote still works.

## What's checked at run time

Checksums, the order of commits and the shape of each row. Also that the log reaches the last commit
that was noted, and that the log and the decoder's page file agree with the bookmark. `mirror`
checks its whole copy against a checksum of the table, which the bookmark carries, and `feed`
checks a consumer's mark against the same.
