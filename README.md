# rowfeed

A small table store whose log holds only byte changes to pages, and a decoder that turns that log
back into row inserts, updates and deletions. A row that only moved makes no event, and neither does
rolled-back work. Build it with `stet build -o rowfeed`, and put that on your PATH.

## An example

```sh
rowfeed init fund
rowfeed run fund <<'END'
put m1 Ann,41000
move m1
begin
delete m1
rollback
begin
put m1 Ann,43500
put m2 Bo,38000
commit
END
rowfeed decode fund
rowfeed feed fund
rowfeed mirror fund members.txt
cat members.txt
```

`feed` prints a line for each transaction that changed a row. Every commit takes the next number, so
the feed's numbers have gaps. Transaction 2 only moved a row.

```text
committed 1
committed 2
rolled back
committed 3
decoded through 3
{"transaction":1,"changes":[{"op":"insert","key":"m1","before":null,"after":"Ann,41000"}]}
{"transaction":3,"changes":[{"op":"update","key":"m1","before":"Ann,41000","after":"Ann,43500"},{"op":"insert","key":"m2","before":null,"after":"Bo,38000"}]}
copied through 3
through 3
m1 Ann,43500
m2 Bo,38000
```

## Commands

| Command | What it does |
|-|-|
| `init STORE` | Makes a store in a new or empty folder. It takes `--page-size` (4096) and `--segment-size` (4194304), in bytes |
| `run STORE` | Runs statements from standard input, and prints `committed N` as each commit becomes durable |
| `get STORE KEY`, `scan STORE` | Print one committed value, or every row as `KEY VALUE` |
| `decode STORE` | Adds new commits to the feed, from its bookmark on. With `--follow`, it goes on until it's stopped |
| `feed STORE` | Prints the feed. `--after N` starts after transaction N. `--marks`, `--mark M` and `--limit K` are for consumers, as below |
| `snapshot STORE` | Prints `through N mark M`, and then the rows as `scan` would, as of the last decoded transaction or `--as-of N` |
| `mirror STORE FILE` | Brings a plain copy of the table up to date from the feed, or makes a new one. `--ack NAME` then acknowledges it |
| `ack STORE NAME N MARK` | Records that this consumer needs only the lines after N |
| `forget STORE NAME` | Removes a consumer |
| `consumers STORE` | Prints `trimmed through T`, and then `NAME at N` for each consumer |
| `trim STORE N` | Discards the lines numbered N or lower that no named consumer needs |
| `status STORE` | Prints how far the store and the decoder have got |

The statements are `begin`, `commit`, `rollback`, `put KEY VALUE`, `delete KEY`, `move KEY`, which
relocates a row, and `tidy`, which packs every page. Outside `begin`, each is a transaction of its
own. A key has no spaces, and the value is the rest of the line. Both are UTF-8, of any length.
Blank lines are skipped, and so are comments, which begin with `#`. A line may end in CR LF.

A `put`, `delete` or `move` needs a newline after it, even on the last line, since it may otherwise
have been cut short. Without one it's a mistake, and isn't carried out. A carriage return alone isn't
a newline. The other statements don't need one.

The exit code is 1 for a mistake in the input, a missing row or consumer, a refused mark, or a
transaction that's trimmed or not yet decoded. It's 2 for a wrong command line, 3 if a file can't be
used, and 4 if one is damaged.

## Consuming the feed

With `--marks` or `--mark`, each line of `feed` ends with a `mark` of 16 hexadecimal digits, which is
a checksum of the whole table after that transaction, and depends on those rows alone. The empty
table's is 0000000000000000.

```json
{"transaction":1,"changes":[{"op":"insert","key":"a","before":null,"after":"1"}],"mark":"fdbaac19ed354597"}
```

**To start a consumer,** load a snapshot, and acknowledge the number and mark on its first line under
a name of its own. That's 1 to 64 ASCII letters, digits, `-` or `_`, beginning with a letter. If the
`ack` is refused as "trimmed", a trim got in between, so take another snapshot.

```sh
(
  rowfeed snapshot fund > start.part &&
    mv start.part start.txt &&
    read -r _ number _ mark < start.txt &&
    rowfeed ack fund payroll "$number" "$mark"
)
```

Load `start.txt` only if that succeeds. A snapshot that was cut short, as by a full disk, looks like a
whole one and has a mark that's accepted, so only its exit code can tell you.

**To go on,** resume with `feed STORE --after N --mark M`, and save each line's `transaction` and
`mark` together with what you did with it. Ignore a last line that has no newline.

**To take a portion at a time,** add `--limit K`, where K is a whole number from 1 on, and ask again
until `feed` succeeds with nothing to print. A portion is as many whole lines as have at most K
inserts, updates and deletions in all, so a short one needn't be the last. A transaction is never
split: **if the next one alone has more than K changes, it's printed whole,** as a portion by itself.
To keep every portion within K, commit a large update as several transactions.

```sh
number=0 mark=0000000000000000  # or the ones that you saved, or a snapshot's
while true; do
  rowfeed feed fund --after "$number" --mark "$mark" --limit 10000 > portion || exit
  [ -s portion ] || break
  number=$(tail -n 1 portion | cut -d , -f 1 | cut -d : -f 2)
  mark=$(tail -c 19 portion | cut -c 1-16)
  load portion "$number" "$mark" || exit  # yours, which saves the three together
done
```

This acknowledges nothing. A call takes a few milliseconds more than its own lines do, however much
feed is left, so a million changes take about 7 s in portions of 1,000. The exception is lines that an
earlier build decoded, where each call reads the rest of those, at about 1 s for each gigabyte.

**To acknowledge,** run `ack STORE NAME N MARK` once that's safely saved, and never before, since the
lines up to N may then be discarded. It only holds trims back, so always resume with your own saved
number and mark. An `ack` may move back as well as forward, and is refused whenever a portion from
there would be. `mirror STORE FILE --ack NAME` does all of this for a plain copy.

**To retire a consumer,** stop it and run `forget STORE NAME`. Until then it holds back every trim.

If the table as of N doesn't have mark M, `feed` prints nothing and exits with 1. The store may have
been restored from a backup, after which it uses its numbers again. Run `decode` and try once more,
since the restored feed may just be behind. If you're still refused, your copy has work that the
store has lost. Keep it if you need that work, and build a new one from a snapshot, or go
back to an earlier copy of yours whose number and mark are accepted. Don't get past a refusal by
leaving out `--mark`, since `--after` alone can't notice a restore.

## Trimming the feed

`trim STORE N` prints `trimmed through T`, where T is the last line that's ever been discarded, or 0.
Then it prints `held by NAME at K` for each consumer that needs a line numbered N or lower. It can
run beside `run` and `decode --follow`, but first restart any that an earlier build is running.

From then on, `feed`, `snapshot`, `ack` and `mirror` refuse a number or a copy from before T as
"trimmed", and so does plain `feed`. Everything from T on is as it was. So give every consumer a name
before the first trim. To keep the table as of a valuation, acknowledge its transaction under a name
too. If the record of consumers is damaged or lost, `trim` exits with 4 and discards nothing.

## Restoring a store

There's no repair command, so a damaged store has to be restored from a backup. Restore only a whole
folder: stop the commands that use the store, move its folder away, and put the backup in its place.
Never copy single files back, or a backup over what's there, since files from two copies of one store
aren't told apart. Then run `decode` before the consumers resume. The record of consumers goes back
with the rest, so have each of them `ack` again before the next trim.

## Switching stores

You can point a link at another store, or rename a store's folder, at any time. A command that's
running goes on with the store that it began with, or exits with 3. So restart `run` and
`decode --follow` to move them to the other one.

## Limits

- Stop a store's commands before you take a backup. A copy of a busy store can be damaged even though
  `cp` succeeds.
- The log grows for as long as the decoder isn't run, and the feed grows until you trim it.
- Readers whose calls keep overlapping keep old log from being discarded. With three of them, it grew
  to 720 MB in four updates of a million members. It fell to 11 MB at the first `decode` after they
  stopped.
- Tiny segments decode slowly. With `--segment-size 1`, 20,000 commits took 13 s.
- `mirror` needs an ordinary file. If it's given a pipe, it hangs.
- A carriage return alone doesn't end a comment. So if a script has only those for line endings and
  begins with a comment, it does nothing, and exits with 0.

## How it works

- **The store** (`heap`, `store`) cuts rows into fragments in slotted pages. It logs the bytes that
  differ, and whether each transaction was committed or rolled back. No record says what a row is.
- **The decoder** (`decoder`, `row_diff`) replays that log on its own page images. At a commit, it
  reassembles the rows whose cells differ, before and after, and compares them by key.
- **The feed** (`feed`) is synced first, and then published by saving the bookmark. Readers stop at
  the bookmark, so a kill between the two steps shows nothing twice.
- **Signposts** (`signposts`) are about 32 KB apart in the feed, and each has the mark at that point.
  A reader searches them from the bookmark, and only walks back from the nearest one.
- **The last commit** (`last_commit`) is also noted outside the log, so that a log that has lost its
  end is reported, and isn't taken for one that a crash tore. If the log goes beyond that note, its
  last segment is saved again before anything is built on it, in case a sync of it failed.
- **Readers** take no lock on log that the note covers. For the rest they do, but a writer that has to
  wait for them keeps new ones out meanwhile.
- **Log is discarded** (`retention`) once the store's and the decoder's page files are both past it.
- **A trim** (`trim`) copies the lines that it keeps to a new file, and renames that over the feed. A
  reader keeps the file that it opened, and the decoder only waits for the last of the copying. Trims
  take turns with changes to the record of consumers (`roster`).
- **A snapshot** (`snapshot`) needs no copy of its own. It's the decoder's page file, with the log
  replayed up to the bookmark, and the feed's later changes undone.

The store and the decoder load their pages into memory at each start. A transaction has to fit there
too, along with a segment of log and as much again of the feed. With a million rows (180 MB),
loading them takes about 1.5 s, decoding that takes about 1 s and 800 MB, and opening the store
takes about 0.4 s. A snapshot takes about 1.2 s and 500 MB, and 1 s more for each gigabyte of feed
after it. A trim takes about 5 s for each gigabyte that it keeps.

## What's proved

Each of these is about one step, and none says that the step can't panic. That they add up across
restarts, crashes and other processes is only tested.

**Commits**
- `committed N` is printed only after a record that says "commit N" has been written at the
  writer's place in the log, and synced. N is one more than the commit before.
- That record reads back as it was written, and replaying it gives exactly the pages that the table
  was reading. Finding the records in the log's files, and where they end, is only tested.
- A commit makes the working pages the committed ones. No other record changes those, and a
  rollback leaves nothing behind in the pages. A writer never starts inside an earlier writer's
  transaction.
- The store only commits at `commit`, or after a statement that's outside a transaction. Reading the
  statements, and remembering from line to line that a transaction is open, are only tested.
- A line with no newline never puts, deletes or moves a row. Finding the newline is only tested.
- A reader only reads log that the writer has noted as synced, or else it holds that segment's lock
  while it reads, and syncs what it found. Loading the note, and that the lock keeps a writer out, are
  only tested.
- Before a writer starts, or the bookmark moves, it's checked that the log was noted as synced that
  far, or else a segment is asked to be saved again. That the right one is then saved is only tested.

**Rows**
- Tidying a page keeps every cell in its slot with the same bytes. Making, filling or freeing a cell
  leaves the others alone. That's for a well-formed page, which a blank one is and each of those
  edits keeps. That `put`, `delete` and `move` make the right edits is only tested.
- If the pages hold one table before a transaction and another after it, there's exactly one event,
  with the right values, for each row that differs, and none for any other. So a row that only moved
  makes no event. That the store's pages hold the table that they should, with no key twice, is
  only tested.
- Applying those events to the old table succeeds, and gives exactly the new one.

**The feed**
- For every commit that the bookmark passes, the decoder compares the rows. The batches that it
  writes have just the commits that changed one, each once, in order and under its own number.
- They go where the published feed ends, and are synced before their bookmark is saved. Without their
  last transaction, their rows take fewer bytes than a segment of log. Each has one transaction, or
  rows within the size set for a batch. Measuring them is only tested.
- The decoder starts from the bookmark that it read, and goes on from the one that it saved. Each
  one that it saves is further on in the log, and its transaction and feed size are no lower.
- Reading the feed back, `--after`, what the signposts say, the JSON and `mirror`'s file are only
  tested.

**Marks**
- The table's checksum depends on its rows alone. Adding a transaction's events to it gives the next
  table's, and taking them off gives the one before.
- With `--mark`, `feed` prints a line or succeeds only if that's the mark that it worked out for
  `--after`. It calls a mark wrong only if it worked out another, or the feed doesn't reach that far.
  That it works the mark out from the right transactions, and prints the right ones, is only tested.

**Portions**
- The lines that `feed --limit K` picks have at most K changes in all, or else there's just one.
  Once it has left a line out, it picks no later one.
- The limit only stops the reading once a line has been picked, and the portion has reached K changes
  or would with the next line.
- Printing the lines that were picked, and reading K, are only tested. So it isn't proved that an
  empty portion means you're up to date, or that the portions add up to the whole feed.

**Snapshots, consumers and trims**
- Undoing a transaction's events gives exactly the table before it. That a snapshot undoes the right
  transactions is only tested.
- A trim never cuts the feed at a line above its N, or above any consumer's number in the record that
  it read. Nothing else trims.
- Once a store has a record of consumers, one that's missing or can't be read is never taken for an
  empty one.
- The batch that's cut keeps just its later lines. That the cut is in the right batch, that the rest
  is copied whole, and that a trim discards all that it may, are only tested.
- An `ack` succeeds only if its mark is the one worked out for its number, and that number has been
  saved. It first takes the lock that trims take, and checks that the feed isn't trimmed past that
  number. That the lock keeps a trim out is only tested.
- Neither `ack` nor `forget` changes another consumer.
- `feed` prints a line or succeeds only if the feed that it opened says it isn't trimmed past
  `--after`. Saving and reading back how far that is are only tested.
- `mirror` acknowledges nothing until its copy has been saved. The number and mark are only tested.

**Staying with one store**
- Once a command has opened its store, it reaches files only through an open folder or file, and never
  by a path. `mirror`'s own copy is the exception, and that it stops after a switch is only tested.

**Discarding log**
- Only the decoder saves the decoder's page file, and never with a position beyond its bookmark. A
  segment is removed only if it's before the positions just read from both the store's and the
  decoder's page file. The files' names, and the pages in them, are only tested.

## What's only tested

- The table, the feed and the plain copy agree with a simple model, on generated work.
- A consumer that resumes with its mark is refused if its table wasn't the store's, and otherwise ends
  up with the decoded table. That's tried on generated work before and after a restore.
- A portion is what a model cuts from the whole feed, and a number or mark is refused in the same way
  with a limit as without. A consumer that asks until it gets nothing ends up with the decoded table,
  with commits and trims between its portions.
- A portion or an `ack` reads no line that's far beyond it. From any number, the signposts lead to a
  model's lines and marks, after trims and in a feed that began without them.
- A script that's cut at any byte has just its whole statements carried out.
- No transaction is lost, repeated or skipped. That's tried with a simulated kill, power cut or disk
  error at each file operation, with a kill and then a failed sync, with several commands at once,
  and with real kills.
- The locks. A writer, a decoder, a mirror and a reader are each held up at every file operation
  while others overtake them, and a reader is held up at each while a writer adds a record whose
  sync then fails.
- A crowd of readers doesn't hold up a writer, a decoder or a trim, even after a crash, and a busy
  writer doesn't hold up a reader.
- A changed byte, a cut file or a lost segment is either reported or makes no difference, whether or
  not the log has been decoded. So is a file from another store, or a page from an earlier save.
  NOTES.md has the cases that aren't covered.
- Snapshots, acks and trims agree with a model, and with a twin store that's never trimmed.
- A `trim`, `ack` or `forget` happens wholly or not at all, with a kill, power cut or disk error at
  each file operation. Trims, acks, decoders and readers are held up at each while others overtake
  them, and trims are killed for real beside a writer and a decoder.
- A command whose store is switched for another, at each of its file operations, leaves the other one
  alone. It does just what it would have done, or nothing.
- This page's recipes for consumers stop and fail, whichever of their calls of `rowfeed` fails.
- A store that the first build wrote still works, and can be trimmed.

## What's checked at run time

Checksums, the order of commits and the shape of each row. Also that the log reaches the last commit
that was noted, and that the log and the decoder's page file agree with the bookmark. `mirror`
checks its whole copy against a checksum of the table, which the bookmark carries, and `feed`
checks a consumer's mark against the same, or the one in the next signpost. If it prints marks as far
as the feed's end, it checks the last against the bookmark's. `snapshot` checks the decoded table
against that too, and then that each change that it undoes left the row that it finds.
