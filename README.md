# rowfeed

A pension fund's calculation team needs to know which member records have changed, so that it can
keep a copy of them up to date without reading them all again. But the store that holds the records
only logs which bytes of its pages changed. That log is no use to them as it is, since a row may span
pages, and its bytes also change when it's merely moved, or when work is later rolled back.

rowfeed is that small store, along with a decoder that turns its log back into row inserts, updates
and deletions. The result is a feed that shows each changed row before and after, and that the team
can read from wherever it left off.

Build it with `stet build -o rowfeed`, and put that file on your PATH.

## An example

This makes a store in a new folder named `fund`, and changes some members. It then decodes the log,
prints the feed, and applies the feed to a plain copy of the table.

```sh
rowfeed init fund
rowfeed run fund <<'END'
put m1 Ann,41000
move m1
begin
delete m1
rollback
begin
put m1 Ann,43500
put m2 Bo,38000
commit
END
rowfeed decode fund
rowfeed feed fund
rowfeed mirror fund members.txt
cat members.txt
```

It prints this:

```text
committed 1
committed 2
rolled back
committed 3
decoded through 3
{"transaction":1,"changes":[{"op":"insert","key":"m1","before":null,"after":"Ann,41000"}]}
{"transaction":3,"changes":[{"op":"update","key":"m1","before":"Ann,41000","after":"Ann,43500"},{"op":"insert","key":"m2","before":null,"after":"Bo,38000"}]}
copied through 3
through 3
m1 Ann,43500
m2 Bo,38000
```

The two lines of JSON are the feed, which has a line for each transaction that changed a row. Every
commit takes the next number, so the feed's numbers have gaps. Transaction 2 has no line because it
only moved a row, and the deletion has none because it was rolled back.

In daily use, you'd leave `rowfeed decode fund --follow` running, and each program that needs the
changes would call `feed` or `mirror`.

## Terms

- A **row** is a key and a value. The store keeps its rows in **pages**, which all have one size.
- The **log** records the changes to those pages. It's kept in numbered files called **segments**, so
  that old ones can be removed.
- The **bookmark** is the decoder's saved place in the log. It goes on from there when it's run again.
- A **consumer** is any program that reads the feed. It may give the store a name, and
  **acknowledge** under that name how far it has got.
- A **mark** is a checksum of the whole table as of one transaction. A consumer saves it, and hands it
  back when it resumes, to check that its copy still matches the store.
- A **snapshot** is the whole table as of one transaction, which a new consumer can start from.
- A **trim** discards old lines of the feed that no named consumer still needs.

## Commands

| Command | What it does |
|-|-|
| `init STORE` | Makes a store in a new or empty folder. It takes `--page-size` (4096) and `--segment-size` (4194304), in bytes |
| `run STORE` | Runs statements from standard input, and prints `committed N` as each commit becomes durable |
| `get STORE KEY`, `scan STORE` | Print one committed value, or every row as `KEY VALUE` |
| `decode STORE` | Adds new commits to the feed, from its bookmark on. With `--follow`, it goes on until it's stopped |
| `feed STORE` | Prints the feed. `--after N` starts after transaction N. `--marks`, `--mark M` and `--limit K` are for consumers, as below |
| `snapshot STORE` | Prints `through N mark M`, and then the rows as `scan` would, as of the last decoded transaction or `--as-of N` |
| `mirror STORE FILE` | Brings a plain copy of the table up to date from the feed, or makes a new one. `--ack NAME` then acknowledges it |
| `ack STORE NAME N MARK` | Records that this consumer needs only the lines after N |
| `forget STORE NAME` | Removes a consumer |
| `consumers STORE` | Prints `trimmed through T`, and then `NAME at N` for each consumer |
| `trim STORE N` | Discards the lines numbered N or lower that no named consumer needs |
| `status STORE` | Prints how far the store and the decoder have got |

The statements are `begin`, `commit`, `rollback`, `put KEY VALUE`, `delete KEY`, `move KEY`, which
relocates a row, and `tidy`, which packs every page. Outside `begin`, each is a transaction of its
own. A key has no spaces, and the value is the rest of the line. Both are UTF-8, of any length.
Blank lines are skipped, and so are comments, which begin with `#`. A line may end in CR LF.

A `put`, `delete` or `move` needs a newline after it, even on the last line, since it may otherwise
have been cut short. Without one it's a mistake, and isn't carried out. A carriage return alone isn't
a newline. The other statements don't need one.

The exit code is 1 for a mistake in the input, a missing row or consumer, a refused mark, or a
transaction that's trimmed or not yet decoded. It's 2 for a wrong command line, 3 if a file can't be
used, and 4 if one is damaged.

## Marks

With `--marks` or `--mark`, each line of `feed` ends with the table's mark after that transaction. A
mark has 16 hexadecimal digits, and depends on the rows alone. The empty table's is 0000000000000000.
For example, this resumes after the first transaction of the store above:

```sh
rowfeed feed fund --after 1 --mark f292bfdf743ba4dd
```

```text
{"transaction":3,"changes":[{"op":"update","key":"m1","before":"Ann,41000","after":"Ann,43500"},{"op":"insert","key":"m2","before":null,"after":"Bo,38000"}],"mark":"cef9787b71a48720"}
```

## Consuming the feed

**To start a consumer,** load a snapshot, and acknowledge the number and mark on its first line under
a name of its own. That's 1 to 64 ASCII letters, digits, `-` or `_`, beginning with a letter. If the
`ack` is refused as "trimmed", a trim got in between, so take another snapshot.

```sh
(
  rowfeed snapshot fund > start.part &&
    mv start.part start.txt &&
    read -r _ number _ mark < start.txt &&
    rowfeed ack fund payroll "$number" "$mark"
)
```

Load `start.txt` only if that succeeds. A snapshot that was cut short, as by a full disk, looks like a
whole one and has a mark that's accepted, so only its exit code can tell you.

**To go on,** resume with `feed STORE --after N --mark M`, and save each line's `transaction` and
`mark` together with what you did with it. Ignore a last line that has no newline.

**To take a portion at a time,** add `--limit K`, where K is a whole number from 1 on, and ask again
until `feed` succeeds with nothing to print. A portion ends before the first line that would take it
past K inserts, updates and deletions, so a short one needn't be the last. A transaction is never
split: **if the next one alone has more than K changes, it's printed whole,** as a portion by itself.
To keep every portion within K, commit a large update as several transactions.

```sh
number=0 mark=0000000000000000  # or the ones that you saved, or a snapshot's
while true; do
  rowfeed feed fund --after "$number" --mark "$mark" --limit 10000 > portion || exit
  [ -s portion ] || break
  number=$(tail -n 1 portion | cut -d , -f 1 | cut -d : -f 2)
  mark=$(tail -c 19 portion | cut -c 1-16)
  load portion "$number" "$mark" || exit  # yours, which saves the three together
done
```

This acknowledges nothing. A call takes a few milliseconds more than its own lines do, however much
feed is left, so a million changes take about 7 s in portions of 1,000. The exception is lines that an
earlier build decoded, where each call reads the rest of those, at about 1 s for each gigabyte.

**To acknowledge,** run `ack STORE NAME N MARK` once that's safely saved, and never before, since the
lines up to N may then be discarded. It only holds trims back, so always resume with your own saved
number and mark. An `ack` may move back as well as forward, and is refused whenever a portion from
there would be. `mirror STORE FILE --ack NAME` does all of this for a plain copy.

**To retire a consumer,** stop it and run `forget STORE NAME`. Until then it holds back every trim.

If the table as of N doesn't have mark M, `feed` prints nothing and exits with 1. The store may have
been restored from a backup, after which it uses its numbers again. Run `decode` and try once more,
since the restored feed may just be behind. If you're still refused, your copy has work that the
store has lost. Keep it if you need that work, and build a new one from a snapshot, or go
back to an earlier copy of yours whose number and mark are accepted. Don't get past a refusal by
leaving out `--mark`, since `--after` alone can't notice a restore.

## Trimming the feed

`trim STORE N` prints `trimmed through T`, where T is the last line that's ever been discarded, or 0.
Then it prints `held by NAME at K` for each consumer that needs a line numbered N or lower. It can
run beside `run` and `decode --follow`, but first restart any that an earlier build is running.

From then on, `feed`, `snapshot`, `ack` and `mirror` refuse a number or a copy from before T as
"trimmed", and so does plain `feed`. Everything from T on is as it was. So give every consumer a name
before the first trim. To keep the table as of a valuation, acknowledge its transaction under a name
too.

## Restoring a store

There's no repair command, so a damaged store has to be restored from a backup. Restore only a whole
folder: stop the commands that use the store, move its folder away, and put the backup in its place.
Never copy single files back, or a backup over what's there, since files from two copies of one store
aren't told apart. Then run `decode` before the consumers resume. The record of consumers goes back
with the rest, so have each of them `ack` again before the next trim.

## Switching stores

You can point a link at another store, or rename a store's folder, at any time. A command that's
running goes on with the store that it began with, or exits with 3. So restart `run` and
`decode --follow` to move them to the other one.

## Limits

- Stop a store's commands before you take a backup. A copy of a busy store can be damaged even though
  `cp` succeeds.
- The log grows for as long as the decoder isn't run, and the feed grows until you trim it.
- Readers whose calls keep overlapping keep old log from being discarded. With three of them, it grew
  to 720 MB in four updates of a million members. It fell to 11 MB at the first `decode` after they
  stopped.
- Tiny segments decode slowly. With `--segment-size 1`, 20,000 commits took 13 s.
- `mirror` needs an ordinary file. If it's given a pipe, it hangs.
- A carriage return alone doesn't end a comment. So if a script has only those for line endings and
  begins with a comment, it does nothing, and exits with 0.

## How it works

The names in parentheses are modules in src/. NOTES.md has the rules that must always hold.

- **The store** (`heap`, `store`) cuts rows into fragments in pages. It logs the bytes that differ,
  and whether each transaction was committed or rolled back. No record says what a row is.
- **The decoder** (`decoder`, `row_diff`) replays that log on its own copy of the pages. At a commit,
  it reassembles the rows whose fragments differ, before and after, and compares them by key.
- **The feed** (`feed`) is synced first, and then published by saving the bookmark. Readers stop at
  the bookmark, so a kill between the two steps shows nothing twice.
- **Signposts** (`signposts`) are places in the feed, about 32 KB apart, whose transaction and mark are
  saved. They let a reader find its place without reading the lines that are far from it.
- **The last commit** (`last_commit`) is also noted outside the log, so that a log that has lost its
  end is reported, and isn't taken for one that a crash tore. Readers take no lock on log that this
  note covers, and `log/locking` explains the rest of the locking.
- **A page file** (`page_file`) saves all the pages as of one point in the log. The store and the
  decoder each have one, and log is discarded (`retention`) once both are past it.
- **A trim** (`trim`) copies the lines that it keeps to a new file, and renames that over the feed.
  Trims take turns with changes to the record of consumers (`roster`).
- **A snapshot** (`snapshot`) needs no copy of its own. It's the decoder's page file, with the log
  replayed up to the bookmark, and the feed's later changes undone.
- **Every file** (`layout`) is made of checksummed frames (`frames`, `labels`), so that damage shows.

The store and the decoder load their pages into memory at each start. A transaction has to fit there
too, along with a segment of log and as much again of the feed. With a million rows (180 MB),
loading them takes about 1.5 s, decoding that takes about 1 s and 800 MB, and opening the store
takes about 0.4 s. A snapshot takes about 1.2 s and 500 MB, and 1 s more for each gigabyte of feed
after it. A trim takes about 5 s for each gigabyte that it keeps.

## What's proved, and what's only tested

None of SPEC.md's promises is proved from end to end. The proofs are about single steps, and don't
say that a step can't panic. That the steps add up, across restarts, crashes and other processes, is
only tested. `stet prove --list-claims` lists every claim.

### SPEC.md's promises

**Applying the feed to a plain copy gives exactly the committed table.** It's proved that replaying a
log record gives exactly the pages that the store had. It's also proved that, if the pages hold one
table before a transaction and another after it, the decoder finds exactly the rows that differ, and
that applying those events to the old table gives the new one. That `put`, `delete` and `move` leave
the right table in the pages is only tested. So are finding the records in the log's files, reading
the feed back, its JSON and `mirror`'s file.

**A row that only moved produces no event.** This is proved for a row that the pages hold with the
same value before and after, wherever it is and however it's cut up. Tidying a well-formed page is
proved to keep every fragment as it was. That `move` writes the same row back is only tested.

**Neither does rolled-back work.** It's proved that only a commit changes the committed pages, that a
rollback leaves nothing behind in the pages, and that a writer never starts inside an earlier one's
transaction. Reading a script, and remembering from line to line that a transaction is open, are only
tested.

**Kills never repeat or skip a transaction.** It's proved that the decoder compares the rows at every
commit that its bookmark passes. It adds the ones that changed a row to the feed once and in order,
and syncs them before it saves the bookmark, which only moves forward. That this survives a kill is
only tested, with a simulated kill, power cut or disk error at each file operation, and with real
kills.

**Log that the decoder still needs is never discarded.** It's proved that a segment is removed only if
it's before the positions just read from both the store's and the decoder's page file, and that the
decoder never saves its page file beyond its bookmark. The files' names, and the pages in them, are
only tested.

### Other rules

- **Commits.** It's proved that `committed N` is printed only after that commit has been written to
  the log and synced, and that a line with no newline never puts, deletes or moves a row. Finding the
  newline is only tested.
- **Marks.** It's proved that a table's mark depends on its rows alone, and that `feed --mark` and
  `ack` succeed only with the mark that they worked out for their number. That they work it out from
  the right transactions is only tested.
- **Portions.** It's proved that the lines that `feed --limit K` picks have at most K changes in all,
  or else there's just one, and that once a line hasn't fitted, it picks no later one. Reading and
  printing them are only tested, so it isn't proved that the portions add up to the feed, or that an
  empty one means that you're up to date.
- **Snapshots.** It's proved that undoing a transaction's events gives the table before it. That a
  snapshot undoes the right transactions is only tested.
- **Trims.** It's proved that a trim never asks to cut the feed above its N, or above any consumer's
  number in the record that it read, and that `mirror` acknowledges nothing until its copy is saved.
  Making the cut in the right place, and copying the rest whole, are only tested.
- **Switched stores.** It's proved that a command that has opened its store reaches files only through
  an open folder or file, apart from `mirror`'s copy. What happens after a switch is only tested.

### What else is only tested

- The table, the feed, copies, marks, portions, snapshots and trims agree with simple models on
  generated work, and so do consumers that resume after a restore.
- The locks keep commands apart. Writers, decoders, mirrors, trims and readers are held up at every
  file operation while others overtake them, and a crowd of readers doesn't hold up a writer.
- A `trim`, `ack` or `forget` happens wholly or not at all, whatever fails.
- A changed byte, a cut file, a lost segment or a file from another store is either reported or makes
  no difference. NOTES.md has the cases that aren't covered.
- Stores that earlier builds wrote still work.
- The examples on this page run as they're shown, and its recipes stop if a call of `rowfeed` fails.

### What's checked as it runs

The program checks the checksums of what it reads, the order of commits and the shape of each row. It
checks that the log reaches the last commit that was noted, and agrees with the bookmark. `mirror` and
`snapshot` check their whole table against the decoded table's mark, and so does a `feed` that prints
marks as far as the end.
