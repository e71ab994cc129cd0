# rowfeed

A small table store whose log holds only byte changes to pages, and a decoder that turns that log
back into row inserts, updates and deletions. A row that only moved makes no event, and neither does
rolled-back work. Build it with `stet build -o rowfeed`, and put that on your PATH.

```sh
rowfeed init fund
rowfeed run fund <<'END'
put m1 Ann,41000
move m1
begin
delete m1
rollback
begin
put m1 Ann,43500
put m2 Bo,38000
commit
END
rowfeed decode fund
rowfeed feed fund
rowfeed mirror fund members.txt
```

`feed` prints a line for each transaction that changed a row. Transaction 2 only moved one.

```json
{"transaction":1,"changes":[{"op":"insert","key":"m1","before":null,"after":"Ann,41000"}]}
{"transaction":3,"changes":[{"op":"update","key":"m1","before":"Ann,41000","after":"Ann,43500"},{"op":"insert","key":"m2","before":null,"after":"Bo,38000"}]}
```

## Commands

| Command | What it does |
|-|-|
| `init STORE` | Makes a store in a new or empty folder. It takes `--page-size` (4096) and `--segment-size` (4194304), in bytes |
| `run STORE` | Runs statements from standard input, and prints `committed N` as each commit becomes durable |
| `get STORE KEY`, `scan STORE` | Print one committed value, or every row as `KEY VALUE` |
| `decode STORE` | Adds new commits to the feed, from its bookmark on. With `--follow`, it goes on until it's stopped |
| `feed STORE` | Prints the feed. `--after N` starts after transaction N |
| `mirror STORE FILE` | Brings a plain copy of the table up to date, from the feed alone |
| `status STORE` | Prints how far the store and the decoder have got |

The statements are `begin`, `commit`, `rollback`, `put KEY VALUE`, `delete KEY`, `move KEY`, which
relocates a row, and `tidy`, which packs every page. Outside `begin`, each is a transaction of its
own. A key has no spaces, and the value is the rest of the line. Both are UTF-8, of any length.

To consume the feed, save each line's `transaction` together with what you did with it, and resume
with `--after`. Ignore a last line that has no newline. `mirror` is an example of a consumer.

The exit code is 1 for a mistake in the input or a missing row, 2 for a wrong command line, 3 if a
file can't be used, and 4 if one is damaged.

## How it works

- **The store** (`heap`, `store`) cuts rows into fragments in slotted pages. It logs the bytes that
  differ, and whether each transaction was committed or rolled back. No record says what a row is.
- **The decoder** (`decoder`, `row_diff`) replays that log on its own page images. At a commit, it
  reassembles the rows whose cells differ, before and after, and compares them by key.
- **The feed** (`feed`) is synced first, and then published by saving the bookmark. Readers stop at
  the bookmark, so a kill between the two steps shows nothing twice.
- **Log is discarded** (`retention`) once the store's and the decoder's page files are both past it.

Both keep their pages in memory, and load them at each start. A transaction has to fit in memory
too. With a million rows (180 MB), loading them takes about 1.5 s, decoding that takes about 1 s
and 800 MB, and opening the store takes about 0.4 s.

## What's proved

- Replaying the byte changes that were worked out for a page gives exactly that page.
- Following a record that isn't a commit leaves the committed pages alone, and a rollback leaves
  nothing behind for a later commit.
- Given the touched rows before and after a transaction, there's exactly one event for each row that
  differs and none for any other, and applying the events to the old rows gives the new ones.
  Finding and reassembling those rows is only tested.
- `committed N` is printed only after a log record has been written and synced for that commit.
- A batch is synced to the feed before the bookmark that covers it is saved, and the decoder only
  moves the bookmark forward. That the batch holds the right transactions is only tested.
- The decoder never saves its page file ahead of its bookmark, and a log segment is removed only if
  it's before the positions just read for the store and the decoder. That those come from the right
  files is only tested.

## What's only tested

- The table, the feed and the plain copy agree with a simple model, on generated work.
- No transaction is lost, repeated or skipped. That's tried with a simulated kill, power cut or disk
  error at each file operation, with several commands at once, and with real kills.
- A changed byte or a cut file is either reported or makes no difference. NOTES.md has the exception.

Checksums, the order of commits and the shape of each row are checked at run time.
