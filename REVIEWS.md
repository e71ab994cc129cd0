# Reviews

## 2027-01-09, at 2804517

Three bugs, none of which loses a commit or gives a wrong row.

### Bugs, worst first

**1. Reading a monthly update in small portions takes minutes.**
- Input: a million members of about 150 bytes, all updated in 1,000 transactions of 1,000, and
  decoded. Run README.md's loop from just before the update, with `--limit 1000` and no `load`.
- Right answer: a few seconds. It's the case that `--limit` was made for, and one `feed` with the same
  number and mark prints the same 350 MB in 0.8 s.
- What it did: 169 s. It took 18 s with `--limit 10000`, and 2.5 s with `--limit 100000`. The lines
  that are left cost time in every call, so the total grows with the square of the backlog.
  README.md warns that small portions are slower, and no single call is slower than without a limit.

**2. `mirror` writes into the store's log through a link whose target doesn't exist yet.**
```sh
rowfeed init db; echo 'put a 1' | rowfeed run db; rowfeed decode db
ln -s db/log/20270109 copy
rowfeed mirror db copy
rowfeed get db a
```
- Right answer: `mirror` exits 1 and writes nothing, as it does when it's given `db/log/20270109`
  itself. NOTES.md says that a copy can't be in the store's log/. `get` then prints `1`.
- What it did: `mirror` printed `copied through 1` and exited 0. Then `get`, `run` and `decode` all
  exited 4, and blamed the sound file `log/0000000000`, for which README.md's advice is to restore a
  backup. Removing the copy cured it. It takes a link into log/ and a name of digits, so it's rare.

**3. `mirror` to a pipe hangs, and holds up the store's other mirrors.**
- Input: `rowfeed mirror db /dev/stdout | cat`, on any store.
- Right answer: a prompt refusal, as for `/dev/null` (exit 1) or `-` (exit 2), or else the copy.
- What it did: it printed nothing, and was still waiting when it was killed after 30 s. Meanwhile a
  `mirror` of that store to an ordinary file waited too.

### For the owner to decide

Each of these was tried. All but the first and the last are named in README.md or NOTES.md.

- **Nothing says how to take a backup,** though a backup is the only repair. Of 30 copies made with
  `cp -a` beside a busy `run` and `decode --follow`, 11 were reported as damaged when they were used.
  `cp` succeeded each time, so a user would only find out when restoring.
- **A portion can be far over its limit.** With a million rows in one transaction, `--limit 100`
  printed one line of 204 MB and exited 0. The ticket says "at most K". It's NOTES.md's open question.
- **A reported commit can vanish without a word.** After three commits and no `decode`, remove
  `store/last_commit` and cut one byte off the log. `scan` exits 0 with two rows, and the next commit
  is numbered 3 again. It takes both faults.
- **The log of another copy of the store is accepted.** `scan` then showed `a 3` while `decode`
  succeeded and `mirror` wrote `a 2`. `snapshot` did report it.
- **An older record of consumers is accepted.** `trim` then discarded lines that had been
  acknowledged as needed. That consumer was refused as "trimmed", so it skipped nothing.
- **Nothing stops a restore under a running writer,** which README.md says not to do. When a later
  copy was moved into place, the writer wrote over its last two commits, printed `committed 2` and
  exited 0. The next `scan` reported damage. With an earlier copy, the writer exited 4 and did no harm.
- **A store's log/ or feed can't be a link to another disk.** Commands exit 3, with advice about
  package.stet that a user can't act on. A link to the whole store works.

### Tried, with nothing found

- About 1,500 generated histories of every command against a separate model, with pages of 64 to
  32768 bytes, segments from 1 byte, rows at the edge of a page, and keys and values with NUL, CR,
  quotes, a byte order mark or text that looks like a mark.
- About 11,000 flipped, cut, zeroed, lengthened or removed files, in trimmed and untrimmed stores. No
  command panicked, or succeeded with a wrong answer.
- A writer, two decoders, two trims, a mirror and a consumer of portions at once, for 100,000 commits
  and about 7,000 real kills, by four signals. No stray file was left.
- A row of 2.2 GB, and a million tiny rows at the smallest and largest page size.
- Odd numbers for `--limit` and `--after`, keys that look like options, full and closed output, a limit
  on file size, `scan` piped into `run`, and a private or linked copy for `mirror`.
- Readers beside a busy writer whose syncs were slowed to 30 ms. `get` waited up to 3.6 s.

### What's called proved

Three slips were put in a scratch copy, and `stet prove` passed with all of them. The committed code
has none of them. README.md now says that these parts are only tested.

- With the last two lines of `print_line` swapped, `feed --limit 1` prints nothing and exits 0 while
  lines are left. The claims are about the lines that are counted, and not those that are printed.
- With `script.run` forgetting that a transaction is open, a part of one is committed.
- With `PageLog.save_again` returning at once, no segment is saved again.
