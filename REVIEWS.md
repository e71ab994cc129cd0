# Reviews

## 2027-01-09, at 2804517

Three bugs, none of which loses a commit or gives a wrong row.

### Bugs, worst first

**1. Reading a monthly update in small portions takes minutes.**
- Input: a million members of about 150 bytes, all updated in 1,000 transactions of 1,000, and
  decoded. Run README.md's loop from just before the update, with `--limit 1000` and no `load`.
- Right answer: a few seconds. It's the case that `--limit` was made for, and one `feed` with the same
  number and mark prints the same 350 MB in 0.8 s.
- What it did: 169 s. It took 18 s with `--limit 10000`, and 2.5 s with `--limit 100000`. The lines
  that are left cost time in every call, so the total grows with the square of the backlog.
  README.md warns that small portions are slower, and no single call is slower than without a limit.

**2. `mirror` writes into the store's log through a link whose target doesn't exist yet.**
```sh
rowfeed init db; echo 'put a 1' | rowfeed run db; rowfeed decode db
ln -s db/log/20270109 copy
rowfeed mirror db copy
rowfeed get db a
```
- Right answer: `mirror` exits 1 and writes nothing, as it does when it's given `db/log/20270109`
  itself. NOTES.md says that a copy can't be in the store's log/. `get` then prints `1`.
- What it did: `mirror` printed `copied through 1` and exited 0. Then `get`, `run` and `decode` all
  exited 4, and blamed the sound file `log/0000000000`, for which README.md's advice is to restore a
  backup. Removing the copy cured it. It takes a link into log/ and a name of digits, so it's rare.

**3. `mirror` to a pipe hangs, and holds up the store's other mirrors.**
- Input: `rowfeed mirror db /dev/stdout | cat`, on any store.
- Right answer: a prompt refusal, as for `/dev/null` (exit 1) or `-` (exit 2), or else the copy.
- What it did: it printed nothing, and was still waiting when it was killed after 30 s. Meanwhile a
  `mirror` of that store to an ordinary file waited too.

### For the owner to decide

Each of these was tried. All but the first and the last are named in README.md or NOTES.md.

- **Nothing says how to take a backup,** though a backup is the only repair. Of 30 copies made with
  `cp -a` beside a busy `run` and `decode --follow`, 11 were reported as damaged when they were used.
  `cp` succeeded each time, so a user would only find out when restoring.
- **A portion can be far over its limit.** With a million rows in one transaction, `--limit 100`
  printed one line of 204 MB and exited 0. The ticket says "at most K". It's NOTES.md's open question.
- **A reported commit can vanish without a word.** After three commits and no `decode`, remove
  `store/last_commit` and cut one byte off the log. `scan` exits 0 with two rows, and the next commit
  is numbered 3 again. It takes both faults.
- **The log of another copy of the store is accepted.** `scan` then showed `a 3` while `decode`
  succeeded and `mirror` wrote `a 2`. `snapshot` did report it.
- **An older record of consumers is accepted.** `trim` then discarded lines that had been
  acknowledged as needed. That consumer was refused as "trimmed", so it skipped nothing.
- **Nothing stops a restore under a running writer,** which README.md says not to do. When a later
  copy was moved into place, the writer wrote over its last two commits, printed `committed 2` and
  exited 0. The next `scan` reported damage. With an earlier copy, the writer exited 4 and did no harm.
- **A store's log/ or feed can't be a link to another disk.** Commands exit 3, with advice about
  package.stet that a user can't act on. A link to the whole store works.

### Tried, with nothing found

- About 1,500 generated histories of every command against a separate model, with pages of 64 to
  32768 bytes, segments from 1 byte, rows at the edge of a page, and keys and values with NUL, CR,
  quotes, a byte order mark or text that looks like a mark.
- About 11,000 flipped, cut, zeroed, lengthened or removed files, in trimmed and untrimmed stores. No
  command panicked, or succeeded with a wrong answer.
- A writer, two decoders, two trims, a mirror and a consumer of portions at once, for 100,000 commits
  and about 7,000 real kills, by four signals. No stray file was left.
- A row of 2.2 GB, and a million tiny rows at the smallest and largest page size.
- Odd numbers for `--limit` and `--after`, keys that look like options, full and closed output, a limit
  on file size, `scan` piped into `run`, and a private or linked copy for `mirror`.
- Readers beside a busy writer whose syncs were slowed to 30 ms. `get` waited up to 3.6 s.

### What's called proved

Three slips were put in a scratch copy, and `stet prove` passed with all of them. The committed code
has none of them. README.md now says that these parts are only tested.

- With the last two lines of `print_line` swapped, `feed --limit 1` prints nothing and exits 0 while
  lines are left. The claims are about the lines that are counted, and not those that are printed.
- With `script.run` forgetting that a transaction is open, a part of one is committed.
- With `PageLog.save_again` returning at once, no segment is saved again.

## 2027-01-09, second review, at d3f0532

It looked where the one above didn't. Two more bugs, the first of which loses reported commits. The
code hasn't changed, so the three above still stand.

### Bugs, worst first

**4. Pointing a link at another store while `run` is using it destroys both stores.**
```sh
rowfeed init a; rowfeed init b; ln -s a current
seq 1000 | sed 's/.*/put m& x/' | rowfeed run b
{ echo 'put k 1'; sleep 1; ln -sfn b current; echo 'put k 2'; } | rowfeed run current
rowfeed scan a; rowfeed scan b
```
- Right answer: the writer goes on with `a`, or stops with an error. Either way, `b` keeps its 1,000
  rows and `a` has every commit that was reported (NOTES.md's rules 5 and 6). Nobody touched either
  store's files, and no backup was restored.
- What it did: it printed `committed 1` and `committed 2`, and exited 0. The log of `b` went from
  76,502 bytes to 105, so all 1,000 of its commits are gone for good. `a` lacks its commit 2. `scan`
  and `decode` exit 4 on both. Renaming the folders (`mv a old; mv b a`) does the same with no link.
- With `decode current --follow` in the writer's place, nothing was lost, but it stopped decoding
  without a word. Both stores then got a commit, and 14 s later it was still running and had decoded
  neither.
- The first review's "restore under a running writer" is close to this. README.md warns of that one,
  but only for a restore, and there the harm stayed within copies of one store.

**5. Many readers at once hold up the writer for a minute or more.**
- Input: a store of 20,000 members of about 150 bytes, loaded in one transaction and decoded. On four
  cores, 32 workers each call `rowfeed get db m1` over and over. Then
  `seq 100 | sed 's/.*/put k &/' | rowfeed run db`.
- Right answer: about a second. It takes 0.02 s alone, and 0.7 s when the same 32 workers read a copy
  of the store, so it isn't the load on the machine.
- What it did: 9 s, 41 s and 84 s in three tries, while the workers got about 400 answers a second.
  With 1,000 members it took 119 s, against 3.3 s. In another try, a single commit waited 23 s. The
  commits all succeeded in the end. It took 1.5 s with 16 workers, and 0.2 s with 8.
- After 10 s the writer says "waiting for the lock on db/log/0000000000: end the run that has it",
  though there's no other `run`.

### For the owner to decide

Each of these was tried. Neither README.md nor NOTES.md warns of them.

- **README.md's way to start a consumer acknowledges a snapshot that failed.** With a limit on file
  size standing in for a full disk, `snapshot` exited 3 after about 590 of 1,000 rows. The recipe's
  next line printed `payroll at 1000`, and `feed` accepted the mark, so that consumer would lack the
  other rows for good. The recipe ignores the exit code, and a snapshot has no row count or end line.
- **A reader that's suspended can stop all commits.** In 12 of 40 tries, a `get` that was stopped at a
  random moment, as by Ctrl-Z, kept a one-line `run` waiting until it was given up after 1 s.
- **Steady readers keep old log from being discarded.** With two workers calling `get` on a million
  members, the log grew at each of six decoded monthly updates, to 457 MB. Without them it stayed
  under 140 MB. The first `decode` after they stopped gave the space back.
- **Tiny segments make a backlog slow to decode.** With `--segment-size 1`, 20,000 commits took 16 s,
  and 80,000 weren't done in 100 s. A million took 59 s with 4096, and 0.4 s with the default.
- **A script with only carriage returns is skipped whole if it begins with a comment.**
  `# members\rput a 1\r` does nothing and exits 0. Without the comment, it's refused.
- **`init db/log/2027` succeeds,** and `scan db` then calls a sound store damaged, as in bug 2.

### Tried, with nothing found

- About 4,400 runs with real system calls made to fail, by `strace`: each open, read, write, sync,
  rename, removal and lock in turn, in every command but `init` and `get`. Each run exited 3 or gave
  the whole right answer, and the store then agreed with a model.
- 500 generated stores that were passed through the builds of up to three earlier tickets, and then
  mirrored, trimmed and written to by this one. Also 100 that were handed back to an earlier build,
  which either worked or exited 4, and did no harm. (The page files of c3842b9, a commit from the
  middle of a ticket, are refused as damaged.)
- 600,000 single commits to a million members beside `decode --follow`, whose memory and open files
  stayed level. Rolling back, abandoning, moving or deleting a million rows in one transaction took
  under 8 s, and the move made no event.
- Input in pieces that split a character or a CR LF, non-blocking pipes, a terminal that hangs up in
  the middle of a line, closed streams, signals during output, and few file descriptors.
- Store paths with spaces, a newline, bytes that aren't UTF-8, `..` through a link, or 245 letters.
  Stray files in log/, such as `.DS_Store` and `0000000000.bak`.
