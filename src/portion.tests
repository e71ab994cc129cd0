import server/scenarios { CommandResult, run_command, write_file }
import ./feed_lines { Rows, apply_lines, as_scanned, marked_lines, parse_line }
import ./scene { churn, contents_of, expect_trimmed, long, mark_at, output, with_store, with_tool }

with scenarios

// The lines are numbered 1, 2, 4 and 5, and have 1, 2, 2 and 1 changes.
fn with_fund(scene: fn()) {
  with_tool(() => {
    _ = output("init db")
    _ = output(
      "run db",
      "put m1 Ann,41000\nbegin\nput m2 Bo,38000\nput m3 Cy,52000\ncommit\nmove m1\n"
        + "begin\nput m1 Ann,43500\ndelete m2\ncommit\nput m4 Di,29000\n",
    )
    expect output("decode db") == "decoded through 5\n"
    scene()
  })
}

test "a consumer reads the feed a portion at a time, and acknowledges nothing by it" {
  with_fund(() => {
    expect output("feed db --limit 3").lines() == [
      `{"transaction":1,"changes":[{"op":"insert","key":"m1","before":null,"after":"Ann,41000"}]}`,
      `{"transaction":2,"changes":[{"op":"insert","key":"m2","before":null,"after":"Bo,38000"},`
        + `{"op":"insert","key":"m3","before":null,"after":"Cy,52000"}]}`,
    ]
    expect output("feed db --after 2 --mark 0244d8444156da29 --limit 2").lines() == [
      `{"transaction":4,"changes":[{"op":"update","key":"m1","before":"Ann,41000","after":"Ann,43500"},`
        + `{"op":"delete","key":"m2","before":"Bo,38000","after":null}],"mark":"9b04bf69bc029238"}`,
    ]
    expect output("feed db --after 4 --mark 9b04bf69bc029238 --limit 1000").lines() == [
      `{"transaction":5,"changes":[{"op":"insert","key":"m4","before":null,"after":"Di,29000"}],`
        + `"mark":"60133bf330ddb091"}`,
    ]
    expect output("feed db --after 5 --mark 60133bf330ddb091 --limit 1") == ""
    expect output("consumers db") == "trimmed through 0\n"
  })
}

test "a portion ends before the first line that doesn't fit, though a later one would" {
  with_fund(() => {
    lines = output("feed db").lines()
    for (limit, count) in [(1, 1), (2, 1), (3, 2), (4, 2), (5, 3), (6, 4), (7, 4)] {
      expect output("feed db --limit {limit}").lines() == lines[..count]
    }
  })
}

test "a transaction with more changes than the limit is printed whole, and by itself" {
  with_fund(() => {
    lines = output("feed db --marks").lines()
    expect output("feed db --after 1 --marks --limit 1").lines() == lines[1..2]
    expect output("feed db --after 2 --mark 0244d8444156da29 --limit 1").lines() == lines[2..3]
  })
}

test "a limit is any whole number from 1 on, and anything else is a wrong command line" {
  with_fund(() => {
    for limit in ["06", "+6", "9223372036854775807", "99999999999999999999999"] {
      expect output("feed db --limit {limit}") == output("feed db")
    }

    for limit in ["", "0", "00", "-1", "+", "++1", "1.5", "1e3", "x", "-99999999999999999999999"] {
      expect run_command("feed db --limit={limit}") == CommandResult {
        exit_code: 2,
        stderr: "rowfeed: --limit must be a whole number, 1 or more (see --help)\n",
      }
    }

    for options in ["--limit 0", "--limit -1", "--limit"] {
      finished = run_command("feed db {options}")
      expect finished.exit_code == 2 and finished.stdout == ""
    }
  })
}

test "a number or mark that's refused is refused in the same way with a limit" {
  with_fund(() => {
    _ = output("trim db 1")
    expect_trimmed("feed db --limit 2", 1)
    for (options, reason) in [
      ("--after 2 --mark f292bfdf743ba4dd", "restored"),
      ("--after 5 --mark f292bfdf743ba4dd", "restored"),
      ("--after 6 --mark 60133bf330ddb091", "restored"),
      ("--after 6", "only reaches 5"),
      ("--after 6 --marks", "only reaches 5"),
      ("--mark 0000000000000000", "trimmed"),
    ] {
      refused = run_command("feed db {options} --limit 2")
      expect refused.exit_code == 1 and refused.stdout == "" and refused.stderr.contains(reason)
      expect refused == run_command("feed db {options}")
    }
  })
}

test "the feed isn't read beyond a full portion, and damage there is reported by the next" {
  with_store(() => {
    _ = output("run db", churn(0, 3))
    _ = output("decode db")
    lines = output("feed db --marks").lines()
    first_two = output("feed db").lines()[..2].join("\n") + "\n"

    var feed = contents_of("db/decoder/feed")
    feed[feed.size - 1] ^= 0x10
    write_file("db/decoder/feed", feed)
    expect output("feed db --limit 2") == first_two
    expect output("feed db --limit 2 --marks").lines() == lines[..2]
    for options in ["--limit 3", "--after 2 --limit 1", "--after 2 --marks --limit 1"] {
      finished = run_command("feed db {options}")
      expect finished.exit_code == 4 and finished.stderr.contains("db/decoder/feed")
    }
  })
}

// The longest start of these lines that's within the limit, or else the first of them.
fn model_portion(lines: [Str], limit: Int) -> List<Str> {
  var kept = copy lines
  while kept.size > 1 and kept.sum(line => parse_line(line).changes.size) > limit { _ = kept.pop() }

  kept
}

// Short values share a batch of the feed, and a long one ends it.
data Commit { rows: RowCount, is_long: Bool, deletes: Bool }
type RowCount = Int where 0 <= it <= 4
type Commits = List<Commit> where it.size <= 6
type SmallLimit = Int where 1 <= it <= 9

fn commit_all(commits: [Commit], value: Str) {
  var script = ""
  for index, commit in commits {
    script.add("begin\n")
    for row in 0..commit.rows {
      padding = if commit.is_long { long } else { "" }
      script.add(
        if commit.deletes { "delete m{row}\n" } else { "put m{row} {value}{index}{padding}\n" }
      )
    }

    script.add("commit\n")
  }

  _ = output("run db", script)
  _ = output("decode db")
}

test "a portion is what a model cuts from the whole feed, from any number, trimmed or not" (
  commits: Commits,
  limit: SmallLimit,
  trim: u8,
) {
  with_store(() => {
    commit_all(commits, "a")
    _ = output("trim db {Int(trim) % (commits.size + 1) / 2}")
    for after in 0..=commits.size + 1 {
      mark = run_command("snapshot db --as-of {after}").stdout.cut('\n').0.last_bytes(16)
      for options in ["", "--marks", "--mark {mark.pad_start(16, '0')}"] {
        whole = run_command("feed db --after {after} {options}")
        stdout = model_portion(whole.stdout.lines(), limit).map(line => "{line}\n").join("")
        expect run_command("feed db --after {after} {options} --limit {limit}")
          == CommandResult { ..whole, stdout }
      }
    }
  })
}

test "a consumer that asks until it gets nothing has the table, with commits and trims meanwhile" (
  first: Commits,
  later: Commits,
  limit: SmallLimit,
) {
  with_store(() => {
    commit_all(first, "a")
    var rows = Rows(), number = 0, mark = mark_at(0), is_first = true
    loop {
      lines = marked_lines(output("feed db --after {number} --mark {mark} --limit {limit}"))
      last = lines.last() else break
      apply_lines(edit rows, lines)
      number = last.transaction
      mark = last.mark

      if is_first { commit_all(later, "b") }
      is_first = false
      _ = output("trim db {number}")
    }

    expect as_scanned(rows) == output("scan db")
  })
}

// With these, a few lines make a feed that's long enough to need searching.
table Bulk | size: Int {
  small    | 10
  medium   | 12_000
  large    | 50_000
}

data Insert { bulk: Bulk, is_decoded: Bool }
type Inserts = List<Insert> where 2 <= it.size <= 8

// Any line that's read is checked, so one that's been spoiled shows whether it was.
test "a portion or an ack reads no line that's far beyond it, with or without a mark or a trim" (
  inserts: Inserts,
  trim: u8,
) {
  with_tool(() => {
    _ = output("init db --segment-size 1000000000")
    for index, insert in inserts + List.filled(2, Insert { bulk: :large, is_decoded: true }) {
      _ = output("run db", "put m{index} <{index + 1}>{"x".repeat(insert.bulk.size)}\n")
      if insert.is_decoded { _ = output("decode db") }
    }

    trimmed = Int(trim) % inserts.size / 2
    _ = output("trim db {trimmed}")
    for after in trimmed..inserts.size { check_portion_reads_little(after, inserts.size + 2) }
  })
}

fn check_portion_reads_little(after: Int, last: Int) {
  mark = mark_at(after)
  resumptions: List<Text> = ["", "--marks", "--mark {mark}"]
  commands = resumptions.map(options => "feed db --after {after} {options}")
  expected = commands.map(command => "{output(command).lines()[0]}\n")

  whole = contents_of("db/decoder/feed")
  var spoiled = copy whole
  line_at = whole.find_bytes("<{after + 1}>xxxxxxxxxx") else panic("the line is in the feed")
  for number in after + 2..=last {
    at = whole.find_bytes("<{number}>xxxxxxxxxx") else panic("the line is in the feed")
    if at - line_at > 50_000 { spoiled[at] ^= 0x10 }
  }

  write_file("db/decoder/feed", spoiled)
  for index, command in commands {
    expect run_command(command).exit_code == 4
    expect output("{command} --limit 1") == expected[index]
  }

  expect output("ack db a {after} {mark}") == "a at {after}\n"
  write_file("db/decoder/feed", whole)
}
